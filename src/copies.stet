// A small copy's matches are rougher than its original's, and would pull the originals out of line.
// So it's pinned exactly to its original, and its other joins only stand in for any that one lacks.
import ./cameras { typical_length }
import ./consensus { Consensus }
import ./geometry { Point, Similarity, Tie }
import ./joins { Join }
import ./surveys { Survey }

// The result connects the same photos as `joins`.
pub fn pinned(surveys: [Survey], joins: [Join]) -> List<Join> {
  largest_first = joins.sorted_by(each => {
    -(surveys[each.first].long_side() + surveys[each.second].long_side())
  })

  var kept = List<Join>(), originals = Map<Size, Size>()
  for join in largest_first {
    (small, large) = copy_and_original(surveys, join) else continue
    if originals.has(small) { continue }
    originals[small] = originals.get(large) else large
    kept.push(made_exact(join))
  }

  var joined = Set<(Size, Size)>()
  for join in largest_first {
    first = originals.get(join.first) else join.first
    second = originals.get(join.second) else join.second
    pair = (min(first, second), max(first, second))
    if first == second or joined.has(pair) { continue }
    joined.add(pair)
    kept.push(join)
  }

  kept
}

// Each tie is made to stay in its place, so they're no longer the matches that were found.
fn made_exact(join: Join) -> Join {
  ties = join.ties().map(tie => Tie { ..tie, to: tie.from })
  Join { ..join, consensus: Consensus { motion: Similarity {}, ties } }
}

// A match may be a pixel off at this size, however large the photos are.
const finest_side = 640

// Returns none unless one photo is smaller, and shows everything within a pixel of the same place.
fn copy_and_original(surveys: [Survey], join: Join) -> (Size, Size)? {
  own = surveys[join.first].long_side()
  other = surveys[join.second].long_side()
  if own == other { return none }

  moves = join.ties().map(tie => Point { x: tie.to.x - tie.from.x, y: tie.to.y - tie.from.y })
  if typical_length(moves) * F64(min(min(own, other), finest_side)) > 1.0 { return none }
  if own < other { (join.first, join.second) } else { (join.second, join.first) }
}
