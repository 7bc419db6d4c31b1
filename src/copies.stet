// A small copy's matches are rougher than its original's, and would pull the originals out of line.
// So it's pinned exactly to its original, and its other joins only stand in for any that one lacks.
import ./cameras { typical_length }
import ./consensus { Consensus }
import ./geometry { Point, Similarity, Tie }
import ./overlaps { Overlap }
import ./surveys { Survey, survey_in }

// `found` has a group's joins, and the result connects the same photos.
pub fn pinned(surveys: Map<Size, Survey>, found: [Overlap]) -> List<Overlap> {
  largest_first = found.sorted_by(each => {
    -(survey_in(surveys, each.first).long_side() + survey_in(surveys, each.second).long_side())
  })

  var kept = List<Overlap>(), originals = Map<Size, Size>()
  for join in largest_first {
    (small, large) = copy_and_original(surveys, join) else continue
    if originals.has(small) { continue }
    originals[small] = originals.get(large) else large
    ties = join.consensus.ties.map(tie => Tie { ..tie, to: tie.from })
    kept.push(Overlap { ..join, consensus: Consensus { motion: Similarity {}, ties } })
  }

  var joined = Set<(Size, Size)>()
  for join in largest_first {
    first = originals.get(join.first) else join.first
    second = originals.get(join.second) else join.second
    pair = (min(first, second), max(first, second))
    if first == second or joined.has(pair) { continue }
    joined.add(pair)
    kept.push(join)
  }

  kept
}

// A match may be a pixel off at this size, however large the photos are.
const finest_side = 640

// Returns none unless one photo is smaller, and shows everything within a pixel of the same place.
fn copy_and_original(surveys: Map<Size, Survey>, join: Overlap) -> (Size, Size)? {
  own = survey_in(surveys, join.first).long_side()
  other = survey_in(surveys, join.second).long_side()
  if own == other { return none }

  moves =
    join.consensus.ties.map(tie => Point { x: tie.to.x - tie.from.x, y: tie.to.y - tie.from.y })
  if typical_length(moves) * F64(min(min(own, other), finest_side)) > 1.0 { return none }
  if own < other { (join.first, join.second) } else { (join.second, join.first) }
}
