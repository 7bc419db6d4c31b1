// Decides which of a group's joins may place its photos. A door or a print that's in a room twice
// joins shots of different walls, and nothing in those two shots need give that away. But it lays
// the shots around one over the shots around the other, and they show different things.
import math { tau }
import parallel
import ./bearings { Bearing }
import ./comparing
import ./joins { Join, Trusted }
import ./likeness { Likeness, Slack }
import ./overlaps
import ./surveys { Survey }

// Chooses from a group's joins, which have to connect its photos.
pub fn ranked(surveys: [Survey], joins: [Join]) -> Trusted {
  focal = bearings.best_focal(joins.map(join => join.consensus.ties))
  strongest_first = joins.sorted_by(join => -join.ties().size)
  candidates =
    strongest_first.map(join => Candidate { join, bearing: Bearing.of_ties(join.ties(), focal) })

  var web = Web { focal }
  for each in candidates { web.add(each) }
  placed = web.around(strongest_first[0].first)
  if candidates.all(each => each.fits(placed)) { return Trusted { best_first: strongest_first } }

  merits = parallel.map(candidates, each => each.merit(surveys))
  var judge = Judge { surveys, focal, candidates, merits }
  choice = judge.best_choice()

  // A loop that isn't a full circle has a false join, so it's cut at the one with the least merit.
  kept = if choice.has_false_loop { choice.kept } else { choice.kept.sorted() }
  Trusted { best_first: kept.map(at => strongest_first[at]) }
}

// A join that's yet to be trusted, and the bearing that it gives from its first photo to its
// second.
data Candidate { join: read Join, bearing: Bearing }

// How many spots a join has says more about the door than about the join. A true one tends to be
// wide, and to have all of its detail just where it should be.
fn Candidate.merit(self, surveys: [Survey]) -> F64 {
  (first, second) = (surveys[@join.first], surveys[@join.second])
  (share, alike) = compared(first, second, @bearing, likeness.on_tripod)
  share * alike.detail * alike.detail
}

// The bearing from each of some photos to one and the same photo.
type Placed = Map<Size, Bearing>

// Near furniture can make true joins disagree by nearly this much of a field of view.
const max_miss_in_fields = 0.15

// Returns the bearing between its photos by way of other joins, or none if they aren't both placed.
fn Candidate.detour(self, placed: Placed) -> Bearing? {
  (try placed.get(@join.first)).then((try placed.get(@join.second)).reversed())
}

fn Candidate.fits(self, placed: Placed) -> Bool {
  @detour(placed) is some(detour) and detour.miss(@join.ties()) < max_miss_in_fields
}

// For each photo, the others that it's joined to, and the bearing from each of them to it.
type Web { focal: F64, neighbors: Map<Size, List<(Size, Bearing)>> = Map() }

fn Web.add(edit self, candidate: Candidate) {
  Candidate { join, bearing } = candidate
  @neighbors.get_or_insert(join.first, []).push((join.second, bearing.reversed()))
  @neighbors.get_or_insert(join.second, []).push((join.first, bearing))
}

// Places each photo by the fewest joins, going no more than `reach` fields of view from `start`.
fn Web.around(self, start: Size, reach: F64 = F64.infinity()) -> Placed {
  var placed: Placed = Map.of_pairs([(start, Bearing.same(@focal))])
  var waiting = Deque<(Size, Bearing)>()
  waiting.push_back((start, Bearing.same(@focal)))
  while waiting.pop_front() is some((photo, onward)) {
    neighbors = @neighbors.get(photo) else continue
    for (other, step) in neighbors {
      if placed.has(other) { continue }
      bearing = step.then(onward)
      if bearing.distance() > reach { continue }
      placed[other] = bearing
      waiting.push_back((other, bearing))
    }
  }

  placed
}

// `verdicts` has the bearings at which each pair of photos has been compared, and if they clashed.
type Judge {
  surveys: [Survey],
  focal: F64,
  candidates: List<Candidate>,
  merits: List<F64>,
  verdicts: Map<(Size, Size), List<(Bearing, Bool)>> = Map(),
}

// Candidates are given by their positions. `forced` is how many of those that were refused had to
// be kept after all, to hold the group together.
data Choice {
  kept: List<Size> = [],
  refused: List<Size> = [],
  forced: Size = 0,
  has_false_loop: Bool = false,
}

// Each retrial goes over every join, and a group of a hundred photos can have thousands.
const max_retrials = 50

// A false join that's taken early gets true ones refused. So each that's refused is tried first.
fn Judge.best_choice(edit self) -> Choice {
  var order = List<Size>.filled_by(@candidates.size, at => at).sorted_by(at => -@merits[at])
  var best = @choose(order), tried = Set<Size>()
  while tried.size < max_retrials {
    next = best.refused.first_where(at => not tried.has(at)) else break
    tried.add(next)
    promoted = [next] + order.filter(at => at != next)
    choice = @choose(promoted)
    if @cost(choice) < @cost(best) { (best, order) = (choice, promoted) }
  }

  best
}

fn Judge.cost(self, choice: Choice) -> (Size, F64) {
  (choice.forced, choice.refused.sum(at => @merits[at]))
}

// Keeps each join in turn, unless it would fold those that have been kept so far.
fn Judge.choose(edit self, order: [Size]) -> Choice {
  var web = Web { focal: @focal }, choice = Choice {}
  for at in order {
    candidate = @candidates[at]
    placed = web.around(candidate.join.first)
    if not candidate.fits(placed) {
      if @folds(web, candidate) {
        choice.refused.push(at)
        continue
      }

      // A camera that's held out in front seems to turn too far, so its circle needn't fit.
      if candidate.detour(placed) is some(detour)
          and (detour.swing - candidate.bearing.swing).abs() < tau {
        choice.has_false_loop = true
      }
    }

    web.add(candidate)
    choice.kept.push(at)
  }

  for at in choice.refused {
    candidate = @candidates[at]
    placed = web.around(candidate.join.first)
    if not placed.has(candidate.join.second) {
      choice.forced += 1
    } else if not candidate.fits(placed) {
      continue
    }

    web.add(candidate)
    choice.kept.push(at)
  }

  choice
}

fn Judge.folds(edit self, web: Web, candidate: Candidate) -> Bool {
  Candidate { join, bearing } = candidate
  near_second = web.around(join.second, reach: 1.0)
  for own, to_first in web.around(join.first, reach: 1.0) {
    for other, to_second in near_second {
      // The join's own photos are known to look alike.
      if own == join.first and other == join.second { continue }
      if @clash(own, other, to_first.then(bearing).then(to_second.reversed())) { return true }
    }
  }

  false
}

// Photos that are this many fields of view apart share too little to go by.
const too_far = 0.75

// A bearing that's this near to one that has been tried, in fields of view, gets the same verdict.
const same_bearing = 0.02

// Two photos clash if this many patches are in only one, which is about a small painting, and less
// than this share of their detail or of their texture is in both.
const least_missing = 20
const least_alike = 0.7

// Whether a bearing lays two photos over each other that show different things.
fn Judge.clash(edit self, first: Size, second: Size, bearing: Bearing) -> Bool {
  if first == second { return bearing.distance() > max_miss_in_fields }
  if first > second { return @clash(second, first, bearing.reversed()) }
  if bearing.distance() > too_far { return false }

  edit known = @verdicts.get_or_insert((first, second), [])
  for (tried, verdict) in known {
    if bearing.then(tried.reversed()).distance() < same_bearing { return verdict }
  }

  (_, alike) = compared(@surveys[first], @surveys[second], bearing, likeness.hand_held)
  verdict = alike.missing >= least_missing and min(alike.detail, alike.texture) < least_alike
  known.push((bearing, verdict))
  verdict
}

// Returns how much of one photo the other covers, whichever way round is larger, and their
// likeness.
fn compared(from: Survey, to: Survey, bearing: Bearing, slack: Slack) -> (F64, Likeness) {
  comparing.at_bearing(from, to, bearing, slack, overlaps.stamps_on(from, to))
}
