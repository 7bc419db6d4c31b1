// Finds the stamps that two photos have in common. A stamp is what stays in its place while the
// room around it doesn't.
import ./consensus { Consensus, Pairing, spots_to_join, spots_to_suspect }
import ./geometry { Point, Similarity, Tie, best_fit }
import ./likeness
import ./stamps { Stamps }
import ./surveys { Survey }

pub fn between(a: Survey, b: Survey, pairings: [Pairing]) -> Stamps {
  var places = List<Tie>()
  for shift in alignments(a, b) {
    unmoved = Consensus { motion: Similarity { shift } }
    still = unmoved.spots_among(pairings)
    lone = lone_stamp(still)
    places.extend(lone)

    rest = still.filter(spot => not lone.has(spot))
    if rest.size >= spots_to_suspect and are_one_shot(a, b, rest) { continue }

    // A few spots can stay still by chance, as in the middle of a zoom.
    if rest.size >= spots_to_join { places.append(rest) }

    // A stamp that's plain, or that the room shows through, has few corners that match.
    places.append(a.sketch.figures_shared_with(b.sketch, shift))
  }

  Stamps { places }
}

// On photos of different shapes, a stamp keeps its place from a corner, a side or the middle.
// Returns the shifts that line those up.
fn alignments(a: Survey, b: Survey) -> List<Point> {
  (own, other) = (Point.corner_of(a.width, a.height), Point.corner_of(b.width, b.height))
  if own.squared_distance(other) < 0.002 * 0.002 { return [Point { x: 0.0, y: 0.0 }] }
  List.filled_by(9, i => Point {
    x: F64(i % 3 - 1) * (other.x - own.x),
    y: F64(i / 3 - 1) * (other.y - own.y),
  })
}

// In long sides, each of a stamp's spots is this near to another.
const widest_gap = 0.05

// In square long sides, which is a little over 1% of a photo.
const largest_stamp = 0.008

// Returns the spots of one small thing that stands by itself, if it has most of them. It's taken
// for a stamp even if all else is in its place too, as two bare walls' skirting boards may be.
fn lone_stamp(spots: [Tie]) -> List<Tie> {
  var left = copy spots
  while left.pop() is some(start) {
    var cluster = [start].list(), done = 0
    while done < cluster.size {
      place = cluster[done].from
      near = left.filter(spot => spot.from.squared_distance(place) < widest_gap * widest_gap)
      left.retain(spot => not near.has(spot))
      cluster.append(near)
      done += 1
    }

    area = span(cluster.map(spot => spot.from.x)) * span(cluster.map(spot => spot.from.y))
    if dominates(cluster.size, spots.size) and area <= largest_stamp { return cluster }
  }

  []
}

// A doorknob gives fewer spots than this.
const many_spots = 15

// Whether a cluster has enough of the still spots to be taken for a stamp. Half of them will do if
// it can't be a doorknob. So will all of them, if they alone would join the photos.
fn dominates(cluster: Size, still: Size) -> Bool {
  (cluster >= still / 2 and cluster >= many_spots)
    or (cluster == still and cluster >= spots_to_join)
}

fn span(values: [F64]) -> F64 {
  sorted = values.sorted_by(each => each)
  sorted[sorted.size - 1] - sorted[0]
}

// On a grid with this many squares to a long side, no small stamp's spots are in this many.
const grid = 50.0
const too_many_squares = 45

// The share of their detail that two takes of one shot have in common.
const least_in_place = 0.7

// Whether the camera didn't move, as with a copy or a retake, so that the room has stayed in its
// place too. Spots that could all be on stamps don't show that, so it's judged away from them.
fn are_one_shot(a: Survey, b: Survey, still: [Tie]) -> Bool {
  motion = best_fit(still) else return false
  squares = Set.of(still.map(spot => (square_of(spot.from.x), square_of(spot.from.y))))
  (slack, suspects) = if squares.size < too_many_squares {
    (likeness.on_tripod, Stamps { places: still })
  } else {
    (likeness.hand_held, Stamps {})
  }

  (own, other) = (a.thumbnail.picture, b.thumbnail.picture)
  likeness.measure(own, other, :agreed(Consensus { motion }), [1.0; 3], slack, suspects).detail
    >= least_in_place
}

fn square_of(place: F64) -> Int { (place * grid).floor().to_int_clamped() }
