// Decides whether two photos overlap, and whether that's enough to join them.
import parallel
import ./consensus { Consensus, Pairing }
import ./corners { Features }
import ./geometry { Point }
import ./pictures { Picture, Plane, Side }

// Corners are found at this size, however large the photo is.
const working_side = 1280
const thumbnail_side = 128

// All that's kept of a photo while it's compared with the others. It's about 200 KB.
pub data Survey { width: Side, height: Side, features: Features, thumbnail: Picture }

pub fn Survey.new(photo: Picture) -> Survey {
  working = photo.shrunk_to(working_side)
  Survey {
    width: photo.width(),
    height: photo.height(),
    features: corners.find(working.gray()),
    thumbnail: working.shrunk_to(thumbnail_side),
  }
}

// With fewer spots than this in agreement, an overlap isn't even suspected.
const spots_to_suspect = 4
pub const spots_to_join = 12

// A join that has fewer spots than this, or a smaller share of the photo, gets a warning.
const spots_to_be_firm = 20
const share_to_be_firm = 0.15

// The same poster can hang in two rooms, so the rest of the overlap has to look alike too.
const min_likeness = 0.5

// `first` and `second` are photos' numbers. `share` is how much of one photo the other covers,
// whichever way round is larger, and `middle` is the middle of the overlap in the first photo.
pub data Overlap { first: Size, second: Size, consensus: Consensus, share: F64, middle: Point }

pub fn Overlap.spots(self) -> Size { @consensus.ties.size }

pub fn Overlap.joins(self) -> Bool { @spots() >= spots_to_join }

pub fn Overlap.is_firm(self) -> Bool { @spots() >= spots_to_be_firm and @share >= share_to_be_firm }

// Compares every photo with every other. A photo that couldn't be read has no survey.
pub fn find_all(surveys: [Survey?]) -> List<Overlap> {
  var pairs = List<(Size, Size)>()
  for first in 0..surveys.size {
    for second in first + 1..surveys.size { pairs.push((first, second)) }
  }

  parallel.map(pairs, ((first, second)) => find(surveys, first, second)).filter_map(found => found)
}

fn find(surveys: [Survey?], first: Size, second: Size) -> Overlap? {
  a = try surveys[first]
  b = try surveys[second]
  var pairings = corners.evidence(a.features, b.features).map(found => Pairing {
    from: a.features.corners[found.first],
    to: b.features.corners[found.second],
  })

  // A watermark can outvote the room, so a motion that fails leaves the other matches to try again.
  while pairings.size >= spots_to_suspect {
    agreed = try consensus.find(pairings)
    if agreed.ties.size < spots_to_suspect { return none }

    (gray, other) = (a.thumbnail.gray(), b.thumbnail.gray())
    seen = seen_in(gray, other, agreed)
    if likeness(gray, seen) >= min_likeness {
      (share, middle) = extent(gray, other, seen, agreed.motion.scale())
      return Overlap { first, second, consensus: agreed, share, middle }
    }

    pairings.retain(pairing => not agreed.explains(pairing))
  }

  none
}

// For each pixel of `plane`, returns what `other` shows at the same spot, if it reaches that far.
pub fn seen_in(plane: Plane, other: Plane, agreed: Consensus) -> List<F32?> {
  List.filled_by(plane.pixels.size, at => {
    other.sample_place(agreed.carry(plane.place_of(at % plane.width, at / plane.width)))
  })
}

// Correlates the edges in two views of an overlap, which gives 1 if they're the same and about 0 if
// they're unrelated. Brightness wouldn't do, since most rooms have a light wall over a dark floor.
fn likeness(plane: Plane, seen: [F32?]) -> F64 {
  var both = 0.0, own_total = 0.0, other_total = 0.0
  for y in 1..plane.height - 1 {
    for x in 1..plane.width - 1 {
      at = y * plane.width + x
      for step in [1, plane.width] {
        (some(before), some(after)) = (seen[at - step], seen[at + step]) else continue
        own = softened(F64(plane.pixels[at + step]) - F64(plane.pixels[at - step]))
        other = softened(F64(after - before))
        both += own * other
        own_total += own * own
        other_total += other * other
      }
    }
  }

  if both > 0.0 { both / (own_total * other_total).sqrt() } else { 0.0 }
}

// Makes all clear edges count about the same, so that one bold thing can't speak for a whole wall.
fn softened(edge: F64) -> F64 { edge / (edge.abs() + 8.0) }

// Returns an overlap's share and its middle.
fn extent(plane: Plane, other: Plane, seen: [F32?], scale: F64) -> (F64, Point) {
  var count = 0.0, x = 0.0, y = 0.0
  for at, value in seen {
    if value is none { continue }
    place = plane.place_of(at % plane.width, at / plane.width)
    (count, x, y) = (count + 1.0, x + place.x, y + place.y)
  }

  own_share = count / F64(seen.size)
  other_share = own_share * area(plane) * scale * scale / area(other)
  (min(max(own_share, other_share), 1.0), Point { x: x / count, y: y / count })
}

fn area(plane: Plane) -> F64 {
  F64(min(plane.width, plane.height)) / F64(max(plane.width, plane.height))
}
