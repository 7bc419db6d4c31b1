// Finds the corners in a photo, at several sizes, and gives each a signature.
import masks
import random
import ./geometry { Point, Similarity }
import ./matching { Match }
import ./peaks { Blurred, Peak, border, grid, margin }
import ./pictures { Plane, mix }
import ./shortlist { Shortlist }
import ./signatures { Signature, Signatures }
import ./vectors { Floats, each_lane, greater, lanes, lesser }

// `direction` points to the corner's brighter side, and `size` is how far its signature looks.
// `look_alike` is the distance to the most similar corner elsewhere in the same photo.
pub data Corner { place: Point, direction: F64, size: F64, look_alike: u16 }

// Whether its look-alike would spoil even a perfect match.
pub fn Corner.repeats(self) -> Bool { @look_alike < matching.clearly_worse_than(0) }

pub type Features {
  pub readonly corners: List<Corner>,
  pub readonly signatures: Signatures,
  shortlist: Shortlist,
} where corners.size == signatures.size
  claim every i, corner in @corners {
    every distance in 0..=matching.max_distance {
      if shortlist.may_match(@signatures, corner.look_alike, i, distance) {
        @shortlist.lists(@signatures, i, distance)
      }
    }
  }

pub fn Features.new(take corners: List<Corner>, items: [Signature]) -> Features {
  claim identical(result.corners, old corners)
  claim every i, item in items { result.signatures.item(i) == item }

  all = Signatures(items)
  listed = Shortlist(all, corners.map(corner => corner.look_alike))
  corners.shrink_to_fit()
  Features { corners, signatures: all, shortlist: listed }
}

pub spec fn apart(first: Features, second: Features, i: Int, j: Int) -> Int {
  require 0 <= i < first.corners.size, 0 <= j < second.corners.size

  signatures.distance(first.signatures.item(i), second.signatures.item(j))
}

// Whether two corners are each other's only good match. A corner's look-alike in its own photo
// counts as a rival too.
pub spec fn is_evidence(first: Features, second: Features, i: Int, j: Int) -> Bool {
  matching.is_clear(first.signatures, second.signatures, i, j)
    and not matching.is_nearly_equal(first.corners[i].look_alike, apart(first, second, i, j))
    and not matching.is_nearly_equal(second.corners[j].look_alike, apart(first, second, i, j))
}

// Returns the matches that may be used as evidence that two photos overlap.
pub fn evidence(first: Features, second: Features) -> List<Match> {
  claim every found in result {
    is_evidence(first, second, found.first, found.second)
      and found.distance == apart(first, second, found.first, found.second)
  }

  // Every clear match is found, though most pairs are never compared in full.
  claim every i in 0..first.corners.size {
    every j in 0..second.corners.size {
      if is_evidence(first, second, i, j) { matching.has_match(result, i, j) }
    }
  }

  prove every i in 0..first.corners.size {
    every j in 0..second.corners.size {
      if is_evidence(first, second, i, j) {
        first.shortlist.lists(first.signatures, i, apart(first, second, i, j))
          and second.shortlist.lists(second.signatures, j, apart(first, second, i, j))
      }
    }
  } by {
    shortlist.clear_match_may_match(
      first.signatures,
      first.corners[i].look_alike,
      i,
      second.signatures.item(j),
    )
    shortlist.clear_match_may_match(
      second.signatures,
      second.corners[j].look_alike,
      j,
      first.signatures.item(i),
    )
  }

  suspects =
    shortlist.suspects(first.shortlist, first.signatures, second.shortlist, second.signatures)
  clear = matching.clear_matches(first.signatures, second.signatures, suspects)
  prove every i in 0..first.corners.size {
    every j in 0..second.corners.size {
      if is_evidence(first, second, i, j) { suspects.has(i) }
    }
  }

  prove every i in 0..first.corners.size {
    every j in 0..second.corners.size {
      if is_evidence(first, second, i, j) { matching.has_match(clear, i, j) }
    }
  }

  clear.filter(found => {
    look_alike = min(first.corners[found.first].look_alike, second.corners[found.second].look_alike)
    look_alike >= matching.clearly_worse_than(found.distance)
  })
}

// A signature looks this many pixels around its corner.
const radius = 15

// Each level is this much smaller than the last, so any zoom is near that of some level.
const level_ratio = 1.26
const max_levels = 8

// With each level keeping fewer than the last, a photo has about 2,000 corners in all.
const first_level_corners = 500.0

pub fn find(take gray: Plane) -> Features {
  // A corner's look-alike is sought among all of its level's peaks, and is kept as it was found.
  claim before look_alikes(upright, _) {
    last peaks.find returned found and upright.size == found.size
  }

  claim result.corners.map(corner => corner.look_alike)
    == look_alikes.calls.flat_map(call => call.result else [])

  (full_width, full_height) = (gray.width, gray.height)
  var corners = List<Corner>(), items = List<Signature>(), level = gray, blurred = Blurred {}
  var samples = Samples {}
  for depth in 0..max_levels {
    invariant corners.map(corner => corner.look_alike)
      == look_alikes.calls.flat_map(call => call.result else [])

    shrink = level_ratio.powi(depth)
    width = (F64(full_width) / shrink).round().to_int_clamped(0, full_width)
    height = (F64(full_height) / shrink).round().to_int_clamped(0, full_height)
    if min(width, height) <= 2 * margin { break }
    if depth > 0 { level = level.resized(width, height) }

    found = peaks.find(level, edit blurred)
    chosen = spread_out(found, (first_level_corners / shrink).to_int_clamped(0))

    // Going through the peaks in order keeps their surroundings in the cache.
    var upright = List<Signature>(), turned = Map<Size, (F64, Signature)>()
    var is_chosen = List.filled(found.size, false)
    for at in chosen { is_chosen[at] = true }
    for at, peak in found {
      upright.push(samples.upright_signature(blurred, peak))
      if not is_chosen[at] { continue }
      direction = samples.brighter_side(blurred, peak)
      turned[at] = (direction, samples.turned_signature(blurred, peak, direction))
    }

    spec earlier = corners.map(corner => corner.look_alike)
    nearest = look_alikes(upright, chosen)
    for n, at in chosen {
      invariant corners.map(corner => corner.look_alike) == earlier + nearest[..n]

      (direction, signature) = turned.get(at) else panic("a chosen peak has been turned")
      items.push(signature)

      // A level's sides are rounded, so each has a ratio of its own.
      x = (found[at].x + 0.5) * F64(full_width) / F64(width) - 0.5
      y = (found[at].y + 0.5) * F64(full_height) / F64(height) - 0.5
      place = Point.of_pixel(x, y, full_width, full_height)
      size = F64(radius) / F64(max(width, height))
      corners.push(Corner { place, direction, size, look_alike: nearest[n] })
    }
  }

  Features(corners, items)
}

// Whether `least` is the distance from one signature to the most similar of the others. With no
// others, it's the greatest distance that there is.
spec fn is_nearest_other(all: [Signature], at: Int, least: Int) -> Bool {
  0 <= at < all.size
    and (every other in 0..all.size {
      other == at or least <= signatures.distance(all[at], all[other])
    })
    and (least == 256 or any other in 0..all.size {
      other != at and least == signatures.distance(all[at], all[other])
    })
}

// On a tiled wall, one corner can seem unique just because its twins weren't kept, or were given
// other directions. So each that's chosen is also compared, unturned, with every peak of its level.
fn look_alikes(upright: [Signature], chosen: [Size]) -> List<u16> {
  claim result.size == chosen.size
  claim every n, at in chosen { is_nearest_other(upright, at, result[n]) }

  all = Signatures(upright)
  var nearest = List<u16>(), distances = List<u16>()
  for n, at in chosen {
    invariant nearest.size == n
      and every done in 0..n { is_nearest_other(upright, chosen[done], nearest[done]) }

    all.measure(upright[at], edit distances)
    distances[at] = 256
    prove every other in 0..upright.size {
      other == at or distances[other] == signatures.distance(upright[at], upright[other])
    }

    least = signatures.least(distances)
    prove is_nearest_other(upright, at, least)
    nearest.push(least)
  }

  nearest
}

// Takes each cell's strongest peak, then each cell's next, and so on. Otherwise one bookcase could
// use up the allowance, and leave none for the edges where photos overlap. Returns their positions.
fn spread_out(found: [Peak], allowance: Size) -> List<Size> {
  var order = List<Size>.filled_by(found.size, at => at)
  order.sort_by_int(at => -Int(found[at].strength.ordered_bits()))

  var taken = [0; grid * grid], ranks = List.filled(found.size, 0)
  for at in order {
    ranks[at] = taken[found[at].cell]
    taken[found[at].cell] += 1
  }

  order.sort_by_int(at => ranks[at])
  order.truncate(allowance)
  order
}

const most_probes = 512

// The places around a corner where its brightness is sampled, in pixels.
data Probes {
  x: [F64; most_probes] = [0.0; most_probes],
  y: [F64; most_probes] = [0.0; most_probes],
}

// Bit n of a signature compares probes n and n + 256. They're scattered about the corner, as in
// BRIEF.
const probes = scatter_probes()

fn scatter_probes() -> Probes {
  var rng = random.new(1), scattered = Probes {}, count = 0
  while count < most_probes {
    (x, y) = (rng.normal() * 7.0, rng.normal() * 7.0)
    if x.hypot(y) >= F64(radius) { continue }
    scattered.x[count % 2 * 256 + count / 2] = x
    scattered.y[count % 2 * 256 + count / 2] = y
    count += 1
  }

  scattered
}

// A corner's direction is measured at every other pixel of a disc, whose middle counts most.
data Disc { probes: Probes, weights: List<F64> }

const disc = make_disc()

fn make_disc() -> Disc {
  var made = Disc { probes: Probes {}, weights: [] }
  for dy in -14..=14 by 2 {
    for dx in -14..=14 by 2 {
      weight = radius * radius - dx * dx - dy * dy
      if weight <= 0 { continue }
      made.probes.x[made.weights.size] = F64(dx)
      made.probes.y[made.weights.size] = F64(dy)
      made.weights.push(F64(weight))
    }
  }

  made
}

// The brightness at each of some probes, and the scratch space for finding it: where the probe's
// top left pixel is, how far it is from there, and the pairs of pixels above and below it.
type Samples {
  seen: [F32; most_probes] = [0.0; most_probes],
  at: [u32; most_probes] = [0; most_probes],
  across: [F32; most_probes] = [0.0; most_probes],
  down: [F32; most_probes] = [0.0; most_probes],
  above: [u64; most_probes] = [0; most_probes],
  below: [u64; most_probes] = [0; most_probes],
}

// Each stage is a loop of its own, so that all but the reading of the pixels are vector code.
inline fn Samples.take_at(edit self, blurred: Blurred, rows: Size, place_of: fn(Int) -> Point) {
  require rows * lanes <= most_probes

  stride = F64(blurred.stride)
  origin = F64(border * blurred.stride + border)
  each_lane(rows, i => {
    place = place_of(i)
    (left, top) = (place.x.floor(), place.y.floor())
    @at[i] = u32((top.mul_add(stride, left) - origin).to_int_clamped(0, 1 << 30))
    @across[i] = F32(place.x - left)
    @down[i] = F32(place.y - top)
  })

  @look_up(blurred, rows)
}

simd fn Samples.look_up(edit self, blurred: Blurred, rows: Size) {
  require rows * lanes <= most_probes

  lower = blurred.values[blurred.stride..]
  upper = blurred.values[..lower.size]
  for i, each in @at[..rows * lanes] {
    at = Int(each)
    (@above[i], @below[i]) = (pair_at(upper, at), pair_at(lower, at))
  }

  each_lane(rows, i => {
    (above, below) = (between(@above[i], @across[i]), between(@below[i], @across[i]))
    @seen[i] = mix(above, below, @down[i]) * peaks.blurred_unit
  })
}

// This is a single load.
inline fn pair_at(values: [u32], at: Size) -> u64 { u64(values[at]) | (u64(values[at + 1]) << 32) }

inline fn between(pair: u64, share: F32) -> F32 {
  mix(F32(i32.wrap(pair)), F32(i32.wrap(pair >> 32)), share)
}

simd fn Samples.brighter_side(edit self, blurred: Blurred, peak: Peak) -> F64 {
  rows = disc.weights.size.ceil_div(lanes)
  @take_at(blurred, rows, i => Point { x: peak.x + disc.probes.x[i], y: peak.y + disc.probes.y[i] })

  var right = 0.0, down = 0.0
  for i, weight in disc.weights {
    value = F64(@seen[i]) * weight
    right += value * disc.probes.x[i]
    down += value * disc.probes.y[i]
  }

  down.atan2(right)
}

simd fn Samples.upright_signature(edit self, blurred: Blurred, peak: Peak) -> Signature {
  @take_at(blurred, most_probes / lanes, i => Point {
    x: probes.x[i] + peak.x,
    y: probes.y[i] + peak.y,
  })

  @signature()
}

simd fn Samples.turned_signature(
  edit self,
  blurred: Blurred,
  peak: Peak,
  direction: F64,
) -> Signature {
  onto_photo = Similarity(Point { x: peak.x, y: peak.y }, direction, 1.0)
  @take_at(blurred, most_probes / lanes, i => onto_photo.apply(Point {
    x: probes.x[i],
    y: probes.y[i],
  }))

  @signature()
}

inline fn Samples.signature(self) -> Signature {
  var darkest: Floats = [255.0; lanes], brightest: Floats = [0.0; lanes]
  for row in 0..most_probes / lanes {
    for k in 0..lanes {
      darkest[k] = lesser(darkest[k], @seen[row * lanes + k])
      brightest[k] = greater(brightest[k], @seen[row * lanes + k])
    }
  }

  var low = darkest[0], high = brightest[0]
  for k in 1..lanes {
    (low, high) = (lesser(low, darkest[k]), greater(high, brightest[k]))
  }

  // Without this allowance, two probes on the same plain paint would give a bit of pure noise.
  clearly = (high - low) * 0.05
  var signature: Signature = [0; 8]
  for word in 0..8 {
    (first, second) = (@seen[word * 32..][..32], @seen[256 + word * 32..][..32])
    signature[word] = masks.bitmask_x32(k => first[k] + clearly < second[k])
  }

  signature
}
