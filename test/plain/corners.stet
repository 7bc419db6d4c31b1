// The plain version of src/corners.stet and src/peaks.stet, which filters a whole picture at a
// time.
import random
import /src/corners { Corner }
import /src/geometry { Point, Similarity }
import /src/pictures { Plane, mix }
import /src/signatures { Signature, Signatures }

// A signature looks this many pixels around its corner.
const radius = 15

// Corners keep this far from the edges, which leaves room for the blur too.
const margin = radius + 5

// Each level is this much smaller than the last, so any zoom is near that of some level.
const level_ratio = 1.26
const max_levels = 8

// With each level keeping fewer than the last, a photo has about 2,000 corners in all.
const first_level_corners = 500.0

// The squared gradient that a corner needs in its weakest direction. Sensor noise stays below it.
const min_strength: F32 = 1.5

pub fn find(gray: Plane) -> (List<Corner>, List<Signature>) {
  var corners = List<Corner>(), signatures = List<Signature>(), level = gray
  for depth in 0..max_levels {
    shrink = level_ratio.powi(depth)
    width = (F64(gray.width) / shrink).round().to_int_clamped(0, gray.width)
    height = (F64(gray.height) / shrink).round().to_int_clamped(0, gray.height)
    if min(width, height) <= 2 * margin { break }
    if depth > 0 { level = level.resized(width, height) }

    smooth = blurred(level.pixels.map(pixel => F32(pixel)), width)
    smoother = blurred(smooth, width)
    peaks = find_peaks(strengths(smooth, width), width, height)
    upright = Signatures(peaks.map(peak => signature_at(smoother, width, peak, 0.0)))
    for peak in spread_out(peaks, (first_level_corners / shrink).to_int_clamped(0)) {
      direction = brighter_side(smoother, width, peak)
      signatures.push(signature_at(smoother, width, peak, direction))

      // A level's sides are rounded, so each has a ratio of its own.
      x = (peak.x + 0.5) * F64(gray.width) / F64(width) - 0.5
      y = (peak.y + 0.5) * F64(gray.height) / F64(height) - 0.5
      place = Point.of_pixel(x, y, gray.width, gray.height)
      size = F64(radius) / F64(max(width, height))
      look_alike = nearest_other(upright, signature_at(smoother, width, peak, 0.0))
      corners.push(Corner { place, direction, size, look_alike })
    }
  }

  (corners, signatures)
}

// On a tiled wall, one corner can seem unique just because its twins weren't kept, or were given
// other directions. So each is also compared, unturned, with every peak of its level.
fn nearest_other(upright: Signatures, own: Signature) -> u16 {
  var distances = List<u16>()
  upright.measure(own, edit distances)
  itself = distances.find(0) else panic("a corner is one of its level's peaks")
  distances[itself] = 256
  distances.min() else 256
}

// The filters treat a picture as one long row. That spoils only pixels inside the margin.
fn blurred(values: [F32], width: Size) -> List<F32> {
  blurred_along(blurred_along(values, 1), width)
}

fn blurred_along(values: [F32], step: Size) -> List<F32> {
  count = values.size - 4 * step
  var out = List.filled(values.size, F32(0))
  edit middle = out[2 * step..][..count]
  (a, b, c) = (values[..count], values[step..][..count], values[2 * step..][..count])
  (d, e) = (values[3 * step..][..count], values[4 * step..][..count])
  for i in 0..count {
    middle[i] = (a[i] + e[i] + 4.0 * (b[i] + d[i]) + 6.0 * c[i]) * 0.0625
  }

  out
}

// Shi and Tomasi's measure: how much the brightness changes in the direction where it changes
// least.
fn strengths(values: [F32], width: Size) -> List<F32> {
  count = values.size - 2 * width
  (above, below) = (values[..count], values[2 * width..][..count])
  (left, right) = (values[width - 1..][..count], values[width + 1..][..count])
  var across = List.filled(values.size, F32(0))
  var down = List.filled(values.size, F32(0)), both = List.filled(values.size, F32(0))
  for i in 0..count {
    (dx, dy) = ((right[i] - left[i]) * 0.5, (below[i] - above[i]) * 0.5)
    across[width + i] = dx * dx
    down[width + i] = dy * dy
    both[width + i] = dx * dy
  }

  (xx, yy, xy) = (blurred(across, width), blurred(down, width), blurred(both, width))
  List.filled_by(values.size, i => {
    half_difference = (xx[i] - yy[i]) * 0.5
    (xx[i] + yy[i]) * 0.5 - (half_difference * half_difference + xy[i] * xy[i]).sqrt()
  })
}

// `cell` says which square of a coarse grid the peak is in.
data Peak { x: F64, y: F64, strength: F32, cell: Int }

const grid = 10

fn find_peaks(strength: [F32], width: Size, height: Size) -> List<Peak> {
  var peaks = List<Peak>()
  for y in margin..height - margin {
    for x in margin..width - margin {
      at = y * width + x
      here = strength[at]
      if here < min_strength or not is_peak(strength, width, at) { continue }
      peaks.push(Peak {
        x: F64(x) + summit(strength[at - 1], here, strength[at + 1]),
        y: F64(y) + summit(strength[at - width], here, strength[at + width]),
        strength: here,
        cell: y * grid / height * grid + x * grid / width,
      })
    }
  }

  peaks
}

// Of two neighbors that are equally strong, the earlier one is the peak.
fn is_peak(strength: [F32], width: Size, at: Int) -> Bool {
  for dy in -2..=2 {
    for dx in -2..=2 {
      other = at + dy * width + dx
      if strength[other] > strength[at] or (other < at and strength[other] == strength[at]) {
        return false
      }
    }
  }

  true
}

// Returns where a parabola through three values peaks, which is within half a step of the middle.
fn summit(before: F32, here: F32, after: F32) -> F64 {
  (rise, fall) = (F64(here) - F64(before), F64(here) - F64(after))
  0.5 * (rise - fall) / (rise + fall)
}

// Takes each cell's strongest peak, then each cell's next, and so on. Otherwise one bookcase could
// use up the allowance, and leave none for the edges where photos overlap.
fn spread_out(peaks: [Peak], allowance: Size) -> List<Peak> {
  var taken = [0; grid * grid], ranked = List<(Int, Peak)>()
  for peak in peaks.sorted_by(peak => -peak.strength) {
    ranked.push((taken[peak.cell], peak))
    taken[peak.cell] += 1
  }

  ranked.sort_by_int(entry => entry.0)
  ranked.first_items(allowance).map(entry => entry.1)
}

inline fn brightness(values: [F32], width: Size, x: F64, y: F64) -> F32 {
  (left, top) = (x.to_int_clamped(), y.to_int_clamped())
  at = top * width + left
  across = F32(x - F64(left))
  above = mix(values[at], values[at + 1], across)
  mix(above, mix(values[at + width], values[at + width + 1], across), F32(y - F64(top)))
}

fn brighter_side(values: [F32], width: Size, peak: Peak) -> F64 {
  var right = 0.0, down = 0.0
  for dy in -14..=14 by 2 {
    for dx in -14..=14 by 2 {
      weight = radius * radius - dx * dx - dy * dy
      if weight <= 0 { continue }
      value = F64(brightness(values, width, peak.x + F64(dx), peak.y + F64(dy))) * F64(weight)
      right += value * F64(dx)
      down += value * F64(dy)
    }
  }

  down.atan2(right)
}

// Bit n of a signature compares probes 2n and 2n + 1. They're scattered about the corner, as in
// BRIEF.
const probes: List<Point> = scatter_probes()

fn scatter_probes() -> List<Point> {
  var rng = random.new(1), scattered = List<Point>()
  while scattered.size < 512 {
    probe = Point { x: rng.normal() * 7.0, y: rng.normal() * 7.0 }
    if probe.x.hypot(probe.y) < F64(radius) { scattered.push(probe) }
  }

  scattered
}

fn signature_at(values: [F32], width: Size, peak: Peak, direction: F64) -> Signature {
  onto_photo = Similarity(Point { x: peak.x, y: peak.y }, direction, 1.0)
  var seen = [F32(0); 512], darkest = F32(255), brightest = F32(0)
  for i, probe in probes {
    place = onto_photo.apply(probe)
    seen[i] = brightness(values, width, place.x, place.y)
    (darkest, brightest) = (min(darkest, seen[i]), max(brightest, seen[i]))
  }

  // Without this allowance, two probes on the same plain paint would give a bit of pure noise.
  clearly = (brightest - darkest) * 0.05
  var signature: Signature = [0; 8]
  for bit in 0..256 {
    if seen[2 * bit] + clearly < seen[2 * bit + 1] { signature[bit / 32] |= u32(1) << (bit % 32) }
  }

  signature
}
