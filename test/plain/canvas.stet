// The plain version of src/canvas.stet and src/brush.stet, which holds the whole view.
import parallel
import /src/geometry { Bounds, Point, Similarity }
import /src/layout { Layout, Placement }
import /src/lens { Lens }
import /src/pictures { Picture, Plane, mix, to_pixel }

// Each pixel is the weighted mean of the photos so far. One that no photo covers stays black.
pub type Canvas { view: Picture, weights: List<F32> }

pub fn Canvas.new(plan: Layout) -> Canvas {
  (width, height) = (plan.width, plan.height)
  Canvas { view: Picture.blank(width, height), weights: List.filled(width * height, 0.0) }
}

pub fn Canvas.finish(take self) -> Picture { @view }

pub fn Canvas.add(edit self, photo: Picture, placement: Placement) {
  // Sampling a photo that's much finer than the view would make patterns shimmer.
  if placement.magnification() < 0.7 {
    long_side = placement.onto_view.scale().to_int_clamped(1)
    (width, height) = pictures.size_within(photo.width(), photo.height(), long_side)
    @paint(photo.resized(max(width, 2), max(height, 2)), placement)
  } else {
    @paint(photo, placement)
  }
}

fn Canvas.paint(edit self, photo: Picture, placement: Placement) {
  require photo.width() >= 2, photo.height() >= 2

  (width, height) = (@view.width(), @view.height())
  Bounds { low, high } = layout.bounds([placement])
  (left, right) = (low.x.to_int_clamped(0, width), (high.x + 1.0).to_int_clamped(0, width))
  edit weights = @weights[..]
  edit red = @view.red.pixels[..]
  edit green = @view.green.pixels[..]
  edit blue = @view.blue.pixels[..]
  parallel.each_index(height, y => {
    if F64(y) < low.y or F64(y) > high.y { return }
    paint_row(
      photo,
      placement,
      Point { x: F64(left), y: F64(y) },
      edit weights.chunk(y, width)[left..right],
      edit red.chunk(y, width)[left..right],
      edit green.chunk(y, width)[left..right],
      edit blue.chunk(y, width)[left..right],
    )
  })
}

// A row is painted in runs of this many pixels.
const run = 64

// For each pixel of a run: the top left of the four photo pixels around it, how far it is across
// and down from there, and its weight.
data Samples {
  left: [i32; run] = [0; run],
  top: [i32; run] = [0; run],
  across: [F32; run] = [0.0; run],
  down: [F32; run] = [0.0; run],
  weight: [F32; run] = [0.0; run],
}

fn paint_row(
  photo: Picture,
  placement: Placement,
  start: Point,
  edit weights: [F32],
  edit red: [u8],
  edit green: [u8],
  edit blue: [u8],
) {
  :bent(lens) = placement.surface else panic("an upright cylinder has no plain version")
  (back, gain) = (placement.onto_view.inverse(), placement.shot.gain)
  var samples = Samples {}, shares = [F32(0); run]
  for from in 0..weights.size by run {
    count = min(run, weights.size - from)
    locate(photo.red, lens, back, Point { x: start.x + F64(from), y: start.y }, edit samples)

    edit totals = weights[from..][..count]
    for k in 0..count {
      weight = samples.weight[k] * placement.shot.weight
      totals[k] += weight
      shares[k] = if weight > 0.0 { weight / totals[k] } else { 0.0 }
    }

    blend(photo.red, samples, gain[0], shares, edit red[from..][..count])
    blend(photo.green, samples, gain[1], shares, edit green[from..][..count])
    blend(photo.blue, samples, gain[2], shares, edit blue[from..][..count])
  }
}

// This is `lens.flattened` for a run of pixels, which starts at `start` in the view.
fn locate(plane: Plane, lens: Lens, back: Similarity, start: Point, edit samples: Samples) {
  origin = back.apply(start)
  (first_u, first_v, step_u, step_v) = (F32(origin.x), F32(origin.y), F32(back.cos), F32(back.sin))
  (width, height, bend) = (F32(plane.width), F32(plane.height), F32(lens.bend))
  unit = max(width, height)
  for k in 0..run {
    u = first_u + F32(i32(k)) * step_u
    angle = (u * bend).clamp(-1.5, 1.5)
    stretch = tan_ratio(angle)
    slope = angle * stretch
    from_center_x = u * stretch * unit
    from_center_y = (first_v + F32(i32(k)) * step_v) * (1.0 + slope * slope).sqrt() * unit
    samples.weight[k] = weight_at(nearness(from_center_x, width), nearness(from_center_y, height))

    x = (from_center_x + width * 0.5 - 0.5).clamp(0.0, width - 1.0)
    y = (from_center_y + height * 0.5 - 0.5).clamp(0.0, height - 1.0)
    (left, top) = (min(x.floor(), width - 2.0), min(y.floor(), height - 2.0))
    samples.left[k] = i32(left.to_int_clamped(0, 1 << 30))
    samples.top[k] = i32(top.to_int_clamped(0, 1 << 30))
    samples.across[k] = x - left
    samples.down[k] = y - top
  }
}

// tan(angle) / angle, by a continued fraction. It's right to six places within any photo.
fn tan_ratio(angle: F32) -> F32 {
  squared = angle * angle
  (945.0 + squared * (squared - 105.0)) / (945.0 + squared * (15.0 * squared - 420.0))
}

fn blend(plane: Plane, samples: Samples, gain: F32, shares: [F32; run], edit out: [u8]) {
  require out.size <= run

  var upper = [u16(0); run], lower = [u16(0); run]
  for k in 0..out.size {
    at = Int(samples.top[k]) * plane.width + samples.left[k]
    upper[k] = plane.pixels.load_le16(at)
    lower[k] = plane.pixels.load_le16(at + plane.width)
  }

  for k in 0..out.size {
    above = mix(F32(upper[k] & 255), F32(upper[k] >> 8), samples.across[k])
    below = mix(F32(lower[k] & 255), F32(lower[k] >> 8), samples.across[k])
    out[k] = to_pixel(mix(F32(out[k]), mix(above, below, samples.down[k]) * gain, shares[k]))
  }
}

// This is 1 in the middle of a photo's side, and falls to 0 at its edges.
fn nearness(from_center: F32, side: F32) -> F32 { max(1.0 - (from_center * 2.0 / side).abs(), 0.0) }

// The fourth power keeps the fade to the middle of an overlap. In a wider fade, furniture that the
// two photos disagree about would show twice.
fn weight_at(across: F32, down: F32) -> F32 {
  squared = across * across * down * down
  squared * squared
}
