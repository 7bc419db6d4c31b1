// Blends photos into a wide view, one at a time, so that only the view has to stay in memory.
import parallel
import ./geometry { Point }
import ./layout { Layout, Placement }
import ./pictures { Picture, mix, to_pixel }

// Each pixel is the weighted mean of the photos so far. One that no photo covers stays black.
pub type Canvas { view: Picture, weights: List<F32> }

pub fn Canvas.new(plan: Layout) -> Canvas {
  (width, height) = (plan.width, plan.height)
  Canvas { view: Picture.blank(width, height), weights: List.filled(width * height, 0.0) }
}

pub fn Canvas.finish(take self) -> Picture { @view }

pub fn Canvas.add(edit self, photo: Picture, placement: Placement) {
  // Sampling a photo that's much finer than the view would make patterns shimmer.
  if placement.magnification() < 0.7 {
    @paint(photo.shrunk_to(placement.onto_view.scale().to_int_clamped(1)), placement)
  } else {
    @paint(photo, placement)
  }
}

fn Canvas.paint(edit self, photo: Picture, placement: Placement) {
  (width, height) = (@view.width(), @view.height())
  (low, high) = layout.bounds([placement])
  (left, right) = (low.x.to_int_clamped(0, width), (high.x + 1.0).to_int_clamped(0, width))
  edit weights = @weights[..]
  edit red = @view.red.pixels[..]
  edit green = @view.green.pixels[..]
  edit blue = @view.blue.pixels[..]
  parallel.each_index(height, y => {
    if F64(y) < low.y or F64(y) > high.y { return }
    paint_row(
      photo,
      placement,
      Point { x: F64(left), y: F64(y) },
      edit weights.chunk(y, width)[left..right],
      edit red.chunk(y, width)[left..right],
      edit green.chunk(y, width)[left..right],
      edit blue.chunk(y, width)[left..right],
    )
  })
}

fn paint_row(
  photo: Picture,
  placement: Placement,
  start: Point,
  edit weights: [F32],
  edit red: [u8],
  edit green: [u8],
  edit blue: [u8],
) {
  require red.size == weights.size, green.size == weights.size, blue.size == weights.size

  (back, gain) = (placement.onto_view.inverse(), placement.shot.gain)
  (width, height) = (photo.width(), photo.height())
  for i in 0..weights.size {
    (x, y) = placement.lens.flattened(back.apply(Point { x: start.x + F64(i), y: start.y }))
      .to_pixel(width, height)
    weight = weight_at(nearness(x, width), nearness(y, height))
    if weight == 0.0 { continue }

    weights[i] += weight
    share = weight / weights[i]
    red[i] = to_pixel(mix(F32(red[i]), photo.red.sample(x, y) * gain[0], share))
    green[i] = to_pixel(mix(F32(green[i]), photo.green.sample(x, y) * gain[1], share))
    blue[i] = to_pixel(mix(F32(blue[i]), photo.blue.sample(x, y) * gain[2], share))
  }
}

// This is 1 in the middle of a photo's side, and falls to 0 at its edges.
inline fn nearness(at: F64, side: Int) -> F32 {
  F32(max(1.0 - (2.0 * (at + 0.5) / F64(side) - 1.0).abs(), 0.0))
}

// The fourth power keeps the fade to the middle of an overlap. In a wider fade, furniture that the
// two photos disagree about would show twice.
inline fn weight_at(across: F32, down: F32) -> F32 {
  squared = across * across * down * down
  squared * squared
}
