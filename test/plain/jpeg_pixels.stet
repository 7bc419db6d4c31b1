// The plain way from a JPEG's coefficients to its pixels, a block and then a plane at a time.
import /src/formats/dct { Matrix }
import /src/formats/jpeg_frame { Block, Component, Frame, Sampling }
import /src/formats/problem { Problem }
import /src/pictures { Picture, Plane, Side, to_pixel }
import ./dct as plain_dct

// Unless `is_rgb`, three components are brightness and two differences of color (YCbCr).
pub fn picture_of(frame: Frame, is_rgb: Bool) -> Picture {
  var planes = List<Plane>()
  for i in 0..frame.components.size {
    steps = frame.components[i].steps else fail Problem.damaged
    stride = frame.units_across() * frame.components[i].across
    padded = transformed(frame.components[i].blocks, steps, stride)
    planes.push(enlarged(frame, frame.components[i], padded))
  }

  if planes.size == 1 {
    return Picture { red: planes[0], green: planes[0], blue: planes[0] }
  }

  var blue = planes.remove(2), green = planes.remove(1), red = planes.remove(0)
  if not is_rgb {
    convert_to_rgb(edit red.pixels, edit green.pixels, edit blue.pixels)
  }

  Picture { red, green, blue }
}

fn transformed(blocks: [Block], steps: Matrix, stride: Side) -> Plane {
  var plane = Plane.blank(stride * 8, blocks.size / stride * 8)
  for at, block in blocks {
    var frequencies: Matrix = [[0.0; 8]; 8]
    for y in 0..8 {
      for k in 0..8 { frequencies[y][k] = F32(block[y * 8 + k]) * steps[y][k] }
    }

    pixels = plain_dct.to_pixels(frequencies)
    corner = at / stride * 8 * plane.width + at % stride * 8
    for y in 0..8 {
      edit row = plane.pixels[corner + y * plane.width..][..8]
      for k in 0..8 { row[k] = to_pixel(pixels[y][k] + 128.0) }
    }
  }

  plane
}

// Brings a component to the frame's size. As in libjpeg, one of half the size is interpolated, and
// at the rarer ratios its pixels are repeated.
fn enlarged(frame: Frame, component: Component, padded: Plane) -> Plane {
  (width, height) = frame.size_of(component)
  (most_across, most_down) = (frame.most_across, frame.most_down)
  var plane = Plane.blank(frame.width, frame.height), quarters = List.filled(width + 2, u16(0))
  for y in 0..frame.height {
    near_y = y * component.down / most_down
    is_halved = most_down == 2 * component.down
    far_y = if is_halved { (near_y + y % 2 * 2 - 1).clamp(0, height - 1) } else { near_y }
    (near, far) = (padded.row(near_y)[..width], padded.row(far_y)[..width])

    // This row is in quarters of a shade, with its end pixels repeated.
    for x in 0..width { quarters[x + 1] = 3 * u16(near[x]) + u16(far[x]) }
    (quarters[0], quarters[width + 1]) = (quarters[1], quarters[width])
    widen(quarters, component.across, most_across, edit plane.row(y))
  }

  plane
}

inline fn widen(quarters: [u16], across: Sampling, most_across: Sampling, edit row: [u8]) {
  if across == most_across {
    middle = quarters[1..][..row.size]
    for x in 0..row.size { row[x] = u8.wrap((middle[x] +% 2) >> 2) }
  } else if 2 * across == most_across {
    pairs = row.size / 2
    (left, middle, right) = (quarters[..pairs], quarters[1..][..pairs], quarters[2..][..pairs])
    for x in 0..pairs {
      row[2 * x] = between(middle[x], left[x])
      row[2 * x + 1] = between(middle[x], right[x])
    }

    if row.size % 2 == 1 {
      row[row.size - 1] = between(quarters[pairs + 1], quarters[pairs])
    }
  } else {
    for x in 0..row.size {
      row[x] = u8((quarters[x * across / most_across + 1] + 2) >> 2)
    }
  }
}

// Nothing here wraps, since a quarter is at most 1,020. Saying so keeps the vector loop unguarded.
inline fn between(near: u16, far: u16) -> u8 { u8.wrap((3 *% near +% far +% 8) >> 4) }

pub fn convert_to_rgb(edit first: [u8], edit second: [u8], edit third: [u8]) {
  require second.size == first.size, third.size == first.size

  for i in 0..first.size {
    (luma, blueness, redness) = (F32(first[i]), F32(second[i]) - 128.0, F32(third[i]) - 128.0)
    first[i] = to_pixel(luma + 1.402 * redness)
    second[i] = to_pixel(luma - 0.344136 * blueness - 0.714136 * redness)
    third[i] = to_pixel(luma + 1.772 * blueness)
  }
}
