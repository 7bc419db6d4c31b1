// A JPEG's coefficients, which its scans fill in, and the pixels that they stand for.
import /src/pictures { Picture, Plane, Side, to_pixel }
import ./dct { Matrix }
import ./problem { Problem }

// Coefficients, row by row.
pub type Block = [i16; 64]

pub type Sampling = Int where 1 <= it <= 4

// One color. It has `across` by `down` blocks in each of the frame's units. `steps` is what its
// coefficients were divided by, which is known once a scan has named it.
pub data Component {
  id: u8,
  across: Sampling,
  down: Sampling,
  steps_table: u8,
  steps: Matrix? = none,
  blocks: List<Block> = [],
}

// A unit, or MCU, is the smallest patch that holds whole blocks of every component.
pub data Frame { width: Side, height: Side, components: List<Component> }
  where components.size == 1 or components.size == 3

fn Frame.most_across(self) -> Sampling { @components.map(each => each.across).max() else 1 }

fn Frame.most_down(self) -> Sampling { @components.map(each => each.down).max() else 1 }

pub fn Frame.units_across(self) -> Side { @width.ceil_div(8 * @most_across()) }

pub fn Frame.units_down(self) -> Side { @height.ceil_div(8 * @most_down()) }

// The size of a component, without the padding that fills its last units.
pub fn Frame.size_of(self, component: Component) -> (Side, Side) {
  (
    (@width * component.across).ceil_div(@most_across()),
    (@height * component.down).ceil_div(@most_down()),
  )
}

// Unless `is_rgb`, three components are brightness and two differences of color (YCbCr).
pub fn Frame.into_picture(take self, is_rgb: Bool) -> Picture {
  var planes = List<Plane>()
  for i in 0..@components.size {
    steps = @components[i].steps else fail Problem.damaged
    stride = @units_across() * @components[i].across
    padded = transformed(replace(edit @components[i].blocks, []), steps, stride)
    planes.push(@enlarged(@components[i], padded))
  }

  if planes.size == 1 {
    return Picture { red: planes[0], green: planes[0], blue: planes[0] }
  }

  var blue = planes.remove(2), green = planes.remove(1), red = planes.remove(0)
  if not is_rgb {
    convert_to_rgb(edit red.pixels, edit green.pixels, edit blue.pixels)
  }

  Picture { red, green, blue }
}

simd fn transformed(blocks: [Block], steps: Matrix, stride: Side) -> Plane {
  var plane = Plane.blank(stride * 8, blocks.size / stride * 8)
  for at, block in blocks {
    var frequencies: Matrix = [[0.0; 8]; 8]
    for y in 0..8 {
      for k in 0..8 { frequencies[y][k] = F32(block[y * 8 + k]) * steps[y][k] }
    }

    pixels = dct.to_pixels(frequencies)
    corner = at / stride * 8 * plane.width + at % stride * 8
    for y in 0..8 {
      edit row = plane.pixels[corner + y * plane.width..][..8]
      for k in 0..8 { row[k] = to_pixel(pixels[y][k] + 128.0) }
    }
  }

  plane
}

// Brings a component to the frame's size. As in libjpeg, one of half the size is interpolated, and
// at the rarer ratios its pixels are repeated.
simd fn Frame.enlarged(self, component: Component, padded: Plane) -> Plane {
  (width, height) = @size_of(component)
  (most_across, most_down) = (@most_across(), @most_down())
  var plane = Plane.blank(@width, @height), quarters = List.filled(width + 2, u16(0))
  for y in 0..@height {
    near_y = y * component.down / most_down
    is_halved = most_down == 2 * component.down
    far_y = if is_halved { (near_y + y % 2 * 2 - 1).clamp(0, height - 1) } else { near_y }
    (near, far) = (padded.row(near_y)[..width], padded.row(far_y)[..width])

    // This row is in quarters of a shade, with its end pixels repeated.
    for x in 0..width { quarters[x + 1] = 3 * u16(near[x]) + u16(far[x]) }
    (quarters[0], quarters[width + 1]) = (quarters[1], quarters[width])
    widen(quarters, component.across, most_across, edit plane.row(y))
  }

  plane
}

inline fn widen(quarters: [u16], across: Sampling, most_across: Sampling, edit row: [u8]) {
  if across == most_across {
    middle = quarters[1..][..row.size]
    for x in 0..row.size { row[x] = u8.wrap((middle[x] +% 2) >> 2) }
  } else if 2 * across == most_across {
    pairs = row.size / 2
    (left, middle, right) = (quarters[..pairs], quarters[1..][..pairs], quarters[2..][..pairs])
    for x in 0..pairs {
      row[2 * x] = between(middle[x], left[x])
      row[2 * x + 1] = between(middle[x], right[x])
    }

    if row.size % 2 == 1 {
      row[row.size - 1] = between(quarters[pairs + 1], quarters[pairs])
    }
  } else {
    for x in 0..row.size {
      row[x] = u8((quarters[x * across / most_across + 1] + 2) >> 2)
    }
  }
}

// Nothing here wraps, since a quarter is at most 1,020. Saying so keeps the vector loop unguarded.
inline fn between(near: u16, far: u16) -> u8 { u8.wrap((3 *% near +% far +% 8) >> 4) }

simd fn convert_to_rgb(edit first: [u8], edit second: [u8], edit third: [u8]) {
  require second.size == first.size, third.size == first.size

  for i in 0..first.size {
    (luma, blueness, redness) = (F32(first[i]), F32(second[i]) - 128.0, F32(third[i]) - 128.0)
    first[i] = to_pixel(luma + 1.402 * redness)
    second[i] = to_pixel(luma - 0.344136 * blueness - 0.714136 * redness)
    third[i] = to_pixel(luma + 1.772 * blueness)
  }
}
