// Pictures in memory. Each color has a plane of its own, so that loops over a row vectorize.
import ./geometry { Point }
import ./resizing { Resizer }

// PNG's limit, which is above JPEG's.
pub type Side = Int where 1 <= it < 1 << 31

// A small file can hold a picture that no memory could. These limits are above any camera's.
pub fn is_photo_size(width: Side, height: Side) -> Bool {
  width < 1 << 16 and height < 1 << 16 and width * height <= 500_000_000
}

// A rectangle of pixels.
pub data Area { left: Size, top: Size, width: Side, height: Side }

pub spec fn Area.is_within(self, width: Int, height: Int) -> Bool {
  @left + @width <= width and @top + @height <= height
}

pub spec fn Area.has(self, place: (Int, Int)) -> Bool {
  @left <= place.0 < @left + @width and @top <= place.1 < @top + @height
}

pub data Plane { width: Side, height: Side, pixels: List<u8> } where pixels.size == width * height

pub fn Plane.blank(width: Side, height: Side) -> Plane {
  Plane { width, height, pixels: List.filled(width * height, 0) }
}

pub inline fn Plane.row(self, y: Int) -> edit [u8] { @pixels[y * @width..(y + 1) * @width] }

pub inline fn Plane.at(self, x: Int, y: Int) -> u8 { @pixels[y * @width + x] }

// A place between four pixels: where the top left one is, how far on the others are, and how far it
// is across and down.
pub data Subpixel { at: Size, right: Size, below: Size, across: F32, down: F32 }

// Pixels' centers are at whole numbers. The edge pixels continue outward.
inline fn Plane.subpixel(self, x: F64, y: F64) -> Subpixel {
  left = x.to_int_clamped(0, @width - 1)
  top = y.to_int_clamped(0, @height - 1)
  Subpixel {
    at: top * @width + left,
    right: Int(left + 1 < @width),
    below: if top + 1 < @height { @width } else { 0 },
    across: F32(x - F64(left)).clamp(0.0, 1.0),
    down: F32(y - F64(top)).clamp(0.0, 1.0),
  }
}

pub inline fn Plane.has(self, place: Point) -> Bool { @subpixel_at(place) is not none }

// Returns none for a place that's outside the plane.
inline fn Plane.subpixel_at(self, place: Point) -> Subpixel? {
  (x, y) = place.to_pixel(@width, @height)
  if -0.5 <= x <= F64(@width) - 0.5 and -0.5 <= y <= F64(@height) - 0.5 {
    @subpixel(x, y)
  } else {
    none
  }
}

inline fn Plane.sample_subpixel(self, subpixel: Subpixel) -> F32 {
  (top, bottom) = (subpixel.at, subpixel.at + subpixel.below)
  above = mix(F32(@pixels[top]), F32(@pixels[top + subpixel.right]), subpixel.across)
  below = mix(F32(@pixels[bottom]), F32(@pixels[bottom + subpixel.right]), subpixel.across)
  mix(above, below, subpixel.down)
}

// Returns the brightness between pixels.
pub inline fn Plane.sample(self, x: F64, y: F64) -> F32 { @sample_subpixel(@subpixel(x, y)) }

pub fn Plane.sample_place(self, place: Point) -> F32? { @sample_subpixel(try @subpixel_at(place)) }

pub fn Plane.place_of(self, x: Int, y: Int) -> Point {
  Point.of_pixel(F64(x), F64(y), @width, @height)
}

// Returns the place of each column, and of so many more on either side.
pub fn Plane.column_places(self, margin: Size = 0) -> List<F64> {
  List.filled_by(@width + 2 * margin, x => @place_of(x - margin, 0).x)
}

pub inline fn mix(from: F32, to: F32, share: F32) -> F32 { from + (to - from) * share }

// A pixel this bright may have been clipped, and says little about what was there.
pub const burnt_out: F32 = 245.0

// Rounds a brightness to the nearest that a pixel can hold.
pub inline fn to_pixel(value: F32) -> u8 { u8((value + 0.5).to_int_clamped(0, 255)) }

pub fn Plane.resized(self, width: Side, height: Side) -> Plane {
  var resizer = Resizer((@width, @height), (width, height))
  @resized_by(edit resizer, width, height)
}

fn Plane.resized_by(self, edit resizer: Resizer, width: Side, height: Side) -> Plane {
  proved require resizer.old_width == @width and resizer.makes(width, height)
  claim never panics
  claim resizer.old_width == @width and resizer.makes(width, height)
  claim result.width == width and result.height == height

  var resized = Plane.blank(width, height)
  for y in 0..height { resizer.make_row(@pixels, @width, y, edit resized.row(y)) }

  resized
}

// Shades of red, green and blue, where 255 is the brightest that a pixel can hold.
pub type Color = [F32; 3]

// What a photo's red, green and blue are multiplied by.
pub type Gain = [F32; 3]

pub data Picture { red: Plane, green: Plane, blue: Plane }
  where green.width == red.width and green.height == red.height,
    blue.width == red.width and blue.height == red.height

pub fn Picture.blank(width: Side, height: Side) -> Picture {
  Picture {
    red: Plane.blank(width, height),
    green: Plane.blank(width, height),
    blue: Plane.blank(width, height),
  }
}

pub fn Picture.width(self) -> Side { @red.width }

pub fn Picture.height(self) -> Side { @red.height }

// Returns the size that has this shape and at most `long_side` pixels each way.
pub fn size_within(width: Side, height: Side, long_side: Side) -> (Side, Side) {
  claim result.0 <= width and result.1 <= height
  claim max(result.0, result.1) == min(max(width, height), long_side)
  claim if max(width, height) <= long_side { result == (width, height) }

  // The shorter side keeps its proportion to the nearest pixel, unless that would be none.
  claim 2 * (result.0 * height - result.1 * width).abs() <= max(width, height)
    or min(result.0, result.1) == 1 and 2 * min(width, height) * long_side < max(width, height)

  longest = max(width, height)
  if longest <= long_side { return (width, height) }
  (
    max((width * long_side + longest / 2) / longest, 1),
    max((height * long_side + longest / 2) / longest, 1),
  )
}

pub fn Picture.shrunk_to(self, long_side: Side) -> Picture {
  (width, height) = size_within(@width(), @height(), long_side)
  @resized(width, height)
}

pub fn Picture.shrunk_by(self, factor: F64) -> Picture {
  @shrunk_to((F64(max(@width(), @height())) / factor).round().to_int_clamped(1))
}

pub fn Picture.resized(self, width: Side, height: Side) -> Picture {
  claim never panics

  var resizer = Resizer((@width(), @height()), (width, height))
  Picture {
    red: @red.resized_by(edit resizer, width, height),
    green: @green.resized_by(edit resizer, width, height),
    blue: @blue.resized_by(edit resizer, width, height),
  }
}

pub simd fn Picture.gray(self) -> Plane {
  var gray = Plane.blank(@width(), @height())
  for i in 0..gray.pixels.size {
    sum = 77 * u32(@red.pixels[i]) + 150 * u32(@green.pixels[i]) + 29 * u32(@blue.pixels[i])
    gray.pixels[i] = u8((sum + 128) >> 8)
  }

  gray
}

// Returns the red, green and blue at a place, or none if it's outside the picture.
pub inline fn Picture.sample_place(self, place: Point) -> Color? {
  subpixel = try @red.subpixel_at(place)
  [
    @red.sample_subpixel(subpixel),
    @green.sample_subpixel(subpixel),
    @blue.sample_subpixel(subpixel),
  ]
}

// A small copy of a photo. `glare` says how much of each pixel was burnt out in some color, from 0
// to 255, which can't be told from the pixel once it's mixed with darker ones.
pub data Thumbnail { picture: Picture, glare: Plane }

pub fn Thumbnail.new(photo: Picture, long_side: Side) -> Thumbnail {
  picture = photo.shrunk_to(long_side)
  Thumbnail { picture, glare: photo.glare().resized(picture.width(), picture.height()) }
}

pub fn Thumbnail.shrunk_by(self, factor: F64) -> Thumbnail {
  picture = @picture.shrunk_by(factor)
  Thumbnail { picture, glare: @glare.resized(picture.width(), picture.height()) }
}

simd fn Picture.glare(self) -> Plane {
  var glare = Plane.blank(@width(), @height())
  for i in 0..glare.pixels.size {
    brightest = max(@red.pixels[i], max(@green.pixels[i], @blue.pixels[i]))
    glare.pixels[i] = if F32(brightest) >= burnt_out { 255 } else { 0 }
  }

  glare
}
