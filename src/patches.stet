// A small part of a photo, with each pixel's red, green and blue in one word, from the low byte up.
import ./formats/colors
import ./formats/exif { Orientation }
import ./formats/jpeg_window { slack }
import ./grids { index_is_inside }
import ./pictures { Area, Picture, Side }
import ./vectors { lanes }

// A patch can be read this many pixels above and to the left of its area, and a square of
// `spare_side` pixels from there.
pub const lead = 2
pub const spare_side = 8

const longest_side = (1 << 31) - 1

// Its lists are kept from one area to the next. `planes` is where a photo's components are put.
pub type Patch {
  pub readonly area: Area = Area { left: 0, top: 0, width: 1, height: 1 },
  pub readonly stride: Size = 0,
  pub readonly pixels: List<u32> = [],
  pub planes: [List<u8>; 3] = [[], [], []],
  unturned: List<u32> = [],
}

pub fn Patch.new() -> Patch { Patch {} }

// Where the photo's pixel at (0, 0) would be.
pub fn Patch.origin(self) -> Int { @start() - @area.top * @stride - @area.left }

fn Patch.start(self) -> Size { lead * @stride + lanes }

// Whether it's at an area, and its lists have room for that.
pub spec fn Patch.is_at(self, area: Area) -> Bool {
  @area == area
    and area.is_within(longest_side, longest_side)
    and area.width <= @stride < area.width + lanes
    and @stride % lanes == 0
    and lead * @stride + lanes + area.height * @stride <= @pixels.size
    and every plane in @planes { area.height * @stride + slack <= plane.size }
}

pub fn Patch.move_to(edit self, area: Area) {
  proved require area.is_within(longest_side, longest_side)
  claim never panics
  claim @is_at(area) and @unturned == old @unturned

  (@area, @stride) = (area, area.width.round_up(lanes))
  @pixels.grow_to(@start() + (area.height + spare_side) * @stride, 0)
  for edit plane in @planes { plane.grow_to(area.height * @stride + slack, 0) }
}

// Makes its pixels from its planes.
pub fn Patch.pack(edit self, is_rgb: Bool) {
  proved require @is_at(@area)
  claim never panics
  claim @is_at(old @area)

  (rows, start) = (@area.height * @stride / lanes, @start())
  if is_rgb {
    colors.pack_rgb(rows, @planes[0], @planes[1], @planes[2], edit @pixels[start..])
  } else {
    colors.pack_ycbcr(rows, @planes[0], @planes[1], @planes[2], edit @pixels[start..])
  }
}

pub fn Patch.cut_from(edit self, picture: Picture, area: Area) {
  proved require area.is_within(picture.width(), picture.height())
  claim never panics

  @move_to(area)
  for y in 0..area.height {
    proof index_is_inside(y, area.width - 1, area.height, @stride)
    at = y * @stride
    @planes[0][at..][..area.width].copy_from(
      picture.red.row(area.top + y)[area.left..][..area.width]
    )
    @planes[1][at..][..area.width].copy_from(
      picture.green.row(area.top + y)[area.left..][..area.width]
    )
    @planes[2][at..][..area.width].copy_from(
      picture.blue.row(area.top + y)[area.left..][..area.width]
    )
  }

  @pack(is_rgb: true)
}

// Changes from part of a photo that's stored at this size, to an area of it as it's shown.
pub fn Patch.turn(edit self, orientation: Orientation, width: Side, height: Side, shown: Area) {
  proved require @is_at(@area) and shown.is_within(longest_side, longest_side)
  proved require @area.has(orientation.stored_place(shown.left, shown.top, width, height))
  proved require @area.has(
    orientation.stored_place(
      shown.left + shown.width - 1,
      shown.top + shown.height - 1,
      width,
      height,
    )
  )
  claim never panics

  spec stored = @area
  (origin, stride) = (@origin(), @stride)
  swap(edit @pixels, edit @unturned)
  @move_to(shown)
  for y in shown.top..shown.top + shown.height {
    invariant @is_at(shown) and @unturned == old @pixels

    first = orientation.stored_place(shown.left, y, width, height)
    second = orientation.stored_place(shown.left + 1, y, width, height)
    (from, step) =
      (origin + first.1 * stride + first.0, (second.1 - first.1) * stride + second.0 - first.0)
    start = @origin() + y * @stride + shown.left
    proof index_is_inside(y - shown.top, shown.width - 1, shown.height, @stride)
    for x, edit pixel in @pixels[start..][..shown.width] {
      spec place = orientation.stored_place(shown.left + x, y, width, height)
      prove stored.has(place)
      prove from + x * step == origin + place.1 * stride + place.0
      proof index_is_inside(place.1 - stored.top, place.0 - stored.left, stored.height, stride)
      pixel = @unturned[from + x * step]
    }
  }
}
