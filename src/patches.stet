// A small part of a photo, with each pixel's red, green and blue in one word, from the low byte up.
import ./formats/colors
import ./formats/exif { Orientation }
import ./formats/jpeg_window { slack }
import ./pictures { Area, Picture }
import ./vectors { lanes }

// A patch can be read this many pixels above and to the left of its area, and a square of
// `spare_side` pixels from there.
pub const lead = 2
pub const spare_side = 8

// Its lists are kept from one area to the next. `planes` is where a photo's components are put.
pub type Patch {
  pub readonly area: Area = Area { left: 0, top: 0, width: 1, height: 1 },
  pub readonly stride: Size = 0,
  pub readonly pixels: List<u32> = [],
  pub planes: [List<u8>; 3] = [[], [], []],
  unturned: List<u32> = [],
}

pub fn Patch.new() -> Patch { Patch {} }

// Where the photo's pixel at (0, 0) would be.
pub fn Patch.origin(self) -> Int { @start() - @area.top * @stride - @area.left }

fn Patch.start(self) -> Size { lead * @stride + lanes }

pub fn Patch.move_to(edit self, area: Area) {
  (@area, @stride) = (area, area.width.round_up(lanes))
  @pixels.grow_to(@start() + (area.height + spare_side) * @stride, 0)
  for edit plane in @planes { plane.grow_to(area.height * @stride + slack, 0) }
}

// Makes its pixels from its planes.
pub fn Patch.pack(edit self, is_rgb: Bool) {
  (rows, start) = (@area.height * @stride / lanes, @start())
  if is_rgb {
    colors.pack_rgb(rows, @planes[0], @planes[1], @planes[2], edit @pixels[start..])
  } else {
    colors.pack_ycbcr(rows, @planes[0], @planes[1], @planes[2], edit @pixels[start..])
  }
}

pub fn Patch.cut_from(edit self, picture: Picture, area: Area) {
  @move_to(area)
  for y in 0..area.height {
    at = y * @stride
    @planes[0][at..][..area.width].copy_from(
      picture.red.row(area.top + y)[area.left..][..area.width]
    )
    @planes[1][at..][..area.width].copy_from(
      picture.green.row(area.top + y)[area.left..][..area.width]
    )
    @planes[2][at..][..area.width].copy_from(
      picture.blue.row(area.top + y)[area.left..][..area.width]
    )
  }

  @pack(is_rgb: true)
}

// Changes from part of a photo that's stored at this size, to an area of it as it's shown.
pub fn Patch.turn(edit self, orientation: Orientation, width: Size, height: Size, shown: Area) {
  (origin, stride) = (@origin(), @stride)
  swap(edit @pixels, edit @unturned)
  @move_to(shown)
  for y in shown.top..shown.top + shown.height {
    first = orientation.stored_place(shown.left, y, width, height)
    second = orientation.stored_place(shown.left + 1, y, width, height)
    (from, step) =
      (origin + first.1 * stride + first.0, (second.1 - first.1) * stride + second.0 - first.0)
    start = @origin() + y * @stride + shown.left
    for x, edit pixel in @pixels[start..][..shown.width] { pixel = @unturned[from + x * step] }
  }
}
