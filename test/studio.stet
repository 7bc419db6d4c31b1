// Paints made-up walls and photographs them, so that tests know where every shot was taken.
import random { Rng }
import /src/geometry { Point, Similarity }
import /src/pictures { Picture, Side, to_pixel }

type Color = [u8; 3]

fn any_color(edit rng: Rng, low: u8, high: u8) -> Color {
  base = rng.between(low, high)
  [tinted(edit rng, base), tinted(edit rng, base), tinted(edit rng, base)]
}

fn tinted(edit rng: Rng, base: Int) -> u8 { u8((base + rng.between(-25, 25)).clamp(0, 255)) }

fn paint(edit wall: Picture, left: Int, top: Int, width: Int, height: Int, color: Color) {
  from = left.clamp(0, wall.width())
  to = (left + width).clamp(from, wall.width())
  for y in max(top, 0)..min(top + height, wall.height()) {
    wall.red.row(y)[from..to].fill(color[0])
    wall.green.row(y)[from..to].fill(color[1])
    wall.blue.row(y)[from..to].fill(color[2])
  }
}

pub fn bare_wall(width: Side, height: Side) -> Picture {
  var wall = Picture.blank(width, height)
  paint(edit wall, 0, 0, width, height, [214, 206, 190])
  wall
}

fn hang_painting(edit wall: Picture, edit rng: Rng, left: Int, top: Int, width: Int, height: Int) {
  paint(edit wall, left, top, width, height, any_color(edit rng, 30, 90))
  paint(edit wall, left + 4, top + 4, width - 8, height - 8, any_color(edit rng, 120, 240))
  for _ in 0..width * height / 250 {
    (across, down) = (rng.between(6, 24), rng.between(6, 24))
    x = left + 6 + rng.below(width - across - 11)
    y = top + 6 + rng.below(height - down - 11)
    paint(edit wall, x, y, across, down, any_color(edit rng, 20, 235))
  }
}

fn hang_shelf(edit wall: Picture, edit rng: Rng, left: Int, top: Int, width: Int, height: Int) {
  paint(edit wall, left, top + height - 5, width, 5, [96, 64, 40])
  var x = left + 2
  while x < left + width - 12 {
    (across, tall) = (rng.between(5, 11), rng.between(height / 3, height - 6))
    book_top = top + height - 5 - tall
    paint(edit wall, x, book_top, across, tall, any_color(edit rng, 30, 170))
    paint(edit wall, x, book_top + rng.below(tall - 5), across, 5, any_color(edit rng, 160, 240))
    x += across + rng.below(3)
  }
}

// A wall that's hung with paintings and shelves of books, which the seed chooses.
pub fn furnished_wall(seed: Int, width: Side, height: Side) -> Picture {
  var wall = bare_wall(width, height), rng = random.new(seed), left = 0
  while left < width {
    across = rng.between(60, 120)
    var top = rng.below(30)
    while top < height {
      down = rng.between(50, 100)
      if rng.chance(0.7) {
        hang_painting(edit wall, edit rng, left, top, across, down)
      } else {
        hang_shelf(edit wall, edit rng, left, top, across, down)
      }

      top += down + rng.between(8, 30)
    }

    left += across + rng.between(8, 24)
  }

  wall
}

// A wall of tiles that all have the same pattern.
pub fn tiled_wall(pitch: Side, width: Side, height: Side) -> Picture {
  var wall = bare_wall(width, height)
  for top in 0..height by pitch {
    for left in 0..width by pitch {
      paint(edit wall, left, top, pitch - 3, pitch - 3, [90, 140, 170])
      paint(edit wall, left + 5, top + 7, pitch / 3, pitch / 4, [240, 240, 230])
      paint(edit wall, left + pitch / 3, top + pitch / 3, pitch / 4, pitch / 2, [30, 40, 90])
    }
  }

  wall
}

// The size of a photo, its exposure, and the seed of its sensor's noise.
pub data Camera { width: Side = 320, height: Side = 240, exposure: F32 = 1.0, seed: Int = 0 }

// `look` says which of the wall's pixels is seen at each place in the photo.
pub fn expose(wall: Picture, camera: Camera, look: fn(Point) -> Point) -> Picture {
  var photo = bare_wall(camera.width, camera.height), rng = random.new(camera.seed)
  for y in 0..camera.height {
    for x in 0..camera.width {
      seen = look(Point.of_pixel(F64(x), F64(y), camera.width, camera.height))
      noise = F32(rng.below(7) - 3)
      at = y * camera.width + x
      photo.red.pixels[at] = to_pixel(wall.red.sample(seen.x, seen.y) * camera.exposure + noise)
      photo.green.pixels[at] = to_pixel(wall.green.sample(seen.x, seen.y) * camera.exposure + noise)
      photo.blue.pixels[at] = to_pixel(wall.blue.sample(seen.x, seen.y) * camera.exposure + noise)
    }
  }

  photo
}

// Frames `span` pixels of a wall, squarely, around the pixel at (x, y).
pub fn facing(x: F64, y: F64, turn: F64 = 0.0, span: F64 = 320.0) -> Similarity {
  Similarity(Point { x, y }, turn, span)
}

pub fn photograph(wall: Picture, framing: Similarity, camera: Camera = Camera {}) -> Picture {
  expose(wall, camera, place => framing.apply(place))
}

// Lays one picture over another, as a poster on a wall or a watermark on a photo.
pub fn pasted(take onto: Picture, poster: Picture, left: Size, top: Size) -> Picture {
  for y in 0..poster.height() {
    onto.red.row(top + y)[left..][..poster.width()].copy_from(poster.red.row(y))
    onto.green.row(top + y)[left..][..poster.width()].copy_from(poster.green.row(y))
    onto.blue.row(top + y)[left..][..poster.width()].copy_from(poster.blue.row(y))
  }

  onto
}

// The camera stands in the middle of a square room, whose four walls are the quarters of `walls`.
// It's turned `yaw` to the right and `pitch` down, and sees `field` across its long side, in
// degrees.
pub fn pan(
  walls: Picture,
  yaw: F64,
  field: F64,
  camera: Camera = Camera {},
  pitch: F64 = 0.0,
) -> Picture {
  focal_length = 0.5 / (field / 2.0).to_radians().tan()
  tilt = Similarity(Point { x: 0.0, y: 0.0 }, pitch.to_radians(), 1.0)
  swing = Similarity(Point { x: 0.0, y: 0.0 }, yaw.to_radians(), 1.0)
  expose(walls, camera, place => {
    Point { x: ahead, y: down } = tilt.apply(Point { x: focal_length, y: place.y })
    Point { x: north, y: east } = swing.apply(Point { x: ahead, y: place.x })
    wall_place(walls, east, down, north)
  })
}

// Returns which pixel of `walls` is in a direction from the middle of that room.
pub fn wall_place(walls: Picture, east: F64, down: F64, north: F64) -> Point {
  reach = F64(walls.width()) / 8.0
  distance = max(north.abs(), east.abs())
  around = if north.abs() >= east.abs() {
    east / north + if north > 0.0 { 1.0 } else { 5.0 }
  } else {
    -north / east + if east > 0.0 { 3.0 } else { 7.0 }
  }

  Point { x: around * reach, y: F64(walls.height()) / 2.0 + down / distance * reach }
}
