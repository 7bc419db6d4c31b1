import random
import /test/plain/jpeg_writer as plain
import /test/studio
import /src/pictures { Picture, Plane }
import ./jpeg

fn encode(picture: Picture) -> List<u8> {
  (width, height) = (picture.width(), picture.height())
  planes = [picture.red, picture.green, picture.blue]
  var strip = Strip {}, encoder = Encoder()
  assemble(width, height, List.filled_by(height.ceil_div(strip_height), number => {
    top = number * strip_height
    var row = Row(width, height, number)
    for left in 0..width by strip_width {
      for color, plane in planes {
        for y in top..min(top + strip_height, height) {
          for x, pixel in plane.row(y)[left..].first_items(strip_width) {
            strip.pixel(color, x, y - top) = F32(pixel)
          }
        }
      }

      encoder.add(edit strip, edit row)
    }

    row.finish()
  }))
}

// Returns the mean and the largest change that saving makes to a pixel's value.
fn loss(picture: Picture) -> (F64, Int) {
  file = encode(picture)
  expect file == plain.encode(picture)

  back = jpeg.decode(file)
  expect (back.width(), back.height()) == (picture.width(), picture.height())

  before = concat([picture.red.pixels, picture.green.pixels, picture.blue.pixels])
  after = concat([back.red.pixels, back.green.pixels, back.blue.pixels])
  changes = List.filled_by(before.size, i => (Int(before[i]) - after[i]).abs())
  (F64(changes.sum()) / F64(changes.size), changes.max() else 0)
}

test "a picture of any size comes back nearly the same" {
  (width, height) = each((1, 1), (8, 8), (9, 7), (203, 101), (max_side, 1))
  (mean, largest) = loss(studio.furnished_wall(1, width, height))
  expect mean < 2.0 and largest < 30
}

test "the harshest noise survives" (seed: u8) {
  var rng = random.new(seed), planes = List<Plane>()
  for _ in 0..3 {
    pixels = rng.bytes(24 * 16).map(byte => byte / 128 * 255)
    planes.push(Plane { width: 24, height: 16, pixels })
  }

  expect loss(Picture { red: planes[0], green: planes[1], blue: planes[2] }).0 < 3.0
}

test "a long run of zeros before a fine pattern is kept" {
  var plane = Plane.blank(8, 8)
  for i in 0..64 {
    wave = (F64(i % 8 * 2 + 1) * 1.3744).cos() * (F64(i / 8 * 2 + 1) * 1.3744).cos()
    plane.pixels[i] = pictures.to_pixel(F32(128.0 + 120.0 * wave))
  }

  expect loss(Picture { red: plane, green: plane, blue: plane }).1 <= 2
}

type Width = Int where 1 <= it <= 300
type Height = Int where 1 <= it <= 20

// Faint noise has many coefficients that only just round to 0, or only just don't.
test "the bytes are the plain version's" (width: Width, height: Height, seed: u8) {
  var rng = random.new(seed), planes = List<Plane>()
  depth = [1, 2, 3, 5, 9, 256][seed % 6]
  for _ in 0..3 {
    planes.push(Plane {
      width,
      height,
      pixels: List.filled_by(width * height, _ => u8(rng.below(depth))),
    })
  }

  picture = Picture { red: planes[0], green: planes[1], blue: planes[2] }
  expect encode(picture) == plain.encode(picture)
}
