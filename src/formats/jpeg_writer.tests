import random
import /test/studio
import ./jpeg

// Returns the mean and the largest change that saving makes to a pixel's value.
fn loss(picture: Picture) -> (F64, Int) {
  back = jpeg.decode(encode(picture))
  expect (back.width(), back.height()) == (picture.width(), picture.height())

  before = concat([picture.red.pixels, picture.green.pixels, picture.blue.pixels])
  after = concat([back.red.pixels, back.green.pixels, back.blue.pixels])
  changes = List.filled_by(before.size, i => (Int(before[i]) - after[i]).abs())
  (F64(changes.sum()) / F64(changes.size), changes.max() else 0)
}

test "a picture of any size comes back nearly the same" {
  (width, height) = each((1, 1), (8, 8), (9, 7), (203, 101), (max_side, 1))
  (mean, largest) = loss(studio.furnished_wall(1, width, height))
  expect mean < 2.0 and largest < 30
}

test "the harshest noise survives" (seed: u8) {
  var rng = random.new(seed), planes = List<Plane>()
  for _ in 0..3 {
    pixels = rng.bytes(24 * 16).map(byte => byte / 128 * 255)
    planes.push(Plane { width: 24, height: 16, pixels })
  }

  expect loss(Picture { red: planes[0], green: planes[1], blue: planes[2] }).0 < 3.0
}

test "a long run of zeros before a fine pattern is kept" {
  var plane = Plane.blank(8, 8)
  for i in 0..64 {
    wave = (F64(i % 8 * 2 + 1) * 1.3744).cos() * (F64(i / 8 * 2 + 1) * 1.3744).cos()
    plane.pixels[i] = pictures.to_pixel(F32(128.0 + 120.0 * wave))
  }

  expect loss(Picture { red: plane, green: plane, blue: plane }).1 <= 2
}
