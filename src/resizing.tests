import random
import /test/plain/resizing as plain
import ./pictures { Plane }

fn noise(width: Side, height: Side) -> Plane {
  var rng = random.new(width)
  Plane { width, height, pixels: rng.bytes(width * height) }
}

type Width = Int where 1 <= it <= 300
type Height = Int where 1 <= it <= 20

test "the pixels are the plain version's" (from: (Width, Height), to: (Width, Height)) {
  plane = noise(from.0, from.1)
  expect plane.resized(to.0, to.1) == plain.resized(plane, to.0, to.1)
}

test "they are at a camera's widths too" {
  (from, to) = each((6000, 1280), (1728, 1280), (1280, 1016), (1280, 192), (65_535, 1280), (900, 1))
  plane = noise(from, 9)
  expect plane.resized(to, 4) == plain.resized(plane, to, 4)
}
