type SmallSide = Int where 1 <= it <= 40

test size_within {
  6000, 4000, 1200 => (1200, 800)
  300, 200, 1200   => (300, 200)
  1, 9000, 100     => (1, 100)
}

test "a flat plane stays flat at any size" (
  from: (SmallSide, SmallSide),
  to: (SmallSide, SmallSide),
  shade: u8,
) {
  plane = Plane { width: from.0, height: from.1, pixels: List.filled(from.0 * from.1, shade) }
  expect plane.resized(to.0, to.1).pixels == List.filled(to.0 * to.1, shade)
}

test "resizing keeps a ramp in its place, and blurs stripes that are too fine" {
  ramp = Plane { width: 8, height: 1, pixels: [0, 10, 20, 30, 40, 50, 60, 70] }
  expect ramp.resized(8, 1) == ramp
  expect ramp.resized(4, 1).pixels[1..3] == [25, 45]

  stripes = Plane { width: 1, height: 8, pixels: [0, 200, 0, 200, 0, 200, 0, 200] }
  expect stripes.resized(1, 4).pixels[1..3] == [100, 100]
}

test "sampling blends the four nearest pixels" {
  plane = Plane { width: 2, height: 2, pixels: [0, 100, 40, 200] }
  expect plane.sample(0.5, 0.5) == 85.0
  expect plane.sample(1.0, 0.0) == 100.0
  expect plane.sample(-3.0, 9.0) == 40.0
}

test "gray weighs green most" {
  picture = Picture {
    red: Plane { width: 4, height: 1, pixels: [255, 255, 0, 0] },
    green: Plane { width: 4, height: 1, pixels: [255, 0, 255, 0] },
    blue: Plane { width: 4, height: 1, pixels: [255, 0, 0, 255] },
  }

  expect picture.gray().pixels == [255, 77, 149, 29]
}
