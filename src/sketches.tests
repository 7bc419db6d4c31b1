import /test/studio { bare_wall, furnished_wall, pasted }

const unmoved = Point { x: 0.0, y: 0.0 }

test "a logo is found on photos of any shape and size, and nothing else is" {
  logo = furnished_wall(9, 60, 40)
  (width, height) = each((512, 384), (341, 512))
  own = pasted(furnished_wall(1, 512, 384), logo, 440, 330)
  other = pasted(bare_wall(width, height), logo, width - 72, height - 54).shrunk_to(each(512, 400))
  shift = Point { x: F64(width - 512) / 1024.0, y: F64(height - 384) / 1024.0 }
  found = Sketch(own).figures_shared_with(Sketch(other), shift)
  expect found.size >= 15
  for tie in found {
    (x, y) = tie.from.to_pixel(512, 384)
    expect 432.0 < x < 508.0 and 322.0 < y < 378.0
  }
}

test "a skirting board isn't a figure" {
  sketch = Sketch(pasted(bare_wall(512, 384), Picture.blank(512, 20), 0, 300))
  expect sketch.figures_shared_with(sketch, unmoved).is_empty()
}

test "a photo that's one pixel across has no figures" {
  (width, height) = each((1, 1), (1, 900), (900, 1))
  sketch = Sketch(bare_wall(width, height))
  expect sketch.figures_shared_with(Sketch(furnished_wall(1, 200, 100)), unmoved).is_empty()
}
