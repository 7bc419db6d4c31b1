import /test/studio { Camera, facing, photograph }
import ./layout { Shot }

fn blended(width: Int, height: Int, photos: [(Picture, Similarity)]) -> Picture {
  var canvas = Canvas(Layout { width, height, placements: [] })
  for (photo, onto_view) in photos {
    shot = Shot { photo: 0, width: photo.width(), height: photo.height() }
    canvas.add(photo, Placement { shot, onto_view })
  }

  canvas.finish()
}

fn all_of(shade: u8) -> Picture {
  plane = Plane { width: 100, height: 20, pixels: List.filled(2000, shade) }
  Picture { red: plane, green: plane, blue: plane }
}

test "a photo by itself is copied exactly, up to its corners" {
  photo = studio.furnished_wall(1, 320, 240)
  expect blended(320, 240, [(photo, facing(159.5, 119.5))]) == photo
}

test "one photo fades into the next with no step, and what neither covers is black" {
  photos = [
    (all_of(100), facing(49.5, 9.5, span: 100.0)),
    (all_of(200), facing(99.5, 9.5, span: 100.0)),
  ]
  view = blended(160, 20, photos)
  row = view.green.row(each(0, 10))
  expect row[..55].all(shade => shade == 100) and row[95..150].all(shade => shade == 200)
  for x in 1..150 { expect 0 <= Int(row[x]) - row[x - 1] <= 8 }
  expect row[150..].all(shade => shade == 0)
}

test "turned and zoomed photos give back the wall" {
  wall = studio.furnished_wall(1, 400, 200)
  framings = [facing(130.0, 100.0, turn: 0.1), facing(280.0, 90.0, turn: -0.1, span: 350.0)]
  view = blended(400, 200, [
    (photograph(wall, framings[0]), framings[0]),
    (photograph(wall, framings[1], Camera { width: 900, height: 700 }), framings[1]),
  ])

  error = List.filled_by(80_000, i => (Int(view.red.pixels[i]) - wall.red.pixels[i]).abs()).sum()
  expect error < 8 * 80_000
}

test "each color gets its own gain, up to white" {
  var canvas = Canvas(Layout { width: 100, height: 20, placements: [] })
  shot = Shot { photo: 0, width: 100, height: 20, gain: [0.5, 1.5, 3.0] }
  canvas.add(all_of(100), Placement { shot, onto_view: facing(49.5, 9.5, span: 100.0) })
  view = canvas.finish()
  expect (view.red.at(9, 9), view.green.at(9, 9), view.blue.at(9, 9)) == (50, 150, 255)
}

test "the vector code paints what a plain lookup of each pixel finds" (bend: u8, turn: i8) {
  photo = studio.furnished_wall(1, 120, 90)
  placement = Placement {
    shot: Shot { photo: 0, width: 120, height: 90 },
    lens: Lens { bend: F64(bend) / 85.0 },
    onto_view: facing(70.3, 50.6, turn: F64(turn) / 41.0, span: 130.0),
  }

  var canvas = Canvas(Layout { width: 150, height: 100, placements: [] })
  canvas.add(photo, placement)
  back = placement.onto_view.inverse()
  for at, painted in canvas.finish().red.pixels {
    place = placement.lens.flattened(back.apply(Point { x: F64(at % 150), y: F64(at / 150) }))
    (x, y) = place.to_pixel(120, 90)
    inside = min(min(x + 0.5, 119.5 - x), min(y + 0.5, 89.5 - y))
    if inside > 0.05 { expect (F32(painted) - photo.red.sample(x, y)).abs() < 0.6 }
    if inside < -0.05 { expect painted == 0 }
  }
}
