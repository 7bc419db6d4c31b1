import random

// Ties between two photos, with a little noise. `move` says where a place in the first one goes.
fn ties_of(move: fn(Point) -> Point) -> List<Tie> {
  var rng = random.new(1), ties = List<Tie>()
  for _ in 0..30 {
    from = Point { x: 0.1 + 0.4 * rng.float(), y: 0.6 * rng.float() - 0.3 }
    to = move(from)
    ties.push(Tie {
      from,
      to: Point { x: to.x + rng.normal() / 2000.0, y: to.y + rng.normal() / 2000.0 },
    })
  }

  ties
}

test "flattening undoes bending" (x: i8, y: i8, bend: u8) {
  (lens, place) = (Lens { bend: F64(bend) / 85.0 }, Point { x: F64(x) / 256.0, y: F64(y) / 256.0 })
  expect lens.flattened(lens.bent(place)).squared_distance(place) < 1e-20
}

test "what's behind the camera isn't in the photo" {
  expect Lens { bend: 1.0 }.flattened(Point { x: 3.1, y: 0.0 }).x > 1.0
}

test "a swing gives away the lens" {
  bend = each(0.75, 1.5, 2.25)
  (sin, cos) = ((0.5 * bend).atan().sin(), (0.5 * bend).atan().cos())
  ties = ties_of(p => {
    depth = p.x * bend * sin + cos
    Point { x: (p.x * cos - sin / bend) / depth, y: p.y / depth }
  })

  expect best_for([ties]).bend.is_near(bend, 0.051)
}

test "a camera that only moved sideways leaves the photos flat" {
  expect best_for([ties_of(p => Point { x: p.x - 0.5, y: p.y + 0.02 })]) == Lens {}
}
