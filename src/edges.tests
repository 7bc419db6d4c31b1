import ./pictures { to_pixel }

// A plane that's dark on the left and bright on the right of a line.
fn split_at(line: fn(F64) -> F64) -> Plane {
  pixels = List.filled_by(60 * 40, at => {
    share = (F64(at % 60) - line(F64(at / 60))) / 2.0 + 0.5
    to_pixel(F32(60.0 + 100.0 * share.clamp(0.0, 1.0)))
  })

  Plane { width: 60, height: 40, pixels }
}

test "an edge's lean is found to a tenth of a degree" {
  lean = each(-0.4, -0.02, 0.0, 0.1)
  [edge] = find(split_at(y => 30.3 + lean * y))[..] else panic("not one edge")
  expect ((edge.bottom.x - edge.top.x) / (edge.bottom.y - edge.top.y)).is_near(lean, 0.0017)
}

expect find(split_at(y => 30.0 + 2.0 * (y / 5.0).sin())).is_empty()
expect find(Plane.blank(1, 30)).is_empty()
