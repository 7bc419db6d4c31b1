import vectors { vec3 }
import /test/tripod { aimed, place_of }
import ./geometry { Similarity }
import ./layout { Shot }

test "a pixel of a cylinder is covered just if its ray is in the photo" (pitch: i8, roll: i8) {
  camera = aimed(0.0, F64(pitch) * 90.0 / 128.0, F64(roll), focal: 0.5)
  onto_view = Similarity { cos: 40.0, shift: Point { x: 62.2, y: 49.9 } }
  placement = Placement {
    shot: Shot { photo: 0, width: 40, height: 30 },
    surface: :upright(camera),
    onto_view,
  }

  for x, column in columns(Layout { width: 125, height: 100, placements: [placement] }) {
    for y in 0..100 {
      (angle, below) = ((F64(x) - 62.2) / 20.0, (F64(y) - 49.9) / 20.0)
      place = place_of(vec3(angle.sin(), below, angle.cos()), camera)
      inside = place.map(each => min(0.5 - each.x.abs(), 0.375 - each.y.abs())) else -1.0
      is_covered = column.any(span => span.top <= y < span.bottom)
      if inside <= 0.0 or below.abs().atan().to_degrees() > 60.0 {
        expect not is_covered
      } else if inside > 0.001 {
        expect is_covered
      }
    }
  }
}

test "a flat photo that lines up with the view covers all of its own pixels" {
  onto_view = Similarity { cos: 4.0, shift: Point { x: 2.5, y: 3.0 } }
  placement = Placement { shot: Shot { photo: 0, width: 4, height: 3 }, onto_view }
  whole: Column = [Span { top: 2, bottom: 5 }]
  expect columns(Layout { width: 6, height: 9, placements: [placement] })
    == [[], whole, whole, whole, whole, []]
}
