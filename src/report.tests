import /test/studio { Camera, facing, furnished_wall, photograph }
import ./overlaps { Survey }
import ./pictures { Picture }
import ./shoot { Photo }

fn shot(name: Str, wall: Picture, x: F64) -> Photo {
  picture = photograph(wall, facing(x, 150.0), Camera { seed: x.to_int_clamped() })
  Photo { name, reading: :surveyed(Survey(picture)) }
}

fn report_on(photos: [Photo]) -> List<Text> {
  sorted = Shoot(photos)
  views = sorted.layouts().map(layout => View { file_name: "view", layout })
  write(sorted, views).lines().map(line => "{line}")
}

test "each unmatched photo has its reason" {
  lines = report_on([
    shot("alone", furnished_wall(1, 400, 300), 200.0),
    shot("bare", studio.bare_wall(9, 9), 200.0),
    shot("tiles", studio.tiled_wall(40, 400, 300), 200.0),
    Photo { name: "two\nlines", reading: :unreadable("it's damaged") },
  ])

  expect lines == [
    "Unmatched",
    "  alone: no overlap was found",
    "  bare: it has too few corners",
    "  tiles: its corners repeat, as on tiles",
    "  two\u{fffd}lines: it's damaged",
  ]
}

test "it says where the overlap was too thin, and where it only just held" {
  wall = furnished_wall(1, 1000, 300)
  expect report_on([shot("a", wall, 470.0), shot("b", wall, 200.0), shot("c", wall, 738.0)]) == [
    "view, 588 x 240",
    "  a",
    "  c",
    "",
    "Unmatched",
    "  b: its overlap is too thin",
    "",
    "Thin overlap",
    "  a (left) and b (right) share 16%, with 9 matching spots: not joined, as that takes 12",
    "  a (right) and c (left) share 16%, with 17 matching spots: joined, but check the seam",
  ]
}

test "a thin overlap isn't mentioned if another photo covers it" {
  wall = furnished_wall(1, 1000, 300)
  expect report_on([shot("a", wall, 470.0), shot("b", wall, 200.0), shot("c", wall, 335.0)])
    == ["view, 590 x 240", "  b", "  c", "  a"]
}

test side {
  Point { x: 0.05, y: -0.05 } => "middle"
  Point { x: -0.3, y: 0.2 }   => "left"
  Point { x: 0.1, y: -0.3 }   => "top"
  Point { x: 0.1, y: 0.3 }    => "bottom"
}
