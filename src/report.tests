import /test/studio { Camera, facing, furnished_wall, photograph }
import ./pictures { Picture }
import ./shoot { Photo }
import ./surveys { Survey }

fn shot(name: Str, wall: Picture, x: F64) -> Photo {
  picture = photograph(wall, facing(x, 150.0), Camera { seed: x.to_int_clamped() })
  Photo { name, reading: :surveyed(Survey(picture)) }
}

fn report_on(photos: [Photo]) -> List<Text> {
  sorted = Shoot(photos)
  views = sorted.layouts().map(layout => View { file_name: "view", layout })
  write(sorted, views, Map()).lines().map(line => "{line}")
}

test "each unmatched photo has its reason" {
  lines = report_on([
    shot("alone", furnished_wall(1, 400, 300), 200.0),
    shot("bare", studio.bare_wall(9, 9), 200.0),
    shot("tiles", studio.tiled_wall(40, 400, 300), 200.0),
    Photo { name: "two\nlines", reading: :unreadable("it's damaged") },
  ])

  expect lines == [
    "Unmatched",
    "  alone: no overlap was found",
    "  bare: it has too few corners",
    "  tiles: its corners repeat, as on tiles",
    "  two\u{fffd}lines: it's damaged",
  ]
}

test "a single's line goes on to say what became of it" {
  sorted = Shoot(["a.png", "b.png", "c\n"].map(name => shot(name, studio.bare_wall(9, 9), 200.0)))
  plan = Layout { width: 320, height: 240, placements: [], max_side: 100 }
  singles: Singles = Map.of_pairs([
    (0, View { file_name: "a.jpg", layout: plan }),
    (1, View { file_name: "b.jpg", layout: plan, problem: "the disk is full" }),
    (2, View { file_name: "c\n.jpg", layout: plan }),
  ])

  expect write(sorted, [], singles).lines() == [
    "Unmatched",
    "  a.png: it has too few corners; saved as a.jpg, 100 x 75",
    "  b.png: it has too few corners; wasn't saved: the disk is full",
    "  c\u{fffd}: it has too few corners; saved as c\u{fffd}.jpg, 100 x 75",
  ]
}

test "it says where the overlap was too thin, and where it only just held" {
  wall = furnished_wall(1, 1000, 300)
  expect report_on([shot("a", wall, 470.0), shot("b", wall, 200.0), shot("c", wall, 738.0)]) == [
    "view, 588 x 240",
    "  a",
    "  c",
    "",
    "Unmatched",
    "  b: its overlap is too thin",
    "",
    "Thin overlap",
    "  a (left) and b (right) share 16%, with 9 matching spots: not joined, as that takes 12",
    "  a (right) and c (left) share 16%, with 17 matching spots: joined, but check the seam",
  ]
}

test "a thin overlap isn't mentioned if another photo covers it" {
  wall = furnished_wall(1, 1000, 300)
  expect report_on([shot("a", wall, 470.0), shot("b", wall, 200.0), shot("c", wall, 335.0)])
    == ["view, 590 x 240", "  b", "  c", "  a"]
}

test side {
  Point { x: 0.05, y: -0.05 } => "middle"
  Point { x: -0.3, y: 0.2 }   => "left"
  Point { x: 0.1, y: -0.3 }   => "top"
  Point { x: 0.1, y: 0.3 }    => "bottom"
}
