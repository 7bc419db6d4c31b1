import /test/studio
import ./shoot { Photo }
import ./surveys { Survey }

test saved_name {
  "den.PNG"     => "den.jpg"
  "hall.2.jpeg" => "hall.2.jpg"
  "study.jpg"   => "study.jpg"
  "attic"       => "attic.jpg"
  "porch."      => "porch.jpg"
  ".den.png"    => ".den.jpg"
  ".den"        => ".jpg"
}

test "a single has its photo's own size, up to the limit" {
  survey = Survey.of_working(1500, 1001, studio.bare_wall(9, 6))
  sorted = Shoot([
    Photo { name: "notes.txt", reading: :unreadable("it isn't a JPEG or a PNG") },
    Photo { name: "study.png", reading: :surveyed(survey) },
  ])

  expect view_of(sorted, 0, 800) is none
  expect view_of(sorted, 1, 800)?.layout.saved_size() == (800, 534)
  expect view_of(sorted, 1, 2000)?.layout.saved_size() == (1500, 1001)
}
