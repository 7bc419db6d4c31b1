// Runs the built program with --listing on the drawn shoots in photos/listing/, and on a room whose
// true view is known.
import io
import math { tau }
import /src/formats/jpeg
import /src/pictures { Picture, Plane }
import ./checks { check }
import ./leaning
import ./plain/jpeg_writer
import ./program
import ./studio { Camera }
import ./unpacking { unpack }

const photos = embed "photos/listing/"

data Case {
  name: Str,
  order: Str,
  area: Int,
  slack: F64 = 0.05,         // The share that the area may be off by.
  lean: F64 = 1.0,           // The most that it may lean, in degrees.
  cropped_out: Str = "",     // The photos that are listed as mostly cropped out.
  full_circle: Int? = none,  // How wide one turn is, if it goes all the way round.
  shrinks_to: Int? = none,   // A --max-side to try that's below the view's own,
  fits_in: Int? = none,      // and one that's above it.
}

const cases = [
  Case { name: "level", order: "b d c a", area: 1916 * 514, shrinks_to: 1000, fits_in: 5000 },
  Case { name: "tilted", order: "a d c b", area: 1924 * 558 },
  Case { name: "rows", order: "a c b d e f", area: 1540 * 858 },
  Case { name: "handheld", order: "b a d c", area: 1844 * 490, lean: 3.0, slack: 0.1 },
  Case {
    name: "circle",
    order: "a d g e b f j c i h",
    area: 3770 * 584,
    full_circle: 3770,
    shrinks_to: 2000,
  },
  Case { name: "almost", order: "h g b c d e f a", area: 3078 * 576 },
  Case { name: "floor", order: "a d e f b c", area: 2254 * 534, cropped_out: "e" },
  Case { name: "wall", order: "c b a", area: 1274 * 600 },
]

data Output { report: Text, file: List<u8>, view: Picture }

fn run(name: Str, max_side: Int? = none) -> Output {
  options = program.Options.listing(max_side)
  out = options.out_for(name)
  report = program.report_on(name, out, options)
  check(io.list_names("./{out}") == ["room-1.jpg"], "one view of {name}")
  file = io.read("./{out}/room-1.jpg")
  Output { report, view: jpeg.decode(file), file }
}

fn check_case(case: Case) {
  full = check_full_size(case)
  if case.full_circle is some(turn) {
    check((full.view.width() - turn).abs() <= 75, "a circle that's one turn wide")
    check_ends_meet(full.view.green)
  }

  if case.shrinks_to is some(side) {
    shrunk = check_shrunk(case.name, full, side)
    if case.full_circle is not none { check_ends_meet(shrunk.green) }
  }

  if case.fits_in is some(side) {
    check(run(case.name, side).file == full.file, "a view that's small enough to be left alone")
  }
}

fn check_full_size(case: Case) -> Output {
  output = run(case.name)
  (view, width, height) = (output.view, output.view.width(), output.view.height())
  var expected = "room-1.jpg, {width} x {height}"
  if case.full_circle is not none { expected.add(", full circle") }
  for photo in case.order.words() {
    expected.add("\n  {photo}.jpg")
    if case.cropped_out.words().has(photo) { expected.add(": mostly cropped out") }
  }

  check(output.report == "{expected}\n", "{expected}, but got {output.report}")
  check(
    (F64(width * height) / F64(case.area)).is_near(1.0, case.slack),
    "another area than {output.report}",
  )

  // These rooms have nothing that's quite black.
  for at in 0..width * height {
    if 0 < at % width < width - 1 and 0 < at / width < height - 1 { continue }
    brightest = max(view.red.pixels[at], max(view.green.pixels[at], view.blue.pixels[at]))
    check(brightest > 6, "{case.name} to be covered at {at % width}, {at / width}")
  }

  // Above the floorboards, all their long, steep edges are vertical.
  verticals = leaning.long_edges(view).filter(edge => edge.top.y < 0.0)
  leaning.check_upright(case.name, verticals, case.lean)
  output
}

fn mean_difference(first: [u8], second: [u8]) -> F64 {
  F64(List.filled_by(first.size, i => (Int(first[i]) - second[i]).abs()).sum()) / F64(first.size)
}

// Its two ends differ no more than the columns beside them do.
fn check_ends_meet(plane: Plane) {
  columns = [plane.width - 2, plane.width - 1, 0, 1].map(
    x => List.filled_by(plane.height, y => plane.at(x, y))
  )
  steps = List.filled_by(3, i => mean_difference(columns[i], columns[i + 1]))
  check(
    steps[1] < 1.2 * max(steps[0], steps[2]) + 0.5,
    "the ends to meet, but the steps are {steps}",
  )
}

fn check_shrunk(name: Str, full: Output, side: Int) -> Picture {
  shrunk = run(name, side)
  expected = full.view.shrunk_to(side)
  sizes = ("{full.view.width()} x {full.view.height()}", "{side} x {expected.height()}")
  check(
    shrunk.report == full.report.replace(sizes.0, sizes.1),
    "{sizes.1}, but got {shrunk.report}",
  )
  check(shrunk.view.width() == side and shrunk.view.height() == expected.height(), sizes.1)
  check(
    mean_difference(shrunk.view.red.pixels, expected.red.pixels) < 2.0,
    "the same {name}, shrunk",
  )
  shrunk.view
}

// Two rows go all the way round. Anything that's doubled, kinked or leaning differs from the walls.
fn check_against_walls() {
  walls = studio.furnished_wall(3, 2400, 1000)
  io.make_folders("known")
  for shot in 0..20 {
    camera = Camera { width: 600, height: 400, seed: shot }
    picture = studio.pan(walls, 9.0 + 18.0 * F64(shot), 74.0, camera, [14.0, -14.0][shot % 2])
    io.save("known/{shot.zero_pad(2)}", jpeg_writer.encode(picture), durable: false)
  }

  view = run("known").view.green
  check_ends_meet(view)

  // A narrower patch may have no vertical edge to place it by.
  for left in 0..view.width - 128 by 128 {
    for top in 0..view.height - 64 by 64 {
      // In the room's corners, the photos blur the walls by up to nine shades.
      (near, far) =
        (least_difference(view, left, top, walls, 1), least_difference(view, left, top, walls, 3))
      check(near < 10.0, "the walls at {left}, {top}, but it's {near} shades off")
      check(near < far + 0.1, "the walls at {left}, {top} to be within a pixel of their place")
    }
  }
}

// Returns by how many shades a patch of a full circle differs from the walls, if it may be shifted
// by up to `slack` pixels.
fn least_difference(view: Plane, left: Size, top: Size, walls: Picture, slack: Size) -> F64 {
  var least = F64.infinity()
  for across in -slack..=slack {
    for down in -2 * slack..=2 * slack {
      var total = 0.0
      for x in left..left + 128 {
        angle = tau * (F64(x + across) + 0.5) / F64(view.width)
        (east, north) = (angle.sin(), angle.cos())
        for y in top..top + 64 {
          below = tau * F64(2 * y + 1 + down - view.height) / F64(2 * view.width)
          seen = studio.wall_place(walls, east, below, north)
          total += F64((walls.green.sample(seen.x, seen.y) - F32(view.at(x, y))).abs())
        }
      }

      least = min(least, total / (128.0 * 64.0))
    }
  }

  least
}

fn main() {
  unpack(photos)
  for case in cases { check_case(case) }
  check_against_walls()
}
