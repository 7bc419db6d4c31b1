// Runs the built program on the drawn shoots in photos/tricky/. Each could give a picture that
// misdescribes its room.
import io
import /src/formats/jpeg
import /src/pictures { Picture }
import ./checks { check }
import ./leaning
import ./program { Options }
import ./unpacking { unpack }

const photos = embed "photos/tricky/"

// `photos` has the lines under its heading, without each ".jpg".
data View { width: Int, height: Int, is_full_circle: Bool = false, photos: Text }

fn view_in(section: Str) -> View? {
  (heading, rest) = section.cut('\n')
  plain = heading.replace(",", "")
  [_, width, "x", height, ..] = plain.words().list()[..] else return none
  View {
    width: try width.to_int(),
    height: try height.to_int(),
    is_full_circle: heading.ends_with(", full circle"),
    photos: (try rest).replace(".jpg", "").words().list().join(" "),
  }
}

fn views_of(name: Str, options: Options) -> List<View> {
  report = program.report_on(name, options.out_for(name), options)
  check(not report.contains("Unmatched"), "all of {name} to be matched, but got {report}")
  report.split_text("\n\n").filter_map(section => view_in(section))
}

// A side may be 3% off.
fn View.has_size(self, width: Int, height: Int) -> Bool {
  100 * (@width - width).abs() <= 3 * width and 100 * (@height - height).abs() <= 3 * height
}

fn check_listing(name: Str, expected: [View]) {
  found = views_of(name, :listing(none))
  check(found.size == expected.size, "{expected} of {name}, but got {found}")
  for i, View { width, height, .. } in expected {
    check(
      found[i].has_size(width, height) and View { ..found[i], width, height } == expected[i],
      "{expected[i]} of {name}, but got {found[i]}",
    )
  }
}

// A view that had lost a door would be at least a tenth narrower.
fn check_doors(name: Str) {
  order = "00 01 02 03 04 05 06 07 08 09 10 11"
  check_listing(name, [View { width: 3752, height: 578, is_full_circle: true, photos: order }])

  whole = views_of(name, :whole)
  check(
    whole.size == 1
      and "{order} {order}".contains(whole[0].photos)
      and whole[0].has_size(4212, 600),
    "{name} to be unrolled in order, but got {whole}",
  )
}

fn check_half_copied() {
  ran = program.run("half-copied", "half-copied-singles", :singles(none))
  expected = """
    Unmatched
      padded.jpg: no overlap was found; saved as padded.jpg, 900 x 600
      study.jpg: it's damaged or cut short

    """
  check(ran.exit_code == 1 and ran.report == expected, "1 after {expected}, but got {ran}")
  check(io.list_names("half-copied-singles") == ["padded.jpg"], "just the whole photo's single")
}

fn check_stamps() {
  check_listing("logo", [
    View { width: 1274, height: 599, photos: "hall-c hall-b hall-a" },
    View { width: 1932, height: 508, photos: "lounge-b lounge-d lounge-c lounge-a" },
    View { width: 1920, height: 485, photos: "study-b study-a study-d study-c" },
  ])

  check_listing("dated", [
    View { width: 3770, height: 583, is_full_circle: true, photos: "a d g e b f j c i h" },
  ])
}

fn first_view(name: Str, options: Options) -> Picture {
  jpeg.decode(io.read("./{options.out_for(name)}/room-1.jpg"))
}

// All of these rooms' long, steep edges are vertical.
fn check_straightened(name: Str, width: Int, height: Int) {
  check_listing(name, [View { width, height, photos: "a b" }])
  leaning.check_upright(name, leaning.long_edges(first_view(name, :listing(none))), 2.0)
}

// The mean square of the step from each pixel to the next.
fn sharpness(view: Picture) -> F64 {
  shades = view.green.pixels
  steps = List.filled_by(shades.size - 1, i => Int(shades[i + 1]) - shades[i])
  F64(steps.sum(step => step * step)) / F64(steps.size)
}

fn check_copies() {
  io.make_folders("originals")
  for name in ["a", "b", "c", "d"] {
    io.copy_file("copies/{name}.jpg", "originals/{name}.jpg", durable: false)
  }

  for (options, width, height) in [(Options.listing(none), 1948, 504), (Options.whole, 2029, 600)] {
    found = views_of("copies", options)
    check(
      found.size == 1
        and found[0].has_size(width, height)
        and found[0].photos.replace("-web", "") == "b b d d c c a a",
      "all the copies at {width} x {height}, but got {found}",
    )

    _ = program.report_on("originals", options.out_for("originals"), options)
    kept = sharpness(first_view("copies", options)) / sharpness(first_view("originals", options))
    check(kept > 0.95, "the originals' sharpness, but got {kept} of it")
  }
}

fn main() {
  unpack(photos)
  check_doors("two-doors")
  check_doors("four-doors")
  check_half_copied()
  check_stamps()
  check_straightened("retake", 768, 482)
  check_straightened("crooked", 886, 440)
  check_copies()
}
