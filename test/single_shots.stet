// Runs the built program with --singles on the drawn shoots in photos/singles/, and on photos that
// are as long as any can be.
import io
import /src/formats/jpeg
import /src/formats/jpeg_writer
import /src/formats/png
import /src/pictures { Side }
import ./checks { check }
import ./jpeg_maker
import ./plain/jpeg_writer as plain_writer
import ./program
import ./unpacking { unpack }

const photos = embed "photos/singles/"

// A single has no metadata, and is what the plain writer makes of its upright photo.
fn check_single(photo_path: Path, single_path: Path, width: Side, height: Side) {
  (original, file) = (io.read(photo_path), io.read(single_path))
  name = single_path.display()
  check(file.starts_with(jpeg_writer.header(u16(width), u16(height))), "a bare header in {name}")

  photo = if png.is_png(original) { png.decode(original) } else { jpeg.decode(original) }
  plain = plain_writer.encode(photo.resized(width, height))
  if (width, height) == (photo.width(), photo.height()) {
    return check(file == plain, "exactly the photo in {name}")
  }

  // A view is shrunk across and then down, so the odd pixel is rounded the other way.
  (expected, single) = (jpeg.decode(plain), jpeg.decode(file))
  for (wanted, got) in [
    (expected.red, single.red),
    (expected.green, single.green),
    (expected.blue, single.blue),
  ] {
    var rows = List.filled(height, 0), columns = List.filled(width, 0)
    for at, shade in got.pixels {
      difference = (Int(shade) - wanted.pixels[at]).abs()
      rows[at / width] += difference
      columns[at % width] += difference
    }

    check(rows.all(total => 4 * total < width), "the photo's rows in {name}")
    check(columns.all(total => 4 * total < height), "the photo's columns in {name}")
  }
}

fn check_house(out: Str, max_side: Int?, hall: (Side, Side), study: (Side, Side)) -> Text {
  report = program.report_on("house", out, :singles(max_side))
  without = program.report_on("house", "{out}-views", :listing(max_side))
  (rooms, _) = without.cut_text("Unmatched")
  expected = """
    {rooms}Unmatched
      den.PNG: no overlap was found; saved as den.jpg, 600 x 400
      hall.2.jpeg: no overlap was found; saved as hall.2.jpg, {hall.0} x {hall.1}
      study.jpg: no overlap was found; saved as study.jpg, {study.0} x {study.1}

    """
  check(report == expected, "{expected}, but got {report}")
  check(
    io.list_names("./{out}") == ["den.jpg", "hall.2.jpg", "room-1.jpg", "study.jpg"],
    "four files in {out}",
  )
  check(
    io.read("./{out}/room-1.jpg") == io.read("./{out}-views/room-1.jpg"),
    "the same view in {out}",
  )
  check_single("house/den.PNG", "./{out}/den.jpg", 600, 400)
  check_single("house/hall.2.jpeg", "./{out}/hall.2.jpg", hall.0, hall.1)
  check_single("house/study.jpg", "./{out}/study.jpg", study.0, study.1)
  report
}

fn check_lone() {
  report = program.report_on("lone", "attic", :singles(none))
  check(
    report == "Unmatched\n  attic: no overlap was found; saved as attic.jpg, 900 x 600\n",
    "just the attic, but got {report}",
  )
  check(io.list_names("attic") == ["attic.jpg"], "one file in attic")
  check_single("lone/attic", "attic/attic.jpg", 900, 600)
}

// A photo can be longer than a JPEG that viewers will open.
fn check_longest() {
  for (own, saved) in [
    ((65_535, 1), (65_500, 1)),
    ((9, 65_535), (9, 65_500)),
    ((65_500, 9), (65_500, 9)),
    ((1, 65_500), (1, 65_500)),
  ] {
    folder = "{own.0}x{own.1}"
    io.make_folders("./{folder}")
    io.save("./{folder}/strip", jpeg_maker.any_jpeg(own.0, own.1, own.0), durable: false)
    report = program.report_on(folder, folder, :singles(none))
    check(
      report.ends_with("; saved as strip.jpg, {saved.0} x {saved.1}\n"),
      "{saved}, but got {report}",
    )
    check_single("./{folder}/strip", "./{folder}/strip.jpg", saved.0, saved.1)
  }
}

fn main() {
  unpack(photos)
  _ = check_house("full", none, hall: (600, 900), study: (1500, 1001))
  shrunk = check_house("shrunk", 800, hall: (533, 800), study: (800, 534))
  check(shrunk.starts_with("room-1.jpg, 800 x 242\n"), "a shrunk view, but got {shrunk}")
  check(jpeg.open(io.read("shrunk/room-1.jpg")).size() == (800, 242), "a view of that size")
  check_lone()
  check_longest()
}
