// The readers are proved not to panic, but a damaged file often still gives a picture, and what's
// done with that isn't. So this runs the built program on pictures that no camera would take.
import io
import random { Rng }
import /src/formats/jpeg
import /src/pictures { Picture, Plane }
import ./checks { check }
import ./jpeg_maker
import ./plain/jpeg_writer
import ./png_maker { png_of }
import ./program
import ./studio { Camera, facing, photograph }

// A picture needs 41 pixels each way to have a corner, and is shrunk if it has over 1,280.
const shapes = [
  (1, 1),
  (1, 3000),
  (9000, 2),
  (41, 41),
  (1280, 41),
  (43, 1281),
  (2000, 90),
  (64, 64),
  (250, 200),
]

fn blotches(edit rng: Rng, width: Int, height: Int) -> Picture {
  (side, darkest, brightest) = (1 + rng.below(7), [0, 0, 120, 250][rng.below(4)], 255)
  var plane = Plane.blank(width, height)
  shades = rng.bytes((width / side + 1) * (height / side + 1))
  for y in 0..height {
    for x, edit pixel in plane.row(y) {
      shade = Int(shades[y / side * (width / side + 1) + x / side])
      pixel = u8(darkest + shade * (brightest - darkest) / 255)
    }
  }

  other = if rng.chance(0.3) { Plane.blank(width, height) } else { plane }
  Picture { red: other, green: plane, blue: other }
}

// Returns a picture, and others that overlap it: the same again, and ones that are moved, turned,
// zoomed, or of another shape.
fn family(edit rng: Rng, width: Int, height: Int) -> List<List<u8>> {
  picture = blotches(edit rng, width, height)
  var files = [png_of(picture), jpeg_writer.encode(picture)].list()
  for _ in 0..3 {
    (own_width, own_height) = if rng.chance(0.6) {
      (width, height)
    } else {
      shapes[rng.below(shapes.size)]
    }

    framing = facing(
      F64(width) * (0.3 + 0.4 * rng.float()),
      F64(height) * 0.5,
      turn: [0.0, 0.0, 0.05, 1.57, 3.14][rng.below(5)],
      span: F64(max(own_width, own_height)) * [1.0, 1.0, 0.25, 0.5, 2.0][rng.below(5)],
    )
    files.push(jpeg_writer.encode(photograph(picture, framing, Camera {
      width: own_width,
      height: own_height,
    })))
  }

  files
}

fn check_folder(seed: Int) {
  var rng = random.new(seed)
  (width, height) = shapes[seed % shapes.size]
  var files = family(edit rng, width, height)
  files.push(jpeg_maker.any_jpeg(1 + rng.below(200), 1 + rng.below(100), seed))

  // Each JPEG also has a copy with a byte changed, often in its header.
  for original in 1..files.size {
    var damaged = copy files[original]
    damaged[rng.below(if rng.chance(0.5) { min(200, damaged.size) } else { damaged.size })] ^= u8(
      1 << rng.below(8)
    )
    files.push(damaged)
  }

  (folder, names) = ("odd-{seed}", List.filled_by(files.size, i => "photo-{i.zero_pad(2)}"))
  io.make_folders("./{folder}")
  for i, file in files { io.save("./{folder}/{names[i]}", file, durable: false) }

  whole = program.run(folder, "{folder}-views", :whole)
  report = whole.report
  expected_code = Int(names_unread_file(report))
  check(whole.exit_code == expected_code, "{folder} to exit with {expected_code}, but got {whole}")

  listed = report.cut_text("Thin overlap").0.lines().filter(line => line.starts_with("  "))
  check(
    listed.map(line => "{line.trim().cut(':').0}").sorted() == names,
    "each of {folder} once, but got {report}",
  )

  (out, max_side) = ("{folder}-listing", [100, 65_500][seed % 2])
  listing = program.run(folder, out, :listing(max_side))
  check(listing.exit_code == expected_code, "{out} to exit alike, but got {listing.errors}")
  check(groups_in(listing.report) == groups_in(report), "the same groups in {out}")
  check(io.list_names("./{out}") == io.list_names("./{folder}-views"), "the same views in {out}")
  check_singles(folder, max_side, listing.report, expected_code)
}

// Each unmatched photo that could be read is saved, and the report is otherwise as `without`.
fn check_singles(folder: Str, max_side: Int, without: Str, expected_code: Int) {
  out = "{folder}-singles"
  singles = program.run(folder, out, :singles(max_side))
  check(singles.exit_code == expected_code, "{out} to exit alike, but got {singles.errors}")

  var expected = "", is_unmatched = false
  for line in without.lines() {
    expected.add(line)
    if not line.starts_with("  ") {
      is_unmatched = line == "Unmatched"
    } else if is_unmatched and not names_unread_file(line) {
      name = "{line.trim().cut(':').0}.jpg"
      single = jpeg.decode(io.read("./{out}/{name}"))
      expected.add("; saved as {name}, {single.width()} x {single.height()}")
    }

    expected.add("\n")
  }

  check(singles.report == expected, "{expected}, but got {singles.report}")
}

fn names_unread_file(text: Str) -> Bool { text.contains(": it's ") or text.contains(": it isn't ") }

// Returns each section's lines, without the sizes, the order or the cropping that --listing
// changes.
fn groups_in(report: Str) -> List<List<Text>> {
  report.replace(": mostly cropped out", "").split_text("\n\n").map(section => {
    section.lines()
      .map(line => "{if line.starts_with("room-") { line.cut(',').0 } else { line }}")
      .sorted()
  })
}

fn main() {
  for seed in 0..4 * shapes.size { check_folder(seed) }
}
