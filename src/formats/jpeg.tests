import random
import /test/exif_maker { exif_segment, segment, with_orientation }
import /test/jpeg_maker
import /test/plain/jpeg_pixels as plain

// libjpeg made these. A .rgb file has the pixels that it reads from the JPEG of the same name.
const samples = embed "../../test/samples/"

fn sample(name: Str) -> [u8] {
  for (each, bytes) in samples {
    if each == name { return bytes }
  }

  panic("no such sample")
}

test "the pixels are libjpeg's, apart from rounding" {
  name = each("444", "422", "440", "420", "411", "gray", "rgb")
  picture = decode(sample("{name}.jpg"))
  expect (picture.width(), picture.height()) == (37, 29)

  expected = sample("{name}.rgb")
  for channel, plane in [picture.red, picture.green, picture.blue] {
    for at, pixel in plane.pixels { expect (Int(pixel) - expected[at * 3 + channel]).abs() <= 3 }
  }
}

test "restart markers change nothing, and one that's out of turn is damage" {
  var file = copy sample("420-restarts.jpg")
  expect decode(file) == decode(sample("420.jpg"))

  at = file.find_bytes([0xff, 0xd1]) else panic("no second restart")
  file[at + 1] = 0xd2
  expect decode(file) fails :damaged
}

test "a progressive file gives the same pixels as a baseline one" {
  expect decode(sample("420-progressive.jpg")) == decode(sample("420.jpg"))
  expect decode(sample("444-progressive-restarts.jpg")) == decode(sample("444.jpg"))
}

test "a progressive file that's cut short is damaged, unless it lacks only its end marker" {
  file = sample(each("420-progressive.jpg", "444-progressive-restarts.jpg"))
  for size in 2..file.size - 2 { expect decode(file[..size]) fails :damaged }
  for size in file.size - 2..file.size { expect decode(file[..size]) == decode(file) }
}

test "a photo is turned as its Exif data says" {
  file = sample("444.jpg")
  turned = decode(with_orientation(file, 6))
  expect (turned.width(), turned.height()) == (29, 37)
  expect turned.green.at(28, 5) == decode(file).green.at(5, 0)
}

fn adobe_segment(transform: u8) -> List<u8> {
  segment(0xee, concat(["Adobe", [0; 6], [transform]]))
}

test "Exif data that runs on into a second segment still turns it" {
  (file, rest) = (sample("444.jpg"), segment(0xe1, "Exif\0\0the rest of a long note"))
  expect open(concat([file[..2], exif_segment(6), rest, file[2..]])).size() == (29, 37)
}

test "a stray Adobe segment doesn't change a JFIF file's colors" {
  file = sample("444.jpg")
  expect decode(concat([file[..20], adobe_segment(0), file[20..]])) == decode(file)
}

test "of any two Exif segments, the first counts" {
  (file, first, second) = (sample("444.jpg"), each(1..=8), each(0..=8))
  both = concat([file[..2], exif_segment(u8(first)), exif_segment(u8(second)), file[2..]])
  expect open(both).orientation == Orientation.all[first - 1]
}

// The sample's own first segment is replaced, by the others in either order. The components of
// "rgb" are named R, G and B.
fn is_read_as_rgb(name: Str, has_jfif: Bool, transform: u8?) -> Bool {
  file = sample("{name}.jpg")
  jfif = sample("444.jpg")[2..if has_jfif { 20 } else { 2 }]
  adobe = transform.map(value => adobe_segment(value)) else []
  rest = file[4 + file.load_be16(4)..]
  is_rgb = open(concat([file[..2], jfif, adobe, rest])).is_rgb
  expect open(concat([file[..2], adobe, jfif, rest])).is_rgb == is_rgb
  is_rgb
}

// These are libjpeg's answers.
test is_read_as_rgb {
  "444", false, none => false
  "444", false, 0    => true
  "444", false, 1    => false
  "444", true, none  => false
  "444", true, 0     => false
  "444", true, 1     => false
  "rgb", false, none => true
  "rgb", false, 0    => true
  "rgb", false, 1    => false
  "rgb", true, none  => false
  "rgb", true, 0     => false
  "rgb", true, 1     => false
}

test "kinds that aren't supported are named" {
  expect decode(sample(each("cmyk.jpg", "arithmetic.jpg"))) fails :unusual_jpeg
  expect decode("GIF89a") fails :other_format
}

test "a file that's cut short is damaged, unless it lacks only its end marker" {
  file = sample("420.jpg")
  for size in 2..file.size - 2 { expect decode(file[..size]) fails :damaged }
  expect decode(file[..file.size - 2]) == decode(file)
}

// What an interrupted copy leaves.
fn zeroed_from(size: Size, take file: List<u8>) -> List<u8> {
  file[size..].fill(0)
  file
}

// The zeros begin at each of so many bytes before the end marker, from the first scan on.
fn expect_zeros_are_damage(file: [u8], count: Size) {
  (start, end) = (file.find_bytes([0xff, 0xda]) else panic("no scan"), file.size - 2)
  for size in max(end - count, start)..end {
    if file[size..end].all(byte => byte == 0) { continue }
    half_copied = zeroed_from(size, copy file)
    expect decode(half_copied) fails :damaged
    expect open(half_copied, may_stream: false) fails :damaged
  }
}

test "zeros don't make up for what any kind of file has lost" {
  name = each("444", "420", "gray", "rgb", "420-restarts", "420-progressive")
  file = sample("{name}.jpg")
  expect_zeros_are_damage(file, file.size)
}

test "nor do they whatever its codes are" (seed: u16) {
  expect_zeros_are_damage(jpeg_maker.any_jpeg(16, 8, seed), 40)
}

test "a whole file is read whatever follows it, or with zeros for its end marker" (
  seed: u16,
  zeros: u8,
  rest: List<u8>,
) {
  file = jpeg_maker.any_jpeg(16, 8, seed)
  (unended, padding) = (file[..file.size - 2], List.filled(zeros, u8(0)))
  expect decode(concat([file, padding, rest])) == decode(file)
  expect decode(unended) == decode(file)

  // Otherwise, nothing shows that its last byte wasn't lost too.
  if unended.last() != 0 { expect decode(concat([unended, padding])) == decode(file) }
}

// A gray file that's all one shade. Each block is two zero bits, so its data is all zeros.
fn blank_file(size: u8) -> List<u8> {
  concat([
    concat([[0xff, 0xd8, 0xff, 0xdb, 0, 67, 0], [1; 64]]),
    [0xff, 0xc0, 0, 11, 8, 0, 8 * size, 0, 32, 1, 1, 0x11, 0],
    concat([[0xff, 0xc4, 0, 38, 0x00, 1], [0; 16], [0x10, 1], [0; 16]]),
    [0xff, 0xda, 0, 8, 1, 1, 0, 0, 63, 0],
    List.filled(size, u8(0)),
    [0xff, 0xd9],
  ])
}

test "a file's own zeros are data, even with no end marker after them" {
  file = blank_file(each(1, 2, 3, 20))
  expect open(file[..file.size - 2], may_stream: each(true, false)).picture().0 == decode(file)
}

test "a small file can't claim to be huge" {
  var file = copy sample("420.jpg")
  at = file.find_bytes([0xff, 0xc0]) else panic("no frame")
  file[at + 5..at + 9].fill(0xff)
  expect decode(file) fails :damaged
}

// A gray progressive file of one block. After its first scan comes one more, so many times over.
fn with_scans(first: u8, last: u8, bits: u8, times: Size) -> List<u8> {
  concat([
    concat([[0xff, 0xd8, 0xff, 0xdb, 0, 67, 0], [1; 64]]),
    [0xff, 0xc2, 0, 11, 8, 0, 8, 0, 8, 1, 1, 0x11, 0],
    concat([[0xff, 0xc4, 0, 38, 0x00, 1], [0; 16], [0x10, 1], [0; 16]]),
    [0xff, 0xda, 0, 8, 1, 1, 0, 0, 0, 0, 0x7f],
    List.filled(times, concat([[0xff, 0xda, 0, 8, 1, 1, 0, first, last, bits, 0x7f]])).flatten(),
    [0xff, 0xd9],
  ])
}

test "a small file can't ask for thousands of passes over its picture" {
  expect decode(with_scans(1, 63, 0x10, 2000)) fails :damaged
}

type Coefficient = u8 where it < 64

// The standard lets each of a block's 64 coefficients be sent 14 times, a bit at a time.
test "no kind of scan can make more work than a valid file could" (a: Coefficient, b: Coefficient) {
  (first, last) = if min(a, b) == 0 { (u8(0), u8(0)) } else { (u8(min(a, b)), u8(max(a, b))) }
  bits: u8 = each(0x00, 0x10)
  too_many = 14 * 64 / (Int(last) - first + 1) + 1
  expect decode(with_scans(first, last, bits, 14)).width() == 8
  expect decode(with_scans(first, last, bits, too_many)) fails :damaged
}

table Victim  | file: Str {
  plain       | "420.jpg"
  gray        | "gray.jpg"
  restarts    | "420-restarts.jpg"
  progressive | "420-progressive.jpg"
}

test "no damage makes it panic" (victim: Victim, changes: [(u16, u8); 3]) {
  var file = copy sample(victim.file)
  for (position, byte) in changes { file[Int(position) % file.size] = byte }
  _ = decode(file) catch _ { return }
}

fn plain_picture(jpeg: Jpeg) -> Picture {
  jpeg.orientation.apply(plain.picture_of(jpeg.frame, jpeg.is_rgb))
}

type Width = Int where 1 <= it <= 600
type Height = Int where 1 <= it <= 40

// A frame's blocks have detail up to some level, since coarse ones take a shorter way.
test "any coefficients give the plain version's pixels" (
  width: Width,
  height: Height,
  samplings: [(Sampling, Sampling); 3],
  is_rgb: Bool,
  seed: u16,
) {
  var rng = random.new(seed)
  var frame = Frame(width, height, samplings.map(((across, down)) => Component {
    id: 0,
    across,
    down,
    steps_table: 0,
    steps: [[F32(1 + rng.below(9)); 8]; 8],
  }))

  units = frame.units_across() * frame.units_down()
  for edit component in frame.components {
    used = [1, 10, 11, 22, 23, 64][rng.below(6)]
    component.blocks = List.filled(units * component.across * component.down, [0; 64])
    for edit block in component.blocks {
      for k in 0..used { block[zigzag[k]] = i16(rng.below(61) - 30) }
    }
  }

  jpeg = Jpeg { slots: frame.slots(), frame, stream: none, is_rgb, orientation: :upright }
  expect jpeg.picture().0 == plain_picture(jpeg)
}

// Returns the picture, or why there's none.
fn outcome(read: fn() -> Picture fails Problem) -> (Picture?, Problem?) {
  (read() catch problem { return (none, problem) }, none)
}

fn expect_plain_outcome(file: [u8]) {
  expect outcome(() => decode(file)) == outcome(() => plain_picture(open(file, may_stream: false)))
}

test "a stream gives the pixels that decoding the whole scan does" (
  width: Width,
  height: Height,
  seed: u16,
) {
  file = jpeg_maker.any_jpeg(width, height, seed)
  expect open(file).stream is not none
  expect decode(file) == plain_picture(open(file, may_stream: false))
}

test "and it's damaged just when that is" (victim: Victim, changes: [(u16, u8); 2], seed: u16) {
  var file = if seed % 2 == 0 {
    copy sample(victim.file)
  } else {
    jpeg_maker.any_jpeg(40, 20, seed)
  }

  for (position, byte) in changes { file[Int(position) % file.size] = byte }
  expect_plain_outcome(file)
}

test "what follows the scan still counts" {
  file = sample("444.jpg")
  scan = file[file.find_bytes([0xff, 0xda]) else panic("no scan")..file.size - 2]
  adobe = concat([[0xff, 0xee, 0, 14], "Adobe", [0; 7]])
  expect_plain_outcome(concat([file[..file.size - 2], each(copy scan, adobe), [0xff, 0xd9]]))
}

test "resizing as it's decoded is the same as resizing afterward" (
  from: (Width, Height),
  to: (Width, Height),
  seed: u16,
) {
  file = jpeg_maker.any_jpeg(from.0, from.1, seed)
  expect open(file).resized(to.0, to.1).0 == decode(file).resized(to.0, to.1)
}

// A window is far smaller than the photo, so a chunk often takes the place of one that's wanted
// again later.
test "patches can be cut in any order" {
  (width, height) = each((2600, 9), (9, 400))
  seed = each(0..40)
  jpeg = open(jpeg_maker.any_jpeg(width, height, seed))
  (picture, marks) = jpeg.picture()
  var rng = random.new(seed), window = Window(), found = Patch(), expected = Patch()
  for _ in 0..60 {
    area = Area { left: rng.below(width - 8), top: rng.below(height - 3), width: 9, height: 4 }
    jpeg.cut(marks, area, 1, edit window, edit found)
    expected.cut_from(picture, area)
    expect pixels_in(found, area) == pixels_in(expected, area)
  }
}

test "marks from another file are damage, and aren't followed out of the data" {
  var window = Window(), patch = Patch()
  area = Area { left: 0, top: 0, width: 8, height: 8 }
  marks = List.filled(each(0, 2), Mark { at: 1 << 20 })
  expect open(sample("420.jpg")).cut(marks, area, 1, edit window, edit patch) fails :damaged
}

fn pixels_in(patch: Patch, area: Area) -> List<List<u32>> {
  List.filled_by(area.height, y => {
    patch.pixels[patch.origin() + (area.top + y) * patch.stride + area.left..][..area.width].list()
  })
}
