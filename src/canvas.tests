import random
import vectors { vec3 }
import /test/exif_maker { with_orientation }
import /test/jpeg_maker
import /test/plain/canvas as plain
import /test/plain/jpeg_writer as plain_writer
import /test/studio { Camera, facing, photograph }
import /test/tripod
import ./coverage
import ./formats/jpeg
import ./geometry { Point, Similarity }
import ./layout { Layout, Shot }
import ./lens { Lens }
import ./pictures { Picture, Plane }
import ./surfaces

// Returns a view's pixels, as they are before they're coded.
fn painted(width: Int, height: Int, layers: [Layer]) -> Picture {
  var view = Picture.blank(width, height)
  paint_band(width, 0, height, [], layers, (edit tile) => {
    for y in tile.top..min(tile.top + tile_height, height) {
      strip = tile.strips[(y - tile.top) / strip_height]
      for x in tile.left..min(tile.left + strip_width, width) {
        view.red.row(y)[x] = pictures.to_pixel(strip.pixel(0, x - tile.left, y % strip_height))
        view.green.row(y)[x] = pictures.to_pixel(strip.pixel(1, x - tile.left, y % strip_height))
        view.blue.row(y)[x] = pictures.to_pixel(strip.pixel(2, x - tile.left, y % strip_height))
      }
    }
  })

  view
}

fn blended(width: Int, height: Int, photos: [(Picture, Similarity)]) -> Picture {
  painted(width, height, photos.map(((picture, onto_view)) => {
    shot = Shot { photo: 0, width: picture.width(), height: picture.height() }
    Layer(:whole(picture), [], Placement { shot, onto_view })
  }))
}

fn all_of(shade: u8) -> Picture {
  plane = Plane { width: 100, height: 20, pixels: List.filled(2000, shade) }
  Picture { red: plane, green: plane, blue: plane }
}

test "a photo by itself is copied exactly, up to its corners" {
  picture = studio.furnished_wall(1, 320, 240)
  expect blended(320, 240, [(picture, facing(159.5, 119.5))]) == picture
}

test "one photo fades into the next with no step, and what neither covers is black" {
  photos = [
    (all_of(100), facing(49.5, 9.5, span: 100.0)),
    (all_of(200), facing(99.5, 9.5, span: 100.0)),
  ]
  view = blended(160, 20, photos)
  row = view.green.row(each(0, 10))
  expect row[..55].all(shade => shade == 100) and row[95..150].all(shade => shade == 200)
  for x in 1..150 { expect 0 <= Int(row[x]) - row[x - 1] <= 8 }
  expect row[150..].all(shade => shade == 0)
}

test "turned and zoomed photos give back the wall" {
  wall = studio.furnished_wall(1, 400, 200)
  framings = [facing(130.0, 100.0, turn: 0.1), facing(280.0, 90.0, turn: -0.1, span: 350.0)]
  view = blended(400, 200, [
    (photograph(wall, framings[0]), framings[0]),
    (photograph(wall, framings[1], Camera { width: 900, height: 700 }), framings[1]),
  ])

  error = List.filled_by(80_000, i => (Int(view.red.pixels[i]) - wall.red.pixels[i]).abs()).sum()
  expect error < 8 * 80_000
}

test "each color gets its own gain, up to white" {
  shot = Shot { photo: 0, width: 100, height: 20, gain: [0.5, 1.5, 3.0] }
  placement = Placement { shot, onto_view: facing(49.5, 9.5, span: 100.0) }
  view = painted(100, 20, [Layer(:whole(all_of(100)), [], placement)])
  expect (view.red.at(9, 9), view.green.at(9, 9), view.blue.at(9, 9)) == (50, 150, 255)
}

test "the vector code paints what a plain lookup of each pixel finds" (bend: u8, turn: i8) {
  picture = studio.furnished_wall(1, 120, 90)
  own_lens = Lens { bend: F64(bend) / 85.0 }
  placement = Placement {
    shot: Shot { photo: 0, width: 120, height: 90 },
    surface: :bent(own_lens),
    onto_view: facing(70.3, 50.6, turn: F64(turn) / 41.0, span: 130.0),
  }

  view = painted(150, 100, [Layer(:whole(picture), [], placement)])
  back = placement.onto_view.inverse()
  for at, shade in view.red.pixels {
    place = own_lens.flattened(back.apply(Point { x: F64(at % 150), y: F64(at / 150) }))
    (x, y) = place.to_pixel(120, 90)
    inside = min(min(x + 0.5, 119.5 - x), min(y + 0.5, 89.5 - y))
    if inside > 0.05 { expect (F32(shade) - picture.red.sample(x, y)).abs() < 0.6 }
    if inside < -0.05 { expect shade == 0 }
  }
}

test "it does on an upright cylinder too" (pitch: i8, roll: i8, is_jpeg: Bool) {
  file = plain_writer.encode(studio.furnished_wall(1, 120, 90))
  picture = jpeg.decode(file)
  camera = tripod.aimed(0.0, F64(pitch) * 90.0 / 128.0, F64(roll), focal: 0.4)
  placement = Placement {
    shot: Shot { photo: 0, width: 120, height: 90 },
    surface: :upright(camera),
    onto_view: facing(150.3, 80.6, span: 125.0),
  }

  source = if is_jpeg { photo.open(file) } else { Source.whole(picture) }
  view = painted(300, 160, [Layer(source, source.resized(1, 1).1, placement)])
  for at, shade in view.red.pixels {
    (angle, below) = ((F64(at % 300) - 150.3) / 50.0, (F64(at / 300) - 80.6) / 50.0)
    place = tripod.place_of(vec3(angle.sin(), below, angle.cos()), camera)
    (x, y) = place?.to_pixel(120, 90) else (-9.0, -9.0)
    inside = min(min(x + 0.5, 119.5 - x), min(y + 0.5, 89.5 - y))
    if inside > 0.05 { expect (F32(shade) - picture.red.sample(x, y)).abs() < 0.6 }
    if inside < -0.05 { expect shade == 0 }
  }
}

test "every pixel that counts as covered gets painted" (seed: u16, is_flat: Bool) {
  var rng = random.new(seed)
  (turn, span) = (6.3 * rng.float(), 5.0 + 300.0 * rng.float() * rng.float())
  camera = tripod.aimed(0.0, 180.0 * rng.float() - 90.0, turn.to_degrees(), 0.2 + rng.float())
  placement = Placement {
    shot: Shot { photo: 0, width: 100, height: 20 },
    surface: if is_flat { surfaces.flat } else { :upright(camera) },
    onto_view: facing(
      150.0 * rng.float(),
      90.0 * rng.float(),
      if is_flat { turn } else { 0.0 },
      span,
    ),
  }

  view = painted(150, 90, [Layer(:whole(all_of(200)), [], placement)])
  for x, column in coverage.columns(Layout { width: 150, height: 90, placements: [placement] }) {
    for rows in column {
      for y in rows.top..rows.bottom { expect view.red.at(x, y) == 200 }
    }
  }
}

// Photos of any kind and orientation are bent, turned and zoomed at random, and some are partly
// outside the view.
fn expect_plain_view(width: Side, height: Side, longest: Side, seed: Int) {
  var rng = random.new(seed), view = Canvas(width, height)
  var expected = plain.Canvas(Layout { width, height, placements: [] })
  for _ in 0..3 {
    stored = jpeg_maker.any_jpeg(rng.between(2, longest), rng.between(2, 60), rng.below(1 << 30))
    file = with_orientation(stored, u8(if rng.chance(0.5) { 1 } else { rng.between(2, 8) }))
    picture = jpeg.decode(file)
    middle = Point { x: F64(width) * rng.float(), y: F64(height) * rng.float() }
    turn = [0.0, 0.1, 6.3][rng.below(3)] * (rng.float() - 0.5)
    span = F64(max(picture.width(), picture.height())) * (0.4 + 2.0 * rng.float() * rng.float())
    weight = F32([1.0, 1.0, 3.7, 1e30][rng.below(4)])
    gain = [F32(0.5 + rng.float()), 1.0, F32(3.0 * rng.float())]
    placement = Placement {
      shot: Shot { photo: 0, width: picture.width(), height: picture.height(), gain, weight },
      surface: :bent(Lens { bend: F64(rng.below(4)) }),
      onto_view: Similarity(middle, turn, span),
    }

    expected.add(picture, placement)
    source = if rng.chance(0.7) { photo.open(file) } else { Source.whole(picture) }
    view.make_room()
    view.add(Layer(source, source.resized(1, 1).1, placement))
  }

  expect view.finish() == plain_writer.encode(expected.finish())
}

type SmallSide = Int where 1 <= it <= 150

test "a view's bytes are the plain version's" (width: SmallSide, height: SmallSide, seed: u16) {
  expect_plain_view(width, height, 150, seed)
}

test "they are too when it has several bands, or its photos have many chunks" {
  (width, height) = each((70, band_height + 75), (1300, 70))
  expect_plain_view(width, height, 1500, each(0..4))
}

test "a pile of decoded photos is let go as it's painted, and gives the same view" {
  (width, height) = each((140, 70), (30, band_height + 10))
  var view = Canvas(width, height)
  var expected = plain.Canvas(Layout { width, height, placements: [] })
  for seed in 0..9 {
    picture = studio.furnished_wall(seed, width, height)
    middle = facing(F64(width / 2 + seed), F64(height / 2), span: F64(max(width, height)))
    placement = Placement { shot: Shot { photo: 0, width, height }, onto_view: middle }
    expected.add(picture, placement)
    view.make_room()
    view.add(Layer(:whole(picture), [], placement))
    expect view.layers.size <= 3
  }

  expect view.finish() == plain_writer.encode(expected.finish())
}

fn expect_shrunk_whole(width: Side, height: Side, max_side: Side) {
  var rng = random.new(width), view = Canvas(width, height, max_side)
  planes = List.filled_by(3, _ => Plane { width, height, pixels: rng.bytes(width * height) })
  middle = facing(F64(width - 1) / 2.0, F64(height - 1) / 2.0, span: F64(max(width, height)))
  placement = Placement { shot: Shot { photo: 0, width, height }, onto_view: middle }
  view.add(
    Layer(:whole(Picture { red: planes[0], green: planes[1], blue: planes[2] }), [], placement)
  )

  (saved_width, saved_height) = view.saved_size
  expected = planes.map(plane => plane.resized(saved_width, saved_height))
  var done = List.filled(saved_height, 0)
  for band in view.bands() {
    view.make_band(band, [], (first, edit made) => {
      top = band.saved.top + first * strip_height
      for y in top..min(top + made.size * strip_height, saved_height) {
        for x in done[y]..min(done[y] + strip_width, saved_width) {
          for color, plane in expected {
            shade = made[(y - top) / strip_height].pixel(color, x % strip_width, y % strip_height)
            expect (shade - F32(plane.at(x, y))).abs() <= 1.0
          }
        }

        done[y] += strip_width
      }
    })
  }

  expect done.all(each => each == saved_width.round_up(strip_width))
}

test "a view is shrunk as if it were whole" (width: SmallSide, height: SmallSide, side: SmallSide) {
  expect_shrunk_whole(2 * width, height + 1, side)
}

test "it is too when it has several bands, or is one row high, or hardly shrinks" {
  (width, height, max_side) =
    each((140, 1200, 700), (40, 1200, 1199), (900, 3, 100), (385, 20, 384))
  expect_shrunk_whole(width, height, max_side)
}

test "letting photos go doesn't change a shrunk view" {
  files = [false, true].map(lets_go => {
    var view = Canvas(30, 700, max_side: 333)
    for seed in 0..6 {
      middle = facing(F64(15 + seed), 350.0, span: 700.0)
      placement = Placement { shot: Shot { photo: 0, width: 30, height: 700 }, onto_view: middle }
      if lets_go { view.make_room() }
      view.add(Layer(:whole(studio.furnished_wall(seed, 30, 700)), [], placement))
    }

    expect view.draft.is_empty() != lets_go
    view.finish()
  })

  expect files[0] == files[1]
}

fn expect_copied(width: Side, height: Side, orientation: u8, seed: Int) {
  file = with_orientation(jpeg_maker.any_jpeg(width, height, seed), orientation)
  (source, picture) = (photo.open(file), jpeg.decode(file))
  plan = layout.alone(Shot { photo: 0, width: picture.width(), height: picture.height() })
  layers = plan.to_paint().map(each => Layer(source, source.resized(1, 1).1, each))
  expect painted(plan.width, plan.height, layers) == picture
}

test "a photo that's laid out alone keeps every pixel" (
  width: SmallSide,
  height: SmallSide,
  seed: u16,
) {
  expect_copied(width, height, u8(1 + seed % 8), seed)
}

test "it does when it's one pixel across, or has several bands, however it's turned" {
  (width, height) = each((1, 1), (1, 2), (700, 1), (3, band_height + 75))
  expect_copied(width, height, u8(each(1..=8)), width)
}
