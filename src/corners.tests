import /test/plain/corners as plain
import /test/studio { Camera, facing, photograph }

test "a square has corners only at its corners" {
  var plane = Plane.blank(100, 100)
  for y in 30..70 { plane.row(y)[30..70].fill(200) }

  corners = find(plane).corners
  expect corners.count(corner => corner.size == 0.15) == 4
  for corner in corners {
    expect (corner.place.x.abs() - 0.2).abs() < 0.03 and (corner.place.y.abs() - 0.2).abs() < 0.03

    // The brighter side is toward the middle.
    inward = (-corner.place.y).atan2(-corner.place.x)
    expect geometry.turn_between(corner.direction, inward).abs() < 0.1
  }
}

test "a bare wall, or a picture too small to hold a signature, has no corners" {
  (width, height) = each((1, 1), (41, 41), (3, 500), (160, 120))
  photo = photograph(studio.bare_wall(9, 9), facing(0.0, 0.0), Camera { width, height })
  expect find(photo.gray()).corners == []
}

test "corners are found again after a shift, a turn, a zoom or a change of light" {
  (framing, exposure) = each(
    (facing(330.4, 260.7), F32(1.0)),
    (facing(250.0, 250.0, turn: 2.0), F32(1.0)),
    (facing(250.0, 250.0, span: 220.0), F32(1.0)),
    (facing(270.0, 240.0), F32(0.4)),
  )

  wall = studio.furnished_wall(1, 500, 500)
  first = find(photograph(wall, facing(250.0, 250.0)).gray())
  second = find(photograph(wall, framing, Camera { exposure, seed: 1 }).gray())
  matches = evidence(first, second)
  right = matches.count(found => {
    on_wall = facing(250.0, 250.0).apply(first.corners[found.first].place)
    on_wall.squared_distance(framing.apply(second.corners[found.second].place)) < 9.0
  })

  expect right >= 25 and right * 10 >= matches.size * 9
}

// A faint peak may show on only one tile, by how the pixels fall. It then has no second match.
test "of the hundreds of corners on repeating tiles, at most a stray one is matched" {
  wall = studio.tiled_wall(each(17, 23, 31, 40), 700, 400)
  first = find(photograph(wall, facing(200.0, 200.0, span: 301.0)).gray())
  second = find(photograph(wall, facing(333.3, 190.0, span: 301.0), Camera { seed: 1 }).gray())
  expect first.corners.size > 300
  expect evidence(first, second).size <= 1
}

// This measures every signature against every other in full.
fn plain_evidence(first: Features, second: Features) -> List<Match> {
  all = List<Size>.filled_by(first.corners.size, i => i)
  matching.clear_matches(first.signatures, second.signatures, all).filter(found => {
    look_alike = min(first.corners[found.first].look_alike, second.corners[found.second].look_alike)
    look_alike >= matching.clearly_worse_than(found.distance)
  })
}

test "the shortlist loses none of the evidence in two photos" {
  wall = studio.furnished_wall(each(1, 2), 500, 500)
  first = find(photograph(wall, facing(250.0, 250.0)).gray())
  second = find(photograph(wall, facing(290.0, 240.0, turn: each(0.0, 0.7))).gray())
  expect evidence(first, second) == plain_evidence(first, second)
  expect evidence(first, first) == plain_evidence(first, first)
}

// Each signature is one of the originals with some bits flipped, so there are matches and rivals at
// every distance.
fn any_features(edit rng: random.Rng, originals: [Signature], count: Size) -> Features {
  var items = List<Signature>(), corners = List<Corner>()
  for _ in 0..count {
    var item = originals[rng.below(originals.size)]
    for _ in 0..rng.below(1 + rng.below(70)) { item[rng.below(8)] ^= u32(1) << rng.below(32) }
    items.push(item)
    look_alike = u16(rng.below(120))
    corners.push(Corner { place: Point { x: 0.0, y: 0.0 }, direction: 0.0, size: 1.0, look_alike })
  }

  Features(corners, items)
}

test "the shortlist loses no evidence at any distance" (seed: u16, counts: (u8, u8), kinds: u8) {
  var rng = random.new(seed), originals = List<Signature>.filled(Int(kinds) + 1, [0; 8])
  for edit original in originals[1..] {
    for edit word in original { word = u32.wrap(rng.next()) }
  }

  first = any_features(edit rng, originals, counts.0)
  second = any_features(edit rng, originals, counts.1)
  expect evidence(first, second) == plain_evidence(first, second)
}

fn expect_plain_corners(gray: Plane) {
  found = find(gray)
  items = List.filled_by(found.signatures.size, i => found.signatures.item(i))
  expect (found.corners, items) == plain.find(gray)
}

test "a photo's corners and signatures are the plain version's" {
  wall = each(studio.furnished_wall(1, 400, 300), studio.tiled_wall(23, 400, 300))
  expect_plain_corners(photograph(wall, facing(200.0, 150.0)).gray())

  // With no noise, many neighbors are equally strong.
  expect_plain_corners(wall.gray())
}

type SmallSide = Int where 38 <= it <= 90

test "so are those of harsh noise, up to its edges" (
  width: SmallSide,
  height: SmallSide,
  seed: u8,
) {
  var rng = random.new(seed)
  pixels =
    rng.bytes(width * height).map(byte => if seed % 2 == 0 { byte } else { byte / 128 * 255 })
  expect_plain_corners(Plane { width, height, pixels })
}
