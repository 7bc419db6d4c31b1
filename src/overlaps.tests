import /test/studio { Camera, facing, furnished_wall, pasted, photograph }
import ./geometry { Similarity }
import ./pictures { Picture }

fn overlap_of(first: Picture, second: Picture) -> Overlap? {
  find_all([Survey(first), Survey(second)]).first()
}

fn shot(wall: Picture, x: F64) -> Picture {
  photograph(wall, facing(x, 150.0), Camera { seed: x.to_int_clamped() })
}

test "shots that share half a wall are joined firmly" {
  wall = furnished_wall(each(1, 2, 3), 600, 300)
  found = overlap_of(shot(wall, 200.0), shot(wall, 360.0)) else panic("no overlap")
  expect found.joins() and found.is_firm()
  expect found.share.is_near(0.5, 0.02) and found.middle.x.is_near(0.25, 0.01)
  expect found.consensus.motion.shift.squared_distance(Point { x: -0.5, y: 0.0 }) < 1e-6
}

test "a close-up is wholly inside the wider shot" {
  wall = furnished_wall(1, 600, 300)
  (wide, close) = (shot(wall, 200.0), photograph(wall, facing(220.0, 150.0, span: 200.0)))
  expect overlap_of(wide, close) is some(found) and found.joins() and found.share > 0.98
  expect overlap_of(close, wide) is some(back) and back.joins() and back.share > 0.98
}

test "a much closer shot is joined too, though it shows finer detail" {
  wall = furnished_wall(each(1, 2, 3), 1000, 750)
  camera = Camera { width: 800, height: 600 }
  wide = photograph(wall, facing(500.0, 375.0, span: 960.0), camera)
  close = photograph(wall, facing(520.0, 360.0, span: 300.0), camera)
  expect overlap_of(wide, close) is some(found) and found.joins()
}

test "a sliver of overlap is noticed, but doesn't join" {
  wall = furnished_wall(1, 700, 300)
  found = overlap_of(shot(wall, 200.0), shot(wall, 470.0)) else panic("no overlap")
  expect not found.joins() and found.share.is_near(0.15, 0.02)
}

// Returns whether an overlap joins its photos, and whether that's firm.
fn verdict(spots: Size, share: F64) -> (Bool, Bool) {
  middle = Point { x: 0.0, y: 0.0 }
  agreed = Consensus {
    motion: Similarity {},
    ties: List.filled(spots, Tie { from: middle, to: middle }),
  }

  overlap = Overlap { first: 0, second: 1, consensus: agreed, share, middle }
  (overlap.joins(), overlap.is_firm())
}

// The claims about groups take these limits on trust.
test verdict {
  11, 1.0   => (false, false)
  12, 0.01  => (true, false)
  19, 1.0   => (true, false)
  20, 0.149 => (true, false)
  20, 0.15  => (true, true)
}

test "different rooms don't overlap" (seed: u8) {
  (one, other) = (furnished_wall(seed, 400, 300), furnished_wall(Int(seed) + 1, 400, 300))
  expect overlap_of(shot(one, 200.0), shot(other, 201.0)) is none
}

test "two rooms with the same tiles don't overlap" {
  wall = studio.tiled_wall(each(23, 40, 56, 69), 600, 300)
  expect overlap_of(shot(wall, 200.0), shot(wall, 333.3)) is none
}

test "the same poster doesn't join two rooms" {
  poster = furnished_wall(9, 130, 130)
  one = shot(pasted(furnished_wall(1, 400, 300), poster, 120, 80), 200.0)
  other = shot(pasted(furnished_wall(2, 400, 300), poster, 160, 90), 201.0)
  expect corners.evidence(Survey(one).features, Survey(other).features).size > spots_to_join
  expect overlap_of(one, other) is none
}

test "a watermark that outvotes the room doesn't hide the real overlap" {
  mark = furnished_wall(9, 120, 200)
  wall = furnished_wall(1, 600, 300)
  (one, other) =
    (pasted(shot(wall, 200.0), mark, 100, 20), pasted(shot(wall, 420.0), mark, 100, 20))
  (a, b) = (Survey(one).features, Survey(other).features)
  matches = corners.evidence(a, b)
  on_mark = matches.count(
    each => a.corners[each.first].place.squared_distance(b.corners[each.second].place) < 1e-4
  )
  expect on_mark * 2 > matches.size

  found = overlap_of(one, other) else panic("no overlap")
  expect found.consensus.motion.shift.x.is_near(-220.0 / 320.0, 0.003)
}

test "a logo doesn't join bare walls, even if their skirting boards line up" {
  wall = pasted(studio.bare_wall(600, 400), Picture.blank(600, 12), 0, 250)
  stamped = pasted(wall, furnished_wall(9, 140, 68).shrunk_to(70), 490, 330)
  features = Survey(stamped).features
  expect corners.evidence(features, features).size > 30
  expect overlap_of(stamped, stamped) is none
}

test "every pair is compared, apart from photos that weren't read" {
  wall = furnished_wall(1, 800, 300)
  surveys: List<Survey?> = [
    Survey(shot(wall, 520.0)),
    none,
    Survey(shot(wall, 200.0)),
    Survey(shot(wall, 360.0)),
  ]

  expect find_all(surveys).map(found => (found.first, found.second)) == [(0, 3), (2, 3)]
}

test "shots from a tripod are joined, though their perspective differs" {
  walls = furnished_wall(1, 1600, 500)
  (field, yaw) = each((55.0, 30.0), (74.0, 40.0), (90.0, 45.0))
  (left, right) =
    (studio.pan(walls, 20.0, field), studio.pan(walls, 20.0 + yaw, field, Camera { seed: 1 }))
  found = overlap_of(left, right) else panic("no overlap")
  expect found.is_firm()
  expect found.consensus.lens.bend.is_near(2.0 * (field / 2.0).to_radians().tan(), 0.15)
}

test "two bare rooms with the same door and floor are told apart by their paintings" {
  floor = studio.tiled_wall(23, 400, 90)
  shell =
    pasted(pasted(studio.bare_wall(400, 300), floor, 0, 210), furnished_wall(9, 100, 150), 150, 60)
  one = shot(pasted(shell, furnished_wall(1, 70, 90), 60, 70), 200.0)
  other = shot(pasted(shell, furnished_wall(2, 70, 90), 270, 90), 201.0)
  expect overlap_of(one, other) is none
  expect overlap_of(shot(shell, 200.0), shot(shell, 201.0)) is not none
}

test "furniture that shifts a little against the wall doesn't spoil a join" {
  (wall, sofa) = (furnished_wall(1, 600, 300), furnished_wall(2, 130, 90))
  (one, other) = (pasted(wall, sofa, 215, 170), pasted(wall, sofa, each(220, 230, 240), 170))
  expect overlap_of(shot(one, 200.0), shot(other, 360.0)) is some(found) and found.is_firm()
}
