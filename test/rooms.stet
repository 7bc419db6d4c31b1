// Builds made-up rooms in three dimensions, and photographs them from a hand-held camera, so that
// near furniture shifts against the wall. Lengths are in meters.
import random { Rng }
import /src/geometry { Point, Similarity }
import /src/pictures { Picture, Side, to_pixel }

// How much red, green and blue light a surface gives back.
pub type Color = [F64; 3]

pub table Paint | color: Color {
  lilac         | [0.60, 0.52, 0.66]
  cream         | [0.70, 0.66, 0.48]
  peach         | [0.72, 0.55, 0.49]
  green         | [0.50, 0.60, 0.46]
  blue          | [0.46, 0.57, 0.70]
  white         | [0.72, 0.72, 0.71]
  yellow        | [0.76, 0.66, 0.28]
  slate         | [0.22, 0.22, 0.23]
}

pub table Kind | width: F64 | bottom: F64 | top: F64 {
  door         | 0.95       | 0.0         | 2.1
  window       | 1.1        | 1.0         | 2.1
  painting     | 0.75       | 1.3         | 1.95
  bookcase     | 0.8        | 0.0         | 1.85
  oak_door     | 0.95       | 0.0         | 2.1
  leaded_door  | 0.95       | 0.0         | 2.1
  stained_door | 0.95       | 0.0         | 2.1
}

// `along` is how far its left edge is around the walls, from the north wall's left end. All doors
// of a kind are alike, and the seed chooses what the others show.
pub data Fixture { kind: Kind, along: F64, seed: Int = 0 }

// A place is east, up and north of the middle of the floor.
type Place = [F64; 3]

pub data Cabinet { low: Place, high: Place, color: Color }

// The room is square, and every room has the same floor.
pub data Room { side: F64, paint: Paint, fixtures: List<Fixture>, cabinets: List<Cabinet> = [] }

const ceiling = 2.6
const woodwork: Color = [0.72, 0.72, 0.72]

fn any_between(edit rng: Rng, low: F64, high: F64) -> F64 { low + (high - low) * rng.float() }

// Each wall gets fixtures of these kinds, with gaps of up to `widest_gap` between them.
fn fitted(edit rng: Rng, paint: Paint, kinds: [Kind], widest_gap: F64) -> Room {
  var room = Room { side: any_between(edit rng, 4.0, 5.5), paint, fixtures: [] }
  for wall in 0..4 {
    var along = any_between(edit rng, 0.2, widest_gap)
    loop {
      kind = kinds[rng.below(kinds.size)]
      if along + kind.width > room.side - 0.1 { break }
      seed = rng.below(1 << 30)
      room.fixtures.push(Fixture { kind, along: F64(wall) * room.side + along, seed })
      along += kind.width + any_between(edit rng, 0.2, widest_gap)
    }
  }

  room
}

pub fn empty(seed: Int, paint: Paint) -> Room {
  var rng = random.new(seed)
  fitted(edit rng, paint, [:door, :door, :window], 3.5)
}

// Its cabinets stand a step or two from the middle of the floor.
pub fn furnished(seed: Int, paint: Paint) -> Room {
  var rng = random.new(seed)
  var room =
    fitted(edit rng, paint, [:painting, :painting, :painting, :bookcase, :window, :door], 0.9)
  for step in 0..5 {
    (angle, away) = (1.25 * F64(step) + 0.6 * rng.float(), any_between(edit rng, 1.3, 1.8))
    (x, z) = (away * angle.sin(), away * angle.cos())
    (across, deep) = (any_between(edit rng, 0.2, 0.45), any_between(edit rng, 0.2, 0.3))
    room.cabinets.push(Cabinet {
      low: [x - across, 0.0, z - deep],
      high: [x + across, any_between(edit rng, 0.7, 1.25), z + deep],
      color: any_color(rng.below(1 << 30)),
    })
  }

  room
}

// Returns which way to turn, in the middle of the floor, to face a fixture.
pub fn Room.yaw_toward(self, fixture: Fixture) -> F64 {
  walls = (fixture.along + fixture.kind.width / 2.0) / @side
  90.0 * walls.floor() + (2.0 * (walls - walls.floor()) - 1.0).atan().to_degrees()
}

// A number from 0 to 1 that depends on nothing but its arguments.
fn scatter(seed: Int, i: Int, j: Int) -> F64 {
  var bits = u64.wrap(seed) *% 0x9e3779b97f4a7c15 +% u64.wrap(i * 7919 + j * 15485863)
  bits = (bits ^ (bits >> 31)) *% 0xbf58476d1ce4e5b9
  bits = (bits ^ (bits >> 29)) *% 0x94d049bb133111eb
  F64(bits >> 40) / 16777216.0
}

fn any_color(seed: Int) -> Color {
  base = 0.1 + 0.7 * scatter(seed, 0, 0)
  [
    base * (0.25 + 0.75 * scatter(seed, 1, 0)),
    base * (0.25 + 0.75 * scatter(seed, 2, 0)),
    base * (0.25 + 0.75 * scatter(seed, 3, 0)),
  ]
}

// Smooth bumps from 0 to 1, about one apart.
fn bumps(seed: Int, x: F64, y: F64) -> F64 {
  (i, j) = (x.floor().to_int_clamped(-9999, 9999), y.floor().to_int_clamped(-9999, 9999))
  (across, up) = (x - F64(i), y - F64(j))
  below = scatter(seed, i, j) * (1.0 - across) + scatter(seed, i + 1, j) * across
  above = scatter(seed, i, j + 1) * (1.0 - across) + scatter(seed, i + 1, j + 1) * across
  below * (1.0 - up) + above * up
}

fn blotches(seed: Int, x: F64, y: F64) -> F64 {
  0.7 * bumps(seed, x * 7.0, y * 7.0) + 0.3 * bumps(seed + 1, x * 22.0, y * 22.0)
}

fn shaded(color: Color, light: F64) -> Color {
  [color[0] * light, color[1] * light, color[2] * light]
}

fn whole(value: F64) -> Int { value.floor().to_int_clamped(-9999, 9999) }

// (x, y) is measured from the fixture's bottom left.
fn Fixture.color_at(self, x: F64, y: F64) -> Color {
  (width, height) = (@kind.width, @kind.top - @kind.bottom)
  inset = min(min(x, width - x), min(y, height - y))
  match @kind {
    :door => {
      panel =
        min(0.26 - (x - width / 2.0).abs(), max(0.33 - (y - 0.58).abs(), 0.42 - (y - 1.48).abs()))
      if (x - 0.82).hypot(y - 1.0) < 0.035 { return [0.2, 0.14, 0.04] }
      shaded(
        woodwork,
        if 0.06 < inset < 0.075 { 0.15 } else if 0.0 < panel < 0.025 { 0.55 } else { 1.0 },
      )
    }
    :oak_door => {
      if inset < 0.07 { return woodwork }
      shaded([0.35, 0.19, 0.09], 0.4 + 0.9 * bumps(5, x * 40.0, y * 15.0))
    }
    :leaded_door => {
      // Its frosted glass is lit from behind.
      is_lead = inset > 0.15 and (bumps(9, x * 12.0, y * 12.0) - 0.5).abs() < 0.03
      if is_lead { [0.05; 3] } else { [1.1; 3] }
    }
    :stained_door => {
      if inset < 0.18 { woodwork } else { any_color(whole(6.0 * bumps(9, x * 12.0, y * 12.0))) }
    }
    :window => {
      if inset < 0.06 or min((x - width / 2.0).abs(), (y - height / 2.0).abs()) < 0.025 {
        return shaded(woodwork, 0.85)
      }

      if blotches(@seed, x * 0.8, y * 0.8) + 0.25 * y > 0.68 { return [2.2, 2.3, 2.6] }
      shaded([0.35, 0.7, 0.2], 0.4 + 1.1 * bumps(@seed + 2, x * 30.0, y * 30.0))
    }
    :painting => {
      if inset < 0.02 { return [0.03, 0.025, 0.02] }
      if inset < 0.06 { return woodwork }
      color = any_color(@seed + whole(blotches(@seed, x, y) * 7.0))
      shaded(color, 0.7 + 0.6 * bumps(@seed + 2, x * 25.0, y * 25.0))
    }
    :bookcase => {
      shelf = whole(y / 0.37)
      if inset < 0.03 or y - 0.37 * F64(shelf) < 0.03 { return [0.2, 0.11, 0.05] }
      book = whole(x * 22.0 + bumps(@seed + shelf, x * 15.0, 0.0))
      if y - 0.37 * F64(shelf) > 0.22 + 0.12 * scatter(@seed, book, shelf) {
        return [0.03, 0.02, 0.01]
      }

      any_color(@seed + 100 * shelf + book)
    }
  }
}

fn Room.wall_color(self, along: F64, up: F64) -> Color {
  for each in @fixtures {
    if 0.0 <= along - each.along < each.kind.width and each.kind.bottom <= up < each.kind.top {
      return each.color_at(along - each.along, up - each.kind.bottom)
    }
  }

  if 0.1 < up < ceiling - 0.05 { @paint.color } else { woodwork }
}

fn floor_color(x: F64, z: F64) -> Color {
  row = whole(x / 0.12)
  if x / 0.12 - F64(row) < 0.06 { return [0.1, 0.05, 0.02] }
  shaded([0.3, 0.17, 0.07], 0.7 + 0.6 * scatter(1, row, whole(z + scatter(2, row, 0))))
}

// Returns how far along a ray it enters and leaves a box, each with the axis that it crosses there.
fn crossing(from: Place, ray: Place, low: Place, high: Place) -> ((F64, Int), (F64, Int)) {
  var enters = (-F64.infinity(), 0), leaves = (F64.infinity(), 0)
  for axis in 0..3 {
    (a, b) = ((low[axis] - from[axis]) / ray[axis], (high[axis] - from[axis]) / ray[axis])
    if min(a, b) > enters.0 { enters = (min(a, b), axis) }
    if max(a, b) < leaves.0 { leaves = (max(a, b), axis) }
  }

  (enters, leaves)
}

fn Room.color_along(self, from: Place, ray: Place) -> Color {
  half = @side / 2.0
  var hit = crossing(from, ray, [-half, 0.0, -half], [half, ceiling, half]).1
  var nearest: Cabinet? = none
  for cabinet in @cabinets {
    (enters, leaves) = crossing(from, ray, cabinet.low, cabinet.high)
    if 0.0 < enters.0 < min(leaves.0, hit.0) { (hit, nearest) = (enters, cabinet) }
  }

  (distance, axis) = hit
  (x, y, z) =
    (from[0] + ray[0] * distance, from[1] + ray[1] * distance, from[2] + ray[2] * distance)
  light = [0.8, 1.0, 0.92][axis]
  if nearest is some(cabinet) {
    is_drawer_gap = axis != 1 and y % 0.28 < 0.012
    grain = 0.8 + 0.4 * bumps(3, (x + y) * 12.0, (z + y) * 12.0)
    return shaded(cabinet.color, light * if is_drawer_gap { 0.25 } else { grain })
  }

  if axis == 1 {
    return if ray[1] > 0.0 { woodwork } else { floor_color(x, z) }
  }

  along = if axis == 2 {
    if z > 0.0 { half + x } else { 5.0 * half - x }
  } else {
    if x > 0.0 { 3.0 * half - z } else { 7.0 * half + z }
  }

  shaded(@wall_color(along, y), light)
}

// The photographer stands at `feet`, and holds the camera `reach` out in front. It's turned `yaw`
// right of north, `pitch` down and `roll` clockwise, and sees `field` across, in degrees. `light`
// is what exposure and white balance multiply each color by.
pub data Shot {
  yaw: F64,
  pitch: F64 = 0.0,
  roll: F64 = 0.0,
  field: F64 = 74.0,
  feet: Point = Point { x: 0.0, y: 0.0 },
  reach: F64 = 0.0,
  light: Color = [1.0; 3],
  width: Side = 600,
}

// A shot that's a little off level, up to half a stop off in exposure, and rather warm or cool.
pub fn hand_held(edit rng: Rng, yaw: F64) -> Shot {
  (exposure, warmth) =
    (any_between(edit rng, -0.35, 0.35).exp(), any_between(edit rng, -0.2, 0.2).exp())
  Shot {
    yaw,
    pitch: any_between(edit rng, 0.0, 8.0),
    roll: any_between(edit rng, -2.0, 2.0),
    reach: any_between(edit rng, 0.25, 0.35),
    light: [exposure * warmth, exposure, exposure / warmth],
  }
}

// The sRGB curve.
fn encoded(light: F64) -> F64 {
  255.0 * if light < 0.0031 { 12.92 * light } else { 1.055 * light.pow(1.0 / 2.4) - 0.055 }
}

// The lens darkens the corners, and the sensor adds noise.
pub fn Room.photograph(self, shot: Shot) -> Picture {
  origin = Point { x: 0.0, y: 0.0 }
  roll = Similarity(origin, shot.roll.to_radians(), 1.0)
  tilt = Similarity(origin, shot.pitch.to_radians(), 1.0)
  swing = Similarity(origin, shot.yaw.to_radians(), 1.0)
  focal_length = 0.5 / (shot.field / 2.0).to_radians().tan()
  from = [shot.feet.x + shot.reach * swing.sin, 1.5, shot.feet.y + shot.reach * swing.cos]

  // It's drawn larger and then shrunk, which smooths the edges.
  (width, height) = (shot.width * 3 / 2, shot.width)
  var large = Picture.blank(width, height), rng = random.new(shot.yaw.bits())
  for at in 0..width * height {
    place = roll.apply(large.red.place_of(at % width, at / width))
    Point { x: ahead, y: down } = tilt.apply(Point { x: focal_length, y: place.y })
    Point { x: north, y: east } = swing.apply(Point { x: ahead, y: place.x })
    color =
      shaded(@color_along(from, [east, -down, north]), 0.85 - 0.8 * place.squared_distance(origin))
    noise = F64(rng.below(7) - 3)
    large.red.pixels[at] = to_pixel(F32(encoded(color[0] * shot.light[0]) + noise))
    large.green.pixels[at] = to_pixel(F32(encoded(color[1] * shot.light[1]) + noise))
    large.blue.pixels[at] = to_pixel(F32(encoded(color[2] * shot.light[2]) + noise))
  }

  large.shrunk_to(shot.width)
}
