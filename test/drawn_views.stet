// Draws shoots of made-up rooms, and checks their layouts against where each shot was really taken.
// This is a script because it's too slow unless it's optimized.
import parallel
import random
import extra/space
import /src/geometry { Point }
import /src/groups { Style }
import /src/layout { Layout }
import /src/shoot { Photo, Shoot }
import /src/surveys { Survey }
import ./checks { check }
import ./rooms { Kind, Room, Shot }
import ./tripod

const listing: Style = :listing(65_500)

fn photos_of(scene: Room, shots: [Shot]) -> List<Photo> {
  parallel.map(shots, shot => Photo {
    name: "",
    reading: :surveyed(Survey(scene.photograph(shot))),
  })
}

fn only_layout(name: Str, sorted: Shoot, style: Style) -> Layout {
  check(
    sorted.rooms.groups.size == 1 and sorted.rooms.unmatched.is_empty(),
    "{name} to be one room",
  )
  sorted.layouts(style)[0]
}

fn with_doors(kind: Kind, take scene: Room) -> Room {
  for edit each in scene.fixtures {
    if each.kind is :door { each.kind = kind }
  }

  scene
}

// Every third painting is the same print.
fn with_prints(take scene: Room) -> Room {
  var count = 0
  for edit each in scene.fixtures {
    if each.kind is not :painting { continue }
    if count % 3 == 0 { each.seed = 7 }
    count += 1
  }

  scene
}

// The photos were taken at even steps from left to right, so that's how they have to be placed.
fn check_steps(name: Str, photos: [Photo], styles: [Style], is_circle: Bool) {
  sorted = Shoot(copy photos)
  for style in styles {
    plan = only_layout(name, sorted, style)
    order = plan.placements.map(each => each.shot.photo)
    start = if is_circle { order[0] } else { 0 }
    check(
      order == List<Size>.filled_by(order.size, i => (start + i) % order.size),
      "{name} to be in order, but got {order}",
    )
    check(style is :whole or plan.is_full_circle() == is_circle, "{name} to be headed otherwise")

    xs = plan.placements.map(each => each.onto_view.shift.x)
    steps = List.filled_by(xs.size - 1, i => xs[i + 1] - xs[i]).sorted_by(each => each)
    check(steps[steps.size - 1] < 1.3 * steps[0], "{name} to be evenly spaced, but got {steps}")
  }
}

fn circle_of(scene: Room, count: Size, shot_at: fn(F64) -> Shot) -> List<Photo> {
  shots = List.filled_by(count, i => Shot { ..shot_at(360.0 * F64(i) / F64(count)), width: 900 })
  photos_of(scene, shots)
}

// Each part of the circle is tried too, since it may have a look-alike at either end.
fn check_circle(name: Str, photos: [Photo]) {
  check_steps(name, photos, [:whole, listing], is_circle: true)
  twice = [copy photos, copy photos].flatten()
  for start in 0..photos.size by 2 {
    count = 4 + start * 5 % 6
    part = "{count} shots of {name} from {start} on"
    check_steps(part, twice[start..][..count], [:whole, listing], is_circle: false)
  }
}

fn check_look_alikes() {
  for seed in [7, 12, 17] {
    scene = with_doors(:stained_door, rooms.furnished(seed, :green))
    check_circle("stained doors {seed}", circle_of(scene, 12, yaw => Shot { yaw }))
  }

  for seed in [2, 10] {
    scene = with_prints(rooms.furnished(seed, :green))
    check_circle("prints {seed}", circle_of(scene, 12, yaw => Shot { yaw }))
  }

  var rng = random.new(1)
  doors = with_doors(:stained_door, rooms.furnished(17, :green))
  tilted = circle_of(doors, 12, yaw => Shot { yaw: yaw + 9.0, pitch: 8.0 })
  check_steps("tilted doors", tilted, [listing], is_circle: true)
  check_circle("hand-held doors", circle_of(doors, 14, yaw => rooms.hand_held(edit rng, yaw)))

  // With a longer side, most of a room's fixtures are on its first wall.
  for seed in [2, 3] {
    scene = with_prints(with_doors(:stained_door, rooms.furnished(seed, :green)))
    shots = List.filled_by(9, i => Shot { yaw: 0.0, feet: Point { x: 1.3 * F64(i - 4), y: 4.7 } })
    photos = photos_of(Room { ..scene, side: 14.0, cabinets: [] }, shots)
    check_steps("long wall {seed}", photos, [:whole, listing], is_circle: false)
  }
}

// Returns how many degrees a listing view leans, given how its first photo was really taken.
fn lean_of(plan: Layout, shot: Shot) -> F64 {
  placed = plan.placements.first_where(each => each.shot.photo == 0) else panic("it's not placed")
  :upright(camera) =
    placed.surface else return (placed.onto_view.turn().to_degrees() - shot.roll).abs()
  truth = tripod.aimed(shot.yaw, shot.pitch, shot.roll)
  space.angle_between(camera.axes.transpose().y, truth.axes.transpose().y).to_degrees()
}

// One of two or three shots of a painting or a bookcase is rolled by 6 to 30 degrees. The camera
// swings a little, or doesn't move, or steps along the wall.
fn check_crooked_shot(seed: Int) {
  var rng = random.new(seed)
  scene = rooms.furnished(seed, :cream)
  subject = scene.fixtures.first_where(each => each.kind is :painting | :bookcase) else return
  (swing, step) = [(4.0, 0.0), (10.0, 0.0), (20.0, 0.0), (0.0, 0.0), (0.0, 0.3)][seed % 5]
  (yaw, pitch) = if step > 0.0 {
    (0.0, 0.0)
  } else {
    (scene.yaw_toward(subject), 12.0 * rng.float())
  }

  var shots = List.filled_by(rng.between(2, 3), i => {
    Shot { yaw: yaw + swing * F64(i), pitch, feet: Point { x: step * F64(i), y: 0.0 } }
  })

  shots[rng.below(shots.size)].roll = F64(rng.between(6, 30) * [1, -1][rng.below(2)])
  photos = photos_of(Room { ..scene, cabinets: [] }, shots)
  lean = lean_of(only_layout("crooked shoot {seed}", Shoot(photos), listing), shots[0])
  check(lean < 2.0, "crooked shoot {seed} to be upright, but it leans {lean.round()} degrees")
}

fn main() {
  for seed in 0..30 { check_crooked_shot(seed) }
  check_look_alikes()
}
