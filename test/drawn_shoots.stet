// Draws whole shoots of made-up rooms, and checks which of their photos are put together. This is a
// script because it's too slow unless it's optimized.
import parallel
import random
import /src/geometry { Point }
import /src/shoot { Photo, Shoot }
import /src/surveys { Survey }
import ./checks { check }
import ./rooms { Fixture, Paint, Room, Shot }

// `room` is the same for shots of one room, and different for any others.
data Take { room: Text, scene: Room, shot: Shot }

fn sort(takes: [Take]) -> Shoot {
  Shoot(parallel.map(takes, each => Photo {
    name: "{each.room} at {each.shot.yaw.round()} degrees",
    reading: :surveyed(Survey(each.scene.photograph(each.shot))),
  }))
}

fn check_pair(holds: Bool, sorted: Shoot, first: Size, second: Size, what: Str) {
  check(holds, "{sorted.photos[first].name} and {sorted.photos[second].name} {what}")
}

fn check_no_view_is_mixed(takes: [Take], sorted: Shoot) {
  for members in sorted.rooms.groups {
    for each in members {
      check_pair(
        takes[each].room == takes[members[0]].room,
        sorted,
        members[0],
        each,
        "to stay apart",
      )
    }
  }
}

fn check_no_rooms_are_paired(takes: [Take]) {
  sorted = sort(takes)
  check_no_view_is_mixed(takes, sorted)
  for each in sorted.thin_overlaps() {
    is_one_room = takes[each.first].room == takes[each.second].room
    check_pair(is_one_room, sorted, each.first, each.second, "not to be listed as a thin overlap")
  }
}

// Each room has two takes in a row.
fn check_pairs_are_joined(takes: [Take]) {
  sorted = sort(takes)
  check_no_view_is_mixed(takes, sorted)
  for left in 0..takes.size by 2 {
    check_pair(sorted.rooms.are_together(left, left + 1), sorted, left, left + 1, "to be joined")
  }
}

// The rooms of a house differ only in their paint, and even have the same view from their windows.
fn check_empty_house(seed: Int) {
  var rng = random.new(seed), takes = List<Take>()
  for paint in Paint.all {
    scene = rooms.empty(seed, paint)
    for fixture in scene.fixtures.first_items(3) {
      shot = rooms.hand_held(edit rng, scene.yaw_toward(fixture) + 30.0 * (rng.float() - 0.5))
      takes.push(Take { room: "house {seed}, {paint.name}", scene, shot })
    }
  }

  check_no_rooms_are_paired(takes)
}

// Each shot is closer than the last, until the door fills the frame and hides the paint.
fn check_close_ups_of_doors() {
  var rng = random.new(1), takes = List<Take>()
  for paint in Paint.all {
    scene = Room { side: 4.0, paint, fixtures: [Fixture { kind: :door, along: 1.525 }] }
    for field in [60.0, 40.0, 30.0, 25.0] {
      feet = Point { x: 0.1 * rng.float(), y: 0.1 * rng.float() }
      takes.push(Take {
        room: paint.name,
        scene,
        shot: Shot { yaw: 0.0, pitch: 10.0, field, feet },
      })
    }
  }

  check_no_view_is_mixed(takes, sort(takes))
}

// These doors give plenty of spots. Each room has two shots of its door, which have to be joined to
// each other and to no more. The light changes from shot to shot, unless parts are burnt out.
fn check_detailed_doors(kind: rooms.Kind, exposure: F64, field: F64) {
  var rng = random.new(Int(kind)), takes = List<Take>()
  for paint in Paint.all {
    // This is one of README.md's limits: a sliver of white wall passes for more of a white door.
    if kind is :stained_door and paint is :white and field < 40.0 { continue }

    scene = Room { side: 4.5, paint, fixtures: [Fixture { kind, along: 1.775 }] }
    room = "a {paint.name} room's {kind.name}, exposed {exposure} and {field} wide,"
    for turn in [-0.08, 0.08] {
      yaw = field * turn * (0.5 + rng.float())
      drift = if exposure > 1.0 { [1.0; 3] } else { rooms.hand_held(edit rng, yaw).light }
      light = [exposure * drift[0], exposure * drift[1], exposure * drift[2]]
      takes.push(Take { room, scene, shot: Shot { yaw, field, light } })
    }
  }

  check_pairs_are_joined(takes)
}

// With nothing on the walls, the spots that match are on the floor.
fn check_bare_corners() {
  var rng = random.new(2), takes = List<Take>()
  for paint in Paint.all {
    scene = Room { side: 6.5, paint, fixtures: [] }
    for light in [[0.8, 1.0, 1.25], [0.55, 0.42, 0.32]] {
      takes.push(Take {
        room: paint.name,
        scene,
        shot: Shot { yaw: 40.0 + 10.0 * rng.float(), pitch: 6.0, light },
      })
    }
  }

  check_no_rooms_are_paired(takes)
}

// One shot is cool, and the other is warm and a stop darker.
fn check_change_of_light(paint: Paint) {
  for seed, kind in [rooms.Kind.window, :painting, :bookcase] {
    scene = Room { side: 4.5, paint, fixtures: [Fixture { kind, along: 1.8, seed }] }
    room = "a {paint.name} room with a {kind.name}"
    sorted = sort([
      Take { room, scene, shot: Shot { yaw: -18.0, light: [0.8, 1.0, 1.25] } },
      Take { room, scene, shot: Shot { yaw: 18.0, light: [0.65, 0.5, 0.38] } },
    ])

    check_pair(sorted.rooms.are_together(0, 1), sorted, 0, 1, "to be joined")
  }
}

// Each pair shares from a third to two fifths of its view, with a painting or a bookcase in the
// middle of that, and cabinets in front.
fn check_hand_held(seed: Int) {
  var rng = random.new(seed), takes = List<Take>()
  for paint in Paint.all {
    scene = rooms.furnished(rng.below(1 << 30), paint)
    fixture = scene.fixtures.first_where(each => each.kind is :painting | :bookcase) else continue
    half_turn = 22.0 + 2.5 * rng.float()
    for turn in [-half_turn, half_turn] {
      shot = Shot { ..rooms.hand_held(edit rng, scene.yaw_toward(fixture) + turn), width: 900 }
      takes.push(Take { room: "furnished house {seed}, {paint.name}", scene, shot })
    }
  }

  check_pairs_are_joined(takes)
}

// The rooms have the same paint, door and floor, and a painting each, in about the same place.
fn check_other_paintings(paint: Paint) {
  var rng = random.new(Int(paint)), takes = List<Take>()
  for _ in 0..8 {
    painting = Fixture { kind: :painting, along: 2.4 + 0.3 * rng.float(), seed: rng.below(1 << 30) }
    scene = Room { side: 5.5, paint, fixtures: [Fixture { kind: :door, along: 1.2 }, painting] }
    shot = Shot { ..rooms.hand_held(edit rng, -10.0 + 5.0 * rng.float()), pitch: 12.0 }
    takes.push(Take { room: "a {paint.name} room with painting {painting.seed}", scene, shot })
  }

  check_no_view_is_mixed(takes, sort(takes))
}

fn main() {
  for paint in Paint.all { check_change_of_light(paint) }
  for seed in 0..4 { check_empty_house(seed) }
  check_close_ups_of_doors()
  check_bare_corners()
  for kind in [rooms.Kind.oak_door, :leaded_door, :stained_door] {
    for exposure in [0.6, 1.7] {
      for field in [60.0, 36.0] { check_detailed_doors(kind, exposure, field) }
    }
  }

  // In house 5 a cabinet hides part of a painting, and house 12 has a gray one on a white wall.
  for seed in [0, 1, 2, 3, 5, 12] { check_hand_held(seed) }
  for paint in [Paint.cream, :blue] { check_other_paintings(paint) }
}
