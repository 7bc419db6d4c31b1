import math { tau }
import random
import /test/studio { Camera, furnished_wall }

test "a full circle from a tripod is unrolled into one level view" {
  walls = furnished_wall(1, 1600, 500)
  photos = [0, 3, 6, 9, 1, 4, 7, 2, 5, 8].map(step => {
    picture = studio.pan(walls, F64(step) * 36.0, 74.0, Camera { seed: step })
    Photo { name: "{step}", reading: :surveyed(Survey(picture)) }
  })

  [plan] = Shoot(photos).layouts()[..] else panic("not one group")
  expect plan.placements.size == 10

  // The first and last photos' centers are 324 degrees apart, and each photo adds 37 more.
  focal_length = 160.0 / F64(37).to_radians().tan()
  expect F64(plan.width).is_near(focal_length * tau * 398.0 / 360.0, 40.0)
  expect 240 <= plan.height <= 255
}

// Describes a shoot's groups and overlaps by the photos' names, whatever order they came in.
fn outcome_of(photos: [Photo]) -> List<Text> {
  sorted = Shoot(photos)
  groups =
    sorted.rooms.groups.map(members => members.map(each => photos[each].name).sorted().join(" "))
  pairs = sorted.overlaps.map(each => {
    names = [photos[each.first].name, photos[each.second].name].sorted().join(" ")
    "{names}: {each.spots()} spots, {each.share.to_fixed(3)}"
  })

  (groups + pairs).sorted()
}

type Seed = u8 where it < 24

test "the order of the photos changes neither the groups nor the overlaps" (seed: Seed) {
  walls = furnished_wall(seed, 1200, 400)
  var rng = random.new(seed)
  var photos = List.filled_by(3, step => {
    picture = studio.pan(walls, F64(step) * 50.0 + 10.0 * rng.float(), 74.0, Camera { seed: step })
    Photo { name: "{step}", reading: :surveyed(Survey(picture)) }
  })

  // The same file may be in the folder twice.
  photos.push(Photo { ..photos[0], name: "copy" })
  expected = outcome_of(photos)
  expect outcome_of(photos.reversed()) == expected

  rng.shuffle(edit photos)
  expect outcome_of(photos) == expected
}
