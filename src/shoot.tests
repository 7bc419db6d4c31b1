import math { tau }
import /test/studio { Camera, furnished_wall }

test "a full circle from a tripod is unrolled into one level view" {
  walls = furnished_wall(1, 1600, 500)
  photos = [0, 3, 6, 9, 1, 4, 7, 2, 5, 8].map(step => {
    picture = studio.pan(walls, F64(step) * 36.0, 74.0, Camera { seed: step })
    Photo { name: "{step}", reading: :surveyed(Survey(picture)) }
  })

  [plan] = Shoot(photos).layouts()[..] else panic("not one group")
  expect plan.placements.size == 10

  // The first and last photos' centers are 324 degrees apart, and each photo adds 37 more.
  focal_length = 160.0 / F64(37).to_radians().tan()
  expect F64(plan.width).is_near(focal_length * tau * 398.0 / 360.0, 40.0)
  expect 240 <= plan.height <= 255
}
