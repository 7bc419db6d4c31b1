import /test/studio { Camera, facing, furnished_wall, photograph }
import ./overlaps

fn gains_for(photos: [Picture]) -> List<Gain> {
  surveys = photos.map(photo => Survey(photo))
  joins = overlaps.find_all(surveys.map(survey => some(survey)))
    .map(each => Join { first: each.first, second: each.second, consensus: each.consensus })
  gains(surveys, joins)
}

test "photos of different exposures are brought to their mean" {
  wall = furnished_wall(1, 800, 300)
  exposures: [F32; 3] = [0.64, 1.0, 0.8]
  found = gains_for(List.filled_by(3, i => {
    photograph(wall, facing(200.0 + 170.0 * F64(i), 150.0), Camera { exposure: exposures[i] })
  }))

  for i, gain in found {
    expect gain.all(factor => (factor * exposures[i]).is_near(0.8, 0.01))
  }
}

test "a color cast is evened out in its own channel" {
  wall = furnished_wall(1, 800, 300)
  var yellowed = photograph(wall, facing(360.0, 150.0))
  for edit pixel in yellowed.blue.pixels { pixel = u8(Int(pixel) * 64 / 100) }

  gain = gains_for([photograph(wall, facing(200.0, 150.0)), yellowed])[1]
  expect gain[0].is_near(1.0, 0.01) and gain[1].is_near(1.0, 0.01) and gain[2].is_near(1.25, 0.02)
}
