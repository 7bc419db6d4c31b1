// Evens out exposure and white balance, so that one wall has one color across a view.
import ./carrying { Carrier }
import ./joins { Join }
import ./pictures { Gain, Picture }
import ./surveys { Survey }

const rounds = 200

// Returns a gain for each of a group's photos. The group as a whole gets no brighter or darker.
pub fn gains(surveys: [Survey], joins: [Join]) -> List<Gain> {
  steps = joins.map(join => {
    (first, second) = (surveys[join.first].thumbnail, surveys[join.second].thumbnail)
    steps_between(first.picture, second.picture, join)
  })

  var solved = List<Gain>.filled(surveys.size, [1.0; 3])
  for channel in 0..3 {
    for photo, level in solve(surveys.size, steps.map(each => each[channel])) {
      solved[photo][channel] = F32(level.exp())
    }
  }

  solved
}

// The logarithm of the first photo's gain should be `rise` above that of the second's.
data Step { first: Size, second: Size, rise: F64 }

// Returns a step for each of red, green and blue.
fn steps_between(first: Picture, second: Picture, join: Join) -> List<Step> {
  // Starting above 0 means that an overlap with nothing to go on asks for no change.
  var own_totals = [255.0; 3], other_totals = [255.0; 3]
  carrier = Carrier(join.consensus, first.red.column_places(), second.red)
  for y in 0..first.height() {
    place_y = first.red.place_of(0, y).y
    for x in 0..first.width() {
      place = carrier.carry(x, place_y) else continue
      other = second.sample_place(place) else continue
      own = [F32(first.red.at(x, y)), F32(first.green.at(x, y)), F32(first.blue.at(x, y))]
      for channel in 0..3 {
        if max(own[channel], other[channel]) >= pictures.burnt_out { continue }
        own_totals[channel] += F64(own[channel])
        other_totals[channel] += F64(other[channel])
      }
    }
  }

  List.filled_by(3, channel => {
    rise = (other_totals[channel] / own_totals[channel]).ln()
    Step { first: join.first, second: join.second, rise }
  })
}

// Each step in turn moves its two photos toward agreement. They move equally, so the mean stays 0.
fn solve(count: Size, steps: [Step]) -> List<F64> {
  var levels = List.filled(count, 0.0)
  for _ in 0..rounds {
    for step in steps {
      gap = levels[step.first] - levels[step.second]
      levels[step.first] += (step.rise - gap) / 4.0
      levels[step.second] -= (step.rise - gap) / 4.0
    }
  }

  levels
}
