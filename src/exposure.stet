// Evens out exposure and white balance, so that one wall has one color across a view.
import ./carrying { Carrier }
import ./overlaps { Overlap }
import ./pictures { Picture }

// What a photo's red, green and blue are multiplied by.
pub type Gain = [F32; 3]

const rounds = 200

// Returns a gain for each photo, by its number. A group as a whole gets no brighter or darker.
pub fn gains(thumbnails: Map<Size, Picture>, joins: [Overlap]) -> Map<Size, Gain> {
  steps = joins.map(join => {
    steps_between(thumbnail_of(thumbnails, join.first), thumbnail_of(thumbnails, join.second), join)
  })

  var found = Map<Size, Gain>()
  for channel in 0..3 {
    for photo, level in solve(thumbnails.keys(), steps.map(each => each[channel])) {
      found.get_or_insert(photo, [1.0; 3])[channel] = F32(level.exp())
    }
  }

  found
}

fn thumbnail_of(thumbnails: Map<Size, Picture>, photo: Size) -> read Picture {
  thumbnails.get(photo) else panic("a group's joins are between its own photos")
}

// The logarithm of the first photo's gain should be `rise` above that of the second's.
data Step { first: Size, second: Size, rise: F64 }

// Returns a step for each of red, green and blue.
fn steps_between(first: Picture, second: Picture, join: Overlap) -> List<Step> {
  // Starting above 0 means that an overlap with nothing to go on asks for no change.
  var own_totals = [255.0; 3], other_totals = [255.0; 3]
  carrier = Carrier(join.consensus, first.red.column_places(), second.red)
  for y in 0..first.height() {
    place_y = first.red.place_of(0, y).y
    for x in 0..first.width() {
      place = carrier.carry(x, place_y) else continue
      other = second.sample_place(place) else continue
      own = [F32(first.red.at(x, y)), F32(first.green.at(x, y)), F32(first.blue.at(x, y))]
      for channel in 0..3 {
        if max(own[channel], other[channel]) >= pictures.burnt_out { continue }
        own_totals[channel] += F64(own[channel])
        other_totals[channel] += F64(other[channel])
      }
    }
  }

  List.filled_by(3, channel => {
    rise = (other_totals[channel] / own_totals[channel]).ln()
    Step { first: join.first, second: join.second, rise }
  })
}

// Each step in turn moves its two photos toward agreement. They move equally, so the mean stays 0.
fn solve(photos: [Size], steps: [Step]) -> Map<Size, F64> {
  var levels = Map.of(photos, photo => (photo, 0.0))
  for _ in 0..rounds {
    for step in steps {
      gap = levels.get_or_insert(step.first, 0.0) - levels.get_or_insert(step.second, 0.0)
      levels.get_or_insert(step.first, 0.0) += (step.rise - gap) / 4.0
      levels.get_or_insert(step.second, 0.0) -= (step.rise - gap) / 4.0
    }
  }

  levels
}
