// Evens out exposure and white balance, so that one wall has one color across a view.
import ./overlaps { Overlap }
import ./pictures { Picture, Plane }

// What a photo's red, green and blue are multiplied by.
pub type Gain = [F32; 3]

const rounds = 200

// Returns a gain for each photo, by its number. A group as a whole gets no brighter or darker.
pub fn gains(thumbnails: Map<Size, Picture>, joins: [Overlap]) -> Map<Size, Gain> {
  var found = Map<Size, Gain>()
  for channel in 0..3 {
    steps = joins.map(join => {
      first = channel_of(thumbnails, join.first, channel)
      step_between(first, channel_of(thumbnails, join.second, channel), join)
    })

    for photo, level in solve(thumbnails.keys(), steps) {
      found.get_or_insert(photo, [1.0; 3])[channel] = F32(level.exp())
    }
  }

  found
}

fn channel_of(thumbnails: Map<Size, Picture>, photo: Size, channel: Int) -> Plane {
  picture = thumbnails.get(photo) else panic("a group's joins are between its own photos")
  match channel {
    0 => picture.red
    1 => picture.green
    else => picture.blue
  }
}

// The logarithm of the first photo's gain should be `rise` above that of the second's.
data Step { first: Size, second: Size, rise: F64 }

fn step_between(first: Plane, second: Plane, join: Overlap) -> Step {
  // Starting above 0 means that an overlap with nothing to go on asks for no change.
  var own_total = 255.0, other_total = 255.0
  for at, seen in overlaps.seen_in(first, second, join.consensus) {
    own = F32(first.pixels[at])
    if seen is some(other) and max(own, other) < pictures.burnt_out {
      own_total += F64(own)
      other_total += F64(other)
    }
  }

  Step { first: join.first, second: join.second, rise: (other_total / own_total).ln() }
}

// Each step in turn moves its two photos toward agreement. They move equally, so the mean stays 0.
fn solve(photos: [Size], steps: [Step]) -> Map<Size, F64> {
  var levels = Map.of(photos, photo => (photo, 0.0))
  for _ in 0..rounds {
    for step in steps {
      gap = levels.get_or_insert(step.first, 0.0) - levels.get_or_insert(step.second, 0.0)
      levels.get_or_insert(step.first, 0.0) += (step.rise - gap) / 4.0
      levels.get_or_insert(step.second, 0.0) -= (step.rise - gap) / 4.0
    }
  }

  levels
}
