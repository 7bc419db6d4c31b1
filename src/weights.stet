// Decides how much each photo counts where it's blended with others.

// A copy with half the pixels has a 4,000th of the weight, so it only shows where its original
// doesn't.
const weight_power = 12.0

// Any number of weights up to this can be added up in an F32.
const max_weight = 1e30

// Returns the weight of each of a group's photos, given how many pixels each has.
pub fn for_sizes(group: [Int]) -> List<F32> {
  (some(fewest), some(most)) = (group.min(), group.max()) else panic("a group has photos")
  power = min(weight_power, max_weight.ln() / (F64(most) / F64(fewest)).ln())
  group.map(pixels => F32((F64(pixels) / F64(fewest)).pow(power)))
}
