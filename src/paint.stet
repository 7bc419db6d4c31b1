// Tells a change of paint from a change of light. Exposure and white balance act on a whole photo,
// so the spots that matched show how much they differ, and the walls have to differ by just that.
import ./carrying { Carrier }
import ./consensus { Consensus }
import ./geometry { Point }
import ./pictures { Color, Gain, Picture, Thumbnail, burnt_out }
import ./stamps { Stamps }

// A plain door seldom gives this many matching spots. A painting, a window or a bookcase usually
// does.
const plenty_of_spots = 30

// The light is measured at no fewer places than this, so that one odd place is outvoted.
const min_samples = 3

// Returns what the second photo's red, green and blue are multiplied by to get the first's, or none
// unless their overlap shows the same paint.
pub fn gain_if_same(
  first: Thumbnail,
  second: Thumbnail,
  agreed: Consensus,
  stamps: Stamps = Stamps {},
) -> Gain? {
  may_be_door = agreed.ties.size < plenty_of_spots
  plain = plain_places(first.picture, second.picture, agreed, stamps)
  (spots, unburnt) = spots_by_glare(first, second, agreed)

  // If nearly all of a bright window's spots are burnt out, the least burnt quarter has to do. The
  // walls can't show the light, since any two paints would then be the same.
  samples = if may_be_door { unburnt } else { max(unburnt, spots.size / 4) }
  var lighting = try Lighting.measured(spots[..samples])

  // A tone curve can explain some other paints too, so it takes more than a plain door or a floor.
  if agreed.ties.count(tie => is_above_floor(first.picture, tie.from)) >= plenty_of_spots {
    lighting = lighting.curved_to_fit(plain)
  }

  walls = Walls(plain, lighting, spots[..unburnt], may_be_door)
  if walls.differ_widely()
      or walls.show_other_paint()
      or (may_be_door and walls.are_hidden())
      or walls.are_bleached() {
    return none
  }

  [red, green, blue] = lighting.change
  [red.exp(), green.exp(), blue.exp()]
}

// An overlap's plain places. `explained` has those that differ by just the change of light, and
// `same_paint` counts the ones among them that can't be part of a door.
data Walls { plain: [Seen], lighting: Lighting, explained: List<Seen>, same_paint: Size }

fn Walls.new(plain: [Seen], lighting: Lighting, spots: [Seen], may_be_door: Bool) -> Walls {
  explained = plain.filter(each => lighting.explains(each))

  // What has the tint of many spots may be more of the door that they're on, or its frame or the
  // ceiling, which are the same in every room. Of a few spots, half can be on the door's knob.
  many = spots.size / if may_be_door { 4 } else { 2 }
  same_paint = explained.count(each => spots.count(spot => spot.has_tint_of(each)) <= many)
  Walls { plain, lighting, explained, same_paint }
}

// Near furniture that has shifted leaves a strip that differs. One place may differ for every so
// many of the same paint, or for every so many plain ones if little paint shows.
const same_per_different = 3
const plain_per_different = 20

fn Walls.differ_widely(self) -> Bool {
  different = @plain.size - @explained.size
  different > max(@same_paint / same_per_different, @plain.size / plain_per_different)
}

// This many places may show other paint by chance, which is half a percent of a photo.
const max_repainted = 5

// In one photo or the other, a strip that furniture leaves has the color of something that both
// show. If it has in neither, it's two different paints, however little of them there is.
fn Walls.show_other_paint(self) -> Bool {
  repainted = @plain.count(each => {
    not @lighting.explains(each)
      and not is_slight(@lighting.left_over(each))
      and not @explained.any(known => known.is_like(each))
  })

  repainted > max_repainted
}

// A close-up of a door hides the paint, and would join every room that has that door. So one plain
// place in every so many has to be paint.
const plain_per_painted = 5

fn Walls.are_hidden(self) -> Bool { @same_paint < @plain.size / plain_per_painted }

// A wall that's burnt to pure white passes for any pale paint. Up to half of the plain places may
// be, since they could be the sky in a window.
fn Walls.are_bleached(self) -> Bool {
  bleached = @plain.count(each => {
    is_white(each.own) != is_white(each.other)
      and not has_same_tint(@lighting.left_over(each), [0.0; 3])
  })

  bleached > @plain.size / 2
}

// The floor, which every room of a house may have, is taken to be the bottom third of a photo.
fn is_above_floor(picture: Picture, place: Point) -> Bool {
  place.y < picture.red.place_of(0, picture.height() * 2 / 3).y
}

// The logarithms of red, green and blue, so that a change of light adds the same to every color.
type LogColor = [F32; 3]

// The offset keeps noise in the shadows from counting, and is near that of the sRGB curve.
fn logarithm(value: F32) -> F32 { (value + 7.0).ln() }

fn log_color(color: Color) -> LogColor {
  [logarithm(color[0]), logarithm(color[1]), logarithm(color[2])]
}

// Two colors are plainly different if red, green and blue differ unevenly by more than this.
const tint_tolerance: F32 = 0.03

// They may differ evenly by this much, since a lens darkens the edges of a photo.
const brightness_tolerance: F32 = 0.2

fn difference(a: LogColor, b: LogColor) -> LogColor { [a[0] - b[0], a[1] - b[1], a[2] - b[2]] }

fn unevenness(change: LogColor) -> F32 {
  [red, green, blue] = change
  max(red, max(green, blue)) - min(red, min(green, blue))
}

fn has_same_tint(a: LogColor, b: LogColor) -> Bool { unevenness(difference(a, b)) < tint_tolerance }

// Whether uneven light could make one paint differ by this much from place to place.
fn is_slight(change: LogColor) -> Bool {
  unevenness(change) < 2.0 * tint_tolerance and change[1].abs() < 2.0 * brightness_tolerance
}

// One place, as the first photo shows it and as the second does.
data Seen { own: LogColor, other: LogColor }

fn Seen.has_tint_of(self, place: Seen) -> Bool {
  has_same_tint(@own, place.own) or has_same_tint(@other, place.other)
}

fn Seen.is_like(self, place: Seen) -> Bool {
  is_slight(difference(@own, place.own)) or is_slight(difference(@other, place.other))
}

// How bright one of its colors is in the two photos together, from about 0 to 1.
fn Seen.level(self, channel: Int) -> F32 { ((@own[channel] + @other[channel]) / 2.0).exp() / 255.0 }

// `change` is what to add to a color in the second photo to get the first's, at the `typical`
// levels that it was measured on. A camera's tone curve squeezes the highlights, so that they
// change less, and `curve` is the share of the change that's lost between black and white.
data Lighting { change: LogColor, typical: [F32; 3], curve: F32 = 0.0 }

fn Lighting.measured(places: [Seen]) -> Lighting? {
  if places.size < min_samples { return none }

  // Red and blue are measured against green, so that a spot's shading doesn't blur its tint.
  green = median(places.map(each => each.own[1] - each.other[1]))
  var lighting = Lighting { change: [0.0; 3], typical: [0.0; 3] }
  for channel in 0..3 {
    beyond_green =
      places.map(each => each.own[channel] - each.other[channel] - each.own[1] + each.other[1])
    lighting.change[channel] = green + median(beyond_green)
    lighting.typical[channel] = median(places.map(each => each.level(channel)))
  }

  lighting
}

fn median(values: [F32]) -> F32 { values.sorted_by(each => each)[values.size / 2] }

const curves: [F32; 9] = [0.0, 0.25, -0.25, 0.5, -0.5, 0.75, 1.0, 1.25, 1.5]

// One curve has to do for all of the places, and for red, green and blue alike.
fn Lighting.curved_to_fit(self, places: [Seen]) -> Lighting {
  curves
      .map(curve => Lighting { ..self, curve })
      .max_by(curved => places.count(each => curved.explains(each)))
    else panic("there are curves")
}

// Returns how much brighter a place is in the first photo than the light accounts for.
fn Lighting.left_over(self, place: Seen) -> LogColor {
  var rest = [F32(0); 3]
  for channel in 0..3 {
    kept = 1.0 - @curve * (place.level(channel) - @typical[channel])
    rest[channel] = place.own[channel] - place.other[channel] - kept * @change[channel]
  }

  rest
}

// Rounding, and a JPEG's coarse colors, can put a plain area this far off.
const noise: F32 = 2.0 / 255.0

fn Lighting.explains(self, place: Seen) -> Bool {
  var most = -F32.infinity(), least = F32.infinity()
  for channel, rest in @left_over(place) {
    // The tolerance covers noise in a bright channel, but a deep paint has a faint one.
    doubt = max(noise / place.level(channel) - tint_tolerance / 2.0, 0.0)
    if not may_be_brighter(place.other[channel], rest) { most = max(most, rest - doubt) }
    if not may_be_brighter(place.own[channel], -rest) { least = min(least, rest + doubt) }
  }

  most - least < tint_tolerance and max(most, -least) < brightness_tolerance
}

const burnt = logarithm(burnt_out)

fn is_white(color: LogColor) -> Bool { color.all(channel => channel >= burnt) }

// A channel that's burnt out may have been any amount brighter, but only if the other photo says
// that it should be about that bright. `shortfall` is how much brighter that photo says it is.
fn may_be_brighter(channel: F32, shortfall: F32) -> Bool { channel >= burnt and shortfall > -0.05 }

// Returns the spots' colors from the least burnt out to the most, and how many of them are no more
// than a twentieth burnt out in either photo.
fn spots_by_glare(first: Thumbnail, second: Thumbnail, agreed: Consensus) -> (List<Seen>, Size) {
  var spots = agreed.ties.filter_map(tie => {
    own = log_color(try first.picture.sample_place(tie.from))
    other = log_color(try second.picture.sample_place(tie.to))
    glare = max(try first.glare.sample_place(tie.from), try second.glare.sample_place(tie.to))
    (Seen { own, other }, glare)
  })

  spots.sort_by(((_, glare)) => glare)
  (spots.map(((seen, _)) => seen), spots.count(((_, glare)) => glare <= 255.0 / 20.0))
}

// An overlap is sampled at this many places along the first photo's long side.
const grid = 40

// Returns the places where neither photo has any detail, which are mostly wall.
fn plain_places(first: Picture, second: Picture, agreed: Consensus, stamps: Stamps) -> List<Seen> {
  steps = List.filled_by(grid, at => Point.of_pixel(F64(at), 0.0, grid, grid).x)
  carrier = Carrier(agreed, steps, second.red)
  var plain = List<Seen>()
  for y in steps {
    for column, x in steps {
      if not first.red.has(Point { x, y }) { continue }
      place = carrier.carry(column, y) else continue
      own = plain_color(first, Point { x, y }) else continue
      other = plain_color(second, place) else continue
      if stamps.hide_either(Point { x, y }, place) { continue }
      plain.push(Seen { own: log_color(own), other: log_color(other) })
    }
  }

  plain
}

// A place is plain if it has the same color this far away on every side, in long sides.
const plain_reach = 0.008

fn plain_color(picture: Picture, place: Point) -> Color? {
  middle = try picture.sample_place(place)
  var mean = [F32(0); 3]
  for (dx, dy) in [
    (plain_reach, 0.0),
    (-plain_reach, 0.0),
    (0.0, plain_reach),
    (0.0, -plain_reach),
  ] {
    beside = try picture.sample_place(Point { x: place.x + dx, y: place.y + dy })
    for channel in 0..3 {
      if (beside[channel] - middle[channel]).abs() > 2.0 + 0.02 * middle[channel] { return none }
      mean[channel] += beside[channel] / 4.0
    }
  }

  mean
}
