// Works out where each photo of a group goes in its wide view, and how large that view is.
import ./consensus { Consensus }
import ./formats/jpeg_writer
import ./geometry { Bounds, Point, Similarity, Tie, best_fit, turn_between }
import ./joins { Join, Trusted }
import ./lens { Lens }
import ./pictures { Gain, Side }
import ./surfaces { Surface }

// A photo's number, its size in pixels, how its colors are to be corrected, and how much it counts
// where it's blended with others.
pub data Shot { photo: Size, width: Side, height: Side, gain: Gain = [1.0; 3], weight: F32 = 1.0 }

fn Shot.pixels(self) -> Int { @width * @height }

// A copy with half the pixels has a 4,000th of the weight, so it only shows where its original
// doesn't.
const weight_power = 12.0

// Any number of weights up to this can be added up in an F32.
const max_weight = 1e30

// Returns the weight of each of a group's photos, given how many pixels each has.
pub fn weights(group: [Int]) -> List<F32> {
  (some(fewest), some(most)) = (group.min(), group.max()) else panic("a group has photos")
  power = min(weight_power, max_weight.ln() / (F64(most) / F64(fewest)).ln())
  group.map(pixels => F32((F64(pixels) / F64(fewest)).pow(power)))
}

// `onto_view` carries a place on the unrolled surface to a pixel of the view.
pub data Placement { shot: Shot, surface: Surface = surfaces.flat, onto_view: Similarity }

// The placements go from left to right.
pub data Layout {
  width: Side,
  height: Side,
  placements: List<Placement>,

  // The photos that are mostly outside the view.
  cropped_out: List<Size> = [],

  // If the joins go all the way round, the photos come again after this many columns.
  turn: Side? = none,

  // The view is shrunk to this after it's painted.
  max_side: Side = jpeg_writer.max_side,
}

pub fn Layout.saved_size(self) -> (Side, Side) { pictures.size_within(@width, @height, @max_side) }

pub fn Layout.is_full_circle(self) -> Bool { @turn == @width }

// Returns a placement, and any that's a turn away from it and reaches the view.
pub fn Layout.appearances(self, placement: Placement) -> List<Placement> {
  turn = @turn else return [placement]
  others = [-turn, turn].map(by => {
    var moved = placement
    moved.onto_view.shift.x += F64(by)
    moved
  })

  [placement] + others.filter(each => each.reach().right > 0 and each.reach().left < @width)
}

pub fn Layout.to_paint(self) -> List<Placement> { @placements.flat_map(each => @appearances(each)) }

pub spec fn Layout.times_placed(self, photo: Int) -> Int {
  @placements.count(each => each.shot.photo == photo)
}

pub fn arrange(shots: [Shot], trusted: Trusted) -> Layout {
  require shots.size > 0
  claim every photo: Int {
    result.times_placed(photo) == shots.count(shot => shot.photo == photo)
  }

  shared_lens = lens.best_for(trusted.best_first.map(join => join.consensus.ties))
  arrange_under(shared_lens, shots, trusted, List.filled(shots.size, 0.0))
}

// `rolls` has how far clockwise each shot seems to have been rolled.
pub fn arrange_under(shared_lens: Lens, shots: [Shot], trusted: Trusted, rolls: [F64]) -> Layout {
  require shots.size > 0
  claim every photo: Int {
    result.times_placed(photo) == shots.count(shot => shot.photo == photo)
  }

  joins = trusted.best_first.map(join => bent(join, shared_lens))
  var poses = chained(joins)
  settle(edit poses, joins)

  var placements = List.filled_by(shots.size, at => {
    Placement { shot: shots[at], surface: :bent(shared_lens), onto_view: pose_of(poses, at) }
  })

  move_all(edit placements, leveling(placements, rolls))
  framed(placements)
}

// Lays out a photo by itself, with each of its pixels on one of the view's.
pub fn alone(shot: Shot) -> Layout {
  Shot { width, height, .. } = shot
  middle = Point { x: F64(width - 1) / 2.0, y: F64(height - 1) / 2.0 }
  onto_view = Similarity { cos: F64(max(width, height)), shift: middle }
  Layout { width, height, placements: [Placement { shot, onto_view }] }
}

// Scales the photos to their own resolution, and makes a view that just holds them.
pub fn framed(take placements: List<Placement>) -> Layout {
  claim every photo: Int {
    result.times_placed(photo) == (old placements).count(each => each.shot.photo == photo)
  }

  move_all(edit placements, Similarity { cos: fitting_scale(placements) })

  // A small copy's sides are rounded, so it may stick out. That mustn't move the originals off the
  // view's pixels, which would blur them.
  (inner, outer) = (bounds(largest_of(placements)), bounds(placements))
  (low, high) = (whole_steps(inner.low, outer.low), whole_steps(inner.high, outer.high))
  move_all(edit placements, Similarity { shift: Point { x: -0.5 - low.x, y: -0.5 - low.y } })
  Layout {
    width: (high.x - low.x).round().to_int_clamped(1),
    height: (high.y - low.y).round().to_int_clamped(1),
    placements: placements.sorted_by(each => each.onto_view.shift.x),
  }
}

// Returns the nearest point to `toward` that's a whole number of pixels from `from` each way.
fn whole_steps(from: Point, toward: Point) -> Point {
  Point { x: from.x + (toward.x - from.x).round(), y: from.y + (toward.y - from.y).round() }
}

fn largest_of(placements: [Placement]) -> List<Placement> {
  most = placements.map(each => each.shot.pixels()).max()
  placements.filter(each => each.shot.pixels() == most)
}

// Returns the join that two photos have once the whole group's lens has bent them.
fn bent(join: Join, shared_lens: Lens) -> Join {
  ties = shared_lens.bent_ties(join.ties())
  Join { ..join, consensus: Consensus { motion: joins.motion_of(ties), ties } }
}

// Where each photo is in a plane that they all share, in the order that they were reached.
type Poses = Map<Size, Similarity>

fn pose_of(poses: Poses, photo: Size) -> Similarity {
  poses.get(photo) else panic("a group's joins reach all of its photos")
}

// Adds one photo at a time, by the first join that leads to a new one.
fn chained(joins: [Join]) -> Poses {
  var poses: Poses = Map.of_pairs([(0, Similarity {})])
  while joins.first_where(each => poses.has(each.first) != poses.has(each.second)) is some(join) {
    if poses.has(join.second) {
      poses[join.first] = join.consensus.motion.then(pose_of(poses, join.second))
    } else {
      poses[join.second] = join.consensus.motion.inverse().then(pose_of(poses, join.first))
    }
  }

  poses
}

// A join that misses by more than this, in long sides, contradicts earlier ones and is left out.
// So is the one that closes a full circle, which is how the circle gets unrolled.
const max_miss = 0.1
const settling_rounds = 100

// Small errors add up along a chain. Fitting each photo to all its neighbors in turn shares them
// out.
fn settle(edit poses: Poses, joins: [Join]) {
  agreeing = joins.filter(join => {
    across = pose_of(poses, join.first).then(pose_of(poses, join.second).inverse())
    join.ties().all(tie => across.apply(tie.from).squared_distance(tie.to) < max_miss * max_miss)
  })

  photos = poses.keys()
  for _ in 0..settling_rounds {
    for photo in photos {
      var pulls = List<Tie>()
      for join in agreeing {
        if join.first != photo and join.second != photo { continue }
        neighbor = pose_of(poses, if join.first == photo { join.second } else { join.first })
        for tie in join.ties() {
          own = if join.first == photo { tie } else { tie.reversed() }
          pulls.push(Tie { from: own.from, to: neighbor.apply(own.to) })
        }
      }

      if best_fit(pulls) is some(pose) { poses[photo] = pose }
    }
  }
}

pub fn move_all(edit placements: [Placement], motion: Similarity) {
  claim every photo: Int {
    placements.count(each => each.shot.photo == photo)
      == (old placements).count(each => each.shot.photo == photo)
  }

  for edit each in placements { each.onto_view = each.onto_view.then(motion) }
}

// Most photos were meant to be level, so this undoes their mean turn. One that's far from the rest,
// as when the camera was on its side, doesn't count.
fn leveling(placements: [Placement], rolls: [F64]) -> Similarity {
  as_held = placements.map(each => each.onto_view.turn())
  unrolled = List.filled_by(as_held.size, i => as_held[i] - rolls[i])

  // The rolls are believed if they explain why the photos' turns differ.
  turns = if spread(unrolled) < spread(as_held) / 2.0 { unrolled } else { as_held }
  typical = turns.min_by(turn => turns.sum(other => turn_between(turn, other).abs())) else 0.0
  near = turns.map(turn => turn_between(typical, turn)).filter(apart => apart.abs() < 0.7)
  Similarity(Point { x: 0.0, y: 0.0 }, -(typical + near.sum() / F64(near.size)), 1.0)
}

fn spread(turns: [F64]) -> F64 {
  turns.sum(turn => turns.sum(other => turn_between(turn, other).abs()))
}

// How many of the view's pixels one of this photo's spans.
pub fn Placement.magnification(self) -> F64 {
  @onto_view.scale() / F64(max(@shot.width, @shot.height))
}

// Sampling a photo that's much finer than the view would make patterns shimmer, so it's shrunk
// first.
fn Placement.needs_shrinking(self) -> Bool { @magnification() < 0.7 }

// Returns the size that a photo of this size is painted from. The brush samples between pixels, so
// it takes two each way.
pub fn Placement.painted_size(self, width: Side, height: Side) -> (Side, Side) {
  if not @needs_shrinking() { return (max(width, 2), max(height, 2)) }
  shrunk = pictures.size_within(width, height, @onto_view.scale().to_int_clamped(1))
  (max(shrunk.0, 2), max(shrunk.1, 2))
}

// Of the largest photos, the middle one by magnification keeps its own resolution. The view is
// smaller if a JPEG couldn't hold it, or if close-ups would blow it up to over four times the
// photos' pixels.
fn fitting_scale(placements: [Placement]) -> F64 {
  largest = largest_of(placements)
  middle = largest.map(each => each.magnification()).sorted_by(each => each)[largest.size / 2]
  Bounds { low, high } = bounds(placements)
  (width, height) = (high.x - low.x, high.y - low.y)
  pixels = placements.sum(each => F64(each.shot.pixels()))
  by_side = F64(jpeg_writer.max_side) / max(width, height)
  min(1.0 / middle, min(by_side, (4.0 * pixels / (width * height)).sqrt()))
}

// Returns a box in the view that holds all the photos.
pub fn bounds(placed: [Placement]) -> Bounds {
  var box = Bounds {}
  for Placement { shot, surface, onto_view } in placed {
    for point in surface.outline(Point.corner_of(shot.width, shot.height)) {
      box.add(onto_view.apply(point))
    }
  }

  box
}

// A photo is only painted in the view's columns from `left` up to `right`, and its rows from `top`
// up to `bottom`.
pub data Reach { left: Size, right: Size, top: Size, bottom: Size }

pub fn Placement.reach(self) -> Reach {
  Bounds { low, high } = bounds([self])
  Reach {
    left: low.x.to_int_clamped(0, 1 << 30),
    right: (high.x + 1.0).to_int_clamped(0, 1 << 30),
    top: low.y.ceil().to_int_clamped(0, 1 << 30),
    bottom: (high.y.floor() + 1.0).to_int_clamped(0, 1 << 30),
  }
}
