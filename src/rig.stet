// Works out whether a group was shot by turning on the spot, and if so where each photo points.
import math { pi }
import vectors { Vec3 }
import extra/space { Mat3, Quat }
import ./adjusting { adjusted }
import ./cameras { Camera, Ray, misses_of, rotation_by, typical_length }
import ./edges { Edge }
import ./geometry { Point, turn_between }
import ./joins { Join, Trusted }
import ./plumb

// `joins` has those that the cameras agree with. It begins with one that leads to each photo after
// the first, from one that has been reached already.
pub data Rig { cameras: List<Camera>, joins: List<Join> }

// Returns none if the camera seems to have moved along a wall. `seen` has each photo's edges.
pub fn fit(count: Size, trusted: Trusted, seen: [List<Edge>] = []) -> Rig? {
  var spare = copy trusted.best_first
  var rig = chained(count, edit spare)
  rig.add_agreeing(edit spare)
  if not rig.is_turned() { return none }

  rig.cameras = plumb.upright(rig.cameras, seen)
  rig.closed(spare, seen) else rig
}

// Returns how far each camera is turned to the right. It follows the joins, so it may pass a full
// turn.
pub fn Rig.headings(self) -> List<F64> {
  var headings = @cameras.map(camera => camera.heading())
  for join in @joins[..@cameras.size - 1] {
    headings[join.second] =
      headings[join.first] + turn_between(headings[join.first], headings[join.second])
  }

  headings
}

pub fn Rig.goes_round(self) -> Bool { @closing(@joins) is not none }

// Returns the first join whose photos are most of a turn apart, by way of the others.
fn Rig.closing(self, joins: [Join]) -> Size? {
  headings = @headings()
  joins.find_where(join => (headings[join.first] - headings[join.second]).abs() > pi)
}

// Closing a circle may make the ties miss by this many times as much. If it takes more, the join is
// between things that only look alike, such as two doors.
const most_strain = 2.5

// A camera that's held out in front seems to turn farther than it does, so the join that closes a
// circle can miss widely. Returns the rig with that pulled shut, or none if there's no such join.
fn Rig.closed(self, take spare: List<Join>, seen: [List<Edge>]) -> Rig? {
  if @goes_round() { return none }

  while @closing(spare) is some(at) {
    var rig = copy self
    rig.add([spare.remove(at)])
    if rig.usual_miss() < most_strain * @usual_miss() {
      rig.add_agreeing(edit spare)
      return Rig { ..rig, cameras: plumb.upright(rig.cameras, seen) }
    }
  }

  none
}

// Adds one photo at a time, by the first spare join that leads to a new one.
fn chained(count: Size, edit spare: List<Join>) -> Rig {
  var rig = Rig { cameras: List.filled(count, Camera {}), joins: [] }, reached = Set<Size>.of([0])
  while spare.find_where(each => reached.has(each.first) != reached.has(each.second)) is some(at) {
    var join = spare.remove(at)
    if reached.has(join.second) { join = join.reversed() }
    rig.cameras[join.second] = guess_second(join, rig.cameras[join.first])
    reached.add(join.second)
    rig.joins.push(join)
  }

  Rig { ..rig, cameras: adjusted(rig.cameras, rig.joins) }
}

// Lines up the middles of the ties, and then turns about that.
fn guess_second(join: Join, first: Camera) -> Camera {
  motion = joins.motion_of(join.ties())
  second = Camera { ..first, focal: first.focal * motion.scale() }
  var from: Ray = Vec3.zero(), to: Ray = Vec3.zero()
  for tie in join.ties() {
    (from, to) = (from + first.ray(tie.from), to + second.ray(tie.to))
  }

  swing = Quat.rotation_between(to, from) else panic("a photo's rays all point ahead")
  second
    .turned(Mat3.from_quat(swing))
    .turned(rotation_by(from.scale(-motion.turn() / from.length())))
}

fn Rig.add(edit self, more: [Join]) {
  @joins.extend(more)
  @cameras = adjusted(@cameras.take(), @joins)
}

// A join that misses by this many times what's usual contradicts earlier ones, and is left out.
const contradiction = 30.0

fn Rig.add_agreeing(edit self, edit spare: List<Join>) {
  loop {
    limit = contradiction * @usual_miss()
    agreeing = spare.filter(join => @typical_miss(join) < limit)
    if agreeing.is_empty() { return }
    spare.retain(join => @typical_miss(join) >= limit)
    @add(agreeing)
  }
}

fn Rig.typical_miss(self, join: Join) -> F64 {
  typical_length(misses_of(join.ties(), @cameras[join.first], @cameras[join.second]))
}

// In long sides. Two copies of a photo match exactly, which says nothing about the camera.
const least_miss = 5e-5

fn Rig.usual_miss(self) -> F64 {
  least_miss + @joins.sum(join => @typical_miss(join)) / F64(@joins.size)
}

// In long sides, which is 180 mm on a full-frame camera.
const very_long_lens = 5.0

// Turning a very long lens is the same as moving along a wall, and any other has to fit clearly
// better.
fn Rig.is_turned(self) -> Bool {
  @cameras.any(camera => camera.focal < very_long_lens)
    and @usual_miss() < 0.7 * @joins.sum(flat_miss) / F64(@joins.size)
}

fn flat_miss(join: Join) -> F64 {
  motion = joins.motion_of(join.ties())
  typical_length(join.ties().map(tie => {
    landed = motion.apply(tie.from)
    Point { x: landed.x - tie.to.x, y: landed.y - tie.to.y }
  }))
}
