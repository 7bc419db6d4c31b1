// Works out whether a group was shot by turning on the spot, and if so where each photo points.
import math { pi }
import vectors { Vec3 }
import extra/space { Mat3, Quat }
import ./adjusting { adjusted }
import ./cameras { Camera, Link, Ray, rotation_by, typical_length }
import ./edges { Edge }
import ./geometry { Point, Similarity, best_fit, turn_between }
import ./plumb

// `links` has those that the cameras agree with. It begins with one that leads to each photo after
// the first, from one that has been reached already.
pub data Rig { cameras: List<Camera>, links: List<Link> }

// Returns none if the camera seems to have moved along a wall. `links` has to connect the photos,
// with the most trusted first, and `seen` has each photo's edges.
pub fn fit(count: Size, links: [Link], seen: [List<Edge>] = []) -> Rig? {
  var spare = copy links
  var rig = chained(count, edit spare)
  rig.add_agreeing(edit spare)
  if not rig.is_turned() { return none }

  rig.cameras = plumb.upright(rig.cameras, seen)
  rig.closed(spare, seen) else rig
}

// Returns how far each camera is turned to the right. It follows the links, so it may pass a full
// turn.
pub fn Rig.headings(self) -> List<F64> {
  var found = @cameras.map(camera => camera.heading())
  for link in @links[..@cameras.size - 1] {
    found[link.second] = found[link.first] + turn_between(found[link.first], found[link.second])
  }

  found
}

pub fn Rig.goes_round(self) -> Bool { @closing(@links) is not none }

// Returns the first link whose photos are most of a turn apart, by way of the others.
fn Rig.closing(self, links: [Link]) -> Size? {
  headings = @headings()
  links.find_where(link => (headings[link.first] - headings[link.second]).abs() > pi)
}

// Closing a circle may make the ties miss by this many times as much. If it takes more, the link is
// between things that only look alike, such as two doors.
const most_strain = 2.5

// A camera that's held out in front seems to turn farther than it does, so the link that closes a
// circle can miss widely. Returns the rig with that pulled shut, or none if there's no such link.
fn Rig.closed(self, take spare: List<Link>, seen: [List<Edge>]) -> Rig? {
  if @goes_round() { return none }

  while @closing(spare) is some(at) {
    var rig = copy self
    rig.add([spare.remove(at)])
    if rig.usual_miss() < most_strain * @usual_miss() {
      rig.add_agreeing(edit spare)
      return Rig { ..rig, cameras: plumb.upright(rig.cameras, seen) }
    }
  }

  none
}

// Adds one photo at a time, by the first spare link that leads to a new one.
fn chained(count: Size, edit spare: List<Link>) -> Rig {
  var rig = Rig { cameras: List.filled(count, Camera {}), links: [] }, reached = Set<Size>.of([0])
  while spare.find_where(each => reached.has(each.first) != reached.has(each.second)) is some(at) {
    var link = spare.remove(at)
    if reached.has(link.second) { link = link.reversed() }
    rig.cameras[link.second] = guess_second(link, rig.cameras[link.first])
    reached.add(link.second)
    rig.links.push(link)
  }

  Rig { ..rig, cameras: adjusted(rig.cameras, rig.links) }
}

// Lines up the middles of the ties, and then turns about that.
fn guess_second(link: Link, first: Camera) -> Camera {
  motion = flat_motion(link)
  second = Camera { ..first, focal: first.focal * motion.scale() }
  var from: Ray = Vec3.zero(), to: Ray = Vec3.zero()
  for tie in link.ties {
    (from, to) = (from + first.ray(tie.from), to + second.ray(tie.to))
  }

  swing = Quat.rotation_between(to, from) else panic("a photo's rays all point ahead")
  second
    .turned(Mat3.from_quat(swing))
    .turned(rotation_by(from.scale(-motion.turn() / from.length())))
}

fn flat_motion(link: Link) -> Similarity {
  best_fit(link.ties) else panic("a join's spots are apart, and agree on a motion")
}

fn Rig.add(edit self, more: [Link]) {
  @links.extend(more)
  @cameras = adjusted(@cameras.take(), @links)
}

// A link that misses by this many times what's usual contradicts earlier ones, and is left out.
const contradiction = 30.0

fn Rig.add_agreeing(edit self, edit spare: List<Link>) {
  loop {
    limit = contradiction * @usual_miss()
    agreeing = spare.filter(link => @typical_miss(link) < limit)
    if agreeing.is_empty() { return }
    spare.retain(link => @typical_miss(link) >= limit)
    @add(agreeing)
  }
}

fn Rig.typical_miss(self, link: Link) -> F64 {
  typical_length(link.misses(@cameras[link.first], @cameras[link.second]))
}

// In long sides. Two copies of a photo match exactly, which says nothing about the camera.
const least_miss = 5e-5

fn Rig.usual_miss(self) -> F64 {
  least_miss + @links.sum(link => @typical_miss(link)) / F64(@links.size)
}

// In long sides, which is 180 mm on a full-frame camera.
const very_long_lens = 5.0

// Turning a very long lens is the same as moving along a wall, and any other has to fit clearly
// better.
fn Rig.is_turned(self) -> Bool {
  @cameras.any(camera => camera.focal < very_long_lens)
    and @usual_miss() < 0.7 * @links.sum(flat_miss) / F64(@links.size)
}

fn flat_miss(link: Link) -> F64 {
  motion = flat_motion(link)
  typical_length(link.ties.map(tie => {
    landed = motion.apply(tie.from)
    Point { x: landed.x - tie.to.x, y: landed.y - tie.to.y }
  }))
}
