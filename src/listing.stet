// Lays out a view that's ready for a listing: upright, and cropped to what its photos cover.
import math { tau }
import vectors { vec3 }
import ./cameras { Camera, rotation_by }
import ./coverage
import ./cropping
import ./edges { Edge }
import ./flat_layout
import ./formats/jpeg_writer
import ./framing
import ./geometry { Point, Similarity }
import ./joins { Trusted }
import ./layout { Layout, Placement, Shot }
import ./pictures { Area }
import ./rig { Rig }

// `seen` has each shot's edges.
pub fn arrange(shots: [Shot], trusted: Trusted, seen: [List<Edge>]) -> Layout {
  require shots.size > 0
  claim every photo: Int {
    result.times_placed(photo) == shots.count(shot => shot.photo == photo)
  }

  // Shots of a ceiling may have nothing on the cylinder, and then they stay flat too.
  if rig.fit(shots.size, trusted, seen) is some(turned)
      and on_cylinder(shots, turned) is some(plan) {
    return plan
  }

  flat = flat_layout.arrange_unbent(shots, trusted, seen)
  cropped(flat, flat.width) else panic("a flat photo covers some pixel")
}

fn on_cylinder(shots: [Shot], turned: Rig) -> Layout? {
  claim if result is some(plan) {
    every photo: Int {
      plan.times_placed(photo) == shots.count(shot => shot.photo == photo)
    }
  }

  if turned.goes_round() { return cropped_turn(one_turn(shots, turned.cameras)) }

  // Ends that aren't joined may still overlap, and then over one turn would show something twice.
  whole = framing.framed(placed(shots, turned.cameras, turned.headings()))
  cropped(whole, turn_width(whole).to_int_clamped(1, whole.width))
}

// Puts each shot at its heading, on a cylinder whose radius is 1.
fn placed(shots: [Shot], held: [Camera], headings: [F64]) -> List<Placement> {
  claim every photo: Int {
    result.count(each => each.shot.photo == photo) == shots.count(shot => shot.photo == photo)
  }

  var placements = List<Placement>()
  for i, shot in shots {
    camera = held[i].turned(rotation_by(vec3(0.0, -held[i].heading(), 0.0)))
    onto_view = Similarity { cos: 1.0 / camera.focal, shift: Point { x: headings[i], y: 0.0 } }
    placements.push(Placement { shot, surface: :upright(camera), onto_view })
  }

  placements
}

fn cropped(whole: Layout, widest: Size) -> Layout? {
  claim if result is some(plan) {
    every photo: Int { plan.times_placed(photo) == whole.times_placed(photo) }
  }

  cut(whole, try cropping.largest(coverage.columns(whole), widest))
}

// Lays out exactly one turn, which starts halfway between the first shot and the one before it.
fn one_turn(shots: [Shot], held: [Camera]) -> Layout {
  claim every photo: Int {
    result.times_placed(photo) == shots.count(shot => shot.photo == photo)
  }

  headings = held.map(camera => {
    past_first = camera.heading() - held[0].heading()
    if past_first < 0.0 { past_first + tau } else { past_first }
  })

  last = headings.max_by(each => each) else panic("a group has photos")
  var plan = framing.framed(placed(shots, held, headings))

  // A turn has to be a whole number of pixels.
  own_width = turn_width(plan)
  plan.width = own_width.round().to_int_clamped(1, jpeg_writer.max_side)
  scale = F64(plan.width) / own_width
  lead = (1.0 - last / tau) / 2.0 * F64(plan.width)
  shift = Point { x: lead - 0.5 - scale * plan.placements[0].onto_view.shift.x, y: 0.0 }
  layout.move_all(edit plan.placements, Similarity { cos: scale, shift })
  Layout { ..plan, turn: plan.width }
}

// How many pixels it is around the cylinder.
fn turn_width(plan: Layout) -> F64 {
  first = plan.placements[0]
  around = first.surface.circumference() else panic("the view is on a cylinder")
  around * first.onto_view.scale()
}

fn cropped_turn(take whole: Layout) -> Layout? {
  claim if result is some(plan) {
    every photo: Int { plan.times_placed(photo) == (old whole).times_placed(photo) }
  }

  columns = coverage.columns(whole)
  if cropping.band(columns, 0, whole.width) is some(area) { return cut(whole, area) }

  // The largest rectangle may cross the cut, so each photo goes to the turn that's nearest to it.
  area = try cropping.largest(columns + columns, whole.width)
  (middle, turn) = (F64(area.left) + F64(area.width) / 2.0, F64(whole.width))
  for edit each in whole.placements {
    each.onto_view.shift.x += turn * ((middle - each.onto_view.shift.x) / turn).round()
  }

  whole.placements.sort_by(each => each.onto_view.shift.x)
  cut(whole, area)
}

fn cut(whole: Layout, area: Area) -> Layout {
  claim every photo: Int { result.times_placed(photo) == whole.times_placed(photo) }

  var plan = Layout { ..whole, width: area.width, height: area.height }
  layout.move_all(edit plan.placements, Similarity {
    shift: Point { x: -F64(area.left), y: -F64(area.top) },
  })

  plan.cropped_out = plan.placements
    .filter(each => coverage.share_shown(each, plan) < 0.5)
    .map(each => each.shot.photo)
  plan
}
