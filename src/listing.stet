// Lays out a view that's ready for a listing: upright, and cropped to what its photos cover.
import vectors { vec3 }
import ./cameras { Camera, Link, rotation_by }
import ./coverage
import ./cropping
import ./edges { Edge }
import ./geometry { Point, Similarity }
import ./layout { Layout, Placement, Shot }
import ./lens { Lens }
import ./overlaps { Overlap }
import ./pictures { Area }
import ./plumb
import ./rig { Rig }

// `found` has to connect all of the shots, and nothing else. `seen` has each shot's edges.
pub fn arrange(shots: [Shot], found: [Overlap], seen: [List<Edge>]) -> Layout {
  require shots.size > 0
  claim every photo: Int {
    result.times_placed(photo) == shots.count(shot => shot.photo == photo)
  }

  links = found.map(each => Link {
    first: position_of(shots, each.first),
    second: position_of(shots, each.second),
    ties: each.consensus.ties,
  })

  // Shots of a ceiling may have nothing on the cylinder, and then they stay flat too.
  if rig.fit(shots.size, links) is some(turned) {
    upright = Rig { ..turned, cameras: plumb.upright(turned.cameras, seen) }
    if on_cylinder(shots, upright) is some(plan) { return plan }
  }

  cropped(layout.arrange_under(Lens {}, shots, found)) else panic("a flat photo covers some pixel")
}

fn position_of(shots: [Shot], photo: Size) -> Size {
  shots.find_where(shot => shot.photo == photo)
    else panic("a group's joins are between its own photos")
}

fn on_cylinder(shots: [Shot], turned: Rig) -> Layout? {
  claim if result is some(plan) {
    every photo: Int {
      plan.times_placed(photo) == shots.count(shot => shot.photo == photo)
    }
  }

  cropped(layout.framed(placed(shots, turned.cameras, turned.headings())))
}

// Puts each shot at its heading, on a cylinder whose radius is 1.
fn placed(shots: [Shot], held: [Camera], headings: [F64]) -> List<Placement> {
  claim every photo: Int {
    result.count(each => each.shot.photo == photo) == shots.count(shot => shot.photo == photo)
  }

  var placements = List<Placement>()
  for i, shot in shots {
    camera = held[i].turned(rotation_by(vec3(0.0, -held[i].heading(), 0.0)))
    onto_view = Similarity { cos: 1.0 / camera.focal, shift: Point { x: headings[i], y: 0.0 } }
    placements.push(Placement { shot, camera, onto_view })
  }

  placements
}

fn cropped(whole: Layout) -> Layout? {
  claim if result is some(plan) {
    every photo: Int { plan.times_placed(photo) == whole.times_placed(photo) }
  }

  cut(whole, try cropping.largest(coverage.columns(whole), whole.width))
}

fn cut(whole: Layout, area: Area) -> Layout {
  claim every photo: Int { result.times_placed(photo) == whole.times_placed(photo) }

  var plan = Layout { ..whole, width: area.width, height: area.height }
  layout.move_all(edit plan.placements, Similarity {
    shift: Point { x: -F64(area.left), y: -F64(area.top) },
  })

  plan.cropped_out = plan.placements
    .filter(each => coverage.share_shown(each, plan) < 0.5)
    .map(each => each.shot.photo)
  plan
}
