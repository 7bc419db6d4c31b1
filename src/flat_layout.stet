// Lays out a group by giving each photo a shift, a turn and a scale, once a lens has bent them all.
import ./consensus { Consensus }
import ./edges { Edge }
import ./framing
import ./geometry { Point, Similarity, Tie, best_fit }
import ./joins { Join, Trusted }
import ./layout { Layout, Placement, Shot }
import ./lens { Lens }
import ./plumb

// Bends the photos by the lens that suits them best.
pub fn arrange(shots: [Shot], trusted: Trusted) -> Layout {
  require shots.size > 0
  claim every photo: Int {
    result.times_placed(photo) == shots.count(shot => shot.photo == photo)
  }

  shared_lens = lens.best_for(trusted.best_first.map(join => join.consensus.ties))
  placements = placed(shots, trusted, shared_lens)
  level = plumb.mean_turn(turns_of(placements))
  leveled(placements, level)
}

// Leaves the photos flat, as a listing needs them. `seen` has each shot's edges.
pub fn arrange_unbent(shots: [Shot], trusted: Trusted, seen: [List<Edge>]) -> Layout {
  require shots.size > 0
  claim every photo: Int {
    result.times_placed(photo) == shots.count(shot => shot.photo == photo)
  }

  placements = placed(shots, trusted, Lens {})
  level = plumb.mean_turn(plumb.without_rolls(turns_of(placements), seen))
  leveled(placements, level)
}

// Places the shots beside each other, at no particular size or angle.
fn placed(shots: [Shot], trusted: Trusted, shared_lens: Lens) -> List<Placement> {
  claim every photo: Int {
    result.count(each => each.shot.photo == photo) == shots.count(shot => shot.photo == photo)
  }

  bent_joins = trusted.best_first.map(join => bent(join, shared_lens))
  var poses = chained(bent_joins)
  settle(edit poses, bent_joins)
  List.filled_by(shots.size, at => {
    Placement { shot: shots[at], surface: :bent(shared_lens), onto_view: pose_of(poses, at) }
  })
}

fn turns_of(placements: [Placement]) -> List<F64> { placements.map(each => each.onto_view.turn()) }

// Makes a view in which whatever is now turned by `level` isn't turned at all.
fn leveled(take placements: List<Placement>, level: F64) -> Layout {
  claim every photo: Int {
    result.times_placed(photo) == (old placements).count(each => each.shot.photo == photo)
  }

  layout.move_all(edit placements, Similarity(Point { x: 0.0, y: 0.0 }, -level, 1.0))
  framing.framed(placements)
}

// Returns the join that two photos have once the whole group's lens has bent them.
fn bent(join: Join, shared_lens: Lens) -> Join {
  ties = shared_lens.bent_ties(join.ties())
  Join { ..join, consensus: Consensus { motion: joins.motion_of(ties), ties } }
}

// Where each photo is in a plane that they all share, in the order that they were reached.
type Poses = Map<Size, Similarity>

fn pose_of(poses: Poses, photo: Size) -> Similarity {
  poses.get(photo) else panic("a group's joins reach all of its photos")
}

// Adds one photo at a time, by the first join that leads to a new one.
fn chained(joins: [Join]) -> Poses {
  var poses: Poses = Map.of_pairs([(0, Similarity {})])
  while joins.first_where(each => poses.has(each.first) != poses.has(each.second)) is some(join) {
    if poses.has(join.second) {
      poses[join.first] = join.consensus.motion.then(pose_of(poses, join.second))
    } else {
      poses[join.second] = join.consensus.motion.inverse().then(pose_of(poses, join.first))
    }
  }

  poses
}

// A join that misses by more than this contradicts earlier ones and is left out.
// So is the one that closes a full circle, which is how the circle gets unrolled.
const max_miss_in_long_sides = 0.1
const settling_rounds = 100

// Small errors add up along a chain. Fitting each photo to all its neighbors in turn shares them
// out.
fn settle(edit poses: Poses, joins: [Join]) {
  limit = max_miss_in_long_sides * max_miss_in_long_sides
  agreeing = joins.filter(join => {
    across = pose_of(poses, join.first).then(pose_of(poses, join.second).inverse())
    join.ties().all(tie => across.apply(tie.from).squared_distance(tie.to) < limit)
  })

  photos = poses.keys()
  for _ in 0..settling_rounds {
    for photo in photos {
      var pulls = List<Tie>()
      for join in agreeing {
        if join.first != photo and join.second != photo { continue }
        neighbor = pose_of(poses, if join.first == photo { join.second } else { join.first })
        for tie in join.ties() {
          own = if join.first == photo { tie } else { tie.reversed() }
          pulls.push(Tie { from: own.from, to: neighbor.apply(own.to) })
        }
      }

      if best_fit(pulls) is some(pose) { poses[photo] = pose }
    }
  }
}
