// Lays out a group by giving each photo a shift, a turn and a scale, once a lens has bent them all.
import ./consensus { Consensus }
import ./framing
import ./geometry { Point, Similarity, Tie, best_fit, turn_between }
import ./joins { Join, Trusted }
import ./layout { Layout, Placement, Shot }
import ./lens { Lens }

pub fn arrange(shots: [Shot], trusted: Trusted) -> Layout {
  require shots.size > 0
  claim every photo: Int {
    result.times_placed(photo) == shots.count(shot => shot.photo == photo)
  }

  shared_lens = lens.best_for(trusted.best_first.map(join => join.consensus.ties))
  arrange_under(shared_lens, shots, trusted, List.filled(shots.size, 0.0))
}

// `rolls` has how far clockwise each shot seems to have been rolled.
pub fn arrange_under(shared_lens: Lens, shots: [Shot], trusted: Trusted, rolls: [F64]) -> Layout {
  require shots.size > 0
  claim every photo: Int {
    result.times_placed(photo) == shots.count(shot => shot.photo == photo)
  }

  joins = trusted.best_first.map(join => bent(join, shared_lens))
  var poses = chained(joins)
  settle(edit poses, joins)

  var placements = List.filled_by(shots.size, at => {
    Placement { shot: shots[at], surface: :bent(shared_lens), onto_view: pose_of(poses, at) }
  })

  layout.move_all(edit placements, leveling(placements, rolls))
  framing.framed(placements)
}

// Returns the join that two photos have once the whole group's lens has bent them.
fn bent(join: Join, shared_lens: Lens) -> Join {
  ties = shared_lens.bent_ties(join.ties())
  Join { ..join, consensus: Consensus { motion: joins.motion_of(ties), ties } }
}

// Where each photo is in a plane that they all share, in the order that they were reached.
type Poses = Map<Size, Similarity>

fn pose_of(poses: Poses, photo: Size) -> Similarity {
  poses.get(photo) else panic("a group's joins reach all of its photos")
}

// Adds one photo at a time, by the first join that leads to a new one.
fn chained(joins: [Join]) -> Poses {
  var poses: Poses = Map.of_pairs([(0, Similarity {})])
  while joins.first_where(each => poses.has(each.first) != poses.has(each.second)) is some(join) {
    if poses.has(join.second) {
      poses[join.first] = join.consensus.motion.then(pose_of(poses, join.second))
    } else {
      poses[join.second] = join.consensus.motion.inverse().then(pose_of(poses, join.first))
    }
  }

  poses
}

// A join that misses by more than this, in long sides, contradicts earlier ones and is left out.
// So is the one that closes a full circle, which is how the circle gets unrolled.
const max_miss = 0.1
const settling_rounds = 100

// Small errors add up along a chain. Fitting each photo to all its neighbors in turn shares them
// out.
fn settle(edit poses: Poses, joins: [Join]) {
  agreeing = joins.filter(join => {
    across = pose_of(poses, join.first).then(pose_of(poses, join.second).inverse())
    join.ties().all(tie => across.apply(tie.from).squared_distance(tie.to) < max_miss * max_miss)
  })

  photos = poses.keys()
  for _ in 0..settling_rounds {
    for photo in photos {
      var pulls = List<Tie>()
      for join in agreeing {
        if join.first != photo and join.second != photo { continue }
        neighbor = pose_of(poses, if join.first == photo { join.second } else { join.first })
        for tie in join.ties() {
          own = if join.first == photo { tie } else { tie.reversed() }
          pulls.push(Tie { from: own.from, to: neighbor.apply(own.to) })
        }
      }

      if best_fit(pulls) is some(pose) { poses[photo] = pose }
    }
  }
}

// Most photos were meant to be level, so this undoes their mean turn. One that's far from the rest,
// as when the camera was on its side, doesn't count.
fn leveling(placements: [Placement], rolls: [F64]) -> Similarity {
  as_held = placements.map(each => each.onto_view.turn())
  unrolled = List.filled_by(as_held.size, i => as_held[i] - rolls[i])

  // The rolls are believed if they explain why the photos' turns differ.
  turns = if spread(unrolled) < spread(as_held) / 2.0 { unrolled } else { as_held }
  typical = turns.min_by(turn => turns.sum(other => turn_between(turn, other).abs())) else 0.0
  near = turns.map(turn => turn_between(typical, turn)).filter(apart => apart.abs() < 0.7)
  Similarity(Point { x: 0.0, y: 0.0 }, -(typical + near.sum() / F64(near.size)), 1.0)
}

fn spread(turns: [F64]) -> F64 {
  turns.sum(turn => turns.sum(other => turn_between(turn, other).abs()))
}
