// Finds the shift, turn and scale that most matches agree on, by random trials (RANSAC).
import random
import ./corners { Corner }
import ./geometry { Point, Similarity, Tie, best_fit, turn_between }
import ./lens { Lens }

// A corner of the first photo, and the one that it matched in the second.
pub data Pairing { from: Corner, to: Corner }

// `motion` acts on photos that `lens` has bent. `ties` has one entry for each spot that agrees with
// it, and their places aren't bent.
pub data Consensus { lens: Lens = Lens {}, motion: Similarity, ties: List<Tie> = [] }

// How far a corner may land from its match, in long sides. That's 36 pixels of 6,000, which allows
// for a camera that moved a little between shots.
const tolerance = 0.006

// If a fifth of the matches are right, the chance that no trial draws two of them is 1 in 10^8.
const trials = 500

// The trials are run with each of this many lenses, and the winner's is then refined.
const trial_lenses = 5

pub fn find(pairings: [Pairing]) -> Consensus? {
  if pairings.size < 2 { return none }

  // The seed is fixed, so that the same photos always give the same answer.
  var rng = random.new(1), best = Consensus { motion: Similarity {} }, most = 0
  for step in 0..trial_lenses {
    trial_lens = Lens { bend: lens.max_bend * F64(step) / F64(trial_lenses) }
    bent = pairings.map(pairing => pairing.bent(trial_lens))
    for _ in 0..trials {
      (a, b) = (bent[rng.below(bent.size)], bent[rng.below(bent.size)])
      motion = best_fit([a.tie(), b.tie()]) else continue
      if not (a.agrees_with(motion) and b.agrees_with(motion)) { continue }

      count = bent.count(pairing => pairing.agrees_with(motion))
      if count > most {
        (best, most) = (Consensus { lens: trial_lens, motion }, count)
      }
    }
  }

  if most == 0 { return none }

  // Two corners give only a rough answer. A fit to all that agree is better, and may win over more.
  for _ in 0..3 {
    ties = best.spots_among(pairings)
    refined = lens.best_for([ties])
    best = Consensus { lens: refined, motion: try best_fit(refined.bent_ties(ties)) }
  }

  Consensus { ..best, ties: best.spots_among(pairings) }
}

// Returns where a place in the first photo is in the second.
pub fn Consensus.carry(self, place: Point) -> Point {
  @lens.flattened(@motion.apply(@lens.bent(place)))
}

// Returns the same consensus, from the second photo to the first.
pub fn Consensus.reversed(self) -> Consensus {
  Consensus { lens: @lens, motion: @motion.inverse(), ties: @ties.map(tie => tie.reversed()) }
}

pub fn Consensus.explains(self, pairing: Pairing) -> Bool {
  pairing.bent(@lens).agrees_with(@motion)
}

// One spot is often found at several sizes, and it only counts once.
fn Consensus.spots_among(self, pairings: [Pairing]) -> List<Tie> {
  var ties = List<Tie>()
  for pairing in pairings {
    if not @explains(pairing) { continue }
    if ties.all(tie => tie.to.squared_distance(pairing.to.place) > tolerance * tolerance) {
      ties.push(pairing.tie())
    }
  }

  ties
}

fn Pairing.tie(self) -> Tie { Tie { from: @from.place, to: @to.place } }

fn Pairing.bent(self, by_lens: Lens) -> Pairing {
  Pairing {
    from: Corner { ..@from, place: by_lens.bent(@from.place) },
    to: Corner { ..@to, place: by_lens.bent(@to.place) },
  }
}

// The corner has to land on its match, facing about the same way and at about the same size.
fn Pairing.agrees_with(self, motion: Similarity) -> Bool {
  motion.apply(@from.place).squared_distance(@to.place) <= tolerance * tolerance
    and 0.6 < @from.size * motion.scale() / @to.size < 1.7
    and turn_between(@from.direction + motion.turn(), @to.direction).abs() < 0.5
}
