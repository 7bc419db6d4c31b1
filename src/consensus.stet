// Finds the shift, turn and scale that most matches agree on, by random trials (RANSAC).
import random
import ./corners { Corner }
import ./geometry { Point, Similarity, Tie, best_fit, turn_between }

// A corner of the first photo, and the one that it matched in the second.
pub data Pairing { from: Corner, to: Corner }

// `ties` has one entry for each spot that agrees with `motion`.
pub data Consensus { motion: Similarity, ties: List<Tie> }

// How far a corner may land from its match, in long sides. That's 36 pixels of 6,000, which allows
// for a camera that moved a little between shots.
const tolerance = 0.006

// If a fifth of the matches are right, the chance that no trial draws two of them is 1 in 10^8.
const trials = 500

pub fn find(pairings: [Pairing]) -> Consensus? {
  if pairings.size < 2 { return none }

  // The seed is fixed, so that the same photos always give the same answer.
  var rng = random.new(1), best = Similarity {}, most = 0
  for _ in 0..trials {
    (a, b) = (pairings[rng.below(pairings.size)], pairings[rng.below(pairings.size)])
    motion = best_fit([a.tie(), b.tie()]) else continue
    if not (a.agrees_with(motion) and b.agrees_with(motion)) { continue }

    count = pairings.count(pairing => pairing.agrees_with(motion))
    if count > most { (best, most) = (motion, count) }
  }

  if most == 0 { return none }

  // Two corners give only a rough answer. A fit to all that agree is better, and may win over more.
  for _ in 0..3 { best = try best_fit(agreeing(pairings, best)) }

  Consensus { motion: best, ties: agreeing(pairings, best) }
}

// Returns where a place in the first photo is in the second.
pub fn Consensus.carry(self, place: Point) -> Point { @motion.apply(place) }

pub fn Consensus.explains(self, pairing: Pairing) -> Bool { pairing.agrees_with(@motion) }

fn Pairing.tie(self) -> Tie { Tie { from: @from.place, to: @to.place } }

// The corner has to land on its match, facing about the same way and at about the same size.
fn Pairing.agrees_with(self, motion: Similarity) -> Bool {
  motion.apply(@from.place).squared_distance(@to.place) <= tolerance * tolerance
    and 0.6 < @from.size * motion.scale() / @to.size < 1.7
    and turn_between(@from.direction + motion.turn(), @to.direction).abs() < 0.5
}

// One spot is often found at several sizes, and it only counts once.
fn agreeing(pairings: [Pairing], motion: Similarity) -> List<Tie> {
  var ties = List<Tie>()
  for pairing in pairings {
    if not pairing.agrees_with(motion) { continue }
    if ties.all(tie => tie.to.squared_distance(pairing.to.place) > tolerance * tolerance) {
      ties.push(pairing.tie())
    }
  }

  ties
}
