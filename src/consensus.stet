// Finds the shift, turn and scale that most matches agree on, by random trials (RANSAC).
import random
import ./corners { Corner }
import ./geometry { Point, Similarity, Tie, best_fit, turn_between }
import ./lens { Lens }

// A corner of the first photo, and the one that it matched in the second.
pub data Pairing { from: Corner, to: Corner }

// `motion` acts on photos that `lens` has bent. `ties` has one entry for each spot that agrees with
// it, and their places aren't bent.
pub data Consensus { lens: Lens = Lens {}, motion: Similarity, ties: List<Tie> = [] }

// How far a corner may land from its match, in long sides. That's 36 pixels of 6,000, which allows
// for a camera that moved a little between shots.
pub const tolerance = 0.006

// With fewer spots than this in agreement, an overlap isn't even suspected.
pub const spots_to_suspect = 4
pub const spots_to_join = 12

// If a fifth of the matches are right, the chance that no trial draws two of them is 1 in 10^8.
const trials = 500

// The trials are run with each of this many lenses, and the winner's is then refined.
const trial_lenses = 5

// The positions of the two matches that a trial fits a motion to.
data Trial { first: u32, second: u32 }

// Draws the trials for each lens. One that has been drawn already would find nothing new, and is
// left out. The seed is fixed, so that the same photos always give the same answer.
fn draw_trials(matches: Size) -> List<List<Trial>> {
  var rng = random.new(1)
  List.filled_by(trial_lenses, _ => {
    var drawn = Set<Trial>()
    for _ in 0..trials {
      (a, b) = (u32(rng.below(matches)), u32(rng.below(matches)))
      if a != b { drawn.add(Trial { first: min(a, b), second: max(a, b) }) }
    }

    drawn.keys()
  })
}

// Photos of different rooms have only a few matches, and their trials are drawn in advance.
const trials_for_few: List<List<List<Trial>>> = List.filled_by(20, i => draw_trials(i + 2))

// Whether each tie is between the places of one of the pairings.
pub spec fn are_among(ties: [Tie], pairings: [Pairing]) -> Bool {
  every tie in ties {
    any pairing in pairings {
      identical(tie.from, pairing.from.place) and identical(tie.to, pairing.to.place)
    }
  }
}

pub fn find(pairings: [Pairing]) -> Consensus? {
  claim if result is some(agreed) { are_among(agreed.ties, pairings) }

  if pairings.size < 2 { return none }

  var best = try if trials_for_few.get(pairings.size - 2) is some(drawn) {
    best_of(drawn, pairings)
  } else {
    best_of(draw_trials(pairings.size), pairings)
  }

  // Two corners give only a rough answer. A fit to all that agree is better, and may win over more.
  var ties = best.spots_among(pairings)
  for _ in 0..3 {
    refined = lens.best_for([copy ties])
    best = Consensus { lens: refined, motion: try best_fit(refined.bent_ties(ties)) }
    agreeing = best.spots_among(pairings)
    if agreeing == ties { break }
    ties = agreeing
  }

  Consensus { ..best, ties }
}

fn best_of(drawn: [List<Trial>], pairings: [Pairing]) -> Consensus? {
  var best: Consensus? = none, most = 0
  for step, own_trials in drawn {
    trial_lens = Lens { bend: lens.max_bend * F64(step) / F64(trial_lenses) }
    bent = pairings.map(pairing => pairing.bent(trial_lens))
    for trial in own_trials {
      (a, b) = (bent[trial.first], bent[trial.second])
      motion = best_fit([a.tie(), b.tie()]) else continue
      scale = motion.scale()
      if not (a.has_scale(scale) and b.has_scale(scale)) { continue }

      // The turn is slow to work out, and needn't be unless the motion could win.
      if bent.count(pairing => pairing.lands(motion)) <= most { continue }
      turn = motion.turn()
      if not (a.agrees_with(motion, scale, turn) and b.agrees_with(motion, scale, turn)) {
        continue
      }

      count = bent.count(pairing => pairing.agrees_with(motion, scale, turn))
      if count > most {
        (best, most) = (Consensus { lens: trial_lens, motion }, count)
      }
    }
  }

  best
}

// Returns where a place in the first photo is in the second.
pub fn Consensus.carry(self, place: Point) -> Point {
  @lens.flattened(@motion.apply(@lens.bent(place)))
}

// Returns the same consensus, from the second photo to the first.
pub fn Consensus.reversed(self) -> Consensus {
  Consensus { lens: @lens, motion: @motion.inverse(), ties: @ties.map(tie => tie.reversed()) }
}

pub fn Consensus.explains(self, pairing: Pairing) -> Bool {
  pairing.bent(@lens).agrees_with(@motion, @motion.scale(), @motion.turn())
}

// One spot is often found at several sizes, and it only counts once.
pub fn Consensus.spots_among(self, pairings: [Pairing]) -> List<Tie> {
  claim are_among(result, pairings)

  (scale, turn) = (@motion.scale(), @motion.turn())
  var ties = List<Tie>()
  for pairing in pairings {
    if not pairing.bent(@lens).agrees_with(@motion, scale, turn) { continue }
    if ties.all(tie => tie.to.squared_distance(pairing.to.place) > tolerance * tolerance) {
      ties.push(pairing.tie())
    }
  }

  ties
}

fn Pairing.tie(self) -> Tie { Tie { from: @from.place, to: @to.place } }

fn Pairing.bent(self, by_lens: Lens) -> Pairing {
  Pairing {
    from: Corner { ..@from, place: by_lens.bent(@from.place) },
    to: Corner { ..@to, place: by_lens.bent(@to.place) },
  }
}

// The corner has to land on its match, facing about the same way and at about the same size.
// `scale` and `turn` are the motion's.
inline fn Pairing.agrees_with(self, motion: Similarity, scale: F64, turn: F64) -> Bool {
  @lands(motion)
    and @has_scale(scale)
    and turn_between(@from.direction + turn, @to.direction).abs() < 0.5
}

inline fn Pairing.lands(self, motion: Similarity) -> Bool {
  motion.apply(@from.place).squared_distance(@to.place) <= tolerance * tolerance
}

inline fn Pairing.has_scale(self, scale: F64) -> Bool { 0.6 < @from.size * scale / @to.size < 1.7 }
