// The plain version of src/consensus.stet, which runs every trial and every round in full.
import random
import /src/consensus { Consensus, Pairing }
import /src/corners { Corner }
import /src/geometry { Similarity, Tie, best_fit, turn_between }
import /src/lens { Lens, max_bend }

const tolerance = 0.006
const trials = 500
const trial_lenses = 5
const bend_steps = 60

pub fn find(pairings: [Pairing]) -> Consensus? {
  if pairings.size < 2 { return none }

  var rng = random.new(1), best = Consensus { motion: Similarity {} }, most = 0
  for step in 0..trial_lenses {
    trial_lens = Lens { bend: max_bend * F64(step) / F64(trial_lenses) }
    all = pairings.map(pairing => bent(pairing, trial_lens))
    for _ in 0..trials {
      (a, b) = (all[rng.below(all.size)], all[rng.below(all.size)])
      motion = best_fit([tie_of(a), tie_of(b)]) else continue
      if not (agrees(a, motion) and agrees(b, motion)) { continue }

      count = all.count(pairing => agrees(pairing, motion))
      if count > most {
        (best, most) = (Consensus { lens: trial_lens, motion }, count)
      }
    }
  }

  if most == 0 { return none }

  for _ in 0..3 {
    ties = spots_among(best, pairings)
    refined = best_lens([ties])
    best = Consensus { lens: refined, motion: try best_fit(refined.bent_ties(ties)) }
  }

  Consensus { ..best, ties: spots_among(best, pairings) }
}

fn spots_among(agreed: Consensus, pairings: [Pairing]) -> List<Tie> {
  var ties = List<Tie>()
  for pairing in pairings {
    if not agrees(bent(pairing, agreed.lens), agreed.motion) { continue }
    if ties.all(tie => tie.to.squared_distance(pairing.to.place) > tolerance * tolerance) {
      ties.push(tie_of(pairing))
    }
  }

  ties
}

fn tie_of(pairing: Pairing) -> Tie { Tie { from: pairing.from.place, to: pairing.to.place } }

fn bent(pairing: Pairing, by_lens: Lens) -> Pairing {
  Pairing {
    from: Corner { ..pairing.from, place: by_lens.bent(pairing.from.place) },
    to: Corner { ..pairing.to, place: by_lens.bent(pairing.to.place) },
  }
}

fn agrees(pairing: Pairing, motion: Similarity) -> Bool {
  (from, to) = (pairing.from, pairing.to)
  motion.apply(from.place).squared_distance(to.place) <= tolerance * tolerance
    and 0.6 < from.size * motion.scale() / to.size < 1.7
    and turn_between(from.direction + motion.turn(), to.direction).abs() < 0.5
}

pub fn best_lens(overlaps: [List<Tie>]) -> Lens {
  var best = Lens {}, least = 0.7 * overlaps.sum(ties => misfit(best, ties))
  for step in 1..=bend_steps {
    tried = Lens { bend: max_bend * F64(step) / F64(bend_steps) }
    total = overlaps.sum(ties => misfit(tried, ties))
    if total < least { (best, least) = (tried, total) }
  }

  best
}

fn misfit(tried: Lens, ties: [Tie]) -> F64 {
  motion = best_fit(tried.bent_ties(ties)) else return F64.infinity()
  ties.sum(tie => tried.flattened(motion.apply(tried.bent(tie.from))).squared_distance(tie.to))
}
