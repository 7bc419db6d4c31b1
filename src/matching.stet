// Decides which corners of two photos are the same corner, from their signatures alone.
import ./signatures { Signature, Signatures, distance }

// Signatures that are farther apart than this don't describe the same corner.
pub const max_distance = 64

// A rival is nearly equal unless it's at least 12 bits and a third farther away than the best.
pub spec fn is_nearly_equal(rival: Int, best: Int) -> Bool {
  rival - best < 12 or 3 * (rival - best) < best
}

// Returns the least distance that isn't nearly equal to `best`.
pub inline fn clearly_worse_than(best: u16) -> u16 {
  claim every rival: u16 { is_nearly_equal(rival, best) == (rival < result) }

  best + max(12, (best + 2) / 3)
}

// Whether the signature at `chosen` is near `query`, and has no rival that's nearly as near.
pub spec fn stands_out(query: Signature, among: Signatures, chosen: Int) -> Bool {
  0 <= chosen < among.size
    and distance(query, among.item(chosen)) <= max_distance
    and every rival in 0..among.size {
      rival == chosen
        or not is_nearly_equal(
          distance(query, among.item(rival)),
          distance(query, among.item(chosen)),
        )
    }
}

// The positions of one corner in the first photo's list and in the second's, and the distance
// between its two signatures.
pub data Match { first: Size, second: Size, distance: u16 }

pub spec fn is_clear(first: Signatures, second: Signatures, i: Int, j: Int) -> Bool {
  0 <= i < first.size
    and stands_out(first.item(i), second, j)
    and stands_out(second.item(j), first, i)
}

pub spec fn has_match(matches: [Match], i: Int, j: Int) -> Bool {
  any found in matches { found.first == i and found.second == j }
}

// Compares the first photo's `suspects` with every signature of the second, and returns the pairs
// that are each other's only good match. Nothing else is ever used as evidence.
pub fn clear_matches(first: Signatures, second: Signatures, suspects: [Size]) -> List<Match> {
  claim every found in result {
    is_clear(first, second, found.first, found.second)
      and found.distance == distance(first.item(found.first), second.item(found.second))
  }

  // No suspect's clear match is missed.
  claim every i in suspects {
    every j in 0..second.size {
      if is_clear(first, second, i, j) { has_match(result, i, j) }
    }
  }

  var matches = List<Match>(), distances = List<u16>()
  for i in suspects {
    j = only_good_match(first.item(i), second, edit distances) else continue
    if only_good_match(second.item(j), first, edit distances) == i {
      matches.push(Match { first: i, second: j, distance: distances[i] })
    }
  }

  matches
}

fn only_good_match(query: Signature, among: Signatures, edit scratch: List<u16>) -> Size? {
  claim if result is some(chosen) {
    stands_out(query, among, chosen) and scratch[chosen] == distance(query, among.item(chosen))
  }

  claim every chosen in 0..among.size {
    if stands_out(query, among, chosen) { result == chosen }
  }

  among.measure(query, edit scratch)
  clear_winner(scratch)
}

spec fn wins_clearly(distances: [u16], at: Int) -> Bool {
  0 <= at < distances.size and distances[at] <= max_distance and every rival in 0..distances.size {
    rival == at or not is_nearly_equal(distances[rival], distances[at])
  }
}

// Returns the position of the least distance, if it's small and no other is nearly equal.
simd fn clear_winner(distances: [u16]) -> Size? {
  claim if result is some(at) { wins_clearly(distances, at) }
  claim every at in 0..distances.size {
    if wins_clearly(distances, at) { result == at }
  }

  var best: u16 = max_distance + 1
  for at, d in distances {
    invariant best == max_distance + 1 or distances[..at].has(best)

    best = min(best, d)
  }

  if best > max_distance { return none }

  prove every at in 0..distances.size {
    if wins_clearly(distances, at) { distances[at] == best }
  }

  limit = clearly_worse_than(best)
  var close = 0
  for at, d in distances {
    invariant if close == 0 {
      every i in 0..at { distances[i] >= limit }
    }

    invariant if close == 1 {
      every i in 0..at {
        every j in 0..i { distances[i] >= limit or distances[j] >= limit }
      }
    }

    invariant every winner in 0..distances.size {
      if wins_clearly(distances, winner) { close == Int(winner < at) }
    }

    close += Int(d < limit)
  }

  if close == 1 { distances.find(best) } else { none }
}
