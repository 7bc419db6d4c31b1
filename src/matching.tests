import ./signatures { Signature }

// A signature whose first `count` bits are set. Two of these are as far apart as their counts.
fn with_ones(count: Int) -> Signature {
  var signature: Signature = [0; 8]
  for bit in 0..count { signature[bit / 32] |= u32(1) << (bit % 32) }
  signature
}

fn matches_of(first: [Int], second: [Int]) -> List<(Int, Int)> {
  all = List<Size>.filled_by(first.size, i => i)
  found = clear_matches(Signatures(first.map(with_ones)), Signatures(second.map(with_ones)), all)
  found.map(pair => (Int(pair.first), Int(pair.second)))
}

test matches_of {
  [0, 200], [203, 2] => [(0, 1), (1, 0)]
  [], [1]            => []
  [1], []            => []
  [0], [64]          => [(0, 0)]
  [0], [65]          => []
}

test "a corner with two nearly equal matches is never used, whichever photo it's in" {
  (best, rival) = each((0, 0), (0, 1), (0, 11), (20, 31), (60, 79), (64, 65))
  expect matches_of([0], [best, rival]) == []
  expect matches_of([rival, best], [0]) == []
}

test "a rival that's clearly worse doesn't spoil a match" {
  (best, rival) = each((0, 12), (20, 32), (60, 80))
  expect matches_of([0], [rival, best]) == [(0, 1)]
  expect matches_of([rival, best], [0]) == [(1, 0)]
}

fn is_only_good_match(corner: Int, others: [Int], chosen: Int) -> Bool {
  best = (corner - others[chosen]).abs()
  rivals = others.count(other => {
    apart = (corner - other).abs()
    apart < best + 12 or F64(apart) < F64(best) * 4.0 / 3.0
  })

  best <= 64 and rivals == 1
}

// The plain search takes cubic time, and in a longer list nearly every corner has a rival.
type Counts = List<u8> where it.size <= 20

test "the matches are those of a plain search" (first_counts: Counts, second_counts: Counts) {
  first = first_counts.map(n => Int(n))
  second = second_counts.map(n => Int(n))
  var expected = List<(Int, Int)>()
  for i, a in first {
    for j, b in second {
      if is_only_good_match(a, second, j) and is_only_good_match(b, first, i) {
        expected.push((i, j))
      }
    }
  }

  expect matches_of(first, second) == expected
}
