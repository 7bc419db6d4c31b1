type Photo = Int where 0 <= it < 8
type Pairs = List<(Photo, Photo)> where it.size <= 12

fn grouped(count: Size, pairs: [(Photo, Photo)]) -> Grouping {
  group(count, pairs.map(((first, second)) => Pair { first, second }))
}

test "chains of joins make groups, and the rest are unmatched" {
  expect grouped(7, [(4, 6), (1, 3), (0, 6)])
    == Grouping { groups: [[0, 4, 6], [1, 3]], unmatched: [2, 5] }
  expect grouped(0, []) == Grouping { groups: [], unmatched: [] }
  expect grouped(2, [(1, 1)]) == Grouping { groups: [], unmatched: [0, 1] }
}

fn is_connected(pairs: [(Photo, Photo)], from: Int, to: Int) -> Bool {
  var reached = Set.of([from])
  for _ in pairs {
    for (a, b) in pairs {
      if reached.has(a) or reached.has(b) { reached.extend([Int(a), Int(b)]) }
    }
  }

  reached.has(to)
}

test "photos are together exactly when a chain of joins connects them" (pairs: Pairs) {
  grouping = grouped(8, pairs)
  expect (grouping.groups.flatten() + grouping.unmatched).sorted() == [0, 1, 2, 3, 4, 5, 6, 7]
  for a in 0..8 {
    for b in 0..a {
      expect grouping.are_together(a, b) == is_connected(pairs, a, b)
    }
  }
}
