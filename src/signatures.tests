import random

fn count_bit_by_bit(a: Signature, b: Signature) -> Int {
  var differing = 0
  for word in 0..8 {
    for bit in 0..32 {
      if ((a[word] >> bit) & 1) != ((b[word] >> bit) & 1) { differing += 1 }
    }
  }

  differing
}

fn measured(query: Signature, items: [Signature]) -> List<Int> {
  var distances: List<u16> = [7, 7, 7]  // What an earlier call left mustn't matter.
  Signatures(items).measure(query, edit distances)
  distances.map(d => Int(d))
}

test "the nearest and the farthest possible" {
  ones: Signature = [0xffff_ffff; 8]
  zeros: Signature = [0; 8]
  expect measured(ones, [ones, zeros]) == [0, 256]
  expect measured(ones, []) == []
}

test "distances match counting bit by bit" (query: Signature, items: List<Signature>) {
  expect measured(query, items) == items.map(item => count_bit_by_bit(query, item))
}

test "distances match on either side of a block's end" {
  count = each(1, 15, 16, 17, 32, 33, 2000)
  var rng = random.new(count), items = List<Signature>.filled(count, [0; 8])
  for edit item in items {
    for edit word in item { word = u32.wrap(rng.next()) }
  }

  expect measured(items[0], items) == items.map(item => count_bit_by_bit(items[0], item))
}
