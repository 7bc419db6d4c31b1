// Compares two photos' signatures quickly, and proposes the few corners that may be evidence.
//
// A corner that has a look-alike can only be matched at a small distance, which is its reach. Most
// pairs are so far beyond that, that a rough count of their differing bits shows it. Nothing here
// decides a match: `matching` measures each corner that's proposed against every other.
import masks
import ./bit_counts
import ./matching { clearly_worse_than, is_clear, is_nearly_equal, max_distance, stands_out }
import ./signatures { Signature, Signatures, ones }

// This many corners are compared with another at once, in two vectors.
const lanes = 32

type Block = [[u32; lanes]; 8]

// A corner's position in its photo's list, the signature there that's most like its own, and the
// position of the next most like it.
data Entry { corner: u32, twin: Signature, cousin: u32 }

// The corners that could ever be evidence, from the longest reach to the shortest. `items` and
// `reaches` are padded to whole blocks, with a reach that nothing is within.
pub type Shortlist { entries: List<Entry>, items: List<Signature>, reaches: List<i8> }
  claim @items.size == (@entries.size + lanes - 1) / lanes * lanes and @reaches.size == @items.size
  claim every later in 0..@reaches.size {
    every earlier in 0..later { @reaches[earlier] >= @reaches[later] }
  }

// Whether a corner could be evidence, as the match of some signature at this distance from it.
pub spec fn may_match(all: Signatures, look_alike: Int, corner: Int, distance: Int) -> Bool {
  0 <= corner < all.size
    and 0 <= distance <= max_distance
    and not is_nearly_equal(look_alike, distance)
    and every other in 0..all.size {
      other == corner
        or not is_nearly_equal(
          distance + signatures.distance(all.item(corner), all.item(other)),
          distance,
        )
    }
}

// Its twin and its cousin are other corners of the same photo, if that has enough.
spec fn Entry.is_of(self, all: Signatures) -> Bool {
  @corner < all.size
    and (all.size <= 2
      or @cousin < all.size
        and @cousin != @corner
        and any other in 0..all.size { other != @corner and @twin == all.item(other) })
}

// Whether the entry at some position, and its signature, are those of a corner in this photo.
spec fn Shortlist.holds(self, at: Int, all: Signatures) -> Bool {
  opaque
  0 <= at < @entries.size
    and @entries[at].is_of(all)
    and @items[at] == all.item(@entries[at].corner)
}

// Whether it has a corner of this photo, with a reach of at least `distance`.
pub spec fn Shortlist.lists(self, all: Signatures, corner: Int, distance: Int) -> Bool {
  any at, entry in @entries {
    entry.corner == corner and @holds(at, all) and @reaches[at] >= distance
  }
}

// A corner's reach loses nothing: a signature that it stands out for is always within it.
pub proof fn clear_match_may_match(
  all: Signatures,
  look_alike: Int,
  corner: Int,
  query: Signature,
) {
  require stands_out(query, all, corner)
  require not is_nearly_equal(look_alike, signatures.distance(query, all.item(corner)))
  claim may_match(all, look_alike, corner, signatures.distance(query, all.item(corner)))

  prove every other in 0..all.size {
    signatures.distance(query, all.item(other))
      <= signatures.distance(query, all.item(corner))
        + signatures.distance(all.item(corner), all.item(other))
  } by {
    bit_counts.triangle(query, all.item(corner), all.item(other))
  }
}

spec fn keeps(kept: [(i8, Entry)], corner: Int, distance: Int) -> Bool {
  any each in kept { each.1.corner == corner and each.0 >= distance }
}

// `look_alikes` has each corner's distance from its look-alike.
pub fn Shortlist.new(all: Signatures, look_alikes: [u16]) -> Shortlist {
  claim every corner, look_alike in look_alikes {
    every distance in 0..=max_distance {
      if may_match(all, look_alike, corner, distance) { result.lists(all, corner, distance) }
    }
  }

  var kept = List<(i8, Entry)>(), distances = List<u16>()
  for corner, look_alike in look_alikes {
    invariant every each in kept { each.0 >= 0 and each.1.is_of(all) }
    invariant every done in 0..corner {
      every distance in 0..=max_distance {
        if may_match(all, look_alikes[done], done, distance) { keeps(kept, done, distance) }
      }
    }

    if look_alike < clearly_worse_than(0) { continue }
    all.measure(all.item(corner), edit distances)
    prove every each in distances { each < left_out }
    distances[corner] = left_out
    (nearest, apart) = take_nearest(edit distances)
    prove every distance in 0..=max_distance {
      if may_match(all, look_alike, corner, distance) {
        not is_nearly_equal(distance + apart, distance)
      }
    }

    prove all.size <= 2 or any other in 0..3 { distances[other] < left_out }

    reach = reach_within(look_alike, apart) else continue
    cousin = u32(take_nearest(edit distances).0)
    kept.push((reach, Entry { corner: u32(corner), twin: all.item(nearest), cousin }))
  }

  kept.sort_by_int(each => -Int(each.0))
  padded = kept.size.round_up(lanes)
  Shortlist {
    entries: kept.map(each => each.1),
    items: List.filled_by(padded, i => if i < kept.size {
      all.item(kept[i].1.corner)
    } else {
      [0; 8]
    }),
    reaches: List.filled_by(padded, i => if i < kept.size { kept[i].0 } else { -1 }),
  }
}

// This is farther than any two signatures can be.
const left_out: u16 = 257

// Returns the longest distance at which a match isn't sure to be spoiled, by the corner's
// look-alike or by its twin. That's `apart` from the corner, so at most that much farther from the
// match.
fn reach_within(look_alike: u16, apart: u16) -> i8? {
  claim if result is some(reach) { 0 <= reach <= max_distance }
  claim every distance in 0..=max_distance {
    if not is_nearly_equal(look_alike, distance)
        and not is_nearly_equal(distance + apart, distance) {
      result is some(reach) and reach >= distance
    }
  }

  var reach: i8? = none
  for distance in 0..=max_distance {
    if clearly_worse_than(u16(distance)) > min(look_alike, u16(distance) + apart) { break }
    reach = i8(distance)
  }

  reach
}

// Returns the position of the least distance, and that distance, and leaves it out from then on.
simd fn take_nearest(edit distances: [u16]) -> (Size, u16) {
  claim result.0 < distances.size and (old distances)[result.0] == result.1
  claim every each in old distances { result.1 <= each }
  claim distances == (old distances).with_item_at(result.0, left_out)

  least = signatures.least(distances)
  var from = 0
  while from + 64 <= distances.size {
    run = distances[from..][..64]
    if masks.bitmask_x64(k => run[k] == least) != 0 { break }
    from += 64
  }

  at = from + (distances[from..].find(least) else panic("a corner is among its own photo's"))
  distances[at] = left_out
  (at, least)
}

// Positions in two shortlists.
data Near { own: Size, other: Size }

// Whether two entries are of corners that are a clear match, within the reach of both.
spec fn is_clear_pair(
  first: Shortlist,
  all_of_first: Signatures,
  second: Shortlist,
  all_of_second: Signatures,
  own: Int,
  other: Int,
) -> Bool {
  first.holds(own, all_of_first)
    and second.holds(other, all_of_second)
    and is_clear(
      all_of_first,
      all_of_second,
      first.entries[own].corner,
      second.entries[other].corner,
    )
    and signatures.distance(first.items[own], second.items[other])
      <= min(first.reaches[own], second.reaches[other])
}

// Returns, in order, every corner of the first photo that has a match which is evidence, and
// perhaps a few more.
pub simd fn suspects(
  first: Shortlist,
  all_of_first: Signatures,
  second: Shortlist,
  all_of_second: Signatures,
) -> List<Size> {
  claim every i in 0..all_of_first.size {
    every j in 0..all_of_second.size {
      if is_clear(all_of_first, all_of_second, i, j)
          and first.lists(
            all_of_first,
            i,
            signatures.distance(all_of_first.item(i), all_of_second.item(j)),
          )
          and second.lists(
            all_of_second,
            j,
            signatures.distance(all_of_first.item(i), all_of_second.item(j)),
          ) {
        result.has(i)
      }
    }
  }

  // Each pair is tried from the side of the corner that has the shorter reach.
  var near = first.near(second, 0)
  for each in second.near(first, 1) { near.push(Near { own: each.other, other: each.own }) }

  prove every own in 0..first.entries.size {
    every other in 0..second.entries.size {
      if is_clear_pair(first, all_of_first, second, all_of_second, own, other) {
        has_pair(near, own, other)
      }
    }
  }

  var found = List<Size>()
  for at, each in near {
    invariant every done in near[..at] {
      if is_clear_pair(first, all_of_first, second, all_of_second, done.own, done.other) {
        found.has(first.entries[done.own].corner)
      }
    }

    (own, other) = (first.entries[each.own], second.entries[each.other])
    (own_item, other_item) = (first.items[each.own], second.items[each.other])
    distance = bits_apart(own_item, other_item)
    if not own.has_rival(all_of_first, other_item, distance)
        and not other.has_rival(all_of_second, own_item, distance) {
      found.push(own.corner)
    }
  }

  found.sort()
  found.dedup()
  prove every own, entry in first.entries {
    every other in 0..second.entries.size {
      if is_clear_pair(first, all_of_first, second, all_of_second, own, other) {
        found.has(entry.corner)
      }
    }
  }

  found
}

// If a match has a rival, it's nearly always one of these two. In a photo with too few corners,
// they may be the corner itself.
inline fn Entry.has_rival(self, all: Signatures, query: Signature, best: u16) -> Bool {
  claim if @is_of(all)
      and stands_out(query, all, @corner)
      and best == signatures.distance(query, all.item(@corner)) {
    not result
  }

  all.size > 2 and (is_rival(query, @twin, best) or is_rival(query, all.item(@cousin), best))
}

inline fn is_rival(query: Signature, rival: Signature, best: u16) -> Bool {
  bits_apart(query, rival) < clearly_worse_than(best)
}

inline fn bits_apart(a: Signature, b: Signature) -> u16 {
  claim result == signatures.distance(a, b)

  prove every pair in 0..4 {
    (two_words(a, pair) ^ two_words(b, pair)).count_ones()
      == (a[2 * pair] ^ b[2 * pair]).count_ones() + (a[2 * pair + 1] ^ b[2 * pair + 1]).count_ones()
  } by {
    bit_counts.side_by_side(a[2 * pair], a[2 * pair + 1], b[2 * pair], b[2 * pair + 1])
  }

  var count = 0
  for pair in 0..4 {
    count += (two_words(a, pair) ^ two_words(b, pair)).count_ones()
  }

  u16(count)
}

inline fn two_words(signature: Signature, pair: Int) -> u64 {
  u64(signature[2 * pair]) | (u64(signature[2 * pair + 1]) << 32)
}

// Up to these reaches, one count of bits or two is enough to rule out nearly every pair.
const short_reach = 15
const middling_reach = 29

type Reaches = [i32; lanes]

// Each word is the exclusive or of two of a signature's. Where folded words differ, so do those.
type Folded = [u32; 4]

inline fn fold_one(item: Signature) -> Folded {
  [item[0] ^ item[4], item[1] ^ item[5], item[2] ^ item[6], item[3] ^ item[7]]
}

// Whether a pair is within this list's corner's reach, and the other's reach is longer by at least
// `margin`.
spec fn Shortlist.is_near(self, other: Shortlist, margin: Int, i: Int, j: Int) -> Bool {
  0 <= i < @entries.size
    and 0 <= j < other.entries.size
    and signatures.distance(@items[i], other.items[j]) <= @reaches[i]
    and other.reaches[j] >= @reaches[i] + margin
}

spec fn has_pair(near: [Near], i: Int, j: Int) -> Bool {
  any each in near { each.own == i and each.other == j }
}

// Whether `near` has every such pair whose corner in this list comes before `end`.
spec fn Shortlist.has_pairs_before(
  self,
  other: Shortlist,
  margin: Int,
  near: [Near],
  end: Int,
) -> Bool {
  every i in 0..end {
    every j in 0..other.entries.size {
      if @is_near(other, margin, i, j) { has_pair(near, i, j) }
    }
  }
}

// Returns all of those pairs.
simd fn Shortlist.near(self, other: Shortlist, margin: i8) -> List<Near> {
  claim @has_pairs_before(other, margin, result, @entries.size)

  folded = other.items.map(item => fold_one(item))
  var near = List<Near>(), count = 0
  near.reserve(other.entries.size)
  var passed = List.filled(other.entries.size.round_up(64), u16(0))
  var hits = List.filled(passed.size + 4, u32(0))
  for first in 0..@entries.size by lanes {
    invariant @has_pairs_before(other, margin, near, first)
    invariant count <= other.entries.size

    (items, own_reaches) = (@items[first..][..lanes], @reaches[first..][..lanes])
    var block: Block = [[0; lanes]; 8], reaches: Reaches = [0; lanes]
    for word in 0..8 {
      for k in 0..lanes { block[word][k] = items[k][word] }
    }

    for k in 0..lanes { reaches[k] = own_reaches[k] }

    prove every k in 0..lanes {
      signature_in(block, k) == @items[first + k] and reaches[k] == @reaches[first + k]
    }

    prove are_paired(reaches)

    shortest = @reaches[min(first + lanes, @entries.size) - 1] + margin
    while count < other.entries.size and other.reaches[count] >= shortest { count += 1 }

    prove every k in 0..lanes {
      every j in 0..other.entries.size {
        if @is_near(other, margin, first + k, j) { j < count }
      }
    }

    if own_reaches[0] <= short_reach {
      sift_short(block, reaches, folded[..count], edit passed[..count])
    } else if own_reaches[0] <= middling_reach {
      sift_middling(block, reaches, folded[..count], edit passed[..count])
    } else {
      sift_long(block, reaches, other.items[..count], edit passed[..count])
    }

    prove every k in 0..lanes {
      every j in 0..count {
        if @is_near(other, margin, first + k, j) { passed[j] != 0 }
      }
    } by {
      counts_are_low(signature_in(block, k), other.items[j])
    }

    hit_count = list_hits(passed[..count.round_up(64)], edit hits)
    for n, hit in hits[..hit_count] {
      invariant @has_pairs_before(other, margin, near, first)
      invariant every done in 0..n {
        every k in 0..lanes {
          if @is_near(other, margin, first + k, hits[done]) {
            has_pair(near, first + k, hits[done])
          }
        }
      }

      query = other.items[hit]
      var found = u64(masks.bitmask_x32(k => i32.wrap(distance_in(block, k, query)) <= reaches[k]))
      spec before = near
      while found != 0 {
        invariant every i: Int {
          every j: Int {
            if has_pair(before, i, j) { has_pair(near, i, j) }
          }
        }

        invariant every k in 0..lanes {
          if @is_near(other, margin, first + k, hit) {
            has_bit(found, k) or has_pair(near, first + k, hit)
          }
        }

        k = masks.first_set_bit(found)
        found = masks.clear_first_set_bit(found)
        if other.reaches[hit] >= own_reaches[k] + margin {
          @entries.prefetch(first + k)
          other.entries.prefetch(hit)
          near.push(Near { own: first + k, other: hit })
        }
      }
    }
  }

  near
}

spec fn is_listed(hits: [u32], count: Int, position: Int) -> Bool {
  any n in 0..min(count, hits.size) { hits[n] == position }
}

// Lists the positions of the masks that aren't 0, and returns how many there are. Four are written
// at a time whether or not there are that many, since a loop for each would often be mispredicted.
inline fn list_hits(passed: [u16], edit hits: [u32]) -> Size {
  claim every p in 0..passed.size {
    if passed[p] != 0 { is_listed(hits, result, p) }
  }

  var count = 0
  for from in 0..passed.size by 64 {
    invariant every p in 0..from {
      if passed[p] != 0 { is_listed(hits, count, p) }
    }

    run = passed[from..][..64]
    var found = masks.bitmask_x64(k => run[k] != 0), at = count
    count += found.count_ones()
    loop {
      invariant min(at, count) + found.count_ones() == count
      invariant every p in 0..from + 64 {
        if passed[p] != 0 {
          has_bit(found, p - from) or is_listed(hits, min(at, count), p)
        }
      }

      for n, edit hit in hits[at..][..4] {
        invariant min(at + n, count) + found.count_ones() == count
        invariant every p in 0..from + 64 {
          if passed[p] != 0 {
            has_bit(found, p - from) or is_listed(hits, min(at + n, count), p)
          }
        }

        proof bit_counts.one_cleared(found)
        hit = u32(from + masks.first_set_bit(found))
        found = masks.clear_first_set_bit(found)
      }

      at += 4
      if found == 0 { break }
    }
  }

  count
}

spec fn signature_in(block: Block, k: Int) -> Signature {
  require 0 <= k < lanes

  [
    block[0][k],
    block[1][k],
    block[2][k],
    block[3][k],
    block[4][k],
    block[5][k],
    block[6][k],
    block[7][k],
  ]
}

inline fn distance_in(rows: Block, k: Int, query: Signature) -> u32 {
  claim result == signatures.distance(signature_in(rows, k), query)

  var total: u32 = 0
  for word in 0..8 { total = total +% ones(rows[word][k] ^ query[word]) }
  total
}

inline fn fold(block: Block) -> [[u32; lanes]; 4] {
  claim every word in 0..4 {
    every k in 0..lanes { result[word][k] == block[word][k] ^ block[word + 4][k] }
  }

  var folded = [[u32(0); lanes]; 4]
  for word in 0..4 {
    for k in 0..lanes { folded[word][k] = block[word][k] ^ block[word + 4][k] }
  }

  folded
}

// A block's first half has the longer reaches.
spec fn are_paired(reaches: Reaches) -> Bool {
  every k in 0..lanes / 2 { reaches[k] >= reaches[k + lanes / 2] }
}

// The three rough counts. Bits in the same place of several words count only once.
spec fn short_count(a: Folded, b: Folded) -> Int {
  ((a[0] ^ b[0]) | (a[1] ^ b[1]) | (a[2] ^ b[2]) | (a[3] ^ b[3])).count_ones()
}

spec fn middling_count(a: Folded, b: Folded) -> Int {
  ((a[0] ^ b[0]) | (a[1] ^ b[1])).count_ones() + ((a[2] ^ b[2]) | (a[3] ^ b[3])).count_ones()
}

spec fn long_count(a: Signature, b: Signature) -> Int {
  ((a[0] ^ b[0]) | (a[1] ^ b[1]) | (a[2] ^ b[2])).count_ones()
    + ((a[3] ^ b[3]) | (a[4] ^ b[4]) | (a[5] ^ b[5])).count_ones()
    + ((a[6] ^ b[6]) | (a[7] ^ b[7])).count_ones()
}

// No rough count is above the distance.
proof fn counts_are_low(a: Signature, b: Signature) {
  claim short_count(fold_one(a), fold_one(b)) <= signatures.distance(a, b)
  claim middling_count(fold_one(a), fold_one(b)) <= signatures.distance(a, b)
  claim long_count(a, b) <= signatures.distance(a, b)

  (x, y) = (fold_one(a), fold_one(b))
  bit_counts.folded(a[0], a[4], b[0], b[4])
  bit_counts.folded(a[1], a[5], b[1], b[5])
  bit_counts.folded(a[2], a[6], b[2], b[6])
  bit_counts.folded(a[3], a[7], b[3], b[7])
  bit_counts.merged(x[0] ^ y[0], x[1] ^ y[1])
  bit_counts.merged((x[0] ^ y[0]) | (x[1] ^ y[1]), x[2] ^ y[2])
  bit_counts.merged(a[0] ^ b[0], a[1] ^ b[1])
  bit_counts.merged(a[3] ^ b[3], a[4] ^ b[4])
}

// These three mark each of the other signatures that may be in reach of some corner in the block.
inline fn sift_short(own: Block, reaches: Reaches, others: [Folded], edit passed: [u16]) {
  require passed.size == others.size
  proved require are_paired(reaches)
  claim every at in 0..others.size {
    every k in 0..lanes {
      if short_count(fold_one(signature_in(own, k)), others[at]) <= reaches[k] { passed[at] != 0 }
    }
  }

  rows = fold(own)
  for at, other in others {
    invariant every done in 0..at {
      every k in 0..lanes {
        if short_count(fold_one(signature_in(own, k)), others[done]) <= reaches[k] {
          passed[done] != 0
        }
      }
    }

    [a, b, c, d] = other
    passed[at] = within(reaches, k => {
      ones((rows[0][k] ^ a) | (rows[1][k] ^ b) | (rows[2][k] ^ c) | (rows[3][k] ^ d))
    })
  }
}

inline fn sift_middling(own: Block, reaches: Reaches, others: [Folded], edit passed: [u16]) {
  require passed.size == others.size
  proved require are_paired(reaches)
  claim every at in 0..others.size {
    every k in 0..lanes {
      if middling_count(fold_one(signature_in(own, k)), others[at]) <= reaches[k] {
        passed[at] != 0
      }
    }
  }

  rows = fold(own)
  for at, other in others {
    invariant every done in 0..at {
      every k in 0..lanes {
        if middling_count(fold_one(signature_in(own, k)), others[done]) <= reaches[k] {
          passed[done] != 0
        }
      }
    }

    [a, b, c, d] = other
    passed[at] = within(reaches, k => {
      ones((rows[0][k] ^ a) | (rows[1][k] ^ b)) + ones((rows[2][k] ^ c) | (rows[3][k] ^ d))
    })
  }
}

inline fn sift_long(rows: Block, reaches: Reaches, others: [Signature], edit passed: [u16]) {
  require passed.size == others.size
  proved require are_paired(reaches)
  claim every at in 0..others.size {
    every k in 0..lanes {
      if long_count(signature_in(rows, k), others[at]) <= reaches[k] { passed[at] != 0 }
    }
  }

  for at, other in others {
    [a, b, c, d, e, f, g, h] = other
    passed[at] = within(reaches, k => {
      ones((rows[0][k] ^ a) | (rows[1][k] ^ b) | (rows[2][k] ^ c))
        + ones((rows[3][k] ^ d) | (rows[4][k] ^ e) | (rows[5][k] ^ f))
        + ones((rows[6][k] ^ g) | (rows[7][k] ^ h))
    })
  }
}

// Returns 0 if no count is within its reach. A block's first half has the longer reaches, so one
// comparison does for both.
inline fn within(reaches: Reaches, count: fn(Int) -> u32) -> u16 {
  claim if are_paired(reaches) {
    every k in 0..lanes {
      if count(k) <= reaches[k] { result != 0 }
    }
  }

  masks.bitmask_x16(k => i32.wrap(min(count(k), count(k + lanes / 2))) <= reaches[k])
}
