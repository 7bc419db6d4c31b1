// Compares two photos' signatures quickly, and proposes the few corners that may be evidence.
//
// A corner that has a look-alike can only be matched at a small distance, which is its reach. Most
// pairs are so far beyond that, that a rough count of their differing bits shows it. Nothing here
// decides a match: `matching` measures each corner that's proposed against every other.
import masks
import ./matching { clearly_worse_than, max_distance }
import ./signatures { Block, Signature, Signatures, lanes, measure_block, ones }

// A corner's position in its photo's list, the signature there that's most like its own, and the
// position of the next most like it.
data Entry { corner: u32, twin: Signature, cousin: u32 }

// The corners that could ever be evidence, from the longest reach to the shortest. `items` and
// `reaches` are padded to whole blocks, with a reach that nothing is within.
pub type Shortlist { entries: List<Entry>, items: List<Signature>, reaches: List<i8> }

// `look_alikes` has each corner's distance from its look-alike.
pub fn Shortlist.new(all: Signatures, look_alikes: [u16]) -> Shortlist {
  var kept = List<(i8, Entry)>(), distances = List<u16>()
  for corner, look_alike in look_alikes {
    reach = reach_within(look_alike) else continue
    all.measure(all.item(corner), edit distances)
    distances[corner] = left_out
    (nearest, apart) = take_nearest(edit distances)

    // Whatever is near this corner would be nearly as near that one.
    if apart < clearly_worse_than(0) { continue }
    cousin = u32(take_nearest(edit distances).0)
    kept.push((reach, Entry { corner: u32(corner), twin: all.item(nearest), cousin }))
  }

  kept.sort_by_int(each => -Int(each.0))
  padded = kept.size.round_up(lanes)
  Shortlist {
    entries: kept.map(each => each.1),
    items: List.filled_by(padded, i => if i < kept.size {
      all.item(kept[i].1.corner)
    } else {
      [0; 8]
    }),
    reaches: List.filled_by(padded, i => if i < kept.size { kept[i].0 } else { -1 }),
  }
}

// This is farther than any two signatures can be.
const left_out: u16 = 257

// Returns the longest distance at which this look-alike wouldn't spoil a match.
fn reach_within(look_alike: u16) -> i8? {
  for reach in reverse 0..=max_distance {
    if clearly_worse_than(u16(reach)) <= look_alike { return i8(reach) }
  }

  none
}

// Returns the position of the least distance, and that distance, and leaves it out from then on.
fn take_nearest(edit distances: [u16]) -> (Size, u16) {
  least = signatures.least(distances)
  at = distances.find_unit(least) else panic("a corner is among its own photo's")
  distances[at] = left_out
  (at, least)
}

// Positions in two shortlists, and the distance between their signatures.
data Near { own: Size, other: Size, distance: u16 }

// Returns, in order, every corner of the first photo that has a match which is evidence, and
// perhaps a few more.
pub fn suspects(
  first: Shortlist,
  all_of_first: Signatures,
  second: Shortlist,
  all_of_second: Signatures,
) -> List<Size> {
  // Each pair is tried from the side of the corner that has the shorter reach.
  var near = first.near(second, 0)
  for each in second.near(first, 1) { near.push(Near { ..each, own: each.other, other: each.own }) }

  var found = List<Size>()
  for each in near {
    (own, other) = (first.entries[each.own], second.entries[each.other])
    if not own.has_rival(all_of_first, second.items[each.other], each.distance)
        and not other.has_rival(all_of_second, first.items[each.own], each.distance) {
      found.push(own.corner)
    }
  }

  found.sort()
  found.dedup()
  found
}

// If a match has a rival, it's nearly always one of these two. In a photo with too few corners,
// they may be the corner itself.
fn Entry.has_rival(self, all: Signatures, query: Signature, best: u16) -> Bool {
  all.size > 2 and (is_rival(query, @twin, best) or is_rival(query, all.item(@cousin), best))
}

simd fn is_rival(query: Signature, rival: Signature, best: u16) -> Bool {
  signatures.distance(query, rival) < clearly_worse_than(best)
}

// Up to these reaches, one count of bits or two is enough to rule out nearly every pair.
const short_reach = 15
const middling_reach = 30

type Reaches = [i32; lanes]

// Each word is the exclusive or of two of a signature's. Where folded words differ, so do those.
type Folded = [u32; 4]

// Returns the pairs that are within this list's corner's reach, where the other's reach is longer
// by at least `margin`.
simd fn Shortlist.near(self, other: Shortlist, margin: i8) -> List<Near> {
  folded = other.items.map(item => [
    item[0] ^ item[4],
    item[1] ^ item[5],
    item[2] ^ item[6],
    item[3] ^ item[7],
  ])
  var near = List<Near>(), count = 0
  var passed = List.filled(other.entries.size.round_up(64), u16(0))
  for first in 0..@entries.size by lanes {
    (items, own_reaches) = (@items[first..][..lanes], @reaches[first..][..lanes])
    var block: Block = [[0; lanes]; 8], reaches: Reaches = [0; lanes]
    for word in 0..8 {
      for k in 0..lanes { block[word][k] = items[k][word] }
    }

    for k in 0..lanes { reaches[k] = own_reaches[k] }

    shortest = @reaches[min(first + lanes, @entries.size) - 1] + margin
    while count < other.entries.size and other.reaches[count] >= shortest { count += 1 }

    if own_reaches[0] <= short_reach {
      sift_short(block, reaches, folded[..count], edit passed[..count])
    } else if own_reaches[0] <= middling_reach {
      sift_middling(block, reaches, folded[..count], edit passed[..count])
    } else {
      sift_long(block, reaches, other.items[..count], edit passed[..count])
    }

    for from in 0..count by 64 {
      run = passed[from..][..64]
      var hits = masks.bitmask_x64(k => run[k] != 0)
      while hits != 0 {
        hit = from + masks.first_set_bit(hits)
        hits = masks.clear_first_set_bit(hits)
        distances = measure_block(other.items[hit], block)
        var within = u64(masks.bitmask_x16(k => i32.wrap(distances[k]) <= reaches[k]))
        while within != 0 {
          k = masks.first_set_bit(within)
          within = masks.clear_first_set_bit(within)
          if other.reaches[hit] >= own_reaches[k] + margin {
            near.push(Near { own: first + k, other: hit, distance: u16(distances[k]) })
          }
        }
      }
    }
  }

  near
}

inline fn fold(block: Block) -> [[u32; lanes]; 4] {
  var folded = [[u32(0); lanes]; 4]
  for word in 0..4 {
    for k in 0..lanes { folded[word][k] = block[word][k] ^ block[word + 4][k] }
  }

  folded
}

// These three give a mask, for each of the other signatures, of the sixteen that may be in reach of
// it. Bits in the same place of several words count only once, so no count is above the distance.
inline fn sift_short(own: Block, reaches: Reaches, others: [Folded], edit passed: [u16]) {
  require passed.size == others.size

  rows = fold(own)
  for at, other in others {
    [a, b, c, d] = other
    passed[at] = masks.bitmask_x16(k => {
      differing = (rows[0][k] ^ a) | (rows[1][k] ^ b) | (rows[2][k] ^ c) | (rows[3][k] ^ d)
      i32.wrap(ones(differing)) <= reaches[k]
    })
  }
}

inline fn sift_middling(own: Block, reaches: Reaches, others: [Folded], edit passed: [u16]) {
  require passed.size == others.size

  rows = fold(own)
  for at, other in others {
    [a, b, c, d] = other
    passed[at] = masks.bitmask_x16(k => {
      count = ones((rows[0][k] ^ a) | (rows[1][k] ^ b)) + ones((rows[2][k] ^ c) | (rows[3][k] ^ d))
      i32.wrap(count) <= reaches[k]
    })
  }
}

inline fn sift_long(rows: Block, reaches: Reaches, others: [Signature], edit passed: [u16]) {
  require passed.size == others.size

  for at, other in others {
    [a, b, c, d, e, f, g, h] = other
    passed[at] = masks.bitmask_x16(k => {
      count = ones((rows[0][k] ^ a) | (rows[1][k] ^ b) | (rows[2][k] ^ c))
        + ones((rows[3][k] ^ d) | (rows[4][k] ^ e) | (rows[5][k] ^ f))
        + ones((rows[6][k] ^ g) | (rows[7][k] ^ h))
      i32.wrap(count) <= reaches[k]
    })
  }
}
