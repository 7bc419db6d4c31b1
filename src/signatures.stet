// Bit signatures, and the vector code that measures one of them against many.

// The answers to 256 questions of the form "is this place darker than that one?".
pub type Signature = [u32; 8]

// The number of bits in which two signatures differ. This is the plain version.
pub spec fn distance(a: Signature, b: Signature) -> Int {
  (a[0] ^ b[0]).count_ones()
    + (a[1] ^ b[1]).count_ones()
    + (a[2] ^ b[2]).count_ones()
    + (a[3] ^ b[3]).count_ones()
    + (a[4] ^ b[4]).count_ones()
    + (a[5] ^ b[5]).count_ones()
    + (a[6] ^ b[6]).count_ones()
    + (a[7] ^ b[7]).count_ones()
}

pub const lanes = 16

// Sixteen signatures on their sides, so that one vector holds the same word of them all.
pub type Block = [[u32; lanes]; 8]

// A photo's signatures. The last block is padded with zeros.
pub type Signatures { pub readonly size: Size, blocks: List<Block> }
  claim @blocks.size == (@size + lanes - 1) / lanes

pub fn Signatures.new(items: [Signature]) -> Signatures {
  claim result.size == items.size
  claim every i in 0..items.size { result.item(i) == items[i] }

  Signatures { size: items.size, blocks: in_blocks(items) }
}

pub fn in_blocks(items: [Signature]) -> List<Block> {
  claim result.size == (items.size + lanes - 1) / lanes
  claim every i in 0..items.size {
    every word in 0..8 { result[i / lanes][word][i % lanes] == items[i][word] }
  }

  var blocks = List<Block>.filled((items.size + lanes - 1) / lanes, [[0; lanes]; 8])
  for i, item in items {
    for word in 0..8 { blocks[i / lanes][word][i % lanes] = item[word] }
  }

  blocks
}

pub inline fn Signatures.item(self, at: Int) -> Signature {
  require 0 <= at < @size

  signature_in(@blocks[at / lanes], at % lanes)
}

// Replaces `distances` with the distance from `query` to each signature. The caller keeps the list,
// so that millions of calls can share one allocation.
pub fn Signatures.measure(self, query: Signature, edit distances: List<u16>) {
  claim distances.size == @size
  claim every i in 0..@size { distances[i] == distance(query, @item(i)) }

  distances.truncate(@blocks.size * lanes)
  distances.grow_to(@blocks.size * lanes, 0)
  measure_blocks(query, @blocks, edit distances)
  distances.truncate(@size)
}

pub inline fn signature_in(block: Block, lane: Int) -> Signature {
  require 0 <= lane < lanes

  [
    block[0][lane],
    block[1][lane],
    block[2][lane],
    block[3][lane],
    block[4][lane],
    block[5][lane],
    block[6][lane],
    block[7][lane],
  ]
}

simd fn measure_blocks(query: Signature, blocks: [Block], edit distances: [u16]) {
  require distances.size == blocks.size * lanes
  claim every i in 0..distances.size {
    distances[i] == distance(query, signature_in(blocks[i / lanes], i % lanes))
  }

  for at, block in blocks {
    // The blocks so far have been measured.
    invariant every i in 0..at * lanes {
      distances[i] == distance(query, signature_in(blocks[i / lanes], i % lanes))
    }

    sums = measure_block(query, block)
    for k in 0..lanes { distances[at * lanes + k] = u16.wrap(sums[k]) }
  }
}

inline fn measure_block(query: Signature, block: Block) -> [u32; lanes] {
  claim every k in 0..lanes { result[k] == distance(query, signature_in(block, k)) }

  var sums = [u32(0); lanes]
  for k in 0..lanes {
    sums[k] = ones(block[0][k] ^ query[0])
      + ones(block[1][k] ^ query[1])
      + ones(block[2][k] ^ query[2])
      + ones(block[3][k] ^ query[3])
      + ones(block[4][k] ^ query[4])
      + ones(block[5][k] ^ query[5])
      + ones(block[6][k] ^ query[6])
      + ones(block[7][k] ^ query[7])
  }

  sums
}

pub inline fn ones(word: u32) -> u32 { u32(word.count_ones()) }

// Returns the least of some distances, or the largest u16 if there are none.
pub simd fn least(distances: [u16]) -> u16 {
  claim every each in distances { result <= each }
  claim distances.has(result) or distances.is_empty() and result == u16.max_value()

  var found = u16.max_value()
  for each in distances { found = min(found, each) }
  found
}
