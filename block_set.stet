// A set of block numbers that finds the next one for a downward sweep in a few steps, however large
// or sparse the set is.

import ./specs/compaction { is_marked }

// A tree of bits. Each bit above the bottom row says whether a word in the row below has any set.
pub type BlockSet {
  bottom: List<u64>,

  // From the row above the bottom up to the root, which is one word.
  upper: List<List<u64>>,
}
  claim every level in 0..@upper.size { summarizes(@upper[level], row_at(@bottom, @upper, level)) }
  claim row_at(@bottom, @upper, @upper.size).size == 1

spec fn row_at(bottom: [u64], upper: [List<u64>], level: Int) -> [u64] {
  if 0 < level <= upper.size { upper[level - 1] } else { bottom }
}

// Whether each word of `below` that has any bits is noted in `above`.
spec fn summarizes(above: [u64], below: [u64]) -> Bool { summarizes_all_but(above, below, -1) }

spec fn summarizes_all_but(above: [u64], below: [u64], missing: Int) -> Bool {
  every word in 0..below.size {
    below[word] == 0 or word == missing or is_marked(above, word)
  }
}

pub spec fn BlockSet.has(self, block: Int) -> Bool { is_marked(@bottom, block) }

proof fn an_empty_root_has_empty_rows(blocks: BlockSet, level: Int) {
  require row_at(blocks.bottom, blocks.upper, blocks.upper.size)[0] == 0,
    0 <= level <= blocks.upper.size
  decreases blocks.upper.size - level
  claim every word in row_at(blocks.bottom, blocks.upper, level) { word == 0 }

  if level < blocks.upper.size { an_empty_root_has_empty_rows(blocks, level + 1) }
}

pub fn BlockSet.new(block_count: Size) -> BlockSet {
  var size = block_count / 64 + 1, upper = List<List<u64>>()
  bottom = List<u64>.filled(size, 0)
  while size > 1 {
    invariant every row in upper {
      every word in row { word == 0 }
    }

    size = size.ceil_div(64)
    upper.push(List.filled(size, 0))
  }

  BlockSet { bottom, upper }
}

pub inline fn BlockSet.is_empty(self) -> Bool {
  claim if result {
    every block: Size { not @has(block) }
  }

  proof if row_at(@bottom, @upper, @upper.size)[0] == 0 { an_empty_root_has_empty_rows(self, 0) }
  (@upper.last() else @bottom)[0] == 0
}

// Adds a block if `is_added`, without a branch on that.
pub inline fn BlockSet.add_if(edit self, block: Size, is_added: Bool) {
  claim every other: Size {
    @has(other) == ((old self).has(other) or (is_added and other == block))
  }

  before = @bottom[block >> 6]
  @bottom[block >> 6] = before | (u64(Int(is_added)) << (block & 63))
  if before == 0 and is_added { add_above(edit @upper, block >> 6, proof_only(@bottom)) }
}

fn add_above(edit upper: [List<u64>], word: Size, bottom: ProofOnly<List<u64>>) {
  proved require every level in 0..upper.size {
    summarizes_all_but(
      upper[level],
      row_at(bottom, upper, level),
      if level == 0 { word } else { -1 },
    )
  }

  claim every level in 0..upper.size {
    summarizes(upper[level], row_at(bottom, upper, level))
      and upper[level].size == (old upper)[level].size
  }

  var at = word
  for done, edit row in upper {
    invariant every level in 0..upper.size {
      summarizes_all_but(
        upper[level],
        row_at(bottom, upper, level),
        if level == done { at } else { -1 },
      ) and upper[level].size == (old upper)[level].size
    }

    row[at >> 6] |= u64(1) << (at & 63)
    at >>= 6
  }
}

pub inline fn BlockSet.remove(edit self, block: Size) {
  claim every other: Size { @has(other) == ((old self).has(other) and other != block) }

  @bottom[block >> 6] &= ~(u64(1) << (block & 63))
  if @bottom[block >> 6] != 0 { return }
  var at = block >> 6
  for done, edit row in @upper {
    invariant row_at(@bottom, @upper, done).get(at) == 0

    row[at >> 6] &= ~(u64(1) << (at & 63))
    if row[at >> 6] != 0 { return }
    at >>= 6
  }
}

// Returns the highest member below `block`, or else the highest of all. But it first looks that way
// among the 64 blocks that share a word with `block`, so that a list that runs upward is quick too.
pub inline fn BlockSet.next(self, block: Size) -> Size? {
  claim if result is none {
    every other: Size { not @has(other) }
  }

  near = bits_below(@bottom, block)
  if near != 0 { return highest(block >> 6, near) }
  if @bottom[block >> 6] != 0 { return highest(block >> 6, @bottom[block >> 6]) }

  var level = 0, word = block >> 6, bits: u64 = 0
  while level < @upper.size and bits == 0 {
    bits = bits_below(@upper[level], word)
    word >>= 6
    level += 1
  }

  if bits == 0 {
    bits = if level == 0 { @bottom[0] } else { @upper[level - 1][0] }
  }

  proof if bits == 0 { an_empty_root_has_empty_rows(self, 0) }
  if bits == 0 { return none }
  for row in reverse 0..level {
    word = highest(word, bits)
    bits = if row == 0 { @bottom[word] } else { @upper[row - 1][word] }
  }

  highest(word, bits)
}

inline fn bits_below(row: [u64], at: Size) -> u64 { row[at >> 6] & ((u64(1) << (at & 63)) - 1) }

inline fn highest(word: Size, bits: u64) -> Size { word * 64 + 63 - bits.leading_zeros() }
