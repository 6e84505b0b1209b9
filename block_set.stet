// A set of block numbers that finds the next one for a downward sweep in a few steps, however large
// or sparse the set is.

// A tree of bits. Each bit above the bottom row says whether a word in the row below has any set.
pub type BlockSet {
  bottom: List<u64>,

  // From the row above the bottom up to the root, which is one word.
  upper: List<List<u64>>,
}

pub fn BlockSet.new(block_count: Size) -> BlockSet {
  var size = block_count / 64 + 1
  var blocks = BlockSet { bottom: List.filled(size, 0), upper: [] }
  while size > 1 {
    size = size.ceil_div(64)
    blocks.upper.push(List.filled(size, 0))
  }

  blocks
}

pub inline fn BlockSet.is_empty(self) -> Bool { (@upper.last() else @bottom)[0] == 0 }

// Adds a block if `is_added`, without a branch on that.
pub inline fn BlockSet.add_if(edit self, block: Size, is_added: Bool) {
  before = @bottom[block >> 6]
  @bottom[block >> 6] = before | (u64(Int(is_added)) << (block & 63))
  if before == 0 and is_added { @add_above(block >> 6) }
}

fn BlockSet.add_above(edit self, word: Size) {
  var at = word
  for edit row in @upper {
    row[at >> 6] |= u64(1) << (at & 63)
    at >>= 6
  }
}

pub inline fn BlockSet.remove(edit self, block: Size) {
  @bottom[block >> 6] &= ~(u64(1) << (block & 63))
  if @bottom[block >> 6] != 0 { return }
  var at = block >> 6
  for edit row in @upper {
    row[at >> 6] &= ~(u64(1) << (at & 63))
    if row[at >> 6] != 0 { return }
    at >>= 6
  }
}

// Returns the highest member below `block`, or else the highest of all. But it first looks that way
// among the 64 blocks that share a word with `block`, so that a list that runs upward is quick too.
pub inline fn BlockSet.next(self, block: Size) -> Size? {
  near = bits_below(@bottom, block)
  if near != 0 { return highest(block >> 6, near) }
  if @bottom[block >> 6] != 0 { return highest(block >> 6, @bottom[block >> 6]) }

  var level = 0, word = block >> 6, bits: u64 = 0
  while level < @upper.size and bits == 0 {
    bits = bits_below(@upper[level], word)
    word >>= 6
    level += 1
  }

  if bits == 0 {
    bits = if level == 0 { @bottom[0] } else { @upper[level - 1][0] }
  }

  if bits == 0 { return none }
  for row in reverse 0..level {
    word = highest(word, bits)
    bits = if row == 0 { @bottom[word] } else { @upper[row - 1][word] }
  }

  highest(word, bits)
}

inline fn bits_below(row: [u64], at: Size) -> u64 { row[at >> 6] & ((u64(1) << (at & 63)) - 1) }

inline fn highest(word: Size, bits: u64) -> Size { word * 64 + 63 - bits.leading_zeros() }
