// One mark bit for each cell, and the search that sets them.
//
// The cells are taken in blocks of 64, so that a block's marks are one word. Following the pointers
// inside a block is then arithmetic on that word, with no branch on what each cell holds.

import ./block_set { BlockSet }
import ./cell { Cell, max_count }
import ./cells { Cells }
import ./forwarding { Forwarding, block_mask, block_size }
import ./word { Word }

// How far ahead of the sweep, in blocks, the cells are fetched into the cache. That's only done
// while the sweep's steps are short, or most of what's fetched would be garbage.
const prefetch_distance = 24
const max_prefetch_step = 16

pub type Marks {
  // A word for each block.
  bits: List<u64>,

  // The marked cells whose pointers have been followed, and the blocks that have any others.
  scanned: List<u64>,
  waiting: BlockSet,

  // Whether each block has a marked pointer to a later block.
  points_up: List<Bool>,

  // Scratch space, for what each cell of the block that's being scanned would mark in it.
  spans: [u64; block_size] = [0; block_size],
}

// There's a bit for the address just past the last cell too, since a boundary can be there.
pub fn Marks.new(cell_count: Size) -> Marks {
  blocks = cell_count / block_size + 1
  Marks {
    bits: List.filled(blocks, 0),
    scanned: List.filled(blocks, 0),
    waiting: BlockSet.new(blocks),
    points_up: List.filled(blocks, false),
  }
}

pub inline fn Marks.has(self, address: Int) -> Bool {
  (@bits[address >> 6] >> (address & 63)) & 1 != 0
}

// Marks all that the roots lead to. The cells' buffer has to have a block's worth of free words.
pub fn Marks.mark_from(edit self, cells: Cells, roots: [Cell]) {
  if cells.is_wide() { @sweep(cells.wide, roots) } else { @sweep(cells.narrow, roots) }
}

pub inline fn Marks.into_forwarding(take self) -> Forwarding {
  @scanned = []  // It's freed first, so that the forwarding's counts can have its memory.
  Forwarding.new(take @bits, take @points_up)
}

// Most pointers lead down, so sweeping down finds most of a block's marks before it's scanned.
simd fn Marks.sweep<W: Word>(edit self, words: [W], roots: [Cell]) {
  for root in roots {
    if root.is_pointer() { @add_target(words, root) }
  }

  var block: Size = @bits.size - 1
  while @waiting.next(block) is some(next) {
    if (next - block).abs() <= max_prefetch_step {
      lead = if next < block { -prefetch_distance } else { prefetch_distance }
      for ahead in min(block, next) + lead..max(block, next) + lead {
        for offset in 0..block_size by 16 { words.prefetch(ahead * block_size + offset) }
      }
    }

    block = next
    if not @revisit(words, block) { @scan(words, block) }
    @waiting.remove(block)
  }
}

// Follows a few new marks in a block that's been scanned before, one cell at a time, which is
// quicker than another scan. Returns false if the block still needs one.
inline fn Marks.revisit<W: Word>(edit self, words: [W], block: Size) -> Bool {
  marked = @bits[block]
  var left = marked & ~@scanned[block]
  if left == marked or left.count_ones() > max_count { return false }
  while left != 0 {
    held = words[block * block_size + left.trailing_zeros()].cell()
    left &= left - 1
    if held.is_pointer() {
      @add_target(words, held)
      @points_up[block] |= held.address() >> 6 > block
    }
  }

  @scanned[block] = marked
  @bits[block] == marked
}

// Follows the pointers in a block's marked cells, until all that's left to follow is in other
// blocks.
inline fn Marks.scan<W: Word>(edit self, words: [W], block: Size) {
  base = block * block_size
  own = words[base..base + block_size]
  pointers = block_mask(k => is_edge(own[k].offset_from(base), k))
  inner = pointers & block_mask(k => ends_before(own[k].offset_from(base), block_size))
  var marked = @bits[block], scanned = @scanned[block], covered = marked
  for k in 0..block_size {
    offset = own[k].offset_from(base)
    @spans[k] = span_of(Int((offset >> 4) & 63), Int((offset >> 1) & 7))
    covered |= if (offset & 1 == 0) & ends_before(offset, k) { @spans[k] } else { 0 }
  }

  // If every cell from the top down to some point is marked, or is kept by a pointer above it, then
  // all of those are live. That settles most blocks of an old list or tree at once.
  if ~covered & (~covered +% 1) == 0 {
    marked = covered
    scanned |= covered & inner & block_mask(k => ends_before(own[k].offset_from(base), k))
  }

  var highest = 0
  loop {
    var left = marked & inner & ~scanned
    while left != 0 {
      // Each step waits for the last one's marks, so it follows two pointers, one from each end.
      last = (63 - left.leading_zeros()) & 63
      span = @spans[left.trailing_zeros() & 63] | @spans[last]
      left = (left & (left - 1) & ~(u64(1) << last)) | (span & inner & ~marked)
      marked |= span
    }

    @bits[block] = marked
    var leaving = marked & pointers & ~inner & ~scanned
    while leaving != 0 {
      pointer = own[leaving.trailing_zeros() & 63].cell()
      leaving &= leaving - 1
      highest = max(highest, pointer.address())
      @add_target(words, pointer)
    }

    // Those may have marked more of this block, as by a compound that starts in the one below.
    scanned = marked
    marked = @bits[block]
    if marked & pointers & ~scanned == 0 { break }
  }

  @scanned[block] = marked
  @points_up[block] |= highest >= base + block_size
}

// Given the offset of a block's cell `k`, whether it points at another cell.
inline fn is_edge(offset: u32, k: Int) -> Bool { (offset & 1 == 0) & (offset != u32(k * 16)) }

// Given a pointer's offset from a block, whether its count covers all that it keeps, and that lies
// in the block's first `end` cells.
inline fn ends_before(offset: u32, end: Int) -> Bool {
  count = (offset >> 1) & 7
  (count < max_count) & ((offset >> 4) + count < u32(end))
}

// The marks for a block's cell `first` and the next `count`, as far as they're in the block.
inline fn span_of(first: Int, count: Int) -> u64 { ((u64(2) << count) - 1) <<% first }

// Marks the cells that a pointer points at. A reference keeps only one cell, so a variable can
// outlive the compound that it was made in.
inline fn Marks.add_target<W: Word>(edit self, words: [W], pointer: Cell) {
  first = pointer.address()
  count = pointer.count()
  if count == max_count {
    if not @has(first) { @add_range(first, first + words[first].cell().arity()) }
    return
  }

  @add_span(first >> 6, span_of(first & 63, count))
  if (first & 63) + count >= block_size {
    @add_span((first >> 6) + 1, span_of(0, (first + count) & 7))
  }
}

// Marks the cells from `first` to `last`, including both.
fn Marks.add_range(edit self, first: Size, last: Size) {
  var span = u64.max_value() <<% (first & 63)
  for block in (first >> 6)..(last >> 6) {
    @add_span(block, span)
    span = u64.max_value()
  }

  @add_span(last >> 6, span & (u64.max_value() >> (63 - (last & 63))))
}

inline fn Marks.add_span(edit self, block: Size, span: u64) {
  before = @bits[block]
  @bits[block] = before | span
  @waiting.add_if(block, span & ~before != 0)
}
