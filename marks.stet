// One mark bit for each cell, and the addresses that the marked cells will slide down to.
//
// The cells are taken in blocks of 64, so that a block's marks are one word. Following the pointers
// inside a block is then arithmetic on that word, with no branch on what each cell holds.

import masks { bitmask_x64 }
import ./block_set { BlockSet }
import ./cell { Cell, max_count }
import ./cells { Cells }
import ./word { Word }

pub const block_size = 64

pub type Marks {
  // A word for each block.
  words: List<u64>,

  // The marked cells whose pointers have been followed, and the blocks that have any others.
  scanned: List<u64>,
  waiting: BlockSet,

  // Whether each block has a marked pointer to a later block.
  points_up: List<Bool>,
}

// A marked cell's new address is the number of marked cells below it. This counts them in constant
// time, so the cells need no forwarding pointers, and the heap is compacted in one pass.
pub type Forwarding {
  pub readonly words: List<u64>,
  pub readonly points_up: List<Bool>,

  // For each block, the number of marks in the blocks before it.
  counts: List<u64>,
}

inline fn bit_of(address: Int) -> u64 { u64(1) << (address & 63) }

// There's a bit for the address just past the last cell too, since a boundary can be there, and an
// empty block after that.
pub fn Marks.new(cell_count: Size) -> Marks {
  blocks = cell_count / block_size + 2
  Marks {
    words: List.filled(blocks, 0),
    scanned: List.filled(blocks, 0),
    waiting: BlockSet.new(blocks),
    points_up: List.filled(blocks, false),
  }
}

pub inline fn Marks.has(self, address: Int) -> Bool {
  (@words[address >> 6] & bit_of(address)) != 0
}

// Marks the cells that a pointer points at. A reference keeps only one cell, so a variable can
// outlive the compound that it was made in.
pub inline fn Marks.add_target(edit self, cells: Cells, pointer: Cell) {
  first = pointer.address()
  count = pointer.count()
  if count == max_count {
    if not @has(first) { @add_range(first, first + cells.get(first).arity()) }
    return
  }

  @add_span(first >> 6, span_of(pointer))
  if (first & 63) + count >= block_size {
    @add_span((first >> 6) + 1, (u64(2) << ((first + count) & 63)) - 1)
  }
}

// The marks that a pointer's count covers in its target's block.
inline fn span_of(pointer: Cell) -> u64 {
  ((u64(2) << pointer.count()) - 1) <<% (pointer.address() & 63)
}

fn Marks.add_range(edit self, first: Size, last: Size) {
  var span = u64.max_value() <<% (first & 63)
  for block in (first >> 6)..(last >> 6) {
    @add_span(block, span)
    span = u64.max_value()
  }

  @add_span(last >> 6, span & (u64.max_value() >> (63 - (last & 63))))
}

inline fn Marks.add_span(edit self, block: Size, span: u64) {
  before = @words[block]
  @words[block] = before | span
  @waiting.add_if(block, span & ~before != 0)
}

// Marks all that the marked cells lead to. `cells` has to hold whole blocks.
//
// Most pointers lead down, so sweeping down finds most of a block's marks before it's scanned.
pub fn Marks.finish(edit self, cells: Cells) {
  if cells.is_wide() { @sweep(cells, cells.wide) } else { @sweep(cells, cells.narrow) }
}

simd fn Marks.sweep<W: Word>(edit self, cells: Cells, words: [W]) {
  var block: Size = 0
  loop {
    previous = block
    block = @waiting.next_below(block) else return
    if 0 < previous - block <= 8 {
      for at in (block - 8) * block_size..(previous - 8) * block_size by 16 { words.prefetch(at) }
    }

    @scan(cells, words, block)
    @waiting.remove(block)
  }
}

// Given a pointer's offset from a block, whether its count covers all that it keeps, inside the
// block.
inline fn stays_in_block(offset: u32) -> Bool {
  count = offset & 14
  (offset | (offset +% count * 8) | (((count + 2) & 16) * 64)) < block_size * 16
}

inline fn Marks.scan<W: Word>(edit self, cells: Cells, words: [W], block: Size) {
  base = block * block_size
  own = words[base..base + block_size]
  pointers = bitmask_x64(k => {
    offset = own[k].offset_from(base)
    (offset & 1 == 0) & (offset != u32(k * 16))
  })

  inner = pointers & bitmask_x64(k => stays_in_block(own[k].offset_from(base)))
  var marked = @words[block], scanned = @scanned[block]

  // On the first visit to a block that's likely to be dense, it's quicker to try every pointer from
  // the top down, since reading the next one doesn't have to wait for the last one's result.
  if scanned == 0 and @words[block + 1].count_ones() > 40 {
    var untried = inner
    while untried != 0 {
      at = (63 - untried.leading_zeros()) & 63
      untried ^= bit_of(at)
      scanned |= marked & bit_of(at)
      marked |= span_of(own[at].cell()) & (0 -% ((marked >> at) & 1))
    }
  }

  var highest = 0
  loop {
    var left = marked & inner & ~scanned
    while left != 0 {
      at = left.trailing_zeros() & 63
      left &= left - 1
      left |= span_of(own[at].cell()) & inner & ~marked
      marked |= span_of(own[at].cell())
    }

    @words[block] = marked
    var leaving = marked & pointers & ~inner & ~scanned
    while leaving != 0 {
      pointer = own[leaving.trailing_zeros() & 63].cell()
      leaving &= leaving - 1
      highest = max(highest, pointer.address())
      @add_target(cells, pointer)
    }

    // A compound that starts in the block below may end in this one.
    scanned = marked
    marked = @words[block]
    if marked & pointers & ~scanned == 0 { break }
  }

  @scanned[block] = marked
  @points_up[block] |= highest >= base + block_size
}

pub inline fn Marks.into_forwarding(take self) -> Forwarding {
  var counts = take @scanned, total: u64 = 0
  for block, word in @words {
    counts[block] = total
    total += u64(word.count_ones())
  }

  Forwarding { words: take @words, points_up: take @points_up, counts }
}

// The number of marked cells below an address.
pub inline fn Forwarding.new_address(self, address: Int) -> Size {
  Int(@counts[address >> 6]) + (@words[address >> 6] & (bit_of(address) - 1)).count_ones()
}

pub inline fn Forwarding.moved(self, held: Cell) -> Cell {
  address = held.address() & held.pointer_mask()
  held.lowered_by(address - @new_address(address))
}

// Moves the marked cells down over the gaps, and updates the pointers in them.
pub fn Forwarding.slide(self, edit cells: Cells) {
  cells.size = if cells.is_wide() {
    @slide_words(edit cells.wide)
  } else {
    @slide_words(edit cells.narrow)
  }
}

simd fn Forwarding.slide_words<W: Word>(self, edit cells: [W]) -> Size {
  var block: Size = 0, size: Size = 0
  while block < @words.size {
    if @words[block] != u64.max_value() {
      var left = @words[block]
      while left != 0 {
        cells[size] = W.holding(@moved(cells[block * block_size + left.trailing_zeros()].cell()))
        size += 1
        left &= left - 1
      }

      block += 1
      continue
    }

    // A run of full blocks all moves by the same distance, so only pointers out of it are looked
    // up.
    start = block * block_size
    var end_block = block + 1
    while @words[end_block] == u64.max_value() { end_block += 1 }
    limit = u32(min((end_block - block) * block_size * 16, 1 << 31))
    distance = start - size
    for full in block..end_block {
      if start > 0 or @points_up[full] {
        base = full * block_size
        source = cells[base..base + block_size]
        var row = [source[0]; 64]
        var leaving = bitmask_x64(k => {
          offset = source[k].offset_from(start)
          (offset & 1 == 0) & (offset >= limit)
        })

        for k in 0..64 { row[k] = source[k].lowered(distance) }

        while leaving != 0 {
          at = leaving.trailing_zeros() & 63
          row[at] = W.holding(@moved(source[at].cell()))
          leaving &= leaving - 1
        }

        cells[size..size + block_size].copy_from(row)
      }

      size += block_size
    }

    block = end_block
  }

  size
}
