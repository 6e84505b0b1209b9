// The addresses that the marked cells slide down to, and the slide itself.

import masks { Lane64, bitmask_x16 }
import ./cells { Cells }
import ./word { Word }

// The number of cells whose marks make one word.
pub const block_size = 64

// A bit for each cell of a block. Four masks of 16 compile to less than one of 64 does.
pub inline fn block_mask(is_set: fn(Lane64) -> Bool) -> u64 {
  u64(bitmask_x16(k => is_set(k)))
    | (u64(bitmask_x16(k => is_set(k + 16))) << 16)
    | (u64(bitmask_x16(k => is_set(k + 32))) << 32)
    | (u64(bitmask_x16(k => is_set(k + 48))) << 48)
}

// How far ahead, in blocks, scattered live cells are fetched into the cache.
const prefetch_distance = 32

// A marked cell's new address is the number of marked cells below it. This counts them in constant
// time, so the cells need no forwarding pointers, and the heap is compacted in one pass.
pub type Forwarding {
  // A word of marks for each block. The last bit is never set.
  bits: List<u64>,

  // For each block, the number of marks in the blocks before it.
  counts: List<Size>,

  // Whether each block has a marked pointer to a later block.
  points_up: List<Bool>,

  // Every cell below this is marked, and so stays where it is.
  pub readonly first_gap: Size,
} where counts.size == bits.size

pub fn Forwarding.new(take bits: List<u64>, take points_up: List<Bool>) -> Forwarding {
  var counts = List<Size>.filled(bits.size, 0), total: Size = 0
  for block, marks in bits {
    counts[block] = total
    total += marks.count_ones()
  }

  block = end_of_run(bits, 0)
  first_gap = block * block_size + (~bits[block]).trailing_zeros()
  Forwarding { bits, counts, points_up, first_gap }
}

// The first block from `start` on that isn't all marked.
inline fn end_of_run(bits: [u64], start: Size) -> Size {
  start
    + (bits[start..].find_where(marks => marks != u64.max_value())
      else panic("the last bit is spare"))
}

// The number of marked cells below an address.
pub inline fn Forwarding.new_address(self, address: Int) -> Int {
  below = @bits[address >> 6] & ((u64(1) << (address & 63)) - 1)
  @counts[address >> 6] + below.count_ones()
}

// Updates a pointer, and leaves any other cell as it is, without a branch on which it is.
pub inline fn Forwarding.moved<W: Word>(self, word: W) -> W {
  address = word.cell().address() & word.cell().pointer_mask()
  word.lowered(address - @new_address(address))
}

// Moves the marked cells down over the gaps, and updates the pointers in them.
pub fn Forwarding.slide(self, edit cells: Cells) {
  cells.size = if cells.is_wide() {
    @slide_words(edit cells.wide)
  } else {
    @slide_words(edit cells.narrow)
  }
}

simd fn Forwarding.slide_words<W: Word>(self, edit words: [W]) -> Size {
  var block: Size = 0, size: Size = 0
  while block < @bits.size {
    var left = @bits[block]
    if left == u64.max_value() {
      end = end_of_run(@bits, block)
      @slide_run(edit words, block, end, size)
      size += (end - block) * block_size
      block = end
      continue
    }

    if @bits.get(block + prefetch_distance) is some(ahead) {
      first = (block + prefetch_distance) * block_size + ahead.trailing_zeros()
      words.prefetch(first * Int(ahead != 0))
    }

    while left != 0 {
      words[size] = @moved(words[block * block_size + left.trailing_zeros()])
      size += 1
      left &= left - 1
    }

    block += 1
  }

  size
}

// Moves a run of full blocks to the address `to`. They all move by the same distance, so only the
// pointers that leave the run are looked up.
inline fn Forwarding.slide_run<W: Word>(self, edit words: [W], first: Size, end: Size, to: Size) {
  start = first * block_size
  distance = start - to

  // An offset stops being exact at 2^31, so a pointer that's further along is looked up too.
  end_offset = u32(min((end - first) * block_size * 16, 1 << 31))
  for block in first..end {
    // A run at the bottom of the heap stays where it is, and so does all that's below each block.
    if start == 0 and not @points_up[block] { continue }
    base = block * block_size
    own = words[base..base + block_size]
    var row = [own[0]; block_size]
    for k in 0..block_size { row[k] = own[k].lowered(distance) }
    var leaving = block_mask(k => {
      offset = own[k].offset_from(start)
      (offset & 1 == 0) & (offset >= end_offset)
    })

    while leaving != 0 {
      at = leaving.trailing_zeros() & 63
      row[at] = @moved(own[at])
      leaving &= leaving - 1
    }

    words[base - distance..base - distance + block_size].copy_from(row)
  }
}
