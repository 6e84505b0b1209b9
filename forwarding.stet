// The addresses that the marked cells slide down to, and the slide itself.

import masks { bitmask_x64 }
import ./cell { Cell }
import ./cells { Cells }
import ./word { Word }

// The number of cells whose marks make one word.
pub const block_size = 64

// How far ahead, in blocks, scattered live cells are fetched into the cache.
const prefetch_distance = 32

// A marked cell's new address is the number of marked cells below it. This counts them in constant
// time, so the cells need no forwarding pointers, and the heap is compacted in one pass.
pub type Forwarding {
  // A word of marks for each block. The last bit is never set.
  bits: List<u64>,

  // For each block, the number of marks in the blocks before it.
  counts: List<u64>,

  // Whether each block has a marked pointer to a later block.
  points_up: List<Bool>,

  // Every cell below this is marked, and so stays where it is.
  pub readonly first_gap: Size,
} where counts.size == bits.size

// `scratch` is a list as long as `bits`, whose memory is reused.
pub fn Forwarding.new(
  take bits: List<u64>,
  take points_up: List<Bool>,
  take scratch: List<u64>,
) -> Forwarding {
  var counts = take scratch, total: u64 = 0
  for block, marks in bits {
    counts[block] = total
    total += u64(marks.count_ones())
  }

  block = end_of_run(bits, 0)
  first_gap = block * block_size + (~bits[block]).trailing_zeros()
  Forwarding { bits, counts, points_up, first_gap }
}

// The first block from `start` on that isn't all marked.
inline fn end_of_run(bits: [u64], start: Size) -> Size {
  start
    + (bits[start..].find_where(marks => marks != u64.max_value())
      else panic("the last bit is spare"))
}

// The number of marked cells below an address.
pub inline fn Forwarding.new_address(self, address: Int) -> Size {
  below = @bits[address >> 6] & ((u64(1) << (address & 63)) - 1)
  Int(@counts[address >> 6]) + below.count_ones()
}

// Updates a pointer, and leaves any other cell as it is, without a branch on which it is.
pub inline fn Forwarding.moved(self, held: Cell) -> Cell {
  address = held.address() & held.pointer_mask()
  held.lowered_by(address - @new_address(address))
}

// Moves the marked cells down over the gaps, and updates the pointers in them.
pub fn Forwarding.slide(self, edit cells: Cells) {
  cells.size = if cells.is_wide() {
    @slide_words(edit cells.wide)
  } else {
    @slide_words(edit cells.narrow)
  }
}

simd fn Forwarding.slide_words<W: Word>(self, edit words: [W]) -> Size {
  var block: Size = 0, size: Size = 0
  while block < @bits.size {
    var left = @bits[block]
    if left == u64.max_value() {
      end = end_of_run(@bits, block)
      @slide_run(edit words, block, end, size)
      size += (end - block) * block_size
      block = end
      continue
    }

    if @bits.get(block + prefetch_distance) is some(ahead) {
      first = (block + prefetch_distance) * block_size + ahead.trailing_zeros()
      words.prefetch(first * Int(ahead != 0))
    }

    while left != 0 {
      words[size] = W.holding(@moved(words[block * block_size + left.trailing_zeros()].cell()))
      size += 1
      left &= left - 1
    }

    block += 1
  }

  size
}

// Moves a run of full blocks to the address `to`. They all move by the same distance, so only the
// pointers that leave the run are looked up.
inline fn Forwarding.slide_run<W: Word>(self, edit words: [W], first: Size, end: Size, to: Size) {
  start = first * block_size
  distance: Size = start - to

  // An offset stops being exact at 2^31, so a pointer that's further along is looked up too.
  end_offset = u32(min((end - first) * block_size * 16, 1 << 31))
  for block in first..end {
    // A run at the bottom of the heap stays where it is, and so does all that's below each block.
    if start == 0 and not @points_up[block] { continue }
    base = block * block_size
    own = words[base..base + block_size]
    var row = [own[0]; block_size]
    for k in 0..block_size { row[k] = own[k].lowered(distance) }
    var leaving = bitmask_x64(k => {
      offset = own[k].offset_from(start)
      (offset & 1 == 0) & (offset >= end_offset)
    })

    while leaving != 0 {
      at = leaving.trailing_zeros() & 63
      row[at] = W.holding(@moved(own[at].cell()))
      leaving &= leaving - 1
    }

    words[base - distance..base - distance + block_size].copy_from(row)
  }
}
