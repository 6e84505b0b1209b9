// The addresses that the marked cells slide down to, and the slide itself.

import ./blocks { block_mask, block_of, block_size, lowest_place, place_of }
import ./cell { Cell, address_step }
import ./cells { Cells }
import ./specs/compaction { has, is_compacted, is_marked, live_below, relocated }
import ./word {
  Word, can_address, cells_in, is_offset, lowering_is_exact, offset_is_pointer, offsets_are_exact,
}

part proofs/forwarding

// How far ahead, in blocks, scattered live cells are fetched into the cache.
const prefetch_distance = 32

// A marked cell's new address is the number of marked cells below it. This counts them in constant
// time, so the cells need no forwarding pointers, and the heap is compacted in one pass.
pub type Forwarding {
  // A word of marks for each block. The last bit is never set.
  bits: List<u64>,

  // For each block, the number of marks in the blocks before it.
  counts: List<Size>,

  // Whether each block has a marked pointer to a later block.
  points_up: List<Bool>,

  // Every cell below this is marked, and so stays where it is.
  pub readonly first_gap: Size,

  // The marks, as a flag for each cell.
  pub readonly live: ProofOnly<List<Bool>>,
} where counts.size == bits.size

pub spec fn has_same_marks(bits: [u64], live: [Bool]) -> Bool {
  live.size < bits.size * block_size and every address in 0..bits.size * block_size {
    is_marked(bits, address) == has(live, address)
  }
}

pub spec fn Forwarding.is_valid(self) -> Bool {
  has_same_marks(@bits, @live)
    and (every block in 0..@bits.size { @counts[block] == live_below(@live, block * block_size) })
    and every address in 0..@first_gap { has(@live, address) }
}

// Whether each live pointer leads into the heap, and its block is flagged if it leads to a later
// one.
pub spec fn notes_pointers(points_up: [Bool], cells: [Cell], live: [Bool]) -> Bool {
  live.size <= cells.size and every address in 0..live.size {
    if live[address] and cells[address].is_pointer() {
      0 <= cells[address].address() < live.size
        and (block_of(cells[address].address()) <= block_of(address)
          or has(points_up, block_of(address)))
    }
  }
}

pub spec fn Forwarding.can_slide(self, cells: [Cell]) -> Bool {
  @is_valid() and notes_pointers(@points_up, cells, @live)
}

pub fn Forwarding.new(
  take bits: List<u64>,
  take points_up: List<Bool>,
  live: ProofOnly<List<Bool>>,
) -> Forwarding {
  spec is_usable = has_same_marks(old bits, live)
  claim result.live == live and result.points_up == points_up
  claim if is_usable { result.is_valid() }

  var counts = List<Size>.filled(bits.size, 0), total: Size = 0
  for block, marks in bits {
    invariant if is_usable {
      total == live_below(live, block * block_size)
        and every done in 0..block { counts[done] == live_below(live, done * block_size) }
    }

    proof if is_usable { marks_add_up(bits, live, block, block_size) }
    counts[block] = total
    total += marks.count_ones()
  }

  block = end_of_run(bits, 0)
  first_gap = block * block_size + (~bits[block]).trailing_zeros()
  Forwarding { bits, counts, points_up, first_gap, live }
}

// The first block from `start` on that isn't all marked.
inline fn end_of_run(bits: [u64], start: Size) -> Size {
  claim start <= result < bits.size and bits[result] != u64.max_value()
  claim every block in start..result { bits[block] == u64.max_value() }

  start
    + (bits[start..].find_where(marks => marks != u64.max_value())
      else panic("the last bit is spare"))
}

// The number of marked cells below an address.
pub inline fn Forwarding.new_address(self, address: Int) -> Int {
  claim if @is_valid() { result == live_below(@live, address) }

  proof if @is_valid() and 0 <= block_of(address) < @bits.size {
    marks_add_up(@bits, @live, block_of(address), place_of(address))
  }

  below = @bits[block_of(address)] & ((u64(1) << place_of(address)) - 1)
  @counts[block_of(address)] + below.count_ones()
}

// Updates a pointer, and leaves any other cell as it is, without a branch on which it is.
pub inline fn Forwarding.moved<W: Word>(self, word: W) -> W {
  claim if @is_valid() { result.cell() == relocated(@live, word.cell()) }

  address = word.cell().address() & word.cell().pointer_mask()
  distance = address - @new_address(address)
  proof if @is_valid() { lowering_is_exact(word, Size(distance)) }
  word.lowered(distance)
}

// Moves the marked cells down over the gaps, and updates the pointers in them.
pub fn Forwarding.slide(self, edit cells: Cells) {
  spec before = (old cells).contents()
  spec is_usable = (old cells).is_valid() and @can_slide(before) and @live.size == before.size
  claim if is_usable {
    cells.is_valid() and is_compacted(before, cells.contents(), @live)
  }

  cells.size = if cells.is_wide() {
    @slide_words(edit cells.wide)
  } else {
    @slide_words(edit cells.narrow)
  }
}

simd fn Forwarding.slide_words<W: Word>(self, edit words: [W]) -> Size {
  spec before = cells_in(old words)
  spec is_usable = @can_slide(before) and can_address<W>(before.size)
  claim if is_usable {
    result == live_below(@live, @live.size) and every address in 0..@live.size {
      if @live[address] {
        words[live_below(@live, address)].cell() == relocated(@live, before[address])
      }
    }
  }

  var block: Size = 0, size: Size = 0
  while block < @bits.size {
    invariant if is_usable {
      has_slid(before, cells_in(words), @live, block * block_size)
        and size == live_below(@live, block * block_size)
    }

    var left = @bits[block]
    if left == u64.max_value() {
      end = end_of_run(@bits, block)
      @slide_run(edit words, block, end, size, proof_only(before))
      size += (end - block) * block_size
      block = end
      continue
    }

    if @bits.get(block + prefetch_distance) is some(ahead) {
      first = (block + prefetch_distance) * block_size + ahead.trailing_zeros()
      words.prefetch(first * Int(ahead != 0))
    }

    spec var next = block * block_size
    while left != 0 {
      invariant block * block_size <= next <= (block + 1) * block_size
      invariant every address in block * block_size..(block + 1) * block_size {
        has_bit(left, place_of(address)) == (address >= next and is_marked(@bits, address))
      }

      invariant if is_usable {
        has_slid(before, cells_in(words), @live, next) and size == live_below(@live, next)
      }

      address = block * block_size + left.trailing_zeros()
      spec cells = cells_in(words)
      prove has_bit(left, place_of(address))
        and every gap in next..address { not has_bit(left, place_of(gap)) }
      words[size] = @moved(words[address])
      proof if is_usable {
        sliding_skips_a_gap(before, cells, @live, next, address)
        sliding_goes_on(before, cells, cells_in(words), @live, address, address + 1)
      }

      size += 1
      left &= left - 1
      spec next = address + 1
    }

    block += 1
    proof if is_usable {
      sliding_skips_a_gap(before, cells_in(words), @live, next, block * block_size)
    }
  }

  proof if is_usable {
    compaction.a_gap_closes(@live, @live.size, block * block_size)
  }

  size
}

// Moves a run of full blocks to the address `to`. They all move by the same distance, so only the
// pointers that leave the run are looked up.
inline fn Forwarding.slide_run<W: Word>(
  self,
  edit words: [W],
  first: Size,
  end: Size,
  to: Size,
  before: ProofOnly<List<Cell>>,
) {
  spec is_usable = @can_slide(before)
    and can_address<W>(before.size)
    and first <= end
    and has_slid(before, cells_in(old words), @live, first * block_size)
    and to == live_below(@live, first * block_size)
    and every address in first * block_size..end * block_size { has(@live, address) }
  claim if is_usable {
    has_slid(before, cells_in(words), @live, end * block_size)
      and live_below(@live, end * block_size) == to + (end - first) * block_size
  }

  start = first * block_size
  distance = start - to
  proof if is_usable {
    compaction.a_live_run_stays_together(@live, start, end * block_size)
  }

  // An offset stops being exact at 2^31, so a pointer that's further along is looked up too.
  end_offset = u32(min((end - first) * block_size * address_step, 1 << 31))
  for block in first..end {
    invariant if is_usable { has_slid(before, cells_in(words), @live, block * block_size) }

    base = block * block_size
    spec cells = cells_in(words)
    prove if is_usable {
      base + block_size <= @live.size
        and every address in base..base + block_size { cells[address] == before[address] }
    }

    // A run at the bottom of the heap stays where it is, and so does all that's below each block.
    if start == 0 and not @points_up[block] {
      // Skipping the block is the same as moving it, since none of its cells would change.
      proof if is_usable {
        prove every address in base..base + block_size {
          relocated(@live, cells[address]) == cells[address]
        }

        sliding_goes_on(before, cells, cells, @live, base, base + block_size)
      }

      continue
    }

    own = words[base..base + block_size]
    var row = [own[0]; block_size]
    for k in 0..block_size { row[k] = own[k].lowered(distance) }

    var leaving = block_mask(k => {
      offset = own[k].offset_from(start)
      offset_is_pointer(offset) & (offset >= end_offset)
    })

    prove every k in 0..block_size {
      if is_usable and not has_bit(leaving, k) { row[k].cell() == relocated(@live, own[k].cell()) }
    } by {
      prove own[k].cell() == before[base + k] and has(@live, base + k)
      offsets_are_exact(own[k], start, before.size)
      lowering_is_exact(own[k], Size(distance))
    }

    while leaving != 0 {
      invariant every k in 0..block_size {
        if is_usable and not has_bit(leaving, k) {
          row[k].cell() == relocated(@live, own[k].cell())
        }
      }

      at = lowest_place(leaving)
      row[at] = @moved(own[at])
      leaving &= leaving - 1
    }

    words[base - distance..base - distance + block_size].copy_from(row)
    proof if is_usable {
      sliding_goes_on(before, cells, cells_in(words), @live, base, base + block_size)
    }
  }
}
