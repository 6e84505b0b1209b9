// Why counting marks gives the new addresses, and what holds during the slide.

part of forwarding

spec fn ones_below(marks: u64, end: Int) -> Int {
  if 0 <= end < 64 { (marks & ((u64(1) << end) - 1)).count_ones() } else { marks.count_ones() }
}

proof fn ones_add_up(marks: u64, end: Int) {
  require 0 < end <= 64
  claim ones_below(marks, end) == ones_below(marks, end - 1) + Int(has_bit(marks, end - 1))
}

proof fn marks_add_up(bits: [u64], live: [Bool], block: Int, end: Int) {
  require has_same_marks(bits, live), 0 <= block < bits.size, 0 <= end <= block_size
  decreases end
  claim live_below(live, block * block_size + end)
    == live_below(live, block * block_size) + ones_below(bits[block], end)

  if end > 0 {
    marks_add_up(bits, live, block, end - 1)
    ones_add_up(bits[block], end)
  }
}

// Whether the live cells below `end` have been moved, and the words from there on are untouched.
spec fn has_slid(before: [Cell], cells: [Cell], live: [Bool], end: Int) -> Bool {
  opaque

  cells.size == before.size and every address in 0..before.size {
    if address >= end {
      cells[address] == before[address]
    } else {
      not has(live, address) or cells[live_below(live, address)] == relocated(live, before[address])
    }
  }
}

// Moving a run of live cells overwrites neither those that have been moved, nor those still to be.
proof fn sliding_goes_on(
  before: [Cell],
  cells: [Cell],
  after: [Cell],
  live: [Bool],
  start: Int,
  end: Int,
) {
  spec to = live_below(live, start)

  require 0 <= start <= end <= before.size,
    has_slid(before, cells, live, start),
    after.size == cells.size
  require every address in start..end { has(live, address) }
  require every at in 0..after.size {
    after[at]
      == if to <= at < to + end - start {
        relocated(live, cells[at - to + start])
      } else {
        cells[at]
      }
  }

  claim has_slid(before, after, live, end) and live_below(live, end) == to + end - start

  compaction.a_live_run_stays_together(live, start, end)
}

proof fn sliding_skips_a_gap(before: [Cell], cells: [Cell], live: [Bool], start: Int, end: Int) {
  require 0 <= start <= end, has_slid(before, cells, live, start)
  require every address in start..end { not has(live, address) }
  claim has_slid(before, cells, live, end) and live_below(live, end) == live_below(live, start)
}
