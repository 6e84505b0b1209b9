// What the claims mean by sliding the live cells down. Nothing here is compiled.

import ../cell { Cell }

// Whether an address is in a set, which has a flag for each.
pub spec fn has(set: [Bool], address: Int) -> Bool { 0 <= address < set.size and set[address] }

// The same for a set that has a word of 64 marks for each block.
pub spec fn is_marked(bits: [u64], address: Int) -> Bool {
  0 <= address < bits.size * 64 and has_bit(bits[address >> 6], address & 63)
}

// The number of live cells below an address, which is where the cell there moves to.
pub spec fn live_below(live: [Bool], address: Int) -> Int {
  claim 0 <= result <= max(address, 0)

  if address <= 0 { 0 } else { live_below(live, address - 1) + Int(has(live, address - 1)) }
}

// A pointer with its target's new address. Any other cell stays as it is.
pub spec fn relocated(live: [Bool], held: Cell) -> Cell {
  opaque

  claim if held.is_pointer() and held.address() >= 0 {
    Int(result) == live_below(live, held.address()) * 16 + held.count() * 2
  } else {
    result == held
  }

  if not (held.is_pointer() and held.address() >= 0) { return held }
  Cell(live_below(live, held.address()) * 16 + held.count() * 2)
}

// Whether `after` has just the live cells of `before`, in the same order.
pub spec fn is_compacted(before: [Cell], after: [Cell], live: [Bool]) -> Bool {
  after.size == live_below(live, before.size) and every address in 0..before.size {
    if has(live, address) {
      after.get(live_below(live, address)) == relocated(live, before[address])
    }
  }
}

pub proof fn sliding_keeps_order(live: [Bool], low: Int, high: Int) {
  require 0 <= low <= high
  decreases high - low
  claim live_below(live, low) + Int(low < high and has(live, low)) <= live_below(live, high)

  if low < high { sliding_keeps_order(live, low, high - 1) }
}

pub proof fn a_live_run_stays_together(live: [Bool], low: Int, high: Int) {
  require 0 <= low <= high, every address in low..high { has(live, address) }
  decreases high - low
  claim every address in low..high + 1 {
    live_below(live, address) == live_below(live, low) + address - low
  }

  if low < high { a_live_run_stays_together(live, low, high - 1) }
}

pub proof fn a_gap_closes(live: [Bool], low: Int, high: Int) {
  require 0 <= low <= high, every address in low..high { not has(live, address) }
  decreases high - low
  claim live_below(live, high) == live_below(live, low)

  if low < high { a_gap_closes(live, low, high - 1) }
}

// The live cell below `end` that moves to an address.
pub spec fn origin(live: [Bool], end: Int, address: Int) -> Int {
  decreases max(end, 0)
  claim if 0 <= address < live_below(live, end) {
    0 <= result < end and has(live, result) and live_below(live, result) == address
  }

  if end <= 0 or live_below(live, end - 1) <= address {
    end - 1
  } else {
    origin(live, end - 1, address)
  }
}

pub proof fn sliding_keeps_every_order(live: [Bool], end: Int) {
  claim every high in 0..end + 1 {
    every low in 0..high {
      live_below(live, low) + Int(has(live, low)) <= live_below(live, high)
    }
  }
}
