// Why dropping the needless trail entries changes no state.

part of collection

pub spec fn needed_entries(heap: Model) -> [Bool] {
  opaque

  claim result.size == heap.trail.size
  claim every at in 0..result.size { result[at] == is_needed(heap, at) }

  range_list(0, heap.trail.size).map(at => is_needed(heap, at))
}

// Whether `trail` starts with the needed ones among the heap's first `end` entries.
pub spec fn has_needed_entries(heap: Model, trail: [Size], end: Int) -> Bool {
  needed = needed_entries(heap)
  every at in 0..min(end, needed.size) {
    if needed[at] { trail.get(live_below(needed, at)) == heap.trail[at] }
  }
}

pub spec fn drops_needless_trail(before: Model, after: Model) -> Bool {
  needed = needed_entries(before)
  after.cells == before.cells
    and after.saved_roots == before.saved_roots
    and after.trail.size == live_below(needed, before.trail.size)
    and has_needed_entries(before, after.trail, before.trail.size)
    and after.choices.size == before.choices.size
    and every choice, saved in after.choices {
      saved.trail_start == live_below(needed, before.choices[choice].trail_start)
        and before.choices[choice]
          == Choice { ..saved, trail_start: before.choices[choice].trail_start }
    }
}

// A variable is on the trail since a choice just as it was before, if it's bound and below the
// boundary.
proof fn a_choice_undoes_the_same(before: Model, after: Model, choice: Int, address: Int) {
  spec needed = needed_entries(before)
  spec start = before.choices[choice].trail_start

  require before.is_ordered(),
    drops_needless_trail(before, after),
    0 <= choice < before.choices.size
  require 0 <= address < before.choices[choice].boundary

  claim is_trailed(after.trail, after.choices[choice].trail_start, address)
    == (is_trailed(before.trail, start, address) and before.cells[address] != unbound(address))

  compaction.sliding_keeps_every_order(needed, needed.size)
  prove every at in start..before.trail.size {
    if before.trail[at] == address and before.cells[address] != unbound(address) {
      is_trailed(after.trail, after.choices[choice].trail_start, address)
    }
  } by {
    prove needed[at] and after.trail[live_below(needed, at)] == address
  }

  prove every at in after.choices[choice].trail_start..after.trail.size {
    if after.trail[at] == address {
      is_trailed(before.trail, start, address) and before.cells[address] != unbound(address)
    }
  } by {
    from = origin(needed, needed.size, at)
    prove needed[from] and from >= start and before.trail[from] == address
  }
}

pub proof fn dropping_entries_keeps_choices(before: Model, after: Model) {
  require before.is_valid(), drops_needless_trail(before, after)

  claim every choice in 0..before.choices.size { after.saved(choice) == before.saved(choice) }
  claim every choice, saved in before.choices {
    every address in 0..saved.boundary {
      if is_trailed(after.trail, after.choices[choice].trail_start, address) {
        is_trailed(before.trail, saved.trail_start, address)
          and before.cells[address] != unbound(address)
      }
    }
  }

  claim after.is_valid() and has_no_needless_trail(after)

  prove every choice in 0..before.choices.size {
    every address in 0..before.choices[choice].boundary {
      is_trailed(after.trail, after.choices[choice].trail_start, address)
        == (is_trailed(before.trail, before.choices[choice].trail_start, address)
          and before.cells[address] != unbound(address))
    }
  } by {
    a_choice_undoes_the_same(before, after, choice, address)
  }

  kept_entries_are_needed(before, after)
}

proof fn kept_entries_are_needed(before: Model, after: Model) {
  spec needed = needed_entries(before)

  require before.is_ordered(), before.has_sound_trail(), drops_needless_trail(before, after)

  claim after.is_ordered() and after.has_sound_trail() and has_no_needless_trail(after)

  compaction.sliding_keeps_every_order(needed, needed.size)
  prove every at in 0..after.trail.size {
    is_needed(after, at)
      and after.trail[at] < after.cells.size
      and not is_header(after.cells[after.trail[at]])
      and every saved in after.choices {
        if at < saved.trail_start { after.trail[at] < saved.boundary }
      }
  } by {
    from = origin(needed, needed.size, at)
    prove needed[from] and before.trail[from] == after.trail[at]
    prove every choice in 0..after.choices.size {
      (after.choices[choice].trail_start <= at) == (before.choices[choice].trail_start <= from)
    }
  }
}
