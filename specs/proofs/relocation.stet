// Why sliding the live cells down, and updating every address, changes no state.

part of collection

// Whether the choices, roots and trail of `after` are those of `before`, at their new addresses.
pub spec fn is_forwarded(before: Model, after: Model, live: [Bool]) -> Bool {
  after.trail.size == before.trail.size
    and after.saved_roots.size == before.saved_roots.size
    and after.choices.size == before.choices.size
    and (every at, address in after.trail { address == live_below(live, before.trail[at]) })
    and (every at, root in after.saved_roots { root == relocated(live, before.saved_roots[at]) })
    and every choice, saved in after.choices {
      saved.boundary == live_below(live, before.choices[choice].boundary)
        and before.choices[choice] == Choice { ..saved, boundary: before.choices[choice].boundary }
    }
}

// Whether all that a heap holds is live.
pub spec fn can_move(heap: Model, live: [Bool]) -> Bool {
  heap.is_valid()
    and has_no_needless_trail(heap)
    and live.size == heap.cells.size
    and is_closed(heap.cells, live)
    and has_targets(live, heap.saved_roots)
    and every address in heap.trail { has(live, address) }
}

proof fn older_roots_are_below_their_boundary(heap: Model, count: Int) {
  require heap.is_valid(), 0 < count <= heap.choices.size
  decreases count
  claim every at in 0..heap.roots_end(count - 1) {
    root = heap.saved_roots[at]
    not root.is_pointer() or 0 <= root.address() < heap.choices[count - 1].boundary
  }

  if count > 1 { older_roots_are_below_their_boundary(heap, count - 1) }
}

// The oldest `count` choices hold only cells below the first gap, so none of their addresses
// changes.
pub proof fn older_choices_stay(heap: Model, live: [Bool], first_gap: Size, count: Int) {
  require can_move(heap, live), every address in 0..first_gap { has(live, address) }
  require 0 <= count <= heap.choices.size,
    count == 0 or heap.choices[count - 1].boundary <= first_gap
  claim every choice in 0..count {
    live_below(live, heap.choices[choice].boundary) == heap.choices[choice].boundary
  }

  claim every at in 0..heap.roots_end(count - 1) {
    relocated(live, heap.saved_roots[at]) == heap.saved_roots[at]
  }

  claim every at in 0..heap.trail_end(count - 1) {
    live_below(live, heap.trail[at]) == heap.trail[at]
  }

  compaction.a_live_run_stays_together(live, 0, first_gap)
  if count > 0 { older_roots_are_below_their_boundary(heap, count) }
}

proof fn a_moved_term_is_a_term(before: [Cell], after: [Cell], live: [Bool], term: Cell) {
  require is_compacted(before, after, live), is_term(before, term)
  require not term.is_pointer() or has(live, term.address())
  claim is_term(after, relocated(live, term))
}

proof fn a_moved_cell_is_well_formed(before: [Cell], after: [Cell], live: [Bool], from: Int) {
  spec to = live_below(live, from)

  require is_well_formed(before), is_closed(before, live), is_compacted(before, after, live)
  require 0 <= from < before.size, has(live, from)

  claim if is_header(after[to]) {
    state.is_whole(after, to)
  } else {
    state.may_hold(after, to, after[to])
  }

  held = before[from]
  if is_header(held) {
    end = from + 1 + argument_count(held)
    compaction.a_live_run_stays_together(live, from, end)
    compaction.sliding_keeps_order(live, end, before.size)
    prove every at in to + 1..to + end - from { not is_header(after[at]) } by {
      prove has(live, at - to + from) and after[at] == relocated(live, before[at - to + from])
    }
  }
}

proof fn compacting_is_well_formed(before: [Cell], after: [Cell], live: [Bool]) {
  require is_well_formed(before), is_closed(before, live), is_compacted(before, after, live)
  claim is_well_formed(after)

  prove every to in 0..after.size {
    if is_header(after[to]) {
      state.is_whole(after, to)
    } else {
      state.may_hold(after, to, after[to])
    }
  } by {
    a_moved_cell_is_well_formed(before, after, live, origin(live, before.size, to))
  }
}

proof fn moving_keeps_the_trail(before: Model, after: Model, live: [Bool]) {
  require can_move(before, live),
    is_forwarded(before, after, live),
    is_compacted(before.cells, after.cells, live)
  claim after.is_ordered() and after.has_sound_trail() and has_no_needless_trail(after)
  claim every saved in before.choices {
    every address in 0..live.size {
      if live[address] {
        is_trailed(after.trail, saved.trail_start, live_below(live, address))
          == is_trailed(before.trail, saved.trail_start, address)
      }
    }
  }

  compaction.sliding_keeps_every_order(live, live.size)
}

proof fn moving_keeps_a_choice(before: Model, after: Model, live: [Bool], choice: Int) {
  spec seen = before.saved(choice)

  require can_move(before, live),
    is_forwarded(before, after, live),
    is_compacted(before.cells, after.cells, live)
  require 0 <= choice < before.choices.size

  claim is_compacted(seen.cells, after.saved(choice).cells, live)
  claim after.saved(choice).roots == seen.roots.map(root => relocated(live, root))
  claim after.saved(choice).is_valid()

  moving_keeps_the_trail(before, after, live)
  moved = after.saved(choice)
  prove every address in 0..seen.cells.size {
    if has(live, address) {
      moved.cells.get(live_below(live, address)) == relocated(live, seen.cells[address])
    }
  } by {
    compaction.sliding_keeps_order(live, address, seen.cells.size)
  }

  prove seen.is_valid()
    and is_closed(seen.cells, live)
    and is_compacted(seen.cells, moved.cells, live)
  compacting_is_well_formed(seen.cells, moved.cells, live)
  prove moved.roots == seen.roots.map(root => relocated(live, root))
  prove every at in 0..seen.roots.size { is_term(moved.cells, moved.roots[at]) } by {
    a_moved_term_is_a_term(seen.cells, moved.cells, live, seen.roots[at])
  }
}

proof fn resetting_keeps_a_state(first: Search, reset: Search, number: Int) {
  spec seen = first.state(number)

  require first.is_valid(),
    first.allows_resets(reset.heap.cells),
    0 <= number <= first.heap.choices.size
  require reset.roots == first.roots, reset.heap == Model { ..first.heap, cells: reset.heap.cells }

  claim reset.state(number).is_valid() and reset.state(number).roots == seen.roots
  claim reset.state(number).cells.size == seen.cells.size and every address in 0..seen.cells.size {
    if has(reached(seen), address) { reset.state(number).cells[address] == seen.cells[address] }
  }

  unbinding_is_well_formed(seen.cells, reset.state(number).cells)
}

// `reset` is the heap once it has been marked, and `sifted` once its needless entries are dropped
// too.
pub spec fn is_marked_and_sifted(first: Search, reset: Model, sifted: Model) -> Bool {
  first.is_marking(reset.cells, first.live_from(0), 0, 0)
    and reset == Model { ..first.heap, cells: reset.cells }
    and drops_needless_trail(reset, sifted)
}

pub proof fn a_sifted_heap_can_move(first: Search, reset: Model, sifted: Model) {
  require is_marked_and_sifted(first, reset, sifted)
  claim reset.is_valid() and can_move(sifted, first.live_from(0))

  unbinding_is_well_formed(first.heap.cells, reset.cells)
  prove every choice in 0..reset.choices.size { reset.saved(choice).is_valid() } by {
    resetting_keeps_a_state(first, Search { heap: reset, roots: first.roots }, choice)
  }

  dropping_entries_keeps_choices(reset, sifted)
  prove every at in 0..sifted.trail.size { has(first.live_from(0), sifted.trail[at]) } by {
    address = sifted.trail[at]
    prove every choice in 0..sifted.choices.size {
      if sifted.choices[choice].trail_start <= at and address < sifted.choices[choice].boundary {
        has(first.live_from(0), address)
      }
    } by {
      prove first.undoes(choice, address) and has(first.live_from(choice + 1), address)
    }
  }
}

pub proof fn collecting_keeps_every_state(
  first: Search,
  reset: Model,
  sifted: Model,
  last: Search,
) {
  spec live = first.live_from(0)

  require is_marked_and_sifted(first, reset, sifted), is_forwarded(sifted, last.heap, live)
  require is_compacted(sifted.cells, last.heap.cells, live),
    last.roots == first.roots.map(root => relocated(live, root))

  claim last.is_valid()
  claim last.is_collected(first)

  count = first.heap.choices.size
  a_sifted_heap_can_move(first, reset, sifted)
  dropping_entries_keeps_choices(reset, sifted)
  moving_keeps_the_trail(sifted, last.heap, live)
  compacting_is_well_formed(sifted.cells, last.heap.cells, live)
  unbinding_is_well_formed(first.heap.cells, reset.cells)
  prove every at in 0..last.roots.size { is_term(last.heap.cells, last.roots[at]) }

  prove every choice in 0..count { last.heap.saved(choice).is_valid() } by {
    moving_keeps_a_choice(sifted, last.heap, live, choice)
  }

  prove every number in 0..count + 1 {
    is_moved_copy(first.state(number), last.state(number), live)
  } by {
    resetting_keeps_a_state(first, Search { heap: reset, roots: first.roots }, number)
    if number < count { moving_keeps_a_choice(sifted, last.heap, live, number) }
  }

  prove every choice in 0..count {
    every address in 0..live.size {
      if live[address] and last.undoes(choice, live_below(live, address)) {
        has(first.live_from(choice + 1), address)
      }
    }
  } by {
    prove is_trailed(sifted.trail, sifted.choices[choice].trail_start, address)
  }
}
