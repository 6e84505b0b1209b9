// Why marking from the newest state to the oldest, and resetting bindings on the way, finds just
// the cells that some state reaches.

part of collection

pub proof fn unbinding_is_well_formed(before: [Cell], after: [Cell]) {
  require is_well_formed(before), only_unbinds(before, after)
  claim is_well_formed(after)
  claim every term: Cell { is_term(after, term) == is_term(before, term) }
}

// Where the roots of a state and of all the newer choices start, among the saved roots.
pub spec fn Search.roots_start(self, number: Int) -> Int { @heap.roots_end(number - 1) }

proof fn a_state_is_valid(search: Search, number: Int) {
  spec seen = search.state(number)

  require search.is_valid(), 0 <= number <= search.heap.choices.size

  claim seen.is_valid() and seen.cells.size <= search.heap.cells.size
  claim every address in 0..seen.cells.size {
    seen.cells[address]
      == if search.undoes(number, address) { unbound(address) } else { search.heap.cells[address] }
  }

  claim every term: Cell {
    if is_term(seen.cells, term) { is_term(search.heap.cells, term) }
  }

  claim is_closed(seen.cells, reached(seen)) and has_targets(reached(seen), seen.roots)

  reach.what_is_reached_is_closed(seen)
}

pub proof fn saved_roots_are_live(search: Search, oldest: Int) {
  require search.is_valid(), 0 <= oldest <= search.heap.choices.size
  decreases search.heap.choices.size - oldest
  claim every at in search.roots_start(oldest)..search.heap.saved_roots.size {
    root = search.heap.saved_roots[at]
    is_term(search.heap.cells, root)
      and (not root.is_pointer() or has(search.live_from(oldest), root.address()))
  }

  if oldest < search.heap.choices.size {
    saved_roots_are_live(search, oldest + 1)
    a_state_is_valid(search, oldest)
  }
}

// What holds once the bindings since the choice `newer` have been dealt with. The current roots are
// marked, and so are the saved ones from `marked_start` on.
pub spec fn Search.is_marking(
  self,
  cells: [Cell],
  marks: [Bool],
  newer: Int,
  marked_start: Int,
) -> Bool {
  @is_valid()
    and @allows_resets(cells)
    and is_closed(cells, marks)
    and marks.size == cells.size == @heap.cells.size
    and 0 <= newer <= @heap.choices.size
    and @roots_start(newer) <= marked_start <= @heap.saved_roots.size
    and has_targets(marks, @roots)
    and (every at in marked_start..@heap.saved_roots.size {
      not @heap.saved_roots[at].is_pointer() or has(marks, @heap.saved_roots[at].address())
    })
    and (every address in 0..marks.size {
      if marks[address] { has(@live_from(newer), address) }
    })
    and every choice in newer..@heap.choices.size { @has_reset_since(choice, cells) }
}

pub proof fn marking_starts(search: Search, marks: [Bool]) {
  spec count = search.heap.choices.size

  require search.is_valid(), marks == reached(search.state(count))

  claim search.is_marking(search.heap.cells, marks, count, search.heap.saved_roots.size)

  a_state_is_valid(search, count)
}

// A cell that a state reaches leads only to live cells, once the bindings that it doesn't see have
// been dealt with.
proof fn live_cells_lead_to_live_ones(search: Search, cells: [Cell], oldest: Int) {
  require search.is_valid(), search.allows_resets(cells), 0 <= oldest <= search.heap.choices.size
  require every choice in oldest..search.heap.choices.size { search.has_reset_since(choice, cells) }
  decreases search.heap.choices.size - oldest
  claim is_closed(cells, search.live_from(oldest))

  if oldest < search.heap.choices.size { live_cells_lead_to_live_ones(search, cells, oldest + 1) }
  a_state_is_valid(search, oldest)
  prove every address: Int {
    has(search.live_from(oldest), address)
      == (has(reached(search.state(oldest)), address) or has(search.live_from(oldest + 1), address))
  }
}

pub spec fn Search.batch(self, cells: [Cell], newer: Int, marked_start: Int) -> State {
  end = max(0, min(marked_start, @heap.saved_roots.size))
  State { cells, roots: @heap.saved_roots[min(@roots_start(newer), end)..end] }
}

pub proof fn a_batch_is_valid(
  search: Search,
  cells: [Cell],
  marks: [Bool],
  newer: Int,
  marked_start: Int,
) {
  spec batch = search.batch(cells, newer, marked_start)

  require search.is_marking(cells, marks, newer, marked_start)

  claim batch.is_valid() and has_targets(search.live_from(newer), batch.roots)

  saved_roots_are_live(search, newer)
  unbinding_is_well_formed(search.heap.cells, cells)
}

pub proof fn marking_a_batch(
  search: Search,
  cells: [Cell],
  marks: [Bool],
  after: [Bool],
  newer: Int,
  marked_start: Int,
) {
  spec batch = search.batch(cells, newer, marked_start)

  require search.is_marking(cells, marks, newer, marked_start),
    is_closed(cells, after),
    after.size == marks.size
  require every address in 0..after.size {
    after[address] == (marks[address] or reach.reaches(batch, address))
  }

  claim search.is_marking(cells, after, newer, search.roots_start(newer))

  a_batch_is_valid(search, cells, marks, newer, marked_start)
  live_cells_lead_to_live_ones(search, cells, newer)
  reach.nothing_else_is_reached(batch, search.live_from(newer))
  reach.what_is_reached_is_closed(batch)
}

proof fn a_newer_state_is_marked(
  search: Search,
  cells: [Cell],
  marks: [Bool],
  newer: Int,
  number: Int,
) {
  require search.is_marking(cells, marks, newer, search.roots_start(newer)),
    newer <= number <= search.heap.choices.size
  claim every address in 0..cells.size {
    if has(reached(search.state(number)), address) { marks[address] }
  }

  a_state_is_valid(search, number)
  prove has_targets(marks, search.state(number).roots)
  reach.nothing_else_is_reached(search.state(number), marks)
}

pub proof fn newer_states_are_marked(search: Search, cells: [Cell], marks: [Bool], newer: Int) {
  require search.is_marking(cells, marks, newer, search.roots_start(newer))
  claim marks == search.live_from(newer)

  prove every number in newer..search.heap.choices.size + 1 {
    every address in 0..cells.size {
      if has(reached(search.state(number)), address) { marks[address] }
    }
  } by {
    a_newer_state_is_marked(search, cells, marks, newer, number)
  }
}

// The newer states don't reach an unmarked variable, and the others see it unbound.
pub proof fn resetting_a_binding(
  search: Search,
  cells: [Cell],
  marks: [Bool],
  newer: Int,
  address: Int,
) {
  require search.is_marking(cells, marks, newer, search.roots_start(newer))
  require 0 <= address < cells.size, not marks[address], search.undoes(newer - 1, address)
  claim search.is_marking(
    cells.with_item_at(address, unbound(address)),
    marks,
    newer,
    search.roots_start(newer),
  )

  newer_states_are_marked(search, cells, marks, newer)
}

// Whether each binding in part of the trail has been reset, or is marked, or is above the boundary.
pub spec fn Search.has_checked(
  self,
  cells: [Cell],
  marks: [Bool],
  choice: Int,
  count: Int,
) -> Bool {
  0 <= choice < @heap.choices.size and {
    saved = @heap.choices[choice]
    every at in saved.trail_start..min(saved.trail_start + count, @heap.trail.size) {
      address = @heap.trail[at]
      address >= saved.boundary or has(marks, address) or cells.get(address) == unbound(address)
    }
  }
}

pub proof fn finishing_a_choice(
  search: Search,
  cells: [Cell],
  marks: [Bool],
  choice: Int,
  marked_start: Int,
) {
  require search.is_marking(cells, marks, choice + 1, marked_start), choice >= 0
  require search.has_checked(
    cells,
    marks,
    choice,
    search.heap.trail_end(choice) - search.heap.choices[choice].trail_start,
  )
  claim search.is_marking(cells, marks, choice, marked_start)
}
