// A heap as the claims see it, and the states that its choices stand for. Nothing here is compiled.

import ../cell { Cell }
import ../choice { Choice }
import ./state { State, holds_terms, is_header, is_term, is_well_formed, keeps_bindings, unbound }

pub spec data Model {
  cells: List<Cell>,
  trail: List<Size>,
  choices: List<Choice>,
  saved_roots: List<Cell>,
}

pub spec fn is_trailed(trail: [Size], start: Int, address: Int) -> Bool {
  any at in max(start, 0)..trail.size { trail[at] == address }
}

// The cells below a choice's boundary, with the bindings that were made since then undone.
pub spec fn cells_seen(cells: [Cell], trail: [Size], saved: Choice) -> [Cell] {
  opaque

  claim result.size == min(saved.boundary, cells.size)
  claim every address in 0..result.size {
    result[address]
      == if is_trailed(trail, saved.trail_start, address) {
        unbound(address)
      } else {
        cells[address]
      }
  }

  range_list(0, min(saved.boundary, cells.size)).map(address => {
    if is_trailed(trail, saved.trail_start, address) { unbound(address) } else { cells[address] }
  })
}

pub spec fn Model.roots_end(self, choice: Int) -> Int {
  if 0 <= choice + 1 < @choices.size { @choices[choice + 1].roots_start } else { @saved_roots.size }
}

pub spec fn Model.trail_end(self, choice: Int) -> Int {
  if 0 <= choice + 1 < @choices.size { @choices[choice + 1].trail_start } else { @trail.size }
}

// The state that backtracking to a choice would give.
pub spec fn Model.saved(self, choice: Int) -> State {
  if not (0 <= choice < @choices.size) { return State { cells: [], roots: [] } }
  end = min(@roots_end(choice), @saved_roots.size)
  State {
    cells: cells_seen(@cells, @trail, @choices[choice]),
    roots: @saved_roots[min(@choices[choice].roots_start, end)..end],
  }
}

pub spec fn Model.newest_boundary(self) -> Int {
  if @choices.size == 0 { 0 } else { @choices[@choices.size - 1].boundary }
}

// The choices' boundaries are in order and within the heap, and so are their places in each stack.
pub spec fn Model.is_ordered(self) -> Bool {
  @roots_end(-1) == 0
    and (every saved in @choices {
      saved.boundary <= @cells.size
        and saved.trail_start <= @trail.size
        and saved.roots_start <= @saved_roots.size
    })
    and every newer in 0..@choices.size {
      every older in 0..newer {
        @choices[older].boundary <= @choices[newer].boundary
          and @choices[older].trail_start <= @choices[newer].trail_start
          and @choices[older].roots_start <= @choices[newer].roots_start
      }
    }
}

// The trail lists only variables, and no backtrack leaves an entry for a cell that it frees.
pub spec fn Model.has_sound_trail(self) -> Bool {
  (every address in @trail { address < @cells.size and not is_header(@cells[address]) })
    and every saved in @choices {
      every at in 0..min(saved.trail_start, @trail.size) { @trail[at] < saved.boundary }
    }
}

pub spec fn Model.is_valid(self) -> Bool {
  @is_ordered()
    and @has_sound_trail()
    and is_well_formed(@cells)
    and every choice in 0..@choices.size { @saved(choice).is_valid() }
}

// Whether the oldest `count` choices stand for the same states as they did, and say to try the
// same.
pub spec fn Model.keeps_choices(self, before: Model, count: Int) -> Bool {
  count <= @choices.size and count <= before.choices.size and every choice in 0..count {
    @saved(choice) == before.saved(choice) and @choices[choice] == before.choices[choice]
  }
}

pub proof fn newer_choices_keep_bindings(heap: Model, older: Int, newer: Int) {
  require heap.is_valid(), older <= newer, 0 <= newer < heap.choices.size
  claim keeps_bindings(heap.saved(older).cells, heap.saved(newer).cells)
}

pub proof fn saving_keeps_choices(before: Model, after: Model, roots: [Cell]) {
  require before.is_valid(), every root in roots { is_term(before.cells, root) }
  require after.cells == before.cells, after.trail == before.trail
  require after.saved_roots == before.saved_roots + roots
  require after.choices.size == before.choices.size + 1
  require after.choices[..before.choices.size] == before.choices
  require after.choices[before.choices.size].boundary == before.cells.size
  require after.choices[before.choices.size].trail_start == before.trail.size
  require after.choices[before.choices.size].roots_start == before.saved_roots.size

  claim after.keeps_choices(before, before.choices.size)
  claim after.saved(before.choices.size) == State { cells: before.cells, roots }
  claim after.is_valid()
}

pub proof fn cutting_keeps_choices(before: Model, after: Model, keep: Int) {
  require before.is_valid(), 0 <= keep < before.choices.size
  require after.cells == before.cells, after.trail == before.trail
  require after.choices == before.choices[..keep]
  require after.saved_roots == before.saved_roots[..before.choices[keep].roots_start]

  claim after.keeps_choices(before, keep)
  claim after.is_valid()
}

pub proof fn backtracking_keeps_choices(before: Model, after: Model, newest: Int) {
  require before.is_valid(), 0 <= newest == before.choices.size - 1
  require after.cells == before.saved(newest).cells
  require after.trail == before.trail[..before.choices[newest].trail_start]
  require after.choices == before.choices[..newest]
  require after.saved_roots == before.saved_roots[..before.choices[newest].roots_start]

  claim after.keeps_choices(before, newest)
  claim after.is_valid()
}

pub proof fn adding_cells_keeps_choices(before: Model, after: Model) {
  require before.is_valid(), is_well_formed(after.cells), before.cells.is_prefix_of(after.cells)
  require after == Model { ..before, cells: after.cells }

  claim after.keeps_choices(before, before.choices.size)
  claim after.is_valid()
}

// Whether the only cells that changed are variables that were unbound, and now hold terms. Those
// below the boundary have been added to the trail, and no others.
pub spec fn binds_and_trails(
  before: [Cell],
  after: [Cell],
  old_trail: [Size],
  trail: [Size],
  boundary: Int,
) -> Bool {
  holds_terms(before, after)
    and old_trail.is_prefix_of(trail)
    and (every address in 0..before.size {
      if after[address] != before[address] {
        before[address] == unbound(address)
          and (address >= boundary or is_trailed(trail, old_trail.size, address))
      }
    })
    and every at in old_trail.size..trail.size {
      trail[at] < min(boundary, before.size) and before[trail[at]] == unbound(trail[at])
    }
}

pub proof fn binding_keeps_choices(before: Model, after: Model) {
  require before.is_valid(),
    after.choices == before.choices,
    after.saved_roots == before.saved_roots
  require binds_and_trails(
    before.cells,
    after.cells,
    before.trail,
    after.trail,
    before.newest_boundary(),
  )

  claim after.keeps_choices(before, before.choices.size)
  claim after.is_valid()
  claim every term: Cell { is_term(after.cells, term) == is_term(before.cells, term) }
}
