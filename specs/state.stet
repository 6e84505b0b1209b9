// What the claims mean by a state of a search: some cells, and the terms that the engine holds in
// them. Nothing here is compiled.

import ../cell { Cell, max_count }

pub spec data State { cells: List<Cell>, roots: List<Cell> }

// The number of cells that follow this one as its arguments. It's 0 unless this is a functor.
pub spec fn argument_count(held: Cell) -> Int {
  opaque

  claim if held.is_pointer() { result == 0 }

  if Int(held) & 3 == 3 { ((Int(held) >> 42) << 8) + ((Int(held) >> 2) & 255) } else { 0 }
}

// Whether a cell is the first of a compound.
pub spec fn is_header(held: Cell) -> Bool { argument_count(held) != 0 }

// What an unbound variable at this address holds.
pub spec fn unbound(address: Int) -> Cell {
  Cell(if 0 <= address <= 1 << 56 { address * 16 } else { 0 })
}

// Whether `term` is a constant, or points into `cells` at the kind of cell that it says it does.
pub spec fn is_term(cells: [Cell], term: Cell) -> Bool {
  if term.is_pointer() {
    0 <= term.address() < cells.size
      and term.count() == min(argument_count(cells[term.address()]), max_count)
  } else {
    not is_header(term)
  }
}

// Whether a variable or an argument at this address may hold the term. References never lead up.
pub spec fn may_hold(cells: [Cell], address: Int, term: Cell) -> Bool {
  is_term(cells, term) and not (term.is_reference() and term.address() > address)
}

// Whether the compound that starts at this address is followed by all of its arguments.
pub spec fn is_whole(cells: [Cell], address: Int) -> Bool {
  0 <= address < cells.size
    and 0 < argument_count(cells[address]) < cells.size - address
    and every at in address + 1..address + 1 + argument_count(cells[address]) {
      not is_header(cells[at])
    }
}

// No cell leads outside these cells, or into the middle of another term.
pub spec fn is_well_formed(cells: [Cell]) -> Bool {
  opaque

  cells.size <= 1 << 56 and every address in 0..cells.size {
    if is_header(cells[address]) {
      is_whole(cells, address)
    } else {
      may_hold(cells, address, cells[address])
    }
  }
}

pub spec fn State.is_valid(self) -> Bool {
  is_well_formed(@cells) and every root in @roots { is_term(@cells, root) }
}

// Follows references for as long as they lead down.
pub spec fn resolved(cells: [Cell], term: Cell) -> Cell {
  decreases if term.is_reference() { max(term.address(), 0) } else { 0 }

  if not (term.is_reference() and 0 <= term.address() < cells.size) { return term }
  next = cells[term.address()]
  if next.is_reference() and 0 <= next.address() < term.address() {
    resolved(cells, next)
  } else {
    next
  }
}

// Whether a term is anything but a bound variable.
pub spec fn is_value(cells: [Cell], term: Cell) -> Bool {
  not term.is_reference() or (0 <= term.address() < cells.size and cells[term.address()] == term)
}

pub spec fn has_value(cells: [Cell], term: Cell) -> Bool { is_value(cells, resolved(cells, term)) }

// Whether `cells` has a term wherever `layout` has a variable or an argument.
pub spec fn holds_terms(layout: [Cell], cells: [Cell]) -> Bool {
  cells.size == layout.size and every address in 0..layout.size {
    is_header(layout[address]) or may_hold(layout, address, cells[address])
  }
}

pub proof fn terms_have_values(layout: [Cell], cells: [Cell], term: Cell) {
  require holds_terms(layout, cells), is_term(layout, term)
  decreases if term.is_reference() { term.address() + 1 } else { 0 }
  claim has_value(cells, term) and is_term(layout, resolved(cells, term))

  if term.is_reference() and cells[term.address()] != term {
    terms_have_values(layout, cells, cells[term.address()])
  }
}

pub proof fn more_cells_keep_values(before: [Cell], after: [Cell], term: Cell) {
  require is_well_formed(before), before.is_prefix_of(after), is_term(before, term)
  decreases if term.is_reference() { term.address() + 1 } else { 0 }
  claim resolved(after, term) == resolved(before, term)

  if term.is_reference() and before[term.address()] != term {
    more_cells_keep_values(before, after, before[term.address()])
  }
}

// Whether `newer` is well formed, and differs from `older` only by more bindings and more cells.
pub spec fn keeps_bindings(older: [Cell], newer: [Cell]) -> Bool {
  is_well_formed(newer) and older.size <= newer.size and every address in 0..older.size {
    newer[address] == older[address]
      or (older[address] == unbound(address) and not is_header(newer[address]))
  }
}

pub proof fn newer_values_go_on_from_older(older: [Cell], newer: [Cell], term: Cell) {
  require is_well_formed(older), keeps_bindings(older, newer), is_term(older, term)
  decreases if term.is_reference() { term.address() + 1 } else { 0 }
  claim is_term(newer, term) and resolved(newer, term) == resolved(newer, resolved(older, term))

  if term.is_reference() and older[term.address()] != term {
    newer_values_go_on_from_older(older, newer, older[term.address()])
  }
}

// Whether `after` is `before` and then a compound, whatever its arguments are.
pub spec fn adds_compound(before: [Cell], after: [Cell], functor: Cell) -> Bool {
  argument_count(functor) > 0
    and after.size == before.size + 1 + argument_count(functor)
    and after[..before.size] == before
    and after[before.size] == functor
}

// Each argument can be a new variable, or an older term.
pub proof fn adding_a_compound_is_well_formed(before: [Cell], after: [Cell], functor: Cell) {
  require is_well_formed(before), adds_compound(before, after, functor), after.size <= 1 << 56
  require every address in before.size + 1..after.size {
    after[address] == unbound(address) or is_term(before, after[address])
  }

  claim is_well_formed(after)
}
