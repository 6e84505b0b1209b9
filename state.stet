// What the claims mean by a state of a search: some cells, and the terms that the engine holds in
// them. Nothing here is compiled.

import ./cell { Cell, max_count }

pub spec data State { cells: List<Cell>, roots: List<Cell> }

// The number of cells that follow this one as its arguments. It's 0 unless this is a functor.
pub spec fn argument_count(held: Cell) -> Int {
  opaque

  claim if held.is_pointer() { result == 0 }

  if Int(held) & 3 == 3 { ((Int(held) >> 42) << 8) + ((Int(held) >> 2) & 255) } else { 0 }
}

// Whether a cell is the first of a compound.
pub spec fn is_header(held: Cell) -> Bool { argument_count(held) != 0 }

// What an unbound variable at this address holds.
pub spec fn unbound(address: Int) -> Cell {
  Cell.reference(if 0 <= address <= 1 << 56 { address } else { 0 })
}

// Whether `term` is a constant, or points into `cells` at the kind of cell that it says it does.
pub spec fn is_term(cells: [Cell], term: Cell) -> Bool {
  if term.is_pointer() {
    0 <= term.address() < cells.size
      and term.count() == min(argument_count(cells[term.address()]), max_count)
  } else {
    not is_header(term)
  }
}

// Whether a variable or an argument at this address may hold the term. References never lead up.
pub spec fn may_hold(cells: [Cell], address: Int, term: Cell) -> Bool {
  is_term(cells, term) and not (term.is_reference() and term.address() > address)
}

// Whether the compound that starts at this address is followed by all of its arguments.
pub spec fn is_whole(cells: [Cell], address: Int) -> Bool {
  0 <= address < cells.size
    and 0 < argument_count(cells[address]) < cells.size - address
    and every at in address + 1..address + 1 + argument_count(cells[address]) {
      not is_header(cells[at])
    }
}

// No cell leads outside these cells, or into the middle of another term.
pub spec fn is_well_formed(cells: [Cell]) -> Bool {
  opaque

  cells.size <= 1 << 56 and every address in 0..cells.size {
    if is_header(cells[address]) {
      is_whole(cells, address)
    } else {
      may_hold(cells, address, cells[address])
    }
  }
}

pub spec fn State.is_well_formed(self) -> Bool {
  is_well_formed(@cells) and every root in @roots { is_term(@cells, root) }
}
