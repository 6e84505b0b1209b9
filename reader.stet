// Reads a heap's cells as one of its states sees them, without changing or copying them.

import ./cell { Arity, Cell, Name }
import ./cells { Cells }
import ./choice { Choice }
import ./specs/model { cells_seen }

pub trait Reader {
  spec is_valid(self) -> Bool
  spec contents(self) -> [Cell]

  get(self, address: Int) -> Cell
}

// Reads the current state.
pub data CurrentReader { cells: read Cells }

pub CurrentReader is Reader {
  spec fn is_valid(self) -> Bool { @cells.is_valid() }
  spec fn contents(self) -> [Cell] { @cells.contents() }

  inline fn get(self, address: Int) -> Cell { @cells.get(address) }
}

// Reads the cells that there would be after backtracking to a choice, and then making a compound of
// its roots.
pub type ChoiceReader {
  cells: read Cells,
  trail: [Size],
  saved: Choice,
  functor: Cell,
  roots: [Cell],

  // The choice's variables that have been bound since it was saved.
  bound_later: Set<Size>,
}

pub fn ChoiceReader.new(
  cells: Cells,
  trail: [Size],
  saved: Choice,
  name: Name,
  roots: [Cell],
) -> ChoiceReader {
  arity = Arity.of(roots.size) else panic("the choice has too many roots for one compound")
  bound_later = Set.of(trail[saved.trail_start..].filter(address => address < saved.boundary))
  ChoiceReader { cells, trail, saved, functor: Cell.functor(name, arity), roots, bound_later }
}

// The compound of the roots, which is an atom if there are none.
pub fn ChoiceReader.term(self) -> Cell {
  if @roots.is_empty() { @functor } else { Cell.compound(@saved.boundary, @roots.size) }
}

pub ChoiceReader is Reader {
  spec fn is_valid(self) -> Bool { @cells.is_valid() and @saved.boundary <= @cells.size }

  spec fn contents(self) -> [Cell] {
    cells_seen(@cells.contents(), @trail, @saved) + [@functor] + @roots
  }

  fn get(self, address: Int) -> Cell {
    boundary = @saved.boundary
    if address == boundary { return @functor }
    if @bound_later.has(address) { return Cell.reference(address) }

    held = if address < boundary { @cells.get(address) } else { @roots[address - boundary - 1] }

    // Only a term from another heap could lead to the compound's cells, which aren't in the heap.
    if held.is_pointer() and held.address() + @cells.arity_of(held) >= boundary {
      panic("a term leads past its choice's boundary")
    }

    held
  }
}
