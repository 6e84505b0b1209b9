// Reads a heap's cells as one of its states sees them, without changing or copying them.

import ./cell { Arity, Cell, Name }
import ./cells { Cells }
import ./choice { Choice }
import ./later_bindings { LaterBindings }
import ./specs/model { cells_seen }

pub trait Reader {
  spec is_valid(self) -> Bool

  // The state's own cells, and all that can be read, which starts with those.
  spec state_cells(self) -> [Cell]
  spec contents(self) -> [Cell]

  // Whether it reads the same state of the same heap. It may have learned more about it since.
  spec is_at_same_state(self, earlier: Self) -> Bool

  get(edit self, address: Int) -> Cell
    claim @state_cells() == (old self).state_cells() and @contents() == (old self).contents()
    claim @is_at_same_state(old self)
    claim if (old self).is_valid() { @is_valid() and @contents().get(address) == result }
}

// Whether it's valid, and reads just what it did earlier.
pub spec fn Reader.continues(self, earlier: Self) -> Bool {
  @is_valid()
    and @is_at_same_state(earlier)
    and @state_cells() == earlier.state_cells()
    and @contents() == earlier.contents()
}

// Reads the current state.
pub data CurrentReader { cells: read Cells }

pub CurrentReader is Reader {
  spec fn is_valid(self) -> Bool { @cells.is_valid() }
  spec fn state_cells(self) -> [Cell] { @cells.contents() }
  spec fn contents(self) -> [Cell] { @cells.contents() }
  spec fn is_at_same_state(self, earlier: CurrentReader) -> Bool { @cells == earlier.cells }

  inline fn get(edit self, address: Int) -> Cell { @cells.get(address) }
}

// Reads the cells that there would be after backtracking to a choice, and then making a compound of
// its roots. It can move on to newer choices, and then keeps what it has learned of the trail.
pub type ChoiceReader {
  cells: read Cells,
  later: LaterBindings,
  saved: Choice,
  functor: Cell,
  roots: [Cell],
}

// Makes a reader of a choice. It can move to the newer ones whose boundary is within `limit`.
pub inline fn ChoiceReader.new(
  cells: Cells,
  trail: [Size],
  saved: Choice,
  name: Name,
  roots: [Cell],
  limit: Size,
) -> ChoiceReader {
  later = LaterBindings.new(trail, saved.trail_start, limit)
  ChoiceReader { cells, later, saved, functor: functor_of(name, roots), roots }
}

inline fn functor_of(name: Name, roots: [Cell]) -> Cell {
  arity = Arity.of(roots.size) else panic("the choice has too many roots for one compound")
  Cell.functor(name, arity)
}

// Whether it reads these cells and this trail, as far as `limit`.
pub spec fn ChoiceReader.reads(self, cells: Cells, trail: [Size], limit: Int) -> Bool {
  @cells == cells and @later.trail == trail and limit <= @later.limit
}

pub fn ChoiceReader.move_to(edit self, saved: Choice, name: Name, roots: [Cell]) {
  from roots

  @later.advance(saved.trail_start)
  @saved = saved
  @functor = functor_of(name, roots)
  @roots = roots
}

// The compound of the roots, which is an atom if there are none.
pub fn ChoiceReader.term(self) -> Cell {
  if @roots.is_empty() { @functor } else { Cell.compound(@saved.boundary, @roots.size) }
}

pub ChoiceReader is Reader {
  spec fn is_valid(self) -> Bool {
    @cells.is_valid()
      and @saved.boundary <= min(@cells.size, @later.limit)
      and @later.start == @saved.trail_start
  }

  spec fn is_at_same_state(self, earlier: ChoiceReader) -> Bool {
    @reads(earlier.cells, earlier.later.trail, earlier.later.limit) and @saved == earlier.saved
  }

  spec fn state_cells(self) -> [Cell] { cells_seen(@cells.contents(), @later.trail, @saved) }
  spec fn contents(self) -> [Cell] { @state_cells() + [@functor] + @roots }

  inline fn get(edit self, address: Int) -> Cell {
    boundary = @saved.boundary
    if address == boundary { return @functor }
    if address < boundary and @later.has(address) { return Cell.reference(address) }

    held = if address < boundary { @cells.get(address) } else { @roots[address - boundary - 1] }

    // Only a term from another heap could lead to the compound's cells, which aren't in the heap.
    if held.is_pointer() and held.address() + @cells.arity_of(held) >= boundary {
      panic("a term leads past its choice's boundary")
    }

    held
  }
}
