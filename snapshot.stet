// A term that has been copied out of its heap.

import splitmix
import ./cell { Cell }
import ./cells { Cells }
import ./partition
import ./reader { Reader }
import ./resolver { Resolver }
import ./specs/appearance { read_the_same }
import ./specs/image { has_whole_compounds, is_image, is_resolved_term, stands_for }
import ./specs/state {
  State, argument_count, is_header, is_term, is_value, is_well_formed, resolved, unbound,
}
import ./specs/tree { compound_at }
import ./specs/variants { Renaming, Route, are_alike, seen_at }

part saver, likeness, cycles, hashing, proofs/snapshot, proofs/likeness

// The cells are those of a heap that holds just the term. Its variables come first, oldest first,
// so that no reference leads up. Each compound follows once, in breadth-first order and with its
// arguments resolved.
pub type Snapshot { cells: List<Cell>, root: Cell }

// A snapshot is valid if it was saved from a valid heap that owned the term.
pub spec fn Snapshot.is_valid(self) -> Bool { is_resolved_term(@cells, @root) }

// The snapshot as a state, whose one root is its term.
internal spec fn Snapshot.state(self) -> State { State { cells: @cells, roots: [@root] } }

// The number of cells that a load adds.
pub fn Snapshot.size(self) -> Size { @cells.size }

// Adds the term to a heap's cells, and returns it.
internal fn Snapshot.add_to(self, edit cells: Cells) -> Cell {
  spec before = (old cells).contents()
  spec is_usable = @is_valid() and (old cells).is_valid() and is_well_formed(before)
  claim cells.size == old cells.size + @size() and cells.is_valid()
  claim if is_usable {
    before.is_prefix_of(cells.contents())
      and @is_loaded_as(State { cells: cells.contents(), roots: [result] }, before.size)
  }

  start = cells.size
  cells.make_room(@cells.size)
  spec roomy = cells.words()
  for offset, held in @cells {
    invariant cells.size == start and cells.word_count() == roomy.size

    cells.set(start + offset, raised(held, start))
  }

  cells.size = start + @cells.size
  root = raised(@root, start)
  proof if is_usable { a_load_reads_the_same(self, before, cells.contents(), root) }
  root
}

// Whether a state is valid and has just this term, whose variables are at `start` or above.
internal spec fn Snapshot.is_loaded_as(self, loaded: State, start: Int) -> Bool {
  loaded.is_valid()
    and read_the_same(@state(), loaded)
    and appearance.has_variables_from(loaded, start)
}

// The cell with its address raised, if it's a pointer.
inline fn raised(held: Cell, distance: Size) -> Cell {
  claim is_raised(held, distance, result)

  if held.is_pointer() { held.with_address(held.address() + distance) } else { held }
}
