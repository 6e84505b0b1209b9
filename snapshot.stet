// A term that has been copied out of its heap.

import splitmix
import ./cell { Cell }
import ./cells { Cells }

part saver, likeness, hashing

// The cells are those of a heap that holds just the term. Its variables come first, oldest first,
// so that no reference leads up. Each compound follows once, in breadth-first order and with its
// arguments resolved.
pub type Snapshot { cells: List<Cell>, root: Cell }

// The number of cells that a load adds.
pub fn Snapshot.size(self) -> Size { @cells.size }

// Adds the term to a heap's cells, and returns it.
internal fn Snapshot.add_to(self, edit cells: Cells) -> Cell {
  start = cells.size
  cells.make_room(@cells.size)
  for offset, held in @cells { cells.set(start + offset, raised(held, start)) }
  cells.size = start + @cells.size
  raised(@root, start)
}

// The cell with its address raised, if it's a pointer.
inline fn raised(held: Cell, distance: Size) -> Cell {
  if held.is_pointer() { held.with_address(held.address() + distance) } else { held }
}
