// The collector. It marks what each state can reach, and then slides the marked cells down. They
// keep their order, so each choice's cells stay below its boundary.

part of termheap

// What one collection did.
pub data Collection { cells_freed: Size }

// Frees the cells that neither `roots` nor any choice can reach, and updates `roots` to match. All
// other handles expire.
pub fn TermHeap.collect(edit self, edit roots: [Term]) -> ignorable Collection {
  var marks = Marks.new(@cells.size), pending = List<Cell>()
  for root in roots { mark_from(@cells, @cell_of(root), edit marks, edit pending) }
  for root in @saved_roots { mark_from(@cells, root, edit marks, edit pending) }
  @drop_needless_trail(marks)

  size_before = @cells.size
  forwarding = marks.into_forwarding()
  slide(edit @cells, forwarding)
  for edit address in @trail { address = forwarding.new_address(address) }
  for edit saved in @choices { saved.boundary = forwarding.new_address(saved.boundary) }
  for edit root in @saved_roots { root = forwarded(root, forwarding) }
  @epoch += 1
  for edit root in roots { root = @term_of(forwarded(root.cell, forwarding)) }
  Collection { cells_freed: size_before - @cells.size }
}

// Marks all that a root leads to. A reference keeps only the cell that it points at, so a variable
// can outlive the compound that it was made in. `pending` is scratch space, and is left empty.
fn mark_from(cells: [Cell], root: Cell, edit marks: Marks, edit pending: List<Cell>) {
  var next = root
  loop {
    if next.is_pointer() and not marks.has(next.address()) {
      address = next.address()
      if next.is_reference() {
        marks.add(address)
        next = cells[address]
        continue
      }

      // The last argument is pushed first, so that a long list doesn't pile up its heads.
      last = address + cells[address].arity()
      marks.add_range(address, last)
      for argument in reverse cells[address + 1..last + 1] {
        if argument.is_pointer() { pending.push(argument) }
      }
    }

    next = pending.pop() else return
  }
}

// Drops the entries for dead cells, and those that a cut left behind: the ones that are older than
// every choice, or whose cells their choice would free anyway.
fn TermHeap.drop_needless_trail(edit self, marks: Marks) {
  var kept: Size = 0
  for index in 0..@choices.size {
    end = @choices.get(index + 1)?.trail_start else @trail.size
    edit saved = @choices[index]
    for at in replace(edit saved.trail_start, kept)..end {
      address = @trail[at]
      if address < saved.boundary and marks.has(address) {
        @trail[kept] = address
        kept += 1
      }
    }
  }

  @trail.truncate(kept)
}

// Moves the marked cells down over the gaps, and updates the pointers in them.
fn slide(edit cells: List<Cell>, forwarding: Forwarding) {
  var size = forwarding.first_gap
  for edit staying in cells[..size] { staying = forwarded(staying, forwarding) }
  forwarding.each_moving(address => {
    cells[size] = forwarded(cells[address], forwarding)
    size += 1
  })

  cells.truncate(size)
}

inline fn forwarded(held: Cell, forwarding: Forwarding) -> Cell {
  if not held.is_pointer() or held.address() < forwarding.first_gap { return held }
  held.with_address(forwarding.new_address(held.address()))
}
