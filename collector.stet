// The collector. It marks from the current state and then from each older choice, resetting the
// bindings that nobody can see as it goes. Then it slides the marked cells down. They keep their
// order, so each choice's cells stay below its boundary.

part of termheap

// What one collection did.
pub data Collection {
  cells_freed: Size,

  // The bindings that a backtrack would have had to undo, and that were undone early.
  bindings_reset: Size,
}

// Whether the heap has grown enough to pay for a collection. An engine that collects whenever this
// is true spends amortized constant time on each cell that it makes.
pub fn TermHeap.is_collection_due(self) -> Bool { @cells.size >= @due_size }

// Frees the cells that neither `roots` nor any choice can reach, and updates `roots` to match. All
// other handles expire.
pub fn TermHeap.collect(edit self, edit roots: [Term]) -> ignorable Collection {
  var marks = Marks.new(@cells.size)
  size_before = @cells.size
  @cells.make_room(block_size)
  bindings_reset = @mark_and_reset(roots, edit marks)
  @drop_needless_trail()

  forwarding = marks.into_forwarding()
  forwarding.slide(edit @cells)
  for edit address in @unifier.trail { address = forwarding.new_address(address) }
  for edit saved in @choices { saved.boundary = forwarding.new_address(saved.boundary) }
  for edit root in @saved_roots { root = forwarding.moved(root) }
  @note_newest_boundary()
  @epoch += 1
  for edit root in roots { root = @term_of(forwarding.moved(root.cell)) }

  // Choices and roots count too, since a collection visits each even if they hold no cells.
  work = @cells.size + @choices.size + @saved_roots.size + roots.size
  @due_size = @cells.size + max(work, @min_growth)
  Collection { cells_freed: size_before - @cells.size, bindings_reset }
}

// Marks what each state can reach, newest first, and returns how many bindings it reset.
//
// A binding that was made after a choice is seen only by the states that are newer than that
// choice. When the choice's turn comes those have all been marked, so if the variable isn't, nobody
// can read its value. It has to be reset before the choice is marked, or the choice would keep the
// value alive.
fn TermHeap.mark_and_reset(edit self, roots: [Term], edit marks: Marks) -> Size {
  for root in roots {
    if @cell_of(root).is_pointer() { marks.add_target(@cells, root.cell) }
  }

  var trail_end = @unifier.trail.size, roots_end = @saved_roots.size, reset_count: Size = 0
  for saved in reverse @choices {
    for address in @unifier.trail[saved.trail_start..trail_end] {
      if address >= saved.boundary or marks.has(address) { continue }
      marks.finish(@cells)
      if marks.has(address) { continue }
      @cells.unbind(address)
      reset_count += 1
    }

    for root in @saved_roots[saved.roots_start..roots_end] {
      if root.is_pointer() { marks.add_target(@cells, root) }
    }

    trail_end = saved.trail_start
    roots_end = saved.roots_start
  }

  marks.finish(@cells)
  reset_count
}

// Drops the entries for bindings that were reset, and those that a cut left behind: the ones that
// are older than every choice, or whose cells their choice would free anyway.
fn TermHeap.drop_needless_trail(edit self) {
  var kept: Size = 0
  for index in 0..@choices.size {
    end = @choices.get(index + 1)?.trail_start else @unifier.trail.size
    edit saved = @choices[index]
    for at in replace(edit saved.trail_start, kept)..end {
      address = @unifier.trail[at]
      if address < saved.boundary and @cells.get(address) != Cell.reference(address) {
        @unifier.trail[kept] = address
        kept += 1
      }
    }
  }

  @unifier.trail.truncate(kept)
}
