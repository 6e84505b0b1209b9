// Why a save and a load each give the same term. Nothing here is compiled.

part of snapshot

spec fn is_raised(held: Cell, distance: Int, moved: Cell) -> Bool {
  if held.is_pointer() {
    moved.is_pointer()
      and moved.count() == held.count()
      and moved.address() == held.address() + distance
  } else {
    moved == held
  }
}

proof fn a_load_reads_the_same(saved: Snapshot, before: [Cell], after: [Cell], root: Cell) {
  spec start = before.size
  spec sources = range_list(start, after.size)

  require saved.is_valid(), is_well_formed(before), before.is_prefix_of(after)
  require after.size == start + saved.cells.size <= 1 << 56, is_raised(saved.root, start, root)
  require every at in start..after.size { is_raised(saved.cells[at - start], start, after[at]) }

  claim saved.is_loaded_as(State { cells: after, roots: [root] }, start)

  prove every at in start..after.size {
    is_value(after, after[at])
      and if is_header(after[at]) {
        state.is_whole(after, at)
      } else {
        state.may_hold(after, at, after[at])
      }
  } by {
    prove is_value(saved.cells, saved.cells[at - start])
    if is_header(after[at]) { prove state.is_whole(saved.cells, at - start) }
  }

  prove is_well_formed(after)
  prove is_term(after, root) and is_value(after, root)
  prove has_whole_compounds(after, sources)

  image.an_image_reads_the_same(saved.cells, after, sources, saved.root, root)
}

spec fn Saver.is_valid(self, heap: [Cell]) -> Bool {
  is_well_formed(heap)
    and has_whole_compounds(heap, @sources)
    and every address, start in @starts { start < @sources.size and @sources[start] == address }
}

spec fn Saver.can_read(self, heap: [Cell], held: Cell) -> Bool {
  @is_valid(heap) and (is_header(held) or is_term(heap, held))
}

spec fn is_draft(sources: [Int], draft: Cell, value: Cell) -> Bool {
  if value.is_compound() {
    draft.is_compound() and stands_for(sources, draft, value)
  } else {
    draft == value
  }
}

// Whether these are the drafts of a term, and of the first cells that it was found to reach.
spec fn are_drafts(heap: [Cell], sources: [Int], term: Cell, root: Cell, drafts: [Cell]) -> Bool {
  is_draft(sources, root, resolved(heap, term))
    and drafts.size <= sources.size
    and every at in 0..drafts.size {
      0 <= sources[at] < heap.size
        and is_draft(sources, drafts[at], resolved(heap, heap[sources[at]]))
    }
}

spec fn is_rising(addresses: [Int]) -> Bool {
  every newer in 0..addresses.size {
    every older in 0..newer { addresses[older] < addresses[newer] }
  }
}

spec fn are_variables_of(variables: [Int], root: Cell, drafts: [Cell]) -> Bool {
  is_rising(variables)
    and (not root.is_reference() or variables.has(root.address()))
    and (every draft in drafts { not draft.is_reference() or variables.has(draft.address()) })
    and every address in variables {
      root.is_reference() and root.address() == address
        or any draft in drafts { draft.is_reference() and draft.address() == address }
    }
}

spec fn is_finished(draft: Cell, variables: [Int], held: Cell) -> Bool {
  if draft.is_reference() {
    held.is_reference()
      and 0 <= held.address() < variables.size
      and variables[held.address()] == draft.address()
  } else {
    is_raised(draft, variables.size, held)
  }
}

proof fn a_save_reads_the_same(
  heap: [Cell],
  sources: [Int],
  term: Cell,
  root: Cell,
  drafts: [Cell],
  variables: [Int],
  saved: Snapshot,
) {
  spec all = variables + sources
  spec count = variables.size

  require is_well_formed(heap), is_term(heap, term), has_whole_compounds(heap, sources)
  require are_drafts(heap, sources, term, root, drafts), drafts.size == sources.size
  require are_variables_of(variables, root, drafts), is_finished(root, variables, saved.root)
  require saved.cells.size == all.size
  require every at in 0..all.size {
    if at < count {
      saved.cells[at] == unbound(at)
    } else {
      is_finished(drafts[at - count], variables, saved.cells[at])
    }
  }

  claim saved.is_valid() and read_the_same(State { cells: heap, roots: [term] }, saved.state())

  state.terms_have_values(heap, heap, term)
  prove every at in 0..drafts.size { is_value(heap, drafts[at]) }

  prove every address in variables {
    0 <= address < heap.size and heap[address] == unbound(address)
  }

  prove has_whole_compounds(heap, all)
  prove every at in 0..all.size {
    stands_for(all, saved.cells[at], resolved(heap, heap[all[at]]))
  }

  prove every at in count..all.size {
    not saved.cells[at].is_reference() or 0 <= saved.cells[at].address() < count
  }

  image.an_image_reads_the_same(saved.cells, heap, all, saved.root, term)
}
