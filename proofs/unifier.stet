// What holds during a unification.

part of unifier

// Whether each variable that this call has bound is listed, so that it can be unbound.
spec fn Unifier.lists_bindings(self, cells: [Cell]) -> Bool {
  opaque

  holds_terms(@first_cells, cells)
    and @first_trail.is_prefix_of(@trail)
    and (every address in 0..cells.size {
      if not is_header(@first_cells[address]) and cells[address] != @first_cells[address] {
        @bound.has(address)
      }
    })
    and (every at in @first_trail.size..@trail.size {
      @trail[at] < min(@boundary, cells.size) and @first_cells[@trail[at]] == unbound(@trail[at])
    })
    and every address in @bound {
      address < cells.size
        and @first_cells[address] == unbound(address)
        and (address >= @boundary or is_trailed(@trail, @first_trail.size, address))
    }
}

// Whether each functor is in its place, or refers to a compound that has the same one.
spec fn has_merges(first: [Cell], cells: [Cell], merges: [Merge]) -> Bool {
  opaque

  cells.size == first.size
    and (every address in 0..cells.size {
      if is_header(first[address]) and cells[address] != first[address] {
        cells[address].is_reference()
          and first.get(cells[address].address()) == first[address]
          and any merge in merges { merge.address == address }
      }
    })
    and every merge in merges {
      first.get(merge.address) == merge.functor and is_header(merge.functor)
    }
}

spec fn is_compound_in(cells: [Cell], term: Cell) -> Bool {
  term.is_compound() and is_term(cells, term)
}

spec fn Unifier.is_under_way(self, cells: [Cell]) -> Bool {
  is_well_formed(@first_cells)
    and @lists_bindings(cells)
    and has_merges(@first_cells, cells, @merges)
    and every pair in @pending {
      is_compound_in(@first_cells, pair.0) and is_compound_in(@first_cells, pair.1)
    }
}

spec fn Unifier.continues(self, before: Unifier) -> Bool {
  @first_cells == before.first_cells
    and @first_trail == before.first_trail
    and @boundary == before.boundary
}

spec fn have_same_functor(cells: [Cell], a: Int, b: Int) -> Bool {
  0 <= a < cells.size and 0 <= b < cells.size and is_header(cells[a]) and cells[a] == cells[b]
}

spec fn Unifier.are_unmerged(self, cells: [Cell], a: Int, b: Int) -> Bool {
  tree.are_compounds(@first_cells, a, b)
    and cells.get(a) == @first_cells[a]
    and cells.get(b) == @first_cells[b]
}

// Whether the only cells that changed are functors that had been merged.
spec fn Unifier.has_shortened(self, before: [Cell], after: [Cell]) -> Bool {
  after.size == before.size == @first_cells.size and every address in 0..before.size {
    after[address] == before[address]
      or (is_header(@first_cells[address]) and before[address].is_pointer())
  }
}

// Whether the unification can go on from `after` as it would have from `before`.
spec fn Unifier.has_same_solutions(self, before: [Cell], after: [Cell]) -> Bool {
  @is_under_way(after)
    and (every address in 0..before.size {
      if is_header(@first_cells[address]) { after[address] == before[address] }
    })
    and every probe: Probe {
      probe.confirms(@first_cells, after) == probe.confirms(@first_cells, before)
    }
}

proof fn arguments_have_values(first: [Cell], cells: [Cell], compound: Int, offset: Int) {
  require is_well_formed(first), holds_terms(first, cells), 0 <= compound < first.size
  require 1 <= offset <= argument_count(first[compound])
  claim compound + offset < first.size and word.leads_down(cells, compound + offset)
  claim is_term(first, state.resolved(cells, cells[compound + offset]))

  claim every probe: Probe {
    if probe.confirms(first, cells) {
      probe.finds_same(unbound(compound + offset), state.resolved(cells, cells[compound + offset]))
    }
  }

  state.terms_have_values(first, cells, cells[compound + offset])
  prove every probe: Probe {
    if probe.confirms(first, cells) {
      probe.finds_same(cells[compound + offset], state.resolved(cells, cells[compound + offset]))
    }
  } by {
    tree.resolving_keeps_the_tree(probe, first, cells, cells[compound + offset])
  }
}

// Whether a probe agrees with the bindings so far, and finds each pending pair to be the same.
spec fn Unifier.is_confirmed(self, probe: Probe, cells: [Cell]) -> Bool {
  probe.confirms(@first_cells, cells)
    and every pair in @pending { probe.finds_same(pair.0, pair.1) }
}
