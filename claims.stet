// The words that the claims on a TermHeap use. Nothing here is compiled.

part of termheap

spec fn TermHeap.model(self) -> Model {
  Model {
    cells: @cells.contents(),
    trail: @unifier.trail,
    choices: @choices,
    saved_roots: @saved_roots,
  }
}

spec fn TermHeap.search(self, roots: [Term]) -> Search {
  Search { heap: @model(), roots: roots.map(root => root.cell) }
}

// The current state, for an engine that holds these terms.
internal spec fn TermHeap.state(self, roots: [Term]) -> State {
  State { cells: @cells.contents(), roots: roots.map(root => root.cell) }
}

// A new heap is valid, and each call keeps it so if it's given only terms that the heap owns.
pub spec fn TermHeap.is_valid(self) -> Bool {
  @cells.is_valid()
    and @model().is_valid()
    and @unifier.is_idle()
    and @unifier.boundary == @model().newest_boundary()
}

// A heap owns every constant, and each term that it returns until that expires.
pub spec fn TermHeap.owns(self, term: Term) -> Bool {
  is_term(@cells.contents(), term.cell)
    and term.epoch == if term.cell.is_pointer() { @epoch } else { no_epoch }
}

pub spec fn TermHeap.owns_all(self, terms: [Term]) -> Bool {
  every term in terms { @owns(term) }
}

// The state that a choice stands for, and what it says to try then.
internal spec fn TermHeap.saved(self, choice: Int) -> State { @model().saved(choice) }

internal spec fn TermHeap.alternative(self, choice: Int) -> Int? {
  @choices.get(choice)?.alternative
}

// Whether a resolver is valid, and reads a choice's state and then name(roots…) for its roots.
spec fn TermHeap.is_read_by(self, seen: Resolver<ChoiceReader>, choice: Int, name: Name) -> Bool {
  0 <= choice < @choices.size
    and @saved(choice).roots.size < 1 << 29
    and seen.is_valid()
    and seen.reader.state_cells() == @saved(choice).cells
    and seen.reader.contents() == gathered(@saved(choice), name).cells
    and [seen.reader.term()] == gathered(@saved(choice), name).roots
}

// Whether a snapshot is valid, and is of name(roots…) for a choice's roots.
spec fn TermHeap.is_shown_by(self, roots: Snapshot, choice: Int, name: Name) -> Bool {
  roots.is_valid() and gathers(roots.state(), name, @saved(choice))
}

// Whether each of these has the alternative and the roots of the choice at its position.
spec fn TermHeap.has_oldest_choices(self, listed: [PendingChoice], name: Name) -> Bool {
  every choice, pending in listed {
    pending.alternative == @alternative(choice)
      and (not @is_valid() or @is_shown_by(pending.roots, choice, name))
  }
}

// Whether a term is a handle from before the latest backtrack or collection.
internal spec fn TermHeap.has_expired(self, term: Term) -> Bool { 0 <= term.epoch < @epoch }

internal spec fn Term.is_handle(self) -> Bool { @cell.is_pointer() }

// Whether this heap is valid, and differs from `before` only by new cells. So its choices stand for
// the same states, and it still owns the same terms.
spec fn TermHeap.extends(self, before: TermHeap) -> Bool {
  @is_valid()
    and before.cells.contents().is_prefix_of(@cells.contents())
    and @model().keeps_choices(before.model(), before.choices.size)
    and identical(self, TermHeap { ..before, cells: @cells })
    and every term: Term {
      if before.owns(term) { @owns(term) }
    }
}

// Whether `term` is a new compound, which takes the cells that this heap has and `before` hadn't.
spec fn TermHeap.has_made(self, before: TermHeap, term: Term, name: Name, arity: Arity) -> Bool {
  @owns(term)
    and term.cell == Cell.compound(before.size(), arity)
    and adds_compound(before.cells.contents(), @cells.contents(), Cell.functor(name, arity))
}

// Whether this heap has only added cells to `before`, and `term` is the original with new
// variables.
spec fn TermHeap.has_copied(self, before: TermHeap, original: State, term: Term) -> Bool {
  @extends(before)
    and @owns(term)
    and read_the_same(original, @state([term]))
    and appearance.has_variables_from(@state([term]), before.size())
}

// Whether `view` describes the value of a term in these cells.
spec fn is_view_of(cells: [Cell], term: Cell, view: View) -> Bool {
  value = resolved(cells, term)
  match view {
    :variable(address) => value == unbound(address) and cells.get(address) == value
    :integer(number) => value == Cell.integer(number)
    :atom(name) => value == Cell.functor(name, 0)
    :compound(name, arity) => {
      value.is_compound() and cells.get(value.address()) == Cell.functor(name, arity)
    }
  }
}
