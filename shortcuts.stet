// Follows bound variables to their values, and remembers where each chain of them ended. Without
// that, many references to one long chain would take quadratic time.
//
// A newer state keeps an older one's bindings, and may add to the chains. So what was an end in one
// choice is still a shortcut in the next.

import ./cell { Cell }
import ./reader { Reader }
import ./specs/gathering
import ./specs/state { is_term, is_well_formed, keeps_bindings, resolved, unbound }

pub type Shortcuts {
  // The keys are the addresses of links, which are bound variables that lead to other variables.
  ends: Map<Int, Cell> = Map(),

  // The links of the latest walk. It's kept here so that a walk seldom allocates.
  links: List<Int> = [],

  // The cells of the state that they're for.
  pub readonly cells: ProofOnly<List<Cell>>,
}

pub inline fn Shortcuts.new(cells: ProofOnly<List<Cell>>) -> Shortcuts { Shortcuts { cells } }

// Whether each shortcut leads to the same value as its link does.
pub spec fn Shortcuts.is_valid(self) -> Bool {
  is_well_formed(@cells) and every link, end in @ends { has_same_value(@cells, link, end) }
}

spec fn has_same_value(cells: [Cell], link: Int, term: Cell) -> Bool {
  0 <= link < cells.size
    and is_term(cells, unbound(link))
    and is_term(cells, term)
    and resolved(cells, unbound(link)) == resolved(cells, term)
}

// Whether a heap starts with their cells, and has no reference to any other.
pub spec fn Shortcuts.fit(self, heap: [Cell]) -> Bool {
  @is_valid() and @cells.is_prefix_of(heap) and every held in heap { @can_follow(held) }
}

pub spec fn Shortcuts.can_follow(self, held: Cell) -> Bool {
  not held.is_reference() or is_term(@cells, held)
}

// Carries them over to a newer state. That takes no work, only a proof.
pub inline fn Shortcuts.move_to(edit self, newer: ProofOnly<List<Cell>>) {
  spec is_usable = (old self).is_valid() and keeps_bindings(old @cells, newer)
  claim @cells == newer and if is_usable { @is_valid() }

  proof if is_usable {
    prove every link, end in @ends { has_same_value(newer, link, end) } by {
      state.newer_values_go_on_from_older(@cells, newer, unbound(link))

      // The end had the same value as the link, so it goes on to the same one.
      state.newer_values_go_on_from_older(@cells, newer, end)
    }
  }

  @cells = newer
}

pub inline fn Shortcuts.resolve(edit self, edit cells: any Reader, start: Cell) -> Cell {
  spec heap = (old cells).contents()
  spec is_usable = (old cells).is_valid() and (old self).fit(heap) and (old self).can_follow(start)
  claim @cells == old @cells
  claim if is_usable {
    cells.is_valid() and cells.contents() == heap and cells.is_at_same_state(old cells)
  }

  claim if is_usable {
    @is_valid() and result == resolved(heap, start) and (result == start or is_term(heap, result))
  }

  if not start.is_reference() { return start }
  proof if is_usable {
    state.terms_have_values(@cells, @cells, start)
    gathering.more_cells_keep_values(@cells, heap, start)
  }

  var held = start
  @links.clear()
  while held.is_reference() {
    invariant if is_usable {
      cells.is_valid() and cells.contents() == heap and cells.is_at_same_state(old cells)
    }

    invariant if is_usable {
      is_term(@cells, held)
        and resolved(@cells, held) == resolved(@cells, start)
        and every link in @links { has_same_value(@cells, link, start) }
    }

    next = cells.get(held.address())
    if next == held { break }
    if next.is_reference() {
      @links.push(held.address())
      held = @ends.get(held.address()) else next
    } else {
      held = next
    }
  }

  // The last link is already next to the end.
  _ = @links.pop()
  for link in @links { @ends[link] = held }

  held
}
