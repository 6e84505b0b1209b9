// Reads a state through its bindings. It remembers where each chain of variables ended, since
// without those shortcuts, many references to one long chain would take quadratic time.

import ./cell { Cell, Name }
import ./choice { Choice }
import ./reader { ChoiceReader, Reader }
import ./specs/state { is_term, is_well_formed, keeps_bindings, resolved, unbound }

// It owns its reader, so the shortcuts are always for the state that's being read.
pub type Resolver<R: Reader> {
  pub readonly reader: R,

  // The keys are the addresses of links, which are bound variables that lead to other variables.
  shortcuts: Map<Int, Cell> = Map(),

  // The links of the latest walk. It's kept here so that a walk seldom allocates.
  links: List<Int> = [],
}

pub inline fn Resolver.new(take reader: R) -> Resolver<R> { Resolver { reader } }

// Whether the state is well formed, no reference leads out of it, and the shortcuts are right.
pub spec fn Resolver.is_valid(self) -> Bool {
  @reader.is_valid()
    and is_well_formed(@reader.state_cells())
    and @reader.state_cells().is_prefix_of(@reader.contents())
    and (every held in @reader.contents() { @can_follow(held) })
    and @has_right_shortcuts()
}

pub spec fn Resolver.has_right_shortcuts(self) -> Bool {
  every link, end in @shortcuts { has_same_value(@reader.state_cells(), link, end) }
}

pub spec fn Resolver.can_follow(self, held: Cell) -> Bool {
  not held.is_reference() or is_term(@reader.state_cells(), held)
}

spec fn has_same_value(cells: [Cell], link: Int, term: Cell) -> Bool {
  0 <= link < cells.size
    and is_term(cells, unbound(link))
    and is_term(cells, term)
    and resolved(cells, unbound(link)) == resolved(cells, term)
}

// Whether it's valid, and reads just what it did earlier.
pub spec fn Resolver.continues(self, earlier: Resolver<R>) -> Bool {
  @is_valid() and @reader.continues(earlier.reader)
}

// Reads a cell without following it.
pub inline fn Resolver.get(edit self, address: Int) -> Cell {
  claim if (old self).is_valid() {
    @continues(old self) and @reader.contents().get(address) == result
  }

  @reader.get(address)
}

// Follows references until it reaches an unbound variable, or a cell that isn't a reference.
pub inline fn Resolver.resolve(edit self, start: Cell) -> Cell {
  spec heap = (old @reader).contents()
  spec cells = (old @reader).state_cells()
  spec is_usable = (old self).is_valid() and (old self).can_follow(start)
  claim if is_usable {
    @continues(old self)
      and result == resolved(heap, start)
      and (result == start or is_term(heap, result))
  }

  if not start.is_reference() { return start }
  proof if is_usable {
    state.terms_have_values(cells, cells, start)
    state.more_cells_keep_values(cells, heap, start)
  }

  var held = start
  @links.clear()
  while held.is_reference() {
    invariant if is_usable { @reader.continues(old @reader) }
    invariant if is_usable {
      is_term(cells, held)
        and resolved(cells, held) == resolved(cells, start)
        and every link in @links { has_same_value(cells, link, start) }
    }

    next = @reader.get(held.address())
    if next == held { break }
    if next.is_reference() {
      @links.push(held.address())
      held = @shortcuts.get(held.address()) else next
    } else {
      held = next
    }
  }

  // The last link is already next to the end.
  _ = @links.pop()
  for link in @links { @shortcuts[link] = held }

  held
}

// Moves on to a newer choice. That keeps the older one's bindings, and may add to the chains, so
// what was the end of a chain is still a shortcut.
pub inline fn move_to(
  edit resolver: Resolver<ChoiceReader>,
  saved: Choice,
  name: Name,
  roots: [Cell],
) {
  from roots
  spec older = (old resolver).reader.state_cells()
  claim if (old resolver).is_valid() and keeps_bindings(older, resolver.reader.state_cells()) {
    resolver.has_right_shortcuts()
  }

  resolver.reader.move_to(saved, name, roots)
  spec newer = resolver.reader.state_cells()
  proof if (old resolver).is_valid() and keeps_bindings(older, newer) {
    prove every link, end in resolver.shortcuts { has_same_value(newer, link, end) } by {
      state.newer_values_go_on_from_older(older, newer, unbound(link))

      // The end had the same value as the link, so it goes on to the same one.
      state.newer_values_go_on_from_older(older, newer, end)
    }
  }
}
