// What it means for one term to gather a state's roots. Nothing here is compiled.

import ../cell { Cell, Name }
import ./appearance { Place, at_place, read_the_same, variable_at }
import ./state { State, adds_compound, argument_count, is_term, is_well_formed, resolved, unbound }
import ./tree { at_path }

// The variable, constant or functor at the top of a state's first root.
pub spec fn top_of(whole: State) -> Cell? { at_place(whole, Place { root: 0, path: [] }) }

// The state whose roots are the arguments of this one's first root.
pub spec fn arguments_of(whole: State) -> State {
  root = whole.roots.first() else return whole
  start = resolved(whole.cells, root).address() + 1
  count = if top_of(whole) is some(top) { argument_count(top) } else { 0 }
  State { cells: whole.cells, roots: range_list(0, count).map(index => unbound(start + index)) }
}

// Whether the root of `whole` is name(roots…) for the roots of `parts`, or that atom if it has
// none.
pub spec fn gathers(whole: State, name: Name, parts: State) -> Bool {
  parts.roots.size < 1 << 29
    and top_of(whole) == Cell.functor(name, parts.roots.size)
    and read_the_same(parts, arguments_of(whole))
}

// The state after making name(roots…), with that as its one root.
pub spec fn gathered(parts: State, name: Name) -> State {
  count = min(parts.roots.size, (1 << 29) - 1)
  functor = Cell.functor(name, count)
  State {
    cells: parts.cells + [functor] + parts.roots,
    roots: [
      if count == 0 { functor } else { Cell.compound(min(parts.cells.size, 1 << 56), count) },
    ],
  }
}

proof fn more_cells_keep_trees(before: [Cell], after: [Cell], term: Cell, path: [Int]) {
  require is_well_formed(before), before.is_prefix_of(after), is_term(before, term)
  decreases path.size
  claim at_path(after, term, path) == at_path(before, term, path)

  state.more_cells_keep_values(before, after, term)
  state.terms_have_values(before, before, term)
  value = resolved(before, term)
  if value.is_compound()
      and path.size > 0
      and 0 <= path[0] < argument_count(before[value.address()]) {
    more_cells_keep_trees(before, after, unbound(value.address() + 1 + path[0]), path[1..])
  }
}

pub proof fn a_compound_gathers_its_arguments(parts: State, name: Name) {
  spec whole = gathered(parts, name)
  spec count = parts.roots.size

  require parts.is_valid(), count < 1 << 29, whole.cells.size <= 1 << 56

  claim whole.is_valid() and gathers(whole, name, parts)

  cell.functors_read_back(name, count)
  prove argument_count(Cell.functor(name, count)) == count
  if count > 0 {
    cell.pointers_read_back(parts.cells.size, count)
    state.adding_a_compound_is_well_formed(parts.cells, whole.cells, Cell.functor(name, count))
  }

  prove top_of(whole) == Cell.functor(name, count)
  prove every place: Place {
    at_place(arguments_of(whole), place) == at_place(parts, place)
  } by {
    if 0 <= place.root < count {
      root = parts.roots[place.root]
      argument = unbound(parts.cells.size + 1 + place.root)
      prove arguments_of(whole).roots[place.root] == argument
      prove resolved(whole.cells, argument) == resolved(whole.cells, root)
      prove at_path(whole.cells, argument, place.path) == at_path(whole.cells, root, place.path)
      more_cells_keep_trees(parts.cells, whole.cells, root, place.path)
    }
  }
}

// A place among a term's arguments, as a place in the term.
spec fn inside(place: Place) -> Place { Place { root: 0, path: [place.root] + place.path } }

proof fn arguments_are_inside(whole: State, place: Place) {
  require whole.is_valid(), whole.roots.size == 1
  claim at_place(arguments_of(whole), place) == at_place(whole, inside(place))

  state.terms_have_values(whole.cells, whole.cells, whole.roots[0])
}

pub proof fn a_copy_gathers_the_same(whole: State, copied: State, name: Name, parts: State) {
  require whole.is_valid(), copied.is_valid(), whole.roots.size == 1
  require gathers(whole, name, parts), read_the_same(whole, copied)
  claim gathers(copied, name, parts)

  cell.functors_read_back(name, parts.roots.size)
  prove every place: Place {
    at_place(arguments_of(whole), place) == at_place(whole, inside(place))
      and at_place(arguments_of(copied), place) == at_place(copied, inside(place))
  } by {
    arguments_are_inside(whole, place)
    arguments_are_inside(copied, place)
  }

  prove read_the_same(arguments_of(whole), arguments_of(copied))
  appearance.reading_the_same_carries_over(parts, arguments_of(whole), arguments_of(copied))
}
