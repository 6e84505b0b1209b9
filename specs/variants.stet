// What the claims mean by two terms being alike: some renaming of the first one's variables, one to
// one, makes every path lead to the same thing in both. Nothing here is compiled.

import ../cell { Cell }
import ./image { is_resolved_term }
import ./state { argument_count, resolved, unbound }
import ./tree { at_path, compound_at }

// Each variable's new address, by its old one. It's negative for a variable that has none.
pub spec data Renaming { addresses: List<Int> }

pub spec data Route { path: List<Int> }

pub spec fn Renaming.is_one_to_one(self) -> Bool {
  every x in 0..@addresses.size {
    every y in 0..@addresses.size {
      if @addresses[x] == @addresses[y] and @addresses[x] >= 0 { x == y }
    }
  }
}

// What a path leads to, as a number.
pub spec fn seen_at(cells: [Cell], term: Cell, path: [Int]) -> Int? {
  Int(try at_path(cells, term, path))
}

// The same, once the variables have been renamed.
pub spec fn Renaming.seen_at(self, cells: [Cell], term: Cell, path: [Int]) -> Int? {
  found = try at_path(cells, term, path)
  if found.is_reference() { 16 * (@addresses.get(found.address()) else -1) } else { Int(found) }
}

pub spec fn Renaming.makes_same(self, left: [Cell], a: Cell, right: [Cell], b: Cell) -> Bool {
  opaque

  every route: Route {
    @seen_at(left, a, route.path) == seen_at(right, b, route.path)
  }
}

pub spec fn are_alike(left: [Cell], a: Cell, right: [Cell], b: Cell) -> Bool {
  any renaming: Renaming {
    renaming.is_one_to_one() and renaming.makes_same(left, a, right, b)
  }
}

pub proof fn arguments_are_resolved_terms(cells: [Cell], term: Cell) {
  spec start = term.address()

  require is_resolved_term(cells, term), term.is_compound()

  claim state.is_whole(cells, start) and cells[start].arity() == argument_count(cells[start])
  claim every at in start + 1..start + 1 + argument_count(cells[start]) {
    is_resolved_term(cells, cells[at])
  }
}

pub proof fn taking_one_step(cells: [Cell], term: Cell, path: [Int]) {
  spec start = term.address()

  require is_resolved_term(cells, term)

  claim if term.is_compound() {
    at_path(cells, term, path) == at_path(cells, compound_at(start), path)
  }

  claim if path.size == 0 {
    at_path(cells, term, path) == if term.is_compound() { cells[start] } else { term }
  } else if term.is_compound() and 0 <= path[0] < argument_count(cells[start]) {
    at_path(cells, term, path) == at_path(cells, cells[start + 1 + path[0]], path[1..])
  } else {
    at_path(cells, term, path) is none
  }

  if term.is_compound() { arguments_are_resolved_terms(cells, term) }
}

pub spec fn Renaming.has_same_top(self, left: [Cell], a: Cell, right: [Cell], b: Cell) -> Bool {
  if a.is_reference() {
    b.is_reference() and @addresses.get(a.address()) == b.address()
  } else if a.is_compound() {
    b.is_compound() and left.get(a.address()) == right.get(b.address())
  } else {
    a == b
  }
}

pub proof fn same_terms_have_the_same_top(
  renaming: Renaming,
  left: [Cell],
  a: Cell,
  right: [Cell],
  b: Cell,
) {
  require is_resolved_term(left, a),
    is_resolved_term(right, b),
    renaming.makes_same(left, a, right, b)
  claim renaming.has_same_top(left, a, right, b)

  top = Route { path: [] }
  taking_one_step(left, a, top.path)
}

pub proof fn same_compounds_have_the_same_parts(
  renaming: Renaming,
  left: [Cell],
  a: Cell,
  right: [Cell],
  b: Cell,
  offset: Int,
) {
  spec x = left[a.address() + offset]
  spec y = right[b.address() + offset]

  require is_resolved_term(left, a), is_resolved_term(right, b), a.is_compound(), b.is_compound()
  require left[a.address()] == right[b.address()], 1 <= offset <= argument_count(left[a.address()])
  require renaming.makes_same(left, a, right, b)

  claim renaming.makes_same(left, x, right, y)

  prove every route: Route {
    renaming.seen_at(left, x, route.path) == seen_at(right, y, route.path)
  } by {
    longer = Route { path: [offset - 1] + route.path }
    taking_one_step(left, a, longer.path)
    taking_one_step(right, b, longer.path)
    prove renaming.seen_at(left, a, longer.path) == seen_at(right, b, longer.path)
  }
}
