// What the claims mean by two terms being equal. A term stands for a tree, which may be infinite,
// and two trees are equal if every path through their arguments leads to the same thing. Nothing
// here is compiled.

import ../cell { Cell }
import ./state {
  argument_count, holds_terms, is_header, is_term, is_well_formed, resolved, unbound,
}

// The variable, constant or functor that's at the end of a path of argument indexes, if there's
// one.
pub spec fn at_path(cells: [Cell], term: Cell, path: [Int]) -> Cell? {
  opaque

  decreases path.size

  value = resolved(cells, term)
  if not value.is_compound() {
    return if path.size == 0 { value } else { none }
  }

  functor = try cells.get(value.address())
  if path.size == 0 { return functor }
  if not (0 <= path[0] < argument_count(functor)) { return none }
  at_path(cells, unbound(value.address() + 1 + path[0]), path[1..])
}

// A path, in some cells.
pub spec data Probe { cells: List<Cell>, path: List<Int> }

pub spec fn Probe.finds_same(self, a: Cell, b: Cell) -> Bool {
  at_path(@cells, a, @path) == at_path(@cells, b, @path)
}

pub spec fn are_equal(cells: [Cell], a: Cell, b: Cell) -> Bool {
  every probe: Probe {
    if probe.cells == cells { probe.finds_same(a, b) }
  }
}

// Whether `solution` has the same compounds as `cells`, and perhaps more.
pub spec fn has_layout(solution: [Cell], cells: [Cell]) -> Bool {
  opaque

  is_well_formed(solution) and cells.size <= solution.size and every address in 0..cells.size {
    if is_header(cells[address]) {
      solution[address] == cells[address]
    } else {
      not is_header(solution[address])
    }
  }
}

// Whether the probe finds each variable and argument to be the same as what it holds in `cells`.
pub spec fn Probe.confirms(self, layout: [Cell], cells: [Cell]) -> Bool {
  opaque

  every address in 0..min(layout.size, cells.size) {
    is_header(layout[address]) or @finds_same(unbound(address), cells[address])
  }
}

// Whether `solution` keeps every binding in `cells`. It may bind other variables too, to anything.
pub spec fn solves(solution: [Cell], cells: [Cell]) -> Bool {
  has_layout(solution, cells) and every probe: Probe {
    if probe.cells == solution { probe.confirms(cells, cells) }
  }
}

pub spec data Solution { cells: List<Cell> }

// Whether the solutions of `after` are exactly those of `before` that make the two terms equal. So
// it has every binding that's needed, and no other. If it isn't unified, there are no such
// solutions.
pub spec fn is_unification(
  before: [Cell],
  after: [Cell],
  a: Cell,
  b: Cell,
  is_unified: Bool,
) -> Bool {
  every solution: Solution {
    (is_unified and solves(solution.cells, after))
      == (solves(solution.cells, before) and are_equal(solution.cells, a, b))
  }
}

pub proof fn cells_solve_themselves(cells: [Cell]) {
  require is_well_formed(cells)
  claim solves(cells, cells)
}

pub proof fn resolving_keeps_the_tree(probe: Probe, layout: [Cell], cells: [Cell], term: Cell) {
  require holds_terms(layout, cells),
    is_term(layout, term),
    probe.confirms(layout, cells),
    layout.size <= 1 << 56
  decreases if term.is_reference() { term.address() + 1 } else { 0 }
  claim probe.finds_same(term, resolved(cells, term))

  if term.is_reference() and cells[term.address()] != term {
    resolving_keeps_the_tree(probe, layout, cells, cells[term.address()])
  }
}

pub proof fn a_binding_is_an_equation(layout: [Cell], cells: [Cell], address: Int, value: Cell) {
  require 0 <= address < layout.size == cells.size,
    not is_header(layout[address]),
    cells[address] == unbound(address)
  claim every probe: Probe {
    probe.confirms(layout, cells.with_item_at(address, value))
      == (probe.confirms(layout, cells) and probe.finds_same(unbound(address), value))
  }
}

// Whether two values can never be equal, because neither is a variable and one is a constant.
pub spec fn clash(a: Cell, b: Cell) -> Bool {
  a != b
    and not a.is_reference()
    and not b.is_reference()
    and not (a.is_pointer() and b.is_pointer())
}

// A pointer to the compound at this address, for a proof that has only the address.
pub spec fn compound_at(address: Int) -> Cell {
  Cell(if 0 <= address <= 1 << 56 { address * 16 + 2 } else { 2 })
}

pub proof fn a_pointer_is_its_compound(pointer: Cell) {
  require pointer.is_compound(), 0 <= pointer.address() <= 1 << 56
  claim every probe: Probe { probe.finds_same(pointer, compound_at(pointer.address())) }
}

// Whether it finds the same in each of two compounds' arguments, from the offset `first` to `last`.
pub spec fn Probe.finds_same_arguments(self, a: Int, b: Int, first: Int, last: Int) -> Bool {
  every offset in first..last + 1 { @finds_same(unbound(a + offset), unbound(b + offset)) }
}

pub spec fn are_compounds(layout: [Cell], a: Int, b: Int) -> Bool {
  0 <= a < layout.size and 0 <= b < layout.size and is_header(layout[a]) and is_header(layout[b])
}

pub proof fn equal_compounds_have_equal_parts(solution: [Cell], layout: [Cell], a: Int, b: Int) {
  require has_layout(solution, layout), are_compounds(layout, a, b)
  require are_equal(solution, compound_at(a), compound_at(b))
  claim layout[a] == layout[b]
  claim every probe: Probe {
    if probe.cells == solution {
      probe.finds_same_arguments(a, b, 1, argument_count(layout[a]))
    }
  }

  prove solution[a] == layout[a] and solution[b] == layout[b] and solution.size <= 1 << 56
  prove Probe { cells: solution, path: [] }.finds_same(compound_at(a), compound_at(b))

  prove every probe: Probe {
    every offset in 1..argument_count(layout[a]) + 1 {
      if probe.cells == solution { probe.finds_same(unbound(a + offset), unbound(b + offset)) }
    }
  } by {
    longer = [offset - 1] + probe.path
    prove Probe { cells: solution, path: longer }.finds_same(compound_at(a), compound_at(b))
  }
}

pub proof fn unifying_values_unifies_terms(
  before: [Cell],
  after: [Cell],
  a: Cell,
  b: Cell,
  is_unified: Bool,
) {
  require is_well_formed(before), is_well_formed(after), is_term(before, a), is_term(before, b)
  require is_unification(before, after, resolved(before, a), resolved(before, b), is_unified)
  claim is_unification(before, after, a, b, is_unified)
  claim if is_unified { are_equal(after, a, b) }

  prove every probe: Probe {
    if probe.confirms(before, before) {
      probe.finds_same(a, resolved(before, a)) and probe.finds_same(b, resolved(before, b))
    }
  } by {
    // Each term is equal to its value, in any solution.
    resolving_keeps_the_tree(probe, before, before, a)
    resolving_keeps_the_tree(probe, before, before, b)
  }

  cells_solve_themselves(after)
}
