// Why matching compounds, and skipping the pairs that have been merged, makes two terms equal.
//
// Any solution makes each matched pair equal, so a mismatch shows that there's none. The other way
// round is an induction on a path: matched compounds agree on it if their arguments agree on its
// rest.

part of unifier

spec fn finds_same_compounds(probe: Probe, a: Int, b: Int) -> Bool {
  probe.finds_same(compound_at(a), compound_at(b))
}

spec fn finds_same_parts(probe: Probe, first: [Cell], a: Int, b: Int) -> Bool {
  0 <= a < first.size and probe.finds_same_arguments(a, b, 1, argument_count(first[a]))
}

// Whether the only cells that differ are those that were functors at first, as after a merge.
spec fn changes_only_functors(first: [Cell], before: [Cell], after: [Cell]) -> Bool {
  after.size == before.size == first.size and every address in 0..first.size {
    is_header(first[address]) or after[address] == before[address]
  }
}

proof fn same_bindings(first: [Cell], before: [Cell], after: [Cell]) {
  require changes_only_functors(first, before, after)
  claim every probe: Probe {
    probe.confirms(first, after) == probe.confirms(first, before)
  }
}

// Whether a probe finds each merged compound to be the same as the one that it refers to.
spec fn confirms_merges(probe: Probe, first: [Cell], cells: [Cell]) -> Bool {
  every address in 0..min(first.size, cells.size) {
    if is_header(first[address]) and cells[address].is_pointer() {
      finds_same_compounds(probe, address, cells[address].address())
    }
  }
}

// Whether the merges in `before` imply those in `after`, and that two compounds are the same.
spec fn finds_merged(first: [Cell], before: [Cell], after: [Cell], a: Int, b: Int) -> Bool {
  every probe: Probe {
    if confirms_merges(probe, first, before) {
      confirms_merges(probe, first, after) and finds_same_compounds(probe, a, b)
    }
  }
}

// Whether the bindings and the pending pairs imply that two compounds have the same arguments.
spec fn Unifier.has_matched(self, cells: [Cell], a: Int, b: Int) -> Bool {
  every probe: Probe {
    if @is_confirmed(probe, cells) { finds_same_parts(probe, @first_cells, a, b) }
  }
}

spec fn Unifier.is_solved_by(self, solution: [Cell], cells: [Cell]) -> Bool {
  has_layout(solution, @first_cells) and every probe: Probe {
    if probe.cells == solution { @is_confirmed(probe, cells) }
  }
}

// Whether the solutions are now those of `before` that make two compounds equal.
spec fn Unifier.finishes(
  self,
  cells: [Cell],
  before: Unifier,
  earlier: [Cell],
  a: Int,
  b: Int,
  is_unified: Bool,
) -> Bool {
  every solution: Solution {
    (is_unified and @is_solved_by(solution.cells, cells))
      == (before.is_solved_by(solution.cells, earlier)
        and are_equal(solution.cells, compound_at(a), compound_at(b)))
  }
}

// A moment in a unification, and the two compounds that it's working on.
spec data Stage { unifier: Unifier, cells: List<Cell>, a: Int, b: Int }

spec fn Stage.is_solved_by(self, solution: [Cell]) -> Bool {
  opaque

  @unifier.is_solved_by(solution, @cells) and are_equal(solution, compound_at(@a), compound_at(@b))
}

spec fn Stage.has_no_solution(self) -> Bool {
  every solution: Solution { not @is_solved_by(solution.cells) }
}

spec fn confirms_matches(probe: Probe, matches: [(Int, Int)]) -> Bool {
  every pair in matches { finds_same_compounds(probe, pair.0, pair.1) }
}

// Whether all that's known at `now` holds in each solution, which is so even if its pair is
// unmatched.
spec fn Stage.is_kept_by(self, now: Stage) -> Bool {
  every probe: Probe {
    if @is_solved_by(probe.cells) {
      now.unifier.is_confirmed(probe, now.cells)
        and confirms_merges(probe, @unifier.first_cells, now.cells)
        and finds_same_compounds(probe, now.a, now.b)
    }
  }
}

// Whether a probe finds all that was to be made the same at the start, and the matches' arguments.
spec fn Stage.is_confirmed(self, probe: Probe, matches: [(Int, Int)]) -> Bool {
  @unifier.is_confirmed(probe, @cells) and every pair in matches {
    finds_same_parts(probe, @unifier.first_cells, pair.0, pair.1)
  }
}

spec fn Stage.lists(self, matches: [(Int, Int)]) -> Bool {
  matches.size > 0
    and matches[0] == (@a, @b)
    and every pair in matches { have_same_functor(@unifier.first_cells, pair.0, pair.1) }
}

// What holds between matches. `from` and `to` are the last pair, which hasn't been merged yet.
spec fn Stage.leads_to(
  self,
  unifier: Unifier,
  cells: [Cell],
  matches: [(Int, Int)],
  from: Int,
  to: Int,
) -> Bool {
  opaque

  unifier.first_cells == @unifier.first_cells
    and @lists(matches)
    and @is_kept_by(Stage { unifier, cells, a: from, b: to })
    and every probe: Probe {
      if confirms_matches(probe, matches) {
        confirms_merges(probe, @unifier.first_cells, cells)
          and finds_same_compounds(probe, from, to)
          and (not unifier.is_confirmed(probe, cells) or @is_confirmed(probe, matches))
      }
    }
}

// What holds once a pending pair has been taken, and traced to the two compounds in `found`.
spec fn Stage.has_found(self, found: Stage, matches: [(Int, Int)]) -> Bool {
  opaque

  found.unifier.first_cells == @unifier.first_cells
    and @lists(matches)
    and @is_kept_by(found)
    and tree.are_compounds(@unifier.first_cells, found.a, found.b)
    and every probe: Probe {
      if confirms_matches(probe, matches) {
        confirms_merges(probe, @unifier.first_cells, found.cells)
          and (not (found.unifier.is_confirmed(probe, found.cells)
              and finds_same_compounds(probe, found.a, found.b))
            or @is_confirmed(probe, matches))
      }
    }
}

// Whether `found` is `earlier` with its pair merged, and a pending one taken in its place.
spec fn takes_a_pair(earlier: Stage, found: Stage) -> Bool {
  opaque

  first = earlier.unifier.first_cells
  found.unifier.first_cells == first
    and tree.are_compounds(first, found.a, found.b)
    and every probe: Probe {
      if confirms_merges(probe, first, earlier.cells)
          and finds_same_compounds(probe, earlier.a, earlier.b) {
        confirms_merges(probe, first, found.cells)
          and earlier.unifier.is_confirmed(probe, earlier.cells)
            == (found.unifier.is_confirmed(probe, found.cells)
              and finds_same_compounds(probe, found.a, found.b))
      }
    }
}

proof fn tracing_a_pair(earlier: Stage, found: Stage, left: Cell, right: Cell) {
  spec first = earlier.unifier.first_cells

  require is_well_formed(first), is_compound_in(first, left), is_compound_in(first, right)
  require found.unifier.first_cells == first,
    earlier.unifier.pending == found.unifier.pending + [(left, right)]
  require changes_only_functors(first, earlier.cells, found.cells),
    tree.are_compounds(first, found.a, found.b)
  require every probe: Probe {
    if confirms_merges(probe, first, earlier.cells)
        and finds_same_compounds(probe, earlier.a, earlier.b) {
      confirms_merges(probe, first, found.cells)
        and finds_same_compounds(probe, left.address(), found.a)
        and finds_same_compounds(probe, right.address(), found.b)
    }
  }

  claim takes_a_pair(earlier, found)

  tree.a_pointer_is_its_compound(left)
  tree.a_pointer_is_its_compound(right)
}

// Whether the unifier now asks for what it did at this stage, and for its pair's arguments to
// match.
spec fn Stage.is_matched_by(self, unifier: Unifier, cells: [Cell]) -> Bool {
  opaque

  first = @unifier.first_cells
  unifier.first_cells == first
    and have_same_functor(first, @a, @b)
    and cells.size == @cells.size == first.size
    and (every address in 0..first.size {
      if is_header(first[address]) { cells[address] == @cells[address] }
    })
    and every probe: Probe {
      unifier.is_confirmed(probe, cells)
        == (@unifier.is_confirmed(probe, @cells) and finds_same_parts(probe, first, @a, @b))
    }
}

// Whether this stage's pair differ in their functors, or at the top of some argument.
spec fn Stage.is_mismatch(self) -> Bool {
  opaque

  first = @unifier.first_cells
  first.get(@a) != first.get(@b) or every probe: Probe {
    not (@unifier.is_confirmed(probe, @cells)
      and finds_same_parts(probe, first, @a, @b)
      and probe.path.size == 0
      and has_layout(probe.cells, first))
  }
}

proof fn a_solution_has_equal_parts(start: Stage, found: Stage, solution: Solution) {
  spec first = start.unifier.first_cells

  require start.is_kept_by(found),
    tree.are_compounds(first, found.a, found.b),
    start.is_solved_by(solution.cells)

  claim has_layout(solution.cells, first) and first[found.a] == first[found.b]
  claim every probe: Probe {
    if probe.cells == solution.cells { finds_same_parts(probe, first, found.a, found.b) }
  }

  tree.equal_compounds_have_equal_parts(solution.cells, first, found.a, found.b)
}

proof fn matching_a_pair(
  start: Stage,
  found: Stage,
  unifier: Unifier,
  cells: [Cell],
  matches: [(Int, Int)],
) {
  spec first = start.unifier.first_cells
  spec after = if found.a == found.b { matches } else { matches + [(found.a, found.b)] }

  require start.has_found(found, matches), found.is_matched_by(unifier, cells)

  claim start.leads_to(unifier, cells, after, found.a, found.b)

  prove every probe: Probe {
    if start.is_solved_by(probe.cells) { finds_same_parts(probe, first, found.a, found.b) }
  } by {
    a_solution_has_equal_parts(start, found, Solution { cells: probe.cells })
  }
}

proof fn failing_to_match(start: Stage, found: Stage, matches: [(Int, Int)]) {
  spec first = start.unifier.first_cells

  require start.has_found(found, matches), found.is_mismatch()

  claim start.has_no_solution()

  prove start.is_kept_by(found)
  prove every solution: Solution { not start.is_solved_by(solution.cells) } by {
    a_solution_has_equal_parts(start, found, solution)
    top = Probe { cells: solution.cells, path: [] }
    prove found.unifier.is_confirmed(top, found.cells)
      and finds_same_parts(top, first, found.a, found.b)
  }
}

proof fn matches_are_equal(start: Stage, matches: [(Int, Int)], probe: Probe) {
  spec first = start.unifier.first_cells

  require start.lists(matches), has_layout(probe.cells, first)
  require every other: Probe {
    if other.cells == probe.cells and confirms_matches(other, matches) {
      start.is_confirmed(other, matches)
    }
  }

  decreases probe.path.size

  claim confirms_matches(probe, matches)

  if probe.path.size > 0 {
    rest = Probe { ..probe, path: probe.path[1..] }
    matches_are_equal(start, matches, rest)
  }

  // The matches agree on the path's rest, so their arguments do, and so they agree on all of it.
  prove every pair in matches { finds_same_compounds(probe, pair.0, pair.1) }
}

proof fn matching_ends(
  start: Stage,
  unifier: Unifier,
  cells: [Cell],
  matches: [(Int, Int)],
  from: Int,
  to: Int,
) {
  require start.leads_to(unifier, cells, matches, from, to)
  claim every solution: Solution {
    unifier.is_solved_by(solution.cells, cells) == start.is_solved_by(solution.cells)
  }

  prove every probe: Probe {
    if unifier.is_solved_by(probe.cells, cells) {
      start.unifier.is_confirmed(probe, start.cells)
        and finds_same_compounds(probe, start.a, start.b)
    }
  } by {
    matches_are_equal(start, matches, probe)
  }
}

// Most unifications match one pair, and leave nothing pending.
proof fn one_match_is_enough(unifier: Unifier, cells: [Cell], a: Int, b: Int) {
  require unifier.is_under_way(cells), unifier.merges.is_empty()
  require have_same_functor(unifier.first_cells, a, b), unifier.has_matched(cells, a, b)
  claim unifier.finishes(cells, unifier, cells, a, b, true)

  start = Stage { unifier, cells, a, b }
  matching_ends(start, unifier, cells, [(a, b)], a, b)
}

proof fn equal_pointers_have_equal_parts(first: [Cell], a: Cell, b: Cell) {
  require is_well_formed(first), is_compound_in(first, a), is_compound_in(first, b)
  claim every solution: Solution {
    are_equal(solution.cells, a, b)
      == are_equal(solution.cells, compound_at(a.address()), compound_at(b.address()))
  }

  claim every solution: Solution {
    if has_layout(solution.cells, first) and are_equal(solution.cells, a, b) {
      first[a.address()] == first[b.address()] and every probe: Probe {
        if probe.cells == solution.cells {
          finds_same_parts(probe, first, a.address(), b.address())
        }
      }
    }
  } by {
    tree.a_pointer_is_its_compound(a)
    tree.a_pointer_is_its_compound(b)
    tree.equal_compounds_have_equal_parts(solution.cells, first, a.address(), b.address())
  }

  tree.a_pointer_is_its_compound(a)
  tree.a_pointer_is_its_compound(b)
}

proof fn binding_keeps_the_layout(first: [Cell], cells: [Cell]) {
  require holds_terms(first, cells)
  require every address in 0..first.size {
    if is_header(first[address]) { cells[address] == first[address] }
  }

  claim every solution: Solution {
    has_layout(solution.cells, cells) == has_layout(solution.cells, first)
  }

  claim every probe: Probe { probe.confirms(cells, cells) == probe.confirms(first, cells) }
}

// `matching` has matched the arguments of `a` and `b`, and `last` has gone on from there.
proof fn matching_is_a_unification(
  matching: Unifier,
  matched: [Cell],
  last: Unifier,
  cells: [Cell],
  a: Cell,
  b: Cell,
  is_unified: Bool,
) {
  spec first = matching.first_cells

  require last.first_cells == first,
    last.is_under_way(cells),
    last.merges.is_empty(),
    last.pending.is_empty() or not is_unified
  require is_compound_in(first, a), is_compound_in(first, b)
  require last.finishes(cells, matching, matched, a.address(), b.address(), is_unified)
  require every probe: Probe {
    matching.is_confirmed(probe, matched)
      == (probe.confirms(first, first) and finds_same_parts(probe, first, a.address(), b.address()))
  }

  claim is_unification(first, cells, a, b, is_unified)

  equal_pointers_have_equal_parts(first, a, b)
  binding_keeps_the_layout(first, cells)
}

proof fn a_mismatch_has_no_solution(first: [Cell], a: Cell, b: Cell) {
  require is_well_formed(first), is_compound_in(first, a), is_compound_in(first, b)
  require every probe: Probe {
    not (probe.confirms(first, first)
      and finds_same_parts(probe, first, a.address(), b.address())
      and probe.path.size == 0
      and has_layout(probe.cells, first))
  }

  claim every solution: Solution {
    not (solves(solution.cells, first) and are_equal(solution.cells, a, b))
  } by {
    equal_pointers_have_equal_parts(first, a, b)
    top = Probe { cells: solution.cells, path: [] }
    prove top.confirms(first, first) and finds_same_parts(top, first, a.address(), b.address())
  }
}

proof fn a_clash_has_no_solution(first: [Cell], a: Cell, b: Cell) {
  require is_term(first, a), is_term(first, b), tree.clash(a, b)
  claim every solution: Solution {
    not (solves(solution.cells, first) and are_equal(solution.cells, a, b))
  } by {
    prove Probe { cells: solution.cells, path: [] }.finds_same(a, b)
  }
}

proof fn one_binding_is_a_unification(first: [Cell], variable: Cell, value: Cell) {
  spec after = first.with_item_at(variable.address(), value)

  require is_well_formed(first), variable.is_reference(), is_value(first, variable)
  require may_hold(first, variable.address(), value)

  claim is_unification(first, after, variable, value, true)
    and is_unification(first, after, value, variable, true)

  tree.a_binding_is_an_equation(first, first, variable.address(), value)
}
