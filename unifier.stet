// Unification, without recursion and without an occurs check.
//
// Once two compounds have been matched, one's functor cell is overwritten with a pointer to the
// other until the call ends. No pair is then compared twice, so cyclic terms unify, and shared
// subterms don't take exponential time. Most calls match only one pair, and so merge nothing.

import ./cell { Cell }
import ./cells { Cells }
import ./specs/model { binds_and_trails, is_trailed }
import ./specs/state {
  argument_count, holds_terms, is_header, is_term, is_value, is_well_formed, may_hold, unbound,
}
import ./specs/tree { Probe, Solution, are_equal, compound_at, has_layout, is_unification, solves }
import ./word { Word, arity_in, cells_in, unbind_each, value_at }

part proofs/unifier, proofs/matching

// How many bindings a call makes between shortenings of its chains. Most calls make fewer in all.
const batch_size = 16

// A functor cell that has to be put back.
type Merge { address: Int, functor: Cell }

// The bindings that may have to be undone, and scratch space that's kept so that a unification
// seldom allocates.
pub type Unifier {
  // The addresses of the bound variables that a backtrack has to reset, in the order of binding.
  pub trail: List<Size> = [],

  // The newest choice's boundary. A variable at or above it needs no trail entry, since any
  // backtrack frees it.
  pub boundary: Size = 0,

  // The variables that this call has bound, in the order of binding.
  bound: List<Size> = [],

  pending: List<(Cell, Cell)> = [],
  merges: List<Merge> = [],

  // The cells and the trail as they were when this call began.
  first_cells: ProofOnly<List<Cell>> = proof_only([]),
  first_trail: ProofOnly<List<Size>> = proof_only([]),
}

pub fn Unifier.new() -> Unifier { Unifier {} }

// Whether no work is left over from an earlier call.
pub spec fn Unifier.is_idle(self) -> Bool { @pending.is_empty() and @merges.is_empty() }

pub spec fn Unifier.can_start(self, cells: [Cell], a: Cell, b: Cell) -> Bool {
  @is_idle()
    and is_well_formed(cells)
    and is_term(cells, a)
    and is_value(cells, a)
    and is_term(cells, b)
    and is_value(cells, b)
}

// Unifies two resolved cells. If it returns false, nothing has changed.
pub inline fn Unifier.unify(edit self, edit cells: Cells, a: Cell, b: Cell) -> Bool {
  spec before = (old cells).contents()
  spec is_usable = (old cells).is_valid() and (old self).can_start(before, a, b)
  claim @boundary == old @boundary
  claim if is_usable {
    @is_idle()
      and cells.is_valid()
      and binds_and_trails(before, cells.contents(), old @trail, @trail, @boundary)
      and (result or (cells.contents() == before and @trail == old @trail))
      and is_unification(before, cells.contents(), a, b, result)
  }

  if a == b { return true }
  (variable, value) = binding_for(a, b) else {
    proof if is_usable and tree.clash(a, b) { a_clash_has_no_solution(before, a, b) }
    if not (a.is_pointer() and b.is_pointer()) { return false }
    if cells.is_wide() { return @unify_compounds(edit cells.wide[..cells.size], a, b) }
    return @unify_compounds(edit cells.narrow[..cells.size], a, b)
  }

  cells.set(variable.address(), value)
  proof if is_usable { one_binding_is_a_unification(before, variable, value) }

  if variable.address() < @boundary { @trail.push(variable.address()) }
  true
}

// Given two different resolved cells, returns the variable to bind and its value, or none if
// neither is a variable. Of two variables the newer is bound, since it's less likely to need a
// trail entry, and a long search then builds no chain from an old variable through all the later
// ones. It doesn't branch on which side that is, since that's hard to predict.
inline fn binding_for(a: Cell, b: Cell) -> (Cell, Cell)? {
  claim if result is some((variable, value)) {
    (variable == a and value == b or variable == b and value == a)
      and variable.is_reference()
      and variable.address() >= 0
      and not (value.is_reference() and value.address() > variable.address())
  } else {
    not (a.is_reference() and a.address() >= 0) and not (b.is_reference() and b.address() >= 0)
  }

  newer = max(a.youth(), b.youth())
  if newer < 0 {
    none
  } else {
    (Cell(newer), if Cell(newer) == a { b } else { a })
  }
}

fn Unifier.unify_compounds<W: Word>(edit self, edit cells: [W], a: Cell, b: Cell) -> Bool {
  spec before = cells_in(old cells)
  spec is_usable = (old self).can_start(before, a, b) and a.is_compound() and b.is_compound()
  claim @boundary == old @boundary
  claim if is_usable {
    @is_idle()
      and binds_and_trails(before, cells_in(cells), old @trail, @trail, @boundary)
      and (result or (cells_in(cells) == before and @trail == old @trail))
      and is_unification(before, cells_in(cells), a, b, result)
  }

  proof if is_usable { equal_pointers_have_equal_parts(before, a, b) }
  if cells[a.address()].cell() != cells[b.address()].cell() { return false }
  (@first_cells, @first_trail) = (proof_only(before), proof_only(@trail))
  trail_start = @trail.size
  @bound.clear()
  prove if is_usable { @is_under_way(before) }
  is_matched = @unify_arguments(edit cells, a.address(), b.address(), arity_in(cells, a))
  spec matching = self
  spec matched = cells_in(cells)
  is_unified =
    is_matched and (@pending.is_empty() or @unify_pending(edit cells, a.address(), b.address()))
  proof if is_usable {
    if is_matched and matching.pending.is_empty() {
      one_match_is_enough(matching, matched, a.address(), b.address())
    }

    if is_matched {
      matching_is_a_unification(matching, matched, self, cells_in(cells), a, b, is_unified)
    } else {
      a_mismatch_has_no_solution(before, a, b)
    }
  }

  prove if is_usable { @is_under_way(cells_in(cells)) and @merges.is_empty() }
  if not is_unified { @undo(edit cells, trail_start) }
  is_unified
}

// Unifies the arguments of two compounds, but leaves those that are both compounds in `pending`.
inline fn Unifier.unify_arguments<W: Word>(
  edit self,
  edit cells: [W],
  a: Int,
  b: Int,
  arity: Size,
) -> Bool {
  spec is_usable = (old self).is_under_way(cells_in(old cells))
    and have_same_functor(old @first_cells, a, b)
    and arity == argument_count((old @first_cells)[a])
  claim @continues(old self) and @merges == old @merges
  claim if is_usable { @is_under_way(cells_in(cells)) }
  claim every address in 0..cells.size {
    if is_usable and is_header(@first_cells[address]) { cells[address] == (old cells)[address] }
  }

  claim if is_usable {
    every probe: Probe {
      is_wanted = (old self).is_confirmed(probe, cells_in(old cells))
        and probe.finds_same_arguments(a, b, 1, arity)
      if result {
        @is_confirmed(probe, cells_in(cells)) == is_wanted
      } else {
        not (is_wanted and probe.path.size == 0 and has_layout(probe.cells, @first_cells))
      }
    }
  }

  // The last argument is pushed first, so that a long list doesn't pile up its heads.
  for offset in reverse 1..arity + 1 {
    invariant if is_usable { @is_under_way(cells_in(cells)) }

    invariant if is_usable {
      every probe: Probe {
        @is_confirmed(probe, cells_in(cells))
          == ((old self).is_confirmed(probe, cells_in(old cells))
            and probe.finds_same_arguments(a, b, offset, arity))
      }
    }

    proof if is_usable {
      arguments_have_values(@first_cells, cells_in(cells), a, offset)
      arguments_have_values(@first_cells, cells_in(cells), b, offset)
    }

    left = value_at(cells, a + offset)
    right = value_at(cells, b + offset)
    if not @unify_values(edit cells, left, right) { return false }
  }

  true
}

inline fn Unifier.unify_values<W: Word>(
  edit self,
  edit cells: [W],
  left: Cell,
  right: Cell,
) -> Bool {
  spec before = cells_in(old cells)
  spec is_usable = (old self).is_under_way(before)
    and is_term(old @first_cells, left)
    and is_value(before, left)
    and is_term(old @first_cells, right)
    and is_value(before, right)
  claim @continues(old self) and @merges == old @merges
  claim if is_usable { @is_under_way(cells_in(cells)) }
  claim every address in 0..cells.size {
    if is_usable and is_header(@first_cells[address]) { cells[address] == (old cells)[address] }
  }

  claim if is_usable {
    every probe: Probe {
      if result {
        @is_confirmed(probe, cells_in(cells))
          == ((old self).is_confirmed(probe, before) and probe.finds_same(left, right))
      } else {
        not (probe.finds_same(left, right)
          and probe.path.size == 0
          and has_layout(probe.cells, @first_cells))
      }
    }
  }

  if left == right { return true }
  if binding_for(left, right) is some((variable, value)) {
    proof if is_usable {
      tree.a_binding_is_an_equation(@first_cells, before, variable.address(), value)
    }

    @bind(edit cells, variable.address(), value)
    if @bound.size % batch_size == 0 { @shorten_chains(edit cells) }
  } else if left.is_pointer() and right.is_pointer() {
    @pending.push((left, right))
  } else {
    return false
  }

  true
}

inline fn Unifier.bind<W: Word>(edit self, edit cells: [W], address: Int, value: Cell) {
  spec before = cells_in(old cells)
  claim @continues(old self) and @merges == old @merges and @pending == old @pending
  claim 0 <= address < before.size and cells_in(cells) == before.with_item_at(address, value)
  claim if (old self).is_under_way(before)
      and before[address] == unbound(address)
      and is_term(@first_cells, before[address])
      and may_hold(@first_cells, address, value) {
    @is_under_way(cells_in(cells))
  }

  cells[address] = W.holding(value)
  @bound.push(address)
  if address < @boundary { @trail.push(address) }
}

// Gives this call's latest bindings the values that their targets have had since, or a call that
// joins many variables could chain them all and take quadratic time. Older bindings stay as they
// are, since they may outlast this call's.
//
// It takes the most that are a power of two and divide the count. A chain then has one link for
// each bit of the count, apart from those in the unfinished batch.
fn Unifier.shorten_chains<W: Word>(self, edit cells: [W]) {
  spec before = cells_in(old cells)
  claim if @is_under_way(before) { @has_same_solutions(before, cells_in(cells)) }

  // A target is bound later than what refers to it, so going backward, one step reaches the value.
  for address in reverse @bound.last_items(@bound.size & -@bound.size) {
    invariant if @is_under_way(before) { @has_same_solutions(before, cells_in(cells)) }

    held = cells[address].cell()
    if held.is_reference() { cells[address] = cells[held.address()] }
  }
}

// Goes on from the compounds at `a` and `b`, whose arguments have been matched.
fn Unifier.unify_pending<W: Word>(edit self, edit cells: [W], a: Int, b: Int) -> Bool {
  spec is_usable = (old self).is_under_way(cells_in(old cells))
    and (old @merges).is_empty()
    and have_same_functor(old @first_cells, a, b)
  claim @continues(old self) and @merges.is_empty() and (@pending.is_empty() or not result)
  claim if is_usable { @is_under_way(cells_in(cells)) }
  claim if is_usable and (old self).has_matched(cells_in(old cells), a, b) {
    @finishes(cells_in(cells), old self, cells_in(old cells), a, b, result)
  }

  spec start = Stage { unifier: self, cells: cells_in(cells), a, b }
  spec var matches: List<(Int, Int)> = [(a, b)]
  spec is_started = is_usable and @has_matched(cells_in(cells), a, b)
  var from = a, to = b, is_unified = true
  while is_unified and not @pending.is_empty() {
    invariant if is_usable { @is_under_way(cells_in(cells)) }
    invariant if is_usable and is_unified {
      have_same_functor(@first_cells, from, to) and cells[from].cell() == @first_cells[from]
    }

    invariant if is_started {
      if is_unified {
        start.leads_to(self, cells_in(cells), matches, from, to)
      } else {
        start.has_no_solution()
      }
    }

    (from, to) = @next_pair(edit cells, from, to)
    spec found = Stage { unifier: self, cells: cells_in(cells), a: from, b: to }
    is_unified = @match_pair(edit cells, from, to)
    proof if is_started {
      if is_unified {
        matching_a_pair(start, found, self, cells_in(cells), matches)
      } else {
        failing_to_match(start, found, matches)
      }
    }

    spec matches = if from == to { matches } else { matches + [(from, to)] }
  }

  spec merged = cells_in(cells)
  spec last = self
  @restore_functors(edit cells)
  proof if is_started {
    same_bindings(@first_cells, merged, cells_in(cells))
    if is_unified { matching_ends(start, last, merged, matches, from, to) }
  }

  is_unified
}

// Merges the last pair of compounds, and returns those that now stand for the next pending pair.
inline fn Unifier.next_pair<W: Word>(edit self, edit cells: [W], from: Int, to: Int) -> (Int, Int) {
  spec earlier = Stage { unifier: old self, cells: cells_in(old cells), a: from, b: to }
  spec is_usable = (old self).is_under_way(earlier.cells)
    and have_same_functor(old @first_cells, from, to)
    and earlier.cells[from] == (old @first_cells)[from]
  claim @continues(old self)
  claim if is_usable {
    @is_under_way(cells_in(cells)) and @are_unmerged(cells_in(cells), result.0, result.1)
  }

  claim if is_usable {
    takes_a_pair(earlier, Stage { unifier: self, cells: cells_in(cells), a: result.0, b: result.1 })
  }

  (left, right) = @pending.pop() else panic("a pair is pending")

  prove if is_usable {
    @is_under_way(earlier.cells)
      and is_compound_in(@first_cells, left)
      and is_compound_in(@first_cells, right)
      and tree.are_compounds(@first_cells, left.address(), right.address())
  }

  if from != to { @merge(edit cells, from, to) }
  a = @representative(edit cells, left.address())
  b = @representative(edit cells, right.address())
  proof if is_usable {
    tracing_a_pair(earlier, Stage { unifier: self, cells: cells_in(cells), a, b }, left, right)
  }

  (a, b)
}

inline fn Unifier.match_pair<W: Word>(edit self, edit cells: [W], a: Int, b: Int) -> Bool {
  spec found = Stage { unifier: old self, cells: cells_in(old cells), a, b }
  spec is_usable =
    (old self).is_under_way(found.cells) and (old self).are_unmerged(found.cells, a, b)
  claim @continues(old self)
  claim if is_usable {
    @is_under_way(cells_in(cells)) and @are_unmerged(cells_in(cells), a, b)
  }

  claim if is_usable and result { @first_cells[a] == @first_cells[b] }
  claim if is_usable {
    if result { found.is_matched_by(self, cells_in(cells)) } else { found.is_mismatch() }
  }

  functor = cells[a].cell()
  a == b or (functor == cells[b].cell() and @unify_arguments(edit cells, a, b, functor.arity()))
}

inline fn Unifier.merge<W: Word>(edit self, edit cells: [W], from: Int, to: Int) {
  spec before = cells_in(old cells)
  claim identical(self, Unifier { ..old self, merges: @merges })
  claim 0 <= from < before.size and cells_in(cells) == before.with_item_at(from, unbound(to))
  claim if (old self).is_under_way(before)
      and have_same_functor(@first_cells, from, to)
      and before[from] == @first_cells[from] {
    @is_under_way(cells_in(cells))
      and changes_only_functors(@first_cells, before, cells_in(cells))
      and every probe: Probe {
        if confirms_merges(probe, @first_cells, before) and finds_same_compounds(probe, from, to) {
          confirms_merges(probe, @first_cells, cells_in(cells))
        }
      }
  }

  @merges.push(Merge { address: from, functor: cells[from].cell() })
  cells[from] = W.holding(Cell.reference(to))
}

inline fn Unifier.restore_functors<W: Word>(edit self, edit cells: [W]) {
  spec before = cells_in(old cells)
  spec is_usable = (old self).is_under_way(before)
  claim identical(self, Unifier { ..old self, merges: [] })
  claim if is_usable {
    @is_under_way(cells_in(cells)) and changes_only_functors(@first_cells, before, cells_in(cells))
  }

  for done, merge in @merges {
    invariant every address in 0..cells.size {
      if is_usable {
        cells[address].cell()
          == if any at in 0..done { @merges[at].address == address } {
            @first_cells[address]
          } else {
            before[address]
          }
      }
    }

    cells[merge.address] = W.holding(merge.functor)
  }

  @merges.clear()
}

fn Unifier.undo<W: Word>(edit self, edit cells: [W], trail_start: Size) {
  claim @boundary == old @boundary and @pending.is_empty() and @merges == old @merges
  claim if (old self).is_under_way(cells_in(old cells))
      and @merges.is_empty()
      and trail_start == (old @first_trail).size {
    cells_in(cells) == old @first_cells and @trail == old @first_trail
  }

  unbind_each(edit cells, @bound)
  @trail.truncate(trail_start)
  @pending.clear()
}

// Follows merges to the compound that still has its functor. It shortens the path as it goes, or
// one compound that's matched with many would take quadratic time.
inline fn Unifier.representative<W: Word>(self, edit cells: [W], start: Int) -> Int {
  spec before = cells_in(old cells)
  spec is_usable = @is_under_way(before) and have_same_functor(@first_cells, start, start)
  claim if is_usable {
    @has_shortened(before, cells_in(cells)) and @is_under_way(cells_in(cells))
  }

  claim if is_usable {
    have_same_functor(@first_cells, start, result) and cells[result].cell() == @first_cells[result]
  }

  claim if is_usable {
    finds_merged(@first_cells, before, cells_in(cells), start, result)
  }

  var address = start
  while cells[address].cell().is_pointer() {
    invariant if is_usable {
      @has_shortened(before, cells_in(cells))
        and has_merges(@first_cells, cells_in(cells), @merges)
        and have_same_functor(@first_cells, start, address)
        and finds_merged(@first_cells, before, cells_in(cells), start, address)
    }

    next = cells[cells[address].cell().address()].cell()
    if next.is_pointer() { cells[address] = W.holding(next) }
    address = cells[address].cell().address()
  }

  address
}
