// Unification, without recursion and without an occurs check.
//
// Once two compounds have been matched, one's functor cell is overwritten with a pointer to the
// other until the call ends. No pair is then compared twice, so cyclic terms unify, and shared
// subterms don't take exponential time. Most calls match only one pair, and so merge nothing.

import ./cell { Cell }
import ./cells { Cells }
import ./word { Word, arity_in, unbind_each, value_at }

// A functor cell that has to be put back.
type Merge { address: Int, functor: Cell }

// The bindings that may have to be undone, and scratch space that's kept so that a unification
// seldom allocates.
pub type Unifier {
  // The addresses of the bound variables that a backtrack has to reset, in the order of binding.
  pub trail: List<Size> = [],

  // The newest choice's boundary. A variable at or above it needs no trail entry, since any
  // backtrack frees it.
  pub boundary: Size = 0,

  // The variables that this call has bound without a trail entry.
  untrailed: List<Size> = [],

  pending: List<(Cell, Cell)> = [],
  merges: List<Merge> = [],
}

pub fn Unifier.new() -> Unifier { Unifier {} }

// Whether no work is left over from an earlier call.
pub spec fn Unifier.is_idle(self) -> Bool { @pending.is_empty() and @merges.is_empty() }

// Unifies two resolved cells. If it returns false, nothing has changed.
pub inline fn Unifier.unify(edit self, edit cells: Cells, a: Cell, b: Cell) -> Bool {
  if a == b { return true }
  (variable, value) = binding_for(a, b) else {
    if not (a.is_pointer() and b.is_pointer()) { return false }
    if cells.is_wide() { return @unify_compounds(edit cells.wide[..cells.size], a, b) }
    return @unify_compounds(edit cells.narrow[..cells.size], a, b)
  }

  cells.set(variable.address(), value)
  if variable.address() < @boundary { @trail.push(variable.address()) }
  true
}

// Given two different resolved cells, returns the variable to bind and its value, or none if
// neither is a variable. Of two variables the newer is bound, since it's less likely to need a
// trail entry, and a long search then builds no chain from an old variable through all the later
// ones. It doesn't branch on which side that is, since that's hard to predict.
inline fn binding_for(a: Cell, b: Cell) -> (Cell, Cell)? {
  newer = max(a.youth(), b.youth())
  if newer < 0 {
    none
  } else {
    (Cell(newer), if Cell(newer) == a { b } else { a })
  }
}

fn Unifier.unify_compounds<W: Word>(edit self, edit cells: [W], a: Cell, b: Cell) -> Bool {
  if cells[a.address()].cell() != cells[b.address()].cell() { return false }
  trail_start = @trail.size
  @untrailed.clear()
  is_unified = @unify_arguments(edit cells, a.address(), b.address(), arity_in(cells, a))
    and (@pending.is_empty() or @unify_pending(edit cells, a.address(), b.address()))
  if not is_unified { @undo(edit cells, trail_start) }
  is_unified
}

// Unifies the arguments of two compounds, but leaves those that are both compounds in `pending`.
inline fn Unifier.unify_arguments<W: Word>(
  edit self,
  edit cells: [W],
  a: Int,
  b: Int,
  arity: Size,
) -> Bool {
  // The last argument is pushed first, so that a long list doesn't pile up its heads.
  for offset in reverse 1..arity + 1 {
    left = value_at(cells, a + offset)
    right = value_at(cells, b + offset)
    if left == right { continue }
    if binding_for(left, right) is some((variable, value)) {
      address = variable.address()
      cells[address] = W.holding(value)
      if address < @boundary { @trail.push(address) } else { @untrailed.push(address) }
    } else if left.is_pointer() and right.is_pointer() {
      @pending.push((left, right))
    } else {
      return false
    }
  }

  true
}

// Goes on from the compounds at `a` and `b`, whose arguments have been matched.
fn Unifier.unify_pending<W: Word>(edit self, edit cells: [W], a: Int, b: Int) -> Bool {
  var from = a, to = b, is_unified = true
  while is_unified and @pending.pop() is some((left, right)) {
    if from != to {
      @merges.push(Merge { address: from, functor: cells[from].cell() })
      cells[from] = W.holding(Cell.reference(to))
    }

    from = representative(edit cells, left.address())
    to = representative(edit cells, right.address())
    functor = cells[from].cell()
    is_unified = from == to
      or (functor == cells[to].cell() and @unify_arguments(edit cells, from, to, functor.arity()))
  }

  for merge in @merges { cells[merge.address] = W.holding(merge.functor) }
  @merges.clear()
  is_unified
}

fn Unifier.undo<W: Word>(edit self, edit cells: [W], trail_start: Size) {
  unbind_each(edit cells, @untrailed)
  unbind_each(edit cells, @trail[trail_start..])
  @trail.truncate(trail_start)
  @pending.clear()
}

// Follows merges to the compound that still has its functor. It shortens the path as it goes, or
// one compound that's matched with many would take quadratic time.
inline fn representative<W: Word>(edit cells: [W], start: Int) -> Int {
  var address = start
  while cells[address].cell().is_pointer() {
    next = cells[cells[address].cell().address()].cell()
    if next.is_pointer() { cells[address] = W.holding(next) }
    address = cells[address].cell().address()
  }

  address
}
