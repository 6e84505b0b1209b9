// Unification, without recursion and without an occurs check.
//
// Once two compounds are known to have the same functor, one's functor cell is overwritten with a
// pointer to the other until the call ends. No pair is then compared twice, so cyclic terms unify,
// and shared subterms don't take exponential time.

import ./cell { Cell, resolve }

// A functor cell that has to be put back.
type Merge { address: Size, functor: Cell }

// Scratch space, which is kept so that a unification seldom allocates.
pub type Unifier {
  // The variables that the last call bound.
  pub readonly bound: List<Size> = [],

  pending: List<(Cell, Cell)> = [],
  merges: List<Merge> = [],
}

pub fn Unifier.new() -> Unifier { Unifier {} }

// Given two different resolved cells, returns the variable to bind and its value, or none if
// neither is a variable. Of two variables the newer is bound, since it's less likely to need a
// trail entry, and a long search then builds no chain from an old variable through all the later
// ones.
pub fn binding_for(a: Cell, b: Cell) -> (Size, Cell)? {
  if a.is_reference() and not (b.is_reference() and b > a) { return (a.address(), b) }
  if b.is_reference() { (b.address(), a) } else { none }
}

// Unifies two compounds. If it returns false, the cells are as they were.
pub fn Unifier.unify(edit self, edit cells: [Cell], a: Cell, b: Cell) -> Bool {
  @bound.clear()
  var is_unified = @unify_arguments(edit cells, a, b)
  while is_unified and @pending.pop() is some((left, right)) {
    is_unified = @unify_arguments(edit cells, left, right)
  }

  for merge in @merges { cells[merge.address] = merge.functor }
  @merges.clear()
  if not is_unified {
    for address in @bound { cells[address] = Cell.reference(address) }
    @bound.clear()
    @pending.clear()
  }

  is_unified
}

// Unifies the arguments of two compounds, but leaves those that are both compounds in `pending`.
inline fn Unifier.unify_arguments(edit self, edit cells: [Cell], a: Cell, b: Cell) -> Bool {
  from = representative(edit cells, a.address())
  to = representative(edit cells, b.address())
  if from == to { return true }
  functor = cells[from]
  if functor != cells[to] { return false }
  @merges.push(Merge { address: from, functor })
  cells[from] = Cell.compound(to, 1)

  // The last argument is pushed first, so that a long list doesn't pile up its heads.
  for offset in reverse 1..functor.arity() + 1 {
    left = resolve(cells, cells[from + offset])
    right = resolve(cells, cells[to + offset])
    if left == right { continue }
    if left.is_compound() and right.is_compound() {
      @pending.push((left, right))
    } else {
      (address, value) = binding_for(left, right) else return false
      cells[address] = value
      @bound.push(address)
    }
  }

  true
}

// Follows merges to the compound that still has its functor. It shortens the path as it goes, or
// one compound that's matched with many would take quadratic time.
fn representative(edit cells: [Cell], start: Int) -> Int {
  var address = start
  while cells[address].is_compound() {
    next = cells[address].address()
    if cells[next].is_compound() { cells[address] = cells[next] }
    address = cells[address].address()
  }

  address
}
