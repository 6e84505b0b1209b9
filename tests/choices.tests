import sim
import tasks
import termheap { Term, TermHeap }
import ./helpers { atom, show }

test "backtracking undoes bindings and frees cells, one choice at a time" {
  var heap = TermHeap.new(), roots = List<Term>()
  x = heap.variable()
  heap.push_choice(10, [x])
  f = heap.fresh_compound('f', 2)
  expect heap.unify(x, f)
  heap.push_choice(20, [x, atom('b')])
  g = heap.compound('f', [atom('a'), atom('b')])
  expect heap.unify(x, g)
  expect heap.size() == 7 and heap.boundary(0) == 1 and heap.boundary(1) == 4

  expect heap.backtrack(edit roots) == 20
  expect show(heap, roots) == "f(_0,_1) b" and heap.size() == 4
  expect heap.backtrack(edit roots) == 10
  expect show(heap, roots) == "_0" and heap.size() == 1
  expect heap.backtrack(edit roots) is none
  expect show(heap, roots) == "_0" and heap.size() == 1
}

test "only a variable that's older than the newest choice is trailed" {
  var heap = TermHeap.new()
  older = heap.variable()
  heap.push_choice(0, [])
  newer = heap.variable()
  expect heap.unify(newer, atom('a')) and heap.trail_size() == 0
  expect heap.unify(older, atom('a')) and heap.trail_size() == 1
}

test "the same goes for the variables inside compounds" {
  var heap = TermHeap.new()
  older = heap.variable()
  heap.push_choice(0, [])
  newer = heap.variable()
  variables = heap.compound('f', [older, newer])
  values = heap.compound('f', [atom('a'), atom('b')])
  expect heap.unify(variables, values) and heap.trail_size() == 1
}

test "a cut keeps its bindings, and an older choice still undoes them" {
  var heap = TermHeap.new(), roots = List<Term>()
  x = heap.variable()
  heap.push_choice(1, [x])
  y = heap.variable()
  heap.push_choice(2, [y, y])
  heap.push_choice(3, [])
  expect heap.unify(x, atom('a')) and heap.unify(y, atom('b'))
  heap.cut(9)
  expect heap.choice_count() == 3
  heap.cut(1)
  expect heap.choice_count() == 1 and show(heap, [x, y]) == "a b"
  expect heap.backtrack(edit roots) == 1
  expect show(heap, roots) == "_0" and heap.size() == 1
}

test "a term that was held across a backtrack is refused" {
  sim.allow_panics(1)
  var heap = TermHeap.new(), roots = List<Term>()
  heap.push_choice(0, [])
  freed = heap.variable()
  _ = heap.backtrack(edit roots)
  _ = heap.variable()
  expect not heap.is_current(freed) and heap.is_current(atom('a'))
  expect tasks.isolated(() => heap.view(freed)) fails tasks.StopReport { .. }
}
