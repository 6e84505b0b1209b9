import sim
import tasks
import termheap { Term, TermHeap }
import ./helpers { atom, show }

test "a term reads back as it was built" {
  var heap = TermHeap.new()
  x = heap.variable()
  inner = heap.compound('g', [x, Term.integer(-7)])
  outer = heap.compound('f', [atom('a'), inner, x])
  expect show(heap, [outer, x]) == "f(a,g(_0,-7),_0) _0"
  expect heap.size() == 1 + 3 + 4
}

test "the largest and smallest values fit in a cell" {
  var heap = TermHeap.new()
  value = each(-(1 << 61), -1, 0, (1 << 61) - 1)
  term = heap.compound(u32.max_value(), [Term.integer(value), Term.atom(u32.max_value())])
  expect heap.view(term) == :compound(u32.max_value(), 2)
  expect heap.view(heap.argument(term, 0)) == :integer(value)
  expect heap.view(heap.argument(term, 1)) == :atom(u32.max_value())
}

test "a fresh compound holds its own variables" {
  var heap = TermHeap.new()
  term = heap.fresh_compound('f', 3)
  expect show(heap, [term, heap.argument(term, 1)]) == "f(_0,_1,_2) _1"
  expect heap.size() == 4
}

test "a compound with no arguments is an atom" {
  var heap = TermHeap.new()
  terms = [heap.compound('a', []), heap.fresh_compound('a', 0)]
  expect terms.all(term => heap.view(term) == :atom('a')) and heap.size() == 0
}

test "an argument that isn't there is refused, and not read from the next term" {
  sim.allow_panics(1)
  var heap = TermHeap.new()
  x = heap.variable()
  f = heap.compound('f', [x])
  _ = heap.compound('g', [x])
  (term, index) = each((f, -1), (f, 1), (x, 0), (atom('a'), 0), (Term.integer(1), 0))
  expect tasks.isolated(() => heap.argument(term, index)) fails tasks.StopReport { .. }
}
