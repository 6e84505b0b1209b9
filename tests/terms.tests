import sim
import tasks
import termheap { Term, TermHeap }
import ./helpers { atom, show }

test "a term reads back as it was built" {
  var heap = TermHeap.new()
  x = heap.variable()
  inner = heap.compound('g', [x, Term.integer(-7)])
  outer = heap.compound('f', [atom('a'), inner, x])
  expect show(heap, [outer, x]) == "f(a,g(_0,-7),_0) _0"
  expect heap.size() == 1 + 3 + 4
}

test "the largest and smallest values fit in a cell" {
  var heap = TermHeap.new()
  value = each(-(1 << 61), -1, 0, (1 << 61) - 1)
  term = heap.compound(u32.max_value(), [Term.integer(value), Term.atom(u32.max_value())])
  expect heap.view(term) == :compound(u32.max_value(), 2)
  expect heap.view(heap.argument(term, 0)) == :integer(value)
  expect heap.view(heap.argument(term, 1)) == :atom(u32.max_value())
}

test "a fresh compound holds its own variables" {
  var heap = TermHeap.new()
  term = heap.fresh_compound('f', 3)
  expect show(heap, [term, heap.argument(term, 1)]) == "f(_0,_1,_2) _1"
  expect heap.size() == 4
}

test "a compound with no arguments is an atom" {
  var heap = TermHeap.new()
  terms = [heap.compound('a', []), heap.fresh_compound('a', 0)]
  expect terms.all(term => heap.view(term) == :atom('a')) and heap.size() == 0
}

test "an argument that isn't there is refused, and not read from the next term" {
  sim.allow_panics(1)
  var heap = TermHeap.new()
  x = heap.variable()
  f = heap.compound('f', [x])
  _ = heap.compound('g', [x])
  (term, index) = each((f, -1), (f, 1), (x, 0), (atom('a'), 0), (Term.integer(1), 0))
  expect tasks.isolated(() => heap.argument(term, index)) fails tasks.StopReport { .. }
}

test "a compound of any arity holds its arguments' values, wherever it falls in the heap's buffer" {
  var heap = TermHeap.new()
  arity = each(1, 2, 3, 4, 5, 6, 7, 8, 255, 256, 257)
  x = heap.variable()
  expect heap.unify(x, atom('a'))
  arguments = List.filled_by(arity, at => if at % 2 == 0 { x } else { Term.integer(at) })
  while heap.size() < 3000 {
    start = heap.size()
    built = heap.compound('f', arguments)
    fresh = heap.fresh_compound('f', arity)
    expect heap.view(built) == :compound('f', arity) and heap.view(fresh) == heap.view(built)
    expect heap.size() == start + 2 * (arity + 1)
    for at, argument in arguments {
      expect heap.view(heap.argument(built, at)) == heap.view(argument)
      expect heap.view(heap.argument(fresh, at)) == :variable(start + arity + 2 + at)
    }
  }
}

test "a constant never expires, even one that was read from the heap" {
  var heap = TermHeap.new(), roots = List<Term>()
  pair = heap.compound('f', [atom('a'), Term.integer(3)])
  constants = [heap.argument(pair, 0), heap.argument(pair, 1)]
  heap.collect(edit roots)
  expect not heap.is_current(pair) and show(heap, constants) == "a 3"
}
