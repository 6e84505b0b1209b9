import termheap { Term, TermHeap }
import ../test/shapes { endless_list_of, list_of }
import ./helpers { atom, show }

test "variables on both sides are bound" {
  var heap = TermHeap.new()
  x = heap.variable()
  y = heap.variable()
  z = heap.variable()
  g = heap.compound('g', [z])
  left = heap.compound('f', [x, g, x])
  right = heap.compound('f', [Term.integer(1), y, z])
  expect heap.unify(left, right)
  expect show(heap, [left, right]) == "f(1,g(1),1) f(1,g(1),1)"
}

test "terms of different kinds, names or arities don't unify" {
  var heap = TermHeap.new()
  terms = [
    atom('f'),
    atom('g'),
    Term.integer('f'),
    Term.integer(0),
    heap.fresh_compound('f', 1),
    heap.fresh_compound('f', 2),
    heap.fresh_compound('g', 1),
  ]

  for i, a in terms {
    for j, b in terms { expect heap.unify(a, b) == (i == j) }
  }
}

test "of two variables, the newer is bound to the older" {
  var heap = TermHeap.new()
  older = heap.variable()
  newer = heap.variable()
  (a, b) = each((older, newer), (newer, older))
  expect heap.unify(a, b)
  expect heap.view(newer) == :variable(0)
}

test "a unification that fails halfway changes nothing" {
  var heap = TermHeap.new()
  x = heap.variable()
  y = heap.variable()
  left = list_of(edit heap, [x, y, atom('c')], atom('n'))
  right = list_of(edit heap, [atom('a'), atom('b'), x], atom('n'))
  expect not heap.unify(left, right)
  expect show(heap, [left, right]) == "l(_0,l(_1,l(c,n))) l(a,l(b,l(_0,n)))"
}

test "cyclic terms unify if they unfold to the same tree" {
  var heap = TermHeap.new()
  x = heap.variable()
  two = endless_list_of(edit heap, [atom('a'), x])
  three = endless_list_of(edit heap, [atom('a'), atom('a'), atom('a')])
  other = endless_list_of(edit heap, [atom('a'), atom('a'), atom('b')])
  expect not heap.unify(two, other)
  expect heap.unify(two, three)
  expect show(heap, [x]) == "a"
}

test "shared subterms are compared once" {
  var heap = TermHeap.new()
  x = heap.variable()
  var left = x, right = atom('a')
  for _ in 0..200 {
    left = heap.compound('f', [left, left])
    right = heap.compound('f', [right, right])
  }

  expect heap.unify(left, right)
  expect show(heap, [x]) == "a"
}

test "one compound is matched with many in a long list" {
  var heap = TermHeap.new()
  x = heap.variable()
  one = heap.compound('g', [x])
  many = List.filled_by(200_000, _ => heap.compound('g', [atom('a')]))
  left = list_of(edit heap, List.filled(many.size, one), atom('n'))
  right = list_of(edit heap, many, atom('n'))
  (a, b) = each((left, right), (right, left))
  expect heap.unify(a, b)
  expect show(heap, [x]) == "a"
}

test "one variable is matched with many in a long list" {
  var heap = TermHeap.new(), variables = atom('n')
  for _ in 0..200_000 {
    item = heap.variable()
    variables = heap.compound('l', [item, variables])
  }

  x = heap.variable()
  repeated = list_of(edit heap, List.filled(200_000, x), atom('n'))
  expect heap.unify(variables, repeated)
  expect heap.view(x) == :variable(0)
}
