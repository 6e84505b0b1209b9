// A heap's cells are 4 bytes until one doesn't fit, which must make no difference to its user.

import termheap { Term, TermHeap, View }
import ./helpers { atom, show }

// The constants on either side of what 4 bytes hold, and some whose low 32 bits look like others.
fn each_constant() -> (Term, View) {
  if each(false, true) {
    name = each(u32((1 << 21) - 1), 1 << 21, (1 << 22) + 1, u32.max_value())
    return (Term.atom(name), :atom(name))
  }

  value = each((1 << 29) - 1, 1 << 29, -(1 << 29), -(1 << 29) - 1, (1 << 30) + 1, -(1 << 61))
  (Term.integer(value), :integer(value))
}

test "a large constant can arrive in any way, and the older terms and choices are as they were" {
  (constant, expected) = each_constant()
  var heap = TermHeap.new()
  x = heap.variable()
  older = heap.compound('f', [x, Term.integer(-7), atom('a')])
  heap.push_choice(1, [older])
  expect heap.unify(x, atom('b'))

  var roots = [older, heap.variable()].list()
  (arity, index) = each((0, 0), (1, 0), (3, 1), (6, 5), (7, 6))
  if arity == 0 {
    expect heap.unify(roots[1], constant)
  } else {
    var arguments = List.filled(arity, x)
    arguments[index] = constant
    holder = heap.compound('g', arguments)
    roots[1] = heap.argument(holder, index)
    for at in 0..index { expect heap.view(heap.argument(holder, at)) == :atom('b') }
  }

  if each(false, true) { heap.collect(edit roots) }
  expect heap.view(roots[1]) == expected and show(heap, roots[..1]) == "f(b,-7,a)"
  expect heap.backtrack(edit roots) == 1 and show(heap, roots) == "f(_0,-7,a)"
}

test "a compound can have a large name" {
  var heap = TermHeap.new()
  name = each(u32((1 << 21) - 1), 1 << 21, (1 << 22) + 1, u32.max_value())
  arity = each(1, 6, 7)
  small = heap.fresh_compound(1, arity)
  large = if each(false, true) {
    heap.fresh_compound(name, arity)
  } else {
    heap.compound(name, List.filled(arity, atom('a')))
  }

  expect heap.view(large) == :compound(name, arity) and not heap.unify(small, large)
}

test "integers that differ only in their high bits don't unify" {
  var heap = TermHeap.new()
  small = heap.compound('f', [Term.integer(1)])
  large = heap.compound('f', [Term.integer((1 << 30) + 1)])
  expect not heap.unify(small, large)
}
