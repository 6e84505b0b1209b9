import termheap { Collection, Term, TermHeap }
import ./helpers { atom, show }

// Saves a choice that holds a variable, and then binds the variable to a compound of three cells.
fn bind_after_choice(edit heap: TermHeap) -> Term {
  x = heap.variable()
  heap.push_choice(1, [x])
  value = heap.compound('f', [atom('a'), atom('b')])
  expect heap.unify(x, value)
  x
}

test "a binding that only an older choice reaches is reset, and its value is freed" {
  var heap = TermHeap.new(), roots = List<Term>()
  _ = bind_after_choice(edit heap)
  expect heap.collect(edit roots) == Collection { cells_freed: 3, bindings_reset: 1 }
  expect heap.size() == 1 and heap.trail_size() == 0
  expect heap.backtrack(edit roots) == 1 and show(heap, roots) == "_0"
}

test "a binding that the current state reaches is kept" {
  var heap = TermHeap.new()
  var roots: List<Term> = [bind_after_choice(edit heap)]
  expect heap.collect(edit roots) == Collection { cells_freed: 0, bindings_reset: 0 }
  expect show(heap, roots) == "f(a,b)" and heap.trail_size() == 1
  expect heap.backtrack(edit roots) == 1 and show(heap, roots) == "_0"
}

test "a binding that a newer choice reaches is kept, until that choice is cut" {
  var heap = TermHeap.new(), roots = List<Term>()
  x = bind_after_choice(edit heap)
  heap.push_choice(2, [x])
  heap.push_choice(3, [])
  expect heap.collect(edit roots).bindings_reset == 0
  if each(false, true) {
    heap.cut(1)
    expect heap.collect(edit roots) == Collection { cells_freed: 3, bindings_reset: 1 }
  } else {
    expect heap.backtrack(edit roots) == 3
    expect heap.backtrack(edit roots) == 2 and show(heap, roots) == "f(a,b)"
  }

  expect heap.backtrack(edit roots) == 1 and show(heap, roots) == "_0"
}

test "a binding isn't kept by a path that goes through a later, reset binding" {
  var heap = TermHeap.new(), roots = List<Term>()
  x = bind_after_choice(edit heap)
  y = heap.variable()
  heap.push_choice(2, [y])
  holder = heap.compound('g', [x])
  expect heap.unify(y, holder)
  expect heap.collect(edit roots) == Collection { cells_freed: 5, bindings_reset: 2 }
}

test "one argument of a compound is reset while the current state keeps the other" {
  var heap = TermHeap.new()
  f = heap.fresh_compound('f', 2)
  heap.push_choice(1, [f])
  var roots: List<Term> = [heap.argument(f, 0)]
  value = heap.compound('f', [atom('a'), atom('b')])
  expect heap.unify(f, value)
  expect heap.collect(edit roots).bindings_reset == 1
  expect show(heap, roots) == "a" and heap.trail_size() == 1
  expect heap.backtrack(edit roots) == 1 and show(heap, roots) == "f(_0,_1)"
}

test "a variable that only newer states reach keeps its trail entry, for as long as they do" {
  var heap = TermHeap.new()
  var roots: List<Term> = [heap.variable()]
  heap.push_choice(1, [])
  expect heap.unify(roots[0], atom('a'))
  expect heap.collect(edit roots).bindings_reset == 0
  expect heap.trail_size() == 1 and show(heap, roots) == "a"

  roots.clear()
  expect heap.collect(edit roots) == Collection { cells_freed: 1, bindings_reset: 1 }
  expect heap.trail_size() == 0
}
