import sim
import tasks
import termheap { Term, TermHeap }
import ./helpers { atom, show }

fn add_garbage(edit heap: TermHeap) { _ = heap.fresh_compound('z', 99) }

test "each boundary moves down with the cells below it" {
  var heap = TermHeap.new()
  add_garbage(edit heap)
  x = heap.variable()
  add_garbage(edit heap)
  heap.push_choice(1, [x])
  add_garbage(edit heap)
  heap.push_choice(2, [])
  f = heap.fresh_compound('f', 2)
  heap.push_choice(3, [f])
  add_garbage(edit heap)
  var roots: List<Term> = [heap.compound('g', [x, f])]
  expect heap.unify(x, f)

  expect heap.collect(edit roots).cells_freed == 400
  expect [heap.boundary(0), heap.boundary(1), heap.boundary(2), heap.size()] == [1, 1, 4, 7]
  expect show(heap, roots) == "g(f(_0,_1),f(_0,_1))"
  expect heap.backtrack(edit roots) == 3 and heap.size() == 4 and show(heap, roots) == "f(_0,_1)"
  expect heap.backtrack(edit roots) == 2 and heap.size() == 1 and roots.is_empty()
  expect heap.backtrack(edit roots) == 1 and heap.size() == 1 and show(heap, roots) == "_0"
}

test "a variable outlives the compound that it was made in" {
  var heap = TermHeap.new()
  f = heap.fresh_compound('f', 3)
  var roots = [heap.argument(f, 1), heap.argument(f, 1)]
  heap.collect(edit roots)
  expect heap.size() == 1
  expect heap.unify(roots[0], atom('a')) and show(heap, roots) == "a a"
}

test "a cycle is kept while it's reached, and no longer" {
  var heap = TermHeap.new()
  add_garbage(edit heap)
  var roots = [heap.fresh_compound('f', 1)]
  expect heap.unify(heap.argument(roots[0], 0), roots[0])
  heap.collect(edit roots)
  expect heap.size() == 2 and show(heap, roots, 3) == "f(f(f(…)))"
  roots[0] = atom('a')
  heap.collect(edit roots)
  expect heap.size() == 0
}

test "an integer that looks like an address is left alone" {
  var heap = TermHeap.new()
  add_garbage(edit heap)
  var roots = [heap.compound('f', [Term.integer(100)]), Term.integer(100)]
  heap.collect(edit roots)
  expect heap.size() == 2 and show(heap, roots) == "f(100) 100"
}

test "the trail entries that a cut left behind are dropped, and their bindings stay" {
  var heap = TermHeap.new()
  heap.push_choice(1, [])
  var roots = [heap.variable()]
  heap.push_choice(2, roots)
  expect heap.unify(roots[0], atom('a'))
  heap.cut(each(0, 1))
  heap.collect(edit roots)
  expect heap.trail_size() == 0 and show(heap, roots) == "a"
}

test "a term that was left out of the roots is refused by every call" {
  sim.allow_panics(1)
  var heap = TermHeap.new()
  forgotten = heap.fresh_compound('f', 1)
  var roots = [heap.fresh_compound('g', 1)]
  heap.collect(edit roots)
  call = each(0..7)
  expect tasks.isolated(() => {
    var own = copy heap, stale = [forgotten]
    match call {
      0 => _ = own.view(forgotten)
      1 => _ = own.argument(forgotten, 0)
      2 => _ = own.compound('h', stale)
      3 => _ = own.unify(forgotten, roots[0])
      4 => _ = own.unify(roots[0], forgotten)
      5 => own.push_choice(0, stale)
      else => _ = own.collect(edit stale)
    }
  }) fails tasks.StopReport { .. }
}
