import termheap { Term, TermHeap }
import ./helpers { atom, show }

test "a stream that only an old choice holds the start of stays small" {
  var heap = TermHeap.new(min_growth: 100), peak = 0
  var roots: List<Term> = [heap.variable()]
  heap.push_choice(1, roots)
  for n in 0..10_000 {
    rest = heap.variable()
    link = heap.compound('l', [Term.integer(n), rest])
    expect heap.unify(roots[0], link)
    roots[0] = rest
    peak = max(peak, heap.size())
    if heap.is_collection_due() { heap.collect(edit roots) }
  }

  expect 100 <= peak <= 102
  expect heap.backtrack(edit roots) == 1 and show(heap, roots) == "_0" and heap.size() == 1
}

test "a heap that's all live is collected each time that it doubles" {
  var heap = TermHeap.new(min_growth: 100), roots = [atom('n')], sizes = List<Int>()
  for _ in 0..1000 {
    roots[0] = heap.compound('s', roots)
    if heap.is_collection_due() {
      sizes.push(heap.size())
      heap.collect(edit roots)
    }
  }

  expect sizes == [100, 202, 406, 814, 1630]
}

// Adds variables until a collection is due, and returns the heap's size then.
fn grow_until_due(edit heap: TermHeap) -> Size {
  while not heap.is_collection_due() { _ = heap.variable() }
  heap.size()
}

test "many choices aren't walked again for a few new cells" {
  var heap = TermHeap.new(min_growth: 1), roots = List<Term>()
  for n in 0..500 { heap.push_choice(n, [atom('a')]) }
  heap.collect(edit roots)
  expect grow_until_due(edit heap) == 1000
}

test "by default, the first collection is due at 65,536 cells" {
  var heap = TermHeap.new()
  expect grow_until_due(edit heap) == 65_536
}

test "backtracking doesn't lower the size at which a collection is due" {
  var heap = TermHeap.new(min_growth: 100)
  heap.push_choice(0, [])
  var roots: List<Term> = [heap.fresh_compound('f', 999)]
  heap.collect(edit roots)
  expect heap.backtrack(edit roots) == 0 and heap.size() == 0
  expect grow_until_due(edit heap) == 2002
}
