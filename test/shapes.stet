// Builds the terms that the scripts here share with the tests in tests/. A name is a letter's code.

import termheap { Term, TermHeap }

// Makes a list of the items, as l(first, l(second, … end)).
pub fn list_of(edit heap: TermHeap, items: [Term], end: Term) -> Term {
  var list = end
  for item in reverse items { list = heap.compound('l', [item, list]) }
  list
}

// Makes X = l(first, l(second, … X)), which repeats the items forever.
pub fn endless_list_of(edit heap: TermHeap, items: [Term]) -> Term {
  tie_knot(edit heap, (edit own, x) => list_of(edit own, items, x))
}

// Makes X = f(…f(f(X, first), second)…, last).
pub fn cycle_of(edit heap: TermHeap, items: [Term]) -> Term {
  tie_knot(edit heap, (edit own, x) => {
    var term = x
    for item in items { term = own.compound('f', [term, item]) }
    term
  })
}

// Makes X = f(…f(X)…).
pub fn bare_cycle(edit heap: TermHeap, length: Size) -> Term {
  tie_knot(edit heap, (edit own, x) => {
    var term = x
    for _ in 0..length { term = own.compound('f', [term]) }
    term
  })
}

// Makes a variable, and binds it to the term that `build` makes around it.
fn tie_knot(edit heap: TermHeap, build: fn(edit TermHeap, Term) -> Term) -> Term {
  x = heap.variable()
  term = build(edit heap, x)
  if not heap.unify(x, term) { panic("it's unbound") }
  x
}
