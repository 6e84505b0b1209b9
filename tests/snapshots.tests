import random
import sim
import tasks
import termheap { Term, TermHeap }
import ../test/shapes { cycle_of }
import ./graphs { is_plainly_cyclic, random_graph }
import ./helpers { address_of, atom, doubled, show }

test "a saved term outlasts a backtrack, whenever collections happen" {
  var heap = TermHeap.new()
  var roots: List<Term> = [heap.variable()]
  heap.push_choice(0, roots)
  y = heap.variable()
  value = heap.compound('f', [Term.integer(1), y])
  expect heap.unify(roots[0], value)

  if each(false, true) { heap.collect(edit roots) }
  saved = heap.save(roots[0])
  if each(false, true) { heap.collect(edit roots) }
  expect heap.backtrack(edit roots) == 0 and heap.size() == 1

  loaded = heap.load(saved)
  expect show(heap, [roots[0], loaded]) == "_0 f(1,_1)" and heap.size() == 5
  expect address_of(heap, heap.argument(loaded, 1)) > address_of(heap, roots[0])
}

test "each load or copy has its own variables, in the originals' order of age" {
  var heap = TermHeap.new()
  a = heap.variable()
  b = heap.variable()
  original = heap.compound('g', [b, a, b])
  saved = heap.save(original)
  first = if each(false, true) { heap.load(saved) } else { heap.copy_term(original) }
  second = heap.load(saved)
  expect show(heap, [original, first, second]) == "g(_0,_1,_0) g(_2,_3,_2) g(_4,_5,_4)"
  ages = [original, first, second].flat_map(term => {
    [1, 0].map(index => address_of(heap, heap.argument(term, index)))
  })

  expect ages.is_sorted()
  expect heap.unify(heap.argument(first, 0), Term.integer(7))
  third = heap.load(saved)
  expect show(heap, [first, b, second, third]) == "g(7,_0,7) _1 g(_2,_3,_2) g(_4,_5,_4)"
}

test "a shared compound is saved once" {
  var heap = TermHeap.new()
  term = doubled(edit heap, atom('a'), 100)
  saved = heap.save(term)
  loaded = heap.load(saved)
  expect saved.size() == 300 and heap.size() == 600 and heap.unify(loaded, term)
}

test "a cyclic term is saved" {
  var heap = TermHeap.new()
  x = cycle_of(edit heap, [atom('a')])
  y = cycle_of(edit heap, [atom('a'), atom('a')])
  saved = heap.save(x)
  loaded = heap.load(saved)
  expect saved.size() == 3 and show(heap, [loaded], 2) == "f(f(…,a),a)" and heap.unify(loaded, y)
}

test "a constant loads as itself, takes no cell and never expires" {
  var heap = TermHeap.new(), other = TermHeap.new(), roots = List<Term>()
  constant = each(Term.atom(3), Term.integer(3), Term.integer(-(1 << 61)))
  x = heap.variable()
  expect heap.unify(x, constant)
  saved = heap.save(each(constant, x))
  loaded = other.load(saved)
  expect saved.size() == 0 and other.size() == 0
  other.collect(edit roots)
  expect other.view(loaded) == heap.view(constant)
}

test "a variable inside a compound is saved without that compound" {
  var heap = TermHeap.new()
  holder = heap.fresh_compound('f', 9)
  loaded = heap.copy_term(heap.argument(holder, 4))
  expect heap.view(loaded) == :variable(10) and heap.size() == 11
}

test "a compound of any arity is saved whole" {
  var heap = TermHeap.new(), other = TermHeap.new()
  arity = each(1, 6, 7, 8, 255, 256, 3000)
  term = heap.fresh_compound('f', arity)
  loaded = other.load(heap.save(term))
  expect show(other, [loaded]) == show(heap, [term]) and other.size() == 2 * arity + 1
}

test "an expired term can't be saved or copied" {
  sim.allow_panics(1)
  var heap = TermHeap.new(), roots = List<Term>()
  term = if each(false, true) { heap.variable() } else { heap.fresh_compound('f', 1) }
  heap.push_choice(0, [term])
  if each(false, true) { heap.collect(edit roots) } else { _ = heap.backtrack(edit roots) }
  is_copied = each(false, true)
  expect tasks.isolated(() => {
    var own = copy heap
    if is_copied { _ = own.copy_term(term) } else { _ = own.save(term) }
  }) fails tasks.StopReport { .. }
}

test "a load neither trails nor collects, and its cells are freed like any others" {
  var heap = TermHeap.new(min_growth: 1), roots = List<Term>()
  original = heap.fresh_compound('f', 2)
  heap.push_choice(0, [])
  expect heap.is_collection_due()
  loaded = heap.copy_term(original)
  expect heap.size() == 8 and heap.trail_size() == 0 and heap.is_current(original)
  expect heap.unify(heap.argument(loaded, 0), atom('a')) and heap.trail_size() == 0
  if each(false, true) {
    expect heap.backtrack(edit roots) == 0 and heap.size() == 3
  } else {
    expect heap.collect(edit roots).cells_freed == 8
  }
}

test "a snapshot keeps no cell alive, and stops no early reset" {
  var heap = TermHeap.new(), roots = List<Term>()
  x = heap.variable()
  heap.push_choice(0, [x])
  value = heap.fresh_compound('f', 1)
  expect heap.unify(x, value)
  saved = heap.save(x)
  expect heap.collect(edit roots).bindings_reset == 1 and heap.size() == 1
  loaded = heap.load(saved)
  expect show(heap, [loaded]) == "f(_0)"
}

test "a snapshot is cyclic just when the plain test says so" (seed: Int, has_cycles: Bool) {
  var rng = random.new(seed)
  for _ in 0..20 {
    graph = random_graph(edit rng, has_cycles)
    expect graphs.saved(edit rng, graph).is_cyclic() == is_plainly_cyclic(graph)
  }
}
