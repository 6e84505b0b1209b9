import random
import termheap { PendingChoice, Term, TermHeap }
import ../test/shapes { cycle_of }
import ./helpers { address_of, atom, doubled, show }
import ./steps { Machine, random_steps }

fn look(heap: TermHeap, choice: Int) -> PendingChoice {
  heap.look_at_choice(choice, 'r') else panic("there's no such choice")
}

// Writes a choice as in "7 r(_0,a)".
fn text_of(pending: PendingChoice) -> Text {
  var scratch = TermHeap.new()
  loaded = scratch.load(pending.roots)
  "{pending.alternative} {show(scratch, [loaded])}"
}

fn shown(heap: TermHeap, choice: Int) -> Text {
  pending = heap.look_at_choice(choice, 'r') else return "none"
  text_of(pending)
}

test "a look gives a choice's alternative and roots, and changes nothing" {
  var heap = TermHeap.new(), scratch = TermHeap.new()
  x = heap.variable()
  y = heap.variable()
  goal = heap.compound('f', [x, Term.integer(1)])
  heap.push_choice(7, [goal, y, x])
  expect shown(heap, 0) == "7 r(f(_0,1),_1,_0)" and look(heap, 0).roots.size() == 9

  loaded = scratch.load(look(heap, 0).roots)
  (a, b) = (scratch.argument(loaded, 2), scratch.argument(loaded, 1))
  expect address_of(scratch, a) < address_of(scratch, b)
  expect heap.size() == 5 and heap.choice_count() == 1 and heap.trail_size() == 0
  expect heap.is_current(x)
}

test "a bound variable shows as its value, and no roots as an atom" {
  var heap = TermHeap.new()
  x = heap.variable()
  value = heap.compound('g', [Term.integer(2)])
  expect heap.unify(x, value)
  heap.push_choice(-3, [x])
  heap.push_choice(1 << 40, [])
  expect shown(heap, 0) == "-3 r(g(2))" and look(heap, 0).roots.size() == 4
  expect shown(heap, 1) == "{1 << 40} r" and look(heap, 1).roots.size() == 0
}

test "each position has its own choice or none, as choices come and go" {
  var heap = TermHeap.new(), roots = List<Term>()
  expect shown(heap, 0) == "none"
  heap.push_choice(10, [Term.integer(1)])
  heap.push_choice(20, [2, 3].map(n => Term.integer(n)))
  heap.push_choice(30, [4, 5, 6].map(n => Term.integer(n)))
  expect shown(heap, 0) == "10 r(1)" and shown(heap, 1) == "20 r(2,3)"
  expect shown(heap, 2) == "30 r(4,5,6)"
  expect shown(heap, each(3, -1, Int.min_value(), Int.max_value())) == "none"

  heap.cut(2)
  expect shown(heap, 1) == "20 r(2,3)" and shown(heap, 2) == "none"
  expect heap.backtrack(edit roots) == 20
  heap.push_choice(40, [Term.integer(9)])
  expect shown(heap, 1) == "40 r(9)"
}

test "a choice looks the same after a collection has moved it" {
  var heap = TermHeap.new(), roots = List<Term>()
  for _ in 0..1000 { _ = heap.variable() }
  x = heap.variable()
  goal = heap.compound('p', [x, x])
  heap.push_choice(0, [goal])
  before = look(heap, 0).roots
  expect shown(heap, 0) == "0 r(p(_0,_0))" and before.size() == 6

  heap.collect(edit roots)
  after = look(heap, 0).roots
  expect heap.size() == 4 and shown(heap, 0) == "0 r(p(_0,_0))" and after.size() == 6
  expect before.is_alike(after) and before.hash() == after.hash()
}

test "cyclic and shared roots stay so, in a snapshot that outlasts its choice" {
  var heap = TermHeap.new(), roots = List<Term>()
  x = cycle_of(edit heap, [atom('a')])
  tower = doubled(edit heap, atom('a'), 100)
  heap.push_choice(0, [x, tower, tower])
  saved = look(heap, 0).roots
  heap.cut(0)
  heap.collect(edit roots)
  expect saved.size() == 307 and heap.size() == 0

  loaded = heap.load(saved)
  y = cycle_of(edit heap, [atom('a')])
  expect heap.unify(heap.argument(loaded, 0), y)
}

test "a choice shows no later binding, whether or not a collection has reset it" {
  var heap = TermHeap.new(), roots = List<Term>()
  older = heap.variable()
  x = heap.variable()
  goal = heap.fresh_compound('g', 1)
  heap.push_choice(1, [older, x, goal])
  newer = heap.fresh_compound('f', 2)
  value = each(older, newer, atom('a'), Term.integer(1 << 40))
  expect heap.unify(x, value) and heap.unify(heap.argument(goal, 0), value)
  expect shown(heap, 0) == "1 r(_0,_1,g(_2))"
  expect heap.view(x) == heap.view(value) and heap.trail_size() == 2

  expect heap.collect(edit roots).bindings_reset == 2
  expect shown(heap, 0) == "1 r(_0,_1,g(_2))"
}

test "each choice shows the bindings that came before it, even after a cut" {
  var heap = TermHeap.new()
  goal = heap.fresh_compound('g', 3)
  for index in 0..3 {
    heap.push_choice(index, [goal])
    expect heap.unify(heap.argument(goal, index), atom('a'))
  }

  expect shown(heap, 2) == "2 r(g(a,a,_0))"
  heap.cut(each(2, 3))
  expect shown(heap, 0) == "0 r(g(_0,_1,_2))" and shown(heap, 1) == "1 r(g(a,_0,_1))"
}

test "a listing shows a binding whose trail entry a cut left behind" {
  var heap = TermHeap.new(), roots = List<Term>()
  expect heap.look_at_choices('r').is_empty()
  (x, y) = (heap.variable(), heap.variable())
  heap.push_choice(1, [x])
  expect heap.unify(x, Term.integer(1))
  heap.cut(0)
  expect heap.look_at_choices('r').is_empty()

  heap.push_choice(2, [x, y])
  expect heap.unify(y, Term.integer(2)) and heap.trail_size() == 2
  if each(false, true) {
    heap.collect(edit roots)
    expect heap.trail_size() == 0
  }

  listed = heap.look_at_choices('r')
  expect listed.map(text_of) == ["2 r(1,_0)"] and listed[0].roots.size() == 4
}

test "a listing shows a cycle only in the choices that were saved after it" {
  var heap = TermHeap.new(), roots = List<Term>()
  x = heap.variable()
  heap.push_choice(0, [x])
  value = heap.compound('f', [x])
  expect heap.unify(x, value)
  heap.push_choice(1, [x])
  if each(false, true) { heap.collect(edit roots) }

  listed = heap.look_at_choices('r')
  expect listed.map(pending => pending.roots.size()) == [3, 4]
  expect listed.map(pending => pending.roots.is_cyclic()) == [false, true]
}

test "a look is like a save of the same compound, for any name and number of roots" {
  var heap = TermHeap.new()
  name: u32 = each(0, u32.max_value())
  roots = List.filled_by(each(0, 1, 6, 7, 8, 255, 256, 3000), _ => heap.fresh_compound('f', 1))
  heap.push_choice(0, roots)
  whole = heap.compound(name, roots)
  saved = heap.save(whole)
  seen = (try heap.look_at_choice(0, name)).roots
  expect seen.is_alike(saved) and seen.hash() == saved.hash() and seen.size() == saved.size()
}

// Learns what a choice holds the slow way, by backtracking to it in a copy of the heap.
fn expect_same_as_backtracking(heap: TermHeap, choice: Size, pending: PendingChoice) {
  var resumed = copy heap, roots = List<Term>()
  resumed.cut(choice + 1)
  expect resumed.backtrack(edit roots) == pending.alternative
  whole = resumed.compound('r', roots)
  saved = resumed.save(whole)
  expect pending.roots.is_alike(saved)
  expect pending.roots.size() == saved.size() and pending.roots.hash() == saved.hash()
}

// Checks each choice, both in a listing and by itself.
fn expect_right_looks(heap: TermHeap) {
  listed = heap.look_at_choices('r')
  expect listed.size == heap.choice_count()
  for choice, pending in listed {
    expect_same_as_backtracking(heap, choice, pending)
    expect_same_as_backtracking(heap, choice, look(heap, choice))
  }
}

test "a look gives what backtracking and saving would, throughout a search" (seed: Int) {
  var machine = Machine {}
  for at, step in random_steps(seed, 200) {
    _ = machine.run(step, at)
    expect_right_looks(machine.heap)
  }
}

test "a choice that holds many cells tells earlier bindings from later ones" (seed: Int) {
  var heap = TermHeap.new(), rng = random.new(seed)
  _ = heap.fresh_compound('z', 3950)  // This puts the goal across two pages of an AddressSet.
  goal = heap.fresh_compound('g', 300)
  for choice in 0..4 {
    heap.push_choice(choice, [goal])
    for _ in 0..60 {
      expect heap.unify(heap.argument(goal, rng.below(300)), atom('a'))
    }
  }

  expect_right_looks(heap)
}

test "a listing follows a chain of variables only as far as each choice saw it" (seed: Int) {
  var heap = TermHeap.new(), rng = random.new(seed)
  variables = List.filled_by(40, _ => heap.variable())
  for newer in reverse 1..40 {
    heap.push_choice(newer, List.filled_by(4, _ => variables[rng.below(40)]))
    older = variables[max(newer - 1 - rng.below(2), 0)]
    value = if rng.below(8) == 0 { heap.compound('f', [older]) } else { older }
    expect heap.unify(variables[newer], value)
  }

  expect_right_looks(heap)
}
