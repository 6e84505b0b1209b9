// Lists the choices of searches with many bindings. It checks each result, and prints how long it
// took. Time in proportion to the choices times the trail would be minutes.

import random
import termheap { PendingChoice, Term, TermHeap }
import ./helpers { check, promptly }

const choice_count = 100_000

fn listing(heap: TermHeap, title: Str) -> List<PendingChoice> {
  var choices = List<PendingChoice>()
  promptly("list {title}", () => { choices = heap.look_at_choices('r') })

  check(choices.size == heap.choice_count(), "the number of choices")
  choices
}

fn bind(edit heap: TermHeap, variable: Term, value: Int) {
  check(heap.unify(variable, Term.integer(value)), "a binding")
}

// The roots should be r(g(numbers…)), with different variables for the rest of g's arguments.
fn check_choice(pending: PendingChoice, alternative: Int, numbers: [Int], arity: Size, size: Size) {
  var heap = TermHeap.new()
  goal = heap.fresh_compound('g', arity)
  for index, number in numbers { bind(edit heap, heap.argument(goal, index), number) }

  roots = heap.compound('r', [goal])
  check(pending.alternative == alternative, "the alternative")
  check(pending.roots.is_alike(heap.save(roots)) and pending.roots.size() == size, "the roots")
}

fn bindings_after_every_choice() {
  var heap = TermHeap.new(), roots = [Term.atom('n')]
  variables = List.filled_by(1_000_000, _ => heap.variable())
  for variable in reverse variables { roots[0] = heap.compound('l', [variable, roots[0]]) }
  for choice in 0..choice_count {
    variable = heap.variable()
    goal = heap.compound('g', [Term.integer(choice), variable])
    heap.push_choice(choice, [goal])
  }

  for variable in variables { bind(edit heap, variable, 1) }

  heap.collect(edit roots)
  for choice, pending in listing(heap, "100K choices under 1M bindings") {
    check_choice(pending, choice, [choice], arity: 2, size: 6)
  }
}

fn a_binding_after_each_choice() {
  var heap = TermHeap.new(), roots = List<Term>()
  variables = List.filled_by(choice_count + 50, _ => heap.variable())
  bind(edit heap, variables[0], 0)
  for choice in 0..choice_count {
    goal = heap.compound('g', variables[choice..choice + 50])
    heap.push_choice(choice, [goal])
    bind(edit heap, variables[choice + 1], choice + 1)
  }

  for choice, pending in listing(heap, "100K choices of 50 variables") {
    check_choice(pending, choice, [choice], arity: 50, size: 102)
  }

  heap.cut(50_000)
  check(heap.backtrack(edit roots) == 49_999, "the alternative")
  bind(edit heap, heap.argument(roots[0], 1), -1)
  heap.push_choice(7, roots)
  bind(edit heap, heap.argument(roots[0], 2), -2)
  heap.collect(edit roots)

  choices = listing(heap, "half of them, after the search went on")
  check(choices.size == 50_000, "the number of choices")
  check_choice(choices[49_999], 7, [49_999, -1], arity: 50, size: 101)
  for choice, pending in choices[..49_999] {
    check_choice(pending, choice, [choice], arity: 50, size: 102)
  }
}

// When a search binds its variables, as measured by its choices.
type Timing = before_all | after_the_first | throughout | after_all

// The number of bindings that come before a choice, or before the end.
fn Timing.bound_before(self, choice: Size, total: Size) -> Size {
  match self {
    :before_all => total
    :after_the_first => if choice > 0 { total } else { 0 }
    :throughout => total * choice / choice_count
    :after_all => if choice == choice_count { total } else { 0 }
  }
}

// Binds 500,000 variables, newest first, either to integers or each to the next. Every choice holds
// the newest, and a few that are drawn at random.
fn drawn_search(timing: Timing, is_chained: Bool) -> TermHeap {
  var heap = TermHeap.new(), rng = random.new(1), bound = 0
  variables = List.filled_by(500_001, _ => heap.variable()).reversed()
  for choice in 0..=choice_count {
    while bound < timing.bound_before(choice, variables.size - 1) {
      value = if is_chained { variables[bound + 1] } else { Term.integer(bound) }
      check(heap.unify(variables[bound], value), "a binding")
      bound += 1
    }

    drawn = List.filled_by(rng.below(6), _ => variables[rng.below(variables.size)])
    if choice < choice_count { heap.push_choice(choice, drawn + [variables[0]]) }
  }

  heap
}

// Compares some of the listed choices with what backtracking to them gives.
fn check_by_backtracking(take heap: TermHeap, title: Str) {
  choices = listing(heap, title)
  var roots = List<Term>()
  while heap.backtrack(edit roots) is some(choice) {
    whole = heap.compound('r', roots)
    check(choices[choice].alternative == choice, "the alternative")
    check(choices[choice].roots.is_alike(heap.save(whole)), "the roots")
    heap.cut(choice / 4)
  }
}

fn main() {
  bindings_after_every_choice()
  a_binding_after_each_choice()
  for timing in Timing.all {
    check_by_backtracking(
      drawn_search(timing, is_chained: false),
      "100K choices, with bindings {timing}",
    )
    check_by_backtracking(
      drawn_search(timing, is_chained: true),
      "100K choices, with a chain {timing}",
    )
  }
}
