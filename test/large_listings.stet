// Lists the choices of searches with many bindings. It checks each result, and prints how long it
// took. Time in proportion to the choices times the trail would be minutes.

import termheap { PendingChoice, Term, TermHeap }
import ./helpers { check, promptly }

const choice_count = 100_000

fn listing(heap: TermHeap, title: Str) -> List<PendingChoice> {
  var choices = List<PendingChoice>()
  promptly("list {title}", () => {
    choices = List.filled_by(heap.choice_count(), choice => {
      heap.look_at_choice(choice, 'r') else panic("it's below the count")
    })
  })

  check(choices.size == heap.choice_count(), "the number of choices")
  choices
}

fn bind(edit heap: TermHeap, variable: Term, value: Int) {
  check(heap.unify(variable, Term.integer(value)), "a binding")
}

// The roots should be r(g(numbers…)), with different variables for the rest of g's arguments.
fn check_choice(pending: PendingChoice, alternative: Int, numbers: [Int], arity: Size, size: Size) {
  var heap = TermHeap.new()
  goal = heap.fresh_compound('g', arity)
  for index, number in numbers { bind(edit heap, heap.argument(goal, index), number) }

  roots = heap.compound('r', [goal])
  check(pending.alternative == alternative, "the alternative")
  check(pending.roots.is_alike(heap.save(roots)) and pending.roots.size() == size, "the roots")
}

fn bindings_after_every_choice() {
  var heap = TermHeap.new(), roots = [Term.atom('n')]
  variables = List.filled_by(1_000_000, _ => heap.variable())
  for variable in reverse variables { roots[0] = heap.compound('l', [variable, roots[0]]) }
  for choice in 0..choice_count {
    variable = heap.variable()
    goal = heap.compound('g', [Term.integer(choice), variable])
    heap.push_choice(choice, [goal])
  }

  for variable in variables { bind(edit heap, variable, 1) }

  heap.collect(edit roots)
  for choice, pending in listing(heap, "100K choices under 1M bindings") {
    check_choice(pending, choice, [choice], arity: 2, size: 6)
  }
}

fn a_binding_after_each_choice() {
  var heap = TermHeap.new(), roots = List<Term>()
  variables = List.filled_by(choice_count + 50, _ => heap.variable())
  bind(edit heap, variables[0], 0)
  for choice in 0..choice_count {
    goal = heap.compound('g', variables[choice..choice + 50])
    heap.push_choice(choice, [goal])
    bind(edit heap, variables[choice + 1], choice + 1)
  }

  for choice, pending in listing(heap, "100K choices of 50 variables") {
    check_choice(pending, choice, [choice], arity: 50, size: 102)
  }

  heap.cut(50_000)
  check(heap.backtrack(edit roots) == 49_999, "the alternative")
  bind(edit heap, heap.argument(roots[0], 1), -1)
  heap.push_choice(7, roots)
  bind(edit heap, heap.argument(roots[0], 2), -2)
  heap.collect(edit roots)

  choices = listing(heap, "half of them, after the search went on")
  check(choices.size == 50_000, "the number of choices")
  check_choice(choices[49_999], 7, [49_999, -1], arity: 50, size: 101)
  for choice, pending in choices[..49_999] {
    check_choice(pending, choice, [choice], arity: 50, size: 102)
  }
}

fn main() {
  bindings_after_every_choice()
  a_binding_after_each_choice()
}
