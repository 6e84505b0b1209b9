// Looks at the choices of large searches. It checks each result, and prints how long it took.

import random
import termheap { Term, TermHeap }
import ./helpers { check, large_count, promptly, ring, spine, timed }

// Makes a single look at each choice, which should hold its own position and g(position, _).
fn look_at_each(heap: TermHeap, limit: Duration, title: Str) {
  var scratch = TermHeap.new()
  promptly(title, () => {
    for choice in 0..heap.choice_count() {
      pending = heap.look_at_choice(choice, 'r') else panic("the choice is missing")
      loaded = scratch.load(pending.roots)
      goal = scratch.argument(loaded, 0)
      check(pending.alternative == choice, "the alternative")
      check(scratch.view(loaded) == :compound('r', 1), "the roots")
      check(scratch.view(goal) == :compound('g', 2), "the goal")
      check(scratch.view(scratch.argument(goal, 0)) == :integer(choice), "the position")
      check(scratch.view(scratch.argument(goal, 1)) is :variable(_), "the variable")
    }
  }, limit)
}

fn choices_of_a_large_heap() {
  var heap = TermHeap.new(), list = Term.atom('n')
  for item in reverse 0..10_000_000 { list = heap.compound('l', [Term.integer(item), list]) }
  for choice in 0..100_000 {
    variable = heap.variable()
    goal = heap.compound('g', [Term.integer(choice), variable])
    heap.push_choice(choice, [goal])
  }

  look_at_each(heap, 10s, "look at 100K choices of a heap of 30M cells")
}

// The variables are all made first, so every later binding is of a cell that the choice could hold.
// Making a set of those for each look would take over a minute.
fn choices_under_a_long_trail() {
  var heap = TermHeap.new()
  variables = List.filled_by(100_000, _ => heap.variable())
  for choice, variable in variables {
    goal = heap.compound('g', [Term.integer(choice), variable])
    heap.push_choice(choice, [goal])
    check(heap.unify(variable, Term.atom('a')), "a binding")
  }

  look_at_each(heap, 30s, "look at 100K choices, with a binding after each")
}

fn look_at_one(heap: TermHeap, size: Size, title: Str) {
  timed("look at {title}", () => {
    check(heap.look_at_choice(0, 'r')?.roots.size() == size, "saved cells")
  })
}

fn deep_choice() {
  var heap = TermHeap.new()
  roots = [spine(edit heap, 0), ring(edit heap, large_count)]
  heap.push_choice(0, roots)
  look_at_one(heap, 8 * large_count + 3, "a tree and a ring of 32M cells")
}

fn wide_choice() {
  var heap = TermHeap.new(), rng = random.new(1)
  var variables = List.filled_by(large_count, _ => heap.variable())
  heap.push_choice(0, variables)
  rng.shuffle(edit variables)
  for variable in variables { check(heap.unify(variable, Term.atom('a')), "a binding") }
  look_at_one(heap, 2 * large_count + 1, "4M roots that were all bound later")
}

fn main() {
  choices_of_a_large_heap()
  choices_under_a_long_trail()
  deep_choice()
  wide_choice()
}
