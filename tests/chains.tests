// A variable that's bound to another is a link in a chain, which each use of it has to walk. These
// tests join many variables in one unification, in the ways that could make long chains.

import random
import termheap { Term, TermHeap }
import ../test/shapes { list_of }
import ./helpers { atom }

// The order of the variables' ages. A zigzag takes the oldest and the newest by turns.
pub type Order = oldest_first | newest_first | zigzag | shuffled

// What each variable is matched with. Each way makes them all the same variable.
pub type Partner = first | previous | any_earlier

pub type Holder = arguments | list

pub data Joining { order: Order, partner: Partner, holder: Holder, seed: Int = 0 }

// Returns two terms that join all the variables if they're unified.
pub fn Joining.terms(self, edit heap: TermHeap, variables: [Term]) -> (Term, Term) {
  var rng = random.new(@seed), ordered = copy variables
  match @order {
    :oldest_first => {}
    :newest_first => ordered.reverse()
    :zigzag => {
      ordered = List.filled_by(variables.size, at => {
        variables[if at % 2 == 0 { at / 2 } else { variables.size - 1 - at / 2 }]
      })
    }
    :shuffled => rng.shuffle(edit ordered)
  }

  partners = List.filled_by(variables.size - 1, at => match @partner {
    :first => ordered[0]
    :previous => ordered[at]
    :any_earlier => ordered[rng.below(at + 1)]
  })

  (@hold(edit heap, ordered[1..]), @hold(edit heap, partners))
}

fn Joining.hold(self, edit heap: TermHeap, items: [Term]) -> Term {
  // A compound's arguments are matched from the last, and a list's items from the first.
  match @holder {
    :arguments => heap.compound('f', items.reversed())
    :list => list_of(edit heap, items, atom('n'))
  }
}

// Without a time limit of its own, a test has one on its steps, which quadratic time would pass.
test "many variables are joined, and then read, in about linear time" {
  joining = Joining { order: each(Order.all), partner: each(Partner.all), holder: each(Holder.all) }
  var heap = TermHeap.new()
  variables = List.filled_by(200_000, _ => heap.variable())
  (left, right) = joining.terms(edit heap, variables)
  expect heap.unify(left, right)
  expect variables.all(variable => heap.view(variable) == :variable(0))
}

test "a failure or a backtrack parts them again, and leaves older bindings" (joining: Joining) {
  var heap = TermHeap.new()
  if each(false, true) { _ = heap.compound('w', [Term.integer(1 << 40)]) }
  var roots = List.filled_by(150, _ => heap.variable())
  for at in reverse 50..90 { expect heap.unify(roots[at], roots[at - 1]) }
  before = roots.map(root => heap.view(root))
  heap.push_choice(0, roots)
  variables = roots + List.filled_by(150, _ => heap.variable())
  apart = variables.map(variable => heap.view(variable))
  (left, right) = joining.terms(edit heap, variables)

  // All the variables are joined before one of them is found to be both a and b.
  a = heap.compound('g', [atom('a'), atom('b')])
  b = heap.compound('g', [roots[0], variables[299]])
  (first, second) = (heap.compound('h', [left, a]), heap.compound('h', [right, b]))
  expect not heap.unify(first, second)
  expect variables.map(variable => heap.view(variable)) == apart and heap.trail_size() == 0

  expect heap.unify(left, right)
  expect variables.all(variable => heap.view(variable) == before[0])
  expect heap.backtrack(edit roots) == 0 and roots.map(root => heap.view(root)) == before
}
