// Runs searches of millions of cells, in the shapes that are hardest on a collector. It checks each
// result, and prints how long the part that matters took.

import random
import termheap { Term, TermHeap }
import ./helpers { check, large_count, spine, timed }

fn deep_terms(side: Int, title: Str) {
  var heap = TermHeap.new()
  var roots = [spine(edit heap, side)]
  timed("collect a {title}, 20M of 40M cells live", () => { heap.collect(edit roots) })
  check(heap.size() == 5 * large_count, "live cells")
  twin = spine(edit heap, side)
  timed("unify it with a copy", () => check(heap.unify(roots[0], twin), "the copy"))
}

// A ring whose links also point at random places, so that marking and forwarding miss the cache.
fn tangle() {
  var heap = TermHeap.new(), rng = random.new(1)
  nodes = List.filled_by(large_count, _ => {
    _ = heap.variable()
    heap.fresh_compound('f', 2)
  })

  for at, node in nodes {
    check(heap.unify(heap.argument(node, 0), nodes[rng.below(large_count)]), "a random link")
    check(heap.unify(heap.argument(node, 1), nodes[(at + 1) % large_count]), "the next link")
  }

  var roots = [nodes[0]]
  timed("collect a random graph, 12M of 16M cells live", () => { heap.collect(edit roots) })
  check(heap.size() == 3 * large_count, "live cells")
}

// A list that's linked after its cells are made: from the oldest to the newest, as one that grows
// at its open end is, or in a random order, so that a block of cells is never reached all at once.
fn linked_later(is_shuffled: Bool, title: Str) {
  var heap = TermHeap.new(), rng = random.new(1)
  _ = heap.variable()
  var links = List.filled_by(large_count, _ => heap.fresh_compound('l', 2))
  if is_shuffled { rng.shuffle(edit links) }
  for at, link in links {
    check(heap.unify(heap.argument(link, 0), Term.integer(at)), "an item")
    check(heap.unify(heap.argument(link, 1), links.get(at + 1) else Term.atom('n')), "a link")
  }

  var roots = [links[0]]
  timed("collect a {title} list of 12M cells", () => { heap.collect(edit roots) })
  check(heap.size() == 3 * large_count, "live cells")
  for at in 0..large_count {
    check(heap.view(heap.argument(roots[0], 0)) == :integer(at), "the order")
    roots[0] = heap.argument(roots[0], 1)
  }
}

// Each variable is bound to the one before it, which would make one chain of them all.
fn joined_variables() {
  var heap = TermHeap.new()
  variables = List.filled_by(large_count, _ => heap.variable())
  later = heap.compound('f', variables[1..])
  earlier = heap.compound('f', variables[..large_count - 1])
  timed("join 4M variables in one call", () => check(heap.unify(later, earlier), "the join"))
  timed("read them all", () => {
    check(variables.all(variable => heap.view(variable) == :variable(0)), "the oldest variable")
  })
}

// Each choice holds a variable that's bound after it. The next choice holds every second one too.
fn many_choices() {
  var heap = TermHeap.new(), roots = List<Term>(), seen = Term.atom('n')
  for level in 0..large_count {
    x = heap.variable()
    heap.push_choice(level, [x, seen])
    value = heap.compound('g', [Term.integer(level)])
    check(heap.unify(x, value), "a binding")
    seen = if level % 2 == 0 { x } else { Term.atom('n') }
  }

  timed("collect under 4M choices, with 2M early resets", () => {
    check(heap.collect(edit roots).bindings_reset == large_count / 2, "early resets")
  })

  timed("backtrack through them all", () => {
    for level in reverse 0..large_count {
      check(heap.backtrack(edit roots) == level, "the alternative")
      check(heap.size() == level + 1 + 2 * ((level + 1) / 2), "the boundary")
      check(heap.view(roots[0]) is :variable(_), "the binding is undone")
      if level % 2 == 1 {
        check(heap.view(heap.argument(roots[1], 0)) == :integer(level - 1), "the kept binding")
      }
    }
  })
}

fn wide_compound() {
  var heap = TermHeap.new(), roots = List<Term>()
  heap.push_choice(0, [])
  _ = heap.variable()
  roots.push(heap.fresh_compound('f', 5 * large_count))
  timed("collect one compound of 20M variables", () => { heap.collect(edit roots) })
  check(
    heap.view(heap.argument(roots[0], 5 * large_count - 1)) == :variable(5 * large_count),
    "the last variable",
  )
  timed("backtrack over it", () => check(heap.backtrack(edit roots) == 0, "the alternative"))
  check(heap.size() == 0, "the boundary")
}

// Cells of 4 bytes have 2^27 addresses, and this list goes past the last of them.
fn outgrow_narrow_cells() {
  var heap = TermHeap.new(), list = Term.atom('n')
  length = (1 << 27) / 6 + 1000
  _ = heap.variable()
  timed("build a list of 134M cells, which widens them", () => {
    for item in 0..length {
      number = Term.integer(item)
      list = heap.compound('l', [list, number, number, number, number])
    }
  })

  var roots = [list]
  timed("collect it", () => check(heap.collect(edit roots).cells_freed == 1, "freed cells"))
  for item in reverse 0..length {
    check(heap.view(heap.argument(roots[0], 4)) == :integer(item), "an item")
    roots[0] = heap.argument(roots[0], 0)
  }

  check(heap.view(roots[0]) == :atom('n'), "the list's end")
}

fn stream() {
  var heap = TermHeap.new(), peak = 0
  var roots = [heap.variable()]
  heap.push_choice(0, roots)
  timed("stream 160M cells past an old choice", () => {
    for item in 0..10 * large_count {
      rest = heap.variable()
      link = heap.compound('l', [Term.integer(item), rest])
      check(heap.unify(roots[0], link), "a link")
      roots[0] = rest
      if heap.is_collection_due() {
        peak = max(peak, heap.size())
        heap.collect(edit roots)
      }
    }
  })

  check(0 < peak < 66_000 and heap.size() < 66_000, "the peak")
}

fn shallow_search() {
  var heap = TermHeap.new()
  var roots: List<Term> = [heap.fresh_compound('f', 2)]
  timed("save, build, unify and backtrack 20M times", () => {
    for attempt in 0..5 * large_count {
      heap.push_choice(attempt, roots)
      guess = heap.compound('f', [Term.integer(attempt), Term.atom('a')])
      check(heap.unify(roots[0], guess), "a guess")
      check(heap.backtrack(edit roots) == attempt, "the alternative")
    }
  })
}

fn main() {
  deep_terms(1, "list")
  deep_terms(0, "left-deep tree")
  tangle()
  linked_later(false, "forward")
  linked_later(true, "shuffled")
  joined_variables()
  many_choices()
  wide_compound()
  outgrow_narrow_cells()
  stream()
  shallow_search()
}
