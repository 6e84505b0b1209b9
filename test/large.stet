// Runs heaps of millions of cells, in the shapes that are hardest on a collector or a snapshot. It
// checks each result, and prints how long the part that matters took.

import random
import termheap { Snapshot, Term, TermHeap }
import ./helpers { check, large_count, promptly, ring, spine, timed }

fn deep_terms(side: Int, title: Str) {
  var heap = TermHeap.new()
  var roots = [spine(edit heap, side)]
  timed("collect a {title}, 20M of 40M cells live", () => { heap.collect(edit roots) })
  check(heap.size() == 5 * large_count, "live cells")
  twin = spine(edit heap, side)
  timed("unify it with a copy", () => check(heap.unify(roots[0], twin), "the copy"))
}

// A ring whose links also point at random places, so that marking and forwarding miss the cache.
fn tangle() {
  var heap = TermHeap.new(), rng = random.new(1)
  nodes = List.filled_by(large_count, _ => {
    _ = heap.variable()
    heap.fresh_compound('f', 2)
  })

  for at, node in nodes {
    check(heap.unify(heap.argument(node, 0), nodes[rng.below(large_count)]), "a random link")
    check(heap.unify(heap.argument(node, 1), nodes[(at + 1) % large_count]), "the next link")
  }

  var roots = [nodes[0]]
  timed("collect a random graph, 12M of 16M cells live", () => { heap.collect(edit roots) })
  check(heap.size() == 3 * large_count, "live cells")
}

// A list that's linked after its cells are made: from the oldest to the newest, as one that grows
// at its open end is, or in a random order, so that a block of cells is never reached all at once.
fn linked_later(is_shuffled: Bool, title: Str) {
  var heap = TermHeap.new(), rng = random.new(1)
  _ = heap.variable()
  var links = List.filled_by(large_count, _ => heap.fresh_compound('l', 2))
  if is_shuffled { rng.shuffle(edit links) }
  for at, link in links {
    check(heap.unify(heap.argument(link, 0), Term.integer(at)), "an item")
    check(heap.unify(heap.argument(link, 1), links.get(at + 1) else Term.atom('n')), "a link")
  }

  var roots = [links[0]]
  timed("collect a {title} list of 12M cells", () => { heap.collect(edit roots) })
  check(heap.size() == 3 * large_count, "live cells")
  for at in 0..large_count {
    check(heap.view(heap.argument(roots[0], 0)) == :integer(at), "the order")
    roots[0] = heap.argument(roots[0], 1)
  }
}

// Each variable is bound to the one before it, which would make one chain of them all.
fn joined_variables() {
  var heap = TermHeap.new()
  variables = List.filled_by(large_count, _ => heap.variable())
  later = heap.compound('f', variables[1..])
  earlier = heap.compound('f', variables[..large_count - 1])
  timed("join 4M variables in one call", () => check(heap.unify(later, earlier), "the join"))
  timed("read them all", () => {
    check(variables.all(variable => heap.view(variable) == :variable(0)), "the oldest variable")
  })
}

// Each choice holds a variable that's bound after it. The next choice holds every second one too.
fn many_choices() {
  var heap = TermHeap.new(), roots = List<Term>(), seen = Term.atom('n')
  for level in 0..large_count {
    x = heap.variable()
    heap.push_choice(level, [x, seen])
    value = heap.compound('g', [Term.integer(level)])
    check(heap.unify(x, value), "a binding")
    seen = if level % 2 == 0 { x } else { Term.atom('n') }
  }

  timed("collect under 4M choices, with 2M early resets", () => {
    check(heap.collect(edit roots).bindings_reset == large_count / 2, "early resets")
  })

  timed("backtrack through them all", () => {
    for level in reverse 0..large_count {
      check(heap.backtrack(edit roots) == level, "the alternative")
      check(heap.size() == level + 1 + 2 * ((level + 1) / 2), "the boundary")
      check(heap.view(roots[0]) is :variable(_), "the binding is undone")
      if level % 2 == 1 {
        check(heap.view(heap.argument(roots[1], 0)) == :integer(level - 1), "the kept binding")
      }
    }
  })
}

fn wide_compound() {
  var heap = TermHeap.new(), roots = List<Term>()
  heap.push_choice(0, [])
  _ = heap.variable()
  roots.push(heap.fresh_compound('f', 5 * large_count))
  timed("collect one compound of 20M variables", () => { heap.collect(edit roots) })
  check(
    heap.view(heap.argument(roots[0], 5 * large_count - 1)) == :variable(5 * large_count),
    "the last variable",
  )
  timed("backtrack over it", () => check(heap.backtrack(edit roots) == 0, "the alternative"))
  check(heap.size() == 0, "the boundary")
}

// Cells of 4 bytes have 2^27 addresses, and this list goes past the last of them.
fn outgrow_narrow_cells() {
  var heap = TermHeap.new(), list = Term.atom('n')
  length = (1 << 27) / 6 + 1000
  _ = heap.variable()
  timed("build a list of 134M cells, which widens them", () => {
    for item in 0..length {
      number = Term.integer(item)
      list = heap.compound('l', [list, number, number, number, number])
    }
  })

  var roots = [list]
  timed("collect it", () => check(heap.collect(edit roots).cells_freed == 1, "freed cells"))
  for item in reverse 0..length {
    check(heap.view(heap.argument(roots[0], 4)) == :integer(item), "an item")
    roots[0] = heap.argument(roots[0], 0)
  }

  check(heap.view(roots[0]) == :atom('n'), "the list's end")
}

fn stream() {
  var heap = TermHeap.new(), peak = 0
  var roots = [heap.variable()]
  heap.push_choice(0, roots)
  timed("stream 160M cells past an old choice", () => {
    for item in 0..10 * large_count {
      rest = heap.variable()
      link = heap.compound('l', [Term.integer(item), rest])
      check(heap.unify(roots[0], link), "a link")
      roots[0] = rest
      if heap.is_collection_due() {
        peak = max(peak, heap.size())
        heap.collect(edit roots)
      }
    }
  })

  check(0 < peak < 66_000 and heap.size() < 66_000, "the peak")
}

fn shallow_search() {
  var heap = TermHeap.new()
  var roots: List<Term> = [heap.fresh_compound('f', 2)]
  timed("save, build, unify and backtrack 20M times", () => {
    for attempt in 0..5 * large_count {
      heap.push_choice(attempt, roots)
      guess = heap.compound('f', [Term.integer(attempt), Term.atom('a')])
      check(heap.unify(roots[0], guess), "a guess")
      check(heap.backtrack(edit roots) == attempt, "the alternative")
    }
  })
}

fn list_past_a_reset() {
  var heap = TermHeap.new(), other = TermHeap.new(), roots = List<Term>(), list = Term.atom('n')
  x = heap.variable()
  heap.push_choice(0, [x])
  for item in reverse 0..1_000_000 { list = heap.compound('l', [Term.integer(item), list]) }
  check(heap.unify(x, list), "the binding")
  saved = heap.save(x)
  check(heap.collect(edit roots).bindings_reset == 1 and heap.size() == 1, "the early reset")

  list = other.load(saved)
  check(other.size() == 3_000_000, "loaded cells")
  for item in 0..1_000_000 {
    check(other.view(other.argument(list, 0)) == :integer(item), "the order")
    list = other.argument(list, 1)
  }

  check(other.view(list) == :atom('n'), "the list's end")
}

fn small_terms_of_a_large_heap() {
  var heap = TermHeap.new(), other = TermHeap.new()
  x = heap.variable()
  large = heap.compound('g', [Term.integer((1 << 61) - 1)])
  var list = large
  for item in 0..10_000_000 { list = heap.compound('l', [Term.integer(item), list]) }
  y = heap.variable()
  promptly("save and load 1M small terms of a heap of 30M cells", () => {
    for item in 0..1_000_000 {
      term = heap.compound('f', [x, y, Term.integer(item)])
      loaded = other.load(heap.save(term))
      check(other.view(other.argument(loaded, 1)) == :variable(6 * item + 1), "the newer variable")
      check(other.view(other.argument(loaded, 2)) == :integer(item), "the item")
    }
  })

  timed("copy as many within it", () => {
    for item in 0..1_000_000 {
      term = heap.compound('f', [x, y, Term.integer(item)])
      copied = heap.copy_term(term)
      check(heap.view(heap.argument(copied, 1)) == :variable(heap.size() - 5), "the newer variable")
    }
  })

  loaded = other.load(heap.save(large))
  check(other.view(other.argument(loaded, 0)) == :integer((1 << 61) - 1), "the large integer")
}

// Takes a term through every call on snapshots, and returns its snapshot. A call that wasn't about
// linear would take hours.
fn round_trip(heap: TermHeap, term: Term, title: Str) -> Snapshot {
  var other = TermHeap.new(), saved = heap.save(Term.atom('n')), loaded = Term.atom('n')
  timed("save {title}", () => { saved = heap.save(term) })
  timed("  load it", () => { loaded = other.load(saved) })
  check(other.size() == saved.size(), "loaded cells")
  again = other.save(loaded)
  hash = again.hash()
  timed("  compare it", () => check(saved.is_alike(again), "the likeness"))
  timed("  hash it", () => check(saved.hash() == hash, "the hash"))
  saved
}

fn deep_snapshot(side: Int, title: Str) {
  var heap = TermHeap.new()
  term = spine(edit heap, side)
  check(round_trip(heap, term, "a {title} of 20M cells").size() == 5 * large_count, "saved cells")
}

fn many_variables() {
  var heap = TermHeap.new(), rng = random.new(1)
  var variables = List.filled_by(large_count, _ => heap.variable())
  rng.shuffle(edit variables)
  term = heap.compound('f', variables)
  check(
    round_trip(heap, term, "4M shuffled variables").size() == 2 * large_count + 1,
    "saved cells",
  )
}

// Each argument starts at another link of one chain, which separate calls have made.
fn long_chain() {
  var heap = TermHeap.new(), variables = List.filled_by(large_count, _ => heap.variable())
  variables.reverse()
  term = heap.compound('f', variables)
  for at in 1..large_count {
    check(heap.unify(variables[at - 1], variables[at]), "a link")
  }

  check(round_trip(heap, term, "4M links of one chain").size() == large_count + 2, "saved cells")
}

// Walking these in step meets every pair of their compounds before it repeats one.
fn coprime_rings() {
  var heap = TermHeap.new()
  (longer, shorter) = (ring(edit heap, large_count), ring(edit heap, large_count - 1))
  saved = round_trip(heap, longer, "a ring of 12M cells")
  for other in [heap.save(shorter), heap.save(ring(edit heap, 1))] {
    timed("  compare it both ways with one of {other.size()}", () => {
      check(saved.is_alike(other) and other.is_alike(saved), "the likeness")
    })

    check(saved.hash() == other.hash(), "the hash")
  }
}

fn main() {
  deep_terms(1, "list")
  deep_terms(0, "left-deep tree")
  tangle()
  linked_later(false, "forward")
  linked_later(true, "shuffled")
  joined_variables()
  many_choices()
  wide_compound()
  outgrow_narrow_cells()
  stream()
  shallow_search()
  list_past_a_reset()
  small_terms_of_a_large_heap()
  deep_snapshot(1, "list")
  deep_snapshot(0, "left-deep tree")
  many_variables()
  long_chain()
  coprime_rings()
}
