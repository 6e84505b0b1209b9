// Saves, loads, compares and hashes terms of millions of cells, in the shapes that are hardest on a
// snapshot. It checks each result, and prints how long the part that matters took.

import random
import termheap { Snapshot, Term, TermHeap }
import ./helpers { check, large_count, promptly, ring, spine, timed }

fn list_past_a_reset() {
  var heap = TermHeap.new(), other = TermHeap.new(), roots = List<Term>(), list = Term.atom('n')
  x = heap.variable()
  heap.push_choice(0, [x])
  for item in reverse 0..1_000_000 { list = heap.compound('l', [Term.integer(item), list]) }
  check(heap.unify(x, list), "the binding")
  saved = heap.save(x)
  check(heap.collect(edit roots).bindings_reset == 1 and heap.size() == 1, "the early reset")

  list = other.load(saved)
  check(other.size() == 3_000_000, "loaded cells")
  for item in 0..1_000_000 {
    check(other.view(other.argument(list, 0)) == :integer(item), "the order")
    list = other.argument(list, 1)
  }

  check(other.view(list) == :atom('n'), "the list's end")
}

fn small_terms_of_a_large_heap() {
  var heap = TermHeap.new(), other = TermHeap.new()
  x = heap.variable()
  large = heap.compound('g', [Term.integer((1 << 61) - 1)])
  var list = large
  for item in 0..10_000_000 { list = heap.compound('l', [Term.integer(item), list]) }
  y = heap.variable()
  promptly("save and load 1M small terms of a heap of 30M cells", () => {
    for item in 0..1_000_000 {
      term = heap.compound('f', [x, y, Term.integer(item)])
      loaded = other.load(heap.save(term))
      check(other.view(other.argument(loaded, 1)) == :variable(6 * item + 1), "the newer variable")
      check(other.view(other.argument(loaded, 2)) == :integer(item), "the item")
    }
  })

  timed("copy as many within it", () => {
    for item in 0..1_000_000 {
      term = heap.compound('f', [x, y, Term.integer(item)])
      copied = heap.copy_term(term)
      check(heap.view(heap.argument(copied, 1)) == :variable(heap.size() - 5), "the newer variable")
    }
  })

  loaded = other.load(heap.save(large))
  check(other.view(other.argument(loaded, 0)) == :integer((1 << 61) - 1), "the large integer")
}

// Takes a term through every call on snapshots, and returns its snapshot. A call that wasn't about
// linear would take hours.
fn round_trip(heap: TermHeap, term: Term, title: Str) -> Snapshot {
  var other = TermHeap.new(), saved = heap.save(Term.atom('n')), loaded = Term.atom('n')
  timed("save {title}", () => { saved = heap.save(term) })
  timed("  load it", () => { loaded = other.load(saved) })
  check(other.size() == saved.size(), "loaded cells")
  again = other.save(loaded)
  hash = again.hash()
  timed("  compare it", () => check(saved.is_alike(again), "the likeness"))
  timed("  hash it", () => check(saved.hash() == hash, "the hash"))
  saved
}

fn deep_snapshot(side: Int, title: Str) {
  var heap = TermHeap.new()
  term = spine(edit heap, side)
  check(round_trip(heap, term, "a {title} of 20M cells").size() == 5 * large_count, "saved cells")
}

fn many_variables() {
  var heap = TermHeap.new(), rng = random.new(1)
  var variables = List.filled_by(large_count, _ => heap.variable())
  rng.shuffle(edit variables)
  term = heap.compound('f', variables)
  check(
    round_trip(heap, term, "4M shuffled variables").size() == 2 * large_count + 1,
    "saved cells",
  )
}

// Each argument starts at another link of one chain, which separate calls have made.
fn long_chain() {
  var heap = TermHeap.new(), variables = List.filled_by(large_count, _ => heap.variable())
  variables.reverse()
  term = heap.compound('f', variables)
  for at in 1..large_count {
    check(heap.unify(variables[at - 1], variables[at]), "a link")
  }

  check(round_trip(heap, term, "4M links of one chain").size() == large_count + 2, "saved cells")
}

// Walking these in step meets every pair of their compounds before it repeats one.
fn coprime_rings() {
  var heap = TermHeap.new()
  (longer, shorter) = (ring(edit heap, large_count), ring(edit heap, large_count - 1))
  saved = round_trip(heap, longer, "a ring of 12M cells")
  for other in [heap.save(shorter), heap.save(ring(edit heap, 1))] {
    timed("  compare it both ways with one of {other.size()}", () => {
      check(saved.is_alike(other) and other.is_alike(saved), "the likeness")
    })

    check(saved.hash() == other.hash(), "the hash")
  }
}

fn main() {
  list_past_a_reset()
  small_terms_of_a_large_heap()
  deep_snapshot(1, "list")
  deep_snapshot(0, "left-deep tree")
  many_variables()
  long_chain()
  coprime_rings()
}
