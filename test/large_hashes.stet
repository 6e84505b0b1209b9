// Hashes large cyclic terms. It checks each result, and prints how long it took.

import random
import termheap { Term, TermHeap }
import ./helpers { check, promptly }
import ./shapes { bare_cycle, endless_list_of, list_of }

fn lists_that_end_in_a_cycle() {
  var hashes = Set<u64>()
  for one in 0..2000 {
    var heap = TermHeap.new()
    (x, y) = (bare_cycle(edit heap, 1), bare_cycle(edit heap, 2))
    items = List.filled_by(2000, at => Term.integer(Int(at == one)))
    to_x = list_of(edit heap, items, x)
    to_y = list_of(edit heap, items, y)
    hash = heap.save(to_x).hash()
    check(hashes.add(hash), "a list's own hash")
    check(heap.save(to_y).hash() == hash, "the unrolled list's hash")
  }
}

// The hash of a list whose tail is itself.
fn ring_hash(size: Size, item: fn(Int) -> Int) -> u64 {
  var heap = TermHeap.new()
  ring = endless_list_of(edit heap, List.filled_by(size, at => Term.integer(item(at))))
  heap.save(ring).hash()
}

fn long_rings(item: fn(Int) -> Int) {
  hash = ring_hash(500_000, item)
  check(ring_hash(1_000_000, at => item(at % 500_000)) == hash, "the unrolled ring's hash")
  check(ring_hash(500_001, item) != hash, "the longer ring's hash")
}

// The hash of 300 compounds of 1,000 arguments, each of which leads to any of them. Only the first
// has another name. With more copies of them all, it's the same term.
fn tangle_hash(copies: Size) -> u64 {
  var heap = TermHeap.new(), unrolling = random.new(-1)
  variables = List.filled_by(300 * copies, _ => heap.variable())
  for at, variable in variables {
    var rng = random.new(at % 300)
    arguments = List.filled_by(1000, _ => variables[rng.below(300) + 300 * unrolling.below(copies)])
    term = heap.compound(if at % 300 == 0 { 'g' } else { 'f' }, arguments)
    check(heap.unify(variable, term), "a link")
  }

  heap.save(variables[0]).hash()
}

fn main() {
  promptly("hash 2K lists of 2K items that end in a cycle", lists_that_end_in_a_cycle)
  promptly(
    "hash rings of up to 1M items that are nearly all 0",
    () => long_rings(at => Int(at == 0)),
  )

  // The Thue-Morse sequence has few different pieces of each length, so classes split in halves.
  promptly("hash as many that repeat at every scale", () => long_rings(at => at.count_ones() % 2))
  promptly("hash wide tangles of up to 1.5M cells", () => {
    check(tangle_hash(1) == tangle_hash(5), "the unrolled tangle's hash")
  })
}
