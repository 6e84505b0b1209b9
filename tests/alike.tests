import random
import termheap { Snapshot, Term, TermHeap }
import ../test/shapes { bare_cycle, cycle_of, endless_list_of, list_of }
import ./graphs {
  are_plainly_alike, random_graph, random_node, repetitive_graph, saved, tangled_graph, unrolled,
}
import ./helpers { atom, doubled }

fn expect_alike(a: Snapshot, b: Snapshot) {
  expect a.is_alike(b) and b.is_alike(a) and a.hash() == b.hash()
}

fn expect_unlike(a: Snapshot, b: Snapshot) {
  expect not a.is_alike(b) and not b.is_alike(a) and a.hash() != b.hash()
}

fn saved_compound(edit heap: TermHeap, arguments: [Term]) -> Snapshot {
  term = heap.compound('p', arguments)
  heap.save(term)
}

test "a shared term is alike its load" {
  var heap = TermHeap.new()
  term = doubled(edit heap, atom('a'), 100)
  first = heap.save(term)
  loaded = heap.load(first)
  expect_alike(first, heap.save(loaded))

  other = doubled(edit heap, atom('b'), 100)
  expect_unlike(first, heap.save(other))
}

test "it doesn't matter how far a cycle is unrolled" {
  var heap = TermHeap.new()
  x = cycle_of(edit heap, [atom('a')])
  y = cycle_of(edit heap, [atom('a'), atom('a')])
  z = cycle_of(edit heap, [atom('b'), atom('a')])
  expect_alike(heap.save(x), heap.save(y))
  expect_unlike(heap.save(z), heap.save(each(x, y)))
}

test "a cycle's variables count as they were when it was saved" {
  var heap = TermHeap.new()
  (a, b) = (heap.variable(), heap.variable())
  x = cycle_of(edit heap, [a])
  y = cycle_of(edit heap, [b, b])
  z = cycle_of(edit heap, [a, b])
  (saved_x, saved_y, saved_z) = (heap.save(x), heap.save(y), heap.save(z))
  expect saved_x.size() == 4 and saved_y.size() == 7 and saved_z.size() == 8
  expect_alike(saved_x, saved_y)
  expect_unlike(saved_x, saved_z)

  expect heap.unify(a, b)
  expect_alike(saved_x, heap.save(z))
  expect_unlike(saved_x, saved_z)
}

test "variables are renamed one to one" {
  var heap = TermHeap.new()
  a = heap.variable()
  b = heap.variable()
  different = saved_compound(edit heap, [a, b])
  expect_alike(different, saved_compound(edit heap, [b, a]))
  expect_unlike(different, saved_compound(edit heap, [a, a]))
  expect_unlike(saved_compound(edit heap, [a, b, a]), saved_compound(edit heap, [a, b, b]))
  expect_alike(heap.save(a), heap.save(b))
}

test "a compound that's shared on one side has the same variables on the other" {
  var heap = TermHeap.new()
  one = heap.fresh_compound('g', 1)
  other = heap.fresh_compound('g', 1)
  twin = heap.compound('g', [heap.argument(one, 0)])
  sharing = saved_compound(edit heap, [one, one])
  expect_alike(sharing, saved_compound(edit heap, [one, twin]))
  expect_unlike(sharing, saved_compound(edit heap, [one, other]))
}

test "terms of different kinds or arities aren't alike" {
  var heap = TermHeap.new()
  terms = [Term.atom(3), Term.integer(3), Term.integer(0), heap.variable()]
    + [1, 7, 8].map(arity => heap.fresh_compound(3, arity))
  for i, a in terms {
    for b in terms[..i] { expect_unlike(heap.save(a), heap.save(b)) }
    expect_alike(heap.save(a), heap.save(a))
  }
}

test "two long lists that differ in one item aren't alike" {
  var heap = TermHeap.new(), items = List.filled_by(1000, n => Term.integer(n))
  first = list_of(edit heap, items, atom('n'))
  items[each(0, 500, 999)] = Term.integer(each(-1, (1 << 60) + 999))
  second = list_of(edit heap, items, atom('n'))
  expect_unlike(heap.save(first), heap.save(second))
}

test "a term is alike itself, however it's shared, unrolled or aged" (seed: Int, has_cycles: Bool) {
  var rng = random.new(seed)
  for _ in 0..20 {
    graph = random_graph(edit rng, has_cycles)
    other = unrolled(edit rng, graph)
    expect_alike(saved(edit rng, graph), saved(edit rng, other))
  }
}

test "a changed term is alike just when the plain test says so" (seed: Int, has_cycles: Bool) {
  var rng = random.new(seed)
  for _ in 0..20 {
    graph = random_graph(edit rng, has_cycles)
    a = unrolled(edit rng, graph)
    var b = unrolled(edit rng, graph)
    at = rng.below(graph.size)
    b[at + graph.size * rng.below(3)] = random_node(edit rng, at, graph.size, has_cycles)
    if are_plainly_alike(a, b) {
      expect_alike(saved(edit rng, a), saved(edit rng, b))
    } else {
      expect_unlike(saved(edit rng, a), saved(edit rng, b))
    }
  }
}

test "every ring of eight bits has its own hash" {
  var heap = TermHeap.new(), hashes = Set<u64>()
  for bits in 0..256 {
    ring = cycle_of(edit heap, List.filled_by(8, at => Term.integer((bits >> at) & 1)))
    hashes.add(heap.save(ring).hash())
  }

  expect hashes.size == 256
}

test "an integer that's deep in a long cycle counts toward the hash" {
  var heap = TermHeap.new(), items = List.filled(1000, Term.integer(0))
  items[300] = Term.integer(1)
  first = cycle_of(edit heap, items)
  items[300] = Term.integer(2)
  second = cycle_of(edit heap, items)
  expect_unlike(heap.save(first), heap.save(second))
}

// Items that are all 0, but for a 1 at each of these positions.
fn ones_at(positions: [Int], size: Size) -> List<Term> {
  List.filled_by(size, at => Term.integer(Int(positions.has(at))))
}

test "lists that end in a cycle have their own hashes, however it's unrolled" {
  var heap = TermHeap.new(), hashes = Set<u64>()
  (x, y) = (bare_cycle(edit heap, 1), bare_cycle(edit heap, 2))
  for second in 0..40 {
    for first in 0..second {
      to_x = list_of(edit heap, ones_at([first, second], 40), x)
      to_y = list_of(edit heap, ones_at([first, second], 40), y)
      expect_alike(heap.save(to_x), heap.save(to_y))
      hashes.add(heap.save(to_x).hash())
    }
  }

  expect hashes.size == 780
}

test "rings that differ only in length have their own hashes" {
  var heap = TermHeap.new(), hashes = Set<u64>()
  for length in 1..=100 {
    ring = endless_list_of(edit heap, ones_at([0], length))
    hashes.add(heap.save(ring).hash())
  }

  expect hashes.size == 100
}

test "cyclic terms of the same pieces share a hash just when they're alike" (seed: Int) {
  var rng = random.new(seed), by_hash = Map<u64, Snapshot>()
  arity = 1 + rng.below(4)
  for _ in 0..15 {
    for graph in [repetitive_graph(edit rng, arity), tangled_graph(edit rng, arity)] {
      snapshot = saved(edit rng, graph)
      expect by_hash.get_or_insert(snapshot.hash(), snapshot).is_alike(snapshot)

      other = unrolled(edit rng, graph)
      expect_alike(snapshot, saved(edit rng, other))
    }
  }
}
