// Compares the collector, word for word, with a plain one that's written from the spec. The plain
// one rebuilds each state whole, and searches each by itself, so it doesn't depend on any marking
// order.

import ./word
import ./tests/chains { Joining }
import ./tests/steps { Machine, Step, random_steps }

// What a state sees: the first `trail_size` bindings on the trail, and the cells in `reached`.
type Sight { trail_size: Int, reached: Set<Int> }

fn cells_of(heap: TermHeap) -> List<Cell> { List.filled_by(heap.size(), at => heap.cells.get(at)) }

// What a collection should leave.
type Contents {
  cells: List<Cell>,
  trail: List<Size>,
  choices: List<Choice>,
  saved_roots: List<Cell>,
}

fn sight_of(heap: TermHeap, trail_size: Int, roots: [Cell]) -> Sight {
  var cells = cells_of(heap), reached = Set<Int>()
  for address in heap.unifier.trail[trail_size..] { cells[address] = Cell.reference(address) }
  for root in roots { reach(cells, root, edit reached) }
  Sight { trail_size, reached }
}

fn reach(cells: [Cell], from: Cell, edit reached: Set<Int>) {
  if not from.is_pointer() { return }
  count = if from.is_compound() { cells[from.address()].arity() + 1 } else { 1 }
  for address in from.address()..from.address() + count {
    if reached.has(address) { continue }
    reached.add(address)
    reach(cells, cells[address], edit reached)
  }
}

fn plain_collect(heap: TermHeap, edit roots: List<Cell>) -> (Contents, Collection) {
  var sights: List<Sight> = [sight_of(heap, heap.unifier.trail.size, roots)]
  for index, saved in heap.choices {
    end = heap.choices.get(index + 1)?.roots_start else heap.saved_roots.size
    own = sight_of(heap, saved.trail_start, heap.saved_roots[saved.roots_start..end])
    expect own.reached.all(address => address < saved.boundary)
    sights.push(own)
  }

  // The positions in the trail that are kept, by rule 5 in NOTES.md.
  var cells = cells_of(heap), kept = List<Int>(), bindings_reset: Size = 0
  for at, address in heap.unifier.trail {
    undoer = heap.choices.last_where(saved => saved.trail_start <= at) else continue
    if address >= undoer.boundary { continue }
    if sights.any(sight => at < sight.trail_size and sight.reached.has(address)) {
      kept.push(at)
    } else {
      cells[address] = Cell.reference(address)
      bindings_reset += 1
    }
  }

  live = List
    .filled_by(cells.size, address => address)
    .filter(address => sights.any(sight => sight.reached.has(address)))
  roots = roots.map(root => moved(root, live))
  collected = Contents {
    cells: live.map(address => moved(cells[address], live)),
    trail: kept.map(at => count_below(heap.unifier.trail[at], live)),
    choices: heap.choices.map(saved => Choice {
      ..saved,
      boundary: count_below(saved.boundary, live),
      trail_start: count_below(saved.trail_start, kept),
    }),
    saved_roots: heap.saved_roots.map(root => moved(root, live)),
  }

  (collected, Collection { cells_freed: cells.size - live.size, bindings_reset })
}

fn count_below(limit: Int, numbers: [Int]) -> Size { numbers.count(number => number < limit) }

fn moved(held: Cell, live: [Int]) -> Cell {
  if not held.is_pointer() { return held }
  address = live.find(held.address()) else panic("a live cell points to a dead one")
  if held.is_compound() { Cell.compound(address, held.count()) } else { Cell.reference(address) }
}

// Collects a copy of the machine after every step, and returns how many bindings that reset.
fn expect_plain_collections(steps: [Step]) -> Int {
  var machine = Machine {}, resets = 0
  for at, step in steps {
    _ = machine.run(step, at)
    var expected_roots = machine.registers.map(term => term.cell)
    (expected, report) = plain_collect(machine.heap, edit expected_roots)

    var heap = copy machine.heap, roots = copy machine.registers
    expect heap.collect(edit roots) == report
    expect roots.map(term => term.cell) == expected_roots
    expect cells_of(heap) == expected.cells and heap.unifier.trail == expected.trail
    expect heap.choices == expected.choices and heap.saved_roots == expected.saved_roots
    resets += report.bindings_reset
  }

  resets
}

test "a short search is collected as the plain collector would" (steps: List<Step>) {
  _ = expect_plain_collections(steps)
}

test "a long search is collected as the plain collector would" (seed: Int) {
  _ = expect_plain_collections(random_steps(seed, 200))
}

test "a search whose marks span many words is too, and it does reset bindings early" {
  steps = random_steps(each(1..=3), 1000).filter(step => step is not :collect)
  expect expect_plain_collections(steps) > 100
}

test "a snapshot has a cell for each variable that it reaches, and each compound once" (seed: Int) {
  var machine = Machine {}
  for at, step in random_steps(seed, 200) {
    _ = machine.run(step, at)
    cells = cells_of(machine.heap)
    for term in machine.registers {
      var reached = Set<Int>()
      reach(cells, term.cell, edit reached)
      variables = reached.count(address => cells[address] == Cell.reference(address))
      functors = reached.map(address => cells[address]).filter(held => {
        not held.is_pointer() and not held.is_integer() and held.arity() > 0
      })

      expect machine.heap.save(term).size() == variables + functors.sum(held => held.arity() + 1)
    }
  }
}

test "the cells stay narrow for as long as they fit" {
  var heap = TermHeap.new()
  _ = heap.compound((1 << 21) - 1, [Term.integer((1 << 29) - 1), Term.integer(-(1 << 29))])
  _ = heap.fresh_compound('f', 255)
  expect not heap.cells.is_wide()
  _ = heap.fresh_compound('f', 256)
  expect heap.cells.is_wide() and heap.cells.narrow.is_empty()
}

test "a load widens the cells only if its term needs that, whatever the first heap held" {
  var heap = TermHeap.new(), other = TermHeap.new()
  large = each(Term.integer((1 << 61) - 1), Term.integer(1 << 29), Term.atom(1 << 21))
  x = heap.variable()
  holder = heap.compound('g', [x, large])
  small = heap.compound('f', [x, Term.integer((1 << 29) - 1)])
  _ = other.load(heap.save(small))
  _ = other.load(heap.save(large))
  expect heap.cells.is_wide() and not other.cells.is_wide()

  loaded = other.load(heap.save(holder))
  expect other.cells.is_wide() and other.view(other.argument(loaded, 1)) == heap.view(large)
}

test "a load can fill the last narrow cell" {
  // Each of these cells refers to the first, which is an unbound variable.
  size = word.max_narrow_size - 3
  var heap = TermHeap.new(), other = TermHeap.new()
  heap.cells = Cells { narrow: List.filled(size, word.Narrow(0)), size }
  term = other.fresh_compound('f', 1)
  loaded = heap.load(other.save(term))
  expect heap.size() == word.max_narrow_size and not heap.cells.is_wide()
  expect heap.view(heap.argument(loaded, 0)) == :variable(size)
}

// The most references that it takes to get from a cell to its value.
fn longest_chain(heap: TermHeap) -> Int {
  var lengths = List<Int>()
  for address, held in cells_of(heap) {
    is_link = held.is_reference() and held.address() != address
    lengths.push(if is_link { lengths[held.address()] + 1 } else { 0 })
  }

  lengths.max() else 0
}

test "one unification leaves no long chain of variables" (joining: Joining, more: u8) {
  var heap = TermHeap.new()
  variables = List.filled_by(each(2, 900, 4000) + Int(more), _ => heap.variable())
  (left, right) = joining.terms(edit heap, variables)
  expect heap.unify(left, right)
  expect longest_chain(heap) <= 16 + u64(variables.size).bit_width()
}
