import random { Rng }

fn expect_same_as_flags(cell_count: Size, ranges: [(Int, Int)]) {
  var marks = Marks.new(cell_count), flags = List.filled(cell_count, false)
  for (first, last) in ranges {
    marks.add_range(first, last)
    for address in first..=last { flags[address] = true }
  }

  expect every address in 0..cell_count { marks.has(address) == flags[address] }

  marks.points_up.fill(true)
  forwarding = marks.into_forwarding()
  expect every address in 0..cell_count + 1 {
    forwarding.new_address(address) == flags[..address].count(flag => flag)
  }

  expect forwarding.first_gap == (flags.find(false) else cell_count)

  // Each cell refers to the next marked one, which has to be its neighbor after the slide.
  live = List.filled_by(cell_count, address => address).filter(address => flags[address])
  var cells = Cells.new()
  cells.make_room(cell_count + block_size)
  if each(false, true) { cells.set(0, Cell.integer(1 << 40)) }
  for at, address in live {
    cells.set(address, Cell.reference(live[(at + 1) % live.size]))
  }

  forwarding.slide(edit cells)
  expect cells.size == live.size
  expect every at in 0..live.size { cells.get(at) == Cell.reference((at + 1) % live.size) }
}

test "marks agree with a list of flags" (ends: List<(u8, u8)>) {
  expect_same_as_flags(256, ends.map(((a, b)) => (Int(min(a, b)), Int(max(a, b)))))
}

test "a range can start and end on either side of a word's edge" {
  first = each(0, 1, 63, 64, 65)
  last = each(65, 127, 128, 191, 192)
  expect_same_as_flags(each(last + 1, last + 2), [(first, last)])
}

test "there can be no cells, or no marks" { expect_same_as_flags(each(0, 1, 64), []) }

// Makes compounds and variables, each mostly pointing at the one before it, so that whole blocks
// are often live. One argument in `rarity` points anywhere, or at its own compound.
fn any_cells(edit rng: Rng, cell_count: Int, rarity: Int) -> (List<Cell>, List<Cell>) {
  var terms = List<Cell>(), arities = List<Int>(), size = 0
  while size < cell_count {
    arity = if rng.below(rarity) == 0 { rng.below(100) } else { rng.below(7) }
    terms.push(if arity == 0 { Cell.reference(size) } else { Cell.compound(size, arity) })
    arities.push(arity)
    size += 1 + arity
  }

  var cells = List<Cell>()
  for index, arity in arities {
    if arity > 0 { cells.push(Cell.functor(0, arity)) }
    for at in 0..max(arity, 1) {
      cells.push(
        if rng.below(rarity) == 0 {
          terms[if rng.below(2) == 0 { index } else { rng.below(terms.size) }]
        } else if at == 0 {
          terms[max(index - 1, 0)]
        } else if rng.below(2) == 0 {
          Cell.reference(cells.size)
        } else {
          Cell.integer(rng.below(4000))
        }
      )
    }
  }

  (cells, terms)
}

fn mark_plainly(cells: [Cell], root: Cell, edit flags: [Bool]) {
  if not root.is_pointer() { return }
  count = if root.is_compound() { cells[root.address()].arity() } else { 0 }
  for address in root.address()..=root.address() + count {
    if not replace(edit flags[address], true) { mark_plainly(cells, cells[address], edit flags) }
  }
}

test "marking and sliding agree with a plain search, in dense and tangled heaps" (seed: Int) {
  var rng = random.new(seed), cells = Cells.new()
  (plain, terms) = any_cells(edit rng, each(700, 3000), each(2, 10, 50, 1000))
  cells.make_room(plain.size + block_size)
  if each(false, true) { cells.set(0, Cell.integer(1 << 40)) }
  for address, held in plain { cells.set(address, held) }

  var marks = Marks.new(plain.size), flags = List.filled(plain.size, false)
  for _ in 0..3 {
    roots =
      List.filled_by(if rng.below(4) == 0 { 30 } else { 1 }, _ => terms[rng.below(terms.size)])
    marks.mark_from(cells, roots)
    for root in roots { mark_plainly(plain, root, edit flags) }
    expect List.filled_by(plain.size, address => marks.has(address)) == flags
  }

  live = List.filled_by(plain.size, address => address).filter(address => flags[address])
  marks.into_forwarding().slide(edit cells)
  expect List.filled_by(cells.size, address => cells.get(address)) == live.map(address => {
    held = plain[address]
    if not held.is_pointer() { return held }
    moved = live.partition_point(other => other < held.address())
    if held.is_compound() { Cell.compound(moved, held.count()) } else { Cell.reference(moved) }
  })
}

test "a cell at a block's top keeps the compound that it's in, if it points at it" {
  var cells = Cells.new(), marks = Marks.new(64)
  cells.make_room(2 * block_size)
  for address in 0..64 { cells.unbind(address) }
  cells.set(61, Cell.functor(0, 2))
  cells.set(63, Cell.compound(61, 2))
  marks.mark_from(cells, List.filled(each(1, few_pointers + 1), Cell.reference(63)))
  expect every address in 0..64 { marks.has(address) == (address >= 61) }
}
