fn expect_same_as_flags(cell_count: Size, ranges: [(Int, Int)]) {
  var marks = Marks.new(cell_count), flags = List.filled(cell_count, false)
  for (first, last) in ranges {
    marks.add_range(first, last)
    for address in first..=last { flags[address] = true }
  }

  expect every address in 0..cell_count { marks.has(address) == flags[address] }

  marks.points_up.fill(true)
  forwarding = marks.into_forwarding()
  expect every address in 0..cell_count + 1 {
    forwarding.new_address(address) == flags[..address].count(flag => flag)
  }

  // Each cell refers to the next marked one, which has to be its neighbor after the slide.
  live = List.filled_by(cell_count, address => address).filter(address => flags[address])
  var cells = Cells.new()
  cells.make_room(cell_count + block_size)
  if each(false, true) { cells.set(0, Cell.integer(1 << 40)) }
  for at, address in live {
    cells.set(address, Cell.reference(live[(at + 1) % live.size]))
  }

  forwarding.slide(edit cells)
  expect cells.size == live.size
  expect every at in 0..live.size { cells.get(at) == Cell.reference((at + 1) % live.size) }
}

test "marks agree with a list of flags" (ends: List<(u8, u8)>) {
  expect_same_as_flags(256, ends.map(((a, b)) => (Int(min(a, b)), Int(max(a, b)))))
}

test "a range can start and end on either side of a word's edge" {
  first = each(0, 1, 63, 64, 65)
  last = each(65, 127, 128, 191, 192)
  expect_same_as_flags(each(last + 1, last + 2), [(first, last)])
}

test "there can be no cells, or no marks" { expect_same_as_flags(each(0, 1, 64), []) }
