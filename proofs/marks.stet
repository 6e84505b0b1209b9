// What holds while cells are being marked, and the lemmas that keep it so.

part of marks

// The heap that's being marked, and the cells in it that this marking should end up with.
spec data Scope { cells: List<Cell>, wanted: List<Bool> }

spec fn Scope.is_valid(self) -> Bool {
  is_well_formed(@cells) and is_closed(@cells, @wanted) and @wanted.size == @cells.size
}

spec fn Scope.is_in<W: Word>(self, words: [W]) -> Bool {
  @is_valid() and @cells.is_prefix_of(cells_in(words)) and can_address<W>(words.size)
}

spec fn Scope.wants(self, pointer: Cell) -> Bool {
  pointer.is_pointer() and is_term(@cells, pointer) and has(@wanted, pointer.address())
}

// Whether an address is a pointer's target, or one of that target's arguments.
spec fn Scope.keeps(self, pointer: Cell, address: Int) -> Bool {
  0 <= pointer.address() < @cells.size
    and pointer.address()
      <= address
      <= pointer.address() + argument_count(@cells[pointer.address()])
}

// Only wanted cells are marked, and a functor never is without its arguments.
spec fn Scope.allows(self, bits: [u64]) -> Bool {
  opaque

  @cells.size < bits.size * block_size and every address in 0..bits.size * block_size {
    if is_marked(bits, address) {
      address < @cells.size
        and has(@wanted, address)
        and every at in address + 1..address + 1 + argument_count(@cells[address]) {
          is_marked(bits, at)
        }
    }
  }
}

spec fn has_all(bits: [u64], earlier: [u64]) -> Bool {
  bits.size == earlier.size and every address in 0..bits.size * block_size {
    if is_marked(earlier, address) { is_marked(bits, address) }
  }
}

spec fn Marks.will_mark(self, pointer: Cell) -> Bool {
  is_marked(@bits, pointer.address()) or @stack.has(pointer)
}

spec fn Marks.will_mark_all(self, terms: [Cell]) -> Bool {
  every term in terms { not term.is_pointer() or @will_mark(term) }
}

spec fn Marks.has_nothing_left(self) -> Bool { @stack.is_empty() and has_all(@scanned, @bits) }

spec fn Marks.has_followed(self, address: Int) -> Bool {
  is_marked(@bits, address) and 0 <= address < @scope.cells.size and {
    held = @scope.cells[address]
    not held.is_pointer()
      or @will_mark(held)
        and (block_of(held.address()) <= block_of(address) or has(@points_up, block_of(address)))
  }
}

// All that holds between steps, apart from which blocks are waiting.
spec fn Marks.is_consistent(self) -> Bool {
  @scope.allows(@bits)
    and @scanned.size == @bits.size
    and (every pointer in @stack { @scope.wants(pointer) })
    and every address in 0..@bits.size * block_size {
      if is_marked(@scanned, address) { @has_followed(address) }
    }
}

spec fn Marks.awaits_the_rest(self) -> Bool {
  every address in 0..@bits.size * block_size {
    if is_marked(@bits, address) {
      is_marked(@scanned, address) or @waiting.has(block_of(address))
    }
  }
}

spec fn Marks.is_under_way<W: Word>(self, words: [W]) -> Bool {
  @scope.is_in(words) and @is_consistent() and @awaits_the_rest()
}

spec fn Marks.continues(self, before: Marks) -> Bool {
  @scope == before.scope and @cell_count == before.cell_count and has_all(@bits, before.bits)
}

// Whether the only changes are new marks, each of which is in a waiting block or in `scanning`.
spec fn Marks.adds_to(self, before: Marks, scanning: Int) -> Bool {
  @continues(before)
    and @scanned == before.scanned
    and @stack == before.stack
    and @points_up == before.points_up
    and (every block: Size {
      if before.waiting.has(block) { @waiting.has(block) }
    })
    and every address in 0..@bits.size * block_size {
      if is_marked(@bits, address) and not is_marked(before.bits, address) {
        block_of(address) == scanning or @waiting.has(block_of(address))
      }
    }
}

// The cells that are marked already, and those that a state reaches.
spec fn scope_for(start: State, live: [Bool]) -> Scope {
  opaque

  claim result.cells == start.cells and result.wanted.size == start.cells.size
  claim every address in 0..start.cells.size {
    result.wanted[address] == (has(live, address) or reaches(start, address))
  }

  Scope {
    cells: start.cells,
    wanted: range_list(0, start.cells.size)
      .map(address => has(live, address) or reaches(start, address)),
  }
}

proof fn starting_to_mark(before: Marks, after: Marks, start: State) {
  require start.is_valid(), before.is_finished(start.cells)
  require identical(after, Marks { ..before, scope: after.scope }),
    after.scope == scope_for(start, before.live())
  claim after.scope.is_valid()
  claim after.is_consistent() and after.awaits_the_rest()
  claim every root in start.roots { not root.is_pointer() or after.scope.wants(root) }

  reach.what_is_reached_is_closed(start)
}

proof fn finishing_marking(before: Marks, after: Marks, start: State) {
  require start.is_valid(),
    before.is_finished(start.cells),
    after.scope == scope_for(start, before.live())
  require after.cell_count == before.cell_count, has_all(after.bits, before.bits)
  require after.is_consistent(), after.has_nothing_left(), after.will_mark_all(start.roots)
  claim after.is_finished(start.cells)
  claim every address in 0..start.cells.size {
    after.live()[address] == (before.live()[address] or reaches(start, address))
  }

  prove is_closed(start.cells, after.live())

  reach.nothing_else_is_reached(start, after.live())
}

proof fn a_wanted_cell_is_followed(scope: Scope, address: Int) {
  require scope.is_valid(), has(scope.wanted, address)
  claim if scope.cells[address].is_pointer() { scope.wants(scope.cells[address]) }
}

proof fn a_target_is_allowed(scope: Scope, pointer: Cell) {
  require scope.is_valid(), scope.wants(pointer)
  claim pointer.address() + argument_count(scope.cells[pointer.address()]) < scope.cells.size
  claim argument_count(scope.cells[pointer.address()]) >= 0
  claim every address in 0..scope.cells.size {
    if scope.keeps(pointer, address) {
      has(scope.wanted, address)
        and (address == pointer.address() or argument_count(scope.cells[address]) == 0)
    }
  }
}

proof fn marking_a_target(scope: Scope, before: [u64], after: [u64], pointer: Cell) {
  require scope.is_valid(), scope.allows(before), scope.wants(pointer), after.size == before.size
  require every address in 0..after.size * block_size {
    is_marked(after, address) == (is_marked(before, address) or scope.keeps(pointer, address))
  }

  claim scope.allows(after) and is_marked(after, pointer.address())
}

// A pointer can come off the stack once its target is marked.
proof fn popping_a_pointer(before: Marks, after: Marks, pointer: Cell) {
  require before.is_consistent(), before.stack == after.stack + [pointer]
  require after.continues(before),
    after.scanned == before.scanned,
    after.points_up == before.points_up
  require after.scope.allows(after.bits), is_marked(after.bits, pointer.address())
  claim after.is_consistent()
  claim every other: Cell {
    if before.will_mark(other) { after.will_mark(other) }
  }
}

spec fn Marks.has_scanned(self, block: Int) -> Bool {
  every address in block * block_size..(block + 1) * block_size {
    if is_marked(@bits, address) { is_marked(@scanned, address) }
  }
}

// What a scan works out about a block's cells, before it knows which of them are live.
spec data Block { number: Size, pointers: u64, inner: u64, spans: [u64; block_size] }

// Whether that's right about the block's cell `k`. An unwanted cell may hold anything.
spec fn Scope.fits(self, block: Block, k: Int) -> Bool {
  base = block.number * block_size
  if not (0 <= k < block_size and base + k < @cells.size and has(@wanted, base + k)) { return true }
  held = @cells[base + k]
  has_bit(block.pointers, k) == (held.is_pointer() and held != unbound(base + k))
    and if has_bit(block.inner, k) {
      @wants(held)
        and block_of(held.address()) == block.number
        and held.address() + argument_count(@cells[held.address()]) < base + block_size
        and every at in 0..block_size { has_bit(block.spans[k], at) == @keeps(held, base + at) }
    } else {
      true
    }
}

spec fn Scope.describes(self, block: Block) -> Bool {
  every k in 0..block_size { @fits(block, k) }
}

proof fn offsets_describe_cells(scope: Scope, block: Block, k: Int, offset: u32) {
  spec base = block.number * block_size

  require scope.is_valid(), 0 <= k < block_size
  require if base + k < scope.cells.size { is_offset(offset, scope.cells[base + k], base) }
  require has_bit(block.pointers, k) == is_edge(offset, k)
  require has_bit(block.inner, k) == (is_edge(offset, k) and ends_before(offset, block_size))
  require block.spans[k] == span_at(offset)

  claim scope.fits(block, k)
}

proof fn following_an_inner_pointer(scope: Scope, block: Block, bits: [u64], marked: u64, k: Int) {
  spec before = bits.with_item_at(block.number, marked)

  require scope.is_valid(), scope.describes(block), block.number < bits.size, scope.allows(before)
  require 0 <= k < block_size, has_bit(marked, k), has_bit(block.inner, k)

  claim scope.allows(bits.with_item_at(block.number, marked | block.spans[k]))

  address = block.number * block_size + k
  prove is_marked(before, address) and scope.fits(block, k)
  marking_a_target(
    scope,
    before,
    bits.with_item_at(block.number, marked | block.spans[k]),
    scope.cells[address],
  )
}

// Whether `inner` is the cells of a block whose words point at other cells in it.
spec fn finds_inner<W: Word>(own: [W], block: Size, inner: u64) -> Bool {
  own.size == block_size and block < 1 << 50 and every k in 0..block_size {
    offset = own[k].offset_from(block * block_size)
    has_bit(inner, k) == (is_edge(offset, k) and ends_before(offset, block_size))
  }
}

// Whether `marks` has the span of each of some cells.
spec fn has_spans(marks: u64, spans: [u64; block_size], cells: u64) -> Bool {
  every k in 0..block_size {
    if has_bit(cells, k) { spans[k] & ~marks == 0 }
  }
}

proof fn a_top_run_has_no_gaps(cells: u64) {
  require ~cells & (~cells +% 1) == 0
  claim every high in 0..block_size {
    every low in 0..high {
      if has_bit(cells, low) { has_bit(cells, high) }
    }
  }
}

// Whether the covered cells are the marked ones, and some that covered pointers above them keep.
spec fn is_covered_from_above(
  inner: u64,
  spans: [u64; block_size],
  marked: u64,
  covered: u64,
) -> Bool {
  marked & ~covered == 0 and every at in 0..block_size {
    if has_bit(covered, at) and not has_bit(marked, at) {
      any k in at + 1..block_size {
        has_bit(spans[k], at)
          and has_bit(covered, k)
          and has_bit(inner, k)
          and spans[k] & ~covered == 0
      }
    }
  }
}

proof fn covered_cells_from(scope: Scope, block: Block, bits: [u64], covered: u64, start: Int) {
  spec base = block.number * block_size

  require scope.is_valid(), scope.describes(block), block.number < bits.size, scope.allows(bits)
  require is_covered_from_above(block.inner, block.spans, bits[block.number], covered),
    0 <= start <= block_size
  decreases block_size - start

  claim every at in start..block_size {
    if has_bit(covered, at) {
      has(scope.wanted, base + at)
        and (has_bit(bits[block.number], at)
          or every argument in at + 1..at + 1 + argument_count(scope.cells[base + at]) {
            has_bit(covered, argument)
          })
    }
  }

  if start < block_size {
    covered_cells_from(scope, block, bits, covered, start + 1)
    prove every k in start + 1..block_size {
      if has_bit(covered, k)
          and has_bit(block.inner, k)
          and has_bit(block.spans[k], start)
          and block.spans[k] & ~covered == 0 {
        has(scope.wanted, base + start)
          and every argument in start + 1..start + 1 + argument_count(scope.cells[base + start]) {
            has_bit(covered, argument)
          }
      }
    } by {
      prove scope.fits(block, k)
      a_target_is_allowed(scope, scope.cells[base + k])
    }
  }
}

// Whether some cells of the block that's being scanned lead only to marked ones, and no higher than
// has been noted.
spec fn Marks.has_followed_in(self, block: Int, cells: u64, highest: Int) -> Bool {
  every k in 0..block_size {
    if has_bit(cells, k) { @has_followed_up_to(block * block_size + k, highest) }
  }
}

spec fn Marks.has_followed_up_to(self, address: Int, highest: Int) -> Bool {
  opaque

  is_marked(@bits, address) and address < @scope.cells.size and {
    held = @scope.cells[address]
    not held.is_pointer()
      or is_marked(@bits, held.address())
        and (block_of(held.address()) <= block_of(address)
          or held.address() <= highest
          or has(@points_up, block_of(address)))
  }
}

spec fn Marks.is_scanning(self, block: Size, sketch: Block) -> Bool {
  @scope.is_valid()
    and @scope.allows(@bits)
    and @scope.describes(sketch)
    and sketch.number == block
    and block < @bits.size
    and @spans == sketch.spans
}

proof fn inner_pointers_are_followed(marks: Marks, block: Block, cells: u64) {
  require marks.is_scanning(block.number, block),
    cells & ~(marks.bits[block.number] & block.inner) == 0
  require has_spans(marks.bits[block.number], block.spans, cells)
  claim marks.has_followed_in(block.number, cells, 0)

  base = block.number * block_size
  prove every k in 0..block_size {
    if has_bit(cells, k) { marks.has_followed_up_to(base + k, 0) }
  } by {
    prove is_marked(marks.bits, base + k) and marks.scope.fits(block, k)
    prove has_bit(block.spans[k], marks.scope.cells[base + k].address() - base)
  }
}

proof fn other_cells_lead_nowhere(marks: Marks, block: Block, highest: Int) {
  require marks.is_scanning(block.number, block)
  claim marks.has_followed_in(block.number, marks.bits[block.number] & ~block.pointers, highest)
}

proof fn more_marks_keep_it_followed(
  before: Marks,
  after: Marks,
  block: Int,
  cells: u64,
  low: Int,
  high: Int,
) {
  require before.has_followed_in(block, cells, low), low <= high
  require after.continues(before), after.points_up == before.points_up
  claim after.has_followed_in(block, cells, high)
}

proof fn settling_a_block(before: Marks, after: Marks, block: Block, settled: u64) {
  spec number = block.number

  require before.scope.is_valid(),
    before.is_consistent(),
    before.stack.is_empty(),
    before.scope.describes(block)
  require identical(after, Marks { ..before, bits: after.bits, spans: block.spans })
  require number < before.bits.size, after.bits.size == before.bits.size
  require after.bits == before.bits.with_item_at(number, after.bits[number])
  require is_covered_from_above(block.inner, block.spans, before.bits[number], after.bits[number])
  require settled & ~(after.bits[number] & block.inner) == 0,
    has_spans(after.bits[number], block.spans, settled)

  claim after.scope.allows(after.bits)
  claim after.has_followed_in(number, after.scanned[number] | settled, 0)

  covered_cells_from(before.scope, block, before.bits, after.bits[number], 0)
  prove after.scope.allows(after.bits)
  inner_pointers_are_followed(after, block, settled)
  prove every k in 0..block_size {
    if has_bit(before.scanned[number], k) { after.has_followed_up_to(number * block_size + k, 0) }
  } by {
    prove is_marked(before.scanned, number * block_size + k)
  }
}

proof fn finishing_a_scan(first: Marks, last: Marks, after: Marks, block: Size, highest: Int) {
  require first.is_consistent(),
    first.awaits_the_rest(),
    first.stack.is_empty(),
    last.adds_to(first, block)
  require block < last.bits.size, block < last.points_up.size
  require last.scope.allows(last.bits), last.has_followed_in(block, last.bits[block], highest)
  require identical(after, Marks { ..last, scanned: after.scanned, points_up: after.points_up })
  require after.scanned == last.scanned.with_item_at(block, last.bits[block])
  require after.points_up == last.points_up.with_item_at(
    block,
    last.points_up[block] or highest >= (block + 1) * block_size,
  )
  claim after.is_consistent() and after.awaits_the_rest() and after.has_scanned(block)
}
