// What holds while cells are being marked, and the lemmas that keep it so.

part of marks

// The heap that's being marked, and the cells in it that this marking should end up with.
spec data Scope { cells: List<Cell>, wanted: List<Bool> }

spec fn Scope.is_valid(self) -> Bool {
  is_well_formed(@cells) and is_closed(@cells, @wanted) and @wanted.size == @cells.size
}

spec fn Scope.is_in<W: Word>(self, words: [W]) -> Bool {
  @is_valid() and @cells.is_prefix_of(cells_in(words)) and can_address<W>(words.size)
}

spec fn Scope.wants(self, pointer: Cell) -> Bool {
  pointer.is_pointer() and is_term(@cells, pointer) and has(@wanted, pointer.address())
}

// Whether an address is a pointer's target, or one of that target's arguments.
spec fn Scope.keeps(self, pointer: Cell, address: Int) -> Bool {
  0 <= pointer.address() < @cells.size
    and pointer.address()
      <= address
      <= pointer.address() + argument_count(@cells[pointer.address()])
}

// Only wanted cells are marked, and a functor never is without its arguments.
spec fn Scope.allows(self, bits: [u64]) -> Bool {
  opaque

  @cells.size < bits.size * block_size and every address in 0..bits.size * block_size {
    if is_marked(bits, address) {
      address < @cells.size
        and has(@wanted, address)
        and every at in address + 1..address + 1 + argument_count(@cells[address]) {
          is_marked(bits, at)
        }
    }
  }
}

spec fn has_all(bits: [u64], earlier: [u64]) -> Bool {
  bits.size == earlier.size and every address in 0..bits.size * block_size {
    if is_marked(earlier, address) { is_marked(bits, address) }
  }
}

spec fn Marks.will_mark(self, pointer: Cell) -> Bool {
  is_marked(@bits, pointer.address()) or @stack.has(pointer)
}

spec fn Marks.has_followed(self, address: Int) -> Bool {
  is_marked(@bits, address) and 0 <= address < @scope.cells.size and {
    held = @scope.cells[address]
    not held.is_pointer()
      or @will_mark(held) and (held.address() >> 6 <= address >> 6 or has(@points_up, address >> 6))
  }
}

// All that holds between steps, apart from which blocks are waiting.
spec fn Marks.is_consistent(self) -> Bool {
  @scope.allows(@bits)
    and @scanned.size == @bits.size
    and (every pointer in @stack { @scope.wants(pointer) })
    and every address in 0..@bits.size * block_size {
      if is_marked(@scanned, address) { @has_followed(address) }
    }
}

spec fn Marks.awaits_the_rest(self) -> Bool {
  every address in 0..@bits.size * block_size {
    if is_marked(@bits, address) { is_marked(@scanned, address) or @waiting.has(address >> 6) }
  }
}

spec fn Marks.is_under_way<W: Word>(self, words: [W]) -> Bool {
  @scope.is_in(words) and @is_consistent() and @awaits_the_rest()
}

spec fn Marks.continues(self, before: Marks) -> Bool {
  @scope == before.scope and @cell_count == before.cell_count and has_all(@bits, before.bits)
}

// Whether the only changes are new marks, each of which is in a waiting block or in `scanning`.
spec fn Marks.adds_to(self, before: Marks, scanning: Int) -> Bool {
  @continues(before)
    and @scanned == before.scanned
    and @stack == before.stack
    and @points_up == before.points_up
    and (every block: Size {
      if before.waiting.has(block) { @waiting.has(block) }
    })
    and every address in 0..@bits.size * block_size {
      if is_marked(@bits, address) and not is_marked(before.bits, address) {
        address >> 6 == scanning or @waiting.has(address >> 6)
      }
    }
}

proof fn a_wanted_cell_is_followed(scope: Scope, address: Int) {
  require scope.is_valid(), has(scope.wanted, address)
  claim if scope.cells[address].is_pointer() { scope.wants(scope.cells[address]) }
}

proof fn a_target_is_allowed(scope: Scope, pointer: Cell) {
  require scope.is_valid(), scope.wants(pointer)
  claim pointer.address() + argument_count(scope.cells[pointer.address()]) < scope.cells.size
  claim argument_count(scope.cells[pointer.address()]) >= 0
  claim every address in 0..scope.cells.size {
    if scope.keeps(pointer, address) {
      has(scope.wanted, address)
        and (address == pointer.address() or argument_count(scope.cells[address]) == 0)
    }
  }
}

proof fn marking_a_target(scope: Scope, before: [u64], after: [u64], pointer: Cell) {
  require scope.is_valid(), scope.allows(before), scope.wants(pointer), after.size == before.size
  require every address in 0..after.size * block_size {
    is_marked(after, address) == (is_marked(before, address) or scope.keeps(pointer, address))
  }

  claim scope.allows(after) and is_marked(after, pointer.address())

  a_target_is_allowed(scope, pointer)
}

// A pointer can come off the stack once its target is marked.
proof fn popping_a_pointer(before: Marks, after: Marks, pointer: Cell) {
  require before.is_consistent(), before.stack == after.stack + [pointer]
  require after.continues(before),
    after.scanned == before.scanned,
    after.points_up == before.points_up
  require after.scope.allows(after.bits), is_marked(after.bits, pointer.address())
  claim after.is_consistent()
  claim every other: Cell {
    if before.will_mark(other) { after.will_mark(other) }
  }
}
