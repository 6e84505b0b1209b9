// The two widths that a cell can be stored in. A narrow word is the same number as its cell, so it
// holds addresses below 2^27, integers of 30 bits, names below 2^21 and arities below 256.

import ./cell { Arity, Cell, Integer, Name, address_shift, address_step, count_shift, max_count }
import ./specs/state { has_value, resolved }

pub type Narrow = distinct i32

// The most cells that narrow pointers can tell apart.
pub const max_narrow_size = 1 << 27

// The last two members work in the word's own width, so that a vector holds as many as it can.
pub trait Word: Plain {
  // `holding` panics if the cell doesn't fit, and `truncating` then returns some other word.
  holding(held: Cell) -> Self
  truncating(held: Cell) -> Self
  cell(self) -> Cell

  // The word less a reference to `base`, which keeps the bits below its address. If that's negative
  // or doesn't fit, the result is at least 2^31.
  offset_from(self, base: Size) -> u32

  // The word with its address lowered, if it's a pointer. The result is only meaningful if the
  // address is at least `distance`.
  lowered(self, distance: Int) -> Self
}

pub Narrow is Word {
  inline fn truncating(held: Cell) -> Narrow { Narrow(i32.wrap(Int(held))) }
  inline fn holding(held: Cell) -> Narrow { Narrow(i32(Int(held))) }
  inline fn cell(self) -> Cell { Cell(Int(i32(self))) }

  inline fn offset_from(self, base: Size) -> u32 {
    u32.wrap(i32(self)) -% u32.wrap(base * address_step)
  }

  inline fn lowered(self, distance: Int) -> Narrow {
    // This repeats Cell.pointer_mask for speed, since that would widen each word to 64 bits.
    pointer_mask = (i32(self) & 1) - 1
    Narrow(i32(self) -% (i32.wrap(distance <<% address_shift) & pointer_mask))
  }
}

pub Cell is Word {
  inline fn truncating(held: Cell) -> Cell { held }
  inline fn holding(held: Cell) -> Cell { held }
  inline fn cell(self) -> Cell { self }

  inline fn offset_from(self, base: Size) -> u32 {
    offset = u64.wrap(Int(self) -% base * address_step)
    u32.wrap(if offset < 1 << 31 { offset } else { offset | (1 << 31) })
  }

  inline fn lowered(self, distance: Int) -> Cell {
    Cell(Int(self) -% ((distance <<% address_shift) & @pointer_mask()))
  }
}

// An offset has a cell's fields, with its address counted from the base. These repeat Cell's
// methods in 32 bits, for speed, since a vector then holds twice as many.
pub inline fn offset_is_pointer(offset: u32) -> Bool { offset & 1 == 0 }
pub inline fn offset_address(offset: u32) -> u32 { offset >> address_shift }
pub inline fn offset_count(offset: u32) -> u32 { (offset >> count_shift) & max_count }

// What some words hold, whichever their width.
pub spec fn cells_in<W: Word>(words: [W]) -> [Cell] { words.map(word => word.cell()) }

// Whether words of this width can point at each of `count` cells.
pub spec fn can_address<W: Word>(count: Int) -> Bool {
  count <= 1 << 56 and can_hold<W>(state.unbound(count - 1))
}

pub inline fn can_hold<W: Word>(held: Cell) -> Bool { W.truncating(held).cell() == held }

// Follows references until it reaches an unbound variable, or a cell that isn't a reference.
pub inline fn resolve_in<W: Word>(words: [W], start: Cell) -> Cell {
  spec cells = cells_in(words)
  claim if has_value(cells, start) { result == resolved(cells, start) }

  var held = start
  while held.is_reference() {
    next = words[held.address()].cell()
    if next == held { break }
    held = next
  }

  held
}

pub spec fn leads_down(cells: [Cell], address: Int) -> Bool {
  0 <= address < cells.size
    and has_value(cells, cells[address])
    and not (cells[address].is_reference() and cells[address].address() > address)
}

// Resolves the cell at an address. A reference never leads to a higher address, so the first step
// can be taken without a branch on whether the cell is one, and there's seldom a second.
pub inline fn value_at<W: Word>(words: [W], address: Int) -> Cell {
  spec cells = cells_in(words)
  claim if leads_down(cells, address) { result == resolved(cells, cells[address]) }

  source = min(words[address].cell().referent(), u64(address))
  value = words[Int(source)].cell()
  if value.referent() < source { resolve_in(words, value) } else { value }
}

pub inline fn arity_in<W: Word>(words: [W], pointer: Cell) -> Arity {
  pointer.target_arity(address => words[address].cell())
}

pub inline fn unbind_in<W: Word>(edit words: [W], address: Size) {
  words[address] = W.holding(Cell.reference(address))
}

pub inline fn unbind_each<W: Word>(edit words: [W], addresses: [Size]) {
  claim every at in 0..words.size {
    words[at].cell() == if addresses.has(at) { Cell.reference(at) } else { (old words)[at].cell() }
  }

  for address in addresses { unbind_in(edit words, address) }
}

pub proof fn small_cells_are_narrow(address: Size, value: Integer, name: Name, arity: Arity) {
  require address < max_narrow_size, -(1 << 29) <= value < 1 << 29, name < 1 << 21, arity < 256

  claim can_hold<Narrow>(Cell.reference(address))
    and can_hold<Narrow>(Cell.compound(address, arity))
  claim can_hold<Narrow>(Cell.integer(value)) and can_hold<Narrow>(Cell.functor(name, arity))
}

// An offset is even only for a pointer. It's exact if it's below 2^31, as a nearby target's is.
pub spec fn is_offset(offset: u32, held: Cell, base: Int) -> Bool {
  (offset & 1 == 0) == held.is_pointer()
    and (not held.is_pointer()
      or held.address() < 0
      or if 0 <= held.address() - base < 1 << 27 {
        offset == Int(held) - base * address_step
      } else {
        offset >= 1 << 31
      })
}

pub proof fn offsets_are_exact<W: Word>(word: W, base: Size, count: Int) {
  require base < count, can_address<W>(count)
  claim is_offset(word.offset_from(base), word.cell(), base)
}

pub proof fn lowering_is_exact<W: Word>(word: W, distance: Size) {
  claim if not word.cell().is_pointer() { word.lowered(distance).cell() == word.cell() }
  claim if word.cell().is_pointer() and distance <= word.cell().address() {
    Int(word.lowered(distance).cell()) == Int(word.cell()) - distance * address_step
  }
}
