// One word of the heap. Its fields, from the highest bits down, are one of:
//
//     reference  address, 000, 0    another cell, or itself if it's an unbound variable
//     compound   address, count, 0  a functor, which is followed by one cell for each argument
//     integer    value, 01
//     functor    arity / 256, name, arity % 256, 11    with no arguments, it's an atom
//
// A compound's count is its arity, or 7 if that's more. So the collector can usually mark what a
// pointer keeps without reading it. A functor's arity is split so that common ones are small
// numbers.

pub type Cell = distinct Int

pub type Name = u32
pub type Arity = Int where 0 <= it < 1 << 29
pub type Integer = Int where -(1 << 61) <= it < 1 << 61

// Where a pointer's fields start, and what one more address adds to its number.
pub const count_shift = 1
pub const address_shift = 4
pub const address_step = 1 << address_shift

// It's all ones, so it's also the count's mask.
pub const max_count = 7

// The bits below a pointer's address, which are all 0 only in a reference.
const tag_mask = address_step - 1

pub inline fn Cell.reference(address: Size) -> Cell { Cell(address * address_step) }
pub inline fn Cell.integer(value: Integer) -> Cell { Cell(value * 4 + 1) }

pub inline fn Cell.compound(address: Size, arity: Arity) -> Cell {
  Cell(address * address_step + (min(arity, max_count) << count_shift))
}

pub inline fn Cell.functor(name: Name, arity: Arity) -> Cell {
  Cell(((arity >> 8) << 42) + (Int(name) << 10) + (arity & 255) * 4 + 3)
}

pub inline fn Cell.is_reference(self) -> Bool { Int(self) & tag_mask == 0 }
pub inline fn Cell.is_compound(self) -> Bool { @is_pointer() and not @is_reference() }
pub inline fn Cell.is_integer(self) -> Bool { Int(self) & 3 == 1 }

// Whether this is a reference or a compound, which are the cells that have an address.
pub inline fn Cell.is_pointer(self) -> Bool { Int(self) & 1 == 0 }

pub inline fn Cell.address(self) -> Int { Int(self) >> address_shift }
pub inline fn Cell.count(self) -> Size { (Int(self) >> count_shift) & max_count }
pub inline fn Cell.value(self) -> Integer { Int(self) >> 2 }
pub inline fn Cell.name(self) -> Name { u32.wrap(Int(self) >> 10) }
pub inline fn Cell.arity(self) -> Arity { ((Int(self) >> 42) << 8) + ((Int(self) >> 2) & 255) }

// The arity of the compound that a pointer points at, which is 0 for a reference. It only reads the
// functor, by `cell_at`, if the count doesn't tell.
pub inline fn Cell.target_arity(self, cell_at: fn(Int) -> Cell) -> Arity {
  if @count() < max_count { @count() } else { cell_at(@address()).arity() }
}

// A pointer of the same kind, to another address.
pub inline fn Cell.with_address(self, address: Size) -> Cell {
  claim result.address() == address
  claim result.count() == @count() and result.is_pointer() == @is_pointer()

  Cell(address * address_step + (Int(self) & tag_mask))
}

// All ones for a pointer, and 0 for any other cell.
pub inline fn Cell.pointer_mask(self) -> Int { (Int(self) & 1) - 1 }

// A reference's address. For any other cell, it's larger than every address.
pub inline fn Cell.referent(self) -> u64 { u64.wrap(Int(self)).rotate_right(4) }

// A reference as a number, which is larger if its variable is newer. Any other cell's is negative.
pub inline fn Cell.youth(self) -> Int { Int(self) | -(Int(self) & tag_mask) }

pub proof fn functors_read_back(name: Name, arity: Arity) {
  claim not Cell.functor(name, arity).is_integer() and not Cell.functor(name, arity).is_pointer()
  claim Cell.functor(name, arity).name() == name and Cell.functor(name, arity).arity() == arity
}

pub proof fn pointers_read_back(address: Size, arity: Arity) {
  require arity > 0

  claim Cell.reference(address).is_reference() and Cell.reference(address).address() == address
  claim Cell.compound(address, arity).is_compound()
  claim Cell.compound(address, arity).address() == address
  claim Cell.compound(address, arity).count() == min(arity, max_count)
}
