// One word of the heap. Its low two bits say what the other 62 hold:
//
//     0  reference  the address of another cell, or its own if it's an unbound variable
//     1  compound   the address of a functor, which is followed by one cell for each argument
//     2  integer    the number
//     3  functor    a name in 32 bits, and the arity above it. With no arguments, it's an atom

pub type Cell = distinct Int

pub type Name = u32
pub type Arity = Int where 0 <= it < 1 << 29
pub type Integer = Int where -(1 << 61) <= it < 1 << 61

const reference_tag = 0
const compound_tag = 1
const integer_tag = 2
const functor_tag = 3

fn tagged(payload: Int, tag: Int) -> Cell { Cell(payload * 4 + tag) }

pub fn Cell.reference(address: Size) -> Cell { tagged(address, reference_tag) }
pub fn Cell.compound(address: Size) -> Cell { tagged(address, compound_tag) }
pub fn Cell.integer(value: Integer) -> Cell { tagged(value, integer_tag) }

pub fn Cell.functor(name: Name, arity: Arity) -> Cell {
  tagged((arity << 32) + Int(name), functor_tag)
}

fn Cell.tag(self) -> Int { Int(self) & 3 }

pub fn Cell.is_reference(self) -> Bool { @tag() == reference_tag }
pub fn Cell.is_compound(self) -> Bool { @tag() == compound_tag }
pub fn Cell.is_integer(self) -> Bool { @tag() == integer_tag }

// Whether this is a reference or a compound, which are the cells that have an address.
pub fn Cell.is_pointer(self) -> Bool { @tag() <= compound_tag }

pub fn Cell.address(self) -> Int { Int(self) >> 2 }
pub fn Cell.value(self) -> Integer { Int(self) >> 2 }
pub fn Cell.name(self) -> Name { u32.wrap(Int(self) >> 2) }
pub fn Cell.arity(self) -> Arity { Int(self) >> 34 }

// The same kind of pointer, to another address.
pub fn Cell.with_address(self, address: Size) -> Cell { tagged(address, @tag()) }

// Follows references until it reaches an unbound variable, or a cell that isn't a reference.
pub fn resolve(cells: [Cell], start: Cell) -> Cell {
  var cell = start
  while cell.is_reference() {
    next = cells[cell.address()]
    if next == cell { break }
    cell = next
  }

  cell
}

pub proof fn integers_read_back(value: Integer) {
  claim Cell.integer(value).is_integer() and not Cell.integer(value).is_pointer()
  claim Cell.integer(value).value() == value
}

pub proof fn functors_read_back(name: Name, arity: Arity) {
  claim not Cell.functor(name, arity).is_integer() and not Cell.functor(name, arity).is_pointer()
  claim Cell.functor(name, arity).name() == name and Cell.functor(name, arity).arity() == arity
}

pub proof fn pointers_read_back(address: Size) {
  claim Cell.reference(address).is_reference() and Cell.reference(address).address() == address
  claim Cell.compound(address).is_compound() and Cell.compound(address).address() == address
}
