// The heap's cells, oldest first, in a buffer that has room for more.

import ./cell { Arity, Cell, Name, max_count }

// The buffer grows by this much at a time. Its list's capacity still doubles, but memory that's
// never written to costs nothing.
const growth = 1024

pub type Cells {
  pub words: List<Cell> = [],

  // The words from here on are free.
  pub size: Size = 0,
}

pub fn Cells.new() -> Cells { Cells {} }

pub inline fn Cells.get(self, address: Int) -> Cell { @words[address] }

pub inline fn Cells.set(edit self, address: Int, value: Cell) { @words[address] = value }

pub inline fn Cells.unbind(edit self, address: Size) { @words[address] = Cell.reference(address) }

// Follows references until it reaches an unbound variable, or a cell that isn't a reference.
pub inline fn Cells.resolve(self, start: Cell) -> Cell {
  var held = start
  while held.is_reference() {
    next = @get(held.address())
    if next == held { break }
    held = next
  }

  held
}

// The same, for a cell that's seldom a bound variable. It doesn't branch on which kind of cell it
// is, which is hard to predict. There has to be a word at address 0.
inline fn Cells.resolve_new(self, start: Cell) -> Cell {
  mask = start.reference_mask()
  next = @get(start.address() & mask)
  if (Int(next) ^ Int(start)) & mask == 0 { start } else { @resolve(next) }
}

// The arity of the compound that a pointer points at, which is 0 for a reference.
pub inline fn Cells.arity_of(self, pointer: Cell) -> Arity {
  if pointer.count() < max_count { pointer.count() } else { @get(pointer.address()).arity() }
}

// Makes sure that `count` words are free.
pub fn Cells.make_room(edit self, count: Size) {
  if @size + count > @words.size { @words.grow_to(@size + count + growth, Cell.reference(0)) }
}

pub inline fn Cells.add_variable(edit self) -> Cell {
  address = @size
  if address < @words.size {
    @words[address] = Cell.reference(address)
  } else {
    @make_room(1)
    @unbind(address)
  }

  @size = address + 1
  Cell.reference(address)
}

// Adds a compound whose arguments are new variables.
pub inline fn Cells.add_fresh_compound(edit self, name: Name, arity: Arity) -> Cell {
  address = @size
  if arity >= max_count or address + 8 > @words.size { return @add_any_fresh_compound(name, arity) }

  // Writing more variables than are needed is quicker than a loop whose length varies.
  for offset in 1..max_count { @words[address + offset] = Cell.reference(address + offset) }
  @words[address] = Cell.functor(name, arity)
  @size = address + 1 + arity
  Cell.compound(address, arity)
}

fn Cells.add_any_fresh_compound(edit self, name: Name, arity: Arity) -> Cell {
  @make_room(1 + arity)
  address = @size
  @set(address, Cell.functor(name, arity))
  for offset in 1..=arity { @unbind(address + offset) }
  @size = address + 1 + arity
  Cell.compound(address, arity)
}

// Adds a compound, whose arguments are the values of `argument(0)` and so on.
//
// Storing a variable's value, and not the variable, lets the variable's cell be collected. It's
// safe because any backtrack that undoes the binding also frees this compound.
pub inline fn Cells.add_compound(
  edit self,
  name: Name,
  arity: Arity,
  argument: fn(Int) -> Cell,
) -> Cell {
  address = @size
  if arity >= max_count or address + 8 > @words.size {
    return @add_any_compound(name, arity, argument)
  }

  // This is unrolled by hand, so that a caller's literal arguments never have to be stored in an
  // array.
  @words[address + 1] = @resolve_new(argument(0))
  if arity > 1 { @words[address + 2] = @resolve_new(argument(1)) }
  if arity > 2 { @words[address + 3] = @resolve_new(argument(2)) }
  if arity > 3 { @words[address + 4] = @resolve_new(argument(3)) }
  if arity > 4 { @words[address + 5] = @resolve_new(argument(4)) }
  if arity > 5 { @words[address + 6] = @resolve_new(argument(5)) }
  @words[address] = Cell.functor(name, arity)
  @size = address + 1 + arity
  Cell.compound(address, arity)
}

fn Cells.add_any_compound(edit self, name: Name, arity: Arity, argument: fn(Int) -> Cell) -> Cell {
  @make_room(1 + arity)
  address = @size
  @set(address, Cell.functor(name, arity))
  for index in 0..arity { @set(address + 1 + index, @resolve(argument(index))) }
  @size = address + 1 + arity
  Cell.compound(address, arity)
}
