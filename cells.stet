// The heap's cells, oldest first, in a buffer that has room for more.
//
// They start as narrow words. The first time that one doesn't fit, they all become wide, and stay
// so. One of the two buffers is always empty, so testing an address also tells which is in use.

import ./cell { Arity, Cell, Name, max_count }
import ./word {
  Narrow, Word, can_hold, cells_in, max_narrow_size, resolve_in, unbind_each, unbind_in,
}

// The buffer grows by at most this much at a time. Its list's capacity still doubles, but memory
// that's never written to costs nothing.
const max_growth = 1024

// Enough words for a small compound, which is one whose arity is below `max_count`.
const small_room = 8

pub type Cells {
  pub narrow: List<Narrow> = [],
  pub wide: List<Cell> = [],

  // The words from here on are free.
  pub size: Size = 0,
} where narrow.size <= max_narrow_size and (narrow.is_empty() or wide.is_empty())

pub fn Cells.new() -> Cells { Cells {} }

pub inline fn Cells.is_wide(self) -> Bool { not @wide.is_empty() }

// The addresses below this can be read, whether they're in use or free.
pub spec fn Cells.word_count(self) -> Int { @narrow.size + @wide.size }

// All of the buffer's words.
pub spec fn Cells.words(self) -> [Cell] {
  if @is_wide() { cells_in(@wide) } else { cells_in(@narrow) }
}

// Whether the size is within the buffer.
pub spec fn Cells.is_valid(self) -> Bool { @size <= @word_count() }

// The cells that are in use.
pub spec fn Cells.contents(self) -> [Cell] { @words()[..min(@size, @word_count())] }

pub inline fn Cells.get(self, address: Int) -> Cell {
  require address < @size

  @word(address)
}

// Reads a word that may be free.
pub inline fn Cells.word(self, address: Int) -> Cell {
  if 0 <= address < @narrow.size { @narrow[address].cell() } else { @wide[address] }
}

pub inline fn Cells.set(edit self, address: Int, value: Cell) {
  if 0 <= address < @narrow.size and can_hold<Narrow>(value) {
    @narrow[address] = Narrow.holding(value)
  } else {
    @widen()
    @wide[address] = value
  }
}

pub inline fn Cells.unbind(edit self, address: Size) {
  if address < @narrow.size {
    unbind_in(edit @narrow, address)
  } else {
    unbind_in(edit @wide, address)
  }
}

pub inline fn Cells.unbind_all(edit self, addresses: [Size]) {
  if @is_wide() { unbind_each(edit @wide, addresses) } else { unbind_each(edit @narrow, addresses) }
}

pub inline fn Cells.resolve(self, start: Cell) -> Cell {
  if not start.is_reference() { return start }
  if @size <= @narrow.size {
    resolve_in(@narrow[..@size], start)
  } else {
    resolve_in(@wide[..@size], start)
  }
}

// The arity of the compound that a pointer points at, which is 0 for a reference.
pub inline fn Cells.arity_of(self, pointer: Cell) -> Arity {
  if pointer.count() < max_count { pointer.count() } else { @get(pointer.address()).arity() }
}

// Makes sure that `count` words are free.
pub inline fn Cells.make_room(edit self, count: Size) {
  if @size + count > @narrow.size and @size + count > @wide.size {
    @grow_to(@size + count + min(@size + small_room, max_growth))
  }
}

fn Cells.grow_to(edit self, size: Size) {
  if @is_wide() or size > max_narrow_size {
    @widen()
    @wide.grow_to(size, Cell.reference(0))
  } else {
    @narrow.grow_to(size, Narrow(0))
  }
}

inline fn Cells.widen(edit self) {
  if not @is_wide() { @copy_to_wide() }
}

fn Cells.copy_to_wide(edit self) { @wide = @narrow.take().map(word => word.cell()) }

pub inline fn Cells.add_variable(edit self) -> Cell {
  address = @size
  variable = Cell.reference(address)
  if address < @narrow.size {
    @narrow[address] = Narrow.holding(variable)
  } else if address < @wide.size {
    @wide[address] = variable
  } else {
    @make_room(1)
    @unbind(address)
  }

  @size = address + 1
  variable
}

// Adds a compound of one or more arguments, which are new variables.
pub inline fn Cells.add_fresh_compound(edit self, name: Name, arity: Arity) -> Cell {
  if arity >= max_count { return @add_large_fresh(name, arity) }
  @make_room(small_room)
  address = @size
  functor = Cell.functor(name, arity)
  if not put_small_fresh(edit @narrow, address, functor) {
    @widen()
    _ = put_small_fresh(edit @wide, address, functor)
  }

  @keep_compound(address, arity)
}

// Adds a compound of one or more arguments, which are the values of `argument(0)` and so on.
//
// Storing a variable's value, and not the variable, lets the variable's cell be collected. It's
// safe because any backtrack that undoes the binding also frees this compound.
pub inline fn Cells.add_compound(
  edit self,
  name: Name,
  arity: Arity,
  argument: fn(Int) -> Cell,
) -> Cell {
  if arity >= max_count { return @add_large(name, arity, argument) }
  @make_room(small_room)
  address = @size
  functor = Cell.functor(name, arity)
  if not put_small(edit @narrow, address, functor, arity, argument) {
    @widen()
    _ = put_small(edit @wide, address, functor, arity, argument)
  }

  @keep_compound(address, arity)
}

fn Cells.add_large_fresh(edit self, name: Name, arity: Arity) -> Cell {
  @make_room(1 + arity)
  @set(@size, Cell.functor(name, arity))
  for offset in 1..=arity { @unbind(@size + offset) }
  @keep_compound(@size, arity)
}

fn Cells.add_large(edit self, name: Name, arity: Arity, argument: fn(Int) -> Cell) -> Cell {
  @make_room(1 + arity)
  @set(@size, Cell.functor(name, arity))
  for index in 0..arity { @set(@size + 1 + index, @resolve(argument(index))) }
  @keep_compound(@size, arity)
}

// Takes the compound that has been put in the first free words into the heap.
inline fn Cells.keep_compound(edit self, address: Size, arity: Arity) -> Cell {
  @size = address + 1 + arity
  Cell.compound(address, arity)
}

// Returns false if these words aren't in use, or are too narrow. Writing more variables than are
// needed is quicker than a loop whose length varies.
inline fn put_small_fresh<W: Word>(edit words: [W], address: Size, functor: Cell) -> Bool {
  if address + small_room > words.size or not can_hold<W>(functor) { return false }
  for offset in 0..small_room { unbind_in(edit words, address + offset) }
  words[address] = W.holding(functor)
  true
}

// Returns false if these words aren't in use, or are too narrow. It's unrolled by hand, so that a
// caller's literal arguments never have to be put in an array.
inline fn put_small<W: Word>(
  edit words: [W],
  address: Size,
  functor: Cell,
  arity: Arity,
  argument: fn(Int) -> Cell,
) -> Bool {
  if address + small_room > words.size or not can_hold<W>(functor) { return false }
  words[address] = W.holding(functor)
  put_argument(edit words, address + 1, argument(0))
    and (arity <= 1 or put_argument(edit words, address + 2, argument(1)))
    and (arity <= 2 or put_argument(edit words, address + 3, argument(2)))
    and (arity <= 3 or put_argument(edit words, address + 4, argument(3)))
    and (arity <= 4 or put_argument(edit words, address + 5, argument(4)))
    and (arity <= 5 or put_argument(edit words, address + 6, argument(5)))
}

// Few arguments are bound variables or too wide, and one test finds both. It reads the cell that
// the argument refers to, or else the one just written, since a branch on which would be hard to
// predict.
inline fn put_argument<W: Word>(edit words: [W], address: Size, argument: Cell) -> Bool {
  words[address] = W.truncating(argument)
  if words[Int(min(argument.referent(), u64(address)))].cell() == argument { return true }
  if not can_hold<W>(argument) { return false }
  words[address] = W.holding(resolve_in(words[..address], argument))
  true
}
