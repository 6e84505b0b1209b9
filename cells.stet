// The heap's cells, oldest first, in a buffer that has room for more.
//
// They start as narrow words. The first time that one doesn't fit, they all become wide, and stay
// so. One of the two buffers is always empty, so testing an address also tells which is in use.

import ./cell { Arity, Cell, Name, max_count }
import ./specs/state { adds_compound, has_value, resolved, unbound }
import ./word {
  Narrow, Word, can_hold, cells_in, max_narrow_size, resolve_in, unbind_each, unbind_in,
}

// The buffer grows by at most this much at a time. Its list's capacity still doubles, but memory
// that's never written to costs nothing.
const max_growth = 1024

// Enough words for a small compound, which is one whose arity is below `max_count`.
const small_room = 8

pub type Cells {
  pub narrow: List<Narrow> = [],
  pub wide: List<Cell> = [],

  // The words from here on are free.
  pub size: Size = 0,
} where narrow.size <= max_narrow_size and (narrow.is_empty() or wide.is_empty())

pub fn Cells.new() -> Cells { Cells {} }

pub inline fn Cells.is_wide(self) -> Bool { not @wide.is_empty() }

// The addresses below this can be read, whether they're in use or free.
pub spec fn Cells.word_count(self) -> Int { @narrow.size + @wide.size }

// All of the buffer's words.
pub spec fn Cells.words(self) -> [Cell] {
  if @is_wide() { cells_in(@wide) } else { cells_in(@narrow) }
}

// Whether the size is within the buffer.
pub spec fn Cells.is_valid(self) -> Bool { @size <= @word_count() }

// The cells that are in use.
pub spec fn Cells.contents(self) -> [Cell] { @words()[..min(@size, @word_count())] }

pub inline fn Cells.get(self, address: Int) -> Cell {
  require address < @size

  @word(address)
}

// Reads a word that may be free.
pub inline fn Cells.word(self, address: Int) -> Cell {
  if 0 <= address < @narrow.size { @narrow[address].cell() } else { @wide[address] }
}

pub inline fn Cells.set(edit self, address: Int, value: Cell) {
  claim 0 <= address < old @word_count() and @size == old @size
  claim @words() == (old self).words().with_item_at(address, value)

  if 0 <= address < @narrow.size and can_hold<Narrow>(value) {
    @narrow[address] = Narrow.holding(value)
  } else {
    @widen()
    @wide[address] = value
  }
}

pub inline fn Cells.unbind(edit self, address: Size) {
  claim address < old @word_count() and @size == old @size
  claim @words() == (old self).words().with_item_at(address, unbound(address))

  if address < @narrow.size {
    unbind_in(edit @narrow, address)
  } else {
    unbind_in(edit @wide, address)
  }
}

pub inline fn Cells.unbind_all(edit self, addresses: [Size]) {
  if @is_wide() { unbind_each(edit @wide, addresses) } else { unbind_each(edit @narrow, addresses) }
}

pub inline fn Cells.resolve(self, start: Cell) -> Cell {
  claim if has_value(@contents(), start) { result == resolved(@contents(), start) }

  if not start.is_reference() { return start }
  if @size <= @narrow.size {
    resolve_in(@narrow[..@size], start)
  } else {
    resolve_in(@wide[..@size], start)
  }
}

pub inline fn Cells.arity_of(self, pointer: Cell) -> Arity {
  pointer.target_arity(address => @get(address))
}

// Makes sure that `count` words are free.
pub inline fn Cells.make_room(edit self, count: Size) {
  claim @size == old @size and @size + count <= @word_count()
  claim (old self).words().is_prefix_of(@words())

  if @size + count > @narrow.size and @size + count > @wide.size { @grow_to(@size + count) }
}

// It adds some spare words too, but never widens the cells just for those.
fn Cells.grow_to(edit self, size: Size) {
  claim @size == old @size and size <= @word_count() and (old self).words().is_prefix_of(@words())

  roomy = size + min(@size + small_room, max_growth)
  if @is_wide() or size > max_narrow_size {
    @widen()
    @wide.grow_to(roomy, Cell.reference(0))
  } else {
    @narrow.grow_to(min(roomy, max_narrow_size), Narrow(0))
  }
}

inline fn Cells.widen(edit self) {
  claim @size == old @size and @words() == (old self).words() and @narrow.is_empty()

  if not @is_wide() { @copy_to_wide() }
}

fn Cells.copy_to_wide(edit self) { @wide = @narrow.take().map(word => word.cell()) }

pub inline fn Cells.add_variable(edit self) -> Cell {
  claim @is_valid() and result == Cell.reference(old @size)
  claim if (old self).is_valid() { @contents() == (old self).contents() + [result] }

  address = @size
  variable = Cell.reference(address)
  if address < @narrow.size {
    @narrow[address] = Narrow.holding(variable)
  } else if address < @wide.size {
    @wide[address] = variable
  } else {
    @make_room(1)
    @unbind(address)
  }

  @size = address + 1
  variable
}

pub spec fn Cells.has_added(self, before: Cells, name: Name, arity: Arity) -> Bool {
  @is_valid() and adds_compound(before.contents(), @contents(), Cell.functor(name, arity))
}

// Adds a compound of one or more arguments, which are new variables.
pub inline fn Cells.add_fresh_compound(edit self, name: Name, arity: Arity) -> Cell {
  require arity > 0
  claim result == Cell.compound(old @size, arity)
  claim if (old self).is_valid() { @has_added(old self, name, arity) }
  claim every address in old @size + 1..@size { @words().get(address) == unbound(address) }

  if arity >= max_count { return @add_large_fresh(name, arity) }
  @make_room(small_room)
  address = @size
  functor = Cell.functor(name, arity)
  if not put_small_fresh(edit @narrow, address, functor) {
    @widen()
    _ = put_small_fresh(edit @wide, address, functor)
  }

  @keep_compound(address, arity)
}

// Adds a compound of one or more arguments, which are the values of `argument(0)` and so on.
//
// Storing a variable's value, and not the variable, lets the variable's cell be collected. It's
// safe because any backtrack that undoes the binding also frees this compound.
pub inline fn Cells.add_compound(
  edit self,
  name: Name,
  arity: Arity,
  argument: fn(Int) -> Cell,
) -> Cell {
  require arity > 0
  claim result == Cell.compound(old @size, arity)
  claim if (old self).is_valid() { @has_added(old self, name, arity) }
  claim every index in 0..arity {
    if (old self).is_valid() and has_value((old self).contents(), argument(index)) {
      @words().get(old @size + 1 + index) == resolved((old self).contents(), argument(index))
    }
  }

  if arity >= max_count { return @add_large(name, arity, argument) }
  @make_room(small_room)
  address = @size
  functor = Cell.functor(name, arity)
  if not put_small(edit @narrow, address, functor, arity, argument) {
    @widen()
    _ = put_small(edit @wide, address, functor, arity, argument)
  }

  @keep_compound(address, arity)
}

fn Cells.add_large_fresh(edit self, name: Name, arity: Arity) -> Cell {
  require arity > 0
  claim result == Cell.compound(old @size, arity)
  claim if (old self).is_valid() { @has_added(old self, name, arity) }
  claim every address in old @size + 1..@size { @words().get(address) == unbound(address) }

  @make_room(1 + arity)
  @set(@size, Cell.functor(name, arity))
  spec started = @words()
  for index in 0..arity {
    invariant @size == old @size and @word_count() == started.size
    invariant every at in 0..started.size {
      @words()[at] == if @size < at <= @size + index { unbound(at) } else { started[at] }
    }

    @unbind(@size + 1 + index)
  }

  @keep_compound(@size, arity)
}

fn Cells.add_large(edit self, name: Name, arity: Arity, argument: fn(Int) -> Cell) -> Cell {
  require arity > 0
  claim result == Cell.compound(old @size, arity)
  claim if (old self).is_valid() { @has_added(old self, name, arity) }
  claim every index in 0..arity {
    if (old self).is_valid() and has_value((old self).contents(), argument(index)) {
      @words().get(old @size + 1 + index) == resolved((old self).contents(), argument(index))
    }
  }

  @make_room(1 + arity)
  @set(@size, Cell.functor(name, arity))
  spec started = self
  for index in 0..arity {
    invariant @size == old @size and @word_count() == started.word_count()
    invariant @contents() == started.contents() and @words()[@size] == Cell.functor(name, arity)
    invariant every done in 0..index {
      if has_value(started.contents(), argument(done)) {
        @words()[@size + 1 + done] == resolved(started.contents(), argument(done))
      }
    }

    @set(@size + 1 + index, @resolve(argument(index)))
  }

  @keep_compound(@size, arity)
}

// Takes the compound that has been put in the first free words into the heap.
inline fn Cells.keep_compound(edit self, address: Size, arity: Arity) -> Cell {
  @size = address + 1 + arity
  Cell.compound(address, arity)
}

// Returns false if these words aren't in use, or are too narrow. Writing more variables than are
// needed is quicker than a loop whose length varies.
inline fn put_small_fresh<W: Word>(edit words: [W], address: Size, functor: Cell) -> Bool {
  spec before = cells_in(old words)
  claim result == (address + small_room <= words.size and can_hold<W>(functor))
  claim every at in 0..words.size {
    words[at].cell()
      == if not (result and address <= at < address + small_room) {
        before[at]
      } else if at == address {
        functor
      } else {
        unbound(at)
      }
  }

  if address + small_room > words.size or not can_hold<W>(functor) { return false }
  for offset in 0..small_room { unbind_in(edit words, address + offset) }
  words[address] = W.holding(functor)
  true
}

// Returns false if these words aren't in use, or are too narrow. It's unrolled by hand, so that a
// caller's literal arguments never have to be put in an array.
inline fn put_small<W: Word>(
  edit words: [W],
  address: Size,
  functor: Cell,
  arity: Arity,
  argument: fn(Int) -> Cell,
) -> Bool {
  spec older = cells_in(old words).first_items(address)
  require 0 < arity < max_count
  claim cells_in(words).first_items(address) == older
  claim if address + small_room <= words.size and every held: Cell { can_hold<W>(held) } { result }
  claim if result {
    address + small_room <= words.size and words[address].cell() == functor
  }

  claim every index in 0..arity {
    if result and has_value(older, argument(index)) {
      words[address + 1 + index].cell() == resolved(older, argument(index))
    }
  }

  if address + small_room > words.size or not can_hold<W>(functor) { return false }
  words[address] = W.holding(functor)
  put_argument(edit words, address, 0, argument(0))
    and (arity <= 1 or put_argument(edit words, address, 1, argument(1)))
    and (arity <= 2 or put_argument(edit words, address, 2, argument(2)))
    and (arity <= 3 or put_argument(edit words, address, 3, argument(3)))
    and (arity <= 4 or put_argument(edit words, address, 4, argument(4)))
    and (arity <= 5 or put_argument(edit words, address, 5, argument(5)))
}

// Few arguments are bound variables or too wide, and one test finds both. It reads the cell that
// the argument refers to, or else the one just written, since a branch on which would be hard to
// predict.
inline fn put_argument<W: Word>(edit words: [W], start: Size, index: Size, argument: Cell) -> Bool {
  spec older = cells_in(old words).first_items(start)
  claim every at in 0..words.size { at == start + 1 + index or words[at] == (old words)[at] }
  claim cells_in(words).first_items(start) == older
  claim if every held: Cell { can_hold<W>(held) } { result }
  claim if result and has_value(older, argument) {
    words[start + 1 + index].cell() == resolved(older, argument)
  }

  address = start + 1 + index
  words[address] = W.truncating(argument)
  if words[Int(min(argument.referent(), u64(address)))].cell() == argument { return true }
  if not can_hold<W>(argument) { return false }
  words[address] = W.holding(resolve_in(words[..start], argument))
  true
}
