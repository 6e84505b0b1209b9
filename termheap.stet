// A term heap for logic engines, with unification, choice points and a compacting collector.

pub module

import ./cell { Cell, resolve }
import ./unifier { Unifier, binding_for }

// The name of an atom or a compound. The engine decides what each number stands for.
pub type Name = cell.Name

// A number of arguments, below 2^29.
pub type Arity = cell.Arity

// A signed integer of 62 bits.
pub type Integer = cell.Integer

// An atom, an integer, or a handle for a variable or a compound in one TermHeap.
pub type Term { cell: Cell }

// What a term is, once its bindings have been followed. An unbound variable comes with its address,
// which tells it from the others, and is lower if the variable is older.
pub type View = variable(Size) | integer(Integer) | atom(Name) | compound(Name, Arity)

pub type TermHeap {
  // Oldest first.
  cells: List<Cell> = [],

  unifier: Unifier = Unifier.new(),
}

pub fn Term.atom(name: Name) -> Term { Term { cell: Cell.functor(name, 0) } }

pub fn Term.integer(value: Integer) -> Term { Term { cell: Cell.integer(value) } }

pub fn TermHeap.new() -> TermHeap { TermHeap {} }

// The number of cells in use. A variable takes one, and a compound takes its arity plus one.
pub fn TermHeap.size(self) -> Size { @cells.size }

// Makes an unbound variable.
pub fn TermHeap.variable(edit self) -> Term {
  variable = Cell.reference(@cells.size)
  @cells.push(variable)
  @term_of(variable)
}

// Makes name(arguments…), which is an atom if there are no arguments.
pub fn TermHeap.compound(edit self, name: Name, arguments: [Term]) -> Term {
  if arguments.is_empty() { return Term.atom(name) }
  address = @cells.size
  @cells.push(Cell.functor(name, arguments.size))

  // Storing a variable's value, and not the variable, lets the variable's cell be collected. It's
  // safe because any backtrack that undoes the binding also frees this compound.
  for argument in arguments { @cells.push(@value_of(argument)) }
  @term_of(Cell.compound(address))
}

// Makes name(_, …, _), which is an atom if the arity is 0. Its variables take no extra cells.
pub fn TermHeap.fresh_compound(edit self, name: Name, arity: Arity) -> Term {
  if arity == 0 { return Term.atom(name) }
  address = @cells.size
  @cells.push(Cell.functor(name, arity))
  for offset in 1..=arity { @cells.push(Cell.reference(address + offset)) }
  @term_of(Cell.compound(address))
}

pub fn TermHeap.view(self, term: Term) -> View {
  value = @value_of(term)
  if value.is_reference() { return :variable(value.address()) }
  if value.is_integer() { return :integer(value.value()) }
  if not value.is_compound() { return :atom(value.name()) }
  functor = @cells[value.address()]
  :compound(functor.name(), functor.arity())
}

// Returns a compound's argument, counting from 0. Panics if the term has no such argument.
pub fn TermHeap.argument(self, term: Term, index: Int) -> Term {
  value = @value_of(term)
  if not (value.is_compound() and 0 <= index < @cells[value.address()].arity()) {
    panic("the term has no such argument")
  }

  @term_of(@cells[value.address() + 1 + index])
}

// Binds variables so that two terms become equal, and returns true. If that can't be done, it
// returns false and changes nothing. There's no occurs check, so a term can become cyclic.
pub fn TermHeap.unify(edit self, a: Term, b: Term) -> Bool {
  left = @value_of(a)
  right = @value_of(b)
  if left == right { return true }
  if left.is_compound() and right.is_compound() { return @unifier.unify(edit @cells, left, right) }
  (address, value) = binding_for(left, right) else return false
  @cells[address] = value
  true
}

fn TermHeap.term_of(self, held: Cell) -> Term { Term { cell: held } }

fn TermHeap.value_of(self, term: Term) -> Cell { resolve(@cells, term.cell) }
