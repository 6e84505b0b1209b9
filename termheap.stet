// A term heap for logic engines, with unification, choice points and a compacting collector.

pub module

import ./cell { Cell, resolve }
import ./choice { Choice }
import ./marks { Marks, block_size }
import ./unifier { Unifier, binding_for }

part collector

// The name of an atom or a compound. The engine decides what each number stands for.
pub type Name = cell.Name

// A number of arguments, below 2^29.
pub type Arity = cell.Arity

// A signed integer of 62 bits.
pub type Integer = cell.Integer

// An atom, an integer, or a handle for a variable or a compound in one TermHeap. A handle expires
// at the heap's next backtrack or collection, and using it after that panics.
pub type Term { cell: Cell, epoch: Int = 0 }

// What a term is, once its bindings have been followed. An unbound variable comes with its address,
// which tells it from the others, and is lower if the variable is older.
pub type View = variable(Size) | integer(Integer) | atom(Name) | compound(Name, Arity)

pub type TermHeap {
  // Oldest first.
  cells: List<Cell> = [],

  // The addresses of the bound variables that a backtrack has to reset, in the order of binding.
  trail: List<Size> = [],

  // Oldest first.
  choices: List<Choice> = [],

  // The roots of all the choices, end to end.
  saved_roots: List<Cell> = [],

  // Counts the times that handles have expired.
  epoch: Int = 0,

  // The least that the heap grows by between collections, and the size at which the next is due.
  min_growth: Size,
  due_size: Int,

  unifier: Unifier = Unifier.new(),
}

pub fn Term.atom(name: Name) -> Term { Term { cell: Cell.functor(name, 0) } }

pub fn Term.integer(value: Integer) -> Term { Term { cell: Cell.integer(value) } }

// Makes an empty heap. `min_growth` is the fewest new cells that make a collection due.
pub fn TermHeap.new(min_growth: Size = 1 << 16) -> TermHeap {
  TermHeap { min_growth, due_size: min_growth }
}

// The number of cells in use. A variable takes one, and a compound takes its arity plus one.
pub fn TermHeap.size(self) -> Size { @cells.size }

// The number of bindings that are remembered for backtracking.
pub fn TermHeap.trail_size(self) -> Size { @trail.size }

pub fn TermHeap.choice_count(self) -> Size { @choices.size }

// The size that the heap will have after backtracking to a choice. The oldest choice is 0.
pub fn TermHeap.boundary(self, choice: Size) -> Size {
  require choice < @choice_count()

  @choices[choice].boundary
}

// Whether a term may still be used. Atoms and integers never expire.
pub fn TermHeap.is_current(self, term: Term) -> Bool {
  term.epoch == @epoch or not term.cell.is_pointer()
}

// Makes an unbound variable.
pub fn TermHeap.variable(edit self) -> Term {
  variable = Cell.reference(@cells.size)
  @cells.push(variable)
  @term_of(variable)
}

// Makes name(arguments…), which is an atom if there are no arguments.
pub fn TermHeap.compound(edit self, name: Name, arguments: [Term]) -> Term {
  require Arity.of(arguments.size) is not none

  if arguments.is_empty() { return Term.atom(name) }
  address = @cells.size
  @cells.push(Cell.functor(name, arguments.size))

  // Storing a variable's value, and not the variable, lets the variable's cell be collected. It's
  // safe because any backtrack that undoes the binding also frees this compound.
  for argument in arguments { @cells.push(@value_of(argument)) }
  @term_of(Cell.compound(address, arguments.size))
}

// Makes name(_, …, _), which is an atom if the arity is 0. Its variables take no extra cells.
pub fn TermHeap.fresh_compound(edit self, name: Name, arity: Arity) -> Term {
  if arity == 0 { return Term.atom(name) }
  address = @cells.size
  @cells.push(Cell.functor(name, arity))
  for offset in 1..=arity { @cells.push(Cell.reference(address + offset)) }
  @term_of(Cell.compound(address, arity))
}

pub fn TermHeap.view(self, term: Term) -> View {
  value = @value_of(term)
  if value.is_reference() { return :variable(value.address()) }
  if value.is_integer() { return :integer(value.value()) }
  if not value.is_compound() { return :atom(value.name()) }
  functor = @cells[value.address()]
  :compound(functor.name(), functor.arity())
}

// Returns a compound's argument, counting from 0. Panics if the term has no such argument.
pub fn TermHeap.argument(self, term: Term, index: Int) -> Term {
  value = @value_of(term)
  if not (value.is_compound() and 0 <= index < @cells[value.address()].arity()) {
    panic("the term has no such argument")
  }

  @term_of(@cells[value.address() + 1 + index])
}

// Binds variables so that two terms become equal, and returns true. If that can't be done, it
// returns false and changes nothing. There's no occurs check, so a term can become cyclic.
pub inline fn TermHeap.unify(edit self, a: Term, b: Term) -> Bool {
  left = @value_of(a)
  right = @value_of(b)
  if left == right { return true }
  if left.is_compound() and right.is_compound() { return @unify_compounds(left, right) }
  (address, value) = binding_for(left, right) else return false
  @cells[address] = value
  if address < @newest_boundary() { @trail.push(address) }
  true
}

fn TermHeap.unify_compounds(edit self, left: Cell, right: Cell) -> Bool {
  if not @unifier.unify(edit @cells, left, right) { return false }
  boundary = @newest_boundary()
  for address in @unifier.bound {
    if address < boundary { @trail.push(address) }
  }

  true
}

// A variable at or above this needs no trail entry, since any backtrack frees it.
fn TermHeap.newest_boundary(self) -> Size { @choices.last()?.boundary else 0 }

// Saves the current state, with the terms that the engine will need when it comes back. The
// alternative is any number that tells the engine what to try then, such as a clause's index.
pub fn TermHeap.push_choice(edit self, alternative: Int, roots: [Term]) {
  claim @choice_count() == old @choice_count() + 1 and @boundary(old @choice_count()) == @size()
  claim @choices[..old @choice_count()] == old @choices
  claim @cells == old @cells and @trail == old @trail

  @choices.push(Choice {
    boundary: @cells.size,
    trail_start: @trail.size,
    roots_start: @saved_roots.size,
    alternative,
  })

  for root in roots { @saved_roots.push(@cell_of(root)) }
}

// Goes back to the newest choice and removes it. It replaces `roots` with the terms that the choice
// saved, and returns its alternative. If there's no choice, it returns none and changes nothing.
pub fn TermHeap.backtrack(edit self, edit roots: List<Term>) -> Int? {
  claim if (old @choices).last() is some(saved) {
    result == saved.alternative
      and @choices == (old @choices)[..old @choice_count() - 1]
      and @size() == min(old @size(), saved.boundary)
  } else {
    result is none and identical(self, old self) and roots == old roots
  }

  // Of the cells that remain, those trailed since the choice are unbound, and no other changes.
  claim if (old @choices).last() is some(saved) {
    every address, held in @cells {
      held
        == if (old @trail)[saved.trail_start..].has(address) {
          Cell.reference(address)
        } else {
          (old @cells)[address]
        }
    }
  }

  newest = try @choices.pop()
  for address in @trail[newest.trail_start..] { @cells[address] = Cell.reference(address) }
  @trail.truncate(newest.trail_start)
  @cells.truncate(newest.boundary)

  @epoch += 1
  roots.clear()
  for root in @saved_roots[newest.roots_start..] { roots.push(@term_of(root)) }
  @saved_roots.truncate(newest.roots_start)
  newest.alternative
}

// Commits to the current state by dropping all but the oldest `keep` choices. Bindings stay.
pub fn TermHeap.cut(edit self, keep: Size) {
  claim @choices == (old @choices).first_items(keep)
  claim @cells == old @cells and @trail == old @trail

  oldest_dropped = @choices.get(keep) else return
  @saved_roots.truncate(oldest_dropped.roots_start)
  @choices.truncate(keep)
}

fn TermHeap.term_of(self, held: Cell) -> Term { Term { cell: held, epoch: @epoch } }

fn TermHeap.cell_of(self, term: Term) -> Cell {
  if not @is_current(term) { panic("the term has expired: keep it among the roots") }
  term.cell
}

fn TermHeap.value_of(self, term: Term) -> Cell { resolve(@cells, @cell_of(term)) }
