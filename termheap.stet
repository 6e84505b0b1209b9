// A term heap for logic engines, with unification, choice points and a compacting collector.

pub module

import ./blocks { block_size }
import ./cell { Cell }
import ./cells { Cells }
import ./choice { Choice }
import ./forwarding { Forwarding }
import ./marks { Marks }
import ./reader { ChoiceReader, CurrentReader }
import ./resolver { Resolver }
import ./snapshot
import ./specs/appearance { read_the_same }
import ./specs/collection { Search }
import ./specs/compaction { live_below }
import ./specs/gathering { gathered, gathers }
import ./specs/model { Model }
import ./specs/state { State, adds_compound, is_term, resolved, unbound }
import ./specs/tree { Probe, are_equal, is_unification }
import ./unifier { Unifier }

part claims, collector

// The name of an atom or a compound. The engine decides what each number stands for.
pub type Name = cell.Name

// A number of arguments, below 2^29.
pub type Arity = cell.Arity

// A signed integer of 62 bits.
pub type Integer = cell.Integer

// An atom, an integer, or a handle for a variable or a compound in one TermHeap. A handle expires
// at the heap's next backtrack or collection, and using it after that panics.
pub type Term { cell: Cell, epoch: Int = no_epoch }

// A term that has been saved. It belongs to no heap, and never expires.
pub type Snapshot = snapshot.Snapshot

// What a choice holds. The snapshot is of a compound whose arguments are the roots.
pub data PendingChoice { alternative: Int, roots: Snapshot }

type Epoch = Int where it >= 0

// A constant's epoch. `Term.is_valid_in` relies on its being negative.
const no_epoch = -1

// What a term is, once its bindings have been followed. An unbound variable comes with its address,
// which tells it from the others, and is lower if the variable is older.
pub type View = variable(Size) | integer(Integer) | atom(Name) | compound(Name, Arity)

pub type TermHeap {
  cells: Cells = Cells.new(),

  // Oldest first.
  choices: List<Choice> = [],

  // The roots of all the choices, end to end.
  saved_roots: List<Cell> = [],

  // Counts the times that handles have expired.
  epoch: Epoch = 0,

  // The least that the heap grows by between collections, and the size at which the next is due.
  min_growth: Size,
  due_size: Int,

  unifier: Unifier = Unifier.new(),
}

pub fn Term.atom(name: Name) -> Term {
  claim every heap: TermHeap { heap.owns(result) and heap.view(result) == :atom(name) }

  Term { cell: Cell.functor(name, 0) }
}

pub fn Term.integer(value: Integer) -> Term {
  claim every heap: TermHeap { heap.owns(result) and heap.view(result) == :integer(value) }

  Term { cell: Cell.integer(value) }
}

// Makes an empty heap. `min_growth` is the fewest new cells that make a collection due.
pub fn TermHeap.new(min_growth: Size = 1 << 16) -> TermHeap {
  claim result.is_valid() and result.size() == 0 and result.choice_count() == 0

  TermHeap { min_growth, due_size: min_growth }
}

// The number of cells in use. A variable takes one, and a compound takes its arity plus one.
pub fn TermHeap.size(self) -> Size { @cells.size }

// The number of bindings that are remembered for backtracking.
pub fn TermHeap.trail_size(self) -> Size { @unifier.trail.size }

pub fn TermHeap.choice_count(self) -> Size { @choices.size }

// The size that the heap will have after backtracking to a choice. The oldest choice is 0.
pub fn TermHeap.boundary(self, choice: Size) -> Size {
  require choice < @choice_count()

  @choices[choice].boundary
}

// Whether a term may still be used. Atoms and integers never expire.
pub fn TermHeap.is_current(self, term: Term) -> Bool { term.is_valid_in(@epoch) }

// Makes an unbound variable.
pub inline fn TermHeap.variable(edit self) -> Term {
  claim if (old self).is_valid() {
    @extends(old self)
      and @owns(result)
      and result.cell == unbound(old @size())
      and @cells.contents() == (old @cells).contents() + [result.cell]
  }

  variable = @cells.add_variable()
  proof if (old self).is_valid() {
    model.adding_cells_keeps_choices((old self).model(), @model())
  }

  @handle(variable)
}

// Makes name(arguments…), which is an atom if there are no arguments.
pub inline fn TermHeap.compound(edit self, name: Name, arguments: [Term]) -> Term {
  require Arity.of(arguments.size) is not none
  spec is_usable = (old self).is_valid() and (old self).owns_all(arguments)
  spec older = (old @cells).contents()
  claim every argument in arguments { (old self).is_current(argument) }
  claim if arguments.is_empty() { result == Term.atom(name) and identical(self, old self) }
  claim if is_usable and not arguments.is_empty() {
    @extends(old self)
      and @has_made(old self, result, name, arguments.size)
      and every index, argument in arguments {
        @cells.contents()[older.size + 1 + index] == resolved(older, argument.cell)
      }
  }

  if arguments.is_empty() { return Term.atom(name) }
  epoch = @epoch
  pointer = @cells.add_compound(name, arguments.size, index => arguments[index].cell_in(epoch))
  proof if is_usable {
    prove every argument in arguments { argument.is_valid_in(epoch) }

    prove every argument in arguments {
      state.has_value(older, argument.cell) and is_term(older, resolved(older, argument.cell))
    } by {
      state.terms_have_values(older, older, argument.cell)
    }

    // The arguments are older terms, so the new cells lead nowhere else.
    state.adding_a_compound_is_well_formed(
      older,
      @cells.contents(),
      Cell.functor(name, arguments.size),
    )
    model.adding_cells_keeps_choices((old self).model(), @model())
  }

  @handle(pointer)
}

// Makes name(_, …, _), which is an atom if the arity is 0. Its variables take no extra cells.
pub inline fn TermHeap.fresh_compound(edit self, name: Name, arity: Arity) -> Term {
  claim if arity == 0 { result == Term.atom(name) and identical(self, old self) }
  claim if (old self).is_valid() and arity > 0 {
    @extends(old self)
      and @has_made(old self, result, name, arity)
      and every address in old @size() + 1..@size() {
        @cells.contents()[address] == unbound(address)
      }
  }

  if arity == 0 { return Term.atom(name) }
  pointer = @cells.add_fresh_compound(name, arity)
  proof if (old self).is_valid() {
    state.adding_a_compound_is_well_formed(
      (old @cells).contents(),
      @cells.contents(),
      Cell.functor(name, arity),
    )
    model.adding_cells_keeps_choices((old self).model(), @model())
  }

  @handle(pointer)
}

pub inline fn TermHeap.view(self, term: Term) -> View {
  claim @is_current(term)
  claim if @is_valid() and @owns(term) { is_view_of(@cells.contents(), term.cell, result) }

  value = @value_of(term)
  if value.is_reference() { return :variable(value.address()) }
  if value.is_pointer() {
    return :compound(@cells.get(value.address()).name(), @cells.arity_of(value))
  }

  if value.is_integer() { :integer(value.value()) } else { :atom(value.name()) }
}

// Returns a compound's argument, counting from 0. Panics if the term has no such argument.
pub inline fn TermHeap.argument(self, term: Term, index: Int) -> Term {
  spec parent = resolved(@cells.contents(), term.cell)
  claim @is_current(term)
  claim if @is_valid() and @owns(term) {
    parent.is_compound()
      and 0 <= index < state.argument_count(@cells.contents()[parent.address()])
      and result.cell == @cells.contents()[parent.address() + 1 + index]
      and @owns(result)
  }

  value = @value_of(term)
  if not (value.is_pointer() and 0 <= index < @cells.arity_of(value)) {
    panic("the term has no such argument")
  }

  @term_of(@cells.get(value.address() + 1 + index))
}

// Binds variables so that two terms become equal, and returns true. If that can't be done, it
// returns false and changes nothing. There's no occurs check, so a term can become cyclic.
pub inline fn TermHeap.unify(edit self, a: Term, b: Term) -> Bool {
  spec before = (old self).model()
  spec is_usable = (old self).is_valid() and (old self).owns(a) and (old self).owns(b)
  claim @is_current(a) and @is_current(b) and @epoch == old @epoch

  // It only binds unbound variables, and every choice still stands for the same state.
  claim if is_usable {
    model.binds_and_trails(
      before.cells,
      @cells.contents(),
      before.trail,
      @unifier.trail,
      before.newest_boundary(),
    )
      and @is_valid()
      and @model().keeps_choices(before, before.choices.size)
      and @choices == before.choices
      and every term: Term {
        if (old self).owns(term) { @owns(term) }
      }
  }

  claim if is_usable and not result { @model() == before }

  // It makes the terms equal if that can be done, and binds no more than that takes.
  claim if is_usable and result { are_equal(@cells.contents(), a.cell, b.cell) }
  claim if is_usable {
    is_unification(before.cells, @cells.contents(), a.cell, b.cell, result)
  }

  left = @value_of(a)
  right = @value_of(b)
  is_unified = @unifier.unify(edit @cells, left, right)
  proof if is_usable {
    model.binding_keeps_choices(before, @model())
    tree.unifying_values_unifies_terms(before.cells, @cells.contents(), a.cell, b.cell, is_unified)
  }

  is_unified
}

// The unifier keeps a copy of the newest boundary for speed, since every binding tests it.
inline fn TermHeap.note_newest_boundary(edit self) {
  @unifier.boundary = @choices.last()?.boundary else 0
}

// Saves the current state, with the terms that the engine will need when it comes back. The
// alternative is any number that tells the engine what to try then, such as a clause's index.
pub fn TermHeap.push_choice(edit self, alternative: Int, roots: [Term]) {
  claim @choice_count() == old @choice_count() + 1 and @boundary(old @choice_count()) == @size()
  claim @choices[..old @choice_count()] == old @choices
  claim @cells == old @cells and @unifier.trail == old @unifier.trail
  claim if (old self).is_valid() and (old self).owns_all(roots) {
    @is_valid()
      and @model().keeps_choices((old self).model(), old @choice_count())
      and @model().saved(old @choice_count()) == (old self).state(roots)
  }

  claim every root in roots { @is_current(root) }
  claim @choices[old @choice_count()].alternative == alternative and @epoch == old @epoch

  @choices.push(Choice {
    boundary: @cells.size,
    trail_start: @unifier.trail.size,
    roots_start: @saved_roots.size,
    alternative,
  })

  // This is quicker than `note_newest_boundary`, which would read the choice back from the list.
  @unifier.boundary = @cells.size
  for root in roots { @saved_roots.push(@cell_of(root)) }

  proof if (old self).is_valid() and (old self).owns_all(roots) {
    model.saving_keeps_choices((old self).model(), @model(), (old self).state(roots).roots)
  }
}

// Goes back to the newest choice and removes it. It replaces `roots` with the terms that the choice
// saved, and returns its alternative. If there's no choice, it returns none and changes nothing.
pub fn TermHeap.backtrack(edit self, edit roots: List<Term>) -> Int? {
  claim if (old @choices).last() is some(saved) {
    result == saved.alternative
      and @choices == (old @choices)[..old @choice_count() - 1]
      and @size() == saved.boundary
  } else {
    result is none and identical(self, old self) and roots == old roots
  }

  // The cells that were trailed since the choice are unbound, and no other word changes.
  claim if (old @choices).last() is some(saved) {
    every address in 0..(old @cells).word_count() {
      @cells.word(address)
        == if (old @unifier.trail)[saved.trail_start..].has(address) {
          Cell.reference(address)
        } else {
          (old @cells).word(address)
        }
    }
  }

  // It comes back to just the state that the choice stands for, and the older ones stay.
  claim if (old self).is_valid() and result is not none {
    @is_valid()
      and @owns_all(roots)
      and @state(roots) == (old self).model().saved(@choice_count())
      and @model().keeps_choices((old self).model(), @choice_count())
  }

  claim if result is not none { @epoch > old @epoch }

  newest = try @choices.pop()
  @cells.unbind_all(@unifier.trail[newest.trail_start..])
  @unifier.trail.truncate(newest.trail_start)
  @cells.size = newest.boundary
  @note_newest_boundary()

  @epoch += 1
  roots.clear()
  for root in @saved_roots[newest.roots_start..] { roots.push(@term_of(root)) }
  @saved_roots.truncate(newest.roots_start)
  proof if (old self).is_valid() {
    prove @cells.contents() == (old self).model().saved(@choices.size).cells
    model.backtracking_keeps_choices((old self).model(), @model(), @choices.size)
  }

  newest.alternative
}

// Commits to the current state by dropping all but the oldest `keep` choices. Bindings stay.
pub fn TermHeap.cut(edit self, keep: Size) {
  claim @choices == (old @choices).first_items(keep)
  claim @cells == old @cells and @unifier.trail == old @unifier.trail and @epoch == old @epoch
  claim if (old self).is_valid() {
    @is_valid() and @model().keeps_choices((old self).model(), @choice_count())
  }

  oldest_dropped = @choices.get(keep) else return
  @saved_roots.truncate(oldest_dropped.roots_start)
  @choices.truncate(keep)
  @note_newest_boundary()
  proof if (old self).is_valid() {
    model.cutting_keeps_choices((old self).model(), @model(), keep)
  }
}

// Saves a term as the current state sees it, through its bindings.
pub fn TermHeap.save(self, term: Term) -> Snapshot {
  claim @is_current(term)
  claim if @is_valid() and @owns(term) {
    result.is_valid() and read_the_same(@state([term]), result.state())
  }

  var current = Resolver.new(CurrentReader { cells: @cells })
  Snapshot.of(edit current, @cell_of(term))
}

// Makes the term that was saved, from any heap. Its variables are new, and in the same order of
// age.
pub fn TermHeap.load(edit self, saved: Snapshot) -> Term {
  spec is_usable = (old self).is_valid() and saved.is_valid()
  claim @size() == old @size() + saved.size()
  claim identical(self, TermHeap { ..old self, cells: @cells })
  claim if is_usable { @has_copied(old self, saved.state(), result) }

  root = saved.add_to(edit @cells)
  proof if is_usable {
    model.adding_cells_keeps_choices((old self).model(), @model())
  }

  @term_of(root)
}

// Makes the same term with new variables, as saving and then loading it would.
pub fn TermHeap.copy_term(edit self, term: Term) -> Term {
  spec is_usable = (old self).is_valid() and (old self).owns(term)
  claim (old self).is_current(term) and identical(self, TermHeap { ..old self, cells: @cells })
  claim if is_usable { @has_copied(old self, (old self).state([term]), result) }

  saved = @save(term)
  copied = @load(saved)

  copied
}

// Returns a choice's alternative and a snapshot of name(roots…), or none if there's no such choice.
// The oldest is 0. The roots are as a backtrack would give them, so later bindings don't show.
pub fn TermHeap.look_at_choice(self, choice: Int, name: Name) -> PendingChoice? {
  claim (result is not none) == (0 <= choice < @choice_count())
  claim result?.alternative == @alternative(choice)
  claim if @is_valid() and result is some(pending) { @is_shown_by(pending.roots, choice, name) }

  saved = try @choices.get(choice)
  var seen = @resolver_at(choice, name, limit: saved.boundary)
  @look_with(edit seen, choice, proof_only(name))
}

// Returns what `look_at_choice` would for each choice, oldest first. The looks share their search
// of the trail, so the time goes by the cells that they show plus the trail.
pub fn TermHeap.look_at_choices(self, name: Name) -> List<PendingChoice> {
  claim result.size == @choice_count() and @has_oldest_choices(result, name)

  if @choices.is_empty() { return [] }
  var seen = @resolver_at(0, name, limit: @size()), listed = List<PendingChoice>()
  for choice in 0..@choices.size {
    // The older choices are listed, and the resolver is at the last of them, or else at the first.
    invariant listed.size == choice and @has_oldest_choices(listed, name)
    invariant if @is_valid() {
      seen.reader.reads(@cells, @unifier.trail, @size())
        and @is_read_by(seen, max(choice - 1, 0), name)
    }

    @move_on(edit seen, choice, name)
    listed.push(@look_with(edit seen, choice, proof_only(name)))
  }

  listed
}

inline fn TermHeap.roots_of(self, choice: Size) -> [Cell] {
  end = @choices.get(choice + 1)?.roots_start else @saved_roots.size
  @saved_roots[@choices[choice].roots_start..end]
}

// Starts to read a choice. The resolver can move on to those whose boundary is within `limit`.
inline fn TermHeap.resolver_at(
  self,
  choice: Size,
  name: Name,
  limit: Size,
) -> Resolver<ChoiceReader> {
  claim result.reader.reads(@cells, @unifier.trail, limit)
  claim if @is_valid() and choice < @choice_count() and @boundary(choice) <= limit {
    @is_read_by(result, choice, name)
  }

  roots = @roots_of(choice)
  Resolver.new(ChoiceReader.new(@cells, @unifier.trail, @choices[choice], name, roots, limit))
}

// Moves a resolver on to a choice, from the one before. For the first choice, it's there already.
inline fn TermHeap.move_on(self, edit seen: Resolver<ChoiceReader>, choice: Size, name: Name) {
  from self
  spec previous = max(choice - 1, 0)
  spec is_usable = @is_valid()
    and choice < @choice_count()
    and (old seen).reader.reads(@cells, @unifier.trail, @size())
    and @is_read_by(old seen, previous, name)
  claim if is_usable {
    seen.reader.reads(@cells, @unifier.trail, @size()) and @is_read_by(seen, choice, name)
  }

  resolver.move_to(edit seen, @choices[choice], name, @roots_of(choice))
  proof if is_usable {
    model.newer_choices_keep_bindings(@model(), previous, choice)
    prove seen.reader.state_cells() == @saved(choice).cells
    prove seen.has_right_shortcuts()
  }
}

// Looks at the choice that a resolver is at.
fn TermHeap.look_with(
  self,
  edit seen: Resolver<ChoiceReader>,
  choice: Size,
  name: ProofOnly<Name>,
) -> PendingChoice {
  spec is_usable = @is_valid() and @is_read_by(old seen, choice, name)
  claim result.alternative == @alternative(choice)
  claim if is_usable {
    @is_shown_by(result.roots, choice, name) and seen.continues(old seen)
  }

  spec parts = @saved(choice)
  proof if is_usable { gathering.a_compound_gathers_its_arguments(parts, name) }
  term = seen.reader.term()
  copied = Snapshot.of(edit seen, term)
  proof if is_usable {
    gathering.a_copy_gathers_the_same(gathered(parts, name), copied.state(), name, parts)
  }

  PendingChoice { alternative: @choices[choice].alternative, roots: copied }
}

// This is `term_of` for a cell that's known to be a pointer. It saves each new term that test.
inline fn TermHeap.handle(self, pointer: Cell) -> Term { Term { cell: pointer, epoch: @epoch } }

inline fn TermHeap.term_of(self, held: Cell) -> Term {
  Term { cell: held, epoch: if held.is_pointer() { @epoch } else { no_epoch } }
}

// For speed, one test passes both constants and current handles. The exclusive or is 0 if the
// epochs are equal, and negative for a constant, whose epoch is negative where a heap's never is.
inline fn Term.is_valid_in(self, epoch: Epoch) -> Bool { @epoch ^ epoch <= 0 }

inline fn Term.cell_in(self, epoch: Epoch) -> Cell {
  if not @is_valid_in(epoch) { panic("the term has expired: keep it among the roots") }
  @cell
}

inline fn TermHeap.cell_of(self, term: Term) -> Cell { term.cell_in(@epoch) }

inline fn TermHeap.value_of(self, term: Term) -> Cell {
  spec cells = @cells.contents()
  claim @is_current(term)
  claim if @is_valid() and @owns(term) {
    result == resolved(cells, term.cell)
      and is_term(cells, result)
      and state.is_value(cells, result)
  }

  proof if @is_valid() and @owns(term) { state.terms_have_values(cells, cells, term.cell) }
  @cells.resolve(@cell_of(term))
}
