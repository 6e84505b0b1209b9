// Runs long searches on a TermHeap and a PlainHeap side by side. Unlike the model's searches, these
// keep thousands of cells alive through many collections, and use names, integers and arities of
// every size.

import random { Rng }
import termheap { Integer, Name, Term, TermHeap }
import ./plain_heap { Cell, PlainHeap }

const register_count = 10

type Twins {
  rng: Rng,

  // Names and integers are drawn with up to this many bits.
  max_bits: Int,

  heap: TermHeap = TermHeap.new(min_growth: 300),
  terms: List<Term> = List.filled(register_count, Term.atom(0)),
  plain: PlainHeap = PlainHeap {},
  cells: List<Cell> = List.filled(register_count, Cell.functor(0, 0)),
}

fn Twins.set(edit self, register: Int, term: Term, cell: Cell) {
  @terms[register] = term
  @cells[register] = cell
}

// Most numbers are 0 or 1, so that terms often unify. The rest are on either side of a power of 2.
fn Twins.any_number(edit self, bits: Int) -> Int {
  if @rng.below(8) > 0 { return @rng.below(2) }
  (1 << @rng.below(min(bits, @max_bits))) * (1 + @rng.below(2)) - 1 + @rng.below(2)
}

fn Twins.any_name(edit self) -> Name { u32(min(@any_number(32), (1 << 32) - 1)) }

fn Twins.any_arity(edit self) -> Int {
  @rng.below(if @rng.below(20) == 0 { 150 } else { 6 })
}

fn Twins.make_simple(edit self, to: Int) {
  match @rng.below(4) {
    0 => {
      name = @any_name()
      @set(to, Term.atom(name), :functor(name, 0))
    }
    1 => {
      value: Integer = @any_number(60) * (1 - 2 * @rng.below(2))
      @set(to, Term.integer(value), :integer(value))
    }
    else => @set(to, @heap.variable(), @plain.variable())
  }
}

fn Twins.make_compound(edit self, to: Int, name: Name, from: [Int]) {
  term = @heap.compound(name, from.map(register => @terms[register]))
  @set(to, term, @plain.compound(name, from.map(register => @cells[register])))
}

// Makes a compound whose arguments are new, or come from any register.
fn Twins.make_mixed(edit self, to: Int, name: Name, arity: Int) {
  for register in 7..register_count { @make_simple(register) }
  lowest = if @rng.below(3) == 0 { 0 } else { 7 }
  @make_compound(to, name, List.filled_by(arity, _ => lowest + @rng.below(register_count - lowest)))
}

fn Twins.unify(edit self, a: Int, b: Int) {
  expect @heap.unify(@terms[a], @terms[b]) == @plain.unify(@cells[a], @cells[b])
}

// Register 0 is a list that grows at its front. Register 1 is one that grows at its open end, which
// is register 2. The others are for any term.
fn Twins.step(edit self, number: Int) {
  to = 3 + @rng.below(3)
  from = @rng.below(register_count)
  match @rng.below(100) {
    0..=4 => @make_simple(to)
    5..=19 => @make_mixed(to, @any_name(), @any_arity())
    20..=24 => {
      (name, arity) = (@any_name(), @any_arity())
      @set(to, @heap.fresh_compound(name, arity), @plain.fresh_compound(name, arity))
    }
    25..=34 => if @heap.view(@terms[from]) is :compound(_, arity) {
      index = @rng.below(arity)
      @set(to, @heap.argument(@terms[from], index), @plain.argument(@cells[from], index))
    }
    35..=39 => @unify(to, from)
    40..=54 => if @heap.view(@terms[from]) is :compound(name, arity) {
      @make_mixed(6, name, arity)
      if @rng.below(2) == 0 { @unify(from, 6) } else { @unify(6, from) }
    }
    55..=69 => @make_compound(0, 0, [to, 0])
    70..=79 => {
      @set(7, @heap.variable(), @plain.variable())
      @make_compound(6, 0, [to, 7])
      @unify(2, 6)
      @set(2, @terms[7], @cells[7])
    }
    80..=89 => {
      count = if @rng.below(50) == 0 { from } else { max(from, 3) + @rng.below(2) }
      @heap.push_choice(number, @terms[..count])
      @plain.push_choice(number, @cells[..count])
    }
    90..=93 => @backtrack()
    94..=98 => {
      keep = max(@heap.choice_count() - 1, 0)
      @heap.cut(keep)
      @plain.choices.truncate(keep)
    }
    else => if from < 3 {
      @set(2, @heap.variable(), @plain.variable())
      @set(from, @terms[2], @cells[2])
    }
  }
}

fn Twins.backtrack(edit self) {
  expect @heap.backtrack(edit @terms) == @plain.backtrack(edit @cells)
  expect @terms.size == @cells.size
  @terms.grow_to(register_count, Term.atom(0))
  @cells.grow_to(register_count, :functor(0, 0))
}

fn Twins.expect_same_registers(self) {
  expect @heap.size() == @plain.cells.size and @heap.trail_size() == @plain.trail.size
  expect @terms.map(term => @heap.view(term)) == @cells.map(cell => @plain.view(cell))
}

fn Twins.expect_same_terms(self) {
  var pending = List.filled_by(register_count, at => (@terms[at], @cells[at])), seen = Set<Cell>()
  while pending.pop() is some((term, cell)) {
    expect @heap.view(term) == @plain.view(cell)
    if @heap.view(term) is :compound(_, arity) and not seen.has(cell) {
      seen.add(cell)
      for at in 0..arity {
        pending.push((@heap.argument(term, at), @plain.argument(cell, at)))
      }
    }
  }
}

fn Twins.collect(edit self) {
  expect @heap.collect(edit @terms) == @plain.collect(edit @cells)
  expect @plain.choices.map(saved => saved.boundary)
    == List.filled_by(@heap.choice_count(), choice => @heap.boundary(choice))
  @expect_same_terms()
}

fn expect_same_search(seed: Int, max_bits: Int, steps: Int) {
  var twins = Twins { rng: random.new(seed), max_bits }
  for number in 0..steps {
    twins.step(number)
    if twins.heap.is_collection_due() or twins.rng.below(150) == 0 { twins.collect() }
    twins.expect_same_registers()
  }

  while twins.heap.choice_count() > 0 {
    twins.backtrack()
    twins.expect_same_registers()
    if twins.rng.below(10) == 0 { twins.collect() }
  }
}

test "a search gives just what the plain heap does" (seed: Int) {
  expect_same_search(seed, each(4, 31, 60), 1000)
}

test "so does one that keeps many thousands of cells" {
  set_time_limit(120s)
  expect_same_search(each(1..=3), each(4, 60), 20_000)
}
