// A machine with four registers, which takes arbitrary steps on a TermHeap.

import random
import termheap { Snapshot, Term, TermHeap }

pub const register_count = 4

pub type Register = Int where 0 <= it < register_count
pub type Few = Int where 0 <= it <= 2

// A step that makes a term puts it in its first register.
pub type Step =
  | variable(Register)
  | atom(Register, Few)
  | integer(Register, Few)
  | pair(Register, Register, Register)
  | fresh(Register, Few)
  | argument(Register, Register, Few)
  | unify(Register, Register)
  | push_choice(Register)  // It saves the registers from this one on.
  | backtrack
  | cut(Few)  // It drops this many choices.
  | collect
  | save(Register, Few)  // The machine has three slots for snapshots.
  | load(Register, Few)
  | copy_term(Register, Register)

// Generated lists are short, so this makes the long ones, which build deep stacks of choices.
pub fn random_steps(seed: Int, count: Size) -> List<Step> {
  var rng = random.new(seed)
  List.filled_by(count, _ => {
    a = rng.below(register_count)
    b = rng.below(register_count)
    few = rng.below(3)
    match rng.below(39) {
      0..=3 => Step.variable(a)
      4 => :atom(a, few)
      5 => :integer(a, few)
      6..=9 => :pair(a, b, rng.below(register_count))
      10..=13 => :fresh(a, few)
      14..=17 => :argument(a, b, few % 2)
      18..=24 => :unify(a, b)
      25..=28 => :push_choice(a)
      29..=30 => :backtrack
      31 => :cut(few)
      32..=33 => :save(a, few)
      34..=35 => :load(a, few)
      36 => :copy_term(a, b)
      else => :collect
    }
  })
}

pub data Machine {
  heap: TermHeap = TermHeap.new(),
  registers: List<Term> = List.filled(register_count, Term.atom('a')),
  snapshots: List<Snapshot> = List.filled(3, TermHeap.new().save(Term.atom('a'))),
}

// Copying a term and pairing it with its copy doubles it, so a few dozen steps could fill any
// memory.
pub fn Machine.skips(self, step: Step) -> Bool {
  step is :load(_, _) | :copy_term(_, _) and @heap.size() > 400
}

// Takes a step. It returns 1 or 0 for a unification, and the alternative for a backtrack.
pub fn Machine.run(edit self, step: Step, alternative: Int) -> Int? {
  if @skips(step) { return none }
  match step {
    :variable(to) => @registers[to] = @heap.variable()
    :atom(to, n) => @registers[to] = Term.atom('a' + u32(n))
    :integer(to, n) => @registers[to] = Term.integer(n)
    :pair(to, a, b) => @registers[to] = @heap.compound('f', [@registers[a], @registers[b]])
    :fresh(to, arity) => @registers[to] = @heap.fresh_compound('f', arity)
    :argument(to, from, index) => {
      if @heap.view(@registers[from]) is :compound(_, arity) and index < arity {
        @registers[to] = @heap.argument(@registers[from], index)
      }
    }
    :unify(a, b) => return Int(@heap.unify(@registers[a], @registers[b]))
    :push_choice(first) => @heap.push_choice(alternative, @registers[first..])
    :backtrack => {
      resumed = @heap.backtrack(edit @registers)
      @registers.grow_to(register_count, Term.atom('a'))
      return resumed
    }
    :cut(count) => @heap.cut(max(@heap.choice_count() - count, 0))
    :collect => @heap.collect(edit @registers)
    :save(from, slot) => @snapshots[slot] = @heap.save(@registers[from])
    :load(to, slot) => @registers[to] = @heap.load(@snapshots[slot])
    :copy_term(to, from) => @registers[to] = @heap.copy_term(@registers[from])
  }

  none
}
