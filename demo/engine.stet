// A depth-first Prolog engine on a TermHeap.
//
// Its state in the heap is two roots: the goals that are left, and the query's answer.

import termheap { Arity, Integer, Name, Snapshot, Term, TermHeap }
import ./goals
import ./printer
import ./syntax { Known, Pattern, Program }

const goals_root = 0
const answer_root = 1

pub type Collecting = off | when_due | at_every_step
pub type RunError = not_callable | not_an_integer | overflow | cyclic_answer

pub data Outcome { answers: List<Text> = [], peak_cells: Size = 0, bindings_reset: Size = 0 }

// What to do with the first goal. A call comes with the index of the clause to try, if the goal has
// clauses.
type Action = call(Size) | finish_findall

// A choice keeps its action as a number, which is this or a clause's index.
const finish_findall_alternative = -1

fn Action.alternative(self) -> Int {
  match self {
    :call(clause_index) => clause_index
    :finish_findall => finish_findall_alternative
  }
}

fn Action.from_alternative(alternative: Int) -> Action {
  if alternative == finish_findall_alternative { :finish_findall } else { :call(alternative) }
}

type Engine {
  heap: TermHeap,
  roots: List<Term>,

  // The variables of the clause that's being tried. No collection happens while they're in use.
  variables: List<Term?> = [],

  // The solutions so far of each findall that's under way, with the innermost last.
  gathered: List<List<Snapshot>> = [],
}

// Finds every answer to query(Answer).
pub fn solve(program: Program, query: Name, collecting: Collecting) -> Outcome {
  var heap = TermHeap.new(min_growth: 256)
  answer = heap.variable()
  goal = heap.compound(query, [answer])
  start = goals.prepend(edit heap, goal, cut_level: 0, rest: goals.empty())

  var engine = Engine { heap, roots: [start, answer] }
  var outcome = Outcome {}
  var action = Action.call(0)
  loop {
    outcome.peak_cells = max(outcome.peak_cells, engine.heap.size())
    if engine.should_collect(collecting) {
      outcome.bindings_reset += engine.heap.collect(edit engine.roots).bindings_reset
    }

    if goals.is_empty(engine.heap, engine.roots[goals_root]) {
      found = engine.heap.save(engine.roots[answer_root])
      text = printer.text_of(found, program.names) else fail RunError.cyclic_answer
      outcome.answers.push(text)
    } else if engine.step(program, action) {
      action = :call(0)
      continue
    }

    alternative = engine.heap.backtrack(edit engine.roots) else return outcome
    action = Action.from_alternative(alternative)
  }
}

fn Engine.should_collect(self, collecting: Collecting) -> Bool {
  match collecting {
    :off => false
    :when_due => @heap.is_collection_due()
    :at_every_step => true
  }
}

// Returns false to backtrack, as do the methods that it calls.
fn Engine.step(edit self, program: Program, action: Action) -> Bool {
  goal = goals.first(@heap, @roots[goals_root])
  match action {
    :call(clause_index) => @call(program, goal, clause_index)
    :finish_findall => @finish_findall(goal)
  }
}

// Saves a choice, so that the search comes back to these goals and takes this action.
fn Engine.try_later(edit self, action: Action) { @heap.push_choice(action.alternative(), @roots) }

fn Engine.drop_first_goal(edit self) {
  @roots[goals_root] = goals.after_first(@heap, @roots[goals_root])
}

// The program's clauses replace a built-in goal of the same name and arity.
fn Engine.call(edit self, program: Program, goal: Term, clause_index: Size) -> Bool {
  (name, arity) = match @heap.view(goal) {
    :atom(name) => (name, 0)
    :compound(name, arity) => (name, arity)
    else => fail RunError.not_callable
  }

  clauses = program.clauses.get((name, arity)) else return @call_built_in(goal, name, arity)
  cut_level = @heap.choice_count()
  if clause_index + 1 < clauses.size { @try_later(:call(clause_index + 1)) }
  @enter(clauses[clause_index], goal, cut_level)
}

// Unifies the first goal with a clause's head, and replaces it with the clause's body.
fn Engine.enter(edit self, clause: syntax.Clause, goal: Term, cut_level: Size) -> Bool {
  @variables.clear()
  @variables.grow_to(clause.variable_count, none)
  head = @build(clause.head)
  if not @heap.unify(head, goal) { return false }

  var rest = goals.after_first(@heap, @roots[goals_root])
  for pattern in reverse clause.body {
    subgoal = @build(pattern)

    // A goal that's written as a variable drops no choice, even if it turns out to be a cut.
    level: Size? = if pattern is :variable(_) { none } else { cut_level }
    rest = goals.prepend(edit @heap, subgoal, level, rest)
  }

  @roots[goals_root] = rest
  true
}

fn Engine.build(edit self, pattern: Pattern) -> Term {
  match pattern {
    :variable(index) => {
      variable = @variables[index] else @heap.variable()
      @variables[index] = variable
      variable
    }
    :integer(value) => Term.integer(value)
    :compound(name, patterns) => {
      arguments = patterns.map(argument => @build(argument))
      @heap.compound(name, arguments)
    }
  }
}

fn Engine.call_built_in(edit self, goal: Term, name: Name, arity: Arity) -> Bool {
  known = Known.from_number(name) else fail RunError.not_callable
  has_succeeded = match (known, arity) {
    (:cut, 0) => @cut()
    (:less, 2) => @integer_at(goal, 0) < @integer_at(goal, 1)
    (:plus, 3) => @plus(goal)
    (:copy_term, 2) => @copy_term(goal)
    (:gather, 1) => @gather(goal)
    (:findall, 3) => {
      @start_findall(goal)
      return true  // The goal is only dropped when the findall finishes.
    }
    else => fail RunError.not_callable
  }

  if has_succeeded { @drop_first_goal() }
  has_succeeded
}

fn Engine.cut(edit self) -> Bool {
  if goals.first_cut_level(@heap, @roots[goals_root]) is some(level) { @heap.cut(level) }
  true
}

fn Engine.plus(edit self, goal: Term) -> Bool {
  sum = Integer.of(@integer_at(goal, 0) + @integer_at(goal, 1)) else fail RunError.overflow
  @heap.unify(@heap.argument(goal, 2), Term.integer(sum))
}

fn Engine.copy_term(edit self, goal: Term) -> Bool {
  copied = @heap.copy_term(@heap.argument(goal, 0))
  @heap.unify(@heap.argument(goal, 1), copied)
}

// Replaces all the goals with the findall's own, followed by $gather(Template), which saves a
// solution and fails. When there are no more, the search is back at this choice, which a cut inside
// keeps.
fn Engine.start_findall(edit self, findall: Term) {
  @try_later(:finish_findall)
  @gathered.push([])
  gather = @heap.compound(Known.gather.number(), [@heap.argument(findall, 0)])
  cut_level = @heap.choice_count()
  rest = goals.prepend(edit @heap, gather, cut_level, goals.empty())
  goal = @heap.argument(findall, 1)
  @roots[goals_root] = goals.prepend(edit @heap, goal, cut_level, rest)
}

fn Engine.gather(edit self, goal: Term) -> Bool {
  @gathered[@gathered.size - 1].push(@heap.save(@heap.argument(goal, 0)))
  false
}

fn Engine.finish_findall(edit self, findall: Term) -> Bool {
  @drop_first_goal()
  solutions = @gathered.pop() else panic("the findall was started")
  items = solutions.map(solution => @heap.load(solution))
  var list = Term.atom(Known.empty_list.number())
  for item in reverse items { list = @heap.compound(Known.pair.number(), [item, list]) }
  @heap.unify(@heap.argument(findall, 2), list)
}

inline fn Engine.integer_at(self, term: Term, index: Int) -> Integer {
  :integer(value) = @heap.view(@heap.argument(term, index)) else fail RunError.not_an_integer
  value
}
