// The goals that a search has left to run. They're a term in the heap, so a choice saves them all
// as one root. That term is either $goals(Goal, CutLevel, Rest), or $done if there are none.
//
// CutLevel is how many choices to keep if the goal is a cut. It's $keep_all if a cut there drops
// none.

import termheap { Term, TermHeap }
import ./syntax { Known }

const goal_argument = 0
const cut_level_argument = 1
const rest_argument = 2

pub fn empty() -> Term { Term.atom(Known.done.number()) }

// Puts a goal in front of the rest. With no cut level, a cut there keeps every choice.
pub inline fn prepend(edit heap: TermHeap, goal: Term, cut_level: Size?, rest: Term) -> Term {
  level = if cut_level is some(kept) {
    Term.integer(kept)
  } else {
    Term.atom(Known.keep_all.number())
  }

  heap.compound(Known.goals.number(), [goal, level, rest])
}

pub fn is_empty(heap: TermHeap, goals: Term) -> Bool { heap.view(goals) is :atom(_) }

pub fn first(heap: TermHeap, goals: Term) -> Term { heap.argument(goals, goal_argument) }

pub fn first_cut_level(heap: TermHeap, goals: Term) -> Size? {
  :integer(kept) = heap.view(heap.argument(goals, cut_level_argument)) else return none
  kept
}

pub fn after_first(heap: TermHeap, goals: Term) -> Term { heap.argument(goals, rest_argument) }
