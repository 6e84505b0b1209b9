// What the claims mean by the cells that a state can reach. Nothing here is compiled.

import ../cell { Cell }
import ./compaction { has }
import ./state { State, argument_count }

// A pointer leads to its target, and a functor to its arguments.
pub spec fn leads_to(cells: [Cell], from: Int, to: Int) -> Bool {
  0 <= from < cells.size
    and if cells[from].is_pointer() {
      to == cells[from].address()
    } else {
      from < to <= from + argument_count(cells[from])
    }
}

spec data Steps { count: Int }

spec fn reaches_in(state: State, address: Int, steps: Int) -> Bool {
  decreases max(steps, 0)

  if steps <= 0 {
    return any root in state.roots { root.is_pointer() and root.address() == address }
  }

  any from in 0..state.cells.size {
    reaches_in(state, from, steps - 1) and leads_to(state.cells, from, address)
  }
}

pub spec fn reaches(state: State, address: Int) -> Bool {
  opaque

  any steps: Steps { reaches_in(state, address, steps.count) }
}

// Whether no cell in the set leads out of it.
pub spec fn is_closed(cells: [Cell], set: [Bool]) -> Bool {
  opaque

  every from in 0..cells.size {
    if has(set, from) {
      (not cells[from].is_pointer() or has(set, cells[from].address()))
        and every to in from + 1..from + 1 + argument_count(cells[from]) { has(set, to) }
    }
  }
}

pub spec fn has_targets(set: [Bool], terms: [Cell]) -> Bool {
  every term in terms { not term.is_pointer() or has(set, term.address()) }
}

pub spec fn reached(state: State) -> [Bool] {
  opaque

  claim result.size == state.cells.size
  claim every address in 0..result.size { result[address] == reaches(state, address) }

  range_list(0, state.cells.size).map(address => reaches(state, address))
}

proof fn some_steps_reach(state: State, address: Int, steps: Steps) {
  require reaches_in(state, address, steps.count)
  claim reaches(state, address)
}

pub proof fn a_step_reaches(state: State, from: Int, to: Int) {
  require reaches(state, from), leads_to(state.cells, from, to)
  claim reaches(state, to)

  prove every steps: Steps {
    if reaches_in(state, from, steps.count) { reaches(state, to) }
  } by {
    some_steps_reach(state, to, Steps { count: max(steps.count, 0) + 1 })
  }
}

pub proof fn what_is_reached_is_closed(state: State) {
  require state.is_valid()
  claim is_closed(state.cells, reached(state)) and has_targets(reached(state), state.roots)

  prove every root in state.roots {
    if root.is_pointer() { reaches(state, root.address()) }
  }

  prove every from in 0..state.cells.size {
    if reaches(state, from) and state.cells[from].is_pointer() {
      reaches(state, state.cells[from].address())
    }
  } by {
    a_step_reaches(state, from, state.cells[from].address())
  }

  prove every from in 0..state.cells.size {
    every to in from + 1..from + 1 + argument_count(state.cells[from]) {
      if reaches(state, from) { reaches(state, to) }
    }
  }
}

// A set has all that a state reaches, if it has the roots' targets and no reached cell leads out of
// it.
pub spec fn holds_all(state: State, set: [Bool]) -> Bool {
  has_targets(set, state.roots) and every from in 0..state.cells.size {
    every to in 0..state.cells.size {
      if has(set, from) and reaches(state, from) and leads_to(state.cells, from, to) {
        has(set, to)
      }
    }
  }
}

proof fn steps_stay_inside(state: State, set: [Bool], address: Int, steps: Int) {
  require holds_all(state, set), 0 <= address < state.cells.size, reaches_in(state, address, steps)
  decreases max(steps, 0)
  claim has(set, address)

  if steps > 0 {
    prove every from in 0..state.cells.size {
      if reaches_in(state, from, steps - 1) { has(set, from) and reaches(state, from) }
    } by {
      steps_stay_inside(state, set, from, steps - 1)
    }
  }
}

pub proof fn nothing_else_is_reached(state: State, set: [Bool]) {
  require holds_all(state, set)
  claim every address in 0..state.cells.size {
    if reaches(state, address) { has(set, address) }
  } by {
    prove every steps: Steps {
      if reaches_in(state, address, steps.count) { has(set, address) }
    } by {
      steps_stay_inside(state, set, address, steps.count)
    }
  }
}
