// What an engine can see of a state, and why a collection doesn't change that. Nothing here is
// compiled.

import ../cell { Cell }
import ./collection { is_moved_copy }
import ./compaction { has, live_below, relocated }
import ./reach { is_closed, reached }
import ./state { State, argument_count, is_term, is_well_formed, resolved, unbound }
import ./tree { at_path }

// One of a state's roots, and a path of argument indexes from it.
pub spec data Place { root: Int, path: List<Int> }

pub spec fn at_place(seen: State, place: Place) -> Cell? {
  at_path(seen.cells, try seen.roots.get(place.root), place.path)
}

pub spec fn variable_at(seen: State, place: Place) -> Int? {
  found = try at_place(seen, place)
  if found.is_reference() { found.address() } else { none }
}

// Whether two states have the same constant or functor in every place, or else both have a
// variable. Their addresses may differ, but not which variables are the same, or which is the
// older.
pub spec fn read_the_same(a: State, b: State) -> Bool {
  opaque

  a.roots.size == b.roots.size
    and (every place: Place {
      if variable_at(a, place) is none {
        at_place(a, place) == at_place(b, place)
      } else {
        variable_at(b, place) is not none
      }
    })
    and every one: Place {
      every other: Place {
        if variable_at(a, one) is some(x) and variable_at(a, other) is some(y) {
          (x < y) == ((variable_at(b, one) else 0) < (variable_at(b, other) else 0))
        }
      }
    }
}

// Whether every variable that a state can see has this address or a higher one.
pub spec fn has_variables_from(seen: State, start: Int) -> Bool {
  opaque

  every place: Place {
    if variable_at(seen, place) is some(address) { address >= start }
  }
}

pub proof fn reading_the_same_carries_over(a: State, b: State, c: State) {
  require read_the_same(a, b), read_the_same(b, c)
  claim read_the_same(a, c)
}

spec fn is_reached(seen: State, term: Cell) -> Bool {
  is_term(seen.cells, term) and (not term.is_pointer() or has(reached(seen), term.address()))
}

spec fn is_move(before: State, after: State, live: [Bool]) -> Bool {
  before.is_valid()
    and is_closed(before.cells, reached(before))
    and is_moved_copy(before, after, live)
}

proof fn a_moved_term_has_the_moved_value(before: State, after: State, live: [Bool], term: Cell) {
  require is_move(before, after, live), is_reached(before, term)
  decreases if term.is_reference() { term.address() + 1 } else { 0 }
  claim is_reached(before, resolved(before.cells, term))
  claim resolved(after.cells, relocated(live, term))
    == relocated(live, resolved(before.cells, term))

  if term.is_reference() {
    next = before.cells[term.address()]
    prove after.cells.get(relocated(live, term).address()) == relocated(live, next)
    if next.is_reference() and next != term {
      a_moved_term_has_the_moved_value(before, after, live, next)
    }
  }
}

proof fn a_moved_term_has_the_moved_tree(
  before: State,
  after: State,
  live: [Bool],
  term: Cell,
  path: [Int],
) {
  spec moved = at_path(after.cells, relocated(live, term), path)

  require is_move(before, after, live), is_reached(before, term)
  decreases path.size

  claim if at_path(before.cells, term, path) is some(found) {
    moved == relocated(live, found)
      and (not found.is_pointer() or found.is_reference() and has(live, found.address()))
  } else {
    moved is none
  }

  a_moved_term_has_the_moved_value(before, after, live, term)
  value = resolved(before.cells, term)
  if value.is_compound() {
    start = value.address()
    functor = before.cells[start]
    prove state.is_whole(before.cells, start)
      and after.cells.get(live_below(live, start)) == functor
    if path.size > 0 and 0 <= path[0] < argument_count(functor) {
      address = start + 1 + path[0]
      compaction.a_live_run_stays_together(live, start, address)
      prove relocated(live, unbound(address)) == unbound(live_below(live, start) + 1 + path[0])
      a_moved_term_has_the_moved_tree(before, after, live, unbound(address), path[1..])
    }
  }
}

pub proof fn a_moved_copy_reads_the_same(before: State, after: State, live: [Bool]) {
  require before.is_valid(), is_moved_copy(before, after, live)
  claim read_the_same(before, after)

  reach.what_is_reached_is_closed(before)
  prove every place: Place {
    if variable_at(before, place) is some(address) {
      has(live, address) and variable_at(after, place) == live_below(live, address)
    } else {
      at_place(before, place) == at_place(after, place)
    }
  } by {
    if 0 <= place.root < before.roots.size {
      a_moved_term_has_the_moved_tree(before, after, live, before.roots[place.root], place.path)
    }
  }

  compaction.sliding_keeps_every_order(live, live.size)
}
