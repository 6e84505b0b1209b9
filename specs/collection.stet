// What the claims mean by a collection. Nothing here is compiled.

import ../cell { Cell }
import ../choice { Choice }
import ./compaction { has, is_compacted, live_below, origin, relocated }
import ./model { Model, is_trailed }
import ./reach { has_targets, is_closed, reached }
import ./state { State, argument_count, is_header, is_term, is_well_formed, unbound }

part proofs/early_reset, proofs/trail, proofs/relocation

// A heap, and the terms that its engine holds.
pub spec data Search { heap: Model, roots: List<Cell> }

pub spec fn Search.is_valid(self) -> Bool {
  @heap.is_valid() and every root in @roots { is_term(@heap.cells, root) }
}

// The states are numbered from the oldest choice's, and the last is the current one.
pub spec fn Search.state(self, number: Int) -> State {
  if number < @heap.choices.size {
    @heap.saved(number)
  } else {
    State { cells: @heap.cells, roots: @roots }
  }
}

// The cells that are reached by the state `oldest`, or by a newer one. Each goes by what it sees.
pub spec fn Search.live_from(self, oldest: Int) -> [Bool] {
  opaque

  claim result.size == @heap.cells.size
  claim every address in 0..result.size {
    result[address]
      == any number in oldest..@heap.choices.size + 1 { has(reached(@state(number)), address) }
  }

  range_list(0, @heap.cells.size).map(address => {
    any number in oldest..@heap.choices.size + 1 { has(reached(@state(number)), address) }
  })
}

// Whether a backtrack to this state would unbind the address.
pub spec fn Search.undoes(self, number: Int, address: Int) -> Bool {
  0 <= number < @heap.choices.size
    and address < @heap.choices[number].boundary
    and is_trailed(@heap.trail, @heap.choices[number].trail_start, address)
}

pub spec fn only_unbinds(before: [Cell], after: [Cell]) -> Bool {
  after.size == before.size and every address in 0..before.size {
    after[address] == before[address]
      or (after[address] == unbound(address) and not is_header(before[address]))
  }
}

// Whether `cells` are the heap's, but for bindings that no state which sees them can reach.
pub spec fn Search.allows_resets(self, cells: [Cell]) -> Bool {
  opaque

  only_unbinds(@heap.cells, cells) and every number in 0..@heap.choices.size + 1 {
    every address in 0..cells.size {
      if has(reached(@state(number)), address) {
        cells[address] == @heap.cells[address] or @undoes(number, address)
      }
    }
  }
}

// Whether every binding since a choice has been reset, unless a newer state reaches it.
pub spec fn Search.has_reset_since(self, choice: Int, cells: [Cell]) -> Bool {
  every address in 0..cells.size {
    if @undoes(choice, address) {
      cells[address] == unbound(address) or has(@live_from(choice + 1), address)
    }
  }
}

// Whether a backtrack would undo this trail entry's binding, and not free its cell anyway.
pub spec fn is_needed(heap: Model, at: Int) -> Bool {
  0 <= at < heap.trail.size
    and heap.cells.get(heap.trail[at]) != unbound(heap.trail[at])
    and any saved in heap.choices { saved.trail_start <= at and heap.trail[at] < saved.boundary }
}

pub spec fn has_no_needless_trail(heap: Model) -> Bool {
  every at in 0..heap.trail.size { is_needed(heap, at) }
}

// Whether `after` has all that `before` reaches, with nothing changed but the addresses.
pub spec fn is_moved_copy(before: State, after: State, live: [Bool]) -> Bool {
  after.roots == before.roots.map(root => relocated(live, root))
    and after.cells.size == live_below(live, before.cells.size)
    and every address in 0..before.cells.size {
      if has(reached(before), address) {
        has(live, address)
          and after.cells.get(live_below(live, address)) == relocated(live, before.cells[address])
      }
    }
}

// Whether this is what collecting `before` should give.
pub spec fn Search.is_collected(self, before: Search) -> Bool {
  live = before.live_from(0)
  count = before.heap.choices.size
  @heap.choices.size == count
    // Each state is as it was, and the heap has just the cells that one of them reaches.
    and (every number in 0..count + 1 { is_moved_copy(before.state(number), @state(number), live) })
    // A boundary goes down by the number of cells that were freed below it.
    and (every choice, saved in @heap.choices {
      saved.boundary == live_below(live, before.heap.choices[choice].boundary)
        and saved.alternative == before.heap.choices[choice].alternative
    })
    // The trail has only bindings that a backtrack has to undo, and that a newer state reaches.
    and has_no_needless_trail(@heap)
    and every choice in 0..count {
      every address in 0..live.size {
        if live[address] and @undoes(choice, live_below(live, address)) {
          has(before.live_from(choice + 1), address)
        }
      }
    }
}
