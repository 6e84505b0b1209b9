// Follows bound variables to their values, and remembers where each chain of them ended. Without
// that, many references to one long chain would take quadratic time.
//
// A newer state keeps an older one's bindings, and may add to the chains. So what was an end in one
// choice is still a shortcut in the next.

import ./cell { Cell }
import ./reader { Reader }
import ./specs/state { is_header, is_term, is_well_formed, resolved, unbound }

pub type Shortcuts {
  // The keys are the addresses of links, which are bound variables that lead to other variables.
  ends: Map<Int, Cell> = Map(),

  // The links of the latest walk. It's kept here so that a walk seldom allocates.
  links: List<Int> = [],
}

pub fn Shortcuts.new() -> Shortcuts { Shortcuts {} }

// Whether each shortcut leads to the same value as its variable does in these cells.
pub spec fn Shortcuts.hold_in(self, heap: [Cell]) -> Bool {
  every address, end in @ends {
    0 <= address < heap.size
      and is_term(heap, unbound(address))
      and is_term(heap, end)
      and resolved(heap, end) == resolved(heap, unbound(address))
  }
}

pub inline fn Shortcuts.resolve(edit self, edit cells: any Reader, start: Cell) -> Cell {
  spec heap = (old cells).contents()
  spec is_usable = (old cells).is_valid()
    and is_well_formed(heap)
    and (old self).hold_in(heap)
    and (is_header(start) or is_term(heap, start))
  claim if is_usable { cells.is_valid() and cells.contents() == heap }
  claim if is_usable {
    @hold_in(heap)
      and result == resolved(heap, start)
      and (is_header(result) or is_term(heap, result))
  }

  proof if is_usable and is_term(heap, start) { state.terms_have_values(heap, heap, start) }
  if not start.is_reference() { return start }

  var held = start
  @links.clear()
  while held.is_reference() {
    invariant if is_usable { cells.is_valid() and cells.contents() == heap }
    invariant if is_usable {
      is_term(heap, held)
        and resolved(heap, held) == resolved(heap, start)
        and every link in @links {
          0 <= link < heap.size
            and is_term(heap, unbound(link))
            and resolved(heap, unbound(link)) == resolved(heap, start)
        }
    }

    next = cells.get(held.address())
    if next == held { break }
    if next.is_reference() {
      @links.push(held.address())
      held = @ends.get(held.address()) else next
    } else {
      held = next
    }
  }

  // The last link is already next to the end.
  _ = @links.pop()
  for link in @links { @ends[link] = held }

  held
}
