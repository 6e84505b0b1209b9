// When the cells of a snapshot are an image of a term in a heap, and why the two then look the
// same. A save and a load both make such a pair. Nothing here is compiled.

import ../cell { Cell }
import ./appearance { Place, at_place, read_the_same, variable_at }
import ./state {
  State, argument_count, is_header, is_term, is_value, is_well_formed, resolved, unbound,
}
import ./tree { at_path }

// Whether some cells and a root are a term with no bound variables, as a snapshot's are.
pub spec fn is_resolved_term(cells: [Cell], root: Cell) -> Bool {
  is_well_formed(cells)
    and is_term(cells, root)
    and is_value(cells, root)
    and every held in cells { is_value(cells, held) }
}

// Whether `held` is the same as `value`, except that its address is a place in `sources`.
pub spec fn stands_for(sources: [Int], held: Cell, value: Cell) -> Bool {
  if held.is_pointer() {
    value.is_pointer()
      and value.count() == held.count()
      and 0 <= held.address() < sources.size
      and sources[held.address()] == value.address()
  } else {
    value == held
  }
}

// Whether the sources are addresses in `cells`, and each functor's is followed by its arguments'.
pub spec fn has_whole_compounds(cells: [Cell], sources: [Int]) -> Bool {
  every at in 0..sources.size {
    0 <= sources[at] < cells.size
      and at + argument_count(cells[sources[at]]) < sources.size
      and every later in at + 1..at + 1 + argument_count(cells[sources[at]]) {
        sources[later] == sources[at] + later - at
      }
  }
}

// Whether each cell of `image` stands for the value at its source, and its variables are in order.
pub spec fn is_image(image: [Cell], cells: [Cell], sources: [Int]) -> Bool {
  is_well_formed(cells)
    and sources.size == image.size <= 1 << 56
    and has_whole_compounds(cells, sources)
    and (every at in 0..image.size {
      stands_for(sources, image[at], resolved(cells, cells[sources[at]]))
        and is_value(image, image[at])
        and not (image[at].is_reference() and image[at].address() > at)
    })
    and every newer in 0..image.size {
      every older in 0..newer {
        if image[older] == unbound(older) and image[newer] == unbound(newer) {
          sources[older] < sources[newer]
        }
      }
    }
}

// The value of any cell is a term, unless the cell is a functor.
pub proof fn cells_have_values(cells: [Cell], address: Int) {
  spec value = resolved(cells, cells[address])

  require is_well_formed(cells), 0 <= address < cells.size

  claim if is_header(cells[address]) {
    value == cells[address]
  } else {
    is_term(cells, value) and is_value(cells, value) and value == resolved(cells, unbound(address))
  }

  if not is_header(cells[address]) { state.terms_have_values(cells, cells, cells[address]) }
}

proof fn a_stand_in_is_a_term(
  image: [Cell],
  cells: [Cell],
  sources: [Int],
  held: Cell,
  value: Cell,
) {
  require is_image(image, cells, sources), is_term(cells, value)
  require stands_for(sources, held, value), is_value(image, held)
  claim is_term(image, held)
  claim if held.is_compound() { image[held.address()] == cells[value.address()] }
}

proof fn an_image_is_well_formed(image: [Cell], cells: [Cell], sources: [Int]) {
  require is_image(image, cells, sources)
  claim is_well_formed(image)

  prove every at in 0..image.size {
    argument_count(image[at]) == argument_count(cells[sources[at]])
      and (is_header(image[at]) or is_term(image, image[at]))
  } by {
    cells_have_values(cells, sources[at])
  }
}

proof fn an_image_has_the_same_tree(
  image: [Cell],
  cells: [Cell],
  sources: [Int],
  root: Cell,
  term: Cell,
  path: [Int],
) {
  spec held = resolved(image, root)
  spec value = resolved(cells, term)

  require is_image(image, cells, sources), is_well_formed(image)
  require is_term(cells, value), is_value(image, held), stands_for(sources, held, value)
  decreases path.size

  claim if at_path(image, root, path) is some(found) {
    at_path(cells, term, path) is some(original)
      and stands_for(sources, found, original)
      and is_value(image, found)
      and not found.is_compound()
  } else {
    at_path(cells, term, path) is none
  }

  a_stand_in_is_a_term(image, cells, sources, held, value)
  if held.is_compound() and path.size > 0 and 0 <= path[0] < argument_count(image[held.address()]) {
    at = held.address() + 1 + path[0]
    source = value.address() + 1 + path[0]
    prove state.is_whole(cells, value.address()) and state.is_whole(image, held.address())
    prove sources[at] == source
    cells_have_values(cells, source)
    an_image_has_the_same_tree(image, cells, sources, unbound(at), unbound(source), path[1..])
  }
}

pub proof fn an_image_reads_the_same(
  image: [Cell],
  cells: [Cell],
  sources: [Int],
  root: Cell,
  term: Cell,
) {
  spec copied = State { cells: image, roots: [root] }
  spec original = State { cells, roots: [term] }

  require is_image(image, cells, sources), is_term(cells, term)
  require is_value(image, root), stands_for(sources, root, resolved(cells, term))

  claim is_resolved_term(image, root)
  claim read_the_same(original, copied) and read_the_same(copied, original)
  claim every place: Place {
    if variable_at(original, place) is some(address) { sources.has(address) }
  }

  an_image_is_well_formed(image, cells, sources)
  state.terms_have_values(cells, cells, term)
  a_stand_in_is_a_term(image, cells, sources, root, resolved(cells, term))
  prove every place: Place {
    if variable_at(copied, place) is some(at) {
      0 <= at < image.size
        and image[at] == unbound(at)
        and variable_at(original, place) == sources[at]
    } else {
      at_place(copied, place) == at_place(original, place)
    }
  } by {
    an_image_has_the_same_tree(image, cells, sources, root, term, place.path)
  }
}
