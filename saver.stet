// Copies a term out of a heap, breadth first. It only reads the heap, and keeps what it has seen in
// maps, so its time doesn't depend on the heap's size.

part of snapshot

type Saver {
  // The heap address of each cell of the compounds that have been found.
  sources: List<Int> = [],

  // Where each of those compounds starts in `sources`, by its heap address.
  starts: Map<Int, Size> = Map(),

  // The values of the bound variables that lead to other variables, by address. Without these, a
  // term that refers many times to one long chain would take quadratic time.
  chain_ends: Map<Int, Cell> = Map(),
}

internal fn Snapshot.of(cells: Cells, term: Cell) -> Snapshot {
  var saver = Saver {}, drafts = List<Cell>()
  root = saver.draft(cells, term)
  while drafts.size < saver.sources.size {
    drafts.push(saver.draft(cells, cells.get(saver.sources[drafts.size])))
  }

  variables = variables_in(root, drafts)
  var saved = List.filled_by(variables.size, place => Cell.reference(place))
  saved.reserve(drafts.size)
  for draft in drafts { saved.push(finished(draft, variables)) }
  Snapshot { cells: saved, root: finished(root, variables) }
}

// Returns a cell's value as it's kept until all the variables are known. A variable still has its
// heap address, and a compound has its place in `sources`.
inline fn Saver.draft(edit self, cells: Cells, held: Cell) -> Cell {
  value = @resolve(cells, held)
  if not value.is_compound() { return value }

  address = value.address()
  start = @starts.get_or_insert(address, @sources.size)
  if start == @sources.size {
    for source in address..address + 1 + cells.arity_of(value) { @sources.push(source) }
  }

  value.with_address(start)
}

inline fn Saver.resolve(edit self, cells: Cells, start: Cell) -> Cell {
  var held = start, links = List<Int>()
  while held.is_reference() {
    next = cells.get(held.address())
    if next == held { break }
    if not next.is_reference() {
      held = next
    } else if @chain_ends.get(held.address()) is some(end) {
      held = end
    } else {
      links.push(held.address())
      held = next
    }
  }

  for link in links { @chain_ends[link] = held }
  held
}

// The heap addresses of a term's variables, oldest first.
fn variables_in(root: Cell, drafts: [Cell]) -> List<Int> {
  var addresses = List<Int>()
  if root.is_reference() { addresses.push(root.address()) }
  for draft in drafts {
    if draft.is_reference() { addresses.push(draft.address()) }
  }

  addresses.sort_by_int(address => address)
  addresses.dedup()
  addresses
}

inline fn finished(draft: Cell, variables: [Int]) -> Cell {
  if not draft.is_reference() { return raised(draft, variables.size) }
  Cell.reference(variables.partition_point(address => address < draft.address()))
}
