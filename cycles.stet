// Finds the compounds of a snapshot that lead to a cycle.

part of snapshot

// A compound is endless if it leads to a cycle, and is open while its arguments are being searched.
type Progress = unseen | open | finite | endless

// Whether the term has a compound that contains itself, so that writing it out would never end.
pub fn Snapshot.is_cyclic(self) -> Bool {
  if not @root.is_compound() { return false }

  var progress = List.filled(@cells.size, Progress.unseen)
  classify_compounds(@cells, @root.address(), edit progress, _ => {})
  progress[@root.address()] is :endless
}

// Marks each compound's address in `progress` as finite or endless. It calls `on_finite` with each
// finite one, after those of its arguments.
//
// It searches depth first, so that a compound is finished after its arguments. If one of those is
// still open then, there's a cycle.
inline fn classify_compounds(
  cells: [Cell],
  root_address: Int,
  edit progress: [Progress],
  on_finite: fn(Int),
) {
  var stack: List<Int> = [root_address]
  while stack.pop() is some(address) {
    arguments = arguments_at(cells, address)
    if progress[address] is :unseen {
      progress[address] = :open
      stack.push(address)
      for held in arguments {
        if held.is_compound() and progress[held.address()] is :unseen { stack.push(held.address()) }
      }
    } else if progress[address] is :open {
      is_finite =
        arguments.all(held => not held.is_compound() or progress[held.address()] is :finite)
      progress[address] = if is_finite { :finite } else { :endless }
      if is_finite { on_finite(address) }
    }
  }
}

inline fn arguments_at(cells: [Cell], address: Int) -> [Cell] {
  cells[address + 1..address + 1 + cells[address].arity()]
}
