// Hashes a snapshot, using only what being alike keeps: what each path leads to, and which paths
// lead to the same variable.
//
// It relies on the compounds being in breadth-first order. A scan then meets things in the order of
// the shortest, leftmost path to each, which sharing and unrolling don't change.

part of snapshot

// How many levels of itself an endless compound's hash covers. Each takes a pass over them all.
const endless_depth = 8

// A compound is endless if it leads to a cycle, and is open while its arguments are being hashed.
type Progress = unseen | open | finite | endless

// Both lists are indexed by the address of a variable or a compound.
type Hasher { hashes: List<u64>, progress: List<Progress> }

// Snapshots that are alike have the same hash. Every name and integer counts, however deep it lies.
pub fn Snapshot.hash(self) -> u64 {
  if not @root.is_compound() { return scrambled(@root) }

  first = @root.address()
  var hasher = Hasher.new(@cells, first)
  if hasher.progress[first] is :finite { hasher.hashes[first] } else { hasher.hash_endless(@cells) }
}

// Whether the term has a compound that contains itself, so that writing it out would never end.
pub fn Snapshot.is_cyclic(self) -> Bool {
  if not @root.is_compound() { return false }

  first = @root.address()
  Hasher.new(@cells, first).progress[first] is :endless
}

// Finds the endless compounds, and hashes everything else. The compounds start at `first`.
inline fn Hasher.new(cells: [Cell], first: Int) -> Hasher {
  var hasher = Hasher {
    hashes: List.filled(cells.size, u64(0)),
    progress: List.filled(cells.size, Progress.unseen),
  }

  hasher.number_variables(cells[first..])
  hasher.hash_finite_compounds(cells, first)
  hasher
}

// A variable's hash says how many others are met before it.
fn Hasher.number_variables(edit self, compounds: [Cell]) {
  var count: Size = 0
  for held in compounds {
    if held.is_reference() and @progress[held.address()] is :unseen {
      @hashes[held.address()] = scrambled(Cell.reference(count))
      @progress[held.address()] = :finite
      count += 1
    }
  }
}

// Searches depth first, so that a compound is finished after its arguments. If one of those is
// still open then, there's a cycle.
fn Hasher.hash_finite_compounds(edit self, cells: [Cell], first: Int) {
  var stack: List<Int> = [first]
  while stack.pop() is some(address) {
    arguments = arguments_at(cells, address)
    if @progress[address] is :unseen {
      @progress[address] = :open
      stack.push(address)
      for held in arguments {
        if held.is_compound() and @progress[held.address()] is :unseen {
          stack.push(held.address())
        }
      }
    } else if @progress[address] is :open {
      is_finite =
        arguments.all(held => not held.is_pointer() or @progress[held.address()] is :finite)
      @progress[address] = if is_finite { :finite } else { :endless }
      if is_finite { @hashes[address] = @hash_compound(cells, address) }
    }
  }
}

// Hashes the top levels of each endless compound, and then the different results, in order.
// Unrolling a cycle only repeats them.
fn Hasher.hash_endless(edit self, cells: [Cell]) -> u64 {
  var addresses = List<Int>()
  for address, progress in @progress {
    if progress is :endless { addresses.push(address) }
  }

  // A pass reads only the hashes of the pass before, or they'd depend on where the cycles close.
  for _ in 0..endless_depth {
    deeper = addresses.map(address => @hash_compound(cells, address))
    for at, address in addresses { @hashes[address] = deeper[at] }
  }

  var hash: u64 = 0
  for different in Set.of(addresses.map(address => @hashes[address])) {
    hash = splitmix.mix(hash +% different)
  }

  hash
}

inline fn Hasher.hash_compound(self, cells: [Cell], address: Int) -> u64 {
  var hash = scrambled(cells[address])
  for held in arguments_at(cells, address) {
    argument = if held.is_pointer() { @hashes[held.address()] } else { scrambled(held) }
    hash = splitmix.mix(hash +% argument)
  }

  hash
}

inline fn arguments_at(cells: [Cell], address: Int) -> [Cell] {
  cells[address + 1..address + 1 + cells[address].arity()]
}

inline fn scrambled(held: Cell) -> u64 { splitmix.mix(u64.wrap(Int(held)) +% splitmix.increment) }
