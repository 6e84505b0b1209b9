// Hashes a snapshot, using only what being alike keeps: what each path leads to, and which paths
// lead to the same variable.
//
// It relies on the compounds being in breadth-first order. A scan then meets things in the order of
// the shortest, leftmost path to each, which sharing and unrolling don't change.

part of snapshot

// A compound is endless if it leads to a cycle, and is open while its arguments are being hashed.
type Progress = unseen | open | finite | endless

// Both lists are indexed by the address of a variable or a compound.
type Hasher { hashes: List<u64>, progress: List<Progress> }

// Snapshots that are alike have the same hash. Others share one only by chance, even if they're
// cyclic.
pub fn Snapshot.hash(self) -> u64 {
  if not @root.is_compound() { return scrambled(@root) }

  first = @root.address()
  var hasher = Hasher.new(@cells, first)
  if hasher.progress[first] is :finite { hasher.hashes[first] } else { hasher.hash_endless(@cells) }
}

// Whether the term has a compound that contains itself, so that writing it out would never end.
pub fn Snapshot.is_cyclic(self) -> Bool {
  if not @root.is_compound() { return false }

  first = @root.address()
  Hasher.new(@cells, first).progress[first] is :endless
}

// Finds the endless compounds, and hashes everything else. The compounds start at `first`.
inline fn Hasher.new(cells: [Cell], first: Int) -> Hasher {
  var hasher = Hasher {
    hashes: List.filled(cells.size, u64(0)),
    progress: List.filled(cells.size, Progress.unseen),
  }

  hasher.number_variables(cells[first..])
  hasher.hash_finite_compounds(cells, first)
  hasher
}

// A variable's hash says how many others are met before it.
fn Hasher.number_variables(edit self, compounds: [Cell]) {
  var count: Size = 0
  for held in compounds {
    if held.is_reference() and @progress[held.address()] is :unseen {
      @hashes[held.address()] = scrambled(Cell.reference(count))
      @progress[held.address()] = :finite
      count += 1
    }
  }
}

// Searches depth first, so that a compound is finished after its arguments. If one of those is
// still open then, there's a cycle.
fn Hasher.hash_finite_compounds(edit self, cells: [Cell], first: Int) {
  var stack: List<Int> = [first]
  while stack.pop() is some(address) {
    arguments = arguments_at(cells, address)
    if @progress[address] is :unseen {
      @progress[address] = :open
      stack.push(address)
      for held in arguments {
        if held.is_compound() and @progress[held.address()] is :unseen {
          stack.push(held.address())
        }
      }
    } else if @progress[address] is :open {
      is_finite =
        arguments.all(held => not held.is_pointer() or @progress[held.address()] is :finite)
      @progress[address] = if is_finite { :finite } else { :endless }
      if is_finite { @hashes[address] = @hash_compound(cells, address) }
    }
  }
}

// Hashes each different endless compound once, in order. Unrolling a cycle only repeats them. As an
// argument, one's hash says how many different ones are met before it.
fn Hasher.hash_endless(edit self, cells: [Cell]) -> u64 {
  var addresses = List<Int>(), different = List<Int>()
  for address, progress in @progress {
    if progress is :endless { addresses.push(address) }
  }

  for at, first in @first_equals(cells, addresses) {
    if first == at {
      @hashes[addresses[at]] = scrambled(Cell.compound(different.size, 1))
      different.push(addresses[at])
    } else {
      @hashes[addresses[at]] = @hashes[addresses[first]]
    }
  }

  var hash: u64 = 0
  for address in different { hash = splitmix.mix(hash +% @hash_compound(cells, address)) }

  hash
}

// For each of the endless compounds, the position of the first that's the same term.
fn Hasher.first_equals(edit self, cells: [Cell], addresses: [Int]) -> List<Int> {
  // Their own hashes are all still 0, so a label covers everything but the endless arguments.
  labels = addresses.map(address => @hash_compound(cells, address))

  // Until they have hashes, that list holds their positions.
  for at, address in addresses { @hashes[address] = u64(at) }

  var edges = List<partition.Edge>()
  for at, address in addresses {
    for index, held in arguments_at(cells, address) {
      if held.is_compound() and @progress[held.address()] is :endless {
        edges.push(partition.Edge { source: at, index, target: Int(@hashes[held.address()]) })
      }
    }
  }

  partition.first_equals(labels, edges)
}

inline fn Hasher.hash_compound(self, cells: [Cell], address: Int) -> u64 {
  var hash = scrambled(cells[address])
  for held in arguments_at(cells, address) {
    argument = if held.is_pointer() { @hashes[held.address()] } else { scrambled(held) }
    hash = splitmix.mix(hash +% argument)
  }

  hash
}

inline fn arguments_at(cells: [Cell], address: Int) -> [Cell] {
  cells[address + 1..address + 1 + cells[address].arity()]
}

inline fn scrambled(held: Cell) -> u64 { splitmix.mix(u64.wrap(Int(held)) +% splitmix.increment) }
