// Hashes a snapshot, using only what being alike keeps: what each path leads to, and which paths
// lead to the same variable.
//
// It relies on the compounds being in breadth-first order. A scan then meets things in the order of
// the shortest, leftmost path to each, which sharing and unrolling don't change.

part of snapshot

// Both lists are indexed by the address of a variable or a compound. Each hash is written once,
// and only read after that.
type Hasher { hashes: List<u64>, progress: List<Progress> }

// Snapshots that are alike have the same hash. Others share one only by chance, even if they're
// cyclic.
pub fn Snapshot.hash(self) -> u64 {
  if not @root.is_compound() { return scrambled(@root) }

  root_address = @root.address()
  var hasher = Hasher.new(@cells, root_address)
  if hasher.progress[root_address] is :finite { return hasher.hashes[root_address] }
  hasher.hash_endless(@cells)
}

// Finds the endless compounds, and hashes everything else. The root is the first compound.
inline fn Hasher.new(cells: [Cell], root_address: Int) -> Hasher {
  var hasher = Hasher {
    hashes: List.filled(cells.size, u64(0)),
    progress: List.filled(cells.size, Progress.unseen),
  }

  hasher.number_variables(cells[root_address..])
  hasher.hash_finite_compounds(cells, root_address)
  hasher
}

// A variable's hash says how many others are met before it.
fn Hasher.number_variables(edit self, compounds: [Cell]) {
  var count: Size = 0
  for held in compounds {
    if held.is_reference() and @progress[held.address()] is :unseen {
      @hashes[held.address()] = scrambled(Cell.reference(count))
      @progress[held.address()] = :finite
      count += 1
    }
  }
}

fn Hasher.hash_finite_compounds(edit self, cells: [Cell], root_address: Int) {
  classify_compounds(cells, root_address, edit @progress, address => {
    @hashes[address] = hash_compound(cells, address, (_, target) => @hashes[target])
  })
}

// Hashes each different endless compound once, in order. Unrolling a cycle only repeats them. As an
// argument, one's hash says how many different ones are met before it.
fn Hasher.hash_endless(edit self, cells: [Cell]) -> u64 {
  var addresses = List<Int>(), different = List<Int>()
  for address, progress in @progress {
    if progress is :endless { addresses.push(address) }
  }

  for position, first_equal in @first_equals(cells, addresses) {
    address = addresses[position]
    if first_equal == position {
      @hashes[address] = scrambled(Cell.compound(different.size, 1))
      different.push(address)
    } else {
      @hashes[address] = @hashes[addresses[first_equal]]
    }
  }

  var hash: u64 = 0
  for address in different {
    hash = splitmix.mix(hash +% hash_compound(cells, address, (_, target) => @hashes[target]))
  }

  hash
}

// For each of the endless compounds, the position in `addresses` of the first that's the same term.
fn Hasher.first_equals(self, cells: [Cell], addresses: [Int]) -> List<Int> {
  (labels, edges) = @graph_of(cells, addresses)
  partition.first_equals(labels, edges)
}

// The endless compounds as a graph, whose nodes are their positions in `addresses`. A node has an
// edge for each endless argument, and its label is a hash of all the rest. For speed, one pass over
// the arguments finds both.
inline fn Hasher.graph_of(
  self,
  cells: [Cell],
  addresses: [Int],
) -> (List<u64>, List<partition.Edge>) {
  var positions = List.filled(addresses[addresses.size - 1] + 1, 0)
  for position, address in addresses { positions[address] = position }

  var edges = List<partition.Edge>()
  edges.reserve(addresses.size)  // Each has at least one.
  labels = List.filled_by(addresses.size, source => {
    hash_compound(cells, addresses[source], (index, target) => {
      if @progress[target] is :finite { return @hashes[target] }
      edges.push(partition.Edge { source, index, target: positions[target] })
      0
    })
  })

  (labels, edges)
}

// `hash_at` hashes an argument that's a variable or a compound, given its index and its address.
inline fn hash_compound(cells: [Cell], address: Int, hash_at: fn(Int, Int) -> u64) -> u64 {
  var hash = scrambled(cells[address])
  for index, held in arguments_at(cells, address) {
    argument = if held.is_pointer() { hash_at(index, held.address()) } else { scrambled(held) }
    hash = splitmix.mix(hash +% argument)
  }

  hash
}

inline fn scrambled(held: Cell) -> u64 { splitmix.mix(u64.wrap(Int(held)) +% splitmix.increment) }
