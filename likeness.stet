// Compares two snapshots, by walking both in step.
//
// Compounds that have been matched are merged into a class, and two of one class aren't compared
// again. So there are fewer pairs than compounds, however the terms are shared or their cycles
// unrolled. Remembering only the pairs would take quadratic time for two cycles of coprime lengths.

part of snapshot

// The cells of both snapshots are numbered together, with the left one's first.
type Matcher {
  left_size: Size,

  // For a variable, the one that it's renamed to on the other side, or itself if there's none yet.
  partners: List<Int>,

  // For a compound, another of its class, or itself if it stands for the class.
  parents: List<Int>,

  // The addresses of the compounds that have been merged. Their cells have to match too.
  pairs: List<(Int, Int)> = [],
}

// Whether renaming variables one to one makes them the same term. Sharing, the unrolling of cycles
// and the age of variables don't matter.
pub fn Snapshot.is_alike(self, other: Snapshot) -> Bool {
  var matcher = Matcher.new(@cells.size, other.cells.size), done = 0
  if not matcher.match_values(@root, other.root) { return false }
  while done < matcher.pairs.size {
    (left, right) = matcher.pairs[done]
    if not matcher.match_compounds(@cells, left, other.cells, right) { return false }
    done += 1
  }

  true
}

fn Matcher.new(left_size: Size, right_size: Size) -> Matcher {
  numbers = List.filled_by(left_size + right_size, number => number)
  Matcher { left_size, partners: numbers, parents: numbers }
}

inline fn Matcher.match_compounds(
  edit self,
  left_cells: [Cell],
  left: Int,
  right_cells: [Cell],
  right: Int,
) -> Bool {
  if left_cells[left] != right_cells[right] { return false }
  for offset in 1..left_cells[left].arity() + 1 {
    if not @match_values(left_cells[left + offset], right_cells[right + offset]) { return false }
  }

  true
}

// Returns false if two values can't be alike. It leaves two compounds in `pairs`.
inline fn Matcher.match_values(edit self, left: Cell, right: Cell) -> Bool {
  if left.is_reference() and right.is_reference() {
    return @pair_variables(left.address(), @left_size + right.address())
  }

  if not (left.is_compound() and right.is_compound()) { return left == right }
  a = @representative(left.address())
  b = @representative(@left_size + right.address())
  if a != b {
    @parents[a] = b
    @pairs.push((left.address(), right.address()))
  }

  true
}

inline fn Matcher.pair_variables(edit self, a: Int, b: Int) -> Bool {
  if @partners[a] == a and @partners[b] == b {
    @partners[a] = b
    @partners[b] = a
  }

  @partners[a] == b
}

// The compound that stands for a class. It halves the path to it, so that no path stays long.
inline fn Matcher.representative(edit self, start: Int) -> Int {
  var number = start
  while @parents[number] != number {
    @parents[number] = @parents[@parents[number]]
    number = @parents[number]
  }

  number
}
