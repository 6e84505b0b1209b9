// Compares two snapshots, by walking both in step.
//
// Compounds that have been matched are merged into a class, and two of one class aren't compared
// again. So there are fewer pairs than compounds, however the terms are shared or their cycles
// unrolled. Remembering only the pairs would take quadratic time for two cycles of coprime lengths.

part of snapshot

// The cells of both snapshots are numbered together, with the left one's first.
type Matcher {
  left: [Cell],
  right: [Cell],

  // For a variable, the one that it's renamed to on the other side, or itself if there's none yet.
  partners: List<Int>,

  // For a compound, another of its class, or itself if it stands for the class.
  parents: List<Int>,

  // The compounds that have been merged. Their cells have to match too.
  pairs: List<(Cell, Cell)> = [],
}

// Whether renaming variables one to one makes them the same term. Sharing, the unrolling of cycles
// and the age of variables don't matter.
pub fn Snapshot.is_alike(self, other: Snapshot) -> Bool {
  spec is_usable = @is_valid() and other.is_valid()
  claim if is_usable { result == are_alike(@cells, @root, other.cells, other.root) }

  numbers = List.filled_by(@cells.size + other.cells.size, number => number)
  var matcher = Matcher { left: @cells, right: other.cells, partners: numbers, parents: numbers }
  if not matcher.match_values(@root, other.root) { return false }
  var done = 0
  while done < matcher.pairs.size {
    invariant if is_usable {
      matcher.is_valid()
        and matcher.has_matched(@root, other.root)
        and matcher.has_checked(done)
        and every renaming: Renaming {
          if renaming.is_one_to_one()
              and renaming.makes_same(@cells, @root, other.cells, other.root) {
            matcher.allows(renaming)
          }
        }
    }

    (a, b) = matcher.pairs[done]
    if not matcher.match_compounds(a, b) { return false }
    done += 1
  }

  proof if is_usable { a_finished_match_is_a_renaming(matcher, @root, other.root) }
  true
}

inline fn Matcher.match_compounds(edit self, a: Cell, b: Cell) -> Bool {
  spec is_usable = (old self).can_match(a, b) and a.is_compound() and b.is_compound()
  claim @left == old @left and @right == old @right and (old @pairs).is_prefix_of(@pairs)
  claim if is_usable and result { @continues(old self) and @has_matched_parts(a, b) }
  claim every renaming: Renaming {
    if is_usable and (old self).expects(renaming, a, b) { result and @allows(renaming) }
  }

  proof if is_usable {
    variants.arguments_are_resolved_terms(@left, a)
    variants.arguments_are_resolved_terms(@right, b)
    expected_compounds_have_expected_parts(self, a, b)
  }

  functor = @left[a.address()]
  if functor != @right[b.address()] { return false }
  for offset in 1..functor.arity() + 1 {
    invariant if is_usable {
      @continues(old self) and @has_matched_arguments(a, b, offset - 1)
    }

    invariant every renaming: Renaming {
      if is_usable and (old self).expects(renaming, a, b) { @allows(renaming) }
    }

    if not @match_values(@left[a.address() + offset], @right[b.address() + offset]) { return false }
  }

  true
}

// Returns false if two values can't be alike. It leaves two compounds in `pairs`.
inline fn Matcher.match_values(edit self, a: Cell, b: Cell) -> Bool {
  spec is_usable = (old self).can_match(a, b)
  claim @left == old @left and @right == old @right and (old @pairs).is_prefix_of(@pairs)
  claim if is_usable and result { @continues(old self) and @has_matched(a, b) }
  claim every renaming: Renaming {
    if is_usable and (old self).expects(renaming, a, b) { result and @allows(renaming) }
  }

  proof if is_usable { expected_terms_have_the_same_top(self, a, b) }
  if a.is_reference() and b.is_reference() {
    return @pair_variables(a.address(), @left.size + b.address())
  }

  if not (a.is_compound() and b.is_compound()) { return a == b }
  from = @representative(a.address())
  to = @representative(@left.size + b.address())
  if from != to {
    @parents[from] = to
    @pairs.push((a, b))
  }

  true
}

inline fn Matcher.pair_variables(edit self, x: Int, y: Int) -> Bool {
  if @partners[x] == x and @partners[y] == y {
    @partners[x] = y
    @partners[y] = x
  }

  @partners[x] == y
}

// The compound that stands for a class. It halves the path to it, so that no path stays long.
inline fn Matcher.representative(edit self, start: Int) -> Int {
  claim identical(self, Matcher { ..old self, parents: @parents })
  claim if (old self).has_true_parents() { @has_true_parents() and @joins(start, result) }

  var number = start
  while @parents[number] != number {
    @parents[number] = @parents[@parents[number]]
    number = @parents[number]
  }

  number
}
