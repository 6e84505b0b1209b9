// Why a Matcher finds two terms alike just when they are. Nothing here is compiled.
//
// It never refuses terms that are alike, since a renaming that makes them the same allows every
// match that it makes. And if it finishes, its partners are such a renaming, by induction on a
// path.

part of snapshot

// A color for each cell's number. Two compounds are joined if they have the same color whenever
// every pair does.
spec data Coloring { colors: List<Int?> }

spec fn Coloring.of(self, number: Int) -> Int? { try @colors.get(number) }

spec fn Coloring.respects(self, pairs: [(Cell, Cell)], left_size: Int) -> Bool {
  every pair in pairs { @of(pair.0.address()) == @of(left_size + pair.1.address()) }
}

spec fn Matcher.joins(self, m: Int, n: Int) -> Bool {
  every coloring: Coloring {
    if coloring.respects(@pairs, @left.size) { coloring.of(m) == coloring.of(n) }
  }
}

spec fn Matcher.has_true_parents(self) -> Bool {
  every number in 0..@parents.size { @joins(number, @parents[number]) }
}

spec fn Matcher.is_valid(self) -> Bool {
  @has_true_parents()
    and @partners.size == @left.size + @right.size
    and (every x in 0..@partners.size {
      0 <= @partners[x] < @partners.size
        and @partners[@partners[x]] == x
        and (@partners[x] == x or (x < @left.size) != (@partners[x] < @left.size))
    })
    and every pair in @pairs {
      @has_terms(pair.0, pair.1) and pair.0.is_compound() and pair.1.is_compound()
    }
}

spec fn Matcher.has_terms(self, a: Cell, b: Cell) -> Bool {
  is_resolved_term(@left, a) and is_resolved_term(@right, b)
}

spec fn Matcher.can_match(self, a: Cell, b: Cell) -> Bool { @is_valid() and @has_terms(a, b) }

spec fn Matcher.has_matched(self, a: Cell, b: Cell) -> Bool {
  opaque

  if a.is_reference() and b.is_reference() {
    a.address() < @left.size
      and b.address() >= 0
      and @partners.get(a.address()) == @left.size + b.address()
  } else if a.is_compound() and b.is_compound() {
    @joins(a.address(), @left.size + b.address())
  } else {
    a == b
  }
}

spec fn Matcher.has_matched_arguments(self, a: Cell, b: Cell, count: Int) -> Bool {
  0 <= a.address() < @left.size - count
    and 0 <= b.address() < @right.size - count
    and every offset in 1..count + 1 {
      @has_matched(@left[a.address() + offset], @right[b.address() + offset])
    }
}

spec fn Matcher.has_matched_parts(self, a: Cell, b: Cell) -> Bool {
  @left.get(a.address()) is some(functor)
    and @right.get(b.address()) == functor
    and @has_matched_arguments(a, b, argument_count(functor))
}

spec fn Matcher.has_checked(self, count: Int) -> Bool {
  every at in 0..min(count, @pairs.size) { @has_matched_parts(@pairs[at].0, @pairs[at].1) }
}

// Whether it's valid, and still has all of an earlier Matcher's matches.
spec fn Matcher.continues(self, earlier: Matcher) -> Bool {
  @is_valid() and every a: Cell {
    every b: Cell {
      if earlier.has_matched(a, b) { @has_matched(a, b) }
    }
  }
}

// Whether a renaming agrees with every match so far.
spec fn Matcher.allows(self, renaming: Renaming) -> Bool {
  (every pair in @pairs { renaming.makes_same(@left, pair.0, @right, pair.1) })
    and every x in 0..min(@left.size, @partners.size) {
      @partners[x] == x or renaming.addresses.get(x) == @partners[x] - @left.size
    }
}

spec fn Matcher.expects(self, renaming: Renaming, a: Cell, b: Cell) -> Bool {
  renaming.is_one_to_one() and @allows(renaming) and renaming.makes_same(@left, a, @right, b)
}

proof fn expected_terms_have_the_same_top(matcher: Matcher, a: Cell, b: Cell) {
  require matcher.has_terms(a, b)
  claim every renaming: Renaming {
    if renaming.makes_same(matcher.left, a, matcher.right, b) {
      renaming.has_same_top(matcher.left, a, matcher.right, b)
    }
  } by {
    if renaming.makes_same(matcher.left, a, matcher.right, b) {
      variants.same_terms_have_the_same_top(renaming, matcher.left, a, matcher.right, b)
    }
  }
}

proof fn expected_compounds_have_expected_parts(matcher: Matcher, a: Cell, b: Cell) {
  spec left = matcher.left
  spec right = matcher.right

  require matcher.has_terms(a, b), a.is_compound(), b.is_compound()

  claim every renaming: Renaming {
    if renaming.makes_same(left, a, right, b) {
      left[a.address()] == right[b.address()]
        and every offset in 1..argument_count(left[a.address()]) + 1 {
          renaming.makes_same(left, left[a.address() + offset], right, right[b.address() + offset])
        }
    }
  } by {
    if renaming.makes_same(left, a, right, b) {
      variants.same_terms_have_the_same_top(renaming, left, a, right, b)
      prove every offset in 1..argument_count(left[a.address()]) + 1 {
        renaming.makes_same(left, left[a.address() + offset], right, right[b.address() + offset])
      } by {
        variants.same_compounds_have_the_same_parts(renaming, left, a, right, b, offset)
      }
    }
  }
}

spec fn Matcher.renaming(self) -> Renaming {
  Renaming { addresses: @partners.first_items(@left.size).map(partner => partner - @left.size) }
}

proof fn matched_terms_are_the_same(matcher: Matcher, a: Cell, b: Cell, path: [Int]) {
  spec renaming = matcher.renaming()
  spec left = matcher.left
  spec right = matcher.right

  require matcher.can_match(a, b),
    matcher.has_matched(a, b),
    matcher.has_checked(matcher.pairs.size)
  decreases path.size

  claim renaming.seen_at(left, a, path) == seen_at(right, b, path)

  variants.taking_one_step(left, a, path)
  variants.taking_one_step(right, b, path)
  if a.is_compound() and b.is_compound() {
    // Each compound's color is what the path leads to from it.
    coloring = Coloring {
      colors: range_list(0, left.size + right.size).map(number => {
        if number < left.size {
          renaming.seen_at(left, compound_at(number), path)
        } else {
          seen_at(right, compound_at(number - left.size), path)
        }
      }),
    }

    prove every pair in matcher.pairs {
      coloring.of(pair.0.address()) == coloring.of(left.size + pair.1.address())
    } by {
      (x, y) = pair
      variants.taking_one_step(left, x, path)
      variants.taking_one_step(right, y, path)
      variants.arguments_are_resolved_terms(left, x)
      variants.arguments_are_resolved_terms(right, y)
      if path.size > 0 and 0 <= path[0] < argument_count(left[x.address()]) {
        offset = path[0] + 1
        matched_terms_are_the_same(
          matcher,
          left[x.address() + offset],
          right[y.address() + offset],
          path[1..],
        )
      }
    }

    prove coloring.respects(matcher.pairs, left.size)
    prove coloring.of(a.address()) == coloring.of(left.size + b.address())
  }
}

proof fn a_finished_match_is_a_renaming(matcher: Matcher, a: Cell, b: Cell) {
  spec renaming = matcher.renaming()

  require matcher.can_match(a, b),
    matcher.has_matched(a, b),
    matcher.has_checked(matcher.pairs.size)

  claim are_alike(matcher.left, a, matcher.right, b)

  prove every route: Route {
    renaming.seen_at(matcher.left, a, route.path) == seen_at(matcher.right, b, route.path)
  } by {
    matched_terms_are_the_same(matcher, a, b, route.path)
  }
}
