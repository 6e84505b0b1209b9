// The collector. It marks from the current state and then from each older choice, resetting the
// bindings that nobody can see as it goes. Then it slides the marked cells down. They keep their
// order, so each choice's cells stay below its boundary.

part of termheap

// What one collection did.
pub data Collection {
  cells_freed: Size,

  // The bindings that a backtrack would have had to undo, and that were undone early.
  bindings_reset: Size,
}

// Whether the heap has grown enough to pay for a collection. An engine that collects whenever this
// is true spends amortized constant time on each cell that it makes.
pub fn TermHeap.is_collection_due(self) -> Bool { @cells.size >= @due_size }

// Frees the cells that neither `roots` nor any choice can reach, and updates `roots` to match. All
// other handles expire.
pub fn TermHeap.collect(edit self, edit roots: [Term]) -> ignorable Collection {
  spec before = (old self).search(old roots)
  spec is_usable = (old self).is_valid() and (old self).owns_all(old roots)
  claim if is_usable {
    @is_valid() and @owns_all(roots) and @search(roots).is_collected(before)
  }

  claim if is_usable {
    every number in 0..@choices.size + 1 {
      read_the_same(before.state(number), @search(roots).state(number))
    }
  }

  claim result.cells_freed == old @size() - @size()
  claim @epoch > old @epoch and every root in old roots { (old self).is_current(root) }

  size_before = @cells.size
  @cells.make_room(block_size)
  var marks = Marks.new(size_before)
  prove if is_usable { @model() == before.heap and @is_valid() and @owns_all(roots) }
  bindings_reset = @mark_and_reset(roots, edit marks)
  if marks.has_any_from(size_before) { panic("a term leads past the heap's size") }
  spec reset = @model()
  @drop_needless_trail()
  sifted: ProofOnly<Model> = proof_only(@model())
  proof if is_usable { collection.a_sifted_heap_can_move(before, reset, sifted) }

  forwarding = marks.into_forwarding()
  forwarding.slide(edit @cells)
  @forward_choices(forwarding, sifted)
  @epoch += 1
  for edit root in roots { root = @term_of(forwarding.moved(root.cell)) }
  proof if is_usable {
    collection.collecting_keeps_every_state(before, reset, sifted, @search(roots))
    prove every number in 0..@choices.size + 1 {
      read_the_same(before.state(number), @search(roots).state(number))
    } by {
      appearance.a_moved_copy_reads_the_same(
        before.state(number),
        @search(roots).state(number),
        before.live_from(0),
      )
    }
  }

  // Choices and roots count too, since a collection visits each even if they hold no cells.
  work = @cells.size + @choices.size + @saved_roots.size + roots.size
  @due_size = @cells.size + max(work, @min_growth)
  Collection { cells_freed: size_before - @cells.size, bindings_reset }
}

// Marks what each state can reach, newest first, and returns how many bindings it reset.
//
// A binding that was made after a choice is seen only by the states that are newer than that
// choice. When the choice's turn comes those have all been marked, so if the variable isn't, nobody
// can read its value. It has to be reset before the choice is marked, or the choice would keep the
// value alive.
//
// Most choices have no binding whose fate is in doubt, so their roots are left to be marked in one
// batch when one does.
fn TermHeap.mark_and_reset(edit self, roots: [Term], edit marks: Marks) -> Size {
  spec search = (old self).search(roots)
  spec is_usable = (old self).is_valid()
    and (old self).owns_all(roots)
    and (old marks).is_finished(search.heap.cells)
    and every is_live in (old marks).live() { not is_live }
  claim identical(self, TermHeap { ..old self, cells: @cells }) and @cells.size == old @cells.size
  claim every root in roots { @is_current(root) }
  claim if is_usable {
    @cells.is_valid()
      and marks.is_finished(@cells.contents())
      and marks.live() == search.live_from(0)
      and search.is_marking(@cells.contents(), marks.live(), 0, 0)
  }

  current = roots.map(root => @cell_of(root))
  prove current == search.roots
  marks.mark_from(@cells, current)
  proof if is_usable { collection.marking_starts(search, marks.live()) }

  // The saved roots from `newer_start` on belong to newer choices, and those from `marked_start` on
  // have been marked.
  var newer_start = @saved_roots.size, marked_start = @saved_roots.size
  var trail_end = @unifier.trail.size, reset_count: Size = 0
  for choice, saved in reverse @choices {
    invariant newer_start == search.roots_start(choice)
      and trail_end == search.heap.trail_end(choice - 1)
    invariant if is_usable { is_marking(search, @cells, marks, choice, marked_start) }

    for checked, address in @unifier.trail[saved.trail_start..trail_end] {
      invariant if is_usable {
        is_marking(search, @cells, marks, choice + 1, marked_start)
          and search.has_checked(@cells.contents(), marks.live(), choice, checked)
      }

      if address >= saved.boundary or marks.has(address) { continue }
      if newer_start < marked_start {
        @mark_saved_roots(
          newer_start,
          marked_start,
          edit marks,
          proof_only(search),
          proof_only(choice + 1),
        )
        marked_start = newer_start
        if marks.has(address) { continue }
      }

      spec bound = @cells.contents()
      proof if is_usable {
        collection.resetting_a_binding(search, bound, marks.live(), choice + 1, address)
      }

      @cells.unbind(address)
      prove if is_usable {
        @cells.contents() == bound.with_item_at(address, unbound(address))
      }

      reset_count += 1
    }

    proof if is_usable {
      collection.finishing_a_choice(search, @cells.contents(), marks.live(), choice, marked_start)
    }

    trail_end = saved.trail_start
    newer_start = saved.roots_start
  }

  @mark_saved_roots(0, marked_start, edit marks, proof_only(search), proof_only(0))
  proof if is_usable {
    collection.newer_states_are_marked(search, @cells.contents(), marks.live(), 0)
  }

  reset_count
}

spec fn is_marking(
  search: Search,
  cells: Cells,
  marks: Marks,
  newer: Int,
  marked_start: Int,
) -> Bool {
  cells.is_valid()
    and marks.is_finished(cells.contents())
    and search.is_marking(cells.contents(), marks.live(), newer, marked_start)
}

inline fn TermHeap.mark_saved_roots(
  self,
  start: Size,
  end: Size,
  edit marks: Marks,
  search: ProofOnly<Search>,
  newer: ProofOnly<Int>,
) {
  spec is_usable = is_marking(search, @cells, old marks, newer, end)
    and search.heap.saved_roots == @saved_roots
    and start == search.roots_start(newer)
  claim if is_usable {
    is_marking(search, @cells, marks, newer, start) and every address in 0..@cells.size {
      if (old marks).live()[address] { marks.live()[address] }
    }
  }

  proof if is_usable {
    collection.a_batch_is_valid(search, @cells.contents(), marks.live(), newer, end)
  }

  marks.mark_from(@cells, @saved_roots[start..end])
  proof if is_usable {
    collection.marking_a_batch(
      search,
      @cells.contents(),
      (old marks).live(),
      marks.live(),
      newer,
      end,
    )
  }
}

// Drops the entries for bindings that were reset, and those that a cut left behind: the ones that
// are older than every choice, or whose cells their choice would free anyway.
fn TermHeap.drop_needless_trail(edit self) {
  spec before = (old self).model()
  spec needed = collection.needed_entries(before)
  spec is_usable = (old @cells).is_valid() and before.is_ordered()
  claim @epoch == old @epoch and @cells == old @cells and @unifier.boundary == old @unifier.boundary
  claim @unifier.is_idle() == (old @unifier).is_idle()
  claim if is_usable { collection.drops_needless_trail(before, @model()) }

  var kept: Size = 0
  for index in 0..@choices.size {
    invariant if is_usable {
      is_sifting(before, @unifier.trail, before.trail_end(index - 1), kept)
        and every done in 0..index {
          @choices[done].trail_start == live_below(needed, before.choices[done].trail_start)
            and before.choices[done]
              == Choice { ..@choices[done], trail_start: before.choices[done].trail_start }
        }
    }

    end = @choices.get(index + 1)?.trail_start else @unifier.trail.size
    edit saved = @choices[index]
    for at in replace(edit saved.trail_start, kept)..end {
      invariant if is_usable { is_sifting(before, @unifier.trail, at, kept) }

      address = @unifier.trail[at]

      if address < saved.boundary and @cells.get(address) != Cell.reference(address) {
        @unifier.trail[kept] = address
        kept += 1
      }
    }
  }

  proof if is_usable { compaction.sliding_keeps_every_order(needed, needed.size) }
  @unifier.trail.truncate(kept)
}

// Whether the needed entries below `end` are the trail's first `kept`, and the rest are untouched.
spec fn is_sifting(before: Model, trail: [Size], end: Int, kept: Int) -> Bool {
  trail.size == before.trail.size
    and 0 <= end <= trail.size
    and kept == live_below(collection.needed_entries(before), end)
    and collection.has_needed_entries(before, trail, end)
    and every at in end..trail.size { trail[at] == before.trail[at] }
}

// Updates the boundaries, roots and trail. The choices below the first gap hold only cells that
// stay.
fn TermHeap.forward_choices(edit self, forwarding: Forwarding, before: ProofOnly<Model>) {
  spec live = forwarding.live
  spec is_usable = forwarding.is_valid()
    and collection.can_move(before, live)
    and before.trail == old @unifier.trail
    and before.choices == old @choices
    and before.saved_roots == old @saved_roots
    and old @unifier.boundary == before.newest_boundary()
  claim @epoch == old @epoch
    and @cells == old @cells
    and @unifier.is_idle() == (old @unifier).is_idle()
  claim if is_usable {
    collection.is_forwarded(before, @model(), live)
      and @unifier.boundary == @model().newest_boundary()
  }

  staying = @choices.partition_point(saved => saved.boundary <= forwarding.first_gap)
  proof if is_usable {
    collection.older_choices_stay(before, live, forwarding.first_gap, staying)
  }

  oldest = @choices.get(staying) else return
  (trail_start, roots_start) = (oldest.trail_start, oldest.roots_start)
  for edit address in @unifier.trail[trail_start..] { address = forwarding.new_address(address) }
  for edit root in @saved_roots[roots_start..] { root = forwarding.moved(root) }
  for edit saved in @choices[staying..] { saved.boundary = forwarding.new_address(saved.boundary) }
  @note_newest_boundary()
}
