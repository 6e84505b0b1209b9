// One mark bit for each cell, and the marking that sets them.
//
// The cells are taken in blocks of 64, so that a block's marks are one word. Following the pointers
// inside a block is then arithmetic on that word, with no branch on what each cell holds. A sweep
// does that for most of the heap, and a plain search deals with the odd few cells.

import ./block_set { BlockSet }
import ./blocks {
  block_mask, block_of, block_size, highest_place, last_place, lowest_place, place_of,
}
import ./cell { Cell, address_step, max_count }
import ./cells { Cells }
import ./forwarding { Forwarding, has_same_marks, notes_pointers }
import ./specs/compaction { has, is_marked }
import ./specs/reach { has_targets, is_closed, reached, reaches }
import ./specs/state { State, argument_count, is_term, is_well_formed, unbound }
import ./word {
  Word, can_address, cells_in, is_offset, offset_address, offset_count, offset_is_pointer,
  offsets_are_exact,
}

part proofs/marks

// How far ahead of the sweep, in blocks, the cells are fetched into the cache. That's only done
// while the sweep's steps are short, or most of what's fetched would be garbage.
const prefetch_distance = 24
const max_short_step = 16

// A cache line has 64 bytes.
const narrow_words_per_line = 16

// Up to about this many are quicker to follow one at a time than by a sweep.
const few_pointers = 24

pub type Marks {
  // A word for each block.
  bits: List<u64>,

  // The marked cells whose pointers have been followed, and the blocks that have any others.
  scanned: List<u64>,
  waiting: BlockSet,

  // Whether each block has a marked pointer to a later block.
  points_up: List<Bool>,

  // The pointers that a search has still to follow. It's empty between searches.
  stack: List<Cell> = [],

  // Scratch space, for what each cell of the block that's being scanned would mark in it.
  spans: [u64; block_size] = [0; block_size],

  cell_count: ProofOnly<Size>,
  scope: ProofOnly<Scope> = proof_only(Scope { cells: [], wanted: [] }),
}

// The marks, as a flag for each cell.
pub spec fn Marks.live(self) -> [Bool] {
  opaque

  claim result.size == @cell_count
  claim every address in 0..@cell_count { result[address] == is_marked(@bits, address) }

  range_list(0, @cell_count).map(address => is_marked(@bits, address))
}

// Whether marking is over for now: no marked cell leads to an unmarked one.
pub spec fn Marks.is_finished(self, cells: [Cell]) -> Bool {
  @cell_count == cells.size
    and @stack.is_empty()
    and @scanned.size == @bits.size
    and has_all(@scanned, @bits)
    and has_all(@bits, @scanned)
    and has_same_marks(@bits, @live())
    and is_closed(cells, @live())
    and notes_pointers(@points_up, cells, @live())
}

// There's a bit for the address just past the last cell too, since a boundary can be there.
pub fn Marks.new(cell_count: Size) -> Marks {
  claim result.live().size == cell_count and every is_live in result.live() { not is_live }
  claim every cells: List<Cell> {
    if cells.size == cell_count { result.is_finished(cells) }
  }

  block_count = cell_count / block_size + 1
  Marks {
    bits: List.filled(block_count, 0),
    scanned: List.filled(block_count, 0),
    waiting: BlockSet.new(block_count),
    points_up: List.filled(block_count, false),
    cell_count: proof_only(cell_count),
  }
}

pub inline fn Marks.has(self, address: Int) -> Bool {
  claim result == is_marked(@bits, address)

  (@bits[block_of(address)] >> place_of(address)) & 1 != 0
}

// Whether there are marks at or after an address, in that address's block.
pub inline fn Marks.has_any_from(self, address: Size) -> Bool {
  @bits[block_of(address)] >> place_of(address) != 0
}

// Marks all that the roots lead to. The cells' buffer has to have a block's worth of free words.
pub fn Marks.mark_from(edit self, cells: Cells, roots: [Cell]) {
  spec start = State { cells: cells.contents(), roots }
  spec is_usable = cells.is_valid() and start.is_valid() and (old self).is_finished(start.cells)
  claim if is_usable {
    @is_finished(start.cells) and every address in 0..start.cells.size {
      @live()[address] == ((old self).live()[address] or reaches(start, address))
    }
  }

  @scope = proof_only(scope_for(start, @live()))
  proof if is_usable { starting_to_mark(old self, self, start) }
  if cells.is_wide() { @mark_words(cells.wide, roots) } else { @mark_words(cells.narrow, roots) }
  proof if is_usable { finishing_marking(old self, self, start) }
}

pub inline fn Marks.into_forwarding(take self) -> Forwarding {
  claim result.live == @live()
  claim every cells: List<Cell> {
    if @is_finished(cells) { result.can_slide(cells) }
  }

  live: ProofOnly<List<Bool>> = proof_only(@live())
  @scanned = []  // It's freed first, so that the forwarding's counts can have its memory.
  Forwarding.new(take @bits, take @points_up, live)
}

inline fn Marks.mark_words<W: Word>(edit self, words: [W], roots: [Cell]) {
  spec is_usable = (old self).is_under_way(words)
    and (old @stack).is_empty()
    and every root in roots { not root.is_pointer() or (old @scope).wants(root) }
  claim @continues(old self)
  claim if is_usable {
    @is_under_way(words) and @has_nothing_left() and @will_mark_all(roots)
  }

  if roots.size <= few_pointers {
    for done, root in roots {
      invariant if is_usable { @is_under_way(words) and @will_mark_all(roots[..done]) }

      if root.is_pointer() { @stack.push(root) }
    }

    @search(words, start_block: 0, steps: few_pointers)
  } else {
    for done, root in roots {
      invariant if is_usable { @scope.allows(@bits) and @will_mark_all(roots[..done]) }

      if root.is_pointer() { @add_target(words, root) }
    }
  }

  prove if is_usable {
    @is_under_way(words) and @stack.is_empty() and @will_mark_all(roots)
  }

  if not @waiting.is_empty() { @sweep(words) }
}

// Most pointers lead down, so sweeping down finds most of a block's marks before it's scanned.
simd fn Marks.sweep<W: Word>(edit self, words: [W]) {
  spec is_usable = (old self).is_under_way(words) and (old @stack).is_empty()
  claim @continues(old self)
  claim if is_usable { @is_under_way(words) and @has_nothing_left() }

  var block: Size = @bits.size - 1
  while @waiting.next(block) is some(next) {
    invariant if is_usable { @is_under_way(words) and @stack.is_empty() }

    if (next - block).abs() <= max_short_step {
      lead = if next < block { -prefetch_distance } else { prefetch_distance }
      for ahead in min(block, next) + lead..max(block, next) + lead {
        for offset in 0..block_size by narrow_words_per_line {
          words.prefetch(ahead * block_size + offset)
        }
      }
    }

    block = next
    if not @revisit(words, block) { @scan(words, block) }
    @waiting.remove(block)
  }
}

// Follows a few new marks in a block that's been scanned before, which is quicker than another
// scan. Returns false if the block still needs one.
inline fn Marks.revisit<W: Word>(edit self, words: [W], block: Size) -> Bool {
  spec is_usable = (old self).is_under_way(words) and (old @stack).is_empty()
  claim @continues(old self)
  claim if is_usable { @is_under_way(words) and @stack.is_empty() }
  claim if is_usable and result { @has_scanned(block) }

  fresh = @bits[block] & ~@scanned[block]
  if fresh == @bits[block] or fresh.count_ones() > max_count { return false }
  @push_pointers(words, block, fresh)
  @search(words, start_block: block, steps: 0)
  @bits[block] == @scanned[block]
}

// Empties the stack by a depth-first search, which is quicker than a sweep for a few cells, or for
// a chain that jumps about. After `steps` pointers it follows only such a chain, and leaves the
// rest to the sweep.
inline fn Marks.search<W: Word>(edit self, words: [W], start_block: Int, steps: Int) {
  spec is_usable = (old self).is_under_way(words)
  claim @continues(old self) and @stack.is_empty()
  claim if is_usable {
    @is_under_way(words) and every pointer in old @stack { @will_mark(pointer) }
  }

  var steps_left = steps, last_block = start_block
  loop {
    invariant if is_usable {
      @is_under_way(words) and every first in old @stack { @will_mark(first) }
    }

    spec before = self
    pointer = @stack.pop() else break
    (first, count) = (pointer.address(), pointer.count())
    if @has(first) {
      proof if is_usable { popping_a_pointer(before, self, pointer) }
      continue
    }

    block = block_of(first)
    is_wanted =
      steps_left > 0 or (@stack.is_empty() and (block - last_block).abs() > max_short_step)
    if not is_wanted or count == max_count or place_of(first) + count >= block_size {
      @add_target(words, pointer)
      proof if is_usable { popping_a_pointer(before, self, pointer) }
      continue
    }

    steps_left -= 1
    last_block = block
    fresh = span_of(place_of(first), count) & ~@bits[block]
    @bits[block] |= fresh
    proof if is_usable {
      marking_a_target(@scope, before.bits, @bits, pointer)
      popping_a_pointer(before, self, pointer)
    }

    @push_pointers(words, block, fresh)
  }
}

// Scans some of a block's marked cells, by putting their pointers on the stack.
inline fn Marks.push_pointers<W: Word>(edit self, words: [W], block: Size, cells: u64) {
  spec is_usable = (old @scope).is_in(words)
    and (old self).is_consistent()
    and block < old @bits.size
    and cells & ~(old @bits)[block] == 0
  claim identical(self, Marks {
    ..old self,
    scanned: @scanned,
    stack: @stack,
    points_up: @points_up,
  })

  claim block < old @scanned.size
    and @scanned == (old @scanned).with_item_at(block, (old @scanned)[block] | cells)
  claim (old @stack).is_prefix_of(@stack)
  claim if is_usable { @is_consistent() }

  @scanned[block] |= cells
  var left = cells
  while left != 0 {
    invariant (old @stack).is_prefix_of(@stack) and left & ~cells == 0
    invariant if is_usable {
      (every pointer in @stack { @scope.wants(pointer) })
        and every at in 0..@bits.size * block_size {
          if is_marked(@scanned, at)
              and not (block_of(at) == block and has_bit(left, place_of(at))) {
            @has_followed(at)
          }
        }
    }

    address = block * block_size + left.trailing_zeros()
    proof if is_usable {
      prove is_marked(@bits, address)
      a_wanted_cell_is_followed(@scope, address)
    }

    left &= left - 1
    held = words[address].cell()
    if held.is_pointer() and held != Cell.reference(address) {
      @stack.push(held)
      if block_of(held.address()) > block { @points_up[block] = true }
    }
  }
}

// Follows the pointers in a block's marked cells, until all that's left to follow is in other
// blocks.
inline fn Marks.scan<W: Word>(edit self, words: [W], block: Size) {
  spec is_usable = (old self).is_under_way(words) and (old @stack).is_empty()
  claim @continues(old self) and @stack == old @stack
  claim if is_usable { @is_under_way(words) and @has_scanned(block) }

  base = block * block_size
  own = words[base..base + block_size]
  pointers = block_mask(k => is_edge(own[k].offset_from(base), k))
  inner = pointers & block_mask(k => ends_before(own[k].offset_from(base), block_size))
  prove finds_inner(own, block, inner)
  settled = @settle(own, block, inner)
  sketch: ProofOnly<Block> = proof_only(Block { number: block, pointers, inner, spans: @spans })
  prove every k in 0..block_size {
    if is_usable { @scope.fits(sketch, k) }
  } by {
    offsets_are_exact(own[k], base, words.size)
    offsets_describe_cells(@scope, sketch, k, own[k].offset_from(base))
  }

  proof if is_usable { settling_a_block(old self, self, sketch, settled) }
  var scanned = @scanned[block] | settled, highest = 0
  loop {
    invariant @adds_to(old self, block) and @spans == sketch.spans
    invariant if is_usable {
      @scope.allows(@bits) and @has_followed_in(block, scanned, highest)
    }

    spec before = self
    spec lower = highest
    marked = @spread(block, inner & ~scanned, sketch)
    leaving = marked & pointers & ~inner & ~scanned
    highest = max(highest, @follow_out(words, own, block, leaving, sketch))
    proof if is_usable {
      more_marks_keep_it_followed(before, self, block, scanned, lower, highest)
      other_cells_lead_nowhere(self, sketch, highest)
      prove marked & ~@bits[block] == 0
      prove @has_followed_in(block, marked, highest)
    }

    // Those may have marked more of this block, as by a compound that starts in the one below.
    scanned = marked
    if @bits[block] & pointers & ~scanned == 0 { break }
  }

  spec last = self
  @scanned[block] = @bits[block]
  @points_up[block] |= highest >= base + block_size
  proof if is_usable { finishing_a_scan(old self, last, self, block, highest) }
}

// Works out a block's spans. If every cell from its top down to some point is marked, or is kept by
// a pointer above it, then all of those are live. That settles most blocks of an old list or tree
// at once. Returns the pointers that this has followed.
inline fn Marks.settle<W: Word>(edit self, own: [W], block: Size, inner: u64) -> u64 {
  spec is_usable = finds_inner(own, block, inner)
  claim identical(self, Marks { ..old self, bits: @bits, spans: @spans })
  claim block < old @bits.size and @bits == (old @bits).with_item_at(block, @bits[block])
  claim if is_usable {
    (every k in 0..block_size { @spans[k] == span_at(own[k].offset_from(block * block_size)) })
      and is_covered_from_above(inner, @spans, (old @bits)[block], @bits[block])
      and has_spans(@bits[block], @spans, result)
  }

  claim result & ~(@bits[block] & inner) == 0 and (old @bits)[block] & ~@bits[block] == 0

  base = block * block_size
  var covered = @bits[block]
  for k in 0..block_size {
    invariant @bits[block] & ~covered == 0
    invariant every done in 0..k {
      @spans[done] == span_at(own[done].offset_from(base))
        and (not points_down(own[done].offset_from(base), done) or @spans[done] & ~covered == 0)
    }

    invariant every at in 0..block_size {
      if has_bit(covered, at) and not has_bit(@bits[block], at) {
        any done in at + 1..k {
          points_down(own[done].offset_from(base), done) and has_bit(@spans[done], at)
        }
      }
    }

    offset = own[k].offset_from(base)
    @spans[k] = span_at(offset)
    covered |= if points_down(offset, k) { @spans[k] } else { 0 }
  }

  if not is_top_run(covered) { return 0 }
  proof a_top_run_has_no_gaps(covered)
  @bits[block] = covered
  covered & inner & block_mask(k => ends_before(own[k].offset_from(base), k))
}

// Whether no clear bit is above a set one. Then the clear bits are a run at the bottom, and only
// such a run is wiped out by adding 1 to it.
inline fn is_top_run(bits: u64) -> Bool { ~bits & (~bits +% 1) == 0 }

// Follows the marked cells among `inner`, which point inside their block, and returns its marks.
inline fn Marks.spread(edit self, block: Size, inner: u64, sketch: ProofOnly<Block>) -> u64 {
  spec is_usable = (old self).is_scanning(block, sketch) and inner & ~sketch.inner == 0
  claim @adds_to(old self, block) and @spans == old @spans
  claim block < @bits.size and result == @bits[block]
  claim if is_usable {
    @scope.allows(@bits) and @has_followed_in(block, result & inner, 0)
  }

  var marked = @bits[block], left = marked & inner
  while left != 0 {
    invariant @bits[block] & ~marked == 0 and left & ~(marked & inner) == 0
    invariant has_spans(marked, @spans, marked & inner & ~left)
    invariant if is_usable { @scope.allows(@bits.with_item_at(block, marked)) }

    // Each step waits for the last one's marks, so it follows two pointers, one from each end.
    (first, last) = (lowest_place(left), highest_place(left))
    prove has_bit(left, first) and has_bit(left, last)
    proof if is_usable {
      following_an_inner_pointer(@scope, sketch, @bits, marked, first)
      following_an_inner_pointer(@scope, sketch, @bits, marked | @spans[first], last)
    }

    span = @spans[first] | @spans[last]
    left = (left & (left - 1) & ~(u64(1) << last)) | (span & inner & ~marked)
    marked |= span
  }

  @bits[block] = marked
  proof if is_usable { inner_pointers_are_followed(self, sketch, marked & inner) }
  marked
}

// Marks the targets of some of a block's marked pointers, and returns the highest of those.
inline fn Marks.follow_out<W: Word>(
  edit self,
  words: [W],
  own: [W],
  block: Size,
  pointers: u64,
  sketch: ProofOnly<Block>,
) -> Int {
  spec is_usable = (old self).is_scanning(block, sketch)
    and (old @scope).is_in(words)
    and pointers & ~((old @bits)[block] & sketch.pointers) == 0
    and (block + 1) * block_size <= words.size
    and own == words[block * block_size..(block + 1) * block_size]
  claim @adds_to(old self, -1) and @spans == old @spans
  claim if is_usable {
    @scope.allows(@bits) and @has_followed_in(block, pointers, result)
  }

  var left = pointers, highest = 0
  while left != 0 {
    invariant @adds_to(old self, -1) and @spans == old @spans and left & ~pointers == 0
    invariant if is_usable {
      @scope.allows(@bits) and @has_followed_in(block, pointers & ~left, highest)
    }

    k = lowest_place(left)
    proof if is_usable {
      prove has_bit(left, k) and is_marked(old @bits, block * block_size + k)
      a_wanted_cell_is_followed(@scope, block * block_size + k)
      prove @scope.fits(sketch, k)
    }

    pointer = own[k].cell()
    left &= left - 1
    highest = max(highest, pointer.address())
    @add_target(words, pointer)
  }

  highest
}

// Given a pointer's offset from a block, the marks that it would add there.
inline fn span_at(offset: u32) -> u64 {
  span_of(Int(offset_address(offset) & last_place), Int(offset_count(offset)))
}

// Given the offset of a block's cell `k`, whether it keeps only cells below it in that block.
inline fn points_down(offset: u32, k: Int) -> Bool {
  offset_is_pointer(offset) & ends_before(offset, k)
}

// Given the offset of a block's cell `k`, whether it points at another cell.
inline fn is_edge(offset: u32, k: Int) -> Bool {
  offset_is_pointer(offset) & (offset != u32(k * address_step))
}

// Given a pointer's offset from a block, whether its count covers all that it keeps, and that lies
// in the block's first `end` cells.
inline fn ends_before(offset: u32, end: Int) -> Bool {
  count = offset_count(offset)
  (count < max_count) & (offset_address(offset) + count < u32(end))
}

// The marks for a block's cell `first` and the next `count`, as far as they're in the block.
inline fn span_of(first: Int, count: Int) -> u64 {
  require 0 <= first < block_size, 0 <= count <= max_count
  claim every k in 0..block_size { has_bit(result, k) == (first <= k <= first + count) }

  ((u64(2) << count) - 1) <<% first
}

// Marks the cells that a pointer points at. A reference keeps only one cell, so a variable can
// outlive the compound that it was made in.
inline fn Marks.add_target<W: Word>(edit self, words: [W], pointer: Cell) {
  spec is_usable =
    (old @scope).is_in(words) and (old @scope).allows(old @bits) and (old @scope).wants(pointer)
  claim @adds_to(old self, -1) and @spans == old @spans
  claim if is_usable { @scope.allows(@bits) and is_marked(@bits, pointer.address()) }

  proof if is_usable { a_target_is_allowed(@scope, pointer) }
  first = pointer.address()
  count = pointer.count()
  if count == max_count {
    if @has(first) { return }
    @add_range(first, first + words[first].cell().arity())
    return
  }

  @add_span(block_of(first), span_of(place_of(first), count))
  if place_of(first) + count >= block_size {
    // A small compound ends within the next block's first `max_count` cells. So this mask gives the
    // same place as `place_of` would, and also saves the guard on `span_of`'s count.
    @add_span(block_of(first) + 1, span_of(0, (first + count) & max_count))
  }

  proof if is_usable { marking_a_target(@scope, old @bits, @bits, pointer) }
}

// Marks the cells from `first` to `last`, including both.
fn Marks.add_range(edit self, first: Size, last: Size) {
  require first <= last
  claim @adds_to(old self, -1) and @spans == old @spans
  claim every address in 0..@bits.size * block_size {
    is_marked(@bits, address) == (is_marked(old @bits, address) or first <= address <= last)
  }

  var span = u64.max_value() <<% place_of(first)
  for block in block_of(first)..block_of(last) {
    invariant every k in 0..block_size { has_bit(span, k) == (block * block_size + k >= first) }
    invariant every address in 0..@bits.size * block_size {
      is_marked(@bits, address)
        == (is_marked(old @bits, address) or first <= address < block * block_size)
    }

    @add_span(block, span)
    span = u64.max_value()
  }

  @add_span(block_of(last), span & (u64.max_value() >> (last_place - place_of(last))))
}

inline fn Marks.add_span(edit self, block: Size, span: u64) {
  claim @adds_to(old self, -1) and @spans == old @spans
  claim every address in 0..@bits.size * block_size {
    is_marked(@bits, address)
      == (is_marked(old @bits, address)
        or (block_of(address) == block and has_bit(span, place_of(address))))
  }

  before = @bits[block]
  @bits[block] = before | span
  @waiting.add_if(block, span & ~before != 0)
}
