// Times long searches that build, unify and read small terms, and collect whenever that's due.
// Their results go to standard output, so that two builds can be compared, and their times go to
// standard error.
//
//     stet build bench/search.stet -o tmp/search && tmp/search [NAME [STEPS]]

import termheap { Name, Term, TermHeap }

// A regular search repeats a few dozen steps, as a small program would, so its branches are easy to
// predict. big_ints logs integers that need more than 32 bits.
table Search | live_cells: Int | is_updated: Bool | peak_choices: Int {
  small      | 4_000           | true             | 60
  regular    | 4_000           | true             | 60
  medium     | 200_000         | true             | 60
  big_ints   | 200_000         | true             | 60
  deep       | 50_000          | true             | 100_000
  large      | 5_000_000       | true             | 60
  steady     | 5_000_000       | false            | 60
}

const empty: Name = 0
const link: Name = 1
const branch: Name = 2
const store: Name = 3
const fact: Name = 4
const first_atom: Name = 5

// The first root is store(Tree, List, Length), which holds all that stays live. The second is the
// open end of a log, whose start only older choices hold. The others are recent goals.
const store_root = 0
const log_root = 1
const root_count = 8

// About how many cells a fact takes, with the list cell or the branch that holds it.
const cells_per_fact = 8

type Engine {
  heap: TermHeap = TermHeap.new(),
  roots: List<Term> = [],
  arguments: List<Term> = [],
  tree_height: Int,
  max_length: Int,
  seed: u64 = 1,
  checksum: Int = 0,
}

inline fn Engine.random_bits(edit self) -> Int {
  @seed = @seed *% 6364136223846793005 +% 1442695040888963407
  Int(@seed >> 24)
}

inline fn Engine.record(edit self, answer: Int) { @checksum = @checksum *% 31 +% answer }

// Makes a compound of atoms, integers and fresh variables, with two of `bits` for each argument.
fn Engine.new_fact(edit self, arity: Int, bits: Int) -> Term {
  @arguments.clear()
  for index in 0..arity {
    @arguments.push(match (bits >> (2 * index)) & 3 {
      0 => Term.atom(first_atom + u32(index))
      1 => Term.integer(index)
      else => @heap.variable()
    })
  }

  @heap.compound(fact, @arguments)
}

fn Engine.random_fact(edit self) -> Term {
  bits = @random_bits()
  @new_fact(1 + (bits >> 16) % 5, bits)
}

fn Engine.new_tree(edit self, height: Int) -> Term {
  if height <= 0 { return @random_fact() }

  // allow(may-not-terminate): the height goes down, and starts below 20.
  left = @new_tree(height - 1)
  right = @new_tree(height - 1)
  @heap.compound(branch, [left, right])
}

// Copies the path to one leaf, and puts a new fact there.
fn Engine.updated(edit self, tree: Term, height: Int, path: Int) -> Term {
  if height <= 0 { return @random_fact() }
  var children = [@heap.argument(tree, 0), @heap.argument(tree, 1)]

  // allow(may-not-terminate): the height goes down, and starts below 20.
  children[path & 1] = @updated(children[path & 1], height - 1, path >> 1)
  @heap.compound(branch, children)
}

fn Engine.leaf(self, path: Int) -> Term {
  var tree = @heap.argument(@roots[store_root], 0)
  for level in 0..@tree_height { tree = @heap.argument(tree, (path >> level) & 1) }
  tree
}

// Adds a fact to the live list, which starts again when it's full, and at times changes the tree.
fn Engine.update_store(edit self, bits: Int) {
  var tree = @heap.argument(@roots[store_root], 0), list = @heap.argument(@roots[store_root], 1)
  :integer(length) = @heap.view(@heap.argument(@roots[store_root], 2)) else panic("it's a count")
  if length == @max_length { list = Term.atom(empty) }
  if bits & 15 == 0 { tree = @updated(tree, @tree_height, bits >> 4) }
  item = @random_fact()
  list = @heap.compound(link, [item, list])
  @roots[store_root] = @heap.compound(store, [tree, list, Term.integer(length % @max_length + 1)])
}

// Unifies an older term with a new one of its shape, and reads what that gave.
fn Engine.resolve(edit self, goal: Term, bits: Int) -> Bool {
  :compound(_, arity) = @heap.view(goal) else return true
  head = if bits & 3 == 0 { @new_fact(arity, bits >> 2) } else { @heap.fresh_compound(fact, arity) }
  if not @heap.unify(goal, head) { return false }
  for index in 0..min(arity, 2) {
    @record(match @heap.view(@heap.argument(head, index)) {
      :variable(_) => 1
      :integer(value) => value
      :atom(name) => Int(name)
      :compound(name, _) => Int(name)
    })
  }

  true
}

// Unifies the live list with [Fact | _].
fn Engine.match_list(edit self) -> Bool {
  item = @random_fact()
  rest = @heap.variable()
  pattern = @heap.compound(link, [item, rest])
  @heap.unify(@heap.argument(@roots[store_root], 1), pattern)
}

fn Engine.step(edit self, number: Int, is_updated: Bool) -> Bool {
  bits = @random_bits()
  if (bits >> 34) & 15 == 0 { @record(Int(@match_list())) }
  goal = if bits & 127 == 0 { @leaf(@random_bits()) } else { @roots[2 + (bits >> 7) % 6] }
  if not @resolve(goal, bits >> 16) { return false }
  @roots[2 + number % 6] = @random_fact()

  rest = @heap.variable()
  entry = @heap.compound(link, [Term.integer(number), rest])
  if not @heap.unify(@roots[log_root], entry) { panic("the log's end is unbound") }
  @roots[log_root] = rest
  if is_updated and (bits >> 30) & 15 == 0 { @update_store(@random_bits()) }
  true
}

fn Engine.backtrack(edit self) {
  @record(@heap.backtrack(edit @roots) else panic("there's a choice"))
  while @roots.size < root_count {
    @roots.push(if @roots.size > 2 { @roots[2] } else { Term.atom(empty) })
  }
}

fn start(search: Search) -> Engine {
  tree_height = u64(search.live_cells / 2 / cells_per_fact).bit_width() - 1
  max_length = search.live_cells / cells_per_fact - (1 << tree_height)
  var engine = Engine { tree_height, max_length }, list = Term.atom(empty)
  tree = engine.new_tree(tree_height)
  length = if search.is_updated { max_length / 2 } else { max_length }
  for _ in 0..length {
    item = engine.random_fact()
    list = engine.heap.compound(link, [item, list])
  }

  engine.roots.push(engine.heap.compound(store, [tree, list, Term.integer(length)]))
  engine.roots.push(engine.heap.variable())
  engine.roots.grow_to(root_count, Term.atom(empty))
  engine
}

fn run(search: Search, steps: Int) {
  started = Clock.monotonic()
  var engine = start(search), collecting = 0s, collections = 0, resets = 0, peak = 0

  first_number = if search is :big_ints { 1 << 40 } else { 0 }

  // The choices below `kept` stay for a long time, and the others are soon backtracked to or cut.
  var kept: Size = 0
  for number in 0..steps {
    if search is :regular and number % 48 == 0 { engine.seed = 7 }
    succeeded = engine.step(number + first_number, search.is_updated)
    bits = engine.random_bits()
    count = engine.heap.choice_count()
    if not succeeded and count > kept {
      engine.backtrack()
    } else if bits & 3 == 0 {
      engine.heap.push_choice(number, engine.roots[..2 + (bits >> 8) % 7])
      if count == kept and kept < search.peak_choices { kept += 1 }
    } else if count > kept and bits & 4 == 0 {
      if bits & 8 == 0 { engine.backtrack() } else { engine.heap.cut(count - 1) }
    }

    if number % 2_000_000 == 1_999_999 {
      kept = min(kept, 20)
      engine.heap.cut(kept)
    }

    if engine.heap.is_collection_due() {
      peak = max(peak, engine.heap.size())
      before = Clock.monotonic()
      resets += engine.heap.collect(edit engine.roots).bindings_reset
      collecting += Clock.monotonic() - before
      collections += 1
      engine.record(engine.heap.size() + engine.heap.trail_size())
    }
  }

  Console.print(
    "{search.name}: {collections} collections, {resets} resets, {peak} cells, {engine.checksum}"
  )
  Log.line("  {(Clock.monotonic() - started).ms()} ms, of which {collecting.ms()} collecting")
}

fn main() {
  arguments = Env.args()
  steps = arguments.get(1)?.to_int() else 10_000_000
  for search in Search.all {
    if arguments.is_empty() or arguments[0] == search.name { run(search, steps) }
  }
}
