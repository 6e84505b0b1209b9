// The heap without its tuning, with a variant for a cell and a flag for a mark. It binds the same
// variables in the same order, so even its addresses and counts have to match.

import termheap { Arity, Collection, Integer, Name, View }

pub type Cell = reference(Size) | compound(Size) | integer(Integer) | functor(Name, Arity)

pub data Saved { boundary: Size, trail_start: Size, roots: List<Cell>, alternative: Int }

pub data PlainHeap { cells: List<Cell> = [], trail: List<Size> = [], choices: List<Saved> = [] }

fn PlainHeap.resolve(self, start: Cell) -> Cell {
  var cell = start
  while cell is :reference(address) and @cells[address] != cell { cell = @cells[address] }
  cell
}

pub fn PlainHeap.variable(edit self) -> Cell {
  @cells.push(:reference(@cells.size))
  @cells[@cells.size - 1]
}

pub fn PlainHeap.compound(edit self, name: Name, arguments: [Cell]) -> Cell {
  if arguments.is_empty() { return :functor(name, 0) }
  address = @cells.size
  @cells.push(:functor(name, arguments.size))
  for argument in arguments { @cells.push(@resolve(argument)) }
  :compound(address)
}

pub fn PlainHeap.fresh_compound(edit self, name: Name, arity: Arity) -> Cell {
  if arity == 0 { return :functor(name, 0) }
  address = @cells.size
  @cells.push(:functor(name, arity))
  for _ in 0..arity { _ = @variable() }
  :compound(address)
}

fn PlainHeap.functor_at(self, address: Size) -> (Name, Arity) {
  :functor(name, arity) = @cells[address] else panic("a compound starts with its functor")
  (name, arity)
}

pub fn PlainHeap.view(self, term: Cell) -> View {
  match @resolve(term) {
    :reference(address) => :variable(address)
    :integer(value) => :integer(value)
    :functor(name, _) => :atom(name)
    :compound(address) => :compound(@functor_at(address).0, @functor_at(address).1)
  }
}

pub fn PlainHeap.argument(self, term: Cell, index: Int) -> Cell {
  :compound(address) = @resolve(term) else panic("only a compound has arguments")
  @cells[address + 1 + index]
}

type Unification {
  bound: List<Size> = [],
  pending: List<(Size, Size)> = [],

  // For each compound that has been matched, the one that stands for it from then on.
  merged: Map<Size, Size> = Map(),
}

fn Unification.representative(self, start: Size) -> Size {
  var address = start
  while @merged.get(address) is some(next) { address = next }
  address
}

pub fn PlainHeap.unify(edit self, a: Cell, b: Cell) -> Bool {
  var work = Unification {}
  var is_unified = @unify_cells(a, b, edit work)
  while is_unified and work.pending.pop() is some((left, right)) {
    from = work.representative(left)
    to = work.representative(right)
    if from == to { continue }
    work.merged[from] = to
    is_unified = @cells[from] == @cells[to]
    for offset in reverse 1..@functor_at(from).1 + 1 {
      is_unified =
        is_unified and @unify_cells(@cells[from + offset], @cells[to + offset], edit work)
    }
  }

  for address in work.bound {
    if not is_unified {
      @cells[address] = :reference(address)
    } else if address < (@choices.last()?.boundary else 0) {
      @trail.push(address)
    }
  }

  is_unified
}

fn PlainHeap.unify_cells(edit self, a: Cell, b: Cell, edit work: Unification) -> Bool {
  left = @resolve(a)
  right = @resolve(b)
  if left == right { return true }
  (address, value) = match (left, right) {
    (:reference(x), :reference(y)) => (max(x, y), Cell.reference(min(x, y)))
    (:reference(x), _) => (x, right)
    (_, :reference(y)) => (y, left)
    (:compound(x), :compound(y)) => {
      work.pending.push((x, y))
      return true
    }
    else => return false
  }

  @cells[address] = value
  work.bound.push(address)

  // Each run of 16, 32, 64 or more bindings is resolved as it ends, which can let go of variables.
  var run = 16
  while work.bound.size % run == 0 {
    for recent in work.bound.last_items(run) { @cells[recent] = @resolve(@cells[recent]) }
    run *= 2
  }

  true
}

pub fn PlainHeap.push_choice(edit self, alternative: Int, roots: [Cell]) {
  @choices.push(Saved { boundary: @cells.size, trail_start: @trail.size, roots, alternative })
}

pub fn PlainHeap.backtrack(edit self, edit roots: List<Cell>) -> Int? {
  saved = try @choices.pop()
  for address in @trail.split_off(saved.trail_start) { @cells[address] = :reference(address) }
  @cells.truncate(saved.boundary)
  roots = saved.roots
  saved.alternative
}

fn PlainHeap.mark(self, roots: [Cell], edit marks: [Bool]) {
  var pending = copy roots
  while pending.pop() is some(cell) {
    (first, count) = match cell {
      :reference(address) => (address, 1)
      :compound(address) => (address, @functor_at(address).1 + 1)
      else => continue
    }

    for address in first..first + count {
      if not replace(edit marks[address], true) { pending.push(@cells[address]) }
    }
  }
}

pub fn PlainHeap.collect(edit self, edit roots: List<Cell>) -> Collection {
  var marks = List.filled(@cells.size, false), kept = List<List<Size>>(), bindings_reset: Size = 0
  @mark(roots, edit marks)
  for saved in reverse copy @choices {
    undone = @trail.split_off(saved.trail_start).filter(address => address < saved.boundary)
    for address in undone.filter(address => not marks[address]) {
      @cells[address] = :reference(address)
      bindings_reset += 1
    }

    kept.push(undone.filter(address => marks[address]))
    @mark(saved.roots, edit marks)
  }

  var new_addresses: List<Size> = [0], cells = List<Cell>()
  for address, is_marked in marks { new_addresses.push(new_addresses[address] + Int(is_marked)) }
  for address, cell in @cells {
    if marks[address] { cells.push(moved(cell, new_addresses)) }
  }

  @trail.clear()
  for index, undone in kept.reversed() {
    edit saved = @choices[index]
    saved.boundary = new_addresses[saved.boundary]
    saved.trail_start = @trail.size
    saved.roots = saved.roots.map(root => moved(root, new_addresses))
    for address in undone { @trail.push(new_addresses[address]) }
  }

  roots = roots.map(root => moved(root, new_addresses))
  @cells = cells
  Collection { cells_freed: marks.size - @cells.size, bindings_reset }
}

fn moved(cell: Cell, new_addresses: [Size]) -> Cell {
  match cell {
    :reference(address) => :reference(new_addresses[address])
    :compound(address) => :compound(new_addresses[address])
    else => cell
  }
}
