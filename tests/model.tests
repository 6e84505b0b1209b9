// Compares a TermHeap with a model that has no trail and frees nothing. Each of the model's choices
// is a whole copy of its state.

import termheap { Term, TermHeap }
import ./helpers { show }
import ./steps { Machine, Step, random_steps, register_count }

// A node's number is its position in the model's list. A constant is the text that shows it.
type Node = variable | constant(Text) | compound(List<Int>)

type State {
  bindings: Map<Int, Int> = Map(),
  registers: List<Int> = List.filled(register_count, 0),
}

type Model {
  nodes: List<Node> = [:constant("a")],
  state: State = State {},
  choices: List<(Int, State)> = [],

  // A snapshot is a copy that no register holds, so nothing ever binds it.
  snapshots: List<Int> = [0, 0, 0],
}

fn Model.add(edit self, take node: Node) -> Int {
  @nodes.push(node)
  @nodes.size - 1
}

fn Model.set(edit self, register: Int, take node: Node) { @state.registers[register] = @add(node) }

fn Model.walk(self, node: Int) -> Int {
  if @state.bindings.get(node) is some(value) { @walk(value) } else { node }
}

fn Model.unify(edit self, left: Int, right: Int, edit assumed: Set<(Int, Int)>) -> Bool {
  a = @walk(left)
  b = @walk(right)
  if a == b or assumed.has((a, b)) { return true }
  assumed.add((a, b))
  match (@nodes[a], @nodes[b]) {
    (:variable, :variable) => @state.bindings[max(a, b)] = min(a, b)
    (:variable, _) => @state.bindings[a] = b
    (_, :variable) => @state.bindings[b] = a
    (:compound(xs), :compound(ys)) if xs.size == ys.size => {
      for i, x in xs {
        if not @unify(x, ys[i], edit assumed) { return false }
      }
    }
    (:constant(x), :constant(y)) => return x == y
    else => return false
  }

  true
}

fn Model.reach(self, start: Int, edit reached: Set<Int>) {
  node = @walk(start)
  if reached.has(node) { return }
  reached.add(node)
  if @nodes[node] is :compound(xs) {
    for x in xs { @reach(x, edit reached) }
  }
}

// The nodes that a term reaches, oldest first.
fn Model.parts_of(self, term: Int) -> List<Int> {
  var reached = Set<Int>()
  @reach(term, edit reached)
  reached.keys().sorted()
}

fn Model.copy_of(edit self, term: Int) -> Int {
  parts = @parts_of(term)
  var copies = Map<Int, Int>()
  for at, part in parts { copies[part] = @nodes.size + at }
  for part in parts {
    @nodes.push(match @nodes[part] {
      :compound(xs) => :compound(xs.map(x => copies[@walk(x)]))
      else => @nodes[part]
    })
  }

  copies[@walk(term)]
}

fn Model.run(edit self, step: Step, alternative: Int) -> Int? {
  before = @state
  match step {
    :variable(to) => @set(to, :variable)
    :atom(to, n) => @set(to, :constant("{Char('a' + u8(n))}"))
    :integer(to, n) => @set(to, :constant("{n}"))
    :pair(to, a, b) => @set(to, :compound([before.registers[a], before.registers[b]]))
    :fresh(to, arity) => {
      arguments = List.filled_by(arity, _ => @add(:variable))
      @set(to, if arity == 0 { :constant("f") } else { :compound(arguments) })
    }
    :argument(to, from, index) => {
      if @nodes[@walk(before.registers[from])] is :compound(xs) and index < xs.size {
        @state.registers[to] = xs[index]
      }
    }
    :unify(a, b) => {
      var assumed = Set<(Int, Int)>()
      if @unify(before.registers[a], before.registers[b], edit assumed) { return 1 }
      @state = before
      return 0
    }
    :push_choice(first) => {
      @choices.push((alternative, State { ..before, registers: before.registers[first..] }))
    }
    :backtrack => {
      (resumed, saved) = try @choices.pop()
      @state = saved
      @state.registers.grow_to(register_count, 0)
      return resumed
    }
    :cut(count) => for _ in 0..count { @choices.pop() }
    :collect => {}
    :save(from, slot) => @snapshots[slot] = @copy_of(before.registers[from])
    :load(to, slot) => @state.registers[to] = @copy_of(@snapshots[slot])
    :copy_term(to, from) => @state.registers[to] = @copy_of(before.registers[from])
  }

  none
}

fn Model.show(self, start: Int, depth: Int, edit variables: List<Int>) -> Text {
  node = @walk(start)
  match @nodes[node] {
    :variable => {
      variables.push_unique(node)
      "_{variables.find(node) else panic("it was just added")}"
    }
    :constant(text) => text
    :compound(_) if depth == 0 => "…"
    :compound(xs) => "f({xs.map(x => @show(x, depth - 1, edit variables)).join(",")})"
  }
}

fn expect_same_registers(heap: TermHeap, registers: [Term], model: Model) {
  var variables = List<Int>()
  texts = model.state.registers.map(node => model.show(node, 4, edit variables))
  expect show(heap, registers, 4) == texts.join(" ")

  // An engine may sort variables by age, so their order is part of its answers.
  nodes = model.state.registers.map(node => model.walk(node))
  views = registers.map(term => heap.view(term))
  for i, a in views {
    for j, b in views {
      if (a, b) is (:variable(x), :variable(y)) { expect (x < y) == (nodes[i] < nodes[j]) }
    }
  }
}

// Runs the steps on both, and then backtracks through all the choices that are left.
fn expect_same_search(steps: [Step]) {
  var machine = Machine {}, model = Model {}
  pushes = steps.count(step => step is :push_choice(_))
  for at, step in steps + List.filled(pushes, Step.backtrack) {
    if machine.skips(step) { continue }
    count = machine.heap.choice_count()
    boundary = if count > 0 { machine.heap.boundary(count - 1) } else { machine.heap.size() }
    (size, trail_size) = (machine.heap.size(), machine.heap.trail_size())
    expect machine.run(step, at) == model.run(step, at)
    if step is :backtrack { expect machine.heap.size() == boundary }
    if step is :load(_, slot) {
      expect machine.heap.size() == size + machine.snapshots[slot].size()
      expect machine.heap.trail_size() == trail_size
    }

    expect_same_registers(machine.heap, machine.registers, model)
    expect machine.heap.choice_count() == model.choices.size
  }
}

test "a short search agrees with the model" (steps: List<Step>) { expect_same_search(steps) }

test "a long search agrees with the model, whenever collections happen" (seed: Int) {
  sometimes = random_steps(seed, 300)
  expect_same_search(sometimes)
  expect_same_search(sometimes.filter(step => step is not :collect))
  expect_same_search(sometimes.flat_map(step => List<Step>() + [step, :collect]))
}

fn expect_same_choices(heap: TermHeap, model: Model) {
  expect heap.look_at_choice(model.choices.size, 'r') is none
  listed = heap.look_at_choices('r')
  expect listed.size == model.choices.size
  for choice, (alternative, state) in model.choices {
    single = heap.look_at_choice(choice, 'r') else panic("the model has this choice")
    for pending in [single, listed[choice]] {
      var scratch = TermHeap.new()
      loaded = scratch.load(pending.roots)
      count = state.registers.size
      expect pending.alternative == alternative
      expect scratch.view(loaded) == :compound('r', count)
      roots = List.filled_by(count, index => scratch.argument(loaded, index))
      expect_same_registers(scratch, roots, Model { nodes: model.nodes, state })
    }
  }
}

test "after each step, every choice looks like the model's copy of it" (seed: Int) {
  var machine = Machine {}, model = Model {}
  is_collected = each(false, true)
  for at, step in random_steps(seed, 200) {
    if machine.skips(step) or (step is :collect and not is_collected) { continue }
    expect machine.run(step, at) == model.run(step, at)
    expect_same_choices(machine.heap, model)
  }
}
