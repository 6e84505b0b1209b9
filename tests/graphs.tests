// Small terms of any shape, as lists of nodes, and a plain test of whether two are alike.

import random
import termheap { Name, Snapshot, Term, TermHeap }

// A compound's arguments are positions in the list. The first node is the whole term.
pub type Node = variable | integer(Int) | compound(Name, List<Int>)

// It draws from few names and numbers, so that two graphs are often nearly alike.
pub fn random_node(edit rng: random.Rng, position: Int, size: Int, has_cycles: Bool) -> Node {
  first = if has_cycles { 0 } else { position + 1 }
  if first == size or rng.below(size + 1) < position {
    return if rng.below(3) == 0 { :integer(rng.below(2)) } else { :variable }
  }

  arity = [0, 1, 2, 2, 2, 3][rng.below(6)]
  :compound('f' + u32(rng.below(2)), List.filled_by(arity, _ => first + rng.below(size - first)))
}

pub fn random_graph(edit rng: random.Rng, has_cycles: Bool) -> List<Node> {
  size = 1 + rng.below(9)
  List.filled_by(size, position => random_node(edit rng, position, size, has_cycles))
}

// The same term, with three copies of each compound. An argument leads to any one of them.
pub fn unrolled(edit rng: random.Rng, graph: [Node]) -> List<Node> {
  (graph + graph + graph).map(node => {
    :compound(name, arguments) = node else return node
    Node.compound(name, arguments.map(at => {
      if graph[at] is :variable { at } else { at + graph.size * rng.below(3) }
    }))
  })
}

// Builds the term in a new heap, with its variables in a random order of age, and saves it.
pub fn saved(edit rng: random.Rng, graph: [Node]) -> Snapshot {
  var heap = TermHeap.new()
  var terms = List.filled_by(graph.size, _ => heap.variable())
  rng.shuffle(edit terms)
  for at, node in graph {
    value = match node {
      :variable => continue
      :integer(number) => Term.integer(number)
      :compound(name, arguments) => heap.compound(name, arguments.map(argument => terms[argument]))
    }

    if not heap.unify(terms[at], value) { panic("it's unbound") }
  }

  heap.save(terms[0])
}

// Finds every pair of nodes that one path leads to, and then looks at them all.
pub fn are_plainly_alike(a: [Node], b: [Node]) -> Bool {
  var pairs: List<(Int, Int)> = [(0, 0)], done = 0
  while pairs.get(done) is some((i, j)) {
    match (a[i], b[j]) {
      (:compound(f, xs), :compound(g, ys)) if f == g and xs.size == ys.size => {
        for at, x in xs { pairs.push_unique((x, ys[at])) }
      }
      (:compound(_, _), _) => return false
      else => if a[i] != b[j] { return false }
    }

    done += 1
  }

  renaming = pairs.filter(((i, _)) => a[i] is :variable)
  renaming.all(((i, j)) => renaming.all(((k, l)) => (i == k) == (j == l)))
}

// Whether some path from the first node is longer than the graph.
pub fn is_plainly_cyclic(graph: [Node]) -> Bool {
  var ends = Set.of([0])
  for _ in graph {
    var next = Set<Int>()
    for end in ends {
      if graph[end] is :compound(_, arguments) { next.extend(arguments) }
    }

    ends = next
  }

  not ends.is_empty()
}

// A long path of compounds that look the same from nearby. The last leads back to any of them, and
// so do a few of the others' spare arguments, which are otherwise all the same leaf.
pub fn repetitive_graph(edit rng: random.Rng, arity: Size) -> List<Node> {
  size = 1 + rng.below(40)
  onward = rng.below(arity)
  path = List.filled_by(size, at => {
    var arguments = List.filled(arity, size)
    if rng.below(size) == 0 { arguments[rng.below(arity)] = rng.below(size + 2) }
    arguments[onward] = if at + 1 < size { at + 1 } else { rng.below(size) }
    Node.compound('f', arguments)
  })

  path + [:integer(0), :variable]
}

// Compounds whose arguments all lead to any of them. Only their two names tell them apart.
pub fn tangled_graph(edit rng: random.Rng, arity: Size) -> List<Node> {
  size = 1 + rng.below(20)
  List.filled_by(size, _ => {
    name: Name = if rng.below(5) == 0 { 'g' } else { 'f' }
    Node.compound(name, List.filled_by(arity, _ => rng.below(size)))
  })
}
