// Finds the nodes of a graph that unroll to the same tree, by Hopcroft's algorithm.
//
// The nodes start in one class for each label. A class is split whenever only some of its members
// have an edge of one index into some class. Only the smaller part of a split has its incoming
// edges followed again, so for n nodes, no edge is followed more than log2(n) + 1 times.

// No two edges of one source may have the same index.
pub data Edge { source: Int, index: Int, target: Int }

// `place` is where the node is among the members.
type Node { class: Int, place: Int = 0 }

// A range of the members. Those that have been marked for a split come first.
type Class { start: Int, end: Int, marked: Int = 0 }

type Partition {
  nodes: List<Node>,

  // Every node, with those of one class together.
  members: List<Int>,
  classes: List<Class>,

  // The classes that have marked members.
  touched: List<Int> = [],
}

// Returns, for each node, the first one that unrolls to the same tree. Each node has a label.
pub fn first_equals(labels: [u64], take edges: List<Edge>) -> List<Int> {
  var partition = Partition.new(labels)
  partition.refine(edges)
  var firsts = List.filled(partition.classes.size, 0)
  for number, node in reverse partition.nodes { firsts[node.class] = number }

  partition.nodes.map(node => firsts[node.class])
}

fn Partition.new(labels: [u64]) -> Partition {
  var by_label = Map<u64, Int>()
  var nodes = labels.map(label => Node { class: by_label.get_or_insert(label, by_label.size) })
  var classes = List.filled(by_label.size, Class { start: 0, end: 0 })

  // This is a counting sort, in which each class's end is first its size.
  for node in nodes { classes[node.class].end += 1 }

  var start = 0, members = List.filled(nodes.size, 0)
  for edit class in classes {
    size = class.end
    class = Class { start, end: start }
    start += size
  }

  for number, edit node in nodes {
    node.place = classes[node.class].end
    members[node.place] = number
    classes[node.class].end += 1
  }

  Partition { nodes, members, classes }
}

// Taking the newest class first tends to break up the large ones before their turn comes.
fn Partition.refine(edit self, take edges: List<Edge>) {
  // The edges into a node run from its start to the next node's.
  edges.sort_by_int(edge => edge.target)
  var starts = List.filled(@nodes.size + 1, 0)
  for edge in edges { starts[edge.target + 1] += 1 }
  for node in 0..@nodes.size { starts[node + 1] += starts[node] }

  var pending = List.filled_by(@classes.size, class => class), incoming = List<Edge>()
  while @classes.size < @nodes.size and pending.pop() is some(target) {
    incoming.clear()
    for node in @members[@classes[target].start..@classes[target].end] {
      incoming.extend(edges[starts[node]..starts[node + 1]])
    }

    incoming.sort_by_int(edge => edge.index)
    for group in incoming.chunks_by(edge => edge.index) {
      for edge in group { @mark(edge.source) }
      while @touched.pop() is some(class) {
        if @split(class) is some(smaller) { pending.push(smaller) }
      }
    }
  }
}

inline fn Partition.mark(edit self, number: Int) {
  node = @nodes[number]
  edit class = @classes[node.class]
  if class.marked == 0 { @touched.push(node.class) }
  place = class.start + class.marked
  class.marked += 1
  @nodes[@members[place]].place = node.place
  @nodes[number].place = place
  @members.swap(place, node.place)
}

// Parts a class's marked members from its others, if it has any. The smaller part becomes a new
// class, which it returns.
inline fn Partition.split(edit self, class: Int) -> Int? {
  Class { start, end, marked } = @classes[class]
  @classes[class].marked = 0
  middle = start + marked
  if middle == end { return none }

  var smaller = Class { start, end: middle }, larger = Class { start: middle, end }
  if marked > end - middle { swap(edit smaller, edit larger) }
  for member in @members[smaller.start..smaller.end] { @nodes[member].class = @classes.size }

  @classes[class] = larger
  @classes.push(smaller)
  @classes.size - 1
}
