# termheap

A term heap for logic engines, with unification, choice points and a compacting collector.

The collector marks from the current state, and then from each older choice. A binding that only
older choices can reach is reset early and loses its trail entry, so its value can be freed. The live
cells slide down in order, so backtracking still just undoes the trail and resets one index.

## Using it
Add it to your project with `stet add PATH/TO/THIS/FOLDER logic/termheap`.

```stet
import logic/termheap { Term, TermHeap }

const link: termheap.Name = 0  // Names are numbers, and mean what you like.

fn main() {
  var heap = TermHeap.new()
  var roots: List<Term> = [heap.variable()]  // The roots are the terms that you still need.
  heap.push_choice(7, roots)

  // Bind the variable to a long list, and keep only the list's open end.
  for n in 0..1_000_000 {
    rest = heap.variable()
    list = heap.compound(link, [Term.integer(n), rest])
    if not heap.unify(roots[0], list) { panic("the end is unbound") }
    roots[0] = rest
    if heap.is_collection_due() { heap.collect(edit roots) }
  }

  // The choice holds the list's start, but will only ever see it unbound, so the list is garbage.
  heap.collect(edit roots)
  Console.print("{heap.size()} cells")  // 2 cells

  if heap.backtrack(edit roots) is some(alternative) {
    Console.print("try {alternative} with {heap.view(roots[0])}")  // try 7 with variable(0)
  }
}
```

**A variable's or a compound's `Term` expires at each `collect` and `backtrack`.** Both hand back new
ones in `roots`, and using an old one panics. No other call collects. Use a `Term` only with the heap
that made it, since that isn't checked.

| Call | What it does |
|-|-|
| `Term.atom(name)`, `Term.integer(n)` | Make constants, which take no cells and never expire. |
| `variable()`, `compound(name, arguments)`, `fresh_compound(name, arity)` | Make terms. The last has a new variable for each argument. |
| `view(term)`, `argument(term, index)` | Read a term, through its bindings. |
| `unify(a, b)` | Binds variables, or returns false and changes nothing. There's no occurs check, and cyclic terms unify. |
| `push_choice(alternative, roots)` | Saves the state, with a number that says what to try next. |
| `backtrack(edit roots)` | Restores and removes the newest choice, and returns its number, or none. |
| `cut(keep)` | Drops all but the oldest `keep` choices. |
| `collect(edit roots)` | Collects, and says how many cells it freed and bindings it reset. |
| `is_collection_due()` | Says whether the heap has about doubled since the last collection, and grown by at least the `min_growth` given to `new` (65,536 cells by default). |
| `size()`, `trail_size()`, `choice_count()`, `boundary(choice)`, `is_current(term)` | Report on the heap. |

A cell is 8 bytes, which gives integers 62 bits, names 32 and arities 29. A collection also takes two
bits for each cell, and a stack of at most a word for each live one. Nothing recurses, so terms can be
of any depth.

demo/ is a small Prolog built on the package. Build it with `stet build demo/main.stet -o tmp/demo`,
and run `tmp/demo`. One of its searches peaks at 371 cells, and at 5.6 million without the collector.

## What's proved
- Integers, names, arities and addresses read back from a cell as they were put in.
- Saving a choice records the heap's size as its boundary. Saving and cutting change no cell, no trail
  entry and none of the other choices' boundaries.
- Backtracking returns the newest choice's alternative, and frees exactly the cells at or above its
  recorded boundary. Of the rest, it unbinds those trailed since the choice, and changes no other.

## What's only tested
The collector and unification aren't proved. Nor is it proved that the right bindings are trailed, that
roots come back as they were saved, or that a collection moves boundaries to the right place.
- **Same answers, same order.** Random searches are compared after each step with a model that copies
  its state at each choice, with collections never, sometimes and always (tests/model.tests).
- **Early reset and compaction.** Collections are compared word for word with a plain collector that
  searches each state separately, so freeing too much and too little both fail (termheap.tests).
- **Size and speed.** test/large.stet checks and times heaps of tens of millions of cells. In an
  optimized build, collecting took about 10 ns for each live cell of a list, and 90 ns in a random graph.

Expired terms, argument indexes and every access to the heap are checked at run time.
