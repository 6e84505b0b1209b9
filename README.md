# termheap

This package is the memory of a logic engine, such as a Prolog. You write the search. The package stores
its terms, unifies them, takes you back to the choices that you saved, and frees what the search can no
longer see, so that a long search fits in little memory.

A *term* is an atom, an integer, a variable, or a compound such as `road(1, Town)`. Variables and compounds
take up *cells* in a heap. To *unify* two terms is to bind their variables so that they become equal.
A *choice* saves the search's state, along with its *roots*, which are the terms that you'll still need.
To *backtrack* is to return to the newest choice. The heap does that by its *trail*, which lists the
bindings to undo.

## A first search
Add the package to your project with `stet add PATH/TO/THIS/FOLDER logic/termheap`. This program finds each
town that has a road from town 1. Save it as roads.stet, and run it with `stet run roads.stet`.

```stet
import logic/termheap { Term, TermHeap }

const road: termheap.Name = 0  // Names are numbers, and mean what you like.
const roads: List<(Int, Int)> = [(1, 2), (2, 3), (1, 4), (3, 1), (1, 5)]

fn main() {
  var heap = TermHeap.new(), answers = List<Int>()

  // The goal is road(1, Town). Each choice comes with a number, which here says which road to try.
  town = heap.variable()
  var roots: List<Term> = [heap.compound(road, [Term.integer(1), town])]
  heap.push_choice(0, roots)

  while heap.backtrack(edit roots) is some(index) {
    if index + 1 < roads.size { heap.push_choice(index + 1, roots) }
    if heap.is_collection_due() { heap.collect(edit roots) }

    // Backtracking and collecting expire the old terms, so take the goal from the roots again.
    goal = roots[0]
    (start, end) = roads[index]
    fact = heap.compound(road, [Term.integer(start), Term.integer(end)])
    if heap.unify(goal, fact) and heap.view(heap.argument(goal, 1)) is :integer(found) {
      answers.push(found)
    }
  }

  Console.print("{answers}")  // [2, 4, 5]
}
```

**A variable's or a compound's `Term` expires at each `collect` and `backtrack`.** Both hand back new
ones in `roots`, and using an old one panics. No other call collects.

**Use a `Term` only with the heap that made it.** After a heap is copied, a new term belongs to just one
of the two. A term from another heap is never followed past this heap's size. But it may be read as some
other term, even by `is_current`, or make a call run forever, and then nothing below is promised.
To move a term to another heap, save it and load it there.

For a whole engine to copy from, see demo/, which is a small Prolog built on the package.
Build it with `stet build demo/main.stet -o tmp/demo`, and run `tmp/demo`.
One of its searches peaks at 371 cells, and at 5.6 million without the collector.
Its built-in goals are `!`, `less`, `plus`, `copy_term` and `findall`. It prints an answer in full, at any
depth. A cyclic answer stops the search with the error `cyclic_answer`, though a search may use cyclic
terms outside its answer.

## Collecting
Your engine starts each collection, since only it knows its roots. A collection frees the cells that neither
those roots nor any choice can reach. If a binding can be reached only from choices that were saved before it
was made, nobody will see it again. So the collector *resets it early*, drops its trail entry, and can free
its value. The live cells keep their order, so backtracking still just undoes the trail and resets one index.

```stet
import logic/termheap { Term, TermHeap }

const link: termheap.Name = 0

fn main() {
  var heap = TermHeap.new()
  var roots: List<Term> = [heap.variable()]  // The roots are the terms that you still need.
  heap.push_choice(7, roots)

  // Bind the variable to a long list, and keep only the list's open end.
  for n in 0..1_000_000 {
    rest = heap.variable()
    list = heap.compound(link, [Term.integer(n), rest])
    if not heap.unify(roots[0], list) { panic("the end is unbound") }
    roots[0] = rest
    if heap.is_collection_due() { heap.collect(edit roots) }
  }

  // The choice holds the list's start, but will only ever see it unbound, so the list is garbage.
  heap.collect(edit roots)
  Console.print("{heap.size()} cells")  // 2 cells

  if heap.backtrack(edit roots) is some(alternative) {
    Console.print("try {alternative} with {heap.view(roots[0])}")  // try 7 with variable(0)
  }
}
```

## The calls and their limits
| Call | What it does |
|-|-|
| `Term.atom(name)`, `Term.integer(n)` | Make constants, which take no cells and never expire. |
| `variable()`, `compound(name, arguments)`, `fresh_compound(name, arity)` | Make terms. The last has a new variable for each argument. |
| `view(term)`, `argument(term, index)` | Read a term, through its bindings. An unbound variable shows its address. A collection changes addresses, but never their order. |
| `unify(a, b)` | Binds variables, or returns false and changes nothing. There's no occurs check, and cyclic terms unify. |
| `push_choice(alternative, roots)` | Saves the state, with a number that says what to try next. |
| `backtrack(edit roots)` | Restores and removes the newest choice, and returns its number, or none. |
| `cut(keep)` | Drops all but the oldest `keep` choices. |
| `collect(edit roots)` | Collects, and says how many cells it freed and bindings it reset. |
| `is_collection_due()` | Says whether the heap has about doubled since the last collection, and grown by at least the `min_growth` given to `new` (65,536 cells by default). |
| `save(term)` | Returns a `Snapshot` of the term, through its bindings. It changes nothing in the heap. |
| `load(snapshot)` | Makes that term with new variables, in any heap. It adds `snapshot.size()` cells. |
| `copy_term(term)` | Saves and loads in one call. |
| `snapshot.is_alike(other)`, `snapshot.hash()` | Compare and hash snapshots, up to a renaming of variables. |
| `snapshot.is_cyclic()` | Says whether the term has a compound that contains itself. |
| `look_at_choice(choice, name)` | Returns a choice's `alternative` and a snapshot of its `roots`, or none. It changes nothing in the heap. |
| `look_at_choices(name)` | Returns that for every choice, oldest first. |
| `size()`, `trail_size()`, `choice_count()`, `boundary(choice)`, `is_current(term)` | Report on the heap. |

Integers have 62 bits, names 32 and arities 29. A cell takes 4 bytes while the heap has held only
integers of 30 bits, names below 2^21, arities below 256 and up to about 134 million cells. The first
time that one of those is passed, every cell becomes 8 bytes, and nothing else changes. Nothing recurses,
so terms can be of any depth, and every call accepts cyclic ones.

A collection also takes a little over two bits for each cell. A unification takes up to about 16 bytes for
each pair of compounds that it matches, 16 for each pair that's waiting its turn, and 8 for each variable that
it binds. Unifying two terms of 10 million levels raised the peak memory from 154 MB to 311 MB. The heap
keeps that space for its later unifications.

## Gathering a search's answers
A backtrack frees what the search built, so save each answer first. A snapshot is your own value. It
never expires, keeps no cell alive, stops no early reset, and can be loaded any number of times. A term
that's shared or cyclic stays so, and takes one cell for each unbound variable, and the arity plus one for
each compound.

```stet
import logic/termheap { Snapshot, Term, TermHeap }

const pair: termheap.Name = 0

fn main() {
  var heap = TermHeap.new()
  var roots: List<Term> = [heap.variable()]

  // The answers in order, and a table of them by their hashes.
  var answers = List<Snapshot>(), seen = Map<u64, List<Snapshot>>()

  // The search has five alternatives. Each binds the root to pair(Square, _).
  heap.push_choice(-2, roots)
  while heap.backtrack(edit roots) is some(n) {
    if n > 2 { break }
    heap.push_choice(n + 1, roots)
    rest = heap.variable()
    found = heap.compound(pair, [Term.integer(n * n), rest])
    if not heap.unify(roots[0], found) { continue }

    // Different terms can have the same hash, so only is_alike tells whether an answer is new.
    answer = heap.save(roots[0])
    edit bucket = seen.get_or_insert(answer.hash(), [])
    if not bucket.any(known => known.is_alike(answer)) {
      bucket.push(answer)
      answers.push(answer)
    }
  }

  squares = answers.map(answer => {
    loaded = heap.load(answer)
    heap.view(heap.argument(loaded, 0))
  })

  Console.print("{squares}")  // [integer(4), integer(1), integer(0)]
}
```

Two snapshots are alike if renaming variables one to one makes them the same term. Sharing, how far a cycle
is unrolled, the age of variables and the heap don't matter. Every name and integer counts toward the
hash, however deep it lies, and terms that aren't alike share a hash only by chance, even cyclic ones.
The hash has no secret key, so someone who chooses your terms can make them collide. `findall` in
demo/engine.stet gathers answers inside a larger search.

## Looking at the pending choices
A debugger can list every choice with `look_at_choices`, or see one with `look_at_choice`, where the oldest
is 0. The search then goes on. Each choice's roots come as an ordinary snapshot of `name(roots…)`, or of
that atom if there are none.

```stet
import logic/termheap { Term, TermHeap }

const goals: termheap.Name = 0

fn main() {
  var heap = TermHeap.new()
  x = heap.variable()
  heap.push_choice(7, [x])
  if not heap.unify(x, Term.integer(1)) { panic("it's unbound") }
  heap.push_choice(8, [x])

  var lines = List<Text>()
  for pending in heap.look_at_choices(goals) {
    var scratch = TermHeap.new()
    roots = scratch.load(pending.roots)
    lines.push("{pending.alternative} holds {scratch.view(scratch.argument(roots, 0))}")
  }

  Console.print(lines.join(", "))  // 7 holds variable(0), 8 holds integer(1)
}
```

**A look shows the roots as a backtrack would give them.** A variable that was bound before the choice
shows as its value, and one that was bound after it shows unbound. A collection may reset such a later
binding early, so showing it would make the answer depend on when collections happen.

## Speed
bench/search.stet runs long searches, of 10 million steps that each build, unify and read a few terms.
These times are from one shared machine, and include the benchmark's own work.

| Search | Live cells | Time | Of which collecting | Peak memory |
|-|-|-|-|-|
| small | thousands | 2.2 s | 0.1 s | 1 MB |
| medium | 300,000 | 2.5 s | 0.4 s | 4 MB |
| deep, with 100,000 choices | 1.6 million | 3.0 s | 0.9 s | 26 MB |
| large | 5 million | 2.7 s | 0.5 s | 48 MB |

The collector works on 64 cells at a time, so it's fastest when a term's parts were made close
together. It took 4 to 9 ns for each live cell of such a list, and 140 ns if the list's links were
in a random order.

A variable that's bound to another is a link in a chain, which each use of it walks. One unification
adds a few dozen links at most, even if it joins millions of variables. A chain that separate calls
have made is never shortened. So if you join many variables one call at a time, go from oldest to newest.

A snapshot's calls take time about in proportion to the cells that its term reaches, whatever the heap's
size. Saving and loading a small term took 0.1 µs. For terms of millions of cells, each cell took 50 to
280 ns to save, about 5 ns to load, and 10 to 50 ns to compare or hash. A snapshot's cells are always 8
bytes, and saving, comparing and hashing take a few times that while they run. Hashing a cyclic term took
50 to 500 ns for each cell, the most for a random tangle, and takes up to about ten times its snapshot's
memory. At worst, its time for each cell grows with the logarithm of the term's size.

A listing takes time about in proportion to the cells that it shows plus the trail, whatever the heap's
size, and its choices share the walk of any chain. Listing 100,000 small choices under a million bindings
took 50 ms, and 10 million under 100 million took 5 s. The list holds all of their snapshots at once.

A single look takes time for the cells that its roots reach, and also searches the trail entries made since
its choice. So **use `look_at_choices` to see many choices,** since a loop of single looks takes time in
proportion to the choices times the trail. In either call, searching the trail takes at most a bit or two of
memory for each cell of the heap.

## What's proved
The proofs are of the code that runs, with cells of 4 bytes and of 8. They hold as long as each heap is
given only its own terms. They say what a call has done if it returns. That it returns, and how soon, is
only tested.

A *state* is the current one, or the one that a choice saved. A choice's *boundary* is the size that
backtracking to it gives the heap. Two terms *read the same* if
they have the same names and integers at every depth, and their variables repeat in the same places and
have the same order of age. That leaves out whether a shared compound stays shared in a snapshot or a
copy, which is only tested.

- **No term leads outside the heap,** or to the wrong kind of cell. The boundaries are in order and within
  the heap, and no choice's terms lead past its own.
- **Terms read back as they were built.** Building changes no older term, even when the cells grow to
  8 bytes. The values listed above for 4-byte cells do fit in them.
- **Unification is right.** If it succeeds, the terms are equal, even cyclic ones, and it has bound no
  more than that takes. It fails only if no bindings could make them equal, and then changes no cell,
  trail entry or choice. Of two variables it binds the newer. A binding goes on the trail exactly when its
  variable is older than the newest choice.
- **A choice comes back as it was saved,** after any calls that don't remove it. It has its own
  alternative, and its roots read the same.
- **A collection changes nothing that a state can see.** Each state's roots read the same as before. So a
  binding is reset early only if no state that would see it bound can reach it.
- **A collection keeps exactly the cells that some state can reach.** It keeps a trail entry only if a
  backtrack has to undo that binding, and a state that sees the binding can reach its variable.
- **Backtracking frees exactly the cells at or above the choice's boundary.** That starts as the heap's
  size, and each collection lowers it by the number of cells that it frees below it.
- **What's loaded is the term that was saved,** in any heap and after any calls in between. It reads the
  same, and its variables are new. The same goes for a copy.
- **A load or a copy only adds cells,** and a load adds exactly as many as its snapshot says. They change no
  older cell, trail entry or choice, and expire no term. Saving changes nothing in the heap.
- **Two snapshots are alike exactly when a one-to-one renaming of variables makes them the same term,**
  even if they're shared or cyclic.
- **A look gives that choice's own alternative and roots,** all of them and in order, under the given name.
  They read the same as when the choice was saved, after any calls that don't remove it. It gives none
  exactly when there's no such choice. A listing gives that for every choice, oldest first. Neither changes
  anything in the heap.
- **An expired term is refused.** Any call that would read or store it panics, and it never becomes
  current again.

The claims are on the calls in termheap.stet, collector.stet and likeness.stet, and proved.stet has those
about whole searches. claims.stet and specs/ define their words. The rest, and the folders named proofs,
are steps.

## What's only tested
Tests check each of these, and no proof covers them.

- **Same answers, same order.** It's proved that a collection leaves each state reading the same, but not
  that the calls after it then give the same results as they would have without it. Random searches are
  compared after each step with a model that copies its state at each choice, with collections never,
  sometimes and always (tests/model.tests).
- **That every call ends, and doesn't panic when it's used rightly.** That includes unifying cyclic terms
  (tests/unify.tests). Long searches, with numbers of every size, also give the same addresses and counts
  as a plain heap does (tests/same_as_plain.tests).
- **The count of bindings reset.** Collections are compared word for word with a plain collector that
  searches each state separately (termheap.tests).
- **Hashes.** Snapshots that are alike get the same one, and the others that are tried get different ones,
  with or without cycles (tests/alike.tests and test/large_hashes.stet).
- **Whether a snapshot is cyclic** (tests/snapshots.tests).
- **That a shared compound stays shared** in a save, a copy or a look. A snapshot's size counts each
  variable and compound once (termheap.tests). A look's is compared with what backtracking and saving
  give (tests/looks.tests).
- **The demo** (demo/engine.tests, test/demo.sh and test/large_answers.stet), and the examples above
  (test/readme.sh).
- **When a collection is due** (tests/pacing.tests), and that cells stay narrow while they fit.
- **Size and speed.** test/large_searches.stet checks and times heaps of up to 134 million cells.
  test/large_snapshots.stet does the same for snapshots of up to 20 million, and test/large_looks.stet for
  looks of up to 32 million.
  test/large_listings.stet times listings, and test/look_memory.stet measures a look's memory. One
  unification makes no long chain, whatever the order of its variables (tests/chains.tests and termheap.tests).

## What's checked at run time
Each call checks for expired terms, and `argument` checks its index. Following a term checks each address
against the heap's size, and a collection panics if it marks a cell past that (tests/foreign.tests).
A look panics if a term leads past its choice's boundary, or if the choice has 2^29 roots or more. A look or
a listing that indexes the trail checks that no variable is on it twice.
A term that's only stored, in a compound or a choice, may not be checked until it's followed.

## Where things are
- termheap.stet has the heap and most of its calls. cell.stet defines a cell's layout, cells.stet and
  word.stet store the cells, and unifier.stet unifies.
- collector.stet runs a collection, in which marks.stet finds the live cells and forwarding.stet moves them.
- snapshot.stet and its parts save, load, compare and hash terms. A save or a look reads the heap through
  resolver.stet and reader.stet.
- demo/ has the Prolog, and bench/ has the benchmark.
- tests/ has the quick tests of the public calls, and the plain models that they're compared with. A .tests
  file beside a module tests its insides. `stet test` runs all of those.
- test/ has the slow scripts, each of which is a program of its own. They run the largest inputs, the demo
  and this page's examples. `stet test --scripts` runs them too. Both folders build their lists and cycles
  with test/shapes.stet.
- `stet prove` checks the proofs, whose files are named under "What's proved".
