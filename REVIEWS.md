# Reviews

## 2027-01-08, at 7211e2f
I found one bug, which is of speed, and no wrong answer.

### Bug: listing the choices of a search with many bindings takes minutes
**Input.** This is the ticket's case 6, but with variables that are bound after the choices.
1. Build a list of 1,000,000 new variables, and keep it.
2. For each i below 100,000, make a variable V, and save a choice with the alternative i and the root g(i, V).
3. Bind each of the list's variables to an integer, and collect with the list as the root.
4. Look at every choice in turn.

**The right answer** is i and r(g(i, A)) for each, within seconds. They're the same 6-cell snapshots as in
case 6, which allows "well under 10 seconds", and no choice reaches any of those bindings. The ticket is
for listing the choices of a large search, and such a search has bound many variables. Copying the whole
heap, and backtracking the copy to each choice and saving its roots, gives them in 0.05 s.

**What it did.** The answers were right, but step 4 took 141 s. README.md says that the time goes by the
choices times the trail, but its example takes 2 s.

| 100,000 choices | Looking at each | Copying, backtracking and saving |
|-|-|-|
| As above, with 100,000 variables | 3.7 s | 0.03 s |
| As above, with 1,000,000 | 141 s | 0.05 s |
| As above, with 3,000,000 | 417 s | 0.12 s |
| Make V0 to V100049 first. Choice i holds g(Vi, …, Vi+49), and Vi is bound right after it | 81 to 135 s | 0.2 s |
| The same, with nothing bound | 0.24 s | 0.23 s |

One look can also take more memory than the copy that the ticket wants to avoid. Make a fresh compound of
10,000,000 arguments, and save a choice whose root is another of 60. Bind all of the first one's arguments.
A look, of 123 cells, takes 1.7 s and raises the peak from 158 MB to 518 MB. By a copy, it's 0.05 s and 308 MB.

### For the owner to decide
1. **Should terms that only contain a cycle hash better?** README.md names this gap, and it's wider than
   it sounds. Take the 2,000 lists of 2,000 items that are all 0 but for a single 1, and end each with
   X = f(X). They're all unlike, and have 16 hashes between them. The README's table of answers stays
   right, but takes 20 s to fill, against 2.7 s for 1,000 lists of 1,000. If they end with an atom,
   4,000 lists of 4,000 have 4,000 hashes, and take 1 s.
2. **Should a look show a binding made after its choice?** This is the open question in NOTES.md. It shows
   unbound, with or without collections, which I think is the right reading.

You've already settled these gaps, and I only confirmed them:
- A term from another heap is read with no warning. A debugger now holds two heaps, so that's an easier
  slip. Save a choice with the root f(1), and load its look into a new scratch heap. The first heap calls
  that term current, and views it as f/1, where it's r/1.
- Joining 100,000 variables newest first, one call each, and then reading them all takes 11 s.

These are named too, and seem harmless. A look at 2^29 roots panics, with a clear message. After
backtracking from 20 million live cells to none, the next collection is due at 40 million.

### Tried, with no fault
I called the library from a separate project, in an optimized build.
- 6,000 random searches of 600 steps, against a model of my own, each with and without its collections.
  They compared terms, the order of variables, unifications, backtracks, looks, snapshots' sizes, likeness
  and hashes. They had cuts, cycles, and integers, names and arities on both sides of the 4-byte limits.
- A look, a load and a collection from 0 to 65 cells below 2^27. The largest name and arity, and the
  lowest and highest positions of a choice.
- A random cyclic graph of 10 million cells under a million choices: copied, unified, collected and looked
  at. Looks at terms whose addresses are a power of two apart.
- The README's three examples, and the demo, whose peaks are as the README says.

### What README.md calls proved
Each rule has claims that say as much. It didn't say that the proofs leave out whether a shared compound
stays shared, and "within the limits above" could be read as saying that 62 bits fit in 4 bytes. I
corrected both, and explained the section's terms.

## 2027-01-08, at e15fa52
I looked where the review above didn't, and found no new bug. No code has changed since it, so its bug and
its two questions still stand.

### For the owner to decide
These are all in the demo's engine. I don't count them as bugs, since the demo runs only its own
programs.pl. But someone who adds to that file, or starts an engine from the demo, can meet them.

1. **Should a clause replace a built-in goal of another arity?** NOTES.md says that a program's clauses
   replace it by name, and that loses answers with no warning. Add this line to programs.pl, where nothing
   calls it: `plus(A, B, C, D) :- plus(A, B, E), plus(E, C, D).` The demo then finds no queens and no sums,
   and exits with 0. Defining `findall` with four arguments does the same to the one with three.
2. **Should the demo cope with a cyclic or very deep answer?** A comment in demo/engine.stet rules out
   cyclic ones, but README.md only says that terms can be cyclic and of any depth. Given `eq(X, X).`, the
   answer to `eq(X, [a | X])` had taken 1.8 GB when I stopped it after 2 s. The answer to `eq(X, f(X))`
   ends the program with "The recursion is too deep". So does s(s(…)) of 300,000 levels, though 200,000 print.
3. **Should a cut that's passed as an argument cut the clause that calls it?**
   `n(1). n(2). both(G, H) :- G, H. query(X) :- both(n(X), !).` gives only 1. In standard Prolog such a cut
   is local, so the answers are 1 and 2.

README.md gives the working memory of a collection and a save, but not of a unification. Unifying two terms
s(s(…)) of 10 million levels raised the peak from 158 MB to 319 MB.

### Tried, with no fault
- **The demo's engine.** 20,000 random programs with cuts, nested `findall`, `copy_term` and large integers,
  against an interpreter of my own, with collections off, when due and at every step.
- **Known answers.** 103,000 random terms of up to 500,000 compounds, half of them cyclic, each built with
  different sharing, unrolling and ages of variables, and then collected. They were alike, had one hash
  and unified. With one integer changed, none of those held.
- **Hashes without cycles.** Among all 881,305 terms of up to nine parts from a few symbols, no two that
  were unlike shared a hash.
- **Copies of a heap on several threads.** Twelve queens gave the same 14,200 snapshots in the same order,
  with collections never, sometimes and always, as the cells widened during the search.
- **The collector's speed.** A heap of 540 million cells took 1 s, and then read back and backtracked
  rightly. Lists of 2 million links in 39 layouts, and a million choices that share one large term and each
  have an early reset, took under 0.5 s. After 20 million choices that were each cut, the trail was still short.
- **As a dependency.** `stet release` and `stet prove deps` pass in a project that adds the package. Its
  tests pass as JavaScript, and as Wasm but for eight that can't run there. The benchmark's peaks are as
  README.md says.
