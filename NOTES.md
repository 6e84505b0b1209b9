# Notes

## Open questions about the spec
None.

## Rules that must always hold
1. My search gives the same answers in the same order, whenever collections happen.
2. Every choice that I saved comes back just as I saved it, unless I cut it.
3. A binding is reset early only if no state that would see it bound can reach it.
4. Backtracking frees exactly the cells above that choice's boundary, wherever collections moved it.
5. A collection leaves no cell that no state can reach. It keeps a trail entry only if a state that
   sees the binding can reach its variable, and a backtrack would have to undo it.
6. A unification always ends, and one that fails changes nothing.
7. A term that I held across a collection or a backtrack is refused, and never read as another.
8. What I load is the term that I saved, with new variables, whatever happened in between and whenever
   collections happened.
9. Saving, loading and copying never change a term or a choice that I already have.
10. Two snapshots are alike exactly when they differ only by a renaming of variables, and then their
    hashes are equal.
11. However I look at a choice, it changes nothing in my heap, and my search goes on as if I hadn't looked.
12. What a look or a listing gives is that choice's own alternative and roots, all of them and in order.
13. In the demo, adding a clause whose name and arity no goal calls changes no answer.

## Other rules
- The spec's "bindings that only older choices could reach" are those reachable only from choices that
  were saved before the binding was made, or from nowhere. A choice that was saved after a binding sees
  it bound, and so keeps it.
- A collection may keep the trail entry of a live variable that only states newer than its binding reach.
- The engine starts each collection, since only it knows its roots.
- There's no occurs check, so terms can be cyclic.
- Chains of variables that separate calls made aren't shortened. One save or listing doesn't walk a whole
  chain twice.
- A term from another heap isn't refused. A snapshot is the way to move one.
- Of two unbound variables, the newer is bound to the older. A collection changes their addresses, but
  never their order.
- A compound with no arguments is an atom.
- A cut that asks to keep more choices than there are does nothing.
- With no choice left, `backtrack` changes nothing, and no term expires.
- Only a collection changes the size at which the next is due, and each choice and root counts as a live
  cell. So after backtracking from a large heap, garbage can grow to that size before one is due.
- Freed cells are reused, but the heap keeps its largest allocation until it's dropped.
- A heap whose cells have become 8 bytes keeps them so, even after the large value is collected. While
  they're being widened, it holds both sizes at once.
- A snapshot never expires, keeps no cell alive and stops no early reset. Saving an expired term panics.
- A load's variables are unbound, newer than the heap's others, and in the originals' order of age.
- A load adds exactly the cells that its snapshot says: one for each unbound variable, and the arity plus
  one for each compound, however often it's reached. It adds no trail entry, never collects and expires
  no term. It widens the cells only if the term or the new size needs it. A copy is a save and a load.
- Sharing, the unrolling of cycles, the age of variables and the heap don't matter to being alike. Terms
  that aren't alike share a hash only by chance, with or without cycles.
- Saving, loading, copying, comparing and hashing take time about in proportion to the cells that their
  terms reach, at any depth and in a heap of any size.
- A look gives an ordinary snapshot of a compound with the given name, whose arguments are the choice's
  roots, or of that atom if it has none. It shows the bindings that were made before the choice was saved,
  and no later one. Roots still share what they shared, and variables keep their order of age.
- A look at a position with no choice, even a negative one, gives none. One at a choice with 2^29 roots
  or more panics, since no compound has that many arguments.
- A look works at any depth and on cyclic terms. Its time goes by the cells that the roots reach and the
  trail entries made since the choice, and not by the heap's size. A look that reaches few cells, with
  each link of a chain as one, raises a large search's peak memory by a tenth at most.
- A listing gives what a look at each choice would, oldest first. Its time is about in proportion to the
  cells shown plus the trail, and never to the choices times the trail.
- In the demo, `copy_term(Term, Copy)` unifies Copy with a copy of Term. `findall(Template, Goal, List)`
  unifies List with a copy of Template for each solution of Goal, in order. It leaves no binding and no
  choice, and a cut inside it drops no older choice.
- In the demo, a goal uses only the clauses with its name and arity, and only those replace a built-in
  goal. A goal with neither stops the search with `not_callable`.
- In the demo, a goal that's written as a variable and turns out to be a cut succeeds, and drops no choice.
- The demo prints an answer in time about in proportion to its text.
