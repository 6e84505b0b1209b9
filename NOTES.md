# Notes

## Open questions about the spec
None.

## Rules that must always hold
1. My search gives the same answers in the same order, whenever collections happen.
2. Every choice that I saved comes back just as I saved it, unless I cut it.
3. A binding is reset early only if no state that would see it bound can reach it.
4. Backtracking frees exactly the cells above that choice's boundary, wherever collections moved it.
5. A collection leaves no cell that no state can reach. It keeps a trail entry only if a state that
   sees the binding can reach its variable, and a backtrack would have to undo it.
6. A unification always ends, and one that fails changes nothing.
7. A term that I held across a collection or a backtrack is refused, and never read as another.
8. What I load is the term that I saved, with new variables, whatever happened in between and whenever
   collections happened. Saving, loading and copying never change a term or a choice that I already have.
9. Two snapshots are alike exactly when they differ only by a renaming of variables, and then their
   hashes are equal.
10. A look or a listing gives each choice's own alternative and roots, all of them and in order. It changes
    nothing in my heap, and my search goes on as if I hadn't looked.
11. In the demo, adding a clause whose name and arity no goal calls changes no answer.

## Other rules
- The spec's "bindings that only older choices could reach" are those reachable only from choices that
  were saved before the binding was made, or from nowhere. A newer state sees the variable bound, and so
  keeps the binding. Its trail entry may then stay too, even if no older choice reaches the variable.
- A compound with no arguments is an atom.
- A cut that asks to keep more choices than there are does nothing.
- With no choice left, `backtrack` changes nothing, and no term expires.
- Only a collection changes the size at which the next is due, and each choice and root counts as a live
  cell. So after backtracking from a large heap, garbage can grow to that size before one is due.
- Freed cells are reused, but the heap keeps its largest allocation until it's dropped.
- A heap whose cells have become 8 bytes keeps them so, even after the large value is collected. While
  they're being widened, it holds both sizes at once.
- One save doesn't walk a whole chain of variables twice.
- A load's variables are unbound, and newer than the heap's others. It widens the cells only if the term or
  the new size needs it.
- A look that reaches few cells, with each link of a chain as one, raises a large search's peak memory by a
  tenth at most.
- In the demo, `copy_term(Term, Copy)` unifies Copy with a copy of Term. `findall(Template, Goal, List)`
  unifies List with a copy of Template for each solution of Goal, in order. It leaves no binding and no
  choice, and a cut inside it drops no older choice.
- In the demo, a goal uses only the clauses with its name and arity, and only those replace a built-in
  goal. A goal with neither stops the search with `not_callable`.
- In the demo, a goal that's written as a variable and turns out to be a cut succeeds, and drops no choice.
- The demo prints an answer in time about in proportion to its text.
