# Notes

## Open questions about the spec
- Should chains of variables that separate calls made be shortened? Joining each variable to the next
  older one, newest first and one call each, makes one chain, and reading them all is then quadratic:
  0.7 s for 25,000 and 11 s for 100,000. Shortening it on a read would need old values on the trail,
  which makes backtracking dearer. A collection could shorten some chains, but only when one runs.
- Should a term from another heap be refused? Today it can be read as some other term, or make a
  unification run forever. Refusing it needs an identity for each heap and each copy, which the caller
  would have to supply, and a check in every call.
- The spec speaks of "bindings that only older choices could reach". This is read as: reachable
  only from choices that were saved before the binding was made, or from nowhere. A choice that was
  saved after a binding sees it bound, and so keeps it.
- Should a collection also drop the trail entry of a variable that only states newer than its binding
  reach? No state will see that variable unbound, but the entry stays. The spec doesn't ask for it,
  and finding those would take a second marking, oldest choice first. Each is for a cell that's live.
- The spec doesn't say who starts a collection. Here the engine does, since only it knows its roots.
- The spec doesn't mention an occurs check. There is none, as in most Prologs, so terms can be cyclic.

## Rules that must always hold
1. My search gives the same answers in the same order, whenever collections happen.
2. Every choice that I saved comes back just as I saved it, unless I cut it.
3. A binding is reset early only if no state that would see it bound can reach it.
4. Backtracking frees exactly the cells above that choice's boundary, wherever collections moved it.
5. A collection leaves no cell that no state can reach. It keeps a trail entry only if a state that
   sees the binding can reach its variable, and a backtrack would have to undo it.
6. A unification always ends, and one that fails changes nothing.
7. A term that I held across a collection or a backtrack is refused, and never read as another.

## Other rules
- Of two unbound variables, the newer is bound to the older. A collection changes their addresses, but
  never their order.
- A compound with no arguments is an atom.
- A cut that asks to keep more choices than there are does nothing.
- With no choice left, `backtrack` changes nothing, and no term expires.
- Only a collection changes the size at which the next is due, and each choice and root counts as a live
  cell. So after backtracking from a large heap, garbage can grow to that size before one is due.
- Freed cells are reused, but the heap keeps its largest allocation until it's dropped.
- A heap whose cells have become 8 bytes keeps them so, even after the large value is collected. While
  they're being widened, it holds both sizes at once.
