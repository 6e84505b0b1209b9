// Copies a term out of a heap, breadth first. It only reads the heap, and keeps what it has seen in
// maps, so its time doesn't depend on the heap's size.

part of snapshot

type Saver {
  // The heap address of each cell of the compounds that have been found.
  sources: List<Int> = [],

  // Where each of those compounds starts in `sources`, by its heap address.
  starts: Map<Int, Size> = Map(),
}

internal fn Snapshot.of<R: Reader>(edit resolver: Resolver<R>, term: Cell) -> Snapshot {
  spec heap = (old resolver).reader.contents()
  spec is_usable = (old resolver).is_valid()
    and (old resolver).can_follow(term)
    and is_well_formed(heap)
    and is_term(heap, term)
  claim if is_usable { resolver.continues(old resolver) }
  claim if is_usable {
    result.is_valid() and read_the_same(State { cells: heap, roots: [term] }, result.state())
  }

  var saver = Saver {}, drafts = List<Cell>()
  root = saver.draft(edit resolver, term)
  while drafts.size < saver.sources.size {
    invariant if is_usable {
      saver.is_valid(heap)
        and resolver.continues(old resolver)
        and are_drafts(heap, saver.sources, term, root, drafts)
    }

    held = resolver.get(saver.sources[drafts.size])
    drafts.push(saver.draft(edit resolver, held))
  }

  variables = variables_in(root, drafts)
  var saved = List.filled_by(variables.size, place => Cell.reference(place))
  saved.reserve(drafts.size)
  for done, draft in drafts {
    invariant saved.size == variables.size + done
    invariant every at in 0..saved.size {
      if at < variables.size {
        saved[at] == unbound(at)
      } else {
        is_finished(drafts[at - variables.size], variables, saved[at])
      }
    }

    saved.push(finished(draft, variables))
  }

  snapshot = Snapshot { cells: saved, root: finished(root, variables) }
  proof if is_usable {
    a_save_reads_the_same(heap, saver.sources, term, root, drafts, variables, snapshot)
  }

  snapshot
}

// Returns a cell's value as it's kept until all the variables are known. A variable still has its
// heap address, and a compound has its place in `sources`.
inline fn Saver.draft<R: Reader>(edit self, edit resolver: Resolver<R>, held: Cell) -> Cell {
  spec heap = (old resolver).reader.contents()
  spec is_usable = (old resolver).is_valid()
    and (old resolver).can_follow(held)
    and (old self).can_read(heap, held)
  claim (old @sources).is_prefix_of(@sources)
  claim if is_usable {
    resolver.continues(old resolver)
      and @is_valid(heap)
      and is_draft(@sources, result, resolved(heap, held))
  }

  value = resolver.resolve(held)
  if not value.is_compound() { return value }

  address = value.address()
  start = @starts.get_or_insert(address, @sources.size)
  if start == @sources.size {
    arity = value.target_arity(at => resolver.get(at))
    for source in address..address + 1 + arity {
      invariant every at in 0..@sources.size {
        @sources[at] == if at < start { (old @sources)[at] } else { address + at - start }
      }

      @sources.push(source)
    }

    prove if is_usable {
      state.is_whole(heap, address) and arity == argument_count(heap[address])
    }
  }

  value.with_address(start)
}

// The heap addresses of a term's variables, oldest first.
fn variables_in(root: Cell, drafts: [Cell]) -> List<Int> {
  claim are_variables_of(result, root, drafts)

  var addresses =
    drafts.filter_map(draft => if draft.is_reference() { draft.address() } else { none })
  if root.is_reference() { addresses.push(root.address()) }
  addresses.sort_by_int(address => address)
  addresses.dedup()
  addresses
}

inline fn finished(draft: Cell, variables: [Int]) -> Cell {
  claim if is_rising(variables) and (not draft.is_reference() or variables.has(draft.address())) {
    is_finished(draft, variables, result)
  }

  if not draft.is_reference() { return raised(draft, variables.size) }
  Cell.reference(variables.partition_point(address => address < draft.address()))
}
