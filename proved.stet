// Laws about whole searches. This file is only here for its proofs, and users can't import it.

import ./specs/appearance { read_the_same }
import ./specs/gathering { arguments_of, gathers }
import ./specs/state { State }
import ./termheap { Arity, Integer, Name, PendingChoice, Snapshot, Term, TermHeap }

// Any call that an engine can make. It holds its terms in a list, and a step adds the one it makes.
pub type Step =
  | atom(Name)
  | integer(Integer)
  | variable
  | compound(Name, Size)  // Its arguments are the terms from this one on.
  | fresh_compound(Name, Arity)
  | argument(Size, Int)
  | duplicate(Size)
  | forget(Size)
  | unify(Size, Size)
  | push_choice(Int, Size)  // It saves the terms from this one on.
  | backtrack
  | cut(Size)
  | collect
  | load(Snapshot)  // It may have been saved at any time, from any heap.
  | copy_term(Size)

// Every step is valid, except loading a snapshot of a term that its heap didn't own.
spec fn Step.is_valid(self) -> Bool {
  if self is :load(saved) { saved.is_valid() } else { true }
}

spec fn are_valid(steps: [Step]) -> Bool {
  every step in steps { step.is_valid() }
}

// Takes a step, but neither backtracks to the oldest `keep` choices nor cuts them.
pub fn take_step(edit heap: TermHeap, edit terms: List<Term>, step: Step, keep: Size) {
  spec is_usable = (old heap).is_valid()
    and (old heap).owns_all(old terms)
    and keep <= (old heap).choice_count()
    and step.is_valid()
  claim if is_usable {
    heap.is_valid() and heap.owns_all(terms) and keep <= heap.choice_count()
  }

  claim every choice in 0..keep {
    if is_usable {
      read_the_same((old heap).saved(choice), heap.saved(choice))
        and heap.alternative(choice) == (old heap).alternative(choice)
    }
  }

  claim every term: Term {
    if (old heap).has_expired(term) { heap.has_expired(term) }
  }

  match step {
    :atom(name) => terms.push(Term.atom(name))
    :integer(value) => terms.push(Term.integer(value))
    :variable => terms.push(heap.variable())
    :compound(name, first) => terms.push(heap.compound(name, terms[first..]))
    :fresh_compound(name, arity) => terms.push(heap.fresh_compound(name, arity))
    :argument(at, index) => terms.push(heap.argument(terms[at], index))
    :duplicate(at) => terms.push(terms[at])
    :forget(at) => _ = terms.remove(at)
    :unify(a, b) => _ = heap.unify(terms[a], terms[b])
    :push_choice(alternative, first) => heap.push_choice(alternative, terms[first..])
    :backtrack => if heap.choice_count() > keep { _ = heap.backtrack(edit terms) }
    :cut(count) => heap.cut(max(count, keep))
    :collect => heap.collect(edit terms)
    :load(saved) => terms.push(heap.load(saved))
    :copy_term(at) => terms.push(heap.copy_term(terms[at]))
  }
}

// An engine that uses only the terms that it was given last always has a valid heap.
pub fn start_and_search(steps: [Step]) -> (TermHeap, List<Term>) {
  claim if are_valid(steps) { result.0.is_valid() and result.0.owns_all(result.1) }

  var heap = TermHeap.new(), terms = List<Term>()
  for step in steps { take_step(edit heap, edit terms, step, keep: 0) }

  (heap, terms)
}

// Saves a choice, takes steps that leave it pending, and returns its position.
fn save_and_go_on(
  edit heap: TermHeap,
  edit terms: List<Term>,
  alternative: Int,
  steps: [Step],
) -> Size {
  spec first = (old heap).state(old terms)
  spec is_usable = (old heap).is_valid() and (old heap).owns_all(old terms) and are_valid(steps)
  claim if is_usable { is_pending(heap, result, alternative, first) }

  choice = heap.choice_count()
  heap.push_choice(alternative, terms)
  for step in steps {
    invariant if is_usable {
      heap.owns_all(terms) and is_pending(heap, choice, alternative, first)
    }

    spec earlier = heap.saved(choice)
    take_step(edit heap, edit terms, step, keep: choice + 1)
    proof if is_usable {
      appearance.reading_the_same_carries_over(first, earlier, heap.saved(choice))
    }
  }

  choice
}

spec fn is_pending(heap: TermHeap, choice: Int, alternative: Int, first: State) -> Bool {
  heap.is_valid()
    and choice < heap.choice_count()
    and heap.alternative(choice) == alternative
    and read_the_same(first, heap.saved(choice))
}

// A choice comes back just as it was saved, whatever happens meanwhile and whenever collections do.
pub fn save_and_come_back(
  edit heap: TermHeap,
  edit terms: List<Term>,
  alternative: Int,
  steps: [Step],
) -> Int? {
  spec first = (old heap).state(old terms)
  spec is_usable = (old heap).is_valid() and (old heap).owns_all(old terms) and are_valid(steps)
  claim if is_usable {
    result == alternative and read_the_same(first, heap.state(terms))
  }

  choice = save_and_go_on(edit heap, edit terms, alternative, steps)
  heap.cut(choice + 1)
  heap.backtrack(edit terms)
}

// A look shows a choice just as it was saved, so neither later bindings nor collections change it.
pub fn save_and_look_later(
  edit heap: TermHeap,
  edit terms: List<Term>,
  alternative: Int,
  steps: [Step],
  name: Name,
) -> PendingChoice? {
  spec first = (old heap).state(old terms)
  spec is_usable = (old heap).is_valid() and (old heap).owns_all(old terms) and are_valid(steps)
  claim if is_usable {
    result is some(pending)
      and pending.alternative == alternative
      and gathers(pending.roots.state(), name, first)
  }

  choice = save_and_go_on(edit heap, edit terms, alternative, steps)
  found = try heap.look_at_choice(choice, name)
  proof if is_usable {
    appearance.reading_the_same_carries_over(
      first,
      heap.saved(choice),
      arguments_of(found.roots.state()),
    )
  }

  found
}

// So does a listing, at that choice's position.
pub fn save_and_list_later(
  edit heap: TermHeap,
  edit terms: List<Term>,
  alternative: Int,
  steps: [Step],
  name: Name,
) -> PendingChoice {
  spec first = (old heap).state(old terms)
  spec is_usable = (old heap).is_valid() and (old heap).owns_all(old terms) and are_valid(steps)
  claim if is_usable {
    result.alternative == alternative and gathers(result.roots.state(), name, first)
  }

  choice = save_and_go_on(edit heap, edit terms, alternative, steps)
  found = heap.look_at_choices(name)[choice]
  proof if is_usable {
    appearance.reading_the_same_carries_over(
      first,
      heap.saved(choice),
      arguments_of(found.roots.state()),
    )
  }

  found
}

// What's loaded is the term that was saved, whatever happens meanwhile and whenever collections do.
pub fn save_and_load_later(
  edit heap: TermHeap,
  edit terms: List<Term>,
  term: Term,
  steps: [Step],
) -> Term {
  spec first = (old heap).state([term])
  spec is_usable = (old heap).is_valid()
    and (old heap).owns_all(old terms)
    and (old heap).owns(term)
    and are_valid(steps)
  claim if is_usable { read_the_same(first, heap.state([result])) }

  saved = heap.save(term)
  for step in steps {
    invariant if is_usable { heap.is_valid() and heap.owns_all(terms) }

    take_step(edit heap, edit terms, step, keep: 0)
  }

  loaded = heap.load(saved)

  loaded
}

// A handle that was held across a collection or a backtrack never becomes current again.
pub fn hold_and_go_on(
  edit heap: TermHeap,
  edit terms: List<Term>,
  held: Term,
  is_collected: Bool,
  steps: [Step],
) {
  spec expires =
    (old heap).owns(held) and held.is_handle() and (is_collected or (old heap).choice_count() > 0)
  claim if expires { not heap.is_current(held) }

  if is_collected { heap.collect(edit terms) } else { _ = heap.backtrack(edit terms) }
  for step in steps {
    invariant if expires { heap.has_expired(held) }

    take_step(edit heap, edit terms, step, keep: 0)
  }
}
