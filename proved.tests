// The laws are about calls that return, so this shows that a search of every kind of step does.

import ./tests/helpers { show }

fn snapshot_of_a_pair() -> Snapshot {
  var heap = TermHeap.new()
  pair = heap.fresh_compound('p', 2)
  heap.save(pair)
}

const opening: List<Step> = [
  :variable,
  :fresh_compound('z', 9),
  :forget(1),
  :variable,
  :compound('f', 0),
]

const detour: List<Step> = [
  :atom('a'),
  :integer(1 << 40),
  :compound('f', 3),
  :unify(2, 5),
  :push_choice(2, 2),
  :argument(2, 1),
  :duplicate(0),
  :copy_term(2),
  :load(snapshot_of_a_pair()),
  :collect,
  :push_choice(3, 0),
  :cut(2),
  :backtrack,
  :backtrack,
  :collect,
]

test "a choice comes back as it was saved, after a step of every kind" {
  var (heap, terms) = start_and_search(opening)
  expect save_and_come_back(edit heap, edit terms, 1, detour) == 1
  expect show(heap, terms) == "_0 _1 f(_0,_1)" and heap.size() == 5
}

test "a choice looks as it was saved, after a step of every kind" {
  var (heap, terms) = start_and_search(opening)
  pending = try save_and_look_later(edit heap, edit terms, 1, detour, 'r')
  loaded = heap.load(pending.roots)
  expect pending.alternative == 1 and show(heap, [loaded]) == "r(_0,_1,f(_0,_1))"
}

test "a choice is listed as it was saved, after a step of every kind" {
  var (heap, terms) = start_and_search(opening)
  pending = save_and_list_later(edit heap, edit terms, 1, detour, 'r')
  loaded = heap.load(pending.roots)
  expect pending.alternative == 1 and show(heap, [loaded]) == "r(_0,_1,f(_0,_1))"
}

test "a term loads as it was saved, after a step of every kind" {
  var (heap, terms) = start_and_search(opening)
  loaded = save_and_load_later(edit heap, edit terms, terms[2], detour)
  expect show(heap, [loaded]) == "f(_0,_1)"
}

test "a handle stays expired after a step of every kind" {
  var (heap, terms) = start_and_search(opening)
  heap.push_choice(0, terms)
  held = terms[0]
  hold_and_go_on(edit heap, edit terms, held, is_collected: each(false, true), steps: detour)
  expect not heap.is_current(held)
}
