// What the scripts on large heaps share.

import termheap { Term, TermHeap }
import ./shapes { cycle_of }

// How many levels, links, variables or choices a large case has.
pub const large_count = 4_000_000

pub fn check(holds: Bool, what: Str) {
  if not holds { panic("wrong: {what}") }
}

pub fn timed(title: Str, work: fn()) {
  start = Clock.monotonic()
  work()
  Console.print("{title.pad_end(58)} {(Clock.monotonic() - start).micros() / 1000} ms")
}

// Times work that has to take less than a limit.
pub fn promptly(title: Str, work: fn(), limit: Duration = 10s) {
  start = Clock.monotonic()
  timed(title, work)
  check(Clock.monotonic() - start < limit, "the time")
}

// Makes a term that's `large_count` levels deep on one side, with as much garbage between its
// cells.
pub fn spine(edit heap: TermHeap, side: Int) -> Term {
  var term = Term.atom('n')
  for level in 0..large_count {
    _ = heap.fresh_compound('z', 4)
    var arguments = [heap.compound('g', [Term.integer(level)]); 2]
    arguments[side] = term
    term = heap.compound('f', arguments)
  }

  term
}

// Makes X = f(…f(X, a)…, a).
pub fn ring(edit heap: TermHeap, length: Size) -> Term {
  cycle_of(edit heap, List.filled(length, Term.atom('a')))
}
