// Checks that a small look barely raises the peak memory. It needs a process of its own for that.

import termheap { Term, TermHeap }
import unix
import ./helpers { check, promptly }

fn peak_memory() -> Int {
  :ok(_, _, bytes) = Process.resource_usage() else panic("the peak memory isn't known")
  bytes
}

fn bind_arguments(edit heap: TermHeap, term: Term, stride: Size) {
  :compound(_, arity) = heap.view(term) else panic("it's a compound")
  for index in 0..arity by stride {
    check(heap.unify(heap.argument(term, index), Term.integer(1)), "a binding")
  }
}

fn check_look(heap: TermHeap, title: Str) {
  before = peak_memory()
  promptly("look under {title}", () => {
    check(heap.look_at_choice(0, 'r')?.roots.size() == 123, "saved cells")
  })

  Console.print("  the peak went from {before >> 20} MB to {peak_memory() >> 20} MB")
  check(peak_memory() - before <= before / 10, "the peak memory")
}

fn main() {
  var heap = TermHeap.new()
  large = heap.fresh_compound('f', 10_000_000)
  small = heap.fresh_compound('g', 60)
  heap.push_choice(0, [small])

  // Scattered bindings come first, while the peak is still low.
  for stride in [4095, 64, 1] {
    bind_arguments(edit heap, large, stride)
    check_look(heap, "{heap.trail_size()} bindings")
  }

  bind_arguments(edit heap, small, 1)
  check_look(heap, "those of its own variables too")
}
