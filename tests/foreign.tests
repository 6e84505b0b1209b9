// Using a term with another heap is a mistake that can't always be noticed. But it must never read
// the free words past the heap's size.

import sim
import tasks
import termheap { Term, TermHeap }
import ./helpers { atom }

// Makes a heap of `size` variables. Its buffer has free words after them.
fn heap_of(size: Size, is_wide: Bool) -> TermHeap {
  var heap = TermHeap.new()
  for _ in 0..size {
    x = heap.variable()
    if is_wide { expect heap.unify(x, Term.integer(1 << 40)) }
  }

  heap
}

test "a term that lies past the heap's size is never followed" {
  sim.allow_panics(1)
  heap = heap_of(1, is_wide: each(false, true))
  var other = heap_of(each(1, 3), is_wide: false)
  stray = if each(false, true) { other.variable() } else { other.fresh_compound('f', 1) }
  call = each(0..6)
  expect tasks.isolated(() => {
    var own = copy heap, strays = [stray], roots = List<Term>()
    match call {
      0 => _ = own.view(stray)
      1 => _ = own.argument(stray, 0)
      2 => _ = own.collect(edit strays)
      3 => {
        own.push_choice(0, strays)
        _ = own.collect(edit roots)
      }
      4 => _ = own.save(stray)
      else => {
        own.push_choice(0, strays)
        _ = own.backtrack(edit roots)
        _ = own.view(roots[0])
      }
    }
  }) fails tasks.StopReport { .. }
}

test "a variable that lies past the heap's size isn't bound, or read as an argument" {
  sim.allow_panics(1)
  heap = heap_of(1, is_wide: each(false, true))
  var other = heap_of(3, is_wide: false)
  stray = other.variable()
  call = each(0..4)
  expect tasks.isolated(() => {
    var own = copy heap
    match call {
      0 => _ = own.unify(stray, atom('a'))
      1 => _ = own.unify(atom('a'), stray)
      2 => _ = own.compound('h', List.filled(7, stray))
      else => {
        holder = own.compound('h', [stray])
        _ = own.view(own.argument(holder, 0))
      }
    }
  }) fails tasks.StopReport { .. }
}

test "the arguments of a compound that only starts within the heap aren't read past its size" {
  sim.allow_panics(1)
  var heap = TermHeap.new(), other = TermHeap.new()
  name: u32 = each(0, 1 << 30)
  first = heap.fresh_compound(name, 1)
  _ = heap.fresh_compound(name, 1)
  _ = other.fresh_compound(name, 1)
  stray = other.fresh_compound(name, 3)
  is_unified = each(false, true)
  expect tasks.isolated(() => {
    var own = copy heap
    if is_unified { _ = own.unify(stray, first) } else { _ = own.argument(stray, 1) }
  }) fails tasks.StopReport { .. }
}

test "a look follows no term past its choice's boundary" {
  sim.allow_panics(1)
  var heap = heap_of(1, is_wide: each(false, true)), other = heap_of(each(0..4), is_wide: false)
  holder = other.fresh_compound('f', 1)
  heap.push_choice(0, [each(holder, other.argument(holder, 0)), atom('a')])
  expect tasks.isolated(() => { _ = heap.look_at_choice(0, 'r') }) fails tasks.StopReport { .. }
}

test "a listing refuses a term that's within the heap, but past its choice's boundary" {
  sim.allow_panics(1)
  var heap = heap_of(1, is_wide: false), other = TermHeap.new()
  _ = other.fresh_compound('f', 2)
  heap.push_choice(0, [other.fresh_compound('f', 1)])
  _ = heap.fresh_compound('g', 9)
  expect tasks.isolated(() => { _ = heap.look_at_choices('r') }) fails tasks.StopReport { .. }
}
