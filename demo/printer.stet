// Writes an answer as text, without recursion. Every unbound variable is shown as _.

import termheap { Snapshot, Term, TermHeap }
import ./syntax { Known }

// Something that's still to be written.
type Piece = term(Term) | list_tail(Term) | comma | closing(u8)

type Printer {
  heap: TermHeap,
  names: [Text],

  // The next piece is last.
  pending: List<Piece>,
  text: Text = "",
}

// Returns none if the answer is cyclic.
pub fn text_of(answer: Snapshot, names: [Text]) -> Text? {
  if answer.is_cyclic() { return none }

  // A loaded term has no chains of variables, so each piece takes constant time to read.
  var heap = TermHeap.new()
  whole = heap.load(answer)
  var printer = Printer { heap, names, pending: [:term(whole)] }
  while printer.pending.pop() is some(piece) {
    match piece {
      :term(term) => printer.start_term(term)
      :list_tail(tail) => printer.continue_list(tail)
      :comma => printer.text.add(", ")
      :closing(bracket) => printer.text.push(bracket)
    }
  }

  printer.text
}

fn Printer.start_term(edit self, term: Term) {
  match @heap.view(term) {
    :variable(_) => @text.add("_")
    :integer(value) => @text.add_int(value)
    :atom(name) => @text.add(@names[name])
    :compound(name, _) if name == Known.pair.number() => @start_item("[", term)
    :compound(name, arity) => {
      @text.add(@names[name])
      @text.add("(")
      for index in reverse 0..arity {
        @pending.push(if index == arity - 1 { :closing(')') } else { :comma })
        @pending.push(:term(@heap.argument(term, index)))
      }
    }
  }
}

fn Printer.start_item(edit self, before: Str, pair: Term) {
  @text.add(before)
  @pending.push(:list_tail(@heap.argument(pair, 1)))
  @pending.push(:term(@heap.argument(pair, 0)))
}

fn Printer.continue_list(edit self, tail: Term) {
  match @heap.view(tail) {
    :compound(name, _) if name == Known.pair.number() => @start_item(", ", tail)
    :atom(name) if name == Known.empty_list.number() => @text.add("]")
    else => {
      @text.add(" | ")
      @pending.push(:closing(']'))
      @pending.push(:term(tail))
    }
  }
}
