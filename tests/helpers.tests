import termheap { Name, Term, TermHeap }

// In the tests, a name is a letter's code.
pub fn atom(name: Name) -> Term { Term.atom(name) }

// Writes terms as in "f(_0,a) _0". Variables are numbered as they're met, so that the text doesn't
// depend on addresses. A cycle is cut off by the depth.
pub fn show(heap: TermHeap, terms: [Term], depth: Int = 6) -> Text {
  var variables = List<Int>(), texts = List<Text>()
  for term in terms { texts.push(show_term(heap, term, depth, edit variables)) }
  texts.join(" ")
}

fn show_term(heap: TermHeap, term: Term, depth: Int, edit variables: List<Int>) -> Text {
  match heap.view(term) {
    :variable(address) => {
      variables.push_unique(address)
      "_{variables.find(address) else panic("it was just added")}"
    }
    :integer(value) => "{value}"
    :atom(name) => "{Char(u8(name))}"
    :compound(name, arity) => {
      if depth == 0 { return "…" }
      var texts = List<Text>()
      for index in 0..arity {
        texts.push(show_term(heap, heap.argument(term, index), depth - 1, edit variables))
      }

      "{Char(u8(name))}({texts.join(",")})"
    }
  }
}

// Makes f(t, t), where t is the same one level lower, and the lowest level is `leaf`.
pub fn doubled(edit heap: TermHeap, leaf: Term, levels: Size) -> Term {
  var term = leaf
  for _ in 0..levels { term = heap.compound('f', [term, term]) }
  term
}

// An unbound variable's address, which is lower if it's older.
pub fn address_of(heap: TermHeap, term: Term) -> Size {
  :variable(address) = heap.view(term) else panic("it isn't an unbound variable")
  address
}
