// Has the demo print large answers. It checks each one's text, and prints how long it took.

import ../demo/engine { Collecting }
import ../demo/syntax
import ./helpers { check, promptly }

fn check_answer(clauses: Str, collecting: Collecting, expected: Str, title: Str) {
  program = syntax.parse(clauses)
  query = program.name_of("query") else panic("each search defines it")
  promptly("print {title}, collecting {collecting}", () => {
    outcome = engine.solve(program, query, collecting) catch e { panic("it stopped: {e}") }
    check(outcome.answers == [expected], "the answer")
  })
}

// Each level is the text before the next one, and the text after it.
fn deep_answer(before: Str, after: Str, collecting: Collecting) {
  clauses = """
    up(N, L, {before}T{after}) :- less(N, L), !, plus(N, 1, M), up(M, L, T).
    up(_, _, z).
    query(T) :- up(0, 1000000, T).
    """

  expected = "{before.repeat(1_000_000)}z{after.repeat(1_000_000)}"
  check_answer(clauses, collecting, expected, "1M levels of {before}T{after}")
}

// The list's variables are joined newest first, so each starts at another link of one chain.
fn chained_answer() {
  clauses = """
    up(N, L, [_ | T]) :- less(N, L), !, plus(N, 1, M), up(M, L, T).
    up(_, _, []).
    eq(X, X).
    join([A, B | T]) :- !, join([B | T]), eq(A, B).
    join(_).
    query(T) :- up(0, 300000, T), join(T).
    """

  check_answer(clauses, :when_due, "[_{", _".repeat(299_999)}]", "300K links of one chain")
}

fn main() {
  deep_answer("s(", ")", :off)
  deep_answer("s(", ")", :when_due)
  deep_answer("f(", ", a)", :when_due)
  deep_answer("[", "]", :when_due)
  deep_answer("[a | s(", ")]", :when_due)
  chained_answer()
}
