import random

const programs: [u8] = embed "programs.pl"

const facts = "eq(X, X). n(1). n(2). "

const boards: List<Text> = [
  "[5, 3, 1, 6, 4, 2]", "[4, 1, 5, 2, 6, 3]", "[3, 6, 2, 5, 1, 4]", "[2, 4, 6, 1, 3, 5]",
]

// Solves query(Answer), whose clauses may call those in programs.pl, and the facts.
fn run(clauses: Str, collecting: Collecting) -> Outcome {
  program = syntax.parse(programs.utf8_lossy() + facts + clauses)
  query = program.name_of("query") else panic("each test defines it")
  solve(program, query, collecting)
}

test "the queens are found in the same order, whenever collections happen" {
  outcome = run("query(Board) :- queens(Board).", each(Collecting.all))
  expect outcome.answers == boards
}

test "a cut drops its own clause's choices, and no older ones" {
  clauses = """
    query([X, Y | _]) :- select(X, [a, b], _), first(Y).
    first(Y) :- select(Y, [c, d], _), !.
    first(e).
    """

  expect run(clauses, each(Collecting.all)).answers == ["[a, c | _]", "[b, c | _]"]
}

test "a log is collected if only a choice holds it, and kept if the answer does" {
  search = "select(Step, [1, 2], _), add_up(0, 5000, Step, Log, 0, Sum)."
  unread = run("query(Sum) :- {search}", :when_due)
  expect unread.answers == ["12497500", "6247500"] and unread.peak_cells < 400

  kept = run("query(Log) :- {search}", :when_due)
  expect kept.answers == run("query(Log) :- {search}", :off).answers
  expect kept.peak_cells >= 3 * 5000
}

// The answers, with collections off, when due or at every step.
fn answers(clauses: Str) -> List<Text> { run(clauses, each(Collecting.all)).answers }

test "findall lists each solution in order" {
  expect answers("query(L) :- findall(p(X, R), select(X, [1, 2, 3], R), L).")
    == ["[p(1, [2, 3]), p(2, [1, 3]), p(3, [1, 2])]"]
}

test "findall succeeds with no solutions" {
  expect answers("query(p(X, L)) :- findall(X, select(X, [], _), L).") == ["p(_, [])"]
}

test "findall leaves no binding, and each solution has its own variables" {
  clauses = "query(p(X, Y, A, B)) :- findall(f(X, Y), select(X, [1, 2], _), [f(1, 7), f(A, B)])."
  expect answers(clauses) == ["p(_, _, 2, _)"]
}

test "findall fails if its list doesn't unify, and the search goes on" {
  clauses = "query(X) :- select(X, [1, 2, 3], R), findall(Y, select(Y, R, _), [1, _])."
  expect answers(clauses) == ["2", "3"]
}

test "findall's goal can use another" {
  clauses = """
    query(L) :- findall(M, row(M), L).
    row(M) :- select(_, [a, b, c], R), findall(X, select(X, R, _), M).
    """

  expect answers(clauses) == ["[[b, c], [a, c], [a, b]]"]
}

test "findall's goal can be another" {
  expect answers("query(p(L, M)) :- findall(M, findall(X, select(X, [a, b], _), M), L).")
    == ["p([[a, b]], _)"]
}

test "findall can be called through a variable" {
  expect answers("query(p(X, L)) :- n(X), eq(G, findall(Y, n(Y), L)), G.")
    == ["p(1, [1, 2])", "p(2, [1, 2])"]
}

test "a cut inside findall drops no older choice" {
  clauses = """
    query(p(X, L, M)) :- select(X, [1, 2], _), findall(X, !, L), findall(Y, first(Y), M).
    first(Y) :- select(Y, [c, d], _), !.
    first(e).
    """

  expect answers(clauses) == ["p(1, [1], [c])", "p(2, [2], [c])"]
}

test "a cut after findall drops its own clause's choices" {
  clauses = "query(L) :- select(X, [1, 2], _), findall(X, less(0, 1), L), !. query(other)."
  expect answers(clauses) == ["[1]"]
}

test "copy_term unifies with a copy" {
  expect answers("query(p(X, Z)) :- copy_term(f(X, Y, X), f(1, 2, Z)).") == ["p(_, 1)"]
}

test "copy_term fails if the copy doesn't unify" {
  expect answers("query(X) :- copy_term(f(X, X), f(1, 2)).").is_empty()
}

test "a goal that can't be run stops the search" {
  expect run("query(X) :- X.", :off) fails :not_callable
  expect run("query(X) :- n(X), 7.", :off) fails :not_callable
  expect run("query(X) :- missing(X).", :off) fails :not_callable
  expect run("query(L) :- findall(X, X, L).", :off) fails :not_callable
  expect run("query(L) :- findall(X, L).", :off) fails :not_callable
  expect run("query(X) :- less(X, 1).", :off) fails :not_an_integer
  expect run("query(X) :- plus(2305843009213693951, 1, X).", :off) fails :overflow
}

test "a clause of another arity doesn't replace a built-in goal" {
  plus = "plus(A, B, C, D) :- plus(A, B, E), plus(E, C, D)."
  collecting = each(Collecting.all)
  expect run("{plus} query(Board) :- queens(Board).", collecting).answers == boards
  expect run("{plus} query(X) :- plus(1, 2, 3, X).", collecting).answers == ["6"]
  expect run("findall(a, b, c, d). query(L) :- findall(X, n(X), L).", collecting).answers
    == ["[1, 2]"]
}

test "a clause of the same arity replaces a built-in goal" {
  expect answers("plus(_, _, mine). query(X) :- plus(1, 2, X).") == ["mine"]
}

test "each clause that replaces findall is tried in turn" {
  expect answers("findall(_, _, one). findall(_, _, two). query(L) :- findall(X, n(X), L).")
    == ["one", "two"]
}

test "a goal can't be run if its name has only clauses of another arity" {
  expect answers("query(X) :- n(X, X).") fails :not_callable
}

// This calls a goal of every kind: each built-in, facts, rules and an atom.
const tour = """
  query(p(X, L, C)) :- n(X), findall(Y, next(X, Y), L), copy_term(f(X, _), C), done.
  next(X, Y) :- n(Z), less(0, Z), !, plus(X, Z, Y).
  done.
  """

const toured: List<(Text, Int)> = [
  ("query", 1),
  ("n", 1),
  ("findall", 3),
  ("next", 2),
  ("copy_term", 2),
  ("done", 0),
  ("less", 2),
  ("plus", 3),
]

// Writes name(_, …, _).
fn open_term(name: Str, arity: Size) -> Text {
  if arity == 0 { name } else { "{name}(_{", _".repeat(arity - 1)})" }
}

test "goals and clauses that differ in arity never meet, whatever their name" {
  (name, arity) = each(toured)
  other_arity = each(0..5)
  if other_arity == arity { return }
  other = open_term(name, other_arity)
  for clauses in ["{other}. {tour}", "{tour} {other} :- !, missing. {other}."] {
    expect run(clauses, :off).answers == ["p(1, [2], f(1, _))", "p(2, [3], f(2, _))"]
  }

  expect run("{tour} query(_) :- {other}.", :off) fails :not_callable
}

test "a cut that's passed as an argument drops no choice" {
  expect answers("both(G, H) :- G, H. query(X) :- both(n(X), !).") == ["1", "2"]
  expect answers("query(X) :- eq(G, !), n(X), G.") == ["1", "2"]
}

test "a cut that's written as a goal drops the choices of a goal that was passed" {
  expect answers("query(X) :- n(X), !.") == ["1"]
  expect answers("query(X) :- eq(G, n(X)), G, !.") == ["1"]
}

// The goals of a clause whose Cut was passed in, and whose Late is bound only once it's running.
table Goal       | source: Str {
  choose         | "n(_)"
  choose_by_call | "call(n(_))"
  cut            | "!"
  passed_cut     | "Cut"
  late_cut       | "eq(Late, !), Late"
  called_cut     | "call(!)"
  gathered_cut   | "findall(_, Cut, _)"
}

type Body = List<Goal> where it.size <= 7

test "only a cut that's written as a goal drops choices, in any body" (body: Body) {
  var count = 1
  for goal in body {
    if goal is :choose | :choose_by_call { count *= 2 }
    if goal is :cut { count = 1 }
  }

  var expected = List<Text>.filled(count, "first")
  if not body.has(:cut) { expected.push("second") }
  clauses = """
    call(G) :- G.
    p(Cut, first) :- eq(a, a){body.map(goal => ", {goal.source}").join("")}.
    p(_, second).
    query(X) :- n(_), p(!, X).
    """

  expect answers(clauses) == expected + expected
}

test "a cyclic answer stops the search" {
  clauses = each(
    "query(g(1, X)) :- eq(X, f(X)).",
    "query(X) :- eq(X, [a | X]).",
    "query(L) :- findall(X, eq(X, f(X)), L).",
    "query(1). query(X) :- eq(X, f(X)).",
  )
  expect answers(clauses) fails :cyclic_answer
}

test "a search can use a cyclic term outside its answer" {
  expect answers("query(ok) :- eq(X, f(X)).") == ["ok"]
}

test "findall can gather a cyclic term" {
  expect answers("query(ok) :- findall(X, eq(X, f(X)), [Y]), eq(Y, f(f(Y))).") == ["ok"]
}

test "a term that an answer has twice isn't a cycle" {
  expect answers("query(p(X, X)) :- eq(X, f([a])).") == ["p(f([a]), f([a]))"]
}

// One part of a term. Its numbers are positions in a list of parts, whose first is the whole term.
type Part = constant(Text) | pair(Int, Int) | compound(List<Int>)

fn random_parts(edit rng: random.Rng) -> List<Part> {
  size = 1 + rng.below(7)
  List.filled_by(size, at => {
    first = if rng.below(6) == 0 { 0 } else { at + 1 }
    if first == size or rng.below(4) == 0 {
      return Part.constant(["_", "7", "a", "[]"][rng.below(4)])
    }

    arguments = List.filled_by(3, _ => first + rng.below(size - first))
    if rng.below(2) == 0 {
      :pair(arguments[0], arguments[1])
    } else {
      :compound(arguments[rng.below(3)..])
    }
  })
}

// Writes a part the plain way. A path that's longer than the list of parts has gone round a cycle.
fn written(parts: [Part], at: Int, depth: Int) -> Text? {
  if depth > parts.size { return none }
  match parts[at] {
    :constant(text) => text
    :compound(arguments) => {
      var texts = List<Text>()
      for argument in arguments { texts.push(try written(parts, argument, depth + 1)) }
      "f({texts.join(", ")})"
    }
    :pair(head, tail) => {
      first = try written(parts, head, depth + 1)
      rest = try written(parts, tail, depth + 1)
      if rest == "[]" { return "[{first}]" }
      if rest.strip_prefix("[") is some(items) { "[{first}, {items}" } else { "[{first} | {rest}]" }
    }
  }
}

test "an answer of any shape prints in full, unless it's cyclic" (seed: Int) {
  var rng = random.new(seed), clauses = "query(X0) :- eq(a, a)"
  parts = random_parts(edit rng)
  for at, part in parts {
    source = match part {
      :constant(text) => text
      :pair(head, tail) => "[X{head} | X{tail}]"
      :compound(arguments) => "f({arguments.map(argument => "X{argument}").join(", ")})"
    }

    clauses.add(", eq(X{at}, {source})")
  }

  if written(parts, 0, 0) is some(text) {
    expect answers("{clauses}.") == [text]
  } else {
    expect answers("{clauses}.") fails :cyclic_answer
  }
}

test "a cycle is found even if the text before it would fill any memory" {
  clauses = """
    tower(N, f(T, T)) :- less(N, 100), !, plus(N, 1, M), tower(M, T).
    tower(_, z).
    query(p(T, X)) :- tower(0, T), eq(X, f(X)).
    """

  expect answers(clauses) fails :cyclic_answer
}
