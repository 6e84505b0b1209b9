const programs: [u8] = embed "programs.pl"

// Solves query(Answer), whose clauses may call those in programs.pl.
fn run(clauses: Str, collecting: Collecting) -> Outcome {
  program = syntax.parse(programs.utf8_lossy() + clauses)
  query = program.names.find_where(name => name == "query") else panic("each test defines it")
  solve(program, u32(query), collecting)
}

test "the queens are found in the same order, whenever collections happen" {
  outcome = run("query(Board) :- queens(Board).", each(Collecting.all))
  expect outcome.answers
    == ["[5, 3, 1, 6, 4, 2]", "[4, 1, 5, 2, 6, 3]", "[3, 6, 2, 5, 1, 4]", "[2, 4, 6, 1, 3, 5]"]
}

test "a cut drops its own clause's choices, and no older ones" {
  clauses = """
    query([X, Y | _]) :- select(X, [a, b], _), first(Y).
    first(Y) :- select(Y, [c, d], _), !.
    first(e).
    """

  expect run(clauses, each(Collecting.all)).answers == ["[a, c | _]", "[b, c | _]"]
}

test "a log is collected if only a choice holds it, and kept if the answer does" {
  search = "select(Step, [1, 2], _), add_up(0, 5000, Step, Log, 0, Sum)."
  unread = run("query(Sum) :- {search}", :when_due)
  expect unread.answers == ["12497500", "6247500"] and unread.peak_cells < 400

  kept = run("query(Log) :- {search}", :when_due)
  expect kept.answers == run("query(Log) :- {search}", :off).answers
  expect kept.peak_cells >= 3 * 5000
}

test "a goal that can't be run stops the search" {
  expect run("query(X) :- X.", :off) fails :not_callable
  expect run("query(X) :- missing(X).", :off) fails :not_callable
  expect run("query(X) :- less(X, 1).", :off) fails :not_an_integer
  expect run("query(X) :- plus(2305843009213693951, 1, X).", :off) fails :overflow
}
