test "a clause is read with its variables numbered" {
  program = parse("p(X, [7 | X], _, _) :- !, p.  % A comment.\np.")
  p = u32(Known.all.size)
  clauses = try program.clauses.get((p, 4))
  list = Pattern.compound(Known.pair.number(), [:integer(7), :variable(0)])
  expect program.names[p] == "p" and clauses.size == 1 and program.clauses[(p, 0)].size == 1
  expect clauses[0] == Clause {
    head: :compound(p, [:variable(0), list, :variable(1), :variable(2)]),
    body: [:compound(Known.cut.number(), []), :compound(p, [])],
    variable_count: 3,
  }
}

test "a bad clause is refused" {
  source = each("p", "X.", "p(.", "p([a).", "p(1x).", "p(4000000000000000000).")
  expect parse(source) fails scan.ParseError { .. }
}

test "a name is found by its spelling" {
  program = parse("p(X, q).")
  expect program.name_of("q") == u32(Known.all.size + 1)
  expect program.name_of("plus") == Known.plus.number()
  expect program.name_of(each("r", "X", "")) is none
}
