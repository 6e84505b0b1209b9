// Reads a small Prolog, which has atoms, variables, natural numbers, compounds, lists and the cut,
// but no operators.

import scan { Scanner }
import termheap { Arity, Integer, Name }

// A term in the source. Variables are numbered within their clause.
pub type Pattern = variable(Int) | integer(Integer) | compound(Name, List<Pattern>)

pub data Clause { head: Pattern, body: List<Pattern>, variable_count: Size }

// The names that the engine knows. Each one's number is its position here. A program can't write
// those that start with $.
pub table Known | spelling: Str {
  empty_list    | "[]"
  pair          | "."
  cut           | "!"
  plus          | "plus"
  less          | "less"
  copy_term     | "copy_term"
  findall       | "findall"
  goals         | "$goals"
  done          | "$done"
  keep_all      | "$keep_all"
  gather        | "$gather"
}

pub fn Known.number(self) -> Name { u32(Int(self)) }
pub fn Known.from_number(name: Name) -> Known? { Known.all.get(name) }

pub data Program {
  names: List<Text> = Known.all.map(known => "{known.spelling}"),

  // The clauses for each name and arity, in the order that they were written.
  clauses: Map<(Name, Arity), List<Clause>> = Map(),
}

// The name that's spelled this way, if the program has one.
pub fn Program.name_of(self, spelling: Str) -> Name? {
  u32(try @names.find_where(other => other == spelling))
}

const word_bytes = ascii_set_where(c => c is 'a'..='z' | 'A'..='Z' | '0'..='9' | '_')

type Parser { scanner: Scanner, program: Program = Program {}, variables: List<Text> = [] }

pub fn parse(source: Str) -> Program {
  var parser = Parser { scanner: scan.new(source, scan.Comments { line: "%" }) }
  while parser.scanner.skip_to_token() is not none { parser.add_clause() }
  parser.program
}

fn Parser.add_clause(edit self) {
  @variables.clear()
  head = @term()
  :compound(name, arguments) = head else fail @scanner.error("a clause has to start with a name")
  body = if @scanner.eat_token(":-") { @terms() } else { List<Pattern>() }
  @scanner.expect_token(".")
  clause = Clause { head, body, variable_count: @variables.size }
  @program.clauses.get_or_insert((name, arguments.size), []).push(clause)
}

fn Parser.terms(edit self) -> List<Pattern> {
  // allow(may-not-terminate): each level reads a bracket, and the source is the demo's own.
  var terms: List<Pattern> = [@term()]
  while @scanner.eat_token(",") { terms.push(@term()) }
  terms
}

fn Parser.term(edit self) -> Pattern {
  if @scanner.eat_token("!") { return :compound(Known.cut.number(), []) }
  if @scanner.eat_token("[") { return @rest_of_list() }
  word = @scanner.eat_word(word_bytes)
  first = word.get(0) else fail @scanner.error("expected a term")
  if first.is_digit() {
    number = word.to_int() else fail @scanner.error("expected a number")
    return :integer(Integer.of(number) else fail @scanner.error("the number is too large"))
  }

  if word == "_" {
    @variables.push(word)
    return :variable(@variables.size - 1)
  }

  if first is not 'a'..='z' { return :variable(intern(edit @variables, word)) }
  name = u32(intern(edit @program.names, word))
  if not @scanner.eat_token("(") { return :compound(name, []) }
  arguments = @terms()
  @scanner.expect_token(")")
  :compound(name, arguments)
}

fn Parser.rest_of_list(edit self) -> Pattern {
  var list = Pattern.compound(Known.empty_list.number(), [])
  if @scanner.eat_token("]") { return list }
  items = @terms()
  if @scanner.eat_token("|") { list = @term() }
  @scanner.expect_token("]")
  for item in reverse items { list = :compound(Known.pair.number(), [item, list]) }
  list
}

// Returns a word's position, and adds the word if it's new.
fn intern(edit words: List<Text>, word: Str) -> Int {
  if words.find_where(other => other == word) is some(index) { return index }
  words.push(word)
  words.size - 1
}
