// Runs the queries in programs.pl with and without the collector, and compares the memory they
// take.

import ./engine
import ./syntax

const source: [u8] = embed "programs.pl"

fn main() {
  program = syntax.parse(source.utf8_lossy())
  for query in ["queens", "sums"] {
    name = program.name_of(query) else panic("it's in programs.pl")
    collected = engine.solve(program, name, :when_due)
    uncollected = engine.solve(program, name, :off)
    Console.print("{query}: {collected.answers.join(" ")}")
    Console.print("  same answers without collecting: {collected.answers == uncollected.answers}")
    Console.print("  peak cells: {collected.peak_cells}, down from {uncollected.peak_cells}")
    Console.print("  bindings reset early: {collected.bindings_reset}")
  }
}
