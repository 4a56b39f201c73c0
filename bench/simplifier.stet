// Times a simplifier's mix of queries and changes, with text for symbols and then with a variant.
//
// The argument is the number of rounds. With 0, this only fills an index and turns its patterns
// over, so that the program's peak memory is the index's. Checksums go to standard output and
// times to standard error, so that `stet profile` can compare two builds.

import patterntree { Index, Match, Term }
import ./workload { Workload, arity_of, size_of, symbol_count }

const pattern_count = 20_000
const query_count = 2_000_000
const queries_per_change = 20
const queries_per_search = 100

type Symbol = add | mul | number(Int) | function(u8)

// Everything is made ahead, so that only the calls are timed.
type Load<S: Key + Copy + Owned> {
  patterns: List<Term<S>>,  // Those to start with, and then those to add.
  removals: List<Int>,      // Which of them to remove after each addition.
  expressions: List<Term<S>>,
  searches: List<Term<S>>,
  choices: List<u8>,  // A digit for each query, which says what it asks for.
}

fn make_load<S: Key + Copy + Owned>(edit workload: Workload<S>) -> Load<S> {
  var patterns = List<Term<S>>(), distinct = Index<S, Bool>.new()
  while patterns.size < pattern_count {
    pattern = workload.pattern()
    if distinct.insert(pattern, true) is none { patterns.push(pattern) }
  }

  var expressions = List<Term<S>>(), subtrees = 0
  while subtrees < query_count {
    expression = workload.expression(patterns)
    subtrees += size_of(expression)
    expressions.push(expression)
  }

  var stored = List.filled_by(pattern_count, at => at), removals = List<Int>()
  for _ in 0..=subtrees / queries_per_change / 2 {
    stored.push(patterns.size)
    patterns.push(workload.pattern())
    removals.push(stored.swap_remove(workload.below(stored.size)))
  }

  searches = List.filled_by(subtrees / queries_per_search + 1, at => workload.query(at % 2 == 0))
  choices = List.filled_by(subtrees, _ => u8(workload.below(10)))
  Load { patterns, removals, expressions, searches, choices }
}

// Sums up the answers, in a way that depends on their order.
type Tally { results: Int = 0, checksum: Int = 0 }

fn Tally.add(edit self, number: Int) { @checksum = @checksum *% 31 +% number }

fn Tally.read<S: Key + Copy + Owned>(edit self, found: Match<S, Int>) {
  var sum: Int = found.outcome
  for name, subtree in found.bindings { sum += name[0] * (1 + subtree.children().size) }
  @add(sum)
  @results += 1
}

type Round<S: Key + Copy + Owned> {
  index: Index<S, Int>,
  tally: Tally = Tally {},
  queries: Int = 0,
  changing: Duration = 0s,
  searching: Duration = 0s,
}

// allow(may-not-terminate): each call is for a smaller term.
fn Round.visit(edit self, load: Load<S>, term: Term<S>) {
  for child in term.children() { @visit(load, child) }

  match load.choices[@queries] {
    0..=6 => if @index.best_match(term) is some(found) { @tally.read(found) }
    7 | 8 => for found in @index.matches(term) { @tally.read(found) }
    else => for found in @index.most_specific(term) { @tally.read(found) }
  }

  if @queries % queries_per_change == 0 { @change(load, @queries / queries_per_change) }
  if @queries % queries_per_search == 0 { @search(load.searches[@queries / queries_per_search]) }
  @queries += 1
}

fn Round.change(edit self, load: Load<S>, count: Int) {
  start = Clock.monotonic()
  added = pattern_count + count / 2
  outcome = if count % 2 == 0 {
    @index.insert(load.patterns[added], added)
  } else {
    @index.remove(load.patterns[load.removals[count / 2]])
  }

  @tally.add(outcome else 0)
  @changing += Clock.monotonic() - start
}

fn Round.search(edit self, query: Term<S>) {
  start = Clock.monotonic()
  for found in @index.instances(query) { @tally.read(found) }
  @searching += Clock.monotonic() - start
}

fn run<S: Key + Copy + Owned>(title: Str, take symbols: List<S>, rounds: Int) {
  var workload = Workload.new(symbols)
  if rounds == 0 { return turn_over(edit workload) }

  load = make_load(edit workload)
  for _ in 0..rounds {
    start = Clock.monotonic()
    var round = Round { index: Index<S, Int>.new() }
    for at, pattern in load.patterns[..pattern_count] { round.index.insert(pattern, at) }
    filling = Clock.monotonic() - start
    for expression in load.expressions { round.visit(load, expression) }

    total = Clock.monotonic() - start
    matching = total - filling - round.changing - round.searching
    Console.print("{title}: {round.tally.results} results, checksum {round.tally.checksum}")
    Log.line(
      "{total.ms()} ms: filling {filling.ms()}, matching {matching.ms()}, changes {round.changing.ms()}, instances {round.searching.ms()}"
    )
  }
}

// A second copy of the workload makes the same patterns again, so that none has to be kept.
fn turn_over<S: Key + Copy + Owned>(edit workload: Workload<S>) {
  var index = Index<S, Int>.new(), again = copy workload
  for at in 0..pattern_count + query_count / queries_per_change / 2 {
    pattern = workload.pattern()
    index.insert(copy pattern, at)
    while index.size > pattern_count { index.remove(again.pattern()) }
  }

  Console.print("{index.size} patterns")
}

fn text_symbol(symbol: Int) -> Text {
  match symbol {
    0 => "add"
    1 => "mul"
    2 | 3 => "{symbol - 2}"
    else => if arity_of(symbol) == 0 { "{symbol}" } else { "fun{symbol}" }
  }
}

fn variant_symbol(symbol: Int) -> Symbol {
  match symbol {
    0 => :add
    1 => :mul
    2 | 3 => :number(symbol - 2)
    else => if arity_of(symbol) == 0 { :number(symbol) } else { :function(u8(symbol)) }
  }
}

fn main() {
  rounds = Env.args().first()?.to_int() else 5
  run("text", List.filled_by(symbol_count, text_symbol), rounds)
  run("variant", List.filled_by(symbol_count, variant_symbol), rounds)
}
