// Checks that a call's work depends on the patterns that it reaches, and not on the others. The
// report's work is in reports.tests.
//
// A test counts CPU time in steps, so the machine's speed makes no difference.

import patterntree { Index, Term, parse }
import tasks
import ./helpers { flag_pattern, index_of }

// A variable stands for just one child, so a rule about lists is stored once for each length.
test "a symbol's many arities don't slow down a query that has just one of them" {
  var index = Index<Text, Int>.new()
  for length in 1..=1000 {
    index.insert(:symbol("list", List.filled(length, :variable("x"))), length)
  }

  query = parse("list(".repeat(1000) + "a" + ")".repeat(1000))
  tasks.isolated(limits: tasks.Limits { cpu: :total(100ms) }, () => {
    for _ in 0..100 { expect index.get(query) is none }
  })
}

// The ways that an index can be crowded with patterns that don't match `nested_lists`.
type Crowd = nobody | roots | siblings | arities | inner_arities | forks | repeats

fn Crowd.member(self, n: Size) -> Term<Text> {
  match self {
    :nobody => parse("b")
    :roots => parse("root{n}(?x)")
    :siblings => parse("list(b{n})")
    :arities => :symbol("list", List.filled(n + 2, :variable("x")))
    :inner_arities => :symbol("other", [:symbol("list", List.filled(n, :variable("x")))])
    :forks => nested_lists(n, "b")
    :repeats => parse("list(pair(?x, ?x, b{n}))")
  }
}

fn nested_lists(depth: Size, inner: Str) -> Term<Text> {
  parse("list(".repeat(depth) + inner + ")".repeat(depth))
}

type Call = get | matches | most_specific | best_match | instances | overlaps | remove_and_insert

// Returns how many patterns the call found.
fn Call.make(self, edit index: Index<Text, Int>, term: Term<Text>) -> Int {
  match self {
    :get => Int(index.get(term) is not none)
    :matches => index.matches(term).size
    :most_specific => index.most_specific(term).size
    :best_match => Int(index.best_match(term) is not none)
    :instances => index.instances(term).size
    :overlaps => index.overlaps(term).size
    :remove_and_insert => Int(index.remove(term) is not none and index.insert(term, 0) is none)
  }
}

// With nobody else there, the calls need less than a fifth of this limit.
test "no crowd of other patterns makes a call many times slower" {
  crowd = each(Crowd.all)
  place = each(0, 200, 400)
  term = nested_lists(1000, "a")
  var index = Index<Text, Int>.new()
  for n in 0..=400 {
    index.insert(if n == place { term } else { crowd.member(n) }, n)
  }

  for call in Call.all {
    tasks.isolated(limits: tasks.Limits { cpu: :total(100ms) }, () => {
      var own = copy index
      for _ in 0..100 { expect call.make(edit own, term) == 1 }
    })
  }
}

// Reading even a few steps of each pattern would go over this limit.
test "a query for overlaps doesn't try each pattern, wherever the variables and repeats are" {
  (pattern, query, count) = each(
    ("f(aN, g(bN))", "f(?x, g(b7))", 1),
    ("f(aN, g(bN))", "f(?x, g(never_stored))", 0),
    ("f(g(h(aN)), ?x)", "f(g(h(a7)), ?y)", 1),
    ("f(?x, ?x, aN)", "f(never, stored, ?y)", 0),
    ("f(?x, ?x, aN)", "f(a7, ?y, ?y)", 1),
    ("f(a, aN)", "f(?x, ?x)", 0),
    ("f(?x, ?x, aN)", "f(?y, g(?y), ?z)", 0),
  )
  var index = Index<Text, Int>.new()
  for n in 0..10_000 { index.insert(parse(pattern.replace("N", "{n}")), n) }

  term = parse(query)
  tasks.isolated(limits: tasks.Limits { cpu: :total(100ms) }, () => {
    for _ in 0..100 { expect index.overlaps(term).size == count }
  })
}

// Comparing the matches in pairs would go over this limit. Those that wait for an instance are
// compared, so lowering 8190, which thousands would wait for, is in scale.tests with no limit.
test "one priority among thousands of matches doesn't have them all compared" {
  patterns = List.filled_by(8192, mask => flag_pattern(mask, 13))
  var index = index_of(patterns)
  (mask, priority) = each((0, -1), (0, 1), (63, -1), (63, 0), (63, 1), (8190, 1))
  index.set_priority(patterns[mask], priority)
  tasks.isolated(limits: tasks.Limits { cpu: :total(10ms) }, () => {
    expect index.matches(patterns[8191]).size == 8192
  })
}
