// Times the report of ambiguities and the query for overlaps, on indexes of 20,000 patterns that
// each overlap a few others. Then it times a report on nested patterns, and a large query.

import patterntree { Index, Term, parse }
import random

const pattern_count = 20_000
const query_count = 2000

// Each template gives an equal share of the patterns, with a number in place of N.
fn numbered(templates: [Str]) -> List<Term<Text>> {
  List.filled_by(pattern_count, at => {
    parse(templates[at % templates.size].replace("N", "{at / templates.size}"))
  })
}

// A fifth of the children are variables, which often repeat.
// allow(may-not-terminate): each call has a smaller depth.
fn random_term(edit rng: random.Rng, depth: Int) -> Term<Text> {
  if depth == 0 { return :symbol("c{rng.below(10)}", []) }

  symbol = rng.below(20)
  :symbol("f{symbol}", List.filled_by(3 + symbol % 2, _ => {
    if rng.below(5) == 0 { return :variable("v{rng.below(3)}") }
    random_term(edit rng, rng.below(depth))
  }))
}

// Half of the children are variables, so no one place tells many patterns apart.
fn wide_term(edit rng: random.Rng) -> Term<Text> {
  :symbol("f", List.filled_by(30, at => {
    if rng.below(2) == 0 { :variable("v{at}") } else { :symbol("c{rng.below(100)}", []) }
  }))
}

// Each bit of the user's number says whether a flag is on, or is a variable.
fn flags_and_user(user: Int) -> Term<Text> {
  flags = List.filled_by(16, at => if (user >> at) % 2 == 1 { "on" } else { "?v{at}" })
  parse("msg(opts({flags.join(", ")}), user({user}))")
}

fn list_of(items: [Text], rest: Str) -> Text {
  items.map(item => "cons({item}, ").join("") + rest + ")".repeat(items.size)
}

fn index_of(patterns: [Term<Text>]) -> Index<Text, Int> {
  var index = Index<Text, Int>.new()
  for pattern in patterns { index.insert(pattern, 0) }
  index
}

fn time(title: Str, patterns: [Term<Text>]) {
  index = index_of(patterns)
  start = Clock.monotonic()
  count = index.ambiguities().size
  middle = Clock.monotonic()
  results = patterns[..query_count].sum(query => index.overlaps(query).size)
  each_query = (Clock.monotonic() - middle).micros() / query_count
  Console.print(title)
  Console.print(
    "  {count} ambiguities in {(middle - start).ms()} ms, {each_query} us a query, {results} results"
  )
}

fn time_templates(templates: [Str]) { time(templates.join("  "), numbered(templates)) }

fn time_each_length() {
  index = index_of(
    List.filled_by(1000, length => parse(list_of(List.filled_by(length, at => "?a{at}"), "?rest")))
  )
  start = Clock.monotonic()
  count = index.ambiguities().size
  Console.print("a pattern for each length of list below 1,000")
  Console.print("  {count} ambiguities in {(Clock.monotonic() - start).ms()} ms")
}

fn time_large_query() {
  index = index_of(List.filled_by(2000, n => parse("f(a{n}, ?x, ?x)")))
  items: List<Text> = List.filled(50_000, "c")
  query = parse("f(?z, {list_of(items, "a")}, {list_of(items, "b")})")
  start = Clock.monotonic()
  count = index.overlaps(query).size
  Console.print("2,000 of f(aN, ?x, ?x), and a query with two lists of 50,000 items")
  Console.print("  {count} results in {(Clock.monotonic() - start).ms()} ms")
}

fn main() {
  var rng = random.new(1)
  time("random", List.filled_by(pattern_count, _ => random_term(edit rng, 3)))
  time("wide", List.filled_by(pattern_count, _ => wide_term(edit rng)))
  time_templates(["fN(a, ?x, ?y)", "fN(?x, b, ?y)", "fN(?x, ?y, c)", "fN(?x, ?x, ?x)"])
  time_templates(["f(aN, ?x, cN)", "f(?x, bN, cN)"])
  time_templates(["f(g(h(aN, ?x, cN)))", "f(g(h(?x, bN, cN)))"])
  time_templates(["f(?x, ?x, aN)", "f(aN, ?y, ?y)"])
  time_templates(["f(aN, ?z, ?x, ?x)", "f(?w, bN, cN, dN)"])
  time_templates(["f(?x, ?x, aN, ?z)", "f(?y, g(?y), ?w, bN)"])
  time_templates(["mul(eN, ?x, ?x)", "mul(?x, eN, ?x)"])
  users = List.filled_by(pattern_count, flags_and_user)
  time("16 flags, and then a user", users)
  time(
    "the same, and a rule for every user",
    users + [parse("msg(opts({"on, ".repeat(15)}on), ?who)")],
  )
  time_each_length()
  time_large_query()
}
