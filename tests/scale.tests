// Sizes and shapes that generated tests don't reach.

import patterntree { Index, Term, parse }
import ./helpers { flag_pattern, index_of }

fn nested(depth: Size, inner: Str) -> Text { "s(".repeat(depth) + inner + ")".repeat(depth) }

test "terms are far deeper than the stack" {
  depth = 200_000
  deep = nested(depth, "?x")
  ground = nested(depth, "z")
  var index = Index<Text, Int>.new()
  index.insert(parse("f({deep}, {deep})"), 0)
  index.insert(parse("f(?y, ?y)"), 1)

  subject = parse("f({ground}, {ground})")
  matches = index.matches(subject)
  expect matches.map(found => found.outcome) == [0, 1]
  expect "{matches[1].bindings["y"]}" == ground
  expect matches[0].pattern.substitute(matches[0].bindings).is_equal_to(subject)
  expect index.most_specific(subject).size == 1
  expect index.matches(parse("f({ground}, {nested(depth, "a")})")).is_empty()
  expect index.instances(parse("f(?a, ?a)")).size == 2
  expect index.remove(parse("f({deep}, {deep})")) == 0
}

test "overlaps are far deeper than the stack" {
  var index = Index<Text, Int>.new()
  index.insert(parse(nested(200_000, "?x")), 0)
  query = parse(nested(200_001, "z"))
  results = index.overlaps(query)
  expect results.size == 1 and results[0].overlap.term.is_equal_to(query)
  expect "{results[0].pattern_bindings()["x"]}" == "s(z)" and results[0].query_bindings().is_empty()
}

test "an ambiguity is far deeper than the stack" {
  var index = Index<Text, Int>.new()
  for at, inner in ["f(a, ?x)", "f(?x, b)", "c", "d", "e"] {
    index.insert(parse(nested(200_000, inner)), at)
  }

  report = index.ambiguities()
  expect report.size == 1 and "{report[0].overlap}" == nested(200_000, "f(a, b)")
  expect report[0].rivals.map(rival => rival.outcome) == [0, 1]
}

test "a pattern has 50,000 variables, each used twice" {
  count = 50_000
  pattern: Term<Int> = :symbol(0, List.filled_by(2 * count, at => :variable("v{at % count}")))
  subject: Term<Int> = :symbol(0, List.filled_by(2 * count, at => :symbol(at % count, [])))
  var index = Index<Int, Bool>.new()
  index.insert(pattern, true)

  found = try index.best_match(subject)
  expect found.bindings.size == count and pattern.substitute(found.bindings) == subject
  expect index.instances(pattern).size == 1
}

// Each variable of one side is made equal to the next, so they'd form a chain 50,000 long.
test "an overlap makes 50,000 variables equal" {
  count = 50_000
  left: Term<Int> = :symbol(0, List.filled_by(2 * count, at => :variable("v{at / 2}")))
  right: Term<Int> = :symbol(0, List.filled_by(2 * count, at => :variable("v{(at + 1) / 2}")))
  var index = Index<Int, Bool>.new()
  index.insert(left, true)

  results = index.overlaps(right)
  found = try results.first()
  expect found.overlap.term == :symbol(0, List.filled(2 * count, :variable("1")))
  expect found.query_bindings().size == count + 1 and found.pattern_bindings().size == count
}

test "one node has 20,000 children, and half are removed" {
  var index = Index<Text, Int>.new()
  for n in 0..20_000 { index.insert(parse("f({n}, ?x, ?x)"), n) }
  for n in 0..20_000 by 2 { expect index.remove(parse("f({n}, ?y, ?y)")) == n }
  for n in 0..20_000 {
    expect index.best_match(parse("f({n}, a, a)"))?.outcome == (if n % 2 == 1 { n } else { none })
  }

  left: List<Int> = index.instances(parse("f(?n, ?v, ?v)")).map(found => found.outcome)
  expect left == List.filled_by(10_000, n => 2 * n + 1)
}

test "thousands of patterns all match one subject" {
  index = index_of(List.filled_by(4095, mask => flag_pattern(mask, 12)))
  subject = flag_pattern(4095, 12)
  masks = index.matches(subject).map(found => found.outcome)
  places = Map.of_pairs(List.filled_by(masks.size, at => (masks[at], at)))
  expect masks.size == 4095 and places.size == 4095
  for mask, place in places {
    for bit in 0..12 { expect places[mask & ~(1 << bit)] >= place }
  }

  expect index.most_specific(subject).map(found => 4095 - found.outcome)
    == List.filled_by(12, at => 2048 >> at)
}

test "thousands of patterns all match one subject, and priorities favor the general ones" {
  var index = index_of(List.filled_by(8191, mask => flag_pattern(mask, 13)))
  for mask in each(0, 8190)..8191 { index.set_priority(flag_pattern(mask, 13), -mask) }

  subject = flag_pattern(8191, 13)
  masks = index.matches(subject).map(found => found.outcome)
  places = Map.of_pairs(List.filled_by(masks.size, at => (masks[at], at)))
  expect masks.size == 8191 and places.size == 8191
  for mask, place in places {
    for bit in 0..13 { expect places[mask & ~(1 << bit)] >= place }
  }

  expect masks[0] == 4095 and index.best_match(subject)?.outcome == 4095
}

test "a query tells apart more symbols than a byte can" {
  var index = Index<Text, Int>.new()
  for n in 0..600 { index.insert(parse("f(a{n % 7}, c{n})"), n) }
  for n in 0..600 {
    expect index.instances(parse("f(?x, c{n})")).map(found => found.outcome) == [n]
  }
}
