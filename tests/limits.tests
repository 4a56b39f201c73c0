// Checks the limits on the size of an overlap by itself, and of one call's overlaps together.

import patterntree { OverlapTooLarge, Term, overlap, parse }
import random
import tasks
import ./helpers { index_of, size_of }

const promptly = tasks.Limits { cpu: :total(10ms) }
const small_and_prompt = tasks.Limits { cpu: :total(50ms), memory: 16 << 20 }

fn too_large(call: fn() -> Size fails OverlapTooLarge<Text>) -> OverlapTooLarge<Text>? {
  _ = call() catch failure { return failure }
  none
}

// Each variable stands for twice the one before. With `has_cycle`, the first is also the last.
fn doubling(count: Size, has_cycle: Bool) -> (Term<Text>, Term<Text>) {
  xs = List.filled_by(count, at => "?x{at + 1}").join(", ")
  ys = List.filled_by(count, at => "?y{at + 1}").join(", ")
  twins = List.filled_by(count, at => "g(?y{at}, ?y{at})").join(", ")
  (last_x, last_y) = if has_cycle { (", ?x{count}", ", ?y0") } else { ("", "") }
  (parse("f(h({xs}), h({xs}){last_x})"), parse("f(h({ys}), h({twins}){last_y})"))
}

// Gives a term a last child.
fn tagged(term: Term<Text>, tag: Str) -> Term<Text> { :symbol("f", term.children() + [parse(tag)]) }

// Each of these has an overlap of 524,252 nodes with `swelling("?t")`.
fn swollen_patterns(count: Size) -> List<Term<Text>> {
  List.filled_by(count, n => tagged(doubling(16, false).0, "c{n}"))
}

fn swelling(tag: Str) -> Term<Text> { tagged(doubling(16, false).1, tag) }

// This has `size` nodes.
fn flat(size: Size) -> Term<Int> { :symbol(1, List.filled(size - 1, :symbol(2, []))) }

// Whether `f(?x, …, ?x)` has an overlap that's allowed, when x stands for `size` nodes.
fn allows(repeats: Size, size: Size) -> Bool {
  left: Term<Int> = :symbol(0, List.filled(repeats, :variable("x")))
  right: Term<Int> = :symbol(0, [flat(size)] + List.filled(repeats - 1, :variable("y")))
  (overlap(left, right) is not none) catch _ { false }
}

// The query for `repeating` patterns of this width. Its first child has `size` nodes.
fn spreading(size: Size, width: Size) -> Term<Text> {
  first: Term<Text> = :symbol("t", List.filled(size - 1, parse("c")))
  :symbol("f", [first] + List.filled_by(width - 1, at => :variable("y{at}")) + [parse("g(?t)")])
}

// In its overlap with that query, this has the first child `repeats` times.
fn repeating(repeats: Size, width: Size, tag: Str) -> Term<Text> {
  children: List<Term<Text>> =
    List.filled_by(width, at => :variable(if at < repeats { "x" } else { "z{at}" }))
  :symbol("f", children + [parse(tag)])
}

// The patterns don't overlap each other. If the calls fail, it's with one of those to blame.
fn check_limits(query: Term<Text>, patterns: [Term<Text>], count: Size, to_blame: [Term<Text>]) {
  var index = index_of(patterns)
  if to_blame.is_empty() {
    expect index.overlaps(query).size == count
    index.insert(query, -1)
    expect index.ambiguities().size == count
    return
  }

  expect too_large(() => index.overlaps(query).size) is some(failure)
    and failure.left == query
    and to_blame.has(failure.right)
  index.insert(query, -1)
  expect too_large(() => index.ambiguities().size) is some(failure)
    and to_blame.has(failure.left)
    and failure.right == query
}

test "small terms can have an overlap of half a million nodes" {
  (left, right) = doubling(16, false)
  found = try overlap(left, right)
  expect size_of(found.term) == 524_251
  expect right.substitute(found.right_bindings()).is_equal_to(found.term)
}

test "an overlap that's too large fails promptly, and gives the two terms" {
  (left, right) = doubling(each(17, 60, 200), false)
  tasks.isolated(limits: promptly, () => {
    expect overlap(left, right) fails OverlapTooLarge { left, right }
    expect index_of([left]).overlaps(right) fails OverlapTooLarge { left: right, right: left }
    expect index_of([right]).overlaps(left) fails OverlapTooLarge { left, right }
    expect index_of([left, right]).ambiguities() fails OverlapTooLarge { left, right }
  })
}

test "the failure can be caught by its type, apart from a failure to parse" {
  (left, right) = doubling(17, false)
  _ = overlap(parse("{left}"), right) catch OverlapTooLarge(failure) {
    expect failure.left == left and failure.right == right
    return
  }

  expect false
}

// The query's second half is too large only against the last pattern, which ranks last too.
test "a failure doesn't wait for the large overlaps that come before it" {
  (large, too_large) = (doubling(16, false), doubling(17, false))
  padding = "s(".repeat(50) + "z" + ")".repeat(50)
  query = parse("t({large.1}, {"{too_large.1}".replace("?y", "?w")}, ?tag)")
  last = parse("t(?any, {too_large.0}, b)")
  index = index_of([parse("t({large.0}, ?any, {padding})"), query, last])
  tasks.isolated(limits: promptly, () => {
    expect index.overlaps(query) fails OverlapTooLarge { left: query, right: last }
    expect index.ambiguities() fails OverlapTooLarge { left: query, right: last }
  })
}

test "if several overlaps are too large, a query fails with the pattern that ranks first" {
  (left, right) = doubling(17, false)
  (query, first_ranked) = (tagged(right, "?t"), tagged(left, "g(c)"))
  expect index_of([tagged(left, "c"), first_ranked]).overlaps(query) fails OverlapTooLarge {
    left: query,
    right: first_ranked,
  }
}

test "the report fails on an overlap that's too large, even if it's stored" {
  (left, right) = doubling(17, false)
  var twins: List<Term<Text>> = [:variable("1")]
  for at in 0..17 { twins.push(:symbol("g", [twins[at], twins[at]])) }
  half: Term<Text> = :symbol("h", twins[1..])
  stored: Term<Text> = :symbol("f", [half, half])
  expect size_of(stored) == 1_048_537
  expect index_of([left, right, stored]).ambiguities() fails OverlapTooLarge { left, right }
}

test "terms that would be huge but don't overlap promptly say so" {
  (left, right) = doubling(60, true)
  tasks.isolated(limits: promptly, () => {
    expect overlap(left, right) is none and overlap(right, left) is none
    expect index_of([left]).overlaps(right).is_empty()
      and index_of([right]).overlaps(left).is_empty()
    expect index_of([left, right]).ambiguities().is_empty()
  })
}

test "an overlap can have exactly a million nodes" {
  expect allows(999, 1001) and not allows(1000, 1000)
}

// Apart from the million, the sides have `size` + 6 nodes together, and the overlap 2 * `size` + 1.
test "a larger overlap can have exactly as many nodes as its terms have together" {
  (size, is_allowed) = each((5, true), (6, false))
  left: Term<Int> = :symbol(0, [:variable("x"), :variable("x"), :variable("y")])
  right: Term<Int> = :symbol(0, [flat(size), :variable("z"), flat(1_000_000)])
  expect ((overlap(left, right) is not none) catch _ { false }) == is_allowed
}

// These are read in two groups, and each one's repeats make the other's y60 huge or endless.
test "a crowd of terms that would be huge but don't overlap promptly says so" {
  (left, right) = doubling(60, each(false, true))
  patterns = List.filled_by(80, at => {
    halves = if at % 2 == 0 { "{left}, {right}" } else { "{right}, {left}" }
    parse("tagged({halves}, ?y60, c{at})")
  })

  index = index_of(patterns)
  tasks.isolated(limits: tasks.Limits { cpu: :total(200ms) }, () => {
    expect index.ambiguities().is_empty()
  })
}

test "swollen overlaps that are too large together fail promptly, and give two of the terms" {
  (patterns, query) = (swollen_patterns(each(10, 400)), swelling("?t"))
  (index, with_query) = (index_of(patterns), index_of(patterns + [query]))
  tasks.isolated(limits: small_and_prompt, () => {
    expect too_large(() => index.overlaps(query).size) is some(failure)
      and failure.left == query
      and patterns.has(failure.right)
    expect too_large(() => with_query.ambiguities().size) is some(failure)
      and patterns.has(failure.left)
      and failure.right == query
  })
}

test "the failure's text says which limit was passed" {
  (left, right) = doubling(17, false)
  expect "{try too_large(() => index_of([left]).overlaps(right).size)}"
    == "the overlap of two terms would have more than a million nodes"

  (index, query) = (index_of(swollen_patterns(10)), swelling("?t"))
  expect "{try too_large(() => index.overlaps(query).size)}"
    == "one call's swollen overlaps would have more than five million nodes together"
}

test "nine overlaps of half a million nodes aren't too large" {
  (patterns, query) = (swollen_patterns(9), swelling("?t"))
  expect index_of(patterns).overlaps(query).map(found => size_of(found.overlap.term))
    == List.filled(9, 524_252)
  expect index_of(patterns + [query]).ambiguities().size == 9
}

test "after a failure, the same index answers once its overlaps are within the limit" {
  (patterns, query) = (swollen_patterns(10), swelling("?t"))
  var index = index_of(patterns)
  expect too_large(() => index.overlaps(query).size) is not none

  index.remove(patterns[3])
  expect index.overlaps(query).map(found => found.outcome) == [0, 1, 2, 4, 5, 6, 7, 8, 9]
}

test "terms that would swell but don't overlap count for nothing" {
  patterns = swollen_patterns(400)
  expect index_of(patterns).overlaps(swelling("d")).is_empty()
  expect index_of(patterns + [swelling("d")]).ambiguities().is_empty()
}

test "overlaps that aren't swollen can have more than five million nodes together" {
  index = index_of(List.filled_by(20_000, n => parse("f(a{n}, ?x)")))
  results = index.overlaps(parse("f(?y, t({List.filled(300, "c").join(", ")}))"))
  expect results.map(found => size_of(found.overlap.term)) == List.filled(20_000, 303)
}

test "a call fails just when one overlap is too large, or its swollen ones are together" (
  seed: u64,
) {
  var rng = random.new(seed), patterns = List<Term<Text>>(), sizes = List<(Term<Text>, Int)>()
  width = 200
  query = spreading(5100, width)
  for n in 0..20 + rng.below(30) {
    (repeats, overlaps) = (1 + rng.below(width), rng.below(5) > 0)
    patterns.push(repeating(repeats, width, if overlaps { "g(c{n})" } else { "c{n}" }))
    if overlaps {
      sizes.push((patterns[n], 3 + 5100 * repeats + width - repeats))
    }
  }

  alone = sizes.filter(((_, size)) => size > 1_000_000)
  swollen = sizes.filter(((pattern, size)) => size > 10 * (size_of(query) + size_of(pattern)))
  together = if swollen.sum(((_, size)) => size) > 5_000_000 { swollen } else { [] }
  to_blame = (if alone.is_empty() { together } else { alone }).map(((pattern, _)) => pattern)
  check_limits(query, patterns, sizes.size, to_blame)
}

// Each overlap has 3 + 499,997 nodes, and one more with the longer tag.
test "swollen overlaps can have exactly five million nodes together" {
  (tag, is_allowed) = each(("g(d)", true), ("g(g(d))", false))
  tags = List.filled_by(9, n => "g(c{n})") + [tag]
  patterns = tags.map(each => repeating(23, 23, each))
  check_limits(spreading(21_739, 23), patterns, 10, if is_allowed { [] } else { patterns })
}

// With 267 the terms have 294 nodes together and the overlap 2,940, and with 268, 295 and 2,951.
test "an overlap with exactly ten times the nodes of its terms isn't swollen" {
  (size, is_allowed) = each((267, true), (268, false))
  patterns = List.filled_by(1750, n => repeating(11, 11, "g(c{n})"))
  check_limits(spreading(size, 11), patterns, 1750, if is_allowed { [] } else { patterns })
}

test "an overlap that's too large by itself takes precedence, though it comes last" {
  last = repeating(200, 200, "g(d)")
  long_tag = "s(".repeat(200) + "cN" + ")".repeat(200)
  patterns = List.filled_by(20, n => repeating(100, 200, "g({long_tag.replace("N", "{n}")})"))
  check_limits(spreading(5100, 200), patterns + [last], 0, [last])
}

// Each of the first patterns lacks one c, and so has the same overlap with the last.
test "in the report each pair counts, even if its overlap is stored or another pair gives it" {
  (count, is_stored) = (each(9, 10), each(false, true))
  (left, right) = doubling(16, false)
  var patterns = List.filled_by(count, n => {
    tagged(left, "p({List.filled_by(10, at => if at == n { "?a" } else { "c" }).join(", ")})")
  })

  last = tagged(right, "p({List.filled(10, "c").join(", ")})")
  patterns.push(last)
  if is_stored { patterns.push((try overlap(patterns[0], last)).term) }

  index = index_of(patterns)
  expect too_large(() => index.ambiguities().size)?.right == if count == 10 { last } else { none }
}
