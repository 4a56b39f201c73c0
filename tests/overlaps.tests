// Examples of overlaps and ambiguities, and the limit on their size.

import patterntree { Bindings, Index, Overlap, OverlapTooLarge, Term, overlap, parse }
import tasks

fn listed(bindings: Bindings<Text>) -> Text {
  bindings.map((name, term) => "{name}={term}").join(" ")
}

fn described(found: Overlap<Text>) -> Text {
  "{found.term} [{listed(found.left_bindings())}] [{listed(found.right_bindings())}]"
}

fn overlap_of(left: Str, right: Str) -> Text? { overlap(parse(left), parse(right)).map(described) }

// The sides' variables are separate, and the overlap's are numbered whatever theirs are called.
expect overlap_of("f(a, ?x)", "f(?x, b)") == "f(a, b) [x=b] [x=a]"
expect overlap_of("?x", "g(?x)") == "g(?1) [x=g(?1)] [x=?1]"
expect overlap_of("f(?2, ?1)", "f(?x, ?x)") == "f(?1, ?1) [2=?1 1=?1] [x=?1]"
expect overlap_of("f(g(?2), ?1)", "?1") == "f(g(?1), ?2) [2=?1 1=?2] [1=f(g(?1), ?2)]"

expect overlap_of("f(g(?y, a), g(b, ?z))", "f(?x, ?x)")
  == "f(g(b, a), g(b, a)) [y=b z=a] [x=g(b, a)]"

// Symbols clash by name or by arity, and no variable stands for a term that contains it.
expect overlap_of("f(?x, ?x)", each("f(a, b)", "f(g(a), g(a, a))", "f(?y)", "g(?y, ?y)")) is none
expect overlap_of("f(?y, g(?y))", "f(?x, ?x)") is none
expect overlap_of("f(?x, ?y, ?x, ?y, ?x)", "f(g(?u), g(g(?v)), ?u, ?v, ?v)") is none

// Each pattern's outcome is its place in the list.
fn index_of(patterns: [Term<Text>]) -> Index<Text, Int> {
  var index = Index<Text, Int>.new()
  for at, pattern in patterns { index.insert(pattern, at) }
  index
}

fn storing(patterns: [Str]) -> Index<Text, Int> { index_of(patterns.map(parse)) }

fn overlapping(index: Index<Text, Int>, query: Str) -> List<Text> {
  index.overlaps(parse(query)).map(found => {
    bindings = "[{listed(found.query_bindings())}] [{listed(found.pattern_bindings())}]"
    "{found.pattern} -> {found.outcome}: {found.overlap.term} {bindings}"
  })
}

expect overlapping(storing(["f(?x, b)"]), "f(a, ?x)") == ["f(?x, b) -> 0: f(a, b) [x=b] [x=a]"]
expect overlapping(storing([]), "?x") == []

test "a query finds the patterns that overlap it, most specific first" {
  index = storing(["?z", "f(?x, ?x)", "f(b, ?y)", "f(g(?x), ?y)", "f(?x, a)"])
  expect overlapping(index, "f(g(?u), ?v)") == [
    "f(?x, ?x) -> 1: f(g(?1), g(?1)) [u=?1 v=g(?1)] [x=g(?1)]",
    "f(g(?x), ?y) -> 3: f(g(?1), ?2) [u=?1 v=?2] [x=?1 y=?2]",
    "f(?x, a) -> 4: f(g(?1), a) [u=?1 v=a] [x=g(?1)]",
    "?z -> 0: f(g(?1), ?2) [u=?1 v=?2] [z=f(g(?1), ?2)]",
  ]
}

// None of g, a and b is in the index, and they still have to be told apart.
test "a stored repeat makes two parts of the query equal" {
  index = storing(["f(?x, ?x)"])
  expect overlapping(index, each("f(?y, g(?y))", "f(a, b)", "f(g(a), g(a, a))")) == []
  expect overlapping(index, "f(g(?y, a), g(b, ?z))")
    == ["f(?x, ?x) -> 0: f(g(b, a), g(b, a)) [y=b z=a] [x=g(b, a)]"]
  expect overlapping(index, "f(?2, ?1)") == ["f(?x, ?x) -> 0: f(?1, ?1) [2=?1 1=?1] [x=?1]"]
}

fn report(index: Index<Text, Int>) -> List<Text> {
  index.ambiguities().map(found => {
    "{found.overlap}: " + found.rivals.map(rival => "{rival.pattern} -> {rival.outcome}").join("; ")
  })
}

expect report(storing([])) == [] and report(storing(["?x", "f(?x)", "f(a)", "g"])) == []

test "an ambiguity is listed once, for as long as its overlap isn't stored" {
  var index = storing(["div(?x, ?x)", "div(0, ?x)", "div(?x, 0)", "div(?x, ?y)"])
  expected: List<Text> = ["div(0, 0): div(?x, ?x) -> 0; div(0, ?x) -> 1; div(?x, 0) -> 2"]
  expect report(index) == expected

  index.insert(parse("div(0, 0)"), 4)
  expect report(index) == []

  index.remove(parse("div(0, 0)"))
  expect report(index) == expected
}

test "settling ambiguities may raise others" {
  var index = storing(["f(a, ?x, ?y)", "f(?x, b, ?y)", "f(?x, ?y, c)"])
  expect report(index) == [
    "f(a, b, ?1): f(a, ?x, ?y) -> 0; f(?x, b, ?y) -> 1",
    "f(a, ?1, c): f(a, ?x, ?y) -> 0; f(?x, ?y, c) -> 2",
    "f(?1, b, c): f(?x, b, ?y) -> 1; f(?x, ?y, c) -> 2",
  ]

  for at, pattern in ["f(a, b, ?z)", "f(a, ?z, c)", "f(?z, b, c)"] {
    index.insert(parse(pattern), 3 + at)
  }

  expect report(index) == ["f(a, b, c): f(a, b, ?z) -> 3; f(a, ?z, c) -> 4; f(?z, b, c) -> 5"]

  index.insert(parse("f(a, b, c)"), 6)
  expect report(index) == []
}

test "ambiguities are ranked as patterns are, and so are their rivals" {
  expect report(storing(["f(a, ?x)", "f(?x, b)", "f(?x, g(c))"]))
    == ["f(a, g(c)): f(?x, g(c)) -> 2; f(a, ?x) -> 0", "f(a, b): f(a, ?x) -> 0; f(?x, b) -> 1"]
}

test "ambiguities that tie go by their newer pattern, and then by their older one" {
  index = storing(["f(a, ?x)", "g(a, ?x)", "f(c, ?x)", "g(?x, b)", "f(?x, b)"])
  expect index.ambiguities().map(found => "{found.overlap}") == ["g(a, b)", "f(a, b)", "f(c, b)"]
}

fn size_of(term: Term<Text>) -> Int { 1 + term.children().sum(size_of) }

// Each variable stands for twice the one before. With `has_cycle`, the first is also the last.
fn doubling(count: Size, has_cycle: Bool) -> (Term<Text>, Term<Text>) {
  xs = List.filled_by(count, at => "?x{at + 1}").join(", ")
  ys = List.filled_by(count, at => "?y{at + 1}").join(", ")
  twins = List.filled_by(count, at => "g(?y{at}, ?y{at})").join(", ")
  (last_x, last_y) = if has_cycle { (", ?x{count}", ", ?y0") } else { ("", "") }
  (parse("f(h({xs}), h({xs}){last_x})"), parse("f(h({ys}), h({twins}){last_y})"))
}

const promptly = tasks.Limits { cpu: :total(10ms) }

test "small terms can have an overlap of half a million nodes" {
  (left, right) = doubling(16, false)
  found = try overlap(left, right)
  expect size_of(found.term) == 524_251
  expect right.substitute(found.right_bindings()).is_equal_to(found.term)
}

test "an overlap that's too large fails promptly, and gives the two terms" {
  (left, right) = doubling(each(17, 60, 200), false)
  tasks.isolated(limits: promptly, () => {
    expect overlap(left, right) fails OverlapTooLarge { left, right }
    expect index_of([left]).overlaps(right) fails OverlapTooLarge { left: right, right: left }
    expect index_of([right]).overlaps(left) fails OverlapTooLarge { left, right }
    expect index_of([left, right]).ambiguities() fails OverlapTooLarge { left, right }
  })
}

test "the failure can be caught by its type, apart from a failure to parse" {
  (left, right) = doubling(17, false)
  _ = overlap(parse("{left}"), right) catch OverlapTooLarge(failure) {
    expect failure.left == left and failure.right == right
    return
  }

  expect false
}

// The query's second half is too large only against the last pattern, which ranks last too.
test "a failure doesn't wait for the large overlaps that come before it" {
  (large, too_large) = (doubling(16, false), doubling(17, false))
  padding = "s(".repeat(50) + "z" + ")".repeat(50)
  query = parse("t({large.1}, {"{too_large.1}".replace("?y", "?w")}, ?tag)")
  last = parse("t(?any, {too_large.0}, b)")
  index = index_of([parse("t({large.0}, ?any, {padding})"), query, last])
  tasks.isolated(limits: promptly, () => {
    expect index.overlaps(query) fails OverlapTooLarge { left: query, right: last }
    expect index.ambiguities() fails OverlapTooLarge { left: query, right: last }
  })
}

test "terms that would be huge but don't overlap promptly say so" {
  (left, right) = doubling(60, true)
  tasks.isolated(limits: promptly, () => {
    expect overlap(left, right) is none and overlap(right, left) is none
    expect index_of([left]).overlaps(right).is_empty()
      and index_of([right]).overlaps(left).is_empty()
    expect index_of([left, right]).ambiguities().is_empty()
  })
}

// This has `size` nodes.
fn flat(size: Size) -> Term<Int> { :symbol(1, List.filled(size - 1, :symbol(2, []))) }

// Whether `f(?x, …, ?x)` has an overlap that's allowed, when x stands for `size` nodes.
fn allows(repeats: Size, size: Size) -> Bool {
  left: Term<Int> = :symbol(0, List.filled(repeats, :variable("x")))
  right: Term<Int> = :symbol(0, [flat(size)] + List.filled(repeats - 1, :variable("y")))
  (overlap(left, right) is not none) catch _ { false }
}

test "an overlap can have exactly a million nodes" {
  expect allows(999, 1001) and not allows(1000, 1000)
}

// Apart from the million, the sides have `size` + 6 nodes together, and the overlap 2 * `size` + 1.
test "a larger overlap can have exactly as many nodes as its terms have together" {
  (size, is_allowed) = each((5, true), (6, false))
  left: Term<Int> = :symbol(0, [:variable("x"), :variable("x"), :variable("y")])
  right: Term<Int> = :symbol(0, [flat(size), :variable("z"), flat(1_000_000)])
  expect ((overlap(left, right) is not none) catch _ { false }) == is_allowed
}

// These are read in two groups, and each one's repeats make the other's y60 huge or endless.
test "a crowd of terms that would be huge but don't overlap promptly says so" {
  (left, right) = doubling(60, each(false, true))
  patterns = List.filled_by(80, at => {
    halves = if at % 2 == 0 { "{left}, {right}" } else { "{right}, {left}" }
    parse("tagged({halves}, ?y60, c{at})")
  })

  index = index_of(patterns)
  tasks.isolated(limits: tasks.Limits { cpu: :total(200ms) }, () => {
    expect index.ambiguities().is_empty()
  })
}

// Gives a term a last child.
fn tagged(term: Term<Text>, tag: Str) -> Term<Text> { :symbol("f", term.children() + [parse(tag)]) }

// Each of these has an overlap of 524,252 nodes with `swelling("?t")`.
fn swollen_patterns(count: Size) -> List<Term<Text>> {
  List.filled_by(count, n => tagged(doubling(16, false).0, "c{n}"))
}

fn swelling(tag: Str) -> Term<Text> { tagged(doubling(16, false).1, tag) }

const small_and_prompt = tasks.Limits { cpu: :total(50ms), memory: 16 << 20 }

test "swollen overlaps that are too large together fail promptly, and give two of the terms" {
  (patterns, query) = (swollen_patterns(each(10, 400)), swelling("?t"))
  (index, with_query) = (index_of(patterns), index_of(patterns + [query]))
  tasks.isolated(limits: small_and_prompt, () => {
    expect too_large(() => index.overlaps(query).size) is some(failure)
      and failure.left == query
      and patterns.has(failure.right)
    expect too_large(() => with_query.ambiguities().size) is some(failure)
      and patterns.has(failure.left)
      and failure.right == query
  })
}

fn too_large(call: fn() -> Size fails OverlapTooLarge<Text>) -> OverlapTooLarge<Text>? {
  _ = call() catch failure { return failure }
  none
}

test "nine of them aren't too large" {
  (patterns, query) = (swollen_patterns(9), swelling("?t"))
  expect index_of(patterns).overlaps(query).map(found => size_of(found.overlap.term))
    == List.filled(9, 524_252)
  expect index_of(patterns + [query]).ambiguities().size == 9
}

test "terms that would swell but don't overlap count for nothing" {
  patterns = swollen_patterns(400)
  expect index_of(patterns).overlaps(swelling("d")).is_empty()
  expect index_of(patterns + [swelling("d")]).ambiguities().is_empty()
}

test "overlaps that aren't swollen can have more than five million nodes together" {
  index = index_of(List.filled_by(20_000, n => parse("f(a{n}, ?x)")))
  results = index.overlaps(parse("f(?y, t({List.filled(300, "c").join(", ")}))"))
  expect results.map(found => size_of(found.overlap.term)) == List.filled(20_000, 303)
}

// This can't be printed or ordered.
type Opaque { id: Int }

test "symbols can be of any type that the index takes" {
  (f, a) = (Opaque { id: 0 }, Opaque { id: 1 })
  left: Term<Opaque?> = :symbol(f, [:variable("x"), :symbol(none, [])])
  right: Term<Opaque?> = :symbol(f, [:symbol(a, []), :variable("x")])
  both: Term<Opaque?> = :symbol(f, [:symbol(a, []), :symbol(none, [])])
  var index = Index<Opaque?, Bool>.new()
  for pattern in [left, right] { index.insert(pattern, true) }

  expect overlap(left, right)?.term == both and index.overlaps(both).size == 2
  expect index.ambiguities().map(found => found.overlap) == [both]
}
