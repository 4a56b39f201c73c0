// Examples of overlaps and ambiguities. limits.tests has those that are about their size.

import patterntree { Bindings, Index, Overlap, Term, overlap, parse }
import ./helpers { index_of_texts }

fn bindings_text(bindings: Bindings<Text>) -> Text {
  bindings.map((name, term) => "{name}={term}").join(" ")
}

fn overlap_text(found: Overlap<Text>) -> Text {
  "{found.term} [{bindings_text(found.left_bindings())}] [{bindings_text(found.right_bindings())}]"
}

fn overlap_of(left: Str, right: Str) -> Text? {
  overlap(parse(left), parse(right)).map(overlap_text)
}

// The sides' variables are separate, and the overlap's are numbered whatever theirs are called.
expect overlap_of("f(a, ?x)", "f(?x, b)") == "f(a, b) [x=b] [x=a]"
expect overlap_of("?x", "g(?x)") == "g(?1) [x=g(?1)] [x=?1]"
expect overlap_of("f(?2, ?1)", "f(?x, ?x)") == "f(?1, ?1) [2=?1 1=?1] [x=?1]"
expect overlap_of("f(g(?2), ?1)", "?1") == "f(g(?1), ?2) [2=?1 1=?2] [1=f(g(?1), ?2)]"

expect overlap_of("f(g(?y, a), g(b, ?z))", "f(?x, ?x)")
  == "f(g(b, a), g(b, a)) [y=b z=a] [x=g(b, a)]"

// Symbols clash by name or by arity, and no variable stands for a term that contains it.
expect overlap_of("f(?x, ?x)", each("f(a, b)", "f(g(a), g(a, a))", "f(?y)", "g(?y, ?y)")) is none
expect overlap_of("f(?y, g(?y))", "f(?x, ?x)") is none
expect overlap_of("f(?x, ?y, ?x, ?y, ?x)", "f(g(?u), g(g(?v)), ?u, ?v, ?v)") is none

fn overlapping(index: Index<Text, Int>, query: Str) -> List<Text> {
  index.overlaps(parse(query)).map(found => {
    bindings =
      "[{bindings_text(found.query_bindings())}] [{bindings_text(found.pattern_bindings())}]"
    "{found.pattern} -> {found.outcome}: {found.overlap.term} {bindings}"
  })
}

expect overlapping(index_of_texts(["f(?x, b)"]), "f(a, ?x)")
  == ["f(?x, b) -> 0: f(a, b) [x=b] [x=a]"]

expect overlapping(index_of_texts([]), "?x") == []

test "a query finds the patterns that overlap it, most specific first" {
  index = index_of_texts(["?z", "f(?x, ?x)", "f(b, ?y)", "f(g(?x), ?y)", "f(?x, a)"])
  expect overlapping(index, "f(g(?u), ?v)") == [
    "f(?x, ?x) -> 1: f(g(?1), g(?1)) [u=?1 v=g(?1)] [x=g(?1)]",
    "f(g(?x), ?y) -> 3: f(g(?1), ?2) [u=?1 v=?2] [x=?1 y=?2]",
    "f(?x, a) -> 4: f(g(?1), a) [u=?1 v=a] [x=g(?1)]",
    "?z -> 0: f(g(?1), ?2) [u=?1 v=?2] [z=f(g(?1), ?2)]",
  ]
}

// None of g, a and b is in the index, and they still have to be told apart.
test "a stored repeat makes two parts of the query equal" {
  index = index_of_texts(["f(?x, ?x)"])
  expect overlapping(index, each("f(?y, g(?y))", "f(a, b)", "f(g(a), g(a, a))")) == []
  expect overlapping(index, "f(g(?y, a), g(b, ?z))")
    == ["f(?x, ?x) -> 0: f(g(b, a), g(b, a)) [y=b z=a] [x=g(b, a)]"]
  expect overlapping(index, "f(?2, ?1)") == ["f(?x, ?x) -> 0: f(?1, ?1) [2=?1 1=?1] [x=?1]"]
}

fn report(index: Index<Text, Int>) -> List<Text> {
  index.ambiguities().map(found => {
    "{found.overlap}: " + found.rivals.map(rival => "{rival.pattern} -> {rival.outcome}").join("; ")
  })
}

expect report(index_of_texts([])) == []
  and report(index_of_texts(["?x", "f(?x)", "f(a)", "g"])) == []

test "an ambiguity is listed once, for as long as its overlap isn't stored" {
  var index = index_of_texts(["div(?x, ?x)", "div(0, ?x)", "div(?x, 0)", "div(?x, ?y)"])
  expected: List<Text> = ["div(0, 0): div(?x, ?x) -> 0; div(0, ?x) -> 1; div(?x, 0) -> 2"]
  expect report(index) == expected

  index.insert(parse("div(0, 0)"), 4)
  expect report(index) == []

  index.remove(parse("div(0, 0)"))
  expect report(index) == expected
}

test "settling ambiguities may raise others" {
  var index = index_of_texts(["f(a, ?x, ?y)", "f(?x, b, ?y)", "f(?x, ?y, c)"])
  expect report(index) == [
    "f(a, b, ?1): f(a, ?x, ?y) -> 0; f(?x, b, ?y) -> 1",
    "f(a, ?1, c): f(a, ?x, ?y) -> 0; f(?x, ?y, c) -> 2",
    "f(?1, b, c): f(?x, b, ?y) -> 1; f(?x, ?y, c) -> 2",
  ]

  for at, pattern in ["f(a, b, ?z)", "f(a, ?z, c)", "f(?z, b, c)"] {
    index.insert(parse(pattern), 3 + at)
  }

  expect report(index) == ["f(a, b, c): f(a, b, ?z) -> 3; f(a, ?z, c) -> 4; f(?z, b, c) -> 5"]

  index.insert(parse("f(a, b, c)"), 6)
  expect report(index) == []
}

test "ambiguities are ranked as patterns are, and so are their rivals" {
  expect report(index_of_texts(["f(a, ?x)", "f(?x, b)", "f(?x, g(c))"]))
    == ["f(a, g(c)): f(?x, g(c)) -> 2; f(a, ?x) -> 0", "f(a, b): f(a, ?x) -> 0; f(?x, b) -> 1"]
}

test "ambiguities that tie go by their newer pattern, and then by their older one" {
  index = index_of_texts(["f(a, ?x)", "g(a, ?x)", "f(c, ?x)", "g(?x, b)", "f(?x, b)"])
  expect index.ambiguities().map(found => "{found.overlap}") == ["g(a, b)", "f(a, b)", "f(c, b)"]
}

test "storing a pattern again keeps its ambiguity's place, and removing it first doesn't" {
  var index = index_of_texts(["f(a, ?x)", "g(a, ?x)", "f(?x, b)", "g(?x, b)"])
  on_g: Text = "g(a, b): g(a, ?x) -> 1; g(?x, b) -> 3"
  expect report(index) == ["f(a, b): f(a, ?x) -> 0; f(?x, b) -> 2", on_g]

  index.insert(parse("f(?y, b)"), 4)
  expect report(index) == ["f(a, b): f(a, ?x) -> 0; f(?y, b) -> 4", on_g]

  index.remove(parse("f(?y, b)"))
  index.insert(parse("f(?y, b)"), 5)
  expect report(index) == [on_g, "f(a, b): f(a, ?x) -> 0; f(?y, b) -> 5"]
}

test "a pattern in the first pair that gives an overlap needn't be one of its rivals" {
  expect report(index_of_texts(["f(a, ?x, ?y)", "f(?x, b, c)", "f(a, b, ?z)"]))
    == ["f(a, b, c): f(?x, b, c) -> 1; f(a, b, ?z) -> 2"]
}

test "a priority reorders an ambiguity's rivals, but not the ambiguities" {
  var index = index_of_texts(["f(a, ?x)", "f(?x, b)", "g(a, ?x)", "g(?x, b)"])
  index.set_priority(parse("g(?x, b)"), 9)
  expect report(index)
    == ["f(a, b): f(a, ?x) -> 0; f(?x, b) -> 1", "g(a, b): g(?x, b) -> 3; g(a, ?x) -> 2"]
}

// This can't be printed or ordered.
type Opaque { id: Int }

test "symbols can be of any type that the index takes" {
  (f, a) = (Opaque { id: 0 }, Opaque { id: 1 })
  left: Term<Opaque?> = :symbol(f, [:variable("x"), :symbol(none, [])])
  right: Term<Opaque?> = :symbol(f, [:symbol(a, []), :variable("x")])
  both: Term<Opaque?> = :symbol(f, [:symbol(a, []), :symbol(none, [])])
  var index = Index<Opaque?, Bool>.new()
  for pattern in [left, right] { index.insert(pattern, true) }

  expect overlap(left, right)?.term == both and index.overlaps(both).size == 2
  expect index.ambiguities().map(found => found.overlap) == [both]
}
