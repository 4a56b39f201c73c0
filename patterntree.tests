import ./tests/helpers { index_of_texts }

fn entry_texts(index: Index<Text, Int>) -> List<Text> {
  index.entries().map(entry => "{entry.pattern} -> {entry.outcome}")
}

test "a pattern is found under any variable names" {
  index = index_of_texts(["pair(?x, ?x)", "pair(?x, ?y)"])
  expect index.size == 2
  expect index.get(parse("pair(?b, ?b)"))?.outcome == 0
  expect index.get(parse("pair(?y, ?x)"))?.outcome == 1
  expect index.get(parse(each("pair(a, a)", "pair(?x)", "pair", "?x"))) is none
}

test "storing a pattern again replaces its names and its outcome, and keeps its place" {
  var index = index_of_texts(["f(?x, ?x)", "g"])
  expect index.insert(parse("f(?y, ?y)"), 7) == 0
  expect index.insert(parse("f(?y, ?z)"), 8) is none
  expect index.size == 3
  expect entry_texts(index) == ["f(?y, ?y) -> 7", "g -> 1", "f(?y, ?z) -> 8"]
}

test "a pattern is removed under any variable names, and its neighbors stay" {
  var index = index_of_texts(["f(?x, a)", "f(?x, ?x)", "f(?x, ?y)"])
  expect index.remove(parse("f(?x, b)")) is none
  expect index.remove(parse("f(?z, ?z)")) == 1 and index.remove(parse("f(?z, ?z)")) is none
  expect index.size == 2

  index.insert(parse("f(?x, ?x)"), 3)
  expect entry_texts(index) == ["f(?x, a) -> 0", "f(?x, ?y) -> 2", "f(?x, ?x) -> 3"]
}

fn match_text(found: Match<Text, Int>) -> Text {
  "{found.pattern}" + found.bindings.map((name, term) => " {name}={term}").join("")
}

fn matching(index: Index<Text, Int>, subject: Str) -> List<Text> {
  index.matches(parse(subject)).map(match_text)
}

test "a repeated variable matches only equal subtrees" {
  index = index_of_texts(["pair(?x, ?x)"])
  expect matching(index, "pair(f(a, b), f(a, b))") == ["pair(?x, ?x) x=f(a, b)"]
  expect matching(index, each("pair(f(a, b), f(a, c))", "pair(f(a), f(a, a))", "pair(a, a, a)"))
    == []
}

test "an underscore is a name like any other, and not a wildcard" {
  index = index_of_texts(["f(?_, ?_)"])
  expect matching(index, "f(a, a)") == ["f(?_, ?_) _=a"] and matching(index, "f(a, b)") == []
  expect index.get(parse("f(?x, ?x)"))?.outcome == 0
}

test "an instance outranks its generalization, whichever was stored first" {
  var patterns: List<Str> = ["?x", "pair(?x, ?y)", "pair(?x, ?x)", "pair(f(?x), f(?x))"]
  if each(false, true) { patterns.reverse() }
  expect matching(index_of_texts(patterns), "pair(f(a), f(a))") == [
    "pair(f(?x), f(?x)) x=a",
    "pair(?x, ?x) x=f(a)",
    "pair(?x, ?y) x=f(a) y=f(a)",
    "?x x=pair(f(a), f(a))",
  ]
}

test "equally specific matches are in the order that they were stored" {
  expect matching(index_of_texts(["f(a, ?x)", "f(?x, a)"]), "f(a, a)")
    == ["f(a, ?x) x=a", "f(?x, a) x=a"]
  expect matching(index_of_texts(["f(?x, a)", "f(a, ?x)"]), "f(a, a)")
    == ["f(?x, a) x=a", "f(a, ?x) x=a"]
}

test "a subject's variables are never bound, even if a pattern has the same names" {
  index = index_of_texts(["f(?x, ?x)", "f(?y, ?x)", "f(x, ?y)"])
  expect matching(index, "f(?x, ?y)") == ["f(?y, ?x) y=?x x=?y"]
  expect matching(index, "f(?y, ?y)") == ["f(?x, ?x) x=?y", "f(?y, ?x) y=?y x=?y"]
}

test "reading resumes at the right place after a nested pattern" {
  index = index_of_texts(["f(g(h(?x)), g(?y, h(?z)), ?x)", "f(?x, g(?y, ?z), a)"])
  expect matching(index, "f(g(h(a)), g(b, h(c)), a)")
    == ["f(g(h(?x)), g(?y, h(?z)), ?x) x=a y=b z=c", "f(?x, g(?y, ?z), a) x=g(h(a)) y=b z=h(c)"]
}

expect matching(index_of_texts([]), "a") == []

test "the most specific matches are those with no strict instance among the rest" {
  var index = index_of_texts(["?x", "f(?x, ?y)", "f(?x, b)", "f(g(a), ?y)", "f(g(?x), ?y)"])
  subject = parse("f(g(a), b)")
  expect index.most_specific(subject).map(found => found.outcome) == [3, 2]
  expect index.best_match(subject).map(match_text) == "f(g(a), ?y) y=b"

  index.insert(parse("f(g(a), b)"), 5)
  expect index.most_specific(subject).map(found => found.outcome) == [5]
}

test "with no match, there's no best one" {
  index = index_of_texts(["f(?x, ?x)"])
  subject = parse("f(a, b)")
  expect index.most_specific(subject).is_empty() and index.best_match(subject) is none
}

fn instances_of(index: Index<Text, Int>, query: Str) -> List<Text> {
  index.instances(parse(query)).map(match_text)
}

test "a query finds the patterns that it generalizes, most specific first" {
  index = index_of_texts(["?x", "f(?a, ?b)", "f(g(?a), b)", "f(a)", "g(a, b)"])
  expect instances_of(index, "f(?p, ?q)") == ["f(g(?a), b) p=g(?a) q=b", "f(?a, ?b) p=?a q=?b"]
  expect instances_of(index, "f(a, ?q)") == []
  expect instances_of(index, "?all").size == 5
}

test "a query's repeated variable needs equal subtrees, with the same variables in them" {
  index =
    index_of_texts(["f(?x, ?y)", "f(?x, ?x)", "f(g(?x, ?y), g(?y, ?x))", "f(g(?x, ?y), g(?x, ?y))"])
  expect instances_of(index, "f(?x, ?x)")
    == ["f(g(?x, ?y), g(?x, ?y)) x=g(?x, ?y)", "f(?x, ?x) x=?x"]
}

expect instances_of(index_of_texts([]), "?x") == []

test "a leaf matches a lone variable or constant, for as long as one is stored" {
  var index = index_of_texts(["f(?x)", "a", "?x"])
  expect matching(index, "a") == ["a", "?x x=a"] and matching(index, "?y") == ["?x x=?y"]

  index.remove(parse("?x"))
  expect matching(index, "a") == ["a"] and matching(index, "b") == []

  index.remove(parse("a"))
  expect matching(index, "a") == []
}

// With so few choices, a pattern is often stored again, and shares its symbols with others.
table Child | spelling: Str {
  constant  | "a"
  wrapped   | "a(?x)"
  nested    | "g(b, b)"
  x         | "?x"
  y         | "?y"
}

type Change = insert(List<Child>) | insert_stored(u8) | remove(List<Child>) | remove_stored(u8)

fn parent_of(children: [Child]) -> Term<Text> {
  :symbol("f", children.first_items(3).map(child => parse(child.spelling)))
}

// Each symbol of the stored patterns, with each number of children that it has there.
fn symbols_in(index: Index<Text, Int>) -> Set<(Text, Int)> {
  var symbols = Set<(Text, Int)>()
  for entry in index.entries() {
    for term in entry.pattern.subterms() {
      if term is :symbol(symbol, children) { symbols.add((symbol, children.size)) }
    }
  }

  symbols
}

test "an index holds on to nothing of the patterns that have gone" (changes: List<Change>) {
  var index = Index<Text, Int>.new()
  for change in changes {
    stored: List<Term<Text>> = index.entries().map(entry => entry.pattern)
    match change {
      :insert(children) => index.insert(parent_of(children), 0)
      :remove(children) => index.remove(parent_of(children))
      :insert_stored(pick) => if not stored.is_empty() {
        index.insert(stored[pick % stored.size], 1)
      }
      :remove_stored(pick) => if not stored.is_empty() { index.remove(stored[pick % stored.size]) }
    }

    expect symbols.count(index.symbols) == symbols_in(index).size
  }

  left: List<Term<Text>> = index.entries().map(entry => entry.pattern)
  for pattern in left { index.remove(pattern) }
  expect symbols.count(index.symbols) == 0 and rosters.count(index.rosters) == 0
  expect trie.in_use(index.trie) == trie.in_use(Index<Text, Int>.new().trie)
}

// Every pattern has symbols of its own, so whatever is kept of it needs more room.
test "a steady turnover of patterns needs no more memory" {
  var index = index_of_texts(["?x", "f(?x, ?y, ?x)"]), rooms = List<Int>()
  for round in 0..40 {
    patterns = List.filled_by(30, at => {
      own = "s{round}_{at}"
      parse(["{own}", "{own}(?x, ?x)", "f({own}, ?x, g(?x, {own}))"][at % 3])
    })

    for pattern in patterns { expect index.insert(pattern, 0) is none }
    for pattern in patterns { expect index.insert(pattern, 1) == 0 }
    expect index.remove(parse("f(never_stored{round}, ?x, ?x)")) is none
    for pattern in patterns { expect index.remove(pattern) == 1 }
    rooms.push(symbols.room(index.symbols) + trie.room(index.trie) + rosters.room(index.rosters))
  }

  expect rooms.all(room => room == rooms[0])
}
