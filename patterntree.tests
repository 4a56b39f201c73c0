// Each pattern's outcome is its place in the list.
fn index_of(patterns: [Str]) -> Index<Text, Int> {
  var index = Index<Text, Int>.new()
  for at, pattern in patterns { index.insert(parse(pattern), at) }
  index
}

fn listed(index: Index<Text, Int>) -> List<Text> {
  index.entries().map(entry => "{entry.pattern} -> {entry.outcome}")
}

test "a pattern is found under any variable names" {
  index = index_of(["pair(?x, ?x)", "pair(?x, ?y)"])
  expect index.size == 2
  expect index.get(parse("pair(?b, ?b)"))?.outcome == 0
  expect index.get(parse("pair(?y, ?x)"))?.outcome == 1
  expect index.get(parse(each("pair(a, a)", "pair(?x)", "pair", "?x"))) is none
}

test "storing a pattern again replaces its names and its outcome, and keeps its place" {
  var index = index_of(["f(?x, ?x)", "g"])
  expect index.insert(parse("f(?y, ?y)"), 7) == 0
  expect index.insert(parse("f(?y, ?z)"), 8) is none
  expect index.size == 3
  expect listed(index) == ["f(?y, ?y) -> 7", "g -> 1", "f(?y, ?z) -> 8"]
}

test "a pattern is removed under any variable names, and its neighbors stay" {
  var index = index_of(["f(?x, a)", "f(?x, ?x)", "f(?x, ?y)"])
  expect index.remove(parse("f(?x, b)")) is none
  expect index.remove(parse("f(?z, ?z)")) == 1 and index.remove(parse("f(?z, ?z)")) is none
  expect index.size == 2

  index.insert(parse("f(?x, ?x)"), 3)
  expect listed(index) == ["f(?x, a) -> 0", "f(?x, ?y) -> 2", "f(?x, ?x) -> 3"]
}
