// Examples of priorities.

import patterntree { Index, parse }

// Each pattern's outcome is its place in the list.
fn storing(patterns: [Str]) -> Index<Text, Int> {
  var index = Index<Text, Int>.new()
  for at, pattern in patterns { index.insert(parse(pattern), at) }
  index
}

fn listed(index: Index<Text, Int>) -> List<Text> { index.entries().map(entry => "{entry.pattern}") }

test "a priority is set and read under any variable names, and the pattern keeps its own" {
  var index = storing(["f(?x, ?y)", "f(?x, ?x)"])
  priority = each(1, -1, Int.min_value(), Int.max_value())
  expect index.set_priority(parse("f(?b, ?a)"), priority) == 0
  expect index.priority(parse("f(?y, ?x)")) == priority and index.priority(parse("f(?z, ?z)")) == 0
  expect index.set_priority(parse("f(?u, ?v)"), 7) == priority
  expect listed(index) == ["f(?x, ?y)", "f(?x, ?x)"]
}

test "a pattern that isn't stored has no priority, and can't be given one" {
  var index = storing(["f(?x, ?y)"])
  absent = parse(each("f(?x, ?x)", "f(a, b)"))
  expect index.set_priority(absent, 3) is none and index.priority(absent) is none
  expect index.size == 1 and index.priority(parse("f(?x, ?y)")) == 0
}

test "storing a pattern again keeps its priority, and removing it forgets that" {
  var index = storing(["f(a, ?x)", "f(?x, b)"])
  index.set_priority(parse("f(?x, b)"), 5)
  index.insert(parse("f(?y, b)"), 7)
  expect index.priority(parse("f(?y, b)")) == 5

  index.remove(parse("f(?y, b)"))
  index.insert(parse("f(?y, b)"), 7)
  expect index.priority(parse("f(?y, b)")) == 0
}

test "instances, overlaps and the list of patterns take no notice of priorities" {
  var index = storing(["f(a, ?x)", "f(?x, b)"])
  index.set_priority(parse("f(?x, b)"), 5)
  query = parse("f(?u, ?v)")
  expect index.instances(query).map(found => found.outcome) == [0, 1]
  expect index.overlaps(query).map(found => found.outcome) == [0, 1]
  expect listed(index) == ["f(a, ?x)", "f(?x, b)"]
}
