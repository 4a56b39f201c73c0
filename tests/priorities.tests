// Examples of priorities.

import patterntree { Index, parse }
import ./helpers { index_of_texts }

fn stored_patterns(index: Index<Text, Int>) -> List<Text> {
  index.entries().map(entry => "{entry.pattern}")
}

fn best(index: Index<Text, Int>, subject: Str) -> Text? {
  index.best_match(parse(subject)).map(found => "{found.pattern}")
}

fn matching_patterns(index: Index<Text, Int>, subject: Str) -> List<Text> {
  index.matches(parse(subject)).map(found => "{found.pattern}")
}

test "a priority is set and read under any variable names, and the pattern keeps its own" {
  var index = index_of_texts(["f(?x, ?y)", "f(?x, ?x)"])
  priority = each(1, -1, Int.min_value(), Int.max_value())
  expect index.set_priority(parse("f(?b, ?a)"), priority) == 0
  expect index.priority(parse("f(?y, ?x)")) == priority and index.priority(parse("f(?z, ?z)")) == 0
  expect index.set_priority(parse("f(?u, ?v)"), 7) == priority
  expect stored_patterns(index) == ["f(?x, ?y)", "f(?x, ?x)"]
}

test "a pattern that isn't stored has no priority, and can't be given one" {
  var index = index_of_texts(["f(?x, ?y)"])
  absent = parse(each("f(?x, ?x)", "f(a, b)"))
  expect index.set_priority(absent, 3) is none and index.priority(absent) is none
  expect index.size == 1 and index.priority(parse("f(?x, ?y)")) == 0
}

test "storing a pattern again keeps its priority, and removing it forgets that" {
  var index = index_of_texts(["f(a, ?x)", "f(?x, b)"])
  index.set_priority(parse("f(?x, b)"), 5)
  index.insert(parse("f(?y, b)"), 7)
  expect index.priority(parse("f(?y, b)")) == 5
  expect best(index, "f(a, b)") == "f(?y, b)" and index.best_match(parse("f(a, b)"))?.outcome == 7

  index.remove(parse("f(?y, b)"))
  index.insert(parse("f(?y, b)"), 7)
  expect index.priority(parse("f(?y, b)")) == 0 and best(index, "f(a, b)") == "f(a, ?x)"
}

test "instances, overlaps and the list of patterns take no notice of priorities" {
  var index = index_of_texts(["f(a, ?x)", "f(?x, b)"])
  index.set_priority(parse("f(?x, b)"), 5)
  query = parse("f(?u, ?v)")
  expect index.instances(query).map(found => found.outcome) == [0, 1]
  expect index.overlaps(query).map(found => found.outcome) == [0, 1]
  expect stored_patterns(index) == ["f(a, ?x)", "f(?x, b)"]
}

test "a shutdown matters more than a user's rule, once it has a priority" {
  var index = index_of_texts(["msg(?from, shutdown)", "msg(user(7), ?body)"])
  expect best(index, "msg(user(7), shutdown)") == "msg(user(7), ?body)"
  expect index.set_priority(parse("msg(?x, shutdown)"), 1) == 0

  subject = parse("msg(user(7), shutdown)")
  found = try index.best_match(subject)
  expect "{found.pattern}" == "msg(?from, shutdown)" and "{found.bindings["from"]}" == "user(7)"
  expect matching_patterns(index, "{subject}") == ["msg(?from, shutdown)", "msg(user(7), ?body)"]
  expect best(index, "msg(user(7), hello)") == "msg(user(7), ?body)"
}

test "priorities order the matches, the most specific ones and an ambiguity's rivals" {
  var index = index_of_texts(["div(?x, ?x)", "div(0, ?x)", "div(?x, 0)", "div(?x, ?y)"])
  index.set_priority(parse("div(0, ?x)"), 1)
  index.set_priority(parse("div(?x, 0)"), 2)
  expect matching_patterns(index, "div(0, 0)")
    == ["div(?x, 0)", "div(0, ?x)", "div(?x, ?x)", "div(?x, ?y)"]
  expect index.most_specific(parse("div(0, 0)")).map(found => found.outcome) == [2, 1, 0]

  report = index.ambiguities()
  expect report.size == 1 and "{report[0].overlap}" == "div(0, 0)"
  expect report[0].rivals.map(rival => rival.outcome) == [2, 1, 0]
}

test "a priority may be negative, and equal ones go by symbols" {
  var index = index_of_texts(["f(a, ?x)", "f(?x, g(c))"])
  priority = each(-1, Int.min_value())
  index.set_priority(parse("f(?x, g(c))"), priority)
  expect best(index, "f(a, g(c))") == "f(a, ?x)"

  index.set_priority(parse("f(a, ?x)"), priority)
  expect best(index, "f(a, g(c))") == "f(?x, g(c))"
  expect index.set_priority(parse("f(?x, g(c))"), 0) == priority
}

test "a strict instance comes before its generalization, whatever their priorities" {
  var index = index_of_texts(each(["f(?x)", "f(a)"], ["f(a)", "f(?x)"]))
  (pattern, priority) = each(("f(?x)", 9), ("f(a)", -9))
  index.set_priority(parse(pattern), priority)
  expect matching_patterns(index, "f(a)") == ["f(a)", "f(?x)"] and best(index, "f(a)") == "f(a)"
}

test "a pattern waits only for its strict instances, and doesn't lend them its priority" {
  var index =
    index_of_texts(["msg(?from, shutdown)", "msg(user(7), ?body)", "msg(user(?n), shutdown)"])
  subject = "msg(user(7), shutdown)"
  index.set_priority(parse("msg(?from, shutdown)"), 2)
  expect matching_patterns(index, subject)
    == ["msg(user(7), ?body)", "msg(user(?n), shutdown)", "msg(?from, shutdown)"]
  expect best(index, subject) == "msg(user(7), ?body)"

  index.set_priority(parse("msg(user(7), ?body)"), -1)
  expect matching_patterns(index, subject)
    == ["msg(user(?n), shutdown)", "msg(?from, shutdown)", "msg(user(7), ?body)"]
  expect best(index, subject) == "msg(user(?n), shutdown)"
}

test "a catch-all stays last, and doesn't cancel a negative priority" {
  var index = index_of_texts(["?any", "f(a, ?x)", "f(?x, g(c))"])
  index.set_priority(parse("?any"), each(0, 9))
  index.set_priority(parse("f(?x, g(c))"), -1)
  expect matching_patterns(index, "f(a, g(c))") == ["f(a, ?x)", "f(?x, g(c))", "?any"]
  expect best(index, "f(a, g(c))") == "f(a, ?x)"
}
