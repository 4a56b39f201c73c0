// Checks that the report is quick on the kinds of rules that people write, and right on them too.
// A test counts CPU time in steps, so the machine's speed makes no difference.

import patterntree { Bindings, Term, overlap, parse }
import random
import tasks
import ./helpers { flags, index_of, size_of }

// Each ambiguity is written with its rivals' places in the list. The time that's allowed is about
// twice what the report needs, however many patterns there are.
fn quick_report(patterns: [Term<Text>], time_per_node: Duration = 3us) -> List<Text> {
  index = index_of(patterns)
  limit = time_per_node * patterns.sum(size_of)
  found = tasks.isolated(limits: tasks.Limits { cpu: :total(limit) }, () => {
    index.ambiguities().map(each => (each.overlap, each.rivals.map(rival => copy rival.outcome)))
  })

  found.map(((term, rivals)) => "{term} {rivals}")
}

fn user_rules(flag_count: Size) -> List<Term<Text>> {
  List.filled_by(20_000, n => parse("msg(opts({flags(n, flag_count).join(", ")}), user({n}))"))
}

// Gives the two rules for each number in turn, with that number in place of N.
fn numbered(count: Size, first: Str, second: Str) -> List<Term<Text>> {
  List.filled_by(2 * count, at => parse([first, second][at % 2].replace("N", "{at / 2}")))
}

// Each number's two rules are the rivals for this overlap.
fn one_for_each(count: Size, term: Str) -> List<Text> {
  List.filled_by(count, n => term.replace("N", "{n}") + " [{2 * n}, {2 * n + 1}]")
}

// A list that has these items, and then anything.
fn beginning(items: [Text], rest: Str = "?rest") -> Text {
  items.map(item => "cons({item}, ").join("") + rest + ")".repeat(items.size)
}

// Shuffles the parts and wraps them in symbols, in a way that depends only on the seed and their
// number. A wrapper may have a constant or a variable of its own too.
fn arranged(seed: u64, take parts: List<Text>) -> Text {
  var rng = random.new(seed), wrappers = 0
  rng.shuffle(edit parts)
  while parts.size > 1 or rng.below(4) > 0 {
    start = rng.below(parts.size)
    end = start + 1 + rng.below(min(parts.size - start, 1 + rng.below(20)))
    var children = copy parts[start..end]
    if rng.below(3) == 0 {
      children.insert(
        rng.below(children.size + 1),
        if rng.below(2) == 0 { "c" } else { "?w{wrappers}" },
      )
    }

    parts.remove_range(start, end)
    parts.insert(start, "w{rng.below(3)}({children.join(", ")})")
    wrappers += 1
  }

  parts[0]
}

const rule_count = 1000

// Each N gives `count` ambiguities.
test "the report doesn't try every pair, wherever the variables and repeats are" {
  (first, second, count) = each(
    ("f(aN, ?x)", "f(aN, b)", 0),
    ("f(?x, aN)", "f(bN, g(?x))", 0),
    ("f(aN, ?x, g(h(cN)))", "f(?x, bN, g(h(cN)))", 1),
    ("f(?x, ?x, aN)", "f(aN, ?y, ?y)", 1),
    ("f(?x, aN, ?x)", "f(?y, ?y, aN)", 1),
    ("f(aN, ?z, ?x, ?x)", "f(?w, bN, cN, dN)", 0),
    ("f(?x, ?x, aN, ?z)", "f(?y, g(?y), ?w, bN)", 0),
  )
  index = index_of(numbered(2000, first, second))
  tasks.isolated(limits: tasks.Limits { cpu: :total(100ms) }, () => {
    expect index.ambiguities().size == 2000 * count
  })
}

test "optional flags before a user don't slow the report down" {
  expect quick_report(user_rules(each(12, 16))) == []
}

test "the report is quick when a rule for every user overlaps each rule that has flags" {
  all_on = flags(0xffff, 16).join(", ")
  rules = user_rules(16) + [parse("msg(opts({all_on}), ?who)")]
  expect quick_report(rules) == List.filled_by(20_000, n => {
    // One user has 14 flags on, and so as many symbols as the last rule.
    rivals = if n == 16_383 { [n, 20_000] } else { [20_000, n] }
    "msg(opts({all_on}), user({n})) {rivals}"
  })
}

test "random flags that are a user's siblings don't slow the report down" {
  var rng = random.new(1)
  rules = List.filled_by(20_000, n => parse("f({flags(rng.below(1 << 16), 16).join(", ")}, u{n})"))
  expect quick_report(rules) == []
}

test "left and right identity rules don't slow the report down" {
  count = each(10_000, 50_000)
  rules = numbered(count, "mul(eN, ?x, ?x)", "mul(?x, eN, ?x)")
  expect quick_report(rules) == one_for_each(count, "mul(eN, eN, eN)")
}

test "identity rules inside other symbols don't slow the report down" {
  unit = "unit(group(eN))"
  rules = numbered(
    10_000,
    "rule(holds(eq(mul({unit}, ?x), ?x)), ?p)",
    "rule(holds(eq(mul(?x, {unit}), ?x)), ?p)",
  )
  expect quick_report(rules)
    == one_for_each(10_000, "rule(holds(eq(mul({unit}, {unit}), {unit})), ?1)")
}

test "rules that look like identities but don't overlap don't slow the report down" {
  expect quick_report(numbered(10_000, "f(aN, ?x, ?x)", "f(?x, bN, ?x)")) == []
}

test "a pattern for each length of list doesn't slow the report down" {
  var rules =
    List.filled_by(1000, length => parse(beginning(List.filled_by(length, at => "?a{at}"))))
  expect quick_report(rules) == []

  rules.push(parse("cons(a, ?rest)"))
  expect quick_report(rules, time_per_node: 5us) == List.filled_by(998, at => {
    length = 999 - at
    items = List.filled_by(length, item => if item == 0 { "a" } else { "?{item}" })
    beginning(items, "?{length}") + " [{length}, 1000]"
  })
}

test "if one place tells the rules apart, the report is quick wherever that is" (seed: u64) {
  var rng = random.new(seed)
  states = ["?", "on", "off", "some(?)"][..2 + rng.below(3)]
  rules = List.filled_by(rule_count, n => {
    options = List.filled_by(16, at => states[rng.below(states.size)].replace("?", "?v{at}"))
    parse(arranged(seed, options + ["user({n})"]))
  })

  expect quick_report(rules) == []
}

// The first rules are for every user, and don't overlap each other.
test "if one place tells the rules apart, their rivals are quick to find" (seed: u64) {
  var rng = random.new(seed), rules = List<Term<Text>>(), expected = List<Text>()
  general_count = 1 + rng.below(3)
  for n in 0..general_count {
    rules.push(parse(arranged(seed, flags(0xffff, 16) + ["kind{n}", "?who"])))
  }

  for n in 0..rule_count {
    (general, user) = (n % general_count, "user({n})")
    rule = parse(arranged(seed, flags(rng.below(1 << 12), 16) + ["kind{general}", user]))
    found = overlap(rules[general], rule) else panic("a user's rule overlaps its kind's")
    expected.push("{found.term} [{general}, {rules.size}]")
    rules.push(rule)
  }

  expect quick_report(rules) == expected
}

// The last 64 rules generalize all the others, so each overlap has too many matches to compare in
// pairs. Finding and ranking those is allowed for.
test "an ambiguity's rivals are quick to pick out from dozens of matches" {
  (all_on, tags) = (flags(0xffff, 16).join(", "), "tags({flags(63, 6).join(", ")})")
  var rules =
    List.filled_by(8000, n => parse("msg(opts({flags(n, 16).join(", ")}), user({n}), {tags})"))
  rules.push(parse("msg(opts({all_on}), ?who, {tags})"))
  for bits in 0..64 {
    rules.push(parse("msg(?opts, ?who, tags({flags(bits, 6).join(", ")}))"))
  }

  expect quick_report(rules, time_per_node: 12us)
    == List.filled_by(8000, n => "msg(opts({all_on}), user({n}), {tags}) [8000, {n}]")
}

// The parts of two rules that are stored for each N. They overlap no rule that has another N, but
// that only shows once their repeats are filled in.
const rivals_by_repeats: List<(Text, Text)> = [
  ("eN ?x ?x", "?x eN ?x"),
  ("aN ?x ?x", "?x bN ?x"),
  ("unit(group(eN)) ?x ?x", "?x unit(group(eN)) ?x"),
  ("s(eN) ?x s(?x)", "?x eN ?x"),
  ("left ?y eN ?x ?x", "?y right ?x eN ?x"),
  ("eN ?x ?x ?y ?y", "?x eN ?y ?x ?y"),
]

test "if repeats tell the rules apart, the report is quick wherever those are" (seed: u64) {
  var rng = random.new(seed), rules = List<Term<Text>>(), expected = List<Text>()
  (first, second) = rivals_by_repeats[rng.below(rivals_by_repeats.size)]
  flag_count = 8 * rng.below(2)
  for n in 0..rule_count / 2 {
    options = flags(rng.below(256), flag_count)
    for parts in [first, second] {
      own = parts.replace("N", "{n}").words().map(word => copy word)
      rules.push(parse(arranged(seed, options + own)))
    }

    if overlap(rules[2 * n], rules[2 * n + 1]) is some(found) {
      expected.push("{found.term} [{2 * n}, {2 * n + 1}]")
    }
  }

  // Flags change the ambiguities' ranks, so their order is left to the other tests.
  expect quick_report(rules).sorted() == expected.sorted()
}

// Each rule fills in one variable of the one before, with a symbol or with another variable.
test "the report is quick on a chain of instances, whatever their shape" (seed: u64) {
  var rng = random.new(seed), rules: List<Term<Text>> = [parse("?v0")], names: List<Text> = ["v0"]
  for n in 1..150 {
    name = names.remove(if rng.below(2) == 0 { names.size - 1 } else { rng.below(names.size) })
    filling = if names.size > 2 and rng.below(10) == 0 {
      parse("?{names[rng.below(names.size)]}")
    } else {
      added = List.filled_by(1 + rng.below(3), at => "v{n}_{at}")
      names.extend(added)
      parse("f{rng.below(3)}({added.map(each => "?{each}").join(", ")})")
    }

    var bindings = Bindings<Text>()
    bindings.put(name, filling)
    rules.push(rules[n - 1].substitute(bindings))
  }

  // Each rule is also matched against the others, but unifying them takes several times this limit.
  rng.shuffle(edit rules)
  expect quick_report(rules, time_per_node: 8us) == []
}
