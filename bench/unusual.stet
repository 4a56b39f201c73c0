// Times inputs that are unlike a simplifier's, so that tuning for that doesn't slow these down.

import patterntree { Index, Term, parse }

type Rules = Index<Text, Int>

fn time(name: Str, calls: Int, operation: fn(Int) -> Int) {
  start = Clock.monotonic()
  var results = 0
  for call in 0..calls { results += operation(call) }
  each_call = F64((Clock.monotonic() - start).micros()) / F64(calls)
  Console.print("{name.pad_end(44)}{each_call.to_fixed(2).pad_start(10)} us, {results} results")
}

fn rules_of(patterns: [Term<Text>]) -> Rules {
  var rules = Rules.new()
  for at, pattern in patterns { rules.insert(pattern, at) }
  rules
}

// Times each operation, on subjects and queries that are taken in turn.
fn time_all(
  name: Str,
  patterns: [Term<Text>],
  subjects: [Term<Text>],
  queries: [Term<Text>],
  calls: Int,
) {
  time("{name}: fill", 1 + calls / 100 / patterns.size, _ => rules_of(patterns).size)
  rules = rules_of(patterns)
  time("{name}: matches", calls, call => rules.matches(subjects[call % subjects.size]).size)
  time(
    "{name}: most_specific",
    calls,
    call => rules.most_specific(subjects[call % subjects.size]).size,
  )
  time("{name}: instances", calls, call => rules.instances(queries[call % queries.size]).size)
}

// Times the calls that pick a rule, once each pattern has a priority that depends on its place.
fn time_priorities(
  name: Str,
  patterns: [Term<Text>],
  subject: Term<Text>,
  priority_at: fn(Int) -> Int,
) {
  var rules = rules_of(patterns)
  for at, pattern in patterns { rules.set_priority(pattern, priority_at(at)) }
  time("{name}: matches", 5, _ => rules.matches(subject).size)
  time("{name}: best_match", 5, _ => Int(rules.best_match(subject) is not none))
}

fn many(count: Size, spell: fn(Int) -> Text) -> List<Term<Text>> {
  List.filled_by(count, n => parse(spell(n)))
}

fn call_of(count: Size, child: fn(Int) -> Text) -> Text {
  "f({List.filled_by(count, child).join(", ")})"
}

fn main() {
  tiny = [parse("add(?x, 0)"), parse("add(?x, ?x)"), parse("mul(?x, 1)")]
  time_all(
    "three patterns",
    tiny,
    [parse("add(0, 0)"), parse("a")],
    [parse("add(?a, ?b)")],
    1_000_000,
  )

  heads = many(100_000, n => "f{n}(?x, a)")
  time_all("100,000 roots", heads, heads, heads, 100_000)

  alike = many(100_000, n => "f(k{n % 100}, g(h(i(c{n / 100}))))")
  open = many(1000, n => "f(?x, g(h(i(c{n}))))")
  time_all("100,000 alike on top", alike, alike, open, 2000)

  repeats = many(46_656, n => call_of(6, at => "?v{n / 6.pow(at) % 6}"))
  subject = parse("f(a, b, a, c, d, b)")
  time_all("every way to repeat", repeats, [subject], [parse("f(?a, ?b, ?a, ?c, ?d, ?b)")], 20_000)

  masks = many(4095, n => call_of(12, at => if (n >> at) % 2 == 1 { "a" } else { "?v{at}" }))
  time_all("4,095 that all match", masks, [parse(call_of(12, _ => "a"))], [parse("?x")], 20)

  full = parse(call_of(12, _ => "a"))
  time_priorities("  priorities all 0", masks, full, _ => 0)
  time_priorities("  one raised", masks, full, at => Int(at == 63))
  time_priorities("  one lowered", masks, full, at => -Int(at == 4094))
  time_priorities("  scattered", masks, full, at => at * 7919 % 101)
  time_priorities("  general ones highest", masks, full, at => -at)

  wide = many(2, n => call_of(1000, at => if at == 0 { "k{n}" } else { "?v{at}" }))
  misfit = parse(call_of(1000, _ => "k2"))
  time_all("1,000 wide, and no match", wide, [misfit], [misfit], 10_000)

  deep = many(2, n => "s(".repeat(100_000) + "c{n}" + ")".repeat(100_000))
  time_all("100,000 deep", deep, deep, deep, 20)
}
