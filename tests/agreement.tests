// Compares the package with trying every stored pattern in turn.

import patterntree { Bindings, Index, Match, Overlap, overlap }
import random
import ./plain {
  Answer, PlainIndex, PlainOverlap, Rule, Substitution, Tree, is_instance, is_strict_instance,
  plain_overlap,
}

const names: List<Text> = ["x", "y", "z"]

// The package and the plain version, which are given the same changes.
type Both { index: Index<Int, Int>, plain: PlainIndex }

fn Both.new() -> Both { Both { index: Index.new(), plain: PlainIndex {} } }

fn Both.insert(edit self, pattern: Tree, outcome: Int) {
  expect @index.insert(pattern, outcome) == @plain.insert(pattern, outcome)
}

fn Both.remove(edit self, pattern: Tree) { expect @index.remove(pattern) == @plain.remove(pattern) }

fn Both.set_priority(edit self, pattern: Tree, priority: Int) {
  expect @index.set_priority(pattern, priority) == @plain.set_priority(pattern, priority)
}

fn Both.check_contents(self) {
  expect @index.size == @plain.rules.size
  expect @index.entries().map(entry => Rule { pattern: entry.pattern, outcome: entry.outcome })
    == @plain.rules
  expect @plain.rules.filter_map(rule => @index.priority(rule.pattern)) == @plain.priorities
}

fn Both.check_query(self, query: Tree) {
  expect @index.get(query)?.outcome == @plain.find(query).map(at => @plain.rules[at].outcome)
  expect @index.priority(query) == @plain.priority(query)

  matches = @index.matches(query)
  expect matches.map(to_answer) == @plain.matches(query)
  expect matches.all(found => found.pattern.substitute(found.bindings) == query)
  check_ranking(matches)

  expect @index.most_specific(query).map(to_answer) == @plain.most_specific(query)
  expect @index.best_match(query).map(to_answer) == @plain.matches(query).first()

  instances = @index.instances(query)
  expect instances.map(to_answer) == @plain.instances(query)
  expect instances.all(found => query.substitute(found.bindings) == found.pattern)
  check_ranking(instances)

  expect @index.overlaps(query).map(
    found => (Rule { pattern: found.pattern, outcome: found.outcome }, to_plain(found.overlap))
  ) == @plain.overlaps(query)
}

fn Both.check_report(self) {
  report = @index.ambiguities().map(found => {
    (
      found.overlap,
      found.rivals.map(rival => Rule { pattern: rival.pattern, outcome: rival.outcome }),
    )
  })

  expect report == @plain.ambiguities()
  expect report.all(((_, rivals)) => rivals.size >= 2)
}

// This asks about instances directly, so it doesn't depend on how the ranks are worked out.
fn check_ranking(matches: [Match<Int, Int>]) {
  for at, later in matches {
    expect not matches[..at].any(earlier => is_strict_instance(later.pattern, earlier.pattern))
  }
}

fn to_answer(found: Match<Int, Int>) -> Answer {
  Answer {
    rule: Rule { pattern: found.pattern, outcome: found.outcome },
    bindings: owned(found.bindings),
  }
}

fn owned(bindings: Bindings<Int>) -> Substitution {
  var copies = Substitution()
  for name, subtree in bindings { copies.put(name, subtree) }
  copies
}

fn to_plain(found: Overlap<Int>) -> PlainOverlap {
  PlainOverlap {
    term: found.term,
    left: owned(found.left_bindings()),
    right: owned(found.right_bindings()),
  }
}

fn check_overlap(left: Tree, right: Tree) {
  result = overlap(left, right)
  expect result.map(to_plain) == plain_overlap(left, right)
  if result is some(found) {
    expect left.substitute(found.left_bindings()) == found.term
    expect right.substitute(found.right_bindings()) == found.term
  }
}

// There are few symbols and names, so terms overlap often. Each symbol has several arities.
fn random_term(edit rng: random.Rng, depth: Int) -> Tree {
  if rng.below(3) == 0 { return :variable(names[rng.below(names.size)]) }

  arity = if depth == 0 { 0 } else { rng.below(4) }
  :symbol(rng.below(2), List.filled_by(arity, _ => random_term(edit rng, depth - 1)))
}

// This may rename variables, merge them or fill them in.
fn random_instance(edit rng: random.Rng, term: Tree) -> Tree {
  subtrees = names.map(_ => random_term(edit rng, rng.below(2)))
  var bindings = Bindings<Int>()
  for at, name in names {
    if rng.below(2) == 0 { bindings.put(name, subtrees[at]) }
  }

  term.substitute(bindings)
}

// Replaces some subtrees with variables. Names may clash, which makes a near miss.
fn random_blur(edit rng: random.Rng, term: Tree) -> Tree {
  if rng.below(5) == 0 { return :variable(names[rng.below(names.size)]) }

  :symbol(symbol, children) = term else return term
  :symbol(symbol, children.map(child => random_blur(edit rng, child)))
}

// Unrelated terms seldom match, so most are made from a stored pattern.
fn related_term(edit rng: random.Rng, rules: [Rule]) -> Tree {
  if rules.is_empty() { return random_term(edit rng, 3) }

  stored = rules[rng.below(rules.size)].pattern
  match rng.below(6) {
    0 => random_term(edit rng, 3)
    1 => stored
    2 | 3 => random_instance(edit rng, stored)
    else => random_blur(edit rng, stored)
  }
}

test "it agrees through any mix of changes and queries" (seed: u64) {
  var rng = random.new(seed), both = Both.new()
  for outcome in 0..60 {
    term = related_term(edit rng, both.plain.rules)
    if rng.below(3) == 0 { both.remove(term) } else { both.insert(term, outcome) }
    both.check_contents()
    both.check_query(related_term(edit rng, both.plain.rules))
  }
}

// Most are small, so that they often tie.
fn random_priority(edit rng: random.Rng) -> Int {
  priorities = [Int.min_value(), -2, -1, -1, 0, 1, 1, 2, Int.max_value()]
  priorities[rng.below(priorities.size)]
}

test "it agrees as priorities are set, kept and forgotten" (seed: u64) {
  var rng = random.new(seed), both = Both.new()
  for outcome in 0..60 {
    term = related_term(edit rng, both.plain.rules)
    if rng.below(4) == 0 { both.remove(term) } else { both.insert(term, outcome) }
    for _ in 0..2 {
      both.set_priority(related_term(edit rng, both.plain.rules), random_priority(edit rng))
    }

    both.check_contents()
    both.check_query(related_term(edit rng, both.plain.rules))
    if outcome == 30 { both.check_report() }
  }
}

test "it agrees on every way to give three priorities to these five patterns" {
  (x, y, a): (Tree, Tree, Tree) = (:variable("x"), :variable("y"), :symbol(1, []))
  var patterns: List<Tree> = [x], both = Both.new()
  for (left, right) in [(a, x), (x, x), (x, a), (x, y)] { patterns.push(:symbol(0, [left, right])) }
  for outcome, pattern in patterns {
    both.insert(pattern, outcome)
    both.set_priority(pattern, each(-1, 0, 1))
  }

  both.check_query(:symbol(0, [a, a]))
  both.check_report()
}

// This compares the package's own answers, so it doesn't depend on how the plain version orders.
test "whatever the priorities, a subject has the same matches and instances come first" (
  seed: u64,
) {
  var rng = random.new(seed), index = Index<Int, Int>.new()
  subject = crowded_subject()
  for outcome in 0..60 { index.insert(random_blur(edit rng, subject), outcome) }
  before = copy index
  for entry in before.entries() { index.set_priority(entry.pattern, random_priority(edit rng)) }

  matches = index.matches(subject)
  winners = index.most_specific(subject)
  expect by_outcome(matches) == by_outcome(before.matches(subject))
  expect by_outcome(winners) == by_outcome(before.most_specific(subject))
  check_ranking(matches)
  expect index.best_match(subject).map(to_answer) == matches.map(to_answer).first()
  expect winners.map(to_answer)
    == matches.map(to_answer).filter(answer => by_outcome(winners).has(answer))
}

fn by_outcome(matches: [Match<Int, Int>]) -> List<Answer> {
  matches.map(to_answer).sorted_by(answer => answer.rule.outcome)
}

fn crowded_subject() -> Tree {
  twin: Tree = :symbol(0, [:symbol(1, []), :symbol(1, [])])
  :symbol(0, [twin, twin, twin])
}

test "it agrees when dozens of patterns with priorities match at once" (seed: u64) {
  var rng = random.new(seed), both = Both.new()
  subject = crowded_subject()
  for outcome in 0..100 {
    pattern = random_blur(edit rng, subject)
    both.insert(pattern, outcome)
    if rng.below(2) == 0 { both.set_priority(pattern, random_priority(edit rng)) }
  }

  both.remove(subject)
  both.check_query(subject)
}

test "the report agrees, as patterns come and go" (seed: u64) {
  var rng = random.new(seed), both = Both.new()
  for outcome in 0..40 {
    term = related_term(edit rng, both.plain.rules)
    if rng.below(4) == 0 { both.remove(term) } else { both.insert(term, outcome) }
    if outcome % 10 == 9 { both.check_report() }
  }
}

// With one root and many repeats, the groups of patterns stay large until their last children.
test "the report agrees on a crowd of patterns that are alike" {
  var rng = random.new(each(0..12)), both = Both.new()
  for outcome in 0..70 {
    both.insert(
      :symbol(0, List.filled_by(5, _ => match rng.below(8) {
        0..=3 => :variable(names[rng.below(2)])
        4 => :symbol(0, [:variable(names[rng.below(3)])])
        else => :symbol(rng.below(3), [])
      })),
      outcome,
    )
  }

  both.check_report()
}

// This asks `most_specific` directly, so it doesn't depend on how either version finds overlaps.
test "once the report is empty, no subject has two most specific matches" (seed: u64) {
  var rng = random.new(seed), index = Index<Int, Int>.new()
  terms = [1, 2, 3, 4, 5].flat_map(all_terms)
  for _ in 0..12 { index.insert(terms[rng.below(terms.size)], 0) }
  while index.ambiguities().first() is some(found) { index.insert(copy found.overlap, 1) }

  for term in terms {
    expect index.most_specific(term).size <= 1
    expect index.most_specific(random_instance(edit rng, term)).size <= 1
  }
}

// Every term with this many subterms, from one symbol of any arity up to two, a second constant and
// two variables.
fn all_terms(size: Int) -> List<Tree> {
  if size == 1 {
    return [:variable("x"), :variable("y"), :symbol(0, []), :symbol(1, [])]
  }

  var terms: List<Tree> = all_terms(size - 1).map(child => :symbol(0, [child]))
  for left_size in 1..size - 1 {
    for left in all_terms(left_size) {
      for right in all_terms(size - 1 - left_size) { terms.push(:symbol(0, [left, right])) }
    }
  }

  terms
}

test "it agrees on every small term, with all of them stored" {
  terms = [1, 2, 3, 4, 5].flat_map(all_terms)
  var both = Both.new()
  for outcome, term in terms { both.insert(term, outcome) }
  both.check_contents()
  for term in terms { both.check_query(term) }
}

test "overlaps agree on every pair of small terms" {
  terms = [1, 2, 3, 4, 5].flat_map(all_terms)
  for left in terms {
    for right in terms { check_overlap(left, right) }
  }
}

// This asks about instances directly, so it doesn't depend on how either version finds an overlap.
test "every common instance of two terms is an instance of their overlap" (seed: u64) {
  var rng = random.new(seed)
  for _ in 0..50 {
    common = random_instance(edit rng, random_instance(edit rng, random_term(edit rng, 3)))
    (left, right) = (random_blur(edit rng, common), random_blur(edit rng, common))
    check_overlap(left, right)
    if is_instance(common, left) and is_instance(common, right) {
      expect overlap(left, right) is some(found) and is_instance(common, found.term)
    }
  }
}

// A few symbols are common, and there are more rare ones than a byte can tell apart.
fn skewed_term(edit rng: random.Rng, depth: Int) -> Tree {
  symbol = if rng.below(3) > 0 { 2 } else { rng.below(600) }
  :symbol(symbol, List.filled_by(if depth == 0 { 0 } else { symbol % 5 }, _ => {
    if rng.below(3) == 0 { return :variable(names[rng.below(names.size)]) }
    skewed_term(edit rng, rng.below(depth))
  }))
}

test "it agrees when hundreds of patterns share a root, as they come and go" {
  var rng = random.new(each(1, 2)), both = Both.new()
  for outcome in 0..1500 {
    rules = both.plain.rules.size
    if rules > 0 and rng.below(10) < (if outcome < 900 { 1 } else { 9 }) {
      both.remove(copy both.plain.rules[rng.below(rules)].pattern)
    } else {
      both.insert(skewed_term(edit rng, 4), outcome)
    }

    if outcome % 3 == 0 { both.check_query(related_term(edit rng, both.plain.rules)) }
  }

  both.check_contents()
}

test "it agrees when dozens of patterns match at once" (seed: u64) {
  var rng = random.new(seed), both = Both.new()
  subject = crowded_subject()
  for outcome in 0..150 {
    both.insert(random_blur(edit rng, subject), outcome)
    if outcome % 50 == 49 {
      both.remove(subject)
      expect both.index.most_specific(subject).map(to_answer) == both.plain.most_specific(subject)
    }
  }
}

test "it agrees on terms with many children" (seed: u64) {
  var rng = random.new(seed), both = Both.new()
  inner: Tree = :symbol(0, List.filled_by(rng.between(7, 18), _ => random_term(edit rng, 1)))
  subject: Tree = :symbol(1, List.filled_by(rng.between(7, 18), _ => {
    if rng.below(6) == 0 { inner } else { random_term(edit rng, 1) }
  }))

  for outcome in 0..8 { both.insert(loosened(edit rng, subject), outcome) }
  both.check_query(subject)
  both.check_query(loosened(edit rng, subject))
}

// Replaces some subtrees with variables, whose names clash only now and then.
fn loosened(edit rng: random.Rng, term: Tree) -> Tree {
  :symbol(symbol, children) = term else return term
  :symbol(symbol, children.map(child => {
    if rng.below(6) == 0 { :variable("v{rng.below(100)}") } else { loosened(edit rng, child) }
  }))
}
