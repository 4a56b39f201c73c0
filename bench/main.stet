// Times each operation on indexes of several sizes, beside trying every pattern in turn.

import patterntree { Bindings, Index, Term }
import random

const query_count = 2000
const names: List<Text> = ["x", "y", "z"]

// There are 40 symbols, of which 10 are constants.
// allow(may-not-terminate): each call has a smaller depth.
fn random_term(edit rng: random.Rng, depth: Int, has_variables: Bool) -> Term<Text> {
  if depth == 0 { return :symbol("c{rng.below(10)}", []) }

  symbol = rng.below(30)
  children: List<Term<Text>> = List.filled_by(1 + symbol % 3, _ => {
    if has_variables and rng.below(3) == 0 { return :variable(names[rng.below(names.size)]) }
    random_term(edit rng, rng.below(depth), has_variables)
  })

  :symbol("f{symbol}", children)
}

fn random_instance(edit rng: random.Rng, pattern: Term<Text>) -> Term<Text> {
  subtrees = names.map(_ => random_term(edit rng, 2, false))
  var bindings = Bindings<Text>()
  for at, name in names { bindings.put(name, subtrees[at]) }
  pattern.substitute(bindings)
}

// The baseline allocates nothing, so it's quick to reject a pattern.
fn fits(
  pattern: Term<Text>,
  subject: Term<Text>,
  edit bound: List<(Str, read Term<Text>)>,
) -> Bool {
  from pattern, subject

  match pattern {
    :variable(name) => {
      if bound.find_where(pair => pair.0 == name) is some(at) { return bound[at].1 == subject }
      bound.push((name, subject))
      true
    }
    :symbol(symbol, children) => {
      :symbol(other, others) = subject else return false
      if symbol != other or children.size != others.size { return false }
      for at, child in children {
        if not fits(child, others[at], edit bound) { return false }
      }

      true
    }
  }
}

fn count_in_turn(patterns: [Term<Text>], subject: Term<Text>) -> Int {
  var count = 0, bound = List<(Str, read Term<Text>)>()
  for pattern in patterns {
    bound.clear()
    if fits(pattern, subject, edit bound) { count += 1 }
  }

  count
}

fn time(name: Str, terms: [Term<Text>], operation: fn(Term<Text>) -> Int) {
  start = Clock.monotonic()
  var results = 0
  for term in terms { results += operation(term) }
  each_call = F64((Clock.monotonic() - start).micros()) / F64(terms.size)
  Console.print(
    "  {name.pad_end(16)}{each_call.to_fixed(2).pad_start(10)} us a call, {results} results"
  )
}

fn time_all(size: Size) {
  var rng = random.new(1), distinct = Index<Text, Int>.new()
  while distinct.size < size { distinct.insert(random_term(edit rng, 4, true), 0) }
  patterns: List<Term<Text>> = distinct.entries().map(entry => copy entry.pattern)
  queries = List.filled_by(query_count, _ => patterns[rng.below(size)])
  subjects = queries.map(query => random_instance(edit rng, query))

  Console.print("{size.with_commas()} patterns")
  var index = Index<Text, Int>.new()
  time("insert", patterns, pattern => Int(index.insert(pattern, 0) is none))
  time("each in turn", subjects, subject => count_in_turn(patterns, subject))
  time("matches", subjects, subject => index.matches(subject).size)
  time("most_specific", subjects, subject => index.most_specific(subject).size)
  time("best_match", subjects, subject => Int(index.best_match(subject) is not none))
  time("instances", queries, query => index.instances(query).size)
  time("remove", patterns, pattern => Int(index.remove(pattern) is not none))
}

fn main() {
  for size in [1000, 10_000, 100_000] { time_all(size) }
}
