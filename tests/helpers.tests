// What several files of tests need. plain.tests has helpers of its own, since it's the model.

import patterntree { Index, Term, parse }

// Each pattern's outcome is its place in the list.
pub fn index_of(patterns: [Term<Text>]) -> Index<Text, Int> {
  var index = Index<Text, Int>.new()
  for at, pattern in patterns { index.insert(pattern, at) }
  index
}

pub fn index_of_texts(patterns: [Str]) -> Index<Text, Int> { index_of(patterns.map(parse)) }

pub fn size_of(term: Term<Text>) -> Int { 1 + term.children().sum(size_of) }

// A flag is on if its bit is set, and is otherwise a variable of its own.
pub fn flags(bits: Int, count: Size) -> List<Text> {
  List.filled_by(count, at => if (bits >> at) % 2 == 1 { "on" } else { "?v{at}" })
}

// One of these is an instance of another if it has all of the other's bits.
pub fn flag_pattern(bits: Int, count: Size) -> Term<Text> {
  parse("f({flags(bits, count).join(", ")})")
}
