import random
import ./shapes { acquire_shape }
import ./terms { Term }

// There are so few symbols and names that the groups stay large, and are split many times.
fn random_term(edit rng: random.Rng, depth: Int) -> Term<Int> {
  if rng.below(2) == 0 { return :variable("v{rng.below(3)}") }

  arity = if depth == 0 { 0 } else { rng.below(3) }
  :symbol(
    if arity == 0 { rng.below(2) } else { 0 },
    List.filled_by(arity, _ => random_term(edit rng, depth - 1)),
  )
}

test "splitting finds the same pairs as trying each one" {
  var rng = random.new(each(0..5))
  width = each(2, 4, 6)
  terms: List<Term<Int>> = List.filled_by(400, _ => {
    :symbol(0, List.filled_by(width, _ => random_term(edit rng, 2)))
  })

  var symbols = Symbols<Int>.new(), graph = Graph<Int>.new(), patterns = List<Side<Int>>()
  for term in terms { _ = acquire_shape(edit symbols, term) }
  for term in terms { patterns.push(graph.add(symbols, term)) }

  pairs = overlapping_pairs(edit graph, symbols, patterns)
  var expected = List<Pair>()
  for newer, pattern in patterns {
    for older in 0..newer {
      if have_overlap(edit graph, patterns[older], pattern) {
        expected.push(Pair { newer: i32(newer), older: i32(older) })
      }
    }
  }

  expect pairs == expected
}
