import random
import ./overlaps { overlap_size }
import ./shapes { acquire_shape }
import ./terms { Term }

// There are so few symbols and names that the groups stay large, and are split many times.
fn random_term(edit rng: random.Rng, depth: Int) -> Term<Int> {
  if rng.below(2) == 0 { return :variable("v{rng.below(3)}") }

  arity = if depth == 0 { 0 } else { rng.below(3) }
  :symbol(
    if arity == 0 { rng.below(2) } else { 0 },
    List.filled_by(arity, _ => random_term(edit rng, depth - 1)),
  )
}

fn check_pairs(terms: [Term<Int>]) {
  var symbols = Symbols<Int>.new(), graph = Graph<Int>.new(), patterns = List<Side<Int>>()
  for term in terms { _ = acquire_shape(edit symbols, term) }
  for term in terms { patterns.push(graph.add(symbols, term)) }

  pairs = overlapping_pairs(edit graph, symbols, patterns, _ => Set())
  var expected = List<Pair>()
  for newer, pattern in patterns {
    for older in 0..newer {
      if overlap_size(edit graph, patterns[older], pattern) is not none {
        expected.push(Pair { newer: i32(newer), older: i32(older) })
      }
    }
  }

  expect pairs == expected
}

test "splitting finds the same pairs as trying each one" {
  var rng = random.new(each(0..5))
  width = each(2, 4, 6)
  terms: List<Term<Int>> = List.filled_by(400, _ => {
    :symbol(0, List.filled_by(width, _ => random_term(edit rng, 2)))
  })

  check_pairs(terms)
}

// Most places are alike in every term, so the places are read in many orders, and a variable's
// turn differs from one task to the next.
fn variation(edit rng: random.Rng, term: Term<Int>, name_count: Int) -> Term<Int> {
  match rng.below(if term.children().is_empty() { 3 } else { 12 }) {
    0 => :variable("v{rng.below(name_count)}")
    1 if term.children().is_empty() => :symbol(rng.below(3), [])
    else => match term {
      :symbol(symbol, children) =>
        :symbol(symbol, children.map(child => variation(edit rng, child, name_count)))
      :variable(_) => term
    }
  }
}

fn check_variations(seed: u64) {
  var rng = random.new(seed)
  theme: Term<Int> = :symbol(0, List.filled_by(2 + rng.below(6), _ => random_term(edit rng, 3)))
  name_count = 2 + rng.below(20)
  check_pairs(List.filled_by(200, _ => variation(edit rng, theme, name_count)))
}

test "it finds the same pairs among variations on one term" (seed: u64) { check_variations(seed) }

// The last term's last constant has no vertex after it.
test "a constant is read before a variable that another task read in the same turn" {
  check_variations(1000)
}
