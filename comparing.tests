import ./notation { parse }
import ./shapes { acquire_shape }

const chain: [Str; _] = ["?x", "f(?x, ?y)", "f(?x, ?x)", "f(g(?x), g(?x))", "f(g(a), g(a))"]

test "a pattern generalizes those that are narrower, and itself" {
  var symbols = Symbols<Text>.new(), starts = List<Int>()
  terms = chain.map(text => parse(text))
  keys = terms.map(term => acquire_shape(edit symbols, term).steps)
  (a, b) = (each(0..keys.size), each(0..keys.size))
  expect generalizes(
    symbols,
    keys[a],
    proof_only(terms[a]),
    keys[b],
    proof_only(terms[b]),
    edit starts,
  ) == (a <= b)
}
