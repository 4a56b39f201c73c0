import ./notation { parse }
import ./shapes { acquire_shape, shape_of }

fn marks_for(edit symbols: Symbols<Text>, text: Str) -> Marks {
  pattern = parse(text)
  shape = acquire_shape(edit symbols, pattern)
  marks_of(symbols, shape.steps, proof_only(pattern))
}

test "marks tell patterns apart by their top two levels, and by equal first children" {
  (query, pattern, passes) = each(
    ("f(?x, g(?y, a))", "f(h(b), g(h(b), a))", true),
    ("f(?x, g(?y, a))", "f(?x, g(a, b))", false),
    ("f(?x, g(?y, a))", "f(?x, ?y)", false),
    ("f(?x, ?x)", "f(g(?y), g(?y))", true),
    ("f(?x, ?x)", "f(g(?y), g(?z))", false),
    ("f(g(a, a, a, ?x), b)", "f(g(a, a, a, h(c)), b)", true),
  )
  var symbols = Symbols<Text>.new()
  wanted = marks_for(edit symbols, query)
  expect passes_for(marks_for(edit symbols, pattern), wanted) == passes
}

test "marks settle a query only if they cover all of its symbols, and it has no repeat" {
  (query, settled) = each(
    ("f(?x, ?y)", true),
    ("f(a, g(?x, b))", true),
    ("f(?x, ?x)", false),
    ("f(g(h(a)))", false),
    ("f(?x, ?y, ?z, a)", false),
  )
  var symbols = Symbols<Text>.new()
  marks = marks_for(edit symbols, query)
  expect says_it_all(marks, shape_of(symbols, parse(query)).specificity) == settled
}
