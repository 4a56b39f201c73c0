import ./notation { parse }

test "a repeated variable points to its first appearance" {
  pattern = parse("f(?x, g(?y, ?x), a)")
  shape = shape_of(pattern)
  expect shape.steps
    == [:symbol("f", 3), :fresh, :symbol("g", 2), :fresh, :repeat(1), :symbol("a", 0)]
  expect shape.variables.size == 2 and shape.variables["x"] == 1 and shape.variables["y"] == 3
}

fn steps_of(text: Str) -> List<Step<Text>> { shape_of(parse(text)).steps }

expect steps_of("f(?x, ?y, ?x)") == steps_of("f(?y, ?x, ?y)")
expect steps_of("f(?x, ?y, ?x)") != steps_of("f(?x, ?y, ?y)")
expect steps_of("f(g(a), b)") != steps_of("f(g(a, b))")
expect steps_of("?x") != steps_of("x")

test "each way to narrow a pattern makes it more specific" {
  chain = ["?x", "f(?x, ?y)", "f(?x, ?x)", "f(g(?x), g(?x))", "f(g(a), g(a))"]
  expect chain.map(text => shape_of(parse(text)).specificity()) == [0, 1, 2, 4, 5]
}
