import ./notation { parse }

// The symbols of these patterns get codes from 1 on, in the order that they appear.
const known: [Str; _] = ["f(?x, g(?y, ?x), a)", "f(g(a), b)", "f(x)"]

fn spelled(text: Str) -> Shape {
  var symbols = Symbols<Text>.new()
  for pattern in known { _ = acquire_shape(edit symbols, parse(pattern)) }
  shape_of(symbols, parse(text))
}

test "a repeated variable points to its first appearance" {
  shape = spelled("f(?x, g(?y, ?x), a)")
  expect shape.steps == [1, fresh, 2, fresh, repeat(1), 3]
  expect shape.variable_count == 2 and first_position(shape.steps[4]) == 1
}

expect spelled("f(?x, ?y, ?x)").steps == spelled("f(?y, ?x, ?y)").steps
expect spelled("f(?x, ?y, ?x)").steps != spelled("f(?x, ?y, ?y)").steps
expect spelled("f(g(a), b)").steps != spelled("f(g(a, b))").steps
expect spelled("?x").steps != spelled("x").steps
expect spelled("g(c, a)").steps == [2, unknown, 3]

const chain: [Str; _] = ["?x", "f(?x, ?y)", "f(?x, ?x)", "f(g(?x), g(?x))", "f(g(a), g(a))"]

test "each way to narrow a pattern makes it more specific" {
  expect chain.map(text => spelled(text).specificity) == [0, 1, 2, 4, 5]
}

test "names are told apart, however many there are and however alike" (picks: List<u8>) {
  pool: List<Text> = List.filled_by(50, at => if at == 0 { "" } else { "{at}x" })
  used = pool + picks.map(pick => pool[pick % pool.size])
  pattern: Term<Int> = :symbol(0, used.map(name => :variable(name)))
  shape = shape_of(Symbols.new(), pattern)
  expect shape.variable_count == pool.size and shape.steps[1..=pool.size].all(step => step == fresh)
  expect shape.steps[1 + pool.size..] == picks.map(pick => repeat(1 + pick % pool.size))
}
