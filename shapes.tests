import ./notation { parse }

// A symbol's code is its first letter's place in the alphabet, followed by its arity.
fn spelled(text: Str) -> Shape {
  shape_of(parse(text), (symbol, arity) => i32(10 * (Int(symbol[0]) - 'a' + 1) + arity))
}

test "a repeated variable points to its first appearance" {
  shape = spelled("f(?x, g(?y, ?x), a)")
  expect shape.steps == [63, fresh, 72, fresh, repeat(1), 10]
  expect shape.variable_count == 2 and first_position(shape.steps[4]) == 1
}

expect spelled("f(?x, ?y, ?x)").steps == spelled("f(?y, ?x, ?y)").steps
expect spelled("f(?x, ?y, ?x)").steps != spelled("f(?x, ?y, ?y)").steps
expect spelled("f(g(a), b)").steps != spelled("f(g(a, b))").steps
expect spelled("?x").steps != spelled("x").steps

const chain: [Str; _] = ["?x", "f(?x, ?y)", "f(?x, ?x)", "f(g(?x), g(?x))", "f(g(a), g(a))"]

test "each way to narrow a pattern makes it more specific" {
  expect chain.map(text => spelled(text).specificity) == [0, 1, 2, 4, 5]
}

test "a pattern generalizes those that are narrower, and itself" {
  var symbols = Symbols<Text>.new(), starts = List<Int>()
  keys = chain.map(
    text => shape_of(parse(text), (symbol, arity) => symbols.acquire(symbol, arity)).steps
  )
  (a, b) = (each(0..keys.size), each(0..keys.size))
  expect generalizes(symbols, keys[a], keys[b], edit starts) == (a <= b)
}

test "names are told apart, however many there are and however alike" (picks: List<u8>) {
  pool: List<Text> = List.filled_by(50, at => if at == 0 { "" } else { "{at}x" })
  used = pool + picks.map(pick => pool[pick % pool.size])
  pattern: Term<Int> = :symbol(0, used.map(name => :variable(name)))
  shape = shape_of(pattern, (_, _) => 1)
  expect shape.variable_count == pool.size and shape.steps[1..=pool.size].all(step => step == fresh)
  expect shape.steps[1 + pool.size..] == picks.map(pick => repeat(1 + pick % pool.size))
}
