import ./notation { parse }
import ./shapes { shape_of }
import ./symbols { Symbols }

// Fills in x, y and z, and returns the bindings that are then worked out.
fn bound(pattern: Str, x: Str, y: Str, z: Str) -> List<Text> {
  general = parse(pattern)
  subtrees = [parse(x), parse(y), parse(z)]
  var values = Bindings<Text>()
  for at, name in ["x", "y", "z"] { values.put(name, subtrees[at]) }
  specific = general.substitute(values)
  count = shape_of(Symbols.new(), general).variable_count
  bind(general, specific, count).map((name, subtree) => "{name}={subtree}")
}

expect bound("?x", "f(a)", "b", "c") == ["x=f(a)"]
expect bound("f(a)", "a", "b", "c") == []

test "names are in the order that they first appear" {
  expect bound("f(g(h(?y), a, ?x), ?y, g(?z))", "k(c)", "b", "?y") == ["y=b", "x=k(c)", "z=?y"]
}
