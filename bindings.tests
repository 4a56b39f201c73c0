import ./notation { parse }

fn bound(general: Str, specific: Str, count: Size) -> List<Text> {
  bind(parse(general), parse(specific), count).map((name, subtree) => "{name}={subtree}")
}

expect bound("?x", "f(a)", 1) == ["x=f(a)"]
expect bound("f(a)", "f(a)", 0) == []

test "names are in the order that they first appear" {
  expect bound("f(g(h(?y), a, ?x), ?y, g(?z))", "f(g(h(b), a, k(c)), b, g(?y))", 3)
    == ["y=b", "x=k(c)", "z=?y"]
}
