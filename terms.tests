fn constant(number: Int) -> Term<Int> { :symbol(number, []) }

test "subterms are listed in reading order" {
  inner: Term<Int> = :symbol(2, [constant(3)])
  term: Term<Int> = :symbol(1, [inner, :variable("x")])
  found = term.subterms()
  expect found.size == 4
  expect found[0] == term and found[1] == inner and found[2] == constant(3)
  expect found[3] == :variable("x")
}

test "is_equal_to agrees with ==" (a: Term<Bool>, b: Term<Bool>, common: Term<Bool>) {
  expect a.is_equal_to(a) and a.is_equal_to(b) == (a == b)

  left: Term<Bool> = :symbol(true, [common, :symbol(false, [a]), common])
  expect left.is_equal_to(:symbol(true, [common, :symbol(false, [b]), common])) == (a == b)
}

test "variables are all replaced at once, and unbound ones stay" {
  (x, y, z): (Term<Int>, Term<Int>, Term<Int>) = (:variable("x"), :variable("y"), :variable("z"))
  var bindings = Bindings<Int>()
  bindings.put("x", y)
  bindings.put("y", x)
  term: Term<Int> = :symbol(1, [x, :symbol(2, [y, z]), x])
  expect term.substitute(bindings) == :symbol(1, [y, :symbol(2, [x, z]), y])
}

test "empty bindings change nothing" (term: Term<Bool>) {
  expect term.substitute(Bindings<Bool>()) == term
}
