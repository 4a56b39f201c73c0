test "symbols, constants and variables are read" {
  x: Term<Text> = :variable("x")
  expect parse("?x") == x
  expect parse("nil") == :symbol("nil", []) and parse("nil()") == parse("nil")
  expect parse(" +( ?x,\n√(-1.5) ) ") == :symbol("+", [x, :symbol("√", [:symbol("-1.5", [])])])
}

test "a no-break space after a comma is just a space" {
  expect parse("pair(a,\u{a0}b)") == parse("pair(a, b)")
}

test "every character but the four marks is either a space or part of a name" {
  plain = parse("f(?x, g(), a)")
  for number in u32(0)..=0x10_ffff {
    c = Char.of(number) else continue
    if c.is_space() {
      expect parse("{c}f{c}({c}?{c}x{c},{c}g{c}({c}){c},{c}a{c}){c}") == plain
      expect parse("a{c}b") fails scan.ParseError { .. }
    } else if c is not '(' | ')' | ',' | '?' {
      expect parse("{c}a{c}") == :symbol("{c}a{c}", [])
    }
  }
}

test "a term prints as it's written" {
  text = each("?x", "nil", "f(g(h(a)), ?x, g(b, c))")
  expect "{parse(text)}" == text
}

test "a mistake is reported with its place" {
  (text, offset) = each(
    ("", 0),
    ("?", 1),
    ("f(", 2),
    ("f(a", 3),
    ("f(a,)", 4),
    ("f(a b)", 4),
    ("f(a))", 4),
    ("a, b", 1),
    ("?f(a)", 2),
    ("(a)", 0),
  )
  _ = parse(text) catch e {
    expect e.offset == offset
    return
  }

  panic("{text} was accepted")
}

test "whatever is read prints as text that reads the same" (pieces: List<Piece>) {
  term = parse(pieces.map(piece => piece.spelling).join("")) catch _ { return }
  expect parse("{term}") == term
}

table Piece | spelling: Str {
  name      | "a"
  call      | "f("
  close     | ")"
  comma     | ","
  variable  | "?x"
  space     | " "
}

test "any term with plain names reads back" (term: Term<Bool>) {
  plain = with_plain_names(term)
  expect parse("{plain}") == plain
}

fn with_plain_names(term: Term<Bool>) -> Term<Text> {
  match term {
    :symbol(symbol, children) => :symbol("{symbol}", children.map(with_plain_names))
    :variable(name) => :variable("v{name.size}")
  }
}
