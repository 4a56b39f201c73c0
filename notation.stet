// Reads terms from text, such as `pair(?x, ?x)`. A Term prints itself in the same way.

import scan
import ./terms { Term }

// A symbol whose closing parenthesis hasn't been reached.
data Unclosed { symbol: Text, children: List<Term<Text>> = [] }

pub fn parse(text: Str) -> Term<Text> fails scan.ParseError {
  var input = scan.new(text), unclosed = List<Unclosed>()
  loop {
    is_variable = input.eat_token("?")
    name = read_name(edit input)
    if not is_variable and input.eat_token("(") and not input.eat_token(")") {
      unclosed.push(Unclosed { symbol: name })
      continue
    }

    var term: Term<Text> = if is_variable { :variable(name) } else { :symbol(name, []) }
    loop {
      var parent = unclosed.pop() else {
        input.expect_end()
        return term
      }

      parent.children.push(term)
      if input.eat_token(",") {
        unclosed.push(parent)
        break
      }

      if not input.eat_token(")") {
        fail input.error("expected a comma or a closing parenthesis")
      }

      term = :symbol(parent.symbol, parent.children)
    }
  }
}

fn read_name(edit input: scan.Scanner) -> Text {
  _ = input.skip_to_token()
  name = input.eat_chars_while(c => c is not '(' | ')' | ',' | '?' and not c.is_space())
  if name.is_empty() { fail input.error("expected a name") }

  name
}
