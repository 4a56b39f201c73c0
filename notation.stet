// Reads terms from text, such as `pair(?x, ?x)`. A Term prints itself in the same way.

import scan
import ./terms { Term }

// A symbol whose closing parenthesis hasn't been reached.
data Unclosed { symbol: Text, children: List<Term<Text>> = [] }

pub fn parse(text: Str) -> Term<Text> fails scan.ParseError {
  var input = scan.new(text), unclosed = List<Unclosed>()
  loop {
    is_variable = eat_mark(edit input, "?")
    name = read_name(edit input)
    if not is_variable and eat_mark(edit input, "(") and not eat_mark(edit input, ")") {
      unclosed.push(Unclosed { symbol: name })
      continue
    }

    var term: Term<Text> = if is_variable { :variable(name) } else { :symbol(name, []) }
    loop {
      var parent = unclosed.pop() else {
        skip_spaces(edit input)
        input.expect_end()
        return term
      }

      parent.children.push(term)
      if eat_mark(edit input, ",") {
        unclosed.push(parent)
        break
      }

      if not eat_mark(edit input, ")") {
        fail input.error("expected a comma or a closing parenthesis")
      }

      term = :symbol(parent.symbol, parent.children)
    }
  }
}

fn read_name(edit input: scan.Scanner) -> Text {
  skip_spaces(edit input)
  name = input.eat_chars_while(c => c is not '(' | ')' | ',' | '?' and not c.is_space())
  if name.is_empty() { fail input.error("expected a name") }

  name
}

fn eat_mark(edit input: scan.Scanner, mark: Str) -> Bool {
  skip_spaces(edit input)
  input.eat(mark)
}

// The Scanner's own calls skip only some of the spaces that end a name.
fn skip_spaces(edit input: scan.Scanner) { _ = input.eat_chars_while(c => c.is_space()) }
