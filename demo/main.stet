// A program that uses the package. It simplifies arithmetic over symbols of its own, with rules
// whose outcomes are the terms to rewrite to.
import patterntree { Index, Term }

type Symbol = plus | minus | times | number(Int) | name(Text)
type Expression = Term<Symbol>
type Rules = Index<Symbol, Expression>

Symbol is Shown {
  fn text(self) -> Text {
    match self {
      :plus => "+"
      :minus => "-"
      :times => "*"
      :number(value) => "{value}"
      :name(word) => word
    }
  }
}

fn plus(a: Expression, b: Expression) -> Expression { :symbol(:plus, [a, b]) }
fn minus(a: Expression, b: Expression) -> Expression { :symbol(:minus, [a, b]) }
fn times(a: Expression, b: Expression) -> Expression { :symbol(:times, [a, b]) }
fn number(value: Int) -> Expression { :symbol(:number(value), []) }
fn name(word: Str) -> Expression { :symbol(:name(word), []) }

// Simplifies the children, and then applies the best rule for as long as there is one.
// allow(may-not-terminate): each rule below leaves a shorter expression, or one with fewer sums.
fn simplify(rules: Rules, expression: Expression) -> Expression {
  :symbol(symbol, children) = expression else return expression
  simpler: Expression = :symbol(symbol, children.map(child => simplify(rules, child)))
  rule = rules.best_match(simpler) else return simpler
  simplify(rules, rule.outcome.substitute(rule.bindings))
}

fn main() {
  x: Expression = :variable("x")
  y: Expression = :variable("y")
  var rules = Rules.new()
  rules.insert(plus(x, x), times(number(2), x))
  rules.insert(plus(x, number(0)), x)
  rules.insert(minus(x, x), number(0))
  rules.insert(times(x, number(1)), x)

  area = times(name("width"), name("height"))
  sum = plus(plus(area, minus(name("gap"), name("gap"))), times(area, number(1)))
  Console.print("{sum}\n  simplifies to {simplify(rules, sum)}")

  // Two rules apply here, and neither is an instance of the other. A third one settles it.
  zeros = plus(number(0), number(0))
  print_winners(rules, zeros)
  rules.insert(zeros, number(0))
  print_winners(rules, zeros)

  Console.print("The rules about sums:")
  for rule in rules.instances(plus(x, y)) { Console.print("  {rule.pattern} -> {rule.outcome}") }
}

fn print_winners(rules: Rules, subject: Expression) {
  winners = rules.most_specific(subject).map(rule => "{rule.pattern}")
  Console.print("{subject} is best matched by {winners.join(" and ")}")
}
