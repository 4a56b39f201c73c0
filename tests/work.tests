// Checks that a call's work depends on the patterns that it reaches, and not on the others.

import patterntree { Index, Term, parse }
import tasks

// A variable stands for just one child, so a rule about lists is stored once for each length.
test "a symbol's many arities don't slow down a query that has just one of them" {
  var index = Index<Text, Int>.new()
  for length in 1..=1000 {
    index.insert(:symbol("list", List.filled(length, :variable("x"))), length)
  }

  query = parse("list(".repeat(1000) + "a" + ")".repeat(1000))
  tasks.isolated(limits: tasks.Limits { cpu: :total(100ms) }, () => {
    for _ in 0..100 { expect index.get(query) is none }
  })
}
