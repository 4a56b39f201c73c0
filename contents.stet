// The words for what an index holds, in which its calls' claims are written. None of this is
// compiled.

part of patterntree

// A stored pattern and its outcome. One that was stored earlier has a lower `sequence`.
pub spec data Rule<S: Key + Copy + Owned, Outcome: Owned> {
  pattern: Term<S>,
  outcome: Outcome,
  sequence: Int,
}

// The rule whose pattern differs from this one only in its variables' names.
pub spec fn Index.rule_for(self, pattern: Term<S>) -> Rule<S, Outcome>? {
  rule_in(@trie.values, pattern)
}

// Whether this very pattern is stored, with these names.
pub spec fn Index.holds(self, pattern: Term<S>) -> Bool { @rule_for(pattern)?.pattern == pattern }

pub spec fn Index.gives(self, pattern: Term<S>, outcome: Outcome) -> Bool {
  @rule_for(pattern) is some(rule) and rule.pattern == pattern and identical(rule.outcome, outcome)
}

pub spec fn Index.sequence_of(self, pattern: Term<S>) -> Int { @rule_for(pattern)?.sequence else 0 }

// Whether a pattern has this rule under any names, and every other pattern has the one that it had.
pub spec fn Index.only_changes(
  self,
  before: Index<S, Outcome>,
  pattern: Term<S>,
  rule: Rule<S, Outcome>?,
) -> Bool {
  every other: Term<S> {
    identical(
      @rule_for(other),
      if is_renaming(pattern, other) { rule } else { before.rule_for(other) },
    )
  }
}
