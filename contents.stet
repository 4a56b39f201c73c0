// The words for what an index holds, in which its calls' claims are written. None of this is
// compiled.

part of patterntree

// A stored pattern, its outcome and its priority. One that was stored earlier has a lower
// `sequence`.
pub spec data Rule<S: Key + Copy + Owned, Outcome: Owned> {
  pattern: Term<S>,
  outcome: Outcome,
  sequence: Int,
  priority: Int,
}

// The rule whose pattern differs from this one only in its variables' names.
pub spec fn Index.rule_for(self, pattern: Term<S>) -> Rule<S, Outcome>? {
  rule_in(@trie.values, pattern)
}

// Whether this very pattern is stored, with these names.
pub spec fn Index.holds(self, pattern: Term<S>) -> Bool { @rule_for(pattern)?.pattern == pattern }

// Whether this very pattern is stored with this outcome.
pub spec fn Index.gives(self, pattern: Term<S>, outcome: Outcome) -> Bool {
  @rule_for(pattern) is some(rule) and rule.pattern == pattern and identical(rule.outcome, outcome)
}

pub spec fn Index.sequence_of(self, pattern: Term<S>) -> Int { @rule_for(pattern)?.sequence else 0 }
pub spec fn Index.priority_of(self, pattern: Term<S>) -> Int { @rule_for(pattern)?.priority else 0 }

// Whether a pattern has this rule under any names, and every other pattern has the one that it had.
pub spec fn Index.only_changes(
  self,
  before: Index<S, Outcome>,
  pattern: Term<S>,
  rule: Rule<S, Outcome>?,
) -> Bool {
  every other: Term<S> {
    identical(
      @rule_for(other),
      if is_renaming(pattern, other) { rule } else { before.rule_for(other) },
    )
  }
}

// Whether one stored pattern ranks ahead of another.
pub spec fn Index.is_ahead(self, first: Term<S>, second: Term<S>) -> Bool {
  opaque

  (a, b) = (constraint_count(names(first)), constraint_count(names(second)))
  a > b or (a == b and @sequence_of(first) < @sequence_of(second))
}

// Whether each result ranks ahead of the later ones, so that none is given twice.
pub spec fn Index.are_in_rank_order(self, results: [Match<S, Outcome>]) -> Bool {
  every later in 0..results.size {
    every earlier in 0..later {
      results[earlier].pattern != results[later].pattern
        and @is_ahead(results[earlier].pattern, results[later].pattern)
    }
  }
}

// Whether one stored pattern has a higher priority than another, or the same one and ranks ahead.
pub spec fn Index.is_preferred(self, first: Term<S>, second: Term<S>) -> Bool {
  opaque

  (a, b) = (@priority_of(first), @priority_of(second))
  a > b or (a == b and @is_ahead(first, second))
}

// Whether each result is preferred to the later ones, so that none is given twice.
pub spec fn Index.are_in_priority_order(self, results: [Match<S, Outcome>]) -> Bool {
  every later in 0..results.size {
    every earlier in 0..later {
      results[earlier].pattern != results[later].pattern
        and @is_preferred(results[earlier].pattern, results[later].pattern)
    }
  }
}

// The same, except that a result may pass one that's still waiting for a strict instance.
pub spec fn Index.are_in_match_order(self, results: [Match<S, Outcome>]) -> Bool {
  every later in 0..results.size {
    every earlier in 0..later {
      results[earlier].pattern != results[later].pattern
        and (@is_preferred(results[earlier].pattern, results[later].pattern)
          or any at in earlier..later {
            is_strict_instance(results[at].pattern, results[later].pattern)
          })
    }
  }
}

// Whether this is a stored pattern with its outcome, and its bindings turn it into the subject.
pub spec fn Index.is_match(self, found: Match<S, Outcome>, subject: Term<S>) -> Bool {
  @gives(found.pattern, found.outcome)
    and is_instance(subject, found.pattern)
    and are_bindings(found.pattern, found.bindings, subject)
}

// Whether this is a stored pattern with its outcome, and its bindings turn the query into it.
pub spec fn Index.is_instance_of(self, found: Match<S, Outcome>, query: Term<S>) -> Bool {
  @gives(found.pattern, found.outcome)
    and is_instance(found.pattern, query)
    and are_bindings(query, found.bindings, found.pattern)
}

pub spec fn Index.has_match(self, pattern: Term<S>, subject: Term<S>) -> Bool {
  @holds(pattern) and is_instance(subject, pattern)
}

// Whether some match for the subject is a strict instance of this pattern.
pub spec fn Index.has_narrower_match(self, pattern: Term<S>, subject: Term<S>) -> Bool {
  any other: Term<S> {
    @has_match(other, subject) and is_strict_instance(other, pattern)
  }
}

// Whether this is a most specific match for the subject, and is preferred to each of the others.
pub spec fn Index.is_best(self, pattern: Term<S>, subject: Term<S>) -> Bool {
  opaque

  @has_match(pattern, subject)
    and not @has_narrower_match(pattern, subject)
    and every other: Term<S> {
      if other != pattern and @has_match(other, subject) {
        @is_preferred(pattern, other) or @has_narrower_match(other, subject)
      }
    }
}

// Whether these are just the subject's most specific matches, in priority order and with their
// outcomes.
pub spec fn Index.are_rivals(self, rivals: [Entry<S, Outcome>], subject: Term<S>) -> Bool {
  opaque

  (every rival in rivals {
    @gives(rival.pattern, rival.outcome)
      and is_instance(subject, rival.pattern)
      and not @has_narrower_match(rival.pattern, subject)
  })
    and (every pattern: Term<S> {
      if @has_match(pattern, subject) and not @has_narrower_match(pattern, subject) {
        any rival in rivals { rival.pattern == pattern }
      }
    })
    and every later in 0..rivals.size {
      every earlier in 0..later {
        @is_preferred(rivals[earlier].pattern, rivals[later].pattern)
      }
    }
}

pub spec fn includes<S: Key + Copy + Owned, Outcome: Owned>(
  results: [Match<S, Outcome>],
  pattern: Term<S>,
) -> Bool {
  any found in results { found.pattern == pattern }
}

// Whether no match is a strict instance of an earlier one.
pub spec fn is_ranked<S: Key + Copy + Owned, Outcome: Owned>(matches: [Match<S, Outcome>]) -> Bool {
  every later in 0..matches.size {
    every earlier in 0..later {
      not is_strict_instance(matches[later].pattern, matches[earlier].pattern)
    }
  }
}

// Whether a pattern has a term's symbol somewhere, with as many children.
spec fn has_root_of<S: Key + Copy + Owned>(pattern: Term<S>, term: Term<S>) -> Bool {
  any subterm in preorder(pattern) {
    subterm is :symbol(symbol, children)
      and term is :symbol(other, others)
      and symbol == other
      and children.size == others.size
  }
}

spec fn rule_in<S: Key + Copy + Owned, Outcome: Owned>(
  values: [Stored<S, Outcome>?],
  pattern: Term<S>,
) -> Rule<S, Outcome>? {
  rule_of(slot(values, id_of(values, pattern)))
}

// Where the tree has a renaming of this pattern, or -1.
spec fn id_of<S: Key + Copy + Owned, Outcome: Owned>(
  values: [Stored<S, Outcome>?],
  pattern: Term<S>,
) -> Int {
  opaque

  claim result == -1
    or (slot(values, result) is some(stored) and is_renaming(stored.pattern, pattern))
  claim result >= 0 or every value in values {
    if value is some(stored) { not is_renaming(stored.pattern, pattern) }
  }

  values.find_where(value => value is some(stored) and is_renaming(stored.pattern, pattern)) else -1
}

spec fn slot<S: Key + Copy + Owned, Outcome: Owned>(
  values: [Stored<S, Outcome>?],
  id: Int,
) -> Stored<S, Outcome>? {
  if 0 <= id < values.size { values[id] } else { none }
}

spec fn rule_of<S: Key + Copy + Owned, Outcome: Owned>(
  value: Stored<S, Outcome>?,
) -> Rule<S, Outcome>? {
  stored = value else return none
  Rule {
    pattern: stored.pattern,
    outcome: stored.outcome,
    sequence: stored.sequence,
    priority: stored.priority,
  }
}
