// Proves that sorting by specificity ranks a query's results.

part of patterntree

spec fn is_descending<S: Key + Copy + Owned, Outcome: Owned>(hits: [Hit<S, Outcome>]) -> Bool {
  every later in 0..hits.size {
    every earlier in 0..later {
      hits[earlier].stored.specificity >= hits[later].stored.specificity
    }
  }
}

proof fn descending_is_ranked<S: Key + Copy + Owned, Outcome: Owned>(matches: [Match<S, Outcome>]) {
  require every later in 0..matches.size {
    every earlier in 0..later {
      constraint_count(names(matches[earlier].pattern))
        >= constraint_count(names(matches[later].pattern))
    }
  }

  claim is_ranked(matches)

  prove every later in 0..matches.size {
    every earlier in 0..later {
      not is_strict_instance(matches[later].pattern, matches[earlier].pattern)
    }
  } by {
    strict_instance_has_more_constraints(matches[later].pattern, matches[earlier].pattern)
  }
}
