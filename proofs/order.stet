// Proves that the tree's hits are a subject's matches, and that sorting by rank puts them in order.

part of patterntree

spec fn Stored.outranks(self, other: Stored<S, Outcome>) -> Bool {
  @specificity > other.specificity
    or (@specificity == other.specificity and @sequence < other.sequence)
}

spec fn is_descending<S: Key + Copy + Owned, Outcome: Owned>(hits: [Hit<S, Outcome>]) -> Bool {
  every later in 0..hits.size {
    every earlier in 0..later { hits[earlier].stored.outranks(hits[later].stored) }
  }
}

spec fn Index.is_hit(self, hit: Hit<S, Outcome>, subject: Term<S>) -> Bool {
  @trie.is_hit(hit) and is_instance(subject, hit.stored.pattern)
}

spec fn Index.are_all_hits(self, subject: Term<S>, hits: [Hit<S, Outcome>]) -> Bool {
  (every hit in hits { @is_hit(hit, subject) }) and every id, value in @trie.values {
    if value is some(stored) and is_instance(subject, stored.pattern) {
      any hit in hits { hit.leaf.id == id }
    }
  }
}

spec fn Index.are_distinct_hits(self, subject: Term<S>, hits: [Hit<S, Outcome>]) -> Bool {
  @are_all_hits(subject, hits) and hits.all_distinct(hit => hit.leaf.id)
}

spec fn has_pattern<S: Key + Copy + Owned, Outcome: Owned>(
  hits: [Hit<S, Outcome>],
  pattern: Term<S>,
) -> Bool {
  any hit in hits { hit.stored.pattern == pattern }
}

proof fn sequences_differ<S: Key + Copy + Owned, Outcome: Owned>(parts: Parts<S, Outcome>) {
  require parts.agree()
  claim are_distinct(parts.trie.values)
}

proof fn accepted_keys_are_the_matches<S: Key + Copy + Owned, Outcome: Owned>(
  index: Index<S, Outcome>,
  subject: Term<S>,
  hits: [Hit<S, Outcome>],
) {
  require index.trie.are_generalizations(index.symbols, subject, hits)
  claim index.are_all_hits(subject, hits) and hits.all_distinct(hit => hit.leaf.id)

  parts = index.parts()
  prove every hit in hits { index.is_hit(hit, subject) } by {
    steps_accept_just_instances(index.symbols, parts.key(hit.leaf.id), hit.stored.pattern, subject)
  }

  prove every id, value in index.trie.values {
    if value is some(stored) and is_instance(subject, stored.pattern) { hit_count(hits, id) == 1 }
  } by {
    if value is some(its) {
      steps_accept_just_instances(index.symbols, parts.key(id), its.pattern, subject)
    }
  }
}

proof fn hits_have_every_match<S: Key + Copy + Owned, Outcome: Owned>(
  index: Index<S, Outcome>,
  subject: Term<S>,
  hits: [Hit<S, Outcome>],
) {
  require index.are_all_hits(subject, hits)
  claim every pattern: Term<S> {
    if index.has_match(pattern, subject) { has_pattern(hits, pattern) }
  }

  claim every hit in hits { index.has_match(hit.stored.pattern, subject) } by {
    stored_is_known(index.parts(), hit.leaf.id)
  }
}

proof fn lower_rank_is_ahead<S: Key + Copy + Owned, Outcome: Owned>(
  index: Index<S, Outcome>,
  first: Int,
  second: Int,
) {
  claim if index.parts().stored(first) is some(a) and index.parts().stored(second) is some(b) {
    index.is_ahead(a.pattern, b.pattern) == a.outranks(b)
  }

  stored_is_known(index.parts(), first)
}

proof fn ahead_is_ranked<S: Key + Copy + Owned, Outcome: Owned>(
  index: Index<S, Outcome>,
  matches: [Match<S, Outcome>],
) {
  require every later in 0..matches.size {
    every earlier in 0..later {
      index.is_ahead(matches[earlier].pattern, matches[later].pattern)
    }
  }

  claim index.are_in_rank_order(matches) and is_ranked(matches)

  prove every later in 0..matches.size {
    every earlier in 0..later {
      matches[earlier].pattern != matches[later].pattern
        and not is_strict_instance(matches[later].pattern, matches[earlier].pattern)
    }
  } by {
    if is_strict_instance(matches[later].pattern, matches[earlier].pattern) {
      strict_instance_has_more_constraints(matches[later].pattern, matches[earlier].pattern)
    }
  }
}
