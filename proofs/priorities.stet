// Proves that placing the hits one at a time orders them by priority, with strict instances first.

part of patterntree

spec fn Stored.is_preferred_to(self, other: Stored<S, Outcome>) -> Bool {
  @priority > other.priority or (@priority == other.priority and @outranks(other))
}

spec fn are_by_preference<S: Key + Copy + Owned, Outcome: Owned>(hits: [Hit<S, Outcome>]) -> Bool {
  every later in 0..hits.size {
    every earlier in 0..later { hits[earlier].stored.is_preferred_to(hits[later].stored) }
  }
}

// Whether a pattern has a strict instance in this range of the hits.
spec fn waits<S: Key + Copy + Owned, Outcome: Owned>(
  pattern: Term<S>,
  hits: [Hit<S, Outcome>],
  start: Int,
  end: Int,
) -> Bool {
  any at in 0..hits.size {
    start <= at < end and is_strict_instance(hits[at].stored.pattern, pattern)
  }
}

spec fn are_placed_pair<S: Key + Copy + Owned, Outcome: Owned>(
  hits: [Hit<S, Outcome>],
  earlier: Int,
  later: Int,
) -> Bool {
  0 <= earlier < later < hits.size
    and not is_strict_instance(hits[later].stored.pattern, hits[earlier].stored.pattern)
    and (hits[earlier].stored.is_preferred_to(hits[later].stored)
      or waits(hits[later].stored.pattern, hits, earlier, later))
}

spec fn are_placed<S: Key + Copy + Owned, Outcome: Owned>(hits: [Hit<S, Outcome>]) -> Bool {
  opaque

  every later in 0..hits.size {
    every earlier in 0..later { are_placed_pair(hits, earlier, later) }
  }
}

spec fn is_place_for<S: Key + Copy + Owned, Outcome: Owned>(
  hit: Hit<S, Outcome>,
  hits: [Hit<S, Outcome>],
  place: Int,
) -> Bool {
  0 <= place <= hits.size
    and (place == hits.size or hits[place].stored.priority < hit.stored.priority)
    and not waits(hit.stored.pattern, hits, place, hits.size)
    and every at in 0..place {
      hits[at].stored.priority >= hit.stored.priority or waits(hit.stored.pattern, hits, at, place)
    }
}

spec fn are_lows<S: Key + Copy + Owned, Outcome: Owned>(
  lows: [Int],
  hits: [Hit<S, Outcome>],
) -> Bool {
  lows.size == hits.size and every at in 0..hits.size {
    every earlier in 0..=at { lows[at] <= hits[earlier].stored.priority }
  }
}

// Whether `placed` has just the hits before `end`.
spec fn are_the_first<S: Key + Copy + Owned, Outcome: Owned>(
  hits: [Hit<S, Outcome>],
  end: Int,
  placed: [Hit<S, Outcome>],
) -> Bool {
  opaque

  0 <= end <= hits.size
    and (every hit in placed {
      any at in 0..end { identical(hits[at], hit) }
    })
    and every at in 0..end {
      any hit in placed { identical(hits[at], hit) }
    }
}

spec fn is_inserted<S: Key + Copy + Owned, Outcome: Owned>(
  before: [Hit<S, Outcome>],
  hit: Hit<S, Outcome>,
  place: Int,
  after: [Hit<S, Outcome>],
) -> Bool {
  0 <= place <= before.size
    and after.size == before.size + 1
    and identical(after[place], hit)
    and (every at in 0..place { identical(after[at], before[at]) })
    and every at in place + 1..after.size { identical(after[at], before[at - 1]) }
}

spec fn have_same_patterns<S: Key + Copy + Owned, Outcome: Owned>(
  hits: [Hit<S, Outcome>],
  matches: [Match<S, Outcome>],
) -> Bool {
  matches.size == hits.size
    and every at in 0..hits.size { matches[at].pattern == hits[at].stored.pattern }
}

proof fn placing_keeps_a_pair<S: Key + Copy + Owned, Outcome: Owned>(
  index: Index<S, Outcome>,
  before: [Hit<S, Outcome>],
  hit: Hit<S, Outcome>,
  place: Int,
  after: [Hit<S, Outcome>],
  earlier: Int,
  later: Int,
) {
  require are_placed(before),
    is_place_for(hit, before, place),
    is_inserted(before, hit, place, after)
  require index.trie.is_hit(hit),
    every other in before {
      index.trie.is_hit(other) and other.stored.outranks(hit.stored)
    }

  require 0 <= earlier < later < after.size
  claim are_placed_pair(after, earlier, later)

  if later == place {
    stored_instance_is_strict(index, hit, before[earlier])
  } else if earlier == place {
    // The hit is preferred to the one whose place it took, and so to all that that one was.
    prove later - 1 == place or are_placed_pair(before, place, later - 1)
  } else {
    (first, second) = (earlier - Int(earlier > place), later - Int(later > place))
    prove are_placed_pair(before, first, second)
  }
}

proof fn placing_keeps_the_order<S: Key + Copy + Owned, Outcome: Owned>(
  index: Index<S, Outcome>,
  before: [Hit<S, Outcome>],
  hit: Hit<S, Outcome>,
  place: Int,
  after: [Hit<S, Outcome>],
) {
  require are_placed(before),
    is_place_for(hit, before, place),
    is_inserted(before, hit, place, after)
  require index.trie.is_hit(hit),
    every other in before {
      index.trie.is_hit(other) and other.stored.outranks(hit.stored)
    }

  claim are_placed(after)

  prove every later in 0..after.size {
    every earlier in 0..later { are_placed_pair(after, earlier, later) }
  } by {
    placing_keeps_a_pair(index, before, hit, place, after, earlier, later)
  }
}

proof fn placing_adds_one<S: Key + Copy + Owned, Outcome: Owned>(
  hits: [Hit<S, Outcome>],
  at: Int,
  before: [Hit<S, Outcome>],
  place: Int,
  after: [Hit<S, Outcome>],
) {
  require 0 <= at < hits.size,
    are_the_first(hits, at, before),
    is_inserted(before, hits[at], place, after)
  claim are_the_first(hits, at + 1, after)
}

proof fn preference_is_the_patterns<S: Key + Copy + Owned, Outcome: Owned>(
  index: Index<S, Outcome>,
  first: Hit<S, Outcome>,
  second: Hit<S, Outcome>,
) {
  require index.trie.is_hit(first), index.trie.is_hit(second)
  claim index.is_preferred(first.stored.pattern, second.stored.pattern)
    == first.stored.is_preferred_to(second.stored)
  claim if first.stored.is_preferred_to(second.stored) {
    first.stored.pattern != second.stored.pattern
  }

  stored_is_known(index.parts(), first.leaf.id)
}

proof fn preferred_hits_are_in_order<S: Key + Copy + Owned, Outcome: Owned>(
  index: Index<S, Outcome>,
  hits: [Hit<S, Outcome>],
) {
  require are_by_preference(hits), every hit in hits { index.trie.is_hit(hit) }
  claim every later in 0..hits.size {
    every earlier in 0..later {
      hits[earlier].stored.pattern != hits[later].stored.pattern
        and index.is_preferred(hits[earlier].stored.pattern, hits[later].stored.pattern)
    }
  } by {
    preference_is_the_patterns(index, hits[earlier], hits[later])
  }
}

proof fn winners_are_in_order<S: Key + Copy + Owned, Outcome: Owned>(
  index: Index<S, Outcome>,
  subject: Term<S>,
  winners: [Hit<S, Outcome>],
  matches: [Match<S, Outcome>],
) {
  require index.are_all_winners(subject, winners),
    are_by_preference(winners),
    have_same_patterns(winners, matches)
  claim index.are_in_priority_order(matches) and is_ranked(matches)

  prove every winner in winners { index.has_match(winner.stored.pattern, subject) } by {
    stored_is_known(index.parts(), winner.leaf.id)
  }
}

proof fn placed_hits_are_in_order<S: Key + Copy + Owned, Outcome: Owned>(
  index: Index<S, Outcome>,
  hits: [Hit<S, Outcome>],
  matches: [Match<S, Outcome>],
) {
  require are_placed(hits),
    have_same_patterns(hits, matches),
    every hit in hits { index.trie.is_hit(hit) }
  claim index.are_in_match_order(matches) and is_ranked(matches)

  prove every later in 0..hits.size {
    every earlier in 0..later {
      matches[earlier].pattern != matches[later].pattern
        and (index.is_preferred(matches[earlier].pattern, matches[later].pattern)
          or any at in earlier..later {
            is_strict_instance(matches[at].pattern, matches[later].pattern)
          })
    }
  } by {
    prove are_placed_pair(hits, earlier, later)
    preference_is_the_patterns(index, hits[earlier], hits[later])
  }
}

proof fn first_placed_is_best<S: Key + Copy + Owned, Outcome: Owned>(
  index: Index<S, Outcome>,
  subject: Term<S>,
  hits: [Hit<S, Outcome>],
) {
  require index.are_all_hits(subject, hits), are_placed(hits)
  claim hits.size == 0 or index.is_best(hits[0].stored.pattern, subject)

  hits_have_every_match(index, subject, hits)
  prove every later in 1..hits.size {
    not is_strict_instance(hits[later].stored.pattern, hits[0].stored.pattern)
      and (index.is_preferred(hits[0].stored.pattern, hits[later].stored.pattern)
        or index.has_narrower_match(hits[later].stored.pattern, subject))
  } by {
    prove are_placed_pair(hits, 0, later)
  }
}

proof fn first_winner_is_best<S: Key + Copy + Owned, Outcome: Owned>(
  index: Index<S, Outcome>,
  subject: Term<S>,
  winners: [Hit<S, Outcome>],
) {
  require index.are_all_winners(subject, winners), are_by_preference(winners)
  claim winners.size == 0 or index.is_best(winners[0].stored.pattern, subject)

  preferred_hits_are_in_order(index, winners)
  if winners.size > 0 { stored_is_known(index.parts(), winners[0].leaf.id) }
}

proof fn preferred_winner_is_best<S: Key + Copy + Owned, Outcome: Owned>(
  index: Index<S, Outcome>,
  subject: Term<S>,
  hits: [Hit<S, Outcome>],
  at: Int,
) {
  require index.are_all_hits(subject, hits), 0 <= at < hits.size
  require every hit in hits {
    not hit.stored.is_preferred_to(hits[at].stored)
      and not is_strict_instance(hit.stored.pattern, hits[at].stored.pattern)
  }

  claim index.is_best(hits[at].stored.pattern, subject)

  hits_have_every_match(index, subject, hits)
}

pub proof fn only_one_is_best<S: Key + Copy + Owned, Outcome: Owned>(
  index: Index<S, Outcome>,
  subject: Term<S>,
) {
  claim every a: Term<S> {
    every b: Term<S> {
      if index.is_best(a, subject) and index.is_best(b, subject) { a == b }
    }
  }
}

proof fn new_priority_changes_one_rule<S: Key + Copy + Owned, Outcome: Owned>(
  before: Parts<S, Outcome>,
  after: Parts<S, Outcome>,
  id: Int,
  pattern: Term<S>,
) {
  require before.agree(), id >= 0, id_of(before.trie.values, pattern) == id
  require identical(after, Parts { ..before, trie: after.trie }),
    after.trie.is_valid(),
    after.trie.rows == before.trie.rows
  require identical(after.trie.values, before.trie.values.with_item_at(id, after.stored(id)))
  require before.stored(id) is some(was)
    and after.stored(id) is some(now)
    and now.pattern == was.pattern
    and now.sequence == was.sequence
  claim after.agree()
  claim every other: Term<S> {
    identical(
      rule_in(after.trie.values, other),
      if is_renaming(pattern, other) {
        rule_of(after.stored(id))
      } else {
        rule_in(before.trie.values, other)
      },
    )
  }

  if before.stored(id) is some(its) {
    stored_is_known(before, id)
    replacing_keeps_agreement(before, before.symbols, after, id, its.pattern)
    one_change_spares_other_rules(before, after, id, its.pattern)
    prove every other: Term<S> {
      is_renaming(pattern, other) == is_renaming(its.pattern, other)
    } by {
      renamings_are_alike(its.pattern, pattern, other)
    }
  }
}
