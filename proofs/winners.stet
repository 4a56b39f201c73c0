// Proves that comparing each hit with just the winners before it finds all of the winners.

part of patterntree

spec fn Index.are_ranked_hits(self, hits: [Hit<S, Outcome>]) -> Bool {
  is_descending(hits) and every hit in hits { @trie.is_hit(hit) }
}

spec fn has_instance<S: Key + Copy + Owned, Outcome: Owned>(
  hits: [Hit<S, Outcome>],
  pattern: Term<S>,
) -> Bool {
  any hit in hits { is_instance(hit.stored.pattern, pattern) }
}

spec fn wins<S: Key + Copy + Owned, Outcome: Owned>(
  hits: [Hit<S, Outcome>],
  pattern: Term<S>,
) -> Bool {
  every hit in hits { not is_strict_instance(hit.stored.pattern, pattern) }
}

// Whether these are the winners among the hits before `end`, and each of those has one as an
// instance.
spec fn are_winners<S: Key + Copy + Owned, Outcome: Owned>(
  hits: [Hit<S, Outcome>],
  end: Int,
  winners: [Hit<S, Outcome>],
) -> Bool {
  opaque

  0 <= end <= hits.size
    and is_descending(winners)
    and (every winner in winners {
      wins(hits, winner.stored.pattern) and any at in 0..end { identical(hits[at], winner) }
    })
    and every at in 0..end {
      pattern = hits[at].stored.pattern
      has_instance(winners, pattern) and (not wins(hits, pattern) or has_pattern(winners, pattern))
    }
}

spec fn Index.are_all_winners(self, subject: Term<S>, winners: [Hit<S, Outcome>]) -> Bool {
  (every winner in winners {
    @is_hit(winner, subject) and not @has_narrower_match(winner.stored.pattern, subject)
  })
    and every pattern: Term<S> {
      if @has_match(pattern, subject) and not @has_narrower_match(pattern, subject) {
        has_pattern(winners, pattern)
      }
    }
}

spec fn Contest.is_for(self, index: Index<S, Outcome>, subject: Term<S>) -> Bool {
  identical(@index, index) and @subject == subject and @is_fair()
}

// Whether the hits so far were judged rightly, and those that are ruled out have lost to a winner.
spec fn Contest.is_fair(self) -> Bool {
  if @hits.is_empty() {
    return @judged == 0 and is_descending(@winners) and @index.are_all_winners(@subject, @winners)
  }

  @index.are_all_hits(@subject, @hits)
    and @index.are_ranked_hits(@hits)
    and are_winners(@hits, @judged, @winners)
    and @judged <= @hits.size
    and every later in @judged..@hits.size {
      @ruled_out.has(@hits[later].leaf.id) == has_instance(@winners, @hits[later].stored.pattern)
    }
}

spec fn Contest.has_next_winner(self) -> Bool {
  @judged < @hits.size and not @ruled_out.has(@hits[@judged].leaf.id)
}

proof fn stored_instance_is_strict<S: Key + Copy + Owned, Outcome: Owned>(
  index: Index<S, Outcome>,
  specific: Hit<S, Outcome>,
  general: Hit<S, Outcome>,
) {
  require index.trie.is_hit(specific), index.trie.is_hit(general)
  claim if specific.leaf.id != general.leaf.id
      and is_instance(specific.stored.pattern, general.stored.pattern) {
    is_strict_instance(specific.stored.pattern, general.stored.pattern)
      and specific.stored.specificity > general.stored.specificity
  }

  if is_strict_instance(specific.stored.pattern, general.stored.pattern) {
    strict_instance_has_more_constraints(specific.stored.pattern, general.stored.pattern)
  }
}

proof fn lone_hit_wins<S: Key + Copy + Owned, Outcome: Owned>(
  index: Index<S, Outcome>,
  hits: [Hit<S, Outcome>],
) {
  require index.are_ranked_hits(hits), hits.size <= 1
  claim are_winners(hits, hits.size, hits)

  if hits.size == 1 { stored_is_known(index.parts(), hits[0].leaf.id) }
}

proof fn next_hit_is_judged<S: Key + Copy + Owned, Outcome: Owned>(
  index: Index<S, Outcome>,
  hits: [Hit<S, Outcome>],
  at: Int,
  winners: [Hit<S, Outcome>],
) {
  require index.are_ranked_hits(hits), are_winners(hits, at, winners), 0 <= at < hits.size

  spec hit = hits[at]
  claim every winner in winners { index.trie.is_hit(winner) and winner.leaf.id != hit.leaf.id }
  claim are_winners(
    hits,
    at + 1,
    if has_instance(winners, hit.stored.pattern) { winners } else { winners + [hit] },
  )

  if has_instance(winners, hit.stored.pattern) {
    prove every winner in winners {
      if is_instance(winner.stored.pattern, hit.stored.pattern) {
        not wins(hits, hit.stored.pattern)
      }
    } by {
      stored_instance_is_strict(index, winner, hit)
    }
  } else {
    stored_is_known(index.parts(), hit.leaf.id)
    prove every other in 0..hits.size {
      not is_strict_instance(hits[other].stored.pattern, hit.stored.pattern)
    } by {
      prove every winner in winners {
        not is_instance(winner.stored.pattern, hits[other].stored.pattern)
      } by {
        instances_chain(winner.stored.pattern, hits[other].stored.pattern, hit.stored.pattern)
      }
    }
  }
}

proof fn winners_have_no_narrower_match<S: Key + Copy + Owned, Outcome: Owned>(
  index: Index<S, Outcome>,
  subject: Term<S>,
  hits: [Hit<S, Outcome>],
  winners: [Hit<S, Outcome>],
) {
  require index.are_all_hits(subject, hits), are_winners(hits, hits.size, winners)
  claim is_descending(winners) and index.are_all_winners(subject, winners)

  hits_have_every_match(index, subject, hits)
}
