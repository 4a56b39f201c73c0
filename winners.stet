// Picks the matches that no other match is a strict instance of.

part of patterntree

// With more hits than this, comparing them in pairs could be slower than searching the tree again.
const max_hits_to_pair = 32

// The hits have to be ranked, and stay in that order.
fn Index.winners(
  self,
  take hits: List<Hit<S, Outcome>>,
  anchors: read Anchors?,
) -> List<Hit<S, Outcome>> {
  from hits, self
  proved require @are_ranked_hits(hits) and @can_use(anchors)
  claim are_winners(old hits, (old hits).size, result)

  if hits.size <= 1 {
    proof lone_hit_wins(self, hits)
    return hits
  }

  if hits.size <= max_hits_to_pair {
    @winners_by_pairs(hits)
  } else {
    @winners_by_search(hits, anchors)
  }
}

// Compares each hit with the winners before it. If any hit is a strict instance of it, one of those
// is.
fn Index.winners_by_pairs(self, take hits: List<Hit<S, Outcome>>) -> List<Hit<S, Outcome>> {
  proved require @are_ranked_hits(hits)
  claim are_winners(old hits, (old hits).size, result)

  var winners = List<Hit<S, Outcome>>(), starts = List<Int>()
  for at, hit in take hits {
    proof next_hit_is_judged(self, old hits, at, winners)
    if not @is_beaten(hit, winners, edit starts) { winners.push(hit) }
  }

  winners
}

inline fn Index.is_beaten(
  self,
  hit: Hit<S, Outcome>,
  winners: [Hit<S, Outcome>],
  edit starts: List<Int>,
) -> Bool {
  proved require @trie.is_hit(hit)
    and every winner in winners { @trie.is_hit(winner) and winner.leaf.id != hit.leaf.id }
  claim result == has_instance(winners, hit.stored.pattern)

  for winner in winners {
    if @is_narrower(winner, hit, edit starts) { return true }
  }

  false
}

// `starts` is scratch space.
inline fn Index.is_narrower(
  self,
  hit: Hit<S, Outcome>,
  other: Hit<S, Outcome>,
  edit starts: List<Int>,
) -> Bool {
  proved require @trie.is_hit(hit) and @trie.is_hit(other)
  claim result == is_strict_instance(hit.stored.pattern, other.stored.pattern)

  proof stored_instance_is_strict(self, hit, other)
  if hit.stored.specificity <= other.stored.specificity { return false }

  general: ProofOnly<Term<S>> = proof_only(other.stored.pattern)
  specific: ProofOnly<Term<S>> = proof_only(hit.stored.pattern)
  generalizes(@symbols, @trie.key(other.leaf), general, @trie.key(hit.leaf), specific, edit starts)
}

// Searches the tree for each winner's generalizations, which come after it.
fn Index.winners_by_search(
  self,
  take hits: List<Hit<S, Outcome>>,
  anchors: read Anchors?,
) -> List<Hit<S, Outcome>> {
  from hits
  proved require @are_ranked_hits(hits) and @can_use(anchors)
  claim are_winners(old hits, (old hits).size, result)

  spec all = hits
  lowest = hits.last()?.stored.specificity
  var winners = List<Hit<S, Outcome>>(), ruled_out = Set<i32>()
  for at, hit in take hits {
    invariant every later in at..all.size {
      ruled_out.has(all[later].leaf.id) == has_instance(winners, all[later].stored.pattern)
    }

    proof next_hit_is_judged(self, all, at, winners)
    if ruled_out.has(hit.leaf.id) { continue }

    spec before = ruled_out
    if hit.stored.specificity != lowest { @rule_out(hit.stored.pattern, anchors, edit ruled_out) }
    prove every later in at + 1..all.size {
      ruled_out.has(all[later].leaf.id)
        == (before.has(all[later].leaf.id)
          or is_instance(hit.stored.pattern, all[later].stored.pattern))
    } by {
      stored_instance_is_strict(self, hit, all[later])
    }

    winners.push(hit)
  }

  winners
}

// Adds the ids of a pattern's generalizations.
inline fn Index.rule_out(self, pattern: Term<S>, anchors: read Anchors?, edit ids: Set<i32>) {
  proved require @can_use(anchors)
  claim every hit: Hit<S, Outcome> {
    if @trie.is_hit(hit) {
      ids.has(hit.leaf.id)
        == ((old ids).has(hit.leaf.id) or is_instance(pattern, hit.stored.pattern))
    }
  }

  generals = @hits(pattern, anchors)
  for at, general in generals {
    invariant every id: i32 {
      ids.has(id) == ((old ids).has(id) or any done in 0..at { generals[done].leaf.id == id })
    }

    ids.add(general.leaf.id)
  }
}
