// Picks the winners, which are the matches that no other match is a strict instance of.

part of patterntree

// With more hits than this, comparing them in pairs could be slower than searching the tree again.
const max_hits_to_pair = 32

// The winners among a subject's hits, as far as they've been judged. With many hits, each winner's
// generalizations have to be searched for. That's left to the caller, who may have a quicker way.
type Contest<S: Key + Copy + Owned, Outcome: Owned> {
  winners: List<Hit<S, Outcome>> = [],

  // These are ranked. There are none if the winners were all picked at the start.
  hits: List<Hit<S, Outcome>> = [],
  judged: Size = 0,
  ruled_out: Set<i32> = Set(),

  index: ProofOnly<Index<S, Outcome>>,
  subject: ProofOnly<Term<S>>,
}

fn Index.ordered_winners(self, subject: Term<S>) -> List<Hit<S, Outcome>> {
  from self
  claim @are_all_winners(subject, result) and are_by_preference(result)

  hits = @hits(subject)
  if hits.size <= 1 {
    proof lone_hit_wins(self, hits)
    proof winners_have_no_narrower_match(self, subject, hits, hits)
    return hits
  }

  var contest = @contest(proof_only(subject), hits)
  while contest.next_winner() is some(pattern) { contest.admit(@hits(pattern)) }

  contest.finish()
}

// If the hits are few, this picks all of the winners at once.
inline fn Index.contest(
  self,
  subject: ProofOnly<Term<S>>,
  take hits: List<Hit<S, Outcome>>,
) -> Contest<S, Outcome> {
  from hits, self
  proved require @are_distinct_hits(subject, hits)
  claim result.is_for(self, subject)

  hits.sort_by(hit => hit.stored.rank())
  prove is_descending(hits) and @are_all_hits(subject, hits)
  if hits.size > max_hits_to_pair { return Contest { hits, index: proof_only(self), subject } }

  spec all = hits
  winners = @winners_by_pairs(hits)
  proof winners_have_no_narrower_match(self, subject, all, winners)
  Contest { winners, index: proof_only(self), subject }
}

// Goes on to the next winner that may have generalizations among the later hits, and returns its
// pattern. The caller then passes that pattern's hits to `admit`.
inline fn Contest.next_winner(edit self) -> read Term<S>? {
  proved require @is_fair()
  claim @is_for(old @index, old @subject)
  claim match result {
    some(pattern) => @has_next_winner() and pattern == @hits[@judged].stored.pattern
    none => @judged == @hits.size
  }

  while @hits.get(@judged) is some(hit) {
    // Each hit so far has won, or is a generalization of one that has.
    invariant @is_fair()

    proof next_hit_is_judged(@index, @hits, @judged, @winners)
    if not @ruled_out.has(hit.leaf.id) {
      if hit.stored.specificity != @hits.last()?.stored.specificity { return hit.stored.pattern }

      prove every later in @judged + 1..@hits.size {
        not is_instance(hit.stored.pattern, @hits[later].stored.pattern)
      } by {
        stored_instance_is_strict(@index, hit, @hits[later])
      }

      @winners.push(hit)
    }

    @judged += 1
  }

  none
}

// Adds the next winner, and rules out its generalizations.
inline fn Contest.admit(edit self, generals: [Hit<S, Outcome>]) {
  proved require @is_fair() and @has_next_winner()
  proved require @index.are_all_hits(@hits[@judged].stored.pattern, generals)
  claim @is_for(old @index, old @subject)

  proof next_hit_is_judged(@index, @hits, @judged, @winners)
  rule_out(@index, proof_only(@hits[@judged].stored.pattern), generals, edit @ruled_out)
  @winners.push(@hits[@judged])
  @judged += 1
}

// No winner is an instance of another, so they go by preference alone.
inline fn Contest.finish(take self) -> List<Hit<S, Outcome>> {
  proved require @is_fair() and @judged == @hits.size
  claim (old @index).are_all_winners(old @subject, result) and are_by_preference(result)

  proof if not @hits.is_empty() {
    winners_have_no_narrower_match(@index, @subject, @hits, @winners)
  }

  var winners = take @winners
  winners.sort_by(hit => hit.stored.preference())
  winners
}

// Compares each hit with the winners before it. If any hit is a strict instance of it, one of those
// is.
fn Index.winners_by_pairs(self, take hits: List<Hit<S, Outcome>>) -> List<Hit<S, Outcome>> {
  proved require @are_ranked_hits(hits)
  claim are_winners(old hits, (old hits).size, result)

  var winners = List<Hit<S, Outcome>>(), starts = List<Int>()
  for at, hit in take hits {
    proof next_hit_is_judged(self, old hits, at, winners)
    if not @is_beaten(hit, winners, edit starts) { winners.push(hit) }
  }

  winners
}

inline fn Index.is_beaten(
  self,
  hit: Hit<S, Outcome>,
  winners: [Hit<S, Outcome>],
  edit starts: List<Int>,
) -> Bool {
  proved require @trie.is_hit(hit)
    and every winner in winners { @trie.is_hit(winner) and winner.leaf.id != hit.leaf.id }
  claim result == has_instance(winners, hit.stored.pattern)

  for winner in winners {
    if @is_narrower(winner, hit, edit starts) { return true }
  }

  false
}

// `starts` is scratch space.
inline fn Index.is_narrower(
  self,
  hit: Hit<S, Outcome>,
  other: Hit<S, Outcome>,
  edit starts: List<Int>,
) -> Bool {
  proved require @trie.is_hit(hit) and @trie.is_hit(other)
  claim result == is_strict_instance(hit.stored.pattern, other.stored.pattern)

  proof stored_instance_is_strict(self, hit, other)
  if hit.stored.specificity <= other.stored.specificity { return false }

  general: ProofOnly<Term<S>> = proof_only(other.stored.pattern)
  specific: ProofOnly<Term<S>> = proof_only(hit.stored.pattern)
  generalizes(@symbols, @trie.key(other.leaf), general, @trie.key(hit.leaf), specific, edit starts)
}

// Adds the ids of a pattern's generalizations.
inline fn rule_out<S: Key + Copy + Owned, Outcome: Owned>(
  index: ProofOnly<Index<S, Outcome>>,
  pattern: ProofOnly<Term<S>>,
  generals: [Hit<S, Outcome>],
  edit ids: Set<i32>,
) {
  proved require index.are_all_hits(pattern, generals)
  claim every hit: Hit<S, Outcome> {
    if index.trie.is_hit(hit) {
      ids.has(hit.leaf.id)
        == ((old ids).has(hit.leaf.id) or is_instance(pattern, hit.stored.pattern))
    }
  }

  for at, general in generals {
    invariant every id: i32 {
      ids.has(id) == ((old ids).has(id) or any done in 0..at { generals[done].leaf.id == id })
    }

    ids.add(general.leaf.id)
  }
}
