// Picks the matches that no other match is a strict instance of.

part of patterntree

// With more hits than this, comparing them in pairs could be slower than searching the tree again.
const max_hits_to_pair = 32

// The hits have to be ranked, and stay in that order.
fn Index.winners(self, take hits: List<Hit<S, Outcome>>) -> List<Hit<S, Outcome>> {
  proved require is_descending(hits)
  claim is_descending(result)

  if hits.size <= 1 { return hits }
  if hits.size <= max_hits_to_pair { @winners_by_pairs(hits) } else { @winners_by_search(hits) }
}

// Compares each hit with the winners before it. If any hit is a strict instance of it, one of those
// is.
fn Index.winners_by_pairs(self, take hits: List<Hit<S, Outcome>>) -> List<Hit<S, Outcome>> {
  proved require is_descending(hits)
  claim is_descending(result)

  var winners = List<Hit<S, Outcome>>(), starts = List<Int>()
  for hit in take hits {
    if not @is_beaten(hit, winners, edit starts) { winners.push(hit) }
  }

  winners
}

inline fn Index.is_beaten(
  self,
  hit: Hit<S, Outcome>,
  winners: [Hit<S, Outcome>],
  edit starts: List<Int>,
) -> Bool {
  key = @trie.key(hit.leaf)
  general: ProofOnly<Term<S>> = proof_only(hit.stored.pattern)
  for winner in winners {
    if winner.stored.specificity <= hit.stored.specificity { continue }

    specific: ProofOnly<Term<S>> = proof_only(winner.stored.pattern)
    if generalizes(@symbols, key, general, @trie.key(winner.leaf), specific, edit starts) {
      return true
    }
  }

  false
}

// Searches the tree for each winner's generalizations, which come after it.
fn Index.winners_by_search(self, take hits: List<Hit<S, Outcome>>) -> List<Hit<S, Outcome>> {
  proved require is_descending(hits)
  claim is_descending(result)

  lowest = hits.last()?.stored.specificity
  var winners = List<Hit<S, Outcome>>(), ruled_out = Set<i32>()
  for hit in take hits {
    if ruled_out.has(hit.leaf.id) { continue }
    if hit.stored.specificity != lowest {
      for general in @hits(hit.stored.pattern) { ruled_out.add(general.leaf.id) }
    }

    winners.push(hit)
  }

  winners
}
