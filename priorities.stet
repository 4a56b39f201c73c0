// Orders a subject's matches by priority, without putting any ahead of its own strict instance.
//
// Each place goes to the preferred match among those whose strict instances all have their places.

part of patterntree

// The lower one is preferred. Subtracting from -1 reverses the priorities, and can't overflow.
fn Stored.preference(self) -> (Int, Int, Int) { (-1 - @priority, -@specificity, @sequence) }

// Takes the hits by rank, so each one's strict instances are placed before it is, and placing it
// doesn't change the order of the others.
fn Index.ordered_hits(self, subject: Term<S>) -> List<Hit<S, Outcome>> {
  from self
  claim @are_all_hits(subject, result) and are_placed(result)

  hits = @ranked_hits(subject)
  spec all = hits
  if hits.all(hit => hit.stored.priority == hits[0].stored.priority) { return hits }

  // `lows` has the lowest priority up to each place.
  var ordered = List<Hit<S, Outcome>>(), lows = List<Int>(), starts = List<Int>()
  for at, hit in take hits {
    invariant are_placed(ordered) and are_lows(lows, ordered) and are_the_first(all, at, ordered)

    place = @place_for(hit, ordered, lows, edit starts)
    spec before = ordered
    priority = hit.stored.priority
    lows.insert(place, if place == 0 { priority } else { min(lows[place - 1], priority) })
    ordered.insert(place, hit)
    proof placing_keeps_the_order(self, before, hit, place, ordered)
    proof placing_adds_one(all, at, before, place, ordered)
  }

  ordered
}

// Finds the first hit with a lower priority that comes after all of this one's strict instances.
inline fn Index.place_for(
  self,
  hit: Hit<S, Outcome>,
  ordered: [Hit<S, Outcome>],
  lows: [Int],
  edit starts: List<Int>,
) -> Int {
  proved require @trie.is_hit(hit) and every other in ordered { @trie.is_hit(other) }
  proved require are_lows(lows, ordered)
  claim is_place_for(hit, ordered, result)

  var place: Int = ordered.size
  for at, other in reverse ordered {
    invariant at <= place <= ordered.size
      and (place == ordered.size or ordered[place].stored.priority < hit.stored.priority)
    invariant every seen in at..ordered.size {
      not is_strict_instance(ordered[seen].stored.pattern, hit.stored.pattern)
        and (seen >= place or ordered[seen].stored.priority >= hit.stored.priority)
    }

    if lows[at] >= hit.stored.priority or @is_narrower(other, hit, edit starts) { break }
    if other.stored.priority < hit.stored.priority { place = at }
  }

  place
}
