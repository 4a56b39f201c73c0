// Orders a subject's matches by priority, without putting any ahead of its own strict instance.
//
// Each place goes to the preferred match among those whose strict instances all have their places.

part of patterntree

// The lower one is preferred. Subtracting from -1 reverses the priorities, and can't overflow.
fn Stored.preference(self) -> (Int, Int, Int) { (-1 - @priority, -@specificity, @sequence) }

// Takes the hits by rank, so each one's strict instances are placed before it is, and placing it
// doesn't change the order of the others.
fn Index.ordered_hits(self, subject: Term<S>) -> List<Hit<S, Outcome>> {
  from self

  hits = @ranked_hits(subject)
  if hits.all(hit => hit.stored.priority == hits[0].stored.priority) { return hits }

  // `lows` has the lowest priority up to each place.
  var ordered = List<Hit<S, Outcome>>(), lows = List<Int>(), starts = List<Int>()
  for hit in take hits {
    place = @place_for(hit, ordered, lows, edit starts)
    priority = hit.stored.priority
    lows.insert(place, if place == 0 { priority } else { min(lows[place - 1], priority) })
    ordered.insert(place, hit)
  }

  ordered
}

// Finds the first hit with a lower priority that comes after all of this one's strict instances.
inline fn Index.place_for(
  self,
  hit: Hit<S, Outcome>,
  ordered: [Hit<S, Outcome>],
  lows: [Int],
  edit starts: List<Int>,
) -> Int {
  var place: Int = ordered.size
  for at, other in reverse ordered {
    if lows[at] >= hit.stored.priority or @is_narrower(other, hit, edit starts) { break }
    if other.stored.priority < hit.stored.priority { place = at }
  }

  place
}

// No winner is an instance of another, so these go by preference alone.
fn Index.ordered_winners(self, subject: Term<S>) -> List<Hit<S, Outcome>> {
  from self

  var winners = @winners(@ranked_hits(subject))
  winners.sort_by(hit => hit.stored.preference())
  winners
}
