// Works out the report of ambiguities, from the pairs of stored patterns that overlap.

part of patterntree

type Unstored<S: Key + Copy + Owned> { overlap: Term<S>, specificity: Int }

fn Index.report(self) -> List<Ambiguity<S, Outcome>> fails OverlapTooLarge<S> {
  claim if succeeds { @are_sound(result) }

  // Making anchors reads every pattern, which only pays because the report searches many times.
  proof parts_are_valid(@parts())
  proof own_symbols_keep_keys(@parts())
  anchors = @trie.anchors(@symbols)

  var ambiguities = List<Ambiguity<S, Outcome>>()
  for Unstored { overlap: term, .. } in take @unstored_overlaps(anchors) {
    invariant @are_sound(ambiguities)

    rivals = @rivals(term, anchors)
    ambiguities.push(Ambiguity { overlap: term, rivals })
  }

  ambiguities
}

// Lists each overlap that isn't stored once, in the report's order.
fn Index.unstored_overlaps(self, anchors: Anchors) -> List<Unstored<S>> fails OverlapTooLarge<S> {
  proved require @trie.is_anchored_by(anchors)
  claim if succeeds {
    every each in result { @rule_for(each.overlap) is none }
  }

  var oldest_first = @trie.stored_values()
  oldest_first.sort_by_int(stored => stored.sequence)
  var graph = Graph<S>.new(), patterns = List<Side<S>>()
  for stored in oldest_first { patterns.push(graph.add(@symbols, stored.pattern)) }

  pairs = overlapping_pairs(edit graph, @symbols, patterns, id => {
    generals = @anchored_hits(oldest_first[id].pattern, anchors)
    Set.of(generals.map(hit => pattern_id(oldest_first, hit.stored)))
  })

  // Overlaps that differ only in their variables' names have the same steps.
  var seen = Set<List<Step>>(), found = List<Unstored<S>>()
  for pair in pairs {
    invariant every each in found { @rule_for(each.overlap) is none }

    term = write_overlap_term(edit graph, patterns[pair.older], patterns[pair.newer])
    Lookup { shape, leaf } = @look_up(term)
    if leaf is none and seen.add(shape.steps) {
      found.push(Unstored { overlap: term, specificity: shape.specificity })
    }
  }

  // The sort is stable, so ties stay in the order of their first pairs.
  found.sort_by_int(each => -each.specificity)
  found
}

// The search for pairs knows a pattern by its index in `oldest_first`. That isn't its sequence,
// since removed patterns leave gaps in those, but a binary search for the sequence finds it.
fn pattern_id<S: Key + Copy + Owned, Outcome: Owned>(
  oldest_first: [read Stored<S, Outcome>],
  stored: Stored<S, Outcome>,
) -> PatternId {
  i32(oldest_first.partition_point(each => each.sequence < stored.sequence))
}

// Does the work of `most_specific` without the bindings, which would borrow the subject.
fn Index.rivals(self, subject: Term<S>, anchors: Anchors) -> List<Entry<S, Outcome>> {
  from self
  proved require @trie.is_anchored_by(anchors)
  claim @are_rivals(result, subject)

  var contest = @contest(proof_only(subject), @anchored_hits(subject, anchors))
  while contest.next_winner() is some(pattern) {
    invariant contest.is_for(self, subject)

    contest.admit(@anchored_hits(pattern, anchors))
  }

  winners = contest.finish()
  prove every hit in winners {
    @gives(hit.stored.pattern, hit.stored.outcome)
      and @sequence_of(hit.stored.pattern) == hit.stored.sequence
      and @priority_of(hit.stored.pattern) == hit.stored.priority
  } by {
    stored_is_known(@parts(), hit.leaf.id)
  }

  proof preferred_hits_are_in_order(self, winners)
  winners.map(hit => hit.stored.entry())
}

// Finds what `Index.hits` does, with the help of the anchors.
fn Index.anchored_hits(self, subject: Term<S>, anchors: Anchors) -> List<Hit<S, Outcome>> {
  from self
  proved require @trie.is_anchored_by(anchors)
  claim @are_distinct_hits(subject, result)

  hits = @trie.anchored_generalizations(@symbols, anchors, subject)
  proof accepted_keys_are_the_matches(self, subject, hits)
  hits
}

// The claims above are written in these words, which are never compiled.

spec fn Index.are_sound(self, ambiguities: [Ambiguity<S, Outcome>]) -> Bool {
  every found in ambiguities {
    @rule_for(found.overlap) is none and @are_rivals(found.rivals, found.overlap)
  }
}
