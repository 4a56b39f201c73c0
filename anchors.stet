// Finds a subject's matches by their rarest symbols, where the trie would be slow.
//
// The trie reads from left to right, so it follows every pattern whose beginning matches, even if a
// later symbol rules out nearly all of them. But a pattern only matches a subject that has all of
// its symbols. So each is filed under its rarest one, which is its anchor.

part of trie

// These are only good until the trie changes. A pattern with no symbol is under `fresh`.
pub type Anchors { leaves: Map<Step, List<Leaf>> }

// The walk may back up this often before the subject's anchors are looked up, and then this often
// for each pattern that they have.
const first_budget = 16
const budget_per_candidate = 2

internal fn Trie.anchors<T: Owned, S: Key + Copy + Owned>(self, symbols: Symbols<S>) -> Anchors {
  proved require @is_valid() and symbols.is_valid() and @has_keys(symbols)
  claim @is_anchored_by(result)

  // A lone variable generalizes every pattern.
  var search = @search(symbols, [fresh])
  _ = @advance(symbols, [fresh], edit search, Int.max_value())
  proof lone_variable_finds_every_leaf(self, symbols, search.found)
  var anchors = Anchors { leaves: Map() }
  for at, leaf in search.found {
    invariant @has_leaves_of(anchors)
    invariant every done in 0..at { @is_filed(anchors, search.found[done].id) }

    anchors.add(anchor_of(symbols, @key(leaf)), leaf)
  }

  anchors
}

fn anchor_of<S: Key + Copy + Owned>(symbols: Symbols<S>, key: [Step]) -> Step {
  claim can_anchor(result, key)

  var anchor = fresh
  for step in key {
    invariant can_anchor(anchor, key)

    if not is_variable(step) and (anchor == fresh or symbols.is_rarer(step, anchor)) {
      anchor = step
    }
  }

  anchor
}

fn Anchors.add(edit self, anchor: Step, leaf: Leaf) {
  claim @group(anchor) == (old self).group(anchor) + [leaf]
  claim every other: Step { other == anchor or @group(other) == (old self).group(other) }

  @leaves.get_or_insert(anchor, []).push(leaf)
}

fn Anchors.group(self, anchor: Step) -> [Leaf] { @leaves.get(anchor) else [] }

// Finds the leaves that match, in no particular order.
internal fn Trie.anchored_generalizations<T: Owned, S: Key + Copy + Owned>(
  self,
  symbols: Symbols<S>,
  anchors: Anchors,
  subject: Term<S>,
) -> List<Hit<T>> {
  from self
  proved require @is_valid() and symbols.is_valid() and @is_anchored_by(anchors)
  claim @are_generalizations(symbols, subject, result)

  if @generalizations_within(symbols, subject, first_budget) is some(hits) { return hits }

  steps = anchors_in(symbols, subject)
  count = steps.keys().sum(step => anchors.group(step).size)
  if @generalizations_within(symbols, subject, count * budget_per_candidate) is some(hits) {
    return hits
  }

  candidates = anchors.leaves_under(steps)
  proof fitting_keys_are_candidates(self, symbols, anchors, subject, steps, candidates)
  @generalizations_among(symbols, candidates, subject)
}

type OverBudget {}

// Walks the trie, but gives up if it would have to back up more than `budget` times.
fn Trie.generalizations_within<T: Owned, S: Key + Copy + Owned>(
  self,
  symbols: Symbols<S>,
  subject: Term<S>,
  budget: Int,
) -> List<Hit<T>>? {
  from self
  proved require @is_valid() and symbols.is_valid()
  claim if result is some(hits) { @are_generalizations(symbols, subject, hits) }

  var backups = 0
  @generalizations(symbols, subject, () => {
    if backups == budget { fail OverBudget {} }
    backups += 1
  }) catch _ {
    none
  }
}

// Gives every anchor that a match for this subject could have.
fn anchors_in<S: Key + Copy + Owned>(symbols: Symbols<S>, subject: Term<S>) -> Set<Step> {
  proved require symbols.is_valid()
  claim has_anchors_of(symbols, subject, result)

  var steps = Set.of([fresh])
  for at, term in subject.subterms() {
    invariant steps.has(fresh) and every done in 0..at {
      preorder(subject)[done] is :variable(_) or steps.has(symbols.code_at(preorder(subject)[done]))
    }

    if term is :symbol(symbol, children) { steps.add(symbols.find(symbol, children.size)) }
  }

  steps
}

fn Anchors.leaves_under(self, steps: Set<Step>) -> List<Leaf> {
  claim result.all_distinct(leaf => leaf)
  claim every leaf: Leaf {
    result.has(leaf) == any step: Step { steps.has(step) and @group(step).has(leaf) }
  }

  Set.of(steps.keys().flat_map(step => copy @group(step))).keys()
}

// Tries each candidate in turn. They have to include every key that fits.
fn Trie.generalizations_among<T: Owned, S: Key + Copy + Owned>(
  self,
  symbols: Symbols<S>,
  candidates: [Leaf],
  subject: Term<S>,
) -> List<Hit<T>> {
  from self
  proved require @is_valid() and symbols.is_valid()
  proved require candidates.all_distinct(leaf => leaf) and every leaf in candidates { @has(leaf) }
  proved require every id in 0..@rows.size {
    if @fits(symbols, id, subject) {
      any leaf in candidates { leaf.id == id }
    }
  }

  claim @are_generalizations(symbols, subject, result)

  var reader = Reader.new(symbols, subject), hits = List<Hit<T>>()
  spec start = reader
  for at, leaf in candidates {
    // No leaf is found twice, and each candidate so far that fits has been found.
    invariant every id in 0..@rows.size { hit_count(hits, id) <= 1 }
    invariant every later in at..candidates.size { hit_count(hits, candidates[later].id) == 0 }
    invariant every done in 0..at {
      if @fits(symbols, candidates[done].id, subject) { hit_count(hits, candidates[done].id) == 1 }
    }

    key = @key(leaf)
    proof reading_is_kept(start, reader, [], 0, whole)
    if reader.fits(key, 0, whole) { hits.push(Hit { leaf, stored: @value(leaf) }) }
  }

  hits
}

// The claims above are written in these words, which are never compiled.

// Whether each stored key is some pattern's.
pub spec fn Trie.has_keys<T: Owned, S: Key + Copy + Owned>(self, symbols: Symbols<S>) -> Bool {
  every row in @rows {
    row.block == 0 or any pattern: Term<S> { is_key_of(symbols, row.key, pattern) }
  }
}

// Whether these are just the stored leaves, and each is under an anchor that its key can have.
pub spec fn Trie.is_anchored_by(self, anchors: Anchors) -> Bool {
  @has_leaves_of(anchors) and every id, row in @rows { row.block == 0 or @is_filed(anchors, id) }
}

spec fn Trie.has_leaves_of(self, anchors: Anchors) -> Bool {
  every anchor: Step {
    every leaf in anchors.group(anchor) { @has(leaf) }
  }
}

spec fn Trie.is_filed(self, anchors: Anchors, id: Int) -> Bool {
  0 <= id < @rows.size and any anchor: Step {
    can_anchor(anchor, @rows[id].key) and any leaf in anchors.group(anchor) { leaf.id == id }
  }
}

spec fn can_anchor(anchor: Step, key: [Step]) -> Bool {
  anchor == fresh or (anchor >= 0 and key.has(anchor))
}

spec fn has_anchors_of<S: Key + Copy + Owned>(
  symbols: Symbols<S>,
  subject: Term<S>,
  steps: Set<Step>,
) -> Bool {
  steps.has(fresh)
    and every term in preorder(subject) { term is :variable(_) or steps.has(symbols.code_at(term)) }
}
