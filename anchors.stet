// Finds a subject's matches by their rarest symbols, where the trie would be slow.
//
// The trie reads from left to right, so it follows every pattern whose beginning matches, even if a
// later symbol rules out nearly all of them. But a pattern only matches a subject that has all of
// its symbols. So each is filed under its rarest one, which is its anchor.

part of trie

// These are only good until the trie changes. A pattern with no symbol is under `fresh`.
pub type Anchors { leaves: Map<Step, List<Leaf>> }

// The walk may back up this often before the subject's anchors are looked up, and then this often
// for each pattern that they have.
const first_budget = 16
const budget_per_candidate = 2

internal fn Trie.anchors<T: Owned, S: Key + Copy + Owned>(self, symbols: Symbols<S>) -> Anchors {
  proved require @is_valid() and symbols.is_valid()
  claim @is_anchored_by(result)

  var anchors = Anchors { leaves: Map() }
  var search = @search(symbols, [fresh])
  _ = @advance(symbols, [fresh], edit search, Int.max_value())
  for leaf in search.found {
    var anchor = fresh
    for step in @key(leaf) {
      if not is_variable(step) and (anchor == fresh or symbols.is_rarer(step, anchor)) {
        anchor = step
      }
    }

    anchors.leaves.get_or_insert(anchor, []).push(leaf)
  }

  anchors
}

// Finds the leaves that match, in no particular order.
internal fn Trie.anchored_generalizations<T: Owned, S: Key + Copy + Owned>(
  self,
  symbols: Symbols<S>,
  anchors: Anchors,
  subject: Term<S>,
) -> List<Hit<T>> {
  from self
  proved require @is_valid() and symbols.is_valid() and @is_anchored_by(anchors)
  claim @are_generalizations(symbols, subject, result)

  if @generalizations(symbols, subject, first_budget) is some(hits) { return hits }

  steps = anchors_in(symbols, subject)
  count = steps.keys().sum(step => anchors.group(step).size)
  if @generalizations(symbols, subject, count * budget_per_candidate) is some(hits) { return hits }

  var candidates = Set<Leaf>()
  for step in steps { candidates.extend(anchors.group(step)) }
  @matching(symbols, candidates.keys(), subject)
}

fn Anchors.group(self, anchor: Step) -> [Leaf] { @leaves.get(anchor) else [] }

// Every anchor that a match for this subject could have.
fn anchors_in<S: Key + Copy + Owned>(symbols: Symbols<S>, subject: Term<S>) -> Set<Step> {
  proved require symbols.is_valid()

  var steps = Set.of([fresh])
  for term in subject.subterms() {
    if term is :symbol(symbol, children) { steps.add(symbols.find(symbol, children.size)) }
  }

  steps
}

// Tries each of these leaves in turn.
fn Trie.matching<T: Owned, S: Key + Copy + Owned>(
  self,
  symbols: Symbols<S>,
  leaves: [Leaf],
  subject: Term<S>,
) -> List<Hit<T>> {
  from self

  var reader = Reader.new(symbols, subject), hits = List<Hit<T>>()
  for leaf in leaves {
    if reader.fits(@key(leaf), 0, whole) { hits.push(Hit { leaf, stored: @value(leaf) }) }
  }

  hits
}

// The claims above are written in these words, which are never compiled.

// Whether these are stored leaves, and each one is under an anchor that its key could have.
pub spec fn Trie.is_anchored_by(self, anchors: Anchors) -> Bool {
  (every anchor: Step {
    every leaf in anchors.group(anchor) { @has(leaf) }
  })
    and every id, row in @rows {
      row.block == 0 or any anchor: Step {
        can_anchor(anchor, row.key) and any leaf in anchors.group(anchor) { leaf.id == id }
      }
    }
}

spec fn can_anchor(anchor: Step, key: [Step]) -> Bool {
  anchor == fresh or (anchor >= 0 and key.has(anchor))
}
