// Proves that a subject has the anchor of each key that fits it, so that none is missed.

part of trie

proof fn lone_variable_finds_every_leaf<T: Owned, S: Key + Copy + Owned>(
  trie: Trie<T>,
  symbols: Symbols<S>,
  found: [Leaf],
) {
  require trie.has_keys(symbols), trie.has_found(symbols, [fresh], found)
  claim every id, row in trie.rows {
    row.block == 0 or any leaf in found { leaf.id == id }
  }
}

proof fn unread_terms_are_subterms<S: Key + Copy + Owned>(
  key: [Step],
  count: Int,
  subject: Term<S>,
) {
  require count >= 0
  decreases count
  claim every term in unread(key, count, subject) {
    every inner in preorder(term) { preorder(subject).has(inner) }
  }

  if count > 0 { unread_terms_are_subterms(key, count - 1, subject) }
}

proof fn subject_has_the_anchor<S: Key + Copy + Owned>(
  symbols: Symbols<S>,
  key: [Step],
  subject: Term<S>,
  steps: Set<Step>,
) {
  require fit(symbols, key, subject), has_anchors_of(symbols, subject, steps)
  claim every at in 0..key.size { key[at] < 0 or steps.has(key[at]) } by {
    unread_terms_are_subterms(key, at, subject)
  }
}

proof fn fitting_keys_are_candidates<T: Owned, S: Key + Copy + Owned>(
  trie: Trie<T>,
  symbols: Symbols<S>,
  anchors: Anchors,
  subject: Term<S>,
  steps: Set<Step>,
  candidates: [Leaf],
) {
  require trie.is_anchored_by(anchors), has_anchors_of(symbols, subject, steps)
  require every step: Step {
    if steps.has(step) {
      every leaf in anchors.group(step) { candidates.has(leaf) }
    }
  }

  claim every id in 0..trie.rows.size {
    if trie.fits(symbols, id, subject) {
      any leaf in candidates { leaf.id == id }
    }
  } by {
    subject_has_the_anchor(symbols, trie.rows[id].key, subject, steps)
  }
}
