// Proves that `substitute` builds the right term, from its last subterm to its first.

part of terms

// The whole subtrees that are left after this many subterms have been read.
spec fn remaining<S: Key + Copy + Owned>(term: Term<S>, count: Int) -> [Term<S>] {
  decreases max(count, 0)

  if count <= 0 { return [term] }

  before = remaining(term, count - 1)
  if before.size == 0 { [] } else { before[0].children() + before[1..] }
}

proof fn remaining_is_the_rest<S: Key + Copy + Owned>(term: Term<S>, count: Int) {
  require 0 <= count <= preorder(term).size
  decreases count
  claim preorders(remaining(term, count)) == preorder(term)[count..]
  claim if count < preorder(term).size {
    remaining(term, count).size > 0 and remaining(term, count)[0] == preorder(term)[count]
  } else {
    remaining(term, count).size == 0
  }

  if count > 0 { remaining_is_the_rest(term, count - 1) }
  left = remaining(term, count)
  prove preorders(left) == preorder(term)[count..]
  prove left.size == 0 or preorders(left) == preorder(left[0]) + preorders(left[1..])
}

// `built` is a stack, so it has the first term's copy last.
spec fn are_filled_in<S: Key + Copy + Owned>(
  terms: [Term<S>],
  bindings: Bindings<S>,
  built: [Term<S>],
) -> Bool {
  built.size == terms.size
    and every at in 0..terms.size { fills_in(terms[at], bindings, built[built.size - 1 - at]) }
}
