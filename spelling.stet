// The words for what a list of steps says about a term. None of this is compiled.

import ./meaning { preorder, preorders }
import ./shapes { Step, fresh }
import ./symbols { Symbols, unknown }
import ./terms { Term }

// Whether these are the pattern's steps.
pub spec fn spells<S: Key + Copy + Owned>(
  symbols: Symbols<S>,
  steps: [Step],
  pattern: Term<S>,
) -> Bool {
  opaque

  steps.size == preorder(pattern).size and spells_start(symbols, steps, preorder(pattern))
}

// Whether the steps are those of a pattern whose symbols all have codes.
pub spec fn is_key_of<S: Key + Copy + Owned>(
  symbols: Symbols<S>,
  steps: [Step],
  pattern: Term<S>,
) -> Bool {
  spells(symbols, steps, pattern) and not steps.has(unknown)
}

pub spec fn spells_start<S: Key + Copy + Owned>(
  symbols: Symbols<S>,
  steps: [Step],
  subterms: [Term<S>],
) -> Bool {
  steps.size <= subterms.size
    and every at in 0..steps.size { is_step_for(symbols, steps, subterms, at) }
}

pub spec fn is_step_for<S: Key + Copy + Owned>(
  symbols: Symbols<S>,
  steps: [Step],
  subterms: [Term<S>],
  at: Int,
) -> Bool {
  require 0 <= at < steps.size <= subterms.size

  step = steps[at]
  if subterms[at] is :symbol(_, _) { return step >= 0 and step == symbols.code_at(subterms[at]) }
  if step == fresh {
    return every earlier in 0..at { subterms[earlier] != subterms[at] }
  }

  first = -1 - step
  0 < first < at and steps[first] == fresh and subterms[first] == subterms[at]
}

// The subtrees that are still to be read after `count` steps. A symbol's step goes into a subtree,
// and a variable's skips it.
pub spec fn unread<S: Key + Copy + Owned>(
  steps: [Step],
  count: Int,
  subject: Term<S>,
) -> [Term<S>] {
  decreases max(count, 0)

  if count <= 0 { return [subject] }

  before = unread(steps, count - 1, subject)
  if before.size == 0 or count > steps.size { return [] }
  if steps[count - 1] < 0 { before[1..] } else { children_of(before[0]) + before[1..] }
}

pub spec fn children_of<S: Key + Copy + Owned>(term: Term<S>) -> [Term<S>] {
  if term is :symbol(_, children) { children } else { [] }
}

// Whether the step at this position accepts the subtree that it reads, if it has one to read.
pub spec fn accepts<S: Key + Copy + Owned>(
  symbols: Symbols<S>,
  steps: [Step],
  at: Int,
  subject: Term<S>,
) -> Bool {
  require 0 <= at < steps.size

  here = unread(steps, at, subject)
  if here.size == 0 or steps[at] == fresh { return true }
  if steps[at] >= 0 { return symbols.code_at(here[0]) == steps[at] }

  first = -1 - steps[at]
  first >= at or unread(steps, first, subject).first() == here[0]
}

// Whether the first `count` steps accept the subject.
pub spec fn accept<S: Key + Copy + Owned>(
  symbols: Symbols<S>,
  steps: [Step],
  count: Int,
  subject: Term<S>,
) -> Bool {
  count <= steps.size and every at in 0..count { accepts(symbols, steps, at, subject) }
}

// Whether every step has a subtree to read, and accepts it.
pub spec fn fit<S: Key + Copy + Owned>(
  symbols: Symbols<S>,
  steps: [Step],
  subject: Term<S>,
) -> Bool {
  every at in 0..steps.size { fits_at(symbols, steps, at, subject) }
}

pub spec fn fits_at<S: Key + Copy + Owned>(
  symbols: Symbols<S>,
  steps: [Step],
  at: Int,
  subject: Term<S>,
) -> Bool {
  require 0 <= at < steps.size

  here = unread(steps, at, subject)
  here.size > 0
    and -1 - steps[at] < max(at, 1)
    and (steps[at] < 0 or here[0] is :symbol(_, _))
    and accepts(symbols, steps, at, subject)
}

// Whether a list of subterms has those of these terms, one after another, from this position on.
pub spec fn lie_at<S: Key + Copy + Owned>(all: [Term<S>], at: Int, terms: [Term<S>]) -> Bool {
  opaque

  0 <= at <= all.size - preorders(terms).size
    and all[at..at + preorders(terms).size] == preorders(terms)
}
