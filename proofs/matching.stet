// Proves that a pattern's steps accept exactly its instances, and that two patterns have the same
// steps exactly when they differ only in their variables' names.

import ../meaning { Substitution, is_instance, is_renaming, preorder, preorders, turns_into }
import ../shapes { Step, fresh }
import ../spelling {
  accept, accepts, children_of, fit, fits_at, is_key_of, is_step_for, lie_at, spells, unread,
}
import ../symbols { Symbols, code_tells_roots_apart, unknown }
import ../terms { Term }

pub proof fn first_lies_there<S: Key + Copy + Owned>(all: [Term<S>], at: Int, terms: [Term<S>]) {
  require lie_at(all, at, terms), terms.size > 0

  spec inside = children_of(terms[0]) + terms[1..]
  claim 0 <= at < all.size and all[at] == terms[0]
  claim lie_at(all, at + 1, inside) and preorders(inside).size == preorders(terms).size - 1
  claim lie_at(all, at + preorder(terms[0]).size, terms[1..])
  claim preorders(terms[1..]).size == preorders(terms).size - preorder(terms[0]).size
  claim lie_at(all, at, [terms[0]]) and lie_at(all, at + 1, children_of(terms[0]))

  prove preorders(terms) == preorder(terms[0]) + preorders(terms[1..])
}

pub proof fn whole_lies_at_the_start<S: Key + Copy + Owned>(term: Term<S>) {
  claim lie_at(preorder(term), 0, [term]) and preorders([term]) == preorder(term)
}

proof fn reads_up_to<S: Key + Copy + Owned>(
  symbols: Symbols<S>,
  steps: [Step],
  pattern: Term<S>,
  count: Int,
) {
  require spells(symbols, steps, pattern), 0 <= count <= steps.size
  decreases count
  claim lie_at(preorder(pattern), count, unread(steps, count, pattern))
  claim preorders(unread(steps, count, pattern)).size == steps.size - count

  if count == 0 {} else {
    reads_up_to(symbols, steps, pattern, count - 1)
    first_lies_there(preorder(pattern), count - 1, unread(steps, count - 1, pattern))
  }
}

// Each of a pattern's steps reads the subterm that it was made from.
pub proof fn step_reads_its_subterm<S: Key + Copy + Owned>(
  symbols: Symbols<S>,
  steps: [Step],
  pattern: Term<S>,
  at: Int,
) {
  require spells(symbols, steps, pattern), 0 <= at < steps.size
  claim steps.size == preorder(pattern).size and is_step_for(symbols, steps, preorder(pattern), at)
  claim unread(steps, at, pattern).size > 0
    and unread(steps, at, pattern)[0] == preorder(pattern)[at]
  claim lie_at(preorder(pattern), at, [preorder(pattern)[at]])

  reads_up_to(symbols, steps, pattern, at)
  first_lies_there(preorder(pattern), at, unread(steps, at, pattern))
}

pub proof fn steps_fit_their_pattern<S: Key + Copy + Owned>(
  symbols: Symbols<S>,
  steps: [Step],
  pattern: Term<S>,
) {
  require spells(symbols, steps, pattern)
  claim fit(symbols, steps, pattern) and steps.size == preorder(pattern).size
  claim unread(steps, steps.size, pattern).size == 0

  reads_up_to(symbols, steps, pattern, steps.size)
  prove every at in 0..steps.size { fits_at(symbols, steps, at, pattern) } by {
    step_reads_its_subterm(symbols, steps, pattern, at)
    if steps[at] < fresh {
      step_reads_its_subterm(symbols, steps, pattern, -1 - steps[at])
    }
  }
}

pub spec fn turn_into<S: Key + Copy + Owned>(
  generals: [Term<S>],
  by_name: Substitution<S>,
  specifics: [Term<S>],
) -> Bool {
  generals.size == specifics.size
    and every at in 0..generals.size { turns_into(generals[at], by_name, specifics[at]) }
}

pub proof fn turns_into_one_term<S: Key + Copy + Owned>(
  general: Term<S>,
  by_name: Substitution<S>,
  a: Term<S>,
  b: Term<S>,
) {
  require turns_into(general, by_name, a), turns_into(general, by_name, b)
  claim a == b

  if general is :symbol(_, children) {
    prove every at in 0..children.size { children_of(a)[at] == children_of(b)[at] } by {
      turns_into_one_term(children[at], by_name, children_of(a)[at], children_of(b)[at])
    }
  }
}

pub proof fn instance_is_read_alike<S: Key + Copy + Owned>(
  symbols: Symbols<S>,
  steps: [Step],
  general: Term<S>,
  by_name: Substitution<S>,
  specific: Term<S>,
  count: Int,
) {
  require fit(symbols, steps, general),
    turns_into(general, by_name, specific),
    0 <= count <= steps.size
  decreases count
  claim turn_into(unread(steps, count, general), by_name, unread(steps, count, specific))

  if count > 0 {
    instance_is_read_alike(symbols, steps, general, by_name, specific, count - 1)
  }
}

proof fn substitution_still_fits<S: Key + Copy + Owned>(
  symbols: Symbols<S>,
  steps: [Step],
  general: Term<S>,
  by_name: Substitution<S>,
  specific: Term<S>,
) {
  require fit(symbols, steps, general), turns_into(general, by_name, specific)
  claim fit(symbols, steps, specific)

  prove every at in 0..steps.size { fits_at(symbols, steps, at, specific) } by {
    instance_is_read_alike(symbols, steps, general, by_name, specific, at)
    here = unread(steps, at, specific)[0]
    if steps[at] < fresh {
      first = -1 - steps[at]
      instance_is_read_alike(symbols, steps, general, by_name, specific, first)
      turns_into_one_term(
        unread(steps, at, general)[0],
        by_name,
        unread(steps, first, specific)[0],
        here,
      )
    }
  }
}

pub proof fn instance_still_fits<S: Key + Copy + Owned>(
  symbols: Symbols<S>,
  steps: [Step],
  general: Term<S>,
  specific: Term<S>,
) {
  require fit(symbols, steps, general), is_instance(specific, general)
  claim fit(symbols, steps, specific)

  prove every by_name: Substitution<S> {
    if turns_into(general, by_name, specific) { fit(symbols, steps, specific) }
  } by {
    substitution_still_fits(symbols, steps, general, by_name, specific)
  }
}

pub proof fn accepted_keeps_pace<S: Key + Copy + Owned>(
  symbols: Symbols<S>,
  steps: [Step],
  pattern: Term<S>,
  subject: Term<S>,
  count: Int,
) {
  require symbols.is_valid(), is_key_of(symbols, steps, pattern)
  require accept(symbols, steps, count, subject), count >= 0
  decreases count
  claim unread(steps, count, subject).size == unread(steps, count, pattern).size

  if count > 0 {
    at = count - 1
    accepted_keeps_pace(symbols, steps, pattern, subject, at)
    step_reads_its_subterm(symbols, steps, pattern, at)
  }
}

// Gives each variable among the first `count` positions the subtree where it first appears.
spec fn solution<S: Key + Copy + Owned>(
  steps: [Step],
  pattern: Term<S>,
  subject: Term<S>,
  count: Int,
) -> Substitution<S> {
  decreases max(count, 0)

  if count <= 0 { return SpecMap<Text, Term<S>>() }

  at = count - 1
  earlier = solution(steps, pattern, subject, at)
  if steps.get(at) == fresh
      and preorder(pattern).get(at) is some(:variable(name))
      and unread(steps, at, subject).size > 0 {
    earlier.with_entry(name, unread(steps, at, subject)[0])
  } else {
    earlier
  }
}

proof fn solution_binds<S: Key + Copy + Owned>(
  symbols: Symbols<S>,
  steps: [Step],
  pattern: Term<S>,
  subject: Term<S>,
  first: Int,
  count: Int,
) {
  require spells(symbols, steps, pattern), 0 <= first < count <= steps.size, steps[first] == fresh
  require unread(steps, first, subject).size > 0, steps.size == preorder(pattern).size
  decreases count
  claim turns_into(
    preorder(pattern)[first],
    solution(steps, pattern, subject, count),
    unread(steps, first, subject)[0],
  )

  if first < count - 1 {
    solution_binds(symbols, steps, pattern, subject, first, count - 1)
  }
}

proof fn solution_solves_the_rest<S: Key + Copy + Owned>(
  symbols: Symbols<S>,
  steps: [Step],
  pattern: Term<S>,
  subject: Term<S>,
  at: Int,
) {
  require symbols.is_valid(), is_key_of(symbols, steps, pattern)
  require accept(symbols, steps, steps.size, subject), 0 <= at <= steps.size
  decreases steps.size - at

  spec by_name = solution(steps, pattern, subject, steps.size)
  claim turn_into(unread(steps, at, pattern), by_name, unread(steps, at, subject))

  accepted_keeps_pace(symbols, steps, pattern, subject, at)
  if at == steps.size {
    steps_fit_their_pattern(symbols, steps, pattern)
  } else {
    solution_solves_the_rest(symbols, steps, pattern, subject, at + 1)
    step_reads_its_subterm(symbols, steps, pattern, at)
    prove accepts(symbols, steps, at, subject)
    if steps[at] >= 0 {} else {
      first = if steps[at] == fresh { at } else { -1 - steps[at] }
      solution_binds(symbols, steps, pattern, subject, first, steps.size)
    }
  }
}

pub proof fn steps_accept_just_instances<S: Key + Copy + Owned>(
  symbols: Symbols<S>,
  steps: [Step],
  pattern: Term<S>,
  subject: Term<S>,
) {
  require symbols.is_valid(), is_key_of(symbols, steps, pattern)
  claim accept(symbols, steps, steps.size, subject) == is_instance(subject, pattern)
  claim fit(symbols, steps, subject) == is_instance(subject, pattern)

  steps_fit_their_pattern(symbols, steps, pattern)
  if is_instance(subject, pattern) { instance_still_fits(symbols, steps, pattern, subject) }

  if accept(symbols, steps, steps.size, subject) {
    solution_solves_the_rest(symbols, steps, pattern, subject, 0)
  }
}

// What's unread depends only on the steps so far.
pub proof fn same_start_reads_alike<S: Key + Copy + Owned>(
  a: [Step],
  b: [Step],
  count: Int,
  subject: Term<S>,
) {
  require 0 <= count <= min(a.size, b.size), every at in 0..count { a[at] == b[at] }
  decreases count
  claim every at in 0..count + 1 { unread(a, at, subject) == unread(b, at, subject) }

  if count > 0 { same_start_reads_alike(a, b, count - 1, subject) }
}

proof fn renamings_start_alike<S: Key + Copy + Owned>(
  symbols: Symbols<S>,
  a: [Step],
  first: Term<S>,
  b: [Step],
  second: Term<S>,
  count: Int,
) {
  require spells(symbols, a, first), spells(symbols, b, second)
  require fit(symbols, a, second), fit(symbols, b, first), 0 <= count <= a.size
  decreases count
  claim count <= b.size and every at in 0..count { a[at] == b[at] }

  if count > 0 {
    at = count - 1
    renamings_start_alike(symbols, a, first, b, second, at)
    same_start_reads_alike(a, b, at, second)
    steps_fit_their_pattern(symbols, b, second)
    step_reads_its_subterm(symbols, a, first, at)
    step_reads_its_subterm(symbols, b, second, at)
    if a[at] < fresh { step_reads_its_subterm(symbols, b, second, -1 - a[at]) }

    if b[at] < fresh { step_reads_its_subterm(symbols, a, first, -1 - b[at]) }
  }
}

pub proof fn only_renamings_share_steps<S: Key + Copy + Owned>(
  symbols: Symbols<S>,
  key: [Step],
  stored: Term<S>,
  steps: [Step],
  pattern: Term<S>,
) {
  require symbols.is_valid(), is_key_of(symbols, key, stored), spells(symbols, steps, pattern)
  claim (key == steps) == is_renaming(stored, pattern)

  steps_fit_their_pattern(symbols, key, stored)
  steps_fit_their_pattern(symbols, steps, pattern)
  steps_accept_just_instances(symbols, key, stored, pattern)
  if key == steps {
    steps_accept_just_instances(symbols, key, pattern, stored)
  } else if is_renaming(stored, pattern) {
    instance_still_fits(symbols, steps, pattern, stored)
    renamings_start_alike(symbols, key, stored, steps, pattern, key.size)
    renamings_start_alike(symbols, steps, pattern, key, stored, steps.size)
  }
}
