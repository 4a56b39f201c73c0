// Ties each of a key's steps to the subterm at its position.

part of comparing

pub proof fn subterm_lies_there<S: Key + Copy + Owned>(
  symbols: Symbols<S>,
  steps: [Step],
  pattern: Term<S>,
  at: Int,
) {
  spec all = preorder(pattern)

  require symbols.is_valid(), is_key_of(symbols, steps, pattern), 0 <= at < all.size

  claim steps.size == all.size
    and lie_at(all, at, [all[at]])
    and preorders([all[at]]) == preorder(all[at])
  claim symbols.arity_for(max(steps[at], unknown)) == children_of(all[at]).size
  claim max(steps[at], unknown) == symbols.code_at(all[at])
    and (steps[at] > 0) == (all[at] is :symbol(_, _))

  step_reads_its_subterm(symbols, steps, pattern, at)
  if all[at] is :symbol(symbol, children) { code_is_in_use(symbols, symbol, children.size) }
}

spec fn have_same_root<S: Key + Copy + Owned>(a: Term<S>, b: Term<S>) -> Bool {
  match a {
    :symbol(symbol, children) =>
      b is :symbol(other, others) and symbol == other and children.size == others.size
    :variable(_) => a == b
  }
}

proof fn steps_tell_roots_apart<S: Key + Copy + Owned>(
  symbols: Symbols<S>,
  steps: [Step],
  pattern: Term<S>,
  earlier: Int,
  later: Int,
) {
  spec all = preorder(pattern)

  require symbols.is_valid(), is_key_of(symbols, steps, pattern), 0 <= earlier < later < all.size

  claim steps.size == all.size
    and have_same_root(all[earlier], all[later])
      == (steps[later] == if steps[earlier] == fresh { -1 - earlier } else { steps[earlier] })

  step_reads_its_subterm(symbols, steps, pattern, earlier)
  step_reads_its_subterm(symbols, steps, pattern, later)
}

proof fn accepted_keeps_reading<S: Key + Copy + Owned>(
  symbols: Symbols<S>,
  steps: [Step],
  pattern: Term<S>,
  subject: Term<S>,
  at: Int,
) {
  require symbols.is_valid(), is_key_of(symbols, steps, pattern), 0 <= at < steps.size
  require every done in 0..at { fits_at(symbols, steps, done, subject) }
  claim unread(steps, at, subject).size > 0

  accepted_keeps_pace(symbols, steps, pattern, subject, at)
  step_reads_its_subterm(symbols, steps, pattern, at)
}

proof fn each_step_reads_something<S: Key + Copy + Owned>(
  symbols: Symbols<S>,
  steps: [Step],
  subject: Term<S>,
  count: Int,
) {
  require fit(symbols, steps, subject), 0 <= count <= steps.size
  decreases count
  claim count + preorders(unread(steps, count, subject)).size <= preorder(subject).size

  if count > 0 {
    each_step_reads_something(symbols, steps, subject, count - 1)
    prove fits_at(symbols, steps, count - 1, subject)
  }
}

proof fn fitting_steps_are_fewer<S: Key + Copy + Owned>(
  symbols: Symbols<S>,
  general: [Step],
  specific: [Step],
  pattern: Term<S>,
) {
  require is_key_of(symbols, specific, pattern)
  claim if fit(symbols, general, pattern) { general.size <= specific.size }

  if fit(symbols, general, pattern) {
    each_step_reads_something(symbols, general, pattern, general.size)
  }
}
