// Proves that a pattern's steps spell it, and go on doing so as other symbols come and go.

part of shapes

// Where a name first appears, if it has yet.
spec fn Variables.get(self, name: Str) -> Size? {
  if @few.first_where(pair => pair.0 == name) is some(pair) { pair.1 } else { @rest.get(name) }
}

spec fn Variables.is_valid(self) -> Bool {
  (@few.size == max_few or @rest.size == 0) and every pair in @few { (@seen & bit_of(pair.0)) != 0 }
}

// Whether these are the variables at the positions that have steps so far.
spec fn Variables.are_in(self, steps: [Step], all: [Text?]) -> Bool {
  steps.size <= all.size and every name: Text {
    match @get(name) {
      none => every at in 0..steps.size { all[at] != name }
      some(first) => first < steps.size and all[first] == name and steps[first] == fresh
    }
  }
}

proof fn step_is_added<S: Key + Copy + Owned>(
  symbols: Symbols<S>,
  pattern: Term<S>,
  before: [Step],
  steps: [Step],
  seen: Variables,
  variables: Variables,
) {
  spec all = preorder(pattern)
  spec at = before.size

  require at < all.size, steps.size == at + 1, steps[..at] == before
  require spells_start(symbols, before, all), seen.are_in(before, names(pattern))
  require match all[at] {
    :symbol(_, _) =>
      steps[at] >= 0 and steps[at] == symbols.code_at(all[at]) and identical(variables, seen)
    :variable(name) => variables.get(name) is some(first)
      and first == (seen.get(name) else at)
      and steps[at] == (if first == at { -1 } else { -1 - first })
      and every other: Text { other == name or variables.get(other) == seen.get(other) }
  }

  claim spells_start(symbols, steps, all) and variables.are_in(steps, names(pattern))
  claim constraint_count(names(pattern)[..at + 1])
    == constraint_count(names(pattern)[..at])
      + if all[at] is :variable(name) and seen.get(name) is none { 0 } else { 1 }

  names_are_in_preorder(pattern)
}

spec fn keeps_all_codes<S: Key + Copy + Owned>(after: Symbols<S>, before: Symbols<S>) -> Bool {
  every symbol: S {
    every arity: Size {
      before.code(symbol, arity) == unknown
        or after.code(symbol, arity) == before.code(symbol, arity)
    }
  }
}

proof fn acquiring_keeps_all_codes<S: Key + Copy + Owned>(
  before: Symbols<S>,
  after: Symbols<S>,
  code: Code,
) {
  require before.is_valid(), after.has_uses(before, code, 1), after.keeps_codes(before)
  claim keeps_all_codes(after, before)
}

pub proof fn codes_are_in_use<S: Key + Copy + Owned>(
  symbols: Symbols<S>,
  steps: [Step],
  pattern: Term<S>,
) {
  require symbols.is_valid(), spells(symbols, steps, pattern)
  claim every step in steps { step <= 0 or symbols.uses(step) > 0 }

  unfold spells(symbols, steps, pattern)
}

pub proof fn spelling_is_kept<S: Key + Copy + Owned>(
  before: Symbols<S>,
  after: Symbols<S>,
  steps: [Step],
  pattern: Term<S>,
) {
  require spells(before, steps, pattern), after.keeps_codes(before)
  require every step in steps { step < 0 or (step > 0 and after.uses(step) > 0) }
  claim spells(after, steps, pattern)
}
