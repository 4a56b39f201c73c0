// The words that the package's claims are written in. None of this is compiled.

import ./terms { Term }

pub type Substitution<S: Key + Copy + Owned> = SpecMap<Text, Term<S>>

// Whether replacing each variable of `general` as the substitution says gives `specific`.
pub spec fn turns_into<S: Key + Copy + Owned>(
  general: Term<S>,
  by_name: Substitution<S>,
  specific: Term<S>,
) -> Bool {
  match general {
    :variable(name) => identical(by_name.get(name), some(specific))
    :symbol(symbol, children) => specific is :symbol(other, others)
      and identical(symbol, other)
      and children.size == others.size
      and every i in 0..children.size { turns_into(children[i], by_name, others[i]) }
  }
}

pub spec fn is_instance<S: Key + Copy + Owned>(specific: Term<S>, general: Term<S>) -> Bool {
  any by_name: Substitution<S> { turns_into(general, by_name, specific) }
}

pub spec fn is_strict_instance<S: Key + Copy + Owned>(specific: Term<S>, general: Term<S>) -> Bool {
  is_instance(specific, general) and not is_instance(general, specific)
}

// For each position of a term, its variable's name, or none if it has a symbol.
pub spec fn names<S: Key + Copy + Owned>(term: Term<S>) -> [Text?] {
  claim result.size > 0

  match term {
    :variable(name) => [some(name)]
    :symbol(_, children) => [none] + children.flat_map(child => names(child))
  }
}

// Counts the positions that have a symbol, or a variable that has appeared before.
pub spec fn constraint_count(all: [Text?]) -> Int {
  if all.size == 0 { return 0 }

  earlier = all[..all.size - 1]
  last = all[all.size - 1]
  constraint_count(earlier) + if last is none or earlier.has(last) { 1 } else { 0 }
}

// The name at a term's own position.
pub spec fn root_name<S: Key + Copy + Owned>(term: Term<S>) -> Text? {
  if term is :variable(name) { name } else { none }
}

// The names in a stack of terms, which is read from its end.
pub spec fn stacked_names<S: Key + Copy + Owned>(stack: [read Term<S>]) -> [Text?] {
  if stack.size == 0 {
    []
  } else {
    names(stack[stack.size - 1]) + stacked_names(stack[..stack.size - 1])
  }
}

// The names in a stack of lists of terms, which is read from its end.
pub spec fn pending_names<S: Key + Copy + Owned>(stack: [[Term<S>]]) -> [Text?] {
  if stack.size == 0 {
    []
  } else {
    stack[stack.size - 1].flat_map(term => names(term)) + pending_names(stack[..stack.size - 1])
  }
}
