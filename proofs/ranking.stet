// Proves that a strict instance has more constraints than its generalization.
//
// Substituting replaces each of a pattern's positions with a run of one or more. A symbol's run, or
// a repeated variable's, begins with a constraint. A new variable's run has none only if it's a
// lone new variable. So if the count doesn't grow, the substitution is a renaming, and can be
// undone.

import ../meaning {
  Substitution, constraint_count, is_instance, is_renaming, is_strict_instance, names, only_renames,
  turns_into,
}
import ../terms { Term }

// The run that one position becomes.
spec fn piece<S: Key + Copy + Owned>(by_name: Substitution<S>, mark: Text?) -> [Text?] {
  claim result.size > 0

  if mark is some(name) and by_name.get(name) is some(term) { names(term) } else { [none] }
}

spec fn expanded<S: Key + Copy + Owned>(by_name: Substitution<S>, all: [Text?]) -> [Text?] {
  all.flat_map(mark => piece(by_name, mark))
}

proof fn instance_is_expansion<S: Key + Copy + Owned>(
  general: Term<S>,
  by_name: Substitution<S>,
  specific: Term<S>,
) {
  require turns_into(general, by_name, specific)
  claim names(specific) == expanded(by_name, names(general))

  if general is :symbol(_, children) and specific is :symbol(_, others) {
    prove every i in 0..children.size {
      names(others[i]) == expanded(by_name, names(children[i]))
    } by {
      instance_is_expansion(children[i], by_name, others[i])
    }

    children_expand(children, by_name, others)
  }
}

proof fn children_expand<S: Key + Copy + Owned>(
  children: [Term<S>],
  by_name: Substitution<S>,
  others: [Term<S>],
) {
  require children.size == others.size
  require every i in 0..children.size { names(others[i]) == expanded(by_name, names(children[i])) }
  claim others.flat_map(child => names(child))
    == expanded(by_name, children.flat_map(child => names(child)))

  if children.size > 0 {
    last = children.size - 1
    children_expand(children[..last], by_name, others[..last])
  }
}

proof fn count_of_join(before: [Text?], added: [Text?]) {
  claim constraint_count(before + added) >= constraint_count(before)
  claim if added.size > 0 and (added[0] is none or before.has(added[0])) {
    constraint_count(before + added) > constraint_count(before)
  }

  if added.size > 0 { count_of_join(before, added[..added.size - 1]) }
}

// Whether this position's variable is renamed, and `inverse` names it back.
spec fn undoes<S: Key + Copy + Owned>(
  inverse: Substitution<S>,
  by_name: Substitution<S>,
  mark: Text?,
) -> Bool {
  name = mark else return true
  by_name.get(name) is some(:variable(renamed))
    and inverse.get(renamed) is some(:variable(back))
    and back == name
}

spec fn inverse_of<S: Key + Copy + Owned>(
  by_name: Substitution<S>,
  all: [Text?],
) -> Substitution<S> {
  if all.size == 0 { return SpecMap<Text, Term<S>>() }

  earlier = inverse_of(by_name, all[..all.size - 1])
  if all[all.size - 1] is some(name) and by_name.get(name) is some(:variable(renamed)) {
    earlier.with_entry(renamed, :variable(name))
  } else {
    earlier
  }
}

proof fn expansion_adds_constraints<S: Key + Copy + Owned>(by_name: Substitution<S>, all: [Text?]) {
  claim constraint_count(expanded(by_name, all)) >= constraint_count(all)
  claim if constraint_count(expanded(by_name, all)) == constraint_count(all) {
    every mark in all { undoes(inverse_of(by_name, all), by_name, mark) }
  }

  if all.size > 0 {
    earlier = all[..all.size - 1]
    last = all[all.size - 1]
    expansion_adds_constraints(by_name, earlier)
    count_of_join(expanded(by_name, earlier), piece(by_name, last))
  }
}

proof fn renaming_is_undone<S: Key + Copy + Owned>(
  general: Term<S>,
  by_name: Substitution<S>,
  specific: Term<S>,
  inverse: Substitution<S>,
) {
  require turns_into(general, by_name, specific)
  require every mark in names(general) { undoes(inverse, by_name, mark) }
  claim turns_into(specific, inverse, general)

  if general is :symbol(_, children) and specific is :symbol(_, others) {
    prove every i in 0..children.size { turns_into(others[i], inverse, children[i]) } by {
      renaming_is_undone(children[i], by_name, others[i], inverse)
    }
  }
}

// A proof's texts can be of any length, but those that came from a Term can go back into one.
spec fn all_fit(all: [Text?]) -> Bool {
  every mark in all {
    if mark is some(name) { name.size <= Size.max_items() }
  }
}

proof fn names_fit<S: Key + Copy + Owned>(term: Term<S>) {
  claim all_fit(names(term))

  if term is :symbol(_, children) {
    prove every child in children { all_fit(names(child)) } by { names_fit(child) }
  }
}

proof fn adds_constraints_or_renames<S: Key + Copy + Owned>(
  general: Term<S>,
  by_name: Substitution<S>,
  specific: Term<S>,
) {
  require turns_into(general, by_name, specific)
  claim constraint_count(names(specific)) > constraint_count(names(general))
    or is_instance(general, specific)

  instance_is_expansion(general, by_name, specific)
  names_fit(general)
  expansion_adds_constraints(by_name, names(general))
  if constraint_count(names(specific)) == constraint_count(names(general)) {
    renaming_is_undone(general, by_name, specific, inverse_of(by_name, names(general)))
  }
}

pub proof fn strict_instance_has_more_constraints<S: Key + Copy + Owned>(
  specific: Term<S>,
  general: Term<S>,
) {
  require is_strict_instance(specific, general)
  claim constraint_count(names(specific)) > constraint_count(names(general))

  prove every by_name: Substitution<S> {
    if turns_into(general, by_name, specific) {
      constraint_count(names(specific)) > constraint_count(names(general))
    }
  } by {
    adds_constraints_or_renames(general, by_name, specific)
  }
}

proof fn instance_has_as_many_constraints<S: Key + Copy + Owned>(
  specific: Term<S>,
  general: Term<S>,
) {
  require is_instance(specific, general)
  claim constraint_count(names(specific)) >= constraint_count(names(general))

  names_fit(general)
  prove every by_name: Substitution<S> {
    if turns_into(general, by_name, specific) {
      constraint_count(names(specific)) >= constraint_count(names(general))
    }
  } by {
    instance_is_expansion(general, by_name, specific)
    expansion_adds_constraints(by_name, names(general))
  }
}

pub proof fn renamings_have_one_count<S: Key + Copy + Owned>(a: Term<S>, b: Term<S>) {
  require is_renaming(a, b)
  claim constraint_count(names(a)) == constraint_count(names(b))

  instance_has_as_many_constraints(a, b)
}

proof fn renaming_has_an_inverse<S: Key + Copy + Owned>(by_name: Substitution<S>, all: [Text?]) {
  require only_renames(by_name, all), all_fit(all)
  claim every mark in all { undoes(inverse_of(by_name, all), by_name, mark) }

  if all.size > 0 { renaming_has_an_inverse(by_name, all[..all.size - 1]) }
}

// A substitution can be undone exactly when it only renames.
pub proof fn undoable_only_renames<S: Key + Copy + Owned>(
  a: Term<S>,
  by_name: Substitution<S>,
  b: Term<S>,
) {
  require turns_into(a, by_name, b)
  claim is_renaming(a, b) == only_renames(by_name, names(a))

  names_fit(a)
  if only_renames(by_name, names(a)) {
    renaming_has_an_inverse(by_name, names(a))
    renaming_is_undone(a, by_name, b, inverse_of(by_name, names(a)))
  } else if is_renaming(a, b) {
    renamings_have_one_count(a, b)
    instance_is_expansion(a, by_name, b)
    expansion_adds_constraints(by_name, names(a))
  }
}
