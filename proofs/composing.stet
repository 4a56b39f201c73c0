// Proves that an instance of an instance is an instance, by doing two substitutions as one.

import ../meaning { Substitution, is_instance, is_renaming, preorder, turns_into }
import ../terms { Term }
import ./matching { turns_into_one_term }

// Gives each variable among `parts` the subtree that the two substitutions take it to.
spec fn composed<S: Key + Copy + Owned>(
  first: Substitution<S>,
  second: Substitution<S>,
  parts: [Term<S>],
  subtrees: [Term<S>],
) -> Substitution<S> {
  if parts.size == 0 { return SpecMap<Text, Term<S>>() }

  earlier = composed(first, second, parts[..parts.size - 1], subtrees)
  :variable(name) = parts[parts.size - 1] else return earlier
  middle = first.get(name) else return earlier
  subtree = subtrees.first_where(each => turns_into(middle, second, each)) else return earlier
  earlier.with_entry(name, subtree)
}

proof fn composed_binds<S: Key + Copy + Owned>(
  first: Substitution<S>,
  second: Substitution<S>,
  parts: [Term<S>],
  subtrees: [Term<S>],
  variable: Term<S>,
  middle: Term<S>,
  specific: Term<S>,
) {
  require variable is :variable(_), parts.has(variable), subtrees.has(specific)
  require turns_into(variable, first, middle), turns_into(middle, second, specific)
  decreases parts.size
  claim turns_into(variable, composed(first, second, parts, subtrees), specific)

  if parts[parts.size - 1] != variable {
    composed_binds(first, second, parts[..parts.size - 1], subtrees, variable, middle, specific)
  } else if subtrees.first_where(each => turns_into(middle, second, each)) is some(subtree) {
    turns_into_one_term(middle, second, subtree, specific)
  }
}

proof fn composed_turns_into<S: Key + Copy + Owned>(
  first: Substitution<S>,
  second: Substitution<S>,
  parts: [Term<S>],
  subtrees: [Term<S>],
  general: Term<S>,
  middle: Term<S>,
  specific: Term<S>,
) {
  require turns_into(general, first, middle), turns_into(middle, second, specific)
  require every part in preorder(general) { parts.has(part) }
  require every subtree in preorder(specific) { subtrees.has(subtree) }
  claim turns_into(general, composed(first, second, parts, subtrees), specific)

  if general is :symbol(_, children)
      and middle is :symbol(_, middles)
      and specific is :symbol(_, others) {
    prove every i in 0..children.size {
      turns_into(children[i], composed(first, second, parts, subtrees), others[i])
    } by {
      composed_turns_into(first, second, parts, subtrees, children[i], middles[i], others[i])
    }
  } else {
    composed_binds(first, second, parts, subtrees, general, middle, specific)
  }
}

pub proof fn instances_chain<S: Key + Copy + Owned>(
  specific: Term<S>,
  middle: Term<S>,
  general: Term<S>,
) {
  claim if is_instance(specific, middle) and is_instance(middle, general) {
    is_instance(specific, general)
  }

  prove every first: Substitution<S> {
    every second: Substitution<S> {
      if turns_into(general, first, middle) and turns_into(middle, second, specific) {
        is_instance(specific, general)
      }
    }
  } by {
    composed_turns_into(
      first,
      second,
      preorder(general),
      preorder(specific),
      general,
      middle,
      specific,
    )
  }
}

pub proof fn renamings_are_alike<S: Key + Copy + Owned>(a: Term<S>, b: Term<S>, other: Term<S>) {
  claim if is_renaming(a, b) { is_renaming(a, other) == is_renaming(b, other) }

  instances_chain(a, b, other)
}
