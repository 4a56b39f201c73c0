// Proves that the bindings are those that any substitution for the match has to have.

part of bindings

// Whether every way to turn `general` into `specific` gives this name this subtree.
spec fn is_forced<S: Key + Copy + Owned>(
  general: Term<S>,
  specific: Term<S>,
  name: Text,
  subtree: Term<S>,
) -> Bool {
  opaque

  every by_name: Substitution<S> {
    if turns_into(general, by_name, specific) { by_name.get(name) == subtree }
  }
}

// Whether every way to turn `general` into `specific` also turns these parts into these subtrees.
spec fn are_paired<S: Key + Copy + Owned>(
  general: Term<S>,
  specific: Term<S>,
  parts: [Term<S>],
  subtrees: [Term<S>],
) -> Bool {
  opaque

  every by_name: Substitution<S> {
    if turns_into(general, by_name, specific) { turn_into(parts, by_name, subtrees) }
  }
}

spec fn pending_parts<S: Key + Copy + Owned>(stack: [([Term<S>], [Term<S>])]) -> [Term<S>] {
  if stack.size == 0 {
    []
  } else {
    stack[stack.size - 1].0 + pending_parts(stack[..stack.size - 1])
  }
}

proof fn pairs_come_apart<S: Key + Copy + Owned>(
  general: Term<S>,
  specific: Term<S>,
  parts: [Term<S>],
  subtrees: [Term<S>],
) {
  require are_paired(general, specific, parts, subtrees), parts.size > 0, subtrees.size > 0
  claim are_paired(general, specific, parts[1..], subtrees[1..])
  claim match parts[0] {
    :variable(name) => is_forced(general, specific, name, subtrees[0])
    :symbol(_, children) => are_paired(general, specific, children, children_of(subtrees[0]))
  }
}

proof fn first_names_are_the_names(all: [Text?], name: Text) {
  claim first_names(all).has(name) == all.has(some(name))

  if all.size > 0 { first_names_are_the_names(all[..all.size - 1], name) }
}

proof fn first_names_only_grow(all: [Text?], count: Int) {
  require 0 <= count <= all.size
  decreases all.size
  claim first_names(all[..count]).is_prefix_of(first_names(all))

  if count < all.size { first_names_only_grow(all[..all.size - 1], count) }
}

proof fn next_name<S: Key + Copy + Owned>(general: Term<S>, at: Int) {
  require 0 <= at < preorder(general).size
  claim names(general).size == preorder(general).size
    and first_names(names(general)[..at + 1])
      == if preorder(general)[at] is :variable(name)
          and not first_names(names(general)[..at]).has(name) {
            first_names(names(general)[..at]) + [name]
          } else {
            first_names(names(general)[..at])
          }

  names_are_in_preorder(general)
  if preorder(general)[at] is :variable(name) {
    first_names_are_the_names(names(general)[..at], name)
  }
}

proof fn fresh_step_is_forced<S: Key + Copy + Owned>(
  symbols: Symbols<S>,
  steps: [Step],
  general: Term<S>,
  specific: Term<S>,
  at: Int,
) {
  require spells(symbols, steps, general), 0 <= at < steps.size, steps.size == names(general).size
  require unread(steps, at, specific).size > 0

  spec bound = first_names(names(general)[..at]).size
  spec keys = first_names(names(general))
  claim first_names(names(general)[..at + 1]).size == bound + Int(steps[at] == fresh)
  claim bound + Int(steps[at] == fresh) <= keys.size
  claim if steps[at] == fresh {
    bound < keys.size and is_forced(general, specific, keys[bound], unread(steps, at, specific)[0])
  }

  step_reads_its_subterm(symbols, steps, general, at)
  steps_fit_their_pattern(symbols, steps, general)
  names_are_in_preorder(general)
  first_names_only_grow(names(general), at + 1)
  if preorder(general)[at] is :variable(name) {
    prove (steps[at] == fresh) != names(general)[..at].has(some(name))
    prove every by_name: Substitution<S> {
      if turns_into(general, by_name, specific) {
        by_name.get(name) == unread(steps, at, specific)[0]
      }
    } by {
      instance_is_read_alike(symbols, steps, general, by_name, specific, at)
    }
  }
}

proof fn agreeing_bindings_fill_in<S: Key + Copy + Owned>(
  general: Term<S>,
  by_name: Substitution<S>,
  bindings: Bindings<S>,
  specific: Term<S>,
) {
  require turns_into(general, by_name, specific)
  require every name, subtree in bindings { by_name.get(name) == subtree }
  require every mark in names(general) {
    if mark is some(name) { bindings.has(name) }
  }

  claim fills_in(general, bindings, specific)

  if general is :symbol(_, children) and specific is :symbol(_, others) {
    prove every i in 0..children.size { fills_in(children[i], bindings, others[i]) } by {
      agreeing_bindings_fill_in(children[i], by_name, bindings, others[i])
    }
  }
}

proof fn forced_are_bindings<S: Key + Copy + Owned>(
  general: Term<S>,
  bindings: Bindings<S>,
  specific: Term<S>,
) {
  require is_instance(specific, general), has_keys(bindings, first_names(names(general)))
  require every name, subtree in bindings { is_forced(general, specific, name, subtree) }
  claim are_bindings(general, bindings, specific)

  prove every mark in names(general) {
    if mark is some(name) { bindings.has(name) }
  } by {
    if mark is some(each) { first_names_are_the_names(names(general), each) }
  }

  prove every by_name: Substitution<S> {
    if turns_into(general, by_name, specific) { fills_in(general, bindings, specific) }
  } by {
    agreeing_bindings_fill_in(general, by_name, bindings, specific)
  }
}
