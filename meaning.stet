// The words that the package's claims are written in. None of this is compiled.

import ./terms { Bindings, Term }

pub type Substitution<S: Key + Copy + Owned> = SpecMap<Text, Term<S>>

// Whether replacing each variable of `general` as the substitution says gives `specific`.
pub spec fn turns_into<S: Key + Copy + Owned>(
  general: Term<S>,
  by_name: Substitution<S>,
  specific: Term<S>,
) -> Bool {
  match general {
    :variable(name) => identical(by_name.get(name), some(specific))
    :symbol(symbol, children) => specific is :symbol(other, others)
      and identical(symbol, other)
      and children.size == others.size
      and every i in 0..children.size { turns_into(children[i], by_name, others[i]) }
  }
}

pub spec fn is_instance<S: Key + Copy + Owned>(specific: Term<S>, general: Term<S>) -> Bool {
  any by_name: Substitution<S> { turns_into(general, by_name, specific) }
}

pub spec fn is_strict_instance<S: Key + Copy + Owned>(specific: Term<S>, general: Term<S>) -> Bool {
  is_instance(specific, general) and not is_instance(general, specific)
}

// Whether two patterns differ only in their variables' names, so that each turns into the other.
pub spec fn is_renaming<S: Key + Copy + Owned>(a: Term<S>, b: Term<S>) -> Bool {
  is_instance(a, b) and is_instance(b, a)
}

// Whether a substitution gives each of a pattern's variables a new name, and no two the same one.
pub spec fn only_renames<S: Key + Copy + Owned>(by_name: Substitution<S>, all: [Text?]) -> Bool {
  every mark in all {
    if mark is some(name) {
      by_name.get(name) is some(:variable(_)) and every other in all {
        if other is some(other_name) and other_name != name {
          by_name.get(other_name) != by_name.get(name)
        }
      }
    }
  }
}

// Whether filling in the variables of `general` that have bindings gives `specific`.
pub spec fn fills_in<S: Key + Copy + Owned>(
  general: Term<S>,
  bindings: Bindings<S>,
  specific: Term<S>,
) -> Bool {
  match general {
    :variable(name) => if bindings.get(name) is some(subtree) {
      specific == subtree
    } else {
      specific == general
    }
    :symbol(symbol, children) => specific is :symbol(other, others)
      and symbol == other
      and children.size == others.size
      and every i in 0..children.size { fills_in(children[i], bindings, others[i]) }
  }
}

// Whether there's a binding for each variable of `general` and no other, and they give `specific`.
pub spec fn are_bindings<S: Key + Copy + Owned>(
  general: Term<S>,
  bindings: Bindings<S>,
  specific: Term<S>,
) -> Bool {
  opaque

  has_keys(bindings, first_names(names(general))) and fills_in(general, bindings, specific)
}

pub spec fn has_keys<S: Key + Copy + Owned>(bindings: Bindings<S>, keys: [Text]) -> Bool {
  bindings.size == keys.size
    and every at in 0..keys.size { bindings.entry_list()[at].key == keys[at] }
}

// Each name once, in the order that they first appear.
pub spec fn first_names(all: [Text?]) -> [Text] {
  claim result.size == all.size - constraint_count(all)

  if all.size == 0 { return [] }

  earlier = all[..all.size - 1]
  if all[all.size - 1] is some(name) and not earlier.has(some(name)) {
    first_names(earlier) + [name]
  } else {
    first_names(earlier)
  }
}

// For each position of a term, its variable's name, or none if it has a symbol.
pub spec fn names<S: Key + Copy + Owned>(term: Term<S>) -> [Text?] {
  claim result.size > 0

  match term {
    :variable(name) => [some(name)]
    :symbol(_, children) => [none] + children.flat_map(child => names(child))
  }
}

// Counts the positions that have a symbol, or a variable that has appeared before.
pub spec fn constraint_count(all: [Text?]) -> Int {
  if all.size == 0 { return 0 }

  earlier = all[..all.size - 1]
  last = all[all.size - 1]
  constraint_count(earlier) + if last is none or earlier.has(last) { 1 } else { 0 }
}

// The name at a term's own position.
pub spec fn root_name<S: Key + Copy + Owned>(term: Term<S>) -> Text? {
  if term is :variable(name) { name } else { none }
}

// A term and all that it contains, in reading order.
pub spec fn preorder<S: Key + Copy + Owned>(term: Term<S>) -> [Term<S>] {
  claim result.size > 0 and result[0] == term

  match term {
    :variable(_) => [term]
    :symbol(_, children) => [term] + children.flat_map(child => preorder(child))
  }
}

pub spec fn preorders<S: Key + Copy + Owned>(terms: [Term<S>]) -> [Term<S>] {
  terms.flat_map(term => preorder(term))
}

// The subterms of a stack of terms, which is read from its end.
pub spec fn stacked_subterms<S: Key + Copy + Owned>(stack: [read Term<S>]) -> [Term<S>] {
  if stack.size == 0 {
    []
  } else {
    preorder(stack[stack.size - 1]) + stacked_subterms(stack[..stack.size - 1])
  }
}

// The terms in a stack of lists, which is read from its end.
pub spec fn pending_terms<S: Key + Copy + Owned>(stack: [[Term<S>]]) -> [Term<S>] {
  if stack.size == 0 {
    []
  } else {
    stack[stack.size - 1] + pending_terms(stack[..stack.size - 1])
  }
}

pub proof fn names_are_in_preorder<S: Key + Copy + Owned>(term: Term<S>) {
  claim names(term) == preorder(term).map(each => root_name(each))

  if term is :symbol(_, children) {
    prove every child in children {
      names(child) == preorder(child).map(each => root_name(each))
    } by {
      names_are_in_preorder(child)
    }

    children_are_in_preorder(children)
  }
}

proof fn children_are_in_preorder<S: Key + Copy + Owned>(children: [Term<S>]) {
  require every child in children { names(child) == preorder(child).map(each => root_name(each)) }
  claim children.flat_map(child => names(child)) == preorders(children).map(each => root_name(each))

  if children.size > 0 { children_are_in_preorder(children[..children.size - 1]) }
}
