// Trees of symbols and variables, which serve both as patterns and as queries.
//
// Nothing here recurses, so a term can be as deep as memory allows.

part proofs/terms

import ./meaning { fills_in, preorder, preorders, stacked_subterms }

// A symbol with its children, of which a constant has none, or a variable with its name.
pub type Term<S: Key + Copy + Owned> = symbol(S, List<Term<S>>) | variable(Text)

// Gives a subtree for each variable's name. It borrows both, so no subtree is ever copied.
pub type Bindings<S: Key + Copy + Owned> = Map<Str, read Term<S>>

pub fn Term.children(self) -> [Term<S>] {
  match self {
    :symbol(_, children) => children
    :variable(_) => []
  }
}

// Lists this term and all that it contains in reading order, so each comes before its children. A
// subterm's place in this list is called its position.
internal fn Term.subterms(self) -> List<read Term<S>> {
  claim result == preorder(self)

  var found = List<read Term<S>>(), pending = List<read Term<S>>()
  pending.push(self)
  while pending.pop() is some(term) {
    invariant found + stacked_subterms(pending) == preorder(self)

    found.push(term)
    spec rest = stacked_subterms(pending)
    children = term.children()
    for at, child in reverse children {
      invariant stacked_subterms(pending) == preorders(children[at..]) + rest

      pending.push(child)
    }
  }

  found
}

// Gives the same answer as `==`, which can run out of stack on a deep term. It isn't named
// `equals`, since a type's `==` can go by a method of that name, and the claim would say nothing.
pub fn Term.is_equal_to(self, other: Term<S>) -> Bool {
  claim result == (self == other)

  if not @has_same_root(other) { return false }

  var pending = List<([Term<S>], [Term<S>])>(), left = @children(), right = other.children()
  loop {
    invariant left.size == right.size and every pair in pending { pair.0.size == pair.1.size }

    // The terms are equal if the lists of children that are still to be compared are.
    invariant (self == other) == (left == right and every pair in pending { pair.0 == pair.1 })

    for at, child in left {
      invariant every pair in pending { pair.0.size == pair.1.size }
      invariant (self == other)
        == (left[at..] == right[at..] and every pair in pending { pair.0 == pair.1 })

      if not child.has_same_root(right[at]) { return false }
      if not child.children().is_empty() { pending.push((child.children(), right[at].children())) }
    }

    (left, right) = pending.pop() else return true
  }
}

internal fn Term.has_same_root(self, other: Term<S>) -> Bool {
  match self {
    :symbol(symbol, children) => other is :symbol(other_symbol, others)
      and children.size == others.size
      and symbol == other_symbol
    :variable(name) => other is :variable(other_name) and name == other_name
  }
}

// Returns a copy with each bound variable replaced by its subtree. Other variables stay, and so do
// any that are inside those subtrees.
pub fn Term.substitute(self, bindings: Bindings<S>) -> Term<S> {
  claim fills_in(self, bindings, result)

  // Going backward leaves each symbol's children on top of the stack, with the first one last.
  var built = List<Term<S>>()
  proof remaining_is_the_rest(self, preorder(self).size)
  for at, term in reverse @subterms() {
    invariant are_filled_in(remaining(self, at), bindings, built)

    proof remaining_is_the_rest(self, at)
    match term {
      :variable(name) => built.push(bindings.get(name) else term)
      :symbol(symbol, children) => {
        var new_children = built.split_off(built.size - children.size)
        new_children.reverse()
        built.push(:symbol(symbol, new_children))
      }
    }
  }

  built.pop() else panic("the root is built last")
}

// Prints a term as in `pair(?x, nil)`. Symbols and names are written as they are, with no quoting.
pub Term<S: Key + Copy + Owned + Shown> is Shown {
  fn text(self) -> Text {
    // For each parenthesis that's open, this counts the children that aren't finished.
    var text = "", unfinished = List<Int>()
    for term in @subterms() {
      match term {
        :symbol(symbol, _) => text.add("{symbol}")
        :variable(name) => text.add("?{name}")
      }

      if not term.children().is_empty() {
        text.add("(")
        unfinished.push(term.children().size)
        continue
      }

      while unfinished.pop() is some(count) {
        if count > 1 {
          text.add(", ")
          unfinished.push(count - 1)
          break
        }

        text.add(")")
      }
    }

    text
  }
}
