// A pattern's shape is what's left of it once its variables' names are forgotten.

import ./meaning { constraint_count, names }
import ./terms { Term }

// What a pattern asks of the subtree at one position.
pub type Step<S: Key + Copy + Owned> =
  | symbol(S, Size)  // It has this symbol, and this many children.
  | fresh            // It can be anything, since this is a variable's first appearance.
  | repeat(Size)     // It equals the subtree at this earlier position.

// How many children the step opens, which later steps then read.
pub fn Step.arity(self) -> Size {
  if self is :symbol(_, arity) { arity } else { 0 }
}

// There's a step for each position. `variables` says where each name first appears.
pub data Shape<S: Key + Copy + Owned> { steps: List<Step<S>>, variables: Map<Str, Size> }

pub fn shape_of<S: Key + Copy + Owned>(pattern: Term<S>) -> Shape<S> {
  claim result.specificity() == constraint_count(names(pattern))

  var steps = List<Step<S>>(), variables = Map<Str, Size>()
  for position, term in pattern.subterms() {
    invariant steps.count(step => step is not :fresh)
      == constraint_count(names(pattern)[..position])
    invariant every name: Text {
      variables.has(name) == names(pattern)[..position].has(some(name))
    }

    match term {
      :symbol(symbol, children) => steps.push(:symbol(symbol, children.size))
      :variable(name) => if variables.get(name) is some(first) {
        steps.push(:repeat(first))
      } else {
        variables.put(name, position)
        steps.push(:fresh)
      }
    }
  }

  Shape { steps, variables }
}

// Counts the steps that can reject a subtree. A strict instance always has more of them than its
// generalization, so sorting by this ranks matches without comparing them in pairs.
pub fn Shape.specificity(self) -> Int { @steps.count(step => step is not :fresh) }
