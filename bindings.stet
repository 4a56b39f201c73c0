// Works out the bindings of a match that has already been found.

import ./shapes { Step, fresh, is_variable }
import ./terms { Bindings, Term }

// Pairs each variable of `general` with the subtree that stands in its place in `specific`, which
// has to be an instance of it. `count` is how many different variables there are.
pub fn bind<S: Key + Copy + Owned>(
  general: Term<S>,
  specific: Term<S>,
  count: Size,
) -> Bindings<S> {
  var bindings = Bindings<S>()
  bindings.reserve(count)
  if general is :variable(name) { bindings.put(name, specific) }

  var parts = general.children(), subtrees = specific.children()
  var pending = List<([Term<S>], [Term<S>])>()
  while bindings.size < count {
    if parts.is_empty() {
      (parts, subtrees) = pending.pop() else panic("a variable is left")
    }

    part = parts[0]
    subtree = subtrees[0]
    (parts, subtrees) = (parts[1..], subtrees[1..])
    match part {
      :variable(name) => bindings.put(name, subtree)
      :symbol(_, children) => if not children.is_empty() {
        if not parts.is_empty() { pending.push((parts, subtrees)) }
        (parts, subtrees) = (children, subtree.children())
      }
    }
  }

  bindings
}

// Points a pattern's bindings at the subtrees of another of its instances. Copying a Map and doing
// this is quicker than building a new one. `pending` is scratch space.
pub inline fn rebind<S: Key + Copy + Owned>(
  edit bindings: Bindings<S>,
  steps: [Step],
  specific: Term<S>,
  edit pending: List<[Term<S>]>,
) {
  from specific, pending

  var term: read Term<S> = specific, rest: [Term<S>] = [], bound = 0
  pending.clear()
  for step in steps {
    if step == fresh {
      bindings.value_at(bound) = term
      bound += 1
    } else if not is_variable(step) and not term.children().is_empty() {
      if not rest.is_empty() { pending.push(rest) }
      rest = term.children()
    }

    if bound == bindings.size { return }
    if rest.is_empty() { rest = pending.pop() else panic("a variable is left") }

    // The caller is likely to read what's bound, and it's seldom in the cache.
    rest.prefetch(0)
    (term, rest) = (rest[0], rest[1..])
  }
}
