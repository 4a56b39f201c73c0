// Works out the bindings of a match that has already been found.

import ./terms { Bindings, Term }

// Pairs each variable of `general` with the subtree that stands in its place in `specific`, which
// has to be an instance of it. `count` is how many different variables there are.
pub fn bind<S: Key + Copy + Owned>(
  general: Term<S>,
  specific: Term<S>,
  count: Size,
) -> Bindings<S> {
  var bindings = Bindings<S>()
  bindings.reserve(count)
  if general is :variable(name) { bindings.put(name, specific) }

  var parts = general.children(), subtrees = specific.children()
  var pending = List<([Term<S>], [Term<S>])>()
  while bindings.size < count {
    if parts.is_empty() {
      (parts, subtrees) = pending.pop() else panic("a variable is left")
    }

    part = parts[0]
    subtree = subtrees[0]
    (parts, subtrees) = (parts[1..], subtrees[1..])
    match part {
      :variable(name) => bindings.put(name, subtree)
      :symbol(_, children) => if not children.is_empty() {
        if not parts.is_empty() { pending.push((parts, subtrees)) }
        (parts, subtrees) = (children, subtree.children())
      }
    }
  }

  bindings
}
