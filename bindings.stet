// Works out the bindings of a match that has already been found.

part proofs/bindings

import ./meaning {
  Substitution, are_bindings, fills_in, first_names, has_keys, is_instance, names,
  names_are_in_preorder, pending_terms, preorder, turns_into,
}
import ./proofs/matching {
  first_lies_there, instance_is_read_alike, step_reads_its_subterm, steps_fit_their_pattern,
  turn_into, whole_lies_at_the_start,
}
import ./shapes { Step, fresh, is_variable }
import ./spelling { children_of, lie_at, spells, unread }
import ./symbols { Symbols }
import ./terms { Bindings, Term }

// Pairs each variable of `general` with the subtree that stands in its place in `specific`.
// `count` is how many different variables there are.
internal fn bind<S: Key + Copy + Owned>(
  general: Term<S>,
  specific: Term<S>,
  count: Size,
) -> Bindings<S> {
  proved require is_instance(specific, general) and count == first_names(names(general)).size
  claim are_bindings(general, result, specific)

  var bindings = Bindings<S>()
  bindings.reserve(count)
  if general is :variable(name) { bindings.put(name, specific) }

  var parts = general.children(), subtrees = specific.children()
  var pending = List<([Term<S>], [Term<S>])>()
  proof whole_lies_at_the_start(general)
  proof first_lies_there(preorder(general), 0, [general])
  proof next_name(general, 0)
  spec var at = 1
  while bindings.size < count {
    invariant 0 <= at <= names(general).size
      and has_keys(bindings, first_names(names(general)[..at]))
    invariant lie_at(preorder(general), at, parts + pending_parts(pending))
    invariant parts.size == 0 or are_paired(general, specific, parts, subtrees)
    invariant every pair in pending {
      pair.0.size > 0 and are_paired(general, specific, pair.0, pair.1)
    }

    invariant every name, bound in bindings { is_forced(general, specific, name, bound) }

    spec left = parts + pending_parts(pending)
    if parts.is_empty() {
      (parts, subtrees) = pending.pop() else panic("a variable is left")
    }

    prove left == parts + pending_parts(pending)
    part = parts[0]
    subtree = subtrees[0]
    proof first_lies_there(preorder(general), at, left)
    proof next_name(general, at)
    proof pairs_come_apart(general, specific, parts, subtrees)
    (parts, subtrees) = (parts[1..], subtrees[1..])
    match part {
      :variable(name) => bindings.put(name, subtree)
      :symbol(_, children) => if not children.is_empty() {
        if not parts.is_empty() { pending.push((parts, subtrees)) }
        (parts, subtrees) = (children, subtree.children())
      }
    }

    prove parts + pending_parts(pending) == children_of(part) + left[1..]
    spec at += 1
  }

  proof first_names_only_grow(names(general), at)
  proof forced_are_bindings(general, bindings, specific)
  bindings
}

// Points a pattern's bindings at the subtrees of another of its instances. Copying a Map and doing
// this is quicker than building a new one. `pending` is scratch space.
internal inline fn rebind<S: Key + Copy + Owned>(
  edit bindings: Bindings<S>,
  _symbols: Symbols<S>,
  steps: [Step],
  general: ProofOnly<Term<S>>,
  specific: Term<S>,
  edit pending: List<[Term<S>]>,
) {
  from specific, pending
  proved require spells(_symbols, steps, general) and is_instance(specific, general)
  proved require has_keys(bindings, first_names(names(general)))
  claim are_bindings(general, bindings, specific)

  proof steps_fit_their_pattern(_symbols, steps, general)
  proof names_are_in_preorder(general)
  var term: read Term<S> = specific, rest: [Term<S>] = [], bound = 0
  pending.clear()
  for at, step in steps {
    invariant has_keys(bindings, first_names(names(general)))
    invariant bound == first_names(names(general)[..at]).size and (at == 0 or bound < bindings.size)
    invariant [term] + rest + pending_terms(pending) == unread(steps, at, specific)
    invariant every each in pending { each.size > 0 }
    invariant bound <= bindings.size and every done in 0..bound {
      is_forced(
        general,
        specific,
        bindings.entry_list()[done].key,
        bindings.entry_list()[done].value,
      )
    }

    proof fresh_step_is_forced(_symbols, steps, general, specific, at)
    if step == fresh {
      bindings.value_at(bound) = term
      bound += 1
    } else if not is_variable(step) and not term.children().is_empty() {
      if not rest.is_empty() { pending.push(rest) }
      rest = term.children()
    }

    if bound == bindings.size {
      proof forced_are_bindings(general, bindings, specific)
      return
    }

    prove rest + pending_terms(pending) == unread(steps, at + 1, specific)
    if rest.is_empty() { rest = pending.pop() else panic("a variable is left") }

    // The caller is likely to read what's bound, and it's seldom in the cache.
    rest.prefetch(0)
    (term, rest) = (rest[0], rest[1..])
  }
}
