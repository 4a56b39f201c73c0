// Compares patterns by their steps. Only the proofs read the terms that the steps were made from.

part proofs/comparing

import ./meaning { is_instance, preorder, preorders }
import ./proofs/matching {
  accepted_keeps_pace, first_lies_there, step_reads_its_subterm, steps_accept_just_instances,
  steps_fit_their_pattern, whole_lies_at_the_start,
}
import ./shapes { Step, first_position, fresh, is_variable, repeat }
import ./spelling { accepts, children_of, fit, fits_at, is_key_of, lie_at, unread }
import ./symbols { Symbols, code_is_in_use, code_tells_roots_apart, unknown, unknown_is_unused }
import ./terms { Term }

// Whether the pattern with the `specific` steps is an instance of the one with the `general` steps.
// `starts` is scratch space, so that a loop of calls allocates only once.
internal fn generalizes<S: Key + Copy + Owned>(
  symbols: Symbols<S>,
  general: [Step],
  query: ProofOnly<Term<S>>,
  specific: [Step],
  pattern: ProofOnly<Term<S>>,
  edit starts: List<Int>,
) -> Bool {
  proved require symbols.is_valid()
  proved require is_key_of(symbols, general, query) and is_key_of(symbols, specific, pattern)
  claim result == is_instance(pattern, query)

  proof steps_accept_just_instances(symbols, general, query, pattern)
  proof fitting_steps_are_fewer(symbols, general, specific, pattern)
  if general.size > specific.size { return false }

  // For each general position, this has the specific one that it's matched with.
  starts.clear()
  var at = 0
  spec all = preorder(pattern)
  for position, step in general {
    invariant starts.size == position and lie_at(all, at, unread(general, position, pattern))
    invariant every done in 0..position {
      0 <= starts[done] < at
        and all[starts[done]] == unread(general, done, pattern)[0]
        and (general[done] != fresh
          or (starts.get(done + 1) else at) == starts[done] + preorder(all[starts[done]]).size)
    }

    proof step_reads_its_subterm(symbols, general, query, position)
    proof accepted_keeps_reading(symbols, general, query, pattern, position)
    proof first_lies_there(all, at, unread(general, position, pattern))
    proof step_reads_its_subterm(symbols, specific, pattern, at)
    starts.push(at)
    if not is_variable(step) {
      if specific[at] != step { return false }
      at += 1
    } else if step == fresh {
      at = end_of_subtree(symbols, specific, pattern, at)
    } else {
      first = first_position(step)
      is_same = is_copy(symbols, specific, pattern, starts[first], starts[first + 1], at)
      if not is_same { return false }
      at += starts[first + 1] - starts[first]
    }
  }

  true
}

// Whether the subtree at position `at` equals the earlier one from `start` to `end`. A variable
// that was new in the first is a repeat in the second.
internal inline fn is_copy<S: Key + Copy + Owned>(
  _symbols: Symbols<S>,
  steps: [Step],
  pattern: ProofOnly<Term<S>>,
  start: Int,
  end: Int,
  at: Int,
) -> Bool {
  spec all = preorder(pattern)
  proved require _symbols.is_valid() and is_key_of(_symbols, steps, pattern)
  proved require 0 <= start < at < all.size and end == start + preorder(all[start]).size
  claim result == (all[start] == all[at])

  proof subterm_lies_there(_symbols, steps, pattern, start)
  proof subterm_lies_there(_symbols, steps, pattern, at)
  spec var left: [Term<S>] = [all[start]]
  spec var right: [Term<S>] = [all[at]]
  for earlier in start..end {
    invariant left.size == right.size and (all[start] == all[at]) == (left == right)
    invariant lie_at(all, earlier, left) and preorders(left).size == end - earlier

    proof first_lies_there(all, earlier, left)
    proof first_lies_there(all, at + earlier - start, right)
    proof steps_tell_roots_apart(_symbols, steps, pattern, earlier, at + earlier - start)
    wanted = if steps[earlier] == fresh { repeat(earlier) } else { steps[earlier] }
    if steps[at + earlier - start] != wanted { return false }

    spec left = children_of(left[0]) + left[1..]
    spec right = children_of(right[0]) + right[1..]
  }

  true
}

// How many children a step opens, which later steps then read.
pub inline fn arity_of<S: Key + Copy + Owned>(symbols: Symbols<S>, step: Step) -> Size {
  claim result == symbols.arity_for(max(step, unknown))

  symbols.arity(max(step, unknown))
}

internal inline fn end_of_subtree<S: Key + Copy + Owned>(
  symbols: Symbols<S>,
  steps: [Step],
  pattern: ProofOnly<Term<S>>,
  start: Int,
) -> Int {
  spec all = preorder(pattern)
  proved require symbols.is_valid() and is_key_of(symbols, steps, pattern) and 0 <= start < all.size
  claim result == start + preorder(all[start]).size

  proof subterm_lies_there(symbols, steps, pattern, start)
  spec var left: [Term<S>] = [all[start]]
  var at = start, count = 1
  while count > 0 {
    invariant count == left.size and lie_at(all, at, left)
    invariant at + preorders(left).size == start + preorder(all[start]).size

    proof first_lies_there(all, at, left)
    proof subterm_lies_there(symbols, steps, pattern, at)
    count += arity_of(symbols, steps[at]) - 1
    at += 1
    spec left = children_of(left[0]) + left[1..]
  }

  at
}
