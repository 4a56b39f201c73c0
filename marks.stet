// A few bytes that say which symbols a pattern has near its top, by which a roster filters it.

part proofs/marks

import ./comparing { arity_of, end_of_subtree, is_copy, subterm_lies_there }
import ./meaning {
  Substitution, constraint_count, is_instance, is_renaming, names, names_are_in_preorder, preorder,
  preorders, turns_into,
}
import ./proofs/matching {
  first_lies_there, step_reads_its_subterm, steps_accept_just_instances, steps_fit_their_pattern,
  turns_into_one_term, whole_lies_at_the_start,
}
import ./shapes { Step, fresh }
import ./spelling { accepts, children_of, is_key_of, lie_at, unread }
import ./symbols { Symbols, code_tells_roots_apart, unknown }
import ./terms { Term }

// There's a column for each of the root's first three children, and for each of their first three.
const fanout = 3
pub const live_column = 0
const twins_column = 1  // Whether the first two children are equal.
const first_symbol_column = 2
pub const column_count = first_symbol_column + fanout * (1 + fanout)

// The first symbols to be stored, which tend to be the common ones, have marks of their own. The
// rest share the other half, which only lets more candidates through.
const first_shared_mark = 128

// An instance has each mark that its generalization has, apart from those that are 0.
pub type Marks = [u8; column_count]

internal fn marks_of<S: Key + Copy + Owned>(
  symbols: Symbols<S>,
  steps: [Step],
  pattern: ProofOnly<Term<S>>,
) -> Marks {
  proved require symbols.is_valid() and is_key_of(symbols, steps, pattern)
  claim are_marks_of(symbols, result, pattern) and result[live_column] != 0

  spec all = preorder(pattern)
  spec children = children_of(pattern)
  proof subterm_lies_there(symbols, steps, pattern, 0)
  var marks = [u8(0); column_count], at = 1
  marks[live_column] = 1
  for child in 0..min(arity_of(symbols, steps[0]), fanout) {
    invariant child != 1 or (all.get(1) == children[0] and at == 1 + preorder(children[0]).size)
    invariant marks[live_column] == 1
      and marks[twins_column] == u8(child > 1 and has_twins(pattern))

    proof first_lies_there(all, at, children[child..])
    if child == 1 {
      marks[twins_column] = u8(is_copy(symbols, steps, pattern, 1, at, at))
    }

    at = mark_child(symbols, steps, pattern, child, at, edit marks)
  }

  marks
}

// Marks the root's child that starts at this position, and its own children. Returns where it ends.
inline fn mark_child<S: Key + Copy + Owned>(
  symbols: Symbols<S>,
  steps: [Step],
  pattern: ProofOnly<Term<S>>,
  child: Int,
  start: Int,
  edit marks: Marks,
) -> Int {
  spec all = preorder(pattern)
  proved require symbols.is_valid() and is_key_of(symbols, steps, pattern) and 0 <= child < fanout
  proved require 0 <= start < all.size and child_at(pattern, child) == all[start]
  proved require are_marked_up_to(symbols, marks, pattern, child, 0)
  claim result == start + preorder(all[start]).size
    and are_marked_up_to(symbols, marks, pattern, child + 1, 0)
  claim marks[live_column] == (old marks)[live_column]
    and marks[twins_column] == (old marks)[twins_column]

  spec children = children_of(all[start])
  proof subterm_lies_there(symbols, steps, pattern, start)
  proof first_lies_there(all, start, [all[start]])
  column = first_symbol_column + child * (1 + fanout)
  marks[column] = mark_of(steps[start])
  var at = start + 1
  for grandchild in 0..arity_of(symbols, steps[start]) {
    invariant at + preorders(children[grandchild..]).size == start + preorder(all[start]).size

    proof first_lies_there(all, at, children[grandchild..])
    proof subterm_lies_there(symbols, steps, pattern, at)
    if grandchild < fanout { marks[column + 1 + grandchild] = mark_of(steps[at]) }
    at = end_of_subtree(symbols, steps, pattern, at)
  }

  at
}

// Whether every pattern that has a query's root and its marks is an instance of it.
pub fn says_it_all(marks: Marks, specificity: Int) -> Bool {
  claim result == settles(marks, specificity)

  var own = 0
  for column in first_symbol_column..column_count {
    own += Int(0 < marks[column] < first_shared_mark)
  }

  1 + own == specificity
}

// A pattern can overlap a query only if its mark in this column is this one, or 0 for a variable.
pub data Demand { column: Size, mark: u8 }

// There's a demand for each of the query's symbols that has a column.
internal fn demands_of<S: Key + Copy + Owned>(symbols: Symbols<S>, query: Term<S>) -> List<Demand> {
  proved require symbols.is_valid()

  var demands = List<Demand>()
  for at, child in query.children().first_items(fanout) {
    column = first_symbol_column + at * (1 + fanout)
    for offset in 0..=min(child.children().size, fanout) {
      :symbol(symbol, children) =
        (if offset == 0 { child } else { child.children()[offset - 1] }) else continue
      mark = mark_of(symbols.find(symbol, children.size))
      demands.push(Demand { column: column + offset, mark })
    }
  }

  demands
}

fn mark_of(step: Step) -> u8 {
  claim result == mark_for(max(step, unknown))

  if step < first_shared_mark {
    u8(max(step, 0))
  } else {
    u8(first_shared_mark + step % first_shared_mark)
  }
}

// The claims above are written in these words, which are never compiled.

pub spec fn has_marks(marks: Marks, wanted: Marks) -> Bool {
  every column in 0..column_count { wanted[column] == 0 or wanted[column] == marks[column] }
}

pub spec fn are_marks_of<S: Key + Copy + Owned>(
  symbols: Symbols<S>,
  marks: Marks,
  pattern: Term<S>,
) -> Bool {
  opaque

  marks[live_column] == 1
    and marks[twins_column] == u8(has_twins(pattern))
    and are_marked_up_to(symbols, marks, pattern, fanout, 0)
}

pub spec fn settles(marks: Marks, specificity: Int) -> Bool {
  1 + own_marks(marks, column_count) == specificity
}
