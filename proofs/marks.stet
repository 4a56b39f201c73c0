// Proves that an instance has its generalization's marks, and that `says_it_all` is right.

part of marks

spec fn mark_for(code: Int) -> Int {
  if code < first_shared_mark { max(code, 0) } else { first_shared_mark + code % first_shared_mark }
}

spec fn child_at<S: Key + Copy + Owned>(term: Term<S>?, at: Int) -> Term<S>? {
  if term is some(:symbol(_, children)) and 0 <= at < children.size { children[at] } else { none }
}

spec fn mark_at<S: Key + Copy + Owned>(symbols: Symbols<S>, term: Term<S>?) -> Int {
  if term is some(subterm) { mark_for(symbols.code_at(subterm)) } else { 0 }
}

// The subterm that a column is for, if the pattern has it.
spec fn marked<S: Key + Copy + Owned>(pattern: Term<S>, column: Int) -> Term<S>? {
  child = child_at(pattern, (column - first_symbol_column) / (1 + fanout))
  place = (column - first_symbol_column) % (1 + fanout)
  if place == 0 { child } else { child_at(child, place - 1) }
}

spec fn has_twins<S: Key + Copy + Owned>(pattern: Term<S>) -> Bool {
  children = children_of(pattern)
  children.size > 1 and children[0] == children[1]
}

// Whether the columns are right up to some of this child's, and the rest are 0.
spec fn are_marked_up_to<S: Key + Copy + Owned>(
  symbols: Symbols<S>,
  marks: Marks,
  pattern: Term<S>,
  child: Int,
  places: Int,
) -> Bool {
  end = first_symbol_column + child * (1 + fanout) + places
  every column in first_symbol_column..column_count {
    marks[column] == if column < end { mark_at(symbols, marked(pattern, column)) } else { 0 }
  }
}

// How many of the columns before `end` have a mark that only one symbol has.
spec fn own_marks(marks: Marks, end: Int) -> Int {
  decreases max(end, 0)

  if end <= first_symbol_column or end > column_count { return 0 }
  own_marks(marks, end - 1) + Int(0 < marks[end - 1] < first_shared_mark)
}

proof fn substitution_keeps_marks<S: Key + Copy + Owned>(
  symbols: Symbols<S>,
  query: Term<S>,
  by_name: Substitution<S>,
  pattern: Term<S>,
) {
  require turns_into(query, by_name, pattern)
  claim keeps_marks(symbols, query, pattern)

  if has_twins(query) {
    turns_into_one_term(
      children_of(query)[0],
      by_name,
      children_of(pattern)[0],
      children_of(pattern)[1],
    )
  }
}

proof fn instance_keeps_marks<S: Key + Copy + Owned>(
  symbols: Symbols<S>,
  query: Term<S>,
  pattern: Term<S>,
) {
  require is_instance(pattern, query)
  claim keeps_marks(symbols, query, pattern)

  prove every by_name: Substitution<S> {
    if turns_into(query, by_name, pattern) { keeps_marks(symbols, query, pattern) }
  } by {
    substitution_keeps_marks(symbols, query, by_name, pattern)
  }
}

pub proof fn instance_has_the_marks<S: Key + Copy + Owned>(
  symbols: Symbols<S>,
  wanted: Marks,
  query: Term<S>,
  marks: Marks,
  pattern: Term<S>,
) {
  require are_marks_of(symbols, wanted, query),
    are_marks_of(symbols, marks, pattern),
    is_instance(pattern, query)
  claim has_marks(marks, wanted)

  instance_keeps_marks(symbols, query, pattern)
}

// Whether the top of a term has the same marks, and equal first children, once it's filled in.
spec fn keeps_marks<S: Key + Copy + Owned>(
  symbols: Symbols<S>,
  general: Term<S>,
  specific: Term<S>,
) -> Bool {
  (not has_twins(general) or has_twins(specific))
    and every column in first_symbol_column..column_count {
      mark = mark_at(symbols, marked(general, column))
      mark == 0 or mark == mark_at(symbols, marked(specific, column))
    }
}

pub proof fn renaming_has_the_same_marks<S: Key + Copy + Owned>(
  symbols: Symbols<S>,
  marks: Marks,
  pattern: Term<S>,
  renamed: Term<S>,
) {
  require are_marks_of(symbols, marks, pattern), is_renaming(pattern, renamed)
  claim are_marks_of(symbols, marks, renamed)

  instance_keeps_marks(symbols, pattern, renamed)
  instance_keeps_marks(symbols, renamed, pattern)
}

// Marks depend only on the codes of the pattern's own symbols.
pub proof fn marks_are_kept<S: Key + Copy + Owned>(
  before: Symbols<S>,
  after: Symbols<S>,
  steps: [Step],
  marks: Marks,
  pattern: Term<S>,
) {
  require is_key_of(before, steps, pattern),
    is_key_of(after, steps, pattern),
    are_marks_of(before, marks, pattern)
  claim are_marks_of(after, marks, pattern)

  all = preorder(pattern)
  steps_fit_their_pattern(before, steps, pattern)

  prove every column in first_symbol_column..column_count {
    mark_at(after, marked(pattern, column)) == mark_at(before, marked(pattern, column))
  } by {
    child = (column - first_symbol_column) / (1 + fanout)
    if child_at(pattern, child) is some(inner) {
      child_is_a_subterm(inner, (column - first_symbol_column) % (1 + fanout) - 1)
    }

    prove if marked(pattern, column) is some(subterm) { all.has(subterm) }
  }
}

proof fn child_is_a_subterm<S: Key + Copy + Owned>(term: Term<S>, at: Int) {
  claim if child_at(term, at) is some(child) {
    every subterm in preorder(child) { preorder(term).has(subterm) }
  }
}

spec fn symbol_count<S: Key + Copy + Owned>(term: Term<S>) -> Int {
  claim result >= 0

  if term is :symbol(_, children) { 1 + children.sum(child => symbol_count(child)) } else { 0 }
}

// Whether a pattern has each of a query's symbols in its place. The variables don't count.
spec fn covers<S: Key + Copy + Owned>(query: Term<S>, pattern: Term<S>) -> Bool {
  :symbol(symbol, children) = query else return true
  pattern is :symbol(other, others)
    and symbol == other
    and children.size == others.size
    and every at in 0..children.size { covers(children[at], others[at]) }
}

// Whether a part of the query has at least this many symbols, and is covered if that's all.
spec fn accounts_for<S: Key + Copy + Owned>(count: Int, part: Term<S>?, subtree: Term<S>?) -> Bool {
  opaque

  term = part else return count == 0
  count < symbol_count(term)
    or (count == symbol_count(term)
      and (term is :variable(_) or (subtree is some(other) and covers(term, other))))
}

// 1 if a part's mark is one that only its symbol has, and otherwise 0.
spec fn own_mark<S: Key + Copy + Owned>(symbols: Symbols<S>, part: Term<S>?) -> Int {
  Int(0 < mark_at(symbols, part) < first_shared_mark)
}

proof fn children_add_up<S: Key + Copy + Owned>(
  part: Term<S>?,
  subtree: Term<S>?,
  own: Int,
  first: Int,
  second: Int,
  third: Int,
) {
  require accounts_for(first, child_at(part, 0), child_at(subtree, 0))
  require accounts_for(second, child_at(part, 1), child_at(subtree, 1))
  require accounts_for(third, child_at(part, 2), child_at(subtree, 2))
  require own == 0
    or (own == 1
      and part is some(:symbol(symbol, children))
      and subtree is some(:symbol(other, others))
      and symbol == other
      and children.size == others.size)
  claim accounts_for(own + first + second + third, part, subtree)

  if part is some(:symbol(_, parts)) { first_three_and_the_rest(parts) }
}

spec fn symbols_at<S: Key + Copy + Owned>(parts: [Term<S>], at: Int) -> Int {
  if 0 <= at < parts.size { symbol_count(parts[at]) } else { 0 }
}

proof fn first_three_and_the_rest<S: Key + Copy + Owned>(parts: [Term<S>]) {
  spec three = symbols_at(parts, 0) + symbols_at(parts, 1) + symbols_at(parts, 2)

  decreases parts.size

  claim parts.sum(part => symbol_count(part)) >= three
  claim parts.sum(part => symbol_count(part)) > three
    or every at in 3..parts.size { parts[at] is :variable(_) }

  if parts.size > 0 { first_three_and_the_rest(parts[..parts.size - 1]) }
}

proof fn mark_accounts_for_a_root<S: Key + Copy + Owned>(
  symbols: Symbols<S>,
  part: Term<S>?,
  subtree: Term<S>?,
  first: Int,
  second: Int,
  third: Int,
) {
  require symbols.is_valid(),
    mark_at(symbols, part) == 0 or mark_at(symbols, part) == mark_at(symbols, subtree)
  require accounts_for(first, child_at(part, 0), child_at(subtree, 0))
  require accounts_for(second, child_at(part, 1), child_at(subtree, 1))
  require accounts_for(third, child_at(part, 2), child_at(subtree, 2))
  claim accounts_for(own_mark(symbols, part) + first + second + third, part, subtree)

  children_add_up(part, subtree, own_mark(symbols, part), first, second, third)
}

proof fn marks_account_for_a_child<S: Key + Copy + Owned>(
  symbols: Symbols<S>,
  wanted: Marks,
  query: Term<S>,
  marks: Marks,
  pattern: Term<S>,
  child: Int,
) {
  require symbols.is_valid(),
    are_marks_of(symbols, wanted, query),
    are_marks_of(symbols, marks, pattern)
  require has_marks(marks, wanted), 0 <= child < fanout

  spec column = first_symbol_column + child * (1 + fanout)
  claim accounts_for(
    own_marks(wanted, column + 4) - own_marks(wanted, column),
    child_at(query, child),
    child_at(pattern, child),
  )

  unfold are_marks_of(symbols, marks, pattern)
  part = child_at(query, child)
  subtree = child_at(pattern, child)
  prove wanted[column] == mark_at(symbols, part) and marks[column] == mark_at(symbols, subtree)
  prove every at in 0..fanout {
    wanted[column + 1 + at] == mark_at(symbols, child_at(part, at))
      and accounts_for(
        own_mark(symbols, child_at(part, at)),
        child_at(part, at),
        child_at(subtree, at),
      )
  } by {
    prove wanted[column + 1 + at] == mark_at(symbols, child_at(part, at))
    mark_accounts_for_a_root(symbols, child_at(part, at), child_at(subtree, at), 0, 0, 0)
  }

  first = own_mark(symbols, child_at(part, 0))
  second = own_mark(symbols, child_at(part, 1))
  third = own_mark(symbols, child_at(part, 2))
  mark_accounts_for_a_root(symbols, part, subtree, first, second, third)
  prove own_marks(wanted, column + 4) - own_marks(wanted, column)
      == own_mark(symbols, part) + first + second + third by {
    unfold own_marks(wanted, column + 4) 4
  }
}

proof fn symbols_are_the_unnamed<S: Key + Copy + Owned>(term: Term<S>) {
  claim symbol_count(term) == names(term).count(name => name is none)

  if term is :symbol(_, children) {
    prove every child in children {
      symbol_count(child) == names(child).count(name => name is none)
    } by {
      symbols_are_the_unnamed(child)
    }

    children_have_the_unnamed(children)
  }
}

proof fn children_have_the_unnamed<S: Key + Copy + Owned>(children: [Term<S>]) {
  require every child in children {
    symbol_count(child) == names(child).count(name => name is none)
  }

  claim children.sum(child => symbol_count(child))
    == children.flat_map(child => names(child)).count(name => name is none)

  if children.size > 0 { children_have_the_unnamed(children[..children.size - 1]) }
}

proof fn repeats_are_the_other_constraints(all: [Text?]) {
  claim constraint_count(all) >= all.count(name => name is none)
  claim constraint_count(all) > all.count(name => name is none) or every later in 0..all.size {
    every earlier in 0..later { all[later] is none or all[earlier] != all[later] }
  }

  if all.size > 0 { repeats_are_the_other_constraints(all[..all.size - 1]) }
}

proof fn covered_is_accepted<S: Key + Copy + Owned>(
  symbols: Symbols<S>,
  steps: [Step],
  query: Term<S>,
  pattern: Term<S>,
  count: Int,
) {
  require is_key_of(symbols, steps, query), covers(query, pattern), 0 <= count <= steps.size
  require every step in steps { step >= fresh }
  decreases count

  spec parts = unread(steps, count, query)
  spec subtrees = unread(steps, count, pattern)
  claim parts.size == subtrees.size
    and every at in 0..parts.size { covers(parts[at], subtrees[at]) }
  claim every at in 0..count { accepts(symbols, steps, at, pattern) }

  if count > 0 {
    covered_is_accepted(symbols, steps, query, pattern, count - 1)
    step_reads_its_subterm(symbols, steps, query, count - 1)
  }
}

// If a query's marks are all of its constraints, a pattern with its root and marks is an instance.
pub proof fn settled_marks_make_an_instance<S: Key + Copy + Owned>(
  symbols: Symbols<S>,
  steps: [Step],
  wanted: Marks,
  query: Term<S>,
  marks: Marks,
  pattern: Term<S>,
) {
  require symbols.is_valid(),
    is_key_of(symbols, steps, query),
    settles(wanted, constraint_count(names(query)))
  require are_marks_of(symbols, wanted, query),
    are_marks_of(symbols, marks, pattern),
    has_marks(marks, wanted)
  require symbols.code_at(query) == symbols.code_at(pattern), symbols.code_at(query) != unknown
  claim is_instance(pattern, query)

  marks_account_for_a_child(symbols, wanted, query, marks, pattern, 0)
  marks_account_for_a_child(symbols, wanted, query, marks, pattern, 1)
  marks_account_for_a_child(symbols, wanted, query, marks, pattern, 2)
  first = own_marks(wanted, 6) - own_marks(wanted, 2)
  children_add_up(
    query,
    pattern,
    1,
    first,
    own_marks(wanted, 10) - own_marks(wanted, 6),
    own_marks(wanted, 14) - own_marks(wanted, 10),
  )
  symbols_are_the_unnamed(query)
  repeats_are_the_other_constraints(names(query))
  names_are_in_preorder(query)
  prove every at in 0..steps.size { steps[at] >= fresh } by {
    step_reads_its_subterm(symbols, steps, query, at)
  }

  covered_is_accepted(symbols, steps, query, pattern, steps.size)
  steps_accept_just_instances(symbols, steps, query, pattern)
}
