// The package's laws, in a user's terms. Each `pub` function here is one, and nothing calls it but
// another law. laws.stet has two more, and the lemmas in proofs/ are only steps toward a proof.

import ./meaning {
  Substitution, fills_in, is_instance, is_renaming, is_strict_instance, names, only_renames,
  turns_into,
}
import ./patterntree { Bindings, Index, Match, Term, only_one_is_best }
import ./proofs/ranking { strict_instance_has_more_constraints, undoable_only_renames }

type Tree = Term<Text>
type Rules = Index<Text, Int>

// Two patterns count as the same exactly when changing names turns one into the other.
pub proof fn renaming_changes_just_names<S: Key + Copy + Owned>(a: Term<S>, b: Term<S>) {
  claim is_renaming(a, b) == any by_name: Substitution<S> {
    turns_into(a, by_name, b) and only_renames(by_name, names(a))
  }

  prove every by_name: Substitution<S> {
    if turns_into(a, by_name, b) { is_renaming(a, b) == only_renames(by_name, names(a)) }
  } by {
    undoable_only_renames(a, by_name, b)
  }
}

// The definitions fit SPEC.md's example, so the laws about strict instances aren't true for want of
// any.
pub proof fn repeating_is_strict(x: Term<Int>, y: Term<Int>) {
  require x == :variable("x"), y == :variable("y")
  claim is_strict_instance(pair(x, x), pair(x, y))

  prove turns_into(
    pair(x, y),
    SpecMap<Text, Term<Int>>().with_entry("x", x).with_entry("y", x),
    pair(x, x),
  )
}

// Filling a match's bindings into its pattern gives the subject back.
pub fn rebuilds_subject(index: Rules, subject: Tree) -> Bool {
  claim result

  for found in index.matches(subject) {
    filled = found.pattern.substitute(found.bindings)
    proof filling_in_gives_one_term(found.pattern, found.bindings, filled, subject)
    if not filled.is_equal_to(subject) { return false }
  }

  true
}

// Filling an instance's bindings into the query gives the stored pattern back.
pub fn rebuilds_instances(index: Rules, query: Tree) -> Bool {
  claim result

  for found in index.instances(query) {
    filled = query.substitute(found.bindings)
    proof filling_in_gives_one_term(query, found.bindings, filled, found.pattern)
    if not filled.is_equal_to(found.pattern) { return false }
  }

  true
}

// Wherever a matching pattern has one variable twice, the subject has two equal subtrees.
pub proof fn repeats_match_equal_subtrees(
  index: Rules,
  subject: Tree,
  found: Match<Text, Int>,
  here: [Int],
  there: [Int],
) {
  require index.is_match(found, subject)
  require subtree_at(found.pattern, here) is some(:variable(_))
  require subtree_at(found.pattern, here) == subtree_at(found.pattern, there)
  claim subtree_at(subject, here) is not none
    and subtree_at(subject, here) == subtree_at(subject, there)

  subtree_is_filled_in(found.pattern, found.bindings, subject, here)
  subtree_is_filled_in(found.pattern, found.bindings, subject, there)
}

// Once a pattern is stored, each of its instances finds it, whatever else the index has.
pub fn stored_is_found(edit index: Rules, pattern: Tree, outcome: Int, subject: Tree) -> Bool {
  claim result == is_instance(subject, pattern)

  index.insert(pattern, outcome)
  index.matches(subject).any(found => found.pattern == pattern and found.outcome == outcome)
}

// Once a pattern is stored, looking it up under any names gives its outcome.
pub fn stored_is_looked_up(edit index: Rules, pattern: Tree, outcome: Int, renamed: Tree) -> Int? {
  claim if is_renaming(pattern, renamed) { result == outcome }

  index.insert(pattern, outcome)
  index.get(renamed)?.outcome
}

// Once a pattern is removed, under any names, no query gives it.
pub fn remove_then_query(edit index: Rules, pattern: Tree, query: Tree) -> List<Tree> {
  claim every term in result { not is_renaming(pattern, term) }

  index.remove(pattern)
  var terms = List<Tree>()
  for found in index.matches(query) + index.instances(query) { terms.push(found.pattern) }

  terms
}

// The best match is the first of the matches, and no match is a strict instance of it.
pub proof fn best_is_first(index: Rules, subject: Tree) {
  claim if index.matches(subject) returns all and index.best_match(subject) returns best {
    match best {
      none => all.is_empty()
      some(found) => not all.is_empty()
        and found.pattern == all[0].pattern
        and identical(found.outcome, all[0].outcome)
        and every other in all { not is_strict_instance(other.pattern, found.pattern) }
    }
  }

  only_one_is_best(index, subject)
}

// Setting a priority changes no subject's matches. Their bindings follow from `is_match`.
pub fn priority_keeps_matches(edit index: Rules, pattern: Tree, priority: Int, subject: Tree) {
  claim every found: Match<Text, Int> {
    index.is_match(found, subject) == (old index).is_match(found, subject)
  }

  claim every other: Tree {
    index.has_match(other, subject) == (old index).has_match(other, subject)
  }

  index.set_priority(pattern, priority)
}

// A stored pattern's priority reads back under any names, even if it's stored again.
pub fn priority_is_kept(edit index: Rules, pattern: Tree, priority: Int, renamed: Tree) -> Int? {
  claim if is_renaming(pattern, renamed) { result == priority }

  index.insert(pattern, 0)
  index.set_priority(pattern, priority)
  index.insert(renamed, 1)
  index.priority(renamed)
}

// Matches go by priority alone, unless one has a higher priority than its own strict instance.
pub proof fn only_a_clash_makes_a_match_wait(index: Rules, all: [Match<Text, Int>]) {
  require index.are_in_match_order(all)
  require every specific in all {
    every general in all {
      if is_strict_instance(specific.pattern, general.pattern) {
        index.priority_of(specific.pattern) >= index.priority_of(general.pattern)
      }
    }
  }

  decreases all.size
  claim index.are_in_priority_order(all)

  if all.size > 0 {
    last = all.size - 1
    only_a_clash_makes_a_match_wait(index, all[..last])
    prove every at in 0..last {
      if is_strict_instance(all[at].pattern, all[last].pattern) {
        index.is_preferred(all[at].pattern, all[last].pattern)
      }
    } by {
      if is_strict_instance(all[at].pattern, all[last].pattern) {
        strict_instance_has_more_constraints(all[at].pattern, all[last].pattern)
      }
    }
  }
}

// While every priority is 0, the matches and the most specific ones go by rank alone.
pub fn rank_decides(
  index: Rules,
  subject: Tree,
) -> (List<Match<Text, Int>>, List<Match<Text, Int>>) {
  claim if every pattern: Tree { index.priority_of(pattern) == 0 } {
    index.are_in_rank_order(result.0) and index.are_in_rank_order(result.1)
  }

  all = index.matches(subject)
  proof if every pattern: Tree { index.priority_of(pattern) == 0 } {
    only_a_clash_makes_a_match_wait(index, all)
  }

  (all, index.most_specific(subject))
}

// The rest aren't laws, but words and lemmas for those above.

spec fn pair(left: Term<Int>, right: Term<Int>) -> Term<Int> { :symbol(0, [left, right]) }

// The subtree that's reached by going to each of these children in turn.
spec fn subtree_at(term: Tree, path: [Int]) -> Tree? {
  decreases path.size

  at = path.first() else return term
  :symbol(_, children) = term else return none
  if 0 <= at < children.size { subtree_at(children[at], path[1..]) } else { none }
}

proof fn subtree_is_filled_in(
  general: Tree,
  bindings: Bindings<Text>,
  specific: Tree,
  path: [Int],
) {
  require fills_in(general, bindings, specific)
  decreases path.size
  claim if subtree_at(general, path) is some(part) {
    subtree_at(specific, path) is some(subtree) and fills_in(part, bindings, subtree)
  }

  if path.size > 0
      and general is :symbol(_, children)
      and specific is :symbol(_, others)
      and 0 <= path[0] < children.size {
    subtree_is_filled_in(children[path[0]], bindings, others[path[0]], path[1..])
  }
}

proof fn filling_in_gives_one_term(general: Tree, bindings: Bindings<Text>, a: Tree, b: Tree) {
  require fills_in(general, bindings, a), fills_in(general, bindings, b)
  claim a == b

  if general is :symbol(_, children) and a is :symbol(_, left) and b is :symbol(_, right) {
    prove every at in 0..children.size { left[at] == right[at] } by {
      filling_in_gives_one_term(children[at], bindings, left[at], right[at])
    }
  }
}
