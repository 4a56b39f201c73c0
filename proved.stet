// Laws about several calls, in a user's terms. This file is only here for its proofs.

import ./meaning { fills_in, is_instance, is_renaming }
import ./patterntree { Bindings, Index, Match, Term }

type Tree = Term<Text>
type Rules = Index<Text, Int>

// Filling a match's bindings into its pattern gives the subject back.
pub fn rebuilds_subject(index: Rules, subject: Tree) -> Bool {
  claim result

  for found in index.matches(subject) {
    filled = found.pattern.substitute(found.bindings)
    proof filling_in_gives_one_term(found.pattern, found.bindings, filled, subject)
    if not filled.is_equal_to(subject) { return false }
  }

  true
}

// Filling an instance's bindings into the query gives the stored pattern back.
pub fn rebuilds_instances(index: Rules, query: Tree) -> Bool {
  claim result

  for found in index.instances(query) {
    filled = query.substitute(found.bindings)
    proof filling_in_gives_one_term(query, found.bindings, filled, found.pattern)
    if not filled.is_equal_to(found.pattern) { return false }
  }

  true
}

// Wherever a matching pattern has one variable twice, the subject has two equal subtrees.
pub proof fn repeats_match_equal_subtrees(
  index: Rules,
  subject: Tree,
  found: Match<Text, Int>,
  here: [Int],
  there: [Int],
) {
  require index.is_match(found, subject)
  require subtree_at(found.pattern, here) is some(:variable(_))
  require subtree_at(found.pattern, here) == subtree_at(found.pattern, there)
  claim subtree_at(subject, here) is not none
    and subtree_at(subject, here) == subtree_at(subject, there)

  subtree_is_filled_in(found.pattern, found.bindings, subject, here)
  subtree_is_filled_in(found.pattern, found.bindings, subject, there)
}

// Once a pattern is stored, each of its instances finds it, whatever else the index has.
pub fn stored_is_found(edit index: Rules, pattern: Tree, outcome: Int, subject: Tree) -> Bool {
  claim result == is_instance(subject, pattern)

  index.insert(pattern, outcome)
  index.matches(subject).any(found => found.pattern == pattern and found.outcome == outcome)
}

// Once a pattern is stored, looking it up under any names gives its outcome.
pub fn stored_is_looked_up(edit index: Rules, pattern: Tree, outcome: Int, renamed: Tree) -> Int? {
  claim if is_renaming(pattern, renamed) { result == outcome }

  index.insert(pattern, outcome)
  index.get(renamed)?.outcome
}

// Once a pattern is removed, under any names, no query gives it.
pub fn remove_then_query(edit index: Rules, pattern: Tree, query: Tree) -> List<Tree> {
  claim every term in result { not is_renaming(pattern, term) }

  index.remove(pattern)
  var terms = List<Tree>()
  for found in index.matches(query) + index.instances(query) { terms.push(found.pattern) }

  terms
}

// The subtree that's reached by going to each of these children in turn.
spec fn subtree_at(term: Tree, path: [Int]) -> Tree? {
  decreases path.size

  at = path.first() else return term
  :symbol(_, children) = term else return none
  if 0 <= at < children.size { subtree_at(children[at], path[1..]) } else { none }
}

proof fn subtree_is_filled_in(
  general: Tree,
  bindings: Bindings<Text>,
  specific: Tree,
  path: [Int],
) {
  require fills_in(general, bindings, specific)
  decreases path.size
  claim if subtree_at(general, path) is some(part) {
    subtree_at(specific, path) is some(subtree) and fills_in(part, bindings, subtree)
  }

  if path.size > 0
      and general is :symbol(_, children)
      and specific is :symbol(_, others)
      and 0 <= path[0] < children.size {
    subtree_is_filled_in(children[path[0]], bindings, others[path[0]], path[1..])
  }
}

proof fn filling_in_gives_one_term(general: Tree, bindings: Bindings<Text>, a: Tree, b: Tree) {
  require fills_in(general, bindings, a), fills_in(general, bindings, b)
  claim a == b

  if general is :symbol(_, children) and a is :symbol(_, left) and b is :symbol(_, right) {
    prove every at in 0..children.size { left[at] == right[at] } by {
      filling_in_gives_one_term(children[at], bindings, left[at], right[at])
    }
  }
}
