// Finds the stored patterns that a query generalizes, among candidates from the tree or a roster.

part of patterntree

// The walk may try one child for this many of a roster's rows, and then for this many of the
// candidates that scanning it found. That costs a fraction of what the roster would.
const rows_per_child = 256
const candidates_per_child = 4

// How many candidates ahead to prefetch.
const lookahead = 16

// A pattern with one step is the only one under its branch of the root.
fn has_roster(steps: [Step]) -> Bool { steps.size > 1 }

fn Index.ranked_instances(self, query: Shape, term: ProofOnly<Term<S>>) -> List<Member> {
  steps = query.steps
  if steps.has(unknown) { return [] }

  // The walk of the tree is given up for the roster, if it doesn't finish soon.
  var search = @trie.search(@symbols, steps)
  budget = if has_roster(steps) {
    @rosters.size_of(steps[0]) / rows_per_child
  } else {
    Int.max_value()
  }

  if not @trie.advance(@symbols, steps, edit search, budget) {
    marks = marks_of(@symbols, steps, term)
    var members = @rosters.scan(steps[0], marks)
    if says_it_all(marks, query.specificity) {
      return most_specific_first(members, @rosters.listings)
    }

    if not @trie.advance(@symbols, steps, edit search, members.size / candidates_per_child) {
      @keep_instances(steps, term, edit members)
      return most_specific_first(members, @rosters.listings)
    }
  }

  // These are sorted by their stored ranks, so they need no specificity of their own.
  var members = search.found.map(leaf => Member { leaf, specificity: 0 })
  @keep_instances(steps, term, edit members)
  members.sort_by(member => @trie.value(member.leaf).rank())
  members
}

fn Index.keep_instances(self, query: [Step], term: ProofOnly<Term<S>>, edit members: List<Member>) {
  var starts = List<Int>(), kept = 0
  for member in members.first_items(lookahead) { @trie.prefetch_key(member.leaf) }
  for at in 0..members.size {
    if members.get(at + lookahead) is some(later) { @trie.prefetch_key(later.leaf) }

    member = members[at]
    members[kept] = member
    pattern: ProofOnly<Term<S>> = proof_only(
      if @trie.values.get(member.leaf.id) is some(some(stored)) { stored.pattern } else { term }
    )
    kept += Int(generalizes(@symbols, query, term, @trie.key(member.leaf), pattern, edit starts))
  }

  members.truncate(kept)
}
