// Finds the stored patterns that a query generalizes or may overlap, among candidates from the tree
// or a roster.

part of patterntree

// The walk may try one child for this many of a roster's rows, and then for this many of the
// candidates that scanning it found. That costs a fraction of what the roster would.
const rows_per_child = 256
const candidates_per_child = 4

// How many candidates ahead to prefetch.
const lookahead = 16

// A pattern with one step is the only one under its branch of the root.
fn has_roster(steps: [Step]) -> Bool { steps.size > 1 }

fn Index.ranked_instances(self, query: Shape, term: ProofOnly<Term<S>>) -> List<Member> {
  proved require is_shape_of(@symbols, query, term)
  claim @are_instances(term, result) and @are_ranked_members(result)

  steps = query.steps
  if steps.has(unknown) {
    proof unknown_symbol_has_no_instances(self, steps, term)
    return []
  }

  // The walk of the tree is given up for the roster, if it doesn't finish soon.
  var search = @trie.search(@symbols, steps)
  budget = if has_roster(steps) {
    @rosters.size_of(steps[0]) / rows_per_child
  } else {
    Int.max_value()
  }

  if not @trie.advance(@symbols, steps, edit search, budget) {
    marks = marks_of(@symbols, steps, term)
    var members = @rosters.scan(steps[0], marks)
    proof scan_has_the_instances(self, steps, term, marks, members)
    if says_it_all(marks, query.specificity) { return @ranked_by_roster(term, members) }

    if not @trie.advance(@symbols, steps, edit search, members.size / candidates_per_child) {
      spec scanned = members
      @keep_instances(steps, term, edit members)
      proof filtering_leaves_the_instances(self, term, scanned, members)
      return @ranked_by_roster(term, members)
    }
  }

  @ranked_by_stored(steps, term, search.found)
}

inline fn Index.ranked_by_roster(
  self,
  query: ProofOnly<Term<S>>,
  take members: List<Member>,
) -> List<Member> {
  proved require @are_instances(query, members) and @are_listed(members)
  claim @are_instances(query, result) and @are_ranked_members(result)

  most_specific_first(members, @rosters.listings)
}

// These are sorted by their stored ranks, so they need no specificity of their own.
inline fn Index.ranked_by_stored(
  self,
  steps: [Step],
  query: ProofOnly<Term<S>>,
  found: [Leaf],
) -> List<Member> {
  proved require is_key_of(@symbols, steps, query) and @trie.has_found(@symbols, steps, found)
  claim @are_instances(query, result) and @are_ranked_members(result)

  var members = found.map(leaf => Member { leaf, specificity: 0 })
  proof walk_has_the_instances(self, steps, query, found, members)
  spec walked = members
  @keep_instances(steps, query, edit members)
  proof filtering_leaves_the_instances(self, query, walked, members)
  spec unsorted = members
  members.sort_by(member => @trie.value(member.leaf).rank())
  proof permutation_has_same_items(members, unsorted)
  proof permutation_distinct(members, unsorted, member => member.leaf.id)
  proof sequences_differ(@parts())
  members
}

fn Index.keep_instances(
  self,
  steps: [Step],
  query: ProofOnly<Term<S>>,
  edit members: List<Member>,
) {
  proved require is_key_of(@symbols, steps, query)
    and every member in members { @trie.has(member.leaf) }
  claim members == (old members).filter(member => @is_wanted(query, member))

  proof parts_are_valid(@parts())
  var starts = List<Int>(), kept = 0
  for member in members.first_items(lookahead) { @trie.prefetch_key(member.leaf) }
  for at in 0..members.size {
    invariant members[..kept] == (old members)[..at].filter(member => @is_wanted(query, member))
    invariant every later in at..members.size { members[later] == (old members)[later] }

    if members.get(at + lookahead) is some(later) { @trie.prefetch_key(later.leaf) }

    member = members[at]
    members[kept] = member
    proof stored_is_known(@parts(), member.leaf.id)
    pattern: ProofOnly<Term<S>> = proof_only(@stored_for(member)?.pattern else query)
    kept += Int(generalizes(@symbols, steps, query, @trie.key(member.leaf), pattern, edit starts))
  }

  members.truncate(kept)
}

// Finds the leaves whose keys don't clash with the query, in no particular order. As for instances,
// the walk of the tree is given up for the roster, if it doesn't finish soon.
fn Index.unifiable(self, edit graph: Graph<S>, query: Side<S>) -> List<Leaf> {
  root = graph.step(query.root)
  budget = if root == fresh { Int.max_value() } else { @rosters.size_of(root) / rows_per_child }
  if @trie.unifiable(@symbols, edit graph, query.root, budget) is some(leaves) { return leaves }

  var leaves = @rosters.meeting(root, demands_of(@symbols, query.term))
  if @trie.unifiable(@symbols, edit graph, query.root, leaves.size / candidates_per_child)
      is some(walked) {
    return walked
  }

  prove every leaf in leaves { @trie.has(leaf) }
  before = graph.checkpoint()
  var cursor = Cursor.new(query.root)
  leaves.retain(leaf => {
    fits = cursor.follow_rest(edit graph, @symbols, @trie.key(leaf), 0)
    graph.undo(before)
    fits
  })

  // A lone variable overlaps everything, and is in no roster.
  if @trie.find([fresh]) is some(leaf) { leaves.push(leaf) }
  leaves
}
