// An index of tree patterns over symbols of your own.

pub module

part candidates
part contents
part laws
part priorities
part proofs/candidates
part proofs/index
part proofs/order
part proofs/priorities
part proofs/winners
part report
part winners

import scan
import ./bindings { bind, rebind }
import ./comparing { generalizes }
import ./cursors { Cursor }
import ./graph { Graph, Side }
import ./marks {
  Marks, are_marks_of, demands_of, instance_has_the_marks, marks_are_kept, marks_of,
  renaming_has_the_same_marks, says_it_all, settled_marks_make_an_instance, settles,
}
import ./meaning {
  Substitution, are_bindings, constraint_count, is_instance, is_renaming, is_strict_instance, names,
  preorder, turns_into,
}
import ./notation
import ./overlaps { Tally, describe_failure, overlap_of, write_overlap, write_overlap_term }
import ./pairs { PatternId, overlapping_pairs }
import ./proofs/composing { instances_chain, renamings_are_alike }
import ./proofs/matching {
  only_renamings_share_steps, step_reads_its_subterm, steps_accept_just_instances,
  steps_fit_their_pattern,
}
import ./proofs/ranking { renamings_have_one_count, strict_instance_has_more_constraints }
import ./rosters { Member, Rosters, are_in_order, is_scan, most_specific_first }
import ./shapes {
  Shape, Step, acquire_shape, fresh, has_more_uses, is_shape_of, release_steps, shape_of,
  spelling_is_kept,
}
import ./spelling { children_of, fit, is_key_of, spells }
import ./symbols { Code, Symbols, code_is_in_use, code_tells_roots_apart, unknown }
import ./terms
import ./trie { Anchors, Leaf, Row, Trie, hit_count, leaf_count, rows_match_values }

pub type Term<S: Key + Copy + Owned> = terms.Term<S>
pub type Bindings<S: Key + Copy + Owned> = terms.Bindings<S>
pub type Overlap<S: Key + Copy + Owned> = overlaps.Overlap<S>
pub type ParseError = scan.ParseError

// Reads a term such as `pair(?x, cons(1, nil))`, where `?x` is a variable. A name is any run of
// characters other than spaces, commas, parentheses and question marks.
pub fn parse(text: Str) -> Term<Text> fails ParseError { notation.parse(text) }

// Two terms whose overlap is too large, either by itself or together with the others of one call.
// README.md gives the limits, which are set in overlaps.stet.
//
// It's declared here, since `catch` can't name a generic type by an alias.
pub data OverlapTooLarge<S: Key + Copy + Owned> { left: Term<S>, right: Term<S> }

// This leaves out the terms, since they may be huge and their symbols may not print.
pub OverlapTooLarge<S: Key + Copy + Owned> is Shown {
  fn text(self) -> LogLine { describe_failure(self) }
}

// Returns the most general common instance of two terms, if they have one. Their variables are
// separate, even where the names are alike.
pub fn overlap<S: Key + Copy + Owned>(left: Term<S>, right: Term<S>) -> Overlap<S>?
    fails OverlapTooLarge<S> {
  overlap_of(left, right)
}

// Holds patterns over the symbols S, each with an Outcome.
pub type Index<S: Key + Copy + Owned, Outcome: Owned> {
  symbols: Symbols<S>,
  trie: Trie<Stored<S, Outcome>>,
  rosters: Rosters,
  next_sequence: Int,
  pub readonly size: Size,
}
  claim @parts().agree()

// `sequence` gives the order in which the patterns were stored.
type Stored<S: Key + Copy + Owned, Outcome: Owned> {
  pattern: Term<S>,
  outcome: Outcome,
  variable_count: Size,
  specificity: Int,
  sequence: Int,
  priority: Int,
}
  claim @specificity == constraint_count(names(@pattern))
  claim @variable_count == names(@pattern).size - @specificity

type Hit<S: Key + Copy + Owned, Outcome: Owned> = trie.Hit<Stored<S, Outcome>>

// A pattern's shape, and its leaf if it's stored.
type Lookup { shape: Shape, leaf: Leaf? }

// A stored pattern, with the variable names that it was stored under, and its outcome.
pub data Entry<S: Key + Copy + Owned, Outcome: Owned> {
  pattern: read Term<S>,
  outcome: read Outcome,
}

// A stored pattern that a query found, with its outcome and the bindings that make the two equal.
pub data Match<S: Key + Copy + Owned, Outcome: Owned> {
  pattern: read Term<S>,
  outcome: read Outcome,
  bindings: Bindings<S>,
}

// A stored pattern that overlaps a query, with its outcome. The query is the overlap's left side.
pub data OverlapMatch<S: Key + Copy + Owned, Outcome: Owned> {
  pattern: read Term<S>,
  outcome: read Outcome,
  overlap: Overlap<S>,
}

pub fn OverlapMatch.query_bindings(self) -> Bindings<S> { @overlap.left_bindings() }
pub fn OverlapMatch.pattern_bindings(self) -> Bindings<S> { @overlap.right_bindings() }

// An overlap of two stored patterns that isn't stored itself. Its rivals are its most specific
// matches, of which there are at least two.
pub data Ambiguity<S: Key + Copy + Owned, Outcome: Owned> {
  overlap: Term<S>,
  rivals: List<Entry<S, Outcome>>,
}

pub fn Index.new() -> Index<S, Outcome> {
  claim result.size == 0 and every pattern: Term<S> { result.rule_for(pattern) is none }

  Index {
    symbols: Symbols.new(),
    trie: Trie.new(),
    rosters: Rosters.new(),
    next_sequence: 0,
    size: 0,
  }
}

// Stores a pattern. If it's already there, under any variable names, this returns its old outcome.
// The pattern then keeps its priority and its place in the order, but takes the new names, which
// the new outcome may refer to.
pub fn Index.insert(edit self, take pattern: Term<S>, take outcome: Outcome) -> ignorable Outcome? {
  spec was = (old self).rule_for(old pattern)
  claim identical(result, was?.outcome) and @size == old @size + Int(was is none)
  claim @gives(old pattern, old outcome)
    and @only_changes(old self, old pattern, @rule_for(old pattern))

  // A new pattern comes after all the others, and one that's replaced keeps its place.
  claim match was {
    some(rule) => @sequence_of(old pattern) == rule.sequence
    none => every other: Term<S> {
      if (old self).rule_for(other) is some(rule) { rule.sequence < @sequence_of(old pattern) }
    }
  }

  claim @priority_of(old pattern) == (was?.priority else 0)

  spec before = @parts()
  proof parts_are_valid(before)
  proof sequences_are_earlier(before)
  Shape { steps, variable_count, specificity } = acquire_shape(edit @symbols, pattern)
  spec acquired = @symbols
  proof more_uses_keep_keys(before, acquired, steps)
  proof steps_find_the_id(before, acquired, steps, pattern)
  proof own_symbols_keep_keys(before)
  proof only_renamings_share_steps(acquired, steps, pattern, steps, pattern)
  if @trie.find(steps) is some(leaf) {
    release_steps(edit @symbols, steps)
    Stored { sequence, priority, .. } = @trie.value(leaf)
    var swapped = Stored { pattern, outcome, variable_count, specificity, sequence, priority }
    @trie.edit_value(leaf, (edit stored) => swap(edit stored, edit swapped))
    proof replacing_keeps_agreement(before, acquired, @parts(), leaf.id, old pattern)
    proof one_change_spares_other_rules(before, @parts(), leaf.id, old pattern)
    return swapped.outcome
  }

  proof steps_fit_their_pattern(acquired, steps, pattern)
  leaf = @trie.add(steps, Stored {
    pattern,
    outcome,
    variable_count,
    specificity,
    sequence: @next_sequence,
    priority: 0,
  })

  if has_roster(steps) {
    marks = marks_of(@symbols, steps, proof_only(old pattern))
    @rosters.add(steps[0], Member { leaf, specificity: i32(specificity) }, marks, @next_sequence)
  }

  @next_sequence += 1
  @size += 1
  proof rows_change_the_uses(before.trie.rows, @trie.rows, leaf.id)
  prove @parts().differ_at(before, leaf.id) and @parts().agree_on(leaf.id)
  proof one_change_keeps_agreement(before, acquired, @parts(), leaf.id, old pattern)
  proof one_change_spares_other_rules(before, @parts(), leaf.id, old pattern)
  none
}

// Removes a pattern, under any variable names, and returns its outcome if it was there.
pub fn Index.remove(edit self, pattern: Term<S>) -> ignorable Outcome? {
  spec was = (old self).rule_for(pattern)
  claim identical(result, was?.outcome)
  claim if was is none {
    identical(self, old self)
  } else {
    @size == old @size - 1 and @only_changes(old self, pattern, none)
  }

  spec before = @parts()
  proof own_symbols_keep_keys(before)
  lookup = @look_up(pattern)
  (leaf, steps) = (try lookup.leaf, lookup.shape.steps[..])
  removed = @trie.remove(steps, leaf)
  if has_roster(steps) { @rosters.remove(steps[0], leaf.id) }
  proof row_is_counted(before.trie.rows, leaf.id)
  release_steps(edit @symbols, steps)
  @size -= 1
  proof rows_change_the_uses(before.trie.rows, @trie.rows, leaf.id)
  proof one_change_keeps_agreement(before, before.symbols, @parts(), leaf.id, pattern)
  proof one_change_spares_other_rules(before, @parts(), leaf.id, pattern)
  removed.outcome
}

// Looks up this very pattern, under any variable names. It does no matching.
pub fn Index.get(self, pattern: Term<S>) -> Entry<S, Outcome>? {
  from self
  claim match @rule_for(pattern) {
    none => result is none
    some(rule) => result is some(entry)
      and entry.pattern == rule.pattern
      and identical(entry.outcome, rule.outcome)
  }

  @trie.value(try @look_up(pattern).leaf).entry()
}

// Returns a pattern's priority, under any variable names, or none if it isn't stored.
pub fn Index.priority(self, pattern: Term<S>) -> Int? {
  claim result == @rule_for(pattern)?.priority

  @trie.value(try @look_up(pattern).leaf).priority
}

// Sets a pattern's priority, under any variable names, and returns the old one. If the pattern
// isn't stored, this returns none and changes nothing.
pub fn Index.set_priority(edit self, pattern: Term<S>, priority: Int) -> ignorable Int? {
  spec was = (old self).rule_for(pattern)
  claim result == was?.priority and @size == old @size
  claim match was {
    none => identical(self, old self)
    some(rule) => @only_changes(old self, pattern, Rule { ..rule, priority })
  }

  leaf = try @look_up(pattern).leaf
  spec before = @parts()
  replaced = @trie.value(leaf).priority
  @trie.edit_value(leaf, (edit stored) => stored.priority = priority)
  proof new_priority_changes_one_rule(before, @parts(), leaf.id, pattern)
  replaced
}

// Lists the patterns in the order that they were stored.
pub fn Index.entries(self) -> List<Entry<S, Outcome>> {
  claim result.size == @size and every entry in result { @gives(entry.pattern, entry.outcome) }
  claim every pattern: Term<S> {
    if @holds(pattern) {
      any entry in result { entry.pattern == pattern }
    }
  }

  claim every later in 0..result.size {
    every earlier in 0..later {
      @sequence_of(result[earlier].pattern) < @sequence_of(result[later].pattern)
    }
  }

  var all = @trie.stored_values()
  spec unsorted = all
  proof values_are_the_rules(self, unsorted)
  all.sort_by_int(stored => stored.sequence)
  spec sorted = all
  proof permutation_has_same_items(sorted, unsorted)
  proof permutation_distinct(sorted, unsorted, stored => stored.sequence)
  var entries = List<Entry<S, Outcome>>()
  for at, stored in take all {
    invariant entries.size == at

    entries.push(stored.entry())
  }

  prove every at in 0..sorted.size { entries[at].pattern == sorted[at].pattern }
  entries
}

// Finds every stored pattern that matches the subject, by priority and then most specific first.
// But a pattern always comes after its strict instances. The bindings are for the pattern's
// variables. A variable in the subject is like a constant that no pattern mentions.
pub fn Index.matches(self, subject: Term<S>) -> List<Match<S, Outcome>> {
  claim every found in result { @is_match(found, subject) }
  claim every pattern: Term<S> {
    if @has_match(pattern, subject) { includes(result, pattern) }
  }

  claim @are_in_match_order(result) and is_ranked(result)
  claim result.is_empty() or @is_best(result[0].pattern, subject)

  hits = @ordered_hits(subject)
  spec placed = hits
  matches = @to_matches(hits, subject)
  proof placed_hits_are_in_order(self, placed, matches)
  proof hits_have_every_match(self, subject, placed)
  proof first_placed_is_best(self, subject, placed)
  matches
}

// Finds the matches that no other match is a strict instance of, in the order of `matches`. If
// there are several, the stored patterns are ambiguous about this subject.
pub fn Index.most_specific(self, subject: Term<S>) -> List<Match<S, Outcome>> {
  claim every found in result {
    @is_match(found, subject) and not @has_narrower_match(found.pattern, subject)
  }

  claim every pattern: Term<S> {
    if @has_match(pattern, subject) and not @has_narrower_match(pattern, subject) {
      includes(result, pattern)
    }
  }

  claim @are_in_priority_order(result) and is_ranked(result)

  winners = @ordered_winners(subject)
  spec sorted = winners
  matches = @to_matches(winners, subject)
  proof winners_are_in_order(self, subject, sorted, matches)
  matches
}

// Returns the first of `matches`, without binding the rest. If the preferred one has to wait for a
// strict instance, this does the work of `most_specific`, whose first is the same.
pub fn Index.best_match(self, subject: Term<S>) -> Match<S, Outcome>? {
  claim match result {
    some(found) => @is_match(found, subject) and @is_best(found.pattern, subject)
    none => every pattern: Term<S> { not @has_match(pattern, subject) }
  }

  hits = @hits(subject)
  at = try hits.find_min_by(hit => hit.stored.preference())
  var starts = List<Int>()
  for hit in hits {
    if @is_narrower(hit, hits[at], edit starts) {
      winners = @ordered_winners(subject)
      proof first_winner_is_best(self, subject, winners)
      return @to_match(winners[0], subject)
    }
  }

  proof preferred_winner_is_best(self, subject, hits, at)
  @to_match(hits[at], subject)
}

// Finds every stored pattern that the query generalizes, most specific first. The bindings are for
// the query's variables, and are subtrees of the stored pattern.
pub fn Index.instances(self, query: Term<S>) -> List<Match<S, Outcome>> {
  claim every found in result { @is_instance_of(found, query) }
  claim every pattern: Term<S> {
    if @holds(pattern) and is_instance(pattern, query) { includes(result, pattern) }
  }

  claim @are_in_rank_order(result) and is_ranked(result)

  shape = shape_of(@symbols, query)
  members = @ranked_instances(shape, proof_only(query))
  var matches = List<Match<S, Outcome>>(), pending = List<[Term<S>]>()
  first = members.first() else return matches
  template = bind(query, @trie.value(first.leaf).pattern, shape.variable_count)
  matches.reserve_exact(members.size)
  for at, member in members {
    invariant matches.size == at

    if members.get(at + lookahead) is some(later) { @trie.prefetch_value(later.leaf) }

    stored = @trie.value(member.leaf)
    proof stored_is_known(@parts(), member.leaf.id)
    var bindings = copy template
    rebind(edit bindings, @symbols, shape.steps, proof_only(query), stored.pattern, edit pending)
    matches.push(Match { pattern: stored.pattern, outcome: stored.outcome, bindings })
  }

  proof members_give_the_instances(self, query, members, matches)
  matches
}

// Finds every stored pattern that overlaps the query, most specific first. If the overlaps are too
// large, alone or together, the failure has the query on its left.
pub fn Index.overlaps(self, query: Term<S>) -> List<OverlapMatch<S, Outcome>>
    fails OverlapTooLarge<S> {
  from self

  var graph = Graph<S>.new()
  left = graph.add(@symbols, query)
  var leaves = @unifiable(edit graph, left)
  leaves.sort_by(leaf => @trie.value(leaf).rank())

  // All of them are measured before any is written out, so that a failure is prompt.
  var overlapping = List<(Leaf, Side<S>)>(), tally = Tally<S>.new()
  for leaf in leaves {
    right = graph.add(@symbols, @trie.value(leaf).pattern)
    if tally.admit(edit graph, left, right) { overlapping.push((leaf, right)) }
  }

  tally.finish()
  overlapping.map(((leaf, right)) => {
    stored = @trie.value(leaf)
    OverlapMatch {
      pattern: stored.pattern,
      outcome: stored.outcome,
      overlap: write_overlap(edit graph, left, right),
    }
  })
}

// Lists each ambiguity once, most specific first. Those that tie go by the first pair of patterns
// that gives them. If the overlaps are too large, alone or together, the failure has the older
// pattern on its left.
pub fn Index.ambiguities(self) -> List<Ambiguity<S, Outcome>> fails OverlapTooLarge<S> {
  claim if succeeds {
    every found in result {
      @rule_for(found.overlap) is none and @are_rivals(found.rivals, found.overlap)
    }
  }

  @report()
}

// Finds the stored pattern that differs from this one only in its variables' names.
inline fn Index.look_up(self, pattern: Term<S>) -> Lookup {
  claim id_of(@trie.values, pattern) == if result.leaf is some(leaf) { leaf.id } else { -1 }
  claim if result.leaf is some(leaf) {
    @trie.has(leaf) and @trie.rows[leaf.id].key == result.shape.steps
  }

  shape = shape_of(@symbols, pattern)
  proof steps_find_the_id(@parts(), @symbols, shape.steps, pattern)
  leaf = @trie.find(shape.steps)
  Lookup { shape, leaf }
}

// Finds the patterns that match, in no particular order.
fn Index.hits(self, subject: Term<S>) -> List<Hit<S, Outcome>> {
  from self
  claim @are_distinct_hits(subject, result)

  hits = @trie.generalizations(@symbols, subject, () => {})
  proof accepted_keys_are_the_matches(self, subject, hits)
  hits
}

fn Index.ranked_hits(self, subject: Term<S>) -> List<Hit<S, Outcome>> {
  from self
  claim @are_all_hits(subject, result) and is_descending(result)

  var hits = @hits(subject)
  hits.sort_by(hit => hit.stored.rank())
  hits
}

fn Index.to_matches(
  self,
  take hits: List<Hit<S, Outcome>>,
  subject: Term<S>,
) -> List<Match<S, Outcome>> {
  proved require every hit in hits { @is_hit(hit, subject) }
  claim every found in result {
    @is_match(found, subject) and has_pattern(old hits, found.pattern)
  }

  claim every hit in old hits { includes(result, hit.stored.pattern) }
  claim have_same_patterns(old hits, result)

  var matches = List<Match<S, Outcome>>()
  matches.reserve_exact(hits.size)
  for at, hit in take hits {
    invariant matches.size == at

    matches.push(@to_match(hit, subject))
  }

  matches
}

inline fn Index.to_match(self, hit: Hit<S, Outcome>, subject: Term<S>) -> Match<S, Outcome> {
  from hit, subject
  proved require @is_hit(hit, subject)
  claim @is_match(result, subject) and result.pattern == hit.stored.pattern

  proof stored_is_known(@parts(), hit.leaf.id)
  hit.stored.to_match(subject)
}

// The lower rank comes first, where priorities are equal or play no part.
fn Stored.rank(self) -> (Int, Int) { (-@specificity, @sequence) }

fn Stored.to_match(self, subject: Term<S>) -> Match<S, Outcome> {
  proved require is_instance(subject, @pattern)

  Match { pattern: @pattern, outcome: @outcome, bindings: bind(@pattern, subject, @variable_count) }
}

fn Stored.entry(self) -> Entry<S, Outcome> { Entry { pattern: @pattern, outcome: @outcome } }
