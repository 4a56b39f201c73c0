// An index of tree patterns over symbols of your own.

pub module

import scan
import ./notation
import ./shapes { shape_of }
import ./terms
import ./trie { Trie }

pub type Term<S: Key + Copy + Owned> = terms.Term<S>
pub type Bindings<S: Key + Copy + Owned> = terms.Bindings<S>
pub type ParseError = scan.ParseError

// Reads a term such as `pair(?x, cons(1, nil))`, where `?x` is a variable. A name is any run of
// characters other than spaces, commas, parentheses and question marks.
pub fn parse(text: Str) -> Term<Text> fails ParseError { notation.parse(text) }

// Holds patterns over the symbols S, each with an Outcome.
pub type Index<S: Key + Copy + Owned, Outcome: Owned> {
  trie: Trie<S, Stored<S, Outcome>>,
  next_sequence: Int,
  pub readonly size: Size,
}

// `sequence` gives the order in which the patterns were stored.
type Stored<S: Key + Copy + Owned, Outcome: Owned> {
  pattern: Term<S>,
  outcome: Outcome,
  sequence: Int,
}

// A stored pattern, with the variable names that it was stored under, and its outcome.
pub data Entry<S: Key + Copy + Owned, Outcome: Owned> {
  pattern: read Term<S>,
  outcome: read Outcome,
}

pub fn Index.new() -> Index<S, Outcome> { Index { trie: Trie.new(), next_sequence: 0, size: 0 } }

// Stores a pattern. If it's already there, under any variable names, this returns its old outcome.
// The pattern then keeps its place in the order, but takes the new names, which the new outcome may
// refer to.
pub fn Index.insert(edit self, take pattern: Term<S>, take outcome: Outcome) -> ignorable Outcome? {
  steps = shape_of(pattern).steps
  sequence = @trie.get(steps)?.sequence else @next_sequence
  @next_sequence += 1
  replaced = @trie.put(steps, Stored { pattern, outcome, sequence }) else {
    @size += 1
    return none
  }

  replaced.outcome
}

// Removes a pattern, under any variable names, and returns its outcome if it was there.
pub fn Index.remove(edit self, pattern: Term<S>) -> ignorable Outcome? {
  removed = try @trie.remove(shape_of(pattern).steps)
  @size -= 1
  removed.outcome
}

// Looks up this very pattern, under any variable names. It does no matching.
pub fn Index.get(self, pattern: Term<S>) -> Entry<S, Outcome>? {
  from self

  (try @trie.get(shape_of(pattern).steps)).entry()
}

// Lists the patterns in the order that they were stored.
pub fn Index.entries(self) -> List<Entry<S, Outcome>> {
  var all = @trie.values()
  all.sort_by_int(stored => stored.sequence)
  var entries = List<Entry<S, Outcome>>()
  for stored in take all { entries.push(stored.entry()) }
  entries
}

fn Stored.entry(self) -> Entry<S, Outcome> { Entry { pattern: @pattern, outcome: @outcome } }
