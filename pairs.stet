// Finds the pairs of patterns that overlap, without trying every pair.

part places
part splitting

import random
import ./graph { Checkpoint, Graph, Side, VertexId }
import ./kinship { Kinship }
import ./overlaps { Tally }
import ./shapes { Step, first_position, fresh, is_repeat, is_variable, repeat }
import ./symbols { Symbols }

// A pattern's index in the list that's being searched.
pub type PatternId = i32

pub data Pair { newer: PatternId, older: PatternId }

// The patterns are oldest first, and their symbols all have codes. The pairs are sorted by their
// newer pattern, and then by their older one. This fails if their overlaps would be too large.
//
// A pair may be left out if `generalizations_of` gives one of its patterns for the other.
pub fn overlapping_pairs<S: Key + Copy + Owned>(
  edit graph: Graph<S>,
  symbols: Symbols<S>,
  patterns: [Side<S>],
  generalizations_of: fn(PatternId) -> Set<PatternId>,
) -> List<Pair> {
  var pairs = List<Pair>(), tally = Tally<S>.new(), kinship = Kinship.new(patterns.size)
  each_candidate(edit graph, symbols, patterns, (edit current, pair) => {
    if kinship.are_related(pair) { return }
    if not tally.admit(edit current, patterns[pair.older], patterns[pair.newer]) { return }

    // This may look up the patterns' generalizations, and so only now show that they're related.
    // It's too late to save unifying them, but their overlap needn't be written out.
    kinship.note_overlap(pair, generalizations_of)
    if not kinship.are_related(pair) { pairs.push(pair) }
  })

  tally.finish()
  pairs.sort_by(pair => (pair.newer, pair.older))
  pairs
}
