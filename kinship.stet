// Keeps track of which patterns are instances of which, so that those pairs needn't be unified.
//
// The overlap of such a pair is the instance, so it's stored, and is neither swollen nor too large.

import ./pairs { Pair, PatternId }

pub type Kinship { overlap_counts: List<Int>, generalizations: List<Set<PatternId>> }

// A pattern's generalizations are looked up once it's in this many overlaps. Many never are.
const overlaps_to_look_up = 2

pub fn Kinship.new(pattern_count: Size) -> Kinship {
  Kinship {
    overlap_counts: List.filled(pattern_count, 0),
    generalizations: List.filled(pattern_count, Set()),
  }
}

// Whether one of the two is known to be an instance of the other.
pub fn Kinship.are_related(self, pair: Pair) -> Bool {
  @generalizations[pair.older].has(pair.newer) or @generalizations[pair.newer].has(pair.older)
}

pub fn Kinship.note_overlap(edit self, pair: Pair, look_up: fn(PatternId) -> Set<PatternId>) {
  for id in [pair.older, pair.newer] {
    @overlap_counts[id] += 1
    if @overlap_counts[id] == overlaps_to_look_up { @generalizations[id] = look_up(id) }
  }
}
