// Keeps track of which patterns are instances of which, so that those pairs needn't be unified.
//
// The overlap of such a pair is the instance, so it's stored, and is neither swollen nor too large.

import ./pairs { PatternId }

pub type Kinship { overlap_counts: List<Int>, generalizations: List<Set<PatternId>> }

// A pattern's generalizations are looked up once it's in this many overlaps. Many never are.
const overlaps_to_look_up = 2

pub fn Kinship.new(pattern_count: Size) -> Kinship {
  Kinship {
    overlap_counts: List.filled(pattern_count, 0),
    generalizations: List.filled(pattern_count, Set()),
  }
}

// Whether one of the two is known to be an instance of the other.
pub fn Kinship.are_related(self, one: PatternId, other: PatternId) -> Bool {
  @generalizations[one].has(other) or @generalizations[other].has(one)
}

pub fn Kinship.note_overlap(edit self, id: PatternId, look_up: fn(PatternId) -> Set<PatternId>) {
  @overlap_counts[id] += 1
  if @overlap_counts[id] == overlaps_to_look_up { @generalizations[id] = look_up(id) }
}
