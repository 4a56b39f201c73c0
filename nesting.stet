// Keeps track of which patterns are instances of which, so that those pairs needn't be unified.
//
// The overlap of such a pair is the instance, so it's stored, and is neither swollen nor too large.

// A pattern's place in the list.
pub type Id = i32

pub type Nesting { overlap_counts: List<Int>, generalizations: List<Set<Id>> }

// A pattern's generalizations are looked up once it's in this many overlaps. Many never are.
const overlaps_to_look_up = 2

pub fn Nesting.new(pattern_count: Size) -> Nesting {
  Nesting {
    overlap_counts: List.filled(pattern_count, 0),
    generalizations: List.filled(pattern_count, Set()),
  }
}

// Whether one of the two is known to be an instance of the other.
pub fn Nesting.has(self, one: Id, other: Id) -> Bool {
  @generalizations[one].has(other) or @generalizations[other].has(one)
}

pub fn Nesting.note_overlap(edit self, id: Id, look_up: fn(Id) -> Set<Id>) {
  @overlap_counts[id] += 1
  if @overlap_counts[id] == overlaps_to_look_up { @generalizations[id] = look_up(id) }
}
