// Sums up the patterns under each branch of the tree's root.
//
// Where a query has a variable, a walk of the tree has to try every child, and under a common
// symbol that's thousands of nodes. A roster instead tests 64 patterns at a time, by a few bytes
// that say which symbols each has near its top. Those bytes are called marks.

import masks { bitmask_x64, clear_first_set_bit, first_set_bit }
import ./comparing { arity_of, end_of_subtree, is_copy }
import ./shapes { Step }
import ./symbols { Code, Symbols }
import ./terms { Term }
import ./trie { Leaf }

// There's a column for each of the root's first three children, and for each of their first three.
const fanout = 3
const live_column = 0
const twins_column = 1  // Whether the first two children are equal.
const first_symbol_column = 2
const column_count = first_symbol_column + fanout * (1 + fanout)
const lanes = 64

// The first symbols to be stored, which tend to be the common ones, have marks of their own. The
// rest share the other half, which only lets more candidates through.
const first_shared_mark = 128

// An instance has each mark that its generalization has, apart from those that are 0.
pub type Marks = [u8; column_count]

pub data Member { leaf: Leaf, specificity: i32 }

// The members are in the order that they were added, and one that's removed leaves a gap. `marks`
// has one column after another, each `capacity` long, and then padding for the last group of lanes.
type Roster { members: List<Member> = [], marks: List<u8> = [], capacity: Size = 0, live: Size = 0 }

pub type Rosters {
  by_root: Map<Code, Roster> = Map(),
  rows: List<u32> = [],  // Each id's place in its roster.
}

pub fn Rosters.new() -> Rosters { Rosters {} }

pub fn Rosters.size_of(self, root: Code) -> Size { @by_root.get(root)?.live else 0 }

pub fn Rosters.add(edit self, root: Code, member: Member, marks: Marks) {
  edit roster = @by_root.get_or_insert(root, Roster {})
  if roster.members.size == roster.capacity { roster.rebuild(edit @rows) }

  row = roster.members.size
  roster.members.push(member)
  roster.live += 1
  for column, mark in marks { roster.marks[column * roster.capacity + row] = mark }
  if member.leaf.id >= @rows.size { @rows.grow_to(member.leaf.id + 1, 0) }
  @rows[member.leaf.id] = u32(row)
}

pub fn Rosters.remove(edit self, root: Code, id: i32) {
  edit roster = @by_root[root]
  roster.marks[live_column * roster.capacity + @rows[id]] = 0
  roster.live -= 1
  if roster.live == 0 {
    @by_root.swap_remove(root)
  } else if 4 * roster.live < roster.members.size {
    roster.rebuild(edit @rows)
  }
}

// Lists the members that have the query's marks, in the order that they were added.
pub fn Rosters.scan(self, root: Code, wanted: Marks) -> List<Member> {
  (@by_root.get(root) else return []).scan(wanted)
}

simd fn Roster.scan(self, wanted: Marks) -> List<Member> {
  // The deepest marks are tested first, and the one that nearly every row has is tested last.
  var tests = [(0, u8(0)); column_count], test_count = 0
  for column, mark in reverse wanted {
    tests[test_count] = (column * @capacity, mark)
    test_count += Int(mark != 0)
  }

  var found = List<Member>()
  for first in 0..@members.size by lanes {
    var passing = u64.max_value() >> max(first + lanes - @members.size, 0)
    for (start, mark) in tests[..test_count] {
      group = @marks[start + first..][..lanes]
      passing &= bitmask_x64(lane => group[lane] == mark)
      if passing == 0 { break }
    }

    while passing != 0 {
      found.push(@members[first + first_set_bit(passing)])
      passing = clear_first_set_bit(passing)
    }
  }

  found
}

// Closes the gaps, and leaves room for half as many members again.
fn Roster.rebuild(edit self, edit rows: [u32]) {
  capacity = @live + @live / 2 + 2
  var kept = List<u32>()
  kept.reserve_exact(@live)
  for row in 0..@members.size {
    if @marks[live_column * @capacity + row] != 0 { kept.push(u32(row)) }
  }

  var marks = List.filled(column_count * capacity + lanes, u8(0)), members = List<Member>()
  for column in 0..column_count {
    for at, row in kept {
      marks[column * capacity + at] = @marks[column * @capacity + row]
    }
  }

  members.reserve_exact(capacity)
  for at, row in kept {
    members.push(@members[row])
    rows[@members[row].leaf.id] = u32(at)
  }

  self = Roster { members, marks, capacity, live: @live }
}

// A stable sort, which counts the members of each specificity if that's quicker than comparing
// them.
pub fn most_specific_first(take members: List<Member>) -> List<Member> {
  var highest = 0
  for member in members { highest = max(highest, member.specificity) }
  if highest >= members.size {
    members.sort_by(member => -member.specificity)
    return members
  }

  var places = List.filled(highest + 1, 0), total = 0
  for member in members { places[member.specificity] += 1 }
  for edit place in reverse places { total += replace(edit place, total) }

  var sorted = copy members
  for member in members {
    sorted[places[member.specificity]] = member
    places[member.specificity] += 1
  }

  sorted
}

pub fn marks_of<S: Key + Copy + Owned>(
  symbols: Symbols<S>,
  steps: [Step],
  pattern: ProofOnly<Term<S>>,
) -> Marks {
  var marks = [u8(0); column_count], at = 1
  marks[live_column] = 1
  for child in 0..min(arity_of(symbols, steps[0]), fanout) {
    column = first_symbol_column + child * (1 + fanout)
    if child == 1 {
      marks[twins_column] = u8(is_copy(symbols, steps, pattern, 1, at, at))
    }

    marks[column] = mark_of(steps[at])
    grandchildren = arity_of(symbols, steps[at])
    at += 1
    for grandchild in 0..grandchildren {
      if grandchild < fanout { marks[column + 1 + grandchild] = mark_of(steps[at]) }
      at = end_of_subtree(symbols, steps, pattern, at)
    }
  }

  marks
}

// Whether every pattern that has a query's root and its marks is an instance of it.
pub fn says_it_all(marks: Marks, specificity: Int) -> Bool {
  1 + marks[first_symbol_column..].count(mark => 0 < mark < first_shared_mark) == specificity
}

fn mark_of(step: Step) -> u8 {
  if step < first_shared_mark {
    u8(max(step, 0))
  } else {
    u8(first_shared_mark + step % first_shared_mark)
  }
}
