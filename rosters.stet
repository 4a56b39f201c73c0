// Sums up the patterns under each branch of the tree's root.
//
// Where a query has a variable, a walk of the tree has to try every child, and under a common
// symbol that's thousands of nodes. A roster instead tests 64 patterns at a time, by a few bytes
// that say which symbols each has near its top. Those bytes are called marks.

part proofs/rosters, proofs/sorting

import masks { bitmask_x64, clear_first_set_bit, first_set_bit }
import ./marks { Demand, Marks, column_count, has_marks, live_column }
import ./symbols { Code }
import ./trie { Leaf }

const lanes = 64

pub data Member { leaf: Leaf, specificity: i32 }

// What a member was added with. A later one has a higher `order`.
pub spec data Listing { root: Code, member: Member, marks: Marks, order: Int }
pub type Listings = SpecMap<Int, Listing>

// The members are in the order that they were added, and one that's removed leaves a gap. `marks`
// has one column after another, each `capacity` long, and then padding for the last group of lanes.
type Roster {
  members: List<Member> = [],
  marks: List<u8> = [],
  capacity: Size = 0,
  live: Size = 0,
  listed: ProofOnly<List<Listing?>> = proof_only([]),
}

pub type Rosters {
  by_root: Map<Code, Roster> = Map(),
  rows: List<u32> = [],  // Each id's place in its roster.
  pub readonly listings: ProofOnly<Listings> = proof_only(Listings()),
}

pub fn Rosters.new() -> Rosters {
  claim result.is_valid() and every id: Int { not result.listings.has(id) }

  Rosters {}
}

pub fn Rosters.size_of(self, root: Code) -> Size { @by_root.get(root)?.live else 0 }

internal fn Rosters.add(edit self, root: Code, member: Member, marks: Marks, _order: Int) {
  spec listing = Listing { root, member, marks, order: _order }
  proved require @is_valid() and not @listings.has(member.leaf.id) and marks[live_column] != 0
  proved require every _, other in @listings { other.order < _order }
  claim @is_valid() and identical(@listings, (old @listings).with_entry(member.leaf.id, listing))

  edit roster = @by_root.get_or_insert(root, Roster {})
  if roster.members.size == roster.capacity { roster.rebuild(edit @rows, root, @listings) }

  row = u32(roster.members.size)
  spec before = roster
  roster.push(member, marks, proof_only(listing))
  spec rows = @rows
  if member.leaf.id >= @rows.size { @rows.grow_to(member.leaf.id + 1, 0) }
  @rows[member.leaf.id] = row
  proof pushed_member_is_listed(before, roster, rows, @rows, @listings, listing)
  @listings = proof_only(@listings.with_entry(member.leaf.id, listing))
  proof other_rosters_are_kept(old self, self, root)
}

internal fn Rosters.remove(edit self, root: Code, id: i32) {
  proved require @is_valid() and @listings.has(id) and @listings[id].root == root
  claim @is_valid() and identical(@listings, (old @listings).without(id))

  proof unfold @is_valid()
  edit roster = @by_root[root]
  roster.leave_gap(@rows[id])
  @listings = proof_only(@listings.without(id))
  prove roster.lists(root, @rows, @listings)
  if roster.live == 0 {
    proof empty_roster_lists_nothing(roster, root, @rows, @listings)
    @by_root.swap_remove(root)
  } else if 4 * roster.live < roster.members.size {
    roster.rebuild(edit @rows, root, @listings)
  }

  proof other_rosters_are_kept(old self, self, root)
}

// Lists the members that have the query's marks, in the order that they were added.
internal fn Rosters.scan(self, root: Code, wanted: Marks) -> List<Member> {
  proved require @is_valid() and wanted[live_column] != 0
  claim is_scan(@listings, root, wanted, result)

  roster = @by_root.get(root) else return []
  proof passing_rows_are_a_scan(roster, root, @rows, @listings, wanted)
  roster.scan(wanted)
}

// Lists the leaves of the members that meet a query's demands.
internal fn Rosters.meeting(self, root: Code, demands: [Demand]) -> List<Leaf> {
  proved require @is_valid()
  claim every leaf in result { @listings.get(leaf.id)?.member.leaf == leaf }

  roster = @by_root.get(root) else return []
  roster.meeting(demands)
}

simd fn Roster.meeting(self, demands: [Demand]) -> List<Leaf> {
  claim every leaf in result { @has_live(leaf) }

  var found = List<Leaf>()
  for first in 0..@members.size by lanes {
    invariant every leaf in found { @has_live(leaf) }

    var passing = @passing_lanes([Test { start: live_column * @capacity, mark: 1 }], first)
    for Demand { column, mark } in demands {
      group = @marks[column * @capacity + first..][..lanes]
      passing &= bitmask_x64(lane => (group[lane] == mark) | (group[lane] == 0))
    }

    while passing != 0 {
      invariant every lane in 0..lanes {
        if has_bit(passing, lane) {
          first + lane < @members.size and @mark(live_column, first + lane) != 0
        }
      }

      found.push(@members[first + first_set_bit(passing)].leaf)
      passing = clear_first_set_bit(passing)
    }
  }

  found
}

fn Roster.push(edit self, member: Member, marks: Marks, listing: ProofOnly<Listing>) {
  proved require @is_valid() and @members.size < @capacity and marks[live_column] != 0
  proved require listing.member == member and listing.marks == marks
  claim @is_valid() and @listed == old @listed + [some(listing)] and @listed.size == @members.size

  row = @members.size
  for column, mark in marks {
    invariant every each in 0..column_count {
      every other in 0..row + 1 {
        if other < row {
          @mark(each, other) == (old self).mark(each, other)
        } else {
          each >= column or @mark(each, other) == marks[each]
        }
      }
    }

    @marks[column * @capacity + row] = mark
  }

  @members.push(member)
  @live += 1
  @listed = proof_only(@listed + [some(listing)])
}

inline fn Roster.leave_gap(edit self, row: u32) {
  proved require @is_valid() and row < @listed.size and @listed[row] is not none
  claim @is_valid() and @listed == (old @listed).with_item_at(row, none)

  @marks[live_column * @capacity + row] = 0
  proof cell_is_its_own(old @marks, @marks, @capacity, live_column, row)
  @live -= 1
  @listed = proof_only(@listed.with_item_at(row, none))
}

// Where a column starts, and the mark that a row needs there.
type Test { start: Int, mark: u8 }

simd fn Roster.scan(self, wanted: Marks) -> List<Member> {
  claim result == @passing(wanted, @members.size)

  // The deepest marks are tested first, and the one that nearly every row has is tested last.
  var tests = [Test { start: 0, mark: 0 }; column_count], test_count = 0
  for column, mark in reverse wanted {
    spec before = tests[..test_count]
    tests[test_count] = Test { start: column * @capacity, mark }
    test_count += Int(mark != 0)
    proof one_more_test(self, wanted, column, before, tests[..test_count])
  }

  var found = List<Member>(), first = 0
  while first < @members.size {
    invariant first >= 0 and found == @passing(wanted, min(first, @members.size))

    var passing = @passing_lanes(tests[..test_count], first)
    spec var next = 0
    while passing != 0 {
      invariant 0 <= next <= lanes
        and first + next <= @members.size
        and found == @passing(wanted, first + next)
      invariant every lane in 0..lanes {
        has_bit(passing, lane)
          == (lane >= next
            and first + lane < @members.size
            and @has_marks_from(wanted, 0, first + lane))
      }

      lane = first_set_bit(passing)

      proof no_row_passes(self, wanted, first + next, first + lane)
      found.push(@members[first + lane])
      passing = clear_first_set_bit(passing)
      spec next = lane + 1
    }

    spec end = min(first + lanes, @members.size)

    proof no_row_passes(self, wanted, first + next, end)
    first += lanes
  }

  found
}

// Has a bit for each row of a group that passes all of the tests.
inline fn Roster.passing_lanes(self, tests: [Test], first: Int) -> u64 {
  proved require 0 <= first < @members.size
  claim every lane in 0..lanes {
    has_bit(result, lane) == (first + lane < @members.size and @passes_tests(tests, first + lane))
  }

  var passing = u64.max_value() >> max(first + lanes - @members.size, 0)
  for at, test in tests {
    invariant every lane in 0..lanes {
      has_bit(passing, lane)
        == (first + lane < @members.size and @passes_tests(tests[..at], first + lane))
    }

    group = @marks[test.start + first..][..lanes]
    passing &= bitmask_x64(lane => group[lane] == test.mark)
    if passing == 0 { break }
  }

  passing
}

// Closes the gaps, and leaves room for half as many members again.
fn Roster.rebuild(edit self, edit rows: [u32], _root: Code, listings: ProofOnly<Listings>) {
  proved require @is_valid() and @lists(_root, rows, listings)
  claim @is_valid() and @lists(_root, rows, listings) and @members.size < @capacity
  claim every id, listing in listings {
    listing.root == _root or rows.get(id) == (old rows).get(id)
  }

  capacity = @live + @live / 2 + 2
  kept = @live_rows()
  marks = @marks_of_rows(kept, capacity)
  var members = List<Member>()
  members.reserve_exact(capacity)
  for at, row in kept {
    invariant members.size == at and every done in 0..at {
      members[done] == @members[kept[done]] and rows.get(members[done].leaf.id) == done
    }

    members.push(@members[row])
    rows[@members[row].leaf.id] = u32(at)
  }

  self = Roster {
    members,
    marks,
    capacity,
    live: @live,
    listed: proof_only(kept.map(row => @listed.get(row) else none)),
  }

  proof rebuilding_keeps_the_members(old self, self, kept, _root, old rows, rows, listings)
}

inline fn Roster.live_rows(self) -> List<u32> {
  proved require @is_valid()
  claim result.size == @live and @are_live_rows(result, @listed.size)

  var kept = List<u32>()
  kept.reserve_exact(@live)
  for row in 0..@members.size {
    invariant kept.size == @listed[..row].count(each => each is not none)
      and @are_live_rows(kept, row)

    prove (@mark(live_column, row) != 0) == (@listed[row] is not none)
    if @marks[live_column * @capacity + row] != 0 { kept.push(u32(row)) }
  }

  kept
}

// Copies some rows' marks into columns of a new capacity.
inline fn Roster.marks_of_rows(self, kept: [u32], capacity: Size) -> List<u8> {
  proved require kept.size <= capacity
  claim every column in 0..column_count {
    every at in 0..kept.size {
      cell(result, capacity, column, at) == @mark(column, kept[at])
    }
  }

  var marks = List.filled(column_count * capacity + lanes, u8(0))
  for column in 0..column_count {
    for at, row in kept {
      invariant every done in 0..column + 1 {
        every other in 0..kept.size {
          (done == column and other >= at)
            or cell(marks, capacity, done, other) == @mark(done, kept[other])
        }
      }

      marks[column * capacity + at] = @marks[column * @capacity + row]
    }
  }

  marks
}

// A stable sort, which counts the members of each specificity if that's quicker than comparing
// them.
internal fn most_specific_first(
  take members: List<Member>,
  listings: ProofOnly<Listings>,
) -> List<Member> {
  proved require are_in_order(listings, members)
    and every member in members { member.specificity >= 0 }
  claim are_by_specificity(listings, result)
  claim (every member in result { (old members).has(member) })
    and every member in old members { result.has(member) }

  var highest = 0
  for member in members { highest = max(highest, member.specificity) }

  if highest < members.size { return sorted_by_counting(members, highest, listings) }

  members.sort_by(member => -member.specificity)
  members
}

inline fn sorted_by_counting(
  members: [Member],
  highest: Size,
  listings: ProofOnly<Listings>,
) -> List<Member> {
  proved require are_in_order(listings, members)
    and every member in members { 0 <= member.specificity <= highest }
  claim are_by_specificity(listings, result)
  claim (every member in result { members.has(member) })
    and every member in members { result.has(member) }

  var places = first_places(members, highest), sorted = copy members
  for at, member in members {
    spec before = sorted
    spec starts = places
    sorted[places[member.specificity]] = member
    places[member.specificity] += 1
    proof one_more_is_placed(listings, members, at, starts, before, places, sorted)
  }

  proof all_are_placed(listings, members, places, sorted)
  sorted
}

// For each specificity, where its first member goes.
inline fn first_places(members: [Member], highest: Size) -> List<Int> {
  proved require every member in members { 0 <= member.specificity <= highest }
  claim result.size == highest + 1
    and every level in 0..result.size { result[level] == count_above(members, level) }

  var places = List.filled(highest + 1, 0), total = 0
  for at, member in members {
    invariant places.size == highest + 1
      and every level in 0..places.size { places[level] == count_at(members, at, level) }

    places[member.specificity] += 1
  }

  for level in reverse 0..places.size {
    invariant places.size == highest + 1 and total == count_above(members, level - 1)

    total += replace(edit places[level], total)
  }

  places
}

// The claims above are written in these words, which are never compiled.

pub spec fn order_of(listings: Listings, member: Member) -> Int {
  listings.get(member.leaf.id)?.order else 0
}

pub spec fn are_in_order(listings: Listings, members: [Member]) -> Bool {
  every later in 0..members.size {
    every earlier in 0..later {
      order_of(listings, members[earlier]) < order_of(listings, members[later])
    }
  }
}

// Whether these are just the members with this root and these marks, in the order that they came.
pub spec fn is_scan(listings: Listings, root: Code, wanted: Marks, members: [Member]) -> Bool {
  (every member in members {
    listings.get(member.leaf.id) is some(listing)
      and listing.member == member
      and listing.root == root
      and has_marks(listing.marks, wanted)
  })
    and (every _, listing in listings {
      if listing.root == root and has_marks(listing.marks, wanted) { members.has(listing.member) }
    })
    and are_in_order(listings, members)
}

// Whether the most specific are first, and those that tie are in the order that they came.
pub spec fn are_by_specificity(listings: Listings, members: [Member]) -> Bool {
  every later in 0..members.size {
    every earlier in 0..later {
      members[earlier].specificity > members[later].specificity
        or (members[earlier].specificity == members[later].specificity
          and order_of(listings, members[earlier]) < order_of(listings, members[later]))
    }
  }
}
