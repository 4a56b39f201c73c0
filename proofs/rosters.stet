// Says what a roster's columns hold, and proves that a scan reads them rightly.

part of rosters

spec fn cell(marks: [u8], capacity: Int, column: Int, row: Int) -> u8 {
  opaque

  marks.get(column * capacity + row) else 0
}

spec fn Roster.mark(self, column: Int, row: Int) -> u8 { cell(@marks, @capacity, column, row) }

spec fn Roster.has_live(self, leaf: Leaf) -> Bool {
  any row in 0..@members.size { @members[row].leaf == leaf and @mark(live_column, row) != 0 }
}

spec fn Roster.is_valid(self) -> Bool {
  opaque

  @listed.size == @members.size
    and @members.size <= @capacity
    and @live == @listed.count(each => each is not none)
    and every row in 0..@listed.size {
      match @listed[row] {
        none => @mark(live_column, row) == 0
        some(listing) => listing.member == @members[row]
          and listing.marks[live_column] != 0
          and every column in 0..column_count { @mark(column, row) == listing.marks[column] }
      }
    }
}

// Whether a roster has just the listings for this root, in order and at the rows that they're
// given.
spec fn Roster.lists(self, root: Code, rows: [u32], listings: Listings) -> Bool {
  opaque

  (every row in 0..@listed.size {
    if @listed[row] is some(listing) {
      listing.root == root
        and listings.get(listing.member.leaf.id) == listing
        and rows.get(listing.member.leaf.id) == row
    }
  })
    and (every id, listing in listings {
      listing.root != root
        or (listing.member.leaf.id == id
          and 0 <= id < rows.size
          and rows[id] < @listed.size
          and @listed[rows[id]] == listing)
    })
    and every later in 0..@listed.size {
      every earlier in 0..later {
        if @listed[earlier] is some(first) and @listed[later] is some(second) {
          first.order < second.order
        }
      }
    }
}

pub spec fn Rosters.is_valid(self) -> Bool {
  opaque

  (every root, roster in @by_root { roster.is_valid() and roster.lists(root, @rows, @listings) })
    and every _, listing in @listings { @by_root.has(listing.root) }
}

spec fn Roster.are_live_rows(self, kept: [u32], end: Int) -> Bool {
  end <= @listed.size
    and (every row in kept { row < end and @listed[row] is not none })
    and (every row in 0..end {
      @listed[row] is none or any each in kept { each == row }
    })
    and every later in 0..kept.size {
      every earlier in 0..later { kept[earlier] < kept[later] }
    }
}

proof fn cell_is_its_own(before: [u8], marks: [u8], capacity: Int, column: Int, row: Int) {
  spec at = column * capacity + row

  require 0 <= column < column_count,
    0 <= row < capacity,
    at < marks.size,
    marks.size == before.size
  require marks == before.with_item_at(at, marks[at])

  claim cell(marks, capacity, column, row) == marks[at]
  claim every each in 0..column_count {
    every other in 0..capacity {
      (each == column and other == row)
        or cell(marks, capacity, each, other) == cell(before, capacity, each, other)
    }
  }
}

proof fn pushed_member_is_listed(
  before: Roster,
  roster: Roster,
  old_rows: [u32],
  rows: [u32],
  listings: Listings,
  listing: Listing,
) {
  spec id = listing.member.leaf.id

  require before.lists(listing.root, old_rows, listings),
    roster.listed == before.listed + [some(listing)]
  require not listings.has(id), every _, other in listings { other.order < listing.order }
  require rows.get(id) == before.listed.size, rows.size >= old_rows.size
  require every other in 0..old_rows.size { other == id or rows[other] == old_rows[other] }

  claim roster.lists(listing.root, rows, listings.with_entry(id, listing))
}

proof fn empty_roster_lists_nothing(roster: Roster, root: Code, rows: [u32], listings: Listings) {
  require roster.is_valid(), roster.lists(root, rows, listings), roster.live == 0
  claim every _, listing in listings { listing.root != root }
}

proof fn other_rosters_are_kept(before: Rosters, after: Rosters, root: Code) {
  require before.is_valid(),
    every other: Code {
      other == root or identical(after.by_root.get(other), before.by_root.get(other))
    }

  require match after.by_root.get(root) {
    some(roster) => roster.is_valid() and roster.lists(root, after.rows, after.listings)
    none => every _, listing in after.listings { listing.root != root }
  }

  require every id, listing in after.listings {
    listing.root == root or before.listings.get(id) == listing
  }

  require every id, listing in before.listings {
    listing.root == root
      or (after.listings.get(id) == listing
        and (not 0 <= id < before.rows.size or after.rows.get(id) == before.rows[id]))
  }

  claim after.is_valid()

  prove every other, roster in before.by_root {
    if other != root { roster.lists(other, after.rows, after.listings) }
  }
}

proof fn rebuilding_keeps_the_members(
  before: Roster,
  roster: Roster,
  kept: [u32],
  root: Code,
  old_rows: [u32],
  rows: [u32],
  listings: Listings,
) {
  require before.is_valid(),
    before.lists(root, old_rows, listings),
    before.are_live_rows(kept, before.listed.size)
  require before.members.size == before.listed.size
  require roster.members.size == kept.size,
    roster.listed.size == kept.size,
    roster.live == kept.size,
    kept.size <= roster.capacity
  require every at in 0..kept.size {
    roster.members[at] == before.members[kept[at]]
      and roster.listed[at] == before.listed[kept[at]]
      and rows.get(roster.members[at].leaf.id) == at
  }

  require every column in 0..column_count {
    every at in 0..kept.size { roster.mark(column, at) == before.mark(column, kept[at]) }
  }

  claim roster.is_valid() and roster.lists(root, rows, listings)
}

spec fn Roster.passes_tests(self, tests: [Test], row: Int) -> Bool {
  every test in tests { (@marks.get(test.start + row) else 0) == test.mark }
}

spec fn Roster.has_marks_from(self, wanted: Marks, first: Int, row: Int) -> Bool {
  opaque

  every column in max(first, 0)..column_count {
    wanted[column] == 0 or @mark(column, row) == wanted[column]
  }
}

// The members of the rows before `end` that have these marks.
spec fn Roster.passing(self, wanted: Marks, end: Int) -> [Member] {
  decreases max(end, 0)

  if end <= 0 { return [] }

  earlier = @passing(wanted, end - 1)
  if end <= @members.size and @has_marks_from(wanted, 0, end - 1) {
    earlier + [@members[end - 1]]
  } else {
    earlier
  }
}

proof fn one_more_test(roster: Roster, wanted: Marks, column: Int, before: [Test], tests: [Test]) {
  require 0 <= column < column_count
  require every row in 0..roster.members.size {
    roster.passes_tests(before, row) == roster.has_marks_from(wanted, column + 1, row)
  }

  require tests.size == before.size + Int(wanted[column] != 0), tests[..before.size] == before
  require wanted[column] == 0
    or (tests[before.size].start == column * roster.capacity
      and tests[before.size].mark == wanted[column])
  claim every row in 0..roster.members.size {
    roster.passes_tests(tests, row) == roster.has_marks_from(wanted, column, row)
  }
}

proof fn no_row_passes(roster: Roster, wanted: Marks, start: Int, end: Int) {
  require 0 <= start <= end, every row in start..end { not roster.has_marks_from(wanted, 0, row) }
  decreases end
  claim roster.passing(wanted, end) == roster.passing(wanted, start)

  if start < end { no_row_passes(roster, wanted, start, end - 1) }
}

spec fn Roster.row_passes(self, wanted: Marks, row: Int) -> Bool {
  0 <= row < @listed.size and @listed[row] is some(listing) and has_marks(listing.marks, wanted)
}

proof fn passing_rows_are_in_order(
  roster: Roster,
  root: Code,
  rows: [u32],
  listings: Listings,
  wanted: Marks,
  end: Int,
) {
  require roster.is_valid(),
    roster.lists(root, rows, listings),
    wanted[live_column] != 0,
    0 <= end <= roster.members.size
  decreases end

  spec found = roster.passing(wanted, end)
  claim every member in found {
    any row in 0..end {
      roster.row_passes(wanted, row) and roster.members[row] == member
    }
  }

  claim every row in 0..end {
    not roster.row_passes(wanted, row) or found.has(roster.members[row])
  }

  claim are_in_order(listings, found)

  if end > 0 {
    passing_rows_are_in_order(roster, root, rows, listings, wanted, end - 1)
  }
}

proof fn passing_rows_are_a_scan(
  roster: Roster,
  root: Code,
  rows: [u32],
  listings: Listings,
  wanted: Marks,
) {
  require roster.is_valid(), roster.lists(root, rows, listings), wanted[live_column] != 0
  claim is_scan(listings, root, wanted, roster.passing(wanted, roster.members.size))

  passing_rows_are_in_order(roster, root, rows, listings, wanted, roster.members.size)
}
