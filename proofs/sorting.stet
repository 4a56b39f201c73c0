// Proves the counting sort. Each specificity has a run of places, which its members fill in order.

part of rosters

spec fn count_above(members: [Member], level: Int) -> Int {
  opaque

  claim 0 <= result <= members.size

  members.count(member => member.specificity > level)
}

// How many of the members before `end` have this specificity.
spec fn count_at(members: [Member], end: Int, level: Int) -> Int {
  decreases max(end, 0)
  claim result >= 0

  if end <= 0 or end > members.size { return 0 }
  count_at(members, end - 1, level) + Int(members[end - 1].specificity == level)
}

spec fn is_filled(members: [Member], places: [Int], level: Int, place: Int) -> Bool {
  0 <= level < places.size and count_above(members, level) <= place < places[level]
}

spec fn are_placed(
  listings: Listings,
  members: [Member],
  end: Int,
  places: [Int],
  sorted: [Member],
) -> Bool {
  0 <= end <= members.size
    and (every level in 0..places.size {
      places[level] == count_above(members, level) + count_at(members, end, level)
    })
    and (every level in 0..places.size {
      every place in 0..sorted.size {
        if is_filled(members, places, level, place) {
          sorted[place].specificity == level and any at in 0..end { members[at] == sorted[place] }
        }
      }
    })
    and (every at in 0..end {
      any place in 0..sorted.size {
        sorted[place] == members[at] and is_filled(members, places, members[at].specificity, place)
      }
    })
    and every level in 0..places.size {
      every later in 0..sorted.size {
        every earlier in 0..later {
          if is_filled(members, places, level, earlier)
              and is_filled(members, places, level, later) {
            order_of(listings, sorted[earlier]) < order_of(listings, sorted[later])
          }
        }
      }
    }
}

proof fn higher_runs_come_first(members: [Member], end: Int, higher: Int, lower: Int) {
  require 0 <= end <= members.size, higher > lower
  decreases higher - lower
  claim count_above(members, higher) + count_at(members, end, higher) <= count_above(members, lower)

  if higher - 1 > lower { higher_runs_come_first(members, end, higher - 1, lower) }
}

proof fn one_more_is_placed(
  listings: Listings,
  members: [Member],
  at: Int,
  starts: [Int],
  before: [Member],
  places: [Int],
  sorted: [Member],
) {
  require are_in_order(listings, members),
    are_placed(listings, members, at, starts, before),
    at < members.size

  spec level = members[at].specificity

  require 0 <= level < starts.size, 0 <= starts[level] < before.size
  require sorted == before.with_item_at(starts[level], members[at]),
    places == starts.with_item_at(level, starts[level] + 1)

  claim are_placed(listings, members, at + 1, places, sorted)

  prove every other in 0..starts.size { not is_filled(members, starts, other, starts[level]) } by {
    if other < level { higher_runs_come_first(members, at + 1, level, other) }
  }
}

proof fn each_place_has_a_level(members: [Member], places: [Int], place: Int, level: Int) {
  require every each in 0..places.size {
    places[each] == count_above(members, each) + count_at(members, members.size, each)
  }

  require 0 <= level <= places.size,
    count_above(members, places.size - 1) <= place < count_above(members, level - 1)
  decreases places.size - level
  claim any each in 0..places.size { is_filled(members, places, each, place) }

  if place < count_above(members, level) {
    each_place_has_a_level(members, places, place, level + 1)
  }
}

proof fn all_are_placed(listings: Listings, members: [Member], places: [Int], sorted: [Member]) {
  require are_placed(listings, members, members.size, places, sorted), sorted.size == members.size
  require every member in members { 0 <= member.specificity < places.size }
  claim are_by_specificity(listings, sorted)
  claim (every member in sorted { members.has(member) })
    and every member in members { sorted.has(member) }

  prove every place in 0..sorted.size {
    is_filled(members, places, sorted[place].specificity, place)
  } by {
    each_place_has_a_level(members, places, place, 0)
  }
}
