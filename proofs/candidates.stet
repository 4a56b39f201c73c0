// Proves that the tree's walk and a roster's scan each give all of a query's instances.

part of patterntree

spec fn Index.stored_for(self, member: Member) -> Stored<S, Outcome>? {
  slot(@trie.values, member.leaf.id)
}

spec fn Index.is_wanted(self, query: Term<S>, member: Member) -> Bool {
  @stored_for(member) is some(stored) and is_instance(stored.pattern, query)
}

// Whether these are stored patterns, with none twice, and include each of the query's instances.
spec fn Index.are_candidates(self, query: Term<S>, members: [Member]) -> Bool {
  (every member in members { @trie.has(member.leaf) })
    and members.all_distinct(member => member.leaf.id)
    and @has_instances(query, members)
}

spec fn Index.has_instances(self, query: Term<S>, members: [Member]) -> Bool {
  every id, value in @trie.values {
    if value is some(stored) and is_instance(stored.pattern, query) {
      any member in members { member.leaf.id == id }
    }
  }
}

spec fn Index.are_instances(self, query: Term<S>, members: [Member]) -> Bool {
  (every member in members { @is_wanted(query, member) }) and @has_instances(query, members)
}

// Whether a roster's copies of these members' ranks are the stored ones, and they're in its order.
spec fn Index.are_listed(self, members: [Member]) -> Bool {
  are_in_order(@rosters.listings, members) and every member in members {
    @stored_for(member) is some(stored)
      and member.specificity == stored.specificity
      and member.specificity >= 0
      and rosters.order_of(@rosters.listings, member) == stored.sequence
  }
}

spec fn Index.are_ranked_members(self, members: [Member]) -> Bool {
  every later in 0..members.size {
    every earlier in 0..later {
      @stored_for(members[earlier]) is some(a)
        and @stored_for(members[later]) is some(b)
        and a.outranks(b)
    }
  }
}

spec fn has_codes<S: Key + Copy + Owned>(symbols: Symbols<S>, term: Term<S>) -> Bool {
  every subterm in preorder(term) {
    subterm is :variable(_) or symbols.code_at(subterm) != unknown
  }
}

proof fn instance_has_the_symbols<S: Key + Copy + Owned>(
  symbols: Symbols<S>,
  general: Term<S>,
  by_name: Substitution<S>,
  specific: Term<S>,
) {
  require turns_into(general, by_name, specific), has_codes(symbols, specific)
  claim has_codes(symbols, general)

  if general is :symbol(_, children) and specific is :symbol(_, others) {
    prove every i in 0..children.size { has_codes(symbols, children[i]) } by {
      instance_has_the_symbols(symbols, children[i], by_name, others[i])
    }
  }
}

proof fn unknown_symbol_has_no_instances<S: Key + Copy + Owned, Outcome: Owned>(
  index: Index<S, Outcome>,
  steps: [Step],
  query: Term<S>,
) {
  require spells(index.symbols, steps, query), steps.has(unknown)
  claim every id, value in index.trie.values {
    if value is some(stored) { not is_instance(stored.pattern, query) }
  } by {
    stored_is_known(index.parts(), id)
    if value is some(its) {
      prove every by_name: Substitution<S> { not turns_into(query, by_name, its.pattern) } by {
        instance_has_the_symbols(index.symbols, query, by_name, its.pattern)
      }
    }
  }
}

proof fn key_begins_with_the_root<S: Key + Copy + Owned>(
  symbols: Symbols<S>,
  steps: [Step],
  pattern: Term<S>,
) {
  require is_key_of(symbols, steps, pattern)
  claim has_roster_key(steps) == (children_of(pattern).size > 0)
  claim if has_roster_key(steps) { steps[0] == symbols.code_at(pattern) and steps[0] != unknown }
}

proof fn scan_has_the_instances<S: Key + Copy + Owned, Outcome: Owned>(
  index: Index<S, Outcome>,
  steps: [Step],
  query: Term<S>,
  wanted: Marks,
  members: [Member],
) {
  require is_key_of(index.symbols, steps, query),
    has_roster_key(steps),
    are_marks_of(index.symbols, wanted, query)
  require is_scan(index.rosters.listings, steps[0], wanted, members)
  claim index.are_candidates(query, members) and index.are_listed(members)
  claim if settles(wanted, constraint_count(names(query))) { index.are_instances(query, members) }

  parts = index.parts()
  parts_are_valid(parts)
  key_begins_with_the_root(index.symbols, steps, query)
  prove every member in members {
    index.trie.has(member.leaf)
      and index.stored_for(member) is some(stored)
      and member.specificity == stored.specificity
      and member.specificity >= 0
      and rosters.order_of(index.rosters.listings, member) == stored.sequence
  } by {
    listing_is_stored(parts, member.leaf.id)
  }

  prove every id, value in index.trie.values {
    if value is some(stored) and is_instance(stored.pattern, query) {
      any member in members { member.leaf.id == id }
    }
  } by {
    listing_is_stored(parts, id)
    if value is some(its) {
      key_begins_with_the_root(index.symbols, parts.key(id), its.pattern)
      instance_has_the_marks(
        index.symbols,
        wanted,
        query,
        index.rosters.listings[id].marks,
        its.pattern,
      )
    }
  }

  if settles(wanted, constraint_count(names(query))) {
    prove every member in members { index.is_wanted(query, member) } by {
      if index.stored_for(member) is some(its) {
        key_begins_with_the_root(index.symbols, parts.key(member.leaf.id), its.pattern)
        marks = index.rosters.listings[member.leaf.id].marks
        settled_marks_make_an_instance(index.symbols, steps, wanted, query, marks, its.pattern)
      }
    }
  }
}

proof fn walk_has_the_instances<S: Key + Copy + Owned, Outcome: Owned>(
  index: Index<S, Outcome>,
  steps: [Step],
  query: Term<S>,
  found: [Leaf],
  members: [Member],
) {
  require is_key_of(index.symbols, steps, query), index.trie.has_found(index.symbols, steps, found)
  require members.size == found.size, every at in 0..found.size { members[at].leaf == found[at] }
  claim index.are_candidates(query, members)

  prove every later in 0..found.size {
    every earlier in 0..later { found[earlier].id != found[later].id }
  } by {
    prove leaf_count(found, found[later].id) <= 1
  }

  prove every id, value in index.trie.values {
    if value is some(stored) and is_instance(stored.pattern, query) { leaf_count(found, id) == 1 }
  } by {
    if value is some(its) {
      steps_accept_just_instances(index.symbols, steps, query, its.pattern)
    }
  }
}

proof fn filtering_leaves_the_instances<S: Key + Copy + Owned, Outcome: Owned>(
  index: Index<S, Outcome>,
  query: Term<S>,
  candidates: [Member],
  members: [Member],
) {
  require index.are_candidates(query, candidates),
    members == candidates.filter(member => index.is_wanted(query, member))
  claim index.are_instances(query, members) and members.all_distinct(member => member.leaf.id)
  claim if index.are_listed(candidates) { index.are_listed(members) }
}

proof fn members_give_the_instances<S: Key + Copy + Owned, Outcome: Owned>(
  index: Index<S, Outcome>,
  query: Term<S>,
  members: [Member],
  matches: [Match<S, Outcome>],
) {
  require index.has_instances(query, members),
    index.are_ranked_members(members),
    matches.size == members.size
  require every at in 0..members.size {
    index.stored_for(members[at])?.pattern == matches[at].pattern
  }

  claim every pattern: Term<S> {
    if index.holds(pattern) and is_instance(pattern, query) { includes(matches, pattern) }
  }

  claim index.are_in_rank_order(matches) and is_ranked(matches)

  prove every later in 0..matches.size {
    every earlier in 0..later {
      index.is_ahead(matches[earlier].pattern, matches[later].pattern)
    }
  } by {
    lower_rank_is_ahead(index, members[earlier].leaf.id, members[later].leaf.id)
  }

  ahead_is_ranked(index, matches)
}
