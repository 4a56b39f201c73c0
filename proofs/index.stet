// Proves that an index's symbols, tree and rosters always agree on which patterns it holds.

part of patterntree

// An index's fields, which may be partway through a change.
spec data Parts<S: Key + Copy + Owned, Outcome: Owned> {
  symbols: Symbols<S>,
  trie: Trie<Stored<S, Outcome>>,
  rosters: Rosters,
  next_sequence: Int,
  size: Int,
}

spec fn Index.parts(self) -> Parts<S, Outcome> {
  Parts {
    symbols: @symbols,
    trie: @trie,
    rosters: @rosters,
    next_sequence: @next_sequence,
    size: @size,
  }
}

spec fn Parts.agree(self) -> Bool {
  opaque

  @symbols.is_valid()
    and @trie.is_valid()
    and @rosters.is_valid()
    and @size == @trie.values.count(value => value is not none)
    and counts_uses(@symbols, @trie.rows)
    and are_distinct(@trie.values)
    and (every id in 0..@trie.values.size { @agree_on(id) })
    and every id, _ in @rosters.listings { @stored(id) is not none and has_roster_key(@key(id)) }
}

spec fn Parts.stored(self, id: Int) -> Stored<S, Outcome>? { slot(@trie.values, id) }

spec fn Parts.key(self, id: Int) -> [Step] {
  if 0 <= id < @trie.rows.size { @trie.rows[id].key } else { [] }
}

spec fn has_roster_key(key: [Step]) -> Bool { key.size > 1 }

spec fn Parts.agree_on(self, id: Int) -> Bool {
  stored = @stored(id) else return true
  is_key_of(@symbols, @key(id), stored.pattern)
    and stored.sequence < @next_sequence
    and if has_roster_key(@key(id)) {
      @rosters.listings.get(id) is some(listing)
        and listing.root == @key(id)[0]
        and listing.member.leaf.id == id
        and @trie.has(listing.member.leaf)
        and listing.member.specificity == stored.specificity
        and listing.order == stored.sequence
        and are_marks_of(@symbols, listing.marks, stored.pattern)
    }
}

// A symbol's code is kept for as long as some key has it, and no longer.
spec fn counts_uses<S: Key + Copy + Owned>(symbols: Symbols<S>, rows: [Row]) -> Bool {
  every code: Code { code < 0 or symbols.uses(code) == uses_in(rows, code) }
}

spec fn uses_in(rows: [Row], code: Code) -> Int {
  opaque

  rows.sum(row => row.key.count_of(code))
}

spec fn are_distinct<S: Key + Copy + Owned, Outcome: Owned>(values: [Stored<S, Outcome>?]) -> Bool {
  every id in 0..values.size {
    every other in 0..values.size {
      if id != other and values[id] is some(a) and values[other] is some(b) {
        a.sequence != b.sequence and not is_renaming(a.pattern, b.pattern)
      }
    }
  }
}

proof fn parts_are_valid<S: Key + Copy + Owned, Outcome: Owned>(parts: Parts<S, Outcome>) {
  require parts.agree()
  claim parts.symbols.is_valid() and parts.trie.is_valid() and parts.rosters.is_valid()
  claim parts.trie.rows.size == parts.trie.values.size
  claim every id, row in parts.trie.rows { (row.block != 0) == (parts.stored(id) is not none) }
}

proof fn stored_is_known<S: Key + Copy + Owned, Outcome: Owned>(parts: Parts<S, Outcome>, id: Int) {
  require parts.agree()
  claim parts.agree_on(id)
  claim if parts.stored(id) is some(stored) {
    is_instance(stored.pattern, stored.pattern) and id_of(parts.trie.values, stored.pattern) == id
  }

  if parts.stored(id) is some(stored) {
    only_renamings_share_steps(
      parts.symbols,
      parts.key(id),
      stored.pattern,
      parts.key(id),
      stored.pattern,
    )
  }
}

proof fn renaming_has_the_id<S: Key + Copy + Owned, Outcome: Owned>(
  values: [Stored<S, Outcome>?],
  id: Int,
  pattern: Term<S>,
) {
  require are_distinct(values)
  claim if slot(values, id) is some(stored) and is_renaming(stored.pattern, pattern) {
    id_of(values, pattern) == id
  }

  if slot(values, id) is some(stored) and slot(values, id_of(values, pattern)) is some(found) {
    renamings_are_alike(stored.pattern, pattern, found.pattern)
  }
}

// Looking up a pattern's steps finds the stored pattern that it's a renaming of.
proof fn steps_find_the_id<S: Key + Copy + Owned, Outcome: Owned>(
  parts: Parts<S, Outcome>,
  symbols: Symbols<S>,
  steps: [Step],
  pattern: Term<S>,
) {
  require parts.agree(), symbols.is_valid(), spells(symbols, steps, pattern)
  require keeps_keys(parts, symbols)
  claim every id in 0..parts.trie.values.size {
    if parts.stored(id) is not none {
      (parts.key(id) == steps) == (id_of(parts.trie.values, pattern) == id)
    }
  } by {
    if parts.stored(id) is some(its) {
      only_renamings_share_steps(symbols, parts.key(id), its.pattern, steps, pattern)
    }
  }
}

// Whether each stored pattern has the same key with these symbols.
spec fn keeps_keys<S: Key + Copy + Owned, Outcome: Owned>(
  parts: Parts<S, Outcome>,
  symbols: Symbols<S>,
) -> Bool {
  every id in 0..parts.trie.values.size {
    if parts.stored(id) is some(stored) { is_key_of(symbols, parts.key(id), stored.pattern) }
  }
}

proof fn own_symbols_keep_keys<S: Key + Copy + Owned, Outcome: Owned>(parts: Parts<S, Outcome>) {
  require parts.agree()
  claim keeps_keys(parts, parts.symbols) and counts_uses(parts.symbols, parts.trie.rows)
}

proof fn row_is_counted(rows: [Row], id: Int) {
  require 0 <= id < rows.size
  claim every code: Code { uses_in(rows, code) >= rows[id].key.count_of(code) }
}

proof fn used_codes_keep_the_key<S: Key + Copy + Owned>(
  before: Symbols<S>,
  after: Symbols<S>,
  rows: [Row],
  id: Int,
  pattern: Term<S>,
) {
  require 0 <= id < rows.size, is_key_of(before, rows[id].key, pattern), after.keeps_codes(before)
  require every code: Code { code < 0 or after.uses(code) >= uses_in(rows, code) }
  claim is_key_of(after, rows[id].key, pattern)

  row_is_counted(rows, id)
  prove every step in rows[id].key { rows[id].key.count_of(step) > 0 }
}

proof fn more_uses_keep_keys<S: Key + Copy + Owned, Outcome: Owned>(
  parts: Parts<S, Outcome>,
  symbols: Symbols<S>,
  steps: [Step],
) {
  require parts.agree(),
    symbols.keeps_codes(parts.symbols),
    has_more_uses(symbols, parts.symbols, steps)
  claim keeps_keys(parts, symbols)
    and every code: Code { code < 0 or symbols.uses(code) >= steps.count_of(code) }

  prove every id in 0..parts.trie.values.size {
    if parts.stored(id) is some(stored) { is_key_of(symbols, parts.key(id), stored.pattern) }
  } by {
    if parts.stored(id) is some(its) {
      used_codes_keep_the_key(parts.symbols, symbols, parts.trie.rows, id, its.pattern)
    }
  }
}

// Whether the two differ only at one id, apart from their symbols.
spec fn Parts.differ_at(self, before: Parts<S, Outcome>, id: Int) -> Bool {
  @trie.values.size >= before.trie.values.size
    and @trie.rows.size == @trie.values.size
    and before.trie.rows.size == before.trie.values.size
    and (every other in 0..@trie.values.size {
      other == id
        or (other < before.trie.values.size
          and identical(@trie.values[other], before.trie.values[other])
          and @trie.rows[other] == before.trie.rows[other])
    })
    and every other: Int {
      other == id or @rosters.listings.get(other) == before.rosters.listings.get(other)
    }
}

// `symbols` are those from the middle of the change, which have every code that's needed after it.
proof fn one_change_keeps_agreement<S: Key + Copy + Owned, Outcome: Owned>(
  before: Parts<S, Outcome>,
  symbols: Symbols<S>,
  after: Parts<S, Outcome>,
  id: Int,
  pattern: Term<S>,
) {
  require before.agree(),
    keeps_keys(before, symbols),
    after.differ_at(before, id),
    0 <= id < after.trie.values.size
  require after.symbols.is_valid(),
    after.trie.is_valid(),
    after.rosters.is_valid(),
    after.symbols.keeps_codes(symbols)
  require after.size == after.trie.values.count(value => value is not none),
    after.next_sequence >= before.next_sequence
  require counts_uses(after.symbols, after.trie.rows), after.agree_on(id)
  require not after.rosters.listings.has(id)
    or (after.stored(id) is not none and has_roster_key(after.key(id)))
  require id_of(before.trie.values, pattern) == if before.stored(id) is none { -1 } else { id }
  require if after.stored(id) is some(stored) {
    stored.pattern == pattern
      and stored.sequence == (before.stored(id)?.sequence else before.next_sequence)
  }

  claim after.agree()

  unfold before.agree()
  prove every other in 0..after.trie.values.size { after.agree_on(other) } by {
    if other != id and after.stored(other) is some(its) {
      prove before.agree_on(other)
      used_codes_keep_the_key(symbols, after.symbols, after.trie.rows, other, its.pattern)
      if has_roster_key(before.key(other)) and before.rosters.listings.get(other) is some(listing) {
        marks_are_kept(before.symbols, after.symbols, before.key(other), listing.marks, its.pattern)
      }
    }
  }

  prove every other in 0..before.trie.values.size {
    if other != id and before.stored(other) is some(its) {
      not is_renaming(its.pattern, pattern) and its.sequence < before.next_sequence
    }
  } by {
    renaming_has_the_id(before.trie.values, other, pattern)
    prove before.agree_on(other)
  }

  prove are_distinct(after.trie.values)
  unfold after.agree()
}

proof fn one_change_spares_other_rules<S: Key + Copy + Owned, Outcome: Owned>(
  before: Parts<S, Outcome>,
  after: Parts<S, Outcome>,
  id: Int,
  pattern: Term<S>,
) {
  require before.agree(), after.agree(), after.differ_at(before, id)
  require id_of(before.trie.values, pattern) == if before.stored(id) is none { -1 } else { id }
  require if after.stored(id) is some(stored) { stored.pattern == pattern }
  claim every other: Term<S> {
    identical(
      rule_in(after.trie.values, other),
      if is_renaming(pattern, other) {
        rule_of(after.stored(id))
      } else {
        rule_in(before.trie.values, other)
      },
    )
  } by {
    was = id_of(before.trie.values, other)
    now = id_of(after.trie.values, other)
    renaming_has_the_id(after.trie.values, was, other)
    renaming_has_the_id(before.trie.values, now, pattern)
    if before.stored(was) is some(its) { renamings_are_alike(its.pattern, other, pattern) }
  }
}

proof fn rows_change_the_uses(before: [Row], after: [Row], id: Int) {
  require 0 <= id < after.size,
    after
      == if id < before.size { before.with_item_at(id, after[id]) } else { before + [after[id]] }
  claim every code: Code {
    uses_in(after, code)
      == uses_in(before, code)
        + after[id].key.count_of(code)
        - if id < before.size { before[id].key.count_of(code) } else { 0 }
  }
}

proof fn sequences_are_earlier<S: Key + Copy + Owned, Outcome: Owned>(parts: Parts<S, Outcome>) {
  require parts.agree()
  claim every id, listing in parts.rosters.listings {
    parts.stored(id) is not none and listing.order < parts.next_sequence
  }

  claim every pattern: Term<S> {
    (rule_in(parts.trie.values, pattern)?.sequence else parts.next_sequence - 1)
      < parts.next_sequence
  }

  claim parts.size == parts.trie.values.count(value => value is not none)
}

proof fn listing_is_stored<S: Key + Copy + Owned, Outcome: Owned>(
  parts: Parts<S, Outcome>,
  id: Int,
) {
  require parts.agree()
  claim parts.agree_on(id)
    and if parts.rosters.listings.has(id) {
      parts.stored(id) is not none and has_roster_key(parts.key(id))
    }
}

proof fn replacing_keeps_agreement<S: Key + Copy + Owned, Outcome: Owned>(
  before: Parts<S, Outcome>,
  symbols: Symbols<S>,
  after: Parts<S, Outcome>,
  id: Int,
  pattern: Term<S>,
) {
  require before.agree(),
    keeps_keys(before, symbols),
    symbols.is_valid(),
    id >= 0,
    id_of(before.trie.values, pattern) == id
  require is_key_of(symbols, before.key(id), pattern),
    after.symbols.keeps_codes(symbols),
    counts_uses(after.symbols, after.trie.rows)
  require after.symbols.is_valid(),
    after.trie.is_valid(),
    after.trie.rows == before.trie.rows,
    identical(after.rosters, before.rosters)
  require after.size == before.size, after.next_sequence == before.next_sequence
  require after.stored(id) is some(stored)
    and stored.pattern == pattern
    and stored.sequence == before.stored(id)?.sequence
  require identical(after.trie.values, before.trie.values.with_item_at(id, after.stored(id)))
  claim after.agree() and after.differ_at(before, id)

  parts_are_valid(before)
  sequences_are_earlier(before)
  listing_is_stored(before, id)
  used_codes_keep_the_key(symbols, after.symbols, after.trie.rows, id, pattern)
  if before.stored(id) is some(was) {
    renamings_have_one_count(was.pattern, pattern)
    used_codes_keep_the_key(symbols, after.symbols, after.trie.rows, id, was.pattern)
    if before.rosters.listings.get(id) is some(listing) {
      marks_are_kept(before.symbols, after.symbols, before.key(id), listing.marks, was.pattern)
      renaming_has_the_same_marks(after.symbols, listing.marks, was.pattern, pattern)
    }
  }

  prove after.agree_on(id)
  one_change_keeps_agreement(before, symbols, after, id, pattern)
}

proof fn present_values_differ<S: Key + Copy + Owned, Outcome: Owned>(
  values: [Stored<S, Outcome>?],
) {
  require are_distinct(values)
  decreases values.size

  spec present = values.filter_map(value => value)
  claim present.size == values.count(value => value is not none)
  claim present.all_distinct(stored => stored.sequence)

  if values.size > 0 {
    earlier = values[..values.size - 1]
    present_values_differ(earlier)
  }
}

proof fn values_are_the_rules<S: Key + Copy + Owned, Outcome: Owned>(
  index: Index<S, Outcome>,
  all: [Stored<S, Outcome>],
) {
  require identical(all, index.trie.values.filter_map(value => value))
  claim all.size == index.size and all.all_distinct(stored => stored.sequence)
  claim every stored in all {
    index.gives(stored.pattern, stored.outcome)
      and index.sequence_of(stored.pattern) == stored.sequence
  }

  claim every pattern: Term<S> {
    if index.holds(pattern) {
      any stored in all { stored.pattern == pattern }
    }
  }

  present_values_differ(index.trie.values)
  prove every id, value in index.trie.values {
    if value is some(stored) { id_of(index.trie.values, stored.pattern) == id }
  } by {
    stored_is_known(index.parts(), id)
  }
}
