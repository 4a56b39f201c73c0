// Laws about any index. Nothing calls them, since they're here to be proved and read.
//
// proved.stet has the other laws. These two read an index's private fields, so they have to be in
// its module.

part of patterntree

// A pattern has the same outcome, priority and place in the order under any names.
pub proof fn renaming_has_the_same_rule<S: Key + Copy + Owned, Outcome: Owned>(
  index: Index<S, Outcome>,
  pattern: Term<S>,
  other: Term<S>,
) {
  claim if is_renaming(pattern, other) { identical(index.rule_for(pattern), index.rule_for(other)) }

  values = index.trie.values
  if slot(values, id_of(values, pattern)) is some(stored) {
    renamings_are_alike(pattern, other, stored.pattern)
  }
}

// An index has a code for a symbol only for as long as some stored pattern has that symbol.
pub proof fn each_code_is_needed<S: Key + Copy + Owned, Outcome: Owned>(
  index: Index<S, Outcome>,
  term: Term<S>,
) {
  require index.symbols.code_at(term) != unknown
  claim any value in index.trie.values {
    value is some(stored) and has_root_of(stored.pattern, term)
  }

  parts = index.parts()
  code = index.symbols.code_at(term)
  parts_are_valid(parts)
  own_symbols_keep_keys(parts)
  rows_match_values(index.trie)
  if term is :symbol(symbol, children) { code_is_in_use(index.symbols, symbol, children.size) }
  prove any row in index.trie.rows { row.key.has(code) } by {
    unfold uses_in(index.trie.rows, code)
  }

  prove every id, row in index.trie.rows {
    every at in 0..row.key.size {
      if row.key[at] == code {
        parts.stored(id) is some(stored) and has_root_of(stored.pattern, term)
      }
    }
  } by {
    if parts.stored(id) is some(its) {
      step_reads_its_subterm(index.symbols, row.key, its.pattern, at)
      code_tells_roots_apart(index.symbols, term, preorder(its.pattern)[at])
    }
  }
}
