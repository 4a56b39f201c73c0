// Proves that the search for instances comes to each leaf at most once, and to each one that the
// query fits.

part of trie

pub spec fn Trie.is_searching<T: Owned, S: Key + Copy + Owned>(
  self,
  symbols: Symbols<S>,
  query: [Step],
  search: Search,
) -> Bool {
  (every leaf in search.found { @has(leaf) })
    and (every walk in search.pending { @is_walk(symbols, query, walk) })
    and (every id in 0..@rows.size {
      leaf_count(search.found, id) + @walk_count(search.pending, id) <= 1
    })
    and every id in 0..@rows.size {
      every pattern: Term<S> {
        if @is_wanted(symbols, query, id, pattern) {
          leaf_count(search.found, id) + @walk_count(search.pending, id) == 1
        }
      }
    }
}

spec fn Trie.walk_count(self, pending: [Walk], id: Int) -> Int {
  pending.count(walk => @leads_to(walk.link, id))
}

spec fn Trie.is_walk<T: Owned, S: Key + Copy + Owned>(
  self,
  symbols: Symbols<S>,
  query: [Step],
  walk: Walk,
) -> Bool {
  walk.link != nowhere and @paths.has(walk.link) and every id in 0..@rows.size {
    every pattern: Term<S> {
      if @is_wanted(symbols, query, id, pattern) and @leads_to(walk.link, id) {
        is_in_step(@rows[id].key, @paths[walk.link].steps.size, query, walk, pattern)
      }
    }
  }
}

// Whether the query goes on in a pattern just where its key will, once the variable has been read.
spec fn is_in_step<S: Key + Copy + Owned>(
  key: [Step],
  depth: Int,
  query: [Step],
  walk: Walk,
  pattern: Term<S>,
) -> Bool {
  opaque

  left = spelling.unread(key, depth, pattern)
  0 <= walk.unread <= left.size
    and left[walk.unread..] == spelling.unread(query, walk.position, pattern)
}

proof fn key_goes_on<S: Key + Copy + Owned>(
  symbols: Symbols<S>,
  key: [Step],
  pattern: Term<S>,
  depth: Int,
) {
  require symbols.is_valid(), is_key_of(symbols, key, pattern), 0 <= depth < key.size

  spec left = spelling.unread(key, depth, pattern)
  claim left.size > 0
    and max(key[depth], unknown) == symbols.code_at(left[0])
    and (key[depth] > 0) == (left[0] is :symbol(_, _))
    and symbols.arity_for(max(key[depth], unknown)) == children_of(left[0]).size
    and spelling.unread(key, depth + 1, pattern) == children_of(left[0]) + left[1..]

  step_reads_its_subterm(symbols, key, pattern, depth)
}

proof fn symbol_picks_the_child<T: Owned, S: Key + Copy + Owned>(
  trie: Trie<T>,
  symbols: Symbols<S>,
  query: [Step],
  walk: Walk,
) {
  require trie.is_valid(), symbols.is_valid(), trie.is_walk(symbols, query, walk), walk.link > 0
  require walk.unread == 0, walk.position < query.size, query[walk.position] >= 0

  spec child = trie.nodes.link(walk.link, query[walk.position])
  claim every id in 0..trie.rows.size {
    every pattern: Term<S> {
      if trie.is_wanted(symbols, query, id, pattern) and trie.leads_to(walk.link, id) {
        trie.step_toward(walk.link, id) == query[walk.position] and every next: Walk {
          if next.position == walk.position + 1 and next.unread == 0 {
            is_in_step(
              trie.rows[id].key,
              trie.paths[walk.link].steps.size + 1,
              query,
              next,
              pattern,
            )
          }
        }
      }
    }
  } by {
    depth = trie.paths[walk.link].steps.size
    key_goes_on(symbols, trie.rows[id].key, pattern, depth)
  }

  claim child == nowhere
    or (trie.paths.has(child)
      and trie.paths[child].steps.size == trie.paths[walk.link].steps.size + 1)

  edge_leads_on(trie, walk.link, query[walk.position])
}

proof fn variable_reads_the_child<T: Owned, S: Key + Copy + Owned>(
  trie: Trie<T>,
  symbols: Symbols<S>,
  query: [Step],
  walk: Walk,
  step: Step,
  child: Walk,
) {
  require trie.is_valid(), symbols.is_valid(), trie.is_walk(symbols, query, walk), walk.link > 0
  require walk.unread != 0 or (walk.position < query.size and query[walk.position] < 0)
  require child.link == trie.nodes.link(walk.link, step), child.link != nowhere
  require child.position == walk.position + Int(walk.unread == 0)
  require child.unread
    == walk.unread - Int(walk.unread != 0) + symbols.arity_for(max(step, unknown))
  claim trie.is_walk(symbols, query, child)

  edge_leads_on(trie, walk.link, step)
  depth = trie.paths[walk.link].steps.size
  prove every id in 0..trie.rows.size {
    every pattern: Term<S> {
      if trie.is_wanted(symbols, query, id, pattern) and trie.leads_to(child.link, id) {
        is_in_step(trie.rows[id].key, depth + 1, query, child, pattern)
      }
    }
  } by {
    key_goes_on(symbols, trie.rows[id].key, pattern, depth)
  }
}
