// Finds the stored patterns that a query may generalize, by going depth first through the trie.
//
// A symbol of the query picks one child, and a variable tries every way to read one whole subtree.

part of trie

// A child that has been reached, the query's next position, and how many more subtrees the variable
// before that has to read.
type Walk { link: Link, position: u32, unread: Int }

// A search that can be stopped, and taken up again. It finds the leaves whose nodes agree with the
// query's symbols, so the rest of each pattern and the query's repeats still have to be checked.
pub type Search { pending: List<Walk>, pub found: List<Leaf> }

internal fn Trie.search<T: Owned, S: Key + Copy + Owned>(
  self,
  _symbols: Symbols<S>,
  _query: [Step],
) -> Search {
  proved require @is_valid()
  claim @is_searching(_symbols, _query, result)

  Search { pending: [Walk { link: @root, position: 0, unread: 0 }], found: [] }
}

// Goes on until variables have tried about `budget` more children, and returns whether it finished.
internal fn Trie.advance<T: Owned, S: Key + Copy + Owned>(
  self,
  symbols: Symbols<S>,
  query: [Step],
  edit search: Search,
  budget: Int,
) -> Bool {
  proved require @is_valid() and symbols.is_valid() and @is_searching(symbols, query, search)
  claim @is_searching(symbols, query, search)
  claim if result { @has_found(symbols, query, search.found) } else { budget < Int.max_value() }

  var tried = 0, edges = List<Edge>()
  while search.pending.pop() is some(walk) {
    invariant @is_searching(symbols, query, search)

    Walk { link, position, unread } = walk
    if is_leaf(link) {
      leaf = @leaf_at(link)
      proof leaf_leads_to_itself(self, leaf)
      search.found.push(leaf)
    } else if unread == 0 and not is_variable(query[position]) {
      proof edges_share_out_leaves(self, link)
      proof symbol_picks_the_child(self, symbols, query, walk)
      child = @nodes.symbol_child(link, query[position])
      if child != nowhere {
        search.pending.push(Walk { link: child, position: position + 1, unread })
      }
    } else {
      proof edges_share_out_leaves(self, link)
      tried += @nodes.child_count(link)
      if tried > budget {
        search.pending.push(walk)
        return false
      }

      @push_children(symbols, query, walk, edit search.pending, edit edges)
    }
  }

  true
}

// Has a variable read each of a node's children. `edges` is scratch space.
inline fn Trie.push_children<T: Owned, S: Key + Copy + Owned>(
  self,
  symbols: Symbols<S>,
  _query: [Step],
  walk: Walk,
  edit pending: List<Walk>,
  edit edges: List<Edge>,
) {
  proved require @is_valid()
    and symbols.is_valid()
    and @is_walk(symbols, _query, walk)
    and walk.link > 0
  proved require walk.unread != 0 or (walk.position < _query.size and _query[walk.position] < 0)
  proved require every each in pending { @is_walk(symbols, _query, each) }
  claim every each in pending { @is_walk(symbols, _query, each) }
  claim every id in 0..@rows.size {
    @walk_count(pending, id) == @walk_count(old pending, id) + Int(@leads_to(walk.link, id))
  }

  Walk { link, position, unread } = walk
  (next, left) = if unread == 0 { (position + 1, 0) } else { (position, unread - 1) }
  proof edges_share_out_leaves(self, link)
  @nodes.list_edges(link, edit edges)
  for at, edge in edges {
    invariant every id in 0..@rows.size {
      @walk_count(pending, id)
        == @walk_count(old pending, id) + Int(has_step(edges[..at], @step_toward(link, id)))
    }

    child = Walk { link: edge.child, position: next, unread: left + arity_of(symbols, edge.step) }
    proof variable_reads_the_child(self, symbols, _query, walk, edge.step, child)
    prove not has_step(edges[..at], edge.step)

    pending.push(child)
  }
}

// The claims above are written in these words, which are never compiled.

pub spec fn leaf_count(leaves: [Leaf], id: Int) -> Int { leaves.count(leaf => leaf.id == id) }

// Whether this id's key is this pattern's, and the query's steps fit that.
pub spec fn Trie.is_wanted<T: Owned, S: Key + Copy + Owned>(
  self,
  symbols: Symbols<S>,
  query: [Step],
  id: Int,
  pattern: Term<S>,
) -> Bool {
  opaque

  0 <= id < @rows.size
    and @rows[id].block != 0
    and is_key_of(symbols, @rows[id].key, pattern)
    and fit(symbols, query, pattern)
}

// Whether these leaves include each one that's wanted, and none twice.
pub spec fn Trie.has_found<T: Owned, S: Key + Copy + Owned>(
  self,
  symbols: Symbols<S>,
  query: [Step],
  found: [Leaf],
) -> Bool {
  (every leaf in found { @has(leaf) })
    and (every id in 0..@rows.size { leaf_count(found, id) <= 1 })
    and every id in 0..@rows.size {
      every pattern: Term<S> {
        if @is_wanted(symbols, query, id, pattern) { leaf_count(found, id) == 1 }
      }
    }
}
