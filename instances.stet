// Finds the stored patterns that a query may generalize, by going depth first through the trie.
//
// A symbol of the query picks one child, and a variable tries every way to read one whole subtree.

part of trie

// A child that has been reached, the query's next position, and how many more subtrees the variable
// before that has to read.
type Walk { link: Link, position: u32, unread: Int }

// A search that can be stopped, and taken up again. It finds the leaves whose nodes agree with the
// query's symbols, so the rest of each pattern and the query's repeats still have to be checked.
pub type Search { pending: List<Walk>, pub found: List<Leaf> }

pub fn Trie.search(self) -> Search {
  Search { pending: [Walk { link: @root, position: 0, unread: 0 }], found: [] }
}

// Goes on until variables have tried about `budget` more children, and returns whether it finished.
pub fn Trie.advance<T: Owned, S: Key + Copy + Owned>(
  self,
  symbols: Symbols<S>,
  query: [Step],
  edit search: Search,
  budget: Int,
) -> Bool {
  var tried = 0, edges = List<Edge>()
  while search.pending.pop() is some(walk) {
    Walk { link, position, unread } = walk
    if is_leaf(link) {
      search.found.push(@leaf_at(link))
    } else if unread == 0 and not is_variable(query[position]) {
      child = @nodes.symbol_child(link, query[position])
      if child != nowhere {
        search.pending.push(Walk { link: child, position: position + 1, unread })
      }
    } else {
      tried += @nodes.child_count(link)
      if tried > budget {
        search.pending.push(walk)
        return false
      }

      (next, left) = if unread == 0 { (position + 1, 0) } else { (position, unread - 1) }
      @nodes.list_edges(link, edit edges)
      for Edge { step, child } in edges {
        search.pending.push(Walk {
          link: child,
          position: next,
          unread: left + arity_of(symbols, step),
        })
      }
    }
  }

  true
}
