// Finds the stored patterns that a query may generalize, by going depth first through the trie.
//
// A symbol of the query picks one child, and a variable tries every way to read one whole subtree.

part of trie

// A child that has been reached, the query's next position, and how many more subtrees the variable
// before that has to read.
type Walk { link: Link, position: u32, unread: Int }

// A search that can be stopped, and taken up again. It finds the leaves whose nodes agree with the
// query's symbols, so the rest of each pattern and the query's repeats still have to be checked.
pub type Search { pending: List<Walk>, pub found: List<LeafId> }

pub fn Search.new() -> Search {
  Search { pending: [Walk { link: root, position: 0, unread: 0 }], found: [] }
}

// Goes on until variables have tried about `budget` more children, and returns whether it finished.
pub fn Trie.advance<T: Owned, S: Key + Copy + Owned>(
  self,
  symbols: Symbols<S>,
  query: [Step],
  edit search: Search,
  budget: Int,
) -> Bool {
  var tried = 0
  while search.pending.pop() is some(walk) {
    Walk { link, position, unread } = walk
    if is_leaf(link) {
      search.found.push(~link)
    } else if unread == 0 and not is_variable(query[position]) {
      child = @nodes[link].symbol_child(query[position])
      if child != nowhere {
        search.pending.push(Walk { link: child, position: position + 1, unread })
      }
    } else {
      tried += @nodes[link].child_count()
      if tried > budget {
        search.pending.push(walk)
        return false
      }

      (next, left) = if unread == 0 { (position + 1, 0) } else { (position, unread - 1) }
      @nodes[link].each_child(edge => search.pending.push(Walk {
        link: edge.link,
        position: next,
        unread: left + arity_of(symbols, edge.step),
      }))
    }
  }

  true
}
