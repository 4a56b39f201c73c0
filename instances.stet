// Finds the stored patterns that a query may generalize, by going depth first through the trie.
//
// A symbol of the query picks one child, and a variable tries every way to read one whole subtree.

part of trie

// A child that has been reached, the query's next position, and how many more subtrees the variable
// before that has to read.
type Walk { link: Link, position: u32, unread: Int }

// Lists the leaves whose nodes agree with the query's symbols, in no particular order. The caller
// has to check the rest of each pattern, and the query's repeats.
pub fn Trie.candidates<T: Owned, S: Key + Copy + Owned>(
  self,
  symbols: Symbols<S>,
  query: [Step],
) -> List<LeafId> {
  var found = List<LeafId>(), pending: List<Walk> = [Walk { link: root, position: 0, unread: 0 }]
  while pending.pop() is some(Walk { link, position, unread }) {
    if is_leaf(link) {
      found.push(~link)
    } else if unread == 0 and not is_variable(query[position]) {
      child = @nodes[link].symbol_child(query[position])
      if child != nowhere {
        pending.push(Walk { link: child, position: position + 1, unread })
      }
    } else {
      (next, left) = if unread == 0 { (position + 1, 0) } else { (position, unread - 1) }
      @nodes[link].each_child(edge => {
        pending.push(Walk {
          link: edge.link,
          position: next,
          unread: left + arity_of(symbols, edge.step),
        })
      })
    }
  }

  found
}
