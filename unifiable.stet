// Finds the stored patterns that a query may overlap, by going depth first through the trie.
//
// Each step is unified with the query as it's read. So a repeat on either side cuts off a branch,
// and a variable tries every child only until it's been given a symbol.

part of trie

// An edge that's still to be followed, the position of its step, and the graph's state before it.
type Attempt { edge: Edge, position: Size, checkpoint: Checkpoint }

// Finds the leaves whose keys don't clash with the query, in no particular order. A variable may
// still have to contain itself. This gives up if the query's variables would try more than `budget`
// children, and either way it leaves the graph as it was.
internal fn Trie.unifiable<T: Owned, S: Key + Copy + Owned>(
  self,
  symbols: Symbols<S>,
  edit graph: Graph<S>,
  query: VertexId,
  budget: Int,
) -> List<Leaf>? {
  proved require @is_valid()
  claim if result is some(leaves) {
    every leaf in leaves { @has(leaf) }
  }

  start = graph.checkpoint()
  var cursor = Cursor.new(query), found = List<Leaf>()
  var pending = List<Attempt>(), edges = List<Edge>()
  var link = @root, position: Size = 0, tried = 0
  loop {
    invariant every attempt in pending { @is_reached(attempt.edge) }

    if is_leaf(link) {
      leaf = @leaf_at(link)
      if cursor.follow_rest(edit graph, symbols, @key(leaf), position) { found.push(leaf) }
    } else if not @is_dead_end(link, edit graph, cursor.vertex(position), query) {
      step = graph.step(cursor.vertex(position))
      if is_variable(step) { tried += @nodes.child_count(link) }
      if tried > budget {
        graph.undo(start)
        return none
      }

      @list_unifiable_edges(link, step, edit edges)
      for edge in edges {
        pending.push(Attempt { edge, position, checkpoint: graph.checkpoint() })
      }
    }

    loop {
      attempt = pending.pop() else {
        graph.undo(start)
        return found
      }

      graph.undo(attempt.checkpoint)
      (link, position) = (attempt.edge.child, attempt.position + 1)
      if cursor.follow(edit graph, symbols, attempt.position, attempt.edge.step) { break }
    }
  }
}

// Whether a variable is already inside itself. Looking costs as much as the graph's size, so it's
// only done before a variable would try more children than that.
fn Trie.is_dead_end<T: Owned, S: Key + Copy + Owned>(
  self,
  node: Link,
  edit graph: Graph<S>,
  here: VertexId,
  query: VertexId,
) -> Bool {
  proved require @is_valid() and node > 0 and @paths.has(node)

  is_variable(graph.step(here))
    and @nodes.child_count(node) > graph.vertex_count()
    and graph.size_of(query) is none
}

// Fills a list with those of a node's edges that the query's step may unify with.
fn Trie.list_unifiable_edges(self, node: Link, step: Step, edit edges: List<Edge>) {
  proved require @is_valid() and node > 0 and @paths.has(node)
  claim every edge in edges { @is_reached(edge) }

  if is_variable(step) { return @nodes.list_edges(node, edit edges) }

  edges.clear()
  for own in [step, fresh] {
    child = @nodes.child(node, own)
    if child != nowhere { edges.push(Edge { step: own, child }) }
  }

  var repeats = @nodes.repeats(node)
  while @nodes.next_repeat(proof_only(node), edit repeats) is some(edge) { edges.push(edge) }
}

// The claims above are written in these words, which are never compiled.

spec fn Trie.is_reached(self, edge: Edge) -> Bool {
  edge.child != nowhere and @paths.has(edge.child)
}
