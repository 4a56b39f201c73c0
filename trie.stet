// The discrimination tree: a trie whose keys are the steps of shapes.
//
// Every key spells one whole term, so no key is the beginning of another. Values are therefore at
// the leaves, and every leaf has one.

part generalizations, instances

import ./shapes { Step }
import ./terms { Term }

pub type Trie<S: Key + Copy + Owned, T: Owned> {
  nodes: List<Node<S, T>>,
  vacant: List<NodeId>,  // Nodes that were removed, and can be used again.

  // Finds a node's child by its symbol, and then by the parent and the number of children. The
  // symbol has a Map of its own so that a query can look it up without copying it.
  symbol_edges: Map<S, Map<(NodeId, Size), NodeId>>,
}

type NodeId = index of Trie.nodes

const root = NodeId(0)

// A node's children are in two doubly linked lists, one for symbols and one for variables. The
// second is never longer than the pattern so far has variables, plus one, so it needs no index.
type Node<S: Key + Copy + Owned, T: Owned> {
  step: Step<S> = :fresh,  // The step that leads here from the parent.
  parent: NodeId = root,
  first_symbol: NodeId? = none,
  first_variable: NodeId? = none,
  previous: NodeId? = none,
  next: NodeId? = none,
  value: Box<T>? = none,
}

pub fn Trie.new() -> Trie<S, T> { Trie { nodes: [Node {}], vacant: [], symbol_edges: Map() } }

pub fn Trie.get(self, key: [Step<S>]) -> read T? {
  from self

  (try @nodes[try @find(key)].value).value
}

// Stores a value, and returns the one that the key had.
pub fn Trie.put(edit self, key: [Step<S>], take value: T) -> T? {
  var at = root
  for step in key { at = @child(at, step) else @add_child(at, step) }
  replaced = try replace(edit @nodes[at].value, Box.of(value))
  replaced.value
}

// Takes a value out, along with the nodes that led to nothing else.
pub fn Trie.remove(edit self, key: [Step<S>]) -> T? {
  var at = try @find(key)
  removed = try @nodes[at].value.take()
  while at != root and @nodes[at].is_leaf() {
    parent = @nodes[at].parent
    @remove_leaf(at)
    at = parent
  }

  removed.value
}

// Lists the values in no particular order.
pub fn Trie.values(self) -> List<read T> {
  var found = List<read T>()
  for node in @nodes {
    if node.value is some(boxed) { found.push(boxed.value) }
  }

  found
}

fn Trie.find(self, key: [Step<S>]) -> NodeId? {
  var at = root
  for step in key { at = try @child(at, step) }
  at
}

fn Trie.child(self, parent: NodeId, step: Step<S>) -> NodeId? {
  if step is :symbol(symbol, arity) { return @symbol_child(parent, symbol, arity) }

  var child = try @nodes[parent].first_variable
  while @nodes[child].step != step { child = try @nodes[child].next }
  child
}

fn Trie.symbol_child(self, parent: NodeId, symbol: S, arity: Size) -> NodeId? {
  (try @symbol_edges.get(symbol)).get((parent, arity))
}

fn Trie.add_child(edit self, parent: NodeId, step: Step<S>) -> NodeId {
  child = @vacant.pop() else {
    @nodes.push(Node {})
    NodeId(@nodes.size - 1)
  }

  next = @nodes[parent].replace_first_child(step, child)
  if next is some(sibling) { @nodes[sibling].previous = child }
  @nodes[child] = Node { step, parent, next }

  if step is :symbol(symbol, arity) {
    @symbol_edges.get_or_insert(symbol, Map()).put((parent, arity), child)
  }

  child
}

fn Trie.remove_leaf(edit self, leaf: NodeId) {
  Node { step, parent, previous, next, .. } = replace(edit @nodes[leaf], Node {})
  @vacant.push(leaf)
  if next is some(sibling) { @nodes[sibling].previous = previous }
  if previous is some(sibling) {
    @nodes[sibling].next = next
  } else {
    @nodes[parent].replace_first_child(step, next)
  }

  if step is :symbol(symbol, arity) {
    edit edges = @symbol_edges[symbol]
    edges.swap_remove((parent, arity))
    if edges.is_empty() { @symbol_edges.swap_remove(symbol) }
  }
}

fn Node.is_leaf(self) -> Bool { @first_symbol is none and @first_variable is none }

// Replaces the head of the list that a child with this step belongs in, and returns the old head.
fn Node.replace_first_child(edit self, step: Step<S>, child: NodeId?) -> ignorable NodeId? {
  edit first = if step is :symbol(_, _) { @first_symbol } else { @first_variable }
  replace(edit first, child)
}
