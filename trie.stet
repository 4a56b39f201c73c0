// The discrimination tree: a trie whose keys are the steps of shapes.
//
// Every key spells one whole term, so no key is the beginning of another. Values are therefore at
// the leaves, and every leaf has one.

import ./shapes { Step }

pub type Trie<S: Key + Copy + Owned, T: Owned> {
  nodes: List<Node<S, T>>,

  // Finds a node's child by its symbol, and then by the parent and the number of children. The
  // symbol has a Map of its own so that a query can look it up without copying it.
  symbol_edges: Map<S, Map<(NodeId, Size), NodeId>>,
}

type NodeId = index of Trie.nodes

const root = NodeId(0)

// A node's children are in two doubly linked lists, one for symbols and one for variables. The
// second is never longer than the pattern so far has variables, plus one, so it needs no index.
type Node<S: Key + Copy + Owned, T: Owned> {
  step: Step<S> = :fresh,  // The step that leads here from the parent.
  parent: NodeId = root,
  first_symbol: NodeId? = none,
  first_variable: NodeId? = none,
  previous: NodeId? = none,
  next: NodeId? = none,
  value: Box<T>? = none,
}

pub fn Trie.new() -> Trie<S, T> { Trie { nodes: [Node {}], symbol_edges: Map() } }

pub fn Trie.get(self, key: [Step<S>]) -> read T? {
  from self

  (try @nodes[try @find(key)].value).value
}

// Stores a value, and returns the one that the key had.
pub fn Trie.put(edit self, key: [Step<S>], take value: T) -> T? {
  var at = root
  for step in key { at = @child(at, step) else @add_child(at, step) }
  replaced = try replace(edit @nodes[at].value, Box.of(value))
  replaced.value
}

// Lists the values in no particular order.
pub fn Trie.values(self) -> List<read T> {
  var found = List<read T>()
  for node in @nodes {
    if node.value is some(boxed) { found.push(boxed.value) }
  }

  found
}

fn Trie.find(self, key: [Step<S>]) -> NodeId? {
  var at = root
  for step in key { at = try @child(at, step) }
  at
}

fn Trie.child(self, parent: NodeId, step: Step<S>) -> NodeId? {
  if step is :symbol(symbol, arity) { return @symbol_child(parent, symbol, arity) }

  var child = try @nodes[parent].first_variable
  while @nodes[child].step != step { child = try @nodes[child].next }
  child
}

fn Trie.symbol_child(self, parent: NodeId, symbol: S, arity: Size) -> NodeId? {
  (try @symbol_edges.get(symbol)).get((parent, arity))
}

fn Trie.add_child(edit self, parent: NodeId, step: Step<S>) -> NodeId {
  child = NodeId(@nodes.size)
  next = @nodes[parent].replace_first_child(step, child)
  if next is some(sibling) { @nodes[sibling].previous = child }
  @nodes.push(Node { step, parent, next })

  if step is :symbol(symbol, arity) {
    @symbol_edges.get_or_insert(symbol, Map()).put((parent, arity), child)
  }

  child
}

// Replaces the head of the list that a child with this step belongs in, and returns the old head.
fn Node.replace_first_child(edit self, step: Step<S>, child: NodeId?) -> ignorable NodeId? {
  edit first = if step is :symbol(_, _) { @first_symbol } else { @first_variable }
  replace(edit first, child)
}
