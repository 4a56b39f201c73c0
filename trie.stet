// The discrimination tree: a trie whose keys are the steps of shapes.
//
// Every key spells one whole term, so no key is the beginning of another, and values are at the
// leaves. There's a node only for a beginning that two keys share. A leaf hangs from the last such
// node, and the rest of its steps are read from its key.

part generalizations, instances

import ./nodes { Link, Node, nowhere }
import ./reader { CellId, Reader, whole }
import ./shapes { Step, arity_of, is_variable }
import ./symbols { Symbols }
import ./terms { Term }

// A positive Link is an index into `nodes`, and a negative one has the bits of a LeafId flipped.
pub type Trie<T: Owned> {
  nodes: List<Node>,
  leaves: List<Leaf<T>?>,

  // What was removed, and can be used again.
  vacant_nodes: List<Link>,
  vacant_leaves: List<LeafId>,
}

pub type LeafId = i32

pub data Leaf<T: Owned> { key: List<Step>, value: T }

// The root is nobody's child, so it can share its number with `nowhere`.
const root: Link = 0

fn is_node(link: Link) -> Bool { link > 0 }
fn is_leaf(link: Link) -> Bool { link < 0 }

pub fn Trie.new() -> Trie<T> {
  Trie { nodes: [Node.new()], leaves: [], vacant_nodes: [], vacant_leaves: [] }
}

pub fn Trie.leaf(self, id: LeafId) -> edit Leaf<T> {
  @leaves[id] else panic("a LeafId is dropped when its leaf is removed")
}

pub fn Trie.prefetch(self, id: LeafId) { @leaves.prefetch(id) }

pub fn Trie.find(self, key: [Step]) -> LeafId? {
  (node, position) = @last_node(key)
  link = @nodes[node].child(key[position])
  if is_leaf(link) and @leaf(~link).key == key { ~link } else { none }
}

// The key mustn't be there already.
pub fn Trie.add(edit self, key: [Step], take value: T) -> LeafId {
  var (node, position) = @last_node(key)
  rival = @nodes[node].child(key[position])
  if is_leaf(rival) {
    // The two keys get nodes for as far as they agree.
    while @leaf(~rival).key[position] == key[position] {
      child = @new_node()
      @nodes[node].set_child(key[position], child)
      (node, position) = (child, position + 1)
    }

    step = @leaf(~rival).key[position]
    @nodes[node].set_child(step, rival)
  }

  id = @vacant_leaves.pop() else {
    @leaves.push(none)
    i32(@leaves.size - 1)
  }

  @leaves[id] = Leaf { key: copy key, value }
  @nodes[node].set_child(key[position], ~id)
  id
}

// Takes a value out, along with the nodes that are no longer shared.
pub fn Trie.remove(edit self, id: LeafId) -> T {
  Leaf { key, value } = @leaves[id].take() else panic("a leaf is removed only once")

  // `fork` is the last node above the leaf's parent that has to stay.
  var parent = root, position = 0, fork = root, fork_position = 0
  loop {
    child = @nodes[parent].child(key[position])
    if is_leaf(child) { break }
    if @nodes[parent].child_count() > 1 { (fork, fork_position) = (parent, position) }
    (parent, position) = (child, position + 1)
  }

  @nodes[parent].remove_child(key[position])
  if parent != root and @nodes[parent].child_count() == 1 {
    var sibling = nowhere
    @nodes[parent].each_child(edge => sibling = edge.link)
    if is_leaf(sibling) {
      @free_chain(@nodes[fork].child(key[fork_position]), key[fork_position + 1..=position])
      @nodes[fork].set_child(key[fork_position], sibling)
    }
  }

  @vacant_leaves.push(id)
  value
}

// Lists the values in no particular order.
pub fn Trie.values(self) -> List<read T> {
  var found = List<read T>()
  for slot in @leaves {
    if slot is some(leaf) { found.push(leaf.value) }
  }

  found
}

// Follows a key through the nodes, and returns the last one with the position that it reads.
inline fn Trie.last_node(self, key: [Step]) -> (Link, Int) {
  var node = root, position = 0
  loop {
    child = @nodes[node].child(key[position])
    if not is_node(child) { return (node, position) }
    (node, position) = (child, position + 1)
  }
}

fn Trie.new_node(edit self) -> Link {
  @vacant_nodes.pop() else {
    @nodes.push(Node.new())
    i32(@nodes.size - 1)
  }
}

// Frees the nodes that read these steps.
fn Trie.free_chain(edit self, first: Link, steps: [Step]) {
  var node = first
  for step in steps {
    @vacant_nodes.push(node)
    node = replace(edit @nodes[node], Node.new()).child(step)
  }
}
