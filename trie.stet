// The discrimination tree: a trie whose keys are the steps of shapes.
//
// Every key spells one whole term, so no key is the beginning of another, and values are at the
// leaves. There's a node only for a beginning that two keys share. A leaf hangs from the last such
// node, and the rest of its steps are read from its key.

part generalizations, instances

import ./blocks { Block, Blocks, start_of }
import ./comparing { arity_of }
import ./nodes { Edge, Link, Nodes, nowhere }
import ./reader { CellId, Reader, whole }
import ./shapes { Step, is_variable }
import ./symbols { Symbols }
import ./terms { Term }

// A positive Link is a node, and a negative one is the block of a leaf's key, negated.
pub type Trie<T: Owned> {
  nodes: Nodes,
  root: Link,
  keys: Blocks,
  values: List<T?>,
  vacant: List<i32>,  // The ids of values that were removed, which can be used again.
  single_step_keys: Size = 0,
}

// Says where a key and its value are, for as long as they're stored.
pub data Leaf { key: Block, id: i32 }

// The words of a key's block.
const id_word = 0
const size_word = 1
const first_step_word = 2

// A node on a key's path, and the position that it reads. The root's parent is `nowhere`.
type Stop { parent: Link, node: Link, position: Int }

fn is_node(link: Link) -> Bool { link > 0 }
fn is_leaf(link: Link) -> Bool { link < 0 }

pub fn Trie.new() -> Trie<T> {
  var nodes = Nodes.new()
  root = nodes.add()
  Trie { nodes, root, keys: Blocks.new(), values: [], vacant: [] }
}

pub fn Trie.value(self, leaf: Leaf) -> edit T {
  @values[leaf.id] else panic("a Leaf isn't kept once it's removed")
}

pub inline fn Trie.key(self, leaf: Leaf) -> [Step] {
  @keys.tail(leaf.key, first_step_word, @keys.get(leaf.key, size_word))
}

pub inline fn Trie.prefetch_key(self, leaf: Leaf) { @keys.words.prefetch(start_of(leaf.key)) }
pub inline fn Trie.prefetch_value(self, leaf: Leaf) { @values.prefetch(leaf.id) }

pub fn Trie.find(self, key: [Step]) -> Leaf? {
  Stop { node, position, .. } = @last_stop(key)
  link = @nodes.child(node, key[position])
  if is_leaf(link) and @key(@leaf_at(link)) == key { @leaf_at(link) } else { none }
}

// The key mustn't be there already.
pub fn Trie.add(edit self, key: [Step], take value: T) -> Leaf {
  leaf = @new_leaf(key, value)
  @single_step_keys += Int(key.size == 1)
  stop = @last_stop(key)
  rival = @nodes.child(stop.node, key[stop.position])
  if rival == nowhere {
    moved = @nodes.add_child(stop.node, key[stop.position], -leaf.key)
    @relink(key, stop, moved)
    return leaf
  }

  // The two keys get nodes for as far as they agree, from the bottom up.
  shared = key.common_prefix(@key(@leaf_at(rival))).size
  rival_step = @key(@leaf_at(rival))[shared]
  var node = @nodes.add_child(@nodes.add(), rival_step, rival)
  node = @nodes.add_child(node, key[shared], -leaf.key)
  for step in reverse key[stop.position + 1..shared] {
    node = @nodes.add_child(@nodes.add(), step, node)
  }

  @nodes.replace_child(stop.node, key[stop.position], node)
  leaf
}

// Takes a value out, along with the nodes that are no longer shared.
pub fn Trie.remove(edit self, key: [Step], leaf: Leaf) -> T {
  // `fork` is the last node above the leaf's own that has to stay.
  var stop = @first_stop(), fork = stop
  while @next_stop(key, stop) is some(next) {
    if @nodes.child_count(stop.node) > 1 { fork = stop }
    stop = next
  }

  node = @nodes.remove_child(stop.node, key[stop.position])
  @relink(key, stop, node)
  if stop.parent != nowhere and @only_leaf(node) is some(sibling) {
    var unshared = @nodes.child(fork.node, key[fork.position])
    for step in key[fork.position + 1..=stop.position] {
      @nodes.free(replace(edit unshared, @nodes.child(unshared, step)))
    }

    @nodes.replace_child(fork.node, key[fork.position], sibling)
  }

  @keys.free(leaf.key, first_step_word + key.size)
  @vacant.push(leaf.id)
  @single_step_keys -= Int(key.size == 1)
  @values[leaf.id].take() else panic("a leaf is removed only once")
}

// Lists the values in no particular order.
pub fn Trie.values(self) -> List<read T> {
  var found = List<read T>()
  for slot in @values {
    if slot is some(value) { found.push(value) }
  }

  found
}

inline fn Trie.leaf_at(self, link: Link) -> Leaf {
  Leaf { key: -link, id: @keys.get(-link, id_word) }
}

fn Trie.new_leaf(edit self, key: [Step], take value: T) -> Leaf {
  id = @vacant.pop() else {
    @values.push(none)
    i32(@values.size - 1)
  }

  @values[id] = value
  block = @keys.allocate(first_step_word + key.size)
  @keys.set(block, id_word, id)
  @keys.set(block, size_word, i32(key.size))
  @keys.set_tail(block, first_step_word, key)
  Leaf { key: block, id }
}

fn Trie.first_stop(self) -> Stop { Stop { parent: nowhere, node: @root, position: 0 } }

inline fn Trie.next_stop(self, key: [Step], stop: Stop) -> Stop? {
  child = @nodes.child(stop.node, key[stop.position])
  if is_node(child) {
    Stop { parent: stop.node, node: child, position: stop.position + 1 }
  } else {
    none
  }
}

inline fn Trie.last_stop(self, key: [Step]) -> Stop {
  var stop = @first_stop()
  while @next_stop(key, stop) is some(next) { stop = next }
  stop
}

// Tells a node's parent where the node is now.
fn Trie.relink(edit self, key: [Step], stop: Stop, moved: Link) {
  if moved == stop.node { return }

  if stop.parent == nowhere {
    @root = moved
  } else {
    @nodes.replace_child(stop.parent, key[stop.position - 1], moved)
  }
}

fn Trie.only_leaf(self, node: Link) -> Link? {
  if @nodes.child_count(node) != 1 { return none }

  only = @nodes.any_child(node)
  if is_leaf(only) { only } else { none }
}
