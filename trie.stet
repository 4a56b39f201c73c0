// The discrimination tree: a trie whose keys are the steps of shapes.
//
// Every key spells one whole term, so no key is the beginning of another, and values are at the
// leaves. There's a node only for a beginning that two keys share. A leaf hangs from the last such
// node, and the rest of its steps are read from its key.

part anchors
part branches
part generalizations
part instances
part proofs/anchors
part proofs/branches
part proofs/generalizations
part proofs/instances
part proofs/trie
part unifiable

import ./blocks { Block, Blocks, Contents, start_of }
import ./comparing { arity_of, subterm_lies_there }
import ./cursors { Cursor }
import ./graph { Checkpoint, Graph, VertexId }
import ./meaning { preorder }
import ./nodes { Edge, Link, Nodes, has_step, links_are_known, nowhere }
import ./proofs/matching { step_reads_its_subterm }
import ./reader {
  CellId, Reader, fitting_step_passes, longer_steps_read_alike, reading_goes_on, reading_is_kept,
  whole,
}
import ./shapes { Step, fresh, is_variable }
import ./spelling { accept, children_of, fit, fits_at, is_key_of, unread }
import ./symbols { Symbols, unknown }
import ./terms { Term }

// A positive Link is a node, and a negative one is the block of a leaf's key, negated.
pub type Trie<T: Owned> {
  nodes: Nodes,
  root: Link,
  keys: Blocks,
  pub readonly values: List<T?>,
  vacant: List<i32>,  // The ids of values that were removed, which can be used again.
  single_step_keys: Size = 0,
  paths: ProofOnly<Paths>,
  pub readonly rows: ProofOnly<List<Row>>,
}

// The key of the value that has some id, and its block. They're empty and 0 if the id is vacant.
pub spec data Row { block: Block, key: List<Step> }

// Says where a key and its value are, for as long as they're stored.
pub data Leaf { key: Block, id: i32 }

// The words of a key's block.
const id_word = 0
const size_word = 1
const first_step_word = 2

fn is_node(link: Link) -> Bool { link > 0 }
fn is_leaf(link: Link) -> Bool { link < 0 }

pub fn Trie.new() -> Trie<T> {
  claim result.is_valid() and result.values.size == 0 and result.rows.size == 0

  var nodes = Nodes.new()
  root = nodes.add()
  Trie {
    nodes,
    root,
    keys: Blocks.new(),
    values: [],
    vacant: [],
    paths: proof_only(Paths().with_entry(root, Path { steps: [] })),
    rows: proof_only([]),
  }
}

pub fn Trie.value(self, leaf: Leaf) -> read T {
  @values[leaf.id] else panic("a Leaf isn't kept once it's removed")
}

// This is the only way to change a value. It's done in place, since a T needn't be copyable.
internal fn Trie.edit_value(edit self, leaf: Leaf, change: fn(edit T)) {
  proved require @is_valid() and @has(leaf)
  claim @is_valid() and @rows == old @rows and @values[leaf.id] is not none
  claim identical(@values, (old @values).with_item_at(leaf.id, @values[leaf.id]))

  edit value = @values[leaf.id] else panic("a Leaf isn't kept once it's removed")
  change(edit value)
}

internal inline fn Trie.key(self, leaf: Leaf) -> [Step] {
  proved require @stores_keys() and @has(leaf)
  claim result == @rows[leaf.id].key

  @keys.tail(leaf.key, first_step_word, @keys.get(leaf.key, size_word))
}

pub inline fn Trie.prefetch_key(self, leaf: Leaf) { @keys.words.prefetch(start_of(leaf.key)) }
pub inline fn Trie.prefetch_value(self, leaf: Leaf) { @values.prefetch(leaf.id) }

internal fn Trie.find(self, key: [Step]) -> Leaf? {
  proved require @is_valid()
  claim if result is some(leaf) { @has(leaf) and @rows[leaf.id].key == key }
  claim every id, row in @rows {
    if row.block != 0 and row.key == key { result?.id == id }
  }

  Stop { node, position, .. } = @last_stop(key)
  link = @nodes.child(node, key[position])
  proof stored_key_is_found(self, key, node)
  if is_leaf(link) and @key(@leaf_at(link)) == key { @leaf_at(link) } else { none }
}

// The key mustn't be there already.
internal fn Trie.add(edit self, key: [Step], take value: T) -> Leaf {
  proved require @is_valid() and not key.has(unknown) and key.size > 0
  claim @is_valid() and @has(result) and @is_added(old self, result, key, old value)

  var stop = @last_stop(key)
  var rival = @nodes.child(stop.node, key[stop.position])

  // The two keys get nodes for as far as they agree.
  while rival != nowhere {
    invariant @is_valid() and is_stop(@paths, key, stop) and stop.position < key.size
    invariant rival <= 0 and rival == @nodes.link(stop.node, key[stop.position])

    rival_leaf = @leaf_at(rival)
    proof key_is_stored(self, rival_leaf.id)
    rival_step = @key(rival_leaf)[stop.position + 1]
    spec before = self
    stop = @push_down(key, stop, rival, rival_step)
    proof moved_leaf_still_hangs(before, self, rival_leaf.id, stop.node)
    if key[stop.position] != rival_step { rival = nowhere }
  }

  spec before = self
  leaf = @new_leaf(key, value)
  proof leaves_have_blocks(before)
  _ = @set_leaf(key, stop, -leaf.key)
  proof added_leaf_hangs(before, self, leaf, key)
  leaf
}

// Takes a value out, along with the nodes that are no longer shared.
internal fn Trie.remove(edit self, key: [Step], leaf: Leaf) -> T {
  proved require @is_valid() and @has(leaf) and @rows[leaf.id].key == key
  claim @is_valid() and identical(some(result), (old @values)[leaf.id])
  claim identical(@values, (old @values).with_item_at(leaf.id, none))
  claim @rows == (old @rows).with_item_at(leaf.id, vacant_row())

  var trail = List<Link>(), stop = @first_stop(key)
  trail.reserve_exact(16)
  while @next_stop(key, stop) is some(next) {
    invariant is_stop(@paths, key, stop)
      and is_trail(@paths, key, trail)
      and trail.size == stop.position

    trail.push(stop.node)
    stop = next
  }

  proof stored_key_is_found(self, key, stop.node)
  node = @set_leaf(key, stop, nowhere)
  value = @free_leaf(key, leaf)
  proof removed_leaf_is_gone(old self, self, leaf)
  @collapse(key, trail, node)
  value
}

// While a node has only a leaf, that takes the node's place. `trail` has the nodes above it.
inline fn Trie.collapse(edit self, key: [Step], trail: [Link], last: Link) {
  proved require @is_valid()
    and is_trail(@paths, key, trail)
    and is_node_at(@paths, key, trail.size, last)
  claim @is_valid()

  var node = last
  for position, parent in reverse trail {
    invariant @is_valid()
      and is_trail(@paths, key, trail[..position])
      and is_node_at(@paths, key, position, node)

    sibling = @only_leaf(node) else return
    spec before = self
    @pull_up(parent, key[position], node, sibling)
    proof raised_leaf_still_hangs(before, self, node, sibling)
    node = parent
  }
}

// Lists the values in no particular order.
pub fn Trie.stored_values(self) -> List<read T> {
  claim identical(result, @values.filter_map(slot => slot))

  var found = List<read T>()
  for at, slot in @values {
    invariant identical(found, @values[..at].filter_map(each => each))

    if slot is some(value) { found.push(value) }
  }

  found
}

inline fn Trie.leaf_at(self, link: Link) -> Leaf {
  proved require @is_valid() and link < 0 and @paths.has(link)
  claim result.key == -link and @has(result)

  Leaf { key: -link, id: @keys.get(-link, id_word) }
}

fn Trie.new_leaf(edit self, key: [Step], take value: T) -> Leaf {
  proved require @stores_keys() and not key.has(unknown) and key.size > 0
  claim @stores_keys() and @has(result) and @is_added(old self, result, key, old value)
  claim not (old @keys.held).has(result.key)

  proof unfold are_stored(@keys.held, @rows, @values, @vacant, @single_step_keys)
  id = @vacant.pop() else {
    @values.push(none)
    @rows = proof_only(@rows + [vacant_row()])
    i32(@values.size - 1)
  }

  @values[id] = value
  block = @keys.allocate(first_step_word + key.size)
  @keys.set(block, id_word, id)
  @keys.set(block, size_word, i32(key.size))
  @keys.set_tail(block, first_step_word, key)
  @single_step_keys += Int(key.size == 1)
  @rows = proof_only(@rows.with_item_at(id, Row { block, key }))
  prove is_stored(@keys.held, id, @rows[id])
  prove every other, row in @rows { row.block == 0 or is_stored(@keys.held, other, row) }
  Leaf { key: block, id }
}

fn Trie.free_leaf(edit self, key: [Step], leaf: Leaf) -> T {
  proved require @stores_keys() and @has(leaf) and @rows[leaf.id].key == key
  claim @stores_keys() and identical(some(result), (old @values)[leaf.id])
  claim identical(@values, (old @values).with_item_at(leaf.id, none))
  claim @rows == (old @rows).with_item_at(leaf.id, vacant_row())

  @keys.free(leaf.key, first_step_word + key.size)
  @vacant.push(leaf.id)
  @single_step_keys -= Int(key.size == 1)
  @rows = proof_only(@rows.with_item_at(leaf.id, vacant_row()))
  @values[leaf.id].take() else panic("a leaf is removed only once")
}

// The claims above are written in these words, which are never compiled.

pub spec fn Trie.is_valid(self) -> Bool {
  is_tree(@nodes, @root, @paths) and @stores_keys() and are_hung(@paths, @rows)
}

pub spec fn Trie.has(self, leaf: Leaf) -> Bool {
  0 <= leaf.id < @rows.size
    and leaf.id < @values.size
    and leaf.key > 0
    and @rows[leaf.id].block == leaf.key
}

pub spec fn vacant_row() -> Row { Row { block: 0, key: [] } }

// Whether the only change is that an id that was vacant, or a new one, has this key and value.
pub spec fn Trie.is_added(self, before: Trie<T>, leaf: Leaf, key: [Step], value: T) -> Bool {
  row = Row { block: leaf.key, key }
  if 0 <= leaf.id < before.rows.size {
    before.rows[leaf.id] == vacant_row()
      and leaf.id < before.values.size
      and before.values[leaf.id] is none
      and @rows == before.rows.with_item_at(leaf.id, row)
      and identical(@values, before.values.with_item_at(leaf.id, some(value)))
  } else {
    leaf.id == before.rows.size
      and leaf.id == before.values.size
      and @rows == before.rows + [row]
      and identical(@values, before.values + [some(value)])
  }
}
