// Follows a key down the tree's nodes, and changes the node where it stops.

part of trie

// A node on a key's path, and the position that it reads. The root's parent is `nowhere`.
type Stop { parent: Link, node: Link, position: Int }

fn Trie.first_stop(self, _key: [Step]) -> Stop {
  proved require is_tree(@nodes, @root, @paths)
  claim is_stop(@paths, _key, result) and result.position == 0

  Stop { parent: nowhere, node: @root, position: 0 }
}

inline fn Trie.next_stop(self, key: [Step], stop: Stop) -> Stop? {
  proved require is_tree(@nodes, @root, @paths) and is_stop(@paths, key, stop)
  claim match result {
    some(next) => is_stop(@paths, key, next) and next.position == stop.position + 1
    none => stop.position < key.size and @nodes.link(stop.node, key[stop.position]) <= 0
  }

  step = key[stop.position]
  proof edge_extends_the_path(@nodes, @root, @paths, stop.node, step)
  child = @nodes.child(stop.node, step)
  if is_node(child) {
    Stop { parent: stop.node, node: child, position: stop.position + 1 }
  } else {
    none
  }
}

inline fn Trie.last_stop(self, key: [Step]) -> Stop {
  proved require is_tree(@nodes, @root, @paths)
  claim is_stop(@paths, key, result) and result.position < key.size
  claim @nodes.link(result.node, key[result.position]) <= 0
  claim @nodes.is_valid() and @nodes.has(result.node)

  var stop = @first_stop(key)
  while @next_stop(key, stop) is some(next) { stop = next }

  stop
}

// Hangs a leaf where a stop has no child, or takes its leaf away if this is `nowhere`. Returns the
// stop's node, which may have moved.
fn Trie.set_leaf(edit self, key: [Step], stop: Stop, leaf: Link) -> Link {
  proved require is_tree(@nodes, @root, @paths)
    and is_stop(@paths, key, stop)
    and stop.position < key.size
  spec was = (old @nodes).link(stop.node, key[stop.position])
  proved require if leaf == nowhere {
    was < 0
  } else {
    leaf < 0 and was == nowhere and not @paths.has(leaf) and key[stop.position] != unknown
  }

  claim is_tree(@nodes, @root, @paths) and is_node_at(@paths, key, stop.position, result)
  claim leaf == nowhere or (@paths.has(leaf) and @paths[leaf].steps == key[..stop.position + 1])
  claim not @paths.has(was)
  claim every link: Link {
    link == leaf
      or link == was
      or link == stop.node
      or link == result
      or identical(@paths.get(link), (old @paths).get(link))
  }

  claim result == stop.node or not (old @paths).has(result)

  step = key[stop.position]
  proof stop_is_linked(@nodes, @root, @paths, key, stop)
  moved = if leaf == nowhere {
    @nodes.remove_child(stop.node, step)
  } else {
    @nodes.add_child(stop.node, step, leaf)
  }

  if moved != stop.node {
    if stop.parent == nowhere {
      @root = moved
    } else {
      @nodes.replace_child(stop.parent, key[stop.position - 1], moved)
    }
  }

  @paths = proof_only(with_leaf(@paths, stop.node, moved, was, leaf, step))
  proof setting_a_leaf_keeps_the_tree(
    old @nodes,
    old @root,
    old @paths,
    @nodes,
    @root,
    key,
    stop,
    moved,
    leaf,
  )
  moved
}

// Puts a new node between a stop and its leaf, and returns the stop there.
fn Trie.push_down(edit self, key: [Step], stop: Stop, leaf: Link, leaf_step: Step) -> Stop {
  proved require is_tree(@nodes, @root, @paths)
    and is_stop(@paths, key, stop)
    and stop.position < key.size
  proved require leaf < 0
    and @nodes.link(stop.node, key[stop.position]) == leaf
    and leaf_step != unknown
  claim is_tree(@nodes, @root, @paths)
    and is_stop(@paths, key, result)
    and result.position == stop.position + 1
  claim every step: Step {
    @nodes.link(result.node, step) == if step == leaf_step { leaf } else { nowhere }
  }

  claim (old @paths).has(leaf)
    and identical(@paths, pushed_down(old @paths, leaf, result.node, leaf_step))

  step = key[stop.position]
  proof edge_extends_the_path(@nodes, @root, @paths, stop.node, step)
  node = @nodes.add_child(@nodes.add(), leaf_step, leaf)
  @nodes.replace_child(stop.node, step, node)
  @paths = proof_only(pushed_down(@paths, leaf, node, leaf_step))
  proof pushing_down_keeps_the_tree(
    old @nodes,
    @root,
    old @paths,
    @nodes,
    stop.node,
    step,
    node,
    leaf_step,
  )
  Stop { parent: stop.node, node, position: stop.position + 1 }
}

// Puts a node's only leaf in its place.
fn Trie.pull_up(edit self, parent: Link, step: Step, node: Link, leaf: Link) {
  proved require is_tree(@nodes, @root, @paths) and is_only_leaf(@nodes, node, leaf)
  proved require parent > 0 and node > 0 and @paths.has(parent) and @paths.has(node)
  proved require @paths[node].steps == @paths[parent].steps + [step]
  claim is_tree(@nodes, @root, @paths)
  claim identical(@paths, (old @paths).without(node).with_entry(leaf, (old @paths)[node]))

  proof parent_is_linked(@nodes, @root, @paths, parent, step, node)
  @nodes.replace_child(parent, step, leaf)
  @nodes.free(node)
  @paths = proof_only(@paths.without(node).with_entry(leaf, @paths[node]))
  proof pulling_up_keeps_the_tree(old @nodes, @root, old @paths, @nodes, parent, step, node, leaf)
}

fn Trie.only_leaf(self, node: Link) -> Link? {
  proved require is_tree(@nodes, @root, @paths) and node > 0 and @paths.has(node)
  claim if result is some(leaf) { is_only_leaf(@nodes, node, leaf) }

  if @nodes.child_count(node) != 1 { return none }

  only = @nodes.any_child(node)
  if is_leaf(only) { only } else { none }
}
