// Proves that the nodes stay a tree, in which each link has its own path of steps from the root.

part of trie

spec data Path { steps: List<Step> }
type Paths = SpecMap<Link, Path>

spec fn is_tree(nodes: Nodes, root: Link, paths: Paths) -> Bool {
  opaque

  nodes.is_valid()
    and root > 0
    and paths.has(root)
    and paths[root].steps.size == 0
    and (every link, _ in paths { link < 0 or (link > 0 and nodes.has(link)) })
    and edges_extend_paths(nodes, paths)
    and paths_differ(paths)
    and every link, _ in paths { link == root or has_parent(nodes, paths, link) }
}

spec fn edges_extend_paths(nodes: Nodes, paths: Paths) -> Bool {
  every node, path in paths {
    every step: Step {
      child = nodes.link(node, step)
      node < 0 or child == nowhere or (paths.has(child) and extends(paths[child], path, step))
    }
  }
}

spec fn extends(longer: Path, path: Path, step: Step) -> Bool {
  opaque

  longer.steps == path.steps + [step]
}

spec fn paths_differ(paths: Paths) -> Bool {
  every link, path in paths {
    every other, other_path in paths { link == other or path != other_path }
  }
}

spec fn has_parent(nodes: Nodes, paths: Paths, link: Link) -> Bool {
  any parent: Link {
    any step: Step { is_parent(nodes, paths, parent, step, link) }
  }
}

spec fn is_parent(nodes: Nodes, paths: Paths, parent: Link, step: Step, link: Link) -> Bool {
  parent > 0 and paths.has(parent) and nodes.link(parent, step) == link
}

spec fn is_node_at(paths: Paths, key: [Step], position: Int, node: Link) -> Bool {
  node > 0
    and paths.has(node)
    and 0 <= position <= key.size
    and paths[node].steps == key[..position]
}

spec fn is_stop(paths: Paths, key: [Step], stop: Stop) -> Bool {
  is_node_at(paths, key, stop.position, stop.node)
    and if stop.position == 0 {
      stop.parent == nowhere
    } else {
      is_node_at(paths, key, stop.position - 1, stop.parent)
    }
}

spec fn is_trail(paths: Paths, key: [Step], trail: [Link]) -> Bool {
  every position, node in trail { is_node_at(paths, key, position, node) }
}

spec fn is_only_leaf(nodes: Nodes, node: Link, leaf: Link) -> Bool {
  leaf < 0
    and nodes.has_at_most_one_child(node)
    and any step: Step { nodes.link(node, step) == leaf }
}

spec fn with_leaf(
  paths: Paths,
  node: Link,
  moved: Link,
  was: Link,
  leaf: Link,
  step: Step,
) -> Paths {
  require paths.has(node)

  rest = paths.without(was).without(node).with_entry(moved, paths[node])
  if leaf == nowhere {
    rest
  } else {
    rest.with_entry(leaf, Path { steps: paths[node].steps + [step] })
  }
}

spec fn pushed_down(paths: Paths, leaf: Link, node: Link, leaf_step: Step) -> Paths {
  require paths.has(leaf)

  paths
    .with_entry(node, paths[leaf])
    .with_entry(leaf, Path { steps: paths[leaf].steps + [leaf_step] })
}

proof fn edge_extends_the_path(nodes: Nodes, root: Link, paths: Paths, node: Link, step: Step) {
  require is_tree(nodes, root, paths), node > 0, paths.has(node)

  spec child = nodes.link(node, step)
  claim nodes.is_valid() and nodes.has(node) and not paths.has(nowhere)
  claim child == nowhere or (paths.has(child) and paths[child].steps == paths[node].steps + [step])
  claim every link, _ in paths { link < 0 or nodes.has(link) }
}

// The link at a node's path and one step more is that node's child.
proof fn parent_is_linked(
  nodes: Nodes,
  root: Link,
  paths: Paths,
  parent: Link,
  step: Step,
  link: Link,
) {
  require is_tree(nodes, root, paths), paths.has(parent), paths.has(link)
  require paths[link].steps == paths[parent].steps + [step]
  claim parent > 0 and nodes.link(parent, step) == link
  claim nodes.is_valid() and nodes.has(parent) and (link < 0 or nodes.has(link))

  prove has_parent(nodes, paths, link)
}

proof fn link_has_one_edge(nodes: Nodes, root: Link, paths: Paths, parent: Link, step: Step) {
  require is_tree(nodes, root, paths),
    parent > 0,
    paths.has(parent),
    nodes.link(parent, step) != nowhere
  claim nodes.link(parent, step) != root and nodes.link(parent, step) != parent
  claim every other: Link {
    every its: Step {
      if is_parent(nodes, paths, other, its, nodes.link(parent, step)) {
        other == parent and its == step
      }
    }
  }
}

proof fn stop_is_linked(nodes: Nodes, root: Link, paths: Paths, key: [Step], stop: Stop) {
  require is_tree(nodes, root, paths), is_stop(paths, key, stop)
  claim if stop.position == 0 {
    stop.node == root
  } else {
    stop.parent != stop.node
      and nodes.has(stop.parent)
      and nodes.link(stop.parent, key[stop.position - 1]) == stop.node
  }

  if stop.position > 0 {
    parent_is_linked(nodes, root, paths, stop.parent, key[stop.position - 1], stop.node)
  }
}

proof fn free_path_is_new(nodes: Nodes, root: Link, paths: Paths, node: Link, step: Step) {
  require is_tree(nodes, root, paths),
    paths.has(node),
    node < 0 or nodes.link(node, step) == nowhere
  claim every link, path in paths {
    if path.steps == paths[node].steps + [step] { link == nowhere }
  } by {
    parent_is_linked(nodes, root, paths, node, step, link)
  }
}

proof fn setting_a_leaf_keeps_the_tree(
  before: Nodes,
  old_root: Link,
  paths: Paths,
  nodes: Nodes,
  root: Link,
  key: [Step],
  stop: Stop,
  moved: Link,
  leaf: Link,
) {
  require is_tree(before, old_root, paths), is_stop(paths, key, stop), stop.position < key.size

  spec step = key[stop.position]
  spec was = before.link(stop.node, step)

  require if leaf == nowhere {
    was < 0
  } else {
    leaf < 0 and was == nowhere and not paths.has(leaf)
  }

  require nodes.is_valid(), moved > 0, moved == stop.node or not before.has(moved)
  require root == if stop.position == 0 { moved } else { old_root }
  require nodes.has(moved),
    every other: Link {
      other == stop.node or not before.has(other) or nodes.has(other)
    }

  require every each: Step {
    nodes.link(moved, each) == if each == step { leaf } else { before.link(stop.node, each) }
  }

  require every other: Link {
    every each: Step {
      if other != stop.node and other != moved {
        nodes.link(other, each)
          == if stop.position > 0 and other == stop.parent and each == key[stop.position - 1] {
            moved
          } else {
            before.link(other, each)
          }
      }
    }
  }

  claim is_tree(nodes, root, with_leaf(paths, stop.node, moved, was, leaf, step))

  after = with_leaf(paths, stop.node, moved, was, leaf, step)
  unfold is_tree(before, old_root, paths)
  stop_is_linked(before, old_root, paths, key, stop)
  if stop.position > 0 {
    link_has_one_edge(before, old_root, paths, stop.parent, key[stop.position - 1])
  }

  if leaf == nowhere {
    link_has_one_edge(before, old_root, paths, stop.node, step)
  } else {
    free_path_is_new(before, old_root, paths, stop.node, step)
    prove extends(after[leaf], after[moved], step)
  }

  prove every link: Link {
    link == moved
      or link == leaf
      or identical(
        after.get(link),
        if link == was or link == stop.node { none } else { paths.get(link) },
      )
  }

  prove paths_differ(after)
  prove every node, path in after {
    every each: Step {
      child = nodes.link(node, each)
      node < 0 or child == nowhere or (after.has(child) and extends(after[child], path, each))
    }
  } by {
    source = if node == moved { stop.node } else { node }
    if before.link(source, each) != nowhere {
      link_has_one_edge(before, old_root, paths, source, each)
    }
  }

  prove every link, _ in after { link == root or has_parent(nodes, after, link) } by {
    if link == leaf {
      prove is_parent(nodes, after, moved, step, link)
    } else if link == moved {
      prove is_parent(nodes, after, stop.parent, key[stop.position - 1], link)
    } else {
      prove has_parent(before, paths, link)
      prove every parent: Link {
        every each: Step {
          if is_parent(before, paths, parent, each, link) {
            is_parent(nodes, after, if parent == stop.node { moved } else { parent }, each, link)
          }
        }
      }
    }
  }

  unfold is_tree(nodes, root, after)
}

proof fn pushing_down_keeps_the_tree(
  before: Nodes,
  root: Link,
  paths: Paths,
  nodes: Nodes,
  parent: Link,
  step: Step,
  node: Link,
  leaf_step: Step,
) {
  spec leaf = before.link(parent, step)

  require is_tree(before, root, paths), parent > 0, paths.has(parent), leaf < 0, paths.has(leaf)
  require nodes.is_valid(), node > 0, not before.has(node), nodes.has(node)
  require every each: Step {
    nodes.link(node, each) == if each == leaf_step { leaf } else { nowhere }
  }

  require every other: Link { not before.has(other) or nodes.has(other) }
  require every other: Link {
    every each: Step {
      not before.has(other)
        or nodes.link(other, each)
          == if other == parent and each == step { node } else { before.link(other, each) }
    }
  }

  claim is_tree(nodes, root, pushed_down(paths, leaf, node, leaf_step))

  after = pushed_down(paths, leaf, node, leaf_step)
  link_has_one_edge(before, root, paths, parent, step)
  free_path_is_new(before, root, paths, leaf, leaf_step)
  prove extends(after[leaf], after[node], leaf_step)
  prove paths_differ(after)
  prove edges_extend_paths(nodes, after)
  prove every link, _ in after { link == root or has_parent(nodes, after, link) } by {
    if link == leaf {
      prove is_parent(nodes, after, node, leaf_step, link)
    } else if link == node {} else {
      prove has_parent(before, paths, link)
      prove every other: Link {
        every each: Step {
          if is_parent(before, paths, other, each, link) {
            is_parent(nodes, after, other, each, link)
          }
        }
      }
    }
  }
}

proof fn pulling_up_keeps_the_tree(
  before: Nodes,
  root: Link,
  paths: Paths,
  nodes: Nodes,
  parent: Link,
  step: Step,
  node: Link,
  leaf: Link,
) {
  require is_tree(before, root, paths), is_parent(before, paths, parent, step, node)
  require node > 0, paths.has(node), is_only_leaf(before, node, leaf), nodes.is_valid()
  require every other: Link { other == node or not before.has(other) or nodes.has(other) }
  require every other: Link {
    every each: Step {
      other == node
        or nodes.link(other, each)
          == if other == parent and each == step { leaf } else { before.link(other, each) }
    }
  }

  claim is_tree(nodes, root, paths.without(node).with_entry(leaf, paths[node]))

  after = paths.without(node).with_entry(leaf, paths[node])
  link_has_one_edge(before, root, paths, parent, step)
  prove every each: Step {
    if before.link(node, each) == leaf {
      every other: Link {
        every its: Step {
          if is_parent(before, paths, other, its, leaf) { other == node }
        }
      }
    }
  } by {
    link_has_one_edge(before, root, paths, node, each)
  }

  prove paths_differ(after)
  prove edges_extend_paths(nodes, after)
  prove every link, _ in after { link == root or has_parent(nodes, after, link) } by {
    if link == leaf {
      prove is_parent(nodes, after, parent, step, link)
    } else {
      prove has_parent(before, paths, link)
      prove every other: Link {
        every each: Step {
          if is_parent(before, paths, other, each, link) {
            is_parent(nodes, after, other, each, link)
          }
        }
      }
    }
  }
}

// Whatever has a beginning of another link's path is a node, with an edge that goes on toward it.
proof fn ancestor_leads_on(nodes: Nodes, root: Link, paths: Paths, above: Link, link: Link) {
  require is_tree(nodes, root, paths), paths.has(above), paths.has(link), above != link
  require paths[above].steps.is_prefix_of(paths[link].steps)
  decreases paths[link].steps.size

  spec depth = paths[above].steps.size
  claim above > 0
    and depth < paths[link].steps.size
    and nodes.link(above, paths[link].steps[depth]) != nowhere

  prove every parent: Link {
    every step: Step {
      if is_parent(nodes, paths, parent, step, link) {
        above > 0 and nodes.link(above, paths[link].steps[depth]) != nowhere
      }
    }
  } by {
    edge_extends_the_path(nodes, root, paths, parent, step)
    if parent != above { ancestor_leads_on(nodes, root, paths, above, parent) }
  }
}
