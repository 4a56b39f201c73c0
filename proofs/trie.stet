// Proves that each stored key has a block, and a leaf that hangs at one of its beginnings.

part of trie

pub spec fn Trie.stores_keys(self) -> Bool {
  are_stored(@keys.held, @rows, @values, @vacant, @single_step_keys)
}

spec fn are_stored<T: Owned>(
  held: Contents,
  rows: [Row],
  values: [T?],
  vacant: [i32],
  single_step_keys: Int,
) -> Bool {
  opaque

  rows.size == values.size
    and (every id, row in rows { (row.block == 0) == (values[id] is none) })
    and (every id, row in rows {
      if row.block == 0 { row.key.size == 0 } else { is_stored(held, id, row) }
    })
    and (every id in vacant { 0 <= id < rows.size and rows[id].block == 0 })
    and vacant.all_distinct(id => id)
    and single_step_keys == rows.count(row => row.key.size == 1)
}

spec fn is_stored(held: Contents, id: Int, row: Row) -> Bool {
  row.block > 0
    and held.has(row.block)
    and held[row.block].size == first_step_word + row.key.size
    and held[row.block][id_word] == id
    and held[row.block][size_word] == row.key.size
    and held[row.block][first_step_word..] == row.key
    and row.key.size > 0
    and not row.key.has(unknown)
}

spec fn are_hung(paths: Paths, rows: [Row]) -> Bool {
  opaque

  (every row in rows {
    row.block <= 0 or (paths.has(-row.block) and paths[-row.block].steps.is_prefix_of(row.key))
  })
    and every link, _ in paths {
      link >= 0 or any row in rows { row.block == -link }
    }
}

// Whether the leaf with this id is at this link or below it.
spec fn Trie.leads_to(self, link: Link, id: Int) -> Bool {
  opaque

  0 <= id < @rows.size
    and @rows[id].block > 0
    and @paths.has(link)
    and @paths.has(-@rows[id].block)
    and @paths[link].steps.is_prefix_of(@paths[-@rows[id].block].steps)
}

pub proof fn rows_match_values<T: Owned>(trie: Trie<T>) {
  require trie.stores_keys()
  claim trie.rows.size == trie.values.size
  claim every id, row in trie.rows {
    if trie.values[id] is none {
      row.block == 0 and row.key.size == 0
    } else {
      row.block > 0 and row.key.size > 0 and id <= i32.max_value()
    }
  }
}

proof fn key_is_stored<T: Owned>(trie: Trie<T>, id: Int) {
  require trie.stores_keys(), 0 <= id < trie.rows.size, trie.rows[id].block != 0
  claim is_stored(trie.keys.held, id, trie.rows[id])
  claim trie.rows[id].key.size != 1 or trie.single_step_keys > 0
}

proof fn leaves_have_blocks<T: Owned>(trie: Trie<T>) {
  require trie.is_valid()
  claim trie.rows.size == trie.values.size
  claim every link, _ in trie.paths {
    link >= 0
      or any id, row in trie.rows { row.block == -link and is_stored(trie.keys.held, id, row) }
  }
}

proof fn leaf_hangs<T: Owned>(trie: Trie<T>, id: Int) {
  require trie.is_valid(), 0 <= id < trie.rows.size, trie.rows[id].block != 0

  spec row = trie.rows[id]
  claim row.block > 0
    and trie.paths.has(-row.block)
    and trie.paths[-row.block].steps.is_prefix_of(row.key)
  claim every other, other_row in trie.rows { other == id or other_row.block != row.block }
}

proof fn edge_leads_on<T: Owned>(trie: Trie<T>, node: Link, step: Step) {
  require trie.is_valid(), node > 0, trie.paths.has(node)

  spec child = trie.nodes.link(node, step)
  claim trie.nodes.is_valid() and trie.nodes.has(node)
  claim child == nowhere
    or (trie.paths.has(child) and trie.paths[child].steps == trie.paths[node].steps + [step])
}

// A key that's stored stops at the node that its leaf hangs from.
proof fn stored_key_is_found<T: Owned>(trie: Trie<T>, key: [Step], node: Link) {
  require trie.is_valid(), trie.paths.has(node)

  spec position = trie.paths[node].steps.size

  require is_node_at(trie.paths, key, position, node), position < key.size

  spec link = trie.nodes.link(node, key[position])

  require link <= 0

  claim every id, row in trie.rows {
    if row.block != 0 and row.key == key {
      link == -row.block
        and row.block > 0
        and every other, other_row in trie.rows { other == id or other_row.block != row.block }
    }
  } by {
    leaf_hangs(trie, id)
    edge_leads_on(trie, node, key[position])
    if trie.paths[-row.block].steps.size <= position {
      ancestor_leads_on(trie.nodes, trie.root, trie.paths, -row.block, node)
    } else {
      ancestor_leads_on(trie.nodes, trie.root, trie.paths, node, -row.block)
      if link != -row.block {
        ancestor_leads_on(trie.nodes, trie.root, trie.paths, link, -row.block)
      }
    }
  }
}

proof fn moved_leaf_still_hangs<T: Owned>(before: Trie<T>, after: Trie<T>, id: Int, node: Link) {
  require before.is_valid(), after.rows == before.rows, 0 <= id < before.rows.size, node > 0

  spec row = before.rows[id]

  require row.block > 0,
    before.paths.has(-row.block),
    before.paths[-row.block].steps.size < row.key.size

  spec step = row.key[before.paths[-row.block].steps.size]

  require identical(after.paths, pushed_down(before.paths, -row.block, node, step))

  claim are_hung(after.paths, after.rows)

  leaf_hangs(before, id)
  unfold are_hung(before.paths, before.rows)
  unfold are_hung(after.paths, after.rows)
}

proof fn raised_leaf_still_hangs<T: Owned>(
  before: Trie<T>,
  after: Trie<T>,
  node: Link,
  leaf: Link,
) {
  require before.is_valid(), after.rows == before.rows, node > 0, before.paths.has(node)
  require is_only_leaf(before.nodes, node, leaf)
  require identical(after.paths, before.paths.without(node).with_entry(leaf, before.paths[node]))
  claim are_hung(after.paths, after.rows)

  prove every step: Step {
    if before.nodes.link(node, step) == leaf {
      before.paths.has(leaf) and before.paths[node].steps.is_prefix_of(before.paths[leaf].steps)
    }
  } by {
    edge_leads_on(before, node, step)
  }

  unfold are_hung(before.paths, before.rows)
  unfold are_hung(after.paths, after.rows)
}

spec fn has_same_leaves(before: Paths, after: Paths, apart_from: Link) -> Bool {
  every link: Link {
    link >= 0 or link == apart_from or identical(after.get(link), before.get(link))
  }
}

proof fn added_leaf_hangs<T: Owned>(before: Trie<T>, after: Trie<T>, leaf: Leaf, key: [Step]) {
  require before.is_valid(),
    after.has(leaf),
    after.rows[leaf.id].key == key,
    not before.paths.has(-leaf.key)
  require after.rows.size >= before.rows.size
  require every id, row in after.rows {
    if id == leaf.id {
      id >= before.rows.size or before.rows[id].block == 0
    } else {
      id < before.rows.size and row == before.rows[id]
    }
  }

  require has_same_leaves(before.paths, after.paths, -leaf.key)
  require after.paths.has(-leaf.key), after.paths[-leaf.key].steps.is_prefix_of(key)
  claim are_hung(after.paths, after.rows)

  unfold are_hung(before.paths, before.rows)
  prove every id, row in before.rows { row.block == 0 or after.rows[id] == row }
  unfold are_hung(after.paths, after.rows)
}

proof fn removed_leaf_is_gone<T: Owned>(before: Trie<T>, after: Trie<T>, leaf: Leaf) {
  require before.is_valid(),
    before.has(leaf),
    after.rows == before.rows.with_item_at(leaf.id, vacant_row())
  require has_same_leaves(before.paths, after.paths, -leaf.key), not after.paths.has(-leaf.key)
  claim are_hung(after.paths, after.rows)

  unfold are_hung(after.paths, after.rows)
}
