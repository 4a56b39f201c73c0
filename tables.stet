// The hash table in a node's block. A slot is named by the offset of its first word.

part of nodes

fn add_table(edit blocks: Blocks, size: Size) -> Link {
  proved require size >= smallest_node and size % 2 == 0
  claim result > 0 and not (old blocks.held).has(result)
  claim blocks.held.has(result) and only_changes(old blocks.held, blocks.held, result)
  claim is_table(blocks.held[result], Children())
  claim blocks.held[result][fresh_word] == nowhere
  claim blocks.held[result][next_repeat_word] == nowhere

  node = blocks.allocate(size)
  blocks.set(node, table_size_word, i32(size - header_size))
  node
}

inline fn size_of(blocks: Blocks, node: Link) -> Size {
  proved require blocks.held.has(node) and has_header(blocks.held[node])
  claim result == blocks.held[node].size

  header_size + Int(blocks.get(node, table_size_word))
}

// Returns the node, which may have moved.
fn add_symbol(
  edit blocks: Blocks,
  node: Link,
  children: ProofOnly<Children>,
  code: Code,
  child: Link,
) -> Link {
  proved require blocks.held.has(node) and is_table(blocks.held[node], children)
  proved require code > 0 and not children.has(code)
  claim is_rewritten(old blocks.held, blocks.held, node, result)
  claim is_table(blocks.held[result], children.with_entry(code, child))

  count = blocks.get(node, symbol_count_word) + 1
  is_crowded = 4 * Int(count) > blocks.get(node, table_size_word)
  moved = if is_crowded {
    resize(edit blocks, node, children, 2 * size_of(blocks, node))
  } else {
    node
  }

  place(edit blocks, moved, children, code, child)
  spec placed = blocks.held[moved]
  blocks.set(moved, symbol_count_word, count)
  proof header_is_apart(placed, blocks.held[moved], children.with_entry(code, child))
  moved
}

// Returns the node, which may have moved.
fn remove_symbol(
  edit blocks: Blocks,
  node: Link,
  children: ProofOnly<Children>,
  code: Code,
) -> Link {
  proved require blocks.held.has(node) and is_table(blocks.held[node], children)
  proved require code > 0 and children.has(code)
  claim is_rewritten(old blocks.held, blocks.held, node, result)
  claim is_table(blocks.held[result], children.without(code))

  close_gap(edit blocks, node, children, code)
  count = blocks.get(node, symbol_count_word) - 1
  spec closed = blocks.held[node]
  blocks.set(node, symbol_count_word, count)
  proof header_is_apart(closed, blocks.held[node], children.without(code))

  size = size_of(blocks, node)
  is_sparse = size >= 2 * smallest_node and 16 * Int(count) <= size
  if is_sparse {
    resize(edit blocks, node, proof_only(children.without(code)), size / 4 * 2)
  } else {
    node
  }
}

// Empties a code's slot. The edges after it are placed again, since they may have probed past it.
fn close_gap(edit blocks: Blocks, node: Link, children: ProofOnly<Children>, code: Code) {
  proved require blocks.held.has(node) and is_table(blocks.held[node], children)
  proved require code > 0 and children.has(code)
  claim only_changes_slots(old blocks.held, blocks.held, node)
  claim lists(blocks.held[node], children.without(code)) and is_probed(blocks.held[node], none)

  spec rest = children.without(code)
  var slot = slot_of(blocks, node, code)
  size = size_of(blocks, node)
  proof probing_finds(blocks.held[node], children, code, slot)
  proof emptying_leaves_a_gap(blocks.held[node], children, none, slot)
  fill(edit blocks, node, slot, unknown, nowhere)
  loop {
    invariant only_changes_slots(old blocks.held, blocks.held, node) and is_slot(size, slot)

    slot = slot_after(slot, size)
    later = blocks.get(node, slot + step_word)
    child = blocks.get(node, slot + link_word)
    if later == unknown {
      proof empty_slot_ends_the_gap(blocks.held[node], slot)
      return
    }

    proof emptying_leaves_a_gap(blocks.held[node], rest, slot, slot)
    fill(edit blocks, node, slot, unknown, nowhere)
    empty = slot_of(blocks, node, later)
    proof filling_adds(
      blocks.held[node],
      rest.without(later),
      slot_after(slot, size),
      empty,
      later,
      child,
    )
    fill(edit blocks, node, empty, later, child)
    proof same_children(blocks.held[node], rest.without(later).with_entry(later, child), rest)
  }
}

fn resize(edit blocks: Blocks, node: Link, children: ProofOnly<Children>, size: Size) -> Link {
  proved require blocks.held.has(node) and is_table(blocks.held[node], children)
  proved require size >= smallest_node and size % 2 == 0
  claim is_rewritten(old blocks.held, blocks.held, node, result)
  claim is_table(blocks.held[result], children)

  spec words = blocks.held[node]
  spec var placed = Children()
  moved = add_table(edit blocks, size)
  old_size = size_of(blocks, node)
  var slot = header_size
  while slot < old_size {
    invariant header_size <= slot <= old_size and slot % 2 == 0
    invariant blocks.held.has(moved) and only_changes(old blocks.held, blocks.held, moved)
    invariant has_header(blocks.held[moved])
    invariant every code, child in placed { children.get(code) == child }
    invariant every done in 0..slot {
      if is_slot(old_size, done) and words[done] != unknown { placed.has(words[done]) }
    }

    code = blocks.get(node, slot + step_word)
    child = blocks.get(node, slot + link_word)
    proof slot_is_a_child(words, children, slot)
    if code != unknown {
      place(edit blocks, moved, proof_only(placed), code, child)
      spec placed = placed.with_entry(code, child)
    }

    slot += 2
  }

  spec filled = blocks.held[moved]
  proof same_children(filled, placed, children)
  blocks.set(moved, fresh_word, blocks.get(node, fresh_word))
  blocks.set(moved, next_repeat_word, blocks.get(node, next_repeat_word))
  blocks.set(moved, symbol_count_word, blocks.get(node, symbol_count_word))
  proof header_is_apart(filled, blocks.held[moved], children)
  blocks.free(node, old_size)
  moved
}

// Finds the slot that has this code, or else the empty one where it would go.
inline fn slot_of(blocks: Blocks, node: Link, code: Code) -> Int {
  proved require blocks.held.has(node) and has_header(blocks.held[node])
  claim probing_stops(blocks.held[node], code, result)

  spec words = blocks.held[node]
  var slot = home_of(code, blocks.get(node, table_size_word))
  while (blocks.get(node, slot) != code) & (blocks.get(node, slot) != unknown) {
    invariant is_slot(words.size, slot) and probing_passes(words, code, slot)

    slot = slot_after(slot, size_of(blocks, node))
  }

  slot
}

// Multiplying by the golden ratio spreads out codes that are consecutive or evenly spaced.
fn home_of(code: Code, table_size: i32) -> Int {
  claim if table_size > 0 and table_size % 2 == 0 { is_slot(header_size + table_size, result) }

  hash = Int(u32.wrap(code) *% 0x9e37_79b1)
  header_size + 2 * ((hash * table_size) >> 33)
}

fn slot_after(slot: Int, size: Int) -> Int {
  if slot < size - 2 { slot + 2 } else { header_size }
}

// Gives a code this child, whether or not it had one. The caller keeps the count.
fn place(edit blocks: Blocks, node: Link, children: ProofOnly<Children>, code: Code, child: Link) {
  proved require blocks.held.has(node) and has_header(blocks.held[node]) and code > 0
  proved require lists(blocks.held[node], children) and is_probed(blocks.held[node], none)
  claim only_changes_slots(old blocks.held, blocks.held, node)
  claim lists(blocks.held[node], children.with_entry(code, child))
  claim is_probed(blocks.held[node], none)

  slot = slot_of(blocks, node, code)
  proof probing_finds(blocks.held[node], children, code, slot)
  fill(edit blocks, node, slot, code, child)
}

inline fn fill(edit blocks: Blocks, node: Link, slot: Int, code: Code, child: Link) {
  proved require blocks.held.has(node) and has_header(blocks.held[node])
  proved require is_slot(blocks.held[node].size, slot)
  claim only_changes_slots(old blocks.held, blocks.held, node)
  claim blocks.held[node] == with_slot((old blocks.held)[node], slot, code, child)

  blocks.set(node, slot + step_word, code)
  blocks.set(node, slot + link_word, child)
}
