// The hash table in a node's block. A slot is named by the offset of its first word.

part of nodes

fn add_table(edit blocks: Blocks, size: Size) -> Link {
  node = blocks.allocate(size)
  blocks.set(node, table_size_word, i32(size - header_size))
  node
}

inline fn size_of(blocks: Blocks, node: Link) -> Size {
  header_size + blocks.get(node, table_size_word)
}

// Returns the node, which may have moved.
fn add_symbol(edit blocks: Blocks, node: Link, code: Code, child: Link) -> Link {
  count = blocks.get(node, symbol_count_word) + 1
  is_crowded = 4 * Int(count) > blocks.get(node, table_size_word)
  moved = if is_crowded { resize(edit blocks, node, 2 * size_of(blocks, node)) } else { node }
  place(edit blocks, moved, code, child)
  blocks.set(moved, symbol_count_word, count)
  moved
}

// Returns the node, which may have moved.
fn remove_symbol(edit blocks: Blocks, node: Link, code: Code) -> Link {
  // The edges after this one are placed again, since they may have probed past it.
  var slot = slot_of(blocks, node, code)
  size = size_of(blocks, node)
  fill(edit blocks, node, slot, unknown, nowhere)
  loop {
    slot = slot_after(slot, size)
    (later, child) = (blocks.get(node, slot + step_word), blocks.get(node, slot + link_word))
    if later == unknown { break }
    fill(edit blocks, node, slot, unknown, nowhere)
    place(edit blocks, node, later, child)
  }

  count = blocks.get(node, symbol_count_word) - 1
  blocks.set(node, symbol_count_word, count)
  is_sparse = size > smallest_node and 16 * Int(count) <= size
  if is_sparse { resize(edit blocks, node, size / 2) } else { node }
}

fn resize(edit blocks: Blocks, node: Link, size: Size) -> Link {
  moved = add_table(edit blocks, size)
  for offset in [fresh_word, next_repeat_word, symbol_count_word] {
    blocks.set(moved, offset, blocks.get(node, offset))
  }

  for slot in header_size..size_of(blocks, node) by 2 {
    code = blocks.get(node, slot + step_word)
    if code != unknown {
      place(edit blocks, moved, code, blocks.get(node, slot + link_word))
    }
  }

  blocks.free(node, size_of(blocks, node))
  moved
}

// Finds the slot that has this code, or else the empty one where it would go.
inline fn slot_of(blocks: Blocks, node: Link, code: Code) -> Int {
  var slot = home_of(code, blocks.get(node, table_size_word))
  while (blocks.get(node, slot) != code) & (blocks.get(node, slot) != unknown) {
    slot = slot_after(slot, size_of(blocks, node))
  }

  slot
}

// Multiplying by the golden ratio spreads out codes that are consecutive or evenly spaced.
inline fn home_of(code: Code, table_size: i32) -> Int {
  hash = Int(u32.wrap(code) *% 0x9e37_79b1)
  header_size + 2 * ((hash * table_size) >> 33)
}

inline fn slot_after(slot: Int, size: Int) -> Int {
  if slot + 2 < size { slot + 2 } else { header_size }
}

fn place(edit blocks: Blocks, node: Link, code: Code, child: Link) {
  fill(edit blocks, node, slot_of(blocks, node, code), code, child)
}

inline fn fill(edit blocks: Blocks, node: Link, slot: Int, code: Code, child: Link) {
  blocks.set(node, slot + step_word, code)
  blocks.set(node, slot + link_word, child)
}
