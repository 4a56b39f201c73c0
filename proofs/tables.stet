// Says what a node's hash table holds, and why probing finds it.

part of nodes

type Children = SpecMap<Step, Link>

spec fn is_table(words: [i32], children: Children) -> Bool {
  has_header(words)
    and words[symbol_count_word] == children.size()
    and lists(words, children)
    and is_probed(words, none)
}

spec fn has_header(words: [i32]) -> Bool {
  words.size >= smallest_node
    and words.size % 2 == 0
    and words[table_size_word] == words.size - header_size
}

spec fn is_slot(size: Int, slot: Int) -> Bool { header_size <= slot < size - 1 and slot % 2 == 0 }

// Each child has one slot, and the other slots are empty.
spec fn lists(words: [i32], children: Children) -> Bool {
  opaque

  (every slot in 0..words.size {
    if is_slot(words.size, slot) {
      if words[slot] == unknown {
        words[slot + 1] == nowhere
      } else {
        children.get(words[slot]) == words[slot + 1]
      }
    }
  })
    and (every slot in 0..words.size {
      every other in 0..slot {
        if is_slot(words.size, slot) and is_slot(words.size, other) and words[slot] != unknown {
          words[other] != words[slot]
        }
      }
    })
    and every code, _ in children { code > 0 and has_slot(words, code) }
}

spec fn has_slot(words: [i32], code: Code) -> Bool {
  any slot in 0..words.size { is_slot(words.size, slot) and words[slot] == code }
}

// Whether probing from one slot comes to `slot` before it gets to another. It wraps around.
spec fn is_between(start: Int, slot: Int, end: Int) -> Bool {
  if start <= end { start <= slot < end } else { slot >= start or slot < end }
}

spec fn is_run(words: [i32], start: Int, end: Int) -> Bool {
  every slot in 0..words.size {
    if is_slot(words.size, slot) and is_between(start, slot, end) { words[slot] != unknown }
  }
}

spec fn home_in(size: Int, code: Code) -> Int {
  opaque

  home_of(code, i32((size - header_size).clamp(0, i32.max_value())))
}

// No empty slot comes between an edge and its home. While a gap is being closed, that needn't hold
// for the run of edges that begins at `unplaced`.
spec fn is_probed(words: [i32], unplaced: Int?) -> Bool {
  opaque

  every slot in 0..words.size {
    if is_slot(words.size, slot) and words[slot] != unknown {
      is_run(words, home_in(words.size, words[slot]), slot)
        or (unplaced is some(start) and is_run(words, start, slot))
    }
  }
}

spec fn probing_passes(words: [i32], code: Code, end: Int) -> Bool {
  is_slot(words.size, home_in(words.size, code)) and every slot in 0..words.size {
    if is_slot(words.size, slot) and is_between(home_in(words.size, code), slot, end) {
      words[slot] != unknown and words[slot] != code
    }
  }
}

spec fn probing_stops(words: [i32], code: Code, slot: Int) -> Bool {
  is_slot(words.size, slot)
    and probing_passes(words, code, slot)
    and (words[slot] == code or words[slot] == unknown)
}

spec fn with_slot(words: [i32], slot: Int, code: Code, child: Link) -> [i32] {
  require is_slot(words.size, slot)

  words.with_item_at(slot, code).with_item_at(slot + 1, child)
}

spec fn only_changes(before: Contents, after: Contents, block: Block) -> Bool {
  every other: Block {
    other == block or identical(after.get(other), before.get(other))
  }
}

spec fn only_changes_slots(before: Contents, after: Contents, node: Link) -> Bool {
  is_rewritten(before, after, node, node)
    and after[node].size == before[node].size
    and after[node][symbol_count_word] == before[node][symbol_count_word]
}

// Whether only this node's table has changed, though the node may have moved to a new block.
spec fn is_rewritten(before: Contents, after: Contents, node: Link, moved: Link) -> Bool {
  before.has(node)
    and has_header(before[node])
    and after.has(moved)
    and has_header(after[moved])
    and (moved == node or (moved > 0 and not before.has(moved) and not after.has(node)))
    and after[moved][fresh_word] == before[node][fresh_word]
    and after[moved][next_repeat_word] == before[node][next_repeat_word]
    and every other: Block {
      other == node or other == moved or identical(after.get(other), before.get(other))
    }
}

proof fn probing_finds(words: [i32], children: Children, code: Code, slot: Int) {
  require lists(words, children), is_probed(words, none), probing_stops(words, code, slot)
  claim children.has(code) == (words[slot] != unknown)
  claim words[slot + 1] == (children.get(code) else nowhere)
}

proof fn filling_adds(
  words: [i32],
  children: Children,
  unplaced: Int?,
  slot: Int,
  code: Code,
  child: Link,
) {
  require lists(words, children), is_probed(words, unplaced), probing_stops(words, code, slot)
  require code > 0 and (words[slot] == code or not children.has(code))
  claim lists(with_slot(words, slot, code, child), children.with_entry(code, child))
  claim is_probed(with_slot(words, slot, code, child), unplaced)
}

proof fn emptying_leaves_a_gap(words: [i32], children: Children, unplaced: Int?, slot: Int) {
  require has_header(words), is_slot(words.size, slot), words[slot] != unknown
  require lists(words, children), is_probed(words, unplaced), unplaced is none or unplaced == slot
  claim words[slot] > 0 and children.get(words[slot]) == words[slot + 1]
  claim lists(with_slot(words, slot, unknown, nowhere), children.without(words[slot]))
  claim is_probed(with_slot(words, slot, unknown, nowhere), slot_after(slot, words.size))
}

proof fn empty_slot_ends_the_gap(words: [i32], slot: Int) {
  require is_slot(words.size, slot), words[slot] == unknown, is_probed(words, slot)
  claim is_probed(words, none)
}

proof fn header_is_apart(before: [i32], words: [i32], children: Children) {
  require lists(before, children), is_probed(before, none), words.size == before.size
  require every at in header_size..words.size { words[at] == before[at] }
  claim lists(words, children) and is_probed(words, none)
}

proof fn same_children(words: [i32], listed: Children, children: Children) {
  require lists(words, listed), every code: Code { listed.get(code) == children.get(code) }
  claim lists(words, children)
}

proof fn slot_is_a_child(words: [i32], children: Children, slot: Int) {
  require lists(words, children), is_slot(words.size, slot)
  claim if words[slot] != unknown {
    words[slot] > 0 and children.get(words[slot]) == words[slot + 1]
  }

  claim every other in 0..slot {
    if is_slot(words.size, other) and words[slot] != unknown { words[other] != words[slot] }
  }
}

proof fn children_have_slots(words: [i32], children: Children) {
  require lists(words, children)
  claim every code, _ in children { code > 0 and has_slot(words, code) }
}
