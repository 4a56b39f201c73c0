// The branching points of the discrimination tree, which find each of their children by a step.
//
// A node is one block: a header, and then a hash table of its symbols' edges, which has linear
// probing and is at most half full. Its edges for repeated variables are a chain of small blocks.
// There are never more of those than the pattern so far has variables, so they need no index.

import ./blocks { Block, Blocks, start_of }
import ./shapes { Step, fresh, is_variable }
import ./symbols { Code, unknown }

// Says where a child is. A node's is its Block, and the tree gives negative ones their meaning.
pub type Link = i32

pub const nowhere: Link = 0

// The words of a header.
const fresh_word = 0
const first_repeat_word = 1
const table_size_word = 2  // In words, so it's twice the number of slots.
const symbol_count_word = 3
const header_size = 4

// The words of an edge. Only a repeat's has the third.
const step_word = 0
const link_word = 1
const next_repeat_word = 2
const repeat_size = 3

// A node's size is a power of two, so that few sizes are ever freed.
const smallest_node = 8

pub type Nodes { blocks: Blocks }

pub fn Nodes.new() -> Nodes { Nodes { blocks: Blocks.new() } }

pub fn Nodes.add(edit self) -> Link { @allocate(smallest_node) }

pub fn Nodes.free(edit self, node: Link) {
  var repeat = @word(node, first_repeat_word)
  while repeat != nowhere {
    @blocks.free(replace(edit repeat, @word(repeat, next_repeat_word)), repeat_size)
  }

  @blocks.free(node, @size_of(node))
}

pub inline fn Nodes.fresh_child(self, node: Link) -> Link { @word(node, fresh_word) }

pub inline fn Nodes.symbol_child(self, node: Link, code: Code) -> Link {
  @blocks.words[@slot_of(node, code) + link_word]
}

pub inline fn Nodes.child(self, node: Link, step: Step) -> Link {
  if not is_variable(step) { return @symbol_child(node, step) }
  if step == fresh { return @fresh_child(node) }

  repeat = @blocks.words[@find_repeat(node, step)]
  if repeat == nowhere { nowhere } else { @word(repeat, link_word) }
}

pub fn Nodes.child_count(self, node: Link) -> Int {
  var count = @word(node, symbol_count_word) + Int(@fresh_child(node) != nowhere)
  @each_repeat(node, (_, _) => count += 1)
  count
}

pub inline fn Nodes.each_repeat(self, node: Link, visit: fn(Step, Link)) {
  var repeat = @word(node, first_repeat_word)
  while repeat != nowhere {
    visit(@word(repeat, step_word), @word(repeat, link_word))
    repeat = @word(repeat, next_repeat_word)
  }
}

pub inline fn Nodes.each_child(self, node: Link, visit: fn(Step, Link)) {
  if @fresh_child(node) != nowhere { visit(fresh, @fresh_child(node)) }
  @each_repeat(node, visit)
  for edge in header_size..@size_of(node) by 2 {
    step = @word(node, edge + step_word)
    if step != unknown { visit(step, @word(node, edge + link_word)) }
  }
}

// The step mustn't have a child yet. Returns the node, which may have moved.
pub fn Nodes.add_child(edit self, node: Link, step: Step, child: Link) -> Link {
  if step == fresh {
    @word(node, fresh_word) = child
    return node
  }

  if is_variable(step) {
    repeat = @blocks.allocate(repeat_size)
    @word(repeat, step_word) = step
    @word(repeat, link_word) = child
    @word(repeat, next_repeat_word) = @word(node, first_repeat_word)
    @word(node, first_repeat_word) = repeat
    return node
  }

  @word(node, symbol_count_word) += 1
  is_crowded = 4 * Int(@word(node, symbol_count_word)) > @word(node, table_size_word)
  moved = if is_crowded { @resize(node, 2 * @size_of(node)) } else { node }
  @place(moved, step, child)
  moved
}

// The step has to have a child.
pub fn Nodes.replace_child(edit self, node: Link, step: Step, child: Link) {
  if step == fresh {
    @word(node, fresh_word) = child
  } else if is_variable(step) {
    repeat = @blocks.words[@find_repeat(node, step)]
    @word(repeat, link_word) = child
  } else {
    @place(node, step, child)
  }
}

// The step has to have a child. Returns the node, which may have moved.
pub fn Nodes.remove_child(edit self, node: Link, step: Step) -> Link {
  if step == fresh {
    @word(node, fresh_word) = nowhere
    return node
  }

  if is_variable(step) {
    holder = @find_repeat(node, step)
    repeat = @blocks.words[holder]
    @blocks.words[holder] = @word(repeat, next_repeat_word)
    @blocks.free(repeat, repeat_size)
    return node
  }

  // The edges after this one are placed again, since they may have probed past it.
  var slot = @slot_of(node, step)
  _ = @vacate(slot)
  loop {
    slot = @slot_after(node, slot)
    (later, link) = @vacate(slot)
    if later == unknown { break }
    @place(node, later, link)
  }

  @word(node, symbol_count_word) -= 1
  size = @size_of(node)
  is_sparse = size > smallest_node and 16 * Int(@word(node, symbol_count_word)) <= size
  if is_sparse { @resize(node, size / 2) } else { node }
}

fn Nodes.word(self, block: Block, offset: Int) -> edit i32 {
  @blocks.words[start_of(block) + offset]
}

fn Nodes.size_of(self, node: Link) -> Int { header_size + @word(node, table_size_word) }

fn Nodes.allocate(edit self, size: Int) -> Link {
  node = @blocks.allocate(size)
  @word(node, table_size_word) = i32(size - header_size)
  node
}

fn Nodes.resize(edit self, node: Link, size: Int) -> Link {
  moved = @allocate(size)
  for offset in [fresh_word, first_repeat_word, symbol_count_word] {
    @word(moved, offset) = @word(node, offset)
  }

  for edge in header_size..@size_of(node) by 2 {
    step = @word(node, edge + step_word)
    if step != unknown { @place(moved, step, @word(node, edge + link_word)) }
  }

  @blocks.free(node, @size_of(node))
  moved
}

// Finds the word that links to this repeat's edge, or else the one that ends the chain.
fn Nodes.find_repeat(self, node: Link, step: Step) -> Int {
  var holder = start_of(node) + first_repeat_word
  loop {
    repeat = @blocks.words[holder]
    if repeat == nowhere or @word(repeat, step_word) == step { return holder }
    holder = start_of(repeat) + next_repeat_word
  }
}

// Finds the first word of the slot that has this code, or else of the empty one where it would go.
inline fn Nodes.slot_of(self, node: Link, code: Code) -> Int {
  // Multiplying by the golden ratio spreads out codes that are consecutive or evenly spaced.
  hash = Int(u32.wrap(code) *% 0x9e37_79b1)
  var slot = start_of(node) + header_size + (((hash * @word(node, table_size_word)) >> 32) & ~1)
  while (@blocks.words[slot] != code) & (@blocks.words[slot] != unknown) {
    slot = @slot_after(node, slot)
  }

  slot
}

inline fn Nodes.slot_after(self, node: Link, slot: Int) -> Int {
  if slot + 2 < start_of(node) + @size_of(node) { slot + 2 } else { start_of(node) + header_size }
}

fn Nodes.place(edit self, node: Link, code: Code, child: Link) {
  slot = @slot_of(node, code)
  @blocks.words[slot + step_word] = code
  @blocks.words[slot + link_word] = child
}

// Empties a slot, and returns what it had.
fn Nodes.vacate(edit self, slot: Int) -> (Code, Link) {
  step = replace(edit @blocks.words[slot + step_word], unknown)
  (step, replace(edit @blocks.words[slot + link_word], nowhere))
}
