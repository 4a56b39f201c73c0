// The branching points of the discrimination tree, which find each of their children by a step.
//
// A node is one block: a header, and then a hash table of its symbols' edges, which has linear
// probing and is at most half full. Its edges for repeated variables are a chain of small blocks.
// There are never more of those than the pattern so far has variables, so they need no index.

part tables

import ./blocks { Block, Blocks }
import ./shapes { Step, fresh, is_variable }
import ./symbols { Code, unknown }

// Says where a child is. A node's is its Block, and the tree gives negative ones their meaning.
pub type Link = i32

pub const nowhere: Link = 0

// The words of a header. Its third is `next_repeat_word`, which begins the chain.
const fresh_word = 0
const table_size_word = 1  // In words, so it's twice the number of slots.
const symbol_count_word = 3
const header_size = 4

// The words of an edge. Only a repeat's has the third.
const step_word = 0
const link_word = 1
const next_repeat_word = 2
const repeat_size = 3

// A node's size is a power of two, so that few sizes are ever freed.
const smallest_node = 8

pub type Nodes { blocks: Blocks }

pub data Edge { step: Step, child: Link }

// A place among a node's edges for repeated variables.
pub type Repeats { next: Block }

pub fn Nodes.new() -> Nodes { Nodes { blocks: Blocks.new() } }

pub fn Nodes.add(edit self) -> Link { add_table(edit @blocks, smallest_node) }

pub fn Nodes.free(edit self, node: Link) {
  var repeat = @blocks.get(node, next_repeat_word)
  while repeat != nowhere {
    @blocks.free(replace(edit repeat, @blocks.get(repeat, next_repeat_word)), repeat_size)
  }

  @blocks.free(node, size_of(@blocks, node))
}

pub inline fn Nodes.fresh_child(self, node: Link) -> Link { @blocks.get(node, fresh_word) }

pub inline fn Nodes.symbol_child(self, node: Link, code: Code) -> Link {
  @blocks.get(node, slot_of(@blocks, node, code) + link_word)
}

pub inline fn Nodes.child(self, node: Link, step: Step) -> Link {
  if not is_variable(step) { return @symbol_child(node, step) }
  if step == fresh { return @fresh_child(node) }

  (_, repeat) = @find_repeat(node, step)
  if repeat == nowhere { nowhere } else { @blocks.get(repeat, link_word) }
}

pub fn Nodes.child_count(self, node: Link) -> Int {
  var count = Int(@blocks.get(node, symbol_count_word)) + Int(@fresh_child(node) != nowhere)
  var repeats = @repeats(node)
  while @next_repeat(edit repeats) is not none { count += 1 }
  count
}

// Returns one of a node's children, or `nowhere` if it has none.
pub fn Nodes.any_child(self, node: Link) -> Link {
  if @fresh_child(node) != nowhere { return @fresh_child(node) }

  var repeats = @repeats(node)
  if @next_repeat(edit repeats) is some(edge) { return edge.child }

  for slot in header_size..size_of(@blocks, node) by 2 {
    if @blocks.get(node, slot + step_word) != unknown { return @blocks.get(node, slot + link_word) }
  }

  nowhere
}

pub inline fn Nodes.repeats(self, node: Link) -> Repeats {
  Repeats { next: @blocks.get(node, next_repeat_word) }
}

pub inline fn Nodes.next_repeat(self, edit repeats: Repeats) -> Edge? {
  if repeats.next == nowhere { return none }

  repeat = replace(edit repeats.next, @blocks.get(repeats.next, next_repeat_word))
  Edge { step: @blocks.get(repeat, step_word), child: @blocks.get(repeat, link_word) }
}

// Fills a list with a node's edges, in place of what it had.
pub inline fn Nodes.list_edges(self, node: Link, edit edges: List<Edge>) {
  edges.clear()
  if @fresh_child(node) != nowhere { edges.push(Edge { step: fresh, child: @fresh_child(node) }) }

  var repeats = @repeats(node)
  while @next_repeat(edit repeats) is some(edge) { edges.push(edge) }

  for slot in header_size..size_of(@blocks, node) by 2 {
    step = @blocks.get(node, slot + step_word)
    if step != unknown {
      edges.push(Edge { step, child: @blocks.get(node, slot + link_word) })
    }
  }
}

// The step mustn't have a child yet. Returns the node, which may have moved.
pub fn Nodes.add_child(edit self, node: Link, step: Step, child: Link) -> Link {
  if step == fresh {
    @blocks.set(node, fresh_word, child)
    return node
  }

  if is_variable(step) {
    repeat = @blocks.allocate(repeat_size)
    @blocks.set_tail(repeat, 0, [step, child, @blocks.get(node, next_repeat_word)])
    @blocks.set(node, next_repeat_word, repeat)
    return node
  }

  add_symbol(edit @blocks, node, step, child)
}

// The step has to have a child.
pub fn Nodes.replace_child(edit self, node: Link, step: Step, child: Link) {
  if step == fresh {
    @blocks.set(node, fresh_word, child)
  } else if is_variable(step) {
    (_, repeat) = @find_repeat(node, step)
    @blocks.set(repeat, link_word, child)
  } else {
    place(edit @blocks, node, step, child)
  }
}

// The step has to have a child. Returns the node, which may have moved.
pub fn Nodes.remove_child(edit self, node: Link, step: Step) -> Link {
  if step == fresh {
    @blocks.set(node, fresh_word, nowhere)
    return node
  }

  if is_variable(step) {
    (holder, repeat) = @find_repeat(node, step)
    @blocks.set(holder, next_repeat_word, @blocks.get(repeat, next_repeat_word))
    @blocks.free(repeat, repeat_size)
    return node
  }

  remove_symbol(edit @blocks, node, step)
}

// Finds the block that links to this repeat's edge, and the edge's own, which may be `nowhere`.
fn Nodes.find_repeat(self, node: Link, step: Step) -> (Block, Block) {
  var holder = node
  loop {
    repeat = @blocks.get(holder, next_repeat_word)
    if repeat == nowhere or @blocks.get(repeat, step_word) == step { return (holder, repeat) }
    holder = repeat
  }
}
