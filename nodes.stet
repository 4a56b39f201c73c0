// The branching points of the discrimination tree, which find each of their children by a step.
//
// A node is one block: a header, and then a hash table of its symbols' edges, which has linear
// probing and is at most half full. Its edges for repeated variables are a chain of small blocks.
// There are never more of those than the pattern so far has variables, so they need no index.

part proofs/nodes, proofs/tables, tables

import ./blocks { Block, Blocks, Contents }
import ./shapes { Step, fresh, is_variable }
import ./symbols { Code, unknown }

// Says where a child is. A node's is its Block, and the tree gives negative ones their meaning.
pub type Link = i32

pub const nowhere: Link = 0

// The words of a header. Its third is `next_repeat_word`, which begins the chain.
const fresh_word = 0
const table_size_word = 1  // In words, so it's twice the number of slots.
const symbol_count_word = 3
const header_size = 4

// The words of an edge. Only a repeat's has the third.
const step_word = 0
const link_word = 1
const next_repeat_word = 2
const repeat_size = 3

// A node's size is a power of two, so that few sizes are ever freed.
const smallest_node = 8

pub type Nodes { blocks: Blocks, models: ProofOnly<Models> }

pub data Edge { step: Step, child: Link }

// A place among a node's edges for repeated variables.
pub type Repeats { next: Block, done: ProofOnly<Count> }

pub fn Nodes.new() -> Nodes {
  claim result.is_valid() and every node: Link { not result.has(node) }

  Nodes { blocks: Blocks.new(), models: proof_only(Models()) }
}

internal fn Nodes.add(edit self) -> Link {
  proved require @is_valid()
  claim @is_valid() and result > 0 and not (old self).has(result)
  claim every node: Link { @has(node) == (node == result or (old self).has(node)) }
  claim every node: Link {
    every step: Step {
      @link(node, step) == if node == result { nowhere } else { (old self).link(node, step) }
    }
  }

  node = add_table(edit @blocks, smallest_node)
  @models = proof_only(@models.with_entry(node, childless()))
  node
}

internal fn Nodes.free(edit self, node: Link) {
  proved require @is_valid() and @has(node)
  claim @is_valid()
    and every other: Link { @has(other) == (other != node and (old self).has(other)) }
  claim every other: Link {
    every step: Step {
      other == node or @link(other, step) == (old self).link(other, step)
    }
  }

  proof node_is_laid_out(self, node)
  spec chain = @models[node].chain
  spec var done = 0
  var repeat = @blocks.get(node, next_repeat_word)
  while repeat != nowhere {
    invariant 0 <= done <= chain.size and repeat == block_at(chain, done)
    invariant every block: Block {
      (any at in 0..done { chain[at].block == block })
        or identical(@blocks.held.get(block), (old @blocks.held).get(block))
    }

    @blocks.free(replace(edit repeat, @blocks.get(repeat, next_repeat_word)), repeat_size)
    spec done += 1
  }

  @blocks.free(node, size_of(@blocks, node))
  @models = proof_only(@models.without(node))
  proof freeing_keeps_the_rest(old self, self, node)
}

internal inline fn Nodes.fresh_child(self, node: Link) -> Link {
  proved require @is_valid() and @has(node)
  claim result == @link(node, fresh)

  @blocks.get(node, fresh_word)
}

internal inline fn Nodes.symbol_child(self, node: Link, code: Code) -> Link {
  proved require @is_valid() and @has(node) and code >= 0
  claim result == @link(node, code)

  slot = slot_of(@blocks, node, code)
  proof probing_finds(@blocks.held[node], @models[node].symbols, code, slot)
  @blocks.get(node, slot + link_word)
}

internal inline fn Nodes.child(self, node: Link, step: Step) -> Link {
  proved require @is_valid() and @has(node)
  claim result == @link(node, step)

  if not is_variable(step) { return @symbol_child(node, step) }
  if step == fresh { return @fresh_child(node) }

  repeat = @find_repeat(node, step).block
  if repeat == nowhere { nowhere } else { @blocks.get(repeat, link_word) }
}

internal fn Nodes.child_count(self, node: Link) -> Int {
  proved require @is_valid() and @has(node)
  claim if result <= 1 { @has_at_most_one_child(node) }

  proof node_is_laid_out(self, node)
  spec model = @models[node]
  var count = Int(@blocks.get(node, symbol_count_word)) + Int(@fresh_child(node) != nowhere)
  spec others = count
  var repeat = @blocks.get(node, next_repeat_word)
  while repeat != nowhere {
    invariant 0 <= count - others <= model.chain.size
      and repeat == block_at(model.chain, count - others)

    count += 1
    repeat = @blocks.get(repeat, next_repeat_word)
  }

  proof if count <= 1 { counted_one_child(self, node) }
  count
}

// Returns one of a node's children, or `nowhere` if it has none.
internal fn Nodes.any_child(self, node: Link) -> Link {
  proved require @is_valid() and @has(node)
  claim result == nowhere or any step: Step { @link(node, step) == result }

  if @fresh_child(node) != nowhere { return @fresh_child(node) }

  var repeats = @repeats(node)
  if @next_repeat(proof_only(node), edit repeats) is some(edge) { return edge.child }

  for slot in header_size..size_of(@blocks, node) by 2 {
    proof slot_is_an_edge(self, node, slot)
    if @blocks.get(node, slot + step_word) != unknown { return @blocks.get(node, slot + link_word) }
  }

  nowhere
}

internal inline fn Nodes.repeats(self, node: Link) -> Repeats {
  proved require @is_valid() and @has(node)
  claim @is_place(node, result)
  claim every step: Step {
    @is_ahead(node, result, step) == (step < fresh and @link(node, step) != nowhere)
  }

  Repeats { next: @blocks.get(node, next_repeat_word), done: proof_only(Count { value: 0 }) }
}

internal inline fn Nodes.next_repeat(self, node: ProofOnly<Link>, edit repeats: Repeats) -> Edge? {
  proved require @is_valid() and @has(node) and @is_place(node, repeats)
  claim @is_place(node, repeats)
  claim match result {
    none => every step: Step { not @is_ahead(node, old repeats, step) }
    some(edge) => @is_ahead(node, old repeats, edge.step)
      and edge.step < fresh
      and @is_edge(node, edge)
      and every step: Step {
        @is_ahead(node, repeats, step) == (step != edge.step and @is_ahead(node, old repeats, step))
      }
  }

  proof node_is_laid_out(self, node)
  if repeats.next == nowhere { return none }

  repeats.done = proof_only(Count { value: repeats.done.value + 1 })
  repeat = replace(edit repeats.next, @blocks.get(repeats.next, next_repeat_word))
  Edge { step: @blocks.get(repeat, step_word), child: @blocks.get(repeat, link_word) }
}

// Fills a list with a node's edges, in place of what it had.
internal inline fn Nodes.list_edges(self, node: Link, edit edges: List<Edge>) {
  proved require @is_valid() and @has(node)
  claim @are_edges(node, edges)
  claim every step: Step { @link(node, step) == nowhere or has_step(edges, step) }

  edges.clear()
  if @fresh_child(node) != nowhere { edges.push(Edge { step: fresh, child: @fresh_child(node) }) }

  var repeats = @repeats(node)
  while @next_repeat(proof_only(node), edit repeats) is some(edge) {
    invariant every each in edges { each.step < 0 and not @is_ahead(node, repeats, each.step) }
    invariant every step: Step {
      step >= 0
        or @link(node, step) == nowhere
        or @is_ahead(node, repeats, step)
        or has_step(edges, step)
    }

    edges.push(edge)
  }

  @list_symbols(node, edit edges)
}

inline fn Nodes.list_symbols(self, node: Link, edit edges: List<Edge>) {
  proved require @is_valid() and @has(node) and @are_edges(node, edges)
  proved require every edge in edges { edge.step < 0 }
  claim @are_edges(node, edges)
  claim every step: Step {
    if has_step(old edges, step) or (step >= 0 and @link(node, step) != nowhere) {
      has_step(edges, step)
    }
  }

  proof node_is_laid_out(self, node)
  spec words = @blocks.held[node]
  size = size_of(@blocks, node)
  var slot = header_size
  while slot < size {
    invariant every other in 0..size {
      if is_slot(size, other) and words[other] > 0 {
        has_step(edges, words[other]) == (other < slot)
      }
    }

    proof slot_is_an_edge(self, node, slot)
    step = @blocks.get(node, slot + step_word)
    if step != unknown {
      edges.push(Edge { step, child: @blocks.get(node, slot + link_word) })
    }

    slot += 2
  }

  proof children_have_slots(words, @models[node].symbols)
}

// Returns the node, which may have moved.
internal fn Nodes.add_child(edit self, node: Link, step: Step, child: Link) -> Link {
  proved require @is_valid() and @has(node) and @link(node, step) == nowhere
  proved require step != unknown and child != nowhere
  claim @is_valid() and @is_relinked(old self, node, result, step, child)

  if step == fresh { return @set_fresh_child(node, child) }
  if is_variable(step) { return @add_repeat(node, step, child) }

  spec model = @models[node]
  moved = add_symbol(edit @blocks, node, proof_only(model.symbols), step, child)
  @models = proof_only(remodeled(@models, node, moved, model.with_symbol(step, child)))
  proof table_change_keeps_the_rest(old self, self, node, moved, step, child)
  moved
}

internal fn Nodes.replace_child(edit self, node: Link, step: Step, child: Link) {
  proved require @is_valid() and @has(node) and @link(node, step) != nowhere and child != nowhere
  claim @is_valid() and @is_relinked(old self, node, node, step, child)

  spec model = @models[node]
  if step == fresh {
    _ = @set_fresh_child(node, child)
  } else if is_variable(step) {
    @replace_repeat(node, step, child)
  } else {
    place(edit @blocks, node, proof_only(model.symbols), step, child)
    @models = proof_only(remodeled(@models, node, node, model.with_symbol(step, child)))
    proof table_change_keeps_the_rest(old self, self, node, node, step, child)
  }
}

// Returns the node, which may have moved.
internal fn Nodes.remove_child(edit self, node: Link, step: Step) -> Link {
  proved require @is_valid() and @has(node) and @link(node, step) != nowhere
  claim @is_valid() and @is_relinked(old self, node, result, step, nowhere)

  if step == fresh { return @set_fresh_child(node, nowhere) }
  if is_variable(step) { return @remove_repeat(node, step) }

  spec model = @models[node]
  moved = remove_symbol(edit @blocks, node, proof_only(model.symbols), step)
  @models = proof_only(remodeled(@models, node, moved, model.with_symbol(step, nowhere)))
  proof table_change_keeps_the_rest(old self, self, node, moved, step, nowhere)
  moved
}

fn Nodes.set_fresh_child(edit self, node: Link, child: Link) -> Link {
  proved require @is_valid() and @has(node)
  claim result == node and @is_valid() and @is_relinked(old self, node, node, fresh, child)

  proof node_is_laid_out(self, node)
  spec model = @models[node]
  @blocks.set(node, fresh_word, child)
  @models = proof_only(remodeled(@models, node, node, Model { ..model, fresh_child: child }))
  proof header_is_apart((old @blocks.held)[node], @blocks.held[node], model.symbols)
  proof change_keeps_the_rest(
    old self,
    self,
    node,
    node,
    Model { ..model, fresh_child: child },
    fresh,
    child,
  )
  node
}

fn Nodes.add_repeat(edit self, node: Link, step: Step, child: Link) -> Link {
  proved require @is_valid() and @has(node) and @link(node, step) == nowhere
  proved require step < fresh and child != nowhere
  claim result == node and @is_valid() and @is_relinked(old self, node, node, step, child)

  proof node_is_laid_out(self, node)
  spec model = @models[node]
  block = @blocks.allocate(repeat_size)
  @blocks.set(block, step_word, step)
  @blocks.set(block, link_word, child)
  @blocks.set(block, next_repeat_word, @blocks.get(node, next_repeat_word))
  @blocks.set(node, next_repeat_word, block)
  spec chain = [Repeat { step, block }] + model.chain
  spec changed = Model { ..model, repeats: model.repeats.with_entry(step, child), chain }
  @models = proof_only(remodeled(@models, node, node, changed))
  proof header_is_apart((old @blocks.held)[node], @blocks.held[node], model.symbols)
  prove every repeat in model.chain {
    repeat.block != node and repeat.block != block and repeat.step != step
  }

  prove every repeat in model.chain {
    identical(@blocks.held.get(repeat.block), (old @blocks.held).get(repeat.block))
  }

  proof linking_keeps_the_chain(old @blocks.held, @blocks.held, model, step, block, child)
  prove is_laid_out(@blocks.held, node, changed)
  proof change_keeps_the_rest(old self, self, node, node, changed, step, child)
  node
}

fn Nodes.replace_repeat(edit self, node: Link, step: Step, child: Link) {
  proved require @is_valid() and @has(node) and @link(node, step) != nowhere
  proved require step < fresh and child != nowhere
  claim @is_valid() and @is_relinked(old self, node, node, step, child)

  proof node_is_laid_out(self, node)
  spec changed = Model { ..@models[node], repeats: @models[node].repeats.with_entry(step, child) }
  block = @find_repeat(node, step).block
  @blocks.set(block, link_word, child)
  @models = proof_only(remodeled(@models, node, node, changed))
  proof change_keeps_the_rest(old self, self, node, node, changed, step, child)
}

fn Nodes.remove_repeat(edit self, node: Link, step: Step) -> Link {
  proved require @is_valid() and @has(node) and @link(node, step) != nowhere and step < fresh
  claim result == node and @is_valid() and @is_relinked(old self, node, node, step, nowhere)

  proof node_is_laid_out(self, node)
  spec model = @models[node]
  found = @find_repeat(node, step)
  @blocks.set(found.holder, next_repeat_word, @blocks.get(found.block, next_repeat_word))
  @blocks.free(found.block, repeat_size)
  spec chain = model.chain.without(found.at.value)
  spec changed = Model { ..model, repeats: model.repeats.without(step), chain }
  @models = proof_only(remodeled(@models, node, node, changed))
  proof header_is_apart((old @blocks.held)[node], @blocks.held[node], model.symbols)
  proof unlinking_keeps_the_chain(old @blocks.held, @blocks.held, node, model, found)
  proof change_keeps_the_rest(old self, self, node, node, changed, step, nowhere)
  node
}

// A repeat's block, which may be `nowhere`, the one that links to it, and its place in the chain.
type Found { holder: Block, block: Block, at: ProofOnly<Count> }

fn Nodes.find_repeat(self, node: Link, step: Step) -> Found {
  proved require @is_valid() and @has(node)
  claim is_found(node, @models[node].chain, step, result)

  proof node_is_laid_out(self, node)
  spec chain = @models[node].chain
  spec var at = 0
  var holder = node
  loop {
    invariant 0 <= at <= chain.size and holder == if at == 0 { node } else { chain[at - 1].block }
    invariant every earlier in 0..at { chain[earlier].step != step }

    block = @blocks.get(holder, next_repeat_word)
    if block == nowhere or @blocks.get(block, step_word) == step {
      return Found { holder, block, at: proof_only(Count { value: at }) }
    }

    holder = block
    spec at += 1
  }
}

// The claims above are written in these words, which are never compiled.

pub spec fn Nodes.has(self, node: Link) -> Bool { @models.has(node) }

// A node's child for this step, or `nowhere`.
pub spec fn Nodes.link(self, node: Link, step: Step) -> Link {
  opaque

  if @models.get(node) is some(model) { model.link(step) } else { nowhere }
}

pub spec fn Nodes.is_edge(self, node: Link, edge: Edge) -> Bool {
  edge.child != nowhere and edge.child == @link(node, edge.step)
}

// Whether these are some of a node's edges, with none given twice.
pub spec fn Nodes.are_edges(self, node: Link, edges: [Edge]) -> Bool {
  (every edge in edges { @is_edge(node, edge) }) and edges.all_distinct(edge => edge.step)
}

pub spec fn has_step(edges: [Edge], step: Step) -> Bool {
  any edge in edges { edge.step == step }
}

pub spec fn Nodes.has_at_most_one_child(self, node: Link) -> Bool {
  every step: Step {
    every other: Step {
      step == other or @link(node, step) == nowhere or @link(node, other) == nowhere
    }
  }
}

// Whether the only change is that this step of a node has this child, and the node may have moved.
pub spec fn Nodes.is_relinked(
  self,
  before: Nodes,
  node: Link,
  moved: Link,
  step: Step,
  child: Link,
) -> Bool {
  (moved == node or (moved > 0 and not before.has(moved)))
    and (every other: Link {
      @has(other) == (other == moved or (other != node and before.has(other)))
    })
    and (every each: Step {
      @link(moved, each) == if each == step { child } else { before.link(node, each) }
    })
    and every other: Link {
      every each: Step {
        other == node or other == moved or @link(other, each) == before.link(other, each)
      }
    }
}
