// Says how each node's children are laid out in blocks, and why a change to one spares the rest.

part of nodes

// A node's children, and the order of its repeats' blocks.
spec data Model { fresh_child: Link, symbols: Children, repeats: Children, chain: List<Repeat> }
spec data Repeat { step: Step, block: Block }
spec data Count { value: Int }
type Models = SpecMap<Link, Model>

spec fn childless() -> Model {
  Model { fresh_child: nowhere, symbols: Children(), repeats: Children(), chain: [] }
}

spec fn Model.link(self, step: Step) -> Link {
  if step == fresh { return @fresh_child }
  (if step < 0 { @repeats.get(step) } else { @symbols.get(step) }) else nowhere
}

spec fn Model.with_symbol(self, code: Code, child: Link) -> Model {
  Model {
    ..self,
    symbols: if child == nowhere {
      @symbols.without(code)
    } else {
      @symbols.with_entry(code, child)
    },
  }
}

spec fn remodeled(models: Models, node: Link, moved: Link, model: Model) -> Models {
  models.without(node).with_entry(moved, model)
}

pub spec fn Nodes.is_valid(self) -> Bool {
  opaque

  (every node, model in @models { is_laid_out(@blocks.held, node, model) })
    and every node, model in @models {
      every other, other_model in @models {
        every block: Block {
          node == other or not (in_chain(model.chain, block) and in_chain(other_model.chain, block))
        }
      }
    }
}

spec fn is_laid_out(held: Contents, node: Link, model: Model) -> Bool {
  held.has(node)
    and is_table(held[node], model.symbols)
    and (every _, child in model.symbols { child != nowhere })
    and held[node][fresh_word] == model.fresh_child
    and held[node][next_repeat_word] == block_at(model.chain, 0)
    and is_chain(held, model.chain, model.repeats)
}

spec fn is_chain(held: Contents, chain: [Repeat], repeats: Children) -> Bool {
  (every at in 0..chain.size {
    Repeat { step, block } = chain[at]
    block != nowhere
      and step < fresh
      and held.has(block)
      and held[block].size == repeat_size
      and held[block][step_word] == step
      and held[block][link_word] != nowhere
      and repeats.get(step) == held[block][link_word]
      and held[block][next_repeat_word] == block_at(chain, at + 1)
  })
    and chain.all_distinct(repeat => repeat.step)
    and every step, _ in repeats {
      any repeat in chain { repeat.step == step }
    }
}

spec fn block_at(chain: [Repeat], at: Int) -> Block {
  if 0 <= at < chain.size { chain[at].block } else { nowhere }
}

spec fn in_chain(chain: [Repeat], block: Block) -> Bool {
  any repeat in chain { repeat.block == block }
}

spec fn is_found(node: Link, chain: [Repeat], step: Step, found: Found) -> Bool {
  0 <= found.at.value <= chain.size
    and found.holder == (if found.at.value == 0 { node } else { chain[found.at.value - 1].block })
    and found.block == block_at(chain, found.at.value)
    and if found.at.value < chain.size {
      chain[found.at.value].step == step
    } else {
      every repeat in chain { repeat.step != step }
    }
}

pub spec fn Nodes.is_place(self, node: Link, repeats: Repeats) -> Bool {
  @models.has(node)
    and 0 <= repeats.done.value <= @models[node].chain.size
    and repeats.next == block_at(@models[node].chain, repeats.done.value)
}

// Whether `next_repeat` has still to give this step's edge.
pub spec fn Nodes.is_ahead(self, node: Link, repeats: Repeats, step: Step) -> Bool {
  opaque

  @is_place(node, repeats) and any at in repeats.done.value..@models[node].chain.size {
    @models[node].chain[at].step == step
  }
}

proof fn node_is_laid_out(nodes: Nodes, node: Link) {
  require nodes.is_valid(), nodes.has(node)
  claim is_laid_out(nodes.blocks.held, node, nodes.models[node])
  claim every step: Step { nodes.link(node, step) == nodes.models[node].link(step) }
}

pub proof fn links_are_known(nodes: Nodes, node: Link) {
  require nodes.is_valid(), nodes.has(node)
  claim nodes.link(node, unknown) == nowhere
}

proof fn slot_is_an_edge(nodes: Nodes, node: Link, slot: Int) {
  require nodes.is_valid(), nodes.has(node), nodes.blocks.held.has(node)

  spec words = nodes.blocks.held[node]

  require is_slot(words.size, slot)

  claim if words[slot] != unknown {
    words[slot] > 0
      and nodes.is_edge(node, Edge { step: words[slot], child: words[slot + 1] })
      and every other in 0..words.size {
        other == slot or not is_slot(words.size, other) or words[other] != words[slot]
      }
  }

  node_is_laid_out(nodes, node)
  unfold lists(words, nodes.models[node].symbols)
}

proof fn counted_one_child(nodes: Nodes, node: Link) {
  require nodes.is_valid(), nodes.has(node)

  spec model = nodes.models[node]

  require model.symbols.size() + model.chain.size + Int(model.fresh_child != nowhere) <= 1

  claim nodes.has_at_most_one_child(node)
}

proof fn layout_is_kept(before: Contents, after: Contents, node: Link, model: Model) {
  require is_laid_out(before, node, model), identical(after.get(node), before.get(node))
  require every repeat in model.chain {
    identical(after.get(repeat.block), before.get(repeat.block))
  }

  claim is_laid_out(after, node, model)
}

// Whether the blocks that were in use are as they were, apart from this node's own.
spec fn spares_others(before: Nodes, after: Nodes, node: Link) -> Bool {
  every block, _ in before.blocks.held {
    identical(after.blocks.held.get(block), before.blocks.held.get(block))
      or (before.has(node) and (block == node or in_chain(before.models[node].chain, block)))
  }
}

proof fn others_are_kept(before: Nodes, after: Nodes, node: Link) {
  require before.is_valid(), spares_others(before, after, node)
  claim every other, model in before.models {
    other == node or is_laid_out(after.blocks.held, other, model)
  }

  unfold before.is_valid()
  prove every other, model in before.models {
    if other != node { is_laid_out(after.blocks.held, other, model) }
  } by {
    prove every repeat in model.chain { in_chain(model.chain, repeat.block) }
    layout_is_kept(before.blocks.held, after.blocks.held, other, model)
  }
}

proof fn freeing_keeps_the_rest(before: Nodes, after: Nodes, node: Link) {
  require before.is_valid(), spares_others(before, after, node)
  require identical(after.models, before.models.without(node))
  claim after.is_valid()

  unfold before.is_valid()
  unfold after.is_valid()
  others_are_kept(before, after, node)
}

proof fn change_keeps_the_rest(
  before: Nodes,
  after: Nodes,
  node: Link,
  moved: Link,
  model: Model,
  step: Step,
  child: Link,
) {
  require before.is_valid(), before.has(node), spares_others(before, after, node)
  require moved == node or (moved > 0 and not before.blocks.held.has(moved))
  require identical(after.models, remodeled(before.models, node, moved, model))
  require is_laid_out(after.blocks.held, moved, model)
  require every repeat in model.chain {
    in_chain(before.models[node].chain, repeat.block) or not before.blocks.held.has(repeat.block)
  }

  require every each: Step {
    model.link(each) == if each == step { child } else { before.models[node].link(each) }
  }

  claim after.is_valid() and after.is_relinked(before, node, moved, step, child)

  unfold before.is_valid()
  unfold after.is_valid()
  others_are_kept(before, after, node)
  prove not before.has(moved) or moved == node
  prove every other, other_model in after.models {
    other == moved or (other != node and identical(before.models.get(other), some(other_model)))
  }

  prove every other, other_model in after.models {
    is_laid_out(after.blocks.held, other, other_model)
  }

  prove every _, other_model in before.models {
    every repeat in other_model.chain {
      before.blocks.held.has(repeat.block) and in_chain(other_model.chain, repeat.block)
    }
  }

  prove every other, other_model in before.models {
    every block: Block {
      other == node or not (in_chain(model.chain, block) and in_chain(other_model.chain, block))
    }
  }
}

proof fn table_change_keeps_the_rest(
  before: Nodes,
  after: Nodes,
  node: Link,
  moved: Link,
  code: Code,
  child: Link,
) {
  require before.is_valid(), before.has(node), code > 0
  require is_rewritten(before.blocks.held, after.blocks.held, node, moved)

  spec model = before.models[node].with_symbol(code, child)

  require is_table(after.blocks.held[moved], model.symbols)
  require identical(after.models, remodeled(before.models, node, moved, model))

  claim after.is_valid() and after.is_relinked(before, node, moved, code, child)

  node_is_laid_out(before, node)
  change_keeps_the_rest(before, after, node, moved, model, code, child)
}

proof fn unlinking_keeps_the_chain(
  before: Contents,
  after: Contents,
  node: Link,
  model: Model,
  found: Found,
) {
  require is_laid_out(before, node, model), 0 <= found.at.value < model.chain.size

  spec step = model.chain[found.at.value].step

  require is_found(node, model.chain, step, found)

  spec holder =
    before[found.holder].with_item_at(next_repeat_word, before[found.block][next_repeat_word])

  require identical(after, before.with_entry(found.holder, holder).without(found.block))

  claim is_chain(after, model.chain.without(found.at.value), model.repeats.without(step))

  chain = model.chain.without(found.at.value)
  prove every at in 0..model.chain.size {
    at == found.at.value or model.chain[at] == chain[if at < found.at.value { at } else { at - 1 }]
  }
}

proof fn linking_keeps_the_chain(
  before: Contents,
  after: Contents,
  model: Model,
  step: Step,
  block: Block,
  child: Link,
) {
  require is_chain(before, model.chain, model.repeats), not model.repeats.has(step)
  require every repeat in model.chain {
    identical(after.get(repeat.block), before.get(repeat.block))
  }

  require step < fresh,
    block != nowhere,
    child != nowhere,
    after.has(block),
    after[block].size == repeat_size
  require after[block][step_word] == step, after[block][link_word] == child
  require after[block][next_repeat_word] == block_at(model.chain, 0)
  claim is_chain(
    after,
    [Repeat { step, block }] + model.chain,
    model.repeats.with_entry(step, child),
  )
}
