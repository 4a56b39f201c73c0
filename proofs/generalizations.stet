// Proves that the search for matches comes to each leaf at most once, and to each one that fits.

part of trie

spec fn Trie.fits<T: Owned, S: Key + Copy + Owned>(
  self,
  symbols: Symbols<S>,
  id: Int,
  subject: Term<S>,
) -> Bool {
  0 <= id < @rows.size and @rows[id].block != 0 and fit(symbols, @rows[id].key, subject)
}

// The step that goes from a node toward a leaf, or `unknown` if that isn't below it.
spec fn Trie.step_toward(self, node: Link, id: Int) -> Step {
  opaque

  if @leads_to(node, id) and @paths.has(node) and 0 <= id < @rows.size {
    @rows[id].key.get(@paths[node].steps.size) else unknown
  } else {
    unknown
  }
}

spec fn Trie.is_branch<T: Owned, S: Key + Copy + Owned>(
  self,
  reader: Reader<S>,
  branch: Branch,
) -> Bool {
  branch.link != nowhere
    and @paths.has(branch.link)
    and @paths[branch.link].steps.size == branch.position
    and reader.has_read(@paths[branch.link].steps, branch.position, branch.cell)
}

// The deepest are last, so that taking one up spares the marks that the others need.
spec fn Trie.are_branches<T: Owned, S: Key + Copy + Owned>(
  self,
  reader: Reader<S>,
  pending: [Branch],
  deepest: Int,
) -> Bool {
  (every branch in pending { @is_branch(reader, branch) and branch.position <= deepest })
    and every later in 0..pending.size {
      every earlier in 0..later { pending[earlier].position <= pending[later].position }
    }
}

spec fn Trie.branch_count(self, pending: [Branch], id: Int) -> Int {
  pending.count(branch => @leads_to(branch.link, id))
}

// Whether this many new ways to a leaf can stand in for a link's: none is added, and one is only
// dropped if the leaf doesn't fit.
spec fn Trie.takes_over<T: Owned, S: Key + Copy + Owned>(
  self,
  reader: Reader<S>,
  link: Link,
  id: Int,
  ways: Int,
) -> Bool {
  ways == Int(@leads_to(link, id)) or (ways == 0 and not @fits(reader.symbols, id, reader.subject))
}

proof fn leaf_leads_to_itself<T: Owned>(trie: Trie<T>, leaf: Leaf) {
  require trie.is_valid(), trie.has(leaf)
  claim trie.paths.has(-leaf.key)
    and trie.paths[-leaf.key].steps.is_prefix_of(trie.rows[leaf.id].key)
  claim every id in 0..trie.rows.size { trie.leads_to(-leaf.key, id) == (id == leaf.id) }

  prove every id in 0..trie.rows.size {
    if trie.leads_to(-leaf.key, id) { id == leaf.id }
  } by {
    if id != leaf.id {
      ancestor_leads_on(trie.nodes, trie.root, trie.paths, -leaf.key, -trie.rows[id].block)
    }
  }
}

proof fn node_leads_on<T: Owned>(trie: Trie<T>, node: Link, id: Int) {
  require trie.is_valid(), node > 0, trie.paths.has(node), 0 <= id < trie.rows.size

  spec step = trie.step_toward(node, id)
  spec path = trie.paths[node].steps
  claim trie.leads_to(node, id) == (step != unknown)
  claim if step != unknown {
    trie.nodes.link(node, step) != nowhere
      and trie.leads_to(trie.nodes.link(node, step), id)
      and trie.rows[id].block != 0
      and path.is_prefix_of(trie.rows[id].key)
      and trie.rows[id].key.get(path.size) == step
  }

  if trie.leads_to(node, id) {
    leaf_hangs(trie, id)
    key_is_stored(trie, id)
    ancestor_leads_on(trie.nodes, trie.root, trie.paths, node, -trie.rows[id].block)
  }
}

// Each leaf below a node is below exactly one of its children.
proof fn edges_share_out_leaves<T: Owned>(trie: Trie<T>, node: Link) {
  require trie.is_valid(), node > 0, trie.paths.has(node)
  claim trie.nodes.is_valid() and trie.nodes.has(node) and trie.nodes.link(node, unknown) == nowhere
  claim every id in 0..trie.rows.size {
    step = trie.step_toward(node, id)
    trie.leads_to(node, id) == (step != unknown)
      and (step == unknown or trie.nodes.link(node, step) != nowhere)
  } by {
    node_leads_on(trie, node, id)
  }

  claim every id in 0..trie.rows.size {
    every step: Step {
      child = trie.nodes.link(node, step)
      if child != nowhere {
        trie.leads_to(child, id) == (trie.step_toward(node, id) == step)
      }
    }
  } by {
    edge_leads_on(trie, node, step)
  }
}

proof fn longer_keys_fit_no_leaf<T: Owned, S: Key + Copy + Owned>(
  trie: Trie<T>,
  symbols: Symbols<S>,
  subject: Term<S>,
) {
  require trie.is_valid(), trie.single_step_keys == 0, children_of(subject).size == 0
  claim every id, row in trie.rows {
    if row.block != 0 { not fit(symbols, row.key, subject) }
  } by {
    key_is_stored(trie, id)
    prove not fits_at(symbols, row.key, 1, subject)
  }
}

proof fn branches_are_kept<T: Owned, S: Key + Copy + Owned>(
  trie: Trie<T>,
  before: Reader<S>,
  after: Reader<S>,
  pending: [Branch],
  deepest: Int,
) {
  require trie.are_branches(before, pending, deepest), after.keeps(before, deepest)
  claim trie.are_branches(after, pending, deepest)
}

proof fn fitting_keys_pass<T: Owned, S: Key + Copy + Owned>(
  trie: Trie<T>,
  reader: Reader<S>,
  branch: Branch,
) {
  require trie.is_valid(), reader.is_valid(), trie.is_branch(reader, branch), branch.link > 0
  claim every id in 0..trie.rows.size {
    step = trie.step_toward(branch.link, id)
    if step != unknown and trie.fits(reader.symbols, id, reader.subject) {
      reader.passes(step, branch.cell)
    }
  } by {
    longer_steps_read_alike(reader, trie.paths[branch.link].steps, trie.rows[id].key, branch.cell)
  }
}

proof fn child_is_a_branch<T: Owned, S: Key + Copy + Owned>(
  trie: Trie<T>,
  before: Reader<S>,
  after: Reader<S>,
  branch: Branch,
  step: Step,
  next: Branch,
) {
  require trie.is_valid(), before.is_valid(), trie.is_branch(before, branch), branch.link > 0
  require before.is_marked(branch.position, branch.cell), before.passes(step, branch.cell)
  require after.keeps(before, branch.position + 1), after.goes_on(branch.cell, step, next.cell)
  require next.link == trie.nodes.link(branch.link, step),
    next.link != nowhere,
    next.position == branch.position + 1
  claim trie.is_branch(after, next)

  edge_leads_on(trie, branch.link, step)
  path = trie.paths[next.link].steps
  longer_steps_read_alike(before, trie.paths[branch.link].steps, path, branch.cell)
  reading_goes_on(before, after, path, branch.position, branch.cell, next.cell)
}
