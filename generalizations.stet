// Finds the stored patterns that match a subject, by going depth first through the trie.

part of trie

pub data Hit<T: Owned> { leaf: Leaf, stored: read T }

// A child whose step has matched, with the position and the cell that it reads next.
type Branch { link: Link, position: u32, cell: CellId }

// Finds the leaves that match, in no particular order. This calls `before_backup` each time that it
// has to back up, and that can end the search by failing.
internal inline fn Trie.generalizations<T: Owned, S: Key + Copy + Owned, E>(
  self,
  symbols: Symbols<S>,
  subject: Term<S>,
  before_backup: fn() fails E,
) -> List<Hit<T>> fails E {
  from self
  proved require @is_valid() and symbols.is_valid()
  claim if succeeds { @are_generalizations(symbols, subject, result) }

  // About half of an expression's subtrees are leaves, and few patterns match those.
  var hits = List<Hit<T>>()
  if @single_step_keys == 0 and subject.children().is_empty() {
    proof longer_keys_fit_no_leaf(self, symbols, subject)
    return hits
  }

  var reader = Reader.new(symbols, subject), pending = List<Branch>()
  pending.reserve(16)
  var branch = Branch { link: @root, position: 0, cell: whole }
  loop {
    invariant reader.reads(symbols, subject) and @are_accepted(symbols, subject, hits)

    // Each branch has read the subject as far as its own path, and that part has matched.
    invariant @is_branch(reader, branch) and @are_branches(reader, pending, branch.position)

    // A leaf that fits has been found, or else exactly one branch still leads to it.
    invariant every id in 0..@rows.size {
      ways = hit_count(hits, id) + @branch_count(pending, id) + Int(@leads_to(branch.link, id))
      ways <= 1 and (ways == 1 or not @fits(symbols, id, subject))
    }

    if is_leaf(branch.link) {
      @try_leaf(edit reader, branch, edit hits, proof_only(pending))
    } else if @try_node(edit reader, branch, edit pending) is some(next) {
      branch = next
      continue
    }

    branch = pending.pop() else return hits
    before_backup()
  }
}

inline fn Trie.try_leaf<T: Owned, S: Key + Copy + Owned>(
  self,
  edit reader: Reader<S>,
  branch: Branch,
  edit hits: List<Hit<T>>,
  pending: ProofOnly<List<Branch>>,
) {
  from self, hits
  proved require @is_valid()
    and reader.is_valid()
    and @is_branch(reader, branch)
    and branch.link < 0
  proved require @are_branches(reader, pending, branch.position)
  proved require @are_accepted(reader.symbols, reader.subject, hits)
  claim reader.reads(old reader.symbols, old reader.subject)
    and @are_branches(reader, pending, branch.position)
  claim @are_accepted(reader.symbols, reader.subject, hits)
  claim every id in 0..@rows.size {
    @takes_over(reader, branch.link, id, hit_count(hits, id) - hit_count(old hits, id))
  }

  leaf = @leaf_at(branch.link)
  key = @key(leaf)
  proof leaf_leads_to_itself(self, leaf)
  proof longer_steps_read_alike(reader, @paths[branch.link].steps, key, branch.cell)
  if reader.fits(key, branch.position, branch.cell) {
    hits.push(Hit { leaf, stored: @value(leaf) })
  }

  proof branches_are_kept(self, old reader, reader, pending, branch.position)
}

// Returns a child of the branch's node whose step matches, and pushes any others.
inline fn Trie.try_node<T: Owned, S: Key + Copy + Owned>(
  self,
  edit reader: Reader<S>,
  branch: Branch,
  edit pending: List<Branch>,
) -> Branch? {
  proved require @is_valid()
    and reader.is_valid()
    and @is_branch(reader, branch)
    and branch.link > 0
  proved require @are_branches(reader, pending, branch.position)
  claim reader.reads(old reader.symbols, old reader.subject)
    and @are_branches(reader, pending, branch.position + 1)
  claim if result is some(next) {
    @is_branch(reader, next) and next.position == branch.position + 1
  }

  claim every id in 0..@rows.size {
    added = @branch_count(pending, id) - @branch_count(old pending, id)
    @takes_over(
      reader,
      branch.link,
      id,
      added + Int(result is some(next) and @leads_to(next.link, id)),
    )
  }

  Branch { link, position, cell } = branch
  reader.mark(position, cell)
  proof reading_is_kept(old reader, reader, @paths[link].steps, position, cell)
  proof branches_are_kept(self, old reader, reader, pending, position)
  proof edges_share_out_leaves(self, link)
  spec marked = reader
  skipping = Branch {
    link: @nodes.fresh_child(link),
    position: position + 1,
    cell: reader.skip(cell),
  }

  proof fitting_keys_pass(self, reader, branch)
  proof if skipping.link != nowhere {
    child_is_a_branch(self, marked, reader, branch, fresh, skipping)
  }

  @push_repeats(reader, branch, skipping.cell, edit pending)

  code = reader.code(cell)
  child = @nodes.symbol_child(link, code)

  if child == nowhere {
    return if skipping.link != nowhere { skipping } else { none }
  }

  if skipping.link != nowhere { pending.push(skipping) }
  spec skipped = reader
  next = Branch { link: child, position: position + 1, cell: reader.enter(cell) }
  proof child_is_a_branch(self, skipped, reader, branch, code, next)
  next
}

// Pushes the children for those of a node's repeated variables that match. They go on at `after`.
inline fn Trie.push_repeats<T: Owned, S: Key + Copy + Owned>(
  self,
  reader: Reader<S>,
  branch: Branch,
  after: CellId,
  edit pending: List<Branch>,
) {
  proved require @is_valid()
    and reader.is_valid()
    and @is_branch(reader, branch)
    and branch.link > 0
  proved require reader.is_marked(branch.position, branch.cell)
    and reader.goes_on(branch.cell, fresh, after)
  proved require @are_branches(reader, pending, branch.position)
  claim @are_branches(reader, pending, branch.position + 1)
  claim every id in 0..@rows.size {
    step = @step_toward(branch.link, id)
    @branch_count(pending, id)
      == @branch_count(old pending, id) + Int(step < fresh and reader.passes(step, branch.cell))
  }

  proof edges_share_out_leaves(self, branch.link)
  var repeats = @nodes.repeats(branch.link)
  while @nodes.next_repeat(proof_only(branch.link), edit repeats) is some(edge) {
    invariant every id in 0..@rows.size {
      step = @step_toward(branch.link, id)
      is_done = step < fresh and not @nodes.is_ahead(branch.link, repeats, step)
      @branch_count(pending, id)
        == @branch_count(old pending, id) + Int(is_done and reader.passes(step, branch.cell))
    }

    if reader.repeats(edge.step, branch.cell) {
      next = Branch { link: edge.child, position: branch.position + 1, cell: after }
      proof child_is_a_branch(self, reader, reader, branch, edge.step, next)
      pending.push(next)
    }
  }
}

// The claims above are written in these words, which are never compiled.

pub spec fn hit_count<T: Owned>(hits: [Hit<T>], id: Int) -> Int {
  hits.count(hit => hit.leaf.id == id)
}

pub spec fn Trie.is_hit(self, hit: Hit<T>) -> Bool {
  @has(hit.leaf) and @values[hit.leaf.id] is some(value) and identical(value, hit.stored)
}

// Whether these are accepted, with none twice, and include each key that fits.
pub spec fn Trie.are_generalizations<T: Owned, S: Key + Copy + Owned>(
  self,
  symbols: Symbols<S>,
  subject: Term<S>,
  hits: [Hit<T>],
) -> Bool {
  @are_accepted(symbols, subject, hits) and every id, row in @rows {
    hit_count(hits, id) <= 1
      and (row.block == 0 or not fit(symbols, row.key, subject) or hit_count(hits, id) == 1)
  }
}

pub spec fn Trie.are_accepted<T: Owned, S: Key + Copy + Owned>(
  self,
  symbols: Symbols<S>,
  subject: Term<S>,
  hits: [Hit<T>],
) -> Bool {
  every hit in hits {
    @is_hit(hit) and accept(symbols, @rows[hit.leaf.id].key, @rows[hit.leaf.id].key.size, subject)
  }
}
