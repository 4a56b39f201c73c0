// Finds the stored patterns that match a subject, by going depth first through the trie.

part of trie

// A child whose step has matched, with the position and the cell that it reads next.
type Branch { link: Link, position: u32, cell: CellId }

// Visits the leaves that match, in no particular order.
pub inline fn Trie.each_generalization<T: Owned, S: Key + Copy + Owned>(
  self,
  symbols: Symbols<S>,
  subject: Term<S>,
  visit: fn(Leaf),
) {
  // About half of an expression's subtrees are leaves, and few patterns match those.
  if @single_step_keys == 0 and subject.children().is_empty() { return }

  var reader = Reader.new(symbols, subject), pending = List<Branch>()
  pending.reserve(16)
  var branch = Branch { link: @root, position: 0, cell: whole }
  loop {
    Branch { link, position, cell } = branch
    if is_leaf(link) {
      leaf = @leaf_at(link)
      if reader.fits(@key(leaf), position, cell) { visit(leaf) }
      branch = pending.pop() else return
      continue
    }

    reader.mark(position, cell)
    skipping = Branch {
      link: @nodes.fresh_child(link),
      position: position + 1,
      cell: reader.skip(cell),
    }

    var repeats = @nodes.repeats(link)
    while @nodes.next_repeat(proof_only(link), edit repeats) is some(edge) {
      if reader.repeats(edge.step, cell) { pending.push(Branch { ..skipping, link: edge.child }) }
    }

    child = @nodes.symbol_child(link, reader.code(cell))
    if child != nowhere {
      if skipping.link != nowhere { pending.push(skipping) }
      branch = Branch { link: child, position: position + 1, cell: reader.enter(cell) }
    } else if skipping.link != nowhere {
      branch = skipping
    } else {
      branch = pending.pop() else return
    }
  }
}
