// Finds the stored patterns that match a subject, by going depth first through the trie.

part of trie

// A child whose step has matched, with the position and the cell that it reads next.
type Branch { link: Link, position: u32, cell: CellId }

// Visits the values in no particular order.
pub inline fn Trie.each_generalization<T: Owned, S: Key + Copy + Owned>(
  self,
  symbols: Symbols<S>,
  subject: Term<S>,
  visit: fn(LeafId),
) {
  var reader = Reader.new(symbols, subject), pending = List<Branch>()
  pending.reserve(16)
  var branch = Branch { link: root, position: 0, cell: whole }
  loop {
    Branch { link, position, cell } = branch
    if is_leaf(link) {
      if reader.fits(@leaf(~link).key, position, cell) { visit(~link) }
      branch = pending.pop() else return
      continue
    }

    node = @nodes[link]
    reader.mark(position, cell)
    skipping = Branch { link: node.fresh_child, position: position + 1, cell: reader.skip(cell) }
    for edge in node.repeats() {
      if reader.repeats(edge.step, cell) { pending.push(Branch { ..skipping, link: edge.link }) }
    }

    child = node.symbol_child(reader.code(cell))
    if child != nowhere {
      if skipping.link != nowhere { pending.push(skipping) }
      branch = Branch { link: child, position: position + 1, cell: reader.enter(cell) }
    } else if skipping.link != nowhere {
      branch = skipping
    } else {
      branch = pending.pop() else return
    }
  }
}
