// Reads a subject for a search of the tree.
//
// The subject is read only as far as the patterns go, so a variable skips a subtree of any size in
// one step. Each subtree that's reached gets a cell, so that its symbol is looked up just once
// however many branches of the tree come to it.

import ./shapes { Step, first_position, fresh, is_variable }
import ./symbols { Code, Symbols, unknown }
import ./terms { Term }

pub type CellId = u32

// The whole subject. Reading starts here, and comes back here when there's nothing left.
pub const whole: CellId = 0

pub type Reader<S: Key + Copy + Owned> { symbols: read Symbols<S>, cells: List<Cell<S>> }

type Cell<S: Key + Copy + Owned> {
  term: read Term<S>,
  code: Code,
  after: CellId,           // Where reading goes on when this subtree is skipped.
  inside: CellId = whole,  // The first child, once the children have cells.

  // The nth cell also says which one the current branch read at position n. There's always room,
  // since a branch reads no cell twice, and it saves allocating another list.
  marked: CellId = whole,
}

pub inline fn Reader.new(symbols: Symbols<S>, subject: Term<S>) -> Reader<S> {
  var cells = List<Cell<S>>()
  cells.reserve(32)
  cells.push(Cell { term: subject, code: code_of(symbols, subject), after: whole })
  Reader { symbols, cells }
}

pub inline fn Reader.code(self, cell: CellId) -> Code { @cells[cell].code }

// Returns what follows a cell that a variable has matched.
pub inline fn Reader.skip(self, cell: CellId) -> CellId { @cells[cell].after }

// Returns what follows a cell that a symbol has matched.
pub inline fn Reader.enter(edit self, cell: CellId) -> CellId {
  Cell { term, after, inside, .. } = @cells[cell]
  if inside != whole { return inside }

  children = term.children()
  if children.is_empty() { return after }

  first = u32(@cells.size)
  for child in children {
    @cells.push(Cell { term: child, code: code_of(@symbols, child), after: u32(@cells.size + 1) })
  }

  @cells[@cells.size - 1].after = after
  @cells[cell].inside = first
  first
}

// Notes that the current branch reads this cell at this position.
pub inline fn Reader.mark(edit self, position: Int, cell: CellId) { @cells[position].marked = cell }

// Whether a cell equals the one that the current branch gave to the repeated variable.
pub inline fn Reader.repeats(self, step: Step, cell: CellId) -> Bool {
  first = @cells[@cells[first_position(step)].marked]
  first.code == @cells[cell].code and first.term.is_equal_to(@cells[cell].term)
}

// Whether the steps of a key from this position on match the subject from this cell on.
pub inline fn Reader.fits(edit self, key: [Step], start: Int, first: CellId) -> Bool {
  var cell = first
  for position in start..key.size {
    step = key[position]
    @mark(position, cell)
    if is_variable(step) {
      if step != fresh and not @repeats(step, cell) { return false }
      cell = @skip(cell)
    } else {
      if step != @code(cell) { return false }
      cell = @enter(cell)
    }
  }

  true
}

inline fn code_of<S: Key + Copy + Owned>(symbols: Symbols<S>, term: Term<S>) -> Code {
  if term is :symbol(symbol, children) { symbols.find(symbol, children.size) } else { unknown }
}
