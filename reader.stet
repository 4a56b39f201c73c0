// Reads a subject for a search of the tree.
//
// The subject is read only as far as the patterns go, so a variable skips a subtree of any size in
// one step. Each subtree that's reached gets a cell, so that its symbol is looked up just once
// however many branches of the tree come to it.

import ./shapes { Step, first_position, fresh, is_variable }
import ./symbols { Code, Symbols, unknown }
import ./terms { Term }

pub type CellId = i32

// The whole subject. Reading starts here, and comes back here when there's nothing left.
pub const whole: CellId = 0

// Siblings get their cells this many at a time, so that a wide subject can be rejected early.
const batch_size = 8

pub type Reader<S: Key + Copy + Owned> {
  symbols: read Symbols<S>,
  cells: List<Cell<S>>,
  // Siblings that have no cells yet, and what follows them.
  batches: List<([Term<S>], CellId)> = [],
}

type Cell<S: Key + Copy + Owned> {
  term: read Term<S>,
  code: Code,
  inside: CellId = whole,  // The first child, once it has a cell.

  // Where reading goes on when this subtree is skipped. If that has no cell yet, this is an index
  // into `batches`, with its bits flipped.
  after: CellId,

  // The nth cell also says which one the current branch read at position n. There's always room,
  // since a branch reads no cell twice, and it saves allocating another list.
  marked: CellId = whole,
}

pub inline fn Reader.new(symbols: Symbols<S>, subject: Term<S>) -> Reader<S> {
  var cells = List<Cell<S>>()
  cells.reserve(32)
  cells.push(Cell { term: subject, code: code_of(symbols, subject), after: whole })
  Reader { symbols, cells }
}

pub inline fn Reader.code(self, cell: CellId) -> Code { @cells[cell].code }

// Returns what follows a cell that a variable has matched.
pub inline fn Reader.skip(edit self, cell: CellId) -> CellId {
  if @cells[cell].after < 0 {
    (siblings, after) = @batches[~@cells[cell].after]
    next = @add_cells(siblings, after)
    @cells[cell].after = next
  }

  @cells[cell].after
}

// Returns what follows a cell that a symbol has matched.
pub inline fn Reader.enter(edit self, cell: CellId) -> CellId {
  if @cells[cell].inside != whole { return @cells[cell].inside }

  after = @skip(cell)
  children = @cells[cell].term.children()
  if children.is_empty() { return after }

  first = @add_cells(children, after)
  @cells[cell].inside = first
  first
}

// Returns the first sibling's cell.
inline fn Reader.add_cells(edit self, take siblings: [Term<S>], after: CellId) -> CellId {
  first = i32(@cells.size)
  for term in siblings.first_items(batch_size) {
    @cells.push(Cell { term, code: code_of(@symbols, term), after: i32(@cells.size + 1) })
  }

  var last_after = after
  if siblings.size > batch_size {
    last_after = ~i32(@batches.size)
    @batches.push((siblings[batch_size..], after))
  }

  @cells[@cells.size - 1].after = last_after
  first
}

// Notes that the current branch reads this cell at this position.
pub inline fn Reader.mark(edit self, position: Int, cell: CellId) { @cells[position].marked = cell }

// Whether a cell equals the one that the current branch gave to the repeated variable.
pub inline fn Reader.repeats(self, step: Step, cell: CellId) -> Bool {
  first = @cells[@cells[first_position(step)].marked]
  first.code == @cells[cell].code and first.term.is_equal_to(@cells[cell].term)
}

// Whether the steps of a key from this position on match the subject from this cell on.
pub inline fn Reader.fits(edit self, key: [Step], start: Int, first: CellId) -> Bool {
  var cell = first
  for position in start..key.size {
    step = key[position]
    @mark(position, cell)
    if is_variable(step) {
      if step != fresh and not @repeats(step, cell) { return false }
      cell = @skip(cell)
    } else {
      if step != @code(cell) { return false }
      cell = @enter(cell)
    }
  }

  true
}

inline fn code_of<S: Key + Copy + Owned>(symbols: Symbols<S>, term: Term<S>) -> Code {
  if term is :symbol(symbol, children) { symbols.find(symbol, children.size) } else { unknown }
}
