// Reads a subject for a search of the tree.
//
// The subject is read only as far as the patterns go, so a variable skips a subtree of any size in
// one step. Each subtree that's reached gets a cell, so that its symbol is looked up just once
// however many branches of the tree come to it.

part proofs/reader

import ./proofs/matching { same_start_reads_alike }
import ./shapes { Step, first_position, fresh, is_variable }
import ./spelling { accept, accepts, children_of, fit, fits_at, unread }
import ./symbols { Code, Symbols, code_is_in_use, unknown }
import ./terms { Term }

pub type CellId = i32

// The whole subject. Reading starts here, and comes back here when there's nothing left.
pub const whole: CellId = 0

// Siblings get their cells this many at a time, so that a wide subject can be rejected early.
const batch_size = 8

pub type Reader<S: Key + Copy + Owned> {
  pub readonly symbols: read Symbols<S>,
  cells: List<Cell<S>>,
  // Siblings that have no cells yet, and what follows them.
  batches: List<([Term<S>], CellId)> = [],
  rests: ProofOnly<List<Rest<S>>>,
  pub readonly subject: ProofOnly<Term<S>>,
}

type Cell<S: Key + Copy + Owned> {
  term: read Term<S>,
  code: Code,
  inside: CellId = whole,  // The first child, once it has a cell.

  // Where reading goes on when this subtree is skipped. If that has no cell yet, this is an index
  // into `batches`, with its bits flipped.
  after: CellId,

  // The nth cell also says which one the current branch read at position n. There's always room,
  // since a branch reads no cell twice, and it saves allocating another list.
  marked: CellId = whole,
}

internal inline fn Reader.new(symbols: Symbols<S>, subject: Term<S>) -> Reader<S> {
  proved require symbols.is_valid()
  claim result.reads(symbols, subject) and result.has_read([], 0, whole)

  var cells = List<Cell<S>>()
  cells.reserve(32)
  cells.push(Cell { term: subject, code: code_of(symbols, subject), after: whole })
  Reader {
    symbols,
    cells,
    rests: proof_only([Rest { terms: [subject] }]),
    subject: proof_only(subject),
  }
}

internal inline fn Reader.code(self, cell: CellId) -> Code {
  proved require @is_valid()
  claim result >= 0 and every step: Step { step < 0 or @passes(step, cell) == (step == result) }

  @cells[cell].code
}

// Returns what follows a cell that a variable has matched.
internal inline fn Reader.skip(edit self, cell: CellId) -> CellId {
  proved require @is_valid() and @has(cell)
  claim @is_valid() and @keeps(old self, (old self).cell_count()) and @goes_on(cell, fresh, result)

  if @cells[cell].after < 0 {
    (siblings, after) = @batches[~@cells[cell].after]
    next = @add_cells(siblings, after, proof_only(@rest(cell)[1 + siblings.size..]))
    @cells[cell].after = next
  }

  @cells[cell].after
}

// Returns what follows a cell that a symbol has matched.
internal inline fn Reader.enter(edit self, cell: CellId) -> CellId {
  proved require @is_valid() and @has(cell)
  claim @is_valid()
    and @keeps(old self, (old self).cell_count())
    and @goes_on(cell, unknown, result)

  if @cells[cell].inside != whole { return @cells[cell].inside }

  after = @skip(cell)
  children = @cells[cell].term.children()
  if children.is_empty() { return after }

  first = @add_cells(children, after, proof_only(@rest(cell)[1..]))
  @cells[cell].inside = first
  first
}

// Returns the first sibling's cell.
inline fn Reader.add_cells(
  edit self,
  take siblings: [Term<S>],
  after: CellId,
  following: ProofOnly<List<Term<S>>>,
) -> CellId {
  proved require @is_valid() and siblings.size > 0 and @is_at(after, following)
  claim @is_valid()
    and @keeps(old self, (old self).cell_count())
    and @is_at(result, old siblings + following)

  spec all = siblings
  first = i32(@cells.size)
  for count, term in siblings.first_items(batch_size) {
    invariant @cells.size == first + count and are_added(old self, self, all, following)
    invariant every at in first..@cells.size { @cells[at].after == at + 1 }

    @cells.push(Cell { term, code: code_of(@symbols, term), after: i32(@cells.size + 1) })
    @rests = proof_only(@rests + [Rest { terms: all[count..] + following }])
  }

  var last_after = after
  if siblings.size > batch_size {
    last_after = ~i32(@batches.size)
    @batches.push((siblings[batch_size..], after))
  }

  @cells[@cells.size - 1].after = last_after
  first
}

// Notes that the current branch reads this cell at this position.
internal inline fn Reader.mark(edit self, position: Int, cell: CellId) {
  proved require @is_valid()
  claim @is_valid() and @keeps(old self, position) and @is_marked(position, cell)

  @cells[position].marked = cell
}

// Whether a cell equals the one that the current branch gave to the repeated variable.
internal inline fn Reader.repeats(self, step: Step, cell: CellId) -> Bool {
  proved require @is_valid() and step < fresh
  claim result == @passes(step, cell)

  first = @cells[@cells[first_position(step)].marked]
  first.code == @cells[cell].code and first.term.is_equal_to(@cells[cell].term)
}

// Whether the steps of a key from this position on match the subject from this cell on.
internal inline fn Reader.fits(edit self, key: [Step], start: Int, first: CellId) -> Bool {
  proved require @is_valid() and @has_read(key, start, first)
  claim @is_valid() and @keeps(old self, start)
  claim if result {
    accept(@symbols, key, key.size, @subject)
  } else {
    not fit(@symbols, key, @subject)
  }

  var cell = first
  for position in start..key.size {
    invariant @is_valid() and @keeps(old self, start) and @has_read(key, position, cell)

    step = key[position]
    spec unmarked = self
    @mark(position, cell)
    proof reading_is_kept(unmarked, self, key, position, cell)
    proof fitting_step_passes(self, key, position, cell)
    spec marked = self
    spec here = cell
    if is_variable(step) {
      if step != fresh and not @repeats(step, cell) { return false }
      cell = @skip(cell)
    } else {
      if step != @code(cell) { return false }
      cell = @enter(cell)
    }

    proof reading_goes_on(marked, self, key, position, here, cell)
  }

  true
}

inline fn code_of<S: Key + Copy + Owned>(symbols: Symbols<S>, term: Term<S>) -> Code {
  proved require symbols.is_valid()
  claim result == symbols.code_at(term) and result >= 0

  if term is :symbol(symbol, children) { symbols.find(symbol, children.size) } else { unknown }
}
