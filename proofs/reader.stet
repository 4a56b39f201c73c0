// Says what each of a reader's cells stands for, and how far a list of steps has read the subject.

part of reader

// A cell's subtree, and then all those that are read after it.
spec data Rest<S: Key + Copy + Owned> { terms: List<Term<S>> }

pub spec fn Reader.cell_count(self) -> Int { @cells.size }

pub spec fn Reader.has(self, cell: Int) -> Bool { 0 <= cell < @cells.size and cell < @rests.size }

spec fn Reader.rest(self, cell: Int) -> [Term<S>] {
  if 0 <= cell < @rests.size { @rests[cell].terms } else { [] }
}

// When nothing is left, reading may be at any cell.
spec fn Reader.is_at(self, cell: Int, terms: [Term<S>]) -> Bool {
  @has(cell) and (terms.size == 0 or @rest(cell) == terms)
}

pub spec fn Reader.is_valid(self) -> Bool {
  opaque

  @symbols.is_valid()
    and @rests.size == @cells.size
    and every cell in 0..@cells.size { @is_right(cell) }
}

pub spec fn Reader.reads(self, symbols: Symbols<S>, subject: Term<S>) -> Bool {
  @is_valid() and identical(@symbols, symbols) and @subject == subject
}

spec fn Reader.is_right(self, at: Int) -> Bool {
  require 0 <= at < @cells.size

  cell = @cells[at]
  rest = @rest(at)
  rest.size > 0
    and rest[0] == cell.term
    and cell.code == @symbols.code_at(cell.term)
    and cell.code >= 0
    and (cell.inside == whole or @is_at(cell.inside, children_of(rest[0]) + rest[1..]))
    and if cell.after >= 0 {
      @is_at(cell.after, rest[1..])
    } else {
      @batches.get(-1 - cell.after) is some((siblings, after))
        and 0 < siblings.size < rest.size
        and rest[1..1 + siblings.size] == siblings
        and @is_at(after, rest[1 + siblings.size..])
    }
}

// Whether each cell stands for what it did, and the first `marks` positions have the same marks.
pub spec fn Reader.keeps(self, before: Reader<S>, marks: Int) -> Bool {
  identical(@symbols, before.symbols)
    and @subject == before.subject
    and @cells.size >= before.cells.size
    and @rests.size >= before.rests.size
    and (every cell in 0..before.rests.size { @rests[cell] == before.rests[cell] })
    and every at in 0..before.cells.size {
      @cells[at].term == before.cells[at].term
        and (at >= marks or @cells[at].marked == before.cells[at].marked)
    }
}

pub spec fn Reader.is_marked(self, position: Int, cell: CellId) -> Bool {
  0 <= position < @cells.size and @cells[position].marked == cell
}

// Whether `next` is what's read once a step of this kind has matched a cell.
pub spec fn Reader.goes_on(self, cell: CellId, step: Step, next: CellId) -> Bool {
  rest = @rest(cell)
  rest.size > 0
    and @is_at(next, if step < 0 { rest[1..] } else { children_of(rest[0]) + rest[1..] })
}

// The test that the search makes of a step.
pub spec fn Reader.passes(self, step: Step, cell: CellId) -> Bool {
  if step == fresh { return true }

  here = @cells.get(cell) else return false
  if step >= 0 { return step == here.code }

  mark = @cells.get(-1 - step) else return false
  @cells.get(mark.marked) is some(first) and first.term == here.term
}

// Whether the first `count` steps accept the subject, have marked their cells, and leave it here.
pub spec fn Reader.has_read(self, steps: [Step], count: Int, cell: CellId) -> Bool {
  opaque

  0 <= count <= @cells.size
    and accept(@symbols, steps, count, @subject)
    and @is_at(cell, unread(steps, count, @subject))
    and every at in 0..count { @is_at(@cells[at].marked, unread(steps, at, @subject)) }
}

// Whether the only new cells are for the first siblings. It says nothing of where they lead.
spec fn are_added<S: Key + Copy + Owned>(
  before: Reader<S>,
  after: Reader<S>,
  siblings: [Term<S>],
  following: [Term<S>],
) -> Bool {
  first = before.cells.size
  first <= after.cells.size <= first + siblings.size
    and after.rests.size == after.cells.size
    and before.rests.size == first
    and (every at in 0..first {
      identical(after.cells[at], before.cells[at]) and after.rests[at] == before.rests[at]
    })
    and every at in first..after.cells.size {
      after.rests[at].terms == siblings[at - first..] + following
        and after.cells[at].term == siblings[at - first]
        and after.cells[at].code == before.symbols.code_at(siblings[at - first])
        and after.cells[at].code >= 0
        and after.cells[at].inside == whole
    }
}

pub proof fn reading_is_kept<S: Key + Copy + Owned>(
  before: Reader<S>,
  after: Reader<S>,
  steps: [Step],
  count: Int,
  cell: CellId,
) {
  require before.has_read(steps, count, cell), after.keeps(before, count)
  claim after.has_read(steps, count, cell) and after.has(cell)
}

pub proof fn longer_steps_read_alike<S: Key + Copy + Owned>(
  reader: Reader<S>,
  path: [Step],
  steps: [Step],
  cell: CellId,
) {
  require reader.has_read(path, path.size, cell), path.is_prefix_of(steps)
  claim reader.has_read(steps, path.size, cell)
}

proof fn reading_had_something_left<S: Key + Copy + Owned>(
  steps: [Step],
  earlier: Int,
  count: Int,
  subject: Term<S>,
) {
  require 0 <= earlier <= count, unread(steps, count, subject).size > 0
  decreases count
  claim unread(steps, earlier, subject).size > 0

  if earlier < count {
    reading_had_something_left(steps, earlier, count - 1, subject)
  }
}

proof fn passing_is_accepting<S: Key + Copy + Owned>(
  reader: Reader<S>,
  steps: [Step],
  position: Int,
  cell: CellId,
) {
  require reader.is_valid(), reader.has_read(steps, position, cell), 0 <= position < steps.size
  require unread(steps, position, reader.subject).size > 0, -1 - steps[position] < max(position, 1)
  claim reader.passes(steps[position], cell)
    == accepts(reader.symbols, steps, position, reader.subject)

  if steps[position] < fresh {
    first = -1 - steps[position]
    reading_had_something_left(steps, first, position, reader.subject)
  }
}

pub proof fn fitting_step_passes<S: Key + Copy + Owned>(
  reader: Reader<S>,
  steps: [Step],
  position: Int,
  cell: CellId,
) {
  require reader.is_valid(), reader.has_read(steps, position, cell), 0 <= position < steps.size
  claim if fit(reader.symbols, steps, reader.subject) { reader.passes(steps[position], cell) }
}

pub proof fn reading_goes_on<S: Key + Copy + Owned>(
  before: Reader<S>,
  after: Reader<S>,
  steps: [Step],
  position: Int,
  cell: CellId,
  next: CellId,
) {
  require before.is_valid(),
    before.has_read(steps, position, cell),
    before.is_marked(position, cell)
  require position < steps.size, before.passes(steps[position], cell)
  require after.keeps(before, position + 1), after.goes_on(cell, steps[position], next)
  claim after.has_read(steps, position + 1, next)

  if unread(steps, position, before.subject).size > 0 and -1 - steps[position] < max(position, 1) {
    passing_is_accepting(before, steps, position, cell)
  }
}
