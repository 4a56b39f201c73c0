// A pattern's shape is what's left of it once its variables' names are forgotten.

import ./meaning { constraint_count, names, pending_names, root_name }
import ./symbols { Code, Symbols, unknown }
import ./terms { Term }

// What a pattern asks of the subtree at one position. It's a symbol's Code, `fresh` or a `repeat`.
pub type Step = i32

// The subtree can be anything, since this is a variable's first appearance.
pub const fresh: Step = -1

// The subtree equals the one at this earlier position, which is never the root's.
pub fn repeat(first: Size) -> Step { i32(-1 - first) }

pub fn first_position(repeat: Step) -> Int { -1 - Int(repeat) }

pub fn is_variable(step: Step) -> Bool { step < 0 }

// There's a step for each position.
//
// `specificity` counts the steps that can reject a subtree. A strict instance always has more of
// them than its generalization, so sorting by it ranks matches without comparing them in pairs.
pub data Shape { steps: List<Step>, variable_count: Size, specificity: Int }

pub inline fn shape_of<S: Key + Copy + Owned>(
  pattern: Term<S>,
  code_of: fn(S, Size) -> Code,
) -> Shape {
  claim result.specificity == constraint_count(names(pattern))

  var steps = List<Step>(), variables = Variables {}
  steps.reserve_exact(32)
  variables.few.reserve_exact(16)
  var term: read Term<S> = pattern, rest: [Term<S>] = [], pending = List<[Term<S>]>()
  pending.reserve_exact(8)
  spec var done: [Text?] = []
  loop {
    invariant done + names(term) + rest.flat_map(each => names(each)) + pending_names(pending)
      == names(pattern)
    invariant steps.size == done.size and steps.size - variables.count() == constraint_count(done)
    invariant every name: Text { variables.has(name) == done.has(some(name)) }
    invariant variables.is_valid()

    spec done += [root_name(term)]
    match term {
      :symbol(symbol, children) => {
        steps.push(code_of(symbol, children.size))
        if not children.is_empty() {
          if not rest.is_empty() { pending.push(rest) }
          rest = children
        }
      }
      :variable(name) => {
        first = variables.first_position(name, steps.size)
        steps.push(if first == steps.size { fresh } else { repeat(first) })
      }
    }

    if rest.is_empty() { rest = pending.pop() else break }
    (term, rest) = (rest[0], rest[1..])
  }

  variable_count = variables.count()
  specificity = steps.size - variable_count
  Shape { steps, variable_count, specificity }
}

// Where each name first appears. Most names are new, and `seen` usually shows that without a
// search, since it has a bit for each name so far, chosen by its size and last byte.
type Variables { seen: u64 = 0, few: List<(Str, Size)> = [], rest: Map<Str, Size> = Map() }

const max_few = 32

// Returns where the name first appears, which is at this position if it's new.
inline fn Variables.first_position(edit self, take name: Str, position: Size) -> Size {
  proved require @is_valid()
  claim @is_valid()
  claim @count() == (old self).count() + if (old self).has(old name) { 0 } else { 1 }
  claim every other: Text { @has(other) == ((old self).has(other) or other == old name) }

  bit = bit_of(name)
  if (@seen & bit) != 0 and @few.first_where(pair => pair.0 == name) is some(pair) { return pair.1 }
  if @few.size == max_few { return @rest.get_or_insert(name, position) }

  @seen |= bit
  @few.push((name, position))
  position
}

fn Variables.count(self) -> Size { @few.size + @rest.size }

fn bit_of(name: Str) -> u64 { u64(1) << ((name.size + (name.bytes.last() else 0)) % 64) }

spec fn Variables.has(self, name: Str) -> Bool {
  @rest.has(name) or any pair in @few { pair.0 == name }
}

spec fn Variables.is_valid(self) -> Bool {
  (@few.size == max_few or @rest.size == 0) and every pair in @few { (@seen & bit_of(pair.0)) != 0 }
}

// Whether the pattern with the `specific` steps is an instance of the one with the `general` steps.
// `starts` is scratch space, so that a loop of calls allocates only once.
pub fn generalizes<S: Key + Copy + Owned>(
  symbols: Symbols<S>,
  general: [Step],
  specific: [Step],
  edit starts: List<Int>,
) -> Bool {
  if general.size > specific.size { return false }

  // For each general position, this has the specific one that it's matched with.
  starts.clear()
  var at = 0
  for step in general {
    starts.push(at)
    if not is_variable(step) {
      if specific[at] != step { return false }
      at += 1
    } else if step == fresh {
      at = end_of_subtree(symbols, specific, at)
    } else {
      first = first_position(step)
      if not is_copy(specific, starts[first], starts[first + 1], at) { return false }
      at += starts[first + 1] - starts[first]
    }
  }

  true
}

// Whether the subtree at position `at` equals the earlier one from `start` to `end`. A variable
// that was new in the first is a repeat in the second.
pub inline fn is_copy(steps: [Step], start: Int, end: Int, at: Int) -> Bool {
  for earlier in start..end {
    wanted = if steps[earlier] == fresh { repeat(earlier) } else { steps[earlier] }
    if steps[at + earlier - start] != wanted { return false }
  }

  true
}

// How many children a step opens, which later steps then read.
pub inline fn arity_of<S: Key + Copy + Owned>(symbols: Symbols<S>, step: Step) -> Size {
  symbols.arity(max(step, unknown))
}

pub inline fn end_of_subtree<S: Key + Copy + Owned>(
  symbols: Symbols<S>,
  steps: [Step],
  start: Int,
) -> Int {
  var at = start, unread = 1
  while unread > 0 {
    unread += arity_of(symbols, steps[at]) - 1
    at += 1
  }

  at
}
