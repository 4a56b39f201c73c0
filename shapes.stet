// A pattern's shape is what's left of it once its variables' names are forgotten.

part proofs/shapes

import ./meaning {
  constraint_count, names, names_are_in_preorder, pending_terms, preorder, preorders,
}
import ./spelling { is_step_for, spells, spells_start }
import ./symbols { Code, Symbols, code_is_in_use, unknown }
import ./terms { Term }

// What a pattern asks of the subtree at one position. It's a symbol's Code, `fresh` or a `repeat`.
pub type Step = i32

// The subtree can be anything, since this is a variable's first appearance.
pub const fresh: Step = -1

// The subtree equals the one at this earlier position, which is never the root's.
pub fn repeat(first: Size) -> Step { i32(-1 - first) }

pub fn first_position(repeat: Step) -> Int { -1 - Int(repeat) }

pub fn is_variable(step: Step) -> Bool { step < 0 }
pub fn is_repeat(step: Step) -> Bool { step < fresh }

// There's a step for each position.
//
// `specificity` counts the steps that can reject a subtree. A strict instance always has more of
// them than its generalization, so sorting by it ranks matches without comparing them in pairs.
pub data Shape { steps: List<Step>, variable_count: Size, specificity: Int }

// A symbol that has no code gets the step `unknown`, which no stored pattern has.
internal inline fn shape_of<S: Key + Copy + Owned>(symbols: Symbols<S>, pattern: Term<S>) -> Shape {
  proved require symbols.is_valid()
  claim is_shape_of(symbols, result, pattern)

  var steps = List<Step>(), variables = Variables {}
  steps.reserve_exact(32)
  variables.few.reserve_exact(16)
  var term: read Term<S> = pattern, rest: [Term<S>] = [], pending = List<[Term<S>]>()
  pending.reserve_exact(8)
  proof names_are_in_preorder(pattern)
  spec all = preorder(pattern)
  loop {
    invariant steps.size < all.size and every each in pending { each.size > 0 }
    invariant preorder(term) + preorders(rest) + preorders(pending_terms(pending))
      == all[steps.size..]
    invariant steps.size - variables.count() == constraint_count(names(pattern)[..steps.size])
    invariant spells_start(symbols, steps, all)
    invariant variables.is_valid() and variables.are_in(steps, names(pattern))

    prove term == all[steps.size]
    spec before = steps
    spec seen = variables
    match term {
      :symbol(symbol, children) => {
        proof code_is_in_use(symbols, symbol, children.size)
        steps.push(symbols.find(symbol, children.size))
        if not children.is_empty() {
          if not rest.is_empty() { pending.push(rest) }
          rest = children
        }
      }
      :variable(name) => {
        first = variables.first_position(name, steps.size)
        steps.push(if first == steps.size { fresh } else { repeat(first) })
      }
    }

    proof step_is_added(symbols, pattern, before, steps, seen, variables)
    prove preorders(rest) + preorders(pending_terms(pending)) == all[steps.size..]
    if rest.is_empty() { rest = pending.pop() else break }
    (term, rest) = (rest[0], rest[1..])
  }

  variable_count = variables.count()
  specificity = steps.size - variable_count
  Shape { steps, variable_count, specificity }
}

// Returns a pattern's shape, and counts a use of the code in each of its steps.
internal inline fn acquire_shape<S: Key + Copy + Owned>(
  edit symbols: Symbols<S>,
  pattern: Term<S>,
) -> Shape {
  proved require symbols.is_valid()
  claim symbols.is_valid() and symbols.keeps_codes(old symbols)
  claim is_shape_of(symbols, result, pattern) and not result.steps.has(unknown)
  claim has_more_uses(symbols, old symbols, result.steps)

  var shape = shape_of(symbols, pattern)
  if shape.steps.has(unknown) {
    acquire_symbols(edit symbols, pattern, edit shape.steps)
  } else {
    proof codes_are_in_use(symbols, shape.steps, pattern)
    acquire_steps(edit symbols, shape.steps)
  }

  shape
}

inline fn acquire_steps<S: Key + Copy + Owned>(edit symbols: Symbols<S>, steps: [Step]) {
  proved require symbols.is_valid() and every step in steps { step < 0 or symbols.uses(step) > 0 }
  claim symbols.is_valid() and symbols.has_same_codes(old symbols)
  claim has_more_uses(symbols, old symbols, steps)

  for step in steps {
    if not is_variable(step) { symbols.acquire_again(step) }
  }
}

// Acquires each of a pattern's symbols, and puts their codes in its steps.
fn acquire_symbols<S: Key + Copy + Owned>(
  edit symbols: Symbols<S>,
  pattern: Term<S>,
  edit steps: [Step],
) {
  proved require symbols.is_valid() and spells(symbols, steps, pattern)
  claim symbols.is_valid() and symbols.keeps_codes(old symbols)
  claim spells(symbols, steps, pattern) and not steps.has(unknown)
  claim has_more_uses(symbols, old symbols, steps)

  proof unfold spells(symbols, steps, pattern)
  spec all = preorder(pattern)
  for at, term in pattern.subterms() {
    invariant symbols.is_valid() and keeps_all_codes(symbols, old symbols)
    invariant has_more_uses(symbols, old symbols, steps[..at])
    invariant every other in 0..steps.size {
      if other < at and all[other] is :symbol(_, _) {
        steps[other] > 0 and steps[other] == symbols.code_at(all[other])
      } else {
        steps[other] == (old steps)[other]
      }
    }

    if term is :symbol(symbol, children) {
      spec before = symbols
      spec done = steps[..at]
      steps[at] = symbols.acquire(symbol, children.size)
      proof acquiring_keeps_all_codes(before, symbols, steps[at])
      prove steps[..at + 1] == done + [steps[at]]
    }
  }

  prove every at in 0..steps.size { is_step_for(symbols, steps, all, at) } by {
    prove is_step_for(old symbols, old steps, all, at)
  }
}

internal fn release_steps<S: Key + Copy + Owned>(edit symbols: Symbols<S>, steps: [Step]) {
  proved require symbols.is_valid()
  proved require every code: Code { code < 0 or symbols.uses(code) >= steps.count_of(code) }
  claim symbols.is_valid() and symbols.keeps_codes(old symbols)
  claim has_more_uses(old symbols, symbols, steps)

  for at, step in steps {
    invariant has_more_uses(old symbols, symbols, steps[..at])

    if not is_variable(step) { symbols.release(step) }
  }
}

// Where each name first appears. Most names are new, and `seen` usually shows that without a
// search, since it has a bit for each name so far, chosen by its size and last byte.
type Variables { seen: u64 = 0, few: List<(Str, Size)> = [], rest: Map<Str, Size> = Map() }

const max_few = 32

// Returns where the name first appears, which is at this position if it's new.
inline fn Variables.first_position(edit self, take name: Str, position: Size) -> Size {
  proved require @is_valid()
  claim @is_valid()
  claim @count() == (old self).count() + if (old self).get(old name) is none { 1 } else { 0 }
  claim result == ((old self).get(old name) else position)
  claim every other: Text {
    @get(other) == if other == old name { some(result) } else { (old self).get(other) }
  }

  bit = bit_of(name)
  if (@seen & bit) != 0 and @few.first_where(pair => pair.0 == name) is some(pair) { return pair.1 }
  if @few.size == max_few { return @rest.get_or_insert(name, position) }

  @seen |= bit
  @few.push((name, position))
  position
}

fn Variables.count(self) -> Size { @few.size + @rest.size }

fn bit_of(name: Str) -> u64 { u64(1) << ((name.size + (name.bytes.last() else 0)) % 64) }

// The claims above are written in these words, which are never compiled.

pub spec fn is_shape_of<S: Key + Copy + Owned>(
  symbols: Symbols<S>,
  shape: Shape,
  pattern: Term<S>,
) -> Bool {
  spells(symbols, shape.steps, pattern)
    and shape.specificity == constraint_count(names(pattern))
    and shape.variable_count == names(pattern).size - shape.specificity
}

// Whether each code has one more use for each of these steps that it's in.
pub spec fn has_more_uses<S: Key + Copy + Owned>(
  more: Symbols<S>,
  fewer: Symbols<S>,
  steps: [Step],
) -> Bool {
  every code: Code {
    code < 0 or more.uses(code) == fewer.uses(code) + steps.count_of(code)
  }
}
