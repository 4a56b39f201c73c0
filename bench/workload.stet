// Makes the patterns and expressions that a simplifier might have, over any type of symbol.

import patterntree { Bindings, Term }
import random

pub const symbol_count = 200

const max_depth = 5

const names: List<Text> =
  List.filled_by(30, at => if at < 26 { "{Char(u8('a' + at))}" } else { "v{at}" })

// Symbols are numbered. The first four are add, mul, 0 and 1, and the rest have 0 to 3 children.
pub fn arity_of(symbol: Int) -> Int {
  match symbol {
    0 | 1 => 2
    2 | 3 => 0
    else => symbol % 4
  }
}

// `symbols` has the caller's own symbol for each number.
pub type Workload<S: Key + Copy + Owned> { symbols: List<S>, rng: random.Rng }

pub fn Workload.new(take symbols: List<S>) -> Workload<S> {
  Workload { symbols, rng: random.new(1) }
}

pub fn Workload.below(edit self, limit: Int) -> Int { @rng.below(limit) }

// Has 3 to 30 nodes and is up to 5 deep. Most leaves are variables, and a third of patterns repeat
// one.
pub fn Workload.pattern(edit self) -> Term<S> {
  repeats = @rng.below(3) == 0
  loop {
    var variables = 0, term = @pattern_part(@rng.between(3, 30), max_depth, edit variables)
    if not 3 <= size_of(term) <= 30 or (repeats and variables < 2) { continue }
    if not repeats { return term }

    later = @rng.between(1, variables - 1)
    earlier: Term<S> = :variable(names[@rng.below(later)])
    var merged = Bindings<S>()
    merged.put(names[later], earlier)
    return term.substitute(merged)
  }
}

// A pattern of the same kind, whose first child either is or isn't a variable.
pub fn Workload.query(edit self, starts_with_variable: Bool) -> Term<S> {
  loop {
    term = @pattern()
    if (term.children()[0] is :variable(_)) == starts_with_variable { return term }
  }
}

// Has 20 to 500 nodes. Some subtrees are copies of earlier ones, and some fit one of the rules.
pub fn Workload.expression(edit self, rules: [Term<S>]) -> Term<S> {
  loop {
    var earlier = List<Term<S>>()
    term = @expression_part(@rng.between(20, 500), rules, edit earlier)
    if 20 <= size_of(term) <= 500 { return term }
  }
}

// allow(may-not-terminate): each call has a smaller depth.
fn Workload.pattern_part(edit self, size: Int, depth: Int, edit variables: Int) -> Term<S> {
  if size <= 1 or depth == 0 {
    if @rng.below(4) == 0 { return @constant() }

    variables += 1
    return :variable(names[variables - 1])
  }

  symbol = @operator(size - 1)
  sizes = @split(size - 1, arity_of(symbol))
  children = sizes.map(part => @pattern_part(part, depth - 1, edit variables))
  :symbol(@symbols[symbol], children)
}

// allow(may-not-terminate): each call has a smaller size.
fn Workload.expression_part(
  edit self,
  size: Int,
  rules: [Term<S>],
  edit earlier: List<Term<S>>,
) -> Term<S> {
  if size <= 1 { return @constant() }

  if size <= 20 and not earlier.is_empty() and @rng.below(6) == 0 {
    return earlier[@rng.below(earlier.size)]
  }

  if 10 <= size <= 60 and @rng.below(10) == 0 {
    values = List.filled_by(4, _ => @expression_part(@rng.between(1, 4), rules, edit earlier))
    var bindings = Bindings<S>()
    for name in names { bindings.put(name, values[@rng.below(values.size)]) }
    return rules[@rng.below(rules.size)].substitute(bindings)
  }

  symbol = @operator(size - 1)
  arity = arity_of(symbol)
  children: List<Term<S>> = if arity == 2 and @rng.below(8) == 0 {
    List.filled(2, @expression_part((size - 1) / 2, rules, edit earlier))
  } else {
    @split(size - 1, arity).map(part => @expression_part(part, rules, edit earlier))
  }

  term: Term<S> = :symbol(@symbols[symbol], children)
  if size <= 20 { earlier.push(term) }
  term
}

// Half are 0 or 1.
fn Workload.constant(edit self) -> Term<S> {
  symbol = if @rng.below(2) == 0 { 2 + @rng.below(2) } else { 4 * @rng.between(1, 49) }
  :symbol(@symbols[symbol], [])
}

// Three in five are add or mul where those fit, and the rest favor the lower numbers.
fn Workload.operator(edit self, max_arity: Int) -> Int {
  if max_arity >= 2 and @rng.below(5) < 3 { return @rng.below(2) }

  loop {
    symbol = 4 + @rng.below(1 + @rng.below(symbol_count - 4))
    if 1 <= arity_of(symbol) <= max_arity { return symbol }
  }
}

// Shares out a size at random, with at least 1 for each part.
fn Workload.split(edit self, size: Int, parts: Int) -> List<Int> {
  var sizes = List<Int>(), left = size
  for later in reverse 1..parts {
    part = @rng.between(1, left - later)
    sizes.push(part)
    left -= part
  }

  sizes.push(left)
  @rng.shuffle(edit sizes)
  sizes
}

// allow(may-not-terminate): each call is for a smaller term.
pub fn size_of<S: Key + Copy + Owned>(term: Term<S>) -> Int { 1 + term.children().sum(size_of) }
