// Numbers the symbols that the stored patterns use, so that the tree can compare small integers.

part proofs/symbols

import ./terms { Term }

// Stands for a symbol with a certain number of children. Those in use are positive.
pub type Code = i32

// The code of whatever isn't a symbol of some stored pattern.
pub const unknown: Code = 0

pub type Symbols<S: Key + Copy + Owned> {
  arities: Map<S, Arities>,
  records: List<Record<S>>,  // Indexed by code.
  vacant: List<Code>,
}

type Record<S: Key + Copy + Owned> { symbol: S? = none, arity: Size = 0, uses: Size = 0 }

// A symbol's code for each of its arities. Most symbols have only one, which needs no Map. `code`
// is `unknown` while that place is free.
type Arities { arity: Size = 0, code: Code = unknown, others: Map<Size, Code> = Map() }

pub fn Symbols.new() -> Symbols<S> {
  claim result.is_valid() and every code: Code { result.uses(code) == 0 }

  Symbols { arities: Map(), records: [Record {}], vacant: [] }
}

internal inline fn Symbols.find(self, symbol: S, arity: Size) -> Code {
  proved require @is_valid()
  claim result == @code(symbol, arity)

  arities = @arities.get(symbol) else return unknown
  arities.find(arity)
}

pub fn Symbols.arity(self, code: Code) -> Size {
  claim result == @arity_for(code)

  @records[code].arity
}

// Whether the stored patterns use one code fewer times than another.
pub fn Symbols.is_rarer(self, code: Code, other: Code) -> Bool {
  @records[code].uses < @records[other].uses
}

// Returns a symbol's code, which stays the same until each call has had its `release`.
internal inline fn Symbols.acquire(edit self, symbol: S, arity: Size) -> Code {
  proved require @is_valid()
  claim @is_valid() and result > 0 and result == @code(symbol, arity)
  claim @has_uses(old self, result, 1) and @keeps_codes(old self)

  code = @find(symbol, arity)
  if code == unknown { return @add(symbol, arity) }

  @acquire_again(code)
  code
}

internal inline fn Symbols.acquire_again(edit self, code: Code) {
  proved require @is_valid() and @uses(code) > 0
  claim @is_valid() and @has_uses(old self, code, 1) and @has_same_codes(old self)

  @records[code].uses += 1
}

internal inline fn Symbols.release(edit self, code: Code) {
  proved require @is_valid() and @uses(code) > 0
  claim @is_valid() and @has_uses(old self, code, -1) and @keeps_codes(old self)

  if @records[code].uses == 1 { @remove(code) } else { @records[code].uses -= 1 }
}

fn Symbols.add(edit self, symbol: S, arity: Size) -> Code {
  proved require @is_valid() and @code(symbol, arity) == unknown
  claim @is_valid() and result > 0 and result == @code(symbol, arity)
  claim @has_uses(old self, result, 1) and @keeps_codes(old self)

  code = @vacant.pop() else {
    @records.push(Record {})
    i32(@records.size - 1)
  }

  @arities.get_or_insert(symbol, Arities {}).add(arity, code)
  @records[code] = Record { symbol: copy symbol, arity, uses: 1 }
  code
}

fn Symbols.remove(edit self, code: Code) {
  proved require @is_valid() and @uses(code) == 1
  claim @is_valid() and @has_uses(old self, code, -1) and @keeps_codes(old self)

  record = replace(edit @records[code], Record {})
  symbol = record.symbol else panic("a code that's in use has a symbol")
  @vacant.push(code)

  edit arities = @arities[symbol]
  arities.remove(record.arity)
  if arities.is_empty() { @arities.swap_remove(symbol) }
}

inline fn Arities.find(self, arity: Size) -> Code {
  if @has_in_place(arity) { @code } else { @others.get(arity) else unknown }
}

fn Arities.add(edit self, arity: Size, code: Code) {
  proved require @is_valid() and @code_for(arity) == unknown and code != unknown
  claim @is_valid() and every each: Size {
    @code_for(each) == if each == arity { code } else { (old self).code_for(each) }
  }

  if @code == unknown { (@arity, @code) = (arity, code) } else { @others[arity] = code }
}

fn Arities.remove(edit self, arity: Size) {
  if @has_in_place(arity) { @code = unknown } else { @others.swap_remove(arity) }
}

fn Arities.has_in_place(self, arity: Size) -> Bool { @arity == arity and @code != unknown }

fn Arities.is_empty(self) -> Bool { @code == unknown and @others.is_empty() }

// The claims above are written in these words, which are never compiled.

pub spec fn Symbols.code(self, symbol: S, arity: Size) -> Code {
  opaque

  @arities.get(symbol)?.code_for(arity) else unknown
}

spec fn Arities.code_for(self, arity: Size) -> Code {
  @others.get(arity) else if @arity == arity { @code } else { unknown }
}

// The code of a term's root, which is `unknown` for a variable.
pub spec fn Symbols.code_at(self, term: Term<S>) -> Code {
  if term is :symbol(symbol, children) { @code(symbol, children.size) } else { unknown }
}

pub spec fn Symbols.arity_for(self, code: Code) -> Int { @records.get(code)?.arity else 0 }

pub spec fn Symbols.uses(self, code: Code) -> Int { @records.get(code)?.uses else 0 }

pub spec fn Symbols.has_uses(self, before: Symbols<S>, code: Code, change: Int) -> Bool {
  every each: Code {
    @uses(each) == before.uses(each) + if each == code { change } else { 0 }
  }
}

pub spec fn Symbols.has_same_codes(self, before: Symbols<S>) -> Bool {
  every symbol: S {
    every arity: Size { @code(symbol, arity) == before.code(symbol, arity) }
  }
}

// Whether each code that's still in use stands for the symbol that it did.
pub spec fn Symbols.keeps_codes(self, before: Symbols<S>) -> Bool {
  every symbol: S {
    every arity: Size {
      code = before.code(symbol, arity)
      if code != unknown and @uses(code) > 0 { @code(symbol, arity) == code }
    }
  }
}
