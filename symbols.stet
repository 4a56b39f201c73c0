// Numbers the symbols that the stored patterns use, so that the tree can compare small integers.

part proofs/symbols

import ./terms { Term }

// Stands for a symbol with a certain number of children. Those in use are positive.
pub type Code = i32

// The code of whatever isn't a symbol of some stored pattern.
pub const unknown: Code = 0

pub type Symbols<S: Key + Copy + Owned> {
  // Each symbol has a chain with a code for each of its arities, and most have only one.
  chains: Map<S, Link>,

  records: List<Record<S>>,  // Indexed by code.
  vacant: List<Code>,
  model: ProofOnly<Model<S>>,
}

type Record<S: Key + Copy + Owned> {
  symbol: S? = none,
  arity: Size = 0,
  uses: Size = 0,
  next: Link = Link {},
}

// The arity is repeated here, so that finding a code seldom has to read a record.
type Link { code: Code = unknown, arity: Size = 0 }

pub fn Symbols.new() -> Symbols<S> {
  claim result.is_valid() and every code: Code { result.uses(code) == 0 }

  Symbols { chains: Map(), records: [Record {}], vacant: [], model: proof_only(Model<S>()) }
}

internal inline fn Symbols.find(self, symbol: S, arity: Size) -> Code {
  proved require @is_valid()
  claim result == @code(symbol, arity)

  spec chain = @chain(symbol)
  spec var at = 0
  var link: Link = @chains.get(symbol) else return unknown
  while link.arity != arity and link.code != unknown {
    invariant 0 <= at <= chain.size and links_to(link, chain, at)
    invariant every earlier in 0..at { chain[earlier].arity != arity }

    link = @records[link.code].next
    spec at += 1
  }

  link.code
}

pub fn Symbols.arity(self, code: Code) -> Size {
  claim result == @arity_for(code)

  @records[code].arity
}

// Returns a symbol's code, which stays the same until each call has had its `release`.
internal inline fn Symbols.acquire(edit self, symbol: S, arity: Size) -> Code {
  proved require @is_valid()
  claim @is_valid() and result > 0 and result == @code(symbol, arity)
  claim @has_uses(old self, result, 1) and @keeps_codes(old self)

  code = @find(symbol, arity)
  if code == unknown { return @add(symbol, arity) }

  @acquire_again(code)
  code
}

internal inline fn Symbols.acquire_again(edit self, code: Code) {
  proved require @is_valid() and @uses(code) > 0
  claim @is_valid() and @has_uses(old self, code, 1) and @has_same_codes(old self)

  @records[code].uses += 1
}

internal inline fn Symbols.release(edit self, code: Code) {
  proved require @is_valid() and @uses(code) > 0
  claim @is_valid() and @has_uses(old self, code, -1) and @keeps_codes(old self)

  if @records[code].uses == 1 { @remove(code) } else { @records[code].uses -= 1 }
}

fn Symbols.add(edit self, symbol: S, arity: Size) -> Code {
  proved require @is_valid() and @code(symbol, arity) == unknown
  claim @is_valid() and result > 0 and result == @code(symbol, arity)
  claim @has_uses(old self, result, 1) and @keeps_codes(old self)

  spec before = @chain(symbol)
  code = @vacant.pop() else {
    @records.push(Record {})
    i32(@records.size - 1)
  }

  next = replace(edit @chains.get_or_insert(symbol, Link {}), Link { code, arity })
  @records[code] = Record { symbol: copy symbol, arity, uses: 1, next }
  spec chain = [Link { code, arity }] + before
  @model = proof_only(@model.with_entry(symbol, Chain { links: chain }))
  prove is_linked(@chains.get(symbol), @records, symbol, chain)
  proof codes_follow_records(old self)
  proof codes_follow_records(self)
  code
}

fn Symbols.remove(edit self, code: Code) {
  proved require @is_valid() and @uses(code) == 1
  claim @is_valid() and @has_uses(old self, code, -1) and @keeps_codes(old self)

  proof unfold @is_valid()
  record = replace(edit @records[code], Record {})
  symbol = record.symbol else panic("a code that's in use has a symbol")
  @vacant.push(code)

  proof chain_is_linked(old self, symbol)
  spec before = (old self).chain(symbol)
  spec var at = 0
  var earlier: Code = @chains[symbol].code
  if earlier != code {
    spec at = 1
    while @records[earlier].next.code != code {
      invariant 0 < at < before.size and earlier == before[at - 1].code
      invariant every passed in 0..at { before[passed].code != code }

      earlier = @records[earlier].next.code
      spec at += 1
    }

    @records[earlier].next = record.next
  } else if record.next.code != unknown {
    @chains[symbol] = record.next
  } else {
    @chains.swap_remove(symbol)
  }

  prove 0 <= at < before.size and before[at].code == code
  spec chain = before.without(at)
  @model = proof_only(@model.with_entry(symbol, Chain { links: chain }))
  prove every other in 0..before.size {
    other == at or before[other] == chain[if other < at { other } else { other - 1 }]
  }

  prove is_linked(@chains.get(symbol), @records, symbol, chain)
  proof others_stay_linked(old self, self, symbol)
  prove @is_valid() by { unfold @is_valid() }
  proof codes_follow_records(old self)
  proof codes_follow_records(self)
}

// The claims above are written in these words, which are never compiled.

pub spec fn Symbols.code(self, symbol: S, arity: Int) -> Code {
  opaque

  @chain(symbol).first_where(link => link.arity == arity)?.code else unknown
}

// The code of a term's root, which is `unknown` for a variable.
pub spec fn Symbols.code_at(self, term: Term<S>) -> Code {
  if term is :symbol(symbol, children) { @code(symbol, children.size) } else { unknown }
}

pub spec fn Symbols.arity_for(self, code: Code) -> Int { @records.get(code)?.arity else 0 }

pub spec fn Symbols.uses(self, code: Code) -> Int { @records.get(code)?.uses else 0 }

pub spec fn Symbols.has_uses(self, before: Symbols<S>, code: Code, change: Int) -> Bool {
  every each: Code {
    @uses(each) == before.uses(each) + if each == code { change } else { 0 }
  }
}

pub spec fn Symbols.has_same_codes(self, before: Symbols<S>) -> Bool {
  every symbol: S {
    every arity: Size { @code(symbol, arity) == before.code(symbol, arity) }
  }
}

// Whether each code that's still in use stands for the symbol that it did.
pub spec fn Symbols.keeps_codes(self, before: Symbols<S>) -> Bool {
  every symbol: S {
    every arity: Size {
      code = before.code(symbol, arity)
      if code != unknown and @uses(code) > 0 { @code(symbol, arity) == code }
    }
  }
}
