// Says how the symbols' chains are linked, and why no two symbols have one code.

part of symbols

// Each symbol's chain, in order.
type Model<S: Key + Copy + Owned> = SpecMap<S, Chain>
spec data Chain { links: List<Link> }

spec fn Symbols.chain(self, symbol: S) -> [Link] { @model.get(symbol)?.links else [] }

pub spec fn Symbols.is_valid(self) -> Bool {
  opaque

  @records.size > 0
    and @records[0].symbol is none
    and @records[0].arity == 0
    and (every symbol: S {
      is_linked(@chains.get(symbol), @records, symbol, @chain(symbol))
    })
    and (every code, record in @records {
      match record.symbol {
        none => record.uses == 0
        some(symbol) => record.uses > 0 and any link in @chain(symbol) { link.code == code }
      }
    })
    and (every code in @vacant { 0 < code < @records.size and @records[code].symbol is none })
    and @vacant.all_distinct(code => code)
}

spec fn is_linked<S: Key + Copy + Owned>(
  first: Link?,
  records: [Record<S>],
  symbol: S,
  chain: [Link],
) -> Bool {
  (if first is some(link) { chain.size > 0 and link == chain[0] } else { chain.size == 0 })
    and (every at, link in chain {
      0 < link.code < records.size
        and records[link.code].symbol == symbol
        and records[link.code].arity == link.arity
        and links_to(records[link.code].next, chain, at + 1)
    })
    and chain.all_distinct(link => link.arity)
}

spec fn links_to(link: Link, chain: [Link], at: Int) -> Bool {
  if 0 <= at < chain.size { link == chain[at] } else { link.code == unknown }
}

proof fn chain_is_linked<S: Key + Copy + Owned>(symbols: Symbols<S>, symbol: S) {
  require symbols.is_valid()
  claim is_linked(symbols.chains.get(symbol), symbols.records, symbol, symbols.chain(symbol))
  claim every link in symbols.chain(symbol) { symbols.code(symbol, link.arity) == link.code }
  claim every arity: Size {
    symbols.code(symbol, arity) == unknown
      or any link in symbols.chain(symbol) { link.arity == arity }
  }
}

proof fn others_stay_linked<S: Key + Copy + Owned>(
  before: Symbols<S>,
  after: Symbols<S>,
  symbol: S,
) {
  require before.is_valid(), after.records.size >= before.records.size
  require is_linked(after.chains.get(symbol), after.records, symbol, after.chain(symbol))
  require every other: S {
    other == symbol
      or (after.chains.get(other) == before.chains.get(other)
        and after.chain(other) == before.chain(other))
  }

  require every code, record in before.records {
    record.symbol is none or record.symbol == symbol or identical(after.records[code], record)
  }

  claim every each: S {
    is_linked(after.chains.get(each), after.records, each, after.chain(each))
  }
}

proof fn codes_follow_records<S: Key + Copy + Owned>(symbols: Symbols<S>) {
  require symbols.is_valid()
  claim every symbol: S {
    every arity: Size {
      code = symbols.code(symbol, arity)
      code == unknown
        or (0 < code < symbols.records.size
          and symbols.records[code].symbol == symbol
          and symbols.records[code].arity == arity)
    }
  }

  claim every code, record in symbols.records {
    if record.symbol is some(symbol) { symbols.code(symbol, record.arity) == code }
  }
}

pub proof fn code_is_in_use<S: Key + Copy + Owned>(symbols: Symbols<S>, symbol: S, arity: Size) {
  require symbols.is_valid()

  spec code = symbols.code(symbol, arity)
  claim code == unknown
    or (code > 0 and symbols.uses(code) > 0 and symbols.arity_for(code) == arity)
}

pub proof fn unknown_is_unused<S: Key + Copy + Owned>(symbols: Symbols<S>) {
  require symbols.is_valid()
  claim symbols.arity_for(unknown) == 0 and symbols.uses(unknown) == 0
}

pub proof fn code_tells_roots_apart<S: Key + Copy + Owned>(
  symbols: Symbols<S>,
  a: Term<S>,
  b: Term<S>,
) {
  require symbols.is_valid(),
    symbols.code_at(a) == symbols.code_at(b),
    symbols.code_at(a) != unknown
  claim a is :symbol(symbol, children)
    and b is :symbol(other, others)
    and symbol == other
    and children.size == others.size
}
