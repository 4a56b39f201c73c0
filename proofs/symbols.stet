// Says how the symbols' codes agree with their records, and why no two symbols have one code.

part of symbols

pub spec fn Symbols.is_valid(self) -> Bool {
  opaque

  @records.size > 0
    and @records[0].symbol is none
    and @records[0].arity == 0
    and (every _, arities in @arities { arities.is_valid() })
    and (every symbol: S {
      every arity: Size {
        code = @code(symbol, arity)
        code == unknown
          or (0 < code < @records.size
            and @records[code].symbol == symbol
            and @records[code].arity == arity)
      }
    })
    and (every code, record in @records {
      match record.symbol {
        none => record.uses == 0
        some(symbol) => record.uses > 0 and @code(symbol, record.arity) == code
      }
    })
    and (every code in @vacant { 0 < code < @records.size and @records[code].symbol is none })
    and @vacant.all_distinct(code => code)
}

// Whether each arity is there just once, and has a code.
spec fn Arities.is_valid(self) -> Bool {
  every arity, code in @others { code != unknown and (@code == unknown or @arity != arity) }
}

pub proof fn code_is_in_use<S: Key + Copy + Owned>(symbols: Symbols<S>, symbol: S, arity: Size) {
  require symbols.is_valid()

  spec code = symbols.code(symbol, arity)
  claim code == unknown
    or (code > 0 and symbols.uses(code) > 0 and symbols.arity_for(code) == arity)
}

pub proof fn unknown_is_unused<S: Key + Copy + Owned>(symbols: Symbols<S>) {
  require symbols.is_valid()
  claim symbols.arity_for(unknown) == 0 and symbols.uses(unknown) == 0
}

pub proof fn code_tells_roots_apart<S: Key + Copy + Owned>(
  symbols: Symbols<S>,
  a: Term<S>,
  b: Term<S>,
) {
  require symbols.is_valid(),
    symbols.code_at(a) == symbols.code_at(b),
    symbols.code_at(a) != unknown
  claim a is :symbol(symbol, children)
    and b is :symbol(other, others)
    and symbol == other
    and children.size == others.size
}
