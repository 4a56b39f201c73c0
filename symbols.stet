// Numbers the symbols that the stored patterns use, so that the tree can compare small integers.

// Stands for a symbol with a certain number of children. Those in use are positive.
pub type Code = i32

// The code of whatever isn't a symbol of some stored pattern.
pub const unknown: Code = 0

pub type Symbols<S: Key + Copy + Owned> {
  // Each symbol has a chain with a code for each of its arities, and most have only one.
  chains: Map<S, Link>,

  records: List<Record<S>>,  // Indexed by code.
  vacant: List<Code>,
}

type Record<S: Key + Copy + Owned> {
  symbol: S? = none,
  arity: Size = 0,
  uses: Size = 0,
  next: Link = Link {},
}

// The arity is repeated here, so that finding a code seldom has to read a record.
type Link { code: Code = unknown, arity: Size = 0 }

pub fn Symbols.new() -> Symbols<S> { Symbols { chains: Map(), records: [Record {}], vacant: [] } }

pub inline fn Symbols.find(self, symbol: S, arity: Size) -> Code {
  var link: Link = @chains.get(symbol) else return unknown
  while link.arity != arity and link.code != unknown { link = @records[link.code].next }
  link.code
}

pub fn Symbols.arity(self, code: Code) -> Size { @records[code].arity }

// Returns a symbol's code, which stays the same until each call has had its `release`.
pub inline fn Symbols.acquire(edit self, symbol: S, arity: Size) -> Code {
  var code = @find(symbol, arity)
  if code == unknown { code = @add(symbol, arity) }
  @records[code].uses += 1
  code
}

pub inline fn Symbols.release(edit self, code: Code) {
  @records[code].uses -= 1
  if @records[code].uses == 0 { @remove(code) }
}

fn Symbols.add(edit self, symbol: S, arity: Size) -> Code {
  code = @vacant.pop() else {
    @records.push(Record {})
    i32(@records.size - 1)
  }

  next = replace(edit @chains.get_or_insert(symbol, Link {}), Link { code, arity })
  @records[code] = Record { symbol: copy symbol, arity, next }
  code
}

fn Symbols.remove(edit self, code: Code) {
  record = replace(edit @records[code], Record {})
  symbol = record.symbol else panic("a code that's in use has a symbol")
  @vacant.push(code)

  var earlier: Code = @chains[symbol].code
  if earlier != code {
    while @records[earlier].next.code != code { earlier = @records[earlier].next.code }
    @records[earlier].next = record.next
  } else if record.next.code != unknown {
    @chains[symbol] = record.next
  } else {
    @chains.swap_remove(symbol)
  }
}
