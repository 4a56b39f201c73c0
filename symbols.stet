// Numbers the symbols that the stored patterns use, so that the tree can compare small integers.

// Stands for a symbol with a certain number of children. Those in use are positive.
pub type Code = i32

// The code of whatever isn't a symbol of some stored pattern.
pub const unknown: Code = 0

pub type Symbols<S: Key + Copy + Owned> {
  first_codes: Map<S, Code>,  // The head of a chain that has a code for each of a symbol's arities.
  records: List<Record<S>>,   // Indexed by code.
  vacant: List<Code>,
}

type Record<S: Key + Copy + Owned> {
  symbol: S? = none,
  arity: Size = 0,
  uses: Size = 0,
  next: Code = unknown,
}

pub fn Symbols.new() -> Symbols<S> {
  Symbols { first_codes: Map(), records: [Record {}], vacant: [] }
}

pub inline fn Symbols.find(self, symbol: S, arity: Size) -> Code {
  var code: Code = @first_codes.get(symbol) else return unknown
  while @records[code].arity != arity and code != unknown { code = @records[code].next }
  code
}

pub fn Symbols.arity(self, code: Code) -> Size { @records[code].arity }

// Returns a symbol's code, which stays the same until each call has had its `release`.
pub inline fn Symbols.acquire(edit self, symbol: S, arity: Size) -> Code {
  var code = @find(symbol, arity)
  if code == unknown { code = @add(symbol, arity) }
  @records[code].uses += 1
  code
}

pub inline fn Symbols.release(edit self, code: Code) {
  @records[code].uses -= 1
  if @records[code].uses == 0 { @remove(code) }
}

fn Symbols.add(edit self, symbol: S, arity: Size) -> Code {
  code = @vacant.pop() else {
    @records.push(Record {})
    i32(@records.size - 1)
  }

  next = replace(edit @first_codes.get_or_insert(symbol, unknown), code)
  @records[code] = Record { symbol: copy symbol, arity, next }
  code
}

fn Symbols.remove(edit self, code: Code) {
  record = replace(edit @records[code], Record {})
  symbol = record.symbol else panic("a code that's in use has a symbol")
  @vacant.push(code)

  var earlier: Code = @first_codes[symbol]
  if earlier != code {
    while @records[earlier].next != code { earlier = @records[earlier].next }
    @records[earlier].next = record.next
  } else if record.next != unknown {
    @first_codes[symbol] = record.next
  } else {
    @first_codes.swap_remove(symbol)
  }
}
