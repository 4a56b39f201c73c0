type Name = a | b | c
type Arity = Int where 0 <= it < 4
type Change = acquire(Name, Arity) | release(u8)

test "a symbol has a code of its own for as long as it's in use" (changes: List<Change>) {
  var symbols = Symbols<Name>.new(), held = List<(Name, Arity, Code)>()
  for change in changes {
    match change {
      :acquire(name, arity) => held.push((name, arity, symbols.acquire(name, arity)))
      :release(pick) => if not held.is_empty() { symbols.release(held.remove(pick % held.size).2) }
    }

    for name in Name.all {
      for arity in 0..4 {
        holder = held.first_where(entry => entry.0 == name and entry.1 == arity)
        expect symbols.find(name, arity) == (holder?.2 else unknown)
      }
    }

    for (name, arity, code) in held {
      expect code > 0 and symbols.arity(code) == arity
      expect held.all(other => (other.2 == code) == (other.0 == name and other.1 == arity))
    }
  }

  for (_, _, code) in held { symbols.release(code) }
  expect symbols.arities.is_empty() and symbols.vacant.size == symbols.records.size - 1
}

test "a steady turnover of symbols needs no more memory" {
  var symbols = Symbols<Int>.new()
  for n in 0..1000 { symbols.release(symbols.acquire(n, n % 3)) }
  expect symbols.records.size == 2
}
