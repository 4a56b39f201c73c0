// Lets other modules' tests see how much memory the symbols take.

pub fn count<S: Key + Copy + Owned>(symbols: Symbols<S>) -> Int {
  symbols.records.size - 1 - symbols.vacant.size
}

pub fn room<S: Key + Copy + Owned>(symbols: Symbols<S>) -> Int {
  symbols.arities.size + symbols.records.size
}
