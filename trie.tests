import ./notation { parse }
import ./shapes { shape_of }

fn key_of(edit symbols: Symbols<Text>, text: Str) -> List<Step> {
  shape_of(parse(text), (symbol, arity) => symbols.acquire(symbol, arity)).steps
}

fn Trie.node_count(self) -> Int { @nodes.size - @vacant_nodes.size }

// With three children from so few choices, keys often share a beginning.
table Child | spelling: Str {
  a         | "a"
  b         | "b"
  wrapped   | "a(?x)"
  x         | "?x"
  y         | "?y"
}

type Change = put(Child, Child, Child) | remove_stored(u8)

test "it has a node for each beginning that keys share, and no more" (changes: List<Change>) {
  var symbols = Symbols<Text>.new(), trie = Trie<Int>.new(), model = Map<List<Step>, Int>()
  for value, change in changes {
    match change {
      :put(first, second, third) => {
        key = key_of(edit symbols, "f({first.spelling}, {second.spelling}, {third.spelling})")
        expect (trie.find(key) is not none) == model.has(key)
        if not model.has(key) {
          _ = trie.add(key, value)
          model.put(key, value)
        }
      }
      :remove_stored(pick) => if not model.is_empty() {
        key = model.keys()[Int(pick) % model.size]
        expect trie.remove(try trie.find(key)) == model.swap_remove(key) and trie.find(key) is none
      }
    }

    var beginnings = Map<List<Step>, Int>()
    for key, stored in model {
      expect trie.leaf(try trie.find(key)).value == stored
      for size in 1..=key.size { beginnings.increment(key[..size]) }
    }

    expect trie.node_count() == 1 + beginnings.count((_, keys) => keys > 1)
  }

  for key, _ in model { _ = trie.remove(try trie.find(key)) }
  expect trie.node_count() == 1 and trie.nodes.all(node => node.child_count() == 0)
  expect trie.leaves.all(leaf => leaf is none) and trie.vacant_leaves.size == trie.leaves.size
}

test "a steady turnover of keys needs no more memory" {
  var symbols = Symbols<Text>.new(), trie = Trie<Int>.new()
  for n in 0..1000 {
    keys = [key_of(edit symbols, "f({n}, ?x)"), key_of(edit symbols, "f({n}, a)")]
    for key in keys { _ = trie.add(key, n) }
    for key in keys { expect trie.remove(try trie.find(key)) == n }
  }

  expect trie.nodes.size == 3 and trie.leaves.size == 2
}
