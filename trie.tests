import ./notation { parse }
import ./shapes { shape_of }

fn key_of(text: Str) -> List<Step<Text>> { shape_of(parse(text)).steps }

fn Trie.node_count(self) -> Int { @nodes.size - @vacant.size }

// With three children from so few choices, keys often share a beginning.
table Child | spelling: Str {
  a         | "a"
  b         | "b"
  wrapped   | "a(?x)"
  x         | "?x"
  y         | "?y"
}

type Change = put(Child, Child, Child) | remove_stored(u8)

test "it has a node for each beginning of a key, and no more" (changes: List<Change>) {
  var trie = Trie<Text, Int>.new(), model = Map<List<Step<Text>>, Int>()
  for value, change in changes {
    match change {
      :put(first, second, third) => {
        key = key_of("f({first.spelling}, {second.spelling}, {third.spelling})")
        expect trie.put(key, value) == model.put(key, value)
      }
      :remove_stored(pick) => if not model.is_empty() {
        key = model.keys()[Int(pick) % model.size]
        expect trie.remove(key) == model.swap_remove(key) and trie.get(key) is none
      }
    }

    var beginnings = Set<List<Step<Text>>>()
    for key, stored in model {
      expect trie.get(key) == stored
      for size in 1..=key.size { beginnings.add(copy key[..size]) }
    }

    expect trie.node_count() == 1 + beginnings.size
  }

  for key, _ in model { _ = trie.remove(key) }
  expect trie.node_count() == 1 and trie.symbol_edges.is_empty()
  expect trie.nodes.all(node => node.is_leaf() and node.step is :fresh and node.value is none)
}

test "a steady turnover of keys needs no more memory" {
  var trie = Trie<Text, Int>.new()
  for n in 0..1000 {
    _ = trie.put(key_of("f({n}, ?x)"), n)
    expect trie.remove(key_of("f({n}, ?x)")) == n
  }

  expect trie.nodes.size == 4
}
