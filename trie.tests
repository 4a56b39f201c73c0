import ./notation { parse }
import ./shapes { acquire_shape }

fn key_of(edit symbols: Symbols<Text>, text: Str) -> List<Step> {
  acquire_shape(edit symbols, parse(text)).steps
}

fn Trie.node_count(self) -> Int {
  var count = 0, pending: List<Link> = [@root], edges = List<Edge>()
  while pending.pop() is some(node) {
    count += 1
    @nodes.list_edges(node, edit edges)
    pending.extend(edges.map(edge => edge.child).filter(is_node))
  }

  count
}

// With three children from so few choices, keys often share a beginning.
table Child | spelling: Str {
  a         | "a"
  b         | "b"
  wrapped   | "a(?x)"
  x         | "?x"
  y         | "?y"
}

type Change = put(Child, Child, Child) | remove_stored(u8)

test "it has a node for each beginning that keys share, and no more" (changes: List<Change>) {
  var symbols = Symbols<Text>.new(), trie = Trie<Int>.new(), model = Map<List<Step>, Int>()
  for value, change in changes {
    match change {
      :put(first, second, third) => {
        key = key_of(edit symbols, "f({first.spelling}, {second.spelling}, {third.spelling})")
        expect (trie.find(key) is not none) == model.has(key)
        if not model.has(key) {
          _ = trie.add(key, value)
          model.put(key, value)
        }
      }
      :remove_stored(pick) => if not model.is_empty() {
        key = model.keys()[Int(pick) % model.size]
        expect trie.remove(key, try trie.find(key)) == model.swap_remove(key)
          and trie.find(key) is none
      }
    }

    var beginnings = Map<List<Step>, Int>()
    for key, stored in model {
      expect trie.value(try trie.find(key)) == stored
      for size in 1..=key.size { beginnings.increment(key[..size]) }
    }

    expect trie.node_count() == 1 + beginnings.count((_, keys) => keys > 1)
  }

  for key, _ in model { _ = trie.remove(key, try trie.find(key)) }
  expect trie.nodes.child_count(trie.root) == 0 and words_in_use(trie.keys) == 0
  expect words_in_use(trie.nodes.blocks) == words_in_use(Trie<Int>.new().nodes.blocks)
  expect trie.values.all(value => value is none) and trie.vacant.size == trie.values.size
}

test "a steady turnover of keys needs no more memory" {
  var symbols = Symbols<Text>.new(), trie = Trie<Int>.new()
  for n in 0..1000 {
    keys = [key_of(edit symbols, "f({n}, ?x)"), key_of(edit symbols, "f({n}, a)")]
    for key in keys { _ = trie.add(key, n) }
    for key in keys { expect trie.remove(key, try trie.find(key)) == n }
  }

  // There's room for three nodes and two keys, after the unit that's never used.
  expect trie.nodes.blocks.words.size == 4 + 3 * 8 and trie.keys.words.size == 4 + 2 * 8
  expect trie.values.size == 2
}
