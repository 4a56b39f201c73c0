// Lets other modules' tests see how much memory the tree takes.

import ./blocks { words_in_use }
import ./nodes { blocks_of }

// The words of its nodes and keys, and its values.
pub fn in_use<T: Owned>(trie: Trie<T>) -> Int {
  values = trie.values.size - trie.vacant.size
  words_in_use(blocks_of(trie.nodes)) + words_in_use(trie.keys) + values
}

pub fn room<T: Owned>(trie: Trie<T>) -> Int {
  blocks_of(trie.nodes).words.size + trie.keys.words.size + trie.values.size
}
