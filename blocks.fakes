// Lets tests see how much memory the blocks take.

// Counts the words of the blocks that haven't been freed, by going through those that have.
pub fn words_in_use(blocks: Blocks) -> Int {
  var units = blocks.words.size / unit - 1
  for class, first in blocks.vacant {
    var block = first
    while block != 0 {
      units -= if class <= largest_exact { class } else { 1 << (class - largest_exact) }
      block = blocks.words[start_of(block)]
    }
  }

  unit * units
}
