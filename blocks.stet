// Hands out small blocks of words from one list.
//
// A search spends most of its time waiting for memory. Blocks that were allocated one by one would
// be scattered among the patterns' terms, and these stay together on a few pages.

// Counts in units of four words. It's never 0.
pub type Block = i32

const unit = 4

// Blocks of up to this many units have a class for each size, and the rest for each power of two.
const largest_exact = 16

pub type Blocks {
  pub words: List<i32>,
  vacant: List<Block>,  // By class, the head of a chain of freed blocks, or 0.
}

pub fn Blocks.new() -> Blocks { Blocks { words: List.filled(unit, i32(0)), vacant: [] } }

// Where a block's first word is.
pub fn start_of(block: Block) -> Int { unit * Int(block) }

// Returns a block of at least this many words, which are 0.
pub fn Blocks.allocate(edit self, size: Int) -> Block {
  (class, units) = class_of(size)
  block = @vacant.get(class) else 0
  if block == 0 {
    added = i32(@words.size / unit)
    @words.grow_by(unit * units, 0)
    return added
  }

  @vacant[class] = @words[start_of(block)]
  @words[start_of(block)..][..size].fill(0)
  block
}

// The size has to be the one that the block was allocated with.
pub fn Blocks.free(edit self, block: Block, size: Int) {
  (class, _) = class_of(size)
  if class >= @vacant.size { @vacant.grow_to(class + 1, 0) }
  @words[start_of(block)] = @vacant[class]
  @vacant[class] = block
}

// Returns a size's class, and how many units its blocks have.
fn class_of(size: Int) -> (Int, Int) {
  units = size.ceil_div(unit)
  if units <= largest_exact { return (units, units) }

  bits = u64(units - 1).bit_width()
  (largest_exact + bits, 1 << bits)
}

// Counts the words of the blocks that haven't been freed, by going through those that have.
pub fn Blocks.words_in_use(self) -> Int {
  var units = @words.size / unit - 1
  for class, first in @vacant {
    var block = first
    while block != 0 {
      units -= if class <= largest_exact { class } else { 1 << (class - largest_exact) }
      block = @words[start_of(block)]
    }
  }

  unit * units
}
