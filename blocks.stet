// Hands out small blocks of words from one list.
//
// A search spends most of its time waiting for memory. Blocks that were allocated one by one would
// be scattered among the patterns' terms, and these stay together on a few pages.

part proofs/blocks

// Counts in units of four words. It's never 0.
pub type Block = i32

const unit = 4

// Blocks of up to this many units have a class for each size, and the rest for each power of two.
const largest_exact = 16

// The words of each block that's in use.
pub type Contents = SpecMap<Block, List<i32>>

pub type Blocks {
  pub readonly words: List<i32>,
  vacant: List<Block>,  // By class, the head of a chain of freed blocks, or 0.
  pub readonly held: ProofOnly<Contents>,
  classes: ProofOnly<Classes>,
}
  claim not @held.has(0)
  claim are_apart(@words.size, @classes)
  claim hold(@words, @classes, @held)
  claim are_chained(@words, @vacant, @classes, @held)

pub fn Blocks.new() -> Blocks {
  claim every block: Block { not result.held.has(block) }

  Blocks {
    words: List.filled(unit, i32(0)),
    vacant: [],
    held: proof_only(SpecMap<Block, List<i32>>()),
    classes: proof_only(SpecMap<Block, Int>()),
  }
}

// Where a block's first word is.
pub fn start_of(block: Block) -> Int { unit * Int(block) }

internal inline fn Blocks.get(self, block: Block, offset: Int) -> i32 {
  proved require @held.has(block) and 0 <= offset < @held[block].size
  claim result == @held[block][offset]

  @words[start_of(block) + offset]
}

// Returns all of a block's words from this offset on, given how many those are.
internal inline fn Blocks.tail(self, block: Block, offset: Size, count: Int) -> [i32] {
  proved require @held.has(block) and offset + count == @held[block].size and count >= 0
  claim result == @held[block][offset..]

  @words[start_of(block) + offset..][..count]
}

internal fn Blocks.set(edit self, block: Block, offset: Int, word: i32) {
  proved require @held.has(block) and 0 <= offset < @held[block].size
  claim identical(
    @held,
    (old @held).with_entry(block, (old @held)[block].with_item_at(offset, word)),
  )

  @words[start_of(block) + offset] = word
  @held = proof_only(@held.with_entry(block, @held[block].with_item_at(offset, word)))
  proof write_keeps_layout(old @words, @words, @vacant, @classes, old @held, block, @held[block])
}

// Replaces all of a block's words from this offset on.
internal fn Blocks.set_tail(edit self, block: Block, offset: Size, tail: [i32]) {
  proved require @held.has(block) and offset + tail.size == @held[block].size
  claim identical(@held, (old @held).with_entry(block, (old @held)[block][..offset] + tail))

  @words[start_of(block) + offset..][..tail.size].copy_from(tail)
  @held = proof_only(@held.with_entry(block, @held[block][..offset] + tail))
  proof write_keeps_layout(old @words, @words, @vacant, @classes, old @held, block, @held[block])
}

// Returns a block of this many words, which are 0.
internal fn Blocks.allocate(edit self, size: Size) -> Block {
  proved require size > 0
  claim result > 0 and not (old @held).has(result)
  claim identical(@held, (old @held).with_entry(result, zeros(size)))

  (class, units) = class_of(size)
  block = @vacant.get(class) else 0
  if block == 0 {
    added = i32(@words.size / unit)
    @words.grow_by(unit * units, 0)
    @classes = proof_only(@classes.with_entry(added, class))
    @held = proof_only(@held.with_entry(added, zeros(size)))
    return added
  }

  @vacant[class] = @words[start_of(block)]
  @words[start_of(block)..][..size].fill(0)
  @held = proof_only(@held.with_entry(block, zeros(size)))
  block
}

internal fn Blocks.free(edit self, block: Block, size: Size) {
  proved require @held.has(block) and size == @held[block].size
  claim identical(@held, (old @held).without(block))

  (class, _) = class_of(size)
  if class >= @vacant.size { @vacant.grow_to(class + 1, 0) }
  @words[start_of(block)] = @vacant[class]
  @vacant[class] = block
  @held = proof_only(@held.without(block))
}

// Returns a size's class, and how many units its blocks have.
fn class_of(size: Size) -> (Int, Int) {
  claim result.0 == class_for(size) and result.1 == units_in(result.0) and size <= unit * result.1

  units = size.ceil_div(unit)
  if units <= largest_exact { return (units, units) }

  bits = u64(units - 1).bit_width()
  (largest_exact + bits, 1 << bits)
}

pub spec fn zeros(size: Size) -> [i32] {
  claim result.size == size and every i in 0..size { result[i] == 0 }

  if size == 0 { [] } else { zeros(size - 1) + [i32(0)] }
}
