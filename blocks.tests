type Change = allocate(u8) | free(u8)

test "blocks start empty, don't overlap, and are used again" (changes: List<Change>) {
  var blocks = Blocks.new(), held = List<(Block, Int)>()
  for change in changes {
    match change {
      :allocate(less_one) => {
        size = Int(less_one) + 1
        block = blocks.allocate(size)
        expect blocks.words[start_of(block)..][..size].all(word => word == 0)
        blocks.set_tail(block, 0, List.filled(size, block))
        held.push((block, size))
      }
      :free(pick) => if not held.is_empty() {
        (block, size) = held.remove(pick % held.size)
        blocks.free(block, size)
      }
    }

    for (block, size) in held {
      expect blocks.words[start_of(block)..][..size].all(word => word == block)
    }
  }

  room = blocks.words.size
  for (block, size) in held { blocks.free(block, size) }
  expect words_in_use(blocks) == 0
  for (_, size) in held { _ = blocks.allocate(size) }
  expect blocks.words.size == room
}
