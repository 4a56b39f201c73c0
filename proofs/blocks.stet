// Says how blocks lie in the list of words, so that a write to one is known to leave the rest
// alone.

part of blocks

// The class of each block that has been cut from the list, whether it's in use or has been freed.
type Classes = SpecMap<Block, Int>

spec fn class_for(size: Size) -> Int {
  opaque

  units = size.ceil_div(unit)
  if units <= largest_exact { units } else { largest_exact + u64(units - 1).bit_width() }
}

spec fn units_in(class: Int) -> Int {
  opaque

  if class <= largest_exact { class } else { 1 << (class - largest_exact) }
}

spec fn are_apart(word_count: Int, classes: Classes) -> Bool {
  word_count % unit == 0
    and word_count > 0
    and (every block, class in classes {
      block > 0 and units_in(class) > 0 and unit * (block + units_in(class)) <= word_count
    })
    and every block, class in classes {
      every other, _ in classes { other <= block or other >= block + units_in(class) }
    }
}

spec fn hold(words: [i32], classes: Classes, held: Contents) -> Bool {
  every block, contents in held {
    classes.has(block)
      and contents.size <= unit * units_in(classes[block])
      and classes[block] == class_for(contents.size)
      and lies_at(words, unit * block, contents)
  }
}

spec fn lies_at(words: [i32], start: Int, contents: [i32]) -> Bool {
  0 <= start <= words.size - contents.size
    and every i in 0..contents.size { contents[i] == words[start + i] }
}

// Each chain has only freed blocks of its own class, and nothing is linked to twice.
spec fn are_chained(words: [i32], vacant: [Block], classes: Classes, held: Contents) -> Bool {
  (every class in 0..vacant.size {
    vacant[class] == 0 or (classes.get(vacant[class]) == class and not held.has(vacant[class]))
  })
    and (every block, class in classes {
      next = first_word(words, block)
      if not held.has(block) {
        0 <= class < vacant.size
          and (next == 0
            or (classes.get(next) == class and not held.has(next) and next != vacant[class]))
      }
    })
    and every block, _ in classes {
      every other, _ in classes {
        if block != other and not held.has(block) and not held.has(other) {
          first_word(words, block) == 0 or first_word(words, block) != first_word(words, other)
        }
      }
    }
}

spec fn first_word(words: [i32], block: Block) -> i32 { words.get(unit * block) else 0 }

proof fn write_keeps_layout(
  before: [i32],
  words: [i32],
  vacant: [Block],
  classes: Classes,
  held: Contents,
  block: Block,
  contents: List<i32>,
) {
  require are_apart(before.size, classes), hold(before, classes, held)
  require are_chained(before, vacant, classes, held)
  require held.has(block) and held[block].size == contents.size and words.size == before.size
  require lies_at(words, unit * block, contents)
  require every i in 0..words.size {
    0 <= i - unit * block < contents.size or words[i] == before[i]
  }

  claim hold(words, classes, held.with_entry(block, contents))
  claim are_chained(words, vacant, classes, held.with_entry(block, contents))
}
