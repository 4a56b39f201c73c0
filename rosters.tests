import random
import ./marks { passes_for }

fn random_marks(edit rng: random.Rng, rarity: Int) -> Marks {
  var marks = [u8(0); column_count]
  for edit mark in marks {
    mark = if rng.below(rarity) == 0 { u8(rng.between(1, 2)) } else { 0 }
  }

  marks[live_column] = 1
  marks
}

test "a scan agrees with a list, as a roster fills and empties" (seed: u64) {
  var rng = random.new(seed), rosters = Rosters.new(), model = List<(Member, Marks)>()
  for turn in 0..500 {
    if turn < 200 and rng.below(8) > 0 {
      model.push(
        (Member { leaf: Leaf { key: 1, id: i32(turn) }, specificity: 1 }, random_marks(edit rng, 1))
      )
      rosters.add(7, model[model.size - 1].0, model[model.size - 1].1, turn)
    } else if not model.is_empty() {
      rosters.remove(7, model.remove(rng.below(model.size)).0.leaf.id)
    }

    if turn % 10 != 0 { continue }

    wanted = random_marks(edit rng, 8)
    expect rosters.scan(7, wanted)
      == model.filter(row => passes_for(row.1, wanted)).map(row => row.0)
    expect rosters.size_of(7) == model.size
    expect (rosters.by_root.get(7)?.members.size else 0) <= 4 * model.size
  }

  expect rosters.by_root.is_empty()
}

type Specificity = i32 where 0 <= it < 6

test "members are sorted by specificity, and ties keep their order" (ranks: List<Specificity>) {
  members = List.filled_by(ranks.size, at => Member {
    leaf: Leaf { key: 1, id: i32(at) },
    specificity: ranks[at],
  })

  expect most_specific_first(members, Rosters.new().listings)
    == members.sorted_by(member => (-member.specificity, member.leaf.id))
}
