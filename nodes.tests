import random

test "a node agrees with a Map as it fills and empties" (seed: u64) {
  var rng = random.new(seed), node = Node.new(), model = Map<Step, Link>()
  steps = List.filled_by(40, at => if at < 5 { i32(-1 - at) } else { i32(rng.between(1, 1000)) })
  for turn in 1..400 {
    step = steps[rng.below(steps.size)]
    if rng.below(200) > turn {
      node.set_child(step, i32(turn))
      model[step] = i32(turn)
    } else if model.swap_remove(step) is not none {
      node.remove_child(step)
    }

    var children = Map<Step, Link>()
    node.each_child(edge => children[edge.step] = edge.link)
    expect children == model and node.child_count() == model.size
    expect steps.all(other => node.child(other) == (model.get(other) else nowhere))
    expect node.symbol_child(unknown) == nowhere
    expect node.slots <= 8 * node.symbol_count
  }
}
