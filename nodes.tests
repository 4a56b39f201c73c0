import random
import ./blocks { words_in_use }

test "a node agrees with a Map as it fills and empties" (seed: u64) {
  var rng = random.new(seed), nodes = Nodes.new(), model = Map<Step, Link>()
  var node = nodes.add()
  steps = List.filled_by(40, at => if at < 5 { i32(-1 - at) } else { i32(rng.between(1, 1000)) })
  for turn in 1..400 {
    step = steps[rng.below(steps.size)]
    if rng.below(200) > turn {
      if model.has(step) {
        nodes.replace_child(node, step, i32(turn))
      } else {
        node = nodes.add_child(node, step, i32(turn))
      }

      model[step] = i32(turn)
    } else if model.swap_remove(step) is not none {
      node = nodes.remove_child(node, step)
    }

    var edges = List<Edge>()
    nodes.list_edges(node, edit edges)
    expect Map.of(edges, edge => (edge.step, edge.child)) == model and edges.size == model.size
    expect nodes.child_count(node) == model.size
    expect nodes.any_child(node) == (edges.first()?.child else nowhere)
    expect steps.all(other => nodes.child(node, other) == (model.get(other) else nowhere))
    expect nodes.symbol_child(node, unknown) == nowhere
    expect size_of(nodes.blocks, node) <= max(smallest_node, 16 * model.count((key, _) => key > 0))
  }

  nodes.free(node)
  expect words_in_use(nodes.blocks) == 0
}
