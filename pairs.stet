// Finds the pairs of patterns that overlap, without trying every pair.
//
// A query for each pattern would be slow when the variables come early, since each would try every
// child there. So this reads two groups of patterns in step, and splits both by their symbols. A
// variable skips the whole of the other group's subtrees at once, and that group stays together.

import ./cursors { Cursor }
import ./graph { Checkpoint, Graph, Side }
import ./overlaps { have_overlap }
import ./shapes { Step, fresh, is_variable }
import ./symbols { Symbols }

// A pattern's place in the list.
type Id = i32

pub data Pair { newer: Id, older: Id }

// Two groups whose steps have agreed so far, so that any pair of one from each may overlap. They
// can have patterns in common. Each pair, with the older on the left, is in at most one task.
type Task { left: Group, right: Group, position: Size, checkpoint: Checkpoint }

// `step` is what these patterns ask of the other group at the task's position.
type Group { ids: List<Id>, step: Step }

// With this few pairs for each pattern, trying them is quicker than splitting the groups again.
const pairs_per_pattern = 2

// The patterns are oldest first, and their symbols all have codes. The pairs are sorted by their
// newer pattern, and then by their older one.
pub fn overlapping_pairs<S: Key + Copy + Owned>(
  edit graph: Graph<S>,
  symbols: Symbols<S>,
  patterns: [Side<S>],
) -> List<Pair> {
  start = graph.checkpoint()
  var cursors = patterns.map(pattern => Cursor.new(pattern.root))
  var pairs = List<Pair>(), pending = List<Task>()
  var left = List.filled_by(patterns.size, at => i32(at)), right = copy left, position: Size = 0
  loop {
    is_small = left.size * right.size <= pairs_per_pattern * (left.size + right.size)
    if is_small or cursors[left[0]].has_ended(position) {
      try_pairs(edit graph, patterns, left, right, edit pairs)
    } else {
      checkpoint = graph.checkpoint()
      split(
        left,
        right,
        id => graph.step(cursors[id].vertex(position)),
        (ours, theirs) => {
          pending.push(Task { left: ours, right: theirs, position, checkpoint })
        },
      )
    }

    task = pending.pop() else break
    graph.undo(task.checkpoint)
    left = task.left.ids.filter(
      id => cursors[id].follow(edit graph, symbols, task.position, task.right.step)
    )
    right = task.right.ids.filter(
      id => cursors[id].follow(edit graph, symbols, task.position, task.left.step)
    )
    position = task.position + 1
  }

  graph.undo(start)
  pairs.sort_by(pair => (pair.newer, pair.older))
  pairs
}

// Gives groups that between them have each pair whose steps may agree, just once.
fn split(left: [Id], right: [Id], step_of: fn(Id) -> Step, add: fn(take Group, take Group)) {
  (ours, theirs) = (left.group_by(step_of), right.group_by(step_of))
  for step, ids in ours {
    if is_variable(step) {
      add(Group { ids, step }, Group { ids: right, step: fresh })
    } else if theirs.get(step) is some(others) {
      add(Group { ids, step }, Group { ids: others, step })
    }
  }

  if theirs.get(fresh) is some(others) {
    with_symbols = left.filter(id => not is_variable(step_of(id)))
    add(Group { ids: with_symbols, step: fresh }, Group { ids: others, step: fresh })
  }
}

fn try_pairs<S: Key + Copy + Owned>(
  edit graph: Graph<S>,
  patterns: [Side<S>],
  left: [Id],
  right: [Id],
  edit pairs: List<Pair>,
) {
  for older in left {
    for newer in right {
      if older < newer and have_overlap(edit graph, patterns[older], patterns[newer]) {
        pairs.push(Pair { newer, older })
      }
    }
  }
}
