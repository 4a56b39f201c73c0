// Finds the pairs of patterns that overlap, without trying every pair.
//
// A query for each pattern would be slow when the variables come early, since each would try every
// child there. So this reads two groups of patterns in step, and splits both by their steps. A
// variable skips the whole of the other group's subtrees at once, and that group stays together. A
// repeat unifies two parts of each of its patterns, which rules some out and fills in others.

import ./cursors { Cursor }
import ./graph { Checkpoint, Graph, Side }
import ./overlaps { have_overlap }
import ./shapes { Step, fresh, is_repeat, is_variable, repeat }
import ./symbols { Symbols }

// A pattern's place in the list.
type Id = i32

pub data Pair { newer: Id, older: Id }

// Two groups whose steps have agreed so far, so that any pair of one from each may overlap. Each
// pair, with the older on the left, is in at most one task. A pattern can be in both groups, since
// then it's only asked to follow its own steps.
type Task { left: Group, right: Group, position: Size, checkpoint: Checkpoint }

// `step` is what these patterns ask of the other group at the task's position.
type Group { ids: List<Id>, step: Step }

// How far each pattern has been read.
type Readings<S: Key + Copy + Owned> {
  symbols: read Symbols<S>,
  patterns: [Side<S>],
  cursors: List<Cursor>,

  // Where each variable was first read, by its head. One may be left from another task.
  first_positions: List<Size>,
}

// With this few pairs for each pattern, trying them is quicker than splitting the groups again.
const pairs_per_pattern = 2

// The patterns are oldest first, and their symbols all have codes. The pairs are sorted by their
// newer pattern, and then by their older one.
pub fn overlapping_pairs<S: Key + Copy + Owned>(
  edit graph: Graph<S>,
  symbols: Symbols<S>,
  patterns: [Side<S>],
) -> List<Pair> {
  start = graph.checkpoint()
  var readings = Readings {
    symbols,
    patterns,
    cursors: patterns.map(pattern => Cursor.new(pattern.root)),
    first_positions: List.filled(graph.vertex_count(), 0),
  }

  var pairs = List<Pair>(), pending = List<Task>()
  var left = List.filled_by(patterns.size, at => i32(at)), right = copy left, position: Size = 0
  loop {
    if readings.should_split(left, right, position) {
      checkpoint = graph.checkpoint()
      split(
        left,
        right,
        id => readings.step(graph, id, position),
        (ours, theirs) => {
          pending.push(Task { left: ours, right: theirs, position, checkpoint })
        },
      )
    } else {
      try_pairs(edit graph, patterns, left, right, edit pairs)
    }

    task = pending.pop() else break
    graph.undo(task.checkpoint)
    left = readings.follow(edit graph, task.left.ids, task.position, task.right)
    right = readings.follow(edit graph, task.right.ids, task.position, task.left)
    position = task.position + 1
  }

  graph.undo(start)
  pairs.sort_by(pair => (pair.newer, pair.older))
  pairs
}

// Filling in variables can make a pattern exponentially long, or endless, so reading stops once it
// has gone as far as two of them were written.
fn Readings.should_split(self, left: [Id], right: [Id], position: Size) -> Bool {
  left.size * right.size > pairs_per_pattern * (left.size + right.size)
    and not @cursors[left[0]].has_ended(position)
    and position < @patterns[left[0]].size + @patterns[right[0]].size
}

// A pattern's own step at a position, given what has been unified in it.
fn Readings.step(edit self, graph: Graph<S>, id: Id, position: Size) -> Step {
  head = graph.head(@cursors[id].vertex(position))
  if graph.step(head) != fresh { return graph.step(head) }

  first = @first_positions[head]
  if first < position and graph.head(@cursors[id].vertex(first)) == head { return repeat(first) }

  @first_positions[head] = position
  fresh
}

// Returns those of these patterns that can follow the other group's step.
fn Readings.follow(
  edit self,
  edit graph: Graph<S>,
  ids: [Id],
  position: Size,
  other: Group,
) -> List<Id> {
  from constants

  ids.filter(id => {
    if not @cursors[id].follow(edit graph, @symbols, position, other.step) { return false }

    // A repeat may put a variable inside itself. Looking costs as much as the pattern's size, which
    // only pays if that could save trying as many pairs.
    should_look = is_repeat(other.step) and @patterns[id].size < other.ids.size
    not should_look or graph.size_of(@patterns[id].root) is not none
  })
}

// Gives groups that between them have each pair whose steps may agree, just once.
fn split(left: [Id], right: [Id], step_of: fn(Id) -> Step, add: fn(take Group, take Group)) {
  (ours, theirs) = (left.group_by(step_of), right.group_by(step_of))
  for step, ids in ours {
    if is_variable(step) {
      without_repeats = right.filter(id => not is_repeat(step_of(id)))
      add(Group { ids, step }, Group { ids: without_repeats, step: fresh })
      for other_step, others in theirs {
        if is_repeat(other_step) {
          add(Group { ids, step }, Group { ids: others, step: other_step })
        }
      }
    } else if theirs.get(step) is some(others) {
      add(Group { ids, step }, Group { ids: others, step })
    }
  }

  for step, others in theirs {
    if is_variable(step) {
      with_symbols = left.filter(id => not is_variable(step_of(id)))
      add(Group { ids: with_symbols, step: fresh }, Group { ids: others, step })
    }
  }
}

fn try_pairs<S: Key + Copy + Owned>(
  edit graph: Graph<S>,
  patterns: [Side<S>],
  left: [Id],
  right: [Id],
  edit pairs: List<Pair>,
) {
  for older in left {
    for newer in right {
      if older < newer and have_overlap(edit graph, patterns[older], patterns[newer]) {
        pairs.push(Pair { newer, older })
      }
    }
  }
}
