// Finds the pairs of patterns that overlap, without trying every pair.
//
// A query for each pattern would be slow when the variables come early, since each would try every
// child there. So this reads two groups of patterns in step, and splits both by their steps. A
// variable skips the whole of the other group's subtrees at once, and that group stays together. A
// repeat unifies two parts of each of its patterns, which rules some out and fills in others.
//
// The places can be read in any order, and more than once. So the steps that a task has taken are
// numbered by turn, and a repeat here points to an earlier turn and not to a position in a term.

part places

import random
import ./graph { Checkpoint, Graph, Side, VertexId }
import ./kinship { Kinship }
import ./overlaps { Tally }
import ./shapes { Step, first_position, fresh, is_repeat, is_variable, repeat }
import ./symbols { Symbols }

// A pattern's index in the list that's being searched.
pub type PatternId = i32

pub data Pair { newer: PatternId, older: PatternId }

// Two groups whose steps have agreed so far, so that any pair of one from each may overlap. They're
// either the same group, or have no pattern in common. Each pair is in at most one task.
type Task { left: Group, right: Group, place: Place, turn: Size, checkpoint: Checkpoint }

// The tasks that are left from one split. The last to be done takes the agenda without copying it.
type Fork { tasks: List<Task>, agenda: Agenda }

// `step` is what these patterns ask of the other group at the task's place.
type Group { ids: List<PatternId>, step: Step }

// A subtree that each of a task's patterns has. It's this many siblings after the vertex that the
// pattern's trail has at this turn.
type Place { turn: i32, offset: i32 }

// How far each pattern has been read.
type Readings<S: Key + Copy + Owned> {
  symbols: read Symbols<S>,
  patterns: [Side<S>],

  // A pattern's trail has its root, and then a vertex for each step. That's the first child if the
  // step went inside a symbol, and otherwise the subtree that it read.
  trails: List<List<VertexId>>,

  // Where each variable was first read, by its head. One may be left from another task.
  first_turns: List<Size>,

  // This only decides how soon the pairs are found, and its seed is fixed.
  rng: random.Rng,
}

// With this few pairs for each pattern, trying them is quicker than splitting the groups again.
const pairs_per_pattern = 8

// The patterns are oldest first, and their symbols all have codes. The pairs are sorted by their
// newer pattern, and then by their older one. This fails if their overlaps would be too large.
//
// A pair may be left out if `generalizations_of` gives one of its patterns for the other.
pub fn overlapping_pairs<S: Key + Copy + Owned>(
  edit graph: Graph<S>,
  symbols: Symbols<S>,
  patterns: [Side<S>],
  generalizations_of: fn(PatternId) -> Set<PatternId>,
) -> List<Pair> {
  start = graph.checkpoint()
  var readings = Readings {
    symbols,
    patterns,
    trails: patterns.map(pattern => [pattern.root]),
    first_turns: List.filled(graph.vertex_count(), 0),
    rng: random.new(0),
  }

  var pairs = List<Pair>(), forks = List<Fork>()
  var tally = Tally<S>.new(), kinship = Kinship.new(patterns.size)
  var left = List.filled_by(patterns.size, at => i32(at)), right = copy left, turn: Size = 1
  var agenda = Agenda { unread: [Place { turn: 0, offset: 0 }] }
  loop {
    if readings.should_split(left, right, turn)
        and readings.choose(edit graph, edit agenda, left, right, turn) is some(place) {
      checkpoint = graph.checkpoint()
      ours = readings.buckets(graph, left, place, turn)
      theirs = readings.buckets(graph, right, place, turn)
      var tasks = List<Task>()
      split(ours, theirs, left[0] == right[0], (one, other) => {
        tasks.push(Task { left: one, right: other, place, turn, checkpoint })
      })

      if not tasks.is_empty() { forks.push(Fork { tasks, agenda }) }
    } else {
      each_pair(left, right, (older, newer) => {
        if kinship.are_related(older, newer) { return }
        if not tally.admit(edit graph, patterns[older], patterns[newer]) { return }

        for id in [older, newer] { kinship.note_overlap(id, generalizations_of) }
        if not kinship.are_related(older, newer) { pairs.push(Pair { newer, older }) }
      })
    }

    var fork = forks.pop() else break
    task = fork.tasks.pop() else panic("a fork is dropped with its last task")
    graph.undo(task.checkpoint)
    left = readings.follow(edit graph, task.left.ids, task, task.right)
    right = readings.follow(edit graph, task.right.ids, task, task.left)
    turn = task.turn + 1
    should_split = readings.should_split(left, right, turn)
    if fork.tasks.is_empty() {
      agenda = take fork.agenda
    } else {
      agenda = if should_split { copy fork.agenda } else { Agenda { unread: [] } }
      forks.push(fork)
    }

    if should_split { agenda.advance(symbols, task) }
  }

  graph.undo(start)
  tally.finish()
  pairs.sort_by(pair => (pair.newer, pair.older))
  pairs
}

// Filling in variables can make a pattern exponentially long, or endless, so reading stops once it
// could have read two of them twice, as they were written.
fn Readings.should_split(self, left: [PatternId], right: [PatternId], turn: Size) -> Bool {
  left.size * right.size > pairs_per_pattern * (left.size + right.size)
    and turn <= 2 * @size_of_two(left, right)
}

fn Readings.size_of_two(self, left: [PatternId], right: [PatternId]) -> Int {
  @patterns[left[0]].size + @patterns[right[0]].size
}

fn Readings.vertex(self, id: PatternId, place: Place) -> VertexId {
  @trails[id][place.turn] + place.offset
}

// A pattern's own step at a place, given what has been unified in it.
fn Readings.step(edit self, graph: Graph<S>, id: PatternId, place: Place, turn: Size) -> Step {
  head = graph.head(@vertex(id, place))
  if graph.step(head) != fresh { return graph.step(head) }

  first = @first_turns[head]
  if 0 < first < turn and graph.head(@trails[id][first]) == head { return repeat(first) }

  @first_turns[head] = turn
  fresh
}

// Returns those of these patterns that can follow the other group's step.
fn Readings.follow(
  edit self,
  edit graph: Graph<S>,
  ids: [PatternId],
  task: Task,
  other: Group,
) -> List<PatternId> {
  from constants

  goes_inside = not is_variable(other.step) and @symbols.arity(other.step) > 0
  ids.filter(id => {
    here = @vertex(id, task.place)
    @trails[id].truncate(task.turn)
    @trails[id].push(if goes_inside { graph.children(here).start } else { here })
    if not is_repeat(other.step) { return true }

    first = @trails[id][first_position(other.step)]
    if graph.head(first) == graph.head(here) { return true }

    // A repeat may put a variable inside itself. Looking costs as much as the pattern's size, which
    // only pays if that could save trying as many pairs.
    graph.unify(first, here)
      and (@patterns[id].size >= other.ids.size or graph.size_of(@patterns[id].root) is not none)
  })
}

// A group's patterns, by their steps at one turn.
type Buckets {
  by_symbol: Map<Step, List<PatternId>> = Map(),
  by_variable: Map<Step, List<PatternId>> = Map(),
  with_symbols: List<PatternId> = [],
}

fn Readings.buckets(
  edit self,
  graph: Graph<S>,
  ids: [PatternId],
  place: Place,
  turn: Size,
) -> Buckets {
  var buckets = Buckets {}
  for id in ids {
    step = @step(graph, id, place, turn)
    if is_variable(step) {
      buckets.by_variable.get_or_insert(step, []).push(id)
    } else {
      buckets.by_symbol.get_or_insert(step, []).push(id)
      buckets.with_symbols.push(id)
    }
  }

  buckets
}

// Gives two groups at a time, which between them have each pair whose steps may agree, just once.
fn split(left: Buckets, right: Buckets, is_same: Bool, add: fn(take Group, take Group)) {
  for step, ids in left.by_symbol {
    if right.by_symbol.get(step) is some(others) {
      add(Group { ids, step }, Group { ids: others, step })
    }
  }

  for step, ids in left.by_variable {
    // A fresh variable asks nothing, so it needn't be kept apart from the symbols that are skipped.
    var skipped = copy right.with_symbols
    for other_step, others in right.by_variable {
      if other_step == fresh and not is_same {
        skipped.extend(others)
      } else if not is_same or other_step <= step {
        add(Group { ids: copy ids, step }, Group { ids: others, step: other_step })
      }
    }

    add(Group { ids, step }, Group { ids: skipped, step: fresh })
  }

  if is_same { return }

  for step, others in right.by_variable {
    add(Group { ids: copy left.with_symbols, step: fresh }, Group { ids: others, step })
  }
}

// Gives each pair of one pattern from each group, just once.
fn each_pair<E>(left: [PatternId], right: [PatternId], visit: fn(PatternId, PatternId) fails E)
    fails E {
  is_same = left.first() == right.first()
  for at, id in left {
    for other in if is_same { right[..at] } else { right } { visit(min(id, other), max(id, other)) }
  }
}
