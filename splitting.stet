// Narrows all the pairs of patterns down to those that may overlap.
//
// A query for each pattern would be slow when the variables come early, since each would try every
// child there. So this reads two groups of patterns in step, and splits both by their steps. A
// variable skips the whole of the other group's subtrees at once, and that group stays together. A
// repeat unifies two parts of each of its patterns, which rules some out and fills in others.
//
// The places can be read in any order, and more than once. So the steps that a task has taken are
// numbered by turn, and a repeat here points to an earlier turn and not to a position in a term.

part of pairs

// Two groups whose steps have agreed before this turn, so that any pair of one from each may
// overlap. They're either the same group, or have no pattern in common.
type Groups { left: List<PatternId>, right: List<PatternId>, turn: Size }

// Two groups that are still to follow each other's steps at a place, from the graph's state at
// `checkpoint`. Each pair is in at most one task.
type Task { left: Group, right: Group, place: Place, turn: Size, checkpoint: Checkpoint }

// The tasks that are waiting, by the split that made them. The latest is done first.
type Backlog { forks: List<Fork> = [] }

// The tasks that are left from one split, and the agenda that each of them starts from.
type Fork { tasks: List<Task>, agenda: Agenda }

// `step` is what these patterns ask of the other group at the task's place.
type Group { ids: List<PatternId>, step: Step }

// A subtree that each of a task's patterns has. It's this many siblings after the vertex that the
// pattern's trail has at this turn.
type Place { turn: i32, offset: i32 }

// How far each pattern has been read.
type Readings<S: Key + Copy + Owned> {
  symbols: read Symbols<S>,
  patterns: [Side<S>],

  // A pattern's trail has its root, and then a vertex for each step. That's the first child if the
  // step went inside a symbol, and otherwise the subtree that it read.
  trails: List<List<VertexId>>,

  // Where each variable was first read, by its head. One may be left from another task.
  first_turns: List<Size>,

  // This only decides how soon the pairs are found, and its seed is fixed.
  rng: random.Rng,
}

// With this few pairs for each pattern, trying them is quicker than splitting the groups again.
const pairs_per_pattern = 8

// Visits each pair that may overlap, just once. The graph then has only merges that unifying the
// pair would make anyway, and in the end it's left as it was.
fn each_candidate<S: Key + Copy + Owned, E>(
  edit graph: Graph<S>,
  symbols: Symbols<S>,
  patterns: [Side<S>],
  visit: fn(edit Graph<S>, Pair) fails E,
) fails E {
  start = graph.checkpoint()
  var readings = Readings {
    symbols,
    patterns,
    trails: patterns.map(pattern => [pattern.root]),
    first_turns: List.filled(graph.vertex_count(), 0),
    rng: random.new(0),
  }

  everyone = List.filled_by(patterns.size, at => i32(at))
  var groups = Groups { left: copy everyone, right: everyone, turn: 1 }
  var agenda = Agenda { unread: [Place { turn: 0, offset: 0 }] }, backlog = Backlog {}
  loop {
    if readings.should_split(groups)
        and readings.choose(edit graph, edit agenda, groups) is some(place) {
      backlog.add(readings.split_at(graph, groups, place), agenda)
    } else {
      groups.each_pair(pair => visit(edit graph, pair))
    }

    task = backlog.next_task() else break
    groups = readings.begin(edit graph, task)

    // An agenda may be long, so it isn't copied for groups that won't be split.
    agenda = if readings.should_split(groups) {
      backlog.agenda_for(symbols, task)
    } else {
      Agenda { unread: [] }
    }
  }

  graph.undo(start)
}

// Groups that aren't the same have no pattern in common, so their first ones settle this.
fn Groups.are_same(self) -> Bool { @left.first() == @right.first() }

// Gives each pair of one pattern from each group, just once.
fn Groups.each_pair<E>(self, visit: fn(Pair) fails E) fails E {
  are_same = @are_same()
  for at, id in @left {
    for other in if are_same { @right[..at] } else { @right[..] } {
      visit(Pair { newer: max(id, other), older: min(id, other) })
    }
  }
}

fn Backlog.add(edit self, take tasks: List<Task>, take agenda: Agenda) {
  @forks.push(Fork { tasks, agenda })
}

// The task's fork stays on top, even if it's now empty, so that `agenda_for` can find it.
fn Backlog.next_task(edit self) -> Task? {
  while not @forks.is_empty() {
    if @forks[@forks.size - 1].tasks.pop() is some(task) { return task }
    _ = @forks.pop()
  }

  none
}

// Gives the agenda for the task that was just taken. A fork's last task gets it without a copy.
fn Backlog.agenda_for<S: Key + Copy + Owned>(edit self, symbols: Symbols<S>, task: Task) -> Agenda {
  edit fork = @forks[@forks.size - 1]
  var agenda = if fork.tasks.is_empty() {
    replace(edit fork.agenda, Agenda { unread: [] })
  } else {
    copy fork.agenda
  }

  agenda.advance(symbols, task)
  agenda
}

// Filling in variables can make a pattern exponentially long, or endless, so reading stops once it
// could have read two of them twice, as they were written.
fn Readings.should_split(self, groups: Groups) -> Bool {
  Groups { left, right, turn } = groups
  left.size * right.size > pairs_per_pattern * (left.size + right.size)
    and turn <= 2 * @size_of_two(groups)
}

fn Readings.size_of_two(self, groups: Groups) -> Int {
  @patterns[groups.left[0]].size + @patterns[groups.right[0]].size
}

// Shares out the groups' pairs among tasks, and leaves out those whose steps clash at this place.
fn Readings.split_at(edit self, graph: Graph<S>, groups: Groups, place: Place) -> List<Task> {
  from constants

  checkpoint = graph.checkpoint()
  ours = @buckets(graph, groups.left, place, groups.turn)
  theirs = @buckets(graph, groups.right, place, groups.turn)
  var tasks = List<Task>()
  pair_buckets(ours, theirs, groups.are_same(), (left, right) => {
    tasks.push(Task { left, right, place, turn: groups.turn, checkpoint })
  })

  tasks
}

// Takes the graph back to the task's split, and has each of its groups follow the other's step.
fn Readings.begin(edit self, edit graph: Graph<S>, task: Task) -> Groups {
  from constants

  graph.undo(task.checkpoint)
  Groups {
    left: @follow(edit graph, task.left.ids, task, task.right),
    right: @follow(edit graph, task.right.ids, task, task.left),
    turn: task.turn + 1,
  }
}

fn Readings.vertex(self, id: PatternId, place: Place) -> VertexId {
  @trails[id][place.turn] + place.offset
}

// A pattern's own step at a place, given what has been unified in it.
fn Readings.step(edit self, graph: Graph<S>, id: PatternId, place: Place, turn: Size) -> Step {
  head = graph.head(@vertex(id, place))
  if graph.step(head) != fresh { return graph.step(head) }

  first = @first_turns[head]
  if 0 < first < turn and graph.head(@trails[id][first]) == head { return repeat(first) }

  @first_turns[head] = turn
  fresh
}

// Returns those of these patterns that can follow the other group's step.
fn Readings.follow(
  edit self,
  edit graph: Graph<S>,
  ids: [PatternId],
  task: Task,
  other: Group,
) -> List<PatternId> {
  from constants

  goes_inside = not is_variable(other.step) and @symbols.arity(other.step) > 0
  ids.filter(id => {
    here = @vertex(id, task.place)
    @trails[id].truncate(task.turn)
    @trails[id].push(if goes_inside { graph.children(here).start } else { here })
    if not is_repeat(other.step) { return true }

    first = @trails[id][first_position(other.step)]
    if graph.head(first) == graph.head(here) { return true }

    // A repeat may put a variable inside itself. Looking costs as much as the pattern's size, which
    // only pays if that could save trying as many pairs.
    graph.unify(first, here)
      and (@patterns[id].size >= other.ids.size or graph.size_of(@patterns[id].root) is not none)
  })
}

// A group's patterns, by their steps at one turn.
type Buckets {
  by_symbol: Map<Step, List<PatternId>> = Map(),
  by_variable: Map<Step, List<PatternId>> = Map(),
  with_symbols: List<PatternId> = [],
}

fn Readings.buckets(
  edit self,
  graph: Graph<S>,
  ids: [PatternId],
  place: Place,
  turn: Size,
) -> Buckets {
  var buckets = Buckets {}
  for id in ids {
    step = @step(graph, id, place, turn)
    if is_variable(step) {
      buckets.by_variable.get_or_insert(step, []).push(id)
    } else {
      buckets.by_symbol.get_or_insert(step, []).push(id)
      buckets.with_symbols.push(id)
    }
  }

  buckets
}

// Gives two groups at a time, which between them have each pair whose steps may agree, just once.
fn pair_buckets(left: Buckets, right: Buckets, are_same: Bool, add: fn(take Group, take Group)) {
  for step, ids in left.by_symbol {
    if right.by_symbol.get(step) is some(others) {
      add(Group { ids, step }, Group { ids: others, step })
    }
  }

  for step, ids in left.by_variable {
    // A fresh variable asks nothing, so it needn't be kept apart from the symbols that are skipped.
    var skipped = copy right.with_symbols
    for other_step, others in right.by_variable {
      if other_step == fresh and not are_same {
        skipped.extend(others)
      } else if not are_same or other_step <= step {
        add(Group { ids: copy ids, step }, Group { ids: others, step: other_step })
      }
    }

    add(Group { ids, step }, Group { ids: skipped, step: fresh })
  }

  if are_same { return }

  for step, others in right.by_variable {
    add(Group { ids: copy left.with_symbols, step: fresh }, Group { ids: others, step })
  }
}
