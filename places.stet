// Chooses the place at which two groups of patterns are split next.
//
// Where some patterns have a variable and others a symbol, splitting puts each of them in several
// tasks, and a run of such places multiplies the work. So those wait for all the other places, and
// then go by how many pairs they rule out.

part of pairs

// The places that a task's patterns all have, and that may yet tell them apart.
type Agenda {
  unread: List<Place>,  // The next is last.
  postponed: List<Place> = [],

  // A variable passed over these, but a repeat may have filled it in since.
  skipped: List<Place> = [],
}

// Choosing looks at every place, which only pays with this many pairs for each.
const pairs_per_place = 32

// Sampling reads about this many nodes for each pattern, within these limits on its pairs.
const sampled_nodes_per_pattern = 4
const fewest_samples = 8
const most_samples = 64

// A sample is rough, so a place with this share of the most clashes counts as one of the best.
const near_best_percent = 75

// Notes what's left to read of the place that a task has just followed.
fn Agenda.advance<S: Key + Copy + Owned>(edit self, symbols: Symbols<S>, task: Task) {
  if task.left.step == fresh and task.right.step == fresh {
    @skipped.push(task.place)
  } else if not is_variable(task.left.step) {
    for child in reverse 0..symbols.arity(task.left.step) {
      @unread.push(Place { turn: i32(task.turn), offset: i32(child) })
    }
  }
}

// Takes the next place off the agenda, or returns none if there's none that might help.
fn Readings.choose(edit self, edit graph: Graph<S>, edit agenda: Agenda, groups: Groups) -> Place? {
  from constants

  Groups { left, right, turn } = groups
  count = agenda.unread.size + agenda.postponed.size + agenda.skipped.size
  is_small = left.size * right.size <= pairs_per_place * count
  while agenda.unread.pop() is some(place) {
    if is_small { return place }
    if @are_alike(graph, left, place, turn) and @are_alike(graph, right, place, turn) {
      return place
    }

    agenda.postponed.push(place)
  }

  clashes = @sample_clashes(edit graph, agenda.skipped + agenda.postponed, groups)
  most = clashes.max() else 0
  at = clashes.find_where(each => each > 0 and 100 * each >= near_best_percent * most)
    else agenda.skipped.size
  if at < agenda.skipped.size { return agenda.skipped.remove(at) }
  if agenda.postponed.is_empty() { return none }

  // The others are looked at again, since their variables may all end up in one group.
  place = agenda.postponed.remove(at - agenda.skipped.size)
  agenda.postponed.reverse()
  swap(edit agenda.unread, edit agenda.postponed)
  place
}

// Whether these patterns all have symbols at a place, or all have the same variable's step.
fn Readings.are_alike(
  edit self,
  graph: Graph<S>,
  ids: [PatternId],
  place: Place,
  turn: Size,
) -> Bool {
  first = @step(graph, ids[0], place, turn)
  ids.all(id => {
    step = @step(graph, id, place, turn)
    step == first or not (is_variable(step) or is_variable(first))
  })
}

// Counts how many of some random pairs clash at each place, however far below it. The places that
// agree stay unified, so a repeat counts too.
fn Readings.sample_clashes(
  edit self,
  edit graph: Graph<S>,
  places: [Place],
  groups: Groups,
) -> List<Int> {
  from constants

  Groups { left, right, .. } = groups
  var clashes = List.filled(places.size, 0)
  start = graph.checkpoint()
  affordable = sampled_nodes_per_pattern * (left.size + right.size) / @size_of_two(groups)
  for _ in 0..affordable.clamp(fewest_samples, most_samples) {
    (one, other) = (left[@rng.below(left.size)], right[@rng.below(right.size)])
    for at, place in places {
      before = graph.checkpoint()
      if not graph.unify(@vertex(one, place), @vertex(other, place)) {
        clashes[at] += 1
        graph.undo(before)
      }
    }

    graph.undo(start)
  }

  clashes
}
