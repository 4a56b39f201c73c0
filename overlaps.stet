// Works out the overlap of two terms, which is their most general common instance.

import ./graph { Graph, Side, VertexId }
import ./patterntree { OverlapTooLarge }
import ./symbols { Symbols }
import ./terms { Bindings, Term }

// An overlap can have this many nodes, or as many as its two terms have together.
const max_nodes = 1_000_000
const too_large_alone: LogLine = "the overlap of two terms would have more than a million nodes"

// One with more than this many times its two terms' nodes is swollen. One call's swollen overlaps
// can have this many nodes together.
const max_growth = 10
const max_swollen_nodes = 5_000_000

const too_large_together: LogLine =
  "one call's swollen overlaps would have more than five million nodes together"

// The variables of `term` are named 1, 2 and so on, in the order that they first appear.
pub type Overlap<S: Key + Copy + Owned> {
  pub readonly term: Term<S>,
  left: Subtrees<S>,
  right: Subtrees<S>,
}

type Subtrees<S: Key + Copy + Owned> = List<(Text, Term<S>)>

// Gives what each variable of the left term stands for in the overlap.
pub fn Overlap.left_bindings(self) -> Bindings<S> { lend(@left) }

// Gives what each variable of the right term stands for in the overlap.
pub fn Overlap.right_bindings(self) -> Bindings<S> { lend(@right) }

fn lend<S: Key + Copy + Owned>(subtrees: Subtrees<S>) -> Bindings<S> {
  var bindings = Bindings<S>()
  bindings.reserve(subtrees.size)
  for (name, subtree) in subtrees { bindings.put(name, subtree) }

  bindings
}

pub fn overlap_of<S: Key + Copy + Owned>(left: Term<S>, right: Term<S>) -> Overlap<S>? {
  var (graph, ours, theirs) = graph_of(left, right)
  if overlap_size(edit graph, ours, theirs) is none { return none }

  write_overlap(edit graph, ours, theirs)
}

// Says which limit an `OverlapTooLarge` passed. That has only its two terms, and programs build and
// compare it by those, so it can't be given a field for this. But a pair is only blamed for the
// limit together if it isn't too large by itself, so measuring it again tells which it was.
pub fn describe_failure<S: Key + Copy + Owned>(failure: OverlapTooLarge<S>) -> LogLine {
  var (graph, left, right) = graph_of(failure.left, failure.right)
  _ = overlap_size(edit graph, left, right) catch _ { return too_large_alone }
  too_large_together
}

// Makes a graph for two terms that come from no index.
fn graph_of<S: Key + Copy + Owned>(left: Term<S>, right: Term<S>) -> (Graph<S>, Side<S>, Side<S>) {
  // With no codes, the graph compares the symbols themselves.
  symbols = Symbols<S>.new()
  var graph = Graph<S>.new()
  (ours, theirs) = (graph.add(symbols, left), graph.add(symbols, right))
  (graph, ours, theirs)
}

// Counts the nodes of the sides' overlap, if they have one, and fails if it's too large by itself.
// This writes nothing out, and leaves the graph as it was.
pub fn overlap_size<S: Key + Copy + Owned>(
  edit graph: Graph<S>,
  left: Side<S>,
  right: Side<S>,
) -> Int? {
  before = graph.checkpoint()
  measured = if graph.unify(left.root, right.root) { graph.size_of(left.root) } else { none }
  graph.undo(before)

  size = try measured
  if size > max(max_nodes, left.size + right.size) {
    fail OverlapTooLarge { left: left.term, right: right.term }
  }

  size
}

// Adds up one call's swollen overlaps. Passing the limit doesn't fail until `finish`, since a later
// overlap that's too large by itself takes precedence.
pub type Tally<S: Key + Copy + Owned> {
  swollen_nodes: Int = 0,
  failure: OverlapTooLarge<S>? = none,
}

pub fn Tally.new() -> Tally<S> { Tally {} }

// Returns whether the sides have an overlap to write out, which none do once the limit is passed.
pub fn Tally.admit(edit self, edit graph: Graph<S>, left: Side<S>, right: Side<S>) -> Bool {
  size = overlap_size(edit graph, left, right) else return false
  if @failure is not none { return false }

  if size > max_growth * (left.size + right.size) { @swollen_nodes += size }
  if @swollen_nodes > max_swollen_nodes {
    @failure = OverlapTooLarge { left: left.term, right: right.term }
  }

  @failure is none
}

pub fn Tally.finish(take self) {
  if take @failure is some(failure) { fail failure }
}

pub fn write_overlap_term<S: Key + Copy + Owned>(
  edit graph: Graph<S>,
  left: Side<S>,
  right: Side<S>,
) -> Term<S> {
  write_unified(edit graph, left, right, (unified, edit numbered) => {
    unified.write(left.root, edit numbered)
  })
}

pub fn write_overlap<S: Key + Copy + Owned>(
  edit graph: Graph<S>,
  left: Side<S>,
  right: Side<S>,
) -> Overlap<S> {
  // One side's variables stand for separate parts of the overlap, so their subtrees are no larger.
  write_unified(edit graph, left, right, (unified, edit numbered) => Overlap {
    term: unified.write(left.root, edit numbered),
    left: left.variables.map((name, id) => (copy name, unified.write(id, edit numbered))),
    right: right.variables.map((name, id) => (copy name, unified.write(id, edit numbered))),
  })
}

// Calls `write` while the sides are unified, with no variables numbered yet, and then leaves the
// graph as it was. The sides must have an `overlap_size`.
fn write_unified<S: Key + Copy + Owned, Written: Owned>(
  edit graph: Graph<S>,
  left: Side<S>,
  right: Side<S>,
  write: fn(Graph<S>, edit Map<VertexId, Text>) -> Written,
) -> Written {
  before = graph.checkpoint()
  if not graph.unify(left.root, right.root) { panic("the sides overlap") }

  var numbered = Map<VertexId, Text>()
  written = write(graph, edit numbered)
  graph.undo(before)
  written
}
