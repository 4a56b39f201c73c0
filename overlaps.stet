// Works out the overlap of two terms, which is their most general common instance.

import ./graph { Graph, Side, VertexId }
import ./patterntree { OverlapTooLarge }
import ./symbols { Symbols }
import ./terms { Bindings, Term }

// An overlap can have this many nodes, or as many as its two terms have together.
const max_nodes = 1_000_000

// One with more than this many times its two terms' nodes is swollen. One call's swollen overlaps
// can have this many nodes together.
const max_growth = 10
const max_swollen_nodes = 5_000_000

// The variables of `term` are named 1, 2 and so on, in the order that they first appear.
pub type Overlap<S: Key + Copy + Owned> {
  pub readonly term: Term<S>,
  left: Subtrees<S>,
  right: Subtrees<S>,
}

type Subtrees<S: Key + Copy + Owned> = List<(Text, Term<S>)>

// Gives what each variable of the left term stands for in the overlap.
pub fn Overlap.left_bindings(self) -> Bindings<S> { lend(@left) }

// Gives what each variable of the right term stands for in the overlap.
pub fn Overlap.right_bindings(self) -> Bindings<S> { lend(@right) }

fn lend<S: Key + Copy + Owned>(subtrees: Subtrees<S>) -> Bindings<S> {
  var bindings = Bindings<S>()
  bindings.reserve(subtrees.size)
  for (name, subtree) in subtrees { bindings.put(name, subtree) }

  bindings
}

pub fn overlap_of<S: Key + Copy + Owned>(left: Term<S>, right: Term<S>) -> Overlap<S>? {
  // With no codes, the graph compares the symbols themselves.
  symbols = Symbols<S>.new()
  var graph = Graph<S>.new()
  sides = (graph.add(symbols, left), graph.add(symbols, right))
  if overlap_size(edit graph, sides.0, sides.1) is none { return none }

  write_overlap(edit graph, sides.0, sides.1)
}

// Counts the nodes of the sides' overlap, if they have one, and fails if it's too large by itself.
// This writes nothing out, and leaves the graph as it was.
pub fn overlap_size<S: Key + Copy + Owned>(
  edit graph: Graph<S>,
  left: Side<S>,
  right: Side<S>,
) -> Int? {
  before = graph.checkpoint()
  measured = if graph.unify(left.root, right.root) { graph.size_of(left.root) } else { none }
  graph.undo(before)

  size = try measured
  if size > max(max_nodes, left.size + right.size) {
    fail OverlapTooLarge { left: left.term, right: right.term }
  }

  size
}

// Whether two terms' overlap is too large by itself.
pub fn is_too_large<S: Key + Copy + Owned>(left: Term<S>, right: Term<S>) -> Bool {
  symbols = Symbols<S>.new()
  var graph = Graph<S>.new()
  sides = (graph.add(symbols, left), graph.add(symbols, right))
  _ = overlap_size(edit graph, sides.0, sides.1) catch _ { return true }
  false
}

// Adds up one call's swollen overlaps. Passing the limit doesn't fail until `finish`, since a later
// overlap that's too large by itself takes precedence.
pub type Tally<S: Key + Copy + Owned> {
  swollen_nodes: Int = 0,
  failure: OverlapTooLarge<S>? = none,
}

pub fn Tally.new() -> Tally<S> { Tally {} }

// Returns whether the sides have an overlap to write out, which none do once the limit is passed.
pub fn Tally.admit(edit self, edit graph: Graph<S>, left: Side<S>, right: Side<S>) -> Bool {
  size = overlap_size(edit graph, left, right) else return false
  if @failure is not none { return false }

  if size > max_growth * (left.size + right.size) { @swollen_nodes += size }
  if @swollen_nodes > max_swollen_nodes {
    @failure = OverlapTooLarge { left: left.term, right: right.term }
  }

  @failure is none
}

pub fn Tally.finish(take self) {
  if take @failure is some(failure) { fail failure }
}

// The sides must have an `overlap_size`. This leaves the graph as it was.
pub fn write_overlap_term<S: Key + Copy + Owned>(
  edit graph: Graph<S>,
  left: Side<S>,
  right: Side<S>,
) -> Term<S> {
  before = graph.checkpoint()
  if not graph.unify(left.root, right.root) { panic("the sides overlap") }

  var numbered = Map<VertexId, Text>()
  term = graph.write(left.root, edit numbered)
  graph.undo(before)
  term
}

// Does the same, and writes the bindings too.
pub fn write_overlap<S: Key + Copy + Owned>(
  edit graph: Graph<S>,
  left: Side<S>,
  right: Side<S>,
) -> Overlap<S> {
  before = graph.checkpoint()
  if not graph.unify(left.root, right.root) { panic("the sides overlap") }

  // One side's variables stand for separate parts of the overlap, so their subtrees are no larger.
  var numbered = Map<VertexId, Text>()
  overlap = Overlap {
    term: graph.write(left.root, edit numbered),
    left: left.variables.map((name, id) => (copy name, graph.write(id, edit numbered))),
    right: right.variables.map((name, id) => (copy name, graph.write(id, edit numbered))),
  }

  graph.undo(before)
  overlap
}
