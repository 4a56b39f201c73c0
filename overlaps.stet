// Works out the overlap of two terms, which is their most general common instance.

import ./graph { Graph, Side, VertexId }
import ./patterntree { OverlapTooLarge }
import ./symbols { Symbols }
import ./terms { Bindings, Term }

// An overlap can have this many nodes, or as many as its two terms have together.
const max_nodes = 1_000_000

// The variables of `term` are named 1, 2 and so on, in the order that they first appear.
pub type Overlap<S: Key + Copy + Owned> {
  pub readonly term: Term<S>,
  left: Subtrees<S>,
  right: Subtrees<S>,
}

type Subtrees<S: Key + Copy + Owned> = List<(Text, Term<S>)>

// Gives what each variable of the left term stands for in the overlap.
pub fn Overlap.left_bindings(self) -> Bindings<S> { lend(@left) }

// Gives what each variable of the right term stands for in the overlap.
pub fn Overlap.right_bindings(self) -> Bindings<S> { lend(@right) }

fn lend<S: Key + Copy + Owned>(subtrees: Subtrees<S>) -> Bindings<S> {
  var bindings = Bindings<S>()
  bindings.reserve(subtrees.size)
  for (name, subtree) in subtrees { bindings.put(name, subtree) }

  bindings
}

pub fn overlap_of<S: Key + Copy + Owned>(left: Term<S>, right: Term<S>) -> Overlap<S>? {
  // With no codes, the graph compares the symbols themselves.
  symbols = Symbols<S>.new()
  var graph = Graph<S>.new()
  sides = (graph.add(symbols, left), graph.add(symbols, right))
  if not have_overlap(edit graph, sides.0, sides.1) { return none }

  write_overlap(edit graph, sides.0, sides.1)
}

// Fails if they have one that's too large. This writes nothing out, and leaves the graph as it was.
pub fn have_overlap<S: Key + Copy + Owned>(
  edit graph: Graph<S>,
  left: Side<S>,
  right: Side<S>,
) -> Bool {
  before = graph.checkpoint()
  measured = if graph.unify(left.root, right.root) { graph.size_of(left.root) } else { none }
  graph.undo(before)

  size = measured else return false
  if size > max(max_nodes, left.size + right.size) {
    fail OverlapTooLarge { left: left.term, right: right.term }
  }

  true
}

// The sides must have passed `have_overlap`. This leaves the graph as it was.
pub fn write_overlap_term<S: Key + Copy + Owned>(
  edit graph: Graph<S>,
  left: Side<S>,
  right: Side<S>,
) -> Term<S> {
  before = graph.checkpoint()
  if not graph.unify(left.root, right.root) { panic("the sides overlap") }

  var numbered = Map<VertexId, Text>()
  term = graph.write(left.root, edit numbered)
  graph.undo(before)
  term
}

// Does the same, and writes the bindings too.
pub fn write_overlap<S: Key + Copy + Owned>(
  edit graph: Graph<S>,
  left: Side<S>,
  right: Side<S>,
) -> Overlap<S> {
  before = graph.checkpoint()
  if not graph.unify(left.root, right.root) { panic("the sides overlap") }

  // One side's variables stand for separate parts of the overlap, so their subtrees are no larger.
  var numbered = Map<VertexId, Text>()
  overlap = Overlap {
    term: graph.write(left.root, edit numbered),
    left: left.variables.map((name, id) => (copy name, graph.write(id, edit numbered))),
    right: right.variables.map((name, id) => (copy name, graph.write(id, edit numbered))),
  }

  graph.undo(before)
  overlap
}
