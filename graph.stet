// Makes terms equal by merging their subtrees, which is called unification.
//
// Each subtree is a vertex, and those that have to be equal are in one class. Nothing is copied, so
// the work is nearly linear in the terms, however large a class would be if it were written out.
// Merges can be undone, so that a search can try one term against many.

import ./shapes { Step, fresh }
import ./symbols { Code, Symbols, unknown }
import ./terms { Term }

pub type VertexId = i32

pub type Graph<S: Key + Copy + Owned> {
  vertices: List<Vertex<S>> = [],

  // Each vertex's code, which may be `unknown`, or `fresh` for any variable. These are kept apart
  // so that siblings' are quick to compare.
  steps: List<Step> = [],
  merges: List<Merge> = [],

  // These are scratch space.
  pending: List<(VertexId, VertexId)> = [],
  unmeasured: List<VertexId> = [],
  measured: List<VertexId> = [],
}

type Vertex<S: Key + Copy + Owned> {
  term: read Term<S>?,  // A vertex that `unify_symbol` added has none.
  children: Span = Span { start: 0, end: 0 },

  // A class is a tree of parents, whose root is its own parent. Only the root has the class's
  // `weight` and `head`, which is a vertex with a symbol if the class has any.
  parent: VertexId,
  weight: i32 = 1,
  head: VertexId,

  size: Int = not_measured,
}

// Siblings have consecutive ids.
pub data Span { start: VertexId, end: VertexId }

// A root that was given a parent, and the head that the parent had.
type Merge { child: VertexId, head: VertexId }

const not_measured = 0
const being_measured = -1

// A term that's in a graph. `variables` has each name's first vertex, in reading order.
pub data Side<S: Key + Copy + Owned> {
  term: read Term<S>,
  root: VertexId,
  size: Size,
  variables: Map<Str, VertexId>,
}

// A state that a graph can go back to.
pub type Checkpoint { vertices: Size, merges: Size }

pub fn Graph.new() -> Graph<S> { Graph {} }

pub fn Graph.vertex_count(self) -> Size { @vertices.size }

// Adds a term, whose variables are separate from those of any other.
internal fn Graph.add(edit self, symbols: Symbols<S>, take term: read Term<S>) -> Side<S> {
  from term
  proved require symbols.is_valid()

  root = @add_vertex(term)
  var variables = Map<Str, VertexId>(), unread = List<(VertexId, read Term<S>)>()
  unread.push((root, term))
  while unread.pop() is some((id, subterm)) {
    match subterm {
      :variable(name) => @vertices[id].parent = variables.get_or_insert(name, id)
      :symbol(symbol, children) => {
        start = i32(@vertices.size)
        for child in children { @add_vertex(child) }
        for at, child in reverse children { unread.push((start + i32(at), child)) }
        @steps[id] = symbols.find(symbol, children.size)
        @vertices[id].children = Span { start, end: i32(@vertices.size) }
      }
    }
  }

  Side { term, root, size: @vertices.size - root, variables }
}

fn Graph.add_vertex(edit self, take term: read Term<S>?) -> ignorable VertexId {
  id = i32(@vertices.size)
  @vertices.push(Vertex { term, parent: id, head: id })
  @steps.push(fresh)
  id
}

// Paths aren't shortened, since that would have to be undone too. The weights keep them short.
fn Graph.root(self, id: VertexId) -> VertexId {
  var root = id
  while @vertices[root].parent != root { root = @vertices[root].parent }

  root
}

// Two vertices are in one class if they have the same head.
pub fn Graph.head(self, id: VertexId) -> VertexId { @vertices[@root(id)].head }

// The code of a subtree's symbol, or `fresh` if it's still a variable.
pub fn Graph.step(self, id: VertexId) -> Step { @steps[@head(id)] }

pub fn Graph.children(self, id: VertexId) -> Span { @vertices[@head(id)].children }

// Makes two subtrees equal, or returns false if two symbols clash, with some merges left to undo.
// This may put a class inside itself, which only `size_of` notices.
pub fn Graph.unify(edit self, left: VertexId, right: VertexId) -> Bool {
  @pending.clear()
  @pending.push((left, right))
  while @pending.pop() is some(pair) {
    (a, b) = (@head(pair.0), @head(pair.1))
    if a == b { continue }

    if @steps[a] == fresh {
      @merge(a, b)
    } else if @steps[b] == fresh {
      @merge(b, a)
    } else if @have_same_symbol(a, b) and not @have_clashing_children(a, b) {
      @merge(a, b)
      (ours, theirs) = (@vertices[a].children, @vertices[b].children)
      for at in reverse 0..ours.end - ours.start {
        @pending.push((ours.start + at, theirs.start + at))
      }
    } else {
      return false
    }
  }

  true
}

fn Graph.have_same_symbol(self, a: VertexId, b: VertexId) -> Bool {
  @steps[a] == @steps[b]
    and (@steps[a] != unknown or @vertices[a].source().has_same_root(@vertices[b].source()))
}

// Most pairs that clash are caught by this look ahead, before there's anything to undo.
fn Graph.have_clashing_children(self, a: VertexId, b: VertexId) -> Bool {
  (ours, theirs) = (@vertices[a].children, @vertices[b].children)
  others = @steps[theirs.start..theirs.end]
  var clashes = false
  for at, step in @steps[ours.start..ours.end] {
    clashes |= (step != others[at]) & (step != fresh) & (others[at] != fresh)
  }

  clashes
}

fn Vertex.source(self) -> read Term<S> { @term else panic("the vertex came from a term") }

// Makes a subtree begin with this symbol, and returns its children, or none if it has another. A
// variable gets new variables for its children.
pub fn Graph.unify_symbol(edit self, id: VertexId, code: Code, arity: Size) -> Span? {
  head = @head(id)
  if @steps[head] == code { return @vertices[head].children }
  if @steps[head] != fresh { return none }

  added = @add_vertex(none)
  for _ in 0..arity { @add_vertex(none) }
  @steps[added] = code
  @vertices[added].children = Span { start: added + 1, end: i32(@vertices.size) }
  @merge(head, added)
  @vertices[added].children
}

// Joins two classes, which then have this head.
fn Graph.merge(edit self, other: VertexId, head: VertexId) {
  (a, b) = (@root(other), @root(head))
  (child, parent) = if @vertices[a].weight <= @vertices[b].weight { (a, b) } else { (b, a) }
  @merges.push(Merge { child, head: @vertices[parent].head })
  @vertices[child].parent = parent
  @vertices[parent].weight += @vertices[child].weight
  @vertices[parent].head = head
}

pub fn Graph.checkpoint(self) -> Checkpoint {
  Checkpoint { vertices: @vertices.size, merges: @merges.size }
}

pub fn Graph.undo(edit self, checkpoint: Checkpoint) {
  for Merge { child, head } in reverse @merges[checkpoint.merges..] {
    parent = replace(edit @vertices[child].parent, child)
    @vertices[parent].weight -= @vertices[child].weight
    @vertices[parent].head = head
  }

  @merges.truncate(checkpoint.merges)
  @vertices.truncate(checkpoint.vertices)
  @steps.truncate(checkpoint.vertices)
}

// Counts the nodes that a subtree would have if it were written out, as far as an Int goes. Returns
// none if it would have no end, because a class is inside itself.
pub fn Graph.size_of(edit self, id: VertexId) -> Int? {
  size = @measure(@head(id))
  while @measured.pop() is some(head) { @vertices[head].size = not_measured }

  size
}

// Visits each class twice, before its children and after them.
fn Graph.measure(edit self, top: VertexId) -> Int? {
  @unmeasured.clear()
  @unmeasured.push(top)
  while @unmeasured.pop() is some(head) {
    Span { start, end } = @vertices[head].children
    if @vertices[head].size == not_measured {
      @vertices[head].size = being_measured
      @measured.push(head)
      @unmeasured.push(head)
      for id in start..end {
        child = @head(id)
        if @vertices[child].size == being_measured { return none }
        if @vertices[child].size == not_measured { @unmeasured.push(child) }
      }
    } else if @vertices[head].size == being_measured {
      var size = 1
      for id in start..end { size = size.saturating_add(@vertices[@head(id)].size) }
      @vertices[head].size = size
    }
  }

  @vertices[top].size
}

// Writes out a subtree, which must have a size. Its variables are numbered from 1, in the order of
// `numbered`, to which new ones are added.
pub fn Graph.write(self, id: VertexId, edit numbered: Map<VertexId, Text>) -> Term<S> {
  // This has each symbol whose children aren't finished, and those that are.
  var unfinished = List<(VertexId, List<Term<S>>)>()
  var head = @head(id), children = List<Term<S>>()
  loop {
    Span { start, end } = @vertices[head].children
    if children.size < end - start {
      next = start + i32(children.size)
      children.reserve_exact(end - next)
      unfinished.push((head, children))
      (head, children) = (@head(next), [])
      continue
    }

    number = numbered.size + 1
    term: Term<S> = match @vertices[head].source() {
      :symbol(symbol, _) => :symbol(symbol, children)
      :variable(_) => :variable(numbered.get_or_insert_by(head, () => "{number}"))
    }

    (head, children) = unfinished.pop() else return term
    children.push(term)
  }
}
