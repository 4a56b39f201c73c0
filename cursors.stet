// Reads a term of a graph in step with a pattern, and unifies the two as it goes.

import ./graph { Graph, Span, VertexId }
import ./shapes { Step, first_position, is_repeat, is_variable }
import ./symbols { Symbols }

// There's a bookmark for each position that the pattern has reached. A search backs up by following
// another step from an earlier position, once it has undone the graph to match.
pub type Cursor { bookmarks: List<Bookmark> }

// The first of `siblings` is read here. After the last, reading goes on with the next sibling of
// the bookmark at position `outer`. If there's no such bookmark, the term has ended.
type Bookmark { siblings: Span, outer: i32? }

pub fn Cursor.new(root: VertexId) -> Cursor {
  Cursor { bookmarks: [Bookmark { siblings: Span { start: root, end: root + 1 }, outer: none }] }
}

pub fn Cursor.vertex(self, position: Size) -> VertexId { @bookmarks[position].siblings.start }

// Takes the pattern's step at a position, and returns false if the term clashes with it.
pub fn Cursor.follow<S: Key + Copy + Owned>(
  edit self,
  edit graph: Graph<S>,
  symbols: Symbols<S>,
  position: Size,
  step: Step,
) -> Bool {
  @bookmarks.truncate(position + 1)
  here = @vertex(position)
  resumed = if @bookmarks[position].has_next() { i32(position) } else { @bookmarks[position].outer }
  if not is_variable(step) {
    children = graph.unify_symbol(here, step, symbols.arity(step)) else return false
    if children.start < children.end {
      @bookmarks.push(Bookmark { siblings: children, outer: resumed })
      return true
    }
  } else if is_repeat(step) and not graph.unify(@vertex(first_position(step)), here) {
    return false
  }

  if resumed is some(at) { @bookmarks.push(@bookmarks[at].next()) }
  true
}

// Takes each of a key's steps from this position on.
pub fn Cursor.follow_rest<S: Key + Copy + Owned>(
  edit self,
  edit graph: Graph<S>,
  symbols: Symbols<S>,
  key: [Step],
  start: Size,
) -> Bool {
  for position in start..key.size {
    if not @follow(edit graph, symbols, position, key[position]) { return false }
  }

  true
}

fn Bookmark.has_next(self) -> Bool { @siblings.start + 1 < @siblings.end }

fn Bookmark.next(self) -> Bookmark {
  Bookmark { ..self, siblings: Span { ..@siblings, start: @siblings.start + 1 } }
}
