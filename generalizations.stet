// Finds the stored patterns that match a subject.
//
// The search goes depth first through the trie, and reads the subject only as far as the patterns
// do. So a variable skips a subtree of any size in one step.

part of trie

// A subtree of the subject, with enough to find the next one in constant time.
type Place<S: Key + Copy + Owned> {
  term: read Term<S>,
  later_siblings: [Term<S>],
  resume: Size?,  // The position of the nearest ancestor that has later siblings.
}

// A node whose step has matched, and the position of that step.
type Branch { node: NodeId, position: Size }

// The results are in no particular order.
pub fn Trie.generalizations(self, subject: Term<S>) -> List<read T> {
  from self

  var found = List<read T>(), pending = List<Branch>()

  // For each step from the root to the current node, the part of the subject that it matched.
  var path: List<Place<S>> = [Place { term: subject, later_siblings: [], resume: none }]
  @push_matching_children(root, path, edit pending)
  while pending.pop() is some(branch) {
    path.truncate(branch.position + 1)
    node = @nodes[branch.node]
    if node.value is some(boxed) {
      found.push(boxed.value)
      continue
    }

    advance(edit path, node.step)
    @push_matching_children(branch.node, path, edit pending)
  }

  found
}

// Tries a node's children on the last place of the path.
fn Trie.push_matching_children(self, parent: NodeId, path: [Place<S>], edit pending: List<Branch>) {
  position = path.size - 1
  term = path[position].term
  var variable_child = @nodes[parent].first_variable
  while variable_child is some(node) {
    child = @nodes[node]
    if child.step is not :repeat(first) or path[first].term.is_equal_to(term) {
      pending.push(Branch { node, position })
    }

    variable_child = child.next
  }

  if term is :symbol(symbol, children)
      and @symbol_child(parent, symbol, children.size) is some(node) {
    pending.push(Branch { node, position })
  }
}

// Adds the place where reading goes on, after this step has matched the last place of the path.
fn advance<S: Key + Copy + Owned>(edit path: List<Place<S>>, step: Step<S>) {
  position = path.size - 1
  last = path[position]
  unfinished = if last.later_siblings.is_empty() { last.resume } else { position }
  if step is :symbol(_, arity) and arity > 0 {
    path.push(first_of(last.term.children(), unfinished))
  } else {
    before = path[unfinished else panic("a pattern that has read the whole subject is at a leaf")]
    path.push(first_of(before.later_siblings, before.resume))
  }
}

fn first_of<S: Key + Copy + Owned>(siblings: [Term<S>], resume: Size?) -> Place<S> {
  Place { term: siblings[0], later_siblings: siblings[1..], resume }
}
