// Finds the stored patterns that a query generalizes.
//
// The search goes depth first through the trie. A symbol of the query picks one child, a new
// variable tries every way to read one whole subtree, and a repeated variable follows the one path
// that spells its subtree again.

part of trie

// Where the search has got to.
type Walk {
  // The root and the nodes after it, so the step at position n leads from nodes[n] to nodes[n + 1].
  nodes: List<NodeId>,

  // The position at which each step of the query started, for those that have.
  starts: List<Size> = [],

  // How many more subtrees the query's latest variable has to read.
  unread: Size = 0,
}

// A child that a variable may read next, with the Walk's sizes and count at its parent.
type Choice { child: NodeId, depth: Size, started: Size, unread: Size }

// The results are in no particular order.
pub fn Trie.instances(self, query: [Step<S>]) -> List<read T> {
  from self

  var found = List<read T>(), walk = Walk { nodes: [root] }, choices = List<Choice>()
  loop {
    if @follow(query, edit walk) {
      if walk.unread > 0 {
        @push_choices(walk, edit choices)
      } else {
        boxed = @nodes[walk.last()].value else panic("a whole term ends at a leaf")
        found.push(boxed.value)
      }
    }

    choice = choices.pop() else return found
    walk.nodes.truncate(choice.depth)
    walk.nodes.push(choice.child)
    walk.starts.truncate(choice.started)
    walk.unread = choice.unread - 1 + @nodes[choice.child].step.arity()
  }
}

// Goes on until the query ends or a variable has to choose. Returns false at a dead end.
fn Trie.follow(self, query: [Step<S>], edit walk: Walk) -> Bool {
  while walk.unread == 0 and query.get(walk.starts.size) is some(step) {
    walk.starts.push(walk.nodes.size - 1)
    match step {
      :symbol(_, _) => if not @descend(step, edit walk) { return false }
      :fresh => walk.unread = 1
      :repeat(first) => if not @descend_again(first, edit walk) { return false }
    }
  }

  true
}

// Reads a second copy of the subtree that this step of the query read. Any variables that were new
// in the first copy are repeats in the second.
fn Trie.descend_again(self, first: Size, edit walk: Walk) -> Bool {
  for position in walk.starts[first]..walk.starts[first + 1] {
    step = @nodes[walk.nodes[position + 1]].step
    moved = if step is :fresh {
      @descend(:repeat(position), edit walk)
    } else {
      @descend(step, edit walk)
    }

    if not moved { return false }
  }

  true
}

fn Trie.descend(self, step: Step<S>, edit walk: Walk) -> Bool {
  child = @child(walk.last(), step) else return false
  walk.nodes.push(child)
  true
}

fn Trie.push_choices(self, walk: Walk, edit choices: List<Choice>) {
  parent = @nodes[walk.last()]
  for first in [parent.first_symbol, parent.first_variable] {
    var next = first
    while next is some(child) {
      choices.push(Choice {
        child,
        depth: walk.nodes.size,
        started: walk.starts.size,
        unread: walk.unread,
      })

      next = @nodes[child].next
    }
  }
}

fn Walk.last(self) -> NodeId { @nodes[@nodes.size - 1] }
