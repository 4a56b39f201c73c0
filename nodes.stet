// A branching point of the discrimination tree, which finds each of its children by a step.

import ./shapes { Step, fresh, is_variable }
import ./symbols { Code, unknown }

// Says where a child is. The tree gives the other numbers their meaning.
pub type Link = i32

pub const nowhere: Link = 0

pub data Edge { step: Step = unknown, link: Link = nowhere }

// The first `slots` edges are a hash table for the symbols, with linear probing, which is at most
// half full. The edges for repeated variables follow it. There are never more of those than the
// pattern so far has variables, so they need no index.
pub type Node {
  edges: List<Edge> = [],
  slots: u32 = 0,
  symbol_count: u32 = 0,
  pub readonly fresh_child: Link = nowhere,
}

pub fn Node.new() -> Node { Node {} }

pub fn Node.repeats(self) -> [Edge] { @edges[Int(@slots)..] }

pub fn Node.has_symbols(self) -> Bool { @slots > 0 }

pub fn Node.child_count(self) -> Int {
  @symbol_count + @repeats().size + Int(@fresh_child != nowhere)
}

pub inline fn Node.symbol_child(self, code: Code) -> Link {
  if @slots == 0 { nowhere } else { @edges[@slot_of(code)].link }
}

pub inline fn Node.child(self, step: Step) -> Link {
  if not is_variable(step) { return @symbol_child(step) }
  if step == fresh { return @fresh_child }

  @repeats().first_where(edge => edge.step == step)?.link else nowhere
}

pub inline fn Node.each_child(self, visit: fn(Edge)) {
  if @fresh_child != nowhere { visit(Edge { step: fresh, link: @fresh_child }) }
  for edge in @edges {
    if edge.link != nowhere { visit(edge) }
  }
}

// Adds a child, or replaces the one that the step has.
pub fn Node.set_child(edit self, step: Step, link: Link) {
  if step == fresh {
    @fresh_child = link
  } else if is_variable(step) {
    if @find_repeat(step) is some(at) {
      @edges[at].link = link
    } else {
      @edges.push(Edge { step, link })
    }
  } else {
    if @symbol_child(step) == nowhere {
      @symbol_count += 1
      if 2 * @symbol_count > @slots { @resize(max(2 * @slots, 4)) }
    }

    slot = @slot_of(step)
    @edges[slot] = Edge { step, link }
  }
}

// The step has to have a child.
pub fn Node.remove_child(edit self, step: Step) {
  if step == fresh {
    @fresh_child = nowhere
  } else if is_variable(step) {
    @edges.swap_remove(@find_repeat(step) else panic("the repeat has a child"))
  } else {
    @vacate(@slot_of(step))
    @symbol_count -= 1
    if 8 * @symbol_count < @slots {
      @resize(if @symbol_count == 0 { 0 } else { @slots / 2 })
    }
  }
}

fn Node.find_repeat(self, step: Step) -> Int? {
  @slots + (try @repeats().find_where(edge => edge.step == step))
}

// Multiplying by the golden ratio spreads out codes that are consecutive or evenly spaced.
fn Node.home_of(self, code: Code) -> Int {
  Int((u64(u32.wrap(code) *% 0x9e37_79b1) * u64(@slots)) >> 32)
}

fn Node.slot_after(self, slot: Int) -> Int { (slot + 1) & (Int(@slots) - 1) }

// Finds the slot that has this code, or else the empty one where it would go.
inline fn Node.slot_of(self, code: Code) -> Int {
  var slot = @home_of(code)
  while (@edges[slot].step != code) & (@edges[slot].step != unknown) { slot = @slot_after(slot) }
  slot
}

// Empties a slot, and places the edges after it again, since they may have probed past it.
fn Node.vacate(edit self, slot: Int) {
  @edges[slot] = Edge {}
  var later = @slot_after(slot)
  while @edges[later].step != unknown {
    @place(replace(edit @edges[later], Edge {}))
    later = @slot_after(later)
  }
}

fn Node.resize(edit self, slots: u32) {
  before = replace(edit @edges, List.filled(slots, Edge {}))
  @slots = slots
  for edge in before {
    if is_variable(edge.step) { @edges.push(edge) } else if edge.step != unknown { @place(edge) }
  }
}

fn Node.place(edit self, edge: Edge) {
  slot = @slot_of(edge.step)
  @edges[slot] = edge
}
