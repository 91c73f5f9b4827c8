// A slow, plain model of schemas and edits, which shares no logic with the library. Every key and
// value is 1 or 2, so that settings often meet.

import random
import /src/nodes { Condition, Entries, Leaf, Node }
import /src/schema { Schema }
import /src/values { Range, Type }

pub type Kind = group | list | setting

// Nodes refer to each other by their positions, and a parent comes before its children.
pub data ModelNode {
  parent: Size?,
  kind: Kind,
  is_required: Bool = false,
  refers_to: Size? = none,
  conditions: List<(Size, List<Int>)> = [],
}

pub data Model { nodes: List<ModelNode> }

// One setting or entry.
pub data Slot { node: Size, keys: List<Int> }

// An entry's value is 0.
pub type State = Map<Slot, Int>

// The node, and those above it, from the top down.
fn Model.line(self, node: Size) -> List<Size> {
  if @nodes[node].parent is some(parent) { @line(parent) + [node] } else { [node] }
}

fn Model.lists(self, node: Size) -> List<Size> { @line(node).filter(n => @nodes[n].kind is :list) }

fn Model.name(self, node: Size) -> Text { @line(node).map(n => "n{n}").join("/") }

pub fn Model.path(self, slot: Slot) -> Text {
  lists = @lists(slot.node)
  @line(slot.node)
    .map(n => if lists.find(n) is some(at) { "n{n}[{slot.keys[at]}]" } else { "n{n}" })
    .join("/")
}

pub fn Model.slots(self) -> List<Slot> {
  var slots = List<Slot>()
  for node in 0..@nodes.size {
    if @nodes[node].kind is :group { continue }
    depth = @lists(node).size
    for bits in 0..1 << depth {
      slots.push(Slot { node, keys: List.filled_by(depth, at => 1 + ((bits >> at) & 1)) })
    }
  }

  slots
}

// The slot of another node that's in the same entries.
fn Model.beside(self, slot: Slot, node: Size) -> Slot {
  Slot { node, keys: slot.keys[..@lists(node).size] }
}

pub fn Model.is_within(self, slot: Slot, outer: Slot) -> Bool {
  @line(slot.node).has(outer.node) and @beside(slot, outer.node) == outer
}

// Whether the slot's entry exists, and the conditions between that and the slot hold. Those further
// up are the entry's concern.
fn Model.has_room_for(self, state: State, slot: Slot) -> Bool {
  for node in @line(slot.node).reversed() {
    if node != slot.node and @nodes[node].kind is :list { return state.has(@beside(slot, node)) }
    for (other, values) in @nodes[node].conditions {
      value = state.get(@beside(slot, other)) else return false
      if not values.is_empty() and not values.has(value) { return false }
    }
  }

  true
}

// Whether the entry exists, with each of its own required settings that has no condition.
fn Model.is_ready(self, state: State, entry: Slot) -> Bool {
  for node in 0..@nodes.size {
    if not @nodes[node].is_required or @lists(node).last() != entry.node { continue }
    has_condition = @line(node).any(n => n > entry.node and not @nodes[n].conditions.is_empty())
    if not has_condition and not state.has(Slot { node, keys: entry.keys }) { return false }
  }

  state.has(entry)
}

// The slots that lack something that they depend on.
pub fn Model.broken(self, state: State) -> List<Slot> {
  state.keys().filter(slot => {
    if not @has_room_for(state, slot) { return true }
    list = @nodes[slot.node].refers_to else return false
    key = if state[slot] == 0 { slot.keys[slot.keys.size - 1] } else { state[slot] }
    not @is_ready(state, Slot { node: list, keys: slot.keys[..@lists(list).size - 1] + [key] })
  })
}

pub fn Model.missing(self, state: State) -> List<Slot> {
  @slots().filter(
    slot => @nodes[slot.node].is_required and not state.has(slot) and @has_room_for(state, slot)
  )
}

// The same schema, as the library takes it. A node's id is its position.
pub fn Model.tree(self, parent: Size? = none) -> List<Node> {
  one_or_two = Type.number(Range { min: 1, max: 2 })
  var tree = List<Node>()
  for id, node in @nodes {
    if node.parent != parent { continue }
    refers_to = node.refers_to.map(list => @name(list))
    tree.push(Node {
      name: "n{id}",
      id,
      shape: match node.kind {
        :group => :group(@tree(id))
        :list => :list(Entries { key: one_or_two, refers_to, children: @tree(id) })
        :setting => :setting(Leaf { type: one_or_two, refers_to, is_required: node.is_required })
      },
      needs: node.conditions.map(((other, values)) => Condition {
        setting: @name(other),
        one_of: values.map(value => "{value}"),
      }),
    })
  }

  tree
}

// Returns a random tree, with whichever random dependencies the library accepts.
pub fn Model.random(edit rng: random.Rng) -> Model {
  var model = Model { nodes: [] }
  for count in 0..4 + rng.below(7) {
    above = rng.below(count + 1)
    can_hold =
      above < count and model.nodes[above].kind is not :setting and model.lists(above).size < 3
    kind = [Kind.group, :list, :list, :setting, :setting, :setting][rng.below(6)]
    model.nodes.push(ModelNode {
      parent: if can_hold { above } else { none },
      kind,
      is_required: kind is :setting and rng.below(4) == 0,
    })
  }

  for _ in 0..3 * model.nodes.size {
    var tried = model
    other = rng.below(model.nodes.size)
    edit node = tried.nodes[rng.below(model.nodes.size)]
    if model.nodes[other].kind is :list and node.kind is not :group {
      node.refers_to = other
    } else if node.conditions.is_empty() {
      values: List<List<Int>> = [[], [1], [2], [1, 2]]
      node.conditions.push((other, values[rng.below(4)]))
    }

    _ = Schema.new(tried.tree()) catch _ { continue }
    model = tried
  }

  model
}

pub fn Model.random_value(self, slot: Slot, edit rng: random.Rng) -> Int {
  if @nodes[slot.node].kind is :list { 0 } else { 1 + rng.below(2) }
}

// Returns settings in which nothing is broken, though a required one may be missing.
pub fn Model.random_state(self, edit rng: random.Rng) -> State {
  var state = State()
  for slot in @slots() {
    if rng.below(8) > 0 or @nodes[slot.node].is_required {
      state[slot] = @random_value(slot, edit rng)
    }
  }

  while @broken(state).first() is some(slot) { state.swap_remove(slot) }
  state
}
