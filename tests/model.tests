// A slow, plain model of schemas and edits, which shares no logic with the library.

import random
import /src/nodes { Condition, Entries, Leaf, Node }
import ./vocabulary { Vocabulary, vocabularies }

pub type Kind = group | list | setting

// Nodes refer to each other by their positions, and a parent comes before its children.
pub data ModelNode {
  parent: Size?,
  kind: Kind,
  vocabulary: Vocabulary,
  is_required: Bool = false,
  refers_to: Size? = none,
  conditions: List<(Size, List<Text>)> = [],
}

pub data Model { nodes: List<ModelNode> }

// One setting or entry.
pub data Slot { node: Size, keys: List<Text> }

// Values are as she'd type them, so an entry's is empty.
pub type State = Map<Slot, Text>

fn Model.positions(self) -> List<Size> { List.filled_by(@nodes.size, node => Size(node)) }

// The node, and those above it, from the top down.
fn Model.line(self, node: Size) -> List<Size> {
  if @nodes[node].parent is some(parent) { @line(parent) + [node] } else { [node] }
}

pub fn Model.lists(self, node: Size) -> List<Size> {
  @line(node).filter(n => @nodes[n].kind is :list)
}

// Siblings are named n, nn and so on, so that one name often begins another, and names recur.
fn Model.own_name(self, node: Size) -> Text {
  "n".repeat(@nodes[..=node].count(other => other.parent == @nodes[node].parent))
}

pub fn Model.name(self, node: Size) -> Text { @line(node).map(n => @own_name(n)).join("/") }

pub fn Model.path(self, slot: Slot) -> Text {
  lists = @lists(slot.node)
  @line(slot.node)
    .map(n => if lists.find(n) is some(at) {
      "{@own_name(n)}[{slot.keys[at]}]"
    } else {
      @own_name(n)
    })
    .join("/")
}

pub fn Model.slots(self) -> List<Slot> {
  var slots = List<Slot>()
  for node in 0..@nodes.size {
    if @nodes[node].kind is :group { continue }
    lists = @lists(node)
    for bits in 0..1 << lists.size {
      keys = List.filled_by(lists.size, at => @nodes[lists[at]].vocabulary.words[(bits >> at) & 1])
      slots.push(Slot { node, keys })
    }
  }

  slots
}

// The slot of another node that's in the same entries.
fn Model.beside(self, slot: Slot, node: Size) -> Slot {
  Slot { node, keys: slot.keys[..@lists(node).size] }
}

pub fn Model.is_within(self, slot: Slot, outer: Slot) -> Bool {
  @line(slot.node).has(outer.node) and @beside(slot, outer.node) == outer
}

pub fn Model.is_inside(self, slot: Slot, entry: Slot) -> Bool {
  slot != entry and @is_within(slot, entry)
}

// The nearest list around a node.
fn Model.holder(self, node: Size) -> Size? { @lists(node).filter(list => list != node).last() }

// A node's own conditions, after those of the groups between it and its list. Those further up are
// the list's concern.
fn Model.conditions(self, node: Size) -> List<(Size, List<Text>)> {
  @line(node).filter(n => n > (@holder(node) else -1)).flat_map(n => @nodes[n].conditions)
}

// The required settings of a list's entries that have no conditions.
fn Model.essentials(self, list: Size) -> List<Size> {
  @positions().filter(
    node => @nodes[node].is_required and @holder(node) == list and @conditions(node).is_empty()
  )
}

fn Model.dependencies(self, node: Size) -> List<Size> {
  var nodes = @conditions(node).map(condition => condition.0)
  if @holder(node) is some(list) { nodes.push(list) }
  if @nodes[node].refers_to is some(list) { nodes.extend([list] + @essentials(list)) }
  nodes
}

fn Model.depends_on_itself(self, node: Size) -> Bool {
  var reached = @dependencies(node), at = 0
  while at < reached.size {
    for next in @dependencies(reached[at]) { reached.push_unique(next) }
    at += 1
  }

  reached.has(node)
}

// Whether `other` is of this kind, and isn't inside a list that `node` isn't in.
fn Model.can_name(self, node: Size, other: Size, kind: Kind) -> Bool {
  @nodes[other].kind == kind
    and @lists(other).all(list => list == other or (list != node and @line(node).has(list)))
}

// The lists and settings whose dependencies make no sense.
pub fn Model.mistaken_nodes(self) -> List<Size> {
  @positions().filter(node => {
    if @nodes[node].kind is :group { return false }
    if @nodes[node].refers_to is some(list) and not @can_name(node, list, :list) { return true }
    for (other, values) in @conditions(node) {
      if not @can_name(node, other, :setting) { return true }
      if values.has(@nodes[other].vocabulary.bad_word) { return true }
    }

    @depends_on_itself(node)
  })
}

// A slot that has to exist, and to have one of these values if there are any.
pub data Want { slot: Slot, values: List<Text> = [] }

fn Want.is_met(self, state: State) -> Bool {
  state.get(@slot) is some(value) and (@values.is_empty() or @values.has(value))
}

// What a slot depends on whatever its value is: its entry, and then its conditions.
fn Model.surroundings(self, slot: Slot) -> List<Want> {
  var wants = List<Want>()
  if @holder(slot.node) is some(list) { wants.push(Want { slot: @beside(slot, list) }) }
  for (other, values) in @conditions(slot.node) {
    wants.push(Want { slot: @beside(slot, other), values })
  }

  wants
}

// The entry that a slot in the state refers to, by its value or its key.
pub fn Model.referent(self, state: State, slot: Slot) -> Slot? {
  list = try @nodes[slot.node].refers_to
  key = if @nodes[slot.node].kind is :list { slot.keys[slot.keys.size - 1] } else { state[slot] }
  Slot { node: list, keys: slot.keys[..@lists(list).size - 1] + [key] }
}

// What a slot that's in the state depends on, and doesn't have.
pub fn Model.lacks(self, state: State, slot: Slot) -> List<Want> {
  var wants = @surroundings(slot)
  if @referent(state, slot) is some(entry) {
    for node in [entry.node] + @essentials(entry.node) {
      wants.push(Want { slot: Slot { node, keys: entry.keys } })
    }
  }

  wants.filter(want => not want.is_met(state))
}

// The slots that lack something that they depend on.
pub fn Model.broken(self, state: State) -> List<Slot> {
  state.keys().filter(slot => not @lacks(state, slot).is_empty())
}

// The required settings that aren't set.
pub fn Model.missing(self, state: State) -> List<Slot> {
  @slots().filter(slot => {
    @nodes[slot.node].is_required
      and not state.has(slot)
      and @surroundings(slot).all(want => want.is_met(state))
  })
}

// What she should be told, in sorted order, if these required settings count as missing.
pub fn Model.complaints(self, state: State, missing: [Slot]) -> List<Text> {
  var lines = missing.map(slot => "{@path(slot)}: it's required")
  for slot, _ in state {
    lacks = @lacks(state, slot)
    want = lacks.first_where(want => not missing.has(want.slot)) else continue
    how = if want.values.is_empty() { "exist" } else { "be {want.values.join(" or ")}" }
    lines.push("{@path(slot)}: it needs {@path(want.slot)} to {how}")
  }

  lines.sorted()
}

// The same schema, as the library takes it. A node's id is its position.
pub fn Model.tree(self, parent: Size? = none) -> List<Node> {
  var tree = List<Node>()
  for id, node in @nodes {
    if node.parent != parent { continue }
    refers_to = node.refers_to.map(list => @name(list))
    kind = node.vocabulary.type
    tree.push(Node {
      name: @own_name(id),
      id,
      shape: match node.kind {
        :group => :group(@tree(id))
        :list => :list(Entries { key: kind, refers_to, children: @tree(id) })
        :setting => :setting(Leaf { type: kind, refers_to, is_required: node.is_required })
      },
      needs: node.conditions.map(((other, values)) => Condition {
        setting: @name(other),
        one_of: values,
      }),
    })
  }

  tree
}

// Returns a random tree with no dependencies. Each node goes under one of the groups and lists that
// are still open, so the nodes are in the tree's own order.
fn Model.random_tree(edit rng: random.Rng) -> Model {
  var model = Model { nodes: [] }, open = List<Size>()

  // Most nodes have the same type, so that most references can be met.
  usual = rng.below(vocabularies.size)
  for node in 0..4 + rng.below(7) {
    while rng.below(3) == 0 { _ = open.pop() }
    can_nest = open.count(n => model.nodes[n].kind is :list) < 4
    kind = [Kind.setting, :setting, :setting, :group, :list, :list][rng.below(
      if can_nest { 6 } else { 4 }
    )]
    is_required = kind is :setting and rng.below(4) == 0
    vocabulary = vocabularies[if rng.below(5) > 0 { usual } else { rng.below(vocabularies.size) }]
    model.nodes.push(ModelNode { parent: open.last(), kind, vocabulary, is_required })
    if kind is not :setting { open.push(node) }
  }

  model
}

// Returns the same schema with one more reference or condition, which may well be a mistake.
pub fn Model.with_random_dependency(self, edit rng: random.Rng) -> Model {
  var model = self
  other = rng.below(@nodes.size)
  edit node = model.nodes[rng.below(@nodes.size)]
  is_the_wrong_kind = rng.below(10) == 0
  if (@nodes[other].kind is :list) != is_the_wrong_kind and node.kind is not :group {
    node.refers_to = other
  } else {
    vocabulary = @nodes[other].vocabulary
    var values = rng.sample(vocabulary.words, rng.below(3))
    if rng.below(10) == 0 { values.push(vocabulary.bad_word) }
    node.conditions.push((other, values))
  }

  model
}

// Returns a random schema that has no mistakes, by the model's own judgment.
pub fn Model.random(edit rng: random.Rng) -> Model {
  var model = Model.random_tree(edit rng)
  for _ in 0..3 * model.nodes.size {
    tried = model.with_random_dependency(edit rng)
    if tried.mistaken_nodes().is_empty() { model = tried }
  }

  model
}

// Returns a schema in which ports refer to access lists and to each other, by values and by keys.
pub fn Model.with_access_lists() -> Model {
  (acl, rule, stp, port) = (0, 1, 3, 4)
  vocabulary = vocabularies[0]
  Model {
    nodes: [
      ModelNode { parent: none, kind: :list, vocabulary },
      ModelNode { parent: acl, kind: :list, vocabulary },
      ModelNode { parent: rule, kind: :setting, vocabulary },
      ModelNode { parent: none, kind: :setting, vocabulary },
      ModelNode { parent: none, kind: :list, vocabulary },
      ModelNode { parent: port, kind: :setting, vocabulary, refers_to: acl },
      ModelNode { parent: port, kind: :list, vocabulary, refers_to: acl },
      ModelNode { parent: port, kind: :setting, vocabulary, refers_to: port },
      ModelNode {
        parent: port,
        kind: :setting,
        vocabulary,
        is_required: true,
        conditions: [(stp, ["1"])],
      },
    ],
  }
}

pub fn Model.random_value(self, slot: Slot, edit rng: random.Rng) -> Text {
  node = @nodes[slot.node]
  if node.kind is :list { return "" }
  words = node.vocabulary.words
  words[rng.below(if node.refers_to is none { words.size } else { 2 })]
}

// Returns settings that each have the right type, but may lack what they depend on.
pub fn Model.unchecked_state(self, edit rng: random.Rng) -> State {
  var state = State()
  for slot in @slots() {
    if rng.below(if @nodes[slot.node].is_required { 16 } else { 8 }) > 0 {
      state[slot] = @random_value(slot, edit rng)
    }
  }

  state
}

// Returns settings in which nothing is broken, though a required one may be missing.
pub fn Model.random_state(self, edit rng: random.Rng) -> State {
  var state = @unchecked_state(edit rng)
  loop {
    broken = @broken(state)
    if broken.is_empty() { return state }
    for slot in broken { state.swap_remove(slot) }
  }
}
