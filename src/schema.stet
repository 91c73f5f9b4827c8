// Checks a schema's tree, and works out what each of its lists and settings depends on.

import graph
import ./nodes { BadSchema, Condition, Mistake, Node }
import ./paths { Pattern }
import ./settings { Need }
import ./values { Type, Value }

// What the schema says of one list or setting.
pub data Definition {
  pattern: Pattern,
  id: Int,
  is_list: Bool,
  // The type of the setting's value, or of the list's keys.
  type: Type,
  // The type of each key in its path.
  key_types: List<Type>,
  // The name of the nearest list around it.
  parent: Text?,
  is_required: Bool,
  // What it needs whatever its value is: the entry that it's in, and its conditions.
  needs: List<Dependency> = [],
  // What its value or key picks out, if it refers to a list. That's an entry, and then the settings
  // that every such entry must have, whatever else it has.
  targets: List<Pattern> = [],
}

// Something that has to exist, and to have one of these values if any are given.
pub data Dependency { pattern: Pattern, one_of: List<Value> = [] }

// Returns what it needs in the entries that have these keys, whatever its value is.
pub fn Definition.needs_at(self, keys: [Text]) -> List<Need> {
  @needs.map(need => Need { path: need.pattern.fill(keys), one_of: need.one_of })
}

// A schema that has been checked.
pub type Schema { pub readonly definitions: Map<Text, Definition> }

// Checks a schema, which is given as the nodes at the top of its tree. It keeps its own copy.
export fn Schema.new(nodes: [Node]) -> Schema fails BadSchema {
  var drafts = Drafts()
  flatten(edit drafts, nodes, Scope { pattern: Pattern.top() })

  var definitions = Map<Text, Definition>()
  for name, draft in drafts {
    definitions[name] = link(draft, drafts) catch mistake { fail BadSchema { node: name, mistake } }
  }

  refuse_cycles(definitions)
  Schema { definitions }
}

// A definition whose dependencies are still only names, since they may be of nodes further on.
data Draft { definition: Definition, conditions: List<Condition>, refers_to: Text? }

type Drafts = Map<Text, Draft>

// What a node inherits from the nodes above it. `conditions` are those of the groups between it and
// its parent list.
data Scope {
  pattern: Pattern,
  key_types: List<Type> = [],
  parent: Text? = none,
  conditions: List<Condition> = [],
}

fn flatten(edit drafts: Drafts, nodes: [Node], scope: Scope) fails BadSchema {
  var names = Set<Text>()
  for node in nodes {
    pattern = scope.pattern.child(node.name)
    name = pattern.name()
    if not paths.is_name(node.name) { fail BadSchema { node: name, mistake: :bad_name } }
    if not names.add(name) { fail BadSchema { node: name, mistake: :repeated_name } }

    parent = copy scope.parent
    conditions = scope.conditions + node.needs
    match node.shape {
      :group(children) =>
        flatten(edit drafts, children, Scope { ..copy scope, pattern, conditions })
      :list(list) => {
        key_types = scope.key_types + [list.key]
        definition = Definition {
          pattern: pattern.entries(),
          id: node.id,
          is_list: true,
          type: list.key,
          key_types,
          parent,
          is_required: false,
        }

        drafts[name] = Draft { definition, conditions, refers_to: list.refers_to }
        inside = Scope { pattern: pattern.entries(), key_types, parent: name }
        flatten(edit drafts, list.children, inside)
      }
      :setting(leaf) => {
        definition = Definition {
          pattern,
          id: node.id,
          is_list: false,
          type: leaf.type,
          key_types: copy scope.key_types,
          parent,
          is_required: leaf.is_required,
        }

        drafts[name] = Draft { definition, conditions, refers_to: leaf.refers_to }
      }
    }
  }
}

// Looks up the names that a draft depends on.
fn link(draft: Draft, drafts: Drafts) -> Definition fails Mistake {
  var linked = copy draft.definition
  if not linked.type.is_usable() { fail Mistake.unusable_type }

  if linked.parent is some(parent) {
    linked.needs.push(Dependency { pattern: drafts[parent].definition.pattern })
  }

  for condition in draft.conditions {
    linked.needs.push(link_condition(condition, draft.definition, drafts))
  }

  if draft.refers_to is some(list) { linked.targets = link_reference(list, linked, drafts) }
  linked
}

fn link_condition(condition: Condition, from: Definition, drafts: Drafts) -> Dependency
    fails Mistake {
  name = condition.setting
  draft = drafts.get(name) else fail Mistake.no_such_setting(name)
  setting = draft.definition
  if setting.is_list { fail Mistake.no_such_setting(name) }
  if not from.can_see(setting) { fail Mistake.ambiguous_entry(name) }

  var one_of = List<Value>()
  for word in condition.one_of {
    one_of.push(setting.type.read(word) else fail Mistake.impossible_condition(name))
  }

  Dependency { pattern: setting.pattern, one_of }
}

fn link_reference(name: Str, from: Definition, drafts: Drafts) -> List<Pattern> fails Mistake {
  draft = drafts.get(name) else fail Mistake.no_such_list(name)
  list = draft.definition
  if not list.is_list { fail Mistake.no_such_list(name) }
  if not from.can_see(list) { fail Mistake.ambiguous_entry(name) }

  var targets: List<Pattern> = [list.pattern]
  for _, child in drafts {
    is_always_required = child.definition.is_required and child.conditions.is_empty()
    if is_always_required and child.definition.parent == name {
      targets.push(child.definition.pattern)
    }
  }

  targets
}

// Returns whether every list around `other` is around this too, so that this one's keys say which
// entries are meant.
fn Definition.can_see(self, other: Definition) -> Bool {
  list = other.parent else return true
  @pattern.name().starts_with("{list}/")
}

// Settings that depend on each other could never be made one at a time.
fn refuse_cycles(definitions: Map<Text, Definition>) fails BadSchema {
  var edges = List<(Text, Text)>()
  for name, definition in definitions {
    for need in definition.needs { edges.push((copy name, need.pattern.name())) }
    for target in definition.targets { edges.push((copy name, target.name())) }
  }

  if graph.dependency_order(definitions.keys(), edges) is :cycle(ring) {
    fail BadSchema { node: ring[0], mistake: :cycle(ring[1 % ring.size]) }
  }
}
