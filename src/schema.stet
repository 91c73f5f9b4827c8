// The tree in which a daemon describes its settings, and the checked form that's made from it.

import ./paths { Pattern }
import ./values { Type }

// One node of a schema's tree.
pub data Node {
  // Letters, digits, dashes, underscores and dots.
  name: Text,
  // Any number that the daemon likes. Each step gives it back, to say what kind of setting it's
  // for.
  id: Int = 0,
  shape: Shape,
}

pub type Shape =
  // Nodes that only share a name, as in system/hostname.
  | group(List<Node>)
  // Entries that are created and removed, as in vlan[20].
  | list(Entries)
  // One value, which may be unset.
  | setting(Leaf)

pub data Entries {
  key: Type,
  // What each entry holds.
  children: List<Node> = [],
}

pub data Leaf { type: Type }

// A mistake in a schema. `node` is a name such as port/mode.
pub data BadSchema { node: Text, mistake: Mistake }

pub type Mistake = bad_name | repeated_name | unusable_type

BadSchema is Shown {
  fn text(self) -> Text { @message() }
}

// Returns one line for the schema's author.
export fn BadSchema.message(self) -> Text {
  reason = match @mistake {
    :bad_name => "a name can only have letters, digits, dashes, underscores and dots"
    :repeated_name => "two nodes have this name"
    :unusable_type => "its type has no values, or one that can't be printed"
  }

  "{@node}: {reason}"
}

// What the schema says of one list or setting.
pub data Definition {
  pattern: Pattern,
  id: Int,
  is_list: Bool,
  // The type of the setting's value, or of the list's keys.
  type: Type,
  // The names of the lists around it, outermost first.
  lists: List<Text>,
}

// A schema that has been checked.
pub type Schema { definitions: Map<Text, Definition> }

// Checks a schema, which is given as the nodes at the top of its tree. It keeps its own copy.
export fn Schema.new(nodes: [Node]) -> Schema fails BadSchema {
  var definitions = Map<Text, Definition>()
  define_all(edit definitions, nodes, Scope { pattern: Pattern.top(), lists: [] })
  Schema { definitions }
}

// Finds a list or a setting by a name such as port/mode.
pub fn Schema.find(self, name: Str) -> read Definition? { @definitions.get(name) }

// What a node inherits from the nodes above it.
data Scope { pattern: Pattern, lists: List<Text> }

fn define_all(edit definitions: Map<Text, Definition>, nodes: [Node], scope: Scope)
    fails BadSchema {
  var names = Set<Text>()
  for node in nodes {
    pattern = scope.pattern.child(node.name)
    name = pattern.name()
    if not paths.is_name(node.name) { fail BadSchema { node: name, mistake: :bad_name } }
    if not names.add(name) { fail BadSchema { node: name, mistake: :repeated_name } }

    match node.shape {
      :group(children) => define_all(edit definitions, children, Scope { ..scope, pattern })
      :list(entries) => {
        define(edit definitions, Definition {
          pattern: pattern.entries(),
          id: node.id,
          is_list: true,
          type: entries.key,
          lists: copy scope.lists,
        })

        inside = Scope { pattern: pattern.entries(), lists: scope.lists + [name] }
        define_all(edit definitions, entries.children, inside)
      }
      :setting(leaf) => define(edit definitions, Definition {
        pattern,
        id: node.id,
        is_list: false,
        type: leaf.type,
        lists: copy scope.lists,
      })
    }
  }
}

fn define(edit definitions: Map<Text, Definition>, take definition: Definition) fails BadSchema {
  name = definition.pattern.name()
  if not definition.type.is_usable() { fail BadSchema { node: name, mistake: :unusable_type } }
  definitions[name] = definition
}
