// The tree in which a daemon describes its settings, and the mistakes that it can have.

import ./values { Type }

// One node of a schema's tree.
pub data Node {
  // Letters, digits, dashes, underscores and dots.
  name: Text,
  // Any number that the daemon likes. Each step gives it back, to say what kind of setting it's
  // for.
  id: Int = 0,
  shape: Shape,
  // Nothing at or under this node may exist unless all of these hold.
  needs: List<Condition> = [],
}

pub type Shape =
  // Nodes that only share a name, as in system/hostname.
  | group(List<Node>)
  // Entries that are created and removed, as in vlan[20].
  | list(Entries)
  // One value, which may be unset.
  | setting(Leaf)

pub data Entries {
  key: Type,
  // The name of another list, if each key here has to be a key there.
  refers_to: Text? = none,
  // What each entry holds.
  children: List<Node> = [],
}

pub data Leaf {
  type: Type,
  // The name of a list, if the value has to be one of its keys.
  refers_to: Text? = none,
  // Whether a proposal has to set it, wherever its entry exists and its conditions hold.
  is_required: Bool = false,
}

// Another setting that has to be set.
pub data Condition {
  // A name such as port/mode. If it's in a list, it means the one in the same entry.
  setting: Text,
  // The values that it may have. If there are none, any value will do.
  one_of: List<Text> = [],
}

// A mistake in a schema. `node` is a name such as port/mode.
pub data BadSchema { node: Text, mistake: Mistake }

pub type Mistake =
  | bad_name
  | repeated_name
  | unusable_type
  // The rest hold the name of the node that it depends on.
  | no_such_list(Text)
  | no_such_setting(Text)
  | impossible_condition(Text)
  | ambiguous_entry(Text)
  | cycle(Text)

// Returns one line for the schema's author.
export fn BadSchema.message(self) -> Text {
  reason = match @mistake {
    :bad_name => "a name can only have letters, digits, dashes, underscores and dots"
    :repeated_name => "two nodes have this name"
    :unusable_type => "its type has no values, or one that can't be printed"
    :no_such_list(name) => "it refers to {name}, which isn't a list"
    :no_such_setting(name) => "it needs {name}, which isn't a setting"
    :impossible_condition(name) => "it needs a value that {name} can't have"
    :ambiguous_entry(name) => "it depends on {name}, but isn't inside the list that holds that"
    :cycle(name) => "it depends on itself, by way of {name}"
  }

  "{@node}: {reason}"
}
