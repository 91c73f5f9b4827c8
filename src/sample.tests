// Two small switches for the tests: an office with virtual networks, and one with access lists.

import ./nodes { Condition, Entries, Leaf, Node }
import ./proposal { Edit }
import ./reading { Running, Setting }
import ./schema { Schema }
import ./values { Range, Type }

const vlan_id: Type = :number(Range { min: 1, max: 4094 })
const label: Type = :text(Range { min: 1, max: 32 })

fn setting(name: Str, leaf: Leaf, needs: [Condition] = []) -> Node {
  Node { name, shape: :setting(leaf), needs }
}

fn when_mode_is(mode: Str) -> List<Condition> {
  [Condition { setting: "port/mode", one_of: [mode] }]
}

pub fn switch_schema() -> Schema {
  tagged = Node {
    name: "tagged",
    id: 7,
    shape: :list(Entries { key: vlan_id, refers_to: "vlan" }),
    needs: when_mode_is("trunk"),
  }

  port: List<Node> = [
    setting("mode", Leaf { type: :choice(["access", "trunk"]) }),
    setting(
      "vlan",
      Leaf { type: vlan_id, refers_to: "vlan", is_required: true },
      when_mode_is("access"),
    ),
    setting("filter", Leaf { type: label, refers_to: "acl" }),
    tagged,
  ]

  vlan: List<Node> = [setting("name", Leaf { type: label })]
  acl: List<Node> = [setting("permit", Leaf { type: :flag, is_required: true })]
  Schema.new([
    Node {
      name: "system",
      shape: :group([setting("hostname", Leaf { type: label, is_required: true })]),
    },
    Node { name: "port", shape: :list(Entries { key: label, children: port }) },
    Node { name: "vlan", shape: :list(Entries { key: vlan_id, children: vlan }) },
    Node { name: "acl", shape: :list(Entries { key: label, children: acl }) },
  ]) catch e {
    panic("{e.message()}")
  }
}

pub const office: Str = """
  system/hostname annex
  vlan[10]
  vlan[10]/name staff
  port[1/1]
  port[1/1]/mode access
  port[1/1]/vlan 10
  port[1/2]
  port[1/2]/mode trunk
  port[1/2]/tagged[10]
  """

// README.md's batch, which takes five steps.
pub const replace_vlan: Str = "no vlan[10]\nport[1/1]/vlan 20\nno port[1/2]/tagged[10]\nvlan[20]"

pub const replace_vlan_undos: List<Text> = [
  "vlan[10]",
  "vlan[10]/name staff",
  "port[1/2]/tagged[10]",
  "port[1/1]/vlan 10",
  "no vlan[20]",
]

fn list(name: Str, key: Type, children: [Node]) -> Node {
  Node { name, shape: :list(Entries { key, children }) }
}

// An access list here can be valid and still be half made, since it needn't have any rules. A port
// can use one directly or through a policy. It has to have a cost, but only while `stp` is on.
pub fn acl_schema() -> Schema {
  port_id = Type.number(Range { min: 1, max: 48 })
  action = setting("action", Leaf { type: :choice(["permit", "deny"]), is_required: true })
  acl = setting("acl", Leaf { type: label, refers_to: "acl" })
  Schema.new([
    list("acl", label, [list("rule", :number(Range { min: 1, max: 9999 }), [action])]),
    list("policy", label, [acl]),
    setting("stp", Leaf { type: :flag }),
    list("port", port_id, [
      acl,
      setting("policy", Leaf { type: label, refers_to: "policy" }),
      setting("peer", Leaf { type: port_id, refers_to: "port" }),
      setting("speed", Leaf { type: :number(Range { min: 1, max: 100_000 }) }),
      setting("cost", Leaf { type: :number(Range { min: 1, max: 65_535 }), is_required: true }, [
        Condition { setting: "stp", one_of: ["true"] },
      ]),
    ]),
  ]) catch e {
    panic("{e.message()}")
  }
}

pub const old_acl: Str = "acl[old]\nacl[old]/rule[10]\nacl[old]/rule[10]/action permit"
pub const new_acl: Str = "acl[new]\nacl[new]/rule[10]\nacl[new]/rule[10]/action permit"
pub const port_on_old_acl: Text = "{old_acl}\nport[1]\nport[1]/acl old"

// Reads a line that has a path, and perhaps a space and a value.
pub fn setting_of(line: Str) -> Setting {
  (path, value) = line.cut(' ')
  Setting { path, value: value else "" }
}

pub fn settings_of(text: Str) -> List<Setting> { text.lines().map(line => setting_of(line)) }

pub fn running_of(text: Str, schema: Schema = switch_schema()) -> Running {
  Running.new(schema, settings_of(text)) catch e { panic("{e.complaints[0].message()}") }
}

// Reads a line for each edit. One that begins with "no " is a removal.
pub fn edits_of(text: Str) -> List<Edit> {
  text.lines().map(line => {
    if line.strip_prefix("no ") is some(path) {
      Edit.remove(path)
    } else {
      Edit.set(setting_of(line))
    }
  })
}
