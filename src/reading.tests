import ./nodes { Condition, Entries, Leaf, Node }
import ./sample { office, settings_of, switch_schema }
import ./values { Range, Type }

fn complaints_about(schema: Schema, lines: Str) -> List<Text> {
  _ = Running.new(schema, settings_of(lines)) catch refusal {
    return refusal.complaints.map(complaint => complaint.message())
  }

  []
}

// Returns the complaints about the office's settings with some more lines.
fn complaints_with(lines: Str) -> List<Text> {
  complaints_about(switch_schema(), "{office}\n{lines}")
}

test "running settings are read in any order, with their types and what they need" {
  items = Running.new(switch_schema(), settings_of(office).reversed()).settings.items
  expect items.size == 9
  expect items["vlan[10]"] == Item { value: :entry }
  expect items["port[1/1]/vlan"] == Item {
    value: :number(10),
    needs: [
      Need { path: "port[1/1]" },
      Need { path: "port[1/1]/mode", one_of: [:text("access")] },
      Need { path: "vlan[10]" },
    ],
  }
}

test complaints_with {
  "vlan[10]/mtu 9000"          => ["vlan[10]/mtu: there's no such setting"]
  "system"                     => ["system: there's no such setting"]
  "vlan[10"                    => ["vlan[10: there's no such setting"]
  "vlan/name x"                => ["vlan/name: it has to be written as vlan[KEY]/name"]
  "vlan/name[10] x"            => ["vlan/name[10]: it has to be written as vlan[KEY]/name"]
  "vl[10]an"                   => ["vl[10]an: it has to be written as vlan[KEY]"]
  "port[]"                     => ["port[]: it has to be written as port[KEY]"]
  "vlan[010]"                  => ["vlan[010]: the key has to be a whole number from 1 to 4094"]
  "vlan[20] guests"            => ["vlan[20]: an entry takes no value"]
  "port[3]/mode hub"           => ["port[3]/mode: the value has to be access or trunk"]
  "port[1/1]/filter a]/permit" => ["port[1/1]/filter: the value has to be the key of an entry"]
  "vlan[10]/name staff"        => ["vlan[10]/name: it's given twice"]
  "vlan[10]"                   => ["vlan[10]: it's given twice"]
  "acl[a]/permit yes"          => ["acl[a]/permit: the value has to be true or false"]
  "port[1/1]/filter"           => ["port[1/1]/filter: the value has to be printable text of 1 to 32 bytes"]
  "vlan[20]/name guests"       => ["vlan[20]/name: it needs vlan[20] to exist"]
  "port[1/2]/tagged[20]"       => ["port[1/2]/tagged[20]: it needs vlan[20] to exist"]
  "port[1/1]/tagged[10]"       => ["port[1/1]/tagged[10]: it needs port[1/1]/mode to be trunk"]
  "acl[a]\nport[1/1]/filter a" => ["port[1/1]/filter: it needs acl[a]/permit to exist"]
  "a\nb"                       => ["a: there's no such setting", "b: there's no such setting"]
}

test "a required setting may be missing from the running settings" {
  expect complaints_with("acl[a]") == []
}

test "a required setting may not be missing while a running setting depends on it" {
  action = Node { name: "action", shape: :setting(Leaf { type: :flag, is_required: true }) }
  log = Node { ..action, name: "log", needs: [Condition { setting: "acl/action" }] }
  schema = Schema.new([
    Node { name: "acl", shape: :list(Entries { key: :flag, children: [action, log] }) },
    Node { name: "filter", shape: :setting(Leaf { type: :flag, refers_to: "acl" }) },
  ])

  (path, line) = each(("filter", "filter true"), ("acl[true]/log", "acl[true]/log true"))
  expect complaints_about(schema, "acl[true]\n{line}")
    == ["{path}: it needs acl[true]/action to exist"]

  // A reference doesn't depend on the log, since that has a condition.
  expect complaints_about(schema, "acl[true]\nacl[true]/action true\nfilter true") == []
}

test "a reference can't be empty, even if its type allows that" {
  name = Type.text(Range { min: 0, max: 8 })
  schema = Schema.new([
    Node { name: "acl", shape: :list(Entries { key: name }) },
    Node { name: "filter", shape: :setting(Leaf { type: name, refers_to: "acl" }) },
  ])

  expect complaints_about(schema, "filter") == ["filter: the value has to be the key of an entry"]
}

test "a path that isn't safe to print is escaped" {
  expect Running.new(switch_schema(), [Setting { path: ['a', 0xff, '\n'] }]) fails Refusal {
    complaints: [Complaint { path: `a\xff\n`, problem: :unknown }],
  }
}
