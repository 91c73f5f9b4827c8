import ./nodes { Condition, Entries, Leaf, Node }
import ./sample { edits_of, office, running_of, settings_of, switch_schema }

fn propose(edits: Str, running: Str = office) -> Settings fails Refusal {
  Batch.read(switch_schema(), edits_of(edits)).propose(running_of(running))
}

fn complaints_about(edits: Str, running: Str = office) -> List<Text> {
  _ = propose(edits, running) catch refusal {
    return refusal.complaints.map(complaint => complaint.message())
  }

  []
}

test "edits are checked as a whole, so their order doesn't matter" {
  items = propose("port[1/1]/vlan 20\nvlan[20]/name guests\nvlan[20]").items
  expect items["port[1/1]/vlan"].value == :number(20) and items.size == 11
}

test "the last edit of a path wins" {
  expect propose("vlan[10]/name a\nvlan[10]/name b").items["vlan[10]/name"].value == :text("b")
  expect not propose("vlan[10]/name a\nno vlan[10]/name").items.has("vlan[10]/name")
  expect propose("no vlan[10]/name\nvlan[10]/name a").items.has("vlan[10]/name")
}

test "removing an entry removes what's in it, and nothing else" {
  items = propose("port[1/10]\nport[1/1]/filter a\nno port[1/1]").items
  expect items.keys().filter(path => path.starts_with("port[1/1")) == ["port[1/10]"]
  expect items.size == 7
}

test "removing an entry removes what's in it, however deep it is" {
  var node = Node { name: "e", shape: :setting(Leaf { type: :flag }) }
  for name in ["d", "c", "b", "a"] {
    node = Node { name, shape: :list(Entries { key: :choice(["1"]), children: [node] }) }
  }

  entries: List<Text> = ["a[1]", "a[1]/b[1]", "a[1]/b[1]/c[1]", "a[1]/b[1]/c[1]/d[1]"]
  schema = Schema.new([node])
  running = Running.new(schema, settings_of("{entries.join("\n")}\n{entries[3]}/e true"))
  depth = each(0..4)
  expect Batch.read(schema, edits_of("no {entries[depth]}")).propose(running).items.keys()
    == entries[..depth]
}

test "an entry that's removed and created again is empty" {
  items = propose("no vlan[10]\nvlan[10]").items
  expect items.has("vlan[10]") and not items.has("vlan[10]/name")
}

test "creating what's there, or removing what isn't, changes nothing" {
  expect propose("vlan[10]\nno vlan[99]\nno port[1/1]/filter").items == propose("").items
}

test "every edit that doesn't fit the schema gets a complaint" {
  expect complaints_about("vlan[5000]\nvlan[20]\nno vlan\nport[1/1]/mode hub") == [
    "vlan[5000]: the key has to be a whole number from 1 to 4094",
    "vlan: it has to be written as vlan[KEY]",
    "port[1/1]/mode: the value has to be access or trunk",
  ]
}

test "a virtual network that's in use can't be removed" {
  expect complaints_about("no vlan[10]") == [
    "port[1/1]/vlan: it needs vlan[10] to exist",
    "port[1/2]/tagged[10]: it needs vlan[10] to exist",
  ]
}

test "a setting doesn't create its entry" {
  expect complaints_about("port[1/7]/mode trunk") == ["port[1/7]/mode: it needs port[1/7] to exist"]
}

test "a setting is required just where its conditions hold" {
  expect complaints_about("no system/hostname") == ["system/hostname: it's required"]
  expect complaints_about("port[3]\nport[3]/mode trunk") == []
  expect complaints_about("port[1/2]/mode access") == [
    "port[1/2]/vlan: it's required",
    "port[1/2]/tagged[10]: it needs port[1/2]/mode to be trunk",
  ]
}

test "an incomplete entry is blamed, and not the settings that refer to it" {
  expect complaints_about("acl[a]\nport[1/1]/filter a") == ["acl[a]/permit: it's required"]
}

test "a setting that waits for a required one is still blamed for what else it lacks" {
  flag = Leaf { type: :flag }
  needs: List<Condition> = [Condition { setting: "power" }, Condition { setting: "license" }]
  schema = Schema.new([
    Node { name: "power", shape: :setting(Leaf { ..flag, is_required: true }) },
    Node { name: "license", shape: :setting(flag) },
    Node { name: "routing", shape: :setting(flag), needs },
  ])

  _ = Batch.read(schema, edits_of("routing true")).propose(Running.new(schema, [])) catch refusal {
    expect refusal.complaints.map(complaint => complaint.message())
      == ["power: it's required", "routing: it needs license to exist"]
    return
  }

  panic("it should have been refused")
}

test "a proposal has to mend running settings that are incomplete" {
  expect complaints_about("", running: "") == ["system/hostname: it's required"]
  expect complaints_about("system/hostname annex", running: "") == []
}
