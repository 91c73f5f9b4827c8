import ./nodes { Condition, Entries, Leaf, Node }
import ./sample { acl_schema, edits_of, new_acl, office, port_on_old_acl, running_of }

fn plan_for(edits: Str, running: Str = office) -> Plan fails Refusal {
  Plan.new(running_of(running), edits_of(edits))
}

fn steps_for(edits: Str, running: Str = office) -> List<Text> fails Refusal {
  plan_for(edits, running).planned_steps().map(step => step.description())
}

test "a virtual network exists before a port joins it, and is empty before it's deleted" {
  expect steps_for("no vlan[10]\nport[1/1]/vlan 20\nno port[1/2]/tagged[10]\nvlan[20]") == [
    "create vlan[20]",
    "change port[1/1]/vlan from 10 to 20",
    "delete port[1/2]/tagged[10]",
    "unset vlan[10]/name, which was staff",
    "delete vlan[10]",
  ]
}

test "a port changes its mode between losing the old mode's settings and gaining the new one's" {
  expect steps_for("port[1/1]/tagged[10]\nport[1/1]/mode trunk\nno port[1/1]/vlan") == [
    "unset port[1/1]/vlan, which was 10",
    "change port[1/1]/mode from access to trunk",
    "create port[1/1]/tagged[10]",
  ]
}

test "an entry is complete for as long as anything refers to it" {
  running = "{office}\nacl[old]\nacl[old]/permit false\nport[1/1]/filter old"
  expect steps_for("no acl[old]\nport[1/1]/filter new\nacl[new]\nacl[new]/permit true", running)
    == [
      "create acl[new]",
      "set acl[new]/permit to true",
      "change port[1/1]/filter from old to new",
      "unset acl[old]/permit, which was false",
      "delete acl[old]",
    ]
}

test "steps that don't depend on each other keep the order of her edits" {
  expect steps_for("vlan[30]\nno vlan[10]/name\nvlan[20]")
    == ["create vlan[30]", "unset vlan[10]/name, which was staff", "create vlan[20]"]
}

test "steps that are moved ahead keep her order among themselves" {
  expect steps_for("port[1/1]/tagged[20]\nvlan[20]\nno port[1/1]/vlan\nport[1/1]/mode trunk") == [
    "create vlan[20]",
    "unset port[1/1]/vlan, which was 10",
    "change port[1/1]/mode from access to trunk",
    "create port[1/1]/tagged[20]",
  ]
}

test "a step's place is that of the last edit that sets or removes its setting" {
  expect steps_for("no vlan[10]/name\nvlan[20]\nvlan[10]/name sales")
    == ["create vlan[20]", "change vlan[10]/name from staff to sales"]
  expect steps_for("vlan[10]/name sales\nvlan[20]\nno vlan[10]/name")
    == ["create vlan[20]", "unset vlan[10]/name, which was staff"]
  expect steps_for("no vlan[10]/name\nvlan[20]\nno vlan[10]\nvlan[10]")
    == ["create vlan[20]", "unset vlan[10]/name, which was staff"]
}

test "a setting that ends up as it was isn't touched" {
  expect steps_for("system/hostname annex\nno vlan[10]\nvlan[10]\nvlan[10]/name staff") == []
  expect steps_for("vlan[20]\nno vlan[20]") == []
}

test "a step has its node's id, typed keys and what it waits for" {
  expect plan_for("port[1/2]/tagged[20]\nvlan[20]").steps[1] == Step {
    target: Target { path: "port[1/2]/tagged[20]", id: 7, keys: [:text("1/2"), :number(20)] },
    before: none,
    after: :entry,
    waits_for: [0],
  }
}

test "an invalid proposal gets no plan" {
  expect plan_for(each("no vlan[10]", "vlan[0]", "no system/hostname")) fails Refusal { .. }
}

fn acl_steps_for(edits: Str, running: Str = port_on_old_acl) -> List<Text> fails Refusal {
  plan = Plan.new(running_of(running, acl_schema()), edits_of(edits))
  plan.planned_steps().map(step => step.description())
}

test "a port moves after its new access list is finished, and before the old one is taken apart" {
  hasty = "no acl[old]\nport[1]/acl new\n{new_acl}"
  careful = "{new_acl}\nport[1]/acl new\nno acl[old]"
  expect acl_steps_for(each(hasty, careful)) == [
    "create acl[new]",
    "create acl[new]/rule[10]",
    "set acl[new]/rule[10]/action to permit",
    "change port[1]/acl from old to new",
    "unset acl[old]/rule[10]/action, which was permit",
    "delete acl[old]/rule[10]",
    "delete acl[old]",
  ]
}

test "an entry can come into use without being created, and go out of use without being deleted" {
  edits = """
    acl[old]/rule[10]/action deny
    port[1]/acl new
    acl[new]/rule[10]
    acl[new]/rule[10]/action permit
    """

  expect acl_steps_for(edits, "{port_on_old_acl}\nacl[new]") == [
    "create acl[new]/rule[10]",
    "set acl[new]/rule[10]/action to permit",
    "change port[1]/acl from old to new",
    "change acl[old]/rule[10]/action from permit to deny",
  ]
}

test "an entry that stays in use is edited in place" {
  expect acl_steps_for("port[2]\nport[2]/acl old\nacl[old]/rule[10]/action deny") == [
    "create port[2]",
    "set port[2]/acl to old",
    "change acl[old]/rule[10]/action from permit to deny",
  ]
}

test "an entry stays in use even if all its users are replaced" {
  expect acl_steps_for("acl[old]/rule[10]/action deny\nno port[1]/acl\nport[2]\nport[2]/acl old")
    == [
      "change acl[old]/rule[10]/action from permit to deny",
      "unset port[1]/acl, which was old",
      "create port[2]",
      "set port[2]/acl to old",
    ]
}

test "an entry's reference to itself doesn't put it in use" {
  expect acl_steps_for("port[1]/peer 1\nport[1]/speed 100")
    == ["set port[1]/peer to 1", "set port[1]/speed to 100"]

  running = "{port_on_old_acl}\nport[1]/peer 1\nport[2]"
  expect acl_steps_for("port[2]/peer 1\nport[1]/speed 100", running)
    == ["set port[1]/speed to 100", "set port[2]/peer to 1"]
}

test "when two new entries refer to each other, only the waits on the circle are given up" {
  edits = "port[2]\nport[3]\nport[2]/peer 3\nport[3]/peer 2\nport[2]/speed 100\nport[3]/speed 100"
  expect acl_steps_for(edits) == [
    "create port[2]",
    "create port[3]",
    "set port[3]/speed to 100",
    "set port[2]/peer to 3",
    "set port[2]/speed to 100",
    "set port[3]/peer to 2",
  ]
}

test "on a circle with a dependency, it's the wait for the entry that's given up" {
  flag = Node { name: "strict", shape: :setting(Leaf { type: :flag }) }
  log = Node { ..flag, name: "log", needs: [Condition { setting: "active" }] }
  schema = Schema.new([
    Node { name: "active", shape: :setting(Leaf { type: :flag, refers_to: "acl" }) },
    Node { name: "acl", shape: :list(Entries { key: :flag, children: [flag, log] }) },
  ])

  edits = edits_of("acl[true]/log true\nactive true\nacl[true]/strict true\nacl[true]")
  expect Plan.new(running_of("", schema), edits).steps.map(step => copy step.target.path)
    == ["acl[true]", "acl[true]/strict", "active", "acl[true]/log"]
}

fn long_acl(name: Str) -> Text {
  rules = List.filled_by(2000, at => "acl[{name}]/rule[{at + 1}]")
  "acl[{name}]\n" + rules.map(rule => "{rule}\n{rule}/action permit").join("\n")
}

test "all 48 ports move between access lists of 2,000 rules, while both are whole" {
  set_time_limit(120s)
  ports = List.filled_by(48, at => "port[{at + 1}]")
  running = long_acl("old") + ports.map(port => "\n{port}\n{port}/acl old").join("")
  moves = ports.map(port => "{port}/acl new").join("\n")
  steps = acl_steps_for("no acl[old]\n{moves}\n{long_acl("new")}", running)

  expect steps.size == 8050
  expect steps[..4001].all(step => step.contains(" acl[new]"))
  expect steps[4001..4049] == ports.map(port => "change {port}/acl from old to new")
  expect steps[4049..].all(step => step.contains(" acl[old]"))
}
