import ./sample { edits_of, office, running_of }

fn plan_for(edits: Str, running: Str = office) -> Plan fails Refusal {
  Plan.new(running_of(running), edits_of(edits))
}

fn steps_for(edits: Str, running: Str = office) -> List<Text> fails Refusal {
  plan_for(edits, running).planned_steps().map(step => step.description())
}

test "a virtual network exists before a port joins it, and is empty before it's deleted" {
  expect steps_for("no vlan[10]\nport[1/1]/vlan 20\nno port[1/2]/tagged[10]\nvlan[20]") == [
    "unset vlan[10]/name, which was staff",
    "create vlan[20]",
    "change port[1/1]/vlan from 10 to 20",
    "delete port[1/2]/tagged[10]",
    "delete vlan[10]",
  ]
}

test "a port changes its mode between losing the old mode's settings and gaining the new one's" {
  expect steps_for("port[1/1]/tagged[10]\nport[1/1]/mode trunk\nno port[1/1]/vlan") == [
    "unset port[1/1]/vlan, which was 10",
    "change port[1/1]/mode from access to trunk",
    "create port[1/1]/tagged[10]",
  ]
}

test "an entry is complete for as long as anything refers to it" {
  running = "{office}\nacl[old]\nacl[old]/permit false\nport[1/1]/filter old"
  expect steps_for("no acl[old]\nport[1/1]/filter new\nacl[new]\nacl[new]/permit true", running)
    == [
      "create acl[new]",
      "set acl[new]/permit to true",
      "change port[1/1]/filter from old to new",
      "unset acl[old]/permit, which was false",
      "delete acl[old]",
    ]
}

test "steps that don't depend on each other keep the order of her edits" {
  expect steps_for("vlan[30]\nno vlan[10]/name\nvlan[20]")
    == ["create vlan[30]", "unset vlan[10]/name, which was staff", "create vlan[20]"]
}

test "steps that are moved ahead keep her order among themselves" {
  expect steps_for("port[1/1]/tagged[20]\nvlan[20]\nno port[1/1]/vlan\nport[1/1]/mode trunk") == [
    "create vlan[20]",
    "unset port[1/1]/vlan, which was 10",
    "change port[1/1]/mode from access to trunk",
    "create port[1/1]/tagged[20]",
  ]
}

test "a step's place is that of the last edit that sets or removes its setting" {
  expect steps_for("no vlan[10]/name\nvlan[20]\nvlan[10]/name sales")
    == ["create vlan[20]", "change vlan[10]/name from staff to sales"]
  expect steps_for("vlan[10]/name sales\nvlan[20]\nno vlan[10]/name")
    == ["create vlan[20]", "unset vlan[10]/name, which was staff"]
  expect steps_for("no vlan[10]/name\nvlan[20]\nno vlan[10]\nvlan[10]")
    == ["create vlan[20]", "unset vlan[10]/name, which was staff"]
}

test "a setting that ends up as it was isn't touched" {
  expect steps_for("system/hostname annex\nno vlan[10]\nvlan[10]\nvlan[10]/name staff") == []
  expect steps_for("vlan[20]\nno vlan[20]") == []
}

test "a step has its node's id, typed keys and what it waits for" {
  expect plan_for("port[1/2]/tagged[20]\nvlan[20]").steps[1] == Step {
    target: Target { path: "port[1/2]/tagged[20]", id: 7, keys: [:text("1/2"), :number(20)] },
    before: none,
    after: :entry,
    waits_for: [0],
  }
}

test "an invalid proposal gets no plan" {
  expect plan_for(each("no vlan[10]", "vlan[0]", "no system/hostname")) fails Refusal { .. }
}
