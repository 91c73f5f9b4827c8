import ./fake_switch { FakeSwitch }
import ./nodes { Condition, Leaf, Node }
import ./sample { edits_of, office, running_of, switch_schema }

fn office_with(changes: Str) -> Running {
  var switch = FakeSwitch.of(office)
  switch.change(changes)
  switch.running()
}

// Puts some changes to the office on trial, and amends their record with these edits.
fn amended_record(tried: Str, edits: Str) -> Record {
  record = write(Plan.new(running_of(office), edits_of(tried)))
  later = Plan.new(office_with(tried), edits_of(edits))
  read(switch_schema(), amend(switch_schema(), record, later).record)
}

test "an amended record has the commit's changes among its old settings, and the same steps" {
  edits = each("", "system/hostname depot", "vlan[30]\nvlan[30]/name guests\nno vlan[10]/name")
  record = amended_record("vlan[20]", edits)
  expect record.before.items == office_with(edits).settings.items
  expect record.steps == [SavedStep { path: "vlan[20]", word: "" }]
  expect record.later_commits == if edits.is_empty() { 0 } else { 1 }
}

// The path is the first in the commit's plan, and not in the trial's.
expect amended_record(
  "vlan[20]\nvlan[21]",
  "vlan[30]\nno vlan[21]\nno vlan[20]",
) fails Clash.on_trial("vlan[21]")

test "a record isn't amended if a setting would lack something once the trial went back" {
  (tried, edits, fault) = each(
    ("vlan[20]", "port[1/1]/vlan 20", "port[1/1]/vlan: it needs vlan[20] to exist"),
    ("vlan[20]", "vlan[20]/name guests", "vlan[20]/name: it needs vlan[20] to exist"),
    (
      "no port[1/2]/tagged[10]",
      "port[1/2]/mode access\nport[1/2]/vlan 10",
      "port[1/2]/tagged[10]: it needs port[1/2]/mode to be trunk",
    ),
    (
      "vlan[20]\nport[1/1]/vlan 20",
      "no port[1/2]/tagged[10]\nno vlan[10]",
      "port[1/1]/vlan: it needs vlan[10] to exist",
    ),
  )

  var faults = List<Text>()
  _ = amended_record(tried, edits) catch Clash(:no_way_back(refusal)) {
    faults = refusal.complaints.map(complaint => complaint.message())
  }

  expect faults == [fault]
}

test "a commit can't meet one condition of a required setting while the trial ends the other" {
  schema = Schema.new([
    Node { name: "remote", shape: :setting(Leaf { type: :flag }) },
    Node { name: "secure", shape: :setting(Leaf { type: :flag }) },
    Node {
      name: "strict",
      shape: :setting(Leaf { type: :flag, is_required: true }),
      needs: [Condition { setting: "remote" }, Condition { setting: "secure" }],
    },
  ])

  record = write(Plan.new(running_of("remote true", schema), edits_of("no remote")))
  later = Plan.new(running_of("", schema), edits_of("secure true"))
  missing = Refusal { complaints: [Complaint { path: "strict", problem: :missing }] }
  expect amend(schema, record, later) fails Clash.leaves_missing(missing)
}
