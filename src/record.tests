import codec
import ./sample { acl_schema, edits_of, office, replace_vlan, running_of, switch_schema }

fn office_record() -> List<u8> { write(Plan.new(running_of(office), edits_of(replace_vlan))) }

test "a record has all the old settings, and the steps in order" {
  record = read(switch_schema(), office_record())
  expect record.before.items == running_of(office).settings.items
  expect record.steps == [
    SavedStep { path: "vlan[20]", word: "" },
    SavedStep { path: "port[1/1]/vlan", word: "20" },
    SavedStep { path: "port[1/2]/tagged[10]", word: none },
    SavedStep { path: "vlan[10]/name", word: none },
    SavedStep { path: "vlan[10]", word: none },
  ]
}

test "the old settings may lack a required one, or be empty" {
  record = write(Plan.new(running_of(""), edits_of("system/hostname lab")))
  expect read(switch_schema(), record).before.items.is_empty()
}

test "a record that's cut short at any length is refused" {
  schema = switch_schema()
  record = office_record()
  for size in 0..record.size { expect read(schema, record[..size]) fails :cut_short }
}

test "a record with any one byte changed or added is refused" {
  schema = switch_schema()
  record = office_record()
  for change in 1..256 {
    for at in 0..record.size {
      var damaged = copy record
      damaged[at] ^= u8(change)
      expect read(schema, damaged) fails :damaged
    }

    expect read(schema, record + [u8(change)]) fails :damaged
  }
}

test "good checksums don't make a record of something else" {
  expect read(switch_schema(), framed([1, 2, 3])) fails :damaged
}

fn misfits(record: [u8]) -> List<Text> {
  _ = read(acl_schema(), record) catch bad {
    :misfit(refusal) = bad else panic("{bad}")
    return refusal.complaints.map(complaint => complaint.message())
  }

  []
}

test "a record is refused if its old settings or its steps don't fit the schema" {
  edits = edits_of("system/hostname lab")
  expect misfits(write(Plan.new(running_of("vlan[10]"), edits)))
    == ["vlan[10]: there's no such setting"]
  expect misfits(write(Plan.new(running_of("port[1]"), edits)))
    == ["system/hostname: there's no such setting"]
}

test "a record from before commits could stay is still read" {
  digits = "3900000000000000e628145baecd879082019d7bc7a1026583b1c94048766c616e5b32305da1026583b1c9"
    + "45616e6e65784f73797374656d2f686f73746e616d65c5e6dab24c1f7cb2"

  record = read(switch_schema(), codec.from_hex(digits) else panic("it isn't hex"))
  expect record.before.items == running_of("system/hostname annex").settings.items
  expect record.steps == [SavedStep { path: "vlan[20]", word: "" }] and record.later_commits == 0
}

test "a record from before an edit could stay with no step is still read" {
  digits =
    "3c00000000000000ac3792dce950720583ba94019d7bc701a1026583b1c94048766c616e5b32305da1026583"
      + "b1c9456465706f744f73797374656d2f686f73746e616d65bb59a6f52e09facc"

  record = read(switch_schema(), codec.from_hex(digits) else panic("it isn't hex"))
  expect record.before.items == running_of("system/hostname depot").settings.items
  expect record.steps == [SavedStep { path: "vlan[20]", word: "" }] and record.later_commits == 1
}
