import ./commit { Reason }
import ./fake_switch { FakeSwitch }
import ./hardware { Answer, Hardware }
import ./sample {
  acl_schema, edits_of, new_acl, office, port_on_old_acl, replace_vlan, replace_vlan_undos,
}

data Scene { switch: FakeSwitch, kept: List<u8> }

// A trial whose daemon dies once it has made this many steps, or all of them.
fn after_steps(take switch: FakeSwitch, edits: Str, count: Size? = none) -> Scene {
  plan = Plan.new(switch.running(), edits_of(edits))
  for step in plan.steps[..count else plan.steps.size] {
    path = step.target.path
    switch.change(
      if step.after is some(value) { "{path} {value.word()}".trim() } else { "no {path}" }
    )
  }

  Scene { switch, kept: record.write(plan) }
}

fn office_after(count: Size) -> Scene { after_steps(FakeSwitch.of(office), replace_vlan, count) }

data Try { calls: List<Text>, left: List<(Text, Reason)> = [] }

fn Scene.go_back(edit self, answers: [(Int, Answer)] = []) -> Try {
  now = @switch.running()
  @switch.answers = Map.of_pairs(answers)
  restoration = with Hardware = edit @switch { go_back(@kept, now).restoration }
  left: List<(Text, Reason)> = match restoration {
    :complete => []
    :partial(remains) =>
      remains.leftovers.map(left => (copy remains.changes[left.step].target.path, left.reason))
    :bad_record(bad) => panic("{bad}")
  }

  Try { calls: @switch.take_calls(), left }
}

test "however many steps were made, just those are undone, latest first" {
  count = each(0..6)
  var scene = office_after(count)
  expect scene.go_back() == Try { calls: replace_vlan_undos[5 - count..] }
  expect scene.switch.has_just(office)
}

test "after a failed undo, the next try makes just what's left" {
  (answer, reason) =
    each((Answer.refused(5), Reason.undo_refused(5)), (Answer.unsure(110), Reason.unknown(110)))

  var scene = office_after(5)
  expect scene.go_back([(3, answer)]) == Try {
    calls: replace_vlan_undos[..4],
    left: [("port[1/1]/vlan", reason), ("vlan[20]", :needed_by(1))],
  }

  expect scene.go_back()
    == Try { calls: replace_vlan_undos[if answer is :refused(_) { 3 } else { 4 }..] }
  expect scene.switch.has_just(office)
}

test "going back goes on after a failed undo wherever that's safe" {
  var scene = office_after(5)
  expect scene.go_back([(2, :refused(5))])
    == Try { calls: replace_vlan_undos, left: [("port[1/2]/tagged[10]", :undo_refused(5))] }
}

test "what something else has changed is undone first" {
  var scene = office_after(5)
  scene.switch.change("system/hostname depot\nport[1/2]/tagged[20]")
  calls = scene.go_back().calls
  expect calls[..2].sorted() == ["no port[1/2]/tagged[20]", "system/hostname annex"]
  expect calls[2..] == replace_vlan_undos
  expect scene.switch.has_just(office)
}

test "a setting that the trial and something else both changed is undone once, as another change" {
  var scene = after_steps(FakeSwitch.of(office), "system/hostname lab\nvlan[20]")
  scene.switch.change("system/hostname depot")
  expect scene.go_back() == Try { calls: ["system/hostname annex", "no vlan[20]"] }
}

test "another change waits for a trial's step where it has to" {
  var scene = after_steps(
    FakeSwitch.of(office),
    "port[1/1]/filter web\nacl[web]\nacl[web]/permit true\nvlan[20]",
  )
  scene.switch.change("acl[web]/permit false")
  expect scene.go_back().calls
    == ["no vlan[20]", "no port[1/1]/filter", "no acl[web]/permit", "no acl[web]"]
}

fn half_replaced_acl() -> Scene {
  switch = FakeSwitch.of(port_on_old_acl, acl_schema())
  after_steps(switch, "no acl[old]\nport[1]/acl new\n{new_acl}", 5)
}

test "a port goes back once its old access list is whole, and before the new one is taken apart" {
  var scene = half_replaced_acl()
  expect scene.go_back() == Try {
    calls: [
      "acl[old]/rule[10]/action permit",
      "port[1]/acl old",
      "no acl[new]/rule[10]/action",
      "no acl[new]/rule[10]",
      "no acl[new]",
    ],
  }
}

test "a port stays on its new list, and that stays whole, if the old one can't be restored" {
  var scene = half_replaced_acl()
  expect scene.go_back([(0, :refused(5))]) == Try {
    calls: ["acl[old]/rule[10]/action permit"],
    left: [
      ("acl[old]/rule[10]/action", :undo_refused(5)),
      ("port[1]/acl", :needed_by(4)),
      ("acl[new]/rule[10]/action", :needed_by(3)),
      ("acl[new]/rule[10]", :needed_by(2)),
      ("acl[new]", :needed_by(1)),
    ],
  }
}

test "the old settings are restored even if they lacked a required one" {
  switch = FakeSwitch.of("{port_on_old_acl}\nacl[spare]\nacl[spare]/rule[10]", acl_schema())
  var scene = after_steps(switch, "acl[spare]/rule[10]/action deny")
  expect scene.go_back() == Try { calls: ["no acl[spare]/rule[10]/action"] }
}
