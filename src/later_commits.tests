// What becomes of a commit during a trial. Those that clash with the trial are in clashes.tests.

import ./daemon { Storage, Uptime }
import ./fake_daemon {
  FakeDaemon, all_back, calls, commit_to_stay, has_ended, on_trial, plan_for, rename, restarted,
  running, stuck_on_trial, wait,
}
import ./fake_switch { FakeSwitch }
import ./hardware { Answer, Hardware }
import ./sample { office, replace_vlan_undos }
import ./trial { Cause, CommitOutcome, Committer, Reversal }

with Hardware, Uptime, Storage = FakeDaemon {}

const rename_and_trial_undos: List<Text> = ["system/hostname annex"] + replace_vlan_undos

fn is_the_office_with(changes: Str) -> Bool {
  var expected = FakeSwitch.of(office)
  expected.change(changes)
  Hardware.switch.has_just(expected.lines.join("\n"))
}

// The second step is refused, and then the undo of the first.
fn Committer.commit_just_one_step(edit self, edits: Str) {
  Hardware.switch.answers = Map.of_pairs([(1, Answer.refused(5)), (2, Answer.refused(5))])
  expect @commit(plan_for(edits), running()).outcome is :stuck(_) and calls().size == 3
}

// Commits that stay

test "a commit during a trial stays, however the trial goes back, and doesn't move its limit" {
  var committer = on_trial()
  expect wait(edit committer, 30) is none
  expect commit_to_stay(edit committer, rename) == [rename]
  expect wait(edit committer, 29) is none

  cause = each(Cause.time_ran_out, Cause.cancelled, Cause.restarted)
  if cause is :restarted { committer = restarted() }
  reversal: Reversal? = if cause is :cancelled {
    committer.cancel(running())
  } else {
    wait(edit committer, 1)
  }

  expect reversal == all_back(cause, later_commits: 1) and calls() == replace_vlan_undos
  expect has_ended(committer) and is_the_office_with(rename)
}

test "she can still confirm a trial after a commit that stays" {
  var committer = on_trial()
  _ = commit_to_stay(edit committer, rename)
  committer.confirm()
  expect has_ended(committer) and calls() == []
  expect Hardware.switch.lines.has(rename) and Hardware.switch.lines.has("port[1/1]/vlan 20")
}

test "several commits can build on each other, and the latest wins" {
  var committer = on_trial()
  port = "port[1/3]\nport[1/3]/mode access\nport[1/3]/vlan 30"
  expect commit_to_stay(edit committer, "vlan[30]\nvlan[30]/name guests\nvlan[40]").size == 3
  expect commit_to_stay(edit committer, port).size == 3
  expect commit_to_stay(edit committer, "vlan[30]/name visitors\nno vlan[40]").size == 2

  committer = restarted()
  expect wait(edit committer, 0) == all_back(:restarted, later_commits: 3)
  expect calls() == replace_vlan_undos
  expect is_the_office_with("vlan[30]\nvlan[30]/name visitors\n{port}")
}

test "only the commits that changed a setting are counted, even if one put back another's" {
  var committer = on_trial()
  (batches, count): (List<Text>, Size) = each(([""], 0), ([rename, "", "system/hostname annex"], 2))
  for edits in batches { _ = commit_to_stay(edit committer, edits) }
  expect committer.cancel(running()) == all_back(:cancelled, later_commits: count)
  expect calls() == replace_vlan_undos
}

test "each try at going back says that a later commit was kept" {
  var committer = on_trial()
  _ = commit_to_stay(edit committer, rename)
  Hardware.switch.answers[3] = :refused(5)
  expect committer.cancel(running()).later_commits == 1 and calls() == replace_vlan_undos[..4]
  expect wait(edit committer, 1) == all_back(:cancelled, later_commits: 1)
    and is_the_office_with(rename)
}

test "if something else changes what she committed, it goes back to what she committed" {
  var committer = on_trial()
  _ = commit_to_stay(edit committer, rename)
  Hardware.switch.change("system/hostname lab\nvlan[30]")
  _ = committer.cancel(running())
  undos = calls()
  expect undos[..2].sorted() == ["no vlan[30]", rename] and undos[2..] == replace_vlan_undos
}

test "a commit that begins in time stays, even if the time runs out during its steps" {
  var committer = on_trial()
  Uptime.clock += 59_999
  Hardware.ms_per_call = 20_000
  _ = commit_to_stay(edit committer, rename)
  expect wait(edit committer, 0) is not none and is_the_office_with(rename)
}

// Commits that go back with the trial

test "what a failed commit leaves goes back with the trial, which she could still confirm" {
  var committer = on_trial()
  Hardware.switch.answers = Map.of_pairs([(1, Answer.refused(5)), (2, Answer.refused(5))])
  made = committer.commit(plan_for("{rename}\nvlan[30]"), running())
  expect made.outcome is :stuck(_) and made.fate is none and calls().size == 3
  expect Storage.keep.calls.size == 1

  if each(true, false) {
    committer.confirm()
  } else {
    expect committer.cancel(running()) == all_back(:cancelled) and calls() == rename_and_trial_undos
  }
}

test "a commit goes back with the trial if its record is refused, or the daemon dies first" {
  var committer = on_trial()
  has_died = each(false, true)
  Storage.keep.answer_next(if has_died { :done } else { :refused(28) })
  made = committer.commit(plan_for(rename), running())
  expect calls() == [rename]

  if has_died {
    committer = restarted()
    expect wait(edit committer, 0) == all_back(:restarted)
  } else {
    expect made == CommitOutcome { outcome: :committed, fate: :goes_back(28) }
    expect committer.cancel(running()) == all_back(:cancelled)
  }

  expect calls() == rename_and_trial_undos
}

test "a commit that stays doesn't keep an earlier one whose record was refused" {
  var committer = on_trial()
  Storage.keep.answer_next(:refused(28))
  _ = committer.commit(plan_for(rename), running())
  _ = commit_to_stay(edit committer, "vlan[30]")
  _ = committer.cancel(running())
  expect calls() == rename_and_trial_undos and is_the_office_with("vlan[30]")
}

// Trying again after a failed commit

test "an edit stays even if a failed commit has left it in effect, so that it needs no step" {
  var committer = on_trial()
  committer.commit_just_one_step("{rename}\nvlan[30]")
  (edits, steps): (Text, List<Text>) = each(("{rename}\nvlan[30]", ["vlan[30]"]), (rename, []))
  expect commit_to_stay(edit committer, edits) == steps

  committer = restarted()
  expect wait(edit committer, 0) == all_back(:restarted, later_commits: 1)
  expect calls() == replace_vlan_undos and is_the_office_with(edits)
}

test "what a failed commit has left goes back if her next commit doesn't ask for it" {
  var committer = on_trial()
  committer.commit_just_one_step("{rename}\nvlan[30]")
  expect commit_to_stay(edit committer, "vlan[30]") == ["vlan[30]"]
  _ = committer.cancel(running())
  expect calls() == rename_and_trial_undos and is_the_office_with("vlan[30]")
}

test "she can finish an entry that a failed commit left half made, or half deleted" {
  var committer = on_trial()
  committer.commit_just_one_step("vlan[30]\nvlan[30]/name guests")
  expect commit_to_stay(edit committer, "vlan[30]\nvlan[30]/name guests")
    == ["vlan[30]/name guests"]
  committer.commit_just_one_step("no vlan[30]")
  expect commit_to_stay(edit committer, "no vlan[30]") == ["no vlan[30]"]

  expect committer.cancel(running()) == all_back(:cancelled, later_commits: 2)
  expect calls() == replace_vlan_undos and Hardware.switch.has_just(office)
}

// Commits that come too late

test "every commit is refused once the time is up, even before a check, and it stays up" {
  var committer = on_trial()
  planned = plan_for(rename)
  if each(false, true) { Hardware.switch.change("vlan[30]") }

  start = Uptime.clock
  Uptime.clock = each(start + 60_000, start - 1)
  expect committer.commit(planned, running()) fails :trial_is_open

  Uptime.clock = start
  expect committer.commit(planned, running()) fails :trial_is_open
  expect calls() == [] and Storage.keep.calls.size == 1
}

test "every commit is refused once a step of the trial has failed, or going back has begun" {
  var committer = if each(true, false) { stuck_on_trial() } else { on_trial() }
  if not committer.is_due() {
    Hardware.switch.answers[3] = :refused(5)
    expect committer.cancel(running()).restoration is :partial(_) and calls().size == 4
  }

  expect committer.commit(plan_for(rename), running()) fails :trial_is_open
  expect calls() == [] and Storage.keep.calls.size == 1
}
