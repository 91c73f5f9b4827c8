import ./commit { Failure }
import ./fake_daemon {
  FakeDaemon, all_back, calls, commit_to_stay, for_good, has_ended, is_open, on_trial, plan_for,
  rename, restarted, running, stuck_on_trial, wait,
}
import ./fake_switch { FakeSwitch }
import ./hardware { Answer, Hardware }
import ./record { BadRecord }
import ./sample { acl_schema, new_acl, office, old_acl, replace_vlan, replace_vlan_undos }
import ./trial_report { report_denial }

with Hardware, Uptime, Storage = FakeDaemon {}

test "she can confirm until the limit, which is counted from the last step" {
  Hardware.ms_per_call = each(0, 20_000)
  seconds = each(1, 60, 86_400)
  var committer = on_trial(seconds: seconds)
  Uptime.clock += seconds * 1000 - 1
  committer.confirm()
  expect has_ended(committer) and calls() == []
}

test "she can't confirm once the time is up, even before a check, or if the clock goes backward" {
  var committer = on_trial()
  start = Uptime.clock
  Uptime.clock = each(start + 60_000, Int.max_value(), start - 1, Int.min_value())
  expect committer.confirm() fails :too_late(:time_ran_out)

  Uptime.clock = start
  expect committer.confirm() fails :too_late(:time_ran_out)
  expect is_open(committer) and calls() == []
}

test "a bad limit opens no trial" {
  var committer = Committer.new(none)
  seconds = each(0, 86_401, -1, Int.min_value(), Int.max_value())
  expect committer.start_trial(plan_for(replace_vlan), running(), seconds) fails :bad_limit
  expect has_ended(committer) and calls() == []
}

test "nor does a stale plan" {
  var committer = Committer.new(none)
  planned = plan_for(replace_vlan)
  Hardware.switch.change("vlan[30]")
  expect committer.start_trial(planned, running(), 60).outcome == :stale("vlan[30]")
  expect Storage.keep never called
  expect has_ended(committer) and calls() == []
}

test "nor does a record that can't be kept" {
  var committer = Committer.new(none)
  Storage.is_storage_broken = true
  expect committer.start_trial(plan_for(replace_vlan), running(), 60) fails :not_kept(28)
  expect has_ended(committer) and calls() == []
}

test "an ordinary commit has no record" {
  var committer = Committer.new(none)
  expect committer.commit(plan_for(replace_vlan), running()) == for_good
  expect Storage.keep never called and Storage.drop never called
}

test "a second trial, or a commit of a setting that's on trial, is refused until the trial ends" {
  var committer = on_trial(seconds: 86_400)
  kept = copy Storage.record
  planned = plan_for("vlan[10]")
  expect committer.commit(planned, running()) fails :clash(:on_trial("vlan[10]"))
  expect committer.start_trial(
    plan_for("system/hostname depot"),
    running(),
    60,
  ) fails :trial_is_open
  expect calls() == [] and Storage.record == kept

  if each(true, false) { committer.confirm() } else { committer.abandon() }
  expect committer.commit(planned, running()) == for_good
  expect calls() == ["vlan[10]"]
}

test "with no trial open, there's nothing to confirm, cancel or abandon" {
  var committer = Committer.new(none)
  expect committer.cancel(running()) fails :no_trial
  expect committer.confirm() fails :no_trial
  expect committer.abandon() fails :no_trial
  expect Storage.drop never called
}

test "the trial stays open if its record can't be dropped, and she can try again" {
  var committer = on_trial()
  Storage.is_storage_broken = true
  expect committer.confirm() fails :not_confirmed(30)
  expect committer.abandon() fails :not_abandoned(30)
  expect is_open(committer)

  Storage.is_storage_broken = false
  committer.confirm()
  expect has_ended(committer)
}

test "a trial ends if a step fails and everything is rolled back" {
  var committer = Committer.new(none)
  Hardware.switch.answers[4] = :refused(5)
  expect committer.start_trial(plan_for(replace_vlan), running(), 60)
    == TrialOutcome { outcome: :rolled_back(Failure { step: 4, code: 5 }), seconds: 60 }
  expect has_ended(committer) and Hardware.switch.has_just(office)
}

test "it stays open if its record can't be dropped then, and can't be confirmed" {
  var committer = Committer.new(none)
  Hardware.switch.answers[4] = :refused(5)
  Storage.drop.answer_next(:refused(30))
  expect committer.start_trial(plan_for(replace_vlan), running(), 60).drop_code == 30
  expect committer.confirm() fails :too_late(:step_failed)
  expect is_open(committer)
}

test "a trial whose rollback is stuck can't be confirmed, but can be abandoned" {
  var committer = stuck_on_trial()
  expect committer.confirm() fails :too_late(:step_failed)
  expect is_open(committer)

  committer.abandon()
  expect has_ended(committer) and calls() == []
}

test "a trial that's confirmed or abandoned is never undone" {
  var committer = on_trial()
  expect wait(edit committer, 59) is none
  if each(true, false) { committer.confirm() } else { committer.abandon() }
  expect wait(edit committer, 600) is none

  committer = restarted()
  expect wait(edit committer, 0) is none and calls() == []
}

test "the switch goes back when the time is up, when she cancels, or when the daemon restarts" {
  var committer = on_trial()
  cause = each(Cause.time_ran_out, Cause.cancelled, Cause.restarted)
  if cause is :restarted { committer = restarted() }
  reversal: Reversal? = match cause {
    :cancelled => committer.cancel(running())
    :time_ran_out => wait(edit committer, 60)
    else => wait(edit committer, 0)
  }

  expect reversal == all_back(cause) and calls() == replace_vlan_undos
  expect has_ended(committer) and Hardware.switch.has_just(office)
  expect committer.confirm() fails :no_trial
}

test "it goes back when the time is up if a confirm couldn't drop the record" {
  var committer = on_trial()
  Storage.drop.answer_next(:refused(30))
  expect committer.confirm() fails :not_confirmed(30)
  expect wait(edit committer, 59) is none
  expect wait(edit committer, 1) == all_back(:time_ran_out) and calls() == replace_vlan_undos
}

test "a start undoes just what's in effect, wherever the daemon died" {
  _ = on_trial()
  (in_effect, undo_count) = each(("", 0), ("vlan[20]", 1), ("vlan[20]\nport[1/1]/vlan 20", 2))
  Hardware.switch = FakeSwitch.of(office)
  Hardware.switch.change(in_effect)

  var committer = restarted()
  expect wait(edit committer, 0) == all_back(:restarted)
  expect calls() == replace_vlan_undos[5 - undo_count..] and has_ended(committer)
}

test "a trial that's found at a start can't be confirmed, even before the first check" {
  _ = on_trial()
  var committer = restarted()
  expect committer.confirm() fails :too_late(:restarted)
  expect committer.commit(plan_for("vlan[30]"), running()) fails :trial_is_open
}

test "if anything is left, the trial stays open, and each check, cancel or start tries again" {
  var committer = on_trial()
  Hardware.switch.answers[3] = :refused(5)
  expect committer.cancel(running()).restoration is :partial(_)
  expect calls() == replace_vlan_undos[..4] and is_open(committer)
  expect committer.confirm() fails :too_late(:cancelled)

  way = each("check", "cancel", "start")
  if way == "start" { committer = restarted() }
  reversal: Reversal? = if way == "cancel" {
    committer.cancel(running())
  } else {
    wait(edit committer, 1)
  }

  expect reversal == all_back(if way == "start" { :restarted } else { :cancelled })
  expect calls() == replace_vlan_undos[3..] and has_ended(committer)
}

test "the next check tries again after a rollback that's stuck" {
  var committer = stuck_on_trial()
  expect wait(edit committer, 1) == all_back(:step_failed) and calls() == replace_vlan_undos[3..]
  expect has_ended(committer)
}

test "if the record can't be dropped once everything is back, the next check tries again" {
  var committer = on_trial()
  Storage.drop.answer_next(:refused(30))
  expect wait(edit committer, 60) == Reversal { ..all_back(:time_ran_out), drop_code: 30 }
  expect calls() == replace_vlan_undos and is_open(committer)
  expect wait(edit committer, 1) == all_back(:time_ran_out)
    and calls() == []
    and has_ended(committer)
}

test "a bad record touches nothing, and commits are refused until she abandons the trial" {
  _ = on_trial()
  var kept = copy Storage.record else panic("there's no record")
  at = each(0, 20, kept.size - 1)
  bad = each(BadRecord.cut_short, BadRecord.damaged)
  if bad is :cut_short { kept.truncate(at) } else { kept[at] ^= 1 }

  var committer = Committer.new(kept)
  refused = Reversal { cause: :restarted, restoration: :bad_record(bad) }
  expect wait(edit committer, 0) == refused and committer.cancel(running()) == refused
  expect committer.commit(plan_for("vlan[30]"), running()) fails :trial_is_open
  expect is_open(committer) and calls() == []

  committer.abandon()
  expect committer.commit(plan_for("vlan[30]"), running()) == for_good
}

const rename_and_trial_undos: List<Text> = ["system/hostname annex"] + replace_vlan_undos

fn is_the_office_with(changes: Str) -> Bool {
  var expected = FakeSwitch.of(office)
  expected.change(changes)
  Hardware.switch.has_just(expected.lines.join("\n"))
}

test "a commit during a trial stays, however the trial goes back, and doesn't move its limit" {
  var committer = on_trial()
  expect wait(edit committer, 30) is none
  expect commit_to_stay(edit committer, rename) == [rename]
  expect wait(edit committer, 29) is none

  cause = each(Cause.time_ran_out, Cause.cancelled, Cause.restarted)
  if cause is :restarted { committer = restarted() }
  reversal: Reversal? = if cause is :cancelled {
    committer.cancel(running())
  } else {
    wait(edit committer, 1)
  }

  expect reversal == all_back(cause, later_commits: 1) and calls() == replace_vlan_undos
  expect has_ended(committer) and is_the_office_with(rename)
}

test "she can still confirm the trial after it" {
  var committer = on_trial()
  _ = commit_to_stay(edit committer, rename)
  committer.confirm()
  expect has_ended(committer) and calls() == []
  expect Hardware.switch.lines.has(rename) and Hardware.switch.lines.has("port[1/1]/vlan 20")
}

test "several commits can build on each other, and the latest wins" {
  var committer = on_trial()
  port = "port[1/3]\nport[1/3]/mode access\nport[1/3]/vlan 30"
  expect commit_to_stay(edit committer, "vlan[30]\nvlan[30]/name guests\nvlan[40]").size == 3
  expect commit_to_stay(edit committer, port).size == 3
  expect commit_to_stay(edit committer, "vlan[30]/name visitors\nno vlan[40]").size == 2

  committer = restarted()
  expect wait(edit committer, 0) == all_back(:restarted, later_commits: 3)
  expect calls() == replace_vlan_undos
  expect is_the_office_with("vlan[30]\nvlan[30]/name visitors\n{port}")
}

test "only the commits that changed a setting are counted, even if one put back another's" {
  var committer = on_trial()
  (batches, count): (List<Text>, Size) = each(([""], 0), ([rename, "", "system/hostname annex"], 2))
  for edits in batches { _ = commit_to_stay(edit committer, edits) }
  expect committer.cancel(running()) == all_back(:cancelled, later_commits: count)
  expect calls() == replace_vlan_undos
}

test "each try at going back says that the commit was kept" {
  var committer = on_trial()
  _ = commit_to_stay(edit committer, rename)
  Hardware.switch.answers[3] = :refused(5)
  expect committer.cancel(running()).later_commits == 1 and calls() == replace_vlan_undos[..4]
  expect wait(edit committer, 1) == all_back(:cancelled, later_commits: 1)
    and is_the_office_with(rename)
}

test "a commit that has one of the trial's paths touches nothing, and is called stale first" {
  var committer = on_trial()
  planned = plan_for("{rename}\nvlan[10]\nport[1/2]/tagged[10]")
  expect committer.commit(planned, running()) fails :clash(:on_trial("vlan[10]"))

  Hardware.switch.change("vlan[30]")
  expect committer.commit(planned, running()) == CommitOutcome { outcome: :stale("vlan[30]") }
  expect calls() == [] and Storage.keep.calls.size == 1
  committer.confirm()
}

test "nor does one that relies on what going back will remove, whoever made that" {
  var committer = on_trial()
  Hardware.switch.change("vlan[30]")
  planned = plan_for(each("port[1/2]/tagged[20]", "vlan[20]/name guests", "port[1/2]/tagged[30]"))
  expect committer.commit(planned, running()) fails :clash(:no_way_back(_))
  expect calls() == [] and Storage.keep.calls.size == 1
  expect committer.cancel(running()) == all_back(:cancelled) and Hardware.switch.has_just(office)
}

test "what a failed commit leaves goes back with the trial, which she could still confirm" {
  var committer = on_trial()
  Hardware.switch.answers = Map.of_pairs([(1, Answer.refused(5)), (2, Answer.refused(5))])
  made = committer.commit(plan_for("{rename}\nvlan[30]"), running())
  expect made.outcome is :stuck(_) and made.fate is none and calls().size == 3
  expect Storage.keep.calls.size == 1

  if each(true, false) {
    committer.confirm()
  } else {
    expect committer.cancel(running()) == all_back(:cancelled) and calls() == rename_and_trial_undos
  }
}

test "so does a commit whose record is refused, or whose daemon dies before keeping it" {
  var committer = on_trial()
  has_died = each(false, true)
  Storage.keep.answer_next(if has_died { :done } else { :refused(28) })
  made = committer.commit(plan_for(rename), running())
  expect calls() == [rename]

  if has_died {
    committer = restarted()
    expect wait(edit committer, 0) == all_back(:restarted)
  } else {
    expect made == CommitOutcome { outcome: :committed, fate: :goes_back(28) }
    expect committer.cancel(running()) == all_back(:cancelled)
  }

  expect calls() == rename_and_trial_undos
}

test "a later commit that stays doesn't take that one with it" {
  var committer = on_trial()
  Storage.keep.answer_next(:refused(28))
  _ = committer.commit(plan_for(rename), running())
  _ = commit_to_stay(edit committer, "vlan[30]")
  _ = committer.cancel(running())
  expect calls() == rename_and_trial_undos and is_the_office_with("vlan[30]")
}

test "if something else changes what she committed, it goes back to what she committed" {
  var committer = on_trial()
  _ = commit_to_stay(edit committer, rename)
  Hardware.switch.change("system/hostname lab\nvlan[30]")
  _ = committer.cancel(running())
  undos = calls()
  expect undos[..2].sorted() == ["no vlan[30]", rename] and undos[2..] == replace_vlan_undos
}

test "every commit is refused once the time is up, even before a check, and it stays up" {
  var committer = on_trial()
  planned = plan_for(rename)
  if each(false, true) { Hardware.switch.change("vlan[30]") }

  start = Uptime.clock
  Uptime.clock = each(start + 60_000, start - 1)
  expect committer.commit(planned, running()) fails :trial_is_open

  Uptime.clock = start
  expect committer.commit(planned, running()) fails :trial_is_open
  expect calls() == [] and Storage.keep.calls.size == 1
}

test "or once a step has failed, or going back has begun" {
  var committer = if each(true, false) { stuck_on_trial() } else { on_trial() }
  if not committer.is_due() {
    Hardware.switch.answers[3] = :refused(5)
    expect committer.cancel(running()).restoration is :partial(_) and calls().size == 4
  }

  expect committer.commit(plan_for(rename), running()) fails :trial_is_open
  expect calls() == [] and Storage.keep.calls.size == 1
}

test "a commit that begins in time stays, even if the time runs out during its steps" {
  var committer = on_trial()
  Uptime.clock += 59_999
  Hardware.ms_per_call = 20_000
  _ = commit_to_stay(edit committer, rename)
  expect wait(edit committer, 0) is not none and is_the_office_with(rename)
}

// The second step is refused, and then the undo of the first.
fn Committer.commit_just_one_step(edit self, edits: Str) {
  Hardware.switch.answers = Map.of_pairs([(1, Answer.refused(5)), (2, Answer.refused(5))])
  expect @commit(plan_for(edits), running()).outcome is :stuck(_) and calls().size == 3
}

test "an edit stays even if a failed commit has left it in effect, so that it needs no step" {
  var committer = on_trial()
  committer.commit_just_one_step("{rename}\nvlan[30]")
  (edits, steps): (Text, List<Text>) = each(("{rename}\nvlan[30]", ["vlan[30]"]), (rename, []))
  expect commit_to_stay(edit committer, edits) == steps

  committer = restarted()
  expect wait(edit committer, 0) == all_back(:restarted, later_commits: 1)
  expect calls() == replace_vlan_undos and is_the_office_with(edits)
}

test "what it has left goes back if she doesn't ask for that again" {
  var committer = on_trial()
  committer.commit_just_one_step("{rename}\nvlan[30]")
  expect commit_to_stay(edit committer, "vlan[30]") == ["vlan[30]"]
  _ = committer.cancel(running())
  expect calls() == rename_and_trial_undos and is_the_office_with("vlan[30]")
}

test "she can finish an entry that a failed commit left half made, or half deleted" {
  var committer = on_trial()
  committer.commit_just_one_step("vlan[30]\nvlan[30]/name guests")
  expect commit_to_stay(edit committer, "vlan[30]\nvlan[30]/name guests")
    == ["vlan[30]/name guests"]
  committer.commit_just_one_step("no vlan[30]")
  expect commit_to_stay(edit committer, "no vlan[30]") == ["no vlan[30]"]

  expect committer.cancel(running()) == all_back(:cancelled, later_commits: 2)
  expect calls() == replace_vlan_undos and Hardware.switch.has_just(office)
}

// Returns what she's told about a commit that has to be refused, and to touch nothing.
fn Committer.refusal_of(edit self, edits: Str) -> Text {
  kept = copy Storage.record
  _ = @commit(plan_for(edits), running()) catch denial {
    expect calls() == [] and Storage.record == kept and not @is_due()
    return report_denial(denial)
  }

  panic("the commit went ahead")
}

test "an edit of a setting that's on trial is refused even if it needs no step" {
  var committer = on_trial()
  (edits, path) = each(
    ("port[1/1]/vlan 20", "port[1/1]/vlan"),
    ("no vlan[10]", "vlan[10]"),
    ("no port[1/2]", "port[1/2]/tagged[10]"),
    // One that has a step is named first.
    ("port[1/1]/vlan 20\nvlan[10]", "vlan[10]"),
  )

  expect committer.refusal_of("{rename}\n{edits}")
    == "Nothing was done, because {path} is on trial."
}

test "an edit that changes nothing doesn't hold up a commit, even around the trial's settings" {
  var committer = on_trial()
  expect commit_to_stay(edit committer, "{rename}\nport[1/1]") == [rename]
}

fn acl_switch(settings: Str = acls_and_ports) -> FakeSwitch {
  FakeSwitch.of(settings, acl_schema())
}

const acls: Text = "{old_acl}\n{new_acl}\nacl[spare]"
const acls_and_ports: Text = "{acls}\nport[1]\nport[1]/acl old\nport[2]"

test "a commit is refused if going back would then leave a required setting missing" {
  var committer = on_trial("stp false", acl_switch("{acls}\nstp true"))
  expect committer.refusal_of("port[3]\nport[4]") == """
    Nothing was done, because going back from the trial would then leave these settings missing:
      port[3]/cost: it's required
      port[4]/cost: it's required
    """

  committer.confirm()
  expect committer.commit(plan_for("port[3]"), running()) == for_good
}

test "it stays if that setting would have been missing anyway" {
  var committer =
    on_trial("acl[spare]/rule[10]/action deny", acl_switch("{acls_and_ports}\nacl[spare]/rule[10]"))

  expect commit_to_stay(edit committer, "port[3]") == ["port[3]"]
}

test "an entry that something else made can't stay without its required settings" {
  var committer = on_trial("stp false", acl_switch())
  Hardware.switch.change("acl[new]/rule[20]\nacl[new]/rule[20]/action deny")
  expect committer.refusal_of("acl[new]/rule[20]")
    .ends_with("missing:\n  acl[new]/rule[20]/action: it's required")
  expect commit_to_stay(edit committer, "acl[new]/rule[20]\nacl[new]/rule[20]/action deny") == []
}

const old_is_left: Str = "Nothing was done, because this changes what's in acl[old], which the trial moved something off and going back would use again."

test "a commit can't change what's in an entry that the trial moved a port off" {
  others = each("", "\nport[2]/acl old")
  var committer =
    on_trial(each("port[1]/acl new", "no port[1]"), acl_switch(acls_and_ports + others))
  edits = each(
    "no acl[old]/rule[10]",
    "acl[old]/rule[20]\nacl[old]/rule[20]/action deny",
    "acl[old]/rule[10]/action deny",
  )

  expect committer.refusal_of(edits) == old_is_left
  committer.confirm()
  expect committer.commit(plan_for(edits), running()) == for_good
}

test "even if it only changes that on the switch, or only in what going back restores" {
  var committer = on_trial("port[1]/acl new", acl_switch())
  Hardware.switch.change("acl[old]/rule[10]/action deny")
  expect committer.refusal_of("acl[old]/rule[10]/action {each("permit", "deny")}") == old_is_left
}

test "it can change the entry that the port is on now, and put another port on the old one" {
  var committer = on_trial("port[1]/acl new", acl_switch())
  expect commit_to_stay(edit committer, "acl[new]/rule[20]\nacl[new]/rule[20]/action deny").size
    == 2
  expect commit_to_stay(edit committer, "port[2]/acl old\n{old_acl}") == ["port[2]/acl old"]
  expect committer.cancel(running()) == all_back(:cancelled, later_commits: 2)
  expect calls() == ["port[1]/acl old"]
  expect Hardware.switch.lines.has("acl[old]/rule[10]/action permit")
}

fn refusal_to_use(entry: Str) -> Text {
  "Nothing was done, because this starts using {entry}, and going back would change what's in it."
}

test "a commit can't put a port on a list that the trial filled, even with no step" {
  var committer = on_trial("acl[spare]/rule[10]\nacl[spare]/rule[10]/action permit", acl_switch())
  if each(false, true) { Hardware.switch.change("port[2]/acl spare") }
  expect committer.refusal_of("port[2]/acl spare") == refusal_to_use("acl[spare]")
}

test "or on one that the trial emptied, so going back still refills that before the port returns" {
  var committer = on_trial("port[1]/acl new\nno acl[old]/rule[10]", acl_switch())
  expect committer.refusal_of("port[2]/acl old") == refusal_to_use("acl[old]")

  Hardware.switch.answers[0] = :refused(5)
  expect committer.cancel(running()).restoration is :partial(_)
  expect calls() == ["acl[old]/rule[10]"] and Hardware.switch.lines.has("port[1]/acl new")
}

test "a commit is refused for a path, then for a lack, then for a required setting, and then an entry" {
  var committer = on_trial(
    "stp false\nno port[1]",
    acl_switch("{acls}\nstp true\nport[1]\nport[1]/acl old\nport[1]/cost 4"),
  )
  expect committer.refusal_of("no acl[old]\nport[3]\nstp false")
    == "Nothing was done, because stp is on trial."
  expect committer.refusal_of("no acl[old]\nport[3]") == """
    Nothing was done, because going back from the trial would then break these settings:
      port[1]/acl: it needs acl[old] to exist
    """
  expect committer.refusal_of("no acl[old]/rule[10]\nport[3]")
    .ends_with("missing:\n  port[3]/cost: it's required")
}

test "an entry that the trial altered can come to refer to itself, but no other can refer to it" {
  var committer = on_trial("port[1]/speed 100", acl_switch("port[1]\nport[2]"))
  expect committer.refusal_of("port[2]/peer 1") == refusal_to_use("port[1]")
  expect commit_to_stay(edit committer, "port[1]/peer 1") == ["port[1]/peer 1"]

  expect committer.cancel(running()) == all_back(:cancelled, later_commits: 1)
  expect calls() == ["no port[1]/speed"]
  expect Hardware.switch.has_just("port[1]\nport[1]/peer 1\nport[2]")
}

test "a commit can't change a policy that the trial left, but can empty the list behind it" {
  others = "acl[a]\npolicy[p]\npolicy[p]/acl a\npolicy[q]\nport[1]\nport[1]/policy p"
  var committer = on_trial(
    "port[1]/policy q",
    acl_switch("{others}\nacl[a]/rule[10]\nacl[a]/rule[10]/action permit"),
  )
  expect committer.refusal_of("no policy[p]/acl") == old_is_left.replace("acl[old]", "policy[p]")
  expect commit_to_stay(edit committer, "no acl[a]/rule[10]")
    == ["no acl[a]/rule[10]/action", "no acl[a]/rule[10]"]

  expect committer.cancel(running()) == all_back(:cancelled, later_commits: 1)
  expect calls() == ["port[1]/policy p"] and Hardware.switch.has_just(others)
}

test "a commit that alters one entry and starts using another is only refused for the first" {
  var committer = on_trial(
    "port[1]/acl new\nacl[spare]/rule[10]\nacl[spare]/rule[10]/action permit",
    acl_switch(),
  )
  expect committer.refusal_of("port[2]/acl spare\nacl[old]/rule[10]/action deny") == old_is_left
}
