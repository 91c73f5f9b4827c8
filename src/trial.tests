// Commits during a trial are tested in later_commits.tests and clashes.tests.

import ./commit { Failure }
import ./fake_daemon {
  FakeDaemon, all_back, calls, for_good, has_ended, is_open, on_trial, plan_for, restarted, running,
  stuck_on_trial, wait,
}
import ./fake_switch { FakeSwitch }
import ./record { BadRecord }
import ./sample { office, replace_vlan, replace_vlan_undos }

with Hardware, Uptime, Storage = FakeDaemon {}

// Starting a trial

test "an ordinary commit has no record" {
  var committer = Committer.new(none)
  expect committer.commit(plan_for(replace_vlan), running()) == for_good
  expect Storage.keep never called and Storage.drop never called
}

test "a bad limit opens no trial" {
  var committer = Committer.new(none)
  seconds = each(0, 86_401, -1, Int.min_value(), Int.max_value())
  expect committer.start_trial(plan_for(replace_vlan), running(), seconds) fails :bad_limit
  expect has_ended(committer) and calls() == []
}

test "a stale plan opens no trial" {
  var committer = Committer.new(none)
  planned = plan_for(replace_vlan)
  Hardware.switch.change("vlan[30]")
  expect committer.start_trial(planned, running(), 60).outcome == :stale("vlan[30]")
  expect Storage.keep never called
  expect has_ended(committer) and calls() == []
}

test "a record that can't be kept opens no trial" {
  var committer = Committer.new(none)
  Storage.is_storage_broken = true
  expect committer.start_trial(plan_for(replace_vlan), running(), 60) fails :not_kept(28)
  expect has_ended(committer) and calls() == []
}

test "a second trial, or a commit of a setting that's on trial, is refused until the trial ends" {
  var committer = on_trial(seconds: 86_400)
  kept = copy Storage.record
  planned = plan_for("vlan[10]")
  expect committer.commit(planned, running()) fails :clash(:on_trial("vlan[10]"))
  expect committer.start_trial(
    plan_for("system/hostname depot"),
    running(),
    60,
  ) fails :trial_is_open
  expect calls() == [] and Storage.record == kept

  if each(true, false) { committer.confirm() } else { committer.abandon() }
  expect committer.commit(planned, running()) == for_good
  expect calls() == ["vlan[10]"]
}

test "a trial ends if a step fails and everything is rolled back" {
  var committer = Committer.new(none)
  Hardware.switch.answers[4] = :refused(5)
  expect committer.start_trial(plan_for(replace_vlan), running(), 60)
    == TrialOutcome { outcome: :rolled_back(Failure { step: 4, code: 5 }), seconds: 60 }
  expect has_ended(committer) and Hardware.switch.has_just(office)
}

test "a trial that's rolled back stays open if its record can't be dropped, and can't be confirmed" {
  var committer = Committer.new(none)
  Hardware.switch.answers[4] = :refused(5)
  Storage.drop.answer_next(:refused(30))
  expect committer.start_trial(plan_for(replace_vlan), running(), 60).drop_code == 30
  expect committer.confirm() fails :too_late(:step_failed)
  expect is_open(committer)
}

// Confirming and abandoning

test "she can confirm until the limit, which is counted from the last step" {
  Hardware.ms_per_call = each(0, 20_000)
  seconds = each(1, 60, 86_400)
  var committer = on_trial(seconds: seconds)
  Uptime.clock += seconds * 1000 - 1
  committer.confirm()
  expect has_ended(committer) and calls() == []
}

test "she can't confirm once the time is up, even before a check, or if the clock goes backward" {
  var committer = on_trial()
  start = Uptime.clock
  Uptime.clock = each(start + 60_000, Int.max_value(), start - 1, Int.min_value())
  expect committer.confirm() fails :too_late(:time_ran_out)

  Uptime.clock = start
  expect committer.confirm() fails :too_late(:time_ran_out)
  expect is_open(committer) and calls() == []
}

test "a trial that's found at a start can't be confirmed, even before the first check" {
  _ = on_trial()
  var committer = restarted()
  expect committer.confirm() fails :too_late(:restarted)
  expect committer.commit(plan_for("vlan[30]"), running()) fails :trial_is_open
}

test "a trial whose rollback is stuck can't be confirmed, but can be abandoned" {
  var committer = stuck_on_trial()
  expect committer.confirm() fails :too_late(:step_failed)
  expect is_open(committer)

  committer.abandon()
  expect has_ended(committer) and calls() == []
}

test "with no trial open, there's nothing to confirm, cancel or abandon" {
  var committer = Committer.new(none)
  expect committer.cancel(running()) fails :no_trial
  expect committer.confirm() fails :no_trial
  expect committer.abandon() fails :no_trial
  expect Storage.drop never called
}

test "the trial stays open if its record can't be dropped, and she can try again" {
  var committer = on_trial()
  Storage.is_storage_broken = true
  expect committer.confirm() fails :not_confirmed(30)
  expect committer.abandon() fails :not_abandoned(30)
  expect is_open(committer)

  Storage.is_storage_broken = false
  committer.confirm()
  expect has_ended(committer)
}

test "a trial that's confirmed or abandoned is never undone" {
  var committer = on_trial()
  expect wait(edit committer, 59) is none
  if each(true, false) { committer.confirm() } else { committer.abandon() }
  expect wait(edit committer, 600) is none

  committer = restarted()
  expect wait(edit committer, 0) is none and calls() == []
}

// Going back

test "the switch goes back when the time is up, when she cancels, or when the daemon restarts" {
  var committer = on_trial()
  cause = each(Cause.time_ran_out, Cause.cancelled, Cause.restarted)
  if cause is :restarted { committer = restarted() }
  reversal: Reversal? = match cause {
    :cancelled => committer.cancel(running())
    :time_ran_out => wait(edit committer, 60)
    else => wait(edit committer, 0)
  }

  expect reversal == all_back(cause) and calls() == replace_vlan_undos
  expect has_ended(committer) and Hardware.switch.has_just(office)
  expect committer.confirm() fails :no_trial
}

test "a trial still goes back when the time is up if a confirm couldn't drop the record" {
  var committer = on_trial()
  Storage.drop.answer_next(:refused(30))
  expect committer.confirm() fails :not_confirmed(30)
  expect wait(edit committer, 59) is none
  expect wait(edit committer, 1) == all_back(:time_ran_out) and calls() == replace_vlan_undos
}

test "a start undoes just what's in effect, wherever the daemon died" {
  _ = on_trial()
  (in_effect, undo_count) = each(("", 0), ("vlan[20]", 1), ("vlan[20]\nport[1/1]/vlan 20", 2))
  Hardware.switch = FakeSwitch.of(office)
  Hardware.switch.change(in_effect)

  var committer = restarted()
  expect wait(edit committer, 0) == all_back(:restarted)
  expect calls() == replace_vlan_undos[5 - undo_count..] and has_ended(committer)
}

test "if anything is left, the trial stays open, and each check, cancel or start tries again" {
  var committer = on_trial()
  Hardware.switch.answers[3] = :refused(5)
  expect committer.cancel(running()).restoration is :partial(_)
  expect calls() == replace_vlan_undos[..4] and is_open(committer)
  expect committer.confirm() fails :too_late(:cancelled)

  way = each("check", "cancel", "start")
  if way == "start" { committer = restarted() }
  reversal: Reversal? = if way == "cancel" {
    committer.cancel(running())
  } else {
    wait(edit committer, 1)
  }

  expect reversal == all_back(if way == "start" { :restarted } else { :cancelled })
  expect calls() == replace_vlan_undos[3..] and has_ended(committer)
}

test "the next check tries again after a rollback that's stuck" {
  var committer = stuck_on_trial()
  expect wait(edit committer, 1) == all_back(:step_failed) and calls() == replace_vlan_undos[3..]
  expect has_ended(committer)
}

test "if the record can't be dropped once everything is back, the next check tries again" {
  var committer = on_trial()
  Storage.drop.answer_next(:refused(30))
  expect wait(edit committer, 60) == Reversal { ..all_back(:time_ran_out), drop_code: 30 }
  expect calls() == replace_vlan_undos and is_open(committer)
  expect wait(edit committer, 1) == all_back(:time_ran_out)
    and calls() == []
    and has_ended(committer)
}

test "a bad record touches nothing, and commits are refused until she abandons the trial" {
  _ = on_trial()
  var kept = copy Storage.record else panic("there's no record")
  at = each(0, 20, kept.size - 1)
  bad = each(BadRecord.cut_short, BadRecord.damaged)
  if bad is :cut_short { kept.truncate(at) } else { kept[at] ^= 1 }

  var committer = Committer.new(kept)
  refused = Reversal { cause: :restarted, restoration: :bad_record(bad) }
  expect wait(edit committer, 0) == refused and committer.cancel(running()) == refused
  expect committer.commit(plan_for("vlan[30]"), running()) fails :trial_is_open
  expect is_open(committer) and calls() == []

  committer.abandon()
  expect committer.commit(plan_for("vlan[30]"), running()) == for_good
}
