import ./commit { Failure }
import ./daemon { Stored }
import ./fake_switch { FakeSwitch }
import ./hardware { Answer, Hardware, Request }
import ./record { BadRecord }
import ./sample { edits_of, office, replace_vlan, replace_vlan_undos, running_of }

shared type FakeDaemon {
  switch: FakeSwitch = FakeSwitch.of(office),
  record: List<u8>? = none,
  is_storage_broken: Bool = false,
  clock: Int = 5000,
  ms_per_call: Int = 0,
}

FakeDaemon is Hardware {
  fn apply(edit self, request: Request) -> Answer {
    @clock += @ms_per_call
    with Hardware = edit @switch { Hardware.apply(request) }
  }
}

FakeDaemon is Uptime {
  fn milliseconds(self) -> Int { @clock }
}

FakeDaemon is Storage {
  fn keep(edit self, record: [u8]) -> Stored {
    if @is_storage_broken { return :refused(28) }
    expect @switch.calls == []
    @record = copy record
    :done
  }

  fn drop(edit self) -> Stored {
    if @is_storage_broken { return :refused(30) }
    @record = none
    :done
  }
}

with Hardware, Uptime, Storage = FakeDaemon {}

fn running() -> Running { Hardware.switch.running() }

fn plan_for(edits: Str) -> Plan {
  Plan.new(running(), edits_of(edits)) catch _ { panic("refused") }
}

fn calls() -> List<Text> { Hardware.switch.take_calls() }

fn on_trial(seconds: Int = 60) -> Committer {
  var committer = Committer.new(none)
  expect committer.start_trial(plan_for(replace_vlan), running(), seconds)
    == TrialOutcome { outcome: :committed, seconds }
  expect calls().size == 5 and Storage.record is not none
  committer
}

fn has_ended(committer: Committer) -> Bool {
  not committer.is_trial_open() and Storage.record is none
}

fn is_open(committer: Committer) -> Bool {
  committer.is_trial_open() and Storage.record is not none
}

test "she can confirm until the limit, which is counted from the last step" {
  Hardware.ms_per_call = each(0, 20_000)
  seconds = each(1, 60, 86_400)
  var committer = on_trial(seconds)
  Uptime.clock += seconds * 1000 - 1
  committer.confirm()
  expect has_ended(committer) and calls() == []
}

test "she can't confirm once the time is up, even before a check, or if the clock goes backward" {
  var committer = on_trial()
  start = Uptime.clock
  Uptime.clock = each(start + 60_000, Int.max_value(), start - 1, Int.min_value())
  expect committer.confirm() fails :too_late(:time_ran_out)

  Uptime.clock = start
  expect committer.confirm() fails :too_late(:time_ran_out)
  expect is_open(committer) and calls() == []
}

test "a bad limit opens no trial" {
  var committer = Committer.new(none)
  seconds = each(0, 86_401, -1, Int.min_value(), Int.max_value())
  expect committer.start_trial(plan_for(replace_vlan), running(), seconds) fails :bad_limit
  expect has_ended(committer) and calls() == []
}

test "nor does a stale plan" {
  var committer = Committer.new(none)
  planned = plan_for(replace_vlan)
  Hardware.switch.change("vlan[30]")
  expect committer.start_trial(planned, running(), 60).outcome == :stale("vlan[30]")
  expect Storage.keep never called
  expect has_ended(committer) and calls() == []
}

test "nor does a record that can't be kept" {
  var committer = Committer.new(none)
  Storage.is_storage_broken = true
  expect committer.start_trial(plan_for(replace_vlan), running(), 60) fails :not_kept(28)
  expect has_ended(committer) and calls() == []
}

test "an ordinary commit has no record" {
  expect Committer.new(none).commit(plan_for(replace_vlan), running()) == :committed
  expect Storage.keep never called and Storage.drop never called
}

test "every other commit is refused until the trial ends" {
  var committer = on_trial(86_400)
  kept = copy Storage.record
  planned = plan_for("system/hostname depot")
  expect committer.commit(planned, running()) fails :trial_is_open
  expect committer.start_trial(planned, running(), 60) fails :trial_is_open
  expect calls() == [] and Storage.record == kept

  if each(true, false) { committer.confirm() } else { committer.abandon() }
  expect committer.commit(planned, running()) == :committed
  expect calls() == ["system/hostname depot"]
}

test "with no trial open, there's nothing to confirm, cancel or abandon" {
  var committer = Committer.new(none)
  expect committer.cancel(running()) fails :no_trial
  expect committer.confirm() fails :no_trial
  expect committer.abandon() fails :no_trial
  expect Storage.drop never called
}

test "the trial stays open if its record can't be dropped, and she can try again" {
  var committer = on_trial()
  Storage.is_storage_broken = true
  expect committer.confirm() fails :not_confirmed(30)
  expect committer.abandon() fails :not_abandoned(30)
  expect is_open(committer)

  Storage.is_storage_broken = false
  committer.confirm()
  expect has_ended(committer)
}

test "a trial ends if a step fails and everything is rolled back" {
  var committer = Committer.new(none)
  Hardware.switch.answers[4] = :refused(5)
  expect committer.start_trial(plan_for(replace_vlan), running(), 60)
    == TrialOutcome { outcome: :rolled_back(Failure { step: 4, code: 5 }), seconds: 60 }
  expect has_ended(committer) and Hardware.switch.has_just(office)
}

test "it stays open if its record can't be dropped then, and can't be confirmed" {
  var committer = Committer.new(none)
  Hardware.switch.answers[4] = :refused(5)
  Storage.drop.answer_next(:refused(30))
  expect committer.start_trial(plan_for(replace_vlan), running(), 60).drop_code == 30
  expect committer.confirm() fails :too_late(:step_failed)
  expect is_open(committer)
}

// Step 5 is refused, and then the undo of step 2.
fn stuck_on_trial() -> Committer {
  var committer = Committer.new(none)
  Hardware.switch.answers = Map.of_pairs([(4, Answer.refused(5)), (7, Answer.refused(5))])
  :stuck(stuck) = committer.start_trial(plan_for(replace_vlan), running(), 60).outcome
    else panic("it isn't stuck")
  expect stuck.leftovers.map(leftover => leftover.step) == [1, 0] and calls().size == 8
  committer
}

test "a trial whose rollback is stuck can't be confirmed, but can be abandoned" {
  var committer = stuck_on_trial()
  expect committer.confirm() fails :too_late(:step_failed)
  expect is_open(committer)

  committer.abandon()
  expect has_ended(committer) and calls() == []
}

fn restarted() -> Committer { Committer.new(Storage.record) }

// Moves the clock on, and checks.
fn Committer.wait(edit self, seconds: Int) -> Reversal? {
  Uptime.clock += seconds * 1000
  is_due = @is_due()
  reversal = @check(running())
  expect is_due == (reversal is not none)
  reversal
}

fn all_back(cause: Cause) -> Reversal { Reversal { cause, restoration: :complete } }

test "a trial that's confirmed or abandoned is never undone" {
  var committer = on_trial()
  expect committer.wait(59) is none
  if each(true, false) { committer.confirm() } else { committer.abandon() }
  expect committer.wait(600) is none

  committer = restarted()
  expect committer.wait(0) is none and calls() == []
}

test "the switch goes back when the time is up, when she cancels, or when the daemon restarts" {
  var committer = on_trial()
  cause = each(Cause.time_ran_out, Cause.cancelled, Cause.restarted)
  if cause is :restarted { committer = restarted() }
  reversal: Reversal? = match cause {
    :cancelled => committer.cancel(running())
    :time_ran_out => committer.wait(60)
    else => committer.wait(0)
  }

  expect reversal == all_back(cause) and calls() == replace_vlan_undos
  expect has_ended(committer) and Hardware.switch.has_just(office)
  expect committer.confirm() fails :no_trial
}

test "it goes back when the time is up if a confirm couldn't drop the record" {
  var committer = on_trial()
  Storage.drop.answer_next(:refused(30))
  expect committer.confirm() fails :not_confirmed(30)
  expect committer.wait(59) is none
  expect committer.wait(1) == all_back(:time_ran_out) and calls() == replace_vlan_undos
}

test "a start undoes just what's in effect, wherever the daemon died" {
  _ = on_trial()
  (in_effect, undo_count) = each(("", 0), ("vlan[20]", 1), ("vlan[20]\nport[1/1]/vlan 20", 2))
  Hardware.switch = FakeSwitch.of(office)
  Hardware.switch.change(in_effect)

  var committer = restarted()
  expect committer.wait(0) == all_back(:restarted)
  expect calls() == replace_vlan_undos[5 - undo_count..] and has_ended(committer)
}

test "a trial that's found at a start can't be confirmed, even before the first check" {
  _ = on_trial()
  var committer = restarted()
  expect committer.confirm() fails :too_late(:restarted)
  expect committer.commit(plan_for("vlan[30]"), running()) fails :trial_is_open
}

test "if anything is left, the trial stays open, and each check, cancel or start tries again" {
  var committer = on_trial()
  Hardware.switch.answers[3] = :refused(5)
  expect committer.cancel(running()).restoration is :partial(_)
  expect calls() == replace_vlan_undos[..4] and is_open(committer)
  expect committer.confirm() fails :too_late(:cancelled)

  way = each("check", "cancel", "start")
  if way == "start" { committer = restarted() }
  reversal: Reversal? = if way == "cancel" {
    committer.cancel(running())
  } else {
    committer.wait(1)
  }

  expect reversal == all_back(if way == "start" { :restarted } else { :cancelled })
  expect calls() == replace_vlan_undos[3..] and has_ended(committer)
}

test "the next check tries again after a rollback that's stuck" {
  var committer = stuck_on_trial()
  expect committer.wait(1) == all_back(:step_failed) and calls() == replace_vlan_undos[3..]
  expect has_ended(committer)
}

test "if the record can't be dropped once everything is back, the next check tries again" {
  var committer = on_trial()
  Storage.drop.answer_next(:refused(30))
  expect committer.wait(60) == Reversal { ..all_back(:time_ran_out), drop_code: 30 }
  expect calls() == replace_vlan_undos and is_open(committer)
  expect committer.wait(1) == all_back(:time_ran_out) and calls() == [] and has_ended(committer)
}

test "a bad record touches nothing, and commits are refused until she abandons the trial" {
  _ = on_trial()
  var kept = copy Storage.record else panic("there's no record")
  at = each(0, 20, kept.size - 1)
  bad = each(BadRecord.cut_short, BadRecord.damaged)
  if bad is :cut_short { kept.truncate(at) } else { kept[at] ^= 1 }

  var committer = Committer.new(kept)
  refused = Reversal { cause: :restarted, restoration: :bad_record(bad) }
  expect committer.wait(0) == refused and committer.cancel(running()) == refused
  expect committer.commit(plan_for("vlan[30]"), running()) fails :trial_is_open
  expect is_open(committer) and calls() == []

  committer.abandon()
  expect committer.commit(plan_for("vlan[30]"), running()) == :committed
}
