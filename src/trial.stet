// Commits a plan for good or on trial, and keeps the rules for an open trial.

import ./commit { Outcome }
import ./daemon { Storage, Uptime }
import ./going_back { Attempt, Restoration }
import ./hardware { Hardware }
import ./plan { Plan }
import ./reading { Running }
import ./record { Clash }

claim never uses Hardware.apply except [commit.make, commit.undo]
claim never uses Storage.keep except [Committer.start_trial, Committer.commit]

claim never uses Storage.drop except [
  Committer.start_trial,
  Committer.confirm,
  Committer.abandon,
  Committer.cancel,
  Committer.check,
]

claim never uses Uptime.milliseconds except [Committer.start_trial, Trial.reason_to_go_back]

export const max_trial_seconds = 86_400

// A daemon has one of these, and makes every commit through it.
pub type Committer { trial: Trial? }
  // A trial ends just when its record is dropped. Until then it goes by the record that the daemon
  // has, and its time is never extended.
  claim every pub method except [start_trial] {
    match (old @trial, @trial) {
      (some(was), some(trial)) => not Storage.drop returned :done
        and (if Storage.keep returned :done {
          Storage.keep(trial.record) returned :done
        } else {
          trial.record == was.record
        })
        and (trial.phase == was.phase or trial.phase is :going_back(_))
      (some(_), none) => Storage.drop returned :done
      (none, some(_)) => false
      (none, none) => Storage.drop never called
    }
  }

// A trial is open for as long as the daemon has its record.
data Trial { record: List<u8>, phase: Phase }

type Phase =
  // She may confirm it until the time is up.
  | waiting(Countdown)
  // She can't confirm it any more, and each check tries to put the switch back.
  | going_back(Cause)

// Why the switch has to go back.
pub type Cause = cancelled | time_ran_out | step_failed | restarted

data Countdown { started_at: Int, seconds: Int }

// A clock that has gone backward can't be trusted to bring the switch back in time.
fn Countdown.is_up(self, now: Int) -> Bool {
  elapsed = i128(now) - i128(@started_at)
  elapsed < 0 or elapsed >= i128(@seconds) * 1000
}

fn Trial.reason_to_go_back(self) -> Cause? {
  match @phase {
    :waiting(countdown) => if countdown.is_up(Uptime.milliseconds()) { :time_ran_out } else { none }
    :going_back(cause) => cause
  }
}

// The same, but once it has found that the time is up, that stays so whatever the clock reads.
fn Trial.note_reason_to_go_back(edit self) -> Cause? {
  cause = try @reason_to_go_back()
  @phase = :going_back(cause)
  cause
}

spec fn Committer.is_waiting(self) -> Bool { @trial is some(trial) and trial.phase is :waiting(_) }

// It's waiting for her, and the clock has just shown that there's time left.
spec fn Committer.is_in_time(self) -> Bool {
  @trial is some(trial)
    and trial.phase is :waiting(countdown)
    and any Uptime.milliseconds() returned now {
      countdown.started_at <= now < countdown.started_at + countdown.seconds * 1000
    }
}

// Why a call was refused. It hasn't touched the hardware or the record.
pub type Denial =
  | trial_is_open
  | no_trial
  | bad_limit
  // The trial can't be confirmed any more.
  | too_late(Cause)
  // A commit couldn't stay if the trial went back.
  | clash(Clash)
  // The rest hold the code with which the daemon refused to keep the record, or to drop it.
  | not_kept(Int)
  | not_confirmed(Int)
  | not_abandoned(Int)

// The daemon calls this as it starts, with the record if it finds one, however damaged that is. Its
// first check then puts the switch back.
export fn Committer.new(found: [u8]?) -> Committer {
  claim if found is some(kept) {
    result.trial is some(trial) and trial.record == kept and not result.is_waiting()
  } else {
    result.trial is none
  }

  Committer { trial: found.map(record => Trial { record, phase: :going_back(:restarted) }) }
}

export fn Committer.is_trial_open(self) -> Bool { @trial is not none }

pub data CommitOutcome {
  outcome: Outcome,
  // This is none unless every step was made while a trial was open.
  fate: Fate? = none,
  // It stays, but changed nothing, either on the switch or in what going back restores.
  has_changed_nothing: Bool = false,
}

// What becomes of a commit if the trial goes back.
pub type Fate =
  | stays
  // It's undone too, because the daemon refused to keep the new record, with this code.
  | goes_back(Int)

// Makes the plan's steps, or if one fails, undoes the earlier ones. `now` is the running settings
// as they are at this moment, which may not be as they were when she was shown the plan. During a
// trial it's refused if she can't confirm that any more, or if the two clash.
export fn Committer.commit(edit self, plan: Plan, now: Running) -> CommitOutcome fails Denial {
  spec is_stale = plan.before.items != now.settings.items

  // It's refused just if she can't confirm an open trial, or a plan that isn't stale clashes.
  claim Uptime.milliseconds.calls.size == if (old self).is_waiting() { 1 } else { 0 }
  claim record.amend.calls.size == if (old self).is_in_time() and not is_stale { 1 } else { 0 }
  claim succeeds == (old @trial is none or ((old self).is_in_time() and not record.amend failed _))
  claim if fails denial {
    if denial is :clash(clash) {
      record.amend failed clash
    } else {
      denial is :trial_is_open and not (old self).is_in_time()
    }
  }

  // One that's refused touches neither the hardware nor the record.
  claim never uses Storage.drop
  claim never uses Hardware except [commit.commit]
  claim if fails { commit.commit never called and Storage.keep never called }

  // Any other is made as it would be with no trial.
  claim commit.commit.calls.size
    == if old @trial is none or record.amend returned _ { 1 } else { 0 }
  claim if succeeds {
    if commit.commit called {
      has_committed(plan, now, result.outcome)
    } else {
      result.outcome is :stale(path) and plan.before.items.get(path) != now.settings.items.get(path)
    }
  }

  // The trial's record is amended with this plan, and kept just if every step has been made.
  claim before record.amend(schema, kept, made) {
    identical(schema, now.schema)
      and identical(made, plan)
      and old @trial is some(was)
      and kept == was.record
  }

  claim before Storage.keep(kept) {
    commit.commit returned :committed
      and any record.amend(_, _, _) returned amended { amended.record == kept }
  }

  claim Storage.keep.calls.size
    == if old @trial is not none and commit.commit returned :committed { 1 } else { 0 }

  // However it goes, it doesn't cost her the chance to confirm.
  claim @is_waiting() == (old self).is_in_time()

  // She's told that it stays just if the daemon has the new record.
  claim if succeeds {
    match result.fate {
      none => Storage.keep never called
      some(:stays) => Storage.keep returned :done
      some(:goes_back(code)) => Storage.keep returned :refused(code)
    }
  }

  edit trial = @trial else return CommitOutcome { outcome: commit.commit(plan, now) }
  if trial.note_reason_to_go_back() is not none { fail :trial_is_open }
  if commit.first_change(plan, now) is some(path) { return CommitOutcome { outcome: :stale(path) } }

  // Running out of memory would stop the call, so the new record is made before the first step.
  amended = record.amend(now.schema, trial.record, plan) catch clash { fail :clash(clash) }
  outcome = commit.commit(plan, now)
  if outcome is not :committed { return CommitOutcome { outcome } }
  if Storage.keep(amended.record) is :refused(code) {
    return CommitOutcome { outcome, fate: :goes_back(code) }
  }

  trial.record = take amended.record
  CommitOutcome { outcome, fate: :stays, has_changed_nothing: not amended.has_changes }
}

spec fn has_committed(plan: Plan, now: Running, outcome: Outcome) -> Bool {
  any commit.commit(made, over) returned told {
    identical(made, plan) and identical(over, now) and told == outcome
  }
}

// How a trial's steps went. The trial is open if they're `committed` or `stuck`, or if they were
// rolled back and `drop_code` has the code with which the daemon refused to drop the record.
pub data TrialOutcome { outcome: Outcome, seconds: Int, drop_code: Int? = none }

// Commits a plan on trial. Unless she confirms it within this many seconds of its last step, the
// switch goes back.
export fn Committer.start_trial(edit self, plan: Plan, now: Running, seconds: Int) -> TrialOutcome
    fails Denial {
  spec is_allowed =
    old @trial is none and 1 <= seconds <= 86_400 and plan.before.items == now.settings.items

  // Just a trial that's allowed has its record kept, and nothing is touched until it has been.
  claim Storage.keep.calls.size == if is_allowed { 1 } else { 0 }
  claim before Storage.keep(kept) {
    any record.write(written) returned bytes { identical(written, plan) and bytes == kept }
  }

  claim never uses Hardware except [commit.commit]
  claim before commit.commit(_, _) { Storage.keep returned :done and commit.commit never called }
  claim if succeeds and is_allowed { has_committed(plan, now, result.outcome) }
  claim if succeeds and not is_allowed { result.outcome is :stale(_) }

  // It's open from then on, unless everything is rolled back and the record is dropped.
  claim before Storage.drop { commit.commit returned :rolled_back(_) }
  claim if Storage.keep returned :done {
    succeeds and (@trial is none) == Storage.drop returned :done
  } else {
    @trial == old @trial
  }

  claim if is_allowed and @trial is some(trial) { Storage.keep(trial.record) returned :done }

  // She can only confirm it if every step was made, and its time is counted from the last.
  claim before Uptime.milliseconds { commit.commit returned :committed }
  claim if succeeds and is_allowed { @is_waiting() == (result.outcome is :committed) }
  claim if is_allowed and @trial is some(trial) and trial.phase is :waiting(countdown) {
    countdown.seconds == seconds and Uptime.milliseconds returned (countdown.started_at)
  }

  if @is_trial_open() { fail :trial_is_open }
  if not 1 <= seconds <= max_trial_seconds { fail :bad_limit }
  if commit.first_change(plan, now) is some(path) {
    return TrialOutcome { outcome: :stale(path), seconds }
  }

  kept = record.write(plan)
  if Storage.keep(kept) is :refused(code) { fail :not_kept(code) }

  outcome = commit.commit(plan, now)
  phase: Phase = if outcome is :committed {
    :waiting(Countdown { started_at: Uptime.milliseconds(), seconds })
  } else {
    :going_back(:step_failed)
  }

  @trial = Trial { record: kept, phase }
  drop_code = if outcome is :rolled_back(_) { @end_trial() } else { none }
  TrialOutcome { outcome, seconds, drop_code }
}

// Ends the trial, and keeps its settings for good.
export fn Committer.confirm(edit self) fails Denial {
  claim never uses Hardware
  claim Uptime.milliseconds.calls.size == if (old self).is_waiting() { 1 } else { 0 }
  claim Storage.drop called == (old self).is_in_time()

  // Once she's told that it's confirmed, neither this daemon nor the next has anything to undo.
  claim succeeds == Storage.drop returned :done
  claim if succeeds { @trial is none }

  edit trial = @trial else fail :no_trial
  if trial.note_reason_to_go_back() is some(cause) { fail :too_late(cause) }
  if @end_trial() is some(code) { fail :not_confirmed(code) }
}

// Ends any open trial, and leaves the switch as it is.
export fn Committer.abandon(edit self) fails Denial {
  claim never uses Hardware
  claim Storage.drop called == (old self).is_trial_open()
  claim succeeds == Storage.drop returned :done

  if not @is_trial_open() { fail :no_trial }
  if @end_trial() is some(code) { fail :not_abandoned(code) }
}

// One try at going back. The trial has ended if the restoration is `complete`, unless `drop_code`
// has the code with which the daemon refused to drop the record.
pub data Reversal {
  cause: Cause,
  restoration: Restoration,
  drop_code: Int? = none,
  // How many commits during the trial changed a setting, and were kept.
  later_commits: Size = 0,
}

// It has gone back by the trial's record, and says so truly. It has asked to drop the record just
// if everything is back.
spec fn has_gone_back(was: Committer, now: Running, reversal: Reversal) -> Bool {
  was.trial is some(trial)
    and (any going_back.go_back(kept, from) returned attempt {
      kept == trial.record
        and identical(from, now)
        and attempt.restoration == reversal.restoration
        and attempt.later_commits == reversal.later_commits
    })
    and Storage.drop called == (reversal.restoration is :complete)
    and (reversal.drop_code is not none) == Storage.drop returned :refused(_)
}

spec fn is_everything_back() -> Bool {
  any going_back.go_back(_, _) returned attempt { attempt.restoration is :complete }
}

// Puts the switch back at once, starting from the running settings in `now`.
export fn Committer.cancel(edit self, now: Running) -> Reversal fails Denial {
  claim never uses Hardware except [going_back.go_back]
  claim going_back.go_back.calls.size == if old @trial is none { 0 } else { 1 }
  claim before Storage.drop { is_everything_back() }
  claim succeeds == (old self).is_trial_open()
  claim if succeeds { has_gone_back(old self, now, result) and not @is_waiting() }

  trial = @trial else fail :no_trial
  cause = trial.reason_to_go_back() else :cancelled
  @go_back(cause, now)
}

// Returns whether a check would go back, so that the daemon needn't read the settings for each.
export fn Committer.is_due(self) -> Bool {
  claim Uptime.milliseconds.calls.size == if @is_waiting() { 1 } else { 0 }
  claim result == (@is_trial_open() and not @is_in_time())

  @trial?.reason_to_go_back() is not none
}

// Puts the switch back if the time is up, the daemon has restarted, or an earlier try or a rollback
// has left anything. Otherwise it does nothing, and returns none.
export fn Committer.check(edit self, now: Running) -> Reversal? {
  claim never uses Hardware except [going_back.go_back]
  claim going_back.go_back.calls.size == if result is none { 0 } else { 1 }
  claim before Storage.drop { is_everything_back() }
  claim Uptime.milliseconds.calls.size == if (old self).is_waiting() { 1 } else { 0 }
  claim (result is none) == (old @trial is none or (old self).is_in_time())
  claim if result is some(reversal) {
    has_gone_back(old self, now, reversal) and not @is_waiting()
  } else {
    @trial == old @trial
  }

  cause = try @trial?.reason_to_go_back()
  @go_back(cause, now)
}

fn Committer.go_back(edit self, cause: Cause, now: Running) -> Reversal {
  edit trial = @trial else panic("only an open trial goes back")
  trial.phase = :going_back(cause)
  Attempt { restoration, later_commits } = going_back.go_back(trial.record, now)
  drop_code = if restoration is :complete { @end_trial() } else { none }
  Reversal { cause, restoration, drop_code, later_commits }
}

// Returns the daemon's code if it refuses to drop the record, and the trial then stays open.
fn Committer.end_trial(edit self) -> Int? {
  if Storage.drop() is :refused(code) { return code }
  @trial = none
  none
}
