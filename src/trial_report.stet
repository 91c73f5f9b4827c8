// Tells the engineer how a trial went, and how going back did.

import ./commit { Leftover }
import ./complaints { Refusal }
import ./going_back { Remains }
import ./plan { Plan, Step }
import ./record { BadRecord }
import ./report { report }
import ./trial { Cause, CommitOutcome, Denial, Reversal, TrialOutcome, max_trial_seconds }

const still_open: Str = "\nThe trial is still open, and each check will try again."

// Returns a line for the engineer, and one more for each complaint that the denial has.
export fn report_denial(denial: Denial) -> Text {
  match denial {
    :trial_is_open => "Nothing was done, because a trial is open."
    :no_trial => "There's no trial open."
    :bad_limit => "Nothing was done, because the limit has to be 1 to {max_trial_seconds.with_commas()} seconds."
    :too_late(cause) => "The trial isn't confirmed, because {cause_clause(cause)}."
    :clash(:on_trial(path)) => "Nothing was done, because {path} is on trial."
    :clash(:no_way_back(refusal)) =>
      "Nothing was done, because going back from the trial would then break these settings:"
        + complaint_lines(refusal)
    :clash(:leaves_missing(refusal)) =>
      "Nothing was done, because going back from the trial would then leave these settings missing:"
        + complaint_lines(refusal)
    :clash(:alters_entry(entry)) => "Nothing was done, because this changes what's in {entry}, which the trial moved something off and going back would use again."
    :clash(:uses_entry(entry)) => "Nothing was done, because this starts using {entry}, and going back would change what's in it."
    :not_kept(code) => "Nothing was done, because {keep_clause(code)}."
    :not_confirmed(code) => "The trial isn't confirmed, because {drop_clause(code)}."
    :not_abandoned(code) => "The trial is still open, because {drop_clause(code)}."
  }
}

// Returns what `report` does, and if the steps were made during a trial, a line that says whether
// they stay. `made` has to have come from committing this plan.
export fn report_commit(plan: Plan, made: CommitOutcome) -> Text {
  // She's only told that it stays when that's its fate.
  spec steps_report = report(plan, made.outcome)
  claim match made.fate {
    none => result == steps_report
    some(:stays) => result.starts_with(steps_report + "\nThis commit stays")
    some(:goes_back(_)) =>
      result.starts_with(steps_report + "\nThe steps are made, but will go back")
  }

  report(plan, made.outcome) + match made.fate {
    none => ""
    some(:stays) if made.has_changed_nothing =>
      "\nThis commit stays, but it changed nothing, so going back will undo as much as before."
    some(:stays) => "\nThis commit stays, whatever becomes of the trial."
    some(:goes_back(code)) =>
      "\nThe steps are made, but will go back with the trial, because {keep_clause(code)}."
  }
}

// Returns what `report` does, and a line about the trial if that's open. `tried` has to have come
// from putting this plan on trial.
export fn report_trial(plan: Plan, tried: TrialOutcome) -> Text {
  limit = tried.seconds.with_noun("second", "seconds")
  report(plan, tried.outcome) + match tried.outcome {
    :committed => "\nThis is a trial. The switch goes back unless it's confirmed within {limit}."
    :stuck(_) => still_open
    :stale(_) | :rolled_back(_) => drop_line(tried.drop_code)
  }
}

// Says why the switch went back, with a line for each setting that isn't back or may not be, and
// one for any later commits that were kept.
export fn report_reversal(reversal: Reversal) -> Text {
  // She's only told that it's all back when it is, and otherwise there's a line for each leftover.
  spec why = "Going back because {cause_clause(reversal.cause)}. "
  spec later = kept_line(reversal.later_commits)
  claim match reversal.restoration {
    :complete =>
      result == why + "Everything is back as it was." + later + drop_line(reversal.drop_code)
    :partial(remains) => result
      == why
        + "Everything is back as it was, except:"
        + leftover_lines(remains)
        + later
        + still_open
    :bad_record(_) => result.starts_with(why + "Nothing was done")
  }

  kept = kept_line(reversal.later_commits)
  "Going back because {cause_clause(reversal.cause)}. " + match reversal.restoration {
    :complete => "Everything is back as it was.{kept}{drop_line(reversal.drop_code)}"
    :partial(remains) =>
      "Everything is back as it was, except:{leftover_lines(remains)}{kept}{still_open}"
    :bad_record(bad) => "Nothing was done, because the record {record_fault(bad)}{still_open}"
  }
}

table kept_line(later_commits: Size) -> Str {
  0    => ""
  1    => "\nThe later commit was kept."
  else => "\nThe later commits were kept."
}

table cause_clause(cause: Cause) -> Str {
  :cancelled    => "the trial was cancelled"
  :time_ran_out => "the time ran out"
  :step_failed  => "a step failed"
  :restarted    => "the daemon restarted"
}

fn keep_clause(code: Int) -> Text { "keeping the record failed with code {code}" }

fn drop_clause(code: Int) -> Text { "dropping the record failed with code {code}" }

fn drop_line(drop_code: Int?) -> Text {
  code = drop_code else return ""
  "\nThe trial is still open, because {drop_clause(code)}."
}

fn record_fault(bad: BadRecord) -> Text {
  match bad {
    :cut_short => "is cut short."
    :damaged => "is damaged."
    :misfit(refusal) => "doesn't fit the schema:" + complaint_lines(refusal)
  }
}

fn complaint_lines(refusal: Refusal) -> Text {
  refusal.complaints.map(one => "\n  {one.message()}").join("")
}

fn leftover_lines(remains: Remains) -> Text {
  claim result == remains.leftovers.flat_map(
    leftover => "\n  {leftover_sentence(remains.changes, leftover)}".bytes
  )

  var text = ""
  for leftover in remains.leftovers {
    text.add("\n  {leftover_sentence(remains.changes, leftover)}")
  }

  text
}

fn leftover_sentence(changes: [Step], leftover: Leftover) -> Text {
  // It names the setting, and is only sure of it if the outcome is.
  spec path = changes[leftover.step].target.path
  claim if leftover.reason is :unknown(_) {
    result.starts_with(path + " may or may not be back")
  } else {
    result.starts_with(path + " isn't back")
  }

  change = changes[leftover.step]
  was = match change.before {
    none => "it wasn't there"
    some(:entry) => "it was there"
    some(value) => "it was {value.word()}"
  }

  state = match leftover.reason {
    :undo_refused(code) => "isn't back ({was}): its undo was refused with code {code}"
    :unknown(code) => "may or may not be back ({was}): its undo failed with code {code}"
    :needed_by(later) =>
      "isn't back ({was}): it's needed as it is until {changes[later].target.path} is back"
  }

  "{change.target.path} {state}."
}
