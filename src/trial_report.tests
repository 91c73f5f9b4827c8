import ./commit { Failure, Outcome, Stuck }
import ./complaints { Complaint, Refusal }
import ./going_back { Restoration }
import ./sample { edits_of, office, replace_vlan, running_of }
import ./trial { Fate }

fn office_plan() -> Plan { Plan.new(running_of(office), edits_of(replace_vlan)) }

expect report_denial(:too_late(:time_ran_out))
  == "The trial isn't confirmed, because the time ran out."

expect report_denial(:not_kept(28))
  == "Nothing was done, because keeping the record failed with code 28."

expect report_denial(:not_confirmed(30))
  == "The trial isn't confirmed, because dropping the record failed with code 30."

expect report_denial(:not_abandoned(30))
  == "The trial is still open, because dropping the record failed with code 30."

expect report_denial(:clash(:on_trial("vlan[10]")))
  == "Nothing was done, because vlan[10] is on trial."

test "a commit's report says whether it stays, if it was made during a trial" {
  words = report_commit(office_plan(), CommitOutcome { outcome: :committed })
  expect words == "Committed 5 steps."
  expect fate_line(office_plan(), :stays) == "This commit stays, whatever becomes of the trial."
  expect fate_line(office_plan(), :goes_back(28))
    == "The steps are made, but will go back with the trial, because keeping the record failed with code 28."

  no_steps = Plan.new(running_of(office), [])
  expect fate_line(no_steps, :stays) == "This commit stays, whatever becomes of the trial."
  expect fate_line(no_steps, :stays, has_changed_nothing: true)
    == "This commit stays, but it changed nothing, so going back will undo as much as before."
}

fn fate_line(plan: Plan, fate: Fate, has_changed_nothing: Bool = false) -> Text {
  words = report_commit(plan, CommitOutcome { outcome: :committed, fate, has_changed_nothing })
  words.strip_prefix("{report(plan, :committed)}\n") else panic("{words}")
}

fn trial_lines(outcome: Outcome, drop_code: Int? = none) -> Text {
  words = report_trial(office_plan(), TrialOutcome { outcome, seconds: 60, drop_code })
  words.strip_prefix(report(office_plan(), outcome)) else panic("{words}")
}

test "a trial's report is a commit's, with a line about the trial if that's open" {
  failure = Failure { step: 1, code: 5 }
  leftovers: List<Leftover> = [Leftover { step: 0, reason: :undo_refused(5) }]
  expect trial_lines(:committed)
    == "\nThis is a trial. The switch goes back unless it's confirmed within 60 seconds."
  expect trial_lines(:stale("vlan[30]")) == "" and trial_lines(:rolled_back(failure)) == ""
  expect trial_lines(:rolled_back(failure), drop_code: 30)
    == "\nThe trial is still open, because dropping the record failed with code 30."
  expect trial_lines(:stuck(Stuck { failure, leftovers }))
    == "\nThe trial is still open, and each check will try again."
}

fn report_of(restoration: Restoration, drop_code: Int? = none) -> Text {
  report_reversal(Reversal { cause: :restarted, restoration, drop_code })
}

expect report_of(:complete)
  == "Going back because the daemon restarted. Everything is back as it was."

expect report_of(:complete, drop_code: 30) == """
  Going back because the daemon restarted. Everything is back as it was.
  The trial is still open, because dropping the record failed with code 30.
  """

test "each setting that isn't back is named, with what it was and the reason" {
  leftovers: List<Leftover> = [
    Leftover { step: 2, reason: :unknown(110) },
    Leftover { step: 1, reason: :undo_refused(16) },
    Leftover { step: 0, reason: :needed_by(1) },
  ]

  expect report_of(:partial(Remains { changes: office_plan().into_steps(), leftovers })) == """
    Going back because the daemon restarted. Everything is back as it was, except:
      port[1/2]/tagged[10] may or may not be back (it was there): its undo failed with code 110.
      port[1/1]/vlan isn't back (it was 10): its undo was refused with code 16.
      vlan[20] isn't back (it wasn't there): it's needed as it is until port[1/1]/vlan is back.
    The trial is still open, and each check will try again.
    """
}

test "she's told that her later commits were kept, even if something isn't back" {
  leftovers: List<Leftover> = [Leftover { step: 0, reason: :undo_refused(16) }]
  restoration = Restoration.partial(Remains { changes: office_plan().into_steps(), leftovers })
  (later_commits, kept) = each((1, "commit was"), (2, "commits were"))
  expect report_reversal(Reversal { cause: :cancelled, restoration, later_commits }) == """
    Going back because the trial was cancelled. Everything is back as it was, except:
      vlan[20] isn't back (it wasn't there): its undo was refused with code 16.
    The later {kept} kept.
    The trial is still open, and each check will try again.
    """
}

test "she's told what's wrong with a record" {
  misfit = Refusal { complaints: [Complaint { path: "vlan[10]", problem: :unknown }] }
  (bad, fault) = each(
    (BadRecord.cut_short, "is cut short."),
    (BadRecord.damaged, "is damaged."),
    (BadRecord.misfit(misfit), "doesn't fit the schema:\n  vlan[10]: there's no such setting"),
  )

  expect report_of(:bad_record(bad)) == """
    Going back because the daemon restarted. Nothing was done, because the record {fault}
    The trial is still open, and each check will try again.
    """
}
