// Puts the switch back to the settings in a trial's record.
//
// It plans the way from those settings to the running ones, and then rolls that plan back. The
// waits are the same in both directions, and nothing has to know how far the trial or an earlier
// try got.

import ./commit { Leftover }
import ./hardware { Hardware }
import ./ordering
import ./plan { Plan, Step }
import ./reading { Running }
import ./record { BadRecord, Record }
import ./settings { word_at }

pub type Restoration =
  // Everything is back as it was before the trial, apart from the commits that stay.
  | complete
  | partial(Remains)
  // Nothing was touched, because the record was refused.
  | bad_record(BadRecord)

// `changes` lead from the old settings to those that going back started from. The leftovers are the
// ones that couldn't be undone, by their positions there. Everything else is back as it was.
pub data Remains { changes: List<Step>, leftovers: List<Leftover> }

// `later_commits` is the record's count of them, or 0 if that was refused.
pub data Attempt { restoration: Restoration, later_commits: Size = 0 }

pub fn go_back(kept: [u8], now: Running) -> Attempt {
  // A record that's refused touches nothing.
  claim never uses Hardware except [commit.undo_all]
  claim commit.undo_all.calls.size <= 1
  claim (result.restoration is :bad_record(_)) == record.read failed _
  claim if result.restoration is :bad_record(bad) {
    record.read failed bad and commit.undo_all never called
  }

  // What's undone is the whole way from the record's settings to the running ones.
  claim before record.read(schema, given) { identical(schema, now.schema) and given == kept }
  claim before commit.undo_all(undone) {
    undone.is_the_proposal(now.settings.items)
      and any record.read(_, _) returned found { identical(undone.before, found.before) }
  }

  claim every record.read(_, _) returned found { result.later_commits == found.later_commits }

  // The result has just what that left.
  claim if result.restoration is :complete {
    any commit.undo_all(_) returned left { left.is_empty() }
  }

  claim if result.restoration is :partial(remains) {
    any commit.undo_all(undone) returned left {
      not left.is_empty() and remains.leftovers == left and remains.changes == undone.steps
    }
  }

  trial = record.read(now.schema, kept) catch bad {
    return Attempt { restoration: :bad_record(bad) }
  }

  // Running out of memory would stop the call, so nothing asks for any after the first undo.
  changes = changes_since(trial, now)
  leftovers = commit.undo_all(changes)
  restoration: Restoration = if leftovers.is_empty() {
    :complete
  } else {
    :partial(Remains { changes: changes.into_steps(), leftovers })
  }

  Attempt { restoration, later_commits: trial.later_commits }
}

// The trial's steps keep their order. Any other change comes after them, and so is undone first.
fn changes_since(trial: Record, now: Running) -> Plan {
  claim identical(result.before, trial.before) and result.is_the_proposal(now.settings.items)

  var turns = Map<Text, Size>()
  for turn, step in trial.steps {
    is_in_effect = word_at(now.settings.items, step.path) == step.word
    if is_in_effect { turns[step.path] = turn }
  }

  var changed = ordering.changed_paths(trial.before.items, now.settings.items)
  changed.sort_by_int(path => turns.get(path) else trial.steps.size)
  Plan.between(now.schema, trial.before, now.settings, changed)
}
