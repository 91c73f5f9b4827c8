// Puts the switch back to the settings in a trial's record.
//
// It plans the way from those settings to the running ones, and then rolls that plan back. The
// waits are the same in both directions, and nothing has to know how far the trial or an earlier
// try got.

import ./commit { Leftover }
import ./ordering
import ./plan { Plan, Step }
import ./reading { Running }
import ./record { BadRecord, Record }

pub type Restoration =
  // Everything is back as it was before the trial.
  | complete
  | partial(Remains)
  // Nothing was touched, because the record was refused.
  | bad_record(BadRecord)

// `changes` lead from the old settings to those that going back started from. The leftovers are the
// ones that couldn't be undone, by their positions there. Everything else is back as it was.
pub data Remains { changes: List<Step>, leftovers: List<Leftover> }

pub fn go_back(kept: [u8], now: Running) -> Restoration {
  trial = record.read(now.schema, kept) catch bad { return :bad_record(bad) }

  // Running out of memory would stop the call, so nothing asks for any after the first undo.
  changes = changes_since(trial, now)
  leftovers = commit.undo_all(changes)
  if leftovers.is_empty() { return :complete }
  :partial(Remains { changes: changes.into_steps(), leftovers })
}

// The trial's steps keep their order. Any other change comes after them, and so is undone first.
fn changes_since(trial: Record, now: Running) -> Plan {
  var turns = Map<Text, Size>()
  for turn, step in trial.steps {
    is_in_effect = now.settings.items.get(step.path).map(item => item.value.word()) == step.word
    if is_in_effect { turns[step.path] = turn }
  }

  var changed = ordering.changed_paths(trial.before.items, now.settings.items)
  changed.sort_by_int(path => turns.get(path) else trial.steps.size)
  Plan.between(now.schema, trial.before, now.settings, changed)
}
