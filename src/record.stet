// What the daemon keeps during a trial, so that the switch can go back even after a restart.

part amending, reading_back, what_stays

import bytes { Bytes }
import ./complaints { Refusal }
import ./framing { framed, unframed }
import ./plan { Plan, Step }
import ./proposal { Batch, Edit }
import ./reading { Running, Setting }
import ./schema { Schema }
import ./settings { Items, Settings }

pub type BadRecord =
  | cut_short
  | damaged
  // It's whole, but doesn't fit the schema, which must have changed since it was written.
  | misfit(Refusal)

// Values are saved as she'd type them, so they're checked against whatever the schema is by then.
data Saved { before: List<SavedSetting>, steps: List<SavedStep>, later_commits: Size = 0 }
Saved is Bytes

data SavedSetting { path: Text, word: Text }

// One of the trial's own steps. `word` is none if it removes the setting.
pub data SavedStep { path: Text, word: Text? }

pub data Record {
  // The settings from before the trial, with the changes of each later commit that stays.
  before: Settings,
  // The trial's own steps, in order.
  steps: List<SavedStep>,
  // How many of those later commits changed a setting.
  later_commits: Size,
}

pub fn write(plan: Plan) -> List<u8> { encoded(Saved.of(plan)) }

pub fn read(schema: Schema, record: [u8]) -> Record fails BadRecord {
  saved = decoded(record)
  fit(schema, saved) catch refusal { fail BadRecord.misfit(refusal) }
}

fn Saved.of(plan: Plan) -> Saved {
  claim result.holds(plan.before.items)
  claim result.steps.map(step => step.path) == plan.steps.map(step => step.target.path)

  Saved {
    before: plan.before.items.map((path, item) => SavedSetting { path, word: item.value.word() }),
    steps: plan.steps.map(step => SavedStep { path: step.target.path, word: word_after(step) }),
  }
}

fn word_after(step: Step) -> Text? { step.after.map(value => value.word()) }

fn fit(schema: Schema, take saved: Saved) -> Record fails Refusal {
  claim if succeeds { (old saved).holds(result.before.items) }

  before = Running.new(schema, saved.before.map(old_setting => old_setting.as_given()))

  // The daemon can't see a setting that its schema lacks, so it couldn't tell that it isn't back.
  _ = Batch.read(schema, saved.steps.map(step => step.as_edit()))
  Record { before: before.settings, steps: take saved.steps, later_commits: saved.later_commits }
}

fn SavedSetting.as_given(self) -> Setting { Setting { path: @path, value: @word } }

fn SavedStep.as_edit(self) -> Edit {
  if @word is some(value) { :set(Setting { path: @path, value }) } else { :remove(@path) }
}

fn encoded(saved: Saved) -> List<u8> { framed(bytes.encode(saved)) }

fn decoded(record: [u8]) -> Saved fails BadRecord {
  contents = unframed(record) catch bad {
    fail if bad is :cut_short { BadRecord.cut_short } else { BadRecord.damaged }
  }

  bytes.try_decode<Saved>(contents) else fail BadRecord.damaged
}
