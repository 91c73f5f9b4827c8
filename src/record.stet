// What the daemon keeps during a trial, so that the switch can go back even after a restart.

import bytes { Bytes }
import ./complaints { Complaint, Refusal }
import ./framing { framed, unframed }
import ./paths { is_inside }
import ./plan { Plan, Step }
import ./proposal { Batch, Edit, find_missing }
import ./reading { Running, Setting }
import ./schema { Schema }
import ./settings { Items, Settings }
import ./usage { entry_linking, refers_to }
import ./values { Value }

pub type BadRecord =
  | cut_short
  | damaged
  // It's whole, but doesn't fit the schema, which must have changed since it was written.
  | misfit(Refusal)

// Why a commit couldn't stay if the trial went back.
pub type Clash =
  // It changes this path, which one of the trial's steps has. That's the first in its plan, if any.
  | on_trial(Text)
  // The settings to go back to would have these faults, as when it puts a port on a virtual network
  // that the trial created.
  | no_way_back(Refusal)
  // The settings to go back to would lack these required ones, which they otherwise wouldn't.
  | leaves_missing(Refusal)
  // It changes something inside this entry, which one of the trial's steps stopped referring to.
  | alters_entry(Text)
  // It makes a reference to this entry, which one of the trial's steps is inside.
  | uses_entry(Text)

// Values are saved as she'd type them, so they're checked against whatever the schema is by then.
data Saved { before: List<SavedSetting>, steps: List<SavedStep>, later_commits: Size = 0 }
Saved is Bytes

data SavedSetting { path: Text, word: Text }

// `word` is none if the step removes the setting.
pub data SavedStep { path: Text, word: Text? }

pub data Record {
  // The settings from before the trial, with the changes of each later commit that stays.
  before: Settings,
  // The trial's own steps, in order.
  steps: List<SavedStep>,
  // How many of those later commits changed a setting.
  later_commits: Size,
}

pub fn write(plan: Plan) -> List<u8> { framed(bytes.encode(Saved.of(plan))) }

pub fn read(schema: Schema, record: [u8]) -> Record fails BadRecord {
  saved = decoded(record)
  fit(schema, saved) catch refusal { fail BadRecord.misfit(refusal) }
}

// `has_changes` is false if the commit leaves both the switch and the old settings as they are.
pub data Amended { record: List<u8>, has_changes: Bool }

// Returns a record in which all that the plan's edits ask for was that way before the trial.
// `record` has to have come from `write` or from here. One that's found at a start may be damaged,
// but its trial can't be confirmed, so no commit gets this far.
pub fn amend(schema: Schema, record: [u8], plan: Plan) -> Amended fails Clash {
  // It's refused for the first path in its plan that's on trial, or else any other it changes.
  claim if decoded(record) returns was {
    if plan.steps.first_where(step => was.is_on_trial(step.target.path)) is some(step) {
      fails clash and clash == :on_trial(step.target.path)
    } else if any step in was.steps { was.is_changed_by(plan, step.path) } {
      fails clash
        and clash is :on_trial(path)
        and was.is_on_trial(path)
        and was.is_changed_by(plan, path)
    } else {
      never fails :on_trial(_)
    }
  }

  // No commit costs the trial its way back.
  claim if succeeds { read(schema, result.record) succeeds }
  claim if succeeds and decoded(record) returns was and read(schema, result.record) returns found {
    was.has_safe_entries(plan, found.before.items)
  }

  // The trial's steps are as they were, and its old settings have just the commit's changes.
  claim if succeeds and decoded(record) returns was {
    decoded(result.record) returns now
      and now.steps == was.steps
      and now.is_after(was, was.changes_by(plan))
  }

  var saved = decoded(record) catch _ { panic("a record that was found at a start isn't amended") }
  spec original = saved
  changes = saved.changes_by(plan)
  if saved.first_on_trial(changes) is some(path) { fail Clash.on_trial(path) }

  saved.add_commit(changes)
  amended = framed(bytes.encode(saved))

  // Going back would refuse a record that doesn't fit, and the whole trial would then be left.
  way_back = fit(schema, saved) catch refusal { fail Clash.no_way_back(refusal) }
  restored = way_back.before.items
  missing = newly_missing(schema, record, restored)
  if not missing.is_empty() {
    complaints = missing.map(path => Complaint { path, problem: :missing })
    fail Clash.leaves_missing(Refusal { complaints })
  }

  // These settings have the references that the trial ended, and those that the commit makes.
  tried = way_back.steps.map(step => copy step.path)
  changed = changes.map(change => copy change.path)
  if entry_linking(tried, changed, restored) is some(entry) { fail Clash.alters_entry(entry) }
  if entry_linking(changed, tried, restored) is some(entry) { fail Clash.uses_entry(entry) }
  prove every step in original.steps { tried.has(step.path) }
  prove every path: Text {
    if original.is_changed_by(plan, path) { changed.has(path) }
  }

  prove original.has_safe_entries(plan, restored)
  Amended { record: amended, has_changes: not changes.is_empty() }
}

// Returns the required settings that these items lack, and that going back by the record wouldn't.
fn newly_missing(schema: Schema, record: [u8], items: Items) -> Set<Text> {
  missing = find_missing(schema, items)
  if missing.is_empty() { return missing }

  // If the schema has changed so that the record is refused, going back would remove nothing.
  was = read(schema, record) catch _ { return missing }
  missing.difference(find_missing(schema, was.before.items))
}

// An amended record gives each setting that the commit changed as the commit left it, and every
// other as the old record did.
pub proof fn a_commit_stays(schema: Schema, record: [u8], plan: Plan, later_schema: Schema) {
  claim if amend(schema, record, plan) returns amended
      and read(later_schema, amended.record) returns found {
    every step in plan.steps {
      are_spelled_alike(found.before.items.get(step.target.path)?.value, step.after)
    }
  }

  claim if amend(schema, record, plan) returns amended
      and read(later_schema, amended.record) returns found {
    every path: Text {
      if plan.restated.has(path) {
        are_spelled_alike(found.before.items.get(path)?.value, plan.proposed_value(path))
      }
    }
  }

  claim if amend(schema, record, plan) returns amended
      and read(later_schema, amended.record) returns found
      and read(schema, record) returns was {
    every path: Text {
      plan.steps.any(step => step.target.path == path)
        or plan.restated.has(path)
        or are_spelled_alike(found.before.items.get(path)?.value, was.before.items.get(path)?.value)
    }
  }
}

// An amended record has all that she asked for, and each setting that she didn't reach as it was.
pub proof fn her_edits_stay(
  running: Running,
  edits: [Edit],
  schema: Schema,
  record: [u8],
  later_schema: Schema,
) {
  claim if Plan.new(running, edits) returns plan
      and amend(schema, record, plan) returns amended
      and read(later_schema, amended.record) returns found
      and read(schema, record) returns was {
    every path: Text {
      if proposal.are_about(edits, path) {
        proposal.is_as_asked(path, edits, was.before.items, found.before.items)
      } else {
        are_spelled_alike(found.before.items.get(path)?.value, was.before.items.get(path)?.value)
      }
    }
  }

  if Plan.new(running, edits) returns made { a_commit_stays(schema, record, made, later_schema) }
}

// No commit makes going back leave a required setting missing that it otherwise wouldn't.
pub proof fn nothing_goes_missing(schema: Schema, record: [u8], plan: Plan) {
  claim if amend(schema, record, plan) returns amended
      and read(schema, amended.record) returns found
      and read(schema, record) returns was {
    every path in find_missing(schema, found.before.items) {
      find_missing(schema, was.before.items).has(path)
    }
  }
}

// The plan changes nothing inside an entry that a setting on trial refers to in `restored`, and no
// setting that it changes refers to an entry there that one on trial is inside.
spec fn Saved.has_safe_entries(self, plan: Plan, restored: Items) -> Bool {
  every step in @steps {
    every path: Text {
      every entry: Text {
        if @is_changed_by(plan, path) {
          not (refers_to(step.path, entry, restored) and is_inside(path, entry))
            and not (refers_to(path, entry, restored) and is_inside(step.path, entry))
        }
      }
    }
  }
}

spec fn are_spelled_alike(one: Value?, other: Value?) -> Bool {
  match (one, other) {
    (some(a), some(b)) => any word: Text { a.is_spelled(word) and b.is_spelled(word) }
    (none, none) => true
    else => false
  }
}

spec fn Saved.is_on_trial(self, path: Text) -> Bool {
  any step in @steps { step.path == path }
}

// It has the settings that the steps give, and the old ones that they don't touch, and no other.
spec fn Saved.is_after(self, was: Saved, steps: [SavedStep]) -> Bool {
  (every setting in @before {
    (any step in steps { setting.is_given_by(step) })
      or (was.before.has(setting) and every step in steps { step.path != setting.path })
  })
    and (every setting in was.before {
      @before.has(setting) or any step in steps { step.path == setting.path }
    })
    and every step in steps {
      step.word is none or any setting in @before { setting.is_given_by(step) }
    }
}

spec fn SavedSetting.is_given_by(self, step: SavedStep) -> Bool {
  @path == step.path and step.word == @word
}

// A record that's whole can only be refused by the schema. Otherwise it gives back each setting
// from before the trial, spelled as it was, and no other.
pub proof fn reads_back(plan: Plan, schema: Schema) {
  claim if write(plan) returns kept {
    if read(schema, kept) fails bad { bad is :misfit(_) }
  }

  claim if write(plan) returns kept {
    if read(schema, kept) returns found {
      is_among(found.before.items, plan.before.items)
        and is_among(plan.before.items, found.before.items)
    }
  }
}

spec fn is_among(items: Items, others: Items) -> Bool {
  every path, item in items {
    others.get(path) is some(other)
      and any word: Text { item.value.is_spelled(word) and other.value.is_spelled(word) }
  }
}

spec fn Saved.holds(self, items: Items) -> Bool {
  (every setting in @before {
    items.get(setting.path) is some(item) and item.value.is_spelled(setting.word)
  })
    and every path, _ in items {
      any setting in @before { setting.path == path }
    }
}

fn Saved.of(plan: Plan) -> Saved {
  claim result.holds(plan.before.items)
  claim result.steps.map(step => step.path) == plan.steps.map(step => step.target.path)

  Saved {
    before: plan.before.items.map((path, item) => SavedSetting { path, word: item.value.word() }),
    steps: plan.steps.map(step => SavedStep.of(step)),
  }
}

fn SavedStep.of(step: Step) -> SavedStep {
  SavedStep { path: step.target.path, word: step.after.map(value => value.word()) }
}

// The plan's edits would alter this setting, either on the switch or in these old settings.
spec fn Saved.is_changed_by(self, plan: Plan, path: Text) -> Bool {
  plan.has_step_for(path) or (plan.restated.has(path) and not @agrees_with(plan.before.items, path))
}

spec fn Saved.agrees_with(self, items: Items, path: Text) -> Bool {
  if items.get(path) is some(item) {
    any setting in @before { setting.path == path and item.value.is_spelled(setting.word) }
  } else {
    every setting in @before { setting.path != path }
  }
}

spec fn SavedStep.gives(self, value: Value?) -> Bool {
  if @word is some(word) { value is some(given) and given.is_spelled(word) } else { value is none }
}

// Returns the plan's steps, and then what else its edits would alter in these old settings.
fn Saved.changes_by(self, plan: Plan) -> List<SavedStep> {
  claim result.size >= plan.steps.size
  claim every at in 0..plan.steps.size { result[at].path == plan.steps[at].target.path }
  claim every change in result {
    @is_changed_by(plan, change.path) and change.gives(plan.proposed_value(change.path))
  }

  claim every path: Text {
    if @is_changed_by(plan, path) {
      any change in result { change.path == path }
    }
  }

  running = plan.before.items
  stepped = Set.of(plan.steps.map(step => copy step.target.path))
  restated =
    @paths_unlike(running).filter(path => not stepped.has(path) and plan.restated.has(path))
  plan.steps.map(step => SavedStep.of(step))
    + restated.map(path => SavedStep { path, word: word_at(running, path) })
}

fn Saved.paths_unlike(self, items: Items) -> List<Text> {
  claim every path: Text { result.has(path) == not @agrees_with(items, path) }

  alike = Set.of(
    @before
      .filter(setting => word_at(items, setting.path) == setting.word)
      .map(setting => copy setting.path)
  )

  items.keys().filter(path => not alike.has(path))
    + @before.map(setting => copy setting.path).filter(path => not items.has(path))
}

fn word_at(items: Items, path: Str) -> Text? { items.get(path).map(item => item.value.word()) }

fn Saved.first_on_trial(self, changes: [SavedStep]) -> Text? {
  on_trial = Set.of(@steps.map(step => copy step.path))
  changes.first_where(change => on_trial.has(change.path))?.path
}

fn Saved.add_commit(edit self, changes: [SavedStep]) {
  claim @is_after(old self, changes) and @steps == old @steps

  changed = Set.of(changes.map(change => copy change.path))
  @before.retain(setting => not changed.has(setting.path))
  for change in changes {
    if change.word is some(word) { @before.push(SavedSetting { path: change.path, word }) }
  }

  if not changes.is_empty() { @later_commits += 1 }
}

fn fit(schema: Schema, take saved: Saved) -> Record fails Refusal {
  claim if succeeds { (old saved).holds(result.before.items) }

  before = Running.new(schema, saved.before.map(old_setting => old_setting.as_given()))

  // The daemon can't see a setting that its schema lacks, so it couldn't tell that it isn't back.
  _ = Batch.read(schema, saved.steps.map(step => step.as_edit()))
  Record { before: before.settings, steps: take saved.steps, later_commits: saved.later_commits }
}

fn SavedSetting.as_given(self) -> Setting { Setting { path: @path, value: @word } }

fn SavedStep.as_edit(self) -> Edit {
  if @word is some(value) { :set(Setting { path: @path, value }) } else { :remove(@path) }
}

fn decoded(record: [u8]) -> Saved fails BadRecord {
  contents = unframed(record) catch bad {
    fail if bad is :cut_short { BadRecord.cut_short } else { BadRecord.damaged }
  }

  bytes.try_decode<Saved>(contents) else fail BadRecord.damaged
}
