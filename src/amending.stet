// Decides whether a commit during a trial can stay, and makes the record by which it does.

part of record

import ./complaints { Complaint }
import ./proposal { find_missing }
import ./settings { word_at }
import ./usage { entry_linking }

// Why a commit couldn't stay if the trial went back.
pub type Clash =
  // It changes this path, which one of the trial's steps has. That's the first in its plan, if any.
  | on_trial(Text)
  // The settings to go back to would have these faults, as when it puts a port on a virtual network
  // that the trial created.
  | no_way_back(Refusal)
  // The settings to go back to would lack these required ones, which they otherwise wouldn't.
  | leaves_missing(Refusal)
  // It changes something inside this entry, which one of the trial's steps stopped referring to.
  | alters_entry(Text)
  // It makes a reference to this entry, which one of the trial's steps is inside.
  | uses_entry(Text)

// A setting that a commit changes, which may be with no step. `word` is none if it's removed.
data Change { path: Text, word: Text? }

// `has_changes` is false if the commit leaves both the switch and the old settings as they are.
pub data Amended { record: List<u8>, has_changes: Bool }

// Returns a record in which all that the plan's edits ask for was that way before the trial.
// `record` has to have come from `write` or from here. One that's found at a start may be damaged,
// but its trial can't be confirmed, so no commit gets this far.
pub fn amend(schema: Schema, record: [u8], plan: Plan) -> Amended fails Clash {
  // It's refused for the first path in its plan that's on trial, or else any other it changes.
  claim if decoded(record) returns was {
    if plan.steps.first_where(step => was.is_on_trial(step.target.path)) is some(step) {
      fails clash and clash == :on_trial(step.target.path)
    } else if any step in was.steps { was.is_changed_by(plan, step.path) } {
      fails clash
        and clash is :on_trial(path)
        and was.is_on_trial(path)
        and was.is_changed_by(plan, path)
    } else {
      never fails :on_trial(_)
    }
  }

  // No commit costs the trial its way back.
  claim if succeeds { read(schema, result.record) succeeds }
  claim if succeeds and decoded(record) returns was and read(schema, result.record) returns found {
    was.has_safe_entries(plan, found.before.items)
  }

  // The trial's steps are as they were, and its old settings have just the commit's changes.
  claim if succeeds and decoded(record) returns was {
    decoded(result.record) returns now
      and now.steps == was.steps
      and now.is_after(was, was.changes_by(plan))
  }

  var saved = decoded(record) catch _ { panic("a record that was found at a start isn't amended") }
  spec original = saved
  changes = saved.changes_by(plan)
  refuse_paths_on_trial(saved, changes)

  // The other refusals judge what going back would restore if the commit stayed.
  saved.add_commit(changes)
  amended = encoded(saved)
  way_back = fit_or_refuse(schema, saved)
  refuse_missing_settings(schema, record, way_back)
  refuse_unsafe_entries(way_back, changes)
  prove original.has_safe_entries(plan, way_back.before.items)

  Amended { record: amended, has_changes: not changes.is_empty() }
}

fn refuse_paths_on_trial(saved: Saved, changes: [Change]) fails Clash {
  claim if changes.first_where(change => saved.is_on_trial(change.path)) is some(first) {
    fails clash and clash == :on_trial(first.path)
  } else {
    succeeds
  }

  on_trial = Set.of(saved.steps.map(step => copy step.path))
  if changes.first_where(change => on_trial.has(change.path)) is some(change) {
    fail Clash.on_trial(change.path)
  }
}

// Going back would refuse a record that doesn't fit, and the whole trial would then be left.
fn fit_or_refuse(schema: Schema, take saved: Saved) -> Record fails Clash {
  fit(schema, saved) catch refusal { fail Clash.no_way_back(refusal) }
}

fn refuse_missing_settings(schema: Schema, old_record: [u8], way_back: Record) fails Clash {
  missing = newly_missing(schema, old_record, way_back.before.items)
  if missing.is_empty() { return }

  complaints = missing.map(path => Complaint { path, problem: :missing })
  fail Clash.leaves_missing(Refusal { complaints })
}

// Returns the required settings that these items lack, and that going back by the record wouldn't.
fn newly_missing(schema: Schema, record: [u8], items: Items) -> Set<Text> {
  missing = find_missing(schema, items)
  if missing.is_empty() { return missing }

  // If the schema has changed so that the record is refused, going back would remove nothing.
  was = read(schema, record) catch _ { return missing }
  missing.difference(find_missing(schema, was.before.items))
}

// Both kinds of reference can be read from the settings that going back would restore, because no
// path is both on trial and changed by the commit, and a setting refers to at most one entry.
fn refuse_unsafe_entries(way_back: Record, changes: [Change]) fails Clash {
  claim if succeeds {
    every step in way_back.steps {
      every change in changes { are_unlinked(step.path, change.path, way_back.before.items) }
    }
  }

  restored = way_back.before.items
  on_trial = way_back.steps.map(step => copy step.path)
  changed = changes.map(change => copy change.path)

  // A setting on trial has its old value there, so any reference is one that its step ended.
  if entry_linking(users: on_trial, inner: changed, restored) is some(entry) {
    fail Clash.alters_entry(entry)
  }

  // One that the commit changes has its new value there, so any reference is one that it makes.
  if entry_linking(users: changed, inner: on_trial, restored) is some(entry) {
    fail Clash.uses_entry(entry)
  }
}

// Returns a change for each of the plan's steps, and then for what else its edits would alter in
// these old settings.
fn Saved.changes_by(self, plan: Plan) -> List<Change> {
  claim result.size >= plan.steps.size
  claim every at in 0..plan.steps.size { result[at].path == plan.steps[at].target.path }
  claim every change in result {
    @is_changed_by(plan, change.path) and change.gives(plan.proposed_value(change.path))
  }

  claim every path: Text {
    if @is_changed_by(plan, path) {
      any change in result { change.path == path }
    }
  }

  running = plan.before.items
  restated = plan.restated_among(@paths_unlike(running))
  plan.steps.map(step => Change { path: step.target.path, word: word_after(step) })
    + restated.map(path => Change { path, word: word_at(running, path) })
}

fn Saved.paths_unlike(self, items: Items) -> List<Text> {
  claim every path: Text { result.has(path) == not @agrees_with(items, path) }

  alike = Set.of(
    @before
      .filter(setting => word_at(items, setting.path) == setting.word)
      .map(setting => copy setting.path)
  )

  items.keys().filter(path => not alike.has(path))
    + @before.map(setting => copy setting.path).filter(path => not items.has(path))
}

fn Saved.add_commit(edit self, changes: [Change]) {
  claim @is_after(old self, changes) and @steps == old @steps

  changed = Set.of(changes.map(change => copy change.path))
  @before.retain(setting => not changed.has(setting.path))
  for change in changes {
    if change.word is some(word) { @before.push(SavedSetting { path: change.path, word }) }
  }

  if not changes.is_empty() { @later_commits += 1 }
}
