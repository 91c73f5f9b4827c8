// Says what a commit during a trial changes, and proves that all of that stays.

part of record

import ./paths { is_inside }
import ./usage { refers_to }
import ./values { Value }

spec fn Saved.is_on_trial(self, path: Text) -> Bool {
  any step in @steps { step.path == path }
}

// The plan's edits would alter this setting, either on the switch or in these old settings.
spec fn Saved.is_changed_by(self, plan: Plan, path: Text) -> Bool {
  plan.has_step_for(path) or (plan.restates(path) and not @agrees_with(plan.before.items, path))
}

spec fn Saved.agrees_with(self, items: Items, path: Text) -> Bool {
  if items.get(path) is some(item) {
    any setting in @before { setting.path == path and item.value.is_spelled(setting.word) }
  } else {
    every setting in @before { setting.path != path }
  }
}

spec fn Change.gives(self, value: Value?) -> Bool {
  if @word is some(word) { value is some(given) and given.is_spelled(word) } else { value is none }
}

// It has the settings that the changes give, and the old ones that they don't touch, and no other.
spec fn Saved.is_after(self, was: Saved, changes: [Change]) -> Bool {
  (every setting in @before {
    (any change in changes { setting.is_given_by(change) })
      or (was.before.has(setting) and every change in changes { change.path != setting.path })
  })
    and (every setting in was.before {
      @before.has(setting) or any change in changes { change.path == setting.path }
    })
    and every change in changes {
      change.word is none or any setting in @before { setting.is_given_by(change) }
    }
}

spec fn SavedSetting.is_given_by(self, change: Change) -> Bool {
  @path == change.path and change.word == @word
}

// The plan changes nothing inside an entry that a setting on trial refers to in `restored`, and no
// setting that it changes refers to an entry there that one on trial is inside.
spec fn Saved.has_safe_entries(self, plan: Plan, restored: Items) -> Bool {
  every step in @steps {
    every path: Text {
      if @is_changed_by(plan, path) { are_unlinked(step.path, path, restored) }
    }
  }
}

// Neither setting refers to an entry that the other is inside.
spec fn are_unlinked(one: Text, other: Text, items: Items) -> Bool {
  every entry: Text {
    not (refers_to(one, entry, items) and is_inside(other, entry))
      and not (refers_to(other, entry, items) and is_inside(one, entry))
  }
}

spec fn are_spelled_alike(one: Value?, other: Value?) -> Bool {
  match (one, other) {
    (some(a), some(b)) => any word: Text { a.is_spelled(word) and b.is_spelled(word) }
    (none, none) => true
    else => false
  }
}

// An amended record gives each setting that the commit changed as the commit left it, and every
// other as the old record did.
pub proof fn a_commit_stays(schema: Schema, record: [u8], plan: Plan, later_schema: Schema) {
  claim if amend(schema, record, plan) returns amended
      and read(later_schema, amended.record) returns found {
    every step in plan.steps {
      are_spelled_alike(found.before.items.get(step.target.path)?.value, step.after)
    }
  }

  claim if amend(schema, record, plan) returns amended
      and read(later_schema, amended.record) returns found {
    every path: Text {
      if plan.has_step_for(path) or plan.restates(path) {
        are_spelled_alike(found.before.items.get(path)?.value, plan.proposed_value(path))
      }
    }
  }

  claim if amend(schema, record, plan) returns amended
      and read(later_schema, amended.record) returns found
      and read(schema, record) returns was {
    every path: Text {
      plan.steps.any(step => step.target.path == path)
        or plan.restates(path)
        or are_spelled_alike(found.before.items.get(path)?.value, was.before.items.get(path)?.value)
    }
  }
}

// An amended record has all that she asked for, and each setting that she didn't reach as it was.
pub proof fn her_edits_stay(
  running: Running,
  edits: [Edit],
  schema: Schema,
  record: [u8],
  later_schema: Schema,
) {
  claim if Plan.new(running, edits) returns plan
      and amend(schema, record, plan) returns amended
      and read(later_schema, amended.record) returns found
      and read(schema, record) returns was {
    every path: Text {
      if proposal.are_about(edits, path) {
        proposal.is_as_asked(path, edits, was.before.items, found.before.items)
      } else {
        are_spelled_alike(found.before.items.get(path)?.value, was.before.items.get(path)?.value)
      }
    }
  }

  if Plan.new(running, edits) returns made { a_commit_stays(schema, record, made, later_schema) }
}

// No commit makes going back leave a required setting missing that it otherwise wouldn't.
pub proof fn nothing_goes_missing(schema: Schema, record: [u8], plan: Plan) {
  claim if amend(schema, record, plan) returns amended
      and read(schema, amended.record) returns found
      and read(schema, record) returns was {
    every path in find_missing(schema, found.before.items) {
      find_missing(schema, was.before.items).has(path)
    }
  }
}
