// The steps that lead from the running settings to the proposed ones.

import ./complaints { Refusal }
import ./ordering
import ./proposal { Batch, Edit }
import ./reading { Running }
import ./schema { Schema }
import ./settings { Items, Settings }
import ./values { Value }

// The setting or entry that a step is for.
pub data Target {
  path: Text,
  // The id of its node in the schema.
  id: Int,
  // The keys in its path, outermost first.
  keys: List<Value>,
}

// A change to one setting or entry. `before` is none if it's new, and `after` if it's removed.
pub data Step {
  target: Target,
  before: Value?,
  after: Value?,
  // The positions of the earlier steps that this one can't work without.
  waits_for: List<Size>,
}

// Returns one line for the engineer.
export fn Step.description(self) -> Text {
  path = @target.path
  match (@before, @after) {
    (_, some(:entry)) => "create {path}"
    (some(:entry), _) => "delete {path}"
    (none, some(after)) => "set {path} to {after.word()}"
    (some(before), some(after)) => "change {path} from {before.word()} to {after.word()}"
    (some(before), none) => "unset {path}, which was {before.word()}"
    (none, none) => panic("every step changes something")
  }
}

// A proposal that has passed its checks, and the steps that will make it so.
pub type Plan { pub readonly before: Settings, pub readonly steps: List<Step> }

// Checks the edits against the schema and the running settings, and plans their steps. It doesn't
// touch the hardware, and the plan borrows nothing.
export fn Plan.new(running: Running, edits: [Edit]) -> Plan fails Refusal {
  batch = Batch.read(running.schema, edits)
  before = running.settings
  after = batch.propose(running)

  var changed = ordering.changed_paths(before.items, after.items)
  changed.sort_by_int(path => batch.last_edit(path) else panic("only an edit changes a setting"))
  ordering.put_in_order(edit changed, before, after)

  waits_for = ordering.prerequisites(changed, before, after)
  steps = List.filled_by(changed.size, at => Step {
    target: target_at(running.schema, changed[at]),
    before: value_at(before.items, changed[at]),
    after: value_at(after.items, changed[at]),
    waits_for: waits_for[at],
  })

  Plan { before, steps }
}

fn target_at(schema: Schema, path: Str) -> Target {
  location = reading.locate(schema, path) catch _ { panic("a path that was read fits its schema") }
  Target { path, id: location.definition.id, keys: location.keys }
}

fn value_at(items: Items, path: Str) -> Value? { items.get(path)?.value }

// Returns the steps, in the order that a commit makes them. They last as long as the plan.
export fn Plan.planned_steps(self) -> [Step] { @steps }
