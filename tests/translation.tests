// Gives the library what the model has, and reads its steps and requests back in the model's terms.

import /src/hardware { Request }
import /src/plan { Plan, Step }
import /src/proposal { Edit }
import /src/reading { Running, Setting }
import /src/schema { Schema }
import /src/values { Value }
import ./changes { Change }
import ./model { Model, Slot, State }

pub fn running_of(model: Model, state: State) -> Running {
  lines = state.map((slot, value) => (model.path(slot), copy value))
  Running.new(Schema.new(model.tree()), lines.map(line => Setting { path: line.0, value: line.1 }))
}

pub fn plan_for(model: Model, running: Running, changes: [Change]) -> Plan {
  lines = changes.map(change => (model.path(change.slot), copy change.value))
  Plan.new(running, lines.map(line => {
    if line.1 is some(value) {
      Edit.set(Setting { path: line.0, value })
    } else {
      Edit.remove(line.0)
    }
  }))
}

// Returns the slot that a daemon would find by an id and keys, which has to be the one at `path`.
fn slot_at(model: Model, path: Str, id: Int, keys: [Value]) -> Slot {
  lists = model.lists(id)
  words = List.filled_by(keys.size, at => model.nodes[lists[at]].vocabulary.word_for(keys[at]))
  slot = Slot { node: id, keys: words }
  expect keys.size == lists.size and model.path(slot) == path
  slot
}

fn with_value(model: Model, take state: State, slot: Slot, value: Value?) -> State {
  node = model.nodes[slot.node]
  match value {
    none => state.swap_remove(slot)
    some(:entry) if node.kind is :list => state[slot] = ""
    some(given) => state[slot] = node.vocabulary.word_for(given)
  }

  state
}

pub fn slot_of(model: Model, step: Step) -> Slot {
  slot_at(model, step.target.path, step.target.id, step.target.keys)
}

// Returns each of a plan's steps, with the value that it gives.
pub fn steps_of(model: Model, plan: Plan) -> List<Change> {
  plan.steps.map(step => Change {
    slot: slot_of(model, step),
    value: step.after.map(value => value.word()),
  })
}

// Returns the settings with this step made, or with it undone.
pub fn with_step(model: Model, state: State, step: Step, is_made: Bool) -> State {
  with_value(model, state, slot_of(model, step), if is_made { step.after } else { step.before })
}

// Returns the slot that a request is for, and the settings once it's done.
pub fn as_requested(model: Model, state: State, request: Request) -> (Slot, State) {
  slot = slot_at(model, request.path, request.id, request.keys)
  changed = with_value(model, state, slot, match request.wanted {
    :removed => none
    :entry => :entry
    :flag(is_on) => :flag(is_on)
    :number(number) => :number(number)
    :text(text) => :text(text)
  })

  (slot, changed)
}
