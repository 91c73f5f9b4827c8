// Edits and steps, as the model has them.

import random
import ./model { Model, Slot, State }

// With no value, it's a removal, which reaches all that's in an entry.
pub data Change { slot: Slot, value: Text? }

pub fn changes_between(model: Model, from: State, goal: State) -> List<Change> {
  model.slots()
    .filter(slot => from.get(slot) != goal.get(slot))
    .map(slot => Change { slot, value: goal.get(slot) })
}

// Returns edits that lead to other random settings, in a random order, with a few stray ones.
pub fn random_changes(model: Model, from: State, edit rng: random.Rng) -> List<Change> {
  slots = model.slots()
  var changes = changes_between(model, from, model.random_state(edit rng))
  while rng.below(3) == 0 and rng.choice(slots) is some(slot) {
    value = model.random_value(slot, edit rng)
    changes.push(Change { slot, value: if rng.below(2) == 0 { value } else { none } })
  }

  rng.shuffle(edit changes)
  changes
}

pub fn after_changes(model: Model, take state: State, changes: [Change]) -> State {
  for change in changes {
    if change.value is some(value) {
      state[change.slot] = value
    } else {
      state.retain((slot, _) => not model.is_within(slot, change.slot))
    }
  }

  state
}
