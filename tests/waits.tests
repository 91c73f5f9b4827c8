// A slow, plain model of which steps wait for which, and of entries that are used half made.

import graph
import ./model { Model, Slot, State }

// The step for one slot waits for the step for another.
pub data Wait { later: Slot, earlier: Slot }

// A change from one state to another, and the waits that it gives up because they're on circles.
pub data Transition { before: State, goal: State, waits: Set<Wait>, given_up: Set<Wait> }

pub fn Transition.of(model: Model, before: State, goal: State) -> Transition {
  changed = model.slots().filter(slot => before.get(slot) != goal.get(slot))
  var dependencies = Set<Wait>(), for_entries = Set<Wait>()
  for slot in changed {
    for needed in lacked_in(model, before, slot, goal.get(slot)) {
      dependencies.add(Wait { later: slot, earlier: needed })
    }

    for needed in lacked_in(model, goal, slot, before.get(slot)) {
      dependencies.add(Wait { later: needed, earlier: slot })
    }
  }

  for (user, entry) in uses_unlike(model, goal, before) {
    for inner in changed.filter(slot => model.is_within(slot, entry)) {
      for_entries.add(Wait { later: user, earlier: inner })
    }
  }

  for (user, entry) in uses_unlike(model, before, goal) {
    for inner in changed.filter(slot => model.is_within(slot, entry)) {
      for_entries.add(Wait { later: inner, earlier: user })
    }
  }

  all = dependencies.union(for_entries)
  given_up = for_entries.difference(dependencies).filter(wait => is_on_a_circle(wait, all))
  Transition { before, goal, waits: all.difference(given_up), given_up }
}

// What a slot would lack in this state, if it had this value.
fn lacked_in(model: Model, take state: State, slot: Slot, value: Text?) -> List<Slot> {
  state[slot] = value else return []
  model.lacks(state, slot).map(want => copy want.slot)
}

// Each slot that refers to an entry from outside it, with that entry.
pub fn uses_in(model: Model, state: State) -> List<(Slot, Slot)> {
  state.keys().filter_map(slot => {
    entry = try model.referent(state, slot)
    if model.is_within(slot, entry) { none } else { (copy slot, entry) }
  })
}

// The same, for just the entries that aren't in use in the other state.
fn uses_unlike(model: Model, state: State, other: State) -> List<(Slot, Slot)> {
  in_use = uses_in(model, other).map(use => copy use.1)
  uses_in(model, state).filter(use => not in_use.has(use.1))
}

fn is_on_a_circle(wait: Wait, waits: Set<Wait>) -> Bool {
  graph
    .reachable([wait.earlier], slot => {
      waits.filter_map(next => if next.later == slot { copy next.earlier } else { none })
    })
    .has(wait.later)
}

// A setting lacks what it depends on, or uses an entry that's half made.
pub fn is_harmful(model: Model, transition: Transition, state: State) -> Bool {
  not model.broken(state).is_empty()
    or not transition.users_of_half_made_entries(model, state).is_empty()
}

// The slots that use an entry in this state, though it's coming into use and isn't finished, or is
// going out of use and has been touched. Only a wait that was given up excuses that.
fn Transition.users_of_half_made_entries(self, model: Model, state: State) -> List<Slot> {
  var users = List<Slot>()
  for (user, entry) in uses_unlike(model, state, @before) {
    for inner in differences(model, entry, state, @goal) {
      if not @given_up.has(Wait { later: user, earlier: inner }) { users.push(user) }
    }
  }

  for (user, entry) in uses_unlike(model, state, @goal) {
    for inner in differences(model, entry, state, @before) {
      if not @given_up.has(Wait { later: inner, earlier: user }) { users.push(user) }
    }
  }

  users
}

fn differences(model: Model, entry: Slot, a: State, b: State) -> List<Slot> {
  (a.keys() + b.keys()).filter(slot => a.get(slot) != b.get(slot) and model.is_within(slot, entry))
}
