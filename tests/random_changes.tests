// Tries random schemas, settings, edits and failures against the model.

import random
import /src/commit { Outcome, commit }
import /src/hardware { Answer, Hardware, Request }
import /src/plan { Plan, Target }
import /src/proposal { Edit }
import /src/reading { Running, Setting }
import /src/schema { Schema }
import /src/values { Value }
import ./model { Model, Slot, State }

// With no value, it's a removal.
data Change { slot: Slot, value: Int? }

// Returns edits that lead to other random settings, in a random order, with a few stray ones.
fn random_changes(model: Model, from: State, edit rng: random.Rng) -> List<Change> {
  goal = model.random_state(edit rng)
  slots = model.slots()
  var changes = slots
    .filter(slot => from.get(slot) != goal.get(slot))
    .map(slot => Change { slot, value: goal.get(slot) })
  while rng.below(3) == 0 and rng.choice(slots) is some(slot) {
    value = model.random_value(slot, edit rng)
    changes.push(Change { slot, value: if rng.below(2) == 0 { value } else { none } })
  }

  rng.shuffle(edit changes)
  changes
}

fn after_changes(model: Model, take state: State, changes: [Change]) -> State {
  for change in changes {
    if change.value is some(value) {
      state[change.slot] = value
    } else {
      state.retain((slot, _) => not model.is_within(slot, change.slot))
    }
  }

  state
}

fn word(value: Int?) -> Str { ["", "1", "2"][value else 0] }

fn running_of(model: Model, state: State) -> Running {
  lines = state.map((slot, value) => (model.path(slot), value))
  given = lines.map(line => Setting { path: line.0, value: word(line.1) })
  Running.new(Schema.new(model.tree()), given)
}

fn plan_for(model: Model, running: Running, changes: [Change]) -> Plan {
  lines = changes.map(change => (model.path(change.slot), change.value))
  Plan.new(running, lines.map(line => {
    if line.1 is none {
      Edit.remove(line.0)
    } else {
      Edit.set(Setting { path: line.0, value: word(line.1) })
    }
  }))
}

fn number_of(value: Value) -> Int {
  if value is :number(number) { number } else { 0 }
}

fn slot_of(target: Target) -> Slot { Slot { node: target.id, keys: target.keys.map(number_of) } }

fn with_value(take state: State, target: Target, value: Value?) -> State {
  if value is some(given) {
    state[slot_of(target)] = number_of(given)
  } else {
    state.swap_remove(slot_of(target))
  }

  state
}

// Fails at random, and more often once it has failed. It notes any step that would break a setting.
type FlakySwitch {
  model: Model,
  state: State,
  rng: random.Rng,
  odds: Int,
  was_misused: Bool = false,
}

FlakySwitch is Hardware {
  fn apply(edit self, request: Request) -> Answer {
    var changed = @state
    slot = Slot { node: request.id, keys: request.keys.map(number_of) }
    match request.wanted {
      :removed => changed.swap_remove(slot)
      :entry => changed[slot] = 0
      :number(number) => changed[slot] = number
      :flag(_) | :text(_) => panic("the model only has numbers")
    }

    if not @model.broken(changed).is_empty() { @was_misused = true }
    if @rng.below(@odds) > 0 {
      @state = changed
      return :done
    }

    @odds = 3
    if @rng.below(2) == 0 { return :refused(1) }
    if @rng.below(2) == 0 { @state = changed }
    :unsure(2)
  }
}

// Returns the settings that she'd believe the switch has. Where she's told that a step is in doubt,
// she looks.
fn as_reported(plan: Plan, outcome: Outcome, before: State, goal: State, actual: State) -> State {
  match outcome {
    :committed => goal
    :stale(_) => panic("nothing else has changed the settings")
    :rolled_back(_) => before
    :stuck(stuck) => {
      var state = before
      for leftover in stuck.leftovers {
        step = plan.steps[leftover.step]
        is_undone = actual.get(slot_of(step.target)) == step.before.map(number_of)
        if not (leftover.reason is :unknown(_) and is_undone) {
          state = with_value(state, step.target, step.after)
        }
      }

      state
    }
  }
}

// Checks that no step was left in place that could safely have been undone.
fn expect_only_needed_steps_are_kept(model: Model, plan: Plan, outcome: Outcome, actual: State) {
  :stuck(stuck) = outcome else return
  for leftover in stuck.leftovers {
    :needed_by(later) = leftover.reason else continue
    expect stuck.leftovers.any(other => other.step == later)
    with_later = with_value(actual, plan.steps[later].target, plan.steps[later].after)
    step = plan.steps[leftover.step]
    expect not model.broken(with_value(with_later, step.target, step.before)).is_empty()
  }
}

fn try_one_batch(model: Model, edit rng: random.Rng) {
  before = model.random_state(edit rng)
  changes = random_changes(model, before, edit rng)
  goal = after_changes(model, before, changes)
  at_fault = (model.broken(goal) + model.missing(goal)).map(slot => model.path(slot))

  running = running_of(model, before)
  planned = plan_for(model, running, changes) catch refusal {
    expect not refusal.complaints.is_empty()
    expect refusal.complaints.all(complaint => at_fault.has(complaint.path))
    return
  }

  expect at_fault == []
  expect planned.steps.size == model.slots().count(slot => before.get(slot) != goal.get(slot))

  for odds in [1_000_000, planned.steps.size + 1, planned.steps.size + 1] {
    var switch = FlakySwitch {
      model,
      state: before,
      rng: random.new(u64(rng.below(1_000_000))),
      odds,
    }

    outcome = with Hardware = edit switch { commit(planned, running) }
    expect not switch.was_misused
    expect switch.state == as_reported(planned, outcome, before, goal, switch.state)
    expect_only_needed_steps_are_kept(model, planned, outcome, switch.state)
  }
}

test "just the valid batches are planned, every step works, and the outcome is the truth" (
  seed: u64,
) {
  set_time_limit(120s)
  var rng = random.new(seed)
  model = Model.random(edit rng)
  for _ in 0..8 { try_one_batch(model, edit rng) }
}
