// Tries random schemas, settings, edits and failures against the model.

import codec
import random
import /src/commit { Outcome, commit }
import /src/complaints { Refusal }
import /src/hardware { Answer, Hardware, Request }
import /src/plan { Plan }
import /src/report { report }
import ./changes { Change, after_changes, changes_between, random_changes }
import ./model { Model, Slot, State }
import ./translation { as_requested, plan_for, running_of, slot_of, with_step }
import ./waits { Transition, Wait, is_harmful }

fn messages(refusal: Refusal) -> List<Text> {
  refusal.complaints.map(complaint => complaint.message()).sorted()
}

// Fails at random, and more often once it has failed. It notes any call that would do harm.
type FlakySwitch {
  model: Model,
  transition: Transition,
  state: State,
  rng: random.Rng,
  odds: Int,
  was_misused: Bool = false,
}

FlakySwitch is Hardware {
  fn apply(edit self, request: Request) -> Answer {
    (_, changed) = as_requested(@model, @state, request)
    if is_harmful(@model, @transition, changed) { @was_misused = true }
    if @rng.below(@odds) > 0 {
      @state = changed
      return :done
    }

    @odds = 3
    if @rng.below(2) == 0 { return :refused(1) }
    if @rng.below(2) == 0 { @state = changed }
    :unsure(2)
  }
}

// What she should be shown for the step that changes this slot.
fn description_of(model: Model, slot: Slot, before: State, goal: State) -> Text {
  path = model.path(slot)
  if model.nodes[slot.node].kind is :list {
    return if goal.has(slot) { "create {path}" } else { "delete {path}" }
  }

  was = before.get(slot) else return "set {path} to {goal[slot]}"
  wanted = goal.get(slot) else return "unset {path}, which was {was}"
  "change {path} from {was} to {wanted}"
}

// Returns the settings that she'd believe the switch has, going by just the words of the report and
// the steps that she was shown. Where she's told that a step is in doubt, she looks.
fn as_reported(model: Model, plan: Plan, words: Str, before: State, actual: State) -> State {
  lines = words.lines()
  is_committed = words.starts_with("Committed ")
  if not is_committed {
    expect lines[0].ends_with(if lines.size == 1 { "as it was." } else { "as it was, except:" })
  }

  var state = before, lines_read = 1
  for at, step in plan.planned_steps() {
    name = "  Step {at + 1} ({step.description()})"
    is_left = lines.any(line => line.starts_with("{name} is still in effect: "))
    is_in_doubt = lines.any(line => line.starts_with("{name} may or may not be in effect: "))
    if is_left or is_in_doubt { lines_read += 1 }

    is_there = actual == with_step(model, actual, step, is_made: true)
    if is_committed or is_left or (is_in_doubt and is_there) {
      state = with_step(model, state, step, is_made: true)
    }
  }

  expect lines_read == lines.size
  state
}

// Checks that no step was left in place that could safely have been undone.
fn expect_only_needed_steps_are_kept(
  model: Model,
  transition: Transition,
  plan: Plan,
  outcome: Outcome,
  actual: State,
) {
  :stuck(stuck) = outcome else return
  for leftover in stuck.leftovers {
    :needed_by(later) = leftover.reason else continue
    expect stuck.leftovers.any(other => other.step == later)
    with_later = with_step(model, actual, plan.steps[later], is_made: true)
    undone = with_step(model, with_later, plan.steps[leftover.step], is_made: false)
    expect is_harmful(model, transition, undone)
  }
}

// Checks that the steps follow her edits. A step's turn is that of the last edit that reaches it,
// or the turn of a step that waits for it, if that's sooner. That has to hold wherever the plan is
// cut short, or all that one step waits for would share a turn, and could come in any order.
fn expect_the_order_of_her_edits(model: Model, plan: Plan, changes: [Change], waits: Set<Wait>) {
  slots = plan.steps.map(step => slot_of(model, step))
  var waits_for = List.filled(slots.size, List<Size>())
  for wait in waits {
    later = slots.find(wait.later) else panic("only a step waits")
    waits_for[later].push(slots[..later].find(wait.earlier) else panic("{wait} is out of order"))
  }

  last_edits = slots.map(slot => {
    changes.find_last_where(change => {
      change.slot == slot or (change.value is none and model.is_within(slot, change.slot))
    }) else panic("no edit asked for {model.path(slot)}")
  })

  for count in 0..=plan.steps.size {
    var turns = copy last_edits[..count]
    for at in reverse 0..count {
      for earlier in waits_for[at] { turns[earlier] = min(turns[earlier], turns[at]) }
    }

    expect turns.is_sorted()
  }
}

fn try_one_batch(model: Model, edit rng: random.Rng) {
  before = model.random_state(edit rng)
  changes = random_changes(model, before, edit rng)
  goal = after_changes(model, before, changes)
  running = running_of(model, before)
  planned = plan_for(model, running, changes) catch refusal {
    expect not refusal.complaints.is_empty()
    expect messages(refusal) == model.complaints(goal, model.missing(goal))
    return
  }

  expect model.broken(goal) + model.missing(goal) == []
  expect planned.steps.size == model.slots().count(slot => before.get(slot) != goal.get(slot))
  for step in planned.planned_steps() {
    expect step.description() == description_of(model, slot_of(model, step), before, goal)
  }

  transition = Transition.of(model, before, goal)
  expect_the_order_of_her_edits(model, planned, changes, transition.waits)

  for odds in [1_000_000, planned.steps.size + 1, planned.steps.size + 1] {
    var switch = FlakySwitch {
      model,
      transition,
      state: before,
      rng: random.new(u64(rng.below(1_000_000))),
      odds,
    }

    outcome = with Hardware = edit switch { commit(planned, running) }
    expect not switch.was_misused
    expect switch.state
      == as_reported(model, planned, report(planned, outcome), before, switch.state)
    if outcome is :committed { expect switch.state == goal }
    expect_only_needed_steps_are_kept(model, transition, planned, outcome, switch.state)

    // Whatever a failure leaves, she can plan from there to what she wanted.
    if outcome is :stuck(_) {
      mending = changes_between(model, switch.state, goal)
      expect plan_for(model, running_of(model, switch.state), mending) succeeds
    }
  }
}

test "just the valid batches are planned, every step works, and the outcome is the truth" (
  seed: u64,
) {
  set_time_limit(120s)
  var rng = random.new(seed)
  model = Model.random(edit rng)
  for _ in 0..8 { try_one_batch(model, edit rng) }
}

test "running settings are refused for just those that lack something" (seed: u64) {
  set_time_limit(120s)
  var rng = random.new(seed)
  model = Model.random(edit rng)
  state = model.unchecked_state(edit rng)
  _ = running_of(model, state) catch Refusal(refusal) {
    expect not refusal.complaints.is_empty()
    expect messages(refusal) == model.complaints(state, missing: [])
    return
  }

  expect model.broken(state) == []
}

// Returns an edit with a bad key or a bad value, and the path that its complaint should have.
fn random_misfit(model: Model, slot: Slot, edit rng: random.Rng) -> (Change, Text) {
  node = model.nodes[slot.node]
  if slot.keys.is_empty() or rng.below(2) == 0 {
    value = if node.kind is :list { node.vocabulary.words[0] } else { node.vocabulary.bad_word }
    return (Change { slot, value }, model.path(slot))
  }

  var misplaced = slot
  at = rng.below(slot.keys.size)
  misplaced.keys[at] = model.nodes[model.lists(slot.node)[at]].vocabulary.bad_word
  value = if rng.below(2) == 0 { model.random_value(slot, edit rng) } else { none }
  path = model.path(misplaced)
  (Change { slot: misplaced, value }, if path.has('\n') { codec.escape_bytes(path) } else { path })
}

test "if some edits don't fit the schema, just those get complaints" (seed: u64) {
  set_time_limit(120s)
  var rng = random.new(seed)
  model = Model.random(edit rng)
  before = model.random_state(edit rng)
  var changes = random_changes(model, before, edit rng), at_fault = List<Text>()
  for slot in rng.sample(model.slots(), 1 + rng.below(3)) {
    (change, path) = random_misfit(model, slot, edit rng)
    changes.insert(rng.below(changes.size + 1), change)
    at_fault.push(path)
  }

  var named = List<Text>()
  _ = plan_for(model, running_of(model, before), changes) catch Refusal(refusal) {
    named = refusal.complaints.map(complaint => copy complaint.path)
  }

  expect named.sorted() == at_fault.sorted()
}
