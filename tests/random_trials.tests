// Tries random trials against the model, with failures, later commits, other changes and a daemon
// that dies.

import random
import /src/complaints { Refusal }
import /src/daemon { Storage, Stored, Uptime }
import /src/hardware { Answer, Hardware, Request }
import /src/trial { Committer, Denial, Reversal }
import /src/trial_report { report_commit, report_denial, report_reversal }
import ./changes { Change, after_changes, changes_between, random_changes }
import ./model { Model, Slot, State }
import ./translation { as_requested, plan_for, running_of, steps_of }
import ./waits { Transition, is_harmful, uses_in }

data Call { slot: Slot, value: Text?, answer: Answer }

// All that's outside the library. Once the daemon has died, its calls reach nothing.
data World {
  model: Model,
  // The settings from before the trial, and those that it proposed.
  original: State,
  tried: State,
  // What going back has to lead to, and how many commits have changed that.
  way_back: State,
  later_commits: Int = 0,
  // Her edits in the commit that's under way, which stay once its record is kept.
  staying: List<Change> = [],
  has_changes: Bool = false,
  state: State,
  // The change that's under way, whose waits the hardware checks.
  transition: Transition,
  rng: random.Rng,
  record: List<u8>? = none,
  clock: Int = 0,
  calls: List<Call> = [],
  is_flaky: Bool = true,
  is_dead: Bool = false,
  is_asked_to_end: Bool = false,
}

fn World.goes_wrong(edit self, odds: Int) -> Bool { @is_flaky and @rng.below(odds) == 0 }

// The daemon can die just before any call takes effect, or just after.
fn World.is_reached(edit self) -> Bool {
  if @is_dead { return false }
  @is_dead = @goes_wrong(12)
  not @is_dead or @rng.below(2) == 0
}

World is Hardware {
  fn apply(edit self, request: Request) -> Answer {
    if not @is_reached() { return :done }
    (slot, changed) = as_requested(@model, @state, request)
    expect @record is not none and not is_harmful(@model, @transition, changed)

    answer: Answer = if @goes_wrong(10) {
      [Answer.refused(1), :unsure(2)][@rng.below(2)]
    } else {
      :done
    }

    @calls.push(Call { slot, value: changed.get(slot), answer })
    if answer is :done or (answer is :unsure(_) and @rng.below(2) == 0) { @state = changed }
    answer
  }
}

World is Uptime {
  fn milliseconds(self) -> Int { @clock }
}

World is Storage {
  fn keep(edit self, record: [u8]) -> Stored {
    if @goes_wrong(20) { return :refused(3) }
    if @is_reached() {
      expect after_changes(@model, @state, @staying) == @state
      @record = copy record
      amended = after_changes(@model, @way_back, @staying)
      @expect_to_be_as_safe(amended)
      @way_back = amended
      if @has_changes { @later_commits += 1 }
    }

    :done
  }

  fn drop(edit self) -> Stored {
    if @goes_wrong(4) { return :refused(4) }
    if @is_reached() {
      expect @is_asked_to_end or @state == @way_back
      @record = none
    }

    :done
  }
}

// Whatever a commit is refused for, the new way back is no worse than the old one.
fn World.expect_to_be_as_safe(self, amended: State) {
  expect Set.of(@model.missing(@way_back)).has_all(Set.of(@model.missing(amended)))

  // What the trial moved off an entry finds it as it was.
  old_uses = uses_in(@model, @original)
  tried_uses = uses_in(@model, @tried)
  for use in old_uses {
    expect tried_uses.has(use) or @has_the_same_contents(use.1, amended)
  }

  // No new user has an entry changed under it.
  for use in uses_in(@model, amended) {
    expect old_uses.has(use) or @has_the_same_contents(use.1, @tried)
  }
}

fn World.has_the_same_contents(self, entry: Slot, state: State) -> Bool {
  @model.slots()
    .all(slot => not @model.is_inside(slot, entry) or state.get(slot) == @original.get(slot))
}

// Returns the settings with a few changes, which leave none without what it depends on.
fn nearby_state(model: Model, take state: State, edit rng: random.Rng) -> State {
  other = model.random_state(edit rng)
  for slot in rng.sample(model.slots(), 4) {
    var changed = state
    if other.get(slot) is some(value) { changed[slot] = value } else { changed.swap_remove(slot) }
    if model.broken(changed).is_empty() { state = changed }
  }

  state
}

// Checks that each call put back a setting that differed and had nothing left to wait for, and that
// none was left untried. Other changes have to come before the trial's steps, which are reversed.
fn World.expect_the_right_calls(self, steps: [Change]) {
  start = @transition.before
  urgency = Map.of(@model.slots(), slot => {
    (copy slot, steps.find(Change { slot, value: start.get(slot) }) else steps.size)
  })

  var untried = @model.slots().filter(slot => start.get(slot) != @way_back.get(slot))
  var undone = Set<Slot>()
  for call in @calls {
    ready = untried.filter(slot => @is_ready(slot, undone))
    expect ready.has(call.slot) and call.value == @way_back.get(call.slot)
    expect ready.all(slot => urgency[slot] <= urgency[call.slot])
    untried.retain(slot => slot != call.slot)
    if call.answer is :done { undone.add(call.slot) }
  }

  expect @is_dead or not untried.any(slot => @is_ready(slot, undone))
}

fn World.is_ready(self, slot: Slot, undone: Set<Slot>) -> Bool {
  @transition.waits.all(wait => wait.later != slot or undone.has(wait.earlier))
}

// Checks the words that she's given against the switch itself.
fn World.expect_the_truth(self, words: Str) {
  lines = words.lines()
  var named_count = 0
  for slot in @model.slots() {
    name = "  {@model.path(slot)}"
    is_left = lines.any(line => line.starts_with("{name} isn't back ("))
    is_in_doubt = lines.any(line => line.starts_with("{name} may or may not be back ("))
    expect is_in_doubt == @calls.any(call => call.slot == slot and call.answer is :unsure(_))
    expect is_in_doubt or is_left == (@state.get(slot) != @way_back.get(slot))
    if is_left or is_in_doubt { named_count += 1 }
  }

  expect named_count == lines.count(line => line.starts_with("  "))
  expect lines[0].ends_with(if named_count == 0 { "as it was." } else { "as it was, except:" })
  expect words.contains("\nThe trial is still open") == (@record is not none)
  expect lines.has("The later commit was kept.") == (@later_commits == 1)
  expect lines.has("The later commits were kept.") == (@later_commits > 1)
}

// Cancels or checks, and returns whether that tried to go back.
fn World.try_going_back(
  edit self,
  edit committer: Committer,
  steps: [Change],
  is_cancel: Bool,
) -> Bool {
  now = running_of(@model, @state)
  @transition = Transition.of(@model, @state, @way_back)
  @calls.clear()
  reversal: Reversal? = with Hardware, Uptime, Storage = edit self {
    if is_cancel { committer.cancel(now) } else { committer.check(now) }
  }

  went = reversal else {
    expect @calls == []
    return false
  }

  @expect_the_right_calls(steps)
  if not @is_dead { @expect_the_truth(report_reversal(went)) }
  true
}

// Confirms or abandons, and returns why that was refused.
fn World.try_ending(edit self, edit committer: Committer, is_confirm: Bool) -> Denial? {
  @is_asked_to_end = true
  var refusal: Denial? = none
  with Uptime, Storage = edit self {
    (if is_confirm { committer.confirm() } else { committer.abandon() }) catch denial {
      refusal = denial
    }
  }

  @is_asked_to_end = false
  refusal
}

// The settings that her edits would alter, either on the switch or in what going back restores.
fn World.changed_by(self, edits: [Change]) -> List<Slot> {
  goal = after_changes(@model, @state, edits)
  amended = after_changes(@model, @way_back, edits)
  @model.slots()
    .filter(slot => goal.get(slot) != @state.get(slot) or amended.get(slot) != @way_back.get(slot))
}

// A refusal's words, with its complaints in sorted order.
fn nothing_done(reason: Str, complaints: [Text] = []) -> Text {
  "Nothing was done, because {reason}" + complaints.sorted().map(line => "\n  {line}").join("")
}

fn with_sorted_complaints(words: Str) -> Text {
  lines = words.lines()
  (lines[..1] + lines[1..].sorted()).join("\n")
}

// A commit during the trial should be refused in one of these ways, or go ahead if there are none.
fn World.refusals(self, edits: [Change], steps: [Change], on_trial: [Change]) -> List<Text> {
  changed = @changed_by(edits)
  tried = on_trial.map(step => copy step.slot)
  clashes: List<Slot> = if steps.first_where(step => tried.has(step.slot)) is some(step) {
    [step.slot]
  } else {
    changed.filter(slot => tried.has(slot))
  }

  if not clashes.is_empty() {
    return clashes.map(slot => nothing_done("{@model.path(slot)} is on trial."))
  }

  amended = after_changes(@model, @way_back, edits)
  lacks = @model.complaints(amended, missing: [])
  if not lacks.is_empty() {
    return [nothing_done("going back from the trial would then break these settings:", lacks)]
  }

  missing = Set.of(@model.missing(amended)).difference(Set.of(@model.missing(@way_back)))
  if not missing.is_empty() {
    lines = @model.complaints(amended, missing.keys())
    return [
      nothing_done("going back from the trial would then leave these settings missing:", lines),
    ]
  }

  left = uses_in(@model, @original)
    .filter(use => not uses_in(@model, @tried).has(use))
    .filter(use => changed.any(slot => @model.is_inside(slot, use.1)))
  if not left.is_empty() {
    why = "which the trial moved something off and going back would use again."
    return left.map(use => nothing_done("this changes what's in {@model.path(use.1)}, {why}"))
  }

  uses_in(@model, after_changes(@model, @state, edits))
    .filter(use => changed.has(use.0) and tried.any(slot => @model.is_inside(slot, use.1)))
    .map(
      use => nothing_done(
        "this starts using {@model.path(use.1)}, and going back would change what's in it."
      )
    )
}

// Returns edits that lead to the goal. Some ask for what's so already, and an entry's removal is
// often left to reach what's in it.
fn World.edits_for(edit self, goal: State) -> List<Change> {
  var edits = changes_between(@model, @state, goal)
  drifted = changes_between(@model, @way_back, goal).map(change => copy change.slot)
  for slot in @rng.sample(drifted, @rng.below(3)) + @rng.sample(@model.slots(), @rng.below(2)) {
    edits.push(Change { slot, value: goal.get(slot) })
  }

  if @rng.below(2) == 0 {
    removed = edits.filter(change => change.value is none).map(change => copy change.slot)
    edits.retain(
      change => not removed.any(
        outer => outer != change.slot and @model.is_within(change.slot, outer)
      )
    )
  }

  edits
}

// Commits a few changes while the trial is open.
fn World.try_committing(
  edit self,
  edit committer: Committer,
  on_trial: [Change],
  can_confirm: Bool,
) {
  if @is_dead { return }
  now = running_of(@model, @state)
  goal = nearby_state(@model, @state, edit @rng)
  edits = @edits_for(goal)
  planned = plan_for(@model, now, edits) catch Refusal(_) { return }

  @staying = edits
  @has_changes = not @changed_by(edits).is_empty()
  @transition = Transition.of(@model, @state, goal)
  @calls.clear()
  refusals: List<Text> = if can_confirm {
    @refusals(edits, steps_of(@model, planned), on_trial)
  } else {
    [nothing_done("a trial is open.")]
  }

  old_record = copy @record
  made = with Hardware, Uptime, Storage = edit self {
    committer.commit(planned, now)
  } catch denial {
    expect refusals.has(with_sorted_complaints(report_denial(denial)))
    expect @calls == [] and @record == old_record
    return
  }

  expect refusals == []
  if not @is_dead {
    is_told_it_stays = report_commit(planned, made).contains("This commit stays, whatever")
    expect is_told_it_stays == (@record != old_record)
    expect (made.fate is not none) == @calls.all(call => call.answer is :done)
  }
}

fn try_one_trial(model: Model, before: State, changes: [Change], edit rng: random.Rng) {
  running = running_of(model, before)
  planned = plan_for(model, running, changes) catch Refusal(_) { return }

  steps = steps_of(model, planned)
  goal = after_changes(model, before, changes)
  expect after_changes(model, before, steps) == goal

  var world = World {
    model,
    original: before,
    tried: goal,
    way_back: before,
    state: before,
    transition: Transition.of(model, before, goal),
    rng: random.new(u64(rng.below(1_000_000))),
    is_flaky: rng.below(2) == 0,
  }

  var committer = Committer.new(none)
  tried = with Hardware, Uptime, Storage = edit world {
    committer.start_trial(planned, running, 60)
  } catch _ {
    expect world.record is none and world.state == before
    return
  }

  var can_confirm = tried.outcome is :committed
  for round in 0..6 {
    if world.is_dead or rng.below(6) == 0 {
      committer = Committer.new(world.record)
      (world.is_dead, can_confirm) = (false, false)
    }

    expect committer.is_trial_open() == (world.record is not none)
    if world.record is none { break }

    // By the last round the time is up, and nothing goes wrong any more.
    world.is_flaky = round < 5
    world.clock += if round < 5 { rng.below(3) * 20_000 } else { 60_000 }
    if world.clock >= 60_000 { can_confirm = false }
    if rng.below(3) == 0 { world.state = nearby_state(model, world.state, edit rng) }
    for _ in 0..rng.below(if can_confirm { 5 } else { 2 }) {
      world.try_committing(edit committer, steps, can_confirm)
    }

    if round < 5 and rng.below(5) == 0 {
      is_confirm = rng.below(3) > 0
      refusal = world.try_ending(edit committer, is_confirm)
      expect (refusal is some(:too_late(_))) == (is_confirm and not can_confirm)
      expect world.is_dead or (refusal is none) == (world.record is none)
    } else {
      is_cancel = rng.below(3) == 0
      if is_cancel { can_confirm = false }
      expect world.try_going_back(edit committer, steps, is_cancel) == not can_confirm
    }
  }

  // The record is only ever dropped at her word, or with the switch just as it was.
  expect world.record is none
  expect not world.try_going_back(edit committer, steps, is_cancel: false)
}

test "unless she ends a trial, the switch goes back in a working order, or she's told what hasn't" (
  seed: u64,
) {
  set_time_limit(120s)
  var rng = random.new(seed)
  model = Model.random(edit rng)
  for _ in 0..8 {
    before = model.random_state(edit rng)
    try_one_trial(model, before, random_changes(model, before, edit rng), edit rng)
  }
}

// Most commits have one of a large trial's paths, and so never get as far as the other refusals.
test "a small trial goes back in a working order, among entries that refer to each other" (
  seed: u64,
) {
  set_time_limit(120s)
  var rng = random.new(seed)
  model = Model.with_access_lists()
  for _ in 0..8 {
    before = model.random_state(edit rng)
    changes = changes_between(model, before, nearby_state(model, before, edit rng))
    try_one_trial(model, before, changes, edit rng)
  }
}
