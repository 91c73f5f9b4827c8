// The steps that lead from the running settings to the proposed ones.

part stages

import ./barriers { Barriers }
import ./complaints { Refusal }
import ./hardware { Hardware }
import ./ordering { Waits, are_the_changes, must_precede, share_a_circle }
import ./paths { is_inside }
import ./proposal { Batch, Edit, Reach }
import ./reading { Running }
import ./schema { Schema }
import ./settings { Items, Need, Settings, is_workable }
import ./usage { is_in_use, refers_to, should_precede }
import ./values { Value }

// The setting or entry that a step is for.
pub data Target {
  path: Text,
  // The id of its node in the schema.
  id: Int,
  // The keys in its path, outermost first.
  keys: List<Value>,
}

// A change to one setting or entry. `before` is none if it's new, and `after` if it's removed.
pub data Step {
  target: Target,
  before: Value?,
  after: Value?,
  // The positions of the earlier steps that this one depends on. Those that it only waits for
  // because an entry comes into use or goes out of use aren't listed, since they can be so many.
  waits_for: List<Size>,
}

// Returns one line for the engineer.
export fn Step.description(self) -> Text {
  // She's shown the whole path, and the whole of each value.
  claim result.contains(@target.path)
  claim if @before is not some(:entry) and @after is not some(:entry) {
    (if @before is some(before) { result.contains(before.word()) })
      and if @after is some(after) { result.ends_with(after.word()) }
  }

  path = @target.path
  match (@before, @after) {
    (_, some(:entry)) => "create {path}"
    (some(:entry), _) => "delete {path}"
    (none, some(after)) => "set {path} to {after.word()}"
    (some(before), some(after)) => "change {path} from {before.word()} to {after.word()}"
    (some(before), none) => "unset {path}, which was {before.word()}"
    (none, none) => panic("every step changes something")
  }
}

// A proposal that has passed its checks, and the steps that will make it so.
pub type Plan {
  pub readonly before: Settings,
  after: ProofOnly<Settings>,
  pub readonly steps: List<Step>,
  // What her edits reach. Unless a setting has a step, only this shows that she asked for it.
  reach: Reach,
  // The waits for the entries that come into use or go out of use.
  pub readonly barriers: Barriers,
  // Two steps have the same number here if they were found to be on a circle of waits together.
  circles: ProofOnly<List<u32>>,
}
  // There's one step for each setting that differs, and none for any other.
  claim are_the_changes(@steps.map(step => step.target.path), @before.items, @after.items)
  claim every step in @steps {
    step.before == value_at(@before.items, step.target.path)
      and step.after == value_at(@after.items, step.target.path)
  }
  // A step lists just those that it depends on, and they all come before it.
  claim every i in 0..@steps.size {
    every j in 0..@steps.size {
      @steps[j].waits_for.has(i)
        == must_precede(@path_at(i), @path_at(j), @before.items, @after.items)
    }
  }
  claim every at in 0..@steps.size {
    every earlier in @steps[at].waits_for { earlier < at }
  }
  // The barriers hold each wait for an entry that isn't on a circle, and nothing else.
  claim @barriers.awaited_groups.size == @steps.size
  claim every i in 0..@steps.size {
    every j in 0..@steps.size {
      if should_precede(@path_at(i), @path_at(j), @before.items, @after.items) {
        @barriers.make_wait(j, i) or share_a_circle(@circles, i, j)
      } else {
        not @barriers.make_wait(j, i)
      }
    }
  }

// The one step waits for the other, because it depends on it or for the sake of a whole entry.
pub spec fn Plan.waits(self, later: Size, earlier: Size) -> Bool {
  claim if result { earlier < later < @steps.size }

  later < @steps.size
    and (@steps[later].waits_for.has(earlier) or @barriers.make_wait(later, earlier))
}

pub spec fn Plan.has_step_for(self, path: Text) -> Bool {
  any step in @steps { step.target.path == path }
}

// Her edits ask for this setting just as it is already, so it has no step.
pub spec fn Plan.restates(self, path: Text) -> Bool { @reach.has(path) and not @has_step_for(path) }

pub spec fn Plan.proposed_value(self, path: Text) -> Value? { @after.items.get(path)?.value }

spec fn Plan.path_at(self, at: Int) -> Text {
  require 0 <= at < @steps.size

  @steps[at].target.path
}

// Checks the edits against the schema and the running settings, and plans their steps. It doesn't
// touch the hardware, and the plan borrows nothing.
export fn Plan.new(running: Running, edits: [Edit]) -> Plan fails Refusal {
  claim never uses Hardware
  claim if succeeds { identical(result.before, running.settings) }
  claim if succeeds {
    identical(result.after, Batch.read(running.schema, edits).propose(running))
  }

  claim if succeeds {
    proposal.are_made(edits, running.settings.items, result.after.items)
  }

  // It knows of every setting that her edits reach, whether or not that needs a step.
  claim if succeeds {
    every path: Text {
      (result.has_step_for(path) or result.restates(path)) == proposal.are_about(edits, path)
    }
  }

  // Edits that fit the schema are only refused for the faults that `propose` finds.
  claim if Batch.read(running.schema, edits) returns given {
    if given.propose(running) fails refusal { fails refusal } else { succeeds }
  }

  batch = Batch.read(running.schema, edits)
  before = running.settings
  after = batch.propose(running)

  var changed = ordering.changed_paths(before.items, after.items)
  changed.sort_by_int(path => batch.last_edit(path) else panic("only an edit changes a setting"))
  reach = batch.reach(before.items, after.items)
  Plan.between(running.schema, before, after, changed, reach)
}

// Plans a step for each of the settings that differ, and keeps their order where the waits allow.
pub fn Plan.between(
  schema: Schema,
  before: Settings,
  after: Settings,
  take changed: List<Text>,
  take reach: Reach = Reach.nowhere(),
) -> Plan {
  proved require are_the_changes(changed, before.items, after.items)
  claim identical(result.before, before) and identical(result.after, after)
  claim identical(result.reach, old reach)
  claim every state: Items {
    result.is_the_proposal(state) == every path: Text { state.get(path) == after.items.get(path) }
  }

  ordering.put_in_order(edit changed, before, after)

  // That found the waits too, but by positions that it has since changed. They're found again and
  // not renumbered, so that nothing that's proved of them rests on the search, which isn't proved.
  // They're taken apart so that the prerequisites can be freed as soon as the steps are built.
  Waits { prerequisites, barriers, circles } = ordering.waits_among(changed, before, after)
  Plan {
    before,
    after: proof_only(after),
    steps: build_steps(changed, prerequisites, schema, before, after),
    reach,
    barriers: Barriers.of(barriers, changed.size),
    circles,
  }
}

fn build_steps(
  changed: [Text],
  waits_for: [List<Size>],
  schema: Schema,
  before: Settings,
  after: Settings,
) -> List<Step> {
  proved require waits_for.size == changed.size
  claim result.size == changed.size
  claim every at in 0..result.size {
    result[at].target.path == changed[at]
      and result[at].before == value_at(before.items, changed[at])
      and result[at].after == value_at(after.items, changed[at])
      and result[at].waits_for == waits_for[at]
      and every earlier in result[at].waits_for { earlier < at }
  }

  var steps = List<Step>()
  for at, path in changed {
    // The search for an order isn't proved, so its answer is checked.
    if waits_for[at].any(earlier => earlier >= at) { panic("the changes were put in order") }

    steps.push(Step {
      target: target_at(schema, path),
      before: value_at(before.items, path),
      after: value_at(after.items, path),
      waits_for: waits_for[at],
    })
  }

  steps
}

fn target_at(schema: Schema, path: Str) -> Target {
  claim result.path == path

  location = reading.locate(schema, path) catch _ { panic("a path that was read fits its schema") }
  Target { path, id: location.definition.id, keys: location.keys }
}

fn value_at(items: Items, path: Str) -> Value? {
  claim if items.get(path) is some(item) { result == item.value } else { result is none }

  items.get(path)?.value
}

// Returns the steps, in the order that a commit makes them. They last as long as the plan.
export fn Plan.planned_steps(self) -> [Step] {
  claim result == @steps

  @steps
}

// Returns those of the paths that her edits ask for with no step. The plan can't list them all,
// since a removal also reaches settings that only a trial's record has.
pub fn Plan.restated_among(self, paths: [Text]) -> List<Text> {
  claim every path: Text { result.has(path) == (paths.has(path) and @restates(path)) }

  stepped = Set.of(@steps.map(step => copy step.target.path))
  paths.filter(path => not stepped.has(path) and @reach.has(path))
}

// Gives up the plan for its steps, which takes no memory.
pub fn Plan.into_steps(take self) -> List<Step> {
  claim result == old @steps

  take @steps
}
