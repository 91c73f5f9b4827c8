// Makes a plan's steps on the hardware, and undoes them if one fails.

import ./hardware { Answer, Hardware, request_for }
import ./ordering
import ./plan { Plan }
import ./reading { Running }
import ./settings { Items }

pub type Outcome =
  // Every step was made.
  | committed
  // Nothing was tried, because this setting has changed since the plan was made.
  | stale(Text)
  // A step failed, and everything is back as it was.
  | rolled_back(Failure)
  // A step failed, and some couldn't be undone.
  | stuck(Stuck)

// `step` is a position among the plan's steps, counting from 0.
pub data Failure { step: Size, code: Int }

// The leftovers are latest first. Whatever isn't among them is back as it was.
pub data Stuck { failure: Failure, leftovers: List<Leftover> }

// A step that couldn't be undone.
pub data Leftover { step: Size, reason: Reason }

pub type Reason =
  // It's still in effect, because the hardware refused to undo it, with this code.
  | undo_refused(Int)
  // It may or may not be in effect. This is the code that its undo got.
  | unknown(Int)
  // It's still in effect, because the leftover step at this position can't work without it.
  | needed_by(Size)

// By the hardware's answers so far, the step was made or may have been, and hasn't been undone.
spec fn may_be_in_effect(step: Size) -> Bool {
  (make(at: step) returned :done or make(at: step) returned :unsure(_))
    and not undo(at: step) returned :done
}

spec fn is_surely_in_effect(step: Size) -> Bool {
  make(at: step) returned :done
    and not undo(at: step) returned :done
    and not undo(at: step) returned :unsure(_)
}

// By the hardware's answers so far, the switch could have these settings. A step that's in doubt
// may have gone either way, and so may the one that's `under_way`.
spec fn could_have(plan: Plan, state: Items, under_way: Size?) -> Bool {
  plan.is_stage(state) and every step: Size {
    step >= plan.steps.size
      or step == under_way
      or if plan.is_made_in(step, state) {
        may_be_in_effect(step)
      } else {
        not is_surely_in_effect(step)
      }
  }
}

// The hardware's answers so far bear out what a leftover says.
spec fn is_true(leftover: Leftover, plan: Plan) -> Bool {
  step = leftover.step
  match leftover.reason {
    :undo_refused(code) => make(at: step) returned :done and undo(at: step) returned :refused(code)
    :unknown(code) => undo(at: step) returned :unsure(code)
      or (make(at: step) returned :unsure(_) and undo(at: step) returned :refused(code))
    :needed_by(later) => make(at: step) returned :done
      and not undo(at: step) called
      and plan.waits(later, step)
      and may_be_in_effect(later)
  }
}

spec fn did_fail(failure: Failure) -> Bool {
  make(at: failure.step) returned :refused(failure.code)
    or make(at: failure.step) returned :unsure(failure.code)
}

// Makes the plan's steps, or if one fails, undoes the earlier ones. `now` is the running settings
// as they are at this moment, which may not be as they were when she was shown the plan.
pub fn commit(plan: Plan, now: Running) -> Outcome {
  // A stale plan touches nothing, and the setting that's named has changed.
  claim (result is :stale(_)) == (plan.before.items != now.settings.items)
  claim if result is :stale(_) { make never called and undo never called }
  claim if result is :stale(path) { plan.before.items.get(path) != now.settings.items.get(path) }

  // The steps are made in order, each once, and none after a failure.
  claim before make(_, at) {
    at == make.calls.size
      and undo never called
      and every earlier: Size { earlier >= at or make(at: earlier) returned :done }
  }

  // A step is only undone if it needs to be, and once nothing that waits for it can be in effect.
  claim before undo(_, at) {
    may_be_in_effect(at) and not undo(at: at) called and every later: Size {
      if plan.waits(later, at) { not may_be_in_effect(later) }
    }
  }

  // The switch works before, during and after each call, however the steps in doubt have gone.
  claim before make(_, at) {
    every state: Items {
      if could_have(plan, state, at) { plan.works_in(state) }
    }
  }

  claim before undo(_, at) {
    every state: Items {
      if could_have(plan, state, at) { plan.works_in(state) }
    }
  }

  claim every state: Items {
    if could_have(plan, state, none) { plan.works_in(state) }
  }

  claim if result is :committed {
    every state: Items { could_have(plan, state, none) == plan.is_the_proposal(state) }
  }

  claim if result is :rolled_back(_) {
    every state: Items { could_have(plan, state, none) == plan.is_the_start(state) }
  }

  // The outcome is the truth.
  claim if result is :committed {
    undo never called
      and every step: Size { step >= plan.steps.size or make(at: step) returned :done }
  }

  claim if result is :rolled_back(failure) {
    did_fail(failure) and every step: Size { not may_be_in_effect(step) }
  }

  claim if result is :stuck(stuck) {
    did_fail(stuck.failure)
      and not stuck.leftovers.is_empty()
      and (every leftover in stuck.leftovers { is_true(leftover, plan) })
      and every step: Size {
        may_be_in_effect(step) == stuck.leftovers.any(leftover => leftover.step == step)
      }
  }

  if first_change(plan, now) is some(path) { return :stale(path) }

  memory = set_memory_aside(plan)
  for at in 0..plan.steps.size {
    invariant undo never called and make.calls.size == at
    invariant every step: Size { (make(at: step) returned :done) == (step < at) }

    // No earlier step is in doubt, so only the one that fails can be.
    invariant every step: Size { not make(at: step) returned :unsure(_) }

    // This is what `every_stage_works` requires. The rollback shows the same before each undo.
    prove every state: Items {
      if could_have(plan, state, at) { plan.has_prerequisites_in(state) }
    }

    answer = make(plan, at)
    (:refused(code) | :unsure(code)) = answer else continue

    count = if answer is :unsure(_) { at + 1 } else { at }
    in_doubt: Size? = if answer is :unsure(_) { at } else { none }
    prove every step: Size { may_be_in_effect(step) == (step < count) }
    leftovers = roll_back(plan, count, in_doubt, memory)

    prove if leftovers.is_empty() {
      every step: Size { not may_be_in_effect(step) }
    }

    failure = Failure { step: at, code }
    return if leftovers.is_empty() {
      :rolled_back(failure)
    } else {
      :stuck(Stuck { failure, leftovers })
    }
  }

  :committed
}

// Returns a setting that has changed since the plan was made, if any has.
pub fn first_change(plan: Plan, now: Running) -> Text? {
  ordering.changed_paths(plan.before.items, now.settings.items).first()
}

// Undoes a plan whose steps are all in effect, and returns those that are left, latest first.
pub fn undo_all(plan: Plan) -> List<Leftover> {
  // No step is made again. Each is undone at most once, and only after all that wait for it.
  claim never uses Hardware except [undo]
  claim before undo(undone, at) {
    identical(undone, plan) and not undo(at: at) called and every later: Size {
      if plan.waits(later, at) { undo(at: later) returned :done }
    }
  }

  // The switch works before, during and after each undo, however those in doubt have gone.
  claim before undo(_, at) {
    every state: Items {
      if could_be_left(plan, state, plan.steps.size, in_doubt: none, under_way: at) {
        plan.works_in(state)
      }
    }
  }

  claim every state: Items {
    if could_be_left(plan, state, plan.steps.size, in_doubt: none, under_way: none) {
      plan.works_in(state)
    }
  }

  // The leftovers are the truth, and with none, the switch has just the old settings.
  claim every leftover in result { was_left(leftover, plan, plan.steps.size, in_doubt: none) }
  claim every step: Size {
    result.any(leftover => leftover.step == step)
      == (step < plan.steps.size and not undo(at: step) returned :done)
  }

  claim if result.is_empty() {
    every state: Items {
      could_be_left(plan, state, plan.steps.size, in_doubt: none, under_way: none)
        == plan.is_the_start(state)
    }
  }

  roll_back(plan, plan.steps.size, in_doubt: none, set_memory_aside(plan))
}

// All the memory that a rollback needs. Running out would stop the call half way, so this is set
// aside before the hardware is touched.
data RollbackMemory {
  // For each step, a leftover that waits for it, once there is one.
  needed_by: List<Size?>,
  leftovers: List<Leftover>,
}

fn set_memory_aside(plan: Plan) -> RollbackMemory {
  var leftovers = List<Leftover>()
  leftovers.reserve(plan.steps.size)
  RollbackMemory { needed_by: List.filled(plan.steps.size, none), leftovers }
}

// Undoes the first `count` steps, latest first, and returns those that are left. They were all
// made, except that the last may be `in_doubt`.
fn roll_back(
  plan: Plan,
  count: Size,
  in_doubt: Size?,
  take memory: RollbackMemory,
) -> List<Leftover> {
  proved require count <= plan.steps.size, in_doubt is none or in_doubt == count - 1
  proved require memory.needed_by.size == plan.steps.size, memory.leftovers.is_empty()
  proved require every later in memory.needed_by { later is none }
  claim never panics
  claim before undo(_, at) {
    at < count and not undo(at: at) called and every later: Size {
      if later < count and plan.waits(later, at) { undo(at: later) returned :done }
    }
  }

  claim before undo(_, at) {
    every state: Items {
      if could_be_left(plan, state, count, in_doubt, at) { plan.works_in(state) }
    }
  }

  claim every state: Items {
    if could_be_left(plan, state, count, in_doubt, none) { plan.works_in(state) }
  }

  claim every leftover in result { was_left(leftover, plan, count, in_doubt) }
  claim every step: Size {
    result.any(leftover => leftover.step == step)
      == (step < count and not undo(at: step) returned :done)
  }

  var needed_by = take memory.needed_by, leftovers = take memory.leftovers
  for at in reverse 0..count {
    invariant is_undone_in_order(plan, count)
    invariant every step: Size {
      if step < at { not undo(at: step) called }
    }

    invariant every step: Size {
      leftovers.any(leftover => leftover.step == step)
        == (at <= step < count and not undo(at: step) returned :done)
    }

    invariant every step: Size {
      if step < count and needed_by[step] is some(later) {
        at <= later < count and plan.waits(later, step) and not undo(at: later) returned :done
      }
    }

    invariant every later: Size {
      if at <= later < count and not undo(at: later) returned :done {
        every earlier: Size {
          if plan.waits(later, earlier) { needed_by[earlier] is not none }
        }
      }
    }

    reason: Reason = if needed_by[at] is some(later) {
      :needed_by(later)
    } else {
      // Nothing that's left waits for this step, so `every_stage_works` applies.
      prove every state: Items {
        if could_be_left(plan, state, count, in_doubt, at) { plan.has_prerequisites_in(state) }
      }

      match undo(plan, at) {
        :done => continue
        :refused(code) if at != in_doubt => :undo_refused(code)
        :refused(code) | :unsure(code) => :unknown(code)
      }
    }

    leftovers.push(Leftover { step: at, reason })
    mark_awaited(edit needed_by, plan, at)
  }

  leftovers
}

// Marks each step that this one waits for as needed by it.
fn mark_awaited(edit needed_by: [Size?], plan: Plan, later: Size) {
  proved require later < plan.steps.size, needed_by.size == plan.steps.size
  claim every step in 0..needed_by.size {
    needed_by[step] == if plan.waits(later, step) { later } else { (old needed_by)[step] }
  }

  mark_needed(edit needed_by, plan.steps[later].waits_for, later)
  for group in plan.barriers.awaited_groups[later] {
    mark_needed(edit needed_by, plan.barriers.groups[group], later)
  }
}

fn mark_needed(edit needed_by: [Size?], steps: [Size], later: Size) {
  proved require every step in steps { step < needed_by.size }
  claim every step in 0..needed_by.size {
    needed_by[step] == if steps.has(step) { later } else { (old needed_by)[step] }
  }

  for step in steps { needed_by[step] = later }
}

// No undo has been tried of a step that one of the first `count` still relies on.
spec fn is_undone_in_order(plan: Plan, count: Size) -> Bool {
  every later: Size {
    every step: Size {
      if later < count and plan.waits(later, step) {
        not undo(at: step) called or undo(at: later) returned :done
      }
    }
  }
}

// What `could_have` says, in terms of just the rollback's own calls.
spec fn could_be_left(
  plan: Plan,
  state: Items,
  count: Size,
  in_doubt: Size?,
  under_way: Size?,
) -> Bool {
  plan.is_stage(state) and every step: Size {
    step >= plan.steps.size
      or step == under_way
      or if plan.is_made_in(step, state) {
        step < count and not undo(at: step) returned :done
      } else {
        step >= count or step == in_doubt or undo(at: step) called
      }
  }
}

// What `is_true` says, in terms of just the rollback's own calls.
spec fn was_left(leftover: Leftover, plan: Plan, count: Size, in_doubt: Size?) -> Bool {
  step = leftover.step
  step < count and match leftover.reason {
    :undo_refused(code) => step != in_doubt and undo(at: step) returned :refused(code)
    :unknown(code) => undo(at: step) returned :unsure(code)
      or (step == in_doubt and undo(at: step) returned :refused(code))
    :needed_by(later) => not undo(at: step) called
      and step < later < count
      and plan.waits(later, step)
      and not undo(at: later) returned :done
  }
}

fn make(plan: Plan, at: Size) -> Answer {
  proved require at < plan.steps.size
  claim before Hardware.apply(request) {
    request.asks_for(plan.steps[at].target, plan.steps[at].after)
  }

  claim Hardware.apply.calls.size == 1 and Hardware.apply returned result

  Hardware.apply(request_for(plan.steps[at].target, plan.steps[at].after))
}

fn undo(plan: Plan, at: Size) -> Answer {
  proved require at < plan.steps.size
  claim before Hardware.apply(request) {
    request.asks_for(plan.steps[at].target, plan.steps[at].before)
  }

  claim Hardware.apply.calls.size == 1 and Hardware.apply returned result

  Hardware.apply(request_for(plan.steps[at].target, plan.steps[at].before))
}
