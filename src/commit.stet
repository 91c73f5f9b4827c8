// Makes a plan's steps on the hardware, and undoes them if one fails.

import ./hardware { Answer, Hardware, request_for }
import ./ordering
import ./plan { Plan }
import ./reading { Running }

pub type Outcome =
  // Every step was made.
  | committed
  // Nothing was tried, because this setting has changed since the plan was made.
  | stale(Text)
  // A step failed, and everything is back as it was.
  | rolled_back(Failure)
  // A step failed, and some couldn't be undone.
  | stuck(Stuck)

// `step` is a position among the plan's steps, counting from 0.
pub data Failure { step: Size, code: Int }

// The leftovers are latest first. Whatever isn't among them is back as it was.
pub data Stuck { failure: Failure, leftovers: List<Leftover> }

// A step that couldn't be undone.
pub data Leftover { step: Size, reason: Reason }

pub type Reason =
  // It's still in effect, because the hardware refused to undo it, with this code.
  | undo_refused(Int)
  // It may or may not be in effect. This is the code that its undo got.
  | unknown(Int)
  // It's still in effect, because the leftover step at this position can't work without it.
  | needed_by(Size)

// Makes the plan's steps, or if one fails, undoes the earlier ones. `now` is the running settings
// as they are at this moment, which may not be as they were when she was shown the plan.
export fn commit(plan: Plan, now: Running) -> Outcome {
  if ordering.changed_paths(plan.before.items, now.settings.items).first() is some(path) {
    return :stale(path)
  }

  // Running out of memory would stop the call, so a rollback's is set aside before the first step.
  var needed_by = List<Size?>.filled(plan.steps.size, none), leftovers = List<Leftover>()
  leftovers.reserve(plan.steps.size)

  for at in 0..plan.steps.size {
    answer = make(plan, at)
    (:refused(code) | :unsure(code)) = answer else continue

    roll_back(plan, at, answer is :unsure(_), edit needed_by, edit leftovers)
    failure = Failure { step: at, code }
    return if leftovers.is_empty() {
      :rolled_back(failure)
    } else {
      :stuck(Stuck { failure, leftovers })
    }
  }

  :committed
}

// Undoes the steps before the one that failed, latest first, and that one too if it's in doubt.
fn roll_back(
  plan: Plan,
  failed: Size,
  is_in_doubt: Bool,
  edit needed_by: [Size?],
  edit leftovers: List<Leftover>,
) {
  count = if is_in_doubt { failed + 1 } else { failed }
  for at in reverse 0..count {
    reason: Reason = if needed_by[at] is some(later) {
      :needed_by(later)
    } else {
      match undo(plan, at) {
        :done => continue
        :refused(code) if at != failed => :undo_refused(code)
        :refused(code) | :unsure(code) => :unknown(code)
      }
    }

    leftovers.push(Leftover { step: at, reason })
    for earlier in plan.steps[at].waits_for { needed_by[earlier] = at }
  }
}

fn make(plan: Plan, at: Size) -> Answer {
  Hardware.apply(request_for(plan.steps[at].target, plan.steps[at].after))
}

fn undo(plan: Plan, at: Size) -> Answer {
  Hardware.apply(request_for(plan.steps[at].target, plan.steps[at].before))
}
