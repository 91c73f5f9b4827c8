// Tells the engineer how a commit went.

import ./commit { Failure, Leftover, Outcome }
import ./plan { Plan }

// Returns a line for the outcome, and one more for each step that couldn't be undone. It numbers
// the steps from 1. `outcome` has to have come from committing this plan.
export fn report(plan: Plan, outcome: Outcome) -> Text {
  // She's only told that all is well, or that it's all back as it was, when that's the outcome.
  claim result.starts_with("Committed ") == (outcome is :committed)
  claim result.starts_with("Nothing was done") == (outcome is :stale(_))
  claim if outcome is :rolled_back(failure) {
    result == failure_sentence(plan, failure) + " Everything is back as it was."
  }

  // There's a line for each leftover, and no other.
  claim if outcome is :stuck(stuck) {
    result
      == failure_sentence(plan, stuck.failure)
        + " Everything is back as it was, except:"
        + stuck.leftovers.flat_map(leftover => "\n  {leftover_sentence(plan, leftover)}".bytes)
  }

  match outcome {
    :committed => "Committed {plan.steps.size.with_noun("step", "steps")}."
    :stale(path) => "Nothing was done, because {path} has changed since this plan was made."
    :rolled_back(failure) => "{failure_sentence(plan, failure)} Everything is back as it was."
    :stuck(stuck) => {
      var text = "{failure_sentence(plan, stuck.failure)} Everything is back as it was, except:"
      for leftover in stuck.leftovers { text.add("\n  {leftover_sentence(plan, leftover)}") }
      text
    }
  }
}

fn failure_sentence(plan: Plan, failure: Failure) -> Text {
  claim result.starts_with(
    "Step {failure.step + 1} ({plan.steps[failure.step].description()}) failed"
  )

  "{step_name(plan, failure.step)} failed with code {failure.code}."
}

fn leftover_sentence(plan: Plan, leftover: Leftover) -> Text {
  // It names the step as she was shown it, and is only sure of it if the outcome is.
  spec name = "Step {leftover.step + 1} ({plan.steps[leftover.step].description()})"
  claim if leftover.reason is :unknown(_) {
    result.starts_with(name + " may or may not be in effect")
  } else {
    result.starts_with(name + " is still in effect")
  }

  state = match leftover.reason {
    :undo_refused(code) => "is still in effect: its undo was refused with code {code}"
    :unknown(code) => "may or may not be in effect: its undo failed with code {code}"
    :needed_by(later) => "is still in effect: step {later + 1} can't work without it"
  }

  "{step_name(plan, leftover.step)} {state}."
}

fn step_name(plan: Plan, at: Size) -> Text { "Step {at + 1} ({plan.steps[at].description()})" }
