// Tells the engineer how a commit went.

import ./commit { Failure, Leftover, Outcome }
import ./plan { Plan }

// Returns a line for the outcome, and one more for each step that couldn't be undone. It numbers
// the steps from 1. `outcome` has to have come from committing this plan.
export fn report(plan: Plan, outcome: Outcome) -> Text {
  match outcome {
    :committed => "Committed {plan.steps.size.with_noun("step", "steps")}."
    :stale(path) => "Nothing was done, because {path} has changed since this plan was made."
    :rolled_back(failure) => "{failure_sentence(plan, failure)} Everything is back as it was."
    :stuck(stuck) => {
      var text = "{failure_sentence(plan, stuck.failure)} Everything is back as it was, except:"
      for leftover in stuck.leftovers { text.add("\n  {leftover_sentence(plan, leftover)}") }
      text
    }
  }
}

fn failure_sentence(plan: Plan, failure: Failure) -> Text {
  "{step_name(plan, failure.step)} failed with code {failure.code}."
}

fn leftover_sentence(plan: Plan, leftover: Leftover) -> Text {
  state = match leftover.reason {
    :undo_refused(code) => "is still in effect: its undo was refused with code {code}"
    :unknown(code) => "may or may not be in effect: its undo failed with code {code}"
    :needed_by(later) => "is still in effect: step {later + 1} can't work without it"
  }

  "{step_name(plan, leftover.step)} {state}."
}

fn step_name(plan: Plan, at: Size) -> Text { "Step {at + 1} ({plan.steps[at].description()})" }
