// Proves that the switch works at each stage of a plan.

part of plan

// `state` is what the switch has when just the flagged steps are in effect.
spec fn Plan.gives(self, is_made: [Bool], state: Items) -> Bool {
  is_made.size == @steps.size
    and (every at in 0..@steps.size {
      state.get(@path_at(at))
        == if is_made[at] {
          @after.items.get(@path_at(at))
        } else {
          @before.items.get(@path_at(at))
        }
    })
    and every path: Text {
      @steps.any(step => step.target.path == path) or state.get(path) == @before.items.get(path)
    }
}

// Whatever a flagged step waits for is flagged too.
spec fn Plan.has_prerequisites_of(self, is_made: [Bool]) -> Bool {
  is_made.size == @steps.size and every at in 0..@steps.size {
    if is_made[at] {
      every earlier in @steps[at].waits_for { is_made[earlier] }
    }
  }
}

// No setting lacks what it needs, whichever steps are in effect, so long as none is without those
// that it waits for. A commit keeps to that, both going forward and going back.
pub proof fn every_stage_works(plan: Plan, is_made: [Bool], state: Items) {
  require plan.gives(is_made, state)
  require plan.has_prerequisites_of(is_made)
  claim is_workable(state)

  prove every path, item in state {
    every need in item.needs { need.is_met_in(state) }
  } by {
    need_is_met(plan, is_made, state, path, need)
  }
}

// All the steps together give the proposed settings.
pub proof fn the_last_stage_is_the_proposal(plan: Plan, is_made: [Bool], state: Items) {
  require plan.gives(is_made, state), every flag in is_made { flag }
  claim every path: Text { state.get(path) == plan.after.items.get(path) }
}

proof fn need_is_met(plan: Plan, is_made: [Bool], state: Items, path: Text, need: Need) {
  require plan.gives(is_made, state), plan.has_prerequisites_of(is_made)
  require state.get(path) is some(item) and item.needs.has(need)
  claim need.is_met_in(state)

  before = plan.before.items
  after = plan.after.items
  paths = plan.steps.map(step => step.target.path)
  prove if before.get(path) == state.get(path) { need.is_met_in(before) }
  prove if after.get(path) == state.get(path) { need.is_met_in(after) }
  prove state.get(need.path) == before.get(need.path)
    or state.get(need.path) == after.get(need.path)

  if paths.find(path) is some(own) {
    prove plan.path_at(own) == path
    if paths.find(need.path) is some(needed) {
      prove plan.path_at(needed) == need.path

      // A new value was made after what it needs, so that's in effect too.
      if is_made[own] and not need.is_met_in(before) { prove plan.steps[own].waits_for.has(needed) }

      // An old value that's still there holds up the change to what it needs.
      if not is_made[own] and not need.is_met_in(after) {
        prove ordering.would_lack(path, need.path, before, after)
      }
    }
  }
}
