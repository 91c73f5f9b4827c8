// Proves that the switch works at each stage of a plan.

part of plan

// Each setting in `state` is either as it was or as she proposed.
pub spec fn Plan.is_stage(self, state: Items) -> Bool {
  opaque
  every path: Text {
    state.get(path) == @before.items.get(path) or state.get(path) == @after.items.get(path)
  }
}

pub spec fn Plan.is_made_in(self, at: Int, state: Items) -> Bool {
  opaque
  0 <= at < @steps.size and state.get(@path_at(at)) != @before.items.get(@path_at(at))
}

pub spec fn Plan.is_the_start(self, state: Items) -> Bool {
  opaque
  every path: Text { state.get(path) == @before.items.get(path) }
}

pub spec fn Plan.is_the_proposal(self, state: Items) -> Bool {
  opaque
  every path: Text { state.get(path) == @after.items.get(path) }
}

// Whatever a step that's in effect waits for is in effect too.
pub spec fn Plan.has_prerequisites_in(self, state: Items) -> Bool {
  every later: Size {
    every earlier: Size {
      if @is_made_in(later, state) and @waits(later, earlier) { @is_made_in(earlier, state) }
    }
  }
}

// No setting lacks what it needs, and apart from circles, none uses an entry that's half made.
pub spec fn Plan.works_in(self, state: Items) -> Bool {
  opaque
  is_workable(state) and every user: Text {
    every entry: Text {
      every inner: Text {
        if refers_to(user, entry, state) and is_inside(inner, entry) {
          @is_ready(entry, inner, state) or @are_on_a_circle(user, inner)
        }
      }
    }
  }
}

// What's in an entry that's coming into use is as she proposed, and what's in one that's going out
// of use is as it was.
spec fn Plan.is_ready(self, entry: Text, inner: Text, state: Items) -> Bool {
  (is_in_use(entry, @before.items) or state.get(inner) == @after.items.get(inner))
    and (is_in_use(entry, @after.items) or state.get(inner) == @before.items.get(inner))
}

spec fn Plan.are_on_a_circle(self, one: Text, other: Text) -> Bool {
  any i in 0..@steps.size {
    any j in 0..@steps.size {
      @path_at(i) == one and @path_at(j) == other and share_a_circle(@circles, i, j)
    }
  }
}

// The switch works whichever steps are in effect, so long as none is without those that it waits
// for.
pub proof fn every_stage_works(plan: Plan, state: Items) {
  require plan.is_stage(state), plan.has_prerequisites_in(state)

  about plan.is_stage(state)
  claim plan.works_in(state)

  prove every path, item in state {
    every need in item.needs { need.is_met_in(state) }
  } by {
    need_is_met(plan, state, path, need)
  }

  prove every user: Text {
    every entry: Text {
      every inner: Text {
        if refers_to(user, entry, state) and is_inside(inner, entry) {
          plan.is_ready(entry, inner, state) or plan.are_on_a_circle(user, inner)
        }
      }
    }
  } by {
    entry_is_ready(plan, state, user, entry, inner)
  }
}

// With no steps the settings are as they were, and all the steps together give the proposed ones.
pub proof fn the_first_and_last_stages(plan: Plan, state: Items) {
  about plan.is_stage(state)
  claim plan.is_the_start(state)
    == (plan.is_stage(state) and every at in 0..plan.steps.size { not plan.is_made_in(at, state) })
  claim plan.is_the_proposal(state)
    == (plan.is_stage(state) and every at in 0..plan.steps.size { plan.is_made_in(at, state) })

  paths = plan.steps.map(step => step.target.path)
  prove every at in 0..plan.steps.size {
    paths[at] == plan.path_at(at) and paths.has(plan.path_at(at))
  }
}

proof fn need_is_met(plan: Plan, state: Items, path: Text, need: Need) {
  require plan.is_stage(state), plan.has_prerequisites_in(state)
  require state.get(path) is some(item) and item.needs.has(need)
  claim need.is_met_in(state)

  before = plan.before.items
  after = plan.after.items
  paths = plan.steps.map(step => step.target.path)
  prove if before.get(path) == state.get(path) { need.is_met_in(before) }
  prove if after.get(path) == state.get(path) { need.is_met_in(after) }
  prove state.get(need.path) == before.get(need.path)
    or state.get(need.path) == after.get(need.path)

  if paths.find(path) is some(own) {
    prove plan.path_at(own) == path
    if paths.find(need.path) is some(needed) {
      prove plan.path_at(needed) == need.path

      // A new value was made after what it needs, so that's in effect too.
      if plan.is_made_in(own, state) and not need.is_met_in(before) {
        prove plan.waits(own, needed)
      }

      // An old value that's still there holds up the change to what it needs.
      if not plan.is_made_in(own, state) and not need.is_met_in(after) {
        prove ordering.would_lack(path, need.path, before, after)
        prove plan.waits(needed, own)
      }
    }
  }
}

proof fn entry_is_ready(plan: Plan, state: Items, user: Text, entry: Text, inner: Text) {
  require plan.is_stage(state), plan.has_prerequisites_in(state)
  require refers_to(user, entry, state), is_inside(inner, entry)
  claim plan.is_ready(entry, inner, state) or plan.are_on_a_circle(user, inner)

  before = plan.before.items
  after = plan.after.items
  changed = plan.steps.map(step => step.target.path)
  prove if before.get(user) == state.get(user) {
    refers_to(user, entry, before) and is_in_use(entry, before)
  }

  prove if after.get(user) == state.get(user) {
    refers_to(user, entry, after) and is_in_use(entry, after)
  }

  if changed.find(user) is some(own) {
    prove plan.path_at(own) == user
    if changed.find(inner) is some(inside) {
      prove plan.path_at(inside) == inner

      // A new reference was made after all that's in the entry.
      if not is_in_use(entry, before) {
        prove usage.relies_on(user, inner, after, before)
        prove plan.waits(own, inside) or share_a_circle(plan.circles, own, inside)
      }

      // An old reference that's still there holds up all that's in the entry.
      if not is_in_use(entry, after) {
        prove usage.relies_on(user, inner, before, after)
        prove plan.waits(inside, own) or share_a_circle(plan.circles, own, inside)
      }
    }
  }
}
