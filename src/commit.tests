import ./fake_switch { FakeSwitch }
import ./sample { acl_schema, edits_of, new_acl, office, port_on_old_acl, running_of }

const steps: List<Text> = [
  "vlan[20]",
  "system/hostname lab",
  "port[1/1]/vlan 20",
  "port[1/2]/tagged[20]",
]

data Run { outcome: Outcome, calls: List<Text> }

fn commit_with(answers: [(Int, Answer)], now: Str = office) -> Run {
  run_plan(Plan.new(running_of(office), edits_of(steps.join("\n"))), FakeSwitch.of(now), answers)
}

fn run_plan(planned: Plan, take switch: FakeSwitch, answers: [(Int, Answer)]) -> Run {
  now = switch.running()
  switch.answers = Map.of_pairs(answers)
  outcome = with Hardware = edit switch { commit(planned, now) }
  Run { outcome, calls: switch.calls }
}

fn stuck_at(step: Size, leftovers: [(Size, Reason)]) -> Outcome {
  :stuck(Stuck {
    failure: Failure { step, code: 5 },
    leftovers: leftovers.map(((at, reason)) => Leftover { step: at, reason }),
  })
}

test "a commit makes each step once, in order" {
  expect commit_with([]) == Run { outcome: :committed, calls: steps }
}

test "if the first step is refused, there's nothing to undo" {
  expect commit_with([(0, :refused(5))])
    == Run { outcome: :rolled_back(Failure { step: 0, code: 5 }), calls: ["vlan[20]"] }
}

test "the steps before a refused one are undone, latest first" {
  run = commit_with([(3, :refused(5))])
  expect run.outcome == :rolled_back(Failure { step: 3, code: 5 })
  expect run.calls == steps + ["port[1/1]/vlan 10", "system/hostname annex", "no vlan[20]"]
}

test "a step that's in doubt is undone too" {
  run = commit_with([(1, :unsure(5))])
  expect run.outcome == :rolled_back(Failure { step: 1, code: 5 })
  expect run.calls == steps[..2] + ["system/hostname annex", "no vlan[20]"]
}

test "a virtual network is kept for a port that's stuck in it, and the rest is undone" {
  run = commit_with([(3, :refused(5)), (4, :refused(16))])
  expect run.outcome == stuck_at(3, [(2, :undo_refused(16)), (0, :needed_by(2))])
  expect run.calls == steps + ["port[1/1]/vlan 10", "system/hostname annex"]
}

test "a virtual network is kept for a port that only may be in it" {
  expect commit_with([(3, :refused(5)), (4, :unsure(110))]).outcome
    == stuck_at(3, [(2, :unknown(110)), (0, :needed_by(2))])
}

test "a step in doubt is still in doubt if its undo is refused" {
  expect commit_with([(3, :unsure(5)), (4, :refused(16))]).outcome
    == stuck_at(3, [(3, :unknown(16)), (0, :needed_by(3))])
}

test "a plan isn't committed once a setting has been added, changed or removed" {
  expect commit_with([], now: "{office}\nvlan[30]")
    == Run { outcome: :stale("vlan[30]"), calls: [] }
  expect commit_with([], now: office.replace("staff", "sales"))
    == Run { outcome: :stale("vlan[10]/name"), calls: [] }
  expect commit_with([], now: office.replace("\nport[1/2]/tagged[10]", ""))
    == Run { outcome: :stale("port[1/2]/tagged[10]"), calls: [] }
}

test "the order of the running settings doesn't make a plan stale" {
  expect commit_with([], now: office.lines().reversed().join("\n")).outcome == :committed
}

// Steps 0 to 2 write acl[new], step 3 moves the port, and steps 4 to 6 take acl[old] apart.
fn replace_acl_with(answers: [(Int, Answer)]) -> Run {
  switch = FakeSwitch.of(port_on_old_acl, acl_schema())
  planned = Plan.new(switch.running(), edits_of("{new_acl}\nport[1]/acl new\nno acl[old]"))
  run_plan(planned, switch, answers)
}

const new_acl_is_kept: List<(Size, Reason)> = [
  (2, :needed_by(3)),
  (1, :needed_by(2)),
  (0, :needed_by(1)),
]

test "an access list keeps its rules for a port that's stuck on it, or may be" {
  (answer, reason) =
    each((Answer.refused(16), Reason.undo_refused(16)), (Answer.unsure(110), Reason.unknown(110)))

  run = replace_acl_with([(4, :refused(5)), (5, answer)])
  expect run.outcome == stuck_at(4, [(Size(3), reason)] + new_acl_is_kept)
  expect run.calls[4..] == ["no acl[old]/rule[10]/action", "port[1]/acl old"]
}

test "a port isn't moved back to an access list that couldn't be restored" {
  run = replace_acl_with([(5, :refused(5)), (6, :refused(16))])
  stuck: List<(Size, Reason)> = [(4, :undo_refused(16)), (3, :needed_by(4))]
  expect run.outcome == stuck_at(5, stuck + new_acl_is_kept)
  expect run.calls[5..] == ["no acl[old]/rule[10]", "acl[old]/rule[10]/action permit"]
}

test "a port is moved back once its old list is whole, and before the new one is taken apart" {
  run = replace_acl_with([(6, :refused(5))])
  expect run.outcome == :rolled_back(Failure { step: 6, code: 5 })
  expect run.calls[7..] == [
    "acl[old]/rule[10]",
    "acl[old]/rule[10]/action permit",
    "port[1]/acl old",
    "no acl[new]/rule[10]/action",
    "no acl[new]/rule[10]",
    "no acl[new]",
  ]
}
