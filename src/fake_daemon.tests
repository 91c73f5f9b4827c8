// A daemon for the tests of trials, with a switch, a clock and storage, and the helpers that use
// it. A file that calls those needs the same `with` line as this one.

import ./daemon { Storage, Stored, Uptime }
import ./fake_switch { FakeSwitch }
import ./hardware { Answer, Hardware, Request }
import ./plan { Plan }
import ./reading { Running }
import ./sample { edits_of, office, replace_vlan }
import ./trial { Cause, CommitOutcome, Committer, Reversal, TrialOutcome }

pub shared data FakeDaemon {
  switch: FakeSwitch = FakeSwitch.of(office),
  record: List<u8>? = none,
  is_storage_broken: Bool = false,
  clock: Int = 5000,
  ms_per_call: Int = 0,
}

pub FakeDaemon is Hardware {
  fn apply(edit self, request: Request) -> Answer {
    @clock += @ms_per_call
    with Hardware = edit @switch { Hardware.apply(request) }
  }
}

pub FakeDaemon is Uptime {
  fn milliseconds(self) -> Int { @clock }
}

pub FakeDaemon is Storage {
  fn keep(edit self, record: [u8]) -> Stored {
    if @is_storage_broken { return :refused(28) }
    expect @record is not none or @switch.calls == []
    @record = copy record
    :done
  }

  fn drop(edit self) -> Stored {
    if @is_storage_broken { return :refused(30) }
    @record = none
    :done
  }
}

with Hardware, Uptime, Storage = FakeDaemon {}

pub const for_good = CommitOutcome { outcome: :committed }
pub const rename: Str = "system/hostname depot"

pub fn running() -> Running { Hardware.switch.running() }

pub fn plan_for(edits: Str) -> Plan {
  Plan.new(running(), edits_of(edits)) catch _ { panic("refused") }
}

// Returns the calls to the hardware since this was last asked.
pub fn calls() -> List<Text> { Hardware.switch.take_calls() }

// Puts these edits on trial on a new switch, and returns the committer once every step is made.
pub fn on_trial(
  edits: Str = replace_vlan,
  take switch: FakeSwitch = FakeSwitch.of(office),
  seconds: Int = 60,
) -> Committer {
  Hardware.switch = switch
  var committer = Committer.new(none)
  planned = plan_for(edits)
  expect committer.start_trial(planned, running(), seconds)
    == TrialOutcome { outcome: :committed, seconds }
  expect calls().size == planned.steps.size and Storage.record is not none
  committer
}

// Step 5 is refused, and then the undo of step 2.
pub fn stuck_on_trial() -> Committer {
  var committer = Committer.new(none)
  Hardware.switch.answers = Map.of_pairs([(4, Answer.refused(5)), (7, Answer.refused(5))])
  :stuck(stuck) = committer.start_trial(plan_for(replace_vlan), running(), 60).outcome
    else panic("it isn't stuck")
  expect stuck.leftovers.map(leftover => leftover.step) == [1, 0] and calls().size == 8
  committer
}

pub fn restarted() -> Committer { Committer.new(Storage.record) }

// Moves the clock on, and checks.
pub fn wait(edit committer: Committer, seconds: Int) -> Reversal? {
  Uptime.clock += seconds * 1000
  is_due = committer.is_due()
  reversal = committer.check(running())
  expect is_due == (reversal is not none)
  reversal
}

// Returns the calls of a commit that has to stay.
pub fn commit_to_stay(edit committer: Committer, edits: Str) -> List<Text> {
  expect committer.commit(plan_for(edits), running())
    == CommitOutcome { outcome: :committed, fate: :stays, has_changed_nothing: edits.is_empty() }
  calls()
}

pub fn has_ended(committer: Committer) -> Bool {
  not committer.is_trial_open() and Storage.record is none
}

pub fn is_open(committer: Committer) -> Bool {
  committer.is_trial_open() and Storage.record is not none
}

pub fn all_back(cause: Cause, later_commits: Size = 0) -> Reversal {
  Reversal { cause, restoration: :complete, later_commits }
}
