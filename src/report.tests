import ./commit { Stuck }
import ./sample { edits_of, office, running_of }

fn report_of(outcome: Outcome) -> Text {
  edits = edits_of("vlan[20]\nport[1/1]/vlan 20\nno vlan[10]/name\nsystem/hostname lab")
  report(Plan.new(running_of(office), edits), outcome)
}

const failure = Failure { step: 3, code: 5 }

expect report_of(:committed) == "Committed 4 steps."

expect report_of(:stale("vlan[30]"))
  == "Nothing was done, because vlan[30] has changed since this plan was made."

expect report_of(:rolled_back(Failure { step: 0, code: 5 }))
  == "Step 1 (create vlan[20]) failed with code 5. Everything is back as it was."

test "each step that couldn't be undone is named, with its state and the reason" {
  leftovers: List<Leftover> = [
    Leftover { step: 2, reason: :unknown(110) },
    Leftover { step: 1, reason: :undo_refused(16) },
    Leftover { step: 0, reason: :needed_by(1) },
  ]

  expect report_of(:stuck(Stuck { failure, leftovers })) == """
    Step 4 (change system/hostname from annex to lab) failed with code 5. Everything is back as it was, except:
      Step 3 (unset vlan[10]/name, which was staff) may or may not be in effect: its undo failed with code 110.
      Step 2 (change port[1/1]/vlan from 10 to 20) is still in effect: its undo was refused with code 16.
      Step 1 (create vlan[20]) is still in effect: step 2 can't work without it.
    """
}

test "a long list of leftovers isn't cut short" {
  edits = List.filled_by(300, at => "vlan[{100 + at}]").join("\n")
  leftovers = List.filled_by(299, at => Leftover { step: 298 - at, reason: :undo_refused(16) })
  outcome = Outcome.stuck(Stuck { failure: Failure { step: 299, code: 5 }, leftovers })
  words = report(Plan.new(running_of(office), edits_of(edits)), outcome)

  expect words.lines().size == 300
  expect words.lines().last()
    == "  Step 1 (create vlan[100]) is still in effect: its undo was refused with code 16."
}
