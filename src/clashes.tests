// Which commits are refused because they clash with an open trial, in the order of the refusals.

import ./daemon { Storage, Uptime }
import ./fake_daemon {
  FakeDaemon, all_back, calls, commit_to_stay, for_good, on_trial, plan_for, rename, running,
}
import ./fake_switch { FakeSwitch }
import ./hardware { Hardware }
import ./sample { acl_schema, new_acl, office, old_acl }
import ./trial { CommitOutcome, Committer }
import ./trial_report { report_denial }

with Hardware, Uptime, Storage = FakeDaemon {}

const acls: Text = "{old_acl}\n{new_acl}\nacl[spare]"
const acls_and_ports: Text = "{acls}\nport[1]\nport[1]/acl old\nport[2]"

fn acl_switch(settings: Str = acls_and_ports) -> FakeSwitch {
  FakeSwitch.of(settings, acl_schema())
}

// Returns what she's told about a commit that has to be refused, and to touch nothing.
fn Committer.refusal_of(edit self, edits: Str) -> Text {
  kept = copy Storage.record
  _ = @commit(plan_for(edits), running()) catch denial {
    expect calls() == [] and Storage.record == kept and not @is_due()
    return report_denial(denial)
  }

  panic("the commit went ahead")
}

fn refusal_to_alter(entry: Str) -> Text {
  "Nothing was done, because this changes what's in {entry}, which the trial moved something off"
    + " and going back would use again."
}

fn refusal_to_use(entry: Str) -> Text {
  "Nothing was done, because this starts using {entry}, and going back would change what's in it."
}

// A path that's on trial

test "a commit that has one of the trial's paths touches nothing, and is called stale first" {
  var committer = on_trial()
  planned = plan_for("{rename}\nvlan[10]\nport[1/2]/tagged[10]")
  expect committer.commit(planned, running()) fails :clash(:on_trial("vlan[10]"))

  Hardware.switch.change("vlan[30]")
  expect committer.commit(planned, running()) == CommitOutcome { outcome: :stale("vlan[30]") }
  expect calls() == [] and Storage.keep.calls.size == 1
  committer.confirm()
}

test "an edit of a setting that's on trial is refused even if it needs no step" {
  var committer = on_trial()
  (edits, path) = each(
    ("port[1/1]/vlan 20", "port[1/1]/vlan"),
    ("no vlan[10]", "vlan[10]"),
    ("no port[1/2]", "port[1/2]/tagged[10]"),
    // One that has a step is named first.
    ("port[1/1]/vlan 20\nvlan[10]", "vlan[10]"),
  )

  expect committer.refusal_of("{rename}\n{edits}")
    == "Nothing was done, because {path} is on trial."
}

test "an edit that changes nothing doesn't hold up a commit, even around the trial's settings" {
  var committer = on_trial()
  expect commit_to_stay(edit committer, "{rename}\nport[1/1]") == [rename]
}

// A setting that going back would break

test "a commit can't rely on what going back will remove, whoever made that" {
  var committer = on_trial()
  Hardware.switch.change("vlan[30]")
  planned = plan_for(each("port[1/2]/tagged[20]", "vlan[20]/name guests", "port[1/2]/tagged[30]"))
  expect committer.commit(planned, running()) fails :clash(:no_way_back(_))
  expect calls() == [] and Storage.keep.calls.size == 1
  expect committer.cancel(running()) == all_back(:cancelled) and Hardware.switch.has_just(office)
}

// A required setting that would be missing

test "a commit is refused if going back would then leave a required setting missing" {
  var committer = on_trial("stp false", acl_switch("{acls}\nstp true"))
  expect committer.refusal_of("port[3]\nport[4]") == """
    Nothing was done, because going back from the trial would then leave these settings missing:
      port[3]/cost: it's required
      port[4]/cost: it's required
    """

  committer.confirm()
  expect committer.commit(plan_for("port[3]"), running()) == for_good
}

test "a commit stays if going back would have left a required setting missing anyway" {
  var committer =
    on_trial("acl[spare]/rule[10]/action deny", acl_switch("{acls_and_ports}\nacl[spare]/rule[10]"))

  expect commit_to_stay(edit committer, "port[3]") == ["port[3]"]
}

test "an entry that something else made can't stay without its required settings" {
  var committer = on_trial("stp false", acl_switch())
  Hardware.switch.change("acl[new]/rule[20]\nacl[new]/rule[20]/action deny")
  expect committer.refusal_of("acl[new]/rule[20]")
    .ends_with("missing:\n  acl[new]/rule[20]/action: it's required")
  expect commit_to_stay(edit committer, "acl[new]/rule[20]\nacl[new]/rule[20]/action deny") == []
}

// An entry that the trial moved something off

test "a commit can't change what's in an entry that the trial moved a port off" {
  others = each("", "\nport[2]/acl old")
  var committer =
    on_trial(each("port[1]/acl new", "no port[1]"), acl_switch(acls_and_ports + others))
  edits = each(
    "no acl[old]/rule[10]",
    "acl[old]/rule[20]\nacl[old]/rule[20]/action deny",
    "acl[old]/rule[10]/action deny",
  )

  expect committer.refusal_of(edits) == refusal_to_alter("acl[old]")
  committer.confirm()
  expect committer.commit(plan_for(edits), running()) == for_good
}

test "an entry that the trial left can't be changed just on the switch, or just in the way back" {
  var committer = on_trial("port[1]/acl new", acl_switch())
  Hardware.switch.change("acl[old]/rule[10]/action deny")
  expect committer.refusal_of("acl[old]/rule[10]/action {each("permit", "deny")}")
    == refusal_to_alter("acl[old]")
}

test "a commit can change the list that the trial moved a port to, or use the one that it left" {
  var committer = on_trial("port[1]/acl new", acl_switch())
  expect commit_to_stay(edit committer, "acl[new]/rule[20]\nacl[new]/rule[20]/action deny").size
    == 2
  expect commit_to_stay(edit committer, "port[2]/acl old\n{old_acl}") == ["port[2]/acl old"]
  expect committer.cancel(running()) == all_back(:cancelled, later_commits: 2)
  expect calls() == ["port[1]/acl old"]
  expect Hardware.switch.lines.has("acl[old]/rule[10]/action permit")
}

test "a commit can't change a policy that the trial left, but can empty the list behind it" {
  others = "acl[a]\npolicy[p]\npolicy[p]/acl a\npolicy[q]\nport[1]\nport[1]/policy p"
  var committer = on_trial(
    "port[1]/policy q",
    acl_switch("{others}\nacl[a]/rule[10]\nacl[a]/rule[10]/action permit"),
  )
  expect committer.refusal_of("no policy[p]/acl") == refusal_to_alter("policy[p]")
  expect commit_to_stay(edit committer, "no acl[a]/rule[10]")
    == ["no acl[a]/rule[10]/action", "no acl[a]/rule[10]"]

  expect committer.cancel(running()) == all_back(:cancelled, later_commits: 1)
  expect calls() == ["port[1]/policy p"] and Hardware.switch.has_just(others)
}

// An entry that the trial altered

test "a commit can't put a port on a list that the trial filled, even with no step" {
  var committer = on_trial("acl[spare]/rule[10]\nacl[spare]/rule[10]/action permit", acl_switch())
  if each(false, true) { Hardware.switch.change("port[2]/acl spare") }
  expect committer.refusal_of("port[2]/acl spare") == refusal_to_use("acl[spare]")
}

test "a commit can't put a port on a list that the trial emptied, so that's refilled first" {
  var committer = on_trial("port[1]/acl new\nno acl[old]/rule[10]", acl_switch())
  expect committer.refusal_of("port[2]/acl old") == refusal_to_use("acl[old]")

  Hardware.switch.answers[0] = :refused(5)
  expect committer.cancel(running()).restoration is :partial(_)
  expect calls() == ["acl[old]/rule[10]"] and Hardware.switch.lines.has("port[1]/acl new")
}

test "an entry that the trial altered can come to refer to itself, but no other can refer to it" {
  var committer = on_trial("port[1]/speed 100", acl_switch("port[1]\nport[2]"))
  expect committer.refusal_of("port[2]/peer 1") == refusal_to_use("port[1]")
  expect commit_to_stay(edit committer, "port[1]/peer 1") == ["port[1]/peer 1"]

  expect committer.cancel(running()) == all_back(:cancelled, later_commits: 1)
  expect calls() == ["no port[1]/speed"]
  expect Hardware.switch.has_just("port[1]\nport[1]/peer 1\nport[2]")
}

// Several clashes at once

test "a commit is refused for a path, then for a lack, then for a required setting, and then an entry" {
  var committer = on_trial(
    "stp false\nno port[1]",
    acl_switch("{acls}\nstp true\nport[1]\nport[1]/acl old\nport[1]/cost 4"),
  )
  expect committer.refusal_of("no acl[old]\nport[3]\nstp false")
    == "Nothing was done, because stp is on trial."
  expect committer.refusal_of("no acl[old]\nport[3]") == """
    Nothing was done, because going back from the trial would then break these settings:
      port[1]/acl: it needs acl[old] to exist
    """
  expect committer.refusal_of("no acl[old]/rule[10]\nport[3]")
    .ends_with("missing:\n  port[3]/cost: it's required")
}

test "a commit that alters one entry and starts using another is only refused for the first" {
  var committer = on_trial(
    "port[1]/acl new\nacl[spare]/rule[10]\nacl[spare]/rule[10]/action permit",
    acl_switch(),
  )
  expect committer.refusal_of("port[2]/acl spare\nacl[old]/rule[10]/action deny")
    == refusal_to_alter("acl[old]")
}
