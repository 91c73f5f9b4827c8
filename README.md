# switchset

A library for a switch daemon in C. It checks a batch of network switch settings as a whole, plans
steps in an order that works, and undoes them if one fails. A commit can be made on trial, so that
the switch goes back unless she confirms it. The command line, saved files and hardware stay with
the daemon.

## Try it
This builds the library and demo/, a small daemon with a simulated switch.

    stet release --lib c switchset.stet -o dist/c
    cc -O2 -iquote dist/c demo/*.c dist/c/switchset_rt.c dist/c/libswitchset.a -pthread -o dist/switchd

Here she replaces VLAN 10 with VLAN 20. `refuse N` makes the Nth call to the hardware fail, so the
last step fails, and then so does one undo.

    dist/switchd demo/office.conf <<'END'
    delete vlan[10]
    set port[1]/vlan 20
    delete port[2]/tagged[10]
    set vlan[20]
    plan
    refuse 5
    refuse 8
    commit
    END

```text
Committed 10 steps.
1. create vlan[20]
2. change port[1]/vlan from 10 to 20
3. delete port[2]/tagged[10]
4. unset vlan[10]/name, which was staff
5. delete vlan[10]
Step 5 (delete vlan[10]) failed with code 5. Everything is back as it was, except:
  Step 2 (change port[1]/vlan from 10 to 20) is still in effect: its undo was refused with code 5.
  Step 1 (create vlan[20]) is still in effect: step 2 can't work without it.
```
The first line is from loading the saved file. `help` lists the commands. After a line that the demo
doesn't understand, or a trial that's refused for its limit, `commit` is refused until her edits are
forgotten, as by `discard` or a trial whose steps are all made. `save` writes nothing, and names each
setting at fault, if the demo couldn't start from the file.

Here she makes the same change on trial, and never confirms it. `wait` moves a simulated clock on,
and checks. One undo is refused, so the next check tries again.

    dist/switchd demo/office.conf <<'END'
    delete vlan[10]
    set port[1]/vlan 20
    delete port[2]/tagged[10]
    set vlan[20]
    plan
    trial 60
    refuse 4
    wait 60
    wait 1
    END

After the plan, that prints:
```text
Committed 5 steps.
This is a trial. The switch goes back unless it's confirmed within 60 seconds.
Going back because the time ran out. Everything is back as it was, except:
  port[1]/vlan isn't back (it was 10): its undo was refused with code 5.
  vlan[20] isn't back (it wasn't there): it's needed as it is until port[1]/vlan is back.
The trial is still open, and each check will try again.
Going back because the time ran out. Everything is back as it was.
```
She could have typed `confirm`, `cancel` or `abandon`. `restart` has the daemon forget everything
but the hardware and the trial's record.

She can commit other settings during a trial, and they stay however it ends.

    dist/switchd demo/office.conf <<'END'
    delete vlan[10]
    set port[1]/vlan 20
    delete port[2]/tagged[10]
    set vlan[20]
    plan
    trial 60
    set system/hostname depot
    plan
    commit
    wait 60
    END

Once the trial has begun, that prints:
```text
1. change system/hostname from annex to depot
Committed 1 step.
This commit stays, whatever becomes of the trial.
Going back because the time ran out. Everything is back as it was.
The later commit was kept.
```

## Calling it
Every name begins with `switchset_`. dist/c/switchset.h documents each, and demo/daemon.c uses them
in this order. Free each result, even a `Denial`, with its `drop_` function.

| Call | What it does |
|-|-|
| `Schema_new(nodes)` | Checks the schema's tree. |
| `Committer_new(record)` | Makes the daemon's one committer, with any trial's record that it found. |
| `Running_new(schema, settings)` | Checks and copies the running settings. |
| `Plan_new(running, edits)` | Gives a plan, or complaints that each name a setting (`Complaint_message`). |
| `Plan_planned_steps(plan)` | Gives the steps to show her (`Step_description`). |
| `Committer_commit(plan, now)` | Calls the daemon's `Hardware_apply` for each step, and rolls back if one fails. |
| `report_commit(plan, made)` | Puts the outcome into words, and during a trial, says whether the commit stays. |

The daemon has three duties, and those under Trials.
- **Define `Hardware_apply`, and answer truthfully:** `done`, `refused` if nothing changed, or
  `unsure`, as after a timeout. An unsure step is undone too, so a request for what's so already
  should be `done`.
- **Give a commit the running settings as they are then.** If they've changed since the plan was
  made, it does nothing. The library never updates a `Running`, so make a new one after each commit.
- **Run one commit at a time.** With several threads, hold a lock from reading `now` until it returns.

A failed rollback can leave a required setting missing, and a file with those settings wouldn't load.
`Plan_new` with no edits names each, so call that before saving.

## Trials
| Call | What it does |
|-|-|
| `Committer_start_trial(plan, now, seconds)` | Has the daemon keep a record, and then commits. The limit is 1 to 86,400 seconds from the last step. |
| `Committer_confirm()` | Ends the trial, unless the time is up, a step has failed or going back has begun. |
| `Committer_abandon()` | Ends any open trial, and leaves the switch as it is. |
| `Committer_cancel(now)` | Goes back at once. |
| `Committer_check(now)` | Goes back if the time is up, the daemon has restarted, or anything was left. `Committer_is_due` says whether it would. |
| `report_trial`, `report_reversal`, `report_denial` | Put a trial's outcome, going back and a refused call into words. |

A trial is open until its record is dropped. A second one is refused until then.

Going back starts from the running settings as they are then, and restores all those from before the
trial, including any that something else has changed. Only the commits that stay are left in place.
It touches each setting that differs, once. Where the waits allow, it undoes the other changes first,
and then the trial's steps, latest first.

After a failed undo it goes on as a rollback does, and the trial stays open until a later try gets
everything back. A record that's cut short, damaged or doesn't fit the schema is refused, and nothing
is touched. She then has to abandon the trial before she can commit.

**Nothing goes back from running settings that break the schema,** as when something else has left a
port without its virtual network. `Running_new` refuses them and says which is at fault. The trial
stays open, and its time still runs out, but no cancel or check can be made until they're mended.

The daemon has these duties too. demo/board.c simulates the first two.
- **Define `Storage_keep` and `Storage_drop`.** Only answer `done` once the change would last through
  a power cut, and `refused` if nothing changed. So keep a record by syncing a new file and renaming
  it over any old one, which also leaves one of the two whole if the daemon dies. A daemon that
  can't tell, as after a failed sync of the folder, should exit and not answer.
- **Define `Uptime_milliseconds`,** by a clock that nobody sets.
- **At each start, give `Committer_new` the record, and check at once,** before loading any saved
  file. If there's a record that can't be read, give it an empty one, and not none. Start again in
  the same way if `switchset_TRY` stops a call that changes the committer.
- **Check every second or so,** whether or not she's connected. The library has no timer.
- **Read `now` back from the hardware,** so that it's right after a crash or an `unsure` answer. The
  lock for commits has to cover every call of the committer.
- **Don't save the settings while `Committer_is_trial_open`.**

## Commits during a trial
While she could still confirm a trial, `Committer_commit` goes ahead, and the trial's limit doesn't
move. A commit **changes** each setting that her edits would alter, either on the switch or in what
going back restores, and a removal reaches all that's in its entry in both. So it can change a setting
with no step, as when she asks again for what a failed commit left in effect.

A stale plan is called stale first. Otherwise a commit is refused, and touches nothing, for the first
of these that applies.
- **It changes a path that one of the trial's steps has.** She's told the first in its plan, or if
  that has none, another that it changes.
- **The trial couldn't go back if it stayed,** because a setting would lack what it depends on. That's
  so if it puts a port on a virtual network that the trial created, or deletes one that the trial
  moved a port off. She's told which settings, and what they'd lack.
- **Going back would leave a required setting missing** that it otherwise wouldn't. That's so if the
  trial turned a feature off, and she adds a port without that feature's settings. She's told each.
- **It changes anything inside an entry that one of the trial's steps stopped referring to,** even if
  others still use that entry. Going back could put a port on an access list that she'd emptied.
- **It makes a reference to an entry that one of the trial's steps is inside.** Going back could empty
  an access list that she'd put a port on.

For those last two she's told the entry, and **only direct references count.** If the trial moves a
port off a policy that refers to an access list, a commit can still change that list.

After its last step, the daemon gets a new record in place of the old one. Once that's kept, the
commit's `fate` is `stays`. Going back then treats each setting that it changed as if it had been that
way before the trial, and the latest commit wins. If the record isn't kept, the fate is `goes_back`.
Its steps are then undone like any change that something else made, as are a failed commit's
leftovers, unless a later commit asks for them. One that changes something counts as a later commit
that was kept, even with no steps.

This version reads an earlier one's record. One from before commits could stay takes any of this
one's for damaged, so end a trial before you downgrade.

## Schemas
A schema is a tree of groups, lists and settings, as in demo/schema.c. A path such as
`port[Gi1/0/1]/tagged[20]` names a setting or a list's entry. Keys and values are flags, numbers,
text or choices. They go in as she'd type them, and reach the hardware with their types.

| To say | Write |
|-|-|
| A port's VLAN has to exist | `refers_to` a list, on a setting or on a list's keys |
| Only a trunk has tagged VLANs | `needs`, which names another setting and the values that it may have |
| An access port has to have a VLAN | `is_required`, which applies wherever the setting's `needs` hold |

Whatever is in an entry also depends on the entry. There's no way to say that values have to be
unique, or that a table can fill up. If the hardware refuses a step for that, it's rolled back.

## Entries in use
An entry is in use if something outside it refers to it, by a value or by a key.

- An entry **comes into use** if it's in use in the proposed settings and not in the running ones,
  whether or not it exists already. Each step that makes such a reference waits for every step
  inside the entry, at any depth.
- An entry **goes out of use** if it's in use in the running settings and not in the proposed ones,
  whether or not it's deleted. Every step inside it waits for each step that ends such a reference.

So if she moves a port to a new access list, the plan finishes the new list, moves the port, and
only then takes the old one apart. These waits count as dependencies do. What a step waits for is
moved ahead of it, and otherwise her order is kept. A rollback doesn't undo a step that a leftover
waits for, even a leftover that's in doubt, and reports that step too.

The rule has two limits, where an entry can still be used half made.
- **Circles.** The waits can form a circle, alone or with the dependencies, as when two new entries
  refer to each other. The proposal is still planned. Each of these waits that lies on a circle is
  given up, and no other. A dependency is never given up.
- **Entries that stay in use.** One that's in use both before and after is edited in place, even if
  its users are different. To avoid that, she can write a new entry and move the users to it.

## What's proved
The proofs take it as given what each setting depends on and refers to, which required ones are
missing, and which steps are on a circle together. Working those out is only tested. They also go by
the daemon's answers, and suppose that nothing else changes the switch during a commit or while it's
going back.

### Plans and commits
- **Planning never touches the hardware,** and no plan leads to settings in which one lacks something
  that it depends on.
- **The running settings are copied as the daemon gave them,** with none lost, changed or added.
- **A plan leads to what she asked for.** The last edit that reaches a setting decides it, with the
  value as she spelled it. A removal reaches all that's in its entry, at any depth. Every other
  setting is left as it was.
- **Edits that fit the schema are only refused if a setting is at fault.** Each complaint is then
  true, and each setting at fault gets one, unless all that it lacks is a missing required setting.
- **A plan has one step for each setting that differs,** and none for any other. The description of
  a step has its whole path and values.
- **The switch works at every moment of a commit.** No setting lacks what it depends on before,
  during or after any step or undo, whichever way the steps in doubt have gone. A commit makes the
  steps that she was shown, in order, and stops at the first failure. A required setting may be
  missing between steps.
- **Apart from circles, nothing uses an entry that's coming into use before it's finished,** or one
  that's going out of use once it's been touched. That's so before, during and after every step and
  undo, and in whatever a failed rollback leaves. A step only waits for what it depends on, and for
  what the rule above gives.
- **The outcome is the truth.** If it's committed, the switch has just the proposed settings, and if
  it's rolled back, just the old ones. Otherwise the leftovers are exactly the steps that may still
  be in effect, each with its true reason, and an undo is only skipped for the sake of a leftover.
- **A commit's report tells her its outcome.** It has a line for each leftover and no other, which
  names the step as she was shown it and says whether it's in doubt. It only says that everything is
  back, with no exceptions, after a full rollback. The report of a trial's own steps is only tested.
- **A stale plan touches nothing,** whether it's committed or put on trial. No other plan is called
  stale, and the setting that's named has changed. For a trial, those last two are only tested.

### Trials and going back
- **A trial touches nothing until its record is kept.** The daemon is asked to keep one just if no
  trial is open, the limit is in range and the plan isn't stale. With no trial open, an ordinary
  commit is never refused, and has no record.
- **A commit that's refused touches neither the hardware nor the record.**
- **A commit only goes ahead during a trial if she could still confirm it,** and going back would
  accept the new record under the same schema. Unless it's stale, it's refused for a path just if it
  changes one that the record lists as on trial, and for the first in its plan if that has any. That
  the record lists just the trial's paths is only tested.
- **A commit that goes ahead leaves no more required settings missing** in what going back restores.
- **It changes nothing inside an entry that a setting on trial will refer to again,** and makes no
  reference to an entry that a setting on trial is inside. Only direct references from outside count.
- **No commit moves the trial's limit.** Even after one fails, she can confirm until the time is up.
- **She's told that a commit stays just if its new record was kept,** which is asked for once every
  step is made. That record gives each setting that her edits reach as she asked for it, with a
  step or without, and every other as the old record did. Going back goes by the last one kept.
- **A trial is open until its record is dropped.** That's only asked for when she confirms or
  abandons it, or when the rollback or going back has left nothing.
- **She can only confirm if every step was made, going back hasn't begun and there's time left,**
  counted from the last step. She's told that it's confirmed just if the record was dropped. No
  trial is open then, so no check or cancel touches the hardware. Nor does confirming or abandoning.
- **A cancel goes back, and so does every check once she can't confirm,** as after a start that
  found a record. No other check does, and a record that's refused touches nothing.
- **A trial's first record gives back each setting from before it,** spelled as it was, and no other,
  unless the record is damaged or the schema refuses it.
- **The switch works at every moment of going back,** in the same sense as in a commit, from any
  running settings that are accepted. Each call asks for a setting as the record has it, and is made
  at most once in a try, and only if the setting differs. A required setting can still be missing
  at the end if it was before the trial, or the schema has changed. The report doesn't mention it.
- **What's left after going back is the truth.** With no leftovers, the switch has just the record's
  settings. Otherwise they're exactly the settings that may not be back, each with its true reason.
  The report has a line that names each, and only says that everything is back if there are none.

## What's checked at run time
That each step comes after those that it waits for is checked as every plan is made. The search for
that order isn't proved. src/ordering.stet says why a valid proposal always has one, circles or not,
and that's tested. If it were wrong, `Plan_new` or going back would abort the process before it
touched the hardware.

## What's only tested
- Which schemas are accepted, what each setting depends on, and which required ones are missing.
- Which paths and values fit the schema, and the complaints about those that don't. Only the reading
  of one word as a given type is proved.
- Which running settings are accepted, and the complaints about them.
- Which waits lie on a circle, and so that no others are given up.
- That the steps follow the order of her edits, and the id and keys that go with a step's path.
- That she can plan again from whatever a failed rollback leaves.
- That going back takes other changes first, and then the trial's steps, latest first.
- That a record that's cut short or damaged is refused, which rests on its size and a CRC-64, and
  which records fit a schema.
- That a commit with none of the trial's paths is only refused for the other four reasons, the order
  of those, and the settings or the entry that it names. Whether she's told that it changed nothing.
- The cause that's given for going back, and whether the report says that later commits were kept or
  that the trial is still open.
- That the switch goes back, and a commit stays, wherever the daemon dies. The proofs are about one
  call at a time.
- That a commit, a trial or going back asks for no memory once it has touched the hardware, so that
  a shortage can't stop it half way. Elsewhere a shortage aborts the process, unless the call is in
  `switchset_TRY`.
- The rest of the wording of steps, complaints and reports, and all of demo/.

tests/ tries random schemas, edits and failures against a plain model. Those schemas have up to ten
nodes, of every type, with several conditions to a node and lists up to four deep. In its trials,
she commits, other things change the switch, the storage fails, and the daemon dies at any call.
test/mishaps.sh tries the demo with mistyped lines, and saves after each way that one commit can fail.
The other scripts run the rest of the C. That includes 48 ports that each carry 4,094 VLANs, which is 205,000
settings. Loading those, deleting them all and rolling back takes the demo 2 to 4 seconds and about
300 MB. It also moves 4,094 ports between two access lists of 9,999 rules.

test/largest_trial.sh deletes those 205,000 settings on trial and restarts. Going back takes the demo
under 2 seconds. It also deletes them in a commit that stays. Any commit during a trial rewrites and
checks the whole record, which adds a second or two at that size.

With no trial open, a commit has no record. If the daemon dies during one, nothing is undone.
