# switchset

switchset is a library for the daemon that runs a network switch, and is called from C. An engineer
may be changing a switch that's hours away, where a change that's half made could cut her off. The
library checks her edits as a whole, plans their steps in an order that works, and undoes them if
one fails. She can also make a change on trial, so that the switch goes back unless she confirms it.
The command line, the saved files and the hardware stay with the daemon.

## Settings, paths and schemas
A switch's configuration is made of **settings**, such as its hostname, and **lists**, such as its
ports. Each **entry** of a list has a key, and can hold more settings and lists. A **path** names
one setting or entry. These lines say that virtual network (VLAN) 10 exists, and that port 1 is on
it.

    vlan[10]
    port[1]
    port[1]/mode access
    port[1]/vlan 10

The daemon describes its switch in a **schema**, which is a tree of lists, settings and the groups
that hold them. demo/schema.c has one. Keys and values are flags, numbers, text or choices, and a
key can have slashes, as in `port[Gi1/0/1]/tagged[20]`. They go in as she'd type them, and reach the
hardware with their types. Whatever is in an entry depends on that entry, and the schema gives the
other dependencies.

| To say | Write |
|-|-|
| A port's VLAN has to exist | `refers_to` a list, on a setting or on a list's keys |
| Only a trunk has tagged VLANs | `needs`, which names another setting and the values that it may have |
| An access port has to have a VLAN | `is_required`, which applies wherever the setting's `needs` hold |

The **running settings** are those that the switch has now. Each of her **edits** sets or removes
one path. The library turns a batch of edits into a **plan**, which has a **step** for each setting
or entry that will differ, or else refuses it with **complaints** that name the settings at fault. A
**commit** makes the steps. If one fails, a **rollback** undoes the earlier ones, and any that it
can't undo are its **leftovers**.

## Try it
You need `stet` and a C compiler. These commands build the library and the demo, which is a small
daemon with a simulated switch. The first also proves the library, which can take a few minutes.

    stet release --lib c switchset.stet -o dist/c
    cc -O2 -iquote dist/c demo/*.c dist/c/switchset_rt.c dist/c/libswitchset.a -pthread -o dist/switchd

The demo loads the saved file that it's given, which prints the first line of each example below. It
then reads commands, and `help` lists them. Here she replaces VLAN 10 with VLAN 20. Her edits
wouldn't work in the order that she types them, so the plan puts them in one that does.

```sh
dist/switchd demo/office.conf <<'END'
delete vlan[10]
set port[1]/vlan 20
delete port[2]/tagged[10]
set vlan[20]
plan
commit
END
```
```text
Committed 10 steps.
1. create vlan[20]
2. change port[1]/vlan from 10 to 20
3. delete port[2]/tagged[10]
4. unset vlan[10]/name, which was staff
5. delete vlan[10]
Committed 5 steps.
```

`refuse N` makes the Nth call to the hardware fail. Here the last step fails, and then so does one
undo, so she's told exactly what's left.

```sh
dist/switchd demo/office.conf <<'END'
set port[1]/vlan 20
set vlan[20]
set system/hostname depot
plan
refuse 3
refuse 4
commit
END
```
```text
Committed 10 steps.
1. create vlan[20]
2. change port[1]/vlan from 10 to 20
3. change system/hostname from annex to depot
Step 3 (change system/hostname from annex to depot) failed with code 5. Everything is back as it was, except:
  Step 2 (change port[1]/vlan from 10 to 20) is still in effect: its undo was refused with code 5.
  Step 1 (create vlan[20]) is still in effect: step 2 can't work without it.
```

Here she disables a port on trial, commits a new hostname meanwhile, and never confirms the trial.
`wait` moves a simulated clock on. When the time runs out, the port is enabled again and the
hostname stays.

```sh
dist/switchd demo/office.conf <<'END'
set port[1]/enabled false
plan
trial 60
set system/hostname depot
plan
commit
wait 60
END
```
```text
Committed 10 steps.
1. change port[1]/enabled from true to false
Committed 1 step.
This is a trial. The switch goes back unless it's confirmed within 60 seconds.
1. change system/hostname from annex to depot
Committed 1 step.
This commit stays, whatever becomes of the trial.
Going back because the time ran out. Everything is back as it was.
The later commit was kept.
```

In place of `wait`, she could have typed `confirm`, `cancel` or `abandon`. `restart` has the daemon
forget everything but the hardware and what it has stored about the trial.

The demo guards against two mishaps. After a line that it doesn't understand, or a trial that's
refused for its limit, it holds up `commit` until her edits are forgotten, as by `discard` or a
trial whose steps are all made. And if it couldn't start from the file, `save` writes nothing and
names each setting at fault.

## Calling it from C
Every name begins with `switchset_`, and dist/c/switchset.h documents each. demo/daemon.c is the
example to follow. A commit takes these calls, in this order. Free each result, even a `Denial`,
with its `drop_` function.

| Call | What it does |
|-|-|
| `Schema_new(nodes)` | Checks the schema's tree. |
| `Committer_new(record)` | Makes the daemon's one committer, with the record of any trial that was open. |
| `Running_new(schema, settings)` | Checks and copies the running settings. |
| `Plan_new(running, edits)` | Gives a plan, or complaints that each name a setting (`Complaint_message`). |
| `Plan_planned_steps(plan)` | Gives the steps to show her (`Step_description`). |
| `Committer_commit(plan, now)` | Calls the daemon's `Hardware_apply` for each step, and rolls back if one fails. |
| `report_commit(plan, made)` | Puts the outcome into words, and during a trial, says whether the commit stays. |

The daemon has three duties here, and more for trials.
- **Define `Hardware_apply`, and answer truthfully:** `done`, `refused` if nothing changed, or
  `unsure`, as after a timeout. An unsure step is **in doubt** and is undone too, so a request for
  what's so already should be `done`.
- **Give a commit the running settings as they are then.** If they've changed since the plan was
  made, the plan is **stale**, and the commit does nothing. The library never updates a `Running`,
  so make a new one after each commit.
- **Run one commit at a time.** With several threads, hold a lock from reading `now` until it
  returns.

A failed rollback can leave a required setting missing, and a file with those settings wouldn't
load. `Plan_new` with no edits names each, so call that before saving.

## The order of the steps
A step **waits** for the steps that it depends on, so a VLAN is created before a port joins it, and
is empty before it's deleted. What a step waits for is moved ahead of it, and otherwise her order is
kept.

Steps also wait so that no entry is used while it's half made. An entry is **in use** if something
outside it refers to it, by a value or by a key.

- An entry **comes into use** if it's in use in the proposed settings and not in the running ones,
  whether or not it exists already. Each step that makes such a reference waits for every step
  inside the entry, at any depth.
- An entry **goes out of use** if it's in use in the running settings and not in the proposed ones,
  whether or not it's deleted. Every step inside it waits for each step that ends such a reference.

So if she moves a port to a new access list, the plan finishes the new list, moves the port, and
only then takes the old one apart. A rollback doesn't undo a step that a leftover waits for, even a
leftover that's in doubt, and reports that step too.

## Trials
A **trial** is a commit that's undone unless she confirms it in time. That undoing is called **going
back**. Before the first step, the daemon stores a **record** of the old settings, so the switch can
go back even if the daemon restarts.

| Call | What it does |
|-|-|
| `Committer_start_trial(plan, now, seconds)` | Has the daemon keep a record, and then commits. The limit is 1 to 86,400 seconds from the last step. |
| `Committer_confirm()` | Ends the trial, unless the time is up, a step has failed or going back has begun. |
| `Committer_abandon()` | Ends any open trial, and leaves the switch as it is. |
| `Committer_cancel(now)` | Goes back at once. |
| `Committer_check(now)` | Goes back if the time is up, the daemon has restarted, or anything was left. `Committer_is_due` says whether it would. |
| `report_trial`, `report_reversal`, `report_denial` | Put a trial's outcome, going back and a refused call into words. |

A trial is open until its record is dropped. A second one is refused until then.

Going back starts from the running settings as they are then, and restores all those from before the
trial, including any that something else has changed. Only the commits that stay are left in place.
It touches each setting that differs, once. Where the waits allow, it undoes the other changes
first, and then the trial's steps, latest first.

After a failed undo it goes on as a rollback does, and the trial stays open until a later try gets
everything back. A record that's cut short, damaged or doesn't fit the schema is refused, and
nothing is touched. She then has to abandon the trial before she can commit.

The daemon has these duties too. demo/board.c simulates the first two.
- **Define `Storage_keep` and `Storage_drop`.** Only answer `done` once the change would last
  through a power cut, and `refused` if nothing changed. So keep a record by syncing a new file and
  renaming it over any old one, which also leaves one of the two whole if the daemon dies. A daemon
  that can't tell, as after a failed sync of the folder, should exit and not answer.
- **Define `Uptime_milliseconds`,** by a clock that nobody sets.
- **At each start, give `Committer_new` the record, and check at once,** before loading any saved
  file. If there's a record that can't be read, give it an empty one, and not none. Start again in
  the same way if `switchset_TRY` stops a call that changes the committer.
- **Check every second or so,** whether or not she's connected. The library has no timer.
- **Read `now` back from the hardware,** so that it's right after a crash or an `unsure` answer. The
  lock for commits has to cover every call of the committer.
- **Don't save the settings while `Committer_is_trial_open`.**

## Commits during a trial
While she could still confirm a trial, she can commit other settings, and they **stay** however it
ends. The trial's limit doesn't move.

A commit **changes** each setting that her edits would alter, either on the switch or in what going
back restores, and a removal reaches all that's in its entry in both. So it can change a setting
with no step, as when she asks again for what a failed commit left in effect.

A stale plan is called stale first. Otherwise a commit is refused, and touches nothing, for the
first of these that applies.
- **It changes a path that one of the trial's steps has.** She's told the first in its plan, or if
  that has none, another that it changes.
- **The trial couldn't go back if it stayed,** because a setting would lack what it depends on.
  That's so if it puts a port on a virtual network that the trial created, or deletes one that the
  trial moved a port off. She's told which settings, and what they'd lack.
- **Going back would leave a required setting missing** that it otherwise wouldn't. That's so if the
  trial turned a feature off, and she adds a port without that feature's settings. She's told each.
- **It changes anything inside an entry that one of the trial's steps stopped referring to,** even
  if others still use that entry. Going back could put a port on an access list that she'd emptied.
- **It makes a reference to an entry that one of the trial's steps is inside.** Going back could
  empty an access list that she'd put a port on.

For those last two, she's told the entry.

After its last step, the daemon gets a new record in place of the old one. Once that's kept, the
commit's `fate` is `stays`. Going back then treats each setting that it changed as if it had been
that way before the trial, and the latest commit wins. If the record isn't kept, the fate is
`goes_back`. Its steps are then undone like any change that something else made, as are a failed
commit's leftovers, unless a later commit asks for them. One that changes something counts as a
later commit that was kept, even with no steps.

## Limits
### Schemas and plans
- A schema can't say that values have to be unique, or that a table can fill up. If the hardware
  refuses a step for that, the commit is rolled back.
- Only direct references count, so an access list that's reached through a policy can be used half
  made. An entry's reference to itself, such as `port[1]/peer 1`, doesn't count at all.
- Waits can form a **circle**, as when two new entries refer to each other. The batch is still
  planned, but each wait for an entry that lies on a circle is given up, so that entry can be used
  half made. No other wait is given up, and nor is any dependency.
- An entry that's in use both before and after is edited in place, even if its users are different.
  To avoid that, she can write a new entry and move the users to it.
- With no trial open, a commit has no record. If the daemon dies during one, nothing is undone.

### Trials
- Nothing goes back from running settings that break the schema, as when something else has left a
  port without its VLAN. `Running_new` refuses them and says which is at fault. The trial stays open
  and its time still runs out, but no cancel or check can be made until they're mended.
- Where entries refer to each other, going back from part way can give up a wait that the trial
  kept.
- Going back can leave a required setting missing, if it was missing before the trial or the schema
  has changed. The report doesn't mention it.
- A trial can't end while its record can't be dropped, and no commit goes through once its time is
  up.
- This version reads an earlier one's record. A version from before commits could stay takes this
  one's records for damaged, so end any trial before you downgrade.

### Commits during a trial
- A commit that stays isn't saved, so a daemon that starts and then loads its saved file undoes it.
- A later commit can use up room in the hardware that going back needs.
- Only direct references from outside an entry count for a refusal too. If the trial moves a port
  off a policy that refers to an access list, a commit can still change that list.

### Memory and size
- A shortage of memory aborts the process, unless the call is in `switchset_TRY`.
- Going back can need more memory than starting the trial did.
- The largest settings that the demo can have are 48 ports that each carry 4,094 VLANs, which is
  205,000 settings. Loading those, deleting them all and rolling back takes it 2 to 4 seconds and
  about 300 MB. Going back from a trial that deletes them takes under 2 seconds.
- Any commit during a trial rewrites and checks the whole record, which adds a second or two at that
  size.

### The demo
- It loads a file that's cut short, if what's left is valid.
- Its `save` keeps a file's mode, but not its owner, group or ACL.
- If its output goes to a file, `save /dev/stdout` replaces that file.
- A `trial` that fails for any reason but its limit doesn't hold up `commit`. Her edits are kept, so
  the `commit` that ends her next batch makes them too, with no trial.

## What's proved
The library is written in Stet, whose compiler proves these rules for every input.

The proofs take it as given what each setting depends on and refers to, which required ones are
missing, and which steps are on a circle together. Working those out is only tested. They also go by
the daemon's answers, and suppose that nothing else changes the switch during a commit or while it's
going back.

### Plans and commits
- **Planning never touches the hardware,** and no plan leads to settings in which one lacks
  something that it depends on.
- **The running settings are copied as the daemon gave them,** with none lost, changed or added.
- **A plan leads to what she asked for.** The last edit that reaches a setting decides it, with the
  value as she spelled it. A removal reaches all that's in its entry, at any depth. Every other
  setting is left as it was.
- **Edits that fit the schema are only refused if a setting is at fault.** Each complaint is then
  true, and each setting at fault gets one, unless all that it lacks is a missing required setting.
- **A plan has one step for each setting that differs,** and none for any other. The description of
  a step has its whole path and values.
- **The switch works at every moment of a commit.** No setting lacks what it depends on before,
  during or after any step or undo, whichever way the steps in doubt have gone. A commit makes the
  steps that she was shown, in order, and stops at the first failure. A required setting may be
  missing between steps.
- **Apart from circles, nothing uses an entry that's coming into use before it's finished,** or one
  that's going out of use once it's been touched. That's so before, during and after every step and
  undo, and in whatever a failed rollback leaves. A step only waits for what it depends on, and for
  entries that come into use or go out of use.
- **The outcome is the truth.** If it's committed, the switch has just the proposed settings, and if
  it's rolled back, just the old ones. Otherwise the leftovers are exactly the steps that may still
  be in effect, each with its true reason, and an undo is only skipped for the sake of a leftover.
- **A commit's report tells her its outcome.** It has a line for each leftover and no other, which
  names the step as she was shown it and says whether it's in doubt. It only says that everything is
  back, with no exceptions, after a full rollback. The report of a trial's own steps is only tested.
- **A stale plan touches nothing,** whether it's committed or put on trial. No other plan is called
  stale, and the setting that's named has changed. For a trial, those last two are only tested.

### Trials and going back
- **A trial touches nothing until its record is kept.** The daemon is asked to keep one just if no
  trial is open, the limit is in range and the plan isn't stale. With no trial open, an ordinary
  commit is never refused, and has no record.
- **A commit that's refused touches neither the hardware nor the record.**
- **A commit only goes ahead during a trial if she could still confirm it,** and going back would
  accept the new record under the same schema. Unless it's stale, it's refused for a path just if it
  changes one that the record lists as on trial, and for the first in its plan if that has any. That
  the record lists just the trial's paths is only tested.
- **A commit that goes ahead leaves no more required settings missing** in what going back restores.
- **It changes nothing inside an entry that a setting on trial will refer to again,** and makes no
  reference to an entry that a setting on trial is inside. Only direct references from outside
  count.
- **No commit moves the trial's limit.** Even after one fails, she can confirm until the time is up.
- **She's told that a commit stays just if its new record was kept,** which is asked for once every
  step is made. That record gives each setting that her edits reach as she asked for it, with a
  step or without, and every other as the old record did. Going back goes by the last one kept.
- **A trial is open until its record is dropped.** That's only asked for when she confirms or
  abandons it, or when the rollback or going back has left nothing.
- **She can only confirm if every step was made, going back hasn't begun and there's time left,**
  counted from the last step. She's told that it's confirmed just if the record was dropped. No
  trial is open then, so no check or cancel touches the hardware. Nor does confirming or abandoning.
- **A cancel goes back, and so does every check once she can't confirm,** as after a start that
  found a record. No other check does, and a record that's refused touches nothing.
- **A trial's first record gives back each setting from before it,** spelled as it was, and no
  other, unless the record is damaged or the schema refuses it.
- **The switch works at every moment of going back,** in the same sense as in a commit, from any
  running settings that are accepted. Each call asks for a setting as the record has it, and is made
  at most once in a try, and only if the setting differs.
- **What's left after going back is the truth.** With no leftovers, the switch has just the record's
  settings. Otherwise they're exactly the settings that may not be back, each with its true reason.
  The report has a line that names each, and only says that everything is back if there are none.

## What's checked at run time
That each step comes after those that it waits for is checked as every plan is made. The search for
that order isn't proved. src/ordering.stet says why a valid proposal always has one, circles or not,
and that's tested. If it were wrong, `Plan_new` or going back would abort the process before it
touched the hardware.

## What's only tested
These are tested, and not proved.
- Which schemas are accepted, what each setting depends on, and which required ones are missing.
- Which paths and values fit the schema, and the complaints about those that don't. Only the reading
  of one word as a given type is proved.
- Which running settings are accepted, and the complaints about them.
- Which waits lie on a circle, and so that no others are given up.
- That the steps follow the order of her edits, and the id and keys that go with a step's path.
- That she can plan again from whatever a failed rollback leaves.
- That going back takes other changes first, and then the trial's steps, latest first.
- That a record that's cut short or damaged is refused, which rests on its size and a CRC-64, and
  which records fit a schema.
- That a commit with none of the trial's paths is only refused for the other four reasons, the order
  of those, and the settings or the entry that it names. Whether she's told that it changed nothing.
- The cause that's given for going back, and whether the report says that later commits were kept or
  that the trial is still open.
- That the switch goes back, and a commit stays, wherever the daemon dies. The proofs are about one
  call at a time.
- That a commit, a trial or going back asks for no memory once it has touched the hardware, so that
  a shortage can't stop it half way.
- The rest of the wording of steps, complaints and reports, and all of demo/.

## Working on it
`stet test` runs the quick tests. Before a change lands, `stet prove --thorough` and
`stet test --thorough --scripts` have to pass. NOTES.md has the rules that must always hold, and the
finer ones that this page leaves out.

- **src/** has the library, with each module's tests beside it. Start with plan.stet, commit.stet
  and trial.stet.
- **tests/** tries random schemas, edits and failures against a plain model. Those schemas have up
  to ten nodes, of every type, with several conditions to a node and lists up to four deep. In its
  trials, she commits, other things change the switch, the storage fails, and the daemon dies at any
  call.
- **demo/** has the daemon. daemon.c calls the library, main.c reads the commands, and hardware.c
  and board.c simulate the switch, its clock and its storage.
- **test/** has a script for each subject that needs C. They run the examples on this page, sessions
  with the demo, mistyped lines, saves after each way that one commit can fail, and the largest
  settings. One also moves 4,094 ports between two access lists of 9,999 rules.
