# switchset

A library for a switch daemon in C. It checks a batch of network switch settings as a whole, plans
steps in an order that works, and undoes them if one fails. The command line, saved files and
hardware stay with the daemon.

## Try it
This builds the library and demo/, a small daemon with a simulated switch.

    stet release --lib c switchset.stet -o dist/c
    cc -O2 -iquote dist/c demo/*.c dist/c/switchset_rt.c dist/c/libswitchset.a -pthread -o dist/switchd

Here she replaces VLAN 10 with VLAN 20. `refuse N` makes the Nth call to the hardware fail, so the
last step fails, and then so does one undo.

    dist/switchd demo/office.conf <<'END'
    delete vlan[10]
    set port[1]/vlan 20
    delete port[2]/tagged[10]
    set vlan[20]
    plan
    refuse 5
    refuse 8
    commit
    END

```text
Committed 10 steps.
1. create vlan[20]
2. change port[1]/vlan from 10 to 20
3. delete port[2]/tagged[10]
4. unset vlan[10]/name, which was staff
5. delete vlan[10]
Step 5 (delete vlan[10]) failed with code 5. Everything is back as it was, except:
  Step 2 (change port[1]/vlan from 10 to 20) is still in effect: its undo was refused with code 5.
  Step 1 (create vlan[20]) is still in effect: step 2 can't work without it.
```
The first line is from loading the saved file. `help` lists the commands.

## Calling it
Every name begins with `switchset_`. dist/c/switchset.h documents each, and demo/daemon.c uses them
in this order. Free each result with its `drop_` function.

| Call | What it does |
|-|-|
| `Schema_new(nodes)` | Checks the schema's tree. |
| `Running_new(schema, settings)` | Checks and copies the running settings. |
| `Plan_new(running, edits)` | Gives a plan, or complaints that each name a setting (`Complaint_message`). |
| `Plan_planned_steps(plan)` | Gives the steps to show her (`Step_description`). |
| `commit(plan, now)` | Calls the daemon's `Hardware_apply` for each step, and rolls back if one fails. |
| `report(plan, outcome)` | Puts the outcome into words. |

The daemon has three duties.
- **Define `Hardware_apply`, and answer truthfully:** `done`, `refused` if nothing changed, or
  `unsure`, as after a timeout. An unsure step is undone too, so a request for what's so already
  should be `done`.
- **Give `commit` the running settings as they are then.** If they've changed since the plan was
  made, it does nothing. The library never updates a `Running`, so make a new one after each commit.
- **Run one commit at a time.** With several threads, hold a lock from reading `now` until it returns.

## Schemas
A schema is a tree of groups, lists and settings, as in demo/schema.c. A path such as
`port[Gi1/0/1]/tagged[20]` names a setting or a list's entry. Keys and values are flags, numbers,
text or choices. They go in as she'd type them, and reach the hardware with their types.

| To say | Write |
|-|-|
| A port's VLAN has to exist | `refers_to` a list, on a setting or on a list's keys |
| Only a trunk has tagged VLANs | `needs`, which names another setting and the values that it may have |
| An access port has to have a VLAN | `is_required`, which applies wherever the setting's `needs` hold |

Whatever is in an entry also depends on the entry. There's no way to say that values have to be
unique, or that a table can fill up. If the hardware refuses a step for that, it's rolled back.

## Entries in use
An entry is in use if something outside it refers to it, by a value or by a key.

- An entry **comes into use** if it's in use in the proposed settings and not in the running ones,
  whether or not it exists already. Each step that makes such a reference waits for every step
  inside the entry, at any depth.
- An entry **goes out of use** if it's in use in the running settings and not in the proposed ones,
  whether or not it's deleted. Every step inside it waits for each step that ends such a reference.

So if she moves a port to a new access list, the plan finishes the new list, moves the port, and
only then takes the old one apart. These waits count as dependencies do. What a step waits for is
moved ahead of it, and otherwise her order is kept. A rollback doesn't undo a step that a leftover
waits for, even a leftover that's in doubt, and reports that step too.

The rule has two limits, where an entry can still be used half made.
- **Circles.** The waits can form a circle, alone or with the dependencies, as when two new entries
  refer to each other. The proposal is still planned. Each of these waits that lies on a circle is
  given up, and no other. A dependency is never given up.
- **Entries that stay in use.** One that's in use both before and after is edited in place, even if
  its users are different. To avoid that, she can write a new entry and move the users to it.

## What's proved
The proofs take it as given what each setting depends on and refers to, which required ones are
missing, and which steps are on a circle together. Working those out is only tested. They also go by
the daemon's answers, and suppose that nothing else changes the switch during a commit.

- **Planning never touches the hardware,** and no plan leads to settings in which one lacks something
  that it depends on.
- **The running settings are copied as the daemon gave them,** with none lost, changed or added.
- **A plan leads to what she asked for.** The last edit that reaches a setting decides it, with the
  value as she spelled it. A removal reaches all that's in its entry, at any depth. Every other
  setting is left as it was.
- **Edits that fit the schema are only refused if a setting is at fault.** Each complaint is then
  true, and each setting at fault gets one, unless all that it lacks is a missing required setting.
- **A plan has one step for each setting that differs,** and none for any other. The description of
  a step has its whole path and values.
- **The switch works at every moment of a commit.** No setting lacks what it depends on before,
  during or after any step or undo, whichever way the steps in doubt have gone. A commit makes the
  steps that she was shown, in order, and stops at the first failure. A required setting may be
  missing between steps.
- **Apart from circles, nothing uses an entry that's coming into use before it's finished,** or one
  that's going out of use once it's been touched. That's so before, during and after every step and
  undo, and in whatever a failed rollback leaves. A step only waits for what it depends on, and for
  what the rule above gives.
- **The outcome is the truth.** If it's committed, the switch has just the proposed settings, and if
  it's rolled back, just the old ones. Otherwise the leftovers are exactly the steps that may still
  be in effect, each with its true reason, and an undo is only skipped for the sake of a leftover.
- **The report tells her the outcome that it's given.** It has a line for each leftover and no other,
  which names the step as she was shown it and says whether it's in doubt. It only says that
  everything is back, with no exceptions, after a full rollback.
- **A stale plan touches nothing,** and no other plan is called stale. The setting that the outcome
  names has changed.

## What's checked at run time
That each step comes after those that it waits for is checked as every plan is made. The search for
that order isn't proved. src/ordering.stet says why a valid proposal always has one, circles or not,
and that's tested. If it were wrong, `Plan_new` would abort the process before any step.

## What's only tested
- Which schemas are accepted, what each setting depends on, and which required ones are missing.
- Which paths and values fit the schema, and the complaints about those that don't. Only the reading
  of one word as a given type is proved.
- Which running settings are accepted, and the complaints about them.
- Which waits lie on a circle, and so that no others are given up.
- That the steps follow the order of her edits, and the id and keys that go with a step's path.
- That she can plan again from whatever a failed rollback leaves.
- That a commit asks for no memory once it has touched the hardware, so that a shortage can't stop
  it half way. Elsewhere a shortage aborts the process, unless the call is in `switchset_TRY`.
- The rest of the wording of steps, complaints and reports, and all of demo/.

tests/ tries random schemas, edits and failures against a plain model. Those schemas have up to ten
nodes, of every type, with several conditions to a node and lists up to four deep. test/hosts.sh runs
the C. That includes 48 ports that each carry 4,094 VLANs, which is 205,000 settings. Loading those,
deleting them all and rolling back takes the demo 2 to 4 seconds and about 300 MB. It also moves
4,094 ports between two access lists of 9,999 rules.

The library keeps no journal. If the daemon dies during a commit, nothing is undone.
