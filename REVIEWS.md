# Reviews

## 2027-01-06, of 4d702ce
I found one bug, in the demo, and none in the library.

I tried a release build through the demo, and through a caller in C that takes any schema.
- About 78,000 random trials on 13,000 random schemas agreed with a model of my own. They had odd
  keys, refusals, timeouts, later commits, outside changes, records that weren't kept, and restarts.
  The model checks dependencies, outcomes and which commits are refused, but not entries in use.
- A record was refused at every cut and with each bit flipped. One from the version before read
  back. So did empty text and the smallest number.
- Moving 70,000 ports between two access lists of 30,000 settings took under 2 seconds to plan.
  Rolling back or going back with every undo refused took under 5.

### Bugs
**1. The demo's `save` can replace a good file with one that the demo can't start from.** Copy
demo/office.conf to my.conf, and give `switchd my.conf` these lines.

    set port[3]
    set port[3]/mode trunk
    plan
    refuse 2
    refuse 3
    commit
    save my.conf

- **The right answer:** what's saved can be loaded again, or else she's told at `save` and keeps her
  old file. Otherwise she only finds out at the next start, of a switch that's hours away.
- **What it did:** the commit rightly reported that `port[3]` was left. `save` then replaced the file
  and said nothing. The next `switchd my.conf` printed `Refused:` and `port[3]/mode: it's required`,
  loaded no setting, and exited with 1 before it read a command.

### For the owner to decide
I saw each of these. They follow from what README.md or NOTES.md says, apart from the last, but could
hurt her. "The trial" is README.md's batch on the office's settings.

1. **She can be told that a commit stays, and still lose one of its edits.** In the ticket's case 5,
   type `plan` and `commit` again after the failure. She's told "This commit stays, whatever becomes
   of the trial", with no warning. After `restart` she's told "The later commit was kept", but the
   hostname is `annex`, not `depot`. The same happens to `set port[1]/vlan 20` if it's committed with
   a new hostname during the trial. She's only warned if the whole commit has no steps.
2. **One bad setting stops all of going back, even if it has nothing to do with the trial.** Something
   else set a name to Hebrew text that ended in a right-to-left mark (U+200F), which isn't allowed.
   When the time ran out, nothing went back. If the trial has cut her off, she can't mend the name.
3. **Going back can empty an access list that a later commit put to use.** A trial adds the rules to
   an empty `acl[a]`, and a commit that stays puts a port on it. `cancel` removes the rules, leaves
   the port on the empty list, and says that everything is back.
4. **Going back can leave a required setting missing, and doesn't say so.** NOTES.md says that this
   can happen with two conditions, but one is enough. With `port/cost` required while `stp` is `true`,
   put `set stp false` on trial, commit `set port[3]`, and cancel. She's told that everything is back,
   and her next proposal is refused for `port[3]/cost`. Likewise, if the daemon restarts during a
   trial with a new required setting in its schema, going back removes that from the hardware.
5. **Some commits that the ticket lets through are refused.** During the trial,
   `set vlan[20]/name guests` is, though it has none of the trial's paths. So is a second try at
   creating and naming `vlan[30]`, if the first failed and left it without its name.
6. **The demo loads a saved file that's cut short, with no warning.** The first 48 bytes of
   demo/office.conf give a switch with no ports, and a VLAN named `sta`. Its own `save` never leaves
   such a file.

## 2027-01-06, of bcd7328
I looked where the review above didn't, and found one small bug in the demo, and none in the library.
The code hasn't changed since, so that review's bug is still open.

I tried a release build through the demo, and through callers of my own.
- **Entries in use:** about 150,000 random trials on 31,000 schemas with many references, with
  refusals, timeouts, and deaths both ways. Every state was checked against the trial's own waits.
  An entry was only used half made where the trial or going back had a circle (10, below).
- **Memory:** a trial, a later commit, a cancel, a check and a start each ran out at every allocation
  in turn, in `switchset_TRY`. None had changed the switch, and starting again put everything back.
- **Size:** 1.1 million settings, a circle of 200,000 entries, a schema of 11,000 nodes, lists 300
  deep and a 40 MB value. Planning and going back each took 4 seconds at most.
- Four threads planning at once, an empty record with a null pointer, and clocks at both ends of
  their range. In the demo, odd names through `save`, and files that are empty, doubled or CRLF.

### Bugs
**1. The demo's `save` changes who can read and write her file.** Run this as root.

    cp demo/office.conf my.conf && chown 1234:1234 my.conf && chmod 660 my.conf
    echo 'save my.conf' | dist/switchd demo/office.conf

- **The right answer:** the same people can use the file afterward, or she's told. NOTES.md says that
  `save` keeps a file's permissions.
- **What it did:** the file's owner and group became 0, with mode 660, which shuts out its old owner
  and group. It said nothing, and exited with 0. It also drops a file's ACL. One with
  `user:1234:rw-`, `group::---` and `mask::rw-` became a plain 660, so that user lost access, and the
  group that had none could read and write.

### For the owner to decide
I saw each of these, and they follow from README.md or NOTES.md. The numbers go on from the list above.

7. **A real start can undo a commit that stays.** README.md has the daemon check, and then load any
   saved file, but she can't save during a trial. After the commit of the ticket's case 1, I called
   the demo's `start` and `load` as its `main` does. It printed "The later commit was kept" and
   "Committed 1 step", and the hostname was `annex` again. The demo's `restart` skips the load.
8. **A commit that stays can use up the room that going back needs.** The hardware holds two VLANs,
   10 and 20. A trial moves port 1 to 20 and deletes 10, and she commits `vlan[30]`. No check can then
   create `vlan[10]` or move the port back. The report says so, but she may be cut off.
9. **Going back can put a port on an access list that a later commit emptied.** A trial moves port 1
   from `acl[old]` to `acl[new]`. `delete acl[old]` is refused, but deleting its only rule stays.
   `cancel` moves the port to the empty list, and says that everything is back. This mirrors 3.
10. **Going back can lose a wait that the trial had.** The trial of 9 also deletes the old rule, and
    the first undo is refused. Port 1 rightly stays on `acl[new]`. But if she has since committed
    `port[2]/acl old`, port 1 is moved to the empty list. Where entries refer to each other, a death
    or a failure part way can lose a wait too, even if the trial's plan had no circle.
11. **An access list that's reached through another entry can be used half made.** An unused
    `policy[p]` refers to an empty `acl[a]`, which therefore counts as in use. She sets
    `port[1]/policy p` and then writes the rules, and the port joins first. If she writes them first,
    a later step fails and the port's undo is refused, the rollback removes the rules from under it.
12. **A trial can start with too little memory to go back.** On test/full.awk's settings, planning
    `set port[1]/enabled false` and starting its trial took the library 265 MB, and going back 279.
    With 270 MB allowed, the trial began, and the daemon aborted when the time ran out, with nothing
    undone. So did a restart. With 20 required settings to a VLAN, a whole run took 2 GB, not 0.4.
13. **A mistyped `trial` can end in a commit for good.** Paste `set port[1]/enabled false`, `plan`,
    `trial 60s`, `set system/hostname depot`, `plan` and `commit`. The demo prints its help for the
    third line, goes on, and commits both edits with no trial.
14. **If the storage turns read-only during a trial, she can't commit once it has gone back.** The
    record can't be dropped, so even `abandon` is refused, and each check undoes any change by hand.
15. **`save /dev/stdout` replaces the demo's log,** if its output is appended to a file. The old log is
    lost, and later plans are committed though nobody can see them. It exits with 0.
