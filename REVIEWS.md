# Reviews

## 2027-01-06, of 4d702ce
I found one bug, in the demo, and none in the library.

I tried a release build through the demo, and through a caller in C that takes any schema.
- About 78,000 random trials on 13,000 random schemas agreed with a model of my own. They had odd
  keys, refusals, timeouts, later commits, outside changes, records that weren't kept, and restarts.
  The model checks dependencies, outcomes and which commits are refused, but not entries in use.
- A record was refused at every cut and with each bit flipped. One from the version before read
  back. So did empty text and the smallest number.
- Moving 70,000 ports between two access lists of 30,000 settings took under 2 seconds to plan.
  Rolling back or going back with every undo refused took under 5.

### Bugs
**1. The demo's `save` can replace a good file with one that the demo can't start from.** Copy
demo/office.conf to my.conf, and give `switchd my.conf` these lines.

    set port[3]
    set port[3]/mode trunk
    plan
    refuse 2
    refuse 3
    commit
    save my.conf

- **The right answer:** what's saved can be loaded again, or else she's told at `save` and keeps her
  old file. Otherwise she only finds out at the next start, of a switch that's hours away.
- **What it did:** the commit rightly reported that `port[3]` was left. `save` then replaced the file
  and said nothing. The next `switchd my.conf` printed `Refused:` and `port[3]/mode: it's required`,
  loaded no setting, and exited with 1 before it read a command.

### For the owner to decide
I saw each of these. They follow from what README.md or NOTES.md says, apart from the last, but could
hurt her. "The trial" is README.md's batch on the office's settings.

1. **She can be told that a commit stays, and still lose one of its edits.** In the ticket's case 5,
   type `plan` and `commit` again after the failure. She's told "This commit stays, whatever becomes
   of the trial", with no warning. After `restart` she's told "The later commit was kept", but the
   hostname is `annex`, not `depot`. The same happens to `set port[1]/vlan 20` if it's committed with
   a new hostname during the trial. She's only warned if the whole commit has no steps.
2. **One bad setting stops all of going back, even if it has nothing to do with the trial.** Something
   else set a name to Hebrew text that ended in a right-to-left mark (U+200F), which isn't allowed.
   When the time ran out, nothing went back. If the trial has cut her off, she can't mend the name.
3. **Going back can empty an access list that a later commit put to use.** A trial adds the rules to
   an empty `acl[a]`, and a commit that stays puts a port on it. `cancel` removes the rules, leaves
   the port on the empty list, and says that everything is back.
4. **Going back can leave a required setting missing, and doesn't say so.** NOTES.md says that this
   can happen with two conditions, but one is enough. With `port/cost` required while `stp` is `true`,
   put `set stp false` on trial, commit `set port[3]`, and cancel. She's told that everything is back,
   and her next proposal is refused for `port[3]/cost`. Likewise, if the daemon restarts during a
   trial with a new required setting in its schema, going back removes that from the hardware.
5. **Some commits that the ticket lets through are refused.** During the trial,
   `set vlan[20]/name guests` is, though it has none of the trial's paths. So is a second try at
   creating and naming `vlan[30]`, if the first failed and left it without its name.
6. **The demo loads a saved file that's cut short, with no warning.** The first 48 bytes of
   demo/office.conf give a switch with no ports, and a VLAN named `sta`. Its own `save` never leaves
   such a file.
