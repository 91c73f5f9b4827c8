# Notes

## Open questions
- **Does an entry's reference to itself count in rule 12?** It doesn't now, as with `port[1]/peer 1`,
  since an entry is only in use if something outside it refers to it.
- **Should the demo refuse `commit` after a `trial` that failed for any other reason than its limit?**
  It doesn't now. So if `trial 60` finds no plan or an open trial, or one of its steps fails, her edits
  are kept, and the `commit` that ends the next pasted batch makes them too.

## Rules that must always hold
1. An invalid proposal never touches the hardware, and the complaint points to the setting at fault.
2. The order works at every step, going forward and going back. A virtual network exists before a
   port joins it, and is empty before it's deleted.
3. A commit makes exactly the steps that I was shown. They give the settings that I asked for, and
   touch nothing else.
4. After a failure, either everything is back as it was, or I'm told exactly what couldn't be undone.
5. A valid proposal is never refused for want of an order, and never stops the daemon.
6. Apart from circles, nothing uses an entry that's coming into use before it's finished, or one
   that's going out of use once it's been touched. That's so at every step and undo, and in whatever
   a failed rollback leaves.
7. Unless I confirm or abandon a trial, the switch ends up just as it was before, apart from the
   commits that stay, or I'm told exactly what isn't back. That's so wherever the daemon dies.
8. Once I'm told that a trial is confirmed, it's never undone.
9. The order works at every step of going back, and a shortage of memory can't stop it half way.
10. Once I'm told that a commit stays, going back undoes nothing that I asked for in it, even after
    a restart.
11. A commit that's refused touches neither the hardware nor the record.
12. No later commit alters an entry that the trial moved something off, or starts using one that the
    trial altered.
13. Whatever the demo saves, it can start from.

## Other rules
- Edits take effect in turn, so the last edit of a path wins. One that doesn't fit the schema
  refuses its batch, even if a later edit replaces it. Dependencies and required settings are only
  checked in the result.
- Running settings that break the schema are refused, and the complaint says that it's about them.
  The exception is a required setting that's missing while nothing depends on it, which a failed
  rollback can cause and her next proposal can mend.
- Deleting an entry that's still in use, such as a virtual network, is refused. The complaint names
  each setting that refers to it.
- Removing an entry removes all that's in it. A whole list or group can't be removed in one edit.
- Creating an entry that's there, or removing what isn't, is accepted and changes nothing.
- Setting something inside an entry doesn't create the entry, so a mistyped key is refused.
- If any edit doesn't fit the schema, only those edits get complaints. Otherwise each setting that
  lacks something gets one, for the first thing that it lacks. A required setting that's missing
  gets a complaint of its own, and isn't held against the settings that depend on it.
- Steps follow the order of her edits, except that what a step waits for is moved ahead of it. The
  steps that are moved keep her order in the same way. If several edits set or remove a setting, its
  step takes the place of the last.
- A value is changed in one step, and no setting is touched twice. One that ends up as it was, even
  if it was removed and set again, isn't touched at all.
- Before anything refers to an entry, the entry has each required setting that has no `needs`, and
  it keeps those until nothing does. Otherwise a required setting may be missing between steps.
- A step's `waits_for` lists only its dependencies. A daemon needn't see the waits for an entry.
- Each undo is tried once, latest step first. A rollback goes on after a failed undo, with every
  step that no leftover waits for.
- Running out of memory in a report aborts the daemon, unless that's in `switchset_TRY`. The outcome
  itself can be read with no more memory.
- Any change to the running settings makes a plan stale, even one that its steps don't touch.
- A number has one spelling, so 010 and +10 are refused. Text has to be UTF-8 with no control
  characters. A key can't be empty or have a `]`.
- A schema is refused if its dependencies form a circle, or if a node depends on something inside a
  list that the node isn't in. A group's `needs` count as those of each list and setting in it, so
  an empty group's aren't checked.
- A trial's time is up at exactly its limit, and stays up. A clock that reads earlier than the trial's
  last step can't be trusted, so that counts as the time being up too.
- A plan with no steps can be put on trial. Going back then undoes only what something else changed.
- Going back takes, at each point, the first undo that has nothing left to wait for. So another change
  that has to wait for one of the trial's steps doesn't move that step ahead.
- A setting that no longer has the value that the trial gave it counts as another change.
- A later try at going back reports the first cause, unless the daemon has restarted since.
- A record doesn't fit the schema if its old settings or its steps don't. A daemon that hasn't
  restarted goes back by its own copy of the record, even if the stored one has been damaged.
- If a confirm or an abandon can't drop the record, the trial carries on as it was, and she can try
  again. If everything is back and it can't be dropped, each later check goes back again.
- A commit that begins in time can stay, even if the trial's time runs out during its steps. It stays
  once its record is kept, even if the daemon dies before she's told.
- During a trial, a commit that changes nothing gets a new record like any other, and she's told that
  going back will undo as much as before. Putting back what an earlier one changed counts as a change.
- A commit can rely on what something else changed only if it asks for that too.
- The demo only commits a plan that it has shown, and keeps her edits if the commit fails. It stops
  if its output can't be written.
- A line that the demo answers with its help wasn't understood, even `wait -1` or a line of spaces.
  Nor was a command with a zero byte. The refusal of `commit` that follows keeps her plan, and comes
  even if she has none.
- The demo keeps her plan if it's refused for an open trial, a bad limit or a record that can't be
  kept. It forgets her edits once a trial's steps are made, and going back leaves any new ones alone.
- If a commit's steps will go back with the trial, the demo forgets her edits and counts it as failed.
- The demo's `refuse` and `timeout` count the calls of the next commit, trial or try at going back.
  They belong to the hardware, so they last through `restart`, which doesn't load the saved file.
- The demo's `save` follows links and keeps a file's permissions. It only replaces a plain file.
