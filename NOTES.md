# Notes

## Rules that must always hold
1. What's refused touches nothing. An invalid proposal never reaches the hardware, and the complaint
   points to the setting at fault. A commit that's refused touches neither the hardware nor the
   record.
2. The order works at every step of a commit, a rollback and going back. A virtual network exists
   before a port joins it, and is empty before it's deleted.
3. Apart from circles, nothing uses an entry that's coming into use before it's finished, or one
   that's going out of use once it's been touched. That's so at every step and undo, and in whatever
   a failed rollback leaves.
4. A valid proposal is never refused for want of an order, and never stops the daemon.
5. A commit makes exactly the steps that I was shown. They give the settings that I asked for, and
   touch nothing else.
6. After a failure, or a trial that I neither confirm nor abandon, either everything is back as it
   was, apart from the commits that stay, or I'm told exactly what isn't. For a trial, that's so
   wherever the daemon dies.
7. Once I'm told that a trial is confirmed, it's never undone. Once I'm told that a commit stays,
   going back undoes nothing that I asked for in it, even after a restart.
8. No later commit alters an entry that the trial moved something off, or starts using one that the
   trial altered.
9. A shortage of memory can't stop going back half way.
10. Whatever the demo saves, it can start from.

## Other rules

### Schemas and settings
- A schema is refused if its dependencies form a circle, or if a node depends on something inside a
  list that the node isn't in. A group's `needs` count as those of each list and setting in it, so
  an empty group's aren't checked.
- A number has one spelling, so 010 and +10 are refused. Text has to be UTF-8 with no control
  characters. A key can't be empty or have a `]`.
- The running settings may lack a required one while nothing depends on it, so that her next
  proposal can mend what a failed rollback left.

### Edits and complaints
- Creating an entry that's there, or removing what isn't, is accepted and changes nothing. A whole
  list or group can't be removed in one edit.
- Setting something inside an entry doesn't create the entry, so a mistyped key is refused.
- An edit that doesn't fit the schema refuses its batch, even if a later edit replaces it, and then
  only such edits get complaints.
- Otherwise each setting that lacks something in the result gets one complaint, for the first thing
  that it lacks. So deleting an entry that's in use names each setting that refers to it. A required
  setting that's missing gets its own complaint, and isn't held against those that depend on it.

### Steps and rollbacks
- If several edits set or remove a setting, its step takes the place of the last. Steps that are
  moved ahead keep her order among themselves.
- Before anything refers to an entry, the entry has each required setting that has no `needs`, and
  it keeps those until nothing does.
- A step's `waits_for` lists only its dependencies, and not its waits for an entry.
- Any change to the running settings makes a plan stale, even one that its steps don't touch.
- Each undo is tried once, latest step first. A rollback goes on after a failed undo, with every
  step that no leftover waits for.
- An outcome can be read with no more memory, though putting it into words takes some.

### Trials
- A trial's time is up at exactly its limit, and stays up. A clock that reads earlier than the
  trial's last step can't be trusted, so that counts as the time being up too.
- A plan with no steps can be put on trial. Going back then undoes only what something else changed.
- Going back takes, at each point, the first undo that has nothing left to wait for. So another
  change that has to wait for one of the trial's steps doesn't move that step ahead. A setting that
  no longer has the value that the trial gave it counts as another change.
- A later try at going back reports the first cause, unless the daemon has restarted since.
- A record doesn't fit the schema if its old settings or its steps don't. A daemon that hasn't
  restarted goes back by its own copy of the record, even if the stored one has been damaged.
- If a confirm or an abandon can't drop the record, the trial carries on as it was, and she can try
  again. If everything is back and it can't be dropped, each later check goes back again.

### Commits during a trial
- A commit that begins in time can stay, even if the trial's time runs out during its steps. It
  stays once its record is kept, even if the daemon dies before she's told.
- A commit that changes nothing gets a new record like any other, and she's told that going back
  will undo as much as before. Putting back what an earlier one changed counts as a change.
- A commit can rely on what something else changed only if it asks for that too.

### The demo
- It only commits a plan that it has shown, and stops if its output can't be written. It says so if
  a complaint is about the running settings.
- It forgets her edits once all the steps of a commit or a trial are made, and keeps them if a step
  fails. Going back leaves any new ones alone.
- A commit whose steps will go back with the trial counts as failed, though her edits are forgotten.
- It keeps her plan if that's refused for an open trial, a bad limit or a record that can't be kept,
  or if `commit` is held up. A `commit` that's held up says why, even if she has no plan.
- A line that it answers with its help wasn't understood, even `wait -1` or a line of spaces. Nor
  was a command with a zero byte.
- `refuse` and `timeout` count the calls of the next commit, trial or try at going back. They belong
  to the hardware, so they last through `restart`, which doesn't load the saved file.
- `save` follows links, and only replaces a plain file.
