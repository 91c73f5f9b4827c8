# Notes

## Open questions
The spec is a short brief, so these were decided here. The owner may want them otherwise.
- **Should a rollback go on after an undo fails?** It does, with every step that's still safe to
  undo. It leaves a step alone if something that's stuck depends on it, and reports that one too.
- **What if the running settings themselves break the schema?** They're refused, and the complaint
  says that it's about them, since no order can be trusted from there. The exception is a required
  setting that's missing while nothing depends on it, which a failed rollback can cause and her next
  proposal can mend. A setting depends on those that its `needs` name, and if it refers to an entry,
  on each required setting there that has no `needs`. So `acl[x]` is accepted without its action,
  but not while `port[1]/acl` is x. The complaint then names the port. No rollback leaves that.
- **Should deleting a virtual network move its ports out?** It doesn't. The proposal is refused, and
  the complaint names each port, since dropping a port unasked could cut her off.
- **Should an entry be whole for as long as anything refers to it?** Only its required settings with
  no `needs` are sure to be there. If she deletes `acl[old]`, points a port at `acl[new]` and then
  fills that in, the port uses each of them half made for a few steps, which could cut her off.
  She avoids that by editing in the other order. The plan could instead finish an entry first.
- **Should a later edit excuse one that doesn't fit the schema?** It doesn't. Setting a port's VLAN
  to 5000 and then to 10 is refused, and in the demo she has to discard all her edits. The library
  could instead ignore a bad value that's been replaced.
- **Should a commit survive the daemon's death?** There's no journal, so a crash leaves it half made,
  with no report. Running out of memory in `report` aborts the daemon too, unless that's in
  `switchset_TRY`. A daemon can save the steps beforehand, and read the outcome with no more memory.

## Rules that must always hold
1. An invalid proposal never touches the hardware, and the complaint points to the setting at fault.
2. The order works at every step, going forward and going back. A virtual network exists before a
   port joins it, and is empty before it's deleted.
3. A commit makes exactly the steps that I was shown. They give the settings that I asked for, and
   touch nothing else.
4. After a failure, either everything is back as it was, or I'm told exactly what couldn't be undone.
5. A valid proposal is never refused for want of an order.

## Other rules
- Edits take effect in turn, so the last edit of a path wins. Each has to fit the schema, but
  dependencies and required settings are only checked in their result.
- Removing an entry removes all that's in it. A whole list or group can't be removed in one edit.
- Creating an entry that's there, or removing what isn't, is accepted and changes nothing.
- Setting something inside an entry doesn't create the entry, so a mistyped key is refused.
- If any edit doesn't fit the schema, only those edits get complaints. Otherwise each setting that
  lacks something gets one, for the first thing that it lacks. A required setting that's missing
  gets a complaint of its own, and isn't held against the settings that depend on it.
- Steps follow the order of her edits, except that what a step needs is moved ahead of it. The steps
  that are moved keep her order in the same way. If several edits set or remove a setting, its step
  takes the place of the last.
- A value is changed in one step, and no setting is touched twice. One that ends up as it was, even
  if it was removed and set again, isn't touched at all.
- Before anything refers to an entry, the entry has each required setting that has no `needs`, and
  it keeps those until nothing does. Otherwise a required setting may be missing between steps.
- Each undo is tried once, latest step first.
- Any change to the running settings makes a plan stale, even one that its steps don't touch.
- A number has one spelling, so 010 and +10 are refused. Text has to be UTF-8 with no control
  characters. A key can't be empty or have a `]`.
- A schema is refused if its dependencies form a circle, or if a node depends on something inside a
  list that the node isn't in. A group's `needs` count as those of each list and setting in it, so
  an empty group's aren't checked.
- The demo only commits a plan that it has shown, and keeps her edits if the commit fails. It stops
  if its output can't be written, but goes on after a command that it doesn't know.
- The demo's `save` follows links and keeps a file's permissions. It only replaces a plain file.
