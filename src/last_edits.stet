// Proves that keeping just the last edits of each path gives what she asked for.

part of proposal

spec fn Batch.is_removed_after(self, path: Text, edit_number: Int) -> Bool {
  any removed, number in @removals { removes(removed, path) and number > edit_number }
}

// What the batch leaves at a path that had this, if `set` is its last edit to set that path.
spec fn Batch.leaves(self, path: Text, had: Item?, set: NumberedItem?) -> Item? {
  if set is some(last) and not @is_removed_after(path, last.edit_number) { return last.item }
  if @is_removed_after(path, -1) { none } else { had }
}

proof fn leaves_what_was_asked(
  batch: Batch,
  path: Text,
  edits: [Edit],
  before: Items,
  after: Items,
) {
  require batch.holds(edits)
  require after.get(path) == batch.leaves(path, before.get(path), batch.sets.get(path))
  claim is_as_asked(path, edits, before, after)
}
