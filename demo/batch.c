#include "batch.h"
#include <stdlib.h>
#include <string.h>
#include "heap.h"

// Each edit's path begins a block from malloc, which also holds its value.
static switchset_Edit *edits;
static size_t edit_count;

static const char *hold_reason;

static switchset_Bytes bytes(const char *data, size_t size) {
  return (switchset_Bytes){(const uint8_t *)data, size};
}

switchset_Setting setting_of(const char *line, size_t size) {
  const char *space = memchr(line, ' ', size);
  if (!space) return (switchset_Setting){bytes(line, size), bytes("", 0)};
  size_t path_size = space - line;
  return (switchset_Setting){bytes(line, path_size), bytes(space + 1, size - path_size - 1)};
}

// The library gets every byte, so that it can refuse a batch that has a zero in it.
void batch_add(uint8_t kind, const char *line, size_t size) {
  char *kept = memcpy(or_exit(malloc(size + 1)), line, size + 1);
  switchset_Edit edit = {.kind = kind};
  if (kind == switchset_Edit_set) edit.set = setting_of(kept, size);
  else edit.remove = bytes(kept, size);
  edits = with_room(edits, edit_count, sizeof *edits);
  edits[edit_count++] = edit;
}

switchset_EditSlice batch_edits(void) { return (switchset_EditSlice){edits, edit_count}; }

void batch_hold(const char *reason) { hold_reason = reason; }

const char *batch_hold_reason(void) { return hold_reason; }

void batch_clear(void) {
  while (edit_count > 0) {
    switchset_Edit edit = edits[--edit_count];
    free((void *)(edit.kind == switchset_Edit_set ? edit.set.path : edit.remove).data);
  }
  free(edits);
  edits = NULL;
  hold_reason = NULL;
}
