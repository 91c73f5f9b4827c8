// Her edits so far, as the library takes them.
#ifndef BATCH_H
#define BATCH_H
#include "switchset.h"

// Splits "PATH VALUE" at its first space. The setting borrows the line.
switchset_Setting setting_of(const char *line, size_t size);

// Copies an edit from a line, which is "PATH VALUE" for switchset_Edit_set, and otherwise a path.
void batch_add(uint8_t kind, const char *line, size_t size);

// Returns the edits, which last until the batch changes.
switchset_EditSlice batch_edits(void);

// Holds up `commit` until the batch is cleared, because it may not be what she meant to make for good.
void batch_hold(const char *reason);

// Returns NULL if it isn't held up.
const char *batch_hold_reason(void);

void batch_clear(void);

#endif
