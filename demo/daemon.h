// The demo's commands that call the library. Each prints what she's told, and returns whether it worked.
#ifndef DAEMON_H
#define DAEMON_H
#include <stdbool.h>
#include <stddef.h>
#include <stdint.h>

// Checks the schema, which lasts until daemon_drop_schema.
bool daemon_make_schema(void);
void daemon_drop_schema(void);

// Starting goes back from any trial whose record is found. Stopping forgets all that isn't in the
// hardware or that record.
bool daemon_start(void);
void daemon_stop(void);

// These two change her batch, and forget any plan that she has been shown.
bool daemon_edit(uint8_t kind, const char *line, size_t size);
bool daemon_discard(void);

bool daemon_make_plan(void);
bool daemon_show_plan(void);

// These two make the steps of the last plan.
bool daemon_commit(void);
bool daemon_start_trial(int64_t seconds);

bool daemon_confirm(void);
bool daemon_abandon(void);
bool daemon_cancel(void);

// Goes back if that's due. A real daemon would call this every second or so.
bool daemon_check(void);

// Says why not, if the running settings mustn't be saved now.
bool daemon_expect_savable(void);

#endif
