// The record is in memory, as the simulated switch is. A real daemon would sync it to a file.
#include "board.h"
#include <errno.h>
#include <stdlib.h>
#include <string.h>

static int64_t milliseconds;
static uint8_t *record;
static size_t record_size;

int64_t switchset_Uptime_milliseconds(void) { return milliseconds; }

bool board_wait(int64_t seconds) {
  if (seconds < 0 || seconds > (INT64_MAX - milliseconds) / 1000) return false;
  milliseconds += seconds * 1000;
  return true;
}

switchset_Stored switchset_Storage_keep(switchset_Bytes given) {
  uint8_t *room = realloc(record, given.size);
  if (!room) return (switchset_Stored){.kind = switchset_Stored_refused, .refused = ENOMEM};
  record = memcpy(room, given.data, given.size);
  record_size = given.size;
  return (switchset_Stored){.kind = switchset_Stored_done};
}

switchset_Stored switchset_Storage_drop(void) {
  free(record);
  record = NULL;
  return (switchset_Stored){.kind = switchset_Stored_done};
}

switchset_BytesOrNone board_record(void) { return (switchset_BytesOrNone){record != NULL, {record, record_size}}; }
