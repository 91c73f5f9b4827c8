// A simulated clock, and storage for one record that lasts through a restart. It defines
// switchset_Uptime_milliseconds, switchset_Storage_keep and switchset_Storage_drop for the library.
#ifndef BOARD_H
#define BOARD_H
#include "switchset.h"

// Returns false, and leaves the clock as it is, if it can't count that far.
bool board_wait(int64_t seconds);

// Returns the record if there is one. It lasts until it's replaced or dropped.
switchset_BytesOrNone board_record(void);

#endif
