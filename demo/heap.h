// Memory for the demo's own use. It exits if there's none left.
#ifndef HEAP_H
#define HEAP_H
#include <stddef.h>

// Returns the block, or exits if that's NULL.
void *or_exit(void *block);

// Returns the array with room for one more item. It doubles whenever the count is a power of two.
void *with_room(void *array, size_t count, size_t item_size);

#endif
