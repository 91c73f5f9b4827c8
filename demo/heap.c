#define _GNU_SOURCE
#include "heap.h"
#include <stdio.h>
#include <stdlib.h>

void *or_exit(void *block) {
  if (block) return block;
  perror("switchd");
  exit(2);
}

void *with_room(void *array, size_t count, size_t item_size) {
  return count & (count - 1) ? array : or_exit(reallocarray(array, 2 * count + 1, item_size));
}
