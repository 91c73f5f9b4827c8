// Replaces a saved file safely.
#ifndef FILES_H
#define FILES_H
#include <stdio.h>

// Replaces the file, behind any links, with what `print` writes. That takes one step, so a crash can't
// leave half of it. Returns NULL, or why it couldn't.
const char *replace_file(const char *path, void (*print)(FILE *out));

#endif
