#define _GNU_SOURCE
#include "files.h"
#include <errno.h>
#include <stdbool.h>
#include <stdlib.h>
#include <string.h>
#include <sys/stat.h>
#include <unistd.h>
#include "heap.h"

static mode_t new_file_mode(void) {
  mode_t mask = umask(0);
  umask(mask);
  return 0666 & ~mask;
}

static const char *replace_plain_file(const char *path, void (*print)(FILE *out)) {
  struct stat old;
  bool exists = lstat(path, &old) == 0;
  if (exists && !S_ISREG(old.st_mode)) return "Not a plain file";

  char *draft;
  if (asprintf(&draft, "%s.XXXXXX", path) < 0) or_exit(NULL);
  int file = mkstemp(draft);
  FILE *out = file < 0 ? NULL : or_exit(fdopen(file, "w"));
  if (out) print(out);
  mode_t mode = exists ? old.st_mode & 0777 : new_file_mode();
  bool is_written = out && fflush(out) == 0 && !ferror(out) && fchmod(file, mode) == 0 && fsync(file) == 0;
  bool is_saved = out && fclose(out) == 0 && is_written && rename(draft, path) == 0;
  const char *reason = is_saved ? NULL : strerror(errno);
  if (out && !is_saved) unlink(draft);
  free(draft);
  return reason;
}

const char *replace_file(const char *path, void (*print)(FILE *out)) {
  char *behind_links = realpath(path, NULL);
  const char *reason = replace_plain_file(behind_links ? behind_links : path, print);
  free(behind_links);
  return reason;
}
