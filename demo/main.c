// A small switch daemon. It reads commands from standard input, after it has applied the saved file
// that its argument names. It exits with 1 if any command failed. daemon.c has its calls of the library.
#define _GNU_SOURCE
#include <errno.h>
#include <stdlib.h>
#include <string.h>
#include "batch.h"
#include "board.h"
#include "daemon.h"
#include "files.h"
#include "hardware.h"

static const char help[] =
  "The commands are: set PATH [VALUE], delete PATH, plan, commit, discard, show, save FILE,\n"
  "trial SECONDS in place of commit, and then confirm, cancel or abandon. To simulate, there are\n"
  "wait SECONDS, restart, and to make the Nth hardware call of the next commit, trial or going back\n"
  "go wrong, refuse N or timeout N.";

// The line may have been one of her edits, or the trial that was meant to make them safe.
static bool not_understood(const char *advice) {
  batch_hold("an earlier line wasn't understood");
  puts(advice);
  return false;
}

static bool commit(void) {
  if (!batch_hold_reason()) return daemon_commit();
  printf("Nothing was done, because %s.\n", batch_hold_reason());
  puts("Type discard and give the edits again, or check the plan and put it on trial.");
  return false;
}

static bool save(const char *path) {
  if (!daemon_expect_savable()) return false;
  const char *reason = replace_file(path, hardware_print);
  if (reason) printf("Can't save %s: %s\n", path, reason);
  return !reason;
}

static bool restart(void) {
  daemon_stop();
  return daemon_start();
}

// A number that's too large is read as the largest, which no command takes.
static bool read_number(const char *word, int64_t *number) {
  char *end;
  *number = strtoll(word, &end, 10);
  return end > word && !*end;
}

static bool add_fault(const char *word, Fault fault) {
  int64_t call;
  if (!read_number(word, &call) || call < 1 || call > MAX_FAULT_CALL) return not_understood(help);
  hardware_add_fault(call, fault);
  return true;
}

static bool trial(const char *word) {
  int64_t seconds;
  return read_number(word, &seconds) ? daemon_start_trial(seconds) : not_understood(help);
}

static bool let_time_pass(const char *word) {
  int64_t seconds;
  return read_number(word, &seconds) && board_wait(seconds) ? daemon_check() : not_understood(help);
}

static const char *after(const char *prefix, const char *line) {
  return strncmp(line, prefix, strlen(prefix)) == 0 ? line + strlen(prefix) : NULL;
}

static bool run_command(const char *line, size_t size) {
  const char *rest, *end = line + size;
  if ((rest = after("set ", line))) return daemon_edit(switchset_Edit_set, rest, end - rest);
  if ((rest = after("delete ", line))) return daemon_edit(switchset_Edit_remove, rest, end - rest);
  if (strlen(line) < size) return not_understood("A command can't have a zero byte.");
  if ((rest = after("save ", line))) return save(rest);
  if ((rest = after("refuse ", line))) return add_fault(rest, REFUSE);
  if ((rest = after("timeout ", line))) return add_fault(rest, TIME_OUT);
  if ((rest = after("trial ", line))) return trial(rest);
  if ((rest = after("wait ", line))) return let_time_pass(rest);
  if (strcmp(line, "plan") == 0) return daemon_show_plan();
  if (strcmp(line, "commit") == 0) return commit();
  if (strcmp(line, "confirm") == 0) return daemon_confirm();
  if (strcmp(line, "abandon") == 0) return daemon_abandon();
  if (strcmp(line, "cancel") == 0) return daemon_cancel();
  if (strcmp(line, "restart") == 0) return restart();
  if (strcmp(line, "discard") == 0) return daemon_discard();
  if (strcmp(line, "show") == 0) hardware_print(stdout);
  else if (strcmp(line, "help") == 0) puts(help);
  else return not_understood(help);
  return true;
}

static bool flush_output(void) { return fflush(stdout) == 0 && !ferror(stdout); }

// Returns whether the whole input was read, and each line that isn't empty was handled. It stops if
// any output is lost, since the next line may commit a plan that she hasn't seen.
static bool each_line(FILE *in, bool (*handle)(const char *line, size_t size)) {
  char *line = NULL;
  size_t capacity = 0;
  bool is_ok = true;
  ssize_t size;
  while (flush_output() && (size = getline(&line, &capacity, in)) > 0) {
    if (line[size - 1] == '\n') line[--size] = '\0';
    if (size > 0 && !handle(line, size)) is_ok = false;
  }
  free(line);
  return is_ok && !ferror(in) && !ferror(stdout);
}

static bool add_saved_setting(const char *line, size_t size) { return daemon_edit(switchset_Edit_set, line, size); }

// A saved file is one more batch of edits, to a switch that has just been turned on.
static bool load(const char *path) {
  FILE *in = fopen(path, "r");
  bool is_read = in && each_line(in, add_saved_setting);
  if (!is_read) printf("Can't read %s: %s\n", path, strerror(errno));
  if (in) fclose(in);
  return is_read && daemon_make_plan() && daemon_commit();
}

int main(int argc, char **argv) {
  if (!daemon_make_schema()) return 2;
  bool is_ok = daemon_start() && (argc < 2 || load(argv[1])) && each_line(stdin, run_command);
  if (!flush_output()) fputs("switchd: can't write its output\n", stderr);
  daemon_stop();
  daemon_drop_schema();
  return is_ok ? 0 : 1;
}
