// A small switch daemon that calls the library. It reads commands from standard input, after it has
// applied the saved file that its argument names. It exits with 1 if any command failed.
#define _GNU_SOURCE
#include <errno.h>
#include <stdlib.h>
#include <string.h>
#include <sys/stat.h>
#include <unistd.h>
#include "board.h"
#include "hardware.h"
#include "schema.h"

static const char help[] =
  "The commands are: set PATH [VALUE], delete PATH, plan, commit, discard, show, save FILE,\n"
  "trial SECONDS in place of commit, and then confirm, cancel or abandon. To simulate, there are\n"
  "wait SECONDS, restart, and to make the Nth hardware call of the next commit, trial or going back\n"
  "go wrong, refuse N or timeout N.";

static switchset_Schema schema;
static switchset_Committer committer;

// Her edits so far. Each one's path begins a block from malloc, which also holds its value.
static switchset_Edit *edits;
static size_t edit_count;

// Why `commit` is held up until her edits are forgotten, or NULL if it isn't.
static const char *hold_reason;

// The plan that she has been shown, until she edits again.
static switchset_Plan plan;
static bool has_plan;

static void *or_exit(void *block) {
  if (block) return block;
  perror("switchd");
  exit(2);
}

// Returns the array with room for one more item. It doubles whenever the count is a power of two.
static void *with_room(void *array, size_t count, size_t item_size) {
  return count & (count - 1) ? array : or_exit(reallocarray(array, 2 * count + 1, item_size));
}

static switchset_Bytes bytes(const char *data, size_t size) {
  return (switchset_Bytes){(const uint8_t *)data, size};
}

// Splits "PATH VALUE" at its first space.
static switchset_Setting setting_of(const char *line, size_t size) {
  const char *space = memchr(line, ' ', size);
  if (!space) return (switchset_Setting){bytes(line, size), bytes("", 0)};
  size_t path_size = space - line;
  return (switchset_Setting){bytes(line, path_size), bytes(space + 1, size - path_size - 1)};
}

static void print_line(switchset_Text text) {
  fwrite(text.data, 1, text.size, stdout);
  putchar('\n');
  switchset_drop_Text(&text);
}

static void print_refusal(const char *heading, switchset_Refusal refusal) {
  puts(heading);
  for (size_t i = 0; i < refusal.complaints.size; i++) {
    printf("  ");
    print_line(switchset_Complaint_message(&refusal.complaints.data[i]));
  }
  switchset_drop_Refusal(&refusal);
}

// The running settings are read back from the hardware, so they're right even after a timeout.
static bool read_running(switchset_Running *running) {
  char *text;
  size_t size, count = 0;
  FILE *out = or_exit(open_memstream(&text, &size));
  hardware_print(out);
  if (fclose(out) != 0) or_exit(NULL);

  switchset_Setting *settings = NULL;
  for (char *line = strtok(text, "\n"); line; line = strtok(NULL, "\n")) {
    settings = with_room(settings, count, sizeof *settings);
    settings[count++] = setting_of(line, strlen(line));
  }

  switchset_RunningOrRefusal read = switchset_Running_new(&schema, (switchset_SettingSlice){settings, count});
  free(settings);
  free(text);
  if (read.kind == switchset_RunningOrRefusal_ok) *running = read.ok;
  else print_refusal("The running settings don't fit the schema:", read.failed);
  return read.kind == switchset_RunningOrRefusal_ok;
}

static void forget_plan(void) {
  if (has_plan) switchset_drop_Plan(&plan);
  has_plan = false;
}

// The library gets every byte, so that it can refuse a batch that has a zero in it.
static bool add_edit(uint8_t kind, const char *line, size_t size) {
  char *kept = memcpy(or_exit(malloc(size + 1)), line, size + 1);
  switchset_Edit edit = {.kind = kind};
  if (kind == switchset_Edit_set) edit.set = setting_of(kept, size);
  else edit.remove = bytes(kept, size);
  edits = with_room(edits, edit_count, sizeof *edits);
  edits[edit_count++] = edit;
  forget_plan();
  return true;
}

static bool discard(void) {
  while (edit_count > 0) {
    switchset_Edit edit = edits[--edit_count];
    free((void *)(edit.kind == switchset_Edit_set ? edit.set.path : edit.remove).data);
  }
  hold_reason = NULL;
  forget_plan();
  return true;
}

// Plans these edits from the running settings, or prints the complaints under this heading.
static bool plan_edits(switchset_EditSlice wanted, const char *heading, switchset_Plan *planned) {
  switchset_Running running;
  if (!read_running(&running)) return false;
  switchset_PlanOrRefusal made = switchset_Plan_new(&running, wanted);
  switchset_drop_Running(&running);
  if (made.kind == switchset_PlanOrRefusal_ok) *planned = made.ok;
  else print_refusal(heading, made.failed);
  return made.kind == switchset_PlanOrRefusal_ok;
}

static bool make_plan(void) {
  forget_plan();
  has_plan = plan_edits((switchset_EditSlice){edits, edit_count}, "Refused:", &plan);
  return has_plan;
}

static bool show_plan(void) {
  if (!make_plan()) return false;
  switchset_StepSlice steps = switchset_Plan_planned_steps(&plan);
  if (steps.size == 0) puts("There's nothing to change.");
  for (size_t i = 0; i < steps.size; i++) {
    printf("%zu. ", i + 1);
    print_line(switchset_Step_description(&steps.data[i]));
  }
  return true;
}

static bool deny(switchset_Denial denial) {
  print_line(switchset_report_denial(&denial));
  switchset_drop_Denial(&denial);
  return false;
}

// After a failure her edits are kept, so that she can plan again from wherever the switch is.
static bool finish_commit(switchset_Outcome outcome) {
  bool is_committed = outcome.kind == switchset_Outcome_committed;
  if (is_committed) discard();
  forget_plan();
  hardware_clear_faults();
  switchset_drop_Outcome(&outcome);
  return is_committed;
}

static bool commit(void) {
  switchset_Running now;
  if (!read_running(&now)) return false;
  switchset_CommitOutcomeOrDenial made = switchset_Committer_commit(&committer, &plan, &now);
  switchset_drop_Running(&now);
  if (made.kind == switchset_CommitOutcomeOrDenial_failed) return deny(made.failed);
  print_line(switchset_report_commit(&plan, &made.ok));
  bool goes_back = made.ok.fate.is_some && made.ok.fate.value.kind == switchset_Fate_goes_back;
  return finish_commit(made.ok.outcome) && !goes_back;
}

static bool start_trial(int64_t seconds) {
  switchset_Running now;
  if (!read_running(&now)) return false;
  switchset_TrialOutcomeOrDenial tried = switchset_Committer_start_trial(&committer, &plan, &now, seconds);
  switchset_drop_Running(&now);
  if (tried.kind == switchset_TrialOutcomeOrDenial_failed) {
    // She meant these edits to be on trial, so a later commit mustn't make them for good.
    if (tried.failed.kind == switchset_Denial_bad_limit) hold_reason = "a trial was refused for its limit";
    return deny(tried.failed);
  }
  print_line(switchset_report_trial(&plan, &tried.ok));
  return finish_commit(tried.ok.outcome);
}

static bool end_trial(switchset_NothingOrDenial ended, const char *words) {
  if (ended.kind == switchset_NothingOrDenial_failed) return deny(ended.failed);
  puts(words);
  return true;
}

static bool finish_going_back(switchset_Reversal reversal) {
  print_line(switchset_report_reversal(&reversal));
  hardware_clear_faults();
  switchset_drop_Reversal(&reversal);
  return !switchset_Committer_is_trial_open(&committer);
}

static bool cancel(void) {
  switchset_Running now;
  if (!read_running(&now)) return false;
  switchset_ReversalOrDenial went = switchset_Committer_cancel(&committer, &now);
  switchset_drop_Running(&now);
  return went.kind == switchset_ReversalOrDenial_ok ? finish_going_back(went.ok) : deny(went.failed);
}

// A real daemon would call this every second or so.
static bool check(void) {
  switchset_Running now;
  if (!switchset_Committer_is_due(&committer)) return true;
  if (!read_running(&now)) return false;
  switchset_ReversalOrNone went = switchset_Committer_check(&committer, &now);
  switchset_drop_Running(&now);
  return !went.is_some || finish_going_back(went.value);
}

static bool start(void) {
  switchset_Committer_new(board_record(), &committer);
  return check();
}

static void stop(void) {
  discard();
  switchset_drop_Committer(&committer);
}

static bool restart(void) {
  stop();
  return start();
}

static bool refuse_command(const char *reason) {
  puts(reason);
  return false;
}

// The line may have been one of her edits, or the trial that was meant to make them safe.
static bool not_understood(const char *advice) {
  hold_reason = "an earlier line wasn't understood";
  return refuse_command(advice);
}

static mode_t new_file_mode(void) {
  mode_t mask = umask(0);
  umask(mask);
  return 0666 & ~mask;
}

// The file is replaced in one step, so a crash can't leave half of it. Returns NULL, or why not.
static const char *replace_file(const char *path) {
  struct stat old;
  bool exists = lstat(path, &old) == 0;
  if (exists && !S_ISREG(old.st_mode)) return "Not a plain file";

  char *draft;
  if (asprintf(&draft, "%s.XXXXXX", path) < 0) or_exit(NULL);
  int file = mkstemp(draft);
  FILE *out = file < 0 ? NULL : or_exit(fdopen(file, "w"));
  if (out) hardware_print(out);
  mode_t mode = exists ? old.st_mode & 0777 : new_file_mode();
  bool is_written = out && fflush(out) == 0 && !ferror(out) && fchmod(file, mode) == 0 && fsync(file) == 0;
  bool is_saved = out && fclose(out) == 0 && is_written && rename(draft, path) == 0;
  const char *reason = is_saved ? NULL : strerror(errno);
  if (out && !is_saved) unlink(draft);
  free(draft);
  return reason;
}

// A failed rollback can leave a required setting missing, and a start would refuse that. So does a
// plan with no edits.
static bool expect_loadable(void) {
  switchset_Plan empty;
  const char *heading = "Can't save, because the daemon couldn't start from these settings:";
  if (!plan_edits((switchset_EditSlice){NULL, 0}, heading, &empty)) return false;
  switchset_drop_Plan(&empty);
  return true;
}

// Settings that are on trial mustn't be saved, or loading the file would bring them back.
static bool save(const char *path) {
  if (switchset_Committer_is_trial_open(&committer)) return refuse_command("Can't save while a trial is open.");
  if (!expect_loadable()) return false;
  char *behind_links = realpath(path, NULL);
  const char *reason = replace_file(behind_links ? behind_links : path);
  if (reason) printf("Can't save %s: %s\n", path, reason);
  free(behind_links);
  return !reason;
}

// A number that's too large is read as the largest, which no command takes.
static bool read_number(const char *word, int64_t *number) {
  char *end;
  *number = strtoll(word, &end, 10);
  return end > word && !*end;
}

static bool add_fault(const char *word, Fault fault) {
  int64_t call;
  if (!read_number(word, &call) || call < 1 || call > MAX_FAULT_CALL) return not_understood(help);
  hardware_add_fault(call, fault);
  return true;
}

static bool expect_plan(void) { return has_plan || refuse_command("There's no plan to commit."); }

static bool expect_no_hold(void) {
  if (!hold_reason) return true;
  printf("Nothing was done, because %s.\n", hold_reason);
  return refuse_command("Type discard and give the edits again, or check the plan and put it on trial.");
}

static bool trial(const char *word) {
  int64_t seconds;
  return read_number(word, &seconds) ? expect_plan() && start_trial(seconds) : not_understood(help);
}

static bool let_time_pass(const char *word) {
  int64_t seconds;
  return read_number(word, &seconds) && board_wait(seconds) ? check() : not_understood(help);
}

static const char *after(const char *prefix, const char *line) {
  return strncmp(line, prefix, strlen(prefix)) == 0 ? line + strlen(prefix) : NULL;
}

static bool run_command(const char *line, size_t size) {
  const char *rest, *end = line + size;
  if ((rest = after("set ", line))) return add_edit(switchset_Edit_set, rest, end - rest);
  if ((rest = after("delete ", line))) return add_edit(switchset_Edit_remove, rest, end - rest);
  if (strlen(line) < size) return not_understood("A command can't have a zero byte.");
  if ((rest = after("save ", line))) return save(rest);
  if ((rest = after("refuse ", line))) return add_fault(rest, REFUSE);
  if ((rest = after("timeout ", line))) return add_fault(rest, TIME_OUT);
  if ((rest = after("trial ", line))) return trial(rest);
  if ((rest = after("wait ", line))) return let_time_pass(rest);
  if (strcmp(line, "plan") == 0) return show_plan();
  if (strcmp(line, "commit") == 0) return expect_no_hold() && expect_plan() && commit();
  if (strcmp(line, "confirm") == 0) return end_trial(switchset_Committer_confirm(&committer), "The trial is confirmed.");
  if (strcmp(line, "abandon") == 0) return end_trial(switchset_Committer_abandon(&committer), "The trial is abandoned.");
  if (strcmp(line, "cancel") == 0) return cancel();
  if (strcmp(line, "restart") == 0) return restart();
  if (strcmp(line, "discard") == 0) return discard();
  if (strcmp(line, "show") == 0) hardware_print(stdout);
  else if (strcmp(line, "help") == 0) puts(help);
  else return not_understood(help);
  return true;
}

static bool flush_output(void) { return fflush(stdout) == 0 && !ferror(stdout); }

// Returns whether the whole input was read, and each line that isn't empty was handled. It stops if
// any output is lost, since the next line may commit a plan that she hasn't seen.
static bool each_line(FILE *in, bool (*handle)(const char *line, size_t size)) {
  char *line = NULL;
  size_t capacity = 0;
  bool is_ok = true;
  ssize_t size;
  while (flush_output() && (size = getline(&line, &capacity, in)) > 0) {
    if (line[size - 1] == '\n') line[--size] = '\0';
    if (size > 0 && !handle(line, size)) is_ok = false;
  }
  free(line);
  return is_ok && !ferror(in) && !ferror(stdout);
}

static bool add_saved_setting(const char *line, size_t size) { return add_edit(switchset_Edit_set, line, size); }

// A saved file is one more batch of edits, to a switch that has just been turned on.
static bool load(const char *path) {
  FILE *in = fopen(path, "r");
  bool is_read = in && each_line(in, add_saved_setting);
  if (!is_read) printf("Can't read %s: %s\n", path, strerror(errno));
  if (in) fclose(in);
  return is_read && make_plan() && commit();
}

int main(int argc, char **argv) {
  switchset_SchemaOrBadSchema made = switchset_Schema_new(sample_schema);
  if (made.kind == switchset_SchemaOrBadSchema_failed) {
    print_line(switchset_BadSchema_message(&made.failed));
    switchset_drop_BadSchema(&made.failed);
    return 2;
  }

  schema = made.ok;
  bool is_ok = start() && (argc < 2 || load(argv[1])) && each_line(stdin, run_command);
  if (!flush_output()) fputs("switchd: can't write its output\n", stderr);
  stop();
  free(edits);
  switchset_drop_Schema(&schema);
  return is_ok ? 0 : 1;
}
