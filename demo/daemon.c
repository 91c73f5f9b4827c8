// An example for a daemon's author. It has each of the demo's calls of the library, in the order that
// a daemon needs them. hardware.c and board.c define the functions that the library calls in turn.
#define _GNU_SOURCE
#include "daemon.h"
#include <stdlib.h>
#include <string.h>
#include "batch.h"
#include "board.h"
#include "hardware.h"
#include "heap.h"
#include "schema.h"

static switchset_Schema schema;
static switchset_Committer committer;

// The plan that she has been shown, until she edits again.
static switchset_Plan plan;
static bool has_plan;

// ---- Printing what the library returns, and freeing it ----

static void print_line(switchset_Text text) {
  fwrite(text.data, 1, text.size, stdout);
  putchar('\n');
  switchset_drop_Text(&text);
}

static void print_refusal(const char *heading, switchset_Refusal refusal) {
  puts(heading);
  for (size_t i = 0; i < refusal.complaints.size; i++) {
    printf("  ");
    print_line(switchset_Complaint_message(&refusal.complaints.data[i]));
  }
  switchset_drop_Refusal(&refusal);
}

// Tells her why the call was refused, and returns false.
static bool deny(switchset_Denial denial) {
  print_line(switchset_report_denial(&denial));
  switchset_drop_Denial(&denial);
  return false;
}

// ---- Starting and stopping ----

bool daemon_make_schema(void) {
  switchset_SchemaOrBadSchema made = switchset_Schema_new(sample_schema);
  if (made.kind == switchset_SchemaOrBadSchema_failed) {
    print_line(switchset_BadSchema_message(&made.failed));
    switchset_drop_BadSchema(&made.failed);
    return false;
  }
  schema = made.ok;
  return true;
}

void daemon_drop_schema(void) { switchset_drop_Schema(&schema); }

bool daemon_start(void) {
  switchset_Committer_new(board_record(), &committer);
  return daemon_check();
}

void daemon_stop(void) {
  daemon_discard();
  switchset_drop_Committer(&committer);
}

// ---- Planning ----

// The running settings are read back from the hardware, so they're right even after a timeout.
static bool read_running(switchset_Running *running) {
  char *text;
  size_t size, count = 0;
  FILE *out = or_exit(open_memstream(&text, &size));
  hardware_print(out);
  if (fclose(out) != 0) or_exit(NULL);

  switchset_Setting *settings = NULL;
  for (char *line = strtok(text, "\n"); line; line = strtok(NULL, "\n")) {
    settings = with_room(settings, count, sizeof *settings);
    settings[count++] = setting_of(line, strlen(line));
  }

  switchset_RunningOrRefusal read = switchset_Running_new(&schema, (switchset_SettingSlice){settings, count});
  free(settings);
  free(text);
  if (read.kind == switchset_RunningOrRefusal_ok) *running = read.ok;
  else print_refusal("The running settings don't fit the schema:", read.failed);
  return read.kind == switchset_RunningOrRefusal_ok;
}

static void forget_plan(void) {
  if (has_plan) switchset_drop_Plan(&plan);
  has_plan = false;
}

bool daemon_edit(uint8_t kind, const char *line, size_t size) {
  batch_add(kind, line, size);
  forget_plan();
  return true;
}

bool daemon_discard(void) {
  batch_clear();
  forget_plan();
  return true;
}

// Plans these edits from the running settings, or prints the complaints under this heading.
static bool plan_edits(switchset_EditSlice edits, const char *heading, switchset_Plan *planned) {
  switchset_Running running;
  if (!read_running(&running)) return false;
  switchset_PlanOrRefusal made = switchset_Plan_new(&running, edits);
  switchset_drop_Running(&running);
  if (made.kind == switchset_PlanOrRefusal_ok) *planned = made.ok;
  else print_refusal(heading, made.failed);
  return made.kind == switchset_PlanOrRefusal_ok;
}

bool daemon_make_plan(void) {
  forget_plan();
  has_plan = plan_edits(batch_edits(), "Refused:", &plan);
  return has_plan;
}

bool daemon_show_plan(void) {
  if (!daemon_make_plan()) return false;
  switchset_StepSlice steps = switchset_Plan_planned_steps(&plan);
  if (steps.size == 0) puts("There's nothing to change.");
  for (size_t i = 0; i < steps.size; i++) {
    printf("%zu. ", i + 1);
    print_line(switchset_Step_description(&steps.data[i]));
  }
  return true;
}

// ---- Committing, for good or on trial ----

static bool expect_plan(void) {
  if (!has_plan) puts("There's no plan to commit.");
  return has_plan;
}

// After a failure her edits are kept, so that she can plan again from wherever the switch is.
static bool finish_commit(switchset_Outcome outcome) {
  bool is_committed = outcome.kind == switchset_Outcome_committed;
  if (is_committed) daemon_discard();
  forget_plan();
  hardware_clear_faults();
  switchset_drop_Outcome(&outcome);
  return is_committed;
}

bool daemon_commit(void) {
  switchset_Running now;
  if (!expect_plan() || !read_running(&now)) return false;
  switchset_CommitOutcomeOrDenial made = switchset_Committer_commit(&committer, &plan, &now);
  switchset_drop_Running(&now);
  if (made.kind == switchset_CommitOutcomeOrDenial_failed) return deny(made.failed);
  print_line(switchset_report_commit(&plan, &made.ok));
  bool goes_back = made.ok.fate.is_some && made.ok.fate.value.kind == switchset_Fate_goes_back;
  return finish_commit(made.ok.outcome) && !goes_back;
}

bool daemon_start_trial(int64_t seconds) {
  switchset_Running now;
  if (!expect_plan() || !read_running(&now)) return false;
  switchset_TrialOutcomeOrDenial tried = switchset_Committer_start_trial(&committer, &plan, &now, seconds);
  switchset_drop_Running(&now);
  if (tried.kind == switchset_TrialOutcomeOrDenial_failed) {
    // She meant these edits to be on trial, so a later commit mustn't make them for good.
    if (tried.failed.kind == switchset_Denial_bad_limit) batch_hold("a trial was refused for its limit");
    return deny(tried.failed);
  }
  print_line(switchset_report_trial(&plan, &tried.ok));
  return finish_commit(tried.ok.outcome);
}

// ---- Ending a trial ----

static bool end_trial(switchset_NothingOrDenial ended, const char *words) {
  if (ended.kind == switchset_NothingOrDenial_failed) return deny(ended.failed);
  puts(words);
  return true;
}

bool daemon_confirm(void) { return end_trial(switchset_Committer_confirm(&committer), "The trial is confirmed."); }

bool daemon_abandon(void) { return end_trial(switchset_Committer_abandon(&committer), "The trial is abandoned."); }

static bool finish_going_back(switchset_Reversal reversal) {
  print_line(switchset_report_reversal(&reversal));
  hardware_clear_faults();
  switchset_drop_Reversal(&reversal);
  return !switchset_Committer_is_trial_open(&committer);
}

bool daemon_cancel(void) {
  switchset_Running now;
  if (!read_running(&now)) return false;
  switchset_ReversalOrDenial went = switchset_Committer_cancel(&committer, &now);
  switchset_drop_Running(&now);
  return went.kind == switchset_ReversalOrDenial_ok ? finish_going_back(went.ok) : deny(went.failed);
}

bool daemon_check(void) {
  switchset_Running now;
  if (!switchset_Committer_is_due(&committer)) return true;
  if (!read_running(&now)) return false;
  switchset_ReversalOrNone went = switchset_Committer_check(&committer, &now);
  switchset_drop_Running(&now);
  return !went.is_some || finish_going_back(went.value);
}

// ---- Saving ----

// A failed rollback can leave a required setting missing, and a start would refuse that. So does a
// plan with no edits.
static bool expect_loadable(void) {
  switchset_Plan empty;
  const char *heading = "Can't save, because the daemon couldn't start from these settings:";
  if (!plan_edits((switchset_EditSlice){NULL, 0}, heading, &empty)) return false;
  switchset_drop_Plan(&empty);
  return true;
}

// Settings that are on trial mustn't be saved, or loading the file would bring them back.
bool daemon_expect_savable(void) {
  if (!switchset_Committer_is_trial_open(&committer)) return expect_loadable();
  puts("Can't save while a trial is open.");
  return false;
}
