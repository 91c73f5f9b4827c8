// Checks that no commit, trial or going back asks for memory once it has touched the hardware, where
// running out would leave a change half made.
#undef NDEBUG
#include <assert.h>
#include <limits.h>
#include <stdio.h>
#include <stdlib.h>
#include "board.h"
#include "literals.h"
#include "schema.h"

static switchset_Schema schema;
static switchset_Committer committer;
static int call_count, first_failure, allocation_count;
static switchset_Answer failure, undo_answer;

static void note_allocation(void) {
  assert(call_count == 0);
  allocation_count++;
}

static void *allocate(size_t size) { return note_allocation(), malloc(size); }
static void *allocate_zeros(size_t size) { return note_allocation(), calloc(1, size); }
static void *resize(void *block, size_t size) { return note_allocation(), realloc(block, size); }
static const switchset_Allocator allocator = {allocate, allocate_zeros, resize, free};

static const switchset_Answer done = {.kind = switchset_Answer_done};
static const switchset_Answer refused = {.kind = switchset_Answer_refused, .refused = 1};
static const switchset_Answer unsure = {.kind = switchset_Answer_unsure, .unsure = 1};

switchset_Answer switchset_Hardware_apply(const switchset_Request *request) {
  (void)request;
  int call = call_count++;
  return call < first_failure ? done : call == first_failure ? failure : undo_answer;
}

static switchset_Outcome commit(const switchset_Plan *plan, const switchset_Running *running) {
  switchset_CommitOutcomeOrDenial made = switchset_Committer_commit(&committer, plan, running);
  assert(made.kind == switchset_CommitOutcomeOrDenial_ok);
  return made.ok.outcome;
}

static switchset_Outcome start_trial(const switchset_Plan *plan, const switchset_Running *running) {
  switchset_TrialOutcomeOrDenial tried = switchset_Committer_start_trial(&committer, plan, running, 60);
  assert(tried.kind == switchset_TrialOutcomeOrDenial_ok);
  return tried.ok.outcome;
}

static void abandon_any_trial(void) {
  if (!switchset_Committer_is_trial_open(&committer)) return;
  assert(switchset_Committer_abandon(&committer).kind == switchset_NothingOrDenial_ok);
}

// The trial has no steps, so no plan clashes with it.
static switchset_Outcome commit_during_a_trial(const switchset_Plan *plan, const switchset_Running *running) {
  switchset_PlanOrRefusal empty = switchset_Plan_new(running, (switchset_EditSlice){NULL, 0});
  assert(empty.kind == switchset_PlanOrRefusal_ok);
  assert(start_trial(&empty.ok, running).kind == switchset_Outcome_committed);
  switchset_drop_Plan(&empty.ok);
  return commit(plan, running);
}

typedef switchset_Outcome Way(const switchset_Plan *plan, const switchset_Running *running);

// Fails one step in each way, with each answer to the undos. If those fail, every step is left over.
static void test_failures_at(int step, const switchset_Plan *plan, const switchset_Running *running, Way *way) {
  const switchset_Answer answers[] = {done, refused, unsure};
  for (int f = 1; f < 3; f++) {
    for (int u = 0; u < 3; u++) {
      first_failure = step, failure = answers[f], undo_answer = answers[u];
      int left = undo_answer.kind == done.kind ? 0 : step + (failure.kind == unsure.kind);
      switchset_Outcome outcome = way(plan, running);
      if (step == (int)switchset_Plan_planned_steps(plan).size) assert(outcome.kind == switchset_Outcome_committed);
      else if (left == 0) assert(outcome.kind == switchset_Outcome_rolled_back);
      else assert(outcome.kind == switchset_Outcome_stuck && (int)outcome.stuck.leftovers.size == left);
      abandon_any_trial();
      call_count = 0;
      switchset_drop_Outcome(&outcome);
    }
  }
}

static switchset_Reversal go_back(const switchset_Running *now, switchset_Cause cause) {
  if (cause == switchset_Cause_cancelled) {
    switchset_ReversalOrDenial went = switchset_Committer_cancel(&committer, now);
    assert(went.kind == switchset_ReversalOrDenial_ok);
    return went.ok;
  }
  if (cause == switchset_Cause_restarted) {
    switchset_drop_Committer(&committer);
    switchset_Committer_new(board_record(), &committer);
  }
  if (cause == switchset_Cause_time_ran_out) board_wait(60);
  switchset_ReversalOrNone went = switchset_Committer_check(&committer, now);
  assert(went.is_some);
  return went.value;
}

// Goes back for each cause, with each answer to the undos, from a switch that has just what the edits set.
static void test_going_back(const switchset_Plan *plan, const switchset_Running *running, switchset_EditSlice edits) {
  static switchset_Setting settings[MAX_VLAN];
  for (size_t i = 0; i < edits.size; i++) settings[i] = edits.data[i].set;
  switchset_RunningOrRefusal now = switchset_Running_new(&schema, (switchset_SettingSlice){settings, edits.size});
  assert(now.kind == switchset_RunningOrRefusal_ok);

  const switchset_Cause causes[] = {switchset_Cause_cancelled, switchset_Cause_time_ran_out, switchset_Cause_restarted};
  const switchset_Answer answers[] = {done, refused, unsure};
  for (int c = 0; c < 3; c++) {
    for (int u = 0; u < 3; u++) {
      first_failure = INT_MAX;
      assert(start_trial(plan, running).kind == switchset_Outcome_committed);
      call_count = 0, first_failure = -1, undo_answer = answers[u];

      switchset_Reversal went = go_back(&now.ok, causes[c]);
      assert(went.cause == causes[c] && call_count > 0);
      if (undo_answer.kind == done.kind) assert(went.restoration.kind == switchset_Restoration_complete);
      else assert(went.restoration.kind == switchset_Restoration_partial && went.restoration.partial.leftovers.size >= edits.size);
      abandon_any_trial();
      call_count = 0;
      switchset_drop_Reversal(&went);
    }
  }
  switchset_drop_Running(&now.ok);
}

static void test_commits(const switchset_Running *running) {
  switchset_Edit edits[] = {
    SET("system/hostname", "lab"), SET("vlan[20]", ""),         SET("vlan[20]/name", "guests"),
    SET("port[1]", ""),            SET("port[1]/mode", "trunk"), SET("port[1]/tagged[20]", ""),
  };
  switchset_PlanOrRefusal plan = switchset_Plan_new(running, (switchset_EditSlice)ALL(edits));
  assert(plan.kind == switchset_PlanOrRefusal_ok && call_count == 0);

  for (int step = 0; step <= 6; step++) {
    test_failures_at(step, &plan.ok, running, commit);
    test_failures_at(step, &plan.ok, running, start_trial);
    test_failures_at(step, &plan.ok, running, commit_during_a_trial);
  }
  test_going_back(&plan.ok, running, (switchset_EditSlice)ALL(edits));
  switchset_drop_Plan(&plan.ok);
}

// A list may have room for a few leftovers by luck, but not for thousands.
static void test_a_long_commit(const switchset_Running *running) {
  static char paths[MAX_VLAN][sizeof "vlan[4094]"];
  static switchset_Edit edits[MAX_VLAN];
  for (int i = 0; i < MAX_VLAN; i++) {
    size_t size = snprintf(paths[i], sizeof paths[i], "vlan[%d]", i + 1);
    edits[i] = (switchset_Edit){.kind = switchset_Edit_set, .set = {{(uint8_t *)paths[i], size}, BYTES("")}};
  }
  switchset_PlanOrRefusal plan = switchset_Plan_new(running, (switchset_EditSlice)ALL(edits));
  assert(plan.kind == switchset_PlanOrRefusal_ok);

  test_failures_at(MAX_VLAN - 1, &plan.ok, running, commit);
  test_failures_at(MAX_VLAN - 1, &plan.ok, running, start_trial);
  test_failures_at(MAX_VLAN - 1, &plan.ok, running, commit_during_a_trial);
  test_going_back(&plan.ok, running, (switchset_EditSlice)ALL(edits));
  switchset_drop_Plan(&plan.ok);
}

int main(void) {
  switchset_use_allocator(&allocator);
  switchset_SchemaOrBadSchema made = switchset_Schema_new(sample_schema);
  assert(made.kind == switchset_SchemaOrBadSchema_ok && allocation_count > 0);
  schema = made.ok;

  switchset_Setting settings[] = {{BYTES("system/hostname"), BYTES("annex")}};
  switchset_RunningOrRefusal running = switchset_Running_new(&schema, (switchset_SettingSlice)ALL(settings));
  assert(running.kind == switchset_RunningOrRefusal_ok);

  // The running settings outlive the schema that they were read with.
  switchset_drop_Schema(&schema);
  schema = switchset_Schema_new(sample_schema).ok;

  switchset_Committer_new(board_record(), &committer);
  test_commits(&running.ok);
  test_a_long_commit(&running.ok);
  switchset_drop_Committer(&committer);
  switchset_drop_Running(&running.ok);
  switchset_drop_Schema(&schema);
}
