// Checks what only a caller in C can see: that a commit asks for no memory once it has touched the
// hardware, where running out would leave a change half made, and that bad bytes stop nothing.
#undef NDEBUG
#include <assert.h>
#include <stdlib.h>
#include <string.h>
#include "schema.h"

#define BYTES(literal) {(const uint8_t *)literal, sizeof literal - 1}
#define SET(path, value) {.kind = switchset_Edit_set, .set = {BYTES(path), BYTES(value)}}
#define ALL(array) {array, sizeof array / sizeof *array}

static int call_count, first_failure, allocation_count;

static void note_allocation(void) {
  assert(call_count == 0);
  allocation_count++;
}

static void *allocate(size_t size) { return note_allocation(), malloc(size); }
static void *allocate_zeros(size_t size) { return note_allocation(), calloc(1, size); }
static void *resize(void *block, size_t size) { return note_allocation(), realloc(block, size); }
static const switchset_Allocator allocator = {allocate, allocate_zeros, resize, free};

// Once this has failed, it fails every call, so that every step is left over.
switchset_Answer switchset_Hardware_apply(const switchset_Request *request) {
  (void)request;
  if (call_count++ < first_failure) return (switchset_Answer){.kind = switchset_Answer_done};
  return (switchset_Answer){.kind = switchset_Answer_unsure, .unsure = 1};
}

static void test_commits(const switchset_Running *running) {
  switchset_Edit edits[] = {
    SET("system/hostname", "lab"), SET("vlan[20]", ""),         SET("vlan[20]/name", "guests"),
    SET("port[1]", ""),            SET("port[1]/mode", "trunk"), SET("port[1]/tagged[20]", ""),
  };
  switchset_PlanOrRefusal plan = switchset_Plan_new(running, (switchset_EditSlice)ALL(edits));
  assert(plan.kind == switchset_PlanOrRefusal_ok && call_count == 0);

  for (first_failure = 0; first_failure <= 6; first_failure++) {
    switchset_Outcome outcome = switchset_commit(&plan.ok, running);
    if (first_failure == 6) assert(outcome.kind == switchset_Outcome_committed);
    else assert(outcome.kind == switchset_Outcome_stuck && (int)outcome.stuck.leftovers.size == first_failure + 1);
    call_count = 0;
    switchset_drop_Outcome(&outcome);
  }
  switchset_drop_Plan(&plan.ok);
}

static void test_bad_bytes(const switchset_Running *running) {
  switchset_Edit edits[] = {SET("vlan\xff", ""), SET("system/hostname", "a\0b"), SET("system/hostname", "\xc3")};
  switchset_PlanOrRefusal plan = switchset_Plan_new(running, (switchset_EditSlice)ALL(edits));
  assert(plan.kind == switchset_PlanOrRefusal_failed && plan.failed.complaints.size == 3 && call_count == 0);

  const switchset_Complaint *complaints = plan.failed.complaints.data;
  assert(complaints[0].problem.kind == switchset_Problem_unknown);
  assert(complaints[0].path.size == 8 && memcmp(complaints[0].path.data, "vlan\\xff", 8) == 0);
  assert(complaints[1].problem.kind == switchset_Problem_bad_value);
  assert(complaints[2].problem.kind == switchset_Problem_bad_value);
  switchset_drop_Refusal(&plan.failed);
}

int main(void) {
  switchset_use_allocator(&allocator);
  switchset_SchemaOrBadSchema schema = switchset_Schema_new(sample_schema);
  assert(schema.kind == switchset_SchemaOrBadSchema_ok && allocation_count > 0);

  switchset_Setting settings[] = {{BYTES("system/hostname"), BYTES("annex")}};
  switchset_RunningOrRefusal running = switchset_Running_new(&schema.ok, (switchset_SettingSlice)ALL(settings));
  assert(running.kind == switchset_RunningOrRefusal_ok);
  switchset_drop_Schema(&schema.ok);

  test_commits(&running.ok);
  test_bad_bytes(&running.ok);
  switchset_drop_Running(&running.ok);
}
