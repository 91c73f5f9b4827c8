// Moves 4,094 ports between two access lists of 9,999 rules. That's 160 million waits, which would
// take over a gigabyte if each were stored, and a shortage of memory would stop the daemon.
#undef NDEBUG
#include <assert.h>
#include <stdarg.h>
#include <stdio.h>
#include <stdlib.h>
#include <string.h>
#include "board.h"

enum { PORT_COUNT = 4094, RULE_COUNT = 9999, ACL_SIZE = 1 + 2 * RULE_COUNT, STEP_COUNT = 2 * ACL_SIZE + PORT_COUNT };

#define TEXT(literal) {literal, sizeof literal - 1, 0}
#define NAME {.kind = switchset_Type_text, .text = {1, 32}}
#define NUMBER(max) {.kind = switchset_Type_number, .number = {1, max}}
#define LIST(key_type, child) \
  .shape = {.kind = switchset_Shape_list, .list = {.key = key_type, .children = {&child, 1, 0}}}
#define SETTING(...) .shape = {.kind = switchset_Shape_setting, .setting = {.type = NAME, __VA_ARGS__}}

static switchset_Node action = {TEXT("action"), SETTING(.is_required = true)};
static switchset_Node rule = {TEXT("rule"), LIST(NUMBER(RULE_COUNT), action)};
static switchset_Node port_acl = {TEXT("acl"), SETTING(.refers_to = {true, TEXT("acl")})};
static const switchset_Node top_nodes[] = {
  {TEXT("acl"), LIST(NAME, rule)},
  {TEXT("port"), LIST(NUMBER(PORT_COUNT), port_acl)},
};

// This counts all that's ever asked for, which is more than is held at any one time.
static size_t bytes_asked_for;
static void *allocate(size_t size) { return bytes_asked_for += size, malloc(size); }
static void *allocate_zeros(size_t size) { return bytes_asked_for += size, calloc(1, size); }
static void *resize(void *block, size_t size) { return bytes_asked_for += size, realloc(block, size); }
static const switchset_Allocator allocator = {allocate, allocate_zeros, resize, free};

// The running settings, and after them those that she sets.
static switchset_Setting settings[2 * ACL_SIZE + 3 * PORT_COUNT];
static size_t setting_count;

static void add(const char *value, const char *path_format, ...) {
  static char paths[sizeof settings / sizeof *settings][sizeof "acl[old]/rule[9999]/action"];
  char *path = paths[setting_count];
  va_list keys;
  va_start(keys, path_format);
  size_t size = vsnprintf(path, sizeof *paths, path_format, keys);
  va_end(keys);
  settings[setting_count++] = (switchset_Setting){{(uint8_t *)path, size}, {(const uint8_t *)value, strlen(value)}};
}

static void add_acl(const char *name) {
  add("", "acl[%s]", name);
  for (int r = 1; r <= RULE_COUNT; r++) {
    add("", "acl[%s]/rule[%d]", name, r);
    add("permit", "acl[%s]/rule[%d]/action", name, r);
  }
}

// The new list has to be written first, and the old one taken apart last. The last step is refused,
// and so is the first undo.
static int call_count;

switchset_Answer switchset_Hardware_apply(const switchset_Request *request) {
  int call = call_count++;
  const char *start = call < ACL_SIZE ? "acl[new]" : call < ACL_SIZE + PORT_COUNT ? "port[" : "acl[old]";
  assert(request->path.size >= strlen(start) && memcmp(request->path.data, start, strlen(start)) == 0);
  bool is_refused = call == STEP_COUNT - 1 || call == STEP_COUNT;
  return (switchset_Answer){.kind = is_refused ? switchset_Answer_refused : switchset_Answer_done};
}

int main(void) {
  switchset_use_allocator(&allocator);
  switchset_SchemaOrBadSchema schema = switchset_Schema_new((switchset_NodeSlice){top_nodes, 2});
  assert(schema.kind == switchset_SchemaOrBadSchema_ok);

  add_acl("old");
  for (int p = 1; p <= PORT_COUNT; p++) add("", "port[%d]", p), add("old", "port[%d]/acl", p);
  size_t running_count = setting_count, edit_count = 1;
  switchset_RunningOrRefusal running = switchset_Running_new(&schema.ok, (switchset_SettingSlice){settings, running_count});
  assert(running.kind == switchset_RunningOrRefusal_ok);

  static switchset_Edit edits[1 + PORT_COUNT + ACL_SIZE];
  edits[0] = (switchset_Edit){.kind = switchset_Edit_remove, .remove = settings[0].path};
  for (int p = 1; p <= PORT_COUNT; p++) add("new", "port[%d]/acl", p);
  add_acl("new");
  for (size_t i = running_count; i < setting_count; i++) {
    edits[edit_count++] = (switchset_Edit){.kind = switchset_Edit_set, .set = settings[i]};
  }

  switchset_PlanOrRefusal plan = switchset_Plan_new(&running.ok, (switchset_EditSlice){edits, edit_count});
  assert(plan.kind == switchset_PlanOrRefusal_ok && switchset_Plan_planned_steps(&plan.ok).size == STEP_COUNT);

  // One old rule can't be restored, so every port stays on the new list, and that stays whole.
  switchset_Committer committer;
  switchset_Committer_new(board_record(), &committer);
  switchset_CommitOutcomeOrDenial made = switchset_Committer_commit(&committer, &plan.ok, &running.ok);
  assert(made.kind == switchset_CommitOutcomeOrDenial_ok);
  switchset_Outcome outcome = made.ok.outcome;
  assert(outcome.kind == switchset_Outcome_stuck && outcome.stuck.leftovers.size == 2 + PORT_COUNT + ACL_SIZE);
  assert(bytes_asked_for < 500 << 20);

  switchset_drop_Outcome(&outcome);
  switchset_drop_Committer(&committer);
  switchset_drop_Plan(&plan.ok);
  switchset_drop_Running(&running.ok);
  switchset_drop_Schema(&schema.ok);
}
