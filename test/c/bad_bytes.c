// Checks that an edit with a zero byte or broken UTF-8 gets a complaint, and doesn't stop the daemon.
#undef NDEBUG
#include <assert.h>
#include <stdlib.h>
#include <string.h>
#include "literals.h"
#include "schema.h"

// Nothing here may touch the hardware.
switchset_Answer switchset_Hardware_apply(const switchset_Request *request) {
  (void)request;
  abort();
}

int main(void) {
  switchset_SchemaOrBadSchema schema = switchset_Schema_new(sample_schema);
  assert(schema.kind == switchset_SchemaOrBadSchema_ok);
  switchset_Setting settings[] = {{BYTES("system/hostname"), BYTES("annex")}};
  switchset_RunningOrRefusal running = switchset_Running_new(&schema.ok, (switchset_SettingSlice)ALL(settings));
  assert(running.kind == switchset_RunningOrRefusal_ok);

  switchset_Edit edits[] = {SET("vlan\xff", ""), SET("system/hostname", "a\0b"), SET("system/hostname", "\xc3")};
  switchset_PlanOrRefusal plan = switchset_Plan_new(&running.ok, (switchset_EditSlice)ALL(edits));
  assert(plan.kind == switchset_PlanOrRefusal_failed && plan.failed.complaints.size == 3);

  const switchset_Complaint *complaints = plan.failed.complaints.data;
  assert(complaints[0].problem.kind == switchset_Problem_unknown);
  assert(complaints[0].path.size == 8 && memcmp(complaints[0].path.data, "vlan\\xff", 8) == 0);
  assert(complaints[1].problem.kind == switchset_Problem_bad_value);
  assert(complaints[2].problem.kind == switchset_Problem_bad_value);
  switchset_drop_Refusal(&plan.failed);
  switchset_drop_Running(&running.ok);
  switchset_drop_Schema(&schema.ok);
}
