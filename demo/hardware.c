// Like a real chip, this has rules of its own, and refuses a step that comes out of order.
#include "hardware.h"
#include <errno.h>
#include <string.h>
#include "schema.h"

typedef struct {
  bool exists;
  char name[MAX_NAME + 1];
  int member_count;
} Vlan;

typedef struct {
  bool exists;
  char enabled[sizeof "false"], mode[sizeof "access"];  // These are empty while they're unset.
  int vlan;                                             // This is 0 while it's unset.
  bool is_tagged[MAX_VLAN + 1];
  int tagged_count;
} Port;

static char hostname[MAX_NAME + 1] = "switch";
static Vlan vlans[MAX_VLAN + 1];
static Port ports[PORT_COUNT + 1];

static unsigned char faults[MAX_FAULT_CALL + 1];
static long call_count;

// Each of these returns 0 or an errno. `value` is NULL for a removal.

static int set_text(char *field, size_t capacity, const switchset_Wanted *value) {
  snprintf(field, capacity, "%.*s", value ? (int)value->text.size : 0, value ? value->text.data : "");
  return 0;
}

static int set_vlan(Vlan *vlan, int64_t id, const switchset_Wanted *value) {
  if (id == VLAN_NAME) return vlan->exists ? set_text(vlan->name, sizeof vlan->name, value) : ENOENT;
  if (!value && (vlan->member_count > 0 || *vlan->name)) return EBUSY;
  vlan->exists = value;
  return 0;
}

static int set_access_vlan(Port *port, int number) {
  if (number && strcmp(port->mode, "access") != 0) return EINVAL;
  if (number && !vlans[number].exists) return ENOENT;
  if (port->vlan) vlans[port->vlan].member_count--;
  if (number) vlans[number].member_count++;
  port->vlan = number;
  return 0;
}

static int set_tagged(Port *port, int number, bool is_tagged) {
  if (is_tagged && strcmp(port->mode, "trunk") != 0) return EINVAL;
  if (is_tagged && !vlans[number].exists) return ENOENT;
  int change = is_tagged - port->is_tagged[number];
  vlans[number].member_count += change;
  port->tagged_count += change;
  port->is_tagged[number] = is_tagged;
  return 0;
}

static int set_port(Port *port, const switchset_Request *request, const switchset_Wanted *value) {
  if (request->id != PORT && !port->exists) return ENOENT;
  switch (request->id) {
  case PORT:
    if (!value && (*port->enabled || *port->mode)) return EBUSY;
    port->exists = value;
    return 0;
  case PORT_ENABLED:
    strcpy(port->enabled, !value ? "" : value->flag ? "true" : "false");
    return 0;
  case PORT_MODE:
    return port->vlan || port->tagged_count > 0 ? EBUSY : set_text(port->mode, sizeof port->mode, value);
  case PORT_VLAN:
    return set_access_vlan(port, value ? (int)value->number : 0);
  case PORT_TAGGED:
    return set_tagged(port, (int)request->keys.data[1].number, value);
  }
  return ENOTSUP;
}

// The library has checked each key and value against the schema, so they're in range.
static int set(const switchset_Request *request) {
  const switchset_Wanted *value = request->wanted.kind == switchset_Wanted_removed ? NULL : &request->wanted;
  if (request->id == HOSTNAME) return set_text(hostname, sizeof hostname, value);
  int64_t key = request->keys.data[0].number;
  if (request->id == VLAN || request->id == VLAN_NAME) return set_vlan(&vlans[key], request->id, value);
  return set_port(&ports[key], request, value);
}

switchset_Answer switchset_Hardware_apply(const switchset_Request *request) {
  Fault fault = ++call_count <= MAX_FAULT_CALL ? faults[call_count] : NO_FAULT;
  int error = fault == REFUSE ? EIO : set(request);
  if (error) return (switchset_Answer){.kind = switchset_Answer_refused, .refused = error};
  if (fault == TIME_OUT) return (switchset_Answer){.kind = switchset_Answer_unsure, .unsure = ETIMEDOUT};
  return (switchset_Answer){.kind = switchset_Answer_done};
}

void hardware_add_fault(long call, Fault fault) { faults[call] = fault; }

void hardware_clear_faults(void) {
  memset(faults, NO_FAULT, sizeof faults);
  call_count = 0;
}

void hardware_print(FILE *out) {
  if (*hostname) fprintf(out, "system/hostname %s\n", hostname);
  for (int v = 1; v <= MAX_VLAN; v++) {
    if (vlans[v].exists) fprintf(out, "vlan[%d]\n", v);
    if (*vlans[v].name) fprintf(out, "vlan[%d]/name %s\n", v, vlans[v].name);
  }
  for (int p = 1; p <= PORT_COUNT; p++) {
    const Port *port = &ports[p];
    if (port->exists) fprintf(out, "port[%d]\n", p);
    if (*port->enabled) fprintf(out, "port[%d]/enabled %s\n", p, port->enabled);
    if (*port->mode) fprintf(out, "port[%d]/mode %s\n", p, port->mode);
    if (port->vlan) fprintf(out, "port[%d]/vlan %d\n", p, port->vlan);
    for (int v = 1; v <= MAX_VLAN; v++) {
      if (port->is_tagged[v]) fprintf(out, "port[%d]/tagged[%d]\n", p, v);
    }
  }
}
