// The sample switch's schema.
#ifndef SCHEMA_H
#define SCHEMA_H
#include "switchset.h"

enum { PORT_COUNT = 48, MAX_VLAN = 4094, MAX_NAME = 32 };

// The nodes' ids, which come back in each step.
enum { HOSTNAME = 1, VLAN, VLAN_NAME, PORT, PORT_ENABLED, PORT_MODE, PORT_VLAN, PORT_TAGGED };

extern const switchset_NodeSlice sample_schema;

#endif
