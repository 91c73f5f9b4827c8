#include "schema.h"

#define TEXT(literal) {literal, sizeof literal - 1, 0}
#define LIST(type, ...) {(type[]){__VA_ARGS__}, sizeof((type[]){__VA_ARGS__}) / sizeof(type), 0}

#define FLAG {.kind = switchset_Type_flag}
#define NUMBER(min, max) {.kind = switchset_Type_number, .number = {min, max}}
#define NAME {.kind = switchset_Type_text, .text = {1, MAX_NAME}}
#define CHOICE(...) {.kind = switchset_Type_choice, .choice = LIST(switchset_Text, __VA_ARGS__)}

#define NODES(array) {array, sizeof array / sizeof *array, 0}
#define GROUP(array) .shape = {.kind = switchset_Shape_group, .group = NODES(array)}
#define ENTRIES(...) .shape = {.kind = switchset_Shape_list, .list = {__VA_ARGS__}}
#define SETTING(...) .shape = {.kind = switchset_Shape_setting, .setting = {__VA_ARGS__}}
#define REFERS_TO(list) .refers_to = {true, TEXT(list)}
#define ONLY_WHEN(setting, value) \
  .needs = LIST(switchset_Condition, {TEXT(setting), LIST(switchset_Text, TEXT(value))})

static switchset_Node system_nodes[] = {
  {TEXT("hostname"), HOSTNAME, SETTING(.type = NAME, .is_required = true)},
};

static switchset_Node vlan_nodes[] = {
  {TEXT("name"), VLAN_NAME, SETTING(.type = NAME)},
};

static switchset_Node port_nodes[] = {
  {TEXT("enabled"), PORT_ENABLED, SETTING(.type = FLAG)},
  {TEXT("mode"), PORT_MODE, SETTING(.type = CHOICE(TEXT("access"), TEXT("trunk")), .is_required = true)},
  {TEXT("vlan"), PORT_VLAN, SETTING(.type = NUMBER(1, MAX_VLAN), REFERS_TO("vlan"), .is_required = true),
   ONLY_WHEN("port/mode", "access")},
  {TEXT("tagged"), PORT_TAGGED, ENTRIES(.key = NUMBER(1, MAX_VLAN), REFERS_TO("vlan")),
   ONLY_WHEN("port/mode", "trunk")},
};

static const switchset_Node top_nodes[] = {
  {TEXT("system"), GROUP(system_nodes)},
  {TEXT("vlan"), VLAN, ENTRIES(.key = NUMBER(1, MAX_VLAN), .children = NODES(vlan_nodes))},
  {TEXT("port"), PORT, ENTRIES(.key = NUMBER(1, PORT_COUNT), .children = NODES(port_nodes))},
};

const switchset_NodeSlice sample_schema = {top_nodes, sizeof top_nodes / sizeof *top_nodes};
