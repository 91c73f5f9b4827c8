// Short ways for a test to write what it gives the library.
#ifndef LITERALS_H
#define LITERALS_H
#include "switchset.h"

#define BYTES(literal) {(const uint8_t *)literal, sizeof literal - 1}
#define SET(path, value) {.kind = switchset_Edit_set, .set = {BYTES(path), BYTES(value)}}
#define ALL(array) {array, sizeof array / sizeof *array}

#endif
