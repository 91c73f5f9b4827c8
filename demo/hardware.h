// A simulated switch. It also defines switchset_Hardware_apply, which the library calls for each step.
#ifndef HARDWARE_H
#define HARDWARE_H
#include <stdio.h>

// A call that times out does take effect, though its answer can't say so.
typedef enum { NO_FAULT, REFUSE, TIME_OUT } Fault;

enum { MAX_FAULT_CALL = 1000000 };

// Makes one call go wrong, counting from 1 at the last hardware_clear_faults.
void hardware_add_fault(long call, Fault fault);
void hardware_clear_faults(void);

// Writes a line for each setting, with its path and then any value.
void hardware_print(FILE *out);

#endif
