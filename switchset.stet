// Checks a batch of switch settings, applies them in a workable order, and undoes them if a step
// fails. C can call each `export fn` in these modules, which are in the order that it needs them.

pub module

import ./src/schema
import ./src/reading
import ./src/plan
import ./src/trial
import ./src/report
import ./src/trial_report
