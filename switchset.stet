// Checks a batch of switch settings, applies them in a workable order, and undoes them if a step
// fails.

import ./src/commit
