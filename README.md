# switchset

A library for a switch daemon in C. It checks a batch of network switch settings, applies them in a
workable order, and undoes them if a step fails.
