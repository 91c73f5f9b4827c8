#!/bin/sh
# Runs the demo with nowhere to write its output.
. test/common/setup.sh
build_demo $sanitized

# A plan that couldn't be shown isn't committed.
printf 'set vlan[20]\nplan\ncommit\nsave %s\n' "$work/unseen.conf" | run_failing > /dev/full
test ! -e "$work/unseen.conf"

# Whatever it fails to print, it says so and stops.
mkdir "$work/folder"
for command in plan show help commit 'refuse 0' "save $work/folder"; do
  printf '%s\n' "$command" "save $work/unseen.conf" | run_failing > /dev/full
  test ! -e "$work/unseen.conf"
done
run_failing demo/office.conf < /dev/null 2>&1 > /dev/full | grep -qx "switchd: can't write its output"
