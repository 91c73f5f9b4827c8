#!/bin/sh
# Deletes every port and virtual network of the largest settings on trial, and goes back after a
# restart. Then it tries the largest commits during other trials. It's built without the sanitizers,
# which would take a minute here.
. test/common/setup.sh
. test/common/largest.sh
build_demo -O2

# Runs the trial, and then these commands, and checks that the settings end up as they were.
try() {
  {
    delete_everything
    printf '%s\n' plan 'trial 60' "$@" "save $work/after.conf"
  } > "$work/commands"
  status=0
  "$work/switchd" "$work/full.conf" < "$work/commands" > "$work/printed" || status=$?
  grep -qx 'Committed 204,796 steps.' "$work/printed"
  cmp "$work/full.conf" "$work/after.conf"
  rm "$work/after.conf"
}

# Each setting takes a call, and there's none to spare.
try 'refuse 204797' restart
test "$status" = 0
test "$(tail -n 1 "$work/printed")" = 'Going back because the daemon restarted. Everything is back as it was.'

# If every undo is refused, the report names every setting but the hostname. The next check mends that.
try "$(seq -f 'refuse %.0f' 204796)" cancel 'wait 1'
test "$status" = 1
sed '1d; s/ .*//' "$work/full.conf" | sort > "$work/deleted"
sed -n "s/^  \([^ ]*\) isn't back .*/\1/p" "$work/printed" | sort | cmp "$work/deleted" -

# Deletes everything while a new hostname is on trial, and then types these commands. Their last
# commit has to have this many steps, and to stay through a restart.
expect_to_stay() {
  steps=$1
  shift
  {
    printf '%s\n' 'set system/hostname lab' plan 'trial 60'
    delete_everything
    printf '%s\n' "$@" restart show
  } | "$work/switchd" "$work/full.conf" | tail -n 5 > "$work/printed"
  diff -u - "$work/printed" <<END
Committed $steps.
This commit stays, whatever becomes of the trial.
Going back because the daemon restarted. Everything is back as it was.
The later commit was kept.
system/hostname core
END
}

expect_to_stay '204,796 steps' plan commit

# The deletions stay too if a failed commit has left all but the last in effect.
expect_to_stay '1 step' "$(seq -f 'refuse %.0f' 204796 409591)" plan commit plan commit

# Once a trial has taken every port off every virtual network, none of those can be renamed.
{
  delete_ports
  printf '%s\n' plan 'trial 60' 'set vlan[4094]/name last' plan commit
} | "$work/switchd" "$work/full.conf" | tail -n 1 | grep -q "because this changes what's in vlan\[4094\],"
