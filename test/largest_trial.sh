#!/bin/sh
# Deletes every port and virtual network of the largest settings on trial, and goes back after a
# restart. Then it tries the largest commits during other trials. It's built without the sanitizers,
# which hosts.sh has and which would take a minute here.
set -eu

work=$(mktemp -d)
trap 'rm -rf "$work"' EXIT

stet build --lib c switchset.stet -o "$work/c"
cc -O2 -iquote "$work/c" demo/*.c "$work/c/switchset_rt.c" "$work/c/libswitchset.a" -pthread -o "$work/switchd"
awk -f test/full.awk > "$work/full.conf"

# Runs the trial, and then these commands, and checks that the settings end up as they were.
try() {
  {
    seq -f 'delete vlan[%.0f]' 4094
    seq -f 'delete port[%.0f]' 48
    printf '%s\n' plan 'trial 60' "$@" "save $work/after.conf"
  } > "$work/commands"
  status=0
  "$work/switchd" "$work/full.conf" < "$work/commands" > "$work/printed" || status=$?
  grep -qx 'Committed 204,796 steps.' "$work/printed"
  cmp "$work/full.conf" "$work/after.conf"
  rm "$work/after.conf"
}

# Each setting takes a call, and there's none to spare.
try 'refuse 204797' restart
test "$status" = 0
test "$(tail -n 1 "$work/printed")" = 'Going back because the daemon restarted. Everything is back as it was.'

# If every undo is refused, the report names every setting but the hostname. The next check mends that.
try "$(seq -f 'refuse %.0f' 204796)" cancel 'wait 1'
test "$status" = 1
sed '1d; s/ .*//' "$work/full.conf" | sort > "$work/deleted"
sed -n "s/^  \([^ ]*\) isn't back .*/\1/p" "$work/printed" | sort | cmp "$work/deleted" -

# The same steps stay if they're committed while a new hostname is on trial.
{
  printf '%s\n' 'set system/hostname lab' plan 'trial 60'
  seq -f 'delete vlan[%.0f]' 4094
  seq -f 'delete port[%.0f]' 48
  printf '%s\n' plan commit restart show
} | "$work/switchd" "$work/full.conf" | tail -n 5 > "$work/printed"
diff -u - "$work/printed" <<'END'
Committed 204,796 steps.
This commit stays, whatever becomes of the trial.
Going back because the daemon restarted. Everything is back as it was.
The later commit was kept.
system/hostname core
END

# They stay too if a failed commit has left all but the last in effect, so that only one is needed.
{
  printf '%s\n' 'set system/hostname lab' plan 'trial 60'
  seq -f 'delete vlan[%.0f]' 4094
  seq -f 'delete port[%.0f]' 48
  seq -f 'refuse %.0f' 204796 409591
  printf '%s\n' plan commit plan commit restart show
} | "$work/switchd" "$work/full.conf" | tail -n 5 > "$work/printed"
diff -u - "$work/printed" <<'END'
Committed 1 step.
This commit stays, whatever becomes of the trial.
Going back because the daemon restarted. Everything is back as it was.
The later commit was kept.
system/hostname core
END

# Once a trial has taken every port off every virtual network, none of those can be renamed.
{
  seq -f 'delete port[%.0f]' 48
  printf '%s\n' plan 'trial 60' 'set vlan[4094]/name last' plan commit
} | "$work/switchd" "$work/full.conf" | tail -n 1 | grep -q "because this changes what's in vlan\[4094\],"
