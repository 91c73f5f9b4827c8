#!/bin/sh
# Builds the library and its callers in C, and tests those. It runs in the package's folder.
set -eu

work=$(mktemp -d)
trap 'rm -rf "$work"' EXIT

stet build --lib c switchset.stet -o "$work/c"

# The sanitizers catch a bad access, and anything that the library made and nobody freed.
build() {
  cc -O1 -g -Wall -Wextra -Werror -fsanitize=address,undefined -fno-sanitize-recover=all \
    -iquote "$work/c" -iquote demo "$@" "$work/c/switchset_rt.c" "$work/c/libswitchset.a" -pthread
}

build demo/*.c -o "$work/switchd"

# A session has the commands, each after "> ", among the lines that they should print.
for session in test/sessions/*.txt; do
  status=0
  sed -n 's/^> //p' "$session" | "$work/switchd" demo/office.conf > "$work/printed" 2>&1 || status=$?
  echo "(exit $status)" >> "$work/printed"
  grep -v '^> ' "$session" | diff -u --label "$session" - "$work/printed"
done

# What's saved can be loaded again.
echo "save $work/saved.conf" | "$work/switchd" demo/office.conf > /dev/null
echo show | "$work/switchd" "$work/saved.conf" | tail -n +2 | diff -u demo/office.conf -

# A file that's cut short is loaded if what's left is valid.
head -c 48 demo/office.conf > "$work/short.conf"
echo show | "$work/switchd" "$work/short.conf" > "$work/printed"
diff -u - "$work/printed" <<'END'
Committed 3 steps.
system/hostname annex
vlan[10]
vlan[10]/name sta
END

# Runs the demo, which has to say that a command failed.
run_failing() {
  status=0
  "$work/switchd" "$@" || status=$?
  test "$status" = 1 || { echo "switchd exited with $status, and not 1" >&2; return 1; }
}

# A zero byte doesn't cut an edit short.
printf 'delete port[1]\0/enabled\nplan\n' | run_failing demo/office.conf > "$work/printed"
grep -q "^  port\[1\].*/enabled: there's no such setting$" "$work/printed"

# Nor is any other line taken for the part before its zero byte, whether it's typed or saved.
for line in 'set vlan[20]' 'set system/hostname lab' 'delete port[1]' "save $work/cut.conf" \
  'refuse 1' 'timeout 1' plan commit discard show help '' 'trial 60' 'wait 1' restart; do
  printf 'plan\n%s\0x\nplan\n' "$line" | run_failing demo/office.conf > /dev/null
done
for line in 'vlan[20]' 'system/hostname lab' ''; do
  printf '%s\0x\n' "$line" > "$work/damaged.conf"
  run_failing "$work/damaged.conf" < /dev/null > "$work/printed"
  test "$(head -n 1 "$work/printed")" = Refused:
done

# A limit or a wait has to be a whole number, and a wait can't turn the clock back or overflow it.
for line in 'trial ' 'trial 60s' 'trial 1.5' 'trial 99999999999999999999' 'wait ' 'wait -1' \
  'wait 9223372036854776'; do
  printf 'plan\n%s\nsave %s\n' "$line" "$work/no_trial.conf" | run_failing > /dev/null
  rm "$work/no_trial.conf"
done

# Saving one file doesn't cost her another.
mkdir "$work/saves"
printf 'save %s\n' "$work/saves/a.conf.new" "$work/saves/a.conf" | "$work/switchd" demo/office.conf > /dev/null
cmp demo/office.conf "$work/saves/a.conf.new"

# Whether a save works or fails, it changes nothing but what's in the file that she named.
for name in private.conf shared.conf linked.conf; do echo old > "$work/saves/$name"; done
chmod 600 "$work/saves/private.conf"
chmod 664 "$work/saves/shared.conf"
ln -s linked.conf "$work/saves/link"
mkdir "$work/saves/folder"
mkfifo "$work/saves/pipe"
list_saves() { (cd "$work/saves" && stat -c '%A %n' $(ls -A)); }
list_saves > "$work/listed"
for name in private.conf shared.conf link; do
  echo "save $work/saves/$name" | "$work/switchd" demo/office.conf > /dev/null
  cmp demo/office.conf "$work/saves/$name"
  list_saves | diff "$work/listed" -
done
for name in folder pipe missing/a.conf; do
  echo "save $work/saves/$name" | run_failing demo/office.conf > /dev/null
  list_saves | diff "$work/listed" -
done
(umask 027 && echo "save $work/masked.conf" | "$work/switchd")
test "$(stat -c %a "$work/masked.conf")" = 640

# Settings that wouldn't load aren't saved, and she can still mend them with the edits that she has.
mkdir "$work/stuck"
cp demo/office.conf "$work/stuck/my.conf"
printf '%s\n' 'set port[3]' 'set port[3]/mode trunk' plan 'refuse 2' 'refuse 3' commit \
  "save $work/stuck/my.conf" "save $work/stuck/new.conf" plan "save $work/stuck/new.conf" commit \
  "save $work/mended.conf" | run_failing "$work/stuck/my.conf" | tail -n +6 > "$work/printed"
diff -u - "$work/printed" <<'END'
Can't save, because the daemon couldn't start from these settings:
  port[3]/mode: it's required
Can't save, because the daemon couldn't start from these settings:
  port[3]/mode: it's required
1. set port[3]/mode to trunk
Can't save, because the daemon couldn't start from these settings:
  port[3]/mode: it's required
Committed 1 step.
END
cmp demo/office.conf "$work/stuck/my.conf"
test "$(ls -A "$work/stuck")" = my.conf
echo show | "$work/switchd" "$work/mended.conf" | grep -qx 'port\[3\]/mode trunk'

# A plan that couldn't be shown isn't committed.
printf 'set vlan[20]\nplan\ncommit\nsave %s\n' "$work/unseen.conf" | run_failing > /dev/full
test ! -e "$work/unseen.conf"

# Whatever it fails to print, it says so and stops.
for command in plan show help commit 'refuse 0' "save $work/saves/folder"; do
  printf '%s\n' "$command" "save $work/unseen.conf" | run_failing > /dev/full
  test ! -e "$work/unseen.conf"
done
run_failing demo/office.conf < /dev/null 2>&1 > /dev/full | grep -qx "switchd: can't write its output"

build test/c/memory.c demo/board.c demo/schema.c -o "$work/memory"
"$work/memory"

build test/c/access_lists.c demo/board.c -o "$work/access_lists"
"$work/access_lists"

# The largest settings are all deleted, networks first, and the last step fails. Then she tries
# again, and every undo fails too.
awk -f test/full.awk > "$work/full.conf"
awk -v saved="$work/after.conf" 'BEGIN {
  for (v = 1; v <= 4094; v++) print "delete vlan[" v "]"
  for (p = 1; p <= 48; p++) print "delete port[" p "]"
  print "plan\nrefuse 204796\ncommit\nsave " saved
  print "plan"
  for (call = 204796; call < 2 * 204796; call++) print "refuse " call
  print "commit"
}' > "$work/commands"
status=0
"$work/switchd" "$work/full.conf" < "$work/commands" > "$work/printed" || status=$?
test "$status" = 1
failure="Step 204796 (delete port[48]) failed with code 5. Everything is back as it was"
test "$(grep '^Step ' "$work/printed")" = "$(printf '%s.\n%s, except:' "$failure" "$failure")"
cmp "$work/full.conf" "$work/after.conf"

# The second report names every other step that she was shown, latest first.
grep '^[0-9]' "$work/printed" | tail -n 204796 | sed '$d' | tac > "$work/shown"
sed -n 's/^  Step \([0-9]*\) (\(.*\)) is still in effect: .*/\1. \2/p' "$work/printed" | cmp "$work/shown" -
test "$(grep -c '^  Step ' "$work/printed")" = 204795
