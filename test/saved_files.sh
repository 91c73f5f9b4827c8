#!/bin/sh
# Tries the demo's loading and saving of files.
. test/common/setup.sh
build_demo $sanitized

# What's saved can be loaded again.
echo "save $work/saved.conf" | "$work/switchd" demo/office.conf > /dev/null
echo show | "$work/switchd" "$work/saved.conf" | tail -n +2 | diff -u demo/office.conf -

# A file that's cut short is loaded if what's left is valid.
head -c 48 demo/office.conf > "$work/short.conf"
echo show | "$work/switchd" "$work/short.conf" > "$work/printed"
diff -u - "$work/printed" <<'END'
Committed 3 steps.
system/hostname annex
vlan[10]
vlan[10]/name sta
END

# Saving one file doesn't cost her another.
mkdir "$work/saves"
printf 'save %s\n' "$work/saves/a.conf.new" "$work/saves/a.conf" | "$work/switchd" demo/office.conf > /dev/null
cmp demo/office.conf "$work/saves/a.conf.new"

# Whether a save works or fails, it changes nothing but what's in the file that she named.
for name in private.conf shared.conf linked.conf; do echo old > "$work/saves/$name"; done
chmod 600 "$work/saves/private.conf"
chmod 664 "$work/saves/shared.conf"
ln -s linked.conf "$work/saves/link"
mkdir "$work/saves/folder"
mkfifo "$work/saves/pipe"
list_saves() { (cd "$work/saves" && stat -c '%A %n' $(ls -A)); }
list_saves > "$work/listed"
for name in private.conf shared.conf link; do
  echo "save $work/saves/$name" | "$work/switchd" demo/office.conf > /dev/null
  cmp demo/office.conf "$work/saves/$name"
  list_saves | diff "$work/listed" -
done
for name in folder pipe missing/a.conf; do
  echo "save $work/saves/$name" | run_failing demo/office.conf > /dev/null
  list_saves | diff "$work/listed" -
done
(umask 027 && echo "save $work/masked.conf" | "$work/switchd")
test "$(stat -c %a "$work/masked.conf")" = 640

# Settings that wouldn't load aren't saved, and she can still mend them with the edits that she has.
mkdir "$work/stuck"
cp demo/office.conf "$work/stuck/my.conf"
printf '%s\n' 'set port[3]' 'set port[3]/mode trunk' plan 'refuse 2' 'refuse 3' commit \
  "save $work/stuck/my.conf" "save $work/stuck/new.conf" plan "save $work/stuck/new.conf" commit \
  "save $work/mended.conf" | run_failing "$work/stuck/my.conf" | tail -n +6 > "$work/printed"
diff -u - "$work/printed" <<'END'
Can't save, because the daemon couldn't start from these settings:
  port[3]/mode: it's required
Can't save, because the daemon couldn't start from these settings:
  port[3]/mode: it's required
1. set port[3]/mode to trunk
Can't save, because the daemon couldn't start from these settings:
  port[3]/mode: it's required
Committed 1 step.
END
cmp demo/office.conf "$work/stuck/my.conf"
test "$(ls -A "$work/stuck")" = my.conf
echo show | "$work/switchd" "$work/mended.conf" | grep -qx 'port\[3\]/mode trunk'
