#!/bin/sh
# Tries the demo's commit after every kind of mistyped line, and its save after every kind of failed
# commit. That's hundreds of runs, so it's built without the sanitizers.
. test/common/setup.sh
build_demo -O2

# Types these lines in the middle of a batch, and says whether the commit that ends it went ahead.
commit_after() {
  { echo 'set vlan[20]'; printf '%b\n' "$@" 'set vlan[30]' plan commit show; } \
    | "$work/switchd" demo/office.conf > "$work/printed" || test $? = 1
  if grep -qx 'vlan\[30\]' "$work/printed"; then echo made; else echo refused; fi
}

expect_commit() {
  wanted=$1
  shift
  test "$(commit_after "$@")" = "$wanted" || { echo "the commit wasn't $wanted after: $*" >&2; return 1; }
}

# No command holds up a commit, even if it fails, but each does if it's mistyped in any way.
for line in 'set vlan[21]' 'delete port[1]' plan commit discard show "save $work/typed.conf" help \
  'trial 60' confirm cancel abandon 'wait 1' restart 'refuse 9' 'timeout 9' ''; do
  expect_commit made "$line"
  for mistyped in "x$line" " $line" "$(echo "$line" | sed 's/ \|$/x/')" "\0000$line"; do
    expect_commit refused "$mistyped"
  done
done
for command in trial wait refuse timeout; do
  for number in '' ' ' ' 60s' ' 1.5' ' -1' ' 1 2' ' 99999999999999999999'; do
    expect_commit refused plan "$command$number"
  done
done
expect_commit refused plan 'trial 0'
expect_commit refused plan 'trial 86401'

# That lasts just until her edits are forgotten.
for lines in plan show help commit 'plan\ncommit' confirm cancel abandon 'wait 1' 'trial 60' \
  'plan\nrefuse 1\ntrial 60' "save $work/typed.conf"; do
  expect_commit refused 'trail 60' "$lines"
done
for lines in discard restart 'plan\ntrial 60'; do expect_commit made 'trail 60' "$lines"; done

# Makes these calls of a commit go wrong, and saves. That has to work just if the demo can start from
# the settings that are left, and otherwise to give the complaints that the start would.
save_after() {
  echo old > "$work/left.conf"
  printf '%s\n' 'set port[3]' 'set port[3]/mode access' 'set port[3]/vlan 10' 'delete port[1]' \
    'delete port[2]/tagged[10]' 'set port[2]/mode access' 'set port[2]/vlan 10' plan "$@" commit help \
    "save $work/left.conf" show | "$work/switchd" demo/office.conf \
    | sed '1,/timeout N\.$/d' > "$work/printed"
  grep -q '^system' "$work/printed"
  sed -n '/^system/,$p' "$work/printed" > "$work/shown.conf"
  if "$work/switchd" "$work/shown.conf" < /dev/null > "$work/started"; then
    cmp "$work/shown.conf" "$work/left.conf"
  else
    test "$(cat "$work/left.conf")" = old || { echo "it can't start from what it saved after: $*" >&2; return 1; }
    test "$(grep '^  ' "$work/printed")" = "$(grep '^  ' "$work/started")"
  fi
}

for step in $(seq 10); do
  for undo in $(seq $((step + 1)) $((2 * step))); do
    save_after "refuse $step" "refuse $undo"
    save_after "timeout $step" "timeout $undo"
    save_after "refuse $step" "$(seq -f 'refuse %.0f' "$undo" 20)"
  done
done
