#!/bin/sh
# Deletes all of the largest settings, and the last step fails. Then she tries again, and every undo
# fails too.
. test/common/setup.sh
. test/common/largest.sh
build_demo $sanitized

{
  delete_everything
  printf '%s\n' plan 'refuse 204796' commit "save $work/after.conf" plan
  seq -f 'refuse %.0f' 204796 409591
  echo commit
} | run_failing "$work/full.conf" > "$work/printed"
failure="Step 204796 (delete port[48]) failed with code 5. Everything is back as it was"
test "$(grep '^Step ' "$work/printed")" = "$(printf '%s.\n%s, except:' "$failure" "$failure")"
cmp "$work/full.conf" "$work/after.conf"

# The second report names every other step that she was shown, latest first.
grep '^[0-9]' "$work/printed" | tail -n 204796 | sed '$d' | tac > "$work/shown"
sed -n 's/^  Step \([0-9]*\) (\(.*\)) is still in effect: .*/\1. \2/p' "$work/printed" | cmp "$work/shown" -
test "$(grep -c '^  Step ' "$work/printed")" = 204795
