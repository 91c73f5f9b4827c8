#!/bin/sh
# Types each session in test/sessions/ into the demo, which starts from the office's settings.
. test/common/setup.sh
build_demo $sanitized

# A session has the commands, each after "> ", among the lines that they should print.
for session in test/sessions/*.txt; do
  status=0
  sed -n 's/^> //p' "$session" | "$work/switchd" demo/office.conf > "$work/printed" 2>&1 || status=$?
  echo "(exit $status)" >> "$work/printed"
  grep -v '^> ' "$session" | diff -u --label "$session" - "$work/printed"
done
