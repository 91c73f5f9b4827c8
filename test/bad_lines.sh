#!/bin/sh
# Gives the demo lines that have a zero byte or a bad number.
. test/common/setup.sh
build_demo $sanitized

# A zero byte doesn't cut an edit short.
printf 'delete port[1]\0/enabled\nplan\n' | run_failing demo/office.conf > "$work/printed"
grep -q "^  port\[1\].*/enabled: there's no such setting$" "$work/printed"

# No other line is taken for the part before its zero byte, whether it's typed or saved.
for line in 'set vlan[20]' 'set system/hostname lab' 'delete port[1]' "save $work/cut.conf" \
  'refuse 1' 'timeout 1' plan commit discard show help '' 'trial 60' 'wait 1' restart; do
  printf 'plan\n%s\0x\nplan\n' "$line" | run_failing demo/office.conf > /dev/null
done
for line in 'vlan[20]' 'system/hostname lab' ''; do
  printf '%s\0x\n' "$line" > "$work/damaged.conf"
  run_failing "$work/damaged.conf" < /dev/null > "$work/printed"
  test "$(head -n 1 "$work/printed")" = Refused:
done

# A limit or a wait has to be a whole number, and a wait can't turn the clock back or overflow it.
for line in 'trial ' 'trial 60s' 'trial 1.5' 'trial 99999999999999999999' 'wait ' 'wait -1' \
  'wait 9223372036854776'; do
  printf 'plan\n%s\nsave %s\n' "$line" "$work/no_trial.conf" | run_failing > /dev/null
  rm "$work/no_trial.conf"
done
