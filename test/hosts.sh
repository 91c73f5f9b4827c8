#!/bin/sh
# Builds the library and its callers in C, and tests those. It runs in the package's folder.
set -eu

work=$(mktemp -d)
trap 'rm -rf "$work"' EXIT

stet build --lib c switchset.stet -o "$work/c"

# The sanitizers catch a bad access, and anything that the library made and nobody freed.
build() {
  cc -O1 -g -Wall -Wextra -Werror -fsanitize=address,undefined -fno-sanitize-recover=all \
    -iquote "$work/c" -iquote demo "$@" "$work/c/switchset_rt.c" "$work/c/libswitchset.a" -pthread
}

build demo/*.c -o "$work/switchd"

# A session has the commands, each after "> ", among the lines that they should print.
for session in test/sessions/*.txt; do
  status=0
  sed -n 's/^> //p' "$session" | "$work/switchd" demo/office.conf > "$work/printed" 2>&1 || status=$?
  echo "(exit $status)" >> "$work/printed"
  grep -v '^> ' "$session" | diff -u --label "$session" - "$work/printed"
done

# What's saved can be loaded again.
echo "save $work/saved.conf" | "$work/switchd" demo/office.conf > /dev/null
echo show | "$work/switchd" "$work/saved.conf" | tail -n +2 | diff -u demo/office.conf -
