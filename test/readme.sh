#!/bin/sh
# Runs each example in README.md, which has to print just what's shown below it.
. test/common/setup.sh
build_demo $sanitized

blocks() { sed -n "/^\`\`\`$1\$/,/^\`\`\`\$/p" README.md | grep -v '^```'; }

blocks text > "$work/shown"
blocks sh | sed 's|^dist/switchd |"$switchd" |' > "$work/examples"
switchd="$work/switchd" sh "$work/examples" 2>&1 | diff -u "$work/shown" -
