#!/bin/sh
# Runs the programs in test/c/, which check what only a caller in C can see.
. test/common/setup.sh

build $sanitized test/c/memory.c demo/board.c demo/schema.c -o "$work/memory"
"$work/memory"

build $sanitized test/c/bad_bytes.c demo/board.c demo/schema.c -o "$work/bad_bytes"
"$work/bad_bytes"

build $sanitized test/c/access_lists.c demo/board.c -o "$work/access_lists"
"$work/access_lists"
