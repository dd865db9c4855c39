#!/bin/sh
# Runs a million blocks through the built benchmark, which fails if any is damaged.
. test/common.sh
build bench/main.stet
"$program" 1000000 > "$report"
grep -qx "no block was damaged" "$report"
