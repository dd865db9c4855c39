#!/bin/sh
# Runs a million blocks through the built benchmark, which fails if any is damaged.
set -e
folder=$(mktemp -d)
trap 'rm -r "$folder"' EXIT
stet build bench/main.stet -o "$folder/bench"
"$folder/bench" 1000000 > "$folder/report"
grep -qx "no block was damaged" "$folder/report"
