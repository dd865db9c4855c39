#!/bin/sh
# Runs the farm's load, and compares the digest of its answers with what the untuned allocator gives
# once it has the same `halved_rounds`.
# The second run mixes the kinds of work, and has heavier use, so that far more blocks move.
set -e
folder=$(mktemp -d)
trap 'rm -r "$folder"' EXIT
stet build bench/farm/main.stet -o "$folder/farm"
"$folder/farm" > "$folder/report"
"$folder/farm" 4 50 20 >> "$folder/report"
diff - "$folder/report" <<END
large blocks: 230
percent full: [79, 90, 72, 77, 56, 97, 73, 88]
68769 moves, 28851 refusals, digest 11471638737590200094
large blocks: 287
percent full: [99, 93, 93, 80, 98, 79, 86, 83]
191498 moves, 23639 refusals, digest 3991810461682426819
END
