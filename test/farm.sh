#!/bin/sh
# Runs the farm's load, and compares the digest of its answers with what the untuned allocator gave.
# The second run mixes the kinds of work, and has heavier use, so that far more blocks move.
set -e
folder=$(mktemp -d)
trap 'rm -r "$folder"' EXIT
stet build bench/farm/main.stet -o "$folder/farm"
"$folder/farm" > "$folder/report"
"$folder/farm" 4 50 20 >> "$folder/report"
diff - "$folder/report" <<END
large blocks: 235
percent full: [94, 74, 78, 83, 82, 69, 75, 82]
70070 moves, 29827 refusals, digest 4332064175661536073
large blocks: 287
percent full: [99, 93, 93, 80, 98, 79, 86, 83]
191500 moves, 23639 refusals, digest 6160760300437126153
END
