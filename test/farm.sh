#!/bin/sh
# Runs the farm's load, and compares the digest of its answers with what the untuned allocator gives
# once it has the same `halved_rounds` and the order of turns that NOTES.md gives. That allocator is
# in the commit that added this script. Its answers were copied here, and it isn't run.
# The second run mixes the kinds of work, and has heavier use, so that far more blocks move.
. test/common.sh
build bench/farm/main.stet
"$program" > "$report"
"$program" 4 50 20 >> "$report"
expect_report <<END
large blocks: 230
percent full: [84, 68, 86, 79, 82, 64, 95, 79]
72627 moves, 27781 refusals, digest 14089414510146686534
large blocks: 287
percent full: [99, 93, 93, 80, 98, 79, 86, 83]
189155 moves, 23639 refusals, digest 4151217439676660992
END
