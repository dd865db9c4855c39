#!/bin/sh
# Grows blocks a line at a time on a node of 64 MiB. The benchmark fails if any block is damaged.
# One block fills the node with no shift, and the time limit is for that. The lines that the others
# shift are only recorded from an earlier run.
. test/common.sh
build bench/grow/main.stet
timeout 10 "$program" 64 > "$report"
expect_report <<END
one block: 1048576 lines used, and 0 shifted
two blocks: 262144 lines used, and 349514 shifted
many blocks: 262144 lines used, and 393216 shifted
END
