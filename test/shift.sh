#!/bin/sh
# Shifts on nodes of half a million holes. The benchmark fails if any block is damaged.
# Joining all the holes shifts every block but the first, and each move into them joins two by
# shifting one. The figures for the trades are only recorded from an earlier run.
. test/common.sh
build bench/shift/main.stet
"$program" 500000 > "$report"
expect_report <<END
cost of joining all holes: 9999980, with 499999 lines shifted
moves into the holes: 250000, with 250000 lines shifted
moves that don't repay a shift: 0, with 0 lines shifted
trades: 988968, with 6688980 lines shifted
END
