#!/bin/sh
# Checks that a block follows its user however many reports it gets.
. test/common.sh
build bench/hot/main.stet
"$program" > "$report"
expect_report <<END
used only by node 7: on node 7
shared, and then used only by node 7: on node 7
END
