#!/bin/sh
# Makes room on nodes whose past or whose neighbors could slow them. The benchmark fails if they do.
. test/common.sh
build bench/quote/main.stet
"$program" > "$report"
expect_report <<END
after many holes: 1048576 bytes for 327680
with no pin: 64 bytes for 20
with one pin: 1048576 bytes for 327680
after a job: 8000 lines shifted
beside a job: 8000 lines shifted
END
