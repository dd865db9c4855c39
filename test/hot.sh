#!/bin/sh
# Checks that a block follows its user however many reports it gets.
set -e
folder=$(mktemp -d)
trap 'rm -r "$folder"' EXIT
stet build bench/hot/main.stet -o "$folder/hot"
"$folder/hot" > "$folder/report"
diff - "$folder/report" <<END
used only by node 7: on node 7
shared, and then used only by node 7: on node 7
END
