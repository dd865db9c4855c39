#!/bin/sh
# Runs rebalances whose third turn makes room many times. The benchmark fails if one is too slow.
# The digests are recorded from the slower allocator that was there when each line was added.
set -e
folder=$(mktemp -d)
trap 'rm -r "$folder"' EXIT
stet build bench/turns/main.stet -o "$folder/turns"
"$folder/turns" > "$folder/report"
diff - "$folder/report" <<END
one way, within 256 MiB: 7714 moves, [0, 178086976] shifted, digest 11992725516230812713
one way, within 32 MiB: 2489 moves, [0, 33554432] shifted, digest 17311239388975401330
swapping sockets: 40000 moves, [0, 5120256] shifted, digest 18221938958672207043
END
