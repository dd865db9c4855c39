#!/bin/sh
# Runs rebalances whose third turn makes room many times. The benchmark fails if one is too slow.
# The digests are recorded from the slower allocator that was there when each line was added.
. test/common.sh
build bench/turns/main.stet
"$program" > "$report"
expect_report <<END
one way, within 256 MiB: 7714 moves, [0, 178086976] shifted, digest 11992725516230812713
one way, within 32 MiB: 2489 moves, [0, 33554432] shifted, digest 17311239388975401330
swapping sockets: 40000 moves, [0, 5120256] shifted, digest 18221938958672207043
shape 0, on 16 MiB: 574 moves, [3520, 512576] shifted, digest 8662934817170378210
shape 0, on 64 MiB: 2183 moves, [2624, 2289664] shifted, digest 10039169066921233547
shape 1, on 16 MiB: 550 moves, [0, 904768] shifted, digest 7827150557816777847
shape 1, on 64 MiB: 2227 moves, [0, 3682752] shifted, digest 3065497732720684934
shape 2, on 16 MiB: 546 moves, [0, 900160] shifted, digest 16999504103291029389
shape 2, on 64 MiB: 2209 moves, [0, 3447488] shifted, digest 8659426510233397048
shape 3, on 16 MiB: 116 moves, [307328, 784192] shifted, digest 5818918635504786475
shape 3, on 64 MiB: 443 moves, [1323072, 3094080] shifted, digest 15440128075381476876
shape 4, on 16 MiB: 798 moves, [0, 5456192] shifted, digest 3694182875250980967
shape 4, on 64 MiB: 3162 moves, [0, 21553600] shifted, digest 18162844024015539120
shape 5, on 16 MiB: 791 moves, [0, 5539072] shifted, digest 15187012643151433191
shape 5, on 64 MiB: 3215 moves, [0, 22221312] shifted, digest 4393111317058618579
shape 6, on 16 MiB: 184 moves, [3347264, 5085120] shifted, digest 9754442698135831778
shape 6, on 64 MiB: 672 moves, [12163008, 18830528] shifted, digest 9216877052173482990
shape 7, on 16 MiB: 835 moves, [1856, 5242368] shifted, digest 17185183209357386657
shape 7, on 64 MiB: 3557 moves, [23360, 22505792] shifted, digest 8606717877242906251
shape 8, on 16 MiB: 1812 moves, [2164864, 3340224] shifted, digest 3261493822655174108
shape 8, on 64 MiB: 6958 moves, [8141120, 13836352] shifted, digest 9415403629920602470
shape 9, on 16 MiB: 8497 moves, [1664, 2874880] shifted, digest 3866202074406528845
shape 9, on 64 MiB: 34206 moves, [2368, 11440384] shifted, digest 14266934093462729640
shape 10, on 16 MiB: 3758 moves, [192, 150848] shifted, digest 6858662365921507044
shape 10, on 64 MiB: 15220 moves, [128, 629568] shifted, digest 3380676519161594270
shape 11, on 16 MiB: 382 moves, [0, 438720] shifted, digest 15910810410912687550
shape 11, on 64 MiB: 1553 moves, [0, 1787520] shifted, digest 6950808202308775262
shape 12, on 16 MiB: 0 moves, [0, 0] shifted, digest 9029283256175885454
shape 12, on 64 MiB: 0 moves, [0, 0] shifted, digest 12973885366994065874
shape 13, on 16 MiB: 513 moves, [0, 754560] shifted, digest 9928326097036532098
shape 13, on 64 MiB: 2188 moves, [0, 3554048] shifted, digest 7386330316847069459
shape 14, on 16 MiB: 4265 moves, [0, 8570112] shifted, digest 1695871945782053279
shape 14, on 64 MiB: 17335 moves, [0, 34005120] shifted, digest 15323714157018642239
shape 15, on 16 MiB: 0 moves, [0, 0] shifted, digest 4070848086849762568
shape 15, on 64 MiB: 0 moves, [0, 0] shifted, digest 5632321458968771780
END
