#!/bin/sh
# Runs the largest tubes, and a payout that's long enough for checkpoints, through $PROGRAM.
set -eu

"$PROGRAM" init --capacity 1000000000 --coins 1000000000
"$PROGRAM" quote 3850000000 | grep -qx '  1000000000 x 0.05'
if "$PROGRAM" quote 3850000000.05; then exit 1; fi

if "$PROGRAM" --cut-after 1500 pay 4000; then exit 1; fi
"$PROGRAM" start | grep -q 'Confirmed paid  *3998.00'
"$PROGRAM" refill 2 | grep -q 'claim 1 is settled: owed 4000.00 = confirmed 4000.00'
"$PROGRAM" peek | grep -qx 'tray: 4000.00'

"$PROGRAM" declare 2 1000000000 | grep -qx 'tube 2.00: declared, now 1000000000'
if "$PROGRAM" declare 2 1000000001; then exit 1; fi

# A slip with a doubt, and a debt that's long enough for checkpoints.
if "$PROGRAM" --cut-before 1 pay 4002; then exit 1; fi
"$PROGRAM" declare 2 1000000000
"$PROGRAM" start | grep -q 'Still due  *4000.00'
"$PROGRAM" redeem 2 | grep -q 'Confirmed paid  *4000.00'
"$PROGRAM" peek | grep -qx 'tray: 8000.00'

# A sale with about as much money as a command line holds. Its change leaves room for half of its
# coins, and they're enough for checkpoints.
"$PROGRAM" refill 2
"$PROGRAM" sell 5002000 $(yes 50 | head -100000) $(yes 2 | head -2000) \
  | grep -qx 'payout 3: 2000.00 paid in full'
"$PROGRAM" collect \
  | grep -qx 'taken 5004000.00 = tubes 2000.00 + box 5002000.00 + doubtful 0.00 + waiting 0.00'

# The largest debt, which is all that full tubes hold but for one doubtful coin. Its redemption has
# begun, and the office pays the rest.
huge() { "$PROGRAM" --machine huge "$@"; }
huge init --capacity 1000000000 --coins 1000000000
if huge --cut-before 1 pay 3850000000; then exit 1; fi
for coin in 2 1 0.50 0.20 0.10 0.05; do huge declare "$coin" 1000000000; done
if huge --cut-after 1 redeem 1; then exit 1; fi
if huge reimburse 1 1000000000000; then exit 1; fi
reimburse() { huge reimburse 1 3849999996 --voucher 72057594037927936; }
reimburse | grep -q 'confirmed 3849999996.00 + doubtful 4.00 + debt 0.00$'
huge start | grep -q 'Still due  *0.00'
reimburse | grep -qx 'voucher 72057594037927936 was already recorded'
huge peek | grep -qx 'tray: 2.00'
