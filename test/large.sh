#!/bin/sh
# Runs the largest tubes, and a payout that's long enough for checkpoints, through $PROGRAM.
set -eu

"$PROGRAM" init --capacity 1000000000 --coins 1000000000
"$PROGRAM" quote 3850000000 | grep -qx '  1000000000 x 0.05'
if "$PROGRAM" quote 3850000000.05; then exit 1; fi

if "$PROGRAM" --cut-after 1500 pay 4000; then exit 1; fi
"$PROGRAM" start | grep -q 'Confirmed paid  *3998.00'
"$PROGRAM" refill 2 | grep -q 'claim 1 is settled: owed 4000.00 = confirmed 4000.00'
"$PROGRAM" peek | grep -qx 'tray: 4000.00'

"$PROGRAM" declare 2 1000000000 | grep -qx 'tube 2.00: declared, now 1000000000'
if "$PROGRAM" declare 2 1000000001; then exit 1; fi

# A slip with a doubt, and a debt that's long enough for checkpoints.
if "$PROGRAM" --cut-before 1 pay 4002; then exit 1; fi
"$PROGRAM" declare 2 1000000000
"$PROGRAM" start | grep -q 'Still due  *4000.00'
"$PROGRAM" redeem 2 | grep -q 'Confirmed paid  *4000.00'
"$PROGRAM" peek | grep -qx 'tray: 8000.00'
