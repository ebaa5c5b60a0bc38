#!/bin/sh
# Signals the built program, $PROGRAM, while nobody reads its output.
set -eu

# Descriptor 3 is a pipe that's full.
mkfifo pipe
exec 3<> pipe
dd if=/dev/zero of=pipe bs=1 oflag=nonblock 2> /dev/null || true

# Runs a command whose output is blocked. SIGTERM comes after a second, and has to end it.
stopped() {
  code=0
  timeout --preserve-status --kill-after 15 1 "$PROGRAM" "$@" >&3 || code=$?
  [ "$code" = 143 ] || { echo "'$*' exited with $code"; exit 1; }
}

"$PROGRAM" init --coins 20

# The slip that couldn't be printed is printed at the next start.
"$PROGRAM" --cut-before 1 pay 2 --sale 1 || true
stopped start
"$PROGRAM" start | grep -q 'CLAIM SLIP 1'

# Each other thing that the program prints.
stopped pay 2 --sale 1
stopped quote 2
stopped refill 1
stopped refill 2
"$PROGRAM" refill 2
stopped redeem 1
stopped declare 0.05 20
stopped status
stopped claims
stopped peek

# This signal comes before the printing, while the last coin falls.
"$PROGRAM" start
stopped --move-time 2s pay 1 --sale 2

# Nothing was lost or paid twice.
"$PROGRAM" pay 1 --sale 2
"$PROGRAM" redeem 1 || true
"$PROGRAM" peek | grep -qx 'tray: 3.00'

# A sale whose receipt couldn't be printed has its coins stored later, and a period doesn't end
# until its books have been printed.
stopped sell 1 1
"$PROGRAM" start | grep -q 'paid in full'
stopped cash
stopped collect
"$PROGRAM" cash | grep -q '^period 1: sales 1,'
"$PROGRAM" cash | grep -q 'doubtful 0.00 + waiting 0.00$'

# A reimbursement is recorded before its line is printed.
"$PROGRAM" --cut-before 1 pay 2 || true
"$PROGRAM" refill 2
stopped reimburse 4 2
"$PROGRAM" claims | grep -qx 'claim 4 is settled: owed 2.00 = confirmed 2.00 + doubtful 0.00 + debt 0.00'

# Signals a run that's cut while its standard error is blocked, on a machine of its own. That has to
# end it, with the coin in doubt. An inner shell redirects it, or this one could block as it reports
# a kill.
stopped_at_cut() {
  machine="cut-$1-$2-$3"
  "$PROGRAM" -m "$machine" init --coins 20
  code=0
  timeout -s "$1" --preserve-status --kill-after 15 1 \
    sh -c 'exec "$@" 2>&3' sh "$PROGRAM" -m "$machine" "--cut-$2" 1 --move-time "${4:-0s}" pay 2 || code=$?
  [ "$code" = "$3" ] || { echo "a cut run exited with $code at SIG$1"; exit 1; }
  "$PROGRAM" -m "$machine" status | grep -q 'doubtful 2.00 + debt 0.00$'
}

stopped_at_cut TERM before 143
stopped_at_cut INT after 130
stopped_at_cut HUP before 129

# This signal comes before the cut, while the coin is moving.
stopped_at_cut TERM after 4 4s
