#!/bin/sh
# Tries the built program, $PROGRAM, with real processes, locks and signals. It runs in an empty
# folder.
set -eu

same() {
  [ "$1" = "$2" ] || { echo "expected '$2', but got '$1'"; exit 1; }
}

on() { "$PROGRAM" --machine "$@"; }
tray() { on "$1" peek | sed -n 's/^tray: //p'; }

# Eight customers come at once, and there's enough for five.
on crowd init --coins 5
for _ in 1 2 3 4 5 6 7 8; do on crowd pay 3.85 >> receipts 2>> refusals & done
wait
same "$(grep -c 'paid in full' receipts) $(grep -c "can't promise" refusals)" "5 3"
same "$(tray crowd)" 19.25

# SIGTERM waits for the falling coin, so it leaves no doubt.
on term init --coins 20
"$PROGRAM" --machine term --move-time 500ms pay 40 &
until grep -q '"tray":\[[1-9]' term/tubes.json; do sleep 0.02; done
kill -TERM $!
code=0
wait $! || code=$?
same "$code" 143
same "$(on term start)" "payout 1: 40.00 paid in full"
same "$(tray term)" 40.00

# A slip that couldn't be printed is printed at the next start.
on paper init --coins 20
on paper --cut-before 1 pay 2 || true
code=0
on paper start > /dev/full || code=$?
same "$code" 3
on paper start | grep -q 'CLAIM SLIP 1'

# SIGKILL comes at all sorts of moments. Counting the tubes then settles the claim, and the customer
# has had exactly the change.
on kill init --coins 20
for sale in $(seq 1 40); do
  timeout -s KILL "0.$(printf %03d $((sale * 3)))" \
    "$PROGRAM" --machine kill --move-time 20ms pay 3.50 --sale "$sale" > /dev/null || true
  on kill pay 3.50 --sale "$sale" > /dev/null
  for coin in 2 1 0.50; do on kill refill "$coin" > /dev/null; done
  on kill redeem "$sale" > /dev/null 2>&1 || true
  same "$(tray kill)" "$((sale * 350 / 100)).$(printf %02d $((sale * 350 % 100)))"
done

same "$(on kill claims | grep -vc 'doubtful 0.00 + debt 0.00' || true)" 0

# SIGKILL comes at all sorts of moments in a sale. Paying out the tube's coins past its low mark then
# counts it, and the books have just the coins that went in.
for sale in $(seq 1 20); do
  on "sale$sale" init --coins 5
  timeout -s KILL "0.$(printf %03d $((sale * 4)))" \
    "$PROGRAM" --machine "sale$sale" --move-time 20ms sell 6 2 2 2 --sale 1 > /dev/null || true
  on "sale$sale" sell 6 2 2 2 --sale 1 > /dev/null
  kept=$((2 * ($(on "sale$sale" peek | sed -n 's/^tube 2.00: holds \([0-9]*\),.*/\1/p') - 5)))
  on "sale$sale" pay 6 > /dev/null
  same "$(on "sale$sale" cash | tail -1)" \
    "taken 6.00 = tubes $kept.00 + box $((6 - kept)).00 + doubtful 0.00 + waiting 0.00"
done

# SIGKILL comes while a reimbursement waits behind a redemption. Its repeat is refused.
on office init --coins 20
on office --cut-before 1 pay 2 || true
on office refill 2 > /dev/null
on office --move-time 3s redeem 1 > /dev/null &
until grep -q '"tray":\[1' office/tubes.json; do sleep 0.02; done
timeout -s KILL 0.2 "$PROGRAM" --machine office reimburse 1 2 --voucher 7 || true
wait
code=0
on office reimburse 1 2 --voucher 7 || code=$?
same "$code $(tray office)" "1 2.00"
