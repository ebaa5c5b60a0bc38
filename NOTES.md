# Notes

## Rules that must always hold
1. **The books add up.** Confirmed coins, doubtful coins and the remaining debt always add up to the change owed.
2. **Nobody is paid twice.** No coin is released before the intention to release it is on disk, and a doubtful release is never repeated. However often a slip is redeemed, reimbursed or cut, its customer never gets more than the change owed. No message tells staff to do something that could pay a customer twice.
3. **Change is promised just when the tubes' lowest counts permit it, and the promise is kept.** Neither a power cut nor storing coins stops the certain part from being paid.
4. **The ranges tell the truth.** What a tube really holds is always inside its range.
5. **A claim is settled by evidence alone,** as soon as the evidence allows, and never wrongly, even by a stored coin. A declared change never settles one, then or later.
6. **Nobody is left short without a slip,** so long as each change by hand is declared.
7. **Every cent taken is in the cash books once, and truly.** What's taken equals prices plus change. What really went into the box in a period is at least `box`, and at most `box` plus `doubtful`.
8. **A reimbursement is recorded whole or not at all, and changes only its own slip.** It's recorded at most once for a voucher. Its command exits with 0 only if its slip, amount and any voucher are on disk, where no power cut loses them.
9. **A clerk who follows README.md pays just what the books record as reimbursed,** whatever the machine does between attempts.

## Other rules
Those marked (owner) are the owner's decisions, and the rest are the program's own.

### Payouts and sales
- An amount that the six coins can't make is refused, and not rounded. (owner)
- Coins are released one at a time, largest first, so one power cut puts at most one coin in doubt.
- There's no slip if, by the end of the payout, a sensor has shown that every doubtful coin fell.
- A slip or a receipt may be printed twice after a power cut, or after a signal has ended a run whose output was blocked. It has the same number, and is good only once. A `collect` that's stopped may likewise print its books again.
- `pay` and `sell` share their sale numbers, and the caller answers for them. (owner)
- A sale number below the latest is refused, so one that's too high by mistake rules out all those below it, for good. The latest is refused too with the other command, or with another amount, price or money: two notes of 5 aren't one of 10.

### Evidence
- A movement that the mechanism gives no certain answer for, or whose answer can't be saved or fits no count of the tube, is treated as a power cut. An interrupted refill may have added anything from none to all of the offered coins.
- A coin that's shown to have fallen becomes confirmed, and one that's shown to have stayed becomes debt. A doubt that no evidence can settle stays open, as when just one of two customers' doubtful coins from one tube fell. (owner)
- All of a slip's doubts are judged together, including those from its redemptions. If just one of its two doubtful coins of 2.00 fell, then 2.00 is confirmed and 2.00 is debt.
- If a tube turns out to be empty, or a sensor or a refill contradicts its range, the run stops with a fault. The range starts over from that evidence alone, as if the tube had been declared.
- The machine goes back into service after such a fault, and doesn't wait for staff. (owner)
- `declare` starts a range over even if COUNT fits it, and so leaves the last cut's coin in doubt too. It refuses a COUNT above the capacity. If the sensor contradicts COUNT, the next start reports the fault.

### Paying a slip's debt
- Debt is paid only by `redeem` or `reimburse`, and whole or not at all. Any doubt stays on the slip, and what becomes debt later is paid in its turn. (owner)
- Anyone who gives a slip's number can redeem it, so the caller checks the paper slip. (owner)
- If anything is unconfirmed after a redemption, the slip is printed again.
- `reimburse` refuses a slip that `claims` doesn't list or that has no debt, and any amount but the debt that it shows.
- If a slip's redemption is unfinished, its debt includes the coins that have yet to be released. `reimburse` takes their place, so they never are. The next start still ends that payout, and prints its receipt or its slip.
- A slip's voucher is refused with another amount, and a refusal doesn't use one up. Voucher numbers needn't rise, and on another slip the same number is a new one.

### The cash books
- Only `sell` counts in them, so the ticket office's money doesn't. `change` is the change owed.
- Each stored coin gives the same evidence as `refill COIN 1`, and is a movement even if its tube is full. It's booked where the mechanism said it went, even if that contradicts the tube's range. (owner)
- A stored coin that's cut gives no slip, and ends in the box if it hadn't reached its tube. (owner)
- A period's doubts are judged together, and are doubtful only while the evidence allows both tube and box. (owner)

### The machine's files
- A journal that has lost its end, or whose last record is damaged, can't be told from a torn write. The machine goes on from what's left, and can repeat coins and sales or forget a reimbursement, sometimes with no warning. (owner)
- A record that this build can't replay, such as a later build's, counts as damage. If the files are changed under a run, it stops at its next record and says only what happened.
- A machine that has no tubes and no payout counts as not set up, since an interrupted `init` leaves one. `init` starts it over, even if it had been refilled, and refuses any other.

### Numbers
- A tube holds at most a billion coins, and an amount is at most a trillion euros. These only keep the arithmetic in range.
- A declared COUNT, a PERIOD or a reimbursed SLIP that's negative or doesn't fit in 64 bits is a wrong command line. Any other that's out of range, such as period 0, is a refusal.
