# Notes

## Rules that must always hold
1. **The books add up.** Confirmed coins, doubtful coins and the remaining debt always add up to the change owed.
2. **Nobody is paid twice.** No coin is released before the intention to release it is on disk, and a doubtful release is never repeated. However often a slip is redeemed, reimbursed or cut, its customer never gets more than the change owed.
3. **A promise is kept.** Change is promised only if each tube's lowest possible count covers it, and a power cut doesn't stop the certain part from being paid.
4. **Nobody is turned away needlessly.** Exact change is found whenever the lowest counts permit it.
5. **The ranges tell the truth.** What a tube really holds is always inside its range.
6. **A claim is settled by evidence alone,** never wrongly, and as soon as the evidence allows. A declared change never settles one, then or later.
7. **Nobody is left short without a slip,** so long as each change by hand is declared. The machine can't tell a coin that was taken out undeclared from a cut coin that fell, and may then print `paid in full`.
8. **Every cent taken is in the books once,** and what's taken equals prices plus change.
9. **The box's books tell the truth.** What really went into the cash box in a period is at least `box`, and at most `box` plus `doubtful`.
10. **Storing coins does no harm.** It never breaks a promise of change, or settles a claim wrongly.
11. **A reimbursement is recorded whole or not at all,** and once it has exited with 0, no power cut loses it.
12. **A reimbursement changes only its own slip.** It changes no tube's range and no period's cash books.
13. **A voucher is recorded at most once,** however often its command is stopped or repeated. That command exits with 0 only if its slip, amount and voucher are on disk.
14. **A clerk who follows README.md pays just what the books record as reimbursed,** whatever the machine does between attempts.
15. **No message tells staff to do something that could pay a customer twice.**

## Other rules
The owner has decided these:
- The machine goes back into service after it has reported a disturbed tube. It doesn't wait for staff.
- It relies on the disk keeping what it has synced. A journal that loses its end, or is put back from a backup, can repeat coins and sales, sometimes with no warning.
- A doubt that no evidence can settle stays open. If two customers each have a doubtful coin from one tube, and a refill shows that just one of the two fell, nothing can say whose it was.
- A coin that's shown to have fallen becomes confirmed, and one that's shown to have stayed becomes debt. Debt is paid only by `redeem`, or by the ticket office after `reimburse`.
- `reimburse` makes a slip's whole debt confirmed, as `claims` shows it, and refuses any other amount. Any doubt stays on the slip, and what becomes debt later is redeemed or reimbursed in its turn.
- Anyone who gives a slip's number can redeem it, so the caller checks the paper slip. The caller also answers for its sale numbers.
- There are six coins, from 0.05 to 2.00. An amount that they can't make is refused, and not rounded.
- A sale's change is planned without that customer's coins. A sale is recorded whole or not at all, and one that's refused takes nothing.
- A customer's coins are stored after the change, one at a time, largest first. Each gives the same evidence as `refill COIN 1`, and is a movement even if its tube is full. If the mechanism's answer contradicts the tube's range, the coin is still booked where the mechanism said it went.
- A coin that's cut before it reaches its tube ends in the box. A cut coin is never stored again, and gives no slip.
- Money in the cash books is doubtful only while the evidence allows both tube and box. A period's doubts are judged together, even after it has been collected. A declared or disturbed tube leaves them open for good.

These are the program's own:
- Coins are released one at a time, largest first, so one power cut puts at most one coin in doubt.
- A release, a refill or a stored coin that the mechanism gives no certain answer for, or whose answer can't be saved, is treated as a power cut. So is an answer that no count of the tube could fit.
- An interrupted refill may have added anything from none to all of the offered coins. It widens the range, and may leave earlier claims on that tube open for good.
- There's no slip if, by the end of the payout, a sensor has shown that every doubtful coin fell.
- A slip or a receipt may be printed twice after a power cut. It has the same number, and is good only once.
- A run whose output is blocked keeps its turn, and other runs wait. A signal ends it within a few seconds, whichever output is blocked and even at a simulated cut, and the next start prints any slip or receipt that it couldn't.
- `redeem` pays a slip's whole debt, as it stands when the payout begins, or else nothing. Any doubt stays on the slip, and what becomes debt later is redeemed in its turn. If anything is then unconfirmed, the slip is printed again, with the same number.
- If a slip's redemption is unfinished, its debt includes the coins that have yet to be released. `reimburse` takes their place, so they're never released. The next start still ends that payout, and prints its receipt or its slip.
- A payout has no slip to reimburse until `claims` lists it, even if `status` shows it as unfinished with a debt.
- All of a slip's doubts are judged together, including those from its redemptions. If just one of its two doubtful coins of 2.00 fell, then 2.00 is confirmed and 2.00 is debt, though nobody knows which fell.
- Only the latest `--sale` can be repeated, whether it was a `pay` or a `sell`. A lower number is refused. So is the same one with the other command, or with another amount, price or money: two notes of 5 aren't one of 10. So a number that's too high by mistake rules out all those below it, for good.
- If a tube turns out to be empty, or a sensor or a refill contradicts its range, as after someone has taken coins out, the run stops with a fault, and the next one goes on. The tube's range starts over from that evidence alone. Whatever a payout had yet to take from the tube becomes debt, and coins that were in doubt there stay in doubt for good.
- `declare` starts a tube's range over in the same way, as just COUNT, and is no fault. That holds even if COUNT fits the old range, and for a coin that the last cut left in doubt. If the sensor contradicts COUNT, the next start reports a disturbed tube.
- A COUNT that doesn't fit in 64 bits is a wrong command line, and any other that's above the capacity is a refusal.
- A PERIOD, or a SLIP for `reimburse`, that's negative or doesn't fit in 64 bits is a wrong command line. Period 0 is refused, as one that hasn't begun.
- `collect` prints the books before it begins the next period, so one that's stopped may print the same period's books again.
- A journal that's damaged or gone stops every command that reads it. A record that this build can't replay, such as a later build's, counts as damage. If the files are changed under a run, it stops at its next record and says only what happened, and the next run reports any damage.
- `init` never replaces a machine's tubes, or a journal that has a payout.
- A journal that has lost its end, or whose last record is damaged, can't be told from a torn write, and the machine goes on from what's left.
- A machine that has no tubes and no payout counts as not set up, since an interrupted `init` leaves one. `init` then starts it over, even if it had been refilled.
- A tube holds at most a billion coins, and an amount is at most a trillion euros. These only keep the arithmetic in range.
