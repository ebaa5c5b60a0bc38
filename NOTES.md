# Notes

## Open questions about the spec
- **Who gets the benefit of a doubt that no evidence can settle?** If two customers each have a doubtful coin from one tube, and a refill shows that just one of the two fell, nothing can say whose it was. Both claims stay open, for the ticket office to decide.
- **What does settling a claim pay?** The spec doesn't say. A coin that's shown to have fallen becomes confirmed, and one that's shown to have stayed becomes debt. The machine never drops that debt by itself, since the customer has left. It pays when the slip is redeemed.
- **What if coins are taken from a tube by hand?** The spec doesn't say, and rules 3, 5 and 6 rely on it not happening. The machine reports a fault when it notices, but has no recount, and still trusts that tube's later evidence. So a doubtful coin that stayed and was then taken can be confirmed as paid.
- **Which coins are there?** Belgium rounds cash to 5 cents, so there's one tube for each coin from 0.05 to 2.00. Any other amount is refused, and not rounded.

## Rules that must always hold
1. **The books add up.** Confirmed coins, doubtful coins and the remaining debt always add up to the change owed.
2. **Nobody is paid twice.** No coin is released before the intention to release it is on disk, and a doubtful release is never repeated.
3. **A promise is kept.** Change is promised only if each tube's lowest possible count covers it, and a power cut doesn't stop the certain part from being paid.
4. **Nobody is turned away needlessly.** Exact change is found whenever the lowest counts permit it.
5. **The ranges tell the truth.** What a tube really holds is always inside its range.
6. **A claim is settled by evidence alone,** never wrongly, and as soon as the evidence allows.
7. **Nobody is left short without a slip.**

## Other rules
- Coins are released one at a time, largest first, so one power cut puts at most one coin in doubt.
- A release or a refill that the mechanism gives no certain answer for, or whose answer can't be saved, is treated as a power cut.
- An interrupted refill may have added anything from none to all of the offered coins. It widens the range, and may leave earlier claims on that tube open for good.
- There's no slip if, by the end of the payout, a sensor has shown that every doubtful coin fell.
- A slip or a receipt may be printed twice after a power cut. It has the same number, and is good only once.
- A run whose output is blocked keeps its turn, and other runs wait. A signal ends it within a few seconds, and the next start prints any slip or receipt that it couldn't.
- A slip can be redeemed only when none of it is in doubt. If that payout is interrupted too, it gets a new slip with the same number.
- Only the latest `--sale` can be repeated. A lower number, or the same one with another amount, is refused.
- If a tube turns out to be empty, or a sensor or a refill contradicts its range, as after someone has taken coins out, the run stops with a fault, and the next one goes on. The tube's range starts over from that evidence alone. Whatever a payout had yet to take from the tube becomes debt, and coins that were in doubt there stay in doubt for good.
- A journal that's damaged or gone stops every command that reads it. `init` never replaces a machine's tubes, or a journal that has a payout. But a journal that has lost its end, or whose last record is damaged, can't be told from a torn write, and the machine goes on from what's left.
- A tube holds at most a billion coins, and an amount is at most a trillion euros. These only keep the arithmetic in range.
