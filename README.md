# payout
A coin payout controller that keeps honest books through power cuts. It drives six simulated tubes, from 0.05 to 2.00, and journals its intention before each coin. After a cut it keeps a range for each tube, pays the certain part and prints a claim slip for the doubtful part. Refills and low-level sensors later narrow the ranges and settle the claims. It also takes customers' money, keeps their coins for change, and has books for the cash box.

Build it with `stet build -o tmp/payout`, and put that on your PATH. Then cut the power just before the second coin falls:

    $ payout init --coins 20
    journal: journal wasn't in machine, so a new empty one was created there
    $ payout pay 3.70 --cut-before 2
    payout: the power has been cut
    $ payout start
    ======== CLAIM SLIP 1 ========
    Change owed               3.70
    Confirmed paid            2.70
    Doubtful                  1.00
    Still due                 0.00
    Your change was interrupted.
    Please keep this slip.
    $ payout status | head -2
    tube 2.00: 19
    tube 1.00: 19 to 20
    $ payout refill 1
    claim 1 is settled: owed 3.70 = confirmed 2.70 + doubtful 0.00 + debt 1.00
    tube 1.00: added 80, now 100
    $ payout redeem 1
    payout 1: 3.70 paid in full

| Command | What it does |
|-|-|
| `init` | Sets up a machine, with `--capacity`, `--low-mark` and `--coins` for each tube |
| `quote AMOUNT` | Says whether the amount can certainly be paid, and with which coins |
| `pay AMOUNT` | Pays it. With a rising `--sale N`, it's safe to run again after a cut |
| `sell PRICE MONEY...` | Takes coins, and notes of 5, 10, 20 or 50. It pays the change as `pay` does, and then stores the coins. It shares `--sale N` with `pay` |
| `refill COIN [COUNT]` | Loads as many of the coins as fit. Filling a tube to the top counts it exactly |
| `redeem SLIP` | Pays the slip's whole debt, even if the rest is in doubt. If anything is then unconfirmed, it prints the slip again |
| `collect` | Prints the current period's cash books, and begins the next period |
| `start` | Reads the sensors, finishes an interrupted payout and stores any waiting coins. The six above do this first |
| `declare COIN COUNT` | Says that a tube was changed by hand, and now holds COUNT coins. It moves no coin, reads no sensor and finishes no payout |
| `reimburse SLIP AMOUNT` | Records that the ticket office pays the slip's whole debt. With `--voucher N`, it's safe to run again. Like `declare`, it doesn't start the machine |
| `status`, `claims` | Print the ranges and the claims, and move no coin |
| `cash [PERIOD]` | Prints a period's cash books, by default the current one's, and moves no coin |
| `peek` | Prints what's really in the tubes and the tray, which the controller can't see |

The machine is the folder ./machine, or `--machine FOLDER`. Runs on one machine take turns. `--cut-before N` and `--cut-after N` cut the power at a run's Nth release, refill or stored coin, and `kill -9` works too: slow the coins with `--move-time 1s`. SIGTERM, SIGHUP and Ctrl-C wait for the moving coin, so they leave no doubt.

If the tubes' file, tubes.json, is missing from a machine that has had a payout, `claims`, `status`, `cash` and `reimburse` work as usual. `init` refuses, and the other commands exit with 3, record nothing and say that the tubes are missing.

The machine relies on the disk keeping what it has synced, so never put a journal back from a backup. It reads the journals of earlier builds, but they may not read one that it has written to.

It exits with 0 when it's done, 1 for a refusal, 2 for a wrong command line, 3 for a fault in the disk, the output or the tubes, and 4 at a simulated cut. After 3 or 4 a payout or a sale may be under way, and the next start finishes it, unless that meets a fault too.

**The refusal `a new sale needs a number above N` doesn't show whether an older sale was paid.** Never send that sale again under a new number.

## Selling, and the cash box
    $ payout -m shop init --capacity 10 --low-mark 2 --coins 9
    journal: journal wasn't in shop, so a new empty one was created there
    $ payout -m shop sell 3.30 2 2
    payout 1: 0.70 paid in full
    $ payout -m shop sell 4.50 5 1 1 --cut-after 3
    payout 2: 2.50 paid in full
    payout: the power has been cut
    $ payout -m shop cash
    period 1: sales 2, prices 7.80, change 3.20
    taken 11.00 = tubes 2.00 + box 7.00 + doubtful 1.00 + waiting 1.00

A sale is refused, and takes nothing, if the money is short or exact change can't be promised without that customer's coins. Otherwise its notes go in the cash box, and its coins wait until the change has been paid. Each then goes into its tube, largest first, or into the box if the tube is full.

Only `sell` counts in the books. `change` is the change owed, and `tubes` and `box` are what certainly went there. A coin that's cut on its way is `doubtful` while the evidence allows both. Later evidence can settle it even after a collection, and `cash PERIOD` shows that.

**A cut in storing gives no slip, but it may leave an earlier claim on that tube open for good.** A count may be unable to tell a customer's coin that went in from a coin of change that never fell.

To empty the box, run `collect`, and wait for it to exit with 0. The box should then hold at least `box`, and at most `box` plus `doubtful`. If `collect` stops, `cash` shows whether the next period has begun.

## Changing a tube by hand
1. Before you take coins out, fill the tube to the top with `refill COIN`. That settles what can be settled.
2. Take or add the coins, and count what the tube now holds.
3. Run `declare COIN COUNT` for each tube that you've changed, before the machine next starts. If you're not sure that it was recorded, run it again.

Coins that are still in doubt in a declared tube stay in doubt for good, on slips and in the cash books. What an unfinished payout had yet to take from it becomes debt. Waiting coins are still stored at the next start, so leave them out of COUNT.

**An undeclared change or a wrong COUNT can still mislead the machine.** It may then promise coins that aren't there, or settle a claim or the cash books wrongly, and it may never notice.

**It can even leave a customer with neither the change nor a slip.** If a coin is taken out undeclared, before a cut or after it, the sensor may then read just as if the cut coin had fallen. The machine can't tell those apart, so it prints `paid in full`, and keeps no claim.

## Paying a slip at the ticket office
1. Check the customer's paper slip, and read its debt in `claims`. The figure on the paper may be out of date.
2. Run `reimburse SLIP AMOUNT --voucher N`, with that whole debt. **Always give a fresh voucher number** from the till. It works even if the machine is out of order, short of coins or missing its tubes.
3. If the command is killed, loses power or exits with 3, it may still have been recorded. **Repeat it unchanged,** until it exits with 0 or is refused with 1. It doesn't matter what the machine does meanwhile.
4. **Pay once for each voucher, and only after an exit of 0.** Pay AMOUNT, whatever debt the slip's line now shows. If that line has any doubt or debt, give the slip back.
5. **Never pay on a refusal,** even of a repeat. Read `claims` again, since the machine or another counter may have paid.

For example:

    $ payout claims
    claim 1 is open: owed 3.00 = confirmed 0.00 + doubtful 1.00 + debt 2.00
    $ payout reimburse 1 2.00 --voucher 7
    claim 1 is open: owed 3.00 = confirmed 2.00 + doubtful 1.00 + debt 0.00
    $ payout reimburse 1 2.00 --voucher 7
    voucher 7 was already recorded
    claim 1 is open: owed 3.00 = confirmed 2.00 + doubtful 1.00 + debt 0.00

A voucher is remembered with its slip for good, and the same SLIP, AMOUNT and N again records nothing. Voucher numbers needn't rise, and on another slip the same number is a new one. Without `--voucher`, nothing can show whether a stopped command was recorded.

It refuses with 1, and changes nothing, if the slip has that voucher for another amount. Otherwise a voucher that's new is refused, and isn't used up, if there's no such slip, the slip has no debt, or AMOUNT isn't the debt. The money is the office's own, so the cash books don't show it. If a cut has left the slip's redemption unfinished, the coins that were still to come are never released.

## If the journal is damaged
Every command that meets the damage exits with 3, and says:

    payout: the journal is damaged. Keep its files, and don't restore a backup, which could pay coins twice

A backup knows nothing of what was paid after it was made, and nor does a copy of the folder. The same goes for a journal that has been lost.
1. Set the machine's whole folder aside, with its files as they are, as in `mv machine machine.damaged`.
2. Set up a new machine with `init`.

**The new machine's slip numbers start again from 1, so old slips mustn't be paid from it,** by `redeem` or by `reimburse`. An old slip would collect a new customer's debt. It knows none of the old sale numbers or vouchers either, so never repeat on it a command that stopped on the old one.

## What's proved
The numbers are those of the rules in NOTES.md. The claims are mostly in src/controller.stet and src/ledger.stet, and the next section says where they stop. Two words are used throughout:
- A *possible history* is one way that the cut movements may really have gone, given all that has been recorded.
- A job is *hindered* if the journal or the output can't be written, a signal arrives, a release or a stored coin isn't confirmed by the mechanism, or a tube contradicts its range.

1. **The books add up.** Confirmed coins, doubtful coins and debt make the change owed. A slip's doubt and debt are never negative.
2. **Nobody is paid twice.** Each coin is journaled before it's released, and a doubtful release is never repeated. A slip is redeemed or reimbursed for exactly its debt, and keeps its doubts. However often that happens or is cut, its customer gets no more than the change owed. No sale number gets two payouts.
3. **A promise is kept.** The coins that a payout has yet to release are within the tubes' lowest counts. A start releases just what was left of an interrupted payout, unless it's hindered.
4. **Nobody is turned away needlessly.** Exact change is found whenever the lowest counts permit it. `pay` then releases just the amount, and `redeem` just the slip's debt, unless they're hindered. Neither succeeds without paying, except for a repeat of the latest sale.
5. **The ranges tell the truth.** Only what the mechanism reported is recorded as evidence. A range that held the tube's real count still does after any report or cut, and a true report is never taken for a contradiction. If a tube is found empty or contradicts its range, the range starts over as the counts that fit that finding, if any do. `declare` makes the range just COUNT and moves no coin, or refuses a COUNT above the capacity.
6. **A claim is settled by evidence alone.** In every possible history, the customer has had all that's confirmed, and none of the debt. Money is doubtful only if the customer has had it in one possible history and not in another. No sensor has more to say when a coin is released, a slip is printed or a job that uses the mechanism ends. Once a tube is declared, its earlier doubts are never settled, and what a payout had yet to take from it becomes debt.
7. **Nobody is left short without a slip,** so long as each change by hand is declared: a coin that's taken out undeclared can pass for a cut coin that fell. A payout that ends with anything unconfirmed is kept as a claim, and no claim is ever forgotten. The step that finishes a payout prints its slip or its receipt before it closes it. That every payout ends by this step, and so gets its paper, is only tested.
8. **Every cent taken is in the books once.** What's taken equals prices plus change, and also tubes plus box plus doubtful plus waiting. Only a sale adds to it, in the same record that promises its change. If the lowest counts permit a new sale's change, `sell` takes the money, pays just the change and stores coins worth just the customer's, unless it's hindered. Any other `sell` takes nothing, and is refused unless it repeats the latest sale. No period ends while a coin is waiting, and `collect` prints the books before it ends one.
9. **The box's books tell the truth.** A stored coin is booked where the mechanism said that it went, if some count of the tube fits that answer. In every possible history, what went into the box in a period is at least `box`, and at most `box` plus `doubtful`. Money is doubtful only if it's in the box in one possible history and not in another.
10. **Storing coins does no harm.** No coin is stored while change is still to be released. Each coin is journaled before it's stored, and is never stored again. A start stores coins worth just those that were waiting, unless it's hindered. A stored coin counts as a refill of one, so 5 and 6 cover it.
11. **A reimbursement is one record,** and a new one succeeds only once the journal has taken it. Given a slip's whole debt, above 0.00, it confirms that amount and leaves the doubt, whatever the last run left unfinished. No coin is left to be released for that slip. Anything else records nothing, and is refused unless it repeats a voucher. That the record is whole or absent after a power cut is only tested.
12. **A reimbursement changes only its own slip.** It changes no other slip's books, no tube's range and no period's books, and moves no coin.
13. **A voucher is recorded at most once.** A reimbursement with a voucher succeeds only if the books then have that slip, amount and voucher. Only its own reimbursement uses a voucher up, and nothing changes or forgets it. Given again on that slip, it records nothing: it succeeds with the same amount, whatever has happened since, and is refused with any other. That the books which a repeat finds are safely on disk is only tested.

## Where the proofs stop
These parts of the rules are only tested:
- **Going from one run to the next.** The proofs are about one job at a time. They don't show that the next run reads the same books back from the journal, or that runs take turns.
- **The command line and the exit code.** That includes handing a command its arguments, sorting MONEY into coins and notes, and exiting with 0 only when the job has succeeded.
- **What's printed.** The books are proved, but not that `claims`, `status`, `cash` or `reimburse` shows the right ones, or how any figure is written out.
- **Setting a machine up** with `init`, and telling a new machine from one whose tubes are missing.
- **What the clerk pays, and what messages advise,** which are rules 14 and 15.

The proofs assume that:
- The mechanism's answers are true, and each change by hand is declared, with the right count, before the machine next starts. Otherwise a range can be false, and a claim or the cash books can be settled wrongly.
- The clerk follows the steps above, and so hands over money just once for each voucher that's recorded, and for nothing else.
- The disk keeps what it has synced. A journal that loses its end can repeat a coin, or forget a reimbursement.

Any job fails if it can't write its record to the journal. The proofs don't rule out a panic either. Arithmetic and indexes that aren't proved safe are checked at run time, and so are the books that are read from disk.

## What's only tested
- The whole program refuses, pays, sells, and prints ranges, claims, slips and cash books just as a model that lists every possible history does, through drawn jobs, declarations, reimbursements, vouchers and cuts (src/model.tests).
- Change takes the fewest coins, and a customer's coins are stored largest first.
- The books match the simulated tray after kills, power losses and disk faults, and when several runs come at once. No claim or sale number is lost to one of those faults inside a checkpoint.
- After those faults, a sale has been recorded whole or not at all, and the cash books fit the simulated tubes.
- A declaration is recorded whole or not at all, and is safe to repeat.
- After kills, power losses and disk faults, even inside a checkpoint, a reimbursement is on disk whole or not at all. It outlasts a power loss once it has exited with 0, or its repeat has been refused. A slip that's presented in several places at once is paid once.
- A clerk who follows the steps above pays just what's recorded, after any of those faults, and whatever is redeemed, refilled or paid at another counter between attempts. A voucher outlasts a checkpoint, and a power loss once it has exited with 0.
- An earlier build's journal keeps its ranges, slips and sale numbers, and its slips can be reimbursed. One from before `sell` opens in period 1 with nothing taken.
- Damage before the journal's last record stops the run with the warning about backups, and `init` doesn't start a used machine over. No message advises a backup, whatever becomes of the journal's files.
- Without the tubes' file, the office's commands work as usual, and the others record nothing.
- An undeclared change to a tube stops at most one run. Until the tube has been reported, a customer whose coin from it is cut may get neither that coin nor a slip. Every other customer gets the change or a slip, and once the tube has been reported, it makes no claim false.
- The simulated tubes, the command line, and signals, even while either output is blocked.

NOTES.md has the finer rules.
