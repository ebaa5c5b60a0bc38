# payout
A coin payout controller that keeps honest books through power cuts. It drives six simulated tubes, from 0.05 to 2.00, and journals its intention before each coin. After a cut it keeps a range for each tube, pays the certain part and prints a claim slip for the doubtful part. Refills and low-level sensors later narrow the ranges and settle the claims. It also takes customers' money, keeps their coins for change, and has books for the cash box.

Build it with `stet build -o tmp/payout`, and put that on your PATH. Then cut the power just before the second coin falls:

    $ payout init --coins 20
    journal: journal wasn't in machine, so a new empty one was created there
    $ payout pay 3.70 --cut-before 2
    payout: the power has been cut
    $ payout start
    ======== CLAIM SLIP 1 ========
    Change owed               3.70
    Confirmed paid            2.70
    Doubtful                  1.00
    Still due                 0.00
    Your change was interrupted.
    Please keep this slip.
    $ payout status | head -2
    tube 2.00: 19
    tube 1.00: 19 to 20
    $ payout refill 1
    claim 1 is settled: owed 3.70 = confirmed 2.70 + doubtful 0.00 + debt 1.00
    tube 1.00: added 80, now 100
    $ payout redeem 1
    payout 1: 3.70 paid in full

| Command | What it does |
|-|-|
| `init` | Sets up a machine, with `--capacity`, `--low-mark` and `--coins` for each tube |
| `quote AMOUNT` | Says whether the amount can certainly be paid, and with which coins |
| `pay AMOUNT` | Pays it. With a rising `--sale N`, it's safe to run again after a cut |
| `sell PRICE MONEY...` | Takes coins, and notes of 5, 10, 20 or 50. It pays the change as `pay` does, and then stores the coins. It shares `--sale N` with `pay` |
| `refill COIN [COUNT]` | Loads as many of the coins as fit. Filling a tube to the top counts it exactly |
| `redeem SLIP` | Pays the slip's whole debt, even if the rest is in doubt. If anything is then unconfirmed, it prints the slip again |
| `collect` | Prints the current period's cash books, and begins the next period |
| `start` | Reads the sensors, finishes an interrupted payout and stores any waiting coins. The six above do this first |
| `declare COIN COUNT` | Says that a tube was changed by hand, and now holds COUNT coins. It moves no coin, reads no sensor and finishes no payout |
| `reimburse SLIP AMOUNT` | Records that the ticket office pays the slip's whole debt. Like `declare`, it doesn't start the machine |
| `status`, `claims` | Print the ranges and the claims, and move no coin |
| `cash [PERIOD]` | Prints a period's cash books, by default the current one's, and moves no coin |
| `peek` | Prints what's really in the tubes and the tray, which the controller can't see |

The machine is the folder ./machine, or `--machine FOLDER`. Runs on one machine take turns. `--cut-before N` and `--cut-after N` cut the power at a run's Nth release, refill or stored coin, and `kill -9` works too: slow the coins with `--move-time 1s`. SIGTERM, SIGHUP and Ctrl-C wait for the moving coin, so they leave no doubt.

The machine relies on the disk keeping what it has synced, so never put a journal back from a backup. It reads the journals of earlier builds, but they may not read one that it has written to.

It exits with 0 when it's done, 1 for a refusal, 2 for a wrong command line, 3 for a fault in the disk, the output or the tubes, and 4 at a simulated cut. After 3 or 4 a payout or a sale may be under way, and the next start finishes it, unless that meets a fault too.

## Selling, and the cash box
    $ payout -m shop init --capacity 10 --low-mark 2 --coins 9
    journal: journal wasn't in shop, so a new empty one was created there
    $ payout -m shop sell 3.30 2 2
    payout 1: 0.70 paid in full
    $ payout -m shop sell 4.50 5 1 1 --cut-after 3
    payout 2: 2.50 paid in full
    payout: the power has been cut
    $ payout -m shop cash
    period 1: sales 2, prices 7.80, change 3.20
    taken 11.00 = tubes 2.00 + box 7.00 + doubtful 1.00 + waiting 1.00

A sale is refused, and takes nothing, if the money is short or exact change can't be promised without that customer's coins. Otherwise its notes go in the cash box, and its coins wait until the change has been paid. Each then goes into its tube, largest first, or into the box if the tube is full.

Only `sell` counts in the books. `change` is the change owed, and `tubes` and `box` are what certainly went there. A coin that's cut on its way is `doubtful` while the evidence allows both. Later evidence can settle it even after a collection, and `cash PERIOD` shows that.

**A cut in storing gives no slip, but it may leave an earlier claim on that tube open for good.** A count may be unable to tell a customer's coin that went in from a coin of change that never fell.

To empty the box, run `collect`, and wait for it to exit with 0. The box should then hold at least `box`, and at most `box` plus `doubtful`. If `collect` stops, `cash` shows whether the next period has begun.

## Changing a tube by hand
1. Before you take coins out, fill the tube to the top with `refill COIN`. That settles what can be settled.
2. Take or add the coins, and count what the tube now holds.
3. Run `declare COIN COUNT` for each tube that you've changed, before the machine next starts. If you're not sure that it was recorded, run it again.

Coins that are still in doubt in a declared tube stay in doubt for good, on slips and in the cash books. What an unfinished payout had yet to take from it becomes debt. Waiting coins are still stored at the next start, so leave them out of COUNT.

**An undeclared change or a wrong COUNT can still mislead the machine.** It may then promise coins that aren't there, or settle a claim or the cash books wrongly, and it may never notice.

## Paying a slip at the ticket office
1. Check the customer's paper slip, and read its debt in `claims`. The figure on the paper may be out of date.
2. Run `reimburse SLIP AMOUNT`, with that whole debt. It works even if the machine is out of order or short of coins.
3. Once it exits with 0, hand over the money from the till. If the line that it prints says `open`, give the slip back, since its doubt may yet become debt.

For example:

    $ payout claims
    claim 1 is open: owed 3.00 = confirmed 0.00 + doubtful 1.00 + debt 2.00
    $ payout reimburse 1 2.00
    claim 1 is open: owed 3.00 = confirmed 2.00 + doubtful 1.00 + debt 0.00

It refuses with 1, and changes nothing, if there's no such slip, the slip has no debt, or AMOUNT isn't the debt. Pay nothing then, and read `claims` again. The money is the office's own, so the cash books don't show it. If a cut has left the slip's redemption unfinished, the coins that were still to come are never released.

**If it's killed, loses power or exits with 3, it may still have been recorded.** Run the same command again, before the machine next starts. If that exits with 0, or is refused because nothing is due or the claim is still in doubt, the reimbursement is on disk, so hand over the money, once. Don't go by `claims` alone, which can show a record that hasn't been synced.

## What's proved
The numbers are those of the rules in NOTES.md.

1. Confirmed coins, doubtful coins and debt add up to the change owed, and a slip's doubt and debt are never negative (src/payout.stet, src/ledger.stet).
2. A coin is released only after its intention has been journaled, and once for each intention. That uses up a coin of the plan for good, so a doubtful release is never repeated. A slip is redeemed or reimbursed for exactly its debt, and keeps its doubts. A reimbursement leaves no coin to be released for it. However often it's redeemed, reimbursed or cut, what its customer has had and is yet to be given is at most the change owed. No sale number gets two payouts (src/controller.stet, src/ledger.stet).
3. The coins that a payout has yet to release are always within the tubes' lowest counts. A start releases coins worth just what was left of an interrupted payout, unless it's hindered.
4. Exact change is found whenever the lowest counts permit it (src/change.stet). Then `pay` releases coins worth just the amount of a new sale, and `redeem` just the debt on a slip, whatever else is in doubt, unless they're hindered. Neither succeeds without doing so, except for a repeat of the latest sale (src/controller.stet, src/main.stet).
5. The only releases, refills and readings that are recorded are those that the mechanism reported. If a tube's range held its real count, it still does after a true report, or after a movement that's left in doubt. A true report is never taken for a contradiction. If a tube is found empty, or its range is contradicted, the range starts over as just the counts that fit that finding, provided that some do and the journal can be written. `declare` makes the range just COUNT, unless the journal can't be written, and never uses the mechanism. Above the capacity, it refuses and records nothing (src/ledger.stet, src/controller.stet).
6. A tube allows just the histories that fit what has been recorded of it. In all of them, a customer has had at least what's called confirmed, and none of what's called debt. Money is called doubtful only if the customer has had it in one of them, and not in another. No sensor has more to say when a coin is released, a slip is printed or a job that uses the mechanism ends. Neither a declaration nor any later event changes what's known of that tube's earlier doubts. What a payout had yet to take from a declared tube becomes debt (src/tube.stet, src/proofs/tube.stet, src/ledger.stet, src/payout.stet, src/controller.stet).
7. Before a payout is closed, its number and its books are printed, on a claim slip if any of it is unconfirmed. The ledger never forgets a slip.
8. In a period's books, what's taken equals prices plus change, and also tubes plus box plus doubtful plus waiting. Only a sale adds to it, by just its money, in the same event that promises its change. Given a new sale whose change the lowest counts permit, `sell` takes the money, releases coins worth just the change and stores coins worth just the customer's, unless it's hindered. Any other `sell` records nothing and moves no coin of its own, and is refused unless it has the latest sale's number, price and money. No period ends while a coin is waiting, and `collect` prints the books before it ends one (src/cash.stet, src/ledger.stet, src/controller.stet).
9. A stored coin is booked where the mechanism said that it went, even if that contradicts its tube's range, provided that some count fits the answer and the journal can be written. In every history that the tubes allow, what went into the box in a period is at least `box`, and at most `box` plus `doubtful`. Money is called doubtful only if it's in the box in one of them, and not in another (src/cash.stet, src/ledger.stet).
10. No coin is stored while change is promised. A coin is stored only after its intention has been journaled, and once for each intention. That uses up a waiting coin for good, and a start stores coins worth just those that were waiting, unless it's hindered. To a tube, a stored coin is a refill of one, so 5 and 6 cover it (src/ledger.stet, src/controller.stet).
11. `reimburse` writes one record, and succeeds only once the journal has taken it. Given a slip's whole debt, above 0.00, it makes that confirmed and leaves the doubt as it was, whatever the last run left unfinished, unless the journal can't be written. Anything else is refused, and records nothing (src/ledger.stet, src/controller.stet, src/main.stet).
12. A reimbursement changes no other slip's books, no tube and no period, and never uses the mechanism (src/ledger.stet, src/controller.stet).

To be *hindered* is for a write to the journal or the output to fail, a signal to arrive, a release to end without a fallen coin, the mechanism to give no certain answer for a stored coin, or a sensor or a stored coin to contradict a tube's range.

## Where the proofs stop
- They're about one event or one job, from any ledger. That the next run finds the same ledger, by replaying the journal and its checkpoints, is only tested.
- They begin once the command line has been read and the journal is open, and end at the figures that are handed to src/report.stet. Apart from a slip's heading, the wording is only tested. So are `init`, `cash`, the line that `reimburse` prints, and the passing of their arguments to `quote`, `refill` and `declare`. A sale's MONEY is proved to keep its total, and sorting it into coins and notes is only tested.
- They assume that the mechanism's answers are true, and that each change by hand is declared, with the right count, before the machine next starts. Otherwise, until the machine notices, coins that are taken or added by hand can make a range false, and settle a claim or the cash books wrongly.
- They count a reimbursement as money that the customer has had, so they assume that the clerk hands it over, once.
- They assume that the disk keeps what it has synced. A journal that loses its end can repeat a coin.
- They don't rule out a panic. Arithmetic and indexes that aren't proved safe are checked at run time, and so are the rules of a ledger that's read from disk.

## What's only tested
- The whole program refuses, pays, sells, and prints ranges, claims, slips and cash books just as a model that lists every possible history does, through drawn jobs, declarations, reimbursements and cuts (src/model.tests).
- Change takes the fewest coins, and a customer's coins are stored largest first.
- The books match the simulated tray after kills, power losses and disk faults, and when several runs come at once. No claim or sale number is lost to one of those faults inside a checkpoint.
- After those faults, a sale has been recorded whole or not at all, and the cash books fit the simulated tubes.
- A declaration is recorded whole or not at all, and is safe to repeat.
- After kills, power losses and disk faults, even inside a checkpoint, a reimbursement is on disk whole or not at all. It outlasts a power loss once it has exited with 0, or its repeat has been refused. A slip that's presented in several places at once is paid once.
- An earlier build's journal keeps its ranges, slips and sale numbers, and its slips can be reimbursed. One from before `sell` opens in period 1 with nothing taken.
- Damage before the journal's last record stops the run with a fault, and `init` doesn't start a used machine over.
- An undeclared change to a tube stops at most one run. Every customer still gets the change or a slip, and once the tube has been reported, it makes no claim false.
- The simulated tubes, the command line, and signals, even while the output is blocked.

NOTES.md has the open questions and the finer rules.
