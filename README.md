# payout
This program pays change from a station machine's coin tubes, and keeps honest books when the power fails while coins are falling. It drives six simulated tubes, from 0.05 to 2.00, and writes its intention in a journal before each coin. After a cut it pays the part that's certain, and prints a claim slip for the coin that may or may not have fallen. Refills and low-level sensors later show what happened, and settle the claim. The program also takes customers' money, and keeps books for the cash box.

## Paying change through a power cut
Build it with `stet build -o tmp/payout`, and add tmp/ to your PATH. This example cuts the power just before the second coin falls:

    $ payout init --coins 20
    journal: journal wasn't in machine, so a new empty one was created there
    $ payout pay 3.70 --cut-before 2
    payout: the power has been cut
    $ payout start
    ======== CLAIM SLIP 1 ========
    Change owed               3.70
    Confirmed paid            2.70
    Doubtful                  1.00
    Still due                 0.00
    Your change was interrupted.
    Please keep this slip.
    $ payout status | head -2
    tube 2.00: 19
    tube 1.00: 19 to 20

The machine now knows only a range for the tube of 1.00. Filling that tube counts it, and shows that the coin never fell. The doubt becomes a debt, which the customer can collect:

    $ payout refill 1
    claim 1 is settled: owed 3.70 = confirmed 2.70 + doubtful 0.00 + debt 1.00
    tube 1.00: added 80, now 100
    $ payout redeem 1
    payout 1: 3.70 paid in full

## Commands
`payout --help` lists them all. The machine is the folder ./machine, or the one that `-m` names, and runs on one machine take turns.
- `start` switches the machine on. It reads the sensors, finishes an interrupted payout and stores any waiting coins. `quote`, `pay`, `sell`, `refill`, `redeem` and `collect` do that first too.
- `init`, `declare`, `reimburse`, `status`, `claims` and `cash` leave it off, so no coin moves. So does `peek`, which shows what's really in the simulated tubes.

`--cut-before N` and `--cut-after N` cut the power at a run's Nth release, refill or stored coin. `kill -9` works too, and `--move-time 1s` slows the coins for it. SIGTERM, SIGHUP and Ctrl-C wait for the moving coin, so they leave no doubt.

The program exits with 0 when it's done, 1 for a refusal, 2 for a wrong command line, 3 for a fault in the disk, the output or the tubes, and 4 at a simulated cut. After 3 or 4, the next start finishes any payout or sale that was under way.

Give each `pay` and `sell` a rising `--sale N`, and the latest one is safe to repeat after a cut. **The refusal `a new sale needs a number above N` doesn't show whether an older sale was paid, so never send that sale again under a new number.**

## Selling, and emptying the cash box
`sell` takes a price and then the customer's coins, and notes of 5, 10, 20 or 50. It refuses, and takes nothing, if the money is short or exact change can't be promised without that customer's coins. Notes go in the cash box. Coins wait until the change is paid, and then go into their tubes, largest first, or into the box if a tube is full.

    $ payout -m shop init --capacity 10 --low-mark 2 --coins 9
    journal: journal wasn't in shop, so a new empty one was created there
    $ payout -m shop sell 4.50 5 1 1 --cut-after 3
    payout 1: 2.50 paid in full
    payout: the power has been cut
    $ payout -m shop cash
    period 1: sales 1, prices 4.50, change 2.50
    taken 7.00 = tubes 0.00 + box 5.00 + doubtful 1.00 + waiting 1.00

`tubes` and `box` are what certainly went there, and a coin that was cut on its way is `doubtful`. Later evidence can settle it even after a collection, as `cash PERIOD` shows.

To empty the box, run `collect`, which prints the books and begins the next period, and wait for it to exit with 0. The box should hold at least `box`, and at most `box` plus `doubtful`. If `collect` stops, `cash` shows whether the next period has begun.

## Changing a tube by hand
1. Before you take coins out, fill the tube to the top with `refill COIN`. That settles what can be settled.
2. Take or add the coins, and count what the tube now holds. Leave out any waiting coins, which the next start still stores.
3. Run `declare COIN COUNT` for each tube that you've changed, before the machine next starts. If you're not sure that it was recorded, run it again.

Coins that are still in doubt in a declared tube stay in doubt for good. What an unfinished payout had yet to take from it becomes debt.

**An undeclared change or a wrong COUNT can mislead the machine,** and it may never notice. It may promise coins that aren't there, or settle a claim or the cash books wrongly. A coin that's taken out can even pass for a cut coin that fell, so that the machine prints `paid in full`, and the customer has neither the change nor a slip.

## Paying a slip at the ticket office
1. Check the customer's paper slip, and read its debt in `claims`. The figure on the paper may be out of date.
2. Run `reimburse SLIP AMOUNT --voucher N`, with that whole debt. **Always give a fresh voucher number** from the till, or nothing can show whether a stopped command was recorded. This works even if the machine is out of order or short of coins.
3. If the command is killed, loses power or exits with 3, it may still have been recorded. **Repeat it unchanged,** until it exits with 0 or is refused with 1. It doesn't matter what the machine does meanwhile.
4. **Pay once for each voucher, and only after an exit of 0.** Pay AMOUNT, whatever debt the slip's line now shows. If that line has any doubt or debt, give the slip back.
5. **Never pay on a refusal,** even of a repeat. Read `claims` again, since the machine or another counter may have paid.

Here the first three commands leave a slip with a debt, and the clerk then pays it:

    $ payout -m station init --coins 20
    journal: journal wasn't in station, so a new empty one was created there
    $ payout -m station pay 2 --cut-before 1
    payout: the power has been cut
    $ payout -m station refill 2 > /dev/null
    $ payout -m station claims
    claim 1 is settled: owed 2.00 = confirmed 0.00 + doubtful 0.00 + debt 2.00
    $ payout -m station reimburse 1 2.00 --voucher 7
    claim 1 is settled: owed 2.00 = confirmed 2.00 + doubtful 0.00 + debt 0.00
    $ payout -m station reimburse 1 2.00 --voucher 7
    voucher 7 was already recorded
    claim 1 is settled: owed 2.00 = confirmed 2.00 + doubtful 0.00 + debt 0.00

## If the machine's files are damaged
If tubes.json is missing from a machine that has had a payout, `claims`, `status`, `cash` and `reimburse` work as usual. The other commands exit with 3, and record nothing.

If the journal is damaged or lost, every command that reads it exits with 3. **Never put a journal back from a backup or a copy.** It knows nothing of what was paid since, and could pay those coins twice.
1. Set the machine's whole folder aside, with its files as they are, as in `mv machine machine.damaged`.
2. Set up a new machine with `init`.

**The new machine's slip numbers start again from 1, so old slips mustn't be paid from it,** by `redeem` or by `reimburse`. An old slip would collect a new customer's debt. It knows none of the old sale numbers or vouchers either, so never repeat on it a command that stopped on the old one.

This build reads the journals of earlier builds, but they may not read one that it has written to.

## Known limits
- A blocked printer keeps the office waiting until that run is ended. Waiting runs aren't served in order.
- A payout that never finishes has no slip for the office to pay.
- A machine that can't release coins goes on taking money.
- A slip names no machine or date, and a reimbursed one can be printed again at the next customer's sale.
- A cut in a refill, or while a customer's coin is stored, can leave an earlier claim on that tube open for good. Each restart that's cut can put one more coin in doubt.
- If only the idle one of the journal's two files is missing, `claims` reports a lost journal until the next start.

## What's proved
`stet prove` checks these claims, which are mostly in src/controller.stet, src/staff.stet, src/ledger.stet and src/ledger/. An event's rules are proved of the one function by which the journal both records and replays it. The claims are about one job at a time, and they don't rule out a panic. They assume that the mechanism's answers are true, that each change by hand is rightly declared, and that the disk keeps what it has synced.
- **The books add up.** Confirmed coins, doubtful coins and debt make the change owed, and a slip's doubt and debt are never negative.
- **Nobody is paid twice.** Each coin is journaled before it's released, and a doubtful release is never repeated. However often a slip is cut, redeemed or reimbursed, its customer gets no more than the change. No sale number gets two payouts.
- **A promise is kept.** Change is promised only from the tubes' lowest counts, and exact change is found whenever they permit it. A job or a restart then releases just what's due, unless the disk, the output, a signal or a tube stops it.
- **The ranges tell the truth.** Only what the mechanism reported is recorded as evidence, and a range that held a tube's real count still does after any report or cut.
- **A claim is settled by evidence alone.** However the cut coins really went, the customer has had all that's confirmed, and none of the debt. Money is doubtful only while the evidence allows both answers, and a declaration never settles it.
- **No slip is forgotten.** A payout that ends with anything unconfirmed is kept as a claim for good. The step that finishes a payout prints its slip or its receipt before it closes it.
- **Every cent taken is in the cash books once,** and what really went into the box is between `box` and `box` plus `doubtful`. A sale is booked at its own price. A customer's coin is journaled before it's stored, and is never stored twice or before the change is paid. `collect` prints a period's books before it ends the period.
- **A reimbursement confirms just one slip's whole debt.** It's one record, moves no coin, and changes no other books. Each of a slip's vouchers is recorded at most once, and is never forgotten.

## What's only tested
`stet test --scripts` checks the rest.
- The whole program answers as a model does that lists every way the cuts could have gone (src/model.tests). That covers the command line, the exit codes and what's printed, and that change takes the fewest coins and every payout gets its paper.
- The next run reads the same books back, so that they match the simulated tubes after kills, power losses and disk faults, and when several runs come at once (src/faults/). A sale, a declaration or a reimbursement is recorded whole or not at all, and a reimbursement that has exited with 0 outlasts a power loss.
- A clerk who follows the steps above pays just what's recorded, after any of those faults.
- `init` never starts a used machine over, the office works without the tubes, and no message advises a backup.
- An undeclared change to a tube stops at most one run, and makes no more claims false once that tube has been reported.
- Earlier builds' journals keep their ranges, slips and sale numbers, and a signal ends a run even while its output is blocked.

`slow/wrong_edits.sh` checks the proofs themselves, in several minutes. It makes wrong edits to a copy of the program, where an event or a command is handed on, and expects each to be rejected.

NOTES.md has the rules that must always hold, and the finer ones.
