# payout
A coin payout controller that keeps honest books through power cuts. It drives six simulated tubes, from 0.05 to 2.00, and journals its intention before each coin. After a cut it keeps a range for each tube, pays the certain part and prints a claim slip for the doubtful part. Refills and low-level sensors later narrow the ranges and settle the claims.

Build it with `stet build -o tmp/payout`, and put that on your PATH. Then cut the power just before the second coin falls:

    $ payout init --coins 20
    journal: journal wasn't in machine, so a new empty one was created there
    $ payout pay 3.70 --cut-before 2
    payout: the power has been cut
    $ payout start
    ======== CLAIM SLIP 1 ========
    Change owed               3.70
    Confirmed paid            2.70
    Doubtful                  1.00
    Still due                 0.00
    Your change was interrupted.
    Please keep this slip.
    $ payout status | head -2
    tube 2.00: 19
    tube 1.00: 19 to 20
    $ payout refill 1
    claim 1 is settled: owed 3.70 = confirmed 2.70 + doubtful 0.00 + debt 1.00
    tube 1.00: added 80, now 100
    $ payout redeem 1
    payout 1: 3.70 paid in full

| Command | What it does |
|-|-|
| `init` | Sets up a machine, with `--capacity`, `--low-mark` and `--coins` for each tube |
| `quote AMOUNT` | Says whether the amount can certainly be paid, and with which coins |
| `pay AMOUNT` | Pays it. With a rising `--sale N`, it's safe to run again after a cut |
| `refill COIN [COUNT]` | Loads as many of the coins as fit. Filling a tube to the top counts it exactly |
| `redeem SLIP` | Pays the debt on a settled claim |
| `start` | Reads the sensors and finishes an interrupted payout. The four above do this first |
| `status`, `claims` | Print the ranges and the claims, and move no coin |
| `peek` | Prints what's really in the tubes and the tray, which the controller can't see |

The machine is the folder ./machine, or `--machine FOLDER`. Runs on one machine take turns. `--cut-before N` and `--cut-after N` cut the power at a run's Nth release or refill, and `kill -9` works too: slow the coins with `--move-time 1s`. SIGTERM, SIGHUP and Ctrl-C wait for the falling coin, so they leave no doubt.

It exits with 0 when it's done, 1 for a refusal, 2 for a wrong command line, 3 for a fault in the disk, the output or the tubes, and 4 at a simulated cut. After 3 or 4 a payout may be under way, and the next start finishes it.

## What's proved
- Confirmed coins, doubtful coins and debt add up to the change owed (src/payout.stet).
- A coin is released only after its intention has been journaled, and once for each intention. That uses up a coin of the plan for good, so a doubtful release is never repeated (src/controller.stet, src/ledger.stet).
- The coins that a payout has yet to release are always within the tubes' lowest counts, and it ends only when all have been released.
- Exact change is found whenever the lowest counts permit it (src/change.stet).
- A tube's range covers every count that fits the releases, refills and readings that it was told of (src/tube.stet). In all of those cases, a customer has had at least what's called confirmed, and none of what's called debt. That the tube is told just what happened is only tested.
- A payout's receipt or slip is printed before the payout is closed. Its wording is only tested.
- A slip is redeemed for exactly its debt, and no sale number gets two payouts.

## What's only tested
- Ranges are no wider than they have to be, so a claim is settled as soon as the evidence allows. This is compared with a list of every possible history.
- Change takes the fewest coins.
- The books match the simulated tray after kills, power losses and disk faults at each file operation, and when several runs come at once.
- Replaying the journal, signals and the command line.

All of it assumes that the disk keeps what it has synced, and that coins enter and leave the tubes only through the controller. NOTES.md has the open questions and the finer rules.
