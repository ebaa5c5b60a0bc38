# Reviews

## 2027-01-09, at 5909d6f
I found two bugs. Both are in what staff are told to do after a fault, and both pay a customer twice. I found none in the books, the ranges or the choice of coins.

### What I tried, on the built program
- About 2,300 drawn histories of up to 45 jobs and cuts, against a separate model that lists every possible history and searches for the fewest coins. Exit codes, real counts, `status`, `claims` and `cash` always agreed. Half of them began under one of five earlier builds.
- 2,500 jobs under each of those builds. This one read their journals alike, and paid just their debts.
- 3,000 slips and 6,000 periods. No command took 0.1 s, even a sale of 100 coins.
- Odd amounts (`3,70`, `1e1`, `3.705`, `-0`), the limits of each number, closed standard streams, a file size limit, and repeated signals while a coin falls.
- Each file removed, emptied or zeroed, and over 2,000 single damaged bytes, before and after checkpoints.
- The folder moved and the journal replaced during a payout, linked files, one machine inside another, and 18 runs at once through three names for one folder.

### Bugs
Both begin with a slip that has a debt of 2.00:

    payout init --coins 20
    payout pay 2 --cut-before 1
    payout refill 2

**1. A clerk who follows README.md pays a slip that the machine has just paid.**

    payout claims                             # claim 1 ... debt 2.00
    payout redeem 1 --move-time 3s &          # say, with a second print of the slip
    sleep 0.5
    timeout -s KILL 1 payout reimburse 1 2.00 # it's waiting its turn; Ctrl-C does the same
    wait
    payout reimburse 1 2.00                   # the repeat that README.md asks for

- Right: the clerk pays nothing, since no reimbursement was recorded and nobody is paid twice (rule 2).
- Seen: the repeat exits with 1 and `nothing is due on claim 1`. README.md says that this means "the reimbursement is on disk, so hand over the money". But the 2.00 is in the tray, so the customer gets 4.00, and `claims` shows `confirmed 2.00`, just as it would after a reimbursement.
- The machine didn't start between the two attempts, so this isn't the case that NOTES.md asks about.

**2. With a damaged journal, the program tells staff to restore a backup, and that repeats coins.**

    cp -a machine backup
    payout redeem 1                           # 2.00 falls
    printf X | dd of=machine/$(ls -S machine | head -1) bs=1 seek=100 conv=notrunc
    payout start

- Right: a fault that doesn't advise a backup. README.md says "never put a journal back from a backup".
- Seen: `start` and `reimburse` exit with 3 and `the journal is damaged, ... Keep both files unchanged, and restore a backup (see stet doc BACKUPS, Damage and full disks)`.
- After `cp backup/journal.* machine`, `redeem 1` pays again with no warning. The tray then has 4.00 for 2.00 owed, and `status` says 99 for a tube that holds 98.

### Known gaps, for the owner to decide
README.md or NOTES.md names each of these. I reproduced them all.

1. **A repeated `reimburse` can be recorded twice and paid once** (the open question in NOTES.md). A slip had 2.00 in doubt and 2.00 of debt, and `reimburse 1 2.00` was recorded but exited with 3. Another customer's `sell 2 2` then turned the doubt into debt, so the repeat exited with 0. The books confirm 4.00, and the clerk hands over 2.00. Any sale starts the machine, so a clerk can hardly be sure to repeat it first.
2. **A blocked printer shuts the ticket office out.** While a `pay` couldn't print its receipt, `claims` and `reimburse` waited until I ended them, after 30 s and 10 s. README.md says that `reimburse` works even if the machine is out of order.
3. **A machine that fails during a payout and stays out of order gives no slip, so the office can't pay.** After `pay 3.70 --cut-before 1` and a ruined tubes.json, `status` shows a debt of 1.70, but `reimburse 1 1.70` says `there's no claim 1`.
4. **A damaged journal stops everything, even `claims`,** and README.md gives no safe way back into service.
5. **One cut in a refill can cost an earlier customer a coin for good.** After `pay 2 --cut-before 1` and `refill 2 --cut-after 1`, nothing has fallen, but the claim stays open. Neither `redeem` nor `reimburse` can ever pay it.
6. **Each restart that's cut puts one more coin in doubt.** After `pay 3.70 --cut-before 1` and three of `start --cut-before 1`, all 3.70 is doubtful, and nothing has fallen.

The owner has already accepted these, and they're as NOTES.md says:
- A journal that loses its end can lose a reimbursement, and the machine then redeems that slip too.
- A coin that's taken out undeclared can confirm a coin that never fell.
- A declaration, or two customers' doubts in one tube, can leave a claim open for good.
- A sale number that's too high rules out the lower ones.

## 2027-01-09, at 9c6ac4b
I looked where the review above didn't, and found two more bugs. Neither is in the books, the ranges or the choice of coins. The program hasn't changed, so the findings above still stand.

### What I tried, on the built program
- About 5,900 runs with a system call on the files or the output made to fail, once or from then on, or met by SIGKILL or SIGTERM. They covered nine commands, and five of them inside a checkpoint. No coin was repeated, and no figure was false. Over half were repeated on a release build, with the same result.
- 1,200 drawn histories of up to 50 steps, which mix undeclared changes to the tubes with sales, cuts, redemptions and reimbursements. None panicked or stopped more runs than it had changes, and where a sensor reported each change, every claim stayed true. Three met bug 1.
- Blocks of the journal made unreadable, zeroed, overwritten or cut out. Only damage at its very end gave other figures, which is the accepted gap.
- Standard output, standard error or both blocked, as a pipe, a socket and a paused terminal. Also `nohup`, other signals, and SIGTERM during a movement of 24 s.
- Going back to three earlier builds after a reimbursement. None paid the slip again or harmed the journal.
- Odd folder names, a linked ./machine, other people's files named like the journal, and odd ways to write MONEY and `--sale`.

### Bugs
**1. After an undeclared change, a customer gets neither the change nor a slip.**

    payout init --coins 6
    payout pay 2 --cut-before 1
    sed -i 's/"counts":\[6,/"counts":[5,/' machine/tubes.json  # someone takes one coin out
    payout start

- Right: the 2.00 or a slip. README.md says of an undeclared change that "Every customer still gets the change or a slip", and rule 7 says the same.
- Seen: `payout 1: 2.00 paid in full` and exit 0, with nothing in the tray. `claims` is empty, and `redeem 1` and `reimburse 1 2` say `there's no claim 1`. No fault is reported, even by `refill 2`.
- The owner has accepted that such a change can settle a claim wrongly, but here there's no claim, and the customer's only paper says that all was paid. The machine can't tell this from a coin that fell, so the owner may prefer to change the promise.

**2. If standard error is blocked at a simulated cut, no ordinary signal ends the run, and it keeps its turn.**

    payout init --coins 20
    mkfifo pipe; exec 3<> pipe
    dd if=/dev/zero of=pipe bs=1 oflag=nonblock  # fills the pipe
    payout pay 2 --cut-before 1 >&3 2>&3 &
    sleep 1; kill -TERM $!; kill -INT $!; kill -HUP $!
    timeout 60 payout claims

- Right: the run ends, and `claims` answers. NOTES.md says of a run whose output is blocked that "A signal ends it within a few seconds". Without the cut, it does end, in about 5 s.
- Seen: the run was still there after 60 s, and `claims` was still waiting. It took `kill -9`, after which the books were right. A paused terminal or a full socket does the same.

### More gaps, for the owner to decide
I reproduced each of these.

1. **A slip doesn't say which machine printed it, or when.** After `pay 2 --cut-after 1` on one machine and `pay 2 --cut-before 1` on another, the two slips are the same to the byte. The first customer has had the coin, yet no check of the paper can stop that slip from collecting the second's debt.
2. **A sale that took the money can be answered with a refusal.** After `sell 3 5 --sale 1 --cut-after 1` and `sell 1 1 --sale 2`, repeating sale 1 exits with 1 and `a new sale needs a number above 2`. A sale that took nothing gets the same answer, so a caller may give back a note that's in the box, and whose change has fallen.
3. **Waiting runs aren't served in order.** Behind a slow payout, sale 3 overtook sale 2, which had come 1.5 s earlier, in 8 tries of 10. Sale 2 was then refused.
4. **A machine that can't release any coin goes on taking money.** With every save of tubes.json failing, `pay 3.70` and three of `quote 1` put all 3.70 in doubt. The fourth said `can pay 1.00`, and `sell 3 5` then took the note and dropped nothing.
5. **A reimbursed slip can be printed for a stranger.** If a redemption is cut and the office pays the rest, the next customer's `sell` prints that slip again, with its number. Its doubt may yet become debt, which either paper can collect.
6. **If tubes.json is missing, the office can't pay,** though the journal is whole. `claims` and `reimburse` say `the machine hasn't been set up: run init`, and `init` refuses.
