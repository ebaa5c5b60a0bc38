# Reviews

## 2027-01-09, at 5909d6f
I found two bugs. Both are in what staff are told to do after a fault, and both pay a customer twice. I found none in the books, the ranges or the choice of coins.

### What I tried, on the built program
- About 2,300 drawn histories of up to 45 jobs and cuts, against a separate model that lists every possible history and searches for the fewest coins. Exit codes, real counts, `status`, `claims` and `cash` always agreed. Half of them began under one of five earlier builds.
- 2,500 jobs under each of those builds. This one read their journals alike, and paid just their debts.
- 3,000 slips and 6,000 periods. No command took 0.1 s, even a sale of 100 coins.
- Odd amounts (`3,70`, `1e1`, `3.705`, `-0`), the limits of each number, closed standard streams, a file size limit, and repeated signals while a coin falls.
- Each file removed, emptied or zeroed, and over 2,000 single damaged bytes, before and after checkpoints.
- The folder moved and the journal replaced during a payout, linked files, one machine inside another, and 18 runs at once through three names for one folder.

### Bugs
Both begin with a slip that has a debt of 2.00:

    payout init --coins 20
    payout pay 2 --cut-before 1
    payout refill 2

**1. A clerk who follows README.md pays a slip that the machine has just paid.**

    payout claims                             # claim 1 ... debt 2.00
    payout redeem 1 --move-time 3s &          # say, with a second print of the slip
    sleep 0.5
    timeout -s KILL 1 payout reimburse 1 2.00 # it's waiting its turn; Ctrl-C does the same
    wait
    payout reimburse 1 2.00                   # the repeat that README.md asks for

- Right: the clerk pays nothing, since no reimbursement was recorded and nobody is paid twice (rule 2).
- Seen: the repeat exits with 1 and `nothing is due on claim 1`. README.md says that this means "the reimbursement is on disk, so hand over the money". But the 2.00 is in the tray, so the customer gets 4.00, and `claims` shows `confirmed 2.00`, just as it would after a reimbursement.
- The machine didn't start between the two attempts, so this isn't the case that NOTES.md asks about.

**2. With a damaged journal, the program tells staff to restore a backup, and that repeats coins.**

    cp -a machine backup
    payout redeem 1                           # 2.00 falls
    printf X | dd of=machine/$(ls -S machine | head -1) bs=1 seek=100 conv=notrunc
    payout start

- Right: a fault that doesn't advise a backup. README.md says "never put a journal back from a backup".
- Seen: `start` and `reimburse` exit with 3 and `the journal is damaged, ... Keep both files unchanged, and restore a backup (see stet doc BACKUPS, Damage and full disks)`.
- After `cp backup/journal.* machine`, `redeem 1` pays again with no warning. The tray then has 4.00 for 2.00 owed, and `status` says 99 for a tube that holds 98.

### Known gaps, for the owner to decide
README.md or NOTES.md names each of these. I reproduced them all.

1. **A repeated `reimburse` can be recorded twice and paid once** (the open question in NOTES.md). A slip had 2.00 in doubt and 2.00 of debt, and `reimburse 1 2.00` was recorded but exited with 3. Another customer's `sell 2 2` then turned the doubt into debt, so the repeat exited with 0. The books confirm 4.00, and the clerk hands over 2.00. Any sale starts the machine, so a clerk can hardly be sure to repeat it first.
2. **A blocked printer shuts the ticket office out.** While a `pay` couldn't print its receipt, `claims` and `reimburse` waited until I ended them, after 30 s and 10 s. README.md says that `reimburse` works even if the machine is out of order.
3. **A machine that fails during a payout and stays out of order gives no slip, so the office can't pay.** After `pay 3.70 --cut-before 1` and a ruined tubes.json, `status` shows a debt of 1.70, but `reimburse 1 1.70` says `there's no claim 1`.
4. **A damaged journal stops everything, even `claims`,** and README.md gives no safe way back into service.
5. **One cut in a refill can cost an earlier customer a coin for good.** After `pay 2 --cut-before 1` and `refill 2 --cut-after 1`, nothing has fallen, but the claim stays open. Neither `redeem` nor `reimburse` can ever pay it.
6. **Each restart that's cut puts one more coin in doubt.** After `pay 3.70 --cut-before 1` and three of `start --cut-before 1`, all 3.70 is doubtful, and nothing has fallen.

The owner has already accepted these, and they're as NOTES.md says:
- A journal that loses its end can lose a reimbursement, and the machine then redeems that slip too.
- A coin that's taken out undeclared can confirm a coin that never fell.
- A declaration, or two customers' doubts in one tube, can leave a claim open for good.
- A sale number that's too high rules out the lower ones.
