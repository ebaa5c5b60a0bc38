import clock { FakeRandom }
import codec
import io
import system { FakeDisk, FakeLog }
import ./cash { Purchase }
import ./coins { Coins, Money }
import ./ledger { Refill, Reimbursement, Sale }
import ./report
import ./tube { Design }

with Fs, Disk, FileInfo, FileControl = FakeDisk.new(),
  Random = FakeRandom.new(),
  Log = FakeLog.new()

fn new_journal() -> Journal {
  create("m", Ledger(Design { capacity: 9000, low_mark: 5 }, 9000))
  open("m")
}

// Pays one coin, which is left in doubt if `is_interrupted`.
fn Journal.pay_a_coin(edit self, is_interrupted: Bool) {
  @record(:promised(Coins { counts: [0, 1, 0, 0, 0, 0] }, none))
  @record(:releasing(:one_euro))
  @record(if is_interrupted { :interrupted } else { :released })
  @record(:closed)
}

test "what's recorded survives a power cut, and checkpoints keep the log short" {
  var journal = new_journal()
  for i in 0..3000 { journal.pay_a_coin(i % 100 == 0) }
  Disk.restart(0)
  expect read("m") == journal.ledger and journal.ledger.claims.size == 30
  expect io.list("m").sum(entry => entry.stat.size) < 3 * checkpoint_bytes
}

const one_euro = Coins { counts: [0, 1, 0, 0, 0, 0] }

// These take the ledger through each kind of state that a snapshot has to hold.
const eventful_day: List<Event> = [
  :promised(one_euro, 41),
  :releasing(:one_euro),
  :interrupted,
  :closed,
  :refilling(Refill { coin: :one_euro, offered: 9000 }),
  :refilled(20, true),
  :redeemed(21, one_euro),
  :releasing(:one_euro),
  :released,
  :closed,
  :sensed(:one_euro, false),
  :promised(one_euro, none),
  :releasing(:one_euro),
  :disturbed(:one_euro, :empty),
  :disturbed(:one_euro, :declared(7)),
  :closed,
  :reimbursed(22, 100),
  :promised(one_euro, none),
  :disturbed(:one_euro, :declared(7)),
  :closed,
  :vouchered(23, 100, 7),
  :sold(Coins {}, 42, Purchase { price: 700, money: Money.of([5, 1, 1]) }),
  :closed,
  :storing(:one_euro),
  :interrupted,
  :storing(:one_euro),
  :refilled(1, false),
  :collected,
]

// Returns a journal whose next record, which is this event of the day, brings a checkpoint.
fn journal_due_at(position: Int) -> Journal {
  var journal = new_journal()
  for _ in 0..20 { journal.pay_a_coin(false) }
  for event in eventful_day[..position] { journal.record(event) }
  journal.log.set_checkpoint_size(1)
  journal
}

fn count_records() -> Int {
  var count = 0
  wal.read("m", log_name, _ => {
    count += 1
    true
  })

  count
}

// The most changes to the disk that a record and its checkpoint make.
const checkpoint_changes = 18

test "a checkpoint at any event holds the whole ledger" {
  position = each(0..eventful_day.size)
  var journal = journal_due_at(position)
  changes = Fs.changes_tried
  journal.record(eventful_day[position])
  expect Fs.changes_tried - changes <= checkpoint_changes
  Disk.restart(0)
  expect count_records() == 1 and read("m") == journal.ledger
}

test "a power cut or a disk fault anywhere in a checkpoint loses nothing that was recorded" {
  set_time_limit(120s)
  position = each(0..eventful_day.size - 1)
  var journal = journal_due_at(position)
  changes = each(0..=checkpoint_changes)
  if each(true, false) { Disk.power_loss_after = changes } else { Fs.failing_changes = [changes] }

  // The next event shows that the log which is in use afterward is the one that a start finds.
  var recorded = copy journal.ledger
  for event in eventful_day[position..position + 2] {
    journal.record(event) catch _ { break }
    recorded = journal.ledger
  }

  (Disk.power_loss_after, Fs.failing_changes) = (-1, [])
  wal.ended(journal.log)
  Disk.restart(each(0..6))

  // An event whose record failed may or may not have been saved.
  found = open("m")
  expect found.ledger == recorded or found.ledger == journal.ledger
}

test "an event that's refused isn't saved" {
  var journal = new_journal()
  expect journal.record(:released) fails _
  expect read("m") == journal.ledger
}

test "a journal that has a payout is never started over" {
  var journal = new_journal()
  journal.record(:promised(one_euro, none))
  wal.ended(journal.log)
  expect new_journal() fails error.Error { .. }
  expect read("m") == journal.ledger
}

test "a record that makes no sense stops the replay" {
  var ledger: Ledger? = none
  expect not replay(edit ledger, bytes.encode(Record.event(:closed)))
  expect not replay(edit ledger, "junk")

  snapshot = Record.snapshot(Ledger(Design { capacity: 9, low_mark: 5 }, 9))
  expect replay(edit ledger, bytes.encode(snapshot))
  expect not replay(edit ledger, bytes.encode(Record.event(:released)))
}

// These were written by the build that kept one run of doubts for each payout. The snapshot has a
// settled slip, an open one and an unfinished sale. The events finish that, and redeem the first
// slip with a cut.
const old_snapshot =
  "c12ea1869a009c45bf621a89f0dc1dfd640188ca3f4f6a766bbc7317b3facc43f9b3fce04600000000000001"
    + "817ae24601000000000000817ae2460000000000000018c80288ca3f4f6a766bbc7317b3facc43f9b3fce046"
    + "01000000000002817ae24602000000000000817ae246000000000000186419f401a603fe3edc97fab4820a2c"
    + "91a50109a403d0252084eeeb00000001010101020201030306820a2c91a50109a203d0252084eeeb00000000"
    + "010105820a2c91a50109a103d0252084eeeb00000007820a2c91a50109a103d0252084eeeb00000007820a2c"
    + "91a50109a103d0252084eeeb00000007820a2c91a50109a103d0252084eeeb0000000788ca3f4f6a766bbc73"
    + "17b3facc43f9b3fcc0be444603000000000003817ae24600010000000000817ae2460000000000000018c8e0"
    + "836463766bfeba18c818290303"

const old_events: List<Text> = [
  "c1af2ec0fab2",
  "c1af2ec02bbb",
  "c1af2ec2cbdc01817ae246010000000000",
  "c1af2ec19757c0d51c",
  "c1af2ec07001",
  "c1af2ec02bbb",
]

test "an old journal keeps its ranges, slips and sale numbers" {
  var replayed: Ledger? = none
  for record in [old_snapshot] + old_events {
    expect replay(edit replayed, codec.from_hex(record) else panic("it's hex"))
  }

  var ledger = replayed else panic("there was a snapshot")
  expect ledger.last_sale == Sale { number: 41, cents: 200, payout: 3 }
  expect report.status(ledger).starts_with("tube 2.00: 6 to 9\ntube 1.00: 4 to 5\ntube 0.50: 7\n")
  expect report.claims(ledger).lines() == [
    "claim 1 is open: owed 2.00 = confirmed 0.00 + doubtful 2.00 + debt 0.00",
    "claim 2 is open: owed 5.00 = confirmed 1.00 + doubtful 4.00 + debt 0.00",
    "claim 3 is open: owed 2.00 = confirmed 1.00 + doubtful 1.00 + debt 0.00",
  ]
  expect ledger.period_number() == 1 and ledger.takings(1)?.taken == 0

  // Each slip still has its own doubts, so evidence settles it.
  ledger.apply(:refilling(Refill { coin: :two_euros, offered: 9 }))
  ledger.apply(:refilled(3, true))
  expect ledger.claim_accounts().values().map(books => books.confirmed) == [200, 500, 100]
}

test "an old journal's slip is reimbursed" {
  var replayed: Ledger? = none
  expect replay(edit replayed, codec.from_hex(old_snapshot) else panic("it's hex"))
  expect replay(edit replayed, bytes.encode(Record.event(:reimbursed(1, 200))))
  expect report.claims(replayed else panic("there was a snapshot"))
    .starts_with("claim 1 is settled: owed 2.00 = confirmed 2.00 + doubtful 0.00 + debt 0.00\n")
}

test "a reimbursement is saved as earlier builds saved it, with a voucher or without" {
  (voucher, hex) = each((none, "c1af2ec214e50118c8"), (some(7), "c1af2ec36efe0118c807"))
  record = Record.event(Reimbursement { slip: 1, cents: 200, voucher }.event())
  expect codec.hex(bytes.encode(record)) == hex
}
