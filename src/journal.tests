import clock { FakeRandom }
import io
import system { FakeDisk, FakeLog }
import ./coins { Coins }
import ./tube { Design }

with Fs, Disk, FileInfo, FileControl = FakeDisk.new(),
  Random = FakeRandom.new(),
  Log = FakeLog.new()

fn new_journal() -> Journal {
  create("m", () => Ledger(Design { capacity: 9000, low_mark: 5 }, 9000))
  open("m")
}

// Pays one coin, which is left in doubt if `is_interrupted`.
fn Journal.pay_a_coin(edit self, is_interrupted: Bool) {
  @record(:promised(Coins { counts: [0, 1, 0, 0, 0, 0] }, none))
  @record(:releasing(:one_euro))
  @record(if is_interrupted { :interrupted } else { :released })
  @record(:closed)
}

test "what's recorded survives a power cut, and checkpoints keep the log short" {
  var journal = new_journal()
  for i in 0..3000 { journal.pay_a_coin(i % 100 == 0) }
  Disk.restart(0)
  expect read("m") == journal.ledger and journal.ledger.claims.size == 30
  expect io.list("m").sum(entry => entry.stat.size) < 3 * checkpoint_bytes
}

test "an event that's refused isn't saved" {
  var journal = new_journal()
  expect journal.record(:released) fails _
  expect read("m") == journal.ledger
}

test "a journal is never started over" {
  _ = new_journal()
  expect new_journal() fails error.Error { .. }
}

test "a record that makes no sense stops the replay" {
  var ledger: Ledger? = none
  expect not replay(edit ledger, bytes.encode(Record.event(:closed)))
  expect not replay(edit ledger, "junk")
}
