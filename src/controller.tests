// These call the controller directly, so that the mechanism can give any answer.
import clock { FakeRandom }
import system { FakeDisk, FakeLog }
import ./coins { Money }
import ./ledger { Ledger }
import ./tube { Design }

fn new_journal() -> Journal {
  journal.create("m", Ledger(Design { capacity: 8, low_mark: 2 }, 5))
  journal.open("m")
}

fn saved_status() -> List<Text> { report.status(journal.read("m")).lines().map(line => line) }

test "a refill that the mechanism doesn't confirm is left in doubt"
    with Fs, Disk, FileInfo, FileControl = FakeDisk.new(),
      Random = FakeRandom.new(),
      Log = FakeLog.new() {
  var books = new_journal()
  Mechanism.load.answer_next(each(:fault("jammed"), :timed_out, :canceled, :malformed))
  expect refill(edit books, :two_euros, 2) fails Fault { coin: :two_euros, .. }
  expect saved_status()[0] == "tube 2.00: 5 to 7"
}

test "a stored coin that the mechanism doesn't confirm is left in doubt"
    with Fs, Disk, FileInfo, FileControl = FakeDisk.new(),
      Random = FakeRandom.new(),
      Log = FakeLog.new() {
  var books = new_journal()
  books.record(:sold(Coins {}, none, Purchase { price: 300, money: Money.of([1, 2]) }))
  books.record(:closed)
  Mechanism.load.answer_next(each(:fault("jammed"), :timed_out, :canceled, :malformed))
  expect store_coin(edit books, :two_euros) fails Fault { coin: :two_euros, .. }
  takings = journal.read("m").at_next_start().takings(1)
  expect takings?.doubtful == 200 and takings?.waiting == 100
}

test "a release that isn't confirmed is left in doubt, unless the tube was empty"
    with Fs, Disk, FileInfo, FileControl = FakeDisk.new(),
      Random = FakeRandom.new(),
      Log = FakeLog.new() {
  var books = new_journal()
  is_empty = each(true, false)
  Shutdown.request.answer_next(:none_yet)
  Mechanism.release.answer_next(
    if is_empty { :empty } else { each(:fault("jammed"), :timed_out, :canceled, :malformed) }
  )
  expect pay(edit books, 400, none) fails Fault { coin: :two_euros, .. }
  rest = if is_empty { "doubtful 0.00 + debt 4.00" } else { "doubtful 2.00 + debt 2.00" }
  expect saved_status()[6] == "payout 1 is unfinished: owed 4.00 = confirmed 0.00 + {rest}"
}
