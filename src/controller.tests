// These tests put the whole program through failures, and compare its books with what really fell.
import clock { FakeRandom }
import system { FakeDisk, FakeLog }
import server/scenarios { check_all_or_nothing, power_loss, run_command }
import ./coins { Money }
import ./helpers {
  Customer, cut, expect_true_books, output_after_fault, output_of, output_until_cut, real_world,
  restart, saved_ledger, tray, with_small_machine,
}
import ./ledger { Ledger }
import ./tube { Design }

test "whatever fails in a payout, the customer ends up with exactly the change" with scenarios {
  set_time_limit(300s)
  with_small_machine(() => {
    first = simulate(() => run_command("pay 2.50 --sale 1"))
    printed = first.stdout + output_after_fault("pay 2.50 --sale 1")
    power_loss()
    _ = restart()
    expect_true_books([Customer { owed: 250, received: tray() }])
    expect tray() == 250 or printed.contains("CLAIM SLIP 1")

    // With only one doubt, filling the tubes has to settle it.
    for coin in ["2", "0.50"] { _ = output_of("refill {coin}") }
    _ = run_command("redeem 1")
    expect tray() == 250
    expect_true_books([Customer { owed: 250, received: 250 }])
  })
}

test "whatever fails in the restart after a cut, the doubtful coin isn't repeated" with scenarios {
  set_time_limit(300s)
  with_small_machine(() => {
    cut("--cut-after 1 pay 2.50")
    first = simulate(() => run_command("start"))
    expect (first.stdout + restart()).contains("CLAIM SLIP 1")
    expect real_world().tray[0] == 1
    expect_true_books([Customer { owed: 250, received: tray() }])
  })
}

test "whatever fails in a refill or a redemption, the books stay true" with scenarios {
  set_time_limit(300s)
  with_small_machine(() => {
    cut("--cut-before 1 pay 2")
    _ = restart()
    simulate(() => for command in ["refill 2", "redeem 1"] { _ = run_command(command) })
    _ = run_command("redeem 1")
    _ = restart()
    expect_true_books([Customer { owed: 200, received: tray() }])
  })
}

test "whatever fails while a slip in doubt is redeemed, its customer gets just the change"
    with scenarios {
  set_time_limit(300s)
  with_small_machine(() => {
    cut("--cut-before 1 pay 2.05")
    cut("--cut-after 1 start")
    _ = output_of("refill 2")
    _ = simulate(() => run_command("redeem 1"))
    _ = run_command("redeem 1")
    expect_true_books([Customer { owed: 205, received: tray() }])

    for coin in ["2", "0.05"] { _ = output_of("refill {coin}") }
    _ = run_command("redeem 1")
    expect tray() == 205
    expect_true_books([Customer { owed: 205, received: 205 }])
  })
}

test "whatever fails in a declaration, it's recorded whole or not at all" with scenarios {
  set_time_limit(300s)
  interrupted = each("pay 4.50", "pay 1.50", "refill 2")
  with_small_machine(() => {
    cut("--cut-before 1 {interrupted}")
    check_all_or_nothing("declare 2 5", reads: ["status", "claims", "peek"], ignored_files: [
      "machine/journal.0", "machine/journal.1",
    ])
  })
}

test "a declared count is still true after a power loss, wherever the last run was killed"
    with scenarios {
  set_time_limit(300s)
  with_small_machine(() => {
    _ = simulate(() => run_command("pay 2"))
    count = real_world().tubes.of(:two_euros)
    _ = output_after_fault("declare 2 {count}")
    power_loss()
    expect real_world().tubes.of(:two_euros) == count
    expect output_after_fault("status").starts_with("tube 2.00: {count}\n")
  })
}

// Checks a period that has had all the machine's sales, and no refill. What isn't in the tubes or
// the tray is then in the box.
fn expect_true_takings(sales: Int, prices: Int, taken: Int) {
  books = saved_ledger().takings(1) else panic("period 1 has begun")
  expect (books.sales, books.prices, books.taken, books.waiting) == (sales, prices, taken, 0)
  expect books.change == taken - prices and books.tubes + books.box + books.doubtful == taken

  in_box = 5 * 385 + taken - real_world().tubes.cents() - tray()
  expect books.box <= in_box <= books.box + books.doubtful
}

test "whatever fails in a sale, its money is taken once, and the books stay true" with scenarios {
  set_time_limit(300s)
  with_small_machine(() => {
    // This leaves room for one coin of 2.00.
    _ = output_of("sell 4 2 2")
    first = simulate(() => run_command("sell 8.50 2 5 2 --sale 1"))
    expect saved_ledger().period.taken == if saved_ledger().payout_count == 2 { 1300 } else { 400 }

    printed = first.stdout + output_after_fault("sell 8.50 2 5 2 --sale 1")
    power_loss()
    expect tray() == 50 or printed.contains("CLAIM SLIP 2")
    expect_true_books([Customer { owed: 0, received: 0 }, Customer { owed: 50, received: tray() }])
    expect_true_takings(2, 1250, 1300)

    // With only one doubt, filling the tube has to settle it.
    _ = output_after_fault("refill 2")
    expect saved_ledger().takings(1)?.doubtful == 0
  })
}

test "whatever fails in a collection, no period ends before its books are printed" with scenarios {
  set_time_limit(300s)
  with_small_machine(() => {
    _ = output_until_cut("sell 8 5 2 1 --cut-after 1")
    result = simulate(() => run_command("collect"))
    power_loss()
    _ = restart()
    expect_true_takings(1, 800, 800)
    if saved_ledger().period_number() == 1 {
      expect result.exit_code != 0
    } else {
      expect saved_ledger().period_number() == 2 and result.stdout == output_of("cash 1")
    }
  })
}

fn new_journal() -> Journal {
  journal.create("m", Ledger(Design { capacity: 8, low_mark: 2 }, 5))
  journal.open("m")
}

fn saved_status() -> List<Text> { report.status(journal.read("m")).lines().map(line => line) }

test "a refill that the mechanism doesn't confirm is left in doubt"
    with Fs, Disk, FileInfo, FileControl = FakeDisk.new(),
      Random = FakeRandom.new(),
      Log = FakeLog.new() {
  var books = new_journal()
  Mechanism.load.answer_next(each(:fault("jammed"), :timed_out, :canceled, :malformed))
  expect refill(edit books, :two_euros, 2) fails Fault { coin: :two_euros, .. }
  expect saved_status()[0] == "tube 2.00: 5 to 7"
}

test "a stored coin that the mechanism doesn't confirm is left in doubt"
    with Fs, Disk, FileInfo, FileControl = FakeDisk.new(),
      Random = FakeRandom.new(),
      Log = FakeLog.new() {
  var books = new_journal()
  books.record(:sold(Coins {}, none, Purchase { price: 300, money: Money.of([1, 2]) }))
  books.record(:closed)
  Mechanism.load.answer_next(each(:fault("jammed"), :timed_out, :canceled, :malformed))
  expect store_coin(edit books, :two_euros) fails Fault { coin: :two_euros, .. }
  takings = journal.read("m").at_next_start().takings(1)
  expect takings?.doubtful == 200 and takings?.waiting == 100
}

test "a release that isn't confirmed is left in doubt, unless the tube was empty"
    with Fs, Disk, FileInfo, FileControl = FakeDisk.new(),
      Random = FakeRandom.new(),
      Log = FakeLog.new() {
  var books = new_journal()
  is_empty = each(true, false)
  Shutdown.request.answer_next(:none_yet)
  Mechanism.release.answer_next(
    if is_empty { :empty } else { each(:fault("jammed"), :timed_out, :canceled, :malformed) }
  )
  expect pay(edit books, 400, none) fails Fault { coin: :two_euros, .. }
  rest = if is_empty { "doubtful 0.00 + debt 4.00" } else { "doubtful 2.00 + debt 2.00" }
  expect saved_status()[6] == "payout 1 is unfinished: owed 4.00 = confirmed 0.00 + {rest}"
}
