// A kill, a power loss or a disk fault comes at each step of a command, and the books stay true.
import server/scenarios { check_all_or_nothing, power_loss, run_command }
import ../helpers {
  Customer, cut, expect_true_books, output_after_fault, output_of, output_until_cut, real_world,
  restart, saved_ledger, tray, with_small_machine,
}

test "whatever fails in a payout, the customer ends up with exactly the change" with scenarios {
  set_time_limit(300s)
  with_small_machine(() => {
    first = simulate(() => run_command("pay 2.50 --sale 1"))
    printed = first.stdout + output_after_fault("pay 2.50 --sale 1")
    power_loss()
    _ = restart()
    expect_true_books([Customer { owed: 250, received: tray() }])
    expect tray() == 250 or printed.contains("CLAIM SLIP 1")

    // With only one doubt, filling the tubes has to settle it.
    for coin in ["2", "0.50"] { _ = output_of("refill {coin}") }
    _ = run_command("redeem 1")
    expect tray() == 250
    expect_true_books([Customer { owed: 250, received: 250 }])
  })
}

test "whatever fails in the restart after a cut, the doubtful coin isn't repeated" with scenarios {
  set_time_limit(300s)
  with_small_machine(() => {
    cut("--cut-after 1 pay 2.50")
    first = simulate(() => run_command("start"))
    expect (first.stdout + restart()).contains("CLAIM SLIP 1")
    expect real_world().tray[0] == 1
    expect_true_books([Customer { owed: 250, received: tray() }])
  })
}

test "whatever fails in a refill or a redemption, the books stay true" with scenarios {
  set_time_limit(300s)
  with_small_machine(() => {
    cut("--cut-before 1 pay 2")
    _ = restart()
    simulate(() => for command in ["refill 2", "redeem 1"] { _ = run_command(command) })
    _ = run_command("redeem 1")
    _ = restart()
    expect_true_books([Customer { owed: 200, received: tray() }])
  })
}

test "whatever fails while a slip in doubt is redeemed, its customer gets just the change"
    with scenarios {
  set_time_limit(300s)
  with_small_machine(() => {
    cut("--cut-before 1 pay 2.05")
    cut("--cut-after 1 start")
    _ = output_of("refill 2")
    _ = simulate(() => run_command("redeem 1"))
    _ = run_command("redeem 1")
    expect_true_books([Customer { owed: 205, received: tray() }])

    for coin in ["2", "0.05"] { _ = output_of("refill {coin}") }
    _ = run_command("redeem 1")
    expect tray() == 205
    expect_true_books([Customer { owed: 205, received: 205 }])
  })
}

test "whatever fails in a declaration, it's recorded whole or not at all" with scenarios {
  set_time_limit(300s)
  interrupted = each("pay 4.50", "pay 1.50", "refill 2")
  with_small_machine(() => {
    cut("--cut-before 1 {interrupted}")
    check_all_or_nothing("declare 2 5", reads: ["status", "claims", "peek"], ignored_files: [
      "machine/journal.0", "machine/journal.1",
    ])
  })
}

test "a declared count is still true after a power loss, wherever the last run was killed"
    with scenarios {
  set_time_limit(300s)
  with_small_machine(() => {
    _ = simulate(() => run_command("pay 2"))
    count = real_world().tubes.of(:two_euros)
    _ = output_after_fault("declare 2 {count}")
    power_loss()
    expect real_world().tubes.of(:two_euros) == count
    expect output_after_fault("status").starts_with("tube 2.00: {count}\n")
  })
}

// Checks a period that has had all the machine's sales, and no refill. What isn't in the tubes or
// the tray is then in the box.
fn expect_true_takings(sales: Int, prices: Int, taken: Int) {
  books = saved_ledger().takings(1) else panic("period 1 has begun")
  expect (books.sales, books.prices, books.taken, books.waiting) == (sales, prices, taken, 0)
  expect books.change == taken - prices and books.tubes + books.box + books.doubtful == taken

  in_box = 5 * 385 + taken - real_world().tubes.cents() - tray()
  expect books.box <= in_box <= books.box + books.doubtful
}

test "whatever fails in a sale, its money is taken once, and the books stay true" with scenarios {
  set_time_limit(300s)
  with_small_machine(() => {
    // This leaves room for one coin of 2.00.
    _ = output_of("sell 4 2 2")
    first = simulate(() => run_command("sell 8.50 2 5 2 --sale 1"))
    expect saved_ledger().period.taken == if saved_ledger().payout_count == 2 { 1300 } else { 400 }

    printed = first.stdout + output_after_fault("sell 8.50 2 5 2 --sale 1")
    power_loss()
    expect tray() == 50 or printed.contains("CLAIM SLIP 2")
    expect_true_books([Customer { owed: 0, received: 0 }, Customer { owed: 50, received: tray() }])
    expect_true_takings(2, 1250, 1300)

    // With only one doubt, filling the tube has to settle it.
    _ = output_after_fault("refill 2")
    expect saved_ledger().takings(1)?.doubtful == 0
  })
}

test "whatever fails in a collection, no period ends before its books are printed" with scenarios {
  set_time_limit(300s)
  with_small_machine(() => {
    _ = output_until_cut("sell 8 5 2 1 --cut-after 1")
    result = simulate(() => run_command("collect"))
    power_loss()
    _ = restart()
    expect_true_takings(1, 800, 800)
    if saved_ledger().period_number() == 1 {
      expect result.exit_code != 0
    } else {
      expect saved_ledger().period_number() == 2 and result.stdout == output_of("cash 1")
    }
  })
}
