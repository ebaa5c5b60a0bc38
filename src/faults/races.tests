// Several runs come to one machine at once.
import tasks
import server/scenarios { check_concurrent, run_command }
import ../helpers {
  Customer, expect_true_books, leave_a_debt_of_two_coins, output_of, tray, with_small_machine,
}
import ./office { Visit, leave_a_debt_and_a_doubt, recorded_as_reimbursed }

test "customers who come at once don't get the same coins" with scenarios {
  set_time_limit(300s)
  with_small_machine(() => {
    // The tubes hold 19.25, which is enough for two of them.
    results = simulate(only: [], () => tasks.map_index(3, _ => run_command("pay 8")))
    expect results.map(result => result.exit_code).sorted() == [0, 0, 1]
    expect tray() == 1600
    expect_true_books([Customer { owed: 800, received: 800 }; 2])
  })
}

test "two commands at once act as if one ran after the other" with scenarios {
  set_time_limit(300s)
  other = each("refill 2", "declare 2 5", "status")
  with_small_machine(() => check_concurrent("pay 2", other, reads: ["status", "peek"]))
}

test "a sale and another command at once act as if one ran after the other" with scenarios {
  set_time_limit(300s)
  other = each("sell 2 2 --sale 1", "sell 1 2 --sale 1", "collect", "cash")
  with_small_machine(() => {
    check_concurrent("sell 1 2 --sale 1", other, reads: ["status", "peek", "cash 1", "cash"])
  })
}

test "a slip that's at two counters and at the machine at once is paid once" with scenarios {
  set_time_limit(300s)
  commands = ["reimburse 1 2.50", "reimburse 1 2.50", "redeem 1"]
  with_small_machine(() => {
    leave_a_debt_of_two_coins()
    results = simulate(only: [], () => tasks.map_index(3, i => run_command(commands[i])))
    expect results.map(result => result.exit_code).sorted() == [0, 1, 1]
    expect tray() == if results[2].exit_code == 0 { 250 } else { 0 }
    expect_true_books([Customer { owed: 250, received: 250 }])
  })
}

test "a voucher that's given three times at once is recorded once" with scenarios {
  set_time_limit(300s)
  with_small_machine(() => {
    leave_a_debt_and_a_doubt()
    command = Visit(7).command()
    printed = simulate(only: [], () => tasks.map_index(3, _ => output_of(command)))
    expect printed.count(text => text.starts_with("voucher 7 was already recorded\n")) == 2
    expect recorded_as_reimbursed() == 200
  })
}
