// Whatever fails at the ticket office, the clerks pay just what the books record.
import server/scenarios { check_all_or_nothing, power_loss, run_command, start_command, wait }
import ../coins { euros }
import ../helpers {
  Customer, cut, expect_true_books, leave_a_debt_of_two_coins, output_after_fault, output_of,
  output_until_cut, restart, saved_ledger, tray, use_the_machine, with_small_machine,
}
import ../payout { Account }
import ./jobs { Cut, cut_option }

test "whatever fails in a reimbursement, it's recorded whole or not at all" with scenarios {
  set_time_limit(300s)
  (interrupted, debt) = each(("redeem 1", "0.50"), ("pay 3", "2.50"), ("sell 2 2", "2.50"))
  with_small_machine(() => {
    leave_a_debt_of_two_coins()
    _ = output_until_cut("--cut-after 1 {interrupted}")
    check_all_or_nothing(
      "reimburse 1 {debt}",
      reads: ["status", "claims", "cash", "peek"],
      ignored_files: ["machine/journal.0", "machine/journal.1"],
    )
  })
}

// Reimburses with no voucher, and again if a fault stops the first run. Then cuts the power.
pub fn reimburse_through_faults(slip: Int, amount: Str) {
  command = "reimburse {slip} {amount}"
  if simulate(() => run_command(command)).exit_code != 0 {
    again = run_command(command)
    expect again.exit_code == 0
      or (again.exit_code == 1 and again.stderr.ends_with("nothing is due on claim {slip}\n"))
  }

  power_loss()
}

test "a reimbursement that has succeeded, or is refused as a repeat, outlasts a power loss"
    with scenarios {
  set_time_limit(300s)
  with_small_machine(() => {
    leave_a_debt_of_two_coins()
    reimburse_through_faults(1, "2.50")
    expect run_command("redeem 1").exit_code == 1 and tray() == 0
    expect_true_books([Customer { owed: 250, received: 250 }])
  })
}

// A customer's visit to a clerk, who reads the debt on claim 1 and reimburses it. One who follows
// README.md takes a fresh voucher.
pub data Visit { cents: Int, voucher: Int? }

pub fn Visit.new(voucher: Int?) -> Visit {
  Visit { cents: saved_ledger().claim_account(1)?.debt else panic("there's a slip"), voucher }
}

pub fn Visit.command(self) -> Text {
  "reimburse 1 {euros(@cents)}" + if @voucher is some(number) { " --voucher {number}" } else { "" }
}

// Runs the command to its end, perhaps as a repeat, and returns what the clerk then hands over.
pub fn Visit.finish(self) -> Int {
  result = run_command(@command())
  expect result.exit_code is 0 | 1
  if result.exit_code == 0 { @cents } else { 0 }
}

test "whatever fails in a redemption, the office and the tray give just the change between them"
    with scenarios {
  set_time_limit(300s)
  with_small_machine(() => {
    leave_a_debt_of_two_coins()
    _ = simulate(() => run_command("redeem 1"))
    first = Visit(none)
    if first.cents > 0 { expect first.finish() == first.cents }
    power_loss()
    _ = restart()
    expect_true_books([Customer { owed: 250, received: tray() + first.cents }])

    for coin in ["2", "0.50"] { _ = output_of("refill {coin}") }
    second = Visit(none)
    if second.cents > 0 { expect second.finish() == second.cents }
    expect tray() + first.cents + second.cents == 250
  })
}

test "a clerk whose command is killed behind a redemption pays nothing" with scenarios {
  with_small_machine(() => {
    leave_a_debt_of_two_coins()
    visit = Visit(7)
    redemption = start_command("--move-time 3s redeem 1")
    wait(500ms)
    waiting = start_command(visit.command())
    wait(500ms)
    waiting.signal(:kill)
    expect (waiting.wait_for_exit(1m), redemption.wait_for_exit(1m)) == (137, 0)
    expect (tray(), visit.finish()) == (250, 0)
  })
}

// Leaves claim 1 with a debt of 2.00, and a doubt of 2.00 that a refill makes debt. The evidence
// comes from a second customer, who has 2.00 from the tray.
pub fn leave_a_debt_and_a_doubt() {
  for command in ["pay 4", "start"] { cut("--cut-before 1 {command}") }

  _ = output_of("pay 2")
  expect saved_ledger().claim_account(1)
    == Account { owed: 400, confirmed: 0, doubtful: 200, debt: 200 }
}

// Counts the tube, which settles claim 1. Whatever is then confirmed, and didn't fall into the
// tray, is what the books record as reimbursed.
pub fn recorded_as_reimbursed() -> Int {
  _ = output_after_fault("refill 2")
  books = saved_ledger().claim_account(1) else panic("there's a slip")
  expect books.doubtful == 0 and books.debt >= 0
  books.confirmed - (tray() - 200)
}

test "a clerk's repeat isn't recorded again, though a doubt has become debt" with scenarios {
  with_small_machine(() => {
    leave_a_debt_and_a_doubt()
    visit = Visit(7)
    _ = output_of(visit.command())  // It's killed before the clerk sees this.
    _ = output_of("refill 2")
    expect (visit.finish(), recorded_as_reimbursed()) == (200, 200)
  })
}

test "whatever stops a clerk's command, and whatever follows, the clerk pays what's recorded"
    with scenarios {
  set_time_limit(300s)
  meanwhile = each("claims", "refill 2", "redeem 1", "--cut-after 1 redeem 1")
  with_small_machine(() => {
    leave_a_debt_and_a_doubt()
    visit = Visit(7)
    first = simulate(() => run_command(visit.command()))
    use_the_machine(meanwhile)
    paid = if first.exit_code == 0 { visit.cents } else { visit.finish() }
    power_loss()
    expect recorded_as_reimbursed() == paid
  })
}

type Counter = Int where 0 <= it <= 1

// A clerk's command is stopped before it has done anything, or once it has done everything.
type OfficeStep =
  | stop(Counter, has_run: Bool)
  | repeat(Counter)
  | redeem(Cut?)
  | count_the_tube
  | lose_power

test "through any stops, repeats and redemptions, the clerks pay just what's recorded" (
  steps: [OfficeStep; 8],
) with scenarios {
  set_time_limit(300s)
  with_small_machine(() => {
    leave_a_debt_and_a_doubt()
    var visits: [Visit?; 2] = [none, none], paid = 0
    for number, step in steps[..] + [:repeat(0), :repeat(1)] {
      match step {
        :stop(counter, has_run) => {
          visit = visits[counter] else Visit(number)
          if has_run { _ = run_command(visit.command()) }
          visits[counter] = visit
        }
        :repeat(counter) => paid += visits[counter].take()?.finish() else 0
        :redeem(power_cut) => use_the_machine("{cut_option(power_cut)} redeem 1")
        :count_the_tube => _ = output_after_fault("refill 2")
        :lose_power => power_loss()
      }
    }

    expect recorded_as_reimbursed() == paid and paid + tray() - 200 <= 400
  })
}
