// Whatever fails while the journal is replaced by a snapshot, nothing is lost.
import server/scenarios { main_host, power_loss, run_command }
import server/wal
import ../helpers {
  Customer, cut, expect_true_books, output_after_fault, output_of, output_until_cut, restart, tray,
  with_small_machine,
}
import ../journal
import ./journal_files { journal_size, record_size }
import ./office { reimburse_through_faults }

// Makes the journal long, with no checkpoint, by repeating its last record for about this many
// bytes. That has to be a snapshot or a reading.
fn repeat_last_record(size: Int) {
  var latest = List<u8>()
  var log = wal.open_blocking("machine", "journal", record => {
    latest = copy record
    true
  })

  for _ in 0..size / latest.size { log.append(latest) }
}

// Adds readings of a sensor that say nothing new.
fn add_readings(count: Int) {
  var journal = journal.open("machine")
  for _ in 0..count { journal.record(:sensed(:five_cents, false)) }
}

const checkpoint_size = 64 * 1024

// Leaves claim 1 open, claim 2 settled with a debt and 41 as the latest sale. The next checkpoint
// is then a record or two away.
fn approach_checkpoint() {
  main_host().run_function(() => repeat_last_record(50_000) catch e { panic("{e}") })
  cut("--cut-after 1 pay 1")
  _ = output_until_cut("--cut-before 1 pay 0.20 --sale 41")
  _ = output_of("refill 0.20")
  loop {
    readings = (checkpoint_size - journal_size()) / record_size
    if readings <= 0 { return }
    main_host().run_function(() => add_readings(readings) catch e { panic("{e}") })
  }
}

// Runs a command that comes to a checkpoint, with any fault, and then cuts the power.
fn run_through_checkpoint(command: Str) -> Text {
  claims = output_of("claims")
  expect claims.contains("claim 1 is open") and claims.contains("claim 2 is settled")
  printed = simulate(() => run_command(command)).stdout
  power_loss()
  finished = restart()
  expect output_of("claims").starts_with(claims)
  printed + finished
}

test "the commands of the next two tests do come to a checkpoint" with scenarios {
  command = each("pay 2 --sale 42", "refill 2 2")
  with_small_machine(() => {
    approach_checkpoint()
    expect journal_size() > 65_000
    _ = output_of(command)
    expect journal_size() < 1000
  })
}

const earlier_customers = [
  Customer { owed: 100, received: 100 },
  Customer { owed: 20, received: 0 },
]

test "whatever fails in a checkpoint, it loses no claim, sale or payout" with scenarios {
  set_time_limit(300s)
  with_small_machine(() => {
    approach_checkpoint()
    printed = run_through_checkpoint("pay 2 --sale 42")
    expect run_command("pay 0.05 --sale 41").stderr.contains("a new sale needs a number above")
    again = output_of("pay 2 --sale 42")
    received = tray() - 100
    expect received == 200 or (printed + again).contains("CLAIM SLIP 3")
    expect_true_books(earlier_customers + [Customer { owed: 200, received }])
  })
}

test "whatever fails in a checkpoint during a refill, the books stay true" with scenarios {
  set_time_limit(300s)
  with_small_machine(() => {
    approach_checkpoint()
    _ = run_through_checkpoint("refill 2 2")
    expect output_of("pay 0.20 --sale 41") == "sale 41 was payout 2, so nothing more is paid\n"
    expect_true_books(earlier_customers)
  })
}

test "whatever fails in a checkpoint during a reimbursement, it isn't lost" with scenarios {
  set_time_limit(300s)
  with_small_machine(() => {
    // A reimbursement is just one record, so more readings make the checkpoint overdue.
    approach_checkpoint()
    main_host().run_function(() => repeat_last_record(2000) catch e { panic("{e}") })
    expect journal_size() > checkpoint_size
    if each(true, false) {
      reimburse_through_faults(2, "0.20")
    } else {
      _ = output_of("reimburse 2 0.20")
      expect journal_size() < 1000
    }

    expect_true_books([Customer { owed: 100, received: 100 }, Customer { owed: 20, received: 20 }])
  })
}

test "whatever fails in a checkpoint, a voucher is recorded once and remembered" with scenarios {
  set_time_limit(300s)
  command = "reimburse 2 0.20 --voucher 7"
  with_small_machine(() => {
    approach_checkpoint()
    main_host().run_function(() => repeat_last_record(2000) catch e { panic("{e}") })
    if simulate(() => run_command(command)).exit_code != 0 { _ = output_after_fault(command) }
    power_loss()
    expect output_after_fault(command).starts_with("voucher 7 was already recorded\n")
    expect_true_books([Customer { owed: 100, received: 100 }, Customer { owed: 20, received: 20 }])
  })
}
