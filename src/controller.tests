// These tests put the whole program through failures, and compare its books with what really fell.
import clock { FakeRandom }
import system { FakeDisk, FakeLog }
import server/scenarios {
  CommandResult, check_all_or_nothing, main_host, power_loss, read_file_bytes, remove_file,
  run_command, start_command, wait, write_file,
}
import server/wal
import ./coins { Money }
import ./faults/office { reimburse_through_faults }
import ./helpers {
  Customer, cut, expect_true_books, file_names, files, leave_a_debt_of_two_coins, leave_a_doubt,
  output_after_fault, output_of, output_until_cut, real_world, restart, saved_ledger, tray,
  use_the_machine, with_computer, with_small_machine,
}
import ./ledger { Ledger }
import ./tube { Design }

test "whatever fails in a payout, the customer ends up with exactly the change" with scenarios {
  set_time_limit(300s)
  with_small_machine(() => {
    first = simulate(() => run_command("pay 2.50 --sale 1"))
    printed = first.stdout + output_after_fault("pay 2.50 --sale 1")
    power_loss()
    _ = restart()
    expect_true_books([Customer { owed: 250, received: tray() }])
    expect tray() == 250 or printed.contains("CLAIM SLIP 1")

    // With only one doubt, filling the tubes has to settle it.
    for coin in ["2", "0.50"] { _ = output_of("refill {coin}") }
    _ = run_command("redeem 1")
    expect tray() == 250
    expect_true_books([Customer { owed: 250, received: 250 }])
  })
}

test "whatever fails in the restart after a cut, the doubtful coin isn't repeated" with scenarios {
  set_time_limit(300s)
  with_small_machine(() => {
    cut("--cut-after 1 pay 2.50")
    first = simulate(() => run_command("start"))
    expect (first.stdout + restart()).contains("CLAIM SLIP 1")
    expect real_world().tray[0] == 1
    expect_true_books([Customer { owed: 250, received: tray() }])
  })
}

test "whatever fails in a refill or a redemption, the books stay true" with scenarios {
  set_time_limit(300s)
  with_small_machine(() => {
    cut("--cut-before 1 pay 2")
    _ = restart()
    simulate(() => for command in ["refill 2", "redeem 1"] { _ = run_command(command) })
    _ = run_command("redeem 1")
    _ = restart()
    expect_true_books([Customer { owed: 200, received: tray() }])
  })
}

test "whatever fails while a slip in doubt is redeemed, its customer gets just the change"
    with scenarios {
  set_time_limit(300s)
  with_small_machine(() => {
    cut("--cut-before 1 pay 2.05")
    cut("--cut-after 1 start")
    _ = output_of("refill 2")
    _ = simulate(() => run_command("redeem 1"))
    _ = run_command("redeem 1")
    expect_true_books([Customer { owed: 205, received: tray() }])

    for coin in ["2", "0.05"] { _ = output_of("refill {coin}") }
    _ = run_command("redeem 1")
    expect tray() == 205
    expect_true_books([Customer { owed: 205, received: 205 }])
  })
}

test "whatever fails in a declaration, it's recorded whole or not at all" with scenarios {
  set_time_limit(300s)
  interrupted = each("pay 4.50", "pay 1.50", "refill 2")
  with_small_machine(() => {
    cut("--cut-before 1 {interrupted}")
    check_all_or_nothing("declare 2 5", reads: ["status", "claims", "peek"], ignored_files: [
      "machine/journal.0", "machine/journal.1",
    ])
  })
}

test "a declared count is still true after a power loss, wherever the last run was killed"
    with scenarios {
  set_time_limit(300s)
  with_small_machine(() => {
    _ = simulate(() => run_command("pay 2"))
    count = real_world().tubes.of(:two_euros)
    _ = output_after_fault("declare 2 {count}")
    power_loss()
    expect real_world().tubes.of(:two_euros) == count
    expect output_after_fault("status").starts_with("tube 2.00: {count}\n")
  })
}

// Checks a period that has had all the machine's sales, and no refill. What isn't in the tubes or
// the tray is then in the box.
fn expect_true_takings(sales: Int, prices: Int, taken: Int) {
  books = saved_ledger().takings(1) else panic("period 1 has begun")
  expect (books.sales, books.prices, books.taken, books.waiting) == (sales, prices, taken, 0)
  expect books.change == taken - prices and books.tubes + books.box + books.doubtful == taken

  in_box = 5 * 385 + taken - real_world().tubes.cents() - tray()
  expect books.box <= in_box <= books.box + books.doubtful
}

test "whatever fails in a sale, its money is taken once, and the books stay true" with scenarios {
  set_time_limit(300s)
  with_small_machine(() => {
    // This leaves room for one coin of 2.00.
    _ = output_of("sell 4 2 2")
    first = simulate(() => run_command("sell 8.50 2 5 2 --sale 1"))
    expect saved_ledger().period.taken == if saved_ledger().payout_count == 2 { 1300 } else { 400 }

    printed = first.stdout + output_after_fault("sell 8.50 2 5 2 --sale 1")
    power_loss()
    expect tray() == 50 or printed.contains("CLAIM SLIP 2")
    expect_true_books([Customer { owed: 0, received: 0 }, Customer { owed: 50, received: tray() }])
    expect_true_takings(2, 1250, 1300)

    // With only one doubt, filling the tube has to settle it.
    _ = output_after_fault("refill 2")
    expect saved_ledger().takings(1)?.doubtful == 0
  })
}

test "whatever fails in a collection, no period ends before its books are printed" with scenarios {
  set_time_limit(300s)
  with_small_machine(() => {
    _ = output_until_cut("sell 8 5 2 1 --cut-after 1")
    result = simulate(() => run_command("collect"))
    power_loss()
    _ = restart()
    expect_true_takings(1, 800, 800)
    if saved_ledger().period_number() == 1 {
      expect result.exit_code != 0
    } else {
      expect saved_ledger().period_number() == 2 and result.stdout == output_of("cash 1")
    }
  })
}

fn journal_file(index: Int) -> List<u8> {
  read_file_bytes("machine/journal.{index}") else panic("the journal is two files")
}

// The bytes of a journal's file that are in use. The rest are zeros.
fn used_size(file: [u8]) -> Int { (file.find_last_where(byte => byte != 0) else -1) + 1 }

// The index of the file that's in use. The other one is idle until the next checkpoint.
fn active_index() -> Int {
  if used_size(journal_file(0)) == journal_size() { 0 } else { 1 }
}

fn journal_size() -> Int { max(used_size(journal_file(0)), used_size(journal_file(1))) }

// Makes the journal long, with no checkpoint, by repeating its last record for about this many
// bytes. That has to be a snapshot or a reading.
fn repeat_last_record(size: Int) {
  var latest = List<u8>()
  var log = wal.open_blocking("machine", "journal", record => {
    latest = copy record
    true
  })

  for _ in 0..size / latest.size { log.append(latest) }
}

// Adds readings of a sensor that say nothing new.
fn add_readings(count: Int) {
  var journal = journal.open("machine")
  for _ in 0..count { journal.record(:sensed(:five_cents, false)) }
}

const checkpoint_size = 64 * 1024
const record_size = 29  // Roughly.

// Leaves claim 1 open, claim 2 settled with a debt and 41 as the latest sale. The next checkpoint
// is then a record or two away.
fn approach_checkpoint() {
  main_host().run_function(() => repeat_last_record(50_000) catch e { panic("{e}") })
  cut("--cut-after 1 pay 1")
  _ = output_until_cut("--cut-before 1 pay 0.20 --sale 41")
  _ = output_of("refill 0.20")
  loop {
    readings = (checkpoint_size - journal_size()) / record_size
    if readings <= 0 { return }
    main_host().run_function(() => add_readings(readings) catch e { panic("{e}") })
  }
}

// Runs a command that comes to a checkpoint, with any fault, and then cuts the power.
fn run_through_checkpoint(command: Str) -> Text {
  claims = output_of("claims")
  expect claims.contains("claim 1 is open") and claims.contains("claim 2 is settled")
  printed = simulate(() => run_command(command)).stdout
  power_loss()
  finished = restart()
  expect output_of("claims").starts_with(claims)
  printed + finished
}

test "the commands of the next two tests do come to a checkpoint" with scenarios {
  command = each("pay 2 --sale 42", "refill 2 2")
  with_small_machine(() => {
    approach_checkpoint()
    expect journal_size() > 65_000
    _ = output_of(command)
    expect journal_size() < 1000
  })
}

const earlier_customers = [
  Customer { owed: 100, received: 100 },
  Customer { owed: 20, received: 0 },
]

test "whatever fails in a checkpoint, it loses no claim, sale or payout" with scenarios {
  set_time_limit(300s)
  with_small_machine(() => {
    approach_checkpoint()
    printed = run_through_checkpoint("pay 2 --sale 42")
    expect run_command("pay 0.05 --sale 41").stderr.contains("a new sale needs a number above")
    again = output_of("pay 2 --sale 42")
    received = tray() - 100
    expect received == 200 or (printed + again).contains("CLAIM SLIP 3")
    expect_true_books(earlier_customers + [Customer { owed: 200, received }])
  })
}

test "whatever fails in a checkpoint during a refill, the books stay true" with scenarios {
  set_time_limit(300s)
  with_small_machine(() => {
    approach_checkpoint()
    _ = run_through_checkpoint("refill 2 2")
    expect output_of("pay 0.20 --sale 41") == "sale 41 was payout 2, so nothing more is paid\n"
    expect_true_books(earlier_customers)
  })
}

test "whatever fails in a checkpoint during a reimbursement, it isn't lost" with scenarios {
  set_time_limit(300s)
  with_small_machine(() => {
    // A reimbursement is just one record, so more readings make the checkpoint overdue.
    approach_checkpoint()
    main_host().run_function(() => repeat_last_record(2000) catch e { panic("{e}") })
    expect journal_size() > checkpoint_size
    if each(true, false) {
      reimburse_through_faults(2, "0.20")
    } else {
      _ = output_of("reimburse 2 0.20")
      expect journal_size() < 1000
    }

    expect_true_books([Customer { owed: 100, received: 100 }, Customer { owed: 20, received: 20 }])
  })
}

test "whatever fails in a checkpoint, a voucher is recorded once and remembered" with scenarios {
  set_time_limit(300s)
  command = "reimburse 2 0.20 --voucher 7"
  with_small_machine(() => {
    approach_checkpoint()
    main_host().run_function(() => repeat_last_record(2000) catch e { panic("{e}") })
    if simulate(() => run_command(command)).exit_code != 0 { _ = output_after_fault(command) }
    power_loss()
    expect output_after_fault(command).starts_with("voucher 7 was already recorded\n")
    expect_true_books([Customer { owed: 100, received: 100 }, Customer { owed: 20, received: 20 }])
  })
}

// Runs the scene with the name and the contents of the journal's file, which has claim 1 open and a
// payout cut short. Once the file is put back, the machine has to carry on from there.
fn with_journal_to_damage(scene: fn(Str, [u8])) {
  with_small_machine(() => {
    cut("--cut-after 1 pay 2")
    _ = output_until_cut("--cut-after 1 pay 1.50")
    index = active_index()
    (name, contents) = ("machine/journal.{index}", journal_file(index))
    scene(name, contents)
    expect tray() == 300

    write_file(name, contents)
    expect restart().contains("CLAIM SLIP 2")
    expect_true_books([
      Customer { owed: 200, received: 200 },
      Customer { owed: 150, received: 150 },
    ])
  })
}

fn expect_fault(command: Str, message: Str) {
  result = run_command(command)
  expect (result.exit_code, result.stdout) == (3, "")
  expect result.stderr.contains(message)
}

const damage_report = CommandResult {
  exit_code: 3,
  stderr: "payout: the journal is damaged. Keep its files, and don't restore a backup,"
    + " which could pay coins twice\n",
}

test "a journal that's damaged after a redemption warns against a backup" with scenarios {
  with_small_machine(() => {
    leave_a_debt_of_two_coins()
    _ = output_of("redeem 1")
    if each(true, false) {
      for index in 0..2 {
        write_file("machine/journal.{index}", "This is no journal. ".repeat(8) + "\n")
      }
    } else {
      index = active_index()
      var damaged = journal_file(index)
      damaged[100] ^= 0x10
      write_file("machine/journal.{index}", damaged)
    }

    expect run_command("start") == damage_report
  })
}

test "a changed byte before the journal's last record stops the machine" with scenarios {
  with_journal_to_damage((name, contents) => {
    // The last record, and the mark that may follow it, can't be told from a torn write.
    for at in 0..used_size(contents) - 2 * record_size {
      var damaged = copy contents
      damaged[at] ^= 0x10
      write_file(name, damaged)
      for command in ["pay 2", "claims"] { expect run_command(command) == damage_report }
      expect read_file_bytes(name) == damaged
    }
  })
}

// There's one of these for each command, to try on a machine that has lost something.
table Sample | line: Str                      | needs_journal: Bool | needs_tubes: Bool {
  start      | "start"                        | true                | true
  quote      | "quote 2"                      | true                | true
  pay        | "pay 2"                        | true                | true
  sell       | "sell 1 2"                     | true                | true
  refill     | "refill 2"                     | true                | true
  redeem     | "redeem 1"                     | true                | true
  collect    | "collect"                      | true                | true
  declare    | "declare 2 4"                  | true                | true
  reimburse  | "reimburse 1 2.50"             | true                | false
  voucher    | "reimburse 1 2.50 --voucher 7" | true                | false
  claims     | "claims"                       | true                | false
  status     | "status"                       | true                | false
  cash       | "cash"                         | true                | false
  init       | "init"                         | true                | false
  peek       | "peek"                         | false               | true
}

const journal_samples = Sample.all.filter(sample => sample.needs_journal)

type Damage = removed | emptied | zeroed | overwritten | made_a_folder | junk_record

fn ruin(name: Str, damage: Damage) {
  match damage {
    :removed => remove_file(name)
    :emptied => write_file(name, "")
    :zeroed => write_file(name, List.filled(read_file_bytes(name)?.size else 0, u8(0)))
    :overwritten => write_file(name, "junk\n".repeat(40))
    :made_a_folder => {
      remove_file(name)
      write_file("{name}/file", "")
    }
    :junk_record => main_host().run_function(() => {
      var log = wal.open_blocking("machine", "journal", _ => true) catch e { panic("{e}") }
      log.append("junk") catch e { panic("{e}") }
    })
  }
}

test "no command acts on a ruined journal, or starts it over" with scenarios {
  damage: Damage = each(:removed, :emptied, :zeroed, :junk_record)
  with_journal_to_damage((name, _) => {
    ruin(name, damage)

    // `start` comes first. Until it has, a command that only reads calls a removed file lost.
    for sample in journal_samples { expect run_command(sample.line) == damage_report }
  })
}

// A run that stops for its journal gives the warning about backups, or else says only what went
// wrong. Advice would be a further sentence.
fn expect_no_other_advice(stderr: Str) {
  expect stderr == damage_report.stderr
    or not [". ", "backup", "damaged"].any(words => stderr.contains(words))
}

test "whatever becomes of the journal's files, no command advises putting them back"
    with scenarios {
  set_time_limit(300s)
  command = each(journal_samples).line
  with_small_machine(() => {
    leave_a_debt_of_two_coins()
    for index in 0..2 {
      damage: Damage? = each(none, :removed, :emptied, :overwritten, :made_a_folder)
      if damage is some(done) { ruin("machine/journal.{index}", done) }
    }

    result = run_command(command)
    if result.exit_code == 3 { expect_no_other_advice(result.stderr) }
  })
}

test "a run whose journal is changed under it stops, and advises nothing" with scenarios {
  with_small_machine(() => {
    backup = [journal_file(0), journal_file(1)]
    process = start_command("--move-time 1s pay 4")
    wait(500ms)
    (is_removed, is_replaced) = each((false, true), (true, true), (true, false))
    for index, contents in backup {
      if is_removed { remove_file("machine/journal.{index}") }
      if is_replaced { write_file("machine/journal.{index}", contents) }
    }

    expect process.wait_for_exit(1m) == 3 and tray() == 200
    expect_no_other_advice(process.stderr())
  })
}

test "a machine that has lost its journal isn't taken for a new one" with scenarios {
  with_small_machine(() => {
    _ = output_of("pay 2 --sale 1")
    for index in 0..2 { remove_file("machine/journal.{index}") }
    for command in ["pay 2 --sale 1", "init --coins 50", "status"] {
      expect_fault(command, "the machine's journal has been lost")
    }

    expect tray() == 200
  })
}

fn expect_no_new_start() {
  tubes = read_file_bytes("machine/tubes.json")
  expect run_command("init --coins 50").exit_code == 3
  expect read_file_bytes("machine/tubes.json") == tubes
}

test "init starts nothing over while any of a used machine's files is left" with scenarios {
  lost = file_names.filter(_ => each(false, true))

  // With just the journal's unused file left, there's nothing to keep.
  if lost.has("journal.0") and lost.has("tubes.json") { return }
  with_small_machine(() => {
    leave_a_doubt(false)
    for name in lost { remove_file("machine/{name}") }
    if each(false, true) { _ = run_command("start") }
    expect_no_new_start()
  })
}

test "without the tubes, the office works as usual, and nothing else is recorded" with scenarios {
  set_time_limit(300s)
  sample = each(Sample.all.filter(other => other is not :init))
  unfinished = each("start", "--cut-after 1 redeem 1", "--cut-before 1 sell 1 2")
  with_small_machine(() => {
    leave_a_debt_of_two_coins()
    use_the_machine(unfinished)
    for name in file_names {
      write_file("whole/{name}", read_file_bytes("machine/{name}") else panic("it's there"))
    }

    remove_file("machine/tubes.json")
    before = files()
    result = run_command(sample.line)
    if not sample.needs_tubes {
      expect result == run_command("-m whole {sample.line}")
        and output_of("claims") == output_of("-m whole claims")
    } else {
      expect result == CommandResult { exit_code: 3, stderr: "payout: the tubes are missing\n" }
      expect files() == before
    }

    expect read_file_bytes("machine/tubes.json") is none
  })
}

test "staff are told to run init just when it works" with scenarios {
  set_time_limit(300s)
  (command, last_job) = (each("claims", "start"), each("refill 2", "pay 0", "--cut-before 1 pay 2"))
  is_damaged = each(false, true)
  with_small_machine(() => {
    use_the_machine(last_job)
    remove_file("machine/tubes.json")
    if is_damaged { ruin("machine/journal.0", :junk_record) }
    result = run_command(command)
    expect result.stderr.contains("init") == (run_command("init").exit_code == 0)
    expect not is_damaged or result == damage_report
  })
}

test "whatever fails during init, the machine works, or staff are told to run it again"
    with scenarios {
  set_time_limit(300s)
  command = each("claims", "start")
  with_computer(() => {
    _ = simulate(() => run_command("init"))
    result = run_command(command)
    if result.exit_code != 0 {
      expect result.stderr == "payout: the machine hasn't been set up: run init\n"
      for again in ["init", command] { _ = output_after_fault(again) }
    }
  })
}

test "init starts nothing over, wherever the journal is cut short" with scenarios {
  with_small_machine(() => {
    leave_a_doubt(false)
    files = [journal_file(0), journal_file(1)]
    for size in 0..journal_size() {
      for index, file in files {
        write_file("machine/journal.{index}", file.first_items(size))
      }

      expect_no_new_start()
    }
  })
}

fn new_journal() -> Journal {
  journal.create("m", Ledger(Design { capacity: 8, low_mark: 2 }, 5))
  journal.open("m")
}

fn saved_status() -> List<Text> { report.status(journal.read("m")).lines().map(line => line) }

test "a refill that the mechanism doesn't confirm is left in doubt"
    with Fs, Disk, FileInfo, FileControl = FakeDisk.new(),
      Random = FakeRandom.new(),
      Log = FakeLog.new() {
  var books = new_journal()
  Mechanism.load.answer_next(each(:fault("jammed"), :timed_out, :canceled, :malformed))
  expect refill(edit books, :two_euros, 2) fails Fault { coin: :two_euros, .. }
  expect saved_status()[0] == "tube 2.00: 5 to 7"
}

test "a stored coin that the mechanism doesn't confirm is left in doubt"
    with Fs, Disk, FileInfo, FileControl = FakeDisk.new(),
      Random = FakeRandom.new(),
      Log = FakeLog.new() {
  var books = new_journal()
  books.record(:sold(Coins {}, none, Purchase { price: 300, money: Money.of([1, 2]) }))
  books.record(:closed)
  Mechanism.load.answer_next(each(:fault("jammed"), :timed_out, :canceled, :malformed))
  expect store_coin(edit books, :two_euros) fails Fault { coin: :two_euros, .. }
  takings = journal.read("m").at_next_start().takings(1)
  expect takings?.doubtful == 200 and takings?.waiting == 100
}

test "a release that isn't confirmed is left in doubt, unless the tube was empty"
    with Fs, Disk, FileInfo, FileControl = FakeDisk.new(),
      Random = FakeRandom.new(),
      Log = FakeLog.new() {
  var books = new_journal()
  is_empty = each(true, false)
  Shutdown.request.answer_next(:none_yet)
  Mechanism.release.answer_next(
    if is_empty { :empty } else { each(:fault("jammed"), :timed_out, :canceled, :malformed) }
  )
  expect pay(edit books, 400, none) fails Fault { coin: :two_euros, .. }
  rest = if is_empty { "doubtful 0.00 + debt 4.00" } else { "doubtful 2.00 + debt 2.00" }
  expect saved_status()[6] == "payout 1 is unfinished: owed 4.00 = confirmed 0.00 + {rest}"
}
