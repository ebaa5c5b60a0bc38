// A machine's files are damaged, lost or left half made.
import server/scenarios {
  CommandResult, main_host, read_file_bytes, remove_file, run_command, start_command, wait,
  write_file,
}
import server/wal
import ../helpers {
  Customer, cut, expect_true_books, file_names, files, leave_a_debt_of_two_coins, leave_a_doubt,
  output_after_fault, output_of, output_until_cut, restart, tray, use_the_machine, with_computer,
  with_small_machine,
}
import ./journal_files { active_index, journal_file, journal_size, record_size, used_size }

// Runs the scene with the name and the contents of the journal's file, which has claim 1 open and a
// payout cut short. Once the file is put back, the machine has to carry on from there.
fn with_journal_to_damage(scene: fn(Str, [u8])) {
  with_small_machine(() => {
    cut("--cut-after 1 pay 2")
    _ = output_until_cut("--cut-after 1 pay 1.50")
    index = active_index()
    (name, contents) = ("machine/journal.{index}", journal_file(index))
    scene(name, contents)
    expect tray() == 300

    write_file(name, contents)
    expect restart().contains("CLAIM SLIP 2")
    expect_true_books([
      Customer { owed: 200, received: 200 },
      Customer { owed: 150, received: 150 },
    ])
  })
}

fn expect_fault(command: Str, message: Str) {
  result = run_command(command)
  expect (result.exit_code, result.stdout) == (3, "")
  expect result.stderr.contains(message)
}

const damage_report = CommandResult {
  exit_code: 3,
  stderr: "payout: the journal is damaged. Keep its files, and don't restore a backup,"
    + " which could pay coins twice\n",
}

test "a journal that's damaged after a redemption warns against a backup" with scenarios {
  with_small_machine(() => {
    leave_a_debt_of_two_coins()
    _ = output_of("redeem 1")
    if each(true, false) {
      for index in 0..2 {
        write_file("machine/journal.{index}", "This is no journal. ".repeat(8) + "\n")
      }
    } else {
      index = active_index()
      var damaged = journal_file(index)
      damaged[100] ^= 0x10
      write_file("machine/journal.{index}", damaged)
    }

    expect run_command("start") == damage_report
  })
}

test "a changed byte before the journal's last record stops the machine" with scenarios {
  with_journal_to_damage((name, contents) => {
    // The last record, and the mark that may follow it, can't be told from a torn write.
    for at in 0..used_size(contents) - 2 * record_size {
      var damaged = copy contents
      damaged[at] ^= 0x10
      write_file(name, damaged)
      for command in ["pay 2", "claims"] { expect run_command(command) == damage_report }
      expect read_file_bytes(name) == damaged
    }
  })
}

// There's one of these for each command, to try on a machine that has lost something.
table Sample | line: Str                      | needs_journal: Bool | needs_tubes: Bool {
  start      | "start"                        | true                | true
  quote      | "quote 2"                      | true                | true
  pay        | "pay 2"                        | true                | true
  sell       | "sell 1 2"                     | true                | true
  refill     | "refill 2"                     | true                | true
  redeem     | "redeem 1"                     | true                | true
  collect    | "collect"                      | true                | true
  declare    | "declare 2 4"                  | true                | true
  reimburse  | "reimburse 1 2.50"             | true                | false
  voucher    | "reimburse 1 2.50 --voucher 7" | true                | false
  claims     | "claims"                       | true                | false
  status     | "status"                       | true                | false
  cash       | "cash"                         | true                | false
  init       | "init"                         | true                | false
  peek       | "peek"                         | false               | true
}

const journal_samples = Sample.all.filter(sample => sample.needs_journal)

type Damage = removed | emptied | zeroed | overwritten | made_a_folder | junk_record

fn ruin(name: Str, damage: Damage) {
  match damage {
    :removed => remove_file(name)
    :emptied => write_file(name, "")
    :zeroed => write_file(name, List.filled(read_file_bytes(name)?.size else 0, u8(0)))
    :overwritten => write_file(name, "junk\n".repeat(40))
    :made_a_folder => {
      remove_file(name)
      write_file("{name}/file", "")
    }
    :junk_record => main_host().run_function(() => {
      var log = wal.open_blocking("machine", "journal", _ => true) catch e { panic("{e}") }
      log.append("junk") catch e { panic("{e}") }
    })
  }
}

test "no command acts on a ruined journal, or starts it over" with scenarios {
  damage: Damage = each(:removed, :emptied, :zeroed, :junk_record)
  with_journal_to_damage((name, _) => {
    ruin(name, damage)

    // `start` comes first. Until it has, a command that only reads calls a removed file lost.
    for sample in journal_samples { expect run_command(sample.line) == damage_report }
  })
}

// A run that stops for its journal gives the warning about backups, or else says only what went
// wrong. Advice would be a further sentence.
fn expect_no_other_advice(stderr: Str) {
  expect stderr == damage_report.stderr
    or not [". ", "backup", "damaged"].any(words => stderr.contains(words))
}

test "whatever becomes of the journal's files, no command advises putting them back"
    with scenarios {
  set_time_limit(300s)
  command = each(journal_samples).line
  with_small_machine(() => {
    leave_a_debt_of_two_coins()
    for index in 0..2 {
      damage: Damage? = each(none, :removed, :emptied, :overwritten, :made_a_folder)
      if damage is some(done) { ruin("machine/journal.{index}", done) }
    }

    result = run_command(command)
    if result.exit_code == 3 { expect_no_other_advice(result.stderr) }
  })
}

test "a run whose journal is changed under it stops, and advises nothing" with scenarios {
  with_small_machine(() => {
    backup = [journal_file(0), journal_file(1)]
    process = start_command("--move-time 1s pay 4")
    wait(500ms)
    (is_removed, is_replaced) = each((false, true), (true, true), (true, false))
    for index, contents in backup {
      if is_removed { remove_file("machine/journal.{index}") }
      if is_replaced { write_file("machine/journal.{index}", contents) }
    }

    expect process.wait_for_exit(1m) == 3 and tray() == 200
    expect_no_other_advice(process.stderr())
  })
}

test "a machine that has lost its journal isn't taken for a new one" with scenarios {
  with_small_machine(() => {
    _ = output_of("pay 2 --sale 1")
    for index in 0..2 { remove_file("machine/journal.{index}") }
    for command in ["pay 2 --sale 1", "init --coins 50", "status"] {
      expect_fault(command, "the machine's journal has been lost")
    }

    expect tray() == 200
  })
}

fn expect_no_new_start() {
  tubes = read_file_bytes("machine/tubes.json")
  expect run_command("init --coins 50").exit_code == 3
  expect read_file_bytes("machine/tubes.json") == tubes
}

test "init starts nothing over while any of a used machine's files is left" with scenarios {
  lost = file_names.filter(_ => each(false, true))

  // With just the journal's unused file left, there's nothing to keep.
  if lost.has("journal.0") and lost.has("tubes.json") { return }
  with_small_machine(() => {
    leave_a_doubt(false)
    for name in lost { remove_file("machine/{name}") }
    if each(false, true) { _ = run_command("start") }
    expect_no_new_start()
  })
}

test "without the tubes, the office works as usual, and nothing else is recorded" with scenarios {
  set_time_limit(300s)
  sample = each(Sample.all.filter(other => other is not :init))
  unfinished = each("start", "--cut-after 1 redeem 1", "--cut-before 1 sell 1 2")
  with_small_machine(() => {
    leave_a_debt_of_two_coins()
    use_the_machine(unfinished)
    for name in file_names {
      write_file("whole/{name}", read_file_bytes("machine/{name}") else panic("it's there"))
    }

    remove_file("machine/tubes.json")
    before = files()
    result = run_command(sample.line)
    if not sample.needs_tubes {
      expect result == run_command("-m whole {sample.line}")
        and output_of("claims") == output_of("-m whole claims")
    } else {
      expect result == CommandResult { exit_code: 3, stderr: "payout: the tubes are missing\n" }
      expect files() == before
    }

    expect read_file_bytes("machine/tubes.json") is none
  })
}

test "staff are told to run init just when it works" with scenarios {
  set_time_limit(300s)
  (command, last_job) = (each("claims", "start"), each("refill 2", "pay 0", "--cut-before 1 pay 2"))
  is_damaged = each(false, true)
  with_small_machine(() => {
    use_the_machine(last_job)
    remove_file("machine/tubes.json")
    if is_damaged { ruin("machine/journal.0", :junk_record) }
    result = run_command(command)
    expect result.stderr.contains("init") == (run_command("init").exit_code == 0)
    expect not is_damaged or result == damage_report
  })
}

test "whatever fails during init, the machine works, or staff are told to run it again"
    with scenarios {
  set_time_limit(300s)
  command = each("claims", "start")
  with_computer(() => {
    _ = simulate(() => run_command("init"))
    result = run_command(command)
    if result.exit_code != 0 {
      expect result.stderr == "payout: the machine hasn't been set up: run init\n"
      for again in ["init", command] { _ = output_after_fault(again) }
    }
  })
}

test "init starts nothing over, wherever the journal is cut short" with scenarios {
  with_small_machine(() => {
    leave_a_doubt(false)
    files = [journal_file(0), journal_file(1)]
    for size in 0..journal_size() {
      for index, file in files {
        write_file("machine/journal.{index}", file.first_items(size))
      }

      expect_no_new_start()
    }
  })
}
