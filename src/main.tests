// These tests run the real main on a simulated computer.
import server/scenarios {
  CommandResult, read_file, remove_file, run_command, start_command, wait, write_file,
}
import ./helpers {
  cut, files, leave_a_doubt, output_of, output_until_cut, restart, tray, with_computer,
  with_machine,
}

test "a new machine knows its tubes exactly" with scenarios {
  with_machine(7, () => {
    expect output_of("status")
      == "tube 2.00: 7\ntube 1.00: 7\ntube 0.50: 7\ntube 0.20: 7\ntube 0.10: 7\ntube 0.05: 7\n"
    expect output_of("peek").ends_with("tube 0.05: holds 7, dropped 0\ntray: 0.00\n")
  })
}

test "a machine is set up once, before anything else" with scenarios {
  with_computer(() => {
    expect run_command("status") == CommandResult {
      exit_code: 3,
      stderr: "payout: the machine hasn't been set up: run init\n",
    }

    expect run_command("init --coins 101").exit_code == 2
    expect run_command("init --capacity 5").exit_code == 2
    expect run_command("-m other init --coins 3").exit_code == 0
    expect run_command("-m other init --coins 4")
      == CommandResult { exit_code: 3, stderr: "payout: the machine has already been set up\n" }
    expect output_of("-m other peek").starts_with("tube 2.00: holds 3,")
  })
}

test "whatever fails during init, the tubes and the journal end up agreeing" with scenarios {
  with_computer(() => {
    _ = simulate(() => run_command("init --coins 3"))
    _ = run_command("init --coins 4")
    count = if output_of("status").starts_with("tube 2.00: 3\n") { 3 } else { 4 }
    expect output_of("status").starts_with("tube 2.00: {count}\n")
    expect output_of("peek").starts_with("tube 2.00: holds {count},")
  })
}

fn refusal(message: Str) -> CommandResult {
  CommandResult { exit_code: 1, stderr: "payout: {message}\n" }
}

test "change is quoted and paid" with scenarios {
  with_machine(7, () => {
    expect output_of("quote 4.20") == "can pay 4.20\n  2 x 2.00\n  1 x 0.20\n"
    expect output_of("pay 4.20") == "payout 1: 4.20 paid in full\n"
    expect output_of("pay 0") == "payout 2: 0.00 paid in full\n"
    expect tray() == 420 and output_of("status").starts_with("tube 2.00: 5\ntube 1.00: 7\n")
  })
}

test "an amount that can't be paid exactly moves no coin" with scenarios {
  with_machine(1, () => {
    for amount in ["0.03", "0.40", "3.90", "1000000000000.00"] {
      expect run_command("pay {amount}") == refusal("can't promise exact change for {amount}")
    }

    for amount in ["-1", "1.005", "two", "99999999999999999999"] {
      expect run_command("pay {amount}").exit_code == 2
    }

    expect tray() == 0
  })
}

test "after a cut, the certain part is paid and the rest gets a slip" (fell: Bool) with scenarios {
  with_machine(7, () => {
    cut(if fell { "--cut-after 2 pay 3.70" } else { "--cut-before 2 pay 3.70" })
    expect output_of("status").lines()[1] == "tube 1.00: 6 to 7"
    expect output_of("status").lines()[6]
      == "payout 1 is unfinished: owed 3.70 = confirmed 2.00 + doubtful 1.00 + debt 0.70"

    expect restart().lines() == [
      "======== CLAIM SLIP 1 ========",
      "Change owed               3.70",
      "Confirmed paid            2.70",
      "Doubtful                  1.00",
      "Still due                 0.00",
      "Your change was interrupted.",
      "Please keep this slip.",
    ]
    expect restart() == ""
    expect tray() == if fell { 370 } else { 270 }
  })
}

test "a doubtful coin isn't promised to the next customer" with scenarios {
  with_machine(1, () => {
    cut("--cut-before 1 pay 2")
    _ = restart()
    expect run_command("pay 2") == refusal("can't promise exact change for 2.00")
  })
}

const settled_as_paid =
  "claim 1 is settled: owed 2.00 = confirmed 2.00 + doubtful 0.00 + debt 0.00\n"

const settled_as_debt =
  "claim 1 is settled: owed 2.00 = confirmed 0.00 + doubtful 0.00 + debt 2.00\n"

test "the sensor settles a claim as a later payout passes its mark" with scenarios {
  fell = each(true, false)
  with_machine(7, () => {
    leave_a_doubt(fell)
    expect output_of("pay 2") == "payout 2: 2.00 paid in full\n"
    settled = if fell { settled_as_paid } else { settled_as_debt }
    expect output_of("pay 10") == "{settled}payout 3: 10.00 paid in full\n"
    expect output_of("claims") == settled
    expect output_of("status").lines()[0] == if fell { "tube 2.00: 0" } else { "tube 2.00: 1" }
  })
}

test "there's no slip if the sensor shows at once that the coin fell" with scenarios {
  with_machine(3, () => {
    cut("--cut-after 1 pay 2")
    expect restart() == "payout 1: 2.00 paid in full\n" and output_of("claims") == ""
  })
}

// Changes the simulated tubes' counts behind the controller's back.
fn tamper(counts: Str, changed: Str) {
  tubes = read_file("machine/tubes.json") else panic("there are no tubes")
  expect tubes.contains(counts)
  write_file("machine/tubes.json", tubes.replace(counts, changed))
}

test "a coin that's taken out undeclared after a cut passes for one that fell" with scenarios {
  with_computer(() => {
    expect run_command("init --coins 6").exit_code == 0
    cut("pay 2 --cut-before 1")
    tamper("[6,6,", "[5,6,")
    expect restart() == "payout 1: 2.00 paid in full\n"
    expect tray() == 0 and output_of("claims") == ""
  })
}

test "a tube that someone has emptied stops the run" with scenarios {
  with_machine(7, () => {
    tamper("[7,7,", "[7,0,")
    expect run_command("pay 2") == CommandResult {
      exit_code: 3,
      stderr: "payout: tube 1.00: it doesn't hold what the journal says\n",
    }

    expect tray() == 0
  })
}

test "after a sensor's contradiction, the customer gets a slip and can redeem it" with scenarios {
  with_machine(7, () => {
    // The sensor reads low after one coin, when the journal has six left.
    tamper("[7,7,", "[3,7,")
    expect run_command("pay 5") == CommandResult {
      exit_code: 3,
      stderr: "payout: tube 2.00: it doesn't hold what the journal says\n",
    }

    expect restart().contains("CLAIM SLIP 1") and tray() == 300
    expect output_of("status").lines()[0] == "tube 2.00: 0 to 2"
    expect output_of("claims")
      == "claim 1 is settled: owed 5.00 = confirmed 3.00 + doubtful 0.00 + debt 2.00\n"
    expect output_of("refill 2") == "tube 2.00: added 8, now 10\n"
    expect output_of("redeem 1") == "payout 1: 5.00 paid in full\n" and tray() == 500
  })
}

test "a coin that an empty tube couldn't release is owed, and never confirmed" with scenarios {
  // The sensor reads low either way, so only the release shows that the coin has been taken.
  with_machine(1, () => {
    tamper("[1,1,", "[0,1,")
    expect run_command("pay 3")
      == CommandResult { exit_code: 3, stderr: "payout: tube 2.00: the tube is empty\n" }
    expect restart().contains("CLAIM SLIP 1") and tray() == 100
    expect output_of("status").lines()[0] == "tube 2.00: 0"
    expect output_of("refill 2") == "tube 2.00: added 10, now 10\n"
    expect output_of("claims")
      == "claim 1 is settled: owed 3.00 = confirmed 1.00 + doubtful 0.00 + debt 2.00\n"
    expect output_of("redeem 1") == "payout 1: 3.00 paid in full\n" and tray() == 300
  })
}

test "nothing more is promised from a tube that has been found empty" with scenarios {
  with_machine(2, () => {
    tamper("[2,2,", "[0,2,")
    expect run_command("pay 2").stderr == "payout: tube 2.00: the tube is empty\n"
    _ = restart()
    expect output_of("status").lines()[0] == "tube 2.00: 0"
    expect output_of("pay 2") == "payout 2: 2.00 paid in full\n"
  })
}

test "a tube that has been found empty doesn't show that a doubtful coin fell" with scenarios {
  with_machine(2, () => {
    leave_a_doubt(false)
    tamper("[2,2,", "[0,2,")
    expect run_command("pay 2").stderr == "payout: tube 2.00: the tube is empty\n"
    _ = restart()
    expect output_of("refill 2") == "tube 2.00: added 10, now 10\n"
    expect output_of("claims").starts_with("claim 1 is open") and tray() == 0
  })
}

test "a refill that contradicts a tube's range settles nothing" with scenarios {
  // The sensor notices neither coins that were taken out, nor ones that were put in.
  real = each(4, 9)
  with_machine(7, () => {
    leave_a_doubt(false)
    tamper("[7,7,", "[{real},7,")
    expect run_command("refill 2") == CommandResult {
      exit_code: 3,
      stderr: "payout: tube 2.00: it doesn't hold what the journal says\n",
    }

    // The tube is full, whatever it held before.
    expect output_of("status").lines()[0] == "tube 2.00: 10"
    expect output_of("refill 2") == "tube 2.00: added 0, now 10\n"
    expect output_of("claims")
      == "claim 1 is open: owed 2.00 = confirmed 0.00 + doubtful 2.00 + debt 0.00\n"
    expect tray() == 0
  })
}

test "a refill of more than the tube should hold is left in doubt" with scenarios {
  with_machine(7, () => {
    tamper(`"capacity":10`, `"capacity":30`)
    expect run_command("refill 2 12") == CommandResult {
      exit_code: 3,
      stderr: "payout: tube 2.00: it doesn't hold what the journal says\n",
    }

    expect restart() == "" and output_of("status").lines()[0] == "tube 2.00: 7 to 10"
  })
}

test "filling a tube to the top counts it, and settles its claim" with scenarios {
  fell = each(true, false)
  with_machine(7, () => {
    leave_a_doubt(fell)
    expect output_of("refill 2 1") == "tube 2.00: added 1, now 7 to 8\n"
    expect output_of("refill 2")
      == if fell {
        "{settled_as_paid}tube 2.00: added 3, now 10\n"
      } else {
        "{settled_as_debt}tube 2.00: added 2, now 10\n"
      }

    expect run_command("refill 0.30").exit_code == 2
  })
}

test "a refill that leaves room shows that the coin fell" with scenarios {
  with_machine(7, () => {
    leave_a_doubt(true)
    expect output_of("refill 2 3") == "{settled_as_paid}tube 2.00: added 3, now 9\n"
  })
}

test "coins from an interrupted refill aren't taken for a coin that stayed" with scenarios {
  with_machine(7, () => {
    leave_a_doubt(true)
    cut("--cut-after 1 refill 2 1")
    _ = restart()
    expect output_of("status").lines()[0] == "tube 2.00: 6 to 8"
    expect output_of("refill 2") == "tube 2.00: added 3, now 10\n"
    expect output_of("claims").starts_with("claim 1 is open")
  })
}

test "a slip is redeemed once, and only for a coin that stayed" with scenarios {
  fell = each(true, false)
  with_machine(7, () => {
    leave_a_doubt(fell)
    expect run_command("redeem 1") == refusal("claim 1 is still in doubt")
    expect run_command("redeem 2") == refusal("there's no claim 2")
    _ = output_of("refill 2")
    if not fell {
      expect output_of("redeem 1") == "payout 1: 2.00 paid in full\n"
    }

    expect run_command("redeem 1") == refusal("nothing is due on claim 1")
    expect output_of("claims") == settled_as_paid and tray() == 200
  })
}

test "a cut while a slip is redeemed opens its claim again" with scenarios {
  with_machine(7, () => {
    leave_a_doubt(false)
    _ = output_of("refill 2")
    cut("--cut-after 1 redeem 1")
    expect output_of("claims").starts_with("claim 1 is open")
    expect restart().contains("CLAIM SLIP 1")
    expect run_command("redeem 1") == refusal("claim 1 is still in doubt")
    expect output_of("refill 2").starts_with(settled_as_paid) and tray() == 200
  })
}

test "a sale that's asked for again after a cut isn't paid again" with scenarios {
  with_machine(7, () => {
    cut("--cut-after 1 pay 3 --sale 41")
    again = run_command("pay 3 --sale 41")
    expect again.exit_code == 0 and again.stdout.contains("CLAIM SLIP 1")
    expect again.stdout.ends_with("sale 41 was payout 1, so nothing more is paid\n")
    expect run_command("pay 2 --sale 41") == refusal("a new sale needs a number above 41")
    expect run_command("pay 3 --sale 40") == refusal("a new sale needs a number above 41")
    expect tray() == 300
    expect output_of("pay 3 --sale 42") == "payout 2: 3.00 paid in full\n"
  })
}

test "a signal stops a payout between coins, so none is in doubt" with scenarios {
  with_machine(7, () => {
    process = start_command("--move-time 1s pay 3.70")
    wait(each(1250ms, 1750ms))
    process.signal(:term)
    expect process.wait_for_exit(1m) == 143
    expect output_of("status").lines()[6]
      == "payout 1 is unfinished: owed 3.70 = confirmed 3.00 + doubtful 0.00 + debt 0.70"
    expect restart() == "payout 1: 3.70 paid in full\n" and tray() == 370
  })
}

test "a coin that staff take out and declare doesn't cancel a claim" with scenarios {
  with_computer(() => {
    expect run_command("init --coins 20").exit_code == 0
    leave_a_doubt(false)
    tamper("[20,20,", "[19,20,")
    declared = run_command("declare 2 19")
    refilled = output_of("refill 2")
    expect output_of("claims")
      == "claim 1 is open: owed 2.00 = confirmed 0.00 + doubtful 2.00 + debt 0.00\n"
    expect declared == CommandResult { stdout: "tube 2.00: declared, now 19\n" }
    expect refilled == "tube 2.00: added 81, now 100\n" and tray() == 0
  })
}

test "several tubes are declared before the next start, and their part of a payout becomes debt"
    with scenarios {
  with_machine(7, () => {
    cut("--cut-before 1 pay 5.70")
    tamper("[7,7,", "[6,9,")
    expect output_of("declare 2 6") == "tube 2.00: declared, now 6\n"
    expect output_of("declare 1 9") == "tube 1.00: declared, now 9\n"
    expect tray() == 0 and output_of("status").contains("payout 1 is unfinished")

    expect restart().contains("CLAIM SLIP 1") and tray() == 70
    expect output_of("quote 21") == "can pay 21.00\n  6 x 2.00\n  9 x 1.00\n"
    expect output_of("refill 2") == "tube 2.00: added 4, now 10\n"
    expect output_of("claims")
      == "claim 1 is open: owed 5.70 = confirmed 0.70 + doubtful 2.00 + debt 3.00\n"
  })
}

test "a declaration that's refused changes nothing" with scenarios {
  with_machine(7, () => {
    cut("--cut-before 1 pay 2")
    before = files()
    for count in [11, 1_000_000_001, Int.max_value()] {
      expect run_command("declare 2 {count}") == refusal("a tube can't hold more than 10")
    }

    for operands in ["", "2", "2 -1", "2 1.5", "0.30 5"] {
      expect run_command("declare {operands}").exit_code == 2
    }

    expect files() == before
  })
}

test "a declaration reads no sensor, so a wrong count is found at the next start" with scenarios {
  with_machine(7, () => {
    leave_a_doubt(false)
    expect output_of("declare 2 1") == "tube 2.00: declared, now 1\n"
    expect run_command("start") == CommandResult {
      exit_code: 3,
      stderr: "payout: tube 2.00: it doesn't hold what the journal says\n",
    }

    expect output_of("refill 2") == "tube 2.00: added 3, now 10\n"
    expect output_of("claims").starts_with("claim 1 is open")
  })
}

test "a doubt of 0.05 doesn't hold back a debt of 2.00" with scenarios {
  with_computer(() => {
    expect run_command("init --coins 20").exit_code == 0
    cut("pay 2.05 --cut-before 1")
    cut("start --cut-before 1")
    expect output_of("refill 2") == """
      ======== CLAIM SLIP 1 ========
      Change owed               2.05
      Confirmed paid            0.00
      Doubtful                  2.05
      Still due                 0.00
      Your change was interrupted.
      Please keep this slip.
      claim 1 is open: owed 2.05 = confirmed 0.00 + doubtful 0.05 + debt 2.00
      tube 2.00: added 80, now 100

      """
    expect output_of("redeem 1") == """
      ======== CLAIM SLIP 1 ========
      Change owed               2.05
      Confirmed paid            2.00
      Doubtful                  0.05
      Still due                 0.00
      Your change was interrupted.
      Please keep this slip.

      """

    tamper("[99,20,20,20,20,20]", "[99,20,20,20,20,19]")
    expect output_of("declare 0.05 19") == "tube 0.05: declared, now 19\n"
    expect output_of("refill 0.05") == "tube 0.05: added 81, now 100\n"
    expect run_command("redeem 1") == refusal("claim 1 is still in doubt")
    expect tray() == 200
  })
}

test "if one of a slip's old and new doubts fell, one coin is confirmed and one is due"
    with scenarios {
  first_fell = each(true, false)
  with_machine(1, () => {
    _ = output_of("refill 1 1")
    cut(if first_fell { "--cut-after 1 pay 4" } else { "--cut-before 1 pay 4" })
    _ = output_of("declare 1 2")
    _ = output_of("refill 2 5")
    cut(if first_fell { "--cut-before 1 redeem 1" } else { "--cut-after 1 redeem 1" })
    expect restart().contains("Doubtful                  4.00")
    expect run_command("redeem 1") == refusal("claim 1 is still in doubt")

    expect output_of("refill 2")
      .starts_with("claim 1 is settled: owed 4.00 = confirmed 2.00 + doubtful 0.00 + debt 2.00\n")
    expect output_of("redeem 1") == "payout 1: 4.00 paid in full\n" and tray() == 400
    expect run_command("redeem 1") == refusal("nothing is due on claim 1")
  })
}

test "a debt is paid whole or not at all, and a later debt in its turn" with scenarios {
  with_machine(1, () => {
    cut("--cut-before 1 pay 3")
    tamper("[1,1,", "[1,0,")
    _ = output_of("declare 1 0")
    _ = restart()
    expect run_command("redeem 1") == refusal("can't promise exact change for 1.00")
    expect tray() == 0

    _ = output_of("refill 1")
    expect output_of("redeem 1").contains("CLAIM SLIP 1") and tray() == 100
    expect output_of("refill 2")
      .starts_with("claim 1 is settled: owed 3.00 = confirmed 1.00 + doubtful 0.00 + debt 2.00\n")
    expect output_of("redeem 1") == "payout 1: 3.00 paid in full\n" and tray() == 300
  })
}

// What the simulated tubes really hold, from 2.00 down.
fn counts() -> List<Int> {
  output_of("peek").lines()[..6].map(line => {
    line.words().list()[3].trim_suffix(",").to_int() else panic("it's a count")
  })
}

// The first start after a write adds a mark to the journal's file, though it records nothing.
fn files_after_start() -> List<List<u8>?> {
  expect restart() == ""
  files()
}

test "a sale pays the change, and keeps the coins that fit" with scenarios {
  with_machine(9, () => {
    expect output_of("sell 3.30 2 2") == "payout 1: 0.70 paid in full\n"
    expect counts() == [10, 9, 8, 8, 9, 9]
    expect output_of("sell 85.10 0.05 5 10 20 50.00 0.05") == "payout 2: 0.00 paid in full\n"
    expect counts() == [10, 9, 8, 8, 9, 10] and tray() == 70
    expect output_of("status").ends_with("tube 0.05: 10\n")
  })
}

test "a sale that's refused takes nothing, and its own coins aren't used for its change"
    with scenarios {
  with_machine(0, () => {
    before = files_after_start()
    expect run_command("sell 1 1 1 --sale 1") == refusal("can't promise exact change for 1.00")
    expect run_command("sell 0.99 1") == refusal("can't promise exact change for 0.01")
    expect run_command("sell 7.05 5 2") == refusal("the money is 0.05 short")
    expect run_command("sell 1000000000000 50").exit_code == 1
    for operands in [
      "", "1", "1 0.02", "1 0", "1 100", "1 2 3", "1 -2", "1 two", "-1 2", "1.005 2",
    ] {
      expect run_command("sell {operands}").exit_code == 2
    }

    expect files() == before
    expect output_of("sell 1 1 --sale 1") == "payout 1: 0.00 paid in full\n"
    expect output_of("sell 1 1 1") == "payout 2: 1.00 paid in full\n"
  })
}

test "only the same price and the same money repeat a sale" with scenarios {
  with_machine(7, () => {
    _ = output_of("sell 10 5 5 1 --sale 7")
    before = files_after_start()
    expect output_of("sell 10.00 1.00 5 5 --sale 7")
      == "sale 7 was payout 1, so nothing more is paid\n"
    for other in [
      "sell 10 10 1",
      "sell 10 5 5 0.50 0.50",
      "sell 11 5 5 2",
      "sell 9 5 5 1",
      "pay 1",
    ] {
      expect run_command("{other} --sale 7") == refusal("a new sale needs a number above 7")
    }

    expect run_command("sell 10 5 5 1 --sale 6") == refusal("a new sale needs a number above 7")
    expect files() == before

    _ = output_of("pay 1 --sale 8")
    expect run_command("sell 1 2 --sale 8") == refusal("a new sale needs a number above 8")
  })
}

test "the next start finishes the change and then stores the coins, even after a declaration"
    with scenarios {
  with_machine(7, () => {
    cut("sell 0.50 1 2 --cut-after 1")
    _ = output_of("declare 1 7")
    expect counts() == [6, 7, 7, 7, 7, 7]

    expect output_until_cut("start --cut-after 2").contains("CLAIM SLIP 1")
    expect counts() == [7, 7, 6, 7, 7, 7]
    expect restart() == "" and counts() == [7, 8, 6, 7, 7, 7]
  })
}

test "a stored coin settles a claim, by the sensor or by filling its tube" with scenarios {
  (coins, fell) = (each(2, 9), each(true, false))
  with_machine(coins, () => {
    leave_a_doubt(fell)
    settled = if fell { settled_as_paid } else { settled_as_debt }
    expect output_of("sell 2 2") == "payout 2: 0.00 paid in full\n{settled}"
  })
}

test "a cut coin gives no slip, isn't stored again, and may leave a claim open" with scenarios {
  fell = each(true, false)
  with_machine(7, () => {
    // Either way, the tube is left with 7.
    leave_a_doubt(fell)
    _ = output_until_cut("sell 2 2 --cut-{if fell { "after" } else { "before" }} 1")
    expect restart() == ""
    expect output_of("refill 2") == "tube 2.00: added 3, now 10\n"
    expect output_of("claims")
      == "claim 1 is open: owed 2.00 = confirmed 0.00 + doubtful 2.00 + debt 0.00\n"
  })
}

test "a signal stops a sale between its stored coins, even if their tube is full" with scenarios {
  with_machine(9, () => {
    process = start_command("--move-time 1s sell 5 2 2 1")
    wait(each(1250ms, 1750ms))
    process.signal(:term)
    expect process.wait_for_exit(1m) == 143
    expect output_of("status").starts_with("tube 2.00: 10\ntube 1.00: 9\n")
    expect restart() == "" and counts() == [10, 10, 9, 9, 9, 9]
  })
}

// The second line of a period's books.
fn places(period: Int) -> Text { output_of("cash {period}").lines()[1] }

test "the books follow two sales through a cut and a collection" with scenarios {
  with_machine(9, () => {
    expect output_of("sell 3.30 2 2 --sale 1") == "payout 1: 0.70 paid in full\n"
    expect output_until_cut("sell 4.50 5 1 1 --sale 2 --cut-after 3")
      == "payout 2: 2.50 paid in full\n"

    before = files()
    expect output_of("cash").lines() == [
      "period 1: sales 2, prices 7.80, change 3.20",
      "taken 11.00 = tubes 2.00 + box 7.00 + doubtful 1.00 + waiting 1.00",
    ]
    expect files() == before
    expect output_of("sell 4.50 1 5 1 --sale 2") == "sale 2 was payout 2, so nothing more is paid\n"
    expect output_of("collect").lines() == [
      "period 1: sales 2, prices 7.80, change 3.20",
      "taken 11.00 = tubes 3.00 + box 8.00 + doubtful 0.00 + waiting 0.00",
    ]

    cut("pay 2 --cut-before 1")
    expect output_of("sell 2 2") == """
      ======== CLAIM SLIP 3 ========
      Change owed               2.00
      Confirmed paid            0.00
      Doubtful                  2.00
      Still due                 0.00
      Your change was interrupted.
      Please keep this slip.
      payout 4: 0.00 paid in full
      claim 3 is settled: owed 2.00 = confirmed 0.00 + doubtful 0.00 + debt 2.00

      """
  })
}

test "only sales count, and a period that hasn't begun is refused" with scenarios {
  with_machine(7, () => {
    for command in ["pay 2", "refill 1"] { _ = output_of(command) }
    expect output_of("cash").lines() == [
      "period 1: sales 0, prices 0.00, change 0.00",
      "taken 0.00 = tubes 0.00 + box 0.00 + doubtful 0.00 + waiting 0.00",
    ]

    for period in [0, 2, Int.max_value()] {
      expect run_command("cash {period}") == refusal("period {period} hasn't begun")
    }

    for period in ["-1", "1.5", "1 1"] { expect run_command("cash {period}").exit_code == 2 }
    expect output_of("collect") == output_of("cash 1")
    expect output_of("cash") == output_of("cash 2") and output_of("cash").starts_with("period 2:")
  })
}

test "later evidence settles a collected period, unless the tube was declared" with scenarios {
  (went_in, is_declared) = (each(true, false), each(true, false))
  with_machine(7, () => {
    _ = output_until_cut("sell 3 1 2 --cut-{if went_in { "after" } else { "before" }} 1")
    if is_declared { _ = output_of("declare 2 {if went_in { 8 } else { 7 }}") }
    open = "taken 3.00 = tubes 1.00 + box 0.00 + doubtful 2.00 + waiting 0.00"
    expect output_of("collect").lines()[1] == open

    _ = output_of("refill 2")
    expect places(1)
      == if is_declared {
        open
      } else if went_in {
        "taken 3.00 = tubes 3.00 + box 0.00 + doubtful 0.00 + waiting 0.00"
      } else {
        "taken 3.00 = tubes 1.00 + box 2.00 + doubtful 0.00 + waiting 0.00"
      }
  })
}

test "a coin that's cut on its way to a full tube is certainly in the box" with scenarios {
  with_machine(10, () => {
    _ = output_until_cut("sell 2 2 --cut-{each("before", "after")} 1")
    expect places(1) == "taken 2.00 = tubes 0.00 + box 2.00 + doubtful 0.00 + waiting 0.00"
  })
}

test "a coin that contradicts its tube's range is a fault, and is booked where it went"
    with scenarios {
  // The tube turns out to be full, to be filled, to have room, or to pass its sensor's mark.
  (known, real) = each((7, 10), (7, 9), (10, 7), (1, 2))
  with_machine(known, () => {
    tamper("[{known},{known},", "[{real},{known},")
    expect run_command("sell 4 2 2") == CommandResult {
      exit_code: 3,
      stdout: "payout 1: 0.00 paid in full\n",
      stderr: "payout: tube 2.00: it doesn't hold what the journal says\n",
    }

    booked = if real == 10 { "tubes 0.00 + box 2.00" } else { "tubes 2.00 + box 0.00" }
    expect places(1) == "taken 4.00 = {booked} + doubtful 0.00 + waiting 2.00"
    expect restart() == "" and places(1).ends_with("doubtful 0.00 + waiting 0.00")
    expect counts()[0] == min(real + 2, 10)
  })
}

test "the office pays a slip's debt, and its doubt is settled and redeemed later" with scenarios {
  with_machine(10, () => {
    cut("pay 3.00 --cut-before 1")
    cut("start --cut-before 1")
    expect output_of("refill 2.00") == """
      ======== CLAIM SLIP 1 ========
      Change owed               3.00
      Confirmed paid            0.00
      Doubtful                  3.00
      Still due                 0.00
      Your change was interrupted.
      Please keep this slip.
      claim 1 is open: owed 3.00 = confirmed 0.00 + doubtful 1.00 + debt 2.00
      tube 2.00: added 0, now 10

      """
    expect run_command("reimburse 1 3.00") == refusal("the debt on claim 1 is 2.00")
    expect output_of("reimburse 1 2.00")
      == "claim 1 is open: owed 3.00 = confirmed 2.00 + doubtful 1.00 + debt 0.00\n"
    expect run_command("reimburse 1 2.00") == refusal("claim 1 is still in doubt")
    expect output_of("refill 1.00").lines() == [
      "claim 1 is settled: owed 3.00 = confirmed 2.00 + doubtful 0.00 + debt 1.00",
      "tube 1.00: added 0, now 10",
    ]
    expect output_of("redeem 1") == "payout 1: 3.00 paid in full\n" and tray() == 100
  })
}

// Leaves claim 1 settled, with a debt of 2.00.
fn leave_a_debt() {
  leave_a_doubt(false)
  expect output_of("refill 2").starts_with(settled_as_debt)
}

test "a debt is paid once, by the office or by the machine" with scenarios {
  first = each("reimburse 1 2", "redeem 1")
  with_machine(7, () => {
    leave_a_debt()
    _ = output_of(first)
    for again in ["reimburse 1 2", "reimburse 1 0", "redeem 1"] {
      expect run_command(again) == refusal("nothing is due on claim 1")
    }

    expect output_of("claims") == settled_as_paid
    expect tray() == if first == "redeem 1" { 200 } else { 0 }
  })
}

test "a reimbursement that's refused changes nothing" with scenarios {
  with_machine(7, () => {
    leave_a_debt()
    cut("--cut-before 1 pay 3")
    before = files()
    for amount in ["0", "1.99", "2.01", "1000000000000"] {
      expect run_command("reimburse 1 {amount}") == refusal("the debt on claim 1 is 2.00")
    }

    // Payout 2 has a debt of 1.00, but no slip yet.
    for slip in [0, 2, 3, Int.max_value()] {
      expect run_command("reimburse {slip} 1") == refusal("there's no claim {slip}")
    }

    for operands in [
      "", "1", "1 -2", "1 2.001", "1 two", "1 1000000000000.01", "-1 2", "1.5 2", "one 2", "1 2 2",
    ] {
      expect run_command("reimburse {operands}").exit_code == 2
    }

    expect files() == before
  })
}

test "a reimbursement leaves the machine off, and what it was doing unfinished" with scenarios {
  interrupted = each("pay 3", "refill 1", "sell 3 2 1", "sell 0.50 2 1")
  with_machine(7, () => {
    leave_a_debt()
    _ = output_until_cut("--cut-after 1 {interrupted}")
    tamper(",7,7]", ",7,0]")  // A start would find this.
    before = ["status", "cash", "peek"].map(command => output_of(command))
    expect output_of("reimburse 1 2 --cut-before 1") == settled_as_paid
    expect ["status", "cash", "peek"].map(command => output_of(command)) == before
    expect run_command("start").stderr
      == "payout: tube 0.05: it doesn't hold what the journal says\n"
  })
}

test "the coins of a redemption that was cut aren't released once the office has paid for them"
    with scenarios {
  fell = each(true, false)
  with_machine(7, () => {
    cut("--cut-before 1 pay 6")
    _ = output_of("declare 2 7")
    expect restart().contains("Still due                 4.00")
    cut(if fell { "--cut-after 1 redeem 1" } else { "--cut-before 1 redeem 1" })
    expect run_command("reimburse 1 4") == refusal("the debt on claim 1 is 2.00")

    line = "claim 1 is open: owed 6.00 = confirmed 2.00 + doubtful 4.00 + debt 0.00\n"
    expect output_of("reimburse 1 2") == line and output_of("claims") == line
    expect restart().contains("Still due                 0.00") and output_of("claims") == line
    expect tray() == if fell { 200 } else { 0 }

    _ = output_of("refill 2")
    expect run_command("reimburse 1 2").exit_code == if fell { 1 } else { 0 }
    expect output_of("claims")
      == "claim 1 is open: owed 6.00 = confirmed 4.00 + doubtful 2.00 + debt 0.00\n"
  })
}

test "a voucher's repeat records nothing, though a doubt has become the same debt" with scenarios {
  with_computer(() => {
    expect run_command("init --capacity 3 --low-mark 1 --coins 3").exit_code == 0
    cut("pay 4.00 --cut-before 1")
    cut("start --cut-before 1")
    expect restart().lines() == [
      "======== CLAIM SLIP 1 ========",
      "Change owed               4.00",
      "Confirmed paid            0.00",
      "Doubtful                  2.00",
      "Still due                 2.00",
      "Your change was interrupted.",
      "Please keep this slip.",
    ]
    expect output_of("reimburse 1 2.00 --voucher 7")
      == "claim 1 is open: owed 4.00 = confirmed 2.00 + doubtful 2.00 + debt 0.00\n"

    line = "claim 1 is settled: owed 4.00 = confirmed 2.00 + doubtful 0.00 + debt 2.00\n"
    expect output_of("refill 2.00") == "{line}tube 2.00: added 0, now 3\n"
    before = files_after_start()
    expect output_of("reimburse 1 2.00 --voucher 7") == "voucher 7 was already recorded\n{line}"
    for amount in ["0", "1.99", "4"] {
      expect run_command("reimburse 1 {amount} --voucher 7")
        == refusal("voucher 7 on claim 1 is for 2.00")
    }

    expect files() == before

    // A lower number is as good, and the slip then remembers both.
    paid = "claim 1 is settled: owed 4.00 = confirmed 4.00 + doubtful 0.00 + debt 0.00\n"
    expect output_of("reimburse 1 2 --voucher 0") == paid
    for voucher in [7, 0] {
      expect output_of("reimburse 1 2 --voucher {voucher}")
        == "voucher {voucher} was already recorded\n{paid}"
    }
  })
}

test "a voucher isn't used up by a refusal, or by another slip" with scenarios {
  with_machine(7, () => {
    expect run_command("reimburse 1 2 --voucher 7") == refusal("there's no claim 1")
    leave_a_doubt(false)
    expect run_command("reimburse 1 2 --voucher 7") == refusal("claim 1 is still in doubt")
    _ = output_of("refill 2")
    expect run_command("reimburse 1 1 --voucher 7") == refusal("the debt on claim 1 is 2.00")
    expect output_of("reimburse 1 2 --voucher 7") == settled_as_paid
    expect run_command("reimburse 1 2 --voucher 8") == refusal("nothing is due on claim 1")

    cut("pay 1 --cut-before 1")
    _ = output_of("refill 1")
    expect output_of("reimburse 2 1 --voucher 7")
      == "claim 2 is settled: owed 1.00 = confirmed 1.00 + doubtful 0.00 + debt 0.00\n"
  })
}

test "a voucher's number is written as a sale's is" with scenarios {
  largest = 1 << 56
  (number, exit_code) = each(
    ("0", 0),
    ("007", 0),
    ("{largest}", 0),
    ("{largest + 1}", 2),
    ("-1", 2),
    ("1.5", 2),
    ("", 2),
  )
  with_machine(7, () => {
    leave_a_debt()
    expect run_command("pay 0 --sale {number}").exit_code == exit_code
    expect run_command("reimburse 1 2 --voucher {number}").exit_code == exit_code
  })
}

test "the office can pay while the tubes are missing" with scenarios {
  with_machine(7, () => {
    leave_a_debt()
    remove_file("machine/tubes.json")
    expect output_of("claims") == settled_as_debt
    expect output_of("reimburse 1 2.00") == settled_as_paid
    expect run_command("start")
      == CommandResult { exit_code: 3, stderr: "payout: the tubes are missing\n" }
  })
}

test "a quote finishes a sale that was cut, and a refill then settles its slip" with scenarios {
  with_computer(() => {
    expect run_command("init --capacity 6 --low-mark 1 --coins 4").exit_code == 0
    cut("sell 1.30 5 --cut-after 2")
    expect output_of("status") == """
      tube 2.00: 3
      tube 1.00: 3 to 4
      tube 0.50: 4
      tube 0.20: 4
      tube 0.10: 4
      tube 0.05: 4
      payout 1 is unfinished: owed 3.70 = confirmed 2.00 + doubtful 1.00 + debt 0.70

      """
    expect output_of("quote 10") == """
      ======== CLAIM SLIP 1 ========
      Change owed               3.70
      Confirmed paid            2.70
      Doubtful                  1.00
      Still due                 0.00
      Your change was interrupted.
      Please keep this slip.
      can pay 10.00
        3 x 2.00
        3 x 1.00
        2 x 0.50

      """

    settled = "claim 1 is settled: owed 3.70 = confirmed 3.70 + doubtful 0.00 + debt 0.00\n"
    expect output_of("refill 1 2") == "{settled}tube 1.00: added 2, now 5\n"
    expect output_of("claims") == settled

    refused = run_command("sell 1 3")
    expect (refused.exit_code, refused.stdout) == (2, "") and refused.stderr.contains("note")
    expect output_of("peek") == """
      tube 2.00: holds 3, dropped 1
      tube 1.00: holds 5, dropped 1
      tube 0.50: holds 3, dropped 1
      tube 0.20: holds 3, dropped 1
      tube 0.10: holds 4, dropped 0
      tube 0.05: holds 4, dropped 0
      tray: 3.70

      """
  })
}

test "a declaration leaves a doubt, the rest is redeemed once, and a sale is booked at its price"
    with scenarios {
  with_computer(() => {
    expect run_command("init --capacity 8000 --coins 7778").exit_code == 0
    cut("pay 200 --cut-before 1")
    expect output_of("declare 2 7777") == "tube 2.00: declared, now 7777\n"
    expect output_of("start") == """
      ======== CLAIM SLIP 1 ========
      Change owed             200.00
      Confirmed paid            0.00
      Doubtful                  2.00
      Still due               198.00
      Your change was interrupted.
      Please keep this slip.

      """
    expect output_of("redeem 1") == """
      ======== CLAIM SLIP 1 ========
      Change owed             200.00
      Confirmed paid          198.00
      Doubtful                  2.00
      Still due                 0.00
      Your change was interrupted.
      Please keep this slip.

      """
    expect run_command("redeem 1") == refusal("claim 1 is still in doubt")

    fifties = "50 ".repeat(15)
    expect output_of("sell 777.75 {fifties}20 5 2 1") == "payout 2: 0.25 paid in full\n"
    expect output_of("cash") == """
      period 1: sales 1, prices 777.75, change 0.25
      taken 778.00 = tubes 3.00 + box 775.00 + doubtful 0.00 + waiting 0.00

      """
  })
}
