// What the tests that run the real main on a simulated computer have in common.
import server/scenarios { CommandResult, main_host, read_file_bytes, run_command }
import ./coins { Coin, euros }
import ./journal
import ./ledger { Ledger }
import ./main as program
import ./simulator { World }

pub fn with_computer(scene: fn()) { scenarios.run(program.main, autostart: false, scene) }

// Each tube starts with this many coins, and reads low at 2.
pub fn with_machine(coins: Int, capacity: Int = 10, scene: fn()) {
  with_computer(() => {
    expect run_command("init --capacity {capacity} --low-mark 2 --coins {coins}") == CommandResult {
      stderr: "journal: journal wasn't in machine, so a new empty one was created there\n",
    }

    scene()
  })
}

// A few coins take one of these tubes to its low mark, or fill it.
pub fn with_small_machine(scene: fn()) { with_machine(5, capacity: 8, scene) }

// Runs a command that has to succeed, and returns what it prints.
pub fn output_of(command: Str) -> Text {
  result = run_command(command)
  expect (result.exit_code, result.stderr) == (0, "")
  result.stdout
}

// The same, after a fault that the journal may have something to say about on standard error.
pub fn output_after_fault(command: Str) -> Text {
  result = run_command(command)
  expect result.exit_code == 0
  result.stdout
}

pub fn restart() -> Text { output_after_fault("start") }

// Runs a command whose power has to be cut, and returns what it had printed by then.
pub fn output_until_cut(command: Str) -> Text {
  result = run_command(command)
  expect (result.exit_code, result.stderr) == (4, "payout: the power has been cut\n")
  result.stdout
}

// The same, for one that prints nothing first.
pub fn cut(command: Str) { expect output_until_cut(command) == "" }

// Leaves claim 1 open, for one coin of 2.00.
pub fn leave_a_doubt(fell: Bool) {
  cut(if fell { "--cut-after 1 pay 2" } else { "--cut-before 1 pay 2" })
  expect restart().contains("CLAIM SLIP 1")
  expect output_of("claims")
    == "claim 1 is open: owed 2.00 = confirmed 0.00 + doubtful 2.00 + debt 0.00\n"
}

pub const file_names: List<Text> = ["journal.0", "journal.1", "tubes.json"]

pub fn files() -> List<List<u8>?> { file_names.map(name => read_file_bytes("machine/{name}")) }

pub fn saved_ledger() -> Ledger {
  main_host().run_function(() => journal.read("machine") catch e { panic("{e}") })
}

pub fn real_world() -> World {
  main_host().run_function(() => simulator.load("machine") catch e { panic("{e}") })
}

// The cents that have really fallen, which `peek` has to show too.
pub fn tray() -> Int {
  world = real_world()
  cents = Coin.all.sum(coin => coin.cents * world.tray[Int(coin)])
  expect output_of("peek").lines()[6] == "tray: {euros(cents)}"
  cents
}

// What one customer was owed, and what really fell for them.
pub data Customer { owed: Int, received: Int }

// `customers` are in the order of their payouts.
pub fn expect_true_books(customers: [Customer]) {
  (ledger, world) = (saved_ledger(), real_world())
  expect ledger.is_idle() and ledger.payout_count == customers.size
  for coin in Coin.all { expect ledger.tube(coin).range().has(world.tubes.of(coin)) }
  for i, customer in customers {
    if ledger.claim_account(i + 1) is some(books) {
      expect books.confirmed + books.doubtful + books.debt == customer.owed
      expect 0 <= books.confirmed <= customer.received <= books.confirmed + books.doubtful
      expect books.debt >= 0
    } else {
      expect customer.received == customer.owed
    }
  }
}

// Leaves claim 1 settled, with a debt of 2.50.
pub fn leave_a_debt_of_two_coins() {
  cut("--cut-before 1 pay 2.50")
  cut("--cut-before 1 start")
  for coin in ["2", "0.50"] { _ = output_of("refill {coin}") }
}

// Does something at the machine, which may be refused or cut.
pub fn use_the_machine(command: Str) { expect run_command(command).exit_code is 0 | 1 | 4 }
