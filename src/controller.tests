// These tests put the whole program through failures, and compare its books with what really fell.
import tasks
import server/scenarios { check_concurrent, main_host, power_loss, run_command }
import ./coins { Coin, euros }
import ./ledger { Ledger }
import ./main as program
import ./simulator { World }

fn with_machine(scene: fn()) {
  scenarios.run(program.main, autostart: false, () => {
    expect run_command("init --capacity 8 --low-mark 2 --coins 5").exit_code == 0
    scene()
  })
}

fn must(command: Str) -> Text {
  result = run_command(command)
  expect result.exit_code == 0
  result.stdout
}

fn saved_ledger() -> Ledger {
  main_host().run_function(() => journal.read("machine") catch e { panic("{e}") })
}

fn real_world() -> World {
  main_host().run_function(() => simulator.load("machine") catch e { panic("{e}") })
}

fn tray() -> Int {
  world = real_world()
  Coin.all.sum(coin => coin.cents * world.tray[Int(coin)])
}

// What one customer was owed, and what really fell for them.
data Customer { owed: Int, received: Int }

// `customers` are in the order of their payouts.
fn expect_true_books(customers: [Customer]) {
  (ledger, world) = (saved_ledger(), real_world())
  expect ledger.is_idle() and ledger.payout_count == customers.size
  for coin in Coin.all { expect ledger.tube(coin).range().has(world.tubes.of(coin)) }
  for i, customer in customers {
    if ledger.claim_account(i + 1) is some(books) {
      expect books.confirmed + books.doubtful + books.debt == customer.owed
      expect 0 <= books.confirmed <= customer.received <= books.confirmed + books.doubtful
      expect books.debt >= 0
    } else {
      expect customer.received == customer.owed
    }
  }
}

test "whatever fails in a payout, the customer ends up with exactly the change" with scenarios {
  set_time_limit(300s)
  with_machine(() => {
    first = simulate(() => run_command("pay 2.50 --sale 1"))
    printed = first.stdout + must("pay 2.50 --sale 1")
    power_loss()
    _ = must("start")
    expect_true_books([Customer { owed: 250, received: tray() }])
    expect tray() == 250 or printed.contains("CLAIM SLIP 1")

    // With only one doubt, filling the tubes has to settle it.
    for coin in ["2", "0.50"] { _ = must("refill {coin}") }
    _ = run_command("redeem 1")
    expect tray() == 250
    expect_true_books([Customer { owed: 250, received: 250 }])
  })
}

test "whatever fails in the restart after a cut, the doubtful coin isn't repeated" with scenarios {
  set_time_limit(300s)
  with_machine(() => {
    expect run_command("--cut-after 1 pay 2.50").exit_code == 4
    first = simulate(() => run_command("start"))
    expect (first.stdout + must("start")).contains("CLAIM SLIP 1")
    expect real_world().tray[0] == 1
    expect_true_books([Customer { owed: 250, received: tray() }])
  })
}

test "whatever fails in a refill or a redemption, the books stay true" with scenarios {
  set_time_limit(300s)
  with_machine(() => {
    expect run_command("--cut-before 1 pay 2").exit_code == 4
    _ = must("start")
    simulate(() => for command in ["refill 2", "redeem 1"] { _ = run_command(command) })
    _ = run_command("redeem 1")
    _ = must("start")
    expect_true_books([Customer { owed: 200, received: tray() }])
  })
}

test "customers who come at once don't get the same coins" with scenarios {
  set_time_limit(300s)
  with_machine(() => {
    // The tubes hold 19.25, which is enough for two of them.
    results = simulate(only: [], () => tasks.map_index(3, _ => run_command("pay 8")))
    expect results.map(result => result.exit_code).sorted() == [0, 0, 1]
    expect tray() == 1600
    expect_true_books([Customer { owed: 800, received: 800 }; 2])
  })
}

test "two commands at once act as if one ran after the other" with scenarios {
  set_time_limit(300s)
  other = each("refill 2", "status")
  with_machine(() => check_concurrent("pay 2", other, reads: ["status", "peek"]))
}

type Few = Int where 1 <= it <= 3
data Cut { is_after: Bool, movement: Few }
type Fives = Int where 0 <= it <= 100

// A job's first cut is in its own run, and its second is in the restart.
data Step { job: Job, cuts: [Cut?; 2] }
type Job = pay(fives: Fives) | pay_twos(Few) | refill(Coin, Few?) | refill_twos | redeem(Few)

fn cut_option(cut: Cut?) -> Text {
  Cut { is_after, movement } = cut else return ""
  if is_after { "--cut-after {movement}" } else { "--cut-before {movement}" }
}

fn Job.command(self) -> Text {
  match self {
    :pay(fives) => "pay {euros(5 * fives)}"
    :pay_twos(count) => "pay {2 * count}"
    :refill(coin, some(count)) => "refill {euros(coin.cents)} {count}"
    :refill(coin, none) => "refill {euros(coin.cents)}"
    :refill_twos => "refill 2"
    :redeem(number) => "redeem {number}"
  }
}

test "through any jobs and cuts, the books match the tray" (steps: [Step; 8]) with scenarios {
  set_time_limit(300s)
  with_machine(() => {
    var customers = List<Customer>()
    for step in steps {
      before = tray()
      first = run_command("{cut_option(step.cuts[0])} {step.job.command()}")
      second = run_command("{cut_option(step.cuts[1])} start")
      printed = first.stdout + second.stdout + must("start")
      expect first.exit_code is 0 | 1 | 4 and second.exit_code is 0 | 4
      received = tray() - before
      match step.job {
        _ if first.exit_code == 1 => expect received == 0
        :pay(fives) => customers.push(Customer { owed: 5 * fives, received })
        :pay_twos(count) => customers.push(Customer { owed: 200 * count, received })
        :redeem(number) => customers[number - 1].received += received
        :refill(_, _) | :refill_twos => expect received == 0
      }

      if step.job is :pay(_) | :pay_twos(_) and first.exit_code != 1 {
        is_short = received < customers[customers.size - 1].owed
        expect not is_short or printed.contains("CLAIM SLIP {customers.size}")
      }

      expect_true_books(customers)
    }
  })
}
