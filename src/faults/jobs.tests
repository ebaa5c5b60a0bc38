// Drawn jobs and power cuts, after which the books have to match what really fell.
import server/scenarios { run_command }
import ../coins { Coin, euros }
import ../helpers { Customer, expect_true_books, restart, tray, with_small_machine }

type Few = Int where 1 <= it <= 3
pub data Cut { is_after: Bool, movement: Few }
type Fives = Int where 0 <= it <= 100

// A job's first cut is in its own run, and its second is in the restart.
data Step { job: Job, cuts: [Cut?; 2] }

pub type Job =
  | pay(fives: Fives)
  | pay_twos(Few)
  | refill(Coin, Few?)
  | refill_twos
  | redeem(Few)
  | sell_twos(Few, change: Fives)

pub fn cut_option(power_cut: Cut?) -> Text {
  Cut { is_after, movement } = power_cut else return ""
  if is_after { "--cut-after {movement}" } else { "--cut-before {movement}" }
}

pub fn Job.command(self) -> Text {
  match self {
    :pay(fives) => "pay {euros(5 * fives)}"
    :pay_twos(count) => "pay {2 * count}"
    :refill(coin, some(count)) => "refill {euros(coin.cents)} {count}"
    :refill(coin, none) => "refill {euros(coin.cents)}"
    :refill_twos => "refill 2"
    :redeem(number) => "redeem {number}"
    :sell_twos(count, fives) => "sell {euros(500 + 200 * count - 5 * fives)} 5{" 2".repeat(count)}"
  }
}

test "through any jobs and cuts, the books match the tray" (steps: [Step; 8]) with scenarios {
  set_time_limit(300s)
  with_small_machine(() => {
    var customers = List<Customer>()
    for step in steps {
      before = tray()
      first = run_command("{cut_option(step.cuts[0])} {step.job.command()}")
      second = run_command("{cut_option(step.cuts[1])} start")
      printed = first.stdout + second.stdout + restart()
      expect first.exit_code is 0 | 1 | 4 and second.exit_code is 0 | 4
      received = tray() - before
      match step.job {
        _ if first.exit_code == 1 => expect received == 0
        :pay(fives) | :sell_twos(_, fives) => customers.push(Customer { owed: 5 * fives, received })
        :pay_twos(count) => customers.push(Customer { owed: 200 * count, received })
        :redeem(number) => customers[number - 1].received += received
        :refill(_, _) | :refill_twos => expect received == 0
      }

      if step.job is :pay(_) | :pay_twos(_) | :sell_twos(_, _) and first.exit_code != 1 {
        is_short = received < customers[customers.size - 1].owed
        expect not is_short or printed.contains("CLAIM SLIP {customers.size}")
      }

      expect_true_books(customers)
    }
  })
}
