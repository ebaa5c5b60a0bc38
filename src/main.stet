// payout [--machine FOLDER] COMMAND
//
// Each run does one command. Some switch the machine on for a job, which first finishes whatever
// the last run left. The others leave it off, and only set it up, read it or add to its books.
import cli
import io
import sockets
import ./cash { Purchase }
import ./coins { Coin, Count, Euros, Money, Note }
import ./controller
import ./journal { Journal }
import ./ledger { Ledger }
import ./machine { Need }
import ./mechanism { Mechanism }
import ./refusal { Refusal }
import ./report
import ./shutdown { Shutdown, Stopped }
import ./simulator { Conditions, Ordinal, Simulator }
import ./staff
import ./tube { Design }

// Coins move only by the functions that save their intention first.
claim never uses Mechanism.release except [controller.release_coin]
claim never uses Mechanism.load except [controller.refill, controller.store_coin]

// While signals are being queued, any other way to print could block for good.
claim never uses Console except [shutdown.print, while_off, cli.read, cli.report]
claim never uses Stderr except [cli.read, cli.report]

// Only these add to the journal, and each claims that it makes up no evidence.
claim never uses Journal.record except [controller.start_up, do_job, staff.declare, staff.reimburse]

// Pays change from simulated coin tubes, and keeps its books through power cuts.
data Options {
  machine: cli.File?,        // the machine's folder (./machine if it's left out)
  cut_before: Ordinal?,      // cut the power just before this run's Nth movement of coins
  cut_after: Ordinal?,       // cut the power just after it
  move_time: Duration = 0s,  // how long each movement takes
  command: Command,
}

// The upper limit is far above what any tubes can hold, and only keeps the arithmetic in range.
type Amount = Euros where 0 <= it <= 1_000_000_000_000

type FaceValue = Euros where Coin.worth(it) is not none, "must be 2, 1, 0.50, 0.20, 0.10 or 0.05"

fn coin_worth(value: FaceValue) -> Coin { Coin.worth(value) else panic("a face value is a coin's") }

type MoneyValue = Euros
  where Coin.worth(it) is not none or Note.worth(it) is not none,
    "must be a coin from 0.05 to 2, or a note of 5, 10, 20 or 50"

type MoneyValues = List<MoneyValue> where it.size > 0

// These have no upper limit, since one that's too high is a refusal and not a wrong command line.
type DeclaredCount = Int where it >= 0
type SlipNumber = Int where it >= 0
type PeriodNumber = Int where it >= 0

type Command =
  | init(Setup)  // set up a new machine
  | quote(amount: Amount)  // say whether an amount in euros can certainly be paid
  | pay(amount: Amount, Payment)  // pay an amount in euros
  | sell(price: Amount, money: MoneyValues, Payment)  // take coins and notes, and pay the change
  | refill(coin: FaceValue, count: Count?)  // load a tube with this many coins, or until it's full
  // say what a tube holds after it was changed by hand
  | declare(coin: FaceValue, count: DeclaredCount)
  | redeem(slip: Size)  // pay what's certainly due on a slip
  // record that the ticket office pays a slip's debt
  | reimburse(slip: SlipNumber, amount: Amount, Till)
  | collect                      // print the cash books, and begin the next period
  | cash(period: PeriodNumber?)  // print the cash books of a period, or else of the current one
  | start                        // only finish what the last run left unfinished
  | claims                       // list the claim slips
  | status                       // print what the controller knows of each tube
  | peek                         // print what's really in the simulated tubes

data Payment {
  sale: Size?,  // a rising number for the sale, which makes it safe to repeat the command
}

data Till {
  voucher: Size?,  // the till's voucher number, which makes it safe to repeat the command
}

data Setup {
  capacity: Count = 100,  // how many coins a tube can hold
  low_mark: Count = 5,    // the sensor reads low at this many coins or fewer
  coins: Count = 0,       // how many coins each tube starts with
}
  where low_mark < capacity, "--low-mark has to be below --capacity",
    coins <= capacity, "--coins is above --capacity"

fn Setup.design(self) -> Design { Design { capacity: @capacity, low_mark: @low_mark } }

Options is cli.Cli { machine as "-m --machine FOLDER", command as "COMMAND" }
Payment is cli.Cli
Till is cli.Cli
Setup is cli.Cli

const refusal_exit_code: u8 = 1
const fault_exit_code: u8 = 3

// Does some work without switching the machine on, so no coin moves, and prints what it returns.
fn while_off<E>(folder: Path, need: Need, work: fn() -> Text fails E) {
  lock = machine.take_turn(folder, need)
  text = work()
  _ = take lock  // A slow reader mustn't hold up a customer.
  io.write_stdout(text)
}

fn declare(folder: Path, coin: Coin, count: DeclaredCount) -> Text {
  claim before staff.declare(_, changed, declared) { changed == coin and declared == count }
  claim if succeeds { staff.declare returned _ }

  simulator.sync(folder)  // A power cut mustn't bring back a coin that staff saw was gone.
  var journal = journal.open(folder)
  staff.declare(edit journal, coin, count)
  report.declaration(journal.ledger, coin)
}

fn reimburse(folder: Path, slip: SlipNumber, amount: Amount, voucher: Size?) -> Text {
  claim before staff.reimburse(_, given_slip, cents, given_voucher) {
    given_slip == slip and cents == amount.units and given_voucher == voucher
  }

  claim if succeeds { staff.reimburse returned _ }

  var journal = journal.open(folder)
  outcome = staff.reimburse(edit journal, slip, amount.units, voucher)
  books = journal.ledger.claim_account(slip) else panic("a slip is never forgotten")
  line = report.claim_line(slip, books)
  if outcome is :repeated and voucher is some(given) {
    report.repeated_voucher(given) + line
  } else {
    line
  }
}

fn cash_books(take saved: Ledger, period: PeriodNumber?) -> Text {
  ledger = saved.at_next_start()
  number = period else ledger.period_number()
  report.period(number, ledger.takings(number) else fail Refusal.no_period(number))
}

// What the machine can be switched on for.
type Job =
  | start
  | quote(cents: Size)
  | pay(cents: Size, sale: Size?)
  | sell(Purchase, sale: Size?)
  | refill(Coin, offered: Count?)
  | redeem(slip: Size)
  | collect

// Switches the machine on, finishes whatever the last run left, and does the job.
fn while_on(folder: Path, conditions: Conditions, job: Job) {
  // The job that was asked for is done once, or else the run fails.
  claim do_job.calls.size <= 1
  claim before do_job(_, given) { given == job }
  claim if succeeds { do_job returned _ }

  _lock = machine.take_turn(folder, :tubes)
  var journal = journal.open(folder)
  var mechanism = Simulator.open(folder, conditions)
  sockets.receive_signals(shutdown.signals, queue => {
    with Mechanism = edit mechanism, Shutdown = shutdown.Watch { queue } {
      controller.start_up(edit journal)
      shutdown.stop_if_asked()
      do_job(edit journal, job)
    }
  })
}

fn do_job(edit journal: Journal, job: Job) {
  proved require journal.ledger.is_ready()
  claim if succeeds { journal.ledger.is_idle() and journal.ledger.knows_sensors() }

  // A job makes up no evidence, and throws none away by calling its own movement interrupted.
  claim before Journal.record(_, event) {
    controller.is_from_mechanism(event) and event is not :interrupted
  }

  // A request reaches the controller once, as it was made, and nothing else turns it down.
  claim before controller.sell(_, purchase, sale) { job == :sell(purchase, sale) }
  claim before controller.redeem(_, slip) { job == :redeem(slip) }

  // `controller.sell` calls `pay` too, for the change. Its own claims say what that call does.
  claim before controller.pay(_, cents, sale, purchase) {
    (job == :pay(cents, sale) and purchase is none) or job is :sell(_, _)
  }

  claim controller.pay.calls.size <= 1 and controller.redeem.calls.size <= 1
  claim if job is :pay(_, _) { controller.pay called and fails == (controller.pay failed _) }
  claim if job is :sell(_, _) {
    controller.sell.calls.size == 1 and fails == (controller.sell failed _)
  }

  claim if job is :redeem(_) {
    controller.redeem called and fails == (controller.redeem failed _)
  }

  match job {
    :start => {}
    :quote(cents) => shutdown.print(report.quote(controller.quote(journal, cents)))
    :pay(cents, sale) => controller.pay(edit journal, cents, sale)
    :sell(purchase, sale) => controller.sell(edit journal, purchase, sale)
    :refill(coin, offered) =>
      controller.refill(edit journal, coin, offered else journal.ledger.tube(coin).design.capacity)
    :redeem(slip) => controller.redeem(edit journal, slip)
    :collect => controller.collect(edit journal)
  }
}

// Whether this is the job that the command asks for.
spec fn is_as_asked(job: Job, command: Command) -> Bool {
  match command {
    :start => job is :start
    :quote(amount) => job == :quote(amount.units)
    :pay(amount, payment) => job == :pay(amount.units, payment.sale)
    :sell(price, values, payment) => job is :sell(purchase, sale)
      and purchase.price == price.units
      and purchase.money.cents() == values.sum(value => value.units)
      and sale == payment.sale
    :refill(value, count) =>
      job is :refill(coin, offered) and coin.cents == value.units and offered == count
    :redeem(slip) => job == :redeem(slip)
    :collect => job is :collect
    else => false
  }
}

fn run(options: Options) {
  // If the command asks for a job, that job is handed on once, and nothing else turns it down.
  claim before while_on(_, _, job) { is_as_asked(job, options.command) }
  claim while_on.calls.size <= 1
  claim every job: Job {
    if is_as_asked(job, options.command) { while_on called and fails == (while_on failed _) }
  }

  folder: Path = if options.machine is some(named) { named.path() } else { "machine" }
  Options { cut_before, cut_after, move_time, .. } = options
  conditions = Conditions { cut_before, cut_after, move_time }
  match options.command {
    :init(setup) => machine.set_up(folder, setup.design(), setup.coins)

    :start => while_on(folder, conditions, :start)
    :quote(amount) => while_on(folder, conditions, :quote(amount.units))
    :pay(amount, payment) => while_on(folder, conditions, :pay(amount.units, payment.sale))
    :sell(price, values, payment) => {
      purchase = Purchase { price: price.units, money: Money.of(values) }
      while_on(folder, conditions, :sell(purchase, payment.sale))
    }
    :refill(value, count) => while_on(folder, conditions, :refill(coin_worth(value), count))
    :redeem(slip) => while_on(folder, conditions, :redeem(slip))
    :collect => while_on(folder, conditions, :collect)

    :declare(value, count) =>
      while_off(folder, :tubes, () => declare(folder, coin_worth(value), count))
    :reimburse(slip, amount, till) =>
      while_off(folder, :books, () => reimburse(folder, slip, amount, till.voucher))
    :cash(period) => while_off(folder, :books, () => cash_books(journal.read(folder), period))
    :claims => while_off(folder, :books, () => report.claims(journal.read(folder)))
    :status => while_off(folder, :books, () => report.status(journal.read(folder)))
    :peek => while_off(folder, :tubes, () => report.world(simulator.load(folder)))
  }
}

fn main() -> u8 {
  options = cli.read<Options>("payout") catch e { return cli.report(e) }
  run(options) catch e {
    return match e {
      Refusal(refusal) => io.report(refusal_exit_code, "payout: {refusal}")
      Stopped(stop) => {
        Signals.exit_with_signal(stop.signal)
        io.report(fault_exit_code, "payout: stopped; the next start pays what has been promised")
      }
      else => io.report(fault_exit_code, "payout: {e}")
    }
  }

  0
}
