// Compares the whole program with a model that lists every history which fits the evidence. The
// model is written from the rules alone, and mustn't use the program's ledger, tubes or planner.
import server/scenarios { run_command, write_file }
import ./coins { Coin, euros }
import ./main as program

const capacity = 6
const low_mark = 2

// One way that things may have gone in a tube. `fallen_for` has a payout's number for each coin
// that left, and `stored_in` has a period's number for each customer's coin that went in.
data History { count: Int, fallen_for: List<Int> = [], stored_in: List<Int> = [] }

fn History.after_fall(self, payout: Int) -> History {
  History { ..self, count: @count - 1, fallen_for: (@fallen_for + [payout]).sorted() }
}

fn History.after_storing(self, period: Int) -> History {
  History { ..self, count: @count + 1, stored_in: @stored_in + [period] }
}

data Tube { real: Int, dropped: Int = 0, histories: List<History> }

fn bounds(numbers: [Int]) -> (Int, Int) {
  (numbers.min() else panic("no history fits"), numbers.max() else panic("no history fits"))
}

fn Tube.counts(self) -> (Int, Int) { bounds(@histories.map(history => history.count)) }

fn Tube.read_sensor(edit self) {
  is_low = @real <= low_mark
  @histories.retain(history => (history.count <= low_mark) == is_low)
}

fn Tube.drop_coin(edit self) {
  @real -= 1
  @dropped += 1
}

data Books { owed: Int, confirmed: Int, doubtful: Int, debt: Int }

fn Books.text(self) -> Text {
  "owed {euros(@owed)} = confirmed {euros(@confirmed)} + doubtful {euros(@doubtful)}"
    + " + debt {euros(@debt)}"
}

// `money` is in cents, from the smallest up.
data Purchase { price: Int, money: List<Int> }

// `box` is what has really gone into it.
data Period { purchases: List<Purchase> = [], box: Int = 0 }

type Few = Int where 1 <= it <= 3
data Cut { is_after: Bool, movement: Few }

// Ends a run of the model.
data Exit { code: Int }

const refused = Exit { code: 1 }
const power_cut = Exit { code: 4 }

data Model {
  tubes: List<Tube>,
  owed: List<Int> = [],  // For each payout.
  slips: List<Int> = [],
  from_office: Map<Int, Int> = Map(),             // What it has paid, by slip.
  vouchers: List<(Int, Int, Int)> = [],           // The slip, number and cents of each.
  last_sale: (Int, Int, Purchase?, Int)? = none,  // Its number, cents, purchase and payout.
  current: Int? = none,
  to_release: Deque<Coin> = Deque(),
  periods: List<Period> = [Period {}],
  waiting: List<Coin> = [],  // From the smallest up.
  // These are about the latest run.
  cut: Cut? = none,
  movements: Int = 0,
  printed: List<Text> = [],
}

fn Model.books(self, payout: Int) -> Books {
  from_office = @from_office.get(payout) else 0
  var least = from_office, most = from_office
  for coin in Coin.all {
    histories = @tubes[Int(coin)].histories
    (low, high) = bounds(histories.map(history => history.fallen_for.count(n => n == payout)))
    least += low * coin.cents
    most += high * coin.cents
  }

  owed = @owed[payout - 1]
  Books { owed, confirmed: least, doubtful: most - least, debt: owed - most }
}

// The two lines of a period's books.
fn Model.cash(self, number: Int) -> List<Text> {
  var least = 0, most = 0
  for coin in Coin.all {
    histories = @tubes[Int(coin)].histories
    (low, high) = bounds(histories.map(history => history.stored_in.count(n => n == number)))
    least += low * coin.cents
    most += high * coin.cents
  }

  Period { purchases, box: real_box } = @periods[number - 1]
  (prices, taken) = (purchases.sum(made => made.price), purchases.sum(made => made.money.sum()))
  waiting = if number == @periods.size { @waiting.sum(coin => coin.cents) } else { 0 }
  (box, doubtful) = (taken - waiting - most, most - least)
  expect box <= real_box <= box + doubtful
  [
    "period {number}: sales {purchases.size}, prices {euros(prices)}, change {euros(taken - prices)}",
    "taken {euros(taken)} = tubes {euros(least)} + box {euros(box)}"
      + " + doubtful {euros(doubtful)} + waiting {euros(waiting)}",
  ]
}

// Tries every number of each coin that's certainly there, from the most down.
fn Model.search(self, cents: Int, coins: [Coin]) -> List<Coin>? {
  coin = coins.first() else return if cents == 0 { List<Coin>() } else { none }
  for count in reverse 0..=min(@tubes[Int(coin)].counts().0, cents / coin.cents) {
    if @search(cents - count * coin.cents, coins[1..]) is some(rest) {
      return List.filled(count, coin) + rest
    }
  }

  none
}

fn Model.plan(self, cents: Int) -> List<Coin> { @search(cents, Coin.all) else fail refused }

// Returns the cut that comes at this movement, if one does.
fn Model.next_movement(edit self) -> Cut? {
  @movements += 1
  if @cut?.movement == @movements { @cut } else { none }
}

fn Model.finish_payout(edit self) {
  payout = @current else return
  while @to_release.pop_front() is some(coin) {
    cut = @next_movement()
    edit tube = @tubes[Int(coin)]
    if cut?.is_after else true { tube.drop_coin() }
    if_it_fell = tube.histories.map(history => history.after_fall(payout))
    if cut is not none {
      tube.histories = Set.of(tube.histories + if_it_fell).keys()
      fail power_cut
    }

    tube.histories = if_it_fell
    tube.read_sensor()
  }

  @current = none
  Books { owed, confirmed, doubtful, debt } = @books(payout)
  if confirmed == owed {
    return @printed.push("payout {payout}: {euros(owed)} paid in full")
  }

  @slips.push_unique(payout)
  @printed.append([
    "======== CLAIM SLIP {payout} ========",
    "Change owed {euros(owed)}",
    "Confirmed paid {euros(confirmed)}",
    "Doubtful {euros(doubtful)}",
    "Still due {euros(debt)}",
    "Your change was interrupted.",
    "Please keep this slip.",
  ])
}

fn Model.pay_out(edit self, payout: Int, plan: [Coin]) {
  @current = payout
  for coin in plan { @to_release.push_back(coin) }
  @finish_payout()
}

fn Model.take_money(edit self, purchase: Purchase) {
  edit period = @periods[@periods.size - 1]
  period.purchases.push(purchase)
  for cents in purchase.money {
    if Coin.all.first_where(coin => coin.cents == cents) is some(coin) {
      @waiting.push(coin)
    } else {
      period.box += cents
    }
  }
}

fn Model.store_coins(edit self) {
  period = @periods.size
  while @waiting.pop() is some(coin) {
    cut = @next_movement()
    edit tube = @tubes[Int(coin)]
    goes_in = tube.real < capacity and (cut?.is_after else true)
    if goes_in { tube.real += 1 } else { @periods[period - 1].box += coin.cents }
    if_it_went_in = tube.histories
      .filter(history => history.count < capacity)
      .map(history => history.after_storing(period))
    if cut is not none {
      tube.histories = Set.of(tube.histories + if_it_went_in).keys()
      fail power_cut
    }

    if goes_in { tube.histories = if_it_went_in }
    is_full = tube.real == capacity
    tube.histories.retain(history => (history.count == capacity) == is_full)
    tube.read_sensor()
  }
}

fn Model.pay(edit self, cents: Int, sale: Int?, purchase: Purchase? = none) {
  if sale is some(number)
      and @last_sale is some((last, last_cents, bought, payout))
      and number <= last {
    if number != last or cents != last_cents or purchase != bought { fail refused }
    return @printed.push("sale {number} was payout {payout}, so nothing more is paid")
  }

  plan = @plan(cents)
  @owed.push(cents)
  if sale is some(number) { @last_sale = (number, cents, purchase, @owed.size) }
  if purchase is some(made) { @take_money(made) }
  @pay_out(@owed.size, plan)
}

fn Model.sell(edit self, price: Int, money: [Int], sale: Int?) {
  if money.sum() < price { fail refused }
  @pay(money.sum() - price, sale, Purchase { price, money: money.sorted() })
  @store_coins()
}

fn Model.redeem(edit self, slip: Int) {
  if not @slips.has(slip) { fail refused }
  books = @books(slip)
  if books.debt == 0 { fail refused }
  @pay_out(slip, @plan(books.debt))
}

fn Model.reimburse(edit self, slip: Int, cents: Int, voucher: Int?) {
  if voucher is some(number) and @vouchers.has((slip, number, cents)) {
    return @printed.push("voucher {number} was already recorded")
  }

  if @vouchers.any(used => used.0 == slip and used.1 == voucher) { fail refused }
  if not @slips.has(slip) or cents == 0 or cents != @books(slip).debt { fail refused }
  if voucher is some(number) { @vouchers.push((slip, number, cents)) }
  @from_office.get_or_insert(slip, 0) += cents

  // The slip has no debt left for an unfinished redemption to pay.
  if @current == slip { @to_release = Deque() }
}

fn Model.refill(edit self, coin: Coin, offered: Int) {
  cut = @next_movement()
  edit tube = @tubes[Int(coin)]
  added = min(offered, capacity - tube.real)
  if cut?.is_after else true { tube.real += added }
  if cut is not none {
    var histories = Set<History>()
    for history in tube.histories {
      for count in history.count..=min(history.count + offered, capacity) {
        _ = histories.add(History { ..history, count })
      }
    }

    tube.histories = histories.keys()
    fail power_cut
  }

  is_full = tube.real == capacity
  for edit history in tube.histories { history.count += added }
  tube.histories.retain(history => {
    if is_full { history.count == capacity } else { history.count < capacity }
  })

  tube.read_sensor()
}

// Staff may have taken or added any number of coins, so every history goes on with this count.
fn Model.declare(edit self, coin: Coin, count: Int) {
  if count > capacity { fail refused }
  edit tube = @tubes[Int(coin)]
  tube.histories = Set.of(tube.histories.map(history => History { ..history, count })).keys()
  @to_release.retain(planned => planned != coin)
}

// Leaves this many coins in the tube, both in the model and in the program's simulated tubes.
fn Model.change_by_hand(edit self, coin: Coin, count: Int) {
  @tubes[Int(coin)].real = count
  write_file(
    "machine/tubes.json",
    """
      \{
        "design": \{ "capacity": {capacity}, "low_mark": {low_mark} },
        "tubes": \{ "counts": {@tubes.map(tube => tube.real)} },
        "tray": {@tubes.map(tube => tube.dropped)}
      }
      """,
  )
}

type Job =
  | start
  | quote(cents: Int)
  | pay(cents: Int, sale: Int?)
  | redeem(Int)
  | reimburse(slip: Int, cents: Int, voucher: Int?)
  | refill(Coin, Int?)
  | declare(Coin, Int)
  | sell(price: Int, money: List<Int>, sale: Int?)
  | collect

// Returns the exit code.
fn Model.run(edit self, job: Job, cut: Cut?) -> Int {
  (@cut, @movements, @printed) = (cut, 0, [])
  {
    if job is not :declare(_, _) | :reimburse(_, _, _) {
      for edit tube in @tubes { tube.read_sensor() }
      @finish_payout()
      @store_coins()
    }

    match job {
      :start => {}
      :quote(cents) => {
        plan = @plan(cents)
        @printed.push("can pay {euros(cents)}")
        for coin in Coin.all {
          count = plan.count(each => each == coin)
          if count > 0 { @printed.push("{count} x {euros(coin.cents)}") }
        }
      }
      :pay(cents, sale) => @pay(cents, sale)
      :redeem(slip) => @redeem(slip)
      :reimburse(slip, cents, voucher) => @reimburse(slip, cents, voucher)
      :refill(coin, offered) => @refill(coin, offered else capacity)
      :declare(coin, count) => @declare(coin, count)
      :sell(price, money, sale) => @sell(price, money, sale)
      :collect => {
        @printed.append(@cash(@periods.size))
        @periods.push(Period {})
      }
    }
  } catch exit {
    return exit.code
  }

  0
}

fn Model.status(self) -> List<Text> {
  var lines = Coin.all.map(coin => {
    (low, high) = @tubes[Int(coin)].counts()
    "tube {euros(coin.cents)}: " + if low == high { "{low}" } else { "{low} to {high}" }
  })

  if @current is some(payout) {
    lines.push("payout {payout} is unfinished: {@books(payout).text()}")
  }

  lines
}

fn Model.claims(self) -> List<Text> {
  @slips.map(slip => {
    books = @books(slip)
    "claim {slip} is {if books.doubtful == 0 { "settled" } else { "open" }}: {books.text()}"
  })
}

fn Model.peek(self) -> List<Text> {
  tray = Coin.all.sum(coin => coin.cents * @tubes[Int(coin)].dropped)
  Coin.all.map(coin => {
    tube = @tubes[Int(coin)]
    "tube {euros(coin.cents)}: holds {tube.real}, dropped {tube.dropped}"
  }) + ["tray: {euros(tray)}"]
}

fn command_line(job: Job, cut: Cut?) -> Text {
  command = match job {
    :start => "start"
    :quote(cents) => "quote {euros(cents)}"
    :pay(cents, none) => "pay {euros(cents)}"
    :pay(cents, some(sale)) => "pay {euros(cents)} --sale {sale}"
    :redeem(slip) => "redeem {slip}"
    :reimburse(slip, cents, none) => "reimburse {slip} {euros(cents)}"
    :reimburse(slip, cents, some(voucher)) => "reimburse {slip} {euros(cents)} --voucher {voucher}"
    :refill(coin, none) => "refill {euros(coin.cents)}"
    :refill(coin, some(count)) => "refill {euros(coin.cents)} {count}"
    :declare(coin, count) => "declare {euros(coin.cents)} {count}"
    :sell(price, money, sale) => "sell {euros(price)} {money.map(cents => euros(cents)).join(" ")}"
      + if sale is some(number) { " --sale {number}" } else { "" }
    :collect => "collect"
  }

  Cut { is_after, movement } = cut else return command
  "{command} --cut-{if is_after { "after" } else { "before" }} {movement}"
}

fn lines_from(command: Str) -> List<Text> { run_command(command).stdout.lines().map(line => line) }

// Runs the job on the program and on the model, which have to agree.
fn Model.check(edit self, job: Job, cut: Cut? = none) {
  if job is :declare(coin, count) and count <= capacity { @change_by_hand(coin, count) }
  result = run_command(command_line(job, cut))
  expect Int(result.exit_code) == @run(job, cut)

  // News of claims and tubes is left out here, since `claims` and `status` show where it leads.
  for_customer = result.stdout.lines()
    .filter(line => not line.starts_with("claim ") and not line.starts_with("tube "))
  expect for_customer.map(line => line.words().list().join(" ")) == @printed
  if job is :reimburse(slip, _, _) {
    line = @claims().filter(line => result.exit_code == 0 and line.starts_with("claim {slip} "))
    expect result.stdout.lines().map(printed => copy printed) == @printed + line
  }

  expect lines_from("claims") == @claims()
  expect lines_from("status") == @status()
  expect lines_from("peek") == @peek()
  expect lines_from("cash") == @cash(@periods.size)
  for past in 1..@periods.size { expect lines_from("cash {past}") == @cash(past) }
}

fn with_model(coins: Int, scene: fn(edit Model)) {
  scenarios.run(program.main, autostart: false, () => {
    setup = "init --capacity {capacity} --low-mark {low_mark} --coins {coins}"
    expect run_command(setup).exit_code == 0
    tube = Tube { real: coins, histories: [History { count: coins }] }
    var model = Model { tubes: List.filled(Coin.all.size, tube) }
    scene(edit model)
  })
}

fn before(movement: Few) -> Cut { Cut { is_after: false, movement } }
fn after(movement: Few) -> Cut { Cut { is_after: true, movement } }

test "the sensor settles a claim as a partial refill passes its mark" with scenarios {
  cut = each(before(1), after(1))
  with_model(2, (edit model) => {
    model.check(:pay(200, none), cut)
    model.check(:start)
    expect model.books(1).doubtful == 200
    model.check(:refill(:two_euros, 1))
    expect model.books(1).doubtful == 0
  })
}

test "with a claim on every tube, change is still paid and each debt is redeemed" with scenarios {
  with_model(5, (edit model) => {
    for coin in Coin.all { model.check(:pay(coin.cents, none), before(1)) }
    model.check(:pay(385, 1))
    for coin in Coin.all { model.check(:refill(coin, none)) }
    for slip in 1..=6 { model.check(:redeem(slip)) }
    expect model.peek().last() == "tray: 7.70"
  })
}

const steps_on_one_tube: List<(Job, Cut?)> = [
  (:pay(200, none), none),
  (:pay(200, none), before(1)),
  (:pay(400, none), after(1)),
  (:refill(:two_euros, 1), none),
  (:refill(:two_euros, none), none),
  (:refill(:two_euros, 2), before(1)),
  (:refill(:two_euros, 1), after(1)),
  (:redeem(1), after(1)),
  (:declare(:two_euros, 3), none),
]

test "the program agrees with the model on every three steps on one tube" with scenarios {
  set_time_limit(300s)
  coins = each(2, 4)
  picks = List.filled_by(3, _ => each(0..steps_on_one_tube.size))
  with_model(coins, (edit model) => {
    for pick in picks {
      model.check(steps_on_one_tube[pick].0, steps_on_one_tube[pick].1)
    }

    model.check(:start)
  })
}

test "no declared count settles a claim, then or later" with scenarios {
  set_time_limit(300s)
  (coins, count) = (each(2, 3, 6), each(0..=capacity + 1))
  (cut, has_restarted) = (each(before(1), after(1)), each(false, true))
  with_model(coins, (edit model) => {
    model.check(:pay(400, none), cut)
    if has_restarted { model.check(:start) }
    books = model.books(1)
    model.check(:declare(:two_euros, count))
    model.check(:pay(200, none))
    model.check(:refill(:two_euros, none))
    expect count > capacity or model.books(1) == books
  })
}

test "a slip's doubts are judged together, however often it's cut and redeemed" with scenarios {
  set_time_limit(300s)
  with_model(1, (edit model) => {
    // This leaves a doubtful coin of 2.00, and a debt of 2.00 for the two coins of 1.00.
    model.check(:refill(:one_euro, 1))
    model.check(:pay(400, none), each(before(1), after(1)))
    model.check(:declare(:one_euro, 0))
    model.check(:refill(:two_euros, each(1, 3, 4)))
    for _ in 0..2 {
      (job, cut) = steps_on_one_tube[each(0..steps_on_one_tube.size)]
      model.check(job, cut)
      model.check(:redeem(1), each(before(1), after(1)))
    }

    model.check(:refill(:two_euros, none))
    model.check(:redeem(1))
    books = model.books(1)
    expect books.debt == 0 and books.confirmed + books.doubtful == 400
  })
}

// The clerk reads the debt, and reimburses it.
fn Model.at_the_office(self, slip: Int, voucher: Int? = none) -> Job {
  :reimburse(slip, if @slips.has(slip) { @books(slip).debt } else { 200 }, voucher)
}

test "the program agrees with the model on every two steps between reimbursements" with scenarios {
  set_time_limit(300s)
  with_model(4, (edit model) => {
    // This leaves a doubtful coin of 2.00, and a debt of 4.00.
    model.check(:pay(600, none), each(before(1), after(1)))
    model.check(:declare(:two_euros, each(3, 4)))
    model.check(:start)
    for _ in 0..2 {
      (job, cut) = (steps_on_one_tube + [(:redeem(1), before(1))])[each(0..=steps_on_one_tube.size)]
      model.check(job, cut)
      model.check(model.at_the_office(1))
    }

    model.check(:refill(:two_euros, none))
    for slip in copy model.slips { model.check(model.at_the_office(slip)) }
    expect model.slips.all(slip => model.books(slip).debt == 0)
  })
}

const vouchers_on_two_slips: List<(Job, Cut?)> = [
  (:reimburse(1, 400, 7), none),
  (:reimburse(1, 200, 7), none),
  (:reimburse(1, 200, 6), none),
  (:reimburse(2, 200, 7), none),
  (:redeem(1), before(1)),
  (:refill(:two_euros, none), none),
]

test "the program agrees with the model on every four steps with vouchers" with scenarios {
  set_time_limit(300s)
  picks = List.filled_by(4, _ => each(0..vouchers_on_two_slips.size))
  with_model(4, (edit model) => {
    // This leaves debts of 4.00 and 2.00.
    model.check(:pay(600, none), before(1))
    model.check(:declare(:two_euros, 4))
    model.check(:pay(200, none), before(1))
    model.check(:refill(:two_euros, none))
    for pick in picks {
      model.check(vouchers_on_two_slips[pick].0, vouchers_on_two_slips[pick].1)
    }
  })
}

const sales_on_one_tube: List<(Job, Cut?)> = [
  (:sell(200, [200], none), none),
  (:sell(400, [200, 200], none), before(1)),
  (:sell(200, [200], none), after(1)),
  (:sell(500, [200, 500], none), before(1)),
  (:pay(200, none), after(1)),
  (:refill(:two_euros, 1), after(1)),
  (:declare(:two_euros, 5), none),
  (:collect, none),
]

test "the program agrees with the model on every three steps that store in one tube"
    with scenarios {
  set_time_limit(300s)
  coins = each(2, 5)
  picks = List.filled_by(3, _ => each(0..sales_on_one_tube.size))
  with_model(coins, (edit model) => {
    for pick in picks {
      model.check(sales_on_one_tube[pick].0, sales_on_one_tube[pick].1)
    }

    model.check(:refill(:two_euros, none))
  })
}

table Piece   | cents: Int {
  two_euros   | 200
  one_euro    | 100
  fifty_cents | 50
  five_cents  | 5
  five_euros  | 500
  ten_euros   | 1000
}

type Pieces = List<Piece> where 1 <= it.size <= 4
type Stock = Int where 0 <= it <= capacity
type Fives = Int where 0 <= it <= 120

// Half of these are about one tube, so that doubts and evidence meet.
type Choice =
  | quote(Fives)
  | pay(Fives, sale: Few?)
  | refill(Coin, Stock?)
  | pay_twos(Few, sale: Few?)
  | refill_twos(Stock?)
  | declare(Coin, Stock)
  | declare_twos(Stock)
  | redeem(Few)
  | reimburse(Few, wrong: Fives?, voucher: Few?)
  | repeat_voucher(Few)
  | sell(Fives, Pieces, sale: Few?)
  | sell_twos(Few, change: Few?, sale: Few?)
  | collect

fn Model.job_for(self, choice: Choice) -> Job {
  match choice {
    :quote(fives) => :quote(5 * fives)
    :pay(fives, sale) => :pay(5 * fives, sale.map(n => Int(n)))
    :refill(coin, count) => :refill(coin, count.map(n => Int(n)))
    :pay_twos(count, sale) => :pay(200 * count, sale.map(n => Int(n)))
    :refill_twos(count) => :refill(:two_euros, count.map(n => Int(n)))
    :declare(coin, count) => :declare(coin, count)
    :declare_twos(count) => :declare(:two_euros, count)
    :redeem(nth) => :redeem(@slips.get(nth - 1) else nth)
    :reimburse(nth, none, voucher) =>
      @at_the_office(@slips.get(nth - 1) else nth, voucher.map(n => Int(n)))
    :reimburse(nth, some(fives), voucher) =>
      :reimburse(@slips.get(nth - 1) else nth, 5 * fives, voucher.map(n => Int(n)))
    :repeat_voucher(nth) => {
      (slip, number, cents) = @vouchers.get(nth - 1) else return @at_the_office(1, nth)
      :reimburse(slip, cents, number)
    }
    :sell(fives, pieces, sale) =>
      :sell(5 * fives, pieces.map(piece => piece.cents), sale.map(n => Int(n)))
    :sell_twos(count, change, sale) => {
      money = List.filled(count + (change else 0), 200)
      :sell(200 * count, money, sale.map(n => Int(n)))
    }
    :collect => :collect
  }
}

test "the program agrees with the model through any jobs and cuts" (
  coins: Stock,
  steps: [(Choice, Cut?); 16],
) with scenarios {
  set_time_limit(300s)
  with_model(coins, (edit model) => {
    for (choice, cut) in steps { model.check(model.job_for(choice), cut) }

    // Counting the tubes settles all that can be settled.
    for coin in Coin.all { model.check(:refill(coin, none)) }
    for slip in copy model.slips { model.check(:redeem(slip)) }
  })
}
