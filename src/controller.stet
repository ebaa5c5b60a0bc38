// Drives the mechanism, and saves its intention before each movement.
import io
import system
import server/wal
import ./cash { Purchase }
import ./change
import ./coins { Coin, Coins, Count, euros }
import ./journal { Journal }
import ./ledger { Event, Ledger, Refill }
import ./mechanism { Mechanism }
import ./refusal { Refusal, debt_on }
import ./report
import ./shutdown { Shutdown }
import ./tube { Contradiction, Finding }

// The mechanism didn't confirm a movement, which the next start treats as it does a power cut. Or
// it reported something that the tube's range ruled out.
pub data Fault { coin: Coin, reason: Text }

pub Fault is Shown {
  fn text(self) -> LogLine { "tube {euros(@coin.cents)}: {system.unquoted_line(@reason)}" }
}

// Whether what the event says of the tubes, if anything, is the mechanism's latest answer.
pub spec fn is_from_mechanism(event: Event) -> Bool {
  match event {
    :released => last Mechanism.release returned :fell
    :disturbed(coin, :empty) =>
      last Mechanism.release(asked) returned answer and asked == coin and answer is :empty
    :refilled(added, is_full) | :disturbed(_, :refilled(added, is_full)) =>
      last Mechanism.load returned answer and answer == :loaded(added, is_full)
    :sensed(coin, is_low) | :disturbed(coin, :sensed(is_low)) =>
      last Mechanism.is_low(asked) returned answer and asked == coin and answer == is_low
    :promised(_, _) | :releasing(_) | :interrupted | :closed | :refilling(_) | :redeemed(_, _) =>
      true
    :sold(_, _, _) | :storing(_) | :collected => true
    else => false  // These are the word of staff, or are only in old journals.
  }
}

// Whether something outside the controller has stopped the job: the disk, the output, a signal, a
// release that didn't end with a fallen coin, a stored coin that the mechanism gave no certain
// answer for, or evidence that contradicts a tube's range.
spec fn was_hindered() -> Bool {
  wal.BlockingLog.append failed _
    or io.write_stdout failed _
    or Shutdown.request returned :asked(_)
    or (any Mechanism.release(_) returned answer { answer is not :fell })
    or (any Mechanism.load(_, _) returned answer { answer is not :loaded(_, _) })
    or Ledger.apply failed Contradiction
}

// What the mechanism has been asked to drop.
spec fn cents_released() -> Int { Mechanism.release.calls.sum(call => call.args.coin.cents) }

// What it has been asked to put in the tubes.
spec fn cents_offered() -> Int {
  Mechanism.load.calls.sum(call => call.args.coin.cents * call.args.offered)
}

// Deals with whatever the last run left unfinished. It has to come before any other use of the
// mechanism.
pub fn start_up(edit journal: Journal) {
  claim before Journal.record(_, event) { is_from_mechanism(event) }
  claim if succeeds { journal.ledger.is_idle() }

  // Every sensor has then said all that it can. Each job keeps that true, by reading a tube's
  // sensor after moving its coins, so no evidence is passed over.
  claim if succeeds { journal.ledger.knows_sensors() }

  // A power cut doesn't stop the certain part from being paid, and nothing more is.
  claim succeeds or was_hindered()
  claim if succeeds { cents_released() == (old journal.ledger).cents_to_release() }

  // It then stores just the coins that were waiting, so not one that was cut.
  claim if succeeds {
    journal.ledger.period.waiting.size() == 0
      and cents_offered() == (old journal.ledger).period.waiting.cents()
  }

  if journal.ledger.is_moving() { journal.record(:interrupted) }
  for done, coin in Coin.all {
    // Reading one sensor doesn't undo what's known of the earlier ones.
    invariant every earlier in Coin.all[..done] { journal.ledger.knows_sensor(earlier) }
    invariant journal.ledger.cents_to_release() == (old journal.ledger).cents_to_release()
    invariant not journal.ledger.is_moving()
    invariant journal.ledger.period.waiting == (old journal.ledger).period.waiting

    read_sensor(edit journal, coin)
  }

  finish_payout(edit journal)
  store_coins(edit journal)
}

// Returns the coins that would pay the amount.
pub fn quote(journal: Journal, cents: Size) -> Coins {
  claim succeeds == journal.ledger.can_pay(cents)
  claim if succeeds { change.pays(result, cents, journal.ledger.lowest()) }

  journal.ledger.plan(cents) else fail Refusal.no_exact_change(cents)
}

// Pays the amount, unless this is the latest sale over again. If the amount is the change from a
// purchase, the customer's money is taken by the same record that promises it.
pub fn pay(edit journal: Journal, cents: Size, sale: Size?, purchase: Purchase? = none) {
  proved require journal.ledger.knows_sensors()
  proved require if purchase is some(made) {
    cents == made.change() and journal.ledger.period.waiting.size() == 0
  }

  claim if succeeds { journal.ledger.knows_sensors() }

  claim before Journal.record(_, event) {
    match event {
      :promised(plan, number) => plan.cents() == cents and number == sale and purchase is none
      :sold(plan, number, made) => plan.cents() == cents and number == sale and purchase == made
      else => is_from_mechanism(event) and event is not :interrupted
    }
  }

  claim if succeeds and old journal.ledger.is_idle() { journal.ledger.is_idle() }

  // A new sale that the lowest counts permit is paid in full, unless something outside stops it.
  spec was = old journal.ledger
  claim if was.is_idle() and was.accepts_sale(sale) and was.can_pay(cents) {
    if succeeds { cents_released() == cents } else { was_hindered() }
  }

  // The caller is told that it's done only if it has been, now or as the latest sale.
  claim if succeeds {
    cents_released() == cents or was.is_repeat(sale, cents, purchase)
  }

  // The money is taken only for a new sale.
  claim if succeeds and was.is_idle() {
    if purchase is some(made) and was.accepts_sale(sale) {
      journal.ledger.period.waiting == made.money.coins
        and journal.ledger.period.taken == was.period.taken + made.money.cents()
    } else {
      journal.ledger.period.waiting == was.period.waiting
        and journal.ledger.period.taken == was.period.taken
    }
  }

  // Anything else moves no coin, and promises none. It's refused, unless it's the latest sale.
  claim if not (was.accepts_sale(sale) and was.can_pay(cents)) {
    Journal.record never called and Mechanism.release never called
  }

  claim if not (was.accepts_sale(sale) and was.can_pay(cents)) {
    identical(journal.ledger, was) and (fails Refusal or was.is_repeat(sale, cents, purchase))
  }

  if sale is some(number) and journal.ledger.last_sale is some(last) and number <= last.number {
    if (number, cents, purchase) != (last.number, last.cents, last.purchase) {
      fail Refusal.old_sale(last.number)
    }

    return shutdown.print(report.repeated_sale(last))
  }

  plan = quote(journal, cents)
  journal.record(
    if purchase is some(made) { :sold(plan, sale, made) } else { :promised(plan, sale) }
  )
  finish_payout(edit journal)
}

// Takes the customer's money, pays the change and then stores the coins.
pub fn sell(edit journal: Journal, purchase: Purchase, sale: Size?) {
  proved require journal.ledger.is_ready()
  claim if succeeds { journal.ledger.is_ready() }

  claim before Journal.record(_, event) {
    event is not :promised(_, _)
      and if event is :sold(_, number, made) { number == sale and made == purchase }
  }

  // A new sale whose change the lowest counts permit, without its own coins, is carried out in
  // full, unless something outside stops it.
  spec was = old journal.ledger
  spec due = purchase.money.cents() - purchase.price
  claim if was.accepts_sale(sale) and was.can_pay(due) {
    if succeeds {
      journal.ledger.period.taken == was.period.taken + purchase.money.cents()
        and cents_released() == due
        and cents_offered() == purchase.money.coins.cents()
    } else {
      was_hindered()
    }
  }

  // Anything else takes nothing and moves no coin, and is refused unless it's the latest sale.
  claim if not (was.accepts_sale(sale) and was.can_pay(due)) {
    Journal.record never called
      and Mechanism.release never called
      and Mechanism.load never called
      and (fails Refusal or was.is_repeat(sale, due, purchase))
  }

  cents = purchase.change()
  prove cents == due
  prove was.can_pay(due) == was.can_pay(cents)
  if cents < 0 { fail Refusal.short_money(-cents) }
  pay(edit journal, cents, sale, purchase)
  store_coins(edit journal)
}

// Pays the debt on a slip, and leaves any doubt on it.
pub fn redeem(edit journal: Journal, slip: Size) {
  proved require journal.ledger.knows_sensors()
  claim if succeeds { journal.ledger.knows_sensors() }

  claim if succeeds { journal.ledger.is_idle() }

  // A debt that the lowest counts permit is paid in full, whatever else is in doubt, unless
  // something outside stops it.
  spec was = old journal.ledger
  claim if was.is_idle()
      and was.claim_account(slip) is some(books)
      and books.debt > 0
      and was.can_pay(books.debt) {
    if succeeds { cents_released() == books.debt } else { was_hindered() }
  }

  // The caller is told that it's done only if the slip's whole debt has been released.
  claim if succeeds {
    was.claim_account(slip) is some(books) and cents_released() == books.debt
  }

  // A refusal moves no coin, and promises none.
  claim if fails Refusal {
    Journal.record never called and Mechanism.release never called
  }

  debt = debt_on(journal.ledger, slip)
  journal.record(:redeemed(slip, quote(journal, debt)))
  finish_payout(edit journal)
}

// Releases the rest of the current payout, if there is one, and prints its receipt or its slip.
fn finish_payout(edit journal: Journal) {
  proved require journal.ledger.knows_sensors()
  claim if succeeds { journal.ledger.knows_sensors() }

  claim if succeeds and old journal.ledger.refill is none { journal.ledger.is_idle() }
  claim if not (old journal.ledger).is_moving() { succeeds or was_hindered() }
  claim if succeeds { cents_released() == (old journal.ledger).cents_to_release() }
  claim if succeeds and not (old journal.ledger).is_moving() {
    journal.ledger.period == old journal.ledger.period
  }

  claim before Journal.record(_, event) {
    is_from_mechanism(event)
      and event is :releasing(_) | :released | :sensed(_, _) | :disturbed(_, _) | :closed
  }

  // The printing comes first, so a power cut may repeat a slip, but can't lose it.
  claim before Journal.record(_, event) {
    if event is :closed {
      last report.outcome returned slip
        and last io.write_stdout(printed) returned _
        and printed == slip.bytes
    }
  }

  // What's printed is this payout's number, with the books that are kept under it. If none are
  // kept, it has been paid in full.
  claim if succeeds and old journal.ledger.current is some(payout) {
    last report.outcome(number, printed) returned _
      and number == payout.number
      and if journal.ledger.claim_account(number) is some(kept) {
        printed == kept
      } else {
        printed.confirmed == payout.owed
      }
  }

  while journal.ledger.current?.next_coin() is some(coin) {
    invariant cents_released() + journal.ledger.cents_to_release()
      == (old journal.ledger).cents_to_release()
    invariant journal.ledger.knows_sensors()  // So no coin is released with evidence unread.
    invariant journal.ledger.current?.number == (old journal.ledger.current)?.number
    invariant journal.ledger.current?.owed == (old journal.ledger.current)?.owed
    invariant (old journal.ledger).is_moving() or not journal.ledger.is_moving()

    shutdown.stop_if_asked()
    release_coin(edit journal, coin)

    // Read after every coin, since the one that makes the sensor change gives the exact count.
    read_sensor(edit journal, coin)
  }

  payout = journal.ledger.current else return
  books = payout.account(journal.ledger.tubes)
  spec closing = payout
  shutdown.print(report.outcome(payout.number, books))
  journal.record(:closed)

  // Without this step, the proof takes most of a minute.
  prove if journal.ledger.claim_account(closing.number) is some(kept) {
    kept == books
  } else {
    books.confirmed == closing.owed
  }
}

fn release_coin(edit journal: Journal, coin: Coin) {
  proved require journal.ledger.knows_sensors()
  claim if succeeds {
    every other in Coin.all { other == coin or journal.ledger.knows_sensor(other) }
  }

  claim if succeeds { journal.ledger.period == old journal.ledger.period }

  // One saved intention allows one release, of that coin.
  claim before Mechanism.release(released) {
    last Journal.record(_, event) returned _ and event == :releasing(released)
  }

  claim Mechanism.release.calls.size <= 1
  claim if succeeds {
    cents_released() == coin.cents
      and journal.ledger.cents_to_release() == (old journal.ledger).cents_to_release() - coin.cents
      and not journal.ledger.is_moving()
  }

  claim if succeeds {
    old journal.ledger.current is some(before)
      and journal.ledger.current is some(after)
      and after.number == before.number
      and after.owed == before.owed
  }

  claim if old journal.ledger.current is some(payout)
      and payout.falling is none
      and payout.to_release.of(coin) > 0 {
    succeeds or was_hindered()
  }

  // A coin is confirmed only if the mechanism says that it fell.
  claim before Journal.record(_, event) {
    if event is :released { Mechanism.release returned :fell }
  }

  // It becomes debt only if the mechanism says that there was none.
  claim before Journal.record(_, event) {
    if event is :missed | :disturbed(_, _) { Mechanism.release returned :empty }
  }

  // An empty tube is never passed over, or more would be promised from it.
  claim after Mechanism.release(_) returned :empty {
    Journal.record(event: :disturbed(coin, :empty)) called
  }

  journal.record(:releasing(coin))
  match Mechanism.release(coin) {
    :fell => journal.record(:released)
    :empty => {
      journal.record(:disturbed(coin, :empty))
      fail Fault { coin, reason: "the tube is empty" }
    }
    :fault(reason) => fail Fault { coin, reason }
    :timed_out | :canceled | :malformed => fail Fault { coin, reason: "there was no answer" }
  }
}

pub fn refill(edit journal: Journal, coin: Coin, offered: Count) {
  proved require journal.ledger.knows_sensors()
  claim if succeeds { journal.ledger.is_idle() and journal.ledger.knows_sensors() }

  // If coins went in unrecorded, they'd be taken for doubtful coins that never fell.
  claim before Mechanism.load(loaded, count) {
    last Journal.record(_, event) returned _
      and event == :refilling(Refill { coin: loaded, offered: count })
  }

  claim Mechanism.load.calls.size <= 1
  claim (stop_at_disturbance called) == (Ledger.apply failed Contradiction)

  journal.record(:refilling(Refill { coin, offered }))
  added = load(edit journal, coin, offered)
  shutdown.print(report.refill(journal.ledger, coin, added))
}

// Stores the coins that are waiting, largest first.
fn store_coins(edit journal: Journal) {
  proved require journal.ledger.is_idle() and journal.ledger.knows_sensors()
  claim if succeeds { journal.ledger.is_ready() }

  claim before Journal.record(_, event) {
    is_from_mechanism(event)
      and event is :storing(_) | :refilled(_, _) | :sensed(_, _) | :disturbed(_, _)
  }

  claim if (old journal.ledger).period.waiting.size() == 0 {
    Journal.record never called and Mechanism.load never called
  }

  claim succeeds or was_hindered()
  claim if succeeds {
    cents_offered() == (old journal.ledger).period.waiting.cents()
      and journal.ledger.period.taken == (old journal.ledger).period.taken
  }

  while journal.ledger.period.waiting.largest() is some(coin) {
    invariant journal.ledger.is_idle() and journal.ledger.knows_sensors()
    invariant journal.ledger.period.taken == (old journal.ledger).period.taken
    invariant cents_offered() + journal.ledger.period.waiting.cents()
      == (old journal.ledger).period.waiting.cents()

    shutdown.stop_if_asked()
    store_coin(edit journal, coin)
  }
}

fn store_coin(edit journal: Journal, coin: Coin) {
  proved require journal.ledger.knows_sensors()
  claim if succeeds { journal.ledger.is_idle() and journal.ledger.knows_sensors() }

  // One saved intention allows that one coin to be stored.
  claim before Mechanism.load(loaded, count) {
    last Journal.record(_, event) returned _ and event == :storing(loaded) and count == 1
  }

  claim Mechanism.load.calls.size <= 1
  claim (stop_at_disturbance called) == (Ledger.apply failed Contradiction)

  spec was = old journal.ledger
  claim if was.is_idle() and was.period.waiting.of(coin) > 0 { succeeds or was_hindered() }
  claim if succeeds {
    cents_offered() == coin.cents
      and journal.ledger.period.waiting.cents() == was.period.waiting.cents() - coin.cents
      and journal.ledger.period.taken == was.period.taken
  }

  journal.record(:storing(coin))
  _ = load(edit journal, coin, 1)
}

// Makes the refill that has just been recorded, and learns from it. Returns how many coins went in.
fn load(edit journal: Journal, coin: Coin, offered: Count) -> Count {
  proved require journal.ledger.refill == Refill { coin, offered }
  proved require every other in Coin.all { other == coin or journal.ledger.knows_sensor(other) }
  claim if succeeds { journal.ledger.is_idle() and journal.ledger.knows_sensors() }

  claim before Journal.record(_, event) {
    is_from_mechanism(event) and event is :refilled(_, _) | :sensed(_, _) | :disturbed(_, _)
  }

  claim (stop_at_disturbance called) == (Ledger.apply failed Contradiction)
  claim succeeds or was_hindered()
  claim if succeeds {
    cents_offered() == coin.cents * offered
      and journal.ledger.period.waiting == (old journal.ledger).period.waiting
      and journal.ledger.period.taken == (old journal.ledger).period.taken
  }

  prove every other in Coin.all {
    other == coin or not journal.ledger.is_moving_coins_of(other)
  }

  (added, is_full) = match Mechanism.load(coin, offered) {
    :loaded(added, is_full) => (added, is_full)
    :fault(reason) => fail Fault { coin, reason }
    :timed_out | :canceled | :malformed => fail Fault { coin, reason: "there was no answer" }
  }

  learn(edit journal, :refilled(added, is_full)) catch Contradiction(_) {
    stop_at_disturbance(edit journal, coin, :refilled(added, is_full))
  }

  prove journal.ledger.is_idle()
  prove every other in Coin.all { other == coin or journal.ledger.knows_sensor(other) }
  read_sensor(edit journal, coin)
  added
}

// Prints the current period's books, and begins the next period.
pub fn collect(edit journal: Journal) {
  proved require journal.ledger.is_ready()
  claim if succeeds { journal.ledger.is_ready() }

  // The printing comes first, so no period ends unless its books have been printed.
  spec was = old journal.ledger
  claim before Journal.record(_, event) {
    event is :collected
      and last report.period(number, books) returned text
      and was.takings(number) == books
      and number == was.period_number()
      and last io.write_stdout(printed) returned _
      and printed == text.bytes
  }

  claim if succeeds {
    journal.ledger.period_number() == was.period_number() + 1
  } else {
    was_hindered()
  }

  ledger = journal.ledger
  shutdown.print(report.period(ledger.period_number(), ledger.period.takings(ledger.tubes)))
  journal.record(:collected)
}

fn read_sensor(edit journal: Journal, coin: Coin) {
  // The reading that's recorded is a fresh one, of that tube's sensor.
  claim before Journal.record(_, event) {
    last Mechanism.is_low(asked) returned is_low
      and (event == :sensed(asked, is_low) or event == :disturbed(asked, :sensed(is_low)))
  }

  claim if succeeds {
    journal.ledger.knows_sensor(coin) and every other in Coin.all {
      if (old journal.ledger).knows_sensor(other) { journal.ledger.knows_sensor(other) }
    }
  }

  claim if not (old journal.ledger).is_moving() {
    (succeeds and not journal.ledger.is_moving()) or was_hindered()
  }

  claim if succeeds and old journal.ledger.is_idle() { journal.ledger.is_idle() }
  claim if succeeds { journal.ledger.current == old journal.ledger.current }
  claim if succeeds { journal.ledger.period == old journal.ledger.period }

  // The tube's range starts over just when the reading contradicts it.
  claim (stop_at_disturbance called) == (Ledger.apply failed Contradiction)

  is_low = Mechanism.is_low(coin)
  if not journal.ledger.is_news(coin, is_low) { return }
  learn(edit journal, :sensed(coin, is_low)) catch Contradiction(_) {
    stop_at_disturbance(edit journal, coin, :sensed(is_low))
  }
}

// Ends the run with a fault. The finding is recorded first, so that the next run can go on from it.
fn stop_at_disturbance(edit journal: Journal, coin: Coin, finding: Finding) {
  claim fails and Journal.record(event: :disturbed(coin, finding)) called

  // No count fits a refill of more than the tube can hold, so that one is left in doubt.
  journal.record(:disturbed(coin, finding)) catch Contradiction(_) {}
  fail Fault { coin, reason: "it doesn't hold what the journal says" }
}

// Records evidence about a tube, and prints the claims that it changes.
fn learn(edit journal: Journal, evidence: Event) {
  proved require evidence is :sensed(_, _) | :refilled(_, _)
  claim if succeeds {
    not journal.ledger.is_moving() and journal.ledger.current == old journal.ledger.current
  }

  claim if succeeds and evidence is :sensed(coin, _) { journal.ledger.knows_sensor(coin) }
  claim every coin in Coin.all {
    (old journal.ledger).is_moving_coins_of(coin)
      or not (old journal.ledger).knows_sensor(coin)
      or journal.ledger.knows_sensor(coin)
  }

  before = journal.ledger.claim_accounts()
  journal.record(evidence)
  for number, account in journal.ledger.claim_accounts() {
    if before.get(number) != account { shutdown.print(report.claim_line(number, account)) }
  }
}
