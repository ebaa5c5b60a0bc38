// Everything that the controller remembers. It changes only by events, so replaying the journal's
// events rebuilds it. Each part has the events of one subject.
part ledger/payouts, ledger/slips, ledger/periods, ledger/evidence, proofs/ledger

import bytes { Bytes }
import ./cash { Period, Purchase, Takings }
import ./change
import ./coins { Coin, Coins, Count, tube_count }
import ./payout { Account, Payout, stays_backed }
import ./tube { Contradiction, Design, Finding, Tube, Tubes, continued, spare_continues, spare_in }

pub type Event =
  | promised(plan: Coins, sale: Size?)  // A payout begins.
  | releasing(Coin)  // The coin may fall at any time from now.
  | released  // It has fallen.
  | interrupted  // The power failed during a release or a refill.
  | closed  // The payout is over, and its receipt or slip has been printed.
  | sensed(Coin, is_low: Bool)
  | refilling(Refill)  // The coins may go in at any time from now.
  | refilled(added: Count, is_full: Bool)
  | redeemed(slip: Size, plan: Coins)  // A slip's payout goes on, to pay its debt.
  | missed  // Only in old journals: the coin didn't fall, and just that one came off the range.
  | disturbed(Coin, Finding)  // Someone has changed the tube's count, so its range starts over.
  | sold(plan: Coins, sale: Size?, Purchase)  // The money is taken, and its change is promised.
  | storing(Coin)  // A customer's coin is on its way. From here on, it's a refill of one coin.
  | collected  // The period's books have been printed, and the next period begins.
  | reimbursed(slip: Size, cents: Size)  // A Reimbursement that has no voucher.
  | vouchered(slip: Size, cents: Size, voucher: Size)  // One that has.

// The ticket office pays a slip's whole debt. Journals hold this as either of two events, and all
// other code converts with the next two functions.
pub data Reimbursement { slip: Size, cents: Size, voucher: Size? }

pub fn Reimbursement.event(self) -> Event {
  claim result.reimbursement() == self

  voucher = @voucher else return :reimbursed(@slip, @cents)
  :vouchered(@slip, @cents, voucher)
}

pub fn Event.reimbursement(self) -> Reimbursement? {
  // Other claims read the event by this function too, so they'd share any mistake of its own.
  claim if self is :reimbursed(slip, cents) | :vouchered(slip, cents, _) {
    result is some(paid) and paid.slip == slip and paid.cents == cents
  } else {
    result is none
  }

  claim result?.voucher == if self is :vouchered(_, _, voucher) { some(voucher) } else { none }

  match self {
    :reimbursed(slip, cents) => Reimbursement { slip, cents, voucher: none }
    :vouchered(slip, cents, voucher) => Reimbursement { slip, cents, voucher }
    else => none
  }
}

// The ticket office works while the machine is off. So its event is the only one that can come
// between a movement's intention and its report, and it leaves that movement under way.
pub spec fn Event.is_at_the_office(self) -> Bool { @reimbursement() is not none }

// The caller's own number for a payout, by which it can safely ask again after a power cut.
pub data Sale { number: Size, cents: Size, payout: Size, purchase: Purchase? = none }

// The till's number for a reimbursement, by which a clerk can safely ask again. On another slip,
// the same number is another voucher.
pub data Voucher { slip: Int, number: Size }

pub data Refill { coin: Coin, offered: Count }

// The event can't happen in this state.
pub data OutOfTurn {}

pub type Ledger {
  pub readonly tubes: Tubes,
  pub readonly current: Payout? = none,
  pub readonly refill: Refill? = none,
  pub readonly claims: Map<Int, Payout> = Map(),  // The payouts that got a slip, by number.
  pub readonly payout_count: Size = 0,
  pub readonly last_sale: Sale? = none,
  pub readonly period: Period = Period(),
  pub readonly past_periods: List<Period> = [],
  pub readonly vouchers: Map<Voucher, Size> = Map(),  // The cents that each was recorded for.
}
  claim every number, payout in @claims { payout.number == number }
  claim every _, payout in @claims { payout.falling is none }

  // A doubted coin is made up for only once it's known to have stayed.
  claim every _, payout in @claims { payout.is_backed_by(@tubes) }
  claim if @current is some(payout) { payout.is_backed_by(@tubes) }

  // The next payout's number is a new one, so its slip can't take the place of another.
  claim every number, _ in @claims { number <= @payout_count }
  claim if @current is some(payout) { payout.number <= @payout_count }

  // The machine does one thing at a time.
  claim @current is none or @refill is none

  // A customer's coin is stored as a refill of one, so never while change is promised.
  claim if @period.storing is some(coin) { @refill == Refill { coin, offered: 1 } }

  claim @period.is_known_to(@tubes)
  claim every past in @past_periods { past.is_known_to(@tubes) }

  // Whatever is still to be released is certainly in the tubes.
  claim if @current is some(payout) {
    every i in 0..tube_count {
      falling = if payout.falling is some(coin) and Int(coin) == i { 1 } else { 0 }
      payout.to_release.counts[i] + falling <= @tubes[i].range().low
    }
  }

pub Ledger is Bytes { is_saved = true }

pub fn Ledger.new(design: Design, count: Count) -> Ledger {
  require count <= design.capacity

  Ledger { tubes: [Tube(design, count); tube_count] }
}

pub fn Ledger.tube(self, coin: Coin) -> read Tube { @tubes[Int(coin)] }

// The coins that are certainly in the tubes.
pub fn Ledger.lowest(self) -> Coins {
  claim every i in 0..tube_count { result.counts[i] == @tubes[i].range().low }

  var lowest = Coins {}
  for i, tube in @tubes { lowest.counts[i] = tube.range().low }
  lowest
}

// Returns the coins for an amount, if it can certainly be paid.
pub fn Ledger.plan(self, cents: Size) -> Coins? {
  claim if result is some(plan) { change.pays(plan, cents, @lowest()) }
  claim every other: Coins {
    if change.pays(other, cents, @lowest()) { result is not none }
  }

  change.exact(cents, @lowest())
}

// Whether coins may be on the move.
pub fn Ledger.is_moving(self) -> Bool {
  @refill is not none or (@current is some(payout) and payout.falling is not none)
}

// The ledger as the next start will find it, with any movement in doubt.
pub fn Ledger.at_next_start(take self) -> Ledger {
  if @is_moving() {
    @apply(:interrupted) catch _ { panic("coins are moving") }
  }

  self
}

pub fn Ledger.is_idle(self) -> Bool { @current is none and @refill is none }

pub fn Ledger.is_new_sale(self, number: Size) -> Bool {
  if @last_sale is some(last) { number > last.number } else { true }
}

// Whether a payout with this sale number, if it has one, is a new one.
pub spec fn Ledger.accepts_sale(self, sale: Size?) -> Bool {
  if sale is some(number) { @is_new_sale(number) } else { true }
}

// Whether this is the latest sale over again.
pub spec fn Ledger.is_repeat(self, sale: Size?, cents: Int, purchase: Purchase?) -> Bool {
  @last_sale is some(last)
    and sale == last.number
    and cents == last.cents
    and purchase == last.purchase
}

// What has been promised, and has yet to be released.
pub spec fn Ledger.cents_to_release(self) -> Int { @current?.to_release.cents() else 0 }

// Whether some coins that are certainly in the tubes add up to the amount.
pub spec fn Ledger.can_pay(self, cents: Int) -> Bool {
  any plan: Coins { change.pays(plan, cents, @lowest()) }
}

// Whether the tube's range is all on one side of its low mark, so its sensor has no more to say.
pub spec fn Ledger.knows_sensor(self, coin: Coin) -> Bool {
  opaque
  (known, mark) = (@tube(coin).range(), @tube(coin).design.low_mark)
  known.high <= mark or known.low > mark
}

pub spec fn Ledger.is_moving_coins_of(self, coin: Coin) -> Bool {
  @current?.falling == coin or @refill?.coin == coin
}

pub spec fn Ledger.knows_sensors(self) -> Bool {
  every coin in Coin.all { @knows_sensor(coin) }
}

// Whether nothing is left to pay, to store or to learn from a sensor.
pub spec fn Ledger.is_ready(self) -> Bool {
  @is_idle() and @knows_sensors() and @period.waiting.size() == 0
}

// Whether a reading of the sensor would say anything that isn't known.
pub fn Ledger.is_news(self, coin: Coin, is_low: Bool) -> Bool {
  claim result or @knows_sensor(coin)

  known = @tube(coin).range()
  seen = @tube(coin).design.counts_if(is_low)
  not (seen.has(known.low) and seen.has(known.high))
}

// The books of the payout that got this slip. While it's being redeemed, they're the current ones.
pub fn Ledger.claim_account(self, number: Int) -> Account? {
  claim (result is not none) == @claims.has(number)
  claim if result is some(books) { books.doubtful >= 0 and books.debt >= 0 }

  closed = try @claims.get(number)
  payout = if @current is some(open) and open.number == number { open } else { closed }
  payout.account(@tubes)
}

// The books of each payout that got a slip, by its number.
pub fn Ledger.claim_accounts(self) -> Map<Int, Account> {
  Map.of_pairs(@claims.filter_map((number, _) => (number, try @claim_account(number))))
}

// What the slip was reimbursed with this voucher, if there is one and it has been recorded.
pub fn Ledger.cents_for_voucher(self, slip: Int, voucher: Size?) -> Size? {
  claim result
    == if voucher is some(number) { @vouchers.get(Voucher { slip, number }) } else { none }

  @vouchers.get(Voucher { slip, number: try voucher })
}

pub fn Ledger.period_number(self) -> Int { @past_periods.size + 1 }

// The books of the period with this number, if it has begun.
pub fn Ledger.takings(self, number: Int) -> Takings? {
  claim (result is not none) == (1 <= number <= @past_periods.size + 1)
  claim if result is some(books) {
    books == (@past_periods.get(number - 1) else @period).takings(@tubes)
  }

  if number < 1 or number > @period_number() { return none }
  period = if number == @period_number() { @period } else { @past_periods[number - 1] }
  period.takings(@tubes)
}

// Takes in an event, or refuses it. The journal records and replays by this alone, so what's
// claimed of an event's method holds for the program only if it's claimed here too.
pub fn Ledger.apply(edit self, event: Event) {
  spec before = old self
  claim if fails { identical(self, before) }

  // Each event keeps its own rules. A refill's report or a sensor's reading may also be refused
  // for contradicting its tube's range.
  claim if event is :refilled(_, _) | :sensed(_, _) {
    (fails OutOfTurn) == not before.may_apply(event)
  } else {
    succeeds == before.may_apply(event)
  }

  claim if succeeds { @has_just_applied(before, event) }

  // The rest are the rules that every event keeps, including any that's added later.

  // These are in ledger/payouts.stet.
  claim keeps_the_payout(before, event, self)
  claim if succeeds { keeps_the_plan(before, event, self) }
  claim if succeeds { books_the_released_coin(before, event, self) }
  claim if succeeds { pays_each_sale_once(before, event, self) }
  claim if succeeds { remembers_the_latest_sale(before, event, self) }

  // These are in ledger/slips.stet.
  claim keeps_every_slip(before, event, self)
  claim if succeeds { keeps_every_voucher(before, event, self) }

  // These are in ledger/periods.stet.
  claim if succeeds { keeps_every_period(before, event, self) }
  claim if succeeds { keeps_the_takings(before, event, self) }
  claim if succeeds { books_the_stored_coin(before, event, self) }
  claim every coin: Coin, story: List<Int>, now: Int {
    if succeeds { keeps_the_box_true(before, event, self, coin, story, now) }
  } by {
    if before.tube(coin).allows(story) { period_doubts_continue(before, coin, story, now) }
  }

  // These are in ledger/evidence.stet.
  claim if succeeds { follows_the_movement(event, self) }
  claim if succeeds { keeps_the_ranges_true(before, event, self) }
  claim if succeeds { keeps_the_true_stories(before, event, self) }
  claim gains_no_story(before, self)
  claim keeps_the_seals(before, self)
  claim keeps_the_readings(before, self)
  claim if before.may_be_true(event) { never fails Contradiction }
  claim every coin: Coin { @tube(coin).design == before.tube(coin).design }

  // The prover can follow each event's method only if it takes them one at a time.
  proof { cases event }
  match event {
    :promised(plan, sale) => @promise(plan, sale, none)
    :releasing(coin) => @start_release(coin)
    :released => @end_release(has_fallen: true)
    :missed => @end_release(has_fallen: false)
    :closed => @close()
    :redeemed(slip, plan) => @redeem(slip, plan)
    :reimbursed(_, _) | :vouchered(_, _, _) => @reimburse(event.reimbursement() else never)
    :sold(plan, sale, purchase) => @sell(plan, sale, purchase)
    :storing(coin) => @start_storing(coin)
    :collected => @collect()
    :refilling(refill) => @start_refill(refill)
    :refilled(added, is_full) => @end_refill(added, is_full)
    :interrupted => @interrupt()
    :sensed(coin, is_low) => @sense(coin, is_low)
    :disturbed(coin, finding) => @start_over(coin, finding)
  }
}

// When each event is accepted. These rules, and those of the next function, stand beside the
// event's method.
spec fn Ledger.may_apply(self, event: Event) -> Bool {
  match event {
    :promised(plan, sale) => @may_promise(plan, sale)
    :releasing(coin) => @may_start_release(coin)
    :released | :missed => @may_end_release()
    :closed => @may_close()
    :redeemed(slip, plan) => @may_redeem(slip, plan)
    :reimbursed(_, _) | :vouchered(_, _, _) =>
      event.reimbursement() is some(paid) and @may_reimburse(paid)
    :sold(plan, sale, purchase) => @may_sell(plan, sale, purchase)
    :storing(coin) => @may_start_storing(coin)
    :collected => @may_collect()
    :refilling(_) => @may_start_refill()
    :refilled(_, _) => @may_end_refill()
    :interrupted => @may_interrupt()
    :sensed(_, _) => @may_sense()
    :disturbed(coin, finding) => @may_start_over(coin, finding)
  }
}

// What each event has then done to the ledger that was.
spec fn Ledger.has_just_applied(self, was: Ledger, event: Event) -> Bool {
  match event {
    :promised(plan, _) => @has_just_promised(plan)
    :releasing(coin) => @has_just_started_release(was, coin)
    :closed => @has_just_closed(was)
    :redeemed(slip, _) => @has_just_redeemed(was, slip)
    :reimbursed(_, _) | :vouchered(_, _, _) =>
      event.reimbursement() is some(paid) and @has_just_reimbursed(was, paid)
    :sold(plan, _, purchase) => @has_just_sold(was, plan, purchase)
    :refilled(_, _) => @has_just_ended_refill(was)
    :interrupted => @has_just_interrupted()
    :sensed(coin, _) => @has_just_sensed(was, coin)
    :disturbed(coin, finding) => @has_just_started_over(was, coin, finding)

    // The rules that every event keeps already say what these do.
    :released | :missed | :storing(_) | :collected | :refilling(_) => true
  }
}

// However often a payout has been cut, redeemed and reimbursed, and however its doubts really went,
// what its customer has had and is yet to be given is no more than the change.
pub proof fn nobody_is_overpaid(
  ledger: Ledger,
  payout: Payout,
  stories: [List<Int>; tube_count],
  books: Account,
) {
  require ledger.current == payout or ledger.claims.get(payout.number) == payout
  require books == payout.account(ledger.tubes)
  require every i in 0..tube_count { ledger.tubes[i].allows(stories[i]) }
  claim payout.received(stories, true) + payout.to_release.cents() <= payout.owed
}
