// A payout's events, from its promise to its close, and the rules that all events keep for it.
part of ledger

// Begins a new payout, which may be the change from a purchase.
fn Ledger.promise(edit self, plan: Coins, sale: Size?, purchase: Purchase?) {
  claim succeeds == (old self).may_promise(plan, sale)
  claim if succeeds { @has_just_promised(plan) }

  if not @is_idle() or not plan.fits_in(@lowest()) { fail OutOfTurn {} }
  if sale is some(number) {
    if not @is_new_sale(number) { fail OutOfTurn {} }
    @last_sale = Sale { number, cents: plan.cents(), payout: @payout_count + 1, purchase }
  }

  @payout_count += 1
  @current = Payout(@payout_count, plan)
}

// The ledger never stands in the way of change that can be paid, before a power cut or after it.
spec fn Ledger.may_promise(self, plan: Coins, sale: Size?) -> Bool {
  @is_idle() and plan.fits_in(@lowest()) and @accepts_sale(sale)
}

// Whether the current payout has no slip yet, and all of this plan is owed and still to be
// released.
spec fn Ledger.has_just_promised(self, plan: Coins) -> Bool {
  @current is some(payout)
    and not @claims.has(payout.number)
    and payout.owed == plan.cents()
    and payout.to_release == plan
}

fn Ledger.start_release(edit self, coin: Coin) {
  claim succeeds == (old self).may_start_release(coin)
  claim if succeeds { @has_just_started_release(old self, coin) }

  edit payout = @current else fail OutOfTurn {}
  if payout.falling is not none or payout.to_release.of(coin) == 0 { fail OutOfTurn {} }
  payout.start_release(coin)
}

spec fn Ledger.may_start_release(self, coin: Coin) -> Bool {
  @current is some(payout) and payout.falling is none and payout.to_release.of(coin) > 0
}

// A release uses up one coin of the plan for good, so it's never repeated, however it ends.
spec fn Ledger.has_just_started_release(self, was: Ledger, coin: Coin) -> Bool {
  was.current is some(earlier)
    and @current is some(later)
    and later.to_release.of(coin) == earlier.to_release.of(coin) - 1
}

// The coin comes off its tube's range even if it hasn't fallen, which only old journals say.
fn Ledger.end_release(edit self, has_fallen: Bool) {
  claim succeeds == (old self).may_end_release()

  edit payout = @current else fail OutOfTurn {}
  coin = payout.falling else fail OutOfTurn {}
  if has_fallen { payout.confirm_release() } else { payout.miss_release() }
  @tubes[Int(coin)].release()
  proof payouts_stay_backed(old self, @current, @tubes)
}

spec fn Ledger.may_end_release(self) -> Bool { @current?.falling is not none }

// Ends the current payout, and keeps it as a claim if it has a slip.
fn Ledger.close(edit self) {
  claim succeeds == (old self).may_close()
  claim if succeeds { @has_just_closed(old self) }

  payout = @current else fail OutOfTurn {}
  if payout.falling is not none or payout.next_coin() is not none { fail OutOfTurn {} }
  is_paid = payout.account(@tubes).is_paid()
  if @claims.has(payout.number) or not is_paid { @claims[payout.number] = payout }
  @current = none
}

// A payout ends only when its whole plan has been released.
spec fn Ledger.may_close(self) -> Bool {
  @current is some(payout) and payout.falling is none and payout.to_release.size() == 0
}

spec fn Ledger.has_just_closed(self, was: Ledger) -> Bool {
  payout = was.current else return false

  // It's forgotten only if it's paid, and never had a slip. So what a redemption has paid is kept
  // under the slip's number, and can't be redeemed again.
  may_be_forgotten = payout.account(@tubes).is_paid() and not was.claims.has(payout.number)
  books = payout.account(was.tubes)
  (@claims.get(payout.number) == payout or may_be_forgotten)
    and if @claim_account(payout.number) is some(kept) {
      kept == books
    } else {
      books.confirmed == payout.owed
    }
}

// The rest of this file has the rules that `apply` claims of every event.

// A payout lasts until it's closed. It's owed the same all along, and its plan never grows.
spec fn keeps_the_payout(before: Ledger, event: Event, after: Ledger) -> Bool {
  earlier = before.current else return true
  later = after.current else return event is :closed
  later.number == earlier.number
    and later.owed == earlier.owed
    and later.to_release.fits_in(earlier.to_release)
}

// Only a release takes from the plan, unless a tube is disturbed or the office pays instead.
spec fn keeps_the_plan(before: Ledger, event: Event, after: Ledger) -> Bool {
  match event {
    :promised(plan, _) | :sold(plan, _, _) | :redeemed(_, plan) => after.current?.to_release == plan
    :releasing(coin) => after.cents_to_release() == before.cents_to_release() - coin.cents
    :disturbed(_, _) => true
    _ if event.reimbursement() is some(paid) and before.current?.number == paid.slip => true
    else => after.cents_to_release() == before.cents_to_release()
  }
}

// A coin goes in the books of the payout that it was released for, as what the report calls it.
// `has_just_started_over` and `has_just_reimbursed` say what their events do to those books.
spec fn books_the_released_coin(before: Ledger, event: Event, after: Ledger) -> Bool {
  if event is :disturbed(_, _) or event.is_at_the_office() { return true }
  earlier = before.current else return true
  later = after.current else return true
  cents = earlier.falling?.cents else 0
  later.paid == earlier.paid + (if event is :released { cents } else { 0 })
    and later.missed == earlier.missed + (if event is :missed { cents } else { 0 })
    and every coin in Coin.all {
      doubts = earlier.doubts[Int(coin)]
      if event is :interrupted and earlier.falling == coin {
        later.doubts[Int(coin)] == doubts + [before.tube(coin).doubt_count()]
      } else {
        later.doubts[Int(coin)] == doubts
      }
    }
}

// No sale gets two payouts: its number has to be new, and is never new again.
spec fn pays_each_sale_once(before: Ledger, event: Event, after: Ledger) -> Bool {
  (every sale: Size { before.is_new_sale(sale) or not after.is_new_sale(sale) })
    and if event is :promised(_, some(sale)) | :sold(_, some(sale), _) {
      before.is_new_sale(sale) and not after.is_new_sale(sale)
    }
}

// The latest sale is remembered as it was made, so no other is taken for it or turned away by it.
spec fn remembers_the_latest_sale(before: Ledger, event: Event, after: Ledger) -> Bool {
  match event {
    :promised(plan, some(number)) => after.is_paying(number, plan, none)
    :sold(plan, some(number), purchase) => after.is_paying(number, plan, purchase)
    else => after.last_sale == before.last_sale
  }
}

// Whether this is the latest sale, and the current payout is its change.
spec fn Ledger.is_paying(self, number: Size, plan: Coins, purchase: Purchase?) -> Bool {
  @current is some(payout)
    and @last_sale == Sale { number, cents: plan.cents(), payout: payout.number, purchase }
}
