// The events that move customers' money, and the rules that all events keep for the cash books.
part of ledger

// Takes a customer's money, and promises the change.
fn Ledger.sell(edit self, plan: Coins, sale: Size?, purchase: Purchase) {
  claim succeeds == (old self).may_sell(plan, sale, purchase)
  claim if succeeds { @has_just_sold(old self, plan, purchase) }

  if @period.waiting.size() > 0 or plan.cents() != purchase.change() { fail OutOfTurn {} }
  @promise(plan, sale, purchase)
  @period.sell(purchase)
}

spec fn Ledger.may_sell(self, plan: Coins, sale: Size?, purchase: Purchase) -> Bool {
  @may_promise(plan, sale)
    and @period.waiting.size() == 0
    and purchase.money.cents() == purchase.price + plan.cents()
}

// The sale is booked at its price. Its notes are then in the box, and its coins are waiting.
spec fn Ledger.has_just_sold(self, was: Ledger, plan: Coins, purchase: Purchase) -> Bool {
  @has_just_promised(plan)
    and @period.sales == was.period.sales + 1
    and @period.prices == was.period.prices + purchase.price
    and @period.taken == was.period.taken + purchase.money.cents()
    and @period.waiting == purchase.money.coins
    and @period.boxed == was.period.boxed + purchase.money.in_notes()
    and @period.doubts == was.period.doubts
}

// Sends a waiting coin to its tube. That goes on as a refill does, in ledger/evidence.stet.
fn Ledger.start_storing(edit self, coin: Coin) {
  claim succeeds == (old self).may_start_storing(coin)

  if not @is_idle() or @period.waiting.of(coin) == 0 { fail OutOfTurn {} }
  @refill = Refill { coin, offered: 1 }
  @period.start_storing(coin)
}

spec fn Ledger.may_start_storing(self, coin: Coin) -> Bool {
  @is_idle() and @period.waiting.of(coin) > 0
}

// Puts the period away, once nothing is waiting, and begins the next.
fn Ledger.collect(edit self) {
  claim succeeds == (old self).may_collect()

  if not @is_idle() or @period.waiting.size() > 0 { fail OutOfTurn {} }
  @past_periods.push(replace(edit @period, Period()))
}

spec fn Ledger.may_collect(self) -> Bool { @is_idle() and @period.waiting.size() == 0 }

// The rest of this file has the rules that `apply` claims of every event.

// A period is put away whole, and then only evidence changes its books. The current one changes
// only by a sale, and as a coin is stored.
spec fn keeps_every_period(before: Ledger, event: Event, after: Ledger) -> Bool {
  if event is :collected {
    return after.past_periods == before.past_periods + [before.period] and after.period == Period()
  }

  may_change = event is :sold(_, _, _) | :storing(_) or before.period.storing is not none
  after.past_periods == before.past_periods and (may_change or after.period == before.period)
}

// Only a sale brings in money. Storing uses up a waiting coin for good, so it's never stored again,
// however that ends.
spec fn keeps_the_takings(before: Ledger, event: Event, after: Ledger) -> Bool {
  if event is :sold(_, _, _) | :collected { return true }
  after.period.sales == before.period.sales
    and after.period.prices == before.period.prices
    and after.period.taken == before.period.taken
    and every coin in Coin.all {
      after.period.waiting.of(coin)
        == before.period.waiting.of(coin) - (if event == :storing(coin) { 1 } else { 0 })
    }
}

// A stored coin is booked where the report says that it went, and after a cut, as its tube's new
// doubt.
spec fn books_the_stored_coin(before: Ledger, event: Event, after: Ledger) -> Bool {
  if event is :sold(_, _, _) | :collected { return true }
  is_reported_out = event is :refilled(0, _) | :disturbed(_, :refilled(0, _))
  cents = if is_reported_out { before.period.storing?.cents else 0 } else { 0 }
  after.period.boxed == before.period.boxed + cents and every coin in Coin.all {
    doubts = before.period.doubts[Int(coin)]
    if event is :interrupted and before.period.storing == coin {
      after.period.doubts[Int(coin)] == doubts + [before.tube(coin).doubt_count()]
    } else {
      after.period.doubts[Int(coin)] == doubts
    }
  }
}

// Suppose that a tube's story is true, and that the event truly leaves it with `now` coins. Then
// the coins that the period's doubts leave out of the tube are just those that were cut and really
// didn't go in, and a coin that's reported is booked in the box just if it really didn't.
spec fn keeps_the_box_true(
  before: Ledger,
  event: Event,
  after: Ledger,
  coin: Coin,
  story: [Int],
  now: Int,
) -> Bool {
  if event is :collected or not before.tube(coin).allows(story) { return true }
  was = before.tube(coin).count_in(story)
  if not before.is_true_report(event, coin, was, now) { return true }

  is_storing = before.period.storing == coin
  is_really_out = is_storing and now == was
  is_cut = event is :interrupted
  after.period.lost(coin, before.story_after(event, coin, story, now))
      == before.period.lost(coin, story) + (if is_really_out and is_cut { 1 } else { 0 })
    and if is_storing and not is_cut and not event.is_at_the_office() {
      after.period.boxed == before.period.boxed + (if is_really_out { coin.cents } else { 0 })
    }
}
