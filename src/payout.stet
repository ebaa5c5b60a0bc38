// One customer's change, and the books for it.
import bytes { Bytes }
import ./coins { Coin, Coins, tube_count }
import ./doubts { Doubts, spare_worth, worth }
import ./tube { Range, Tubes, spare_in, spare_is_kept }

// In cents. Debt is what the customer certainly hasn't had.
pub data Account { owed: Int, confirmed: Int, doubtful: Int, debt: Int }

pub fn Account.is_paid(self) -> Bool { @confirmed == @owed }

// Each coin of the plan begins in `to_release`, is `falling` for a moment, and ends in `paid`, in
// `doubts` or, if its tube had been disturbed by hand, in `missed`. It never goes back.
// A redemption adds a new plan, which makes up for the missed coins and for doubted ones that are
// known to have stayed. Those stay in `doubts`, since it may never be known which ones they were.
// A reimbursement makes up for the same coins, and for those in `to_release`, by adding to `paid`.
pub type Payout {
  pub readonly number: Size,
  pub readonly owed: Size,
  pub readonly to_release: Coins,
  pub readonly falling: Coin? = none,
  pub readonly paid: Size = 0,
  pub readonly doubts: Doubts = [[], [], [], [], [], []],
  pub readonly missed: Size = 0,
  pub readonly replaced: Size = 0,  // The part of `doubts` that has been made up for.
}
  claim @to_release.cents() + (@falling?.cents else 0) + @paid + worth(@doubts) + @missed
    == @owed + @replaced

pub Payout is Bytes {
  is_saved = true
  version = 2

  fn upgrade(take old: PayoutV1) -> Payout {
    PayoutV1 { number, owed, to_release, falling, paid, doubted, earlier_doubts, missed } = old
    var doubts: Doubts = [[], [], [], [], [], []]
    for i, first in earlier_doubts {
      doubts[i] = List.filled_by(doubted.counts[i], n => first + n)
    }

    Payout { number, owed, to_release, falling, paid, doubts, missed }
  }
}

// A payout as old journals have it. Its doubts in each tube came one after another, and followed
// the `earlier_doubts`.
type PayoutV1 {
  number: Size,
  owed: Size,
  to_release: Coins,
  falling: Coin? = none,
  paid: Size = 0,
  doubted: Coins = Coins {},
  earlier_doubts: [Size; tube_count],
  missed: Size = 0,
} where to_release.cents() + (falling?.cents else 0) + paid + doubted.cents() + missed == owed

pub PayoutV1 is Bytes

pub fn Payout.new(number: Size, plan: Coins) -> Payout {
  claim every tubes: Tubes { result.is_backed_by(tubes) }

  Payout { number, owed: plan.cents(), to_release: plan }
}

// Takes up a payout again, to pay its whole debt with `plan`.
pub fn Payout.reopened(self, plan: Coins, tubes: Tubes) -> Payout {
  require @falling is none, plan.cents() == @account(tubes).debt
  claim result.is_backed_by(tubes)

  Payout { ..self, to_release: plan, missed: 0, replaced: @stayed(tubes).low }
}

// The ticket office pays the whole debt, so no coin is left to be released for it.
pub fn Payout.reimburse(edit self, tubes: Tubes) {
  spec books = (old self).account(tubes)
  claim @account(tubes) == Account { ..books, confirmed: books.confirmed + books.debt, debt: 0 }
  claim if (old self).is_backed_by(tubes) { @is_backed_by(tubes) }

  (debt, stayed) = (@account(tubes).debt, @stayed(tubes).low)
  @paid += debt
  @to_release = Coins {}
  @missed = 0
  @replaced = stayed
}

// The largest coins go first, so that a customer who's interrupted has most of the money already.
pub fn Payout.next_coin(self) -> Coin? {
  claim (result is none) == (@to_release.size() == 0)
  claim if result is some(coin) { @to_release.of(coin) > 0 }

  @to_release.largest()
}

pub fn Payout.start_release(edit self, coin: Coin) {
  require @falling is none, @to_release.of(coin) > 0

  @to_release.counts[Int(coin)] -= 1
  @falling = coin
}

pub fn Payout.confirm_release(edit self) {
  coin = @falling.take() else panic("no coin is falling")
  @paid += coin.cents
}

pub fn Payout.miss_release(edit self) {
  coin = @falling.take() else panic("no coin is falling")
  @missed += coin.cents
}

// Owes the customer whatever was still to come from this tube.
pub fn Payout.give_up(edit self, coin: Coin) {
  if @falling == coin { @miss_release() }
  @missed += coin.cents * @to_release.of(coin)
  @to_release.counts[Int(coin)] = 0
}

// `position` is that of the new doubt, among its tube's.
pub fn Payout.doubt_release(edit self, position: Size) {
  coin = @falling.take() else panic("no coin is falling")
  @doubts[Int(coin)].push(position)
}

// What the customer really has, if each tube's doubts went as its story says.
pub spec fn Payout.received(
  self,
  stories: [List<Int>; tube_count],
  falling_has_fallen: Bool,
) -> Int {
  fallen = Coin.all.sum(coin => {
    doubts = @doubts[Int(coin)]
    coin.cents * (doubts.size - spare_in(stories[Int(coin)], doubts))
  })

  @paid + fallen + if falling_has_fallen { @falling?.cents else 0 } else { 0 }
}

// How many cents' worth of the doubted coins never fell.
fn Payout.stayed(self, tubes: Tubes) -> Range { spare_worth(@doubts, tubes) }

// The books, by all that's now known of the tubes. A doubted coin counts as confirmed once it's
// known to have fallen, and as debt once it's known to have stayed.
pub fn Payout.account(self, tubes: Tubes) -> Account {
  claim result.confirmed + result.doubtful + result.debt == result.owed == @owed
  claim result.doubtful >= 0
  claim if @is_backed_by(tubes) { result.debt >= @to_release.cents() }

  // Nobody is told that they've had money which they haven't, or is owed money which they've had.
  claim every stories: [List<Int>; tube_count], has_fallen: Bool {
    if every i in 0..tube_count { tubes[i].allows(stories[i]) } {
      result.confirmed <= @received(stories, has_fallen) <= @owed - result.debt
    }
  }

  stayed = @stayed(tubes)
  Account {
    owed: @owed,
    confirmed: @paid + worth(@doubts) - stayed.high,
    doubtful: stayed.high - stayed.low + (@falling?.cents else 0),
    debt: @to_release.cents() + @missed + stayed.low - @replaced,
  }
}

// Whether the tubes have been told of all of this payout's doubts.
pub spec fn Payout.is_known_to(self, tubes: Tubes) -> Bool {
  every i in 0..tube_count { tubes[i].has_doubts(@doubts[i]) }
}

// Whether the tubes also show that the coins which it has replaced never fell. The sum is written
// out, since the prover can't see that calls inside a `sum` return.
pub spec fn Payout.is_backed_by(self, tubes: Tubes) -> Bool {
  opaque
  @is_known_to(tubes)
    and @replaced
      <= 200 * tubes[0].spare_from(@doubts[0]).low
        + 100 * tubes[1].spare_from(@doubts[1]).low
        + 50 * tubes[2].spare_from(@doubts[2]).low
        + 20 * tubes[3].spare_from(@doubts[3]).low
        + 10 * tubes[4].spare_from(@doubts[4]).low
        + 5 * tubes[5].spare_from(@doubts[5]).low
}

// More evidence and more doubts don't take that back.
pub proof fn stays_backed(payout: Payout, tubes: Tubes, later: Payout, later_tubes: Tubes) {
  require payout.is_backed_by(tubes),
    later.is_known_to(later_tubes),
    later.replaced == payout.replaced
  require every i in 0..tube_count {
    later_tubes[i].refines(tubes[i]) and payout.doubts[i].is_prefix_of(later.doubts[i])
  }

  claim later.is_backed_by(later_tubes)

  prove every i in 0..tube_count {
    tubes[i].spare_from(payout.doubts[i]).low <= later_tubes[i].spare_from(later.doubts[i]).low
  } by {
    spare_is_kept(tubes[i], payout.doubts[i], later_tubes[i], later.doubts[i])
  }
}

// A claim is settled as soon as the evidence allows. Money is called doubtful only if the tubes
// allow stories in which the customer has had all of it, and others in which they've had none.
pub proof fn doubt_is_real(payout: Payout, tubes: Tubes, books: Account) {
  require payout.is_known_to(tubes), books == payout.account(tubes)

  spec leanest = Coin.all.map(coin => tubes[Int(coin)].leanest_story(payout.doubts[Int(coin)]))
  spec richest = Coin.all.map(coin => tubes[Int(coin)].richest_story(payout.doubts[Int(coin)]))
  claim every i in 0..tube_count { tubes[i].allows(leanest[i]) and tubes[i].allows(richest[i]) }
  claim payout.received(richest, false) == books.confirmed
  claim payout.received(leanest, true) == books.confirmed + books.doubtful
}
