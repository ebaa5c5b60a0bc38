// One customer's change, and the books for it.
import bytes { Bytes }
import ./coins { Coin, Coins, tube_count }
import ./tube { Tube, ranges_are_tight }

pub type Tubes = [Tube; tube_count]

// In cents. Debt is what the customer certainly hasn't had.
pub data Account { owed: Int, confirmed: Int, doubtful: Int, debt: Int }

pub fn Account.is_paid(self) -> Bool { @confirmed == @owed }

// Each coin of the plan begins in `to_release`, is `falling` for a moment, and ends in `paid`, in
// `doubted` or, if its tube had been disturbed by hand, in `missed`. It never goes back.
pub type Payout {
  pub readonly number: Size,
  pub readonly owed: Size,
  pub readonly to_release: Coins,
  pub readonly falling: Coin? = none,
  pub readonly paid: Size = 0,
  pub readonly doubted: Coins = Coins {},
  // One payout ends before anything else begins, so its doubts come one after another in each
  // tube. This is how many doubts each tube had before them.
  pub readonly earlier_doubts: [Size; tube_count],
  pub readonly missed: Size = 0,
}
  claim @to_release.cents() + (@falling?.cents else 0) + @paid + @doubted.cents() + @missed == @owed

pub Payout is Bytes

pub fn Payout.new(number: Size, plan: Coins, tubes: Tubes) -> Payout {
  var earlier_doubts: [Size; tube_count] = [0; tube_count]
  for i, tube in tubes { earlier_doubts[i] = tube.doubt_count() }
  Payout { number, owed: plan.cents(), to_release: plan, earlier_doubts }
}

// Takes up a payout whose doubts have all been settled, to pay its debt with `plan`.
pub fn Payout.reopened(self, plan: Coins, tubes: Tubes) -> Payout {
  require plan.cents() <= @owed

  Payout { ..Payout(@number, plan, tubes), owed: @owed, paid: @owed - plan.cents() }
}

// The largest coins go first, so that a customer who's interrupted has most of the money already.
pub fn Payout.next_coin(self) -> Coin? {
  claim (result is none) == (@to_release.size() == 0)
  claim if result is some(coin) { @to_release.of(coin) > 0 }

  Coin.all.first_where(coin => @to_release.of(coin) > 0)
}

pub fn Payout.start_release(edit self, coin: Coin) {
  require @falling is none, @to_release.of(coin) > 0

  @to_release.counts[Int(coin)] -= 1
  @falling = coin
}

pub fn Payout.confirm_release(edit self) {
  coin = @falling.take() else panic("no coin is falling")
  @paid += coin.cents
}

pub fn Payout.miss_release(edit self) {
  coin = @falling.take() else panic("no coin is falling")
  @missed += coin.cents
}

// Owes the customer whatever was still to come from this tube.
pub fn Payout.give_up(edit self, coin: Coin) {
  if @falling == coin { @miss_release() }
  @missed += coin.cents * @to_release.of(coin)
  @to_release.counts[Int(coin)] = 0
}

pub fn Payout.doubt_release(edit self) {
  coin = @falling.take() else panic("no coin is falling")
  @doubted.counts[Int(coin)] += 1
}

// What the customer really has, if each tube's doubts went as its story says.
spec fn Payout.received(self, stories: [List<Int>; tube_count], falling_has_fallen: Bool) -> Int {
  fallen = Coin.all.sum(coin => {
    (story, from) = (stories[Int(coin)], @earlier_doubts[Int(coin)])
    stayed = (story.get(from + @doubted.of(coin)) else 0) - (story.get(from) else 0)
    coin.cents * (@doubted.of(coin) - stayed)
  })

  @paid + fallen + if falling_has_fallen { @falling?.cents else 0 } else { 0 }
}

// The books, by all that's now known of the tubes. A doubted coin counts as confirmed once it's
// known to have fallen, and as debt once it's known to have stayed.
pub fn Payout.account(self, tubes: Tubes) -> Account {
  claim result.confirmed + result.doubtful + result.debt == result.owed == @owed
  claim result.doubtful >= 0 and result.debt >= 0

  // Nobody is told that they've had money which they haven't, or is owed money which they've had.
  claim every stories: [List<Int>; tube_count], has_fallen: Bool {
    if every i in 0..tube_count { tubes[i].allows(stories[i]) } {
      result.confirmed <= @received(stories, has_fallen) <= @owed - result.debt
    }
  }

  stayed = Coin.all.map(coin => {
    from = @earlier_doubts[Int(coin)]
    tubes[Int(coin)].spare_between(from, from + @doubted.of(coin))
  })

  least_stayed = Coin.all.sum(coin => coin.cents * stayed[Int(coin)].low)
  most_stayed = Coin.all.sum(coin => coin.cents * stayed[Int(coin)].high)
  Account {
    owed: @owed,
    confirmed: @paid + @doubted.cents() - most_stayed,
    doubtful: most_stayed - least_stayed + (@falling?.cents else 0),
    debt: @to_release.cents() + @missed + least_stayed,
  }
}

// Whether the tubes have been told of all of this payout's doubts.
pub spec fn Payout.is_known_to(self, tubes: Tubes) -> Bool {
  every i in 0..tube_count {
    @earlier_doubts[i] + @doubted.counts[i] <= tubes[i].doubt_count()
  }
}

// A claim is settled as soon as the evidence allows. Money is called doubtful only if the tubes
// allow stories in which the customer has had all of it, and others in which they've had none.
pub proof fn doubt_is_real(payout: Payout, tubes: Tubes, books: Account) {
  require payout.is_known_to(tubes), books == payout.account(tubes)

  spec from = payout.earlier_doubts
  spec leanest = Coin.all.map(coin => tubes[Int(coin)].leanest_story(from[Int(coin)]))
  spec richest = Coin.all.map(coin => tubes[Int(coin)].richest_story(from[Int(coin)]))
  claim every i in 0..tube_count { tubes[i].allows(leanest[i]) and tubes[i].allows(richest[i]) }
  claim payout.received(richest, false) == books.confirmed
  claim payout.received(leanest, true) == books.confirmed + books.doubtful

  prove every i in 0..tube_count {
    tubes[i].has_tight_range(from[i], from[i] + payout.doubted.counts[i])
  } by {
    ranges_are_tight(tubes[i], from[i], from[i] + payout.doubted.counts[i])
  }
}
