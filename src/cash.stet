// The money that customers have put in, and the books for the cash box.
import bytes { Bytes }
import ./coins { Coin, Coins, Money, tube_count }
import ./doubts { Doubts, spare_worth, worth }
import ./tube { Tubes, spare_in }

// What a customer bought for, in cents, and paid with.
pub data Purchase { price: Size, money: Money }

// This is negative if the money is short.
pub fn Purchase.change(self) -> Int { @money.cents() - @price }

// A period's books, in cents. `tubes` and `box` are what certainly went there.
pub data Takings {
  sales: Int,
  prices: Int,
  change: Int,
  taken: Int,
  tubes: Int,
  box: Int,
  doubtful: Int,
  waiting: Int,
}

// The sales from one collection of the box to the next. A note is `boxed` at once. Each coin begins
// in `waiting`, is `storing` for a moment, and ends in `kept`, in `boxed` or in `doubts`. It never
// goes back.
pub type Period {
  pub readonly sales: Size = 0,
  pub readonly prices: Size = 0,
  pub readonly change: Size = 0,
  pub readonly taken: Size = 0,
  pub readonly waiting: Coins = Coins {},
  pub readonly storing: Coin? = none,
  pub readonly kept: Size = 0,  // In the tubes, for change.
  pub readonly boxed: Size = 0,
  pub readonly doubts: Doubts = [[], [], [], [], [], []],
}
  claim @taken == @prices + @change
  claim @taken == @waiting.cents() + (@storing?.cents else 0) + @kept + @boxed + worth(@doubts)

pub Period is Bytes

pub fn Period.new() -> Period { Period {} }

pub fn Period.sell(edit self, purchase: Purchase) {
  require @waiting.size() == 0, purchase.change() >= 0

  @sales += 1
  @prices += purchase.price
  @change += purchase.change()
  @taken += purchase.money.cents()
  @boxed += purchase.money.in_notes()
  @waiting = purchase.money.coins
}

pub fn Period.start_storing(edit self, coin: Coin) {
  require @storing is none, @waiting.of(coin) > 0

  @waiting.counts[Int(coin)] -= 1
  @storing = coin
}

// Books the coin that's being stored, if one is, where the mechanism says that it went.
pub fn Period.confirm_storing(edit self, is_in_tube: Bool) {
  coin = @storing.take() else return
  if is_in_tube { @kept += coin.cents } else { @boxed += coin.cents }
}

// Books that coin, if there is one, as a doubt. `position` is the doubt's, among its tube's.
pub fn Period.doubt_storing(edit self, position: Size) {
  coin = @storing.take() else return
  @doubts[Int(coin)].push(position)
}

// How many of the doubted coins of this value went in the box, if its tube's story is true.
pub spec fn Period.lost(self, coin: Coin, story: [Int]) -> Int {
  @doubts[Int(coin)].size - spare_in(story, @doubts[Int(coin)])
}

// What's really in the box, if each tube's doubts went as its story says.
pub spec fn Period.in_box(self, stories: [List<Int>; tube_count], storing_is_boxed: Bool) -> Int {
  lost = Coin.all.sum(coin => coin.cents * @lost(coin, stories[Int(coin)]))
  @boxed + lost + if storing_is_boxed { @storing?.cents else 0 } else { 0 }
}

// The books, by all that's now known of the tubes. A doubted coin is one of its tube's spare coins
// if it went in, and otherwise it's in the box.
pub fn Period.takings(self, tubes: Tubes) -> Takings {
  // Every cent is in the books once.
  claim result.taken == result.prices + result.change == @taken
  claim result.taken == result.tubes + result.box + result.doubtful + result.waiting
  claim result.sales == @sales and result.prices == @prices and result.waiting == @waiting.cents()
  claim result.tubes >= 0 and result.doubtful >= 0

  // Staff never find less in the box than the books say, or more than they allow.
  claim every stories: [List<Int>; tube_count], is_boxed: Bool {
    if every i in 0..tube_count { tubes[i].allows(stories[i]) } {
      result.box <= @in_box(stories, is_boxed) <= result.box + result.doubtful
    }
  }

  went_in = spare_worth(@doubts, tubes)
  Takings {
    sales: @sales,
    prices: @prices,
    change: @change,
    taken: @taken,
    tubes: @kept + went_in.low,
    box: @boxed + worth(@doubts) - went_in.high,
    doubtful: went_in.high - went_in.low + (@storing?.cents else 0),
    waiting: @waiting.cents(),
  }
}

// Whether the tubes have been told of all of this period's doubts.
pub spec fn Period.is_known_to(self, tubes: Tubes) -> Bool {
  every i in 0..tube_count { tubes[i].has_doubts(@doubts[i]) }
}

// Money is called doubtful only if the tubes allow stories in which all of it is in the box, and
// others in which none of it is.
pub proof fn cash_doubt_is_real(period: Period, tubes: Tubes, books: Takings) {
  require period.is_known_to(tubes), books == period.takings(tubes)

  spec leanest = Coin.all.map(coin => tubes[Int(coin)].leanest_story(period.doubts[Int(coin)]))
  spec richest = Coin.all.map(coin => tubes[Int(coin)].richest_story(period.doubts[Int(coin)]))
  claim every i in 0..tube_count { tubes[i].allows(leanest[i]) and tubes[i].allows(richest[i]) }
  claim period.in_box(richest, false) == books.box
  claim period.in_box(leanest, true) == books.box + books.doubtful
}
