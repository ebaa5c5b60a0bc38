// The money that customers have put in, and the books for the cash box.
import bytes { Bytes }
import ./coins { Coin, Coins, Money }
import ./payout { Doubts, Tubes, spare_worth, worth }

// What a customer bought for, in cents, and paid with.
pub data Purchase { price: Size, money: Money }

// This is negative if the money is short.
pub fn Purchase.change(self) -> Int { @money.cents() - @price }

// A period's books, in cents. `tubes` and `box` are what certainly went there.
pub data Takings {
  sales: Int,
  prices: Int,
  change: Int,
  taken: Int,
  tubes: Int,
  box: Int,
  doubtful: Int,
  waiting: Int,
}

// The sales from one collection of the box to the next. A note is `boxed` at once. Each coin begins
// in `waiting`, is `storing` for a moment, and ends in `kept`, in `boxed` or in `doubts`. It never
// goes back.
pub type Period {
  pub readonly sales: Size = 0,
  pub readonly prices: Size = 0,
  pub readonly change: Size = 0,
  pub readonly taken: Size = 0,
  pub readonly waiting: Coins = Coins {},
  pub readonly storing: Coin? = none,
  pub readonly kept: Size = 0,  // In the tubes, for change.
  pub readonly boxed: Size = 0,
  pub readonly doubts: Doubts = [[], [], [], [], [], []],
}
  claim @taken == @prices + @change
  claim @taken == @waiting.cents() + (@storing?.cents else 0) + @kept + @boxed + worth(@doubts)

pub Period is Bytes

pub fn Period.new() -> Period { Period {} }

pub fn Period.sell(edit self, purchase: Purchase) {
  require @waiting.size() == 0, purchase.change() >= 0

  @sales += 1
  @prices += purchase.price
  @change += purchase.change()
  @taken += purchase.money.cents()
  @boxed += purchase.money.in_notes()
  @waiting = purchase.money.coins
}

pub fn Period.start_storing(edit self, coin: Coin) {
  require @storing is none, @waiting.of(coin) > 0

  @waiting.counts[Int(coin)] -= 1
  @storing = coin
}

// Books the coin that's being stored, if one is, where the mechanism says that it went.
pub fn Period.confirm_storing(edit self, is_in_tube: Bool) {
  coin = @storing.take() else return
  if is_in_tube { @kept += coin.cents } else { @boxed += coin.cents }
}

// Books that coin, if there is one, as a doubt. `position` is the doubt's, among its tube's.
pub fn Period.doubt_storing(edit self, position: Size) {
  coin = @storing.take() else return
  @doubts[Int(coin)].push(position)
}

// The books, by all that's now known of the tubes. A doubted coin is one of its tube's spare coins
// if it went in, and otherwise it's in the box.
pub fn Period.takings(self, tubes: Tubes) -> Takings {
  went_in = spare_worth(@doubts, tubes)
  Takings {
    sales: @sales,
    prices: @prices,
    change: @change,
    taken: @taken,
    tubes: @kept + went_in.low,
    box: @boxed + worth(@doubts) - went_in.high,
    doubtful: went_in.high - went_in.low + (@storing?.cents else 0),
    waiting: @waiting.cents(),
  }
}
