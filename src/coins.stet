// The coins that the machine pays with, and amounts of money.

pub type Euros = Decimal(2)

// Formats an amount in cents as euros, such as 3.70.
pub fn euros(cents: Int) -> Text { Euros.units(cents).text() }

// There's one tube for each of these.
pub table Coin | cents: Int {
  two_euros    | 200
  one_euro     | 100
  fifty_cents  | 50
  twenty_cents | 20
  ten_cents    | 10
  five_cents   | 5
}

pub const tube_count = 6

pub fn Coin.worth(amount: Euros) -> Coin? {
  Coin.all.first_where(coin => coin.cents == amount.units)
}

// No real tube comes near this limit. It only keeps the arithmetic in range.
pub const max_count = 1_000_000_000

pub type Count = Int where 0 <= it <= max_count

// A number of each coin, in the order of Coin's cases.
pub data Coins { counts: [Count; tube_count] = [0; tube_count] }

pub fn Coins.of(self, coin: Coin) -> Count { @counts[Int(coin)] }

pub fn Coins.cents(self) -> Int {
  200 * @counts[0]
    + 100 * @counts[1]
    + 50 * @counts[2]
    + 20 * @counts[3]
    + 10 * @counts[4]
    + 5 * @counts[5]
}

// The prover follows the sum best when it's written out, so this ties it to the table.
claim every coins: Coins {
  coins.cents() == Coin.all.sum(coin => coin.cents * coins.of(coin))
}

pub fn Coins.size(self) -> Int {
  @counts[0] + @counts[1] + @counts[2] + @counts[3] + @counts[4] + @counts[5]
}

pub fn Coins.fits_in(self, stock: Coins) -> Bool {
  every i in 0..tube_count { @counts[i] <= stock.counts[i] }
}

expect euros(5) == "0.05" and euros(370) == "3.70"
expect Coins { counts: [1, 1, 1, 1, 1, 2] }.cents() == 390
