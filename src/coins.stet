// The coins that the machine pays with, the notes that it also takes, and amounts of money.

pub type Euros = Decimal(2)

// Formats an amount in cents as euros, such as 3.70.
pub fn euros(cents: Int) -> Text { Euros.units(cents).text() }

// There's one tube for each of these.
pub table Coin | cents: Int {
  two_euros    | 200
  one_euro     | 100
  fifty_cents  | 50
  twenty_cents | 20
  ten_cents    | 10
  five_cents   | 5
}

pub const tube_count = 6

pub fn Coin.worth(amount: Euros) -> Coin? {
  Coin.all.first_where(coin => coin.cents == amount.units)
}

// No real tube comes near this limit. It only keeps the arithmetic in range.
pub const max_count = 1_000_000_000

pub type Count = Int where 0 <= it <= max_count

// A number of each coin, in the order of Coin's cases.
pub data Coins { counts: [Count; tube_count] = [0; tube_count] }

pub fn Coins.of(self, coin: Coin) -> Count { @counts[Int(coin)] }

pub fn Coins.cents(self) -> Int {
  200 * @counts[0]
    + 100 * @counts[1]
    + 50 * @counts[2]
    + 20 * @counts[3]
    + 10 * @counts[4]
    + 5 * @counts[5]
}

// The prover follows the sum best when it's written out, so this ties it to the table.
claim every coins: Coins {
  coins.cents() == Coin.all.sum(coin => coin.cents * coins.of(coin))
}

pub fn Coins.size(self) -> Int {
  @counts[0] + @counts[1] + @counts[2] + @counts[3] + @counts[4] + @counts[5]
}

pub fn Coins.fits_in(self, stock: Coins) -> Bool {
  every i in 0..tube_count { @counts[i] <= stock.counts[i] }
}

pub fn Coins.largest(self) -> Coin? {
  claim (result is none) == (@size() == 0)
  claim if result is some(coin) {
    @of(coin) > 0 and every other in Coin.all { other.cents <= coin.cents or @of(other) == 0 }
  }

  Coin.all.first_where(coin => @of(coin) > 0)
}

pub table Note | cents: Int {
  fifty_euros  | 5000
  twenty_euros | 2000
  ten_euros    | 1000
  five_euros   | 500
}

const note_count = 4

pub fn Note.worth(amount: Euros) -> Note? {
  Note.all.first_where(note => note.cents == amount.units)
}

// What a customer has put in, in no order. The notes are counted in the order of Note's cases.
pub data Money { coins: Coins = Coins {}, notes: [Count; note_count] = [0; note_count] }

// Each value has to be that of a coin or a note.
pub fn Money.of(values: [Euros]) -> Money {
  claim result.cents() == values.sum(value => value.units)

  var money = Money {}
  for value in values {
    if Coin.worth(value) is some(coin) {
      money.coins.counts[Int(coin)] += 1
    } else {
      note = Note.worth(value) else panic("a value is a coin's or a note's")
      money.notes[Int(note)] += 1
    }
  }

  money
}

pub fn Money.in_notes(self) -> Int { Note.all.sum(note => note.cents * @notes[Int(note)]) }

pub fn Money.cents(self) -> Int { @coins.cents() + @in_notes() }

expect euros(5) == "0.05" and euros(370) == "3.70"
expect Coins { counts: [1, 1, 1, 1, 1, 2] }.cents() == 390
expect Money.of([1, 5, 0.05, 50, 1]) == Money.of([50, 5, 1, 1, 0.05])
expect Money.of([5, 10, 20, 50, 2, 0.10]).cents() == 8710
expect Money.of([5, 5]) != Money.of([10])
