import ./coins { Coin, Coins, max_count }

fn stock_of(counts: [Int; 6]) -> Coins {
  var stock = Coins {}
  for i, count in counts { stock.counts[i] = count }
  stock
}

test "the largest coin is passed over when it leads nowhere" {
  expect exact(60, stock_of([0, 0, 1, 3, 0, 0])) == stock_of([0, 0, 0, 3, 0, 0])
  expect exact(210, stock_of([1, 1, 1, 8, 0, 0])) == stock_of([0, 1, 1, 3, 0, 0])
}

test "nothing, odd cents and huge amounts" {
  full = stock_of([max_count; 6])
  expect exact(0, Coins {}) == Coins {}
  expect exact(5, Coins {}) is none and exact(103, full) is none
  expect exact(full.cents(), full) == full and exact(full.cents() + 5, full) is none
}

type Few = Int where 0 <= it <= 11

// Finds the fewest coins for every amount, by adding the coins in stock one at a time.
fn fewest_by_amount(stock: Coins) -> Map<Int, Int> {
  var fewest = Map.of_pairs([(0, 0)])
  for coin in Coin.all {
    for _ in 0..stock.of(coin) {
      for amount, size in copy fewest {
        edit known = fewest.get_or_insert(amount + coin.cents, size + 1)
        known = min(known, size + 1)
      }
    }
  }

  fewest
}

test "every amount gets as few coins as a full search finds" (counts: [Few; 6]) {
  var stock = Coins {}
  for i, count in counts { stock.counts[i] = count }
  fewest = fewest_by_amount(stock)
  for cents in 0..=stock.cents() + 5 by 5 {
    expect exact(cents, stock).map(plan => plan.size()) == fewest.get(cents)
  }
}
