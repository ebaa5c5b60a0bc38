// Chooses the coins that make up an amount.
//
// Taking the largest coin first isn't enough: with no 0.10 or 0.05 left, 0.60 has to be three coins
// of 0.20, and not 0.50 and something. But a search needn't go far. In a plan that's two or more
// short of the most coins of 2.00, 1.00 or 0.50 that would fit, some of the smaller coins can be
// swapped for those. So there are just eight plans to try, however large the amount is.
import ./coins { Coins, Count }

pub spec fn pays(plan: Coins, cents: Int, stock: Coins) -> Bool {
  plan.fits_in(stock) and plan.cents() == cents
}

// Returns the fewest coins from `stock` that add up to `cents`, or none if no coins do.
pub fn exact(cents: Size, stock: Coins) -> Coins? {
  // The change is exact, and takes no coin that isn't there.
  claim if result is some(plan) { pays(plan, cents, stock) }

  // Exact change is found whenever the stock permits it.
  claim every other: Coins {
    if pays(other, cents, stock) { result is not none }
  } by {
    no_plan_is_missed(other, cents, stock)
  }

  most_or_one_fewer(cents, 200, stock.counts[0], (twos, after_twos) => {
    most_or_one_fewer(after_twos, 100, stock.counts[1], (ones, after_ones) => {
      most_or_one_fewer(after_ones, 50, stock.counts[2], (fifties, rest) => {
        (twenties, tens, fives) = try small_change(rest, stock)
        Coins { counts: [twos, ones, fifties, twenties, tens, fives] }
      })
    })
  })
}

// Tries to finish a plan that has the most coins of this value, and then one that has one fewer.
// `finish` is given the number of coins and the cents that are left.
fn most_or_one_fewer(
  cents: Size,
  value: Int,
  in_stock: Count,
  finish: fn(Count, Size) -> Coins?,
) -> Coins? {
  require value > 0

  count = most(cents, value, in_stock)
  if finish(count, cents - count * value) is some(plan) { return plan }
  if count == 0 { none } else { finish(count - 1, cents - (count - 1) * value) }
}

// Each of 0.05, 0.10 and 0.20 divides the next, so among them the largest first is right.
fn small_change(cents: Size, stock: Coins) -> (Count, Count, Count)? {
  twenties = most(cents, 20, stock.counts[3])
  tens = most(cents - 20 * twenties, 10, stock.counts[4])
  fives = most(cents - 20 * twenties - 10 * tens, 5, stock.counts[5])
  if 20 * twenties + 10 * tens + 5 * fives == cents { (twenties, tens, fives) } else { none }
}

// The most coins of one value that are in stock and don't exceed the amount.
fn most(cents: Size, value: Int, in_stock: Count) -> Count {
  require value > 0

  min(cents / value, in_stock)
}

// The rest of this file is the proof that eight plans are enough. It says of each coin in turn
// which amounts can be paid with that coin and the smaller ones.

spec fn small_can_pay(cents: Int, stock: Coins) -> Bool {
  0 <= cents <= 20 * stock.counts[3] + 10 * stock.counts[4] + 5 * stock.counts[5]
    and cents % 5 == 0
    and (cents % 10 == 0 or stock.counts[5] >= 1)
    and cents % 20 <= 10 * stock.counts[4] + 5 * stock.counts[5]
}

spec fn fifties_can_pay(cents: Int, stock: Coins) -> Bool {
  count = min(cents / 50, stock.counts[2])
  cents >= 0
    and (small_can_pay(cents - 50 * count, stock)
      or (count > 0 and small_can_pay(cents - 50 * (count - 1), stock)))
}

spec fn ones_can_pay(cents: Int, stock: Coins) -> Bool {
  count = min(cents / 100, stock.counts[1])
  cents >= 0
    and (fifties_can_pay(cents - 100 * count, stock)
      or (count > 0 and fifties_can_pay(cents - 100 * (count - 1), stock)))
}

spec fn twos_can_pay(cents: Int, stock: Coins) -> Bool {
  count = min(cents / 200, stock.counts[0])
  cents >= 0
    and (ones_can_pay(cents - 200 * count, stock)
      or (count > 0 and ones_can_pay(cents - 200 * (count - 1), stock)))
}

proof fn with_fifties(rest: Int, count: Int, stock: Coins) {
  require small_can_pay(rest, stock), 0 <= count <= stock.counts[2]
  claim fifties_can_pay(rest + 50 * count, stock)
}

proof fn with_ones(rest: Int, count: Int, stock: Coins) {
  require fifties_can_pay(rest, stock), 0 <= count <= stock.counts[1]
  claim ones_can_pay(rest + 100 * count, stock)
}

proof fn with_twos(rest: Int, count: Int, stock: Coins) {
  require ones_can_pay(rest, stock), 0 <= count <= stock.counts[0]
  claim twos_can_pay(rest + 200 * count, stock)
}

proof fn no_plan_is_missed(plan: Coins, cents: Int, stock: Coins) {
  claim if pays(plan, cents, stock) { twos_can_pay(cents, stock) }

  if pays(plan, cents, stock) {
    small = 20 * plan.counts[3] + 10 * plan.counts[4] + 5 * plan.counts[5]

    // Add the plan's larger coins to its small change, one kind at a time.
    with_fifties(small, plan.counts[2], stock)
    with_ones(small + 50 * plan.counts[2], plan.counts[1], stock)
    with_twos(small + 50 * plan.counts[2] + 100 * plan.counts[1], plan.counts[0], stock)
  }
}
