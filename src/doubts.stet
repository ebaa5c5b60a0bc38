// The coins that were cut on their way out of the tubes or into them. A payout and a period each
// keep their own, and ask the tubes what became of them.
import ./coins { Coin, tube_count }
import ./tube { Range, Tubes }

// For each tube, the positions of some of its doubts.
pub type Doubts = [List<Int>; tube_count]

// What those doubts are worth, at a coin each.
pub fn worth(doubts: Doubts) -> Int { Coin.all.sum(coin => coin.cents * doubts[Int(coin)].size) }

// How many cents' worth of spare coins they left in the tubes.
pub fn spare_worth(doubts: Doubts, tubes: Tubes) -> Range {
  spare = Coin.all.map(coin => tubes[Int(coin)].spare_from(doubts[Int(coin)]))
  Range {
    low: Coin.all.sum(coin => coin.cents * spare[Int(coin)].low),
    high: Coin.all.sum(coin => coin.cents * spare[Int(coin)].high),
  }
}
