// The lemmas that the ledger's claims need.
part of ledger

// An event that leaves the ledger with this payout and these tubes, and only adds evidence or
// doubts, leaves every payout backed by the tubes.
proof fn payouts_stay_backed(before: Ledger, current: Payout?, tubes: Tubes) {
  require every i in 0..tube_count { tubes[i].refines(before.tubes[i]) }
  require if current is some(later) {
    before.current is some(earlier)
      and later.replaced == earlier.replaced
      and later.is_known_to(tubes)
      and every i in 0..tube_count { earlier.doubts[i].is_prefix_of(later.doubts[i]) }
  }

  claim every _, payout in before.claims { payout.is_backed_by(tubes) } by {
    stays_backed(payout, before.tubes, payout, tubes)
  }

  claim if current is some(later) { later.is_backed_by(tubes) }

  if before.current is some(earlier) and current is some(later) {
    stays_backed(earlier, before.tubes, later, tubes)
  }
}

// If a tube's story goes on with one more doubt, which leaves it with `now` coins, that changes
// nothing that the period's doubts left in it.
proof fn period_doubts_continue(ledger: Ledger, coin: Coin, story: [Int], now: Int) {
  require ledger.tube(coin).allows(story)

  spec doubts = ledger.period.doubts[Int(coin)]
  spec gained = now - ledger.tube(coin).count_in(story)
  claim every spare in [gained, gained + 1] {
    spare_in(continued(story, spare), doubts) == spare_in(story, doubts)
      and spare_in(continued(story, spare), doubts + [ledger.tube(coin).doubt_count()])
        == spare_in(story, doubts) + spare
  }

  spare_continues(story, doubts, gained + 1)
}
