// The lemmas that the ledger's claims need.
part of ledger

// If a tube's story goes on with one more doubt, which leaves it with `now` coins, that changes
// nothing that the period's doubts left in it.
proof fn period_doubts_continue(ledger: Ledger, coin: Coin, story: [Int], now: Int) {
  require ledger.tube(coin).allows(story)

  spec doubts = ledger.period.doubts[Int(coin)]
  spec gained = now - ledger.tube(coin).count_in(story)
  claim every spare in [gained, gained + 1] {
    spare_in(continued(story, spare), doubts) == spare_in(story, doubts)
      and spare_in(continued(story, spare), doubts + [ledger.tube(coin).doubt_count()])
        == spare_in(story, doubts) + spare
  }

  prove ledger.tube(coin).has_doubts(doubts)
  prove story.size == ledger.tube(coin).doubt_count() + 1
  spare_continues(story, doubts, gained)
  spare_continues(story, doubts, gained + 1)
}
