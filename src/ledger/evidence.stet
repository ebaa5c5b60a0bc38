// The events that tell of the tubes' counts, and the rules that all events keep for their ranges.
part of ledger

fn Ledger.start_refill(edit self, refill: Refill) {
  claim succeeds == (old self).may_start_refill()

  if not @is_idle() { fail OutOfTurn {} }
  @refill = refill
}

spec fn Ledger.may_start_refill(self) -> Bool { @is_idle() }

// Takes in the mechanism's report of a refill, or of a stored coin.
fn Ledger.end_refill(edit self, added: Count, is_full: Bool) {
  claim (fails OutOfTurn) == not (old self).may_end_refill()
  claim if succeeds { @has_just_ended_refill(old self) }

  refill = @refill else fail OutOfTurn {}
  @tubes[Int(refill.coin)].refill(added, is_full)
  @period.confirm_storing(added > 0)
  @refill = none
  proof payouts_stay_backed(old self, @current, @tubes)
}

spec fn Ledger.may_end_refill(self) -> Bool { @refill is not none }
spec fn Ledger.has_just_ended_refill(self, was: Ledger) -> Bool { @current == was.current }

// Leaves the movement that was under way in doubt.
fn Ledger.interrupt(edit self) {
  claim succeeds == (old self).may_interrupt()
  claim if succeeds { @has_just_interrupted() }

  if @refill.take() is some(refill) {
    @period.doubt_storing(@tubes[Int(refill.coin)].doubt_count())
    @tubes[Int(refill.coin)].doubt_refill(refill.offered)
  } else {
    edit payout = @current else fail OutOfTurn {}
    coin = payout.falling else fail OutOfTurn {}
    payout.doubt_release(@tubes[Int(coin)].doubt_count())
    @tubes[Int(coin)].doubt_release()
  }

  proof payouts_stay_backed(old self, @current, @tubes)
}

spec fn Ledger.may_interrupt(self) -> Bool { @is_moving() }
spec fn Ledger.has_just_interrupted(self) -> Bool { not @is_moving() }

// Takes in a reading of a tube's sensor, which then has no more to say.
fn Ledger.sense(edit self, coin: Coin, is_low: Bool) {
  claim (fails OutOfTurn) == not (old self).may_sense()
  claim if succeeds { @has_just_sensed(old self, coin) }

  if @is_moving() { fail OutOfTurn {} }
  edit tube = @tubes[Int(coin)]
  tube.narrow(tube.design.counts_if(is_low))
  proof payouts_stay_backed(old self, @current, @tubes)
}

spec fn Ledger.may_sense(self) -> Bool { not @is_moving() }

spec fn Ledger.has_just_sensed(self, was: Ledger, coin: Coin) -> Bool {
  @knows_sensor(coin) and @current == was.current
}

// Starts a tube's range over, since someone has changed its count by hand.
fn Ledger.start_over(edit self, coin: Coin, finding: Finding) {
  claim succeeds == (old self).may_start_over(coin, finding)
  claim if succeeds { @has_just_started_over(old self, coin, finding) }

  is_in_turn = match finding {
    :sensed(_) | :declared(_) => not @is_moving()
    :refilled(_, _) => @refill?.coin == coin
    :empty => @current?.falling == coin
  }

  if not is_in_turn { fail OutOfTurn {} }
  seen = @tube(coin).design.counts_after(finding)
  if seen.low > seen.high { fail Contradiction {} }
  @tubes[Int(coin)].start_over(seen)
  if finding is :refilled(added, _) { @period.confirm_storing(added > 0) }
  @refill = none
  if edit @current is some(payout) { payout.give_up(coin) }
  proof payouts_stay_backed(old self, @current, @tubes)
}

// Any finding that some count fits can be recorded, so it doesn't stop the machine for good.
spec fn Ledger.may_start_over(self, coin: Coin, finding: Finding) -> Bool {
  capacity = @tube(coin).design.capacity
  match finding {
    :empty => @current?.falling == coin
    :sensed(_) => not @is_moving()
    :refilled(added, is_full) => @refill?.coin == coin and (is_full or added < capacity)
    :declared(count) => not @is_moving() and count <= capacity
  }
}

spec fn Ledger.has_just_started_over(self, was: Ledger, coin: Coin, finding: Finding) -> Bool {
  // The tube's range is just what was found. Each count in it goes with each earlier story, so no
  // later evidence about the count can settle an earlier doubt.
  design = was.tube(coin).design
  is_as_found = @tube(coin).range() == design.counts_after(finding)
    and every story: List<Int>, count: Int {
      if was.tube(coin).allows(story) {
        spare = count - was.tube(coin).count_in(story) + design.capacity
        @tube(coin).allows(continued(story, spare)) == @tube(coin).range().has(count)
          and @tube(coin).count_in(continued(story, spare)) == count
      }
    }

  // The change teaches nothing about the tube's earlier doubts, or about any other tube.
  doubts = was.tube(coin).doubt_count()
  teaches_nothing = @tube(coin).is_sealed(doubts)
    and @tube(coin).agrees_with(was.tube(coin), doubts)
    and every other: Coin { other == coin or @tube(other) == was.tube(other) }

  // What was still to come from that tube becomes debt, and the rest of the payout is as it was.
  gives_up_the_tube = if was.current is some(earlier) and @current is some(later) {
    later.paid == earlier.paid and later.doubts == earlier.doubts and every other in Coin.all {
      later.to_release.of(other) == if other == coin { 0 } else { earlier.to_release.of(other) }
    }
  }

  is_as_found and teaches_nothing and gives_up_the_tube
}

// The rest of this file has the rules that `apply` claims of every event.

// The ledger knows which movement is under way, from its intention until its report.
spec fn follows_the_movement(event: Event, after: Ledger) -> Bool {
  if event.is_at_the_office() { return true }
  after.current?.falling == (if event is :releasing(coin) { coin } else { none })
    and after.period.storing == (if event is :storing(coin) { coin } else { none })
    and after.refill == match event {
      :refilling(refill) => some(refill)
      :storing(coin) => some(Refill { coin, offered: 1 })
      else => none
    }
}

// Whether the event is a true report of this tube, if it held `was` coins and now holds `now`. This
// describes the real tubes, and takes nothing from the ledger but the movement that's under way.
spec fn Ledger.is_true_report(self, event: Event, coin: Coin, was: Int, now: Int) -> Bool {
  Design { capacity, low_mark } = @tube(coin).design
  is_falling = @current?.falling == coin
  is_loading = @refill?.coin == coin
  match event {
    :released if is_falling => now == was - 1
    :missed if is_falling => now == was and was == 0
    :interrupted if is_falling => now == was - 1 or now == was
    :interrupted if is_loading => was <= now <= min(was + (@refill?.offered else 0), capacity)
    :refilled(added, is_full) if is_loading =>
      now == was + added and now <= capacity and is_full == (now == capacity)
    :sensed(read, is_low) if read == coin => now == was and is_low == (was <= low_mark)
    :disturbed(found, _) if found == coin => false  // These tubes are never touched by hand.
    else => now == was
  }
}

// A tube's story after the event, if that leaves it with `now` coins.
spec fn Ledger.story_after(self, event: Event, coin: Coin, story: [Int], now: Int) -> [Int] {
  gained = now - @tube(coin).count_in(story)
  match event {
    :interrupted if @current?.falling == coin => continued(story, gained + 1)
    :interrupted if @refill?.coin == coin => continued(story, gained)
    else => story
  }
}

// Whether the event is a true report of all the tubes, for some counts that are in their ranges.
spec fn Ledger.may_be_true(self, event: Event) -> Bool {
  any was: Coins, now: Coins {
    every coin in Coin.all {
      @tube(coin).range().has(was.of(coin))
        and @is_true_report(event, coin, was.of(coin), now.of(coin))
    }
  }
}

// If a tube's range held its real count, it still does after any true report.
spec fn keeps_the_ranges_true(before: Ledger, event: Event, after: Ledger) -> Bool {
  every coin: Coin, was: Int, now: Int {
    if before.tube(coin).range().has(was) and before.is_true_report(event, coin, was, now) {
      after.tube(coin).range().has(now)
    }
  }
}

// Each tube is told just what happened, so it keeps just the stories in which the report is true.
// Only a coin that was taken by hand, and so is missed, fits no story.
spec fn keeps_the_true_stories(before: Ledger, event: Event, after: Ledger) -> Bool {
  every coin: Coin, story: List<Int>, now: Int {
    if event is not :missed and before.tube(coin).allows(story) {
      was = before.tube(coin).count_in(story)
      next = before.story_after(event, coin, story, now)
      (after.tube(coin).allows(next) and after.tube(coin).count_in(next) == now)
        == before.is_true_report(event, coin, was, now)
    }
  }
}

// Each story that a tube allows goes on from one that it allowed before.
spec fn gains_no_story(before: Ledger, after: Ledger) -> Bool {
  every coin: Coin, story: List<Int> {
    if after.tube(coin).allows(story) {
      earlier = before.tube(coin)
      earlier.doubt_count() < story.size and earlier.allows(story[..=earlier.doubt_count()])
    }
  }
}

// Once a change by hand has sealed a tube's doubts, no event teaches anything about them.
spec fn keeps_the_seals(before: Ledger, after: Ledger) -> Bool {
  every coin: Coin, doubts: Size {
    if before.tube(coin).is_sealed(doubts) {
      after.tube(coin).is_sealed(doubts) and after.tube(coin).agrees_with(before.tube(coin), doubts)
    }
  }
}

// Once a sensor has no more to say, only a movement of its tube's coins undoes that.
spec fn keeps_the_readings(before: Ledger, after: Ledger) -> Bool {
  every coin in Coin.all {
    before.is_moving_coins_of(coin) or not before.knows_sensor(coin) or after.knows_sensor(coin)
  }
}
