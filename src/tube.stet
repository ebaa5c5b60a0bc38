// What the controller knows about the contents of one tube.
//
// A doubt is a release or a refill that a power cut interrupted, or a change that someone made by
// hand. The controller assumes the worst of each: that the coin fell, that no coins went in, or
// that a whole tubeful was taken. That gives the tube's `floor`, and the tube really holds the
// floor plus some *spare* coins, which the doubts left in it.
//
// Evidence is about the whole tube, so it limits the total of the spare coins, and not any one
// doubt's share. The tube therefore keeps a running total after each doubt. What a doubt
// left behind is the difference of two totals. Doubts are known by their positions, from 0.
part proofs/tube

import bytes { Bytes }
import ./coins { Count, tube_count }

// The numbers from `low` to `high`, both included.
pub data Range { low: Int, high: Int }

pub fn Range.has(self, number: Int) -> Bool { @low <= number <= @high }

// The sensor reads low when the tube holds `low_mark` coins or fewer.
pub data Design { capacity: Count, low_mark: Count }
  where low_mark < capacity, "the low mark has to be below the capacity"

// The counts that agree with a reading of the sensor.
pub fn Design.counts_if(self, is_low: Bool) -> Range {
  claim every count in 0..=@capacity { result.has(count) == (is_low == (count <= @low_mark)) }

  if is_low {
    Range { low: 0, high: @low_mark }
  } else {
    Range { low: @low_mark + 1, high: @capacity }
  }
}

// How a change by hand came to light. All but the last are reports of the mechanism that showed the
// tube's range to be false.
pub type Finding =
  | sensed(is_low: Bool)
  | refilled(added: Count, is_full: Bool)
  | empty
  | declared(Count)  // Staff say that they've left this many coins.

// The counts that agree with the finding, if nothing else is known.
pub fn Design.counts_after(self, finding: Finding) -> Range {
  claim every count: Int {
    result.has(count)
      == (0 <= count <= @capacity and match finding {
        :sensed(is_low) => is_low == (count <= @low_mark)
        :refilled(added, is_full) => if is_full {
          count == @capacity
        } else {
          added <= count < @capacity
        }
        :empty => count == 0
        :declared(declared) => count == declared
      })
  }

  match finding {
    :sensed(is_low) => @counts_if(is_low)
    :refilled(_, true) => Range { low: @capacity, high: @capacity }
    :refilled(added, false) => Range { low: added, high: @capacity - 1 }
    :empty => Range { low: 0, high: 0 }
    :declared(count) => Range { low: count, high: min(count, @capacity) }
  }
}

// The evidence can't be true of any count in the tube's range.
pub data Contradiction {}

// The spare coins from the doubts so far. There could have been up to `limit` of them, and the
// evidence leaves from `low` to `high`.
data Total { limit: Size, low: Size, high: Size }

// `totals[n]` covers the first n doubts.
pub type Tube { pub readonly design: Design, floor: Int, totals: List<Total> }
  claim @totals.size >= 1 and @totals[0] == Total { limit: 0, low: 0, high: 0 }
  claim every total in @totals { total.low <= total.high }
  claim every i in 1..@totals.size {
    0 <= @totals[i].low - @totals[i - 1].low <= @totals[i].limit - @totals[i - 1].limit
      and 0 <= @totals[i].high - @totals[i - 1].high <= @totals[i].limit - @totals[i - 1].limit
  }

  claim 0 <= @floor + @totals[@totals.size - 1].low
  claim @floor + @totals[@totals.size - 1].high <= @design.capacity

pub Tube is Bytes

// A machine's tubes, in the order of Coin's cases.
pub type Tubes = [Tube; tube_count]

// A *story* is one way that the doubts may really have gone: the true total of spare coins after
// each. The claims below say that a tube allows exactly the stories that fit all its evidence.
pub spec fn Tube.allows(self, story: [Int]) -> Bool {
  story.size == @totals.size
    and (every i in 0..story.size { @totals[i].low <= story[i] <= @totals[i].high })
    and every i in 1..story.size {
      0 <= story[i] - story[i - 1] <= @totals[i].limit - @totals[i - 1].limit
    }
}

pub spec fn Tube.count_in(self, story: [Int]) -> Int { @floor + (story.last() else 0) }

// The story goes on with one more doubt, which left `spare` coins.
pub spec fn continued(story: [Int], spare: Int) -> [Int] { story + [(story.last() else 0) + spare] }

// The spare coins that these doubts left, in the story.
pub spec fn spare_in(story: [Int], doubts: [Int]) -> Int {
  doubts.sum(doubt => (story.get(doubt + 1) else 0) - (story.get(doubt) else 0))
}

// The story as far as the first `doubts`, after which the total rises only when it must.
spec fn Tube.slowest_after(self, story: [Int], doubts: Int) -> [Int] {
  start = story.get(doubts) else 0
  range_list(0, @totals.size).map(i => {
    if i <= doubts { story.get(i) else 0 } else { max(@totals[i].low, start) }
  })
}

// The same, but the total then rises whenever it may.
spec fn Tube.fastest_after(self, story: [Int], doubts: Int) -> [Int] {
  start = (story.get(doubts) else 0) - (@totals.get(doubts)?.limit else 0)
  range_list(0, @totals.size).map(i => {
    if i <= doubts { story.get(i) else 0 } else { min(@totals[i].high, start + @totals[i].limit) }
  })
}

// The story in which these doubts left the fewest coins, and the others as many as they then could.
pub spec fn Tube.leanest_story(self, doubts: [Int]) -> [Int] {
  last = doubts.last() else return @totals.map(total => Int(total.high))
  @fastest_after(@slowest_after(@leanest_story(doubts[..doubts.size - 1]), last), last + 1)
}

// The story in which they left the most, and the others as few as they then could.
pub spec fn Tube.richest_story(self, doubts: [Int]) -> [Int] {
  last = doubts.last() else return @totals.map(total => Int(total.low))
  @slowest_after(@fastest_after(@richest_story(doubts[..doubts.size - 1]), last), last + 1)
}

// Whether nothing that's learned of the count can bear on the first `doubts`, because the next one
// could have led from any total before it to any total after it.
pub spec fn Tube.is_sealed(self, doubts: Size) -> Bool {
  doubts < @doubt_count()
    and @totals[doubts].high <= @totals[doubts + 1].low
    and @totals[doubts + 1].high - @totals[doubts].low
      <= @totals[doubts + 1].limit - @totals[doubts].limit
}

// Whether it has all the doubts that `earlier` has, and knows at least as much about each.
pub spec fn Tube.refines(self, earlier: Tube) -> Bool {
  earlier.totals.size <= @totals.size and every i, total in earlier.totals {
    @totals[i].limit == total.limit
      and total.low <= @totals[i].low
      and @totals[i].high <= total.high
  }
}

// Whether the two know just the same of their first `doubts`.
pub spec fn Tube.agrees_with(self, other: Tube, doubts: Size) -> Bool {
  doubts <= min(@doubt_count(), other.doubt_count())
    and every i in 0..=doubts { @totals[i] == other.totals[i] }
}

pub fn Tube.new(design: Design, count: Count) -> Tube {
  require count <= design.capacity
  claim result.range() == Range { low: count, high: count }
  claim result.allows([0])

  Tube { design, floor: count, totals: [Total { limit: 0, low: 0, high: 0 }] }
}

pub fn Tube.doubt_count(self) -> Size { @totals.size - 1 }

fn Tube.latest(self) -> Total { @totals[@totals.size - 1] }

// The lowest and the highest count that the tube may hold.
pub fn Tube.range(self) -> Range {
  claim 0 <= result.low <= result.high <= @design.capacity
  claim every story: List<Int> {
    if @allows(story) { result.has(@count_in(story)) }
  }

  Range { low: @floor + @latest().low, high: @floor + @latest().high }
}

// Whether these are the positions of some of the tube's doubts, in order.
pub fn Tube.has_doubts(self, doubts: [Int]) -> Bool {
  doubts.all(doubt => 0 <= doubt < @doubt_count())
    and every i in 1..doubts.size { doubts[i - 1] < doubts[i] }
}

// How many spare coins these doubts left between them. That can be known when no one doubt's share
// is, so it isn't the sum of their own ranges.
pub fn Tube.spare_from(self, doubts: [Int]) -> Range {
  require @has_doubts(doubts)
  claim never panics
  claim terminates
  claim 0 <= result.low <= result.high
  claim every story: List<Int> {
    if @allows(story) { result.has(spare_in(story, doubts)) }
  }

  // It's no wider than it has to be, since an allowed story reaches each end.
  claim @allows(@leanest_story(doubts)) and spare_in(@leanest_story(doubts), doubts) == result.low
  claim @allows(@richest_story(doubts)) and spare_in(@richest_story(doubts), doubts) == result.high

  // Each total is made up of two shares: these doubts', and all the others'.
  var these = Range { low: 0, high: 0 }, others = Range { low: 0, high: 0 }, from = 0
  for done, doubt in doubts {
    invariant @has_shares(doubts[..done], from, these, others)

    proof shares_grow(self, doubts[..done + 1], from, these, others)
    others = grown(others, these, @totals[from], @totals[doubt])
    these = grown(these, others, @totals[doubt], @totals[doubt + 1])
    from = doubt + 1
  }

  these
}

// The range of one share of the spare coins, after a run of doubts that add to it alone. They take
// the total from `before` to `after`, while the `rest` of it stays as it is.
fn grown(share: Range, rest: Range, before: Total, after: Total) -> Range {
  Range {
    low: max(share.low, after.low - rest.high),
    high: min(share.high + after.limit - before.limit, after.high - rest.low),
  }
}

// Notes that one coin has certainly left.
pub fn Tube.release(edit self) {
  require @range().low >= 1
  claim every story: List<Int> {
    @allows(story) == (old self).allows(story)
      and @count_in(story) == (old self).count_in(story) - 1
  }

  @floor -= 1
}

// Notes that one coin may have left.
pub fn Tube.doubt_release(edit self) {
  require @range().low >= 1
  claim every story: List<Int>, stayed: Int {
    if (old self).allows(story) {
      @allows(continued(story, stayed)) == (0 <= stayed <= 1)
        and @count_in(continued(story, stayed)) == (old self).count_in(story) - 1 + stayed
    }
  }

  Total { limit, low, high } = @latest()
  @floor -= 1
  @totals.push(Total { limit: limit + 1, low, high: high + 1 })
}

// Notes that `added` coins went in, and whether they filled the tube.
pub fn Tube.refill(edit self, added: Count, is_full: Bool) {
  claim if fails { self == old self }
  claim every story: List<Int> {
    count = (old self).count_in(story) + added
    fits = (old self).allows(story)
      and count <= @design.capacity
      and is_full == (count == @design.capacity)
    if fails { not fits } else { @allows(story) == fits and @count_in(story) == count }
  }

  room = @design.capacity - added
  @narrow(if is_full { Range { low: room, high: room } } else { Range { low: 0, high: room - 1 } })
  @floor += added
}

// Notes that any number of coins up to `offered` may have gone in.
pub fn Tube.doubt_refill(edit self, offered: Count) {
  claim every story: List<Int>, added: Int {
    if (old self).allows(story) {
      count = (old self).count_in(story) + added
      @allows(continued(story, added)) == (0 <= added <= offered and count <= @design.capacity)
        and @count_in(continued(story, added)) == count
    }
  }

  Total { limit, low, high } = @latest()
  @totals.push(Total {
    limit: limit + offered,
    low,
    high: min(high + offered, @design.capacity - @floor),
  })
}

// Notes that someone has taken or added any number of coins, and that the count is now in `seen`.
pub fn Tube.start_over(edit self, seen: Range) {
  require 0 <= seen.low <= seen.high <= @design.capacity

  // Every earlier story goes with every such count, so nothing that's learned of the count from now
  // on says anything about an earlier doubt.
  claim every story: List<Int>, count: Int {
    if (old self).allows(story) {
      next = continued(story, count - (old self).count_in(story) + @design.capacity)
      @allows(next) == seen.has(count) and @count_in(next) == count
    }
  }

  claim @range() == seen
  claim @is_sealed((old self).doubt_count())

  limit = @latest().limit + 2 * @design.capacity
  @floor -= @design.capacity
  @totals.push(Total { limit, low: seen.low - @floor, high: seen.high - @floor })
}

// Notes that the tube's count is in `seen`, and works out what that says about each earlier doubt.
pub fn Tube.narrow(edit self, seen: Range) {
  claim if fails { self == old self }
  claim every story: List<Int> {
    fits = (old self).allows(story) and seen.has((old self).count_in(story))
    if fails { not fits } else { @allows(story) == fits }
  }

  claim every doubts: Size {
    if (old self).is_sealed(doubts) { @is_sealed(doubts) and @agrees_with(old self, doubts) }
  } by {
    if (old self).is_sealed(doubts) {
      totals_rise(old self, doubts + 1, (old self).doubt_count())
      prove every i in 0..=doubts {
        (old @totals)[i].high <= (old @totals)[doubts].high
          and (old @totals)[doubts].low - (old @totals)[i].low
            <= (old @totals)[doubts].limit - (old @totals)[i].limit
      }
    }
  }

  claim @floor == old @floor
  claim if succeeds {
    @range().low == max((old self).range().low, seen.low)
      and @range().high == min((old self).range().high, seen.high)
  }

  low = max(@range().low, seen.low)
  high = min(@range().high, seen.high)
  if low > high { fail Contradiction {} }

  // An earlier total is at most the latest one, and falls short of it by at most what the later
  // doubts could have left.
  (fewest, most, limit) = (low - @floor, high - @floor, @latest().limit)
  @totals = @totals.map(total => Total {
    limit: total.limit,
    low: max(total.low, fewest - (limit - total.limit)),
    high: min(total.high, most),
  })
}
