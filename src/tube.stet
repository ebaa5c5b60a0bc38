// What the controller knows about the contents of one tube.
//
// A doubt is a release or a refill that a power cut interrupted, or a change that someone made by
// hand. The controller assumes the worst of each: that the coin fell, that no coins went in, or
// that a whole tubeful was taken. That gives the tube's `floor`, and the tube really holds the
// floor plus some *spare* coins, which the doubts left in it.
//
// Evidence is about the whole tube, so it limits the total of the spare coins, and not any one
// doubt's share. The tube therefore keeps a running total after each doubt. What a doubt
// left behind is the difference of two totals. Doubts are known by their positions, from 0.
import bytes { Bytes }
import ./coins { Count }

// The numbers from `low` to `high`, both included.
pub data Range { low: Int, high: Int }

pub fn Range.has(self, number: Int) -> Bool { @low <= number <= @high }

// The sensor reads low when the tube holds `low_mark` coins or fewer.
pub data Design { capacity: Count, low_mark: Count }
  where low_mark < capacity, "the low mark has to be below the capacity"

// The counts that agree with a reading of the sensor.
pub fn Design.counts_if(self, is_low: Bool) -> Range {
  claim every count in 0..=@capacity { result.has(count) == (is_low == (count <= @low_mark)) }

  if is_low {
    Range { low: 0, high: @low_mark }
  } else {
    Range { low: @low_mark + 1, high: @capacity }
  }
}

// How a change by hand came to light. All but the last are reports of the mechanism that showed the
// tube's range to be false.
pub type Finding =
  | sensed(is_low: Bool)
  | refilled(added: Count, is_full: Bool)
  | empty
  | declared(Count)  // Staff say that they've left this many coins.

// The counts that agree with the finding, if nothing else is known.
pub fn Design.counts_after(self, finding: Finding) -> Range {
  claim every count: Int {
    result.has(count)
      == (0 <= count <= @capacity and match finding {
        :sensed(is_low) => is_low == (count <= @low_mark)
        :refilled(added, is_full) => if is_full {
          count == @capacity
        } else {
          added <= count < @capacity
        }
        :empty => count == 0
        :declared(declared) => count == declared
      })
  }

  match finding {
    :sensed(is_low) => @counts_if(is_low)
    :refilled(_, true) => Range { low: @capacity, high: @capacity }
    :refilled(added, false) => Range { low: added, high: @capacity - 1 }
    :empty => Range { low: 0, high: 0 }
    :declared(count) => Range { low: count, high: min(count, @capacity) }
  }
}

// The evidence can't be true of any count in the tube's range.
pub data Contradiction {}

// The spare coins from the doubts so far. There could have been up to `limit` of them, and the
// evidence leaves from `low` to `high`.
data Total { limit: Size, low: Size, high: Size }

// `totals[n]` covers the first n doubts.
pub type Tube { pub readonly design: Design, floor: Int, totals: List<Total> }
  claim @totals.size >= 1 and @totals[0] == Total { limit: 0, low: 0, high: 0 }
  claim every total in @totals { total.low <= total.high }
  claim every i in 1..@totals.size {
    0 <= @totals[i].low - @totals[i - 1].low <= @totals[i].limit - @totals[i - 1].limit
      and 0 <= @totals[i].high - @totals[i - 1].high <= @totals[i].limit - @totals[i - 1].limit
  }

  claim 0 <= @floor + @totals[@totals.size - 1].low
  claim @floor + @totals[@totals.size - 1].high <= @design.capacity

pub Tube is Bytes

// A *story* is one way that the doubts may really have gone: the true total of spare coins after
// each. The claims below say that a tube allows exactly the stories that fit all its evidence.
pub spec fn Tube.allows(self, story: [Int]) -> Bool {
  story.size == @totals.size
    and (every i in 0..story.size { @totals[i].low <= story[i] <= @totals[i].high })
    and every i in 1..story.size {
      0 <= story[i] - story[i - 1] <= @totals[i].limit - @totals[i - 1].limit
    }
}

pub spec fn Tube.count_in(self, story: [Int]) -> Int { @floor + (story.last() else 0) }

// The story goes on with one more doubt, which left `spare` coins.
pub spec fn continued(story: [Int], spare: Int) -> [Int] { story + [(story.last() else 0) + spare] }

// The spare coins that these doubts left, in the story.
pub spec fn spare_in(story: [Int], doubts: [Int]) -> Int {
  doubts.sum(doubt => (story.get(doubt + 1) else 0) - (story.get(doubt) else 0))
}

// The story as far as the first `doubts`, after which the total rises only when it must.
spec fn Tube.slowest_after(self, story: [Int], doubts: Int) -> [Int] {
  start = story.get(doubts) else 0
  range_list(0, @totals.size).map(i => {
    if i <= doubts { story.get(i) else 0 } else { max(@totals[i].low, start) }
  })
}

// The same, but the total then rises whenever it may.
spec fn Tube.fastest_after(self, story: [Int], doubts: Int) -> [Int] {
  start = (story.get(doubts) else 0) - (@totals.get(doubts)?.limit else 0)
  range_list(0, @totals.size).map(i => {
    if i <= doubts { story.get(i) else 0 } else { min(@totals[i].high, start + @totals[i].limit) }
  })
}

// The story in which these doubts left the fewest coins, and the others as many as they then could.
pub spec fn Tube.leanest_story(self, doubts: [Int]) -> [Int] {
  last = doubts.last() else return @totals.map(total => Int(total.high))
  @fastest_after(@slowest_after(@leanest_story(doubts[..doubts.size - 1]), last), last + 1)
}

// The story in which they left the most, and the others as few as they then could.
pub spec fn Tube.richest_story(self, doubts: [Int]) -> [Int] {
  last = doubts.last() else return @totals.map(total => Int(total.low))
  @slowest_after(@fastest_after(@richest_story(doubts[..doubts.size - 1]), last), last + 1)
}

// Whether nothing that's learned of the count can bear on the first `doubts`, because the next one
// could have led from any total before it to any total after it.
pub spec fn Tube.is_sealed(self, doubts: Size) -> Bool {
  doubts < @doubt_count()
    and @totals[doubts].high <= @totals[doubts + 1].low
    and @totals[doubts + 1].high - @totals[doubts].low
      <= @totals[doubts + 1].limit - @totals[doubts].limit
}

// Whether the two know just the same of their first `doubts`.
pub spec fn Tube.agrees_with(self, other: Tube, doubts: Size) -> Bool {
  doubts <= min(@doubt_count(), other.doubt_count())
    and every i in 0..=doubts { @totals[i] == other.totals[i] }
}

pub fn Tube.new(design: Design, count: Count) -> Tube {
  require count <= design.capacity
  claim result.range() == Range { low: count, high: count }
  claim result.allows([0])

  Tube { design, floor: count, totals: [Total { limit: 0, low: 0, high: 0 }] }
}

pub fn Tube.doubt_count(self) -> Size { @totals.size - 1 }

fn Tube.latest(self) -> Total { @totals[@totals.size - 1] }

// The lowest and the highest count that the tube may hold.
pub fn Tube.range(self) -> Range {
  claim 0 <= result.low <= result.high <= @design.capacity
  claim every story: List<Int> {
    if @allows(story) { result.has(@count_in(story)) }
  }

  Range { low: @floor + @latest().low, high: @floor + @latest().high }
}

// Whether these are the positions of some of the tube's doubts, in order.
pub fn Tube.has_doubts(self, doubts: [Int]) -> Bool {
  (doubts.all(doubt => 0 <= doubt < @doubt_count()))
    and every i in 1..doubts.size { doubts[i - 1] < doubts[i] }
}

// How many spare coins these doubts left between them. That can be known when no one doubt's share
// is, so it isn't the sum of their own ranges.
pub fn Tube.spare_from(self, doubts: [Int]) -> Range {
  require @has_doubts(doubts)
  claim 0 <= result.low <= result.high
  claim every story: List<Int> {
    if @allows(story) { result.has(spare_in(story, doubts)) }
  }

  // It's no wider than it has to be, since an allowed story reaches each end.
  claim @allows(@leanest_story(doubts)) and spare_in(@leanest_story(doubts), doubts) == result.low
  claim @allows(@richest_story(doubts)) and spare_in(@richest_story(doubts), doubts) == result.high

  // Each total is made up of two shares: these doubts', and all the others'.
  var these = Range { low: 0, high: 0 }, others = Range { low: 0, high: 0 }, from = 0
  for done, doubt in doubts {
    invariant from == (if done == 0 { 0 } else { doubts[done - 1] + 1 })
    invariant 0 <= these.low <= these.high
    invariant every story: List<Int> {
      if @allows(story) {
        these.has(spare_in(story, doubts[..done]))
          and others.has(story[from] - spare_in(story, doubts[..done]))
      }
    }

    invariant @is_leanest(
      @leanest_story(doubts[..done]),
      doubts[..done],
      from,
      these.low,
      others.high,
    )
    invariant @is_richest(
      @richest_story(doubts[..done]),
      doubts[..done],
      from,
      these.high,
      others.low,
    )

    proof totals_rise(self, from, doubt)
    prove every story: List<Int> {
      if @allows(story) {
        0 <= story[doubt] - story[from] <= @totals[doubt].limit - @totals[from].limit
      }
    } by {
      if @allows(story) { story_rises(self, story, from, doubt) }
    }

    prove doubts[..done + 1] == doubts[..done] + [doubt]
    proof leanest_step(self, doubts[..done + 1], from, these.low, others.high)
    proof richest_step(self, doubts[..done + 1], from, these.high, others.low)
    others = grown(others, these, @totals[from], @totals[doubt])
    these = grown(these, others, @totals[doubt], @totals[doubt + 1])
    from = doubt + 1
  }

  these
}

// The range of one share of the spare coins, after a run of doubts that add to it alone. They take
// the total from `before` to `after`, while the `rest` of it stays as it is.
fn grown(share: Range, rest: Range, before: Total, after: Total) -> Range {
  Range {
    low: max(share.low, after.low - rest.high),
    high: min(share.high + after.limit - before.limit, after.high - rest.low),
  }
}

// Notes that one coin has certainly left.
pub fn Tube.release(edit self) {
  require @range().low >= 1
  claim every story: List<Int> {
    @allows(story) == (old self).allows(story)
      and @count_in(story) == (old self).count_in(story) - 1
  }

  @floor -= 1
}

// Notes that one coin may have left.
pub fn Tube.doubt_release(edit self) {
  require @range().low >= 1
  claim every story: List<Int>, stayed: Int {
    if (old self).allows(story) {
      @allows(continued(story, stayed)) == (0 <= stayed <= 1)
        and @count_in(continued(story, stayed)) == (old self).count_in(story) - 1 + stayed
    }
  }

  Total { limit, low, high } = @latest()
  @floor -= 1
  @totals.push(Total { limit: limit + 1, low, high: high + 1 })
}

// Notes that `added` coins went in, and whether they filled the tube.
pub fn Tube.refill(edit self, added: Count, is_full: Bool) {
  claim if fails { self == old self }
  claim every story: List<Int> {
    count = (old self).count_in(story) + added
    fits = (old self).allows(story)
      and count <= @design.capacity
      and is_full == (count == @design.capacity)
    if fails { not fits } else { @allows(story) == fits and @count_in(story) == count }
  }

  room = @design.capacity - added
  @narrow(if is_full { Range { low: room, high: room } } else { Range { low: 0, high: room - 1 } })
  @floor += added
}

// Notes that any number of coins up to `offered` may have gone in.
pub fn Tube.doubt_refill(edit self, offered: Count) {
  claim every story: List<Int>, added: Int {
    if (old self).allows(story) {
      count = (old self).count_in(story) + added
      @allows(continued(story, added)) == (0 <= added <= offered and count <= @design.capacity)
        and @count_in(continued(story, added)) == count
    }
  }

  Total { limit, low, high } = @latest()
  @totals.push(Total {
    limit: limit + offered,
    low,
    high: min(high + offered, @design.capacity - @floor),
  })
}

// Notes that someone has taken or added any number of coins, and that the count is now in `seen`.
pub fn Tube.start_over(edit self, seen: Range) {
  require 0 <= seen.low <= seen.high <= @design.capacity

  // Every earlier story goes with every such count, so nothing that's learned of the count from now
  // on says anything about an earlier doubt.
  claim every story: List<Int>, count: Int {
    if (old self).allows(story) {
      next = continued(story, count - (old self).count_in(story) + @design.capacity)
      @allows(next) == seen.has(count) and @count_in(next) == count
    }
  }

  claim @range() == seen
  claim @is_sealed((old self).doubt_count())

  limit = @latest().limit + 2 * @design.capacity
  @floor -= @design.capacity
  @totals.push(Total { limit, low: seen.low - @floor, high: seen.high - @floor })
}

// Notes that the tube's count is in `seen`, and works out what that says about each earlier doubt.
pub fn Tube.narrow(edit self, seen: Range) {
  claim if fails { self == old self }
  claim every story: List<Int> {
    fits = (old self).allows(story) and seen.has((old self).count_in(story))
    if fails { not fits } else { @allows(story) == fits }
  }

  claim every doubts: Size {
    if (old self).is_sealed(doubts) { @is_sealed(doubts) and @agrees_with(old self, doubts) }
  } by {
    if (old self).is_sealed(doubts) {
      totals_rise(old self, doubts + 1, (old self).doubt_count())
      prove every i in 0..=doubts {
        (old @totals)[i].high <= (old @totals)[doubts].high
          and (old @totals)[doubts].low - (old @totals)[i].low
            <= (old @totals)[doubts].limit - (old @totals)[i].limit
      } by {
        totals_rise(old self, i, doubts)
      }
    }
  }

  claim @floor == old @floor
  claim if succeeds {
    @range().low == max((old self).range().low, seen.low)
      and @range().high == min((old self).range().high, seen.high)
  }

  low = max(@range().low, seen.low)
  high = min(@range().high, seen.high)
  if low > high { fail Contradiction {} }

  // An earlier total is at most the latest one, and falls short of it by at most what the later
  // doubts could have left.
  (fewest, most, limit) = (low - @floor, high - @floor, @latest().limit)
  @totals = @totals.map(total => Total {
    limit: total.limit,
    low: max(total.low, fewest - (limit - total.limit)),
    high: min(total.high, most),
  })
}

// A tube's range is no wider than it has to be, since an allowed story reaches each end.
pub proof fn range_is_tight(tube: Tube) {
  spec (lowest, highest) = (tube.richest_story([]), tube.leanest_story([]))
  claim tube.allows(lowest) and tube.count_in(lowest) == tube.range().low
  claim tube.allows(highest) and tube.count_in(highest) == tube.range().high
}

proof fn totals_rise(tube: Tube, from: Size, to: Size) {
  require from <= to <= tube.doubt_count()

  spec room = tube.totals[to].limit - tube.totals[from].limit
  claim 0 <= tube.totals[to].low - tube.totals[from].low <= room
  claim 0 <= tube.totals[to].high - tube.totals[from].high <= room

  if from < to { totals_rise(tube, from, to - 1) }
}

proof fn story_rises(tube: Tube, story: [Int], from: Size, to: Size) {
  require tube.allows(story), from <= to <= tube.doubt_count()
  claim 0 <= story[to] - story[from] <= tube.totals[to].limit - tube.totals[from].limit

  if from < to { story_rises(tube, story, from, to - 1) }
}

spec fn Tube.is_leanest(
  self,
  story: [Int],
  doubts: [Int],
  from: Int,
  these: Int,
  others: Int,
) -> Bool {
  @allows(story)
    and 0 <= from < story.size
    and spare_in(story, doubts) == these
    and story[from] == these + others
    and every i in from..story.size {
      story[i] == min(@totals[i].high, these + others + @totals[i].limit - @totals[from].limit)
    }
}

spec fn Tube.is_richest(
  self,
  story: [Int],
  doubts: [Int],
  from: Int,
  these: Int,
  others: Int,
) -> Bool {
  @allows(story)
    and 0 <= from < story.size
    and spare_in(story, doubts) == these
    and story[from] == these + others
    and every i in from..story.size { story[i] == max(@totals[i].low, these + others) }
}

proof fn leanest_step(tube: Tube, doubts: [Int], from: Int, these: Int, others: Int) {
  require doubts.size > 0

  spec (earlier, doubt) = (doubts[..doubts.size - 1], doubts[doubts.size - 1])

  require from <= doubt < tube.doubt_count(), every each in earlier { 0 <= each < from }
  require tube.is_leanest(tube.leanest_story(earlier), earlier, from, these, others)

  spec rest = min(
    others + tube.totals[doubt].limit - tube.totals[from].limit,
    tube.totals[doubt].high - these,
  )
  claim tube.is_leanest(
    tube.leanest_story(doubts),
    doubts,
    doubt + 1,
    max(these, tube.totals[doubt + 1].low - rest),
    rest,
  )

  story = tube.leanest_story(earlier)
  slow = tube.slowest_after(story, doubt)
  slowest_is_allowed(tube, story, doubt)
  fastest_is_allowed(tube, slow, doubt + 1)
  same_spare(story, tube.fastest_after(slow, doubt + 1), earlier)
}

proof fn richest_step(tube: Tube, doubts: [Int], from: Int, these: Int, others: Int) {
  require doubts.size > 0

  spec (earlier, doubt) = (doubts[..doubts.size - 1], doubts[doubts.size - 1])

  require from <= doubt < tube.doubt_count(), every each in earlier { 0 <= each < from }
  require tube.is_richest(tube.richest_story(earlier), earlier, from, these, others)

  spec rest = max(others, tube.totals[doubt].low - these)
  spec room = tube.totals[doubt + 1].limit - tube.totals[doubt].limit
  claim tube.is_richest(
    tube.richest_story(doubts),
    doubts,
    doubt + 1,
    min(these + room, tube.totals[doubt + 1].high - rest),
    rest,
  )

  story = tube.richest_story(earlier)
  fast = tube.fastest_after(story, doubt)
  fastest_is_allowed(tube, story, doubt)
  slowest_is_allowed(tube, fast, doubt + 1)
  same_spare(story, tube.slowest_after(fast, doubt + 1), earlier)
}

proof fn slowest_is_allowed(tube: Tube, story: [Int], from: Int) {
  require tube.allows(story), 0 <= from < story.size

  spec next = tube.slowest_after(story, from)
  claim next.size == story.size
  claim every i in 0..=from { next[i] == story[i] }
  claim every i in from..story.size { next[i] == max(tube.totals[i].low, story[from]) }
  claim tube.allows(next)

  prove every i in from..story.size { story[from] <= story[i] } by {
    story_rises(tube, story, from, i)
  }
}

proof fn fastest_is_allowed(tube: Tube, story: [Int], from: Int) {
  require tube.allows(story), 0 <= from < story.size

  spec next = tube.fastest_after(story, from)
  spec start = story[from] - tube.totals[from].limit
  claim next.size == story.size
  claim every i in 0..=from { next[i] == story[i] }
  claim every i in from..story.size {
    next[i] == min(tube.totals[i].high, start + tube.totals[i].limit)
  }

  claim tube.allows(next)

  prove every i in from..story.size { story[i] <= start + tube.totals[i].limit } by {
    story_rises(tube, story, from, i)
  }
}

proof fn same_spare(one: [Int], other: [Int], doubts: [Int]) {
  require every doubt in doubts {
    one.get(doubt) == other.get(doubt) and one.get(doubt + 1) == other.get(doubt + 1)
  }

  claim spare_in(one, doubts) == spare_in(other, doubts)
}
