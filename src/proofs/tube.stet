// The lemmas about a tube's stories.
part of tube

// A tube's range is no wider than it has to be, since an allowed story reaches each end.
pub proof fn range_is_tight(tube: Tube) {
  spec (lowest, highest) = (tube.richest_story([]), tube.leanest_story([]))
  claim tube.allows(lowest) and tube.count_in(lowest) == tube.range().low
  claim tube.allows(highest) and tube.count_in(highest) == tube.range().high
}

// A coin that's known to have stayed is still known to, after more evidence or more doubts.
pub proof fn spare_is_kept(earlier: Tube, doubts: [Int], later: Tube, more: [Int]) {
  require later.refines(earlier), earlier.has_doubts(doubts), later.has_doubts(more)
  require doubts.is_prefix_of(more)
  claim earlier.spare_from(doubts).low <= later.spare_from(more).low

  story = later.leanest_story(more)
  prove later.allows(story) and spare_in(story, more) == later.spare_from(more).low
  prove earlier.allows(story[..earlier.totals.size])
  same_spare(story, story[..earlier.totals.size], doubts)
  prove more == doubts + more[doubts.size..]
  prove spare_in(story, more[doubts.size..]) >= 0
}

// Tubes that agree on their first doubts say the same of any of those, so once they're sealed, none
// of them is ever settled.
pub proof fn spare_is_agreed(one: Tube, other: Tube, first: Size, doubts: [Int]) {
  require one.agrees_with(other, first),
    one.has_doubts(doubts),
    every doubt in doubts { doubt < first }
  claim other.has_doubts(doubts) and one.spare_from(doubts) == other.spare_from(doubts)

  prove other.has_doubts(doubts)
  prove one.allows(one.leanest_story(doubts))
    and one.allows(one.richest_story(doubts))
    and one.spare_from(doubts).low >= 0

  story_carries_over(one, other, first, doubts, one.leanest_story(doubts))
  story_carries_over(one, other, first, doubts, one.richest_story(doubts))
  story_carries_over(other, one, first, doubts, other.leanest_story(doubts))
  story_carries_over(other, one, first, doubts, other.richest_story(doubts))
}

// A new doubt changes nothing that the earlier ones left, and adds just its own share.
pub proof fn spare_continues(story: [Int], doubts: [Int], spare: Int) {
  require story.size >= 1, every doubt in doubts { 0 <= doubt < story.size - 1 }

  spec next = continued(story, spare)
  claim spare_in(next, doubts) == spare_in(story, doubts)
  claim spare_in(next, doubts + [story.size - 1]) == spare_in(story, doubts) + spare
}

proof fn story_carries_over(one: Tube, other: Tube, first: Size, doubts: [Int], story: [Int]) {
  require one.agrees_with(other, first), one.allows(story)
  require other.has_doubts(doubts), every doubt in doubts { doubt < first }
  claim other.spare_from(doubts).low <= spare_in(story, doubts) <= other.spare_from(doubts).high

  prove other.allows(other.slowest_after(story, first))

  same_spare(story, other.slowest_after(story, first), doubts)
}

proof fn totals_rise(tube: Tube, from: Size, to: Size) {
  require from <= to <= tube.doubt_count()

  spec room = tube.totals[to].limit - tube.totals[from].limit
  claim 0 <= tube.totals[to].low - tube.totals[from].low <= room
  claim 0 <= tube.totals[to].high - tube.totals[from].high <= room

  if from < to { totals_rise(tube, from, to - 1) }
}

proof fn story_rises(tube: Tube, story: [Int], from: Size, to: Size) {
  require tube.allows(story), from <= to <= tube.doubt_count()
  claim 0 <= story[to] - story[from] <= tube.totals[to].limit - tube.totals[from].limit

  if from < to { story_rises(tube, story, from, to - 1) }
}

// Whether `these` and `others` are the exact ranges of the two shares, up to the doubt at `from`.
spec fn Tube.has_shares(self, doubts: [Int], from: Int, these: Range, others: Range) -> Bool {
  @is_leanest(@leanest_story(doubts), doubts, from, these.low, others.high)
    and @is_richest(@richest_story(doubts), doubts, from, these.high, others.low)
    and every story: List<Int> {
      if @allows(story) {
        these.low <= spare_in(story, doubts) <= these.high
          and others.low <= story[from] - spare_in(story, doubts) <= others.high
      }
    }
}

// One more turn of the loop in `spare_from`, for the last of these doubts, keeps them exact.
proof fn shares_grow(tube: Tube, doubts: [Int], from: Size, these: Range, others: Range) {
  require doubts.size > 0

  spec (earlier, doubt) = (doubts[..doubts.size - 1], doubts[doubts.size - 1])

  require from <= doubt < tube.doubt_count(), every each in earlier { 0 <= each < from }
  require 0 <= these.low <= these.high <= tube.totals[from].high
  require 0 <= others.low <= others.high <= tube.totals[from].high
  require tube.has_shares(earlier, from, these, others)

  spec rest = grown(others, these, tube.totals[from], tube.totals[doubt])
  spec share = grown(these, rest, tube.totals[doubt], tube.totals[doubt + 1])
  claim tube.has_shares(doubts, doubt + 1, share, rest)
  claim 0 <= share.low <= share.high <= tube.totals[doubt + 1].high
  claim 0 <= rest.low <= rest.high <= tube.totals[doubt + 1].high

  prove every story: List<Int> {
    if tube.allows(story) {
      0 <= story[doubt] - story[from] <= tube.totals[doubt].limit - tube.totals[from].limit
    }
  } by {
    if tube.allows(story) { story_rises(tube, story, from, doubt) }
  }

  leanest_step(tube, doubts, from, these.low, others.high)
  richest_step(tube, doubts, from, these.high, others.low)
}

// Whether the story has these two shares at `from`, and then rises whenever it may.
spec fn Tube.is_leanest(
  self,
  story: [Int],
  doubts: [Int],
  from: Int,
  these: Int,
  others: Int,
) -> Bool {
  @allows(story)
    and 0 <= from < story.size
    and spare_in(story, doubts) == these
    and story[from] == these + others
    and every i in from..story.size {
      story[i] == min(@totals[i].high, these + others + @totals[i].limit - @totals[from].limit)
    }
}

// Whether it has them at `from`, and then rises only when it must.
spec fn Tube.is_richest(
  self,
  story: [Int],
  doubts: [Int],
  from: Int,
  these: Int,
  others: Int,
) -> Bool {
  @allows(story)
    and 0 <= from < story.size
    and spare_in(story, doubts) == these
    and story[from] == these + others
    and every i in from..story.size { story[i] == max(@totals[i].low, these + others) }
}

proof fn leanest_step(tube: Tube, doubts: [Int], from: Int, these: Int, others: Int) {
  require doubts.size > 0

  spec (earlier, doubt) = (doubts[..doubts.size - 1], doubts[doubts.size - 1])

  require from <= doubt < tube.doubt_count(), every each in earlier { 0 <= each < from }
  require tube.is_leanest(tube.leanest_story(earlier), earlier, from, these, others)

  spec rest = min(
    others + tube.totals[doubt].limit - tube.totals[from].limit,
    tube.totals[doubt].high - these,
  )
  claim tube.is_leanest(
    tube.leanest_story(doubts),
    doubts,
    doubt + 1,
    max(these, tube.totals[doubt + 1].low - rest),
    rest,
  )

  story = tube.leanest_story(earlier)
  slow = tube.slowest_after(story, doubt)
  slowest_is_allowed(tube, story, doubt)
  fastest_is_allowed(tube, slow, doubt + 1)
  same_spare(story, tube.fastest_after(slow, doubt + 1), earlier)
}

proof fn richest_step(tube: Tube, doubts: [Int], from: Int, these: Int, others: Int) {
  require doubts.size > 0

  spec (earlier, doubt) = (doubts[..doubts.size - 1], doubts[doubts.size - 1])

  require from <= doubt < tube.doubt_count(), every each in earlier { 0 <= each < from }
  require tube.is_richest(tube.richest_story(earlier), earlier, from, these, others)

  spec rest = max(others, tube.totals[doubt].low - these)
  spec room = tube.totals[doubt + 1].limit - tube.totals[doubt].limit
  claim tube.is_richest(
    tube.richest_story(doubts),
    doubts,
    doubt + 1,
    min(these + room, tube.totals[doubt + 1].high - rest),
    rest,
  )

  story = tube.richest_story(earlier)
  fast = tube.fastest_after(story, doubt)
  fastest_is_allowed(tube, story, doubt)
  slowest_is_allowed(tube, fast, doubt + 1)
  same_spare(story, tube.slowest_after(fast, doubt + 1), earlier)
}

proof fn slowest_is_allowed(tube: Tube, story: [Int], from: Int) {
  require tube.allows(story), 0 <= from < story.size

  spec next = tube.slowest_after(story, from)
  claim next.size == story.size
  claim every i in 0..=from { next[i] == story[i] }
  claim every i in from..story.size { next[i] == max(tube.totals[i].low, story[from]) }
  claim tube.allows(next)
}

proof fn fastest_is_allowed(tube: Tube, story: [Int], from: Int) {
  require tube.allows(story), 0 <= from < story.size

  spec next = tube.fastest_after(story, from)
  spec start = story[from] - tube.totals[from].limit
  claim next.size == story.size
  claim every i in 0..=from { next[i] == story[i] }
  claim every i in from..story.size {
    next[i] == min(tube.totals[i].high, start + tube.totals[i].limit)
  }

  claim tube.allows(next)
}

proof fn same_spare(one: [Int], other: [Int], doubts: [Int]) {
  require every doubt in doubts {
    one.get(doubt) == other.get(doubt) and one.get(doubt + 1) == other.get(doubt + 1)
  }

  claim spare_in(one, doubts) == spare_in(other, doubts)
}
