const design = Design { capacity: 6, low_mark: 2 }

fn exactly(count: Int) -> Range { Range { low: count, high: count } }

fn with_doubts(count: Count, doubts: Int) -> Tube {
  var tube = Tube(design, count)
  for _ in 0..doubts { tube.doubt_release() }
  tube
}

test "the sensor settles a doubt once the range straddles its mark" (is_low: Bool) {
  var tube = with_doubts(5, 1)
  tube.narrow(design.counts_if(false))
  expect tube.range() == Range { low: 4, high: 5 }

  tube.release()
  tube.release()
  tube.narrow(design.counts_if(is_low))
  expect tube.range() == exactly(if is_low { 2 } else { 3 })
  expect tube.spare_from([0]) == exactly(if is_low { 0 } else { 1 })
}

test "one of two coins fell, and nothing says which" {
  var tube = with_doubts(5, 2)
  tube.refill(2, true)
  expect tube.range() == exactly(6) and tube.spare_from([0, 1]) == exactly(1)
  expect tube.spare_from([0]) == Range { low: 0, high: 1 }
  expect tube.spare_from([1]) == Range { low: 0, high: 1 }
}

test "doubts are judged together, even with another between them" {
  var tube = with_doubts(6, 3)
  tube.narrow(exactly(5))
  expect tube.spare_from([0]) == Range { low: 0, high: 1 }
  expect tube.spare_from([2]) == Range { low: 0, high: 1 }
  expect tube.spare_from([0, 2]) == Range { low: 1, high: 2 }
  expect tube.spare_from([0, 1, 2]) == exactly(2) and tube.spare_from([]) == exactly(0)
}

test "evidence that can't be true is refused" {
  var tube = with_doubts(5, 1)
  expect tube.narrow(design.counts_if(true)) fails Contradiction {}
  expect tube.refill(3, true) fails Contradiction {}
  expect tube.refill(2, false) fails Contradiction {}
  expect tube == with_doubts(5, 1)
}

type Few = Int where 0 <= it <= 3

type Step =
  | release
  | doubt_release(fell: Bool)
  | refill(Few)
  | doubt_refill(Few, went_in: Few)
  | sense

// Every span of doubts is added up after every step, which is too slow for hundreds of them.
type Steps = List<Step> where it.size <= 80

// One way that things may have gone, with the coins that each doubt left in the tube.
data World { count: Int, spare: List<Int> = [] }

fn World.after_doubt(self, change: Int, spare: Int) -> World {
  World { count: @count + change, spare: @spare + [spare] }
}

fn span_of(numbers: [Int]) -> Range {
  Range { low: numbers.min() else panic("no worlds"), high: numbers.max() else panic("no worlds") }
}

test "each range is just what the worlds that fit the evidence give" (
  start: Few,
  steps: Steps,
  picks: [Bool; 7],
) {
  var real = start + 3, tube = Tube(design, start + 3)
  var worlds: List<World> = [World { count: real }]
  for step in steps {
    if step is :release | :doubt_release(_) and tube.range().low == 0 { continue }
    if worlds.size > 300 { return }  // Listing them all gets too slow.
    match step {
      :release => {
        real -= 1
        tube.release()
        for edit world in worlds { world.count -= 1 }
      }
      :doubt_release(fell) => {
        if fell { real -= 1 }
        tube.doubt_release()
        worlds = worlds.map(w => w.after_doubt(-1, 0)) + worlds.map(w => w.after_doubt(0, 1))
      }
      :refill(offered) => {
        added = min(offered, 6 - real)
        real += added
        tube.refill(added, real == 6)
        for edit world in worlds { world.count += added }
        worlds.retain(world => world.count <= 6 and (world.count == 6) == (real == 6))
      }
      :doubt_refill(offered, went_in) => {
        real = min(real + min(offered, went_in), 6)
        tube.doubt_refill(offered)
        for world in replace(edit worlds, []) {
          for added in 0..=min(offered, 6 - world.count) {
            worlds.push(world.after_doubt(added, added))
          }
        }
      }
      :sense => {
        tube.narrow(design.counts_if(real <= 2))
        worlds.retain(world => (world.count <= 2) == (real <= 2))
      }
    }

    expect tube.range().has(real)
    expect tube.range() == span_of(worlds.map(world => world.count))
    for to in 0..=tube.doubt_count() {
      for from in 0..=to {
        span = List.filled_by(to - from, n => from + n)
        expect tube.spare_from(span) == span_of(worlds.map(w => w.spare[from..to].sum()))
      }
    }

    picked =
      List.filled_by(tube.doubt_count(), doubt => doubt).filter(doubt => picks[doubt % picks.size])
    expect tube.spare_from(picked) == span_of(worlds.map(w => picked.sum(doubt => w.spare[doubt])))
  }
}
