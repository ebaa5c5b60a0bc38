import ./tube { Design, Range, Tube }

// Where the money is: in the tubes, in the box, in doubt and waiting.
fn Period.places(self, tubes: Tubes) -> List<Int> {
  books = @takings(tubes)
  [books.tubes, books.box, books.doubtful, books.waiting]
}

fn tubes_with(count: Int) -> Tubes { [Tube(Design { capacity: 9, low_mark: 2 }, count); 6] }

fn Period.cut_while_storing(edit self, edit tubes: Tubes) {
  @start_storing(:two_euros)
  @doubt_storing(tubes[0].doubt_count())
  tubes[0].doubt_refill(1)
}

test "notes go in the box at once, and each coin where the mechanism says" {
  tubes = tubes_with(5)
  var period = Period()
  period.sell(Purchase { price: 730, money: Money.of([1, 5, 2]) })
  expect period.takings(tubes) == Takings {
    sales: 1,
    prices: 730,
    change: 70,
    taken: 800,
    tubes: 0,
    box: 500,
    doubtful: 0,
    waiting: 300,
  }

  period.start_storing(:two_euros)
  expect period.places(tubes) == [0, 500, 200, 100]
  period.confirm_storing(true)
  period.start_storing(:one_euro)
  period.confirm_storing(false)
  expect period.places(tubes) == [200, 600, 0, 0]
}

test "two cut coins are settled together, though nothing says which of them went in" {
  var tubes = tubes_with(5), period = Period()
  period.sell(Purchase { price: 400, money: Money.of([2, 2]) })
  for _ in 0..2 { period.cut_while_storing(edit tubes) }
  expect period.places(tubes) == [0, 0, 400, 0]

  tubes[0].narrow(Range { low: 6, high: 9 })
  expect period.places(tubes) == [200, 0, 200, 0]
  tubes[0].narrow(Range { low: 0, high: 6 })
  expect period.places(tubes) == [200, 200, 0, 0]
}

test "cut coins that the tube had no room for are in the box" {
  room = each(0, 1)
  var tubes = tubes_with(9 - room), period = Period()
  period.sell(Purchase { price: 400, money: Money.of([2, 2]) })
  for _ in 0..2 { period.cut_while_storing(edit tubes) }
  expect period.places(tubes) == [0, 400 - 200 * room, 200 * room, 0]
}
