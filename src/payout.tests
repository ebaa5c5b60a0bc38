import ./tube { Design, Tube }

fn books(confirmed: Int, doubtful: Int, debt: Int) -> Account {
  Account { owed: 500, confirmed, doubtful, debt }
}

test "two doubtful coins are settled together, though nothing says which of them fell" {
  var tubes: Tubes = [Tube(Design { capacity: 9, low_mark: 2 }, 5); 6]
  var payout = Payout(1, Coins { counts: [2, 1, 0, 0, 0, 0] })
  expect payout.account(tubes) == books(0, 0, 500)

  for _ in 0..2 {
    expect payout.next_coin() == :two_euros
    payout.start_release(:two_euros)
    payout.doubt_release(tubes[0].doubt_count())
    tubes[0].doubt_release()
  }

  expect payout.account(tubes) == books(0, 400, 100)
  expect payout.next_coin() == :one_euro
  payout.start_release(:one_euro)
  expect payout.account(tubes) == books(0, 500, 0)
  payout.confirm_release()
  expect payout.account(tubes) == books(100, 400, 0) and payout.next_coin() is none

  tubes[0].narrow(Range { low: 4, high: 9 })
  expect payout.account(tubes) == books(100, 200, 200)
  tubes[0].narrow(Range { low: 0, high: 4 })
  expect payout.account(tubes) == books(300, 0, 200)
}
