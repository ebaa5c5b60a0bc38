import ./coins { Money }
import ./tube { Range }

fn after(events: [Event]) -> Ledger {
  var ledger = Ledger(Design { capacity: 9, low_mark: 0 }, 2)
  for event in events { ledger.apply(event) }
  ledger
}

const three_euros: Event = :promised(Coins { counts: [1, 1, 0, 0, 0, 0] }, none)

const one_doubtful_coin: List<Event> = [
  three_euros,
  :releasing(:two_euros),
  :interrupted,
  :releasing(:one_euro),
  :released,
  :closed,
]

test "a payout without a power cut leaves no claim" {
  ledger = after([
    three_euros,
    :releasing(:two_euros),
    :released,
    :releasing(:one_euro),
    :released,
    :closed,
  ])
  expect ledger.claims.is_empty() and ledger.lowest().counts == [1, 1, 2, 2, 2, 2]
}

test "an interrupted release widens the range, and becomes a claim" {
  ledger = after(one_doubtful_coin)
  expect ledger.tube(:two_euros).range() == Range { low: 1, high: 2 }
  expect ledger.claim_accounts()[1] == Account { owed: 300, confirmed: 100, doubtful: 200, debt: 0 }
}

test "a coin that may be in the tube isn't promised" {
  ledger = after(one_doubtful_coin)
  expect ledger.plan(400) == Coins { counts: [1, 1, 2, 0, 0, 0] }
  expect ledger.plan(470) is not none and ledger.plan(475) is none

  both: Event = :promised(Coins { counts: [2, 0, 0, 0, 0, 0] }, none)
  expect after(one_doubtful_coin + [both]) fails OutOfTurn {}
}

test "a doubtful release can't be repeated, and a payout can't be abandoned" {
  expect after([
    three_euros,
    :releasing(:two_euros),
    :interrupted,
    :releasing(:two_euros),
  ]) fails OutOfTurn {}
  expect after([three_euros, :releasing(:two_euros), :releasing(:one_euro)]) fails OutOfTurn {}
  expect after([three_euros, :closed]) fails OutOfTurn {}
  expect after([three_euros, three_euros]) fails OutOfTurn {}
}

test "an old journal's missed coin is replayed as it was written" {
  ledger = after([three_euros, :releasing(:two_euros), :missed])
  expect ledger.tube(:two_euros).range() == Range { low: 1, high: 1 }
  expect ledger.current?.account(ledger.tubes)
    == Account { owed: 300, confirmed: 0, doubtful: 0, debt: 300 }
}

// Claim 1 is left with a doubtful coin of 2.00, and a debt of 1.00.
const doubt_and_debt: List<Event> = [
  three_euros,
  :releasing(:two_euros),
  :interrupted,
  :disturbed(:one_euro, :declared(0)),
  :closed,
]

test "a reimbursement confirms the debt, and a doubt that becomes debt is paid in its turn" {
  var ledger = after(doubt_and_debt + [:reimbursed(1, 100)])
  expect ledger.claim_account(1) == Account { owed: 300, confirmed: 100, doubtful: 200, debt: 0 }

  ledger.apply(:refilling(Refill { coin: :two_euros, offered: 9 }))
  ledger.apply(:refilled(7, true))
  expect ledger.claim_account(1) == Account { owed: 300, confirmed: 100, doubtful: 0, debt: 200 }

  ledger.apply(:reimbursed(1, 200))
  expect ledger.claim_account(1) == Account { owed: 300, confirmed: 300, doubtful: 0, debt: 0 }
}

test "only a slip's whole debt is reimbursed, and only once" {
  wrong: Event = each(:reimbursed(1, 50), :reimbursed(1, 300), :reimbursed(2, 100))
  expect after(doubt_and_debt + [wrong]) fails OutOfTurn {}
  expect after(doubt_and_debt + [:reimbursed(1, 100), :reimbursed(1, 100)]) fails OutOfTurn {}
  expect after([three_euros, :reimbursed(1, 300)]) fails OutOfTurn {}
}

test "a voucher is good once on its slip, and is a new one on another" {
  events = doubt_and_debt + [
    :vouchered(1, 100, 7),
    :refilling(Refill { coin: :two_euros, offered: 9 }),
    :refilled(7, true),
    :promised(Coins { counts: [1, 0, 0, 0, 0, 0] }, none),
    :disturbed(:two_euros, :declared(0)),
    :closed,
  ]
  expect after(events + [:vouchered(1, 200, 7)]) fails OutOfTurn {}

  ledger = after(events + [:vouchered(2, 200, 7), :vouchered(1, 200, 6)])
  expect ledger.claim_accounts().all((_, books) => books.is_paid())
  expect ledger.vouchers == Map.of_pairs([
    (Voucher { slip: 1, number: 7 }, 100),
    (Voucher { slip: 2, number: 7 }, 200),
    (Voucher { slip: 1, number: 6 }, 200),
  ])
}

test "a reimbursement takes the place of the coins that a redemption has yet to release" {
  events = doubt_and_debt + [
    :redeemed(1, Coins { counts: [0, 0, 2, 0, 0, 0] }),
    :releasing(:fifty_cents),
    :reimbursed(1, 50),
    :interrupted,
  ]
  expect after(events + [:releasing(:fifty_cents)]) fails OutOfTurn {}
  expect after(events + [:closed]).claim_account(1)
    == Account { owed: 300, confirmed: 50, doubtful: 250, debt: 0 }
}

// A ticket of 2.00, for three coins of 1.00.
const sale: Event = :sold(Coins { counts: [0, 1, 0, 0, 0, 0] }, none, Purchase {
  price: 200,
  money: Money.of([1, 1, 1]),
})

const change_paid: List<Event> = [sale, :releasing(:one_euro), :released, :closed]

test "a stored coin is booked where the mechanism says, even against the tube's range" {
  ledger = after(
    change_paid + [
      :storing(:one_euro),
      :refilled(1, false),
      :storing(:one_euro),
      :disturbed(:one_euro, :refilled(0, true)),
    ]
  )
  expect ledger.takings(1) is some(Takings { tubes: 100, box: 100, doubtful: 0, waiting: 100, .. })
}

test "staff's own coins stay out of the books, however their refill ends" {
  ending: Event = each(:refilled(1, false), :interrupted, :disturbed(:one_euro, :refilled(0, true)))
  ledger = after(change_paid + [:refilling(Refill { coin: :one_euro, offered: 1 }), ending])
  expect ledger.takings(1) == after(change_paid).takings(1)
}

test "a collected period's doubt is still settled by later evidence" {
  stored: List<Event> = [:storing(:one_euro), :refilled(1, false)]
  var ledger =
    after(change_paid + stored + stored + [:storing(:one_euro), :interrupted, :collected])
  expect ledger.takings(1) is some(Takings { tubes: 200, box: 0, doubtful: 100, .. })

  ledger.apply(:refilling(Refill { coin: :one_euro, offered: 9 }))
  ledger.apply(:refilled(6, true))
  expect ledger.takings(1) is some(Takings { tubes: 200, box: 100, doubtful: 0, .. })
  expect ledger.takings(2) is some(Takings { sales: 0, taken: 0, .. })
  expect ledger.takings(0) is none and ledger.takings(3) is none
}

test "coins are stored after the change, and before the next sale or collection" {
  expect after([sale, :storing(:one_euro)]) fails OutOfTurn {}
  expect after(change_paid + [:storing(:two_euros)]) fails OutOfTurn {}
  expect after(change_paid + [sale]) fails OutOfTurn {}
  expect after(change_paid + [:collected]) fails OutOfTurn {}
}
