// The two ways to pay a slip's debt, and the rules that all events keep for slips.
part of ledger

// Takes up a slip's payout again, to pay its debt with `plan`.
fn Ledger.redeem(edit self, slip: Size, plan: Coins) {
  claim succeeds == (old self).may_redeem(slip, plan)
  claim if succeeds { @has_just_redeemed(old self, slip) }

  if not @is_idle() or not plan.fits_in(@lowest()) { fail OutOfTurn {} }
  payout = @claims.get(slip) else fail OutOfTurn {}
  if plan.cents() != payout.account(@tubes).debt { fail OutOfTurn {} }
  @current = payout.reopened(plan, @tubes)
}

// A slip is redeemed for just what its customer certainly hasn't had.
spec fn Ledger.may_redeem(self, slip: Size, plan: Coins) -> Bool {
  @is_idle() and plan.fits_in(@lowest()) and @claim_account(slip)?.debt == plan.cents()
}

// It's that slip's own payout that goes on, with the books that it had.
spec fn Ledger.has_just_redeemed(self, was: Ledger, slip: Size) -> Bool {
  @current is some(payout)
    and payout.number == slip
    and payout.account(@tubes) == was.claim_account(slip)
    and @claims.get(slip) is some(closed)
    and payout.paid == closed.paid
    and payout.doubts == closed.doubts
}

fn Ledger.reimburse(edit self, paid: Reimbursement) {
  claim succeeds == (old self).may_reimburse(paid)
  claim if succeeds { @has_just_reimbursed(old self, paid) }

  Reimbursement { slip, cents, voucher } = paid
  if @claim_account(slip)?.debt != cents { fail OutOfTurn {} }
  if @cents_for_voucher(slip, voucher) is not none { fail OutOfTurn {} }
  if voucher is some(number) { @vouchers[Voucher { slip, number }] = cents }
  if edit @current is some(payout) and payout.number == slip {
    payout.reimburse(@tubes)
  } else {
    @claims[slip].reimburse(@tubes)
  }
}

// A slip is reimbursed for just its debt, whatever the machine was doing, and once for a voucher.
spec fn Ledger.may_reimburse(self, paid: Reimbursement) -> Bool {
  @claim_account(paid.slip)?.debt == paid.cents
    and @cents_for_voucher(paid.slip, paid.voucher) is none
}

spec fn Ledger.has_just_reimbursed(self, was: Ledger, paid: Reimbursement) -> Bool {
  // The debt becomes confirmed.
  is_confirmed = was.claim_account(paid.slip) is some(books)
    and @claim_account(paid.slip)
      == Account { ..books, confirmed: books.confirmed + paid.cents, debt: 0 }

  // The slip keeps its doubts, and no coin is left to be released for it.
  has_just_its_doubts = if was.current?.number == paid.slip {
    @current?.doubts == was.current?.doubts and @current?.to_release.size() == 0
  } else {
    @claims.get(paid.slip)?.doubts == was.claims.get(paid.slip)?.doubts and @current == was.current
  }

  // Nothing else changes, so a movement that was under way still is.
  keeps_the_rest = identical(@tubes, was.tubes)
    and @period == was.period
    and @refill == was.refill
    and @current?.falling == was.current?.falling
    and every other: Int {
      other == paid.slip or @claims.get(other) == was.claims.get(other)
    }

  is_confirmed and has_just_its_doubts and keeps_the_rest
}

// The rest of this file has the rules that `apply` claims of every event.

// No slip is ever forgotten, and its books change only by evidence, or by its own redemption or
// reimbursement.
spec fn keeps_every_slip(before: Ledger, event: Event, after: Ledger) -> Bool {
  every slip, payout in before.claims {
    is_being_paid =
      (event is :closed and before.current?.number == slip) or event.reimbursement()?.slip == slip
    after.claims.get(slip) == payout or (is_being_paid and after.claims.has(slip))
  }
}

// A voucher is remembered from its own reimbursement on, for good. Nothing else uses one up.
spec fn keeps_every_voucher(before: Ledger, event: Event, after: Ledger) -> Bool {
  every voucher: Voucher {
    if event.reimbursement() is some(paid)
        and paid.slip == voucher.slip
        and paid.voucher == voucher.number {
      after.vouchers.get(voucher) == paid.cents
    } else {
      after.vouchers.get(voucher) == before.vouchers.get(voucher)
    }
  }
}
