// The requests that the machine turns down, with nothing done.
import ./coins { Count, euros }
import ./ledger { Ledger }

pub type Refusal =
  | no_exact_change(cents: Size)
  | short_money(cents: Size)
  | no_claim(Int)
  | claim_is_open(Int)
  | nothing_due(Int)
  | not_the_debt(slip: Int, debt: Int)
  | other_amount(slip: Int, voucher: Size, cents: Int)
  | old_sale(last: Int)
  | over_capacity(capacity: Count)
  | no_period(Int)

pub Refusal is Shown {
  fn text(self) -> LogLine {
    match self {
      :no_exact_change(cents) => "can't promise exact change for {euros(cents)}"
      :short_money(cents) => "the money is {euros(cents)} short"
      :no_claim(slip) => "there's no claim {slip}"
      :claim_is_open(slip) => "claim {slip} is still in doubt"
      :nothing_due(slip) => "nothing is due on claim {slip}"
      :not_the_debt(slip, debt) => "the debt on claim {slip} is {euros(debt)}"
      :other_amount(slip, voucher, cents) =>
        "voucher {voucher} on claim {slip} is for {euros(cents)}"
      :old_sale(last) => "a new sale needs a number above {last}"
      :over_capacity(capacity) => "a tube can't hold more than {capacity}"
      :no_period(number) => "period {number} hasn't begun"
    }
  }
}

// Returns the debt on a slip, and refuses if there's none.
pub fn debt_on(ledger: Ledger, slip: Int) -> Int {
  account = ledger.claim_account(slip) else fail Refusal.no_claim(slip)
  if account.debt == 0 {
    fail if account.doubtful > 0 { Refusal.claim_is_open(slip) } else { Refusal.nothing_due(slip) }
  }

  account.debt
}
