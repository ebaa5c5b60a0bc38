// The text that the program prints.
import ./cash { Takings }
import ./coins { Coin, Coins, euros }
import ./ledger { Ledger, Sale }
import ./payout { Account }
import ./simulator { World }
import ./tube { Range }

fn range(counts: Range) -> Text {
  if counts.low == counts.high { "{counts.low}" } else { "{counts.low} to {counts.high}" }
}

pub fn refill(ledger: Ledger, coin: Coin, added: Int) -> Text {
  "tube {euros(coin.cents)}: added {added}, now {range(ledger.tube(coin).range())}\n"
}

pub fn declaration(ledger: Ledger, coin: Coin) -> Text {
  "tube {euros(coin.cents)}: declared, now {range(ledger.tube(coin).range())}\n"
}

fn books(account: Account) -> Text {
  "owed {euros(account.owed)} = confirmed {euros(account.confirmed)}"
    + " + doubtful {euros(account.doubtful)} + debt {euros(account.debt)}"
}

pub fn quote(plan: Coins) -> Text {
  var text = "can pay {euros(plan.cents())}\n"
  for coin in Coin.all {
    if plan.of(coin) > 0 { text.add("  {plan.of(coin)} x {euros(coin.cents)}\n") }
  }

  text
}

pub fn repeated_sale(sale: Sale) -> Text {
  "sale {sale.number} was payout {sale.payout}, so nothing more is paid\n"
}

pub fn repeated_voucher(voucher: Int) -> Text { "voucher {voucher} was already recorded\n" }

// What the customer is given at the end of a payout: a receipt, or else a claim slip.
pub fn outcome(number: Int, account: Account) -> Text {
  claim if account.confirmed < account.owed { result.starts_with("======== CLAIM SLIP {number} ") }

  if account.is_paid() {
    return "payout {number}: {euros(account.owed)} paid in full\n"
  }

  """
    ======== CLAIM SLIP {number} ========
    Change owed     {euros(account.owed).pad_start(14)}
    Confirmed paid  {euros(account.confirmed).pad_start(14)}
    Doubtful        {euros(account.doubtful).pad_start(14)}
    Still due       {euros(account.debt).pad_start(14)}
    Your change was interrupted.
    Please keep this slip.

    """
}

pub fn claim_line(number: Int, account: Account) -> Text {
  state = if account.doubtful > 0 { "open" } else { "settled" }
  "claim {number} is {state}: {books(account)}\n"
}

pub fn claims(ledger: Ledger) -> Text {
  var text = ""
  for number, account in ledger.claim_accounts() { text.add(claim_line(number, account)) }
  text
}

// Describes the machine as its next start will find it, with any movement in doubt.
pub fn status(take saved: Ledger) -> Text {
  ledger = saved.at_next_start()
  var text = ""
  for coin in Coin.all {
    text.add("tube {euros(coin.cents)}: {range(ledger.tube(coin).range())}\n")
  }

  if ledger.current is some(payout) {
    text.add("payout {payout.number} is unfinished: {books(payout.account(ledger.tubes))}\n")
  }

  text
}

pub fn period(number: Int, takings: Takings) -> Text {
  Takings { sales, prices, change, taken, tubes, box, doubtful, waiting } = takings
  "period {number}: sales {sales}, prices {euros(prices)}, change {euros(change)}\n"
    + "taken {euros(taken)} = tubes {euros(tubes)} + box {euros(box)}"
    + " + doubtful {euros(doubtful)} + waiting {euros(waiting)}\n"
}

pub fn world(world: World) -> Text {
  var text = ""
  for coin in Coin.all {
    text.add("tube {euros(coin.cents)}: holds {world.tubes.of(coin)}, ")
    text.add("dropped {world.tray[Int(coin)]}\n")
  }

  text + "tray: {euros(Coin.all.sum(coin => coin.cents * world.tray[Int(coin)]))}\n"
}
