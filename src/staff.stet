// Records what staff say they've done. The machine stays off, so no coin moves and no sensor is
// read.
import server/wal
import ./coins { Coin }
import ./journal { Journal }
import ./ledger { Reimbursement }
import ./mechanism { Mechanism }
import ./payout { Account }
import ./refusal { Refusal, debt_on }
import ./tube { Range }

// Takes the word of staff that they've changed a tube by hand, and left `count` coins in it.
pub fn declare(edit journal: Journal, coin: Coin, count: Int) {
  require count >= 0
  claim never uses Mechanism

  // It records the count that it was given, and no evidence.
  claim before Journal.record(_, event) {
    event is :interrupted
      or (event is :disturbed(changed, :declared(declared))
        and changed == coin
        and declared == count)
  }

  // A count that the tube can hold becomes its range, whatever the last run left unfinished.
  spec was = old journal.ledger
  claim if count > was.tube(coin).design.capacity {
    fails Refusal and Journal.record never called
  } else {
    succeeds or wal.BlockingLog.append failed _
  }

  claim if succeeds {
    journal.ledger.tube(coin).range() == Range { low: count, high: count }
  }

  capacity = journal.ledger.tube(coin).design.capacity
  if count > capacity { fail Refusal.over_capacity(capacity) }

  // A movement that the last run left came before the change, so its doubt has to come first.
  if journal.ledger.is_moving() { journal.record(:interrupted) }
  journal.record(:disturbed(coin, :declared(count)))
}

pub type Reimbursed = recorded | repeated

// Records that the ticket office pays the debt on a slip, unless its voucher has been recorded
// already. Whatever the last run left unfinished is left for the next start.
pub fn reimburse(edit journal: Journal, slip: Int, cents: Size, voucher: Size?) -> Reimbursed {
  claim never uses Mechanism

  // It's one record, and the caller is told that it's recorded only once that's on disk.
  claim before Journal.record(_, event) {
    event.reimbursement() is some(paid)
      and paid.slip == slip
      and paid.cents == cents
      and paid.voucher == voucher
  }

  claim Journal.record.calls.size <= 1
  claim if succeeds and result is :recorded { wal.BlockingLog.append returned _ }

  // A clerk who's told to pay has this slip, amount and voucher in the books.
  claim if succeeds and voucher is not none {
    journal.ledger.cents_for_voucher(slip, voucher) == cents
  }

  // A voucher that's in the books is never recorded again, and is good for just its own amount.
  // Otherwise the whole of a slip's debt is accepted, whatever the last run left unfinished, and
  // nothing else is.
  spec was = old journal.ledger
  claim if was.cents_for_voucher(slip, voucher) is some(earlier) {
    Journal.record never called
      and identical(journal.ledger, was)
      and if earlier == cents { succeeds and result is :repeated } else { fails Refusal }
  } else if was.claim_account(slip)?.debt == cents and cents > 0 {
    if succeeds { result is :recorded } else { wal.BlockingLog.append failed _ }
  } else {
    fails Refusal and Journal.record never called
  }

  claim if succeeds and result is :recorded {
    was.claim_account(slip) is some(books)
      and journal.ledger.claim_account(slip)
        == Account { ..books, confirmed: books.confirmed + cents, debt: 0 }
  }

  // It changes no other slip's books, no tube and no period's books.
  claim every other: Int {
    other == slip or journal.ledger.claim_account(other) == was.claim_account(other)
  }

  claim identical(journal.ledger.tubes, was.tubes)
  claim journal.ledger.period == was.period and journal.ledger.past_periods == was.past_periods

  if voucher is some(given) and journal.ledger.cents_for_voucher(slip, given) is some(earlier) {
    if cents != earlier { fail Refusal.other_amount(slip, given, earlier) }
    return :repeated
  }

  debt = debt_on(journal.ledger, slip)
  if cents != debt { fail Refusal.not_the_debt(slip, debt) }
  journal.record(Reimbursement { slip, cents, voucher }.event())
  :recorded
}
