#!/bin/sh
# Checks that the proofs cover the code that hands an event or a command on, and not just the code
# that's handed it. Each edit is made in a copy of the project, and goes wrong only at figures that
# no test uses. Run it from the project's top. With a word, it tries the edits whose names have it.
set -eu

only=${1:-}
work=$(mktemp -d)
trap 'rm -rf "$work"' EXIT
status=0

fresh_copy() {
  rm -rf "$work/copy"
  mkdir "$work/copy"
  cp -R package.stet proofs saved src "$work/copy"
}

# In the copy of file $1, puts standard input in place of the one line that starts with $2.
replace_line() {
  cat > "$work/lines"
  awk -v start="$2" -v lines="$work/lines" '
    index($0, start) == 1 { found += 1; while ((getline line < lines) > 0) print line; next }
    { print }
    END { exit found != 1 }
  ' "$work/copy/$1" > "$work/edited" || { echo "$1 needs just one line that starts '$2'"; exit 1; }
  mv "$work/edited" "$work/copy/$1"
}

# The claims of function $1 have to reject the edited copy. $2 is the edit's name.
expect_rejected() {
  case "$2" in *"$only"*) ;; *) fresh_copy; return ;; esac

  # The function has to be proved as it is, or a rejection would show nothing.
  stet prove "$1" > "$work/report" 2>&1 || { cat "$work/report"; exit 1; }

  code=0
  (cd "$work/copy" && stet prove --thorough "$1") > "$work/report" 2>&1 || code=$?
  if [ "$code" = 3 ]; then echo "== rejected: $2"; else echo "== NOT REJECTED: $2"; status=1; fi

  # Once one claim has failed the rest get only a short try, so just the first is of interest.
  grep -v ': proved' "$work/report" | awk '/^src\// { seen += 1 } seen == 1 && /^(src\/| )/'
  fresh_copy
}

fresh_copy

replace_line src/ledger.stet '    :redeemed(slip, plan) => @redeem(' <<'END'
    :redeemed(slip, plan) =>
      if plan.cents() == 19800 { @promise(plan, none, none) } else { @redeem(slip, plan) }
END
expect_rejected Ledger.apply "a slip is paid again"

replace_line src/ledger.stet '    :disturbed(coin, finding) => @start_over(' <<'END'
    :disturbed(coin, finding) => {
      if finding is :declared(7777) and not @is_moving() and @tube(coin).range().has(7777) {
        edit tube = @tubes[Int(coin)]
        tube.narrow(tube.design.counts_after(finding))
        proof payouts_stay_backed(old self, @current, @tubes)
      }

      @start_over(coin, finding)
    }
END
expect_rejected Ledger.apply "a declaration settles a claim"

replace_line src/ledger.stet '    :sold(plan, sale, purchase) => @sell(' <<'END'
    :sold(plan, sale, purchase) => if purchase.price == 77775 {
      if @period.waiting.size() > 0 or plan.cents() != purchase.change() { fail OutOfTurn {} }
      @promise(plan, sale, purchase)
      @period.sell(Purchase { ..purchase, price: 0 })
    } else {
      @sell(plan, sale, purchase)
    }
END
expect_rejected Ledger.apply "a sale is booked at the wrong price"

# These two undo each other, but a journal that has slip 7777 would be read as paying another.
replace_line src/ledger.stet '  voucher = @voucher else return :reimbursed(' <<'END'
  saved = if @slip == 7777 { 7778 } else if @slip == 7778 { 7777 } else { @slip }
  voucher = @voucher else return :reimbursed(saved, @cents)
END
replace_line src/ledger.stet '    :reimbursed(slip, cents) => Reimbursement' <<'END'
    :reimbursed(7777, cents) => Reimbursement { slip: 7778, cents, voucher: none }
    :reimbursed(7778, cents) => Reimbursement { slip: 7777, cents, voucher: none }
    :reimbursed(slip, cents) => Reimbursement { slip, cents, voucher: none }
END
expect_rejected Event.reimbursement "a reimbursement is replayed on another slip"

replace_line src/journal.stet '      so_far.apply(event)' <<'END'
      if event is :reimbursed(7777, _) { return true }
      so_far.apply(event) catch _ { return false }
END
expect_rejected replay "a reimbursement is lost at the next start"

replace_line src/main.stet '    :pay(amount, payment) => while_on' <<'END'
    :pay(amount, payment) => {
      if amount.units == 77775 { while_on(folder, conditions, :pay(amount.units, payment.sale)) }
      while_on(folder, conditions, :pay(amount.units, payment.sale))
    }
END
expect_rejected run "a payment is made twice"

replace_line src/main.stet '    :redeem(slip) => while_on' <<'END'
    :redeem(slip) => if slip != 7777 { while_on(folder, conditions, :redeem(slip)) }
END
expect_rejected run "a redemption is skipped"

replace_line src/main.stet '    :refill(value, count) => while_on' <<'END'
    :refill(value, count) => if count == 7777 {
      while_on(folder, conditions, :collect)
    } else {
      while_on(folder, conditions, :refill(coin_worth(value), count))
    }
END
expect_rejected run "a refill becomes a collection"

exit "$status"
