#!/bin/sh
# Checks that the proofs cover the code that hands an event or a command on, and not just the code
# that's handed it. Each edit is made in a copy of the project, and goes wrong only at figures that
# no test uses. Run it from the project's top. With a word, it tries the edits whose names have it.
set -eu

only=${1:-}
work=$(mktemp -d)
trap 'rm -rf "$work"' EXIT
status=0

fresh_copy() {
  rm -rf "$work/copy"
  mkdir "$work/copy"
  cp -R package.stet proofs saved src "$work/copy"
}

# Takes the edit's name, the function and the file that it's in, and the start of the line that it
# replaces. The new lines are on standard input.
try_edit() {
  case "$1" in *"$only"*) ;; *) return ;; esac
  fresh_copy
  cat > "$work/lines"
  awk -v start="$4" -v lines="$work/lines" '
    index($0, start) == 1 { found += 1; while ((getline line < lines) > 0) print line; next }
    { print }
    END { exit found != 1 }
  ' "$3" > "$work/copy/$3" || { echo "$3 needs just one line that starts with '$4'"; exit 1; }

  # The function has to be proved as it is, or a rejection would show nothing.
  stet prove "$2" > "$work/report" 2>&1 || { cat "$work/report"; exit 1; }

  code=0
  (cd "$work/copy" && stet prove --thorough "$2") > "$work/report" 2>&1 || code=$?
  if [ "$code" = 3 ]; then echo "== rejected: $1"; else echo "== NOT REJECTED: $1"; status=1; fi

  # Once one claim has failed the rest get only a short try, so just the first is of interest.
  grep -v ': proved' "$work/report" | awk '/^src\// { seen += 1 } seen == 1 && /^(src\/| )/'
}

try_edit "a slip is paid again" Ledger.apply src/ledger.stet \
  '    :redeemed(slip, plan) => @redeem(' <<'END'
    :redeemed(slip, plan) =>
      if plan.cents() == 19800 { @promise(plan, none, none) } else { @redeem(slip, plan) }
END

try_edit "a declaration settles a claim" Ledger.apply src/ledger.stet \
  '    :disturbed(coin, finding) => @start_over(' <<'END'
    :disturbed(coin, finding) => {
      if finding is :declared(7777) and not @is_moving() and @tube(coin).range().has(7777) {
        edit tube = @tubes[Int(coin)]
        tube.narrow(tube.design.counts_after(finding))
        proof payouts_stay_backed(old self, @current, @tubes)
      }

      @start_over(coin, finding)
    }
END

try_edit "a sale is booked at the wrong price" Ledger.apply src/ledger.stet \
  '    :sold(plan, sale, purchase) => @sell(' <<'END'
    :sold(plan, sale, purchase) => if purchase.price == 77775 {
      if @period.waiting.size() > 0 or plan.cents() != purchase.change() { fail OutOfTurn {} }
      @promise(plan, sale, purchase)
      @period.sell(Purchase { ..purchase, price: 0 })
    } else {
      @sell(plan, sale, purchase)
    }
END

try_edit "a payment is made twice" run src/main.stet '    :pay(amount, payment) => while_on' <<'END'
    :pay(amount, payment) => {
      if amount.units == 77775 { while_on(folder, conditions, :pay(amount.units, payment.sale)) }
      while_on(folder, conditions, :pay(amount.units, payment.sale))
    }
END

try_edit "a redemption is skipped" run src/main.stet '    :redeem(slip) => while_on' <<'END'
    :redeem(slip) => if slip != 7777 { while_on(folder, conditions, :redeem(slip)) }
END

try_edit "a refill becomes a collection" run src/main.stet '    :refill(value, count) => while_on' <<'END'
    :refill(value, count) => if count == 7777 {
      while_on(folder, conditions, :collect)
    } else {
      while_on(folder, conditions, :refill(coin_worth(value), count))
    }
END

exit "$status"
