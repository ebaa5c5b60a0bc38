// Someone changes the tubes by hand, and doesn't declare it.
import server/scenarios { main_host, run_command }
import ../coins { Coin, euros }
import ../helpers { output_of, real_world, saved_ledger, tray, with_small_machine }
import ../simulator
import ./jobs { Cut, Job, cut_option }

// Someone leaves this many coins in a tube, behind the controller's back.
type Stock = Int where 0 <= it <= 8
type Meddling = with_any(Coin, Stock) | with_twos(Stock) | empty_twos

// The tubes that have been meddled with, and that no run has reported since.
data Unnoticed { tubes: Set<Coin> = Set() }

fn Unnoticed.meddle(edit self, meddling: Meddling) {
  (coin, count) = match meddling {
    :with_any(coin, count) => (coin, count)
    :with_twos(count) => (Coin.two_euros, count)
    :empty_twos => (Coin.two_euros, 0)
  }

  var world = real_world()
  world.tubes.counts[Int(coin)] = count
  main_host().run_function(() => simulator.save("machine", world) catch e { panic("{e}") })
  _ = @tubes.add(coin)
}

// Runs the command, and then starts the machine until it's ready. Returns what they print. Each
// fault has to be news, and every other tube's range has to be true.
fn Unnoticed.run(edit self, command: Str) -> Text {
  var result = run_command(command), printed = ""
  loop {
    printed.add(result.stdout)
    if result.exit_code is 0 | 1 { break }
    if result.exit_code != 4 {
      reported = Coin.all.first_where(coin => result.stderr.contains("tube {euros(coin.cents)}:"))
      expect result.exit_code == 3 and reported is some(coin) and @tubes.has(coin)
      @tubes.retain(coin => reported != coin)
    }

    result = run_command("start")
  }

  (ledger, world) = (saved_ledger(), real_world())
  expect ledger.is_idle()
  for coin in Coin.all {
    expect @tubes.has(coin) or ledger.tube(coin).range().has(world.tubes.of(coin))
  }

  printed
}

// The slips whose books are wrong about what their customers have had.
fn false_slips(received: Map<Int, Int>) -> List<Int> {
  saved_ledger().claim_accounts().filter_map((number, books) => {
    is_true = books.confirmed <= received[number] <= books.confirmed + books.doubtful
    if is_true { none } else { number }
  })
}

// Whatever is done by hand, the machine goes on, and nobody is short without a slip, except by a
// coin that was cut in a tube whose change is unnoticed. Once the machine has reported the tube, it
// says nothing false because of it.
fn check_meddling(steps: [(Meddling?, Job, Cut?)]) {
  var unnoticed = Unnoticed {}, received = Map<Int, Int>()
  for (meddling, job, power_cut) in steps {
    if meddling is some(done) { unnoticed.meddle(done) }
    (before, next) = (tray(), saved_ledger().payout_count + 1)
    (misleading, were_false) = (unnoticed.tubes.keys(), false_slips(received))
    printed = unnoticed.run("{cut_option(power_cut)} {job.command()}")
    fell = tray() - before
    received.get_or_insert(if job is :redeem(slip) { slip } else { next }, 0) += fell
    expect not misleading.is_empty() or false_slips(received).all(slip => were_false.has(slip))
    if saved_ledger().payout_count == next {
      owed = match job {
        :pay(fives) | :sell_twos(_, fives) => 5 * fives
        :pay_twos(count) => 200 * count
        else => panic("only a payment or a sale begins a payout")
      }

      may_pass = power_cut?.is_after == false and misleading.any(coin => coin.cents == owed - fell)
      expect fell == owed or printed.contains("CLAIM SLIP {next}") or may_pass
    }
  }

  // Refills put it right. The first may find what was done, and the second then counts the tube.
  for coin in Coin.all {
    _ = unnoticed.run("refill {euros(coin.cents)}")
    expect output_of("refill {euros(coin.cents)}").ends_with("added 0, now 8\n")
  }

  expect output_of("pay 30.80").ends_with("30.80 paid in full\n")
}

test "the machine outlives any meddling, jobs and cuts" (
  starts_low: Bool,
  steps: [(Meddling?, Job, Cut?); 8],
) with scenarios {
  set_time_limit(300s)
  with_small_machine(() => {
    // Only a tube that's already low can be emptied without its sensor noticing.
    if starts_low { _ = output_of("pay 6") }
    check_meddling(steps)
  })
}

test "a doubt isn't settled by a tube that has been reported, whatever it held" with scenarios {
  set_time_limit(300s)
  power_cut = Cut { is_after: each(true, false), movement: each(1, 3) }
  meddling = Meddling.with_twos(each(0..=8))
  job: Job = each(:pay_twos(1), :refill(:two_euros, 1), :refill_twos, :sell_twos(2, 0))
  with_small_machine(() => {
    check_meddling([
      (none, :pay_twos(3), power_cut),
      (meddling, job, none),
      (none, :refill_twos, none),
    ])
  })
}

test "a coin that's taken out before a cut may pass for the one that was cut" with scenarios {
  with_small_machine(() => {
    var unnoticed = Unnoticed {}
    unnoticed.meddle(:with_twos(4))
    expect unnoticed.run("--cut-before 1 pay 6") == "payout 1: 6.00 paid in full\n"
    expect tray() == 400
  })
}

test "a tube that's changed before a cut costs a customer no more than the cut coin"
    with scenarios {
  set_time_limit(300s)
  power_cut = Cut { is_after: each(true, false), movement: each(1, 2, 3) }
  meddling = Meddling.with_twos(each(0..=8))
  with_small_machine(() => check_meddling([(meddling, :pay_twos(3), power_cut)]))
}
