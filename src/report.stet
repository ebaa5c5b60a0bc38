// The text that the program prints.
import ./coins { Coin, euros }
import ./ledger { Ledger }
import ./simulator { World }
import ./tube { Range }

fn range(counts: Range) -> Text {
  if counts.low == counts.high { "{counts.low}" } else { "{counts.low} to {counts.high}" }
}

pub fn status(ledger: Ledger) -> Text {
  var text = ""
  for coin in Coin.all {
    text.add("tube {euros(coin.cents)}: {range(ledger.tube(coin).range())}\n")
  }

  text
}

pub fn world(world: World) -> Text {
  var text = ""
  for coin in Coin.all {
    text.add("tube {euros(coin.cents)}: holds {world.tubes.of(coin)}, ")
    text.add("dropped {world.tray[Int(coin)]}\n")
  }

  text + "tray: {euros(Coin.all.sum(coin => coin.cents * world.tray[Int(coin)]))}\n"
}
