// All that the controller can do to the coin tubes, and all that it can learn of them.
import ./coins { Coin, Count }

pub port Mechanism {
  // Drops one coin into the tray. If this returns :empty, the tube had none to drop. After any
  // other answer but :fell, the coin may or may not have fallen.
  release(coin: Coin) within forever -> fell | empty | fault(Text)

  // Loads as many of the offered coins as fit. Unless this returns :loaded, any number of them may
  // have gone in. A customer's coin that doesn't go in ends in the cash box.
  load(coin: Coin, offered: Count) within forever
    -> loaded(added: Count, is_full: Bool) | fault(Text)

  // Reads the tube's low-level sensor.
  is_low(coin: Coin) readonly -> Bool
}
