// All that the controller can do to the coin tubes, and all that it can learn of them.
import ./coins { Coin }

pub port Mechanism {
  // Drops one coin into the tray. Unless this returns :fell, the coin may or may not have fallen.
  release(coin: Coin) within forever -> fell | fault(Text)

  // Reads the tube's low-level sensor.
  is_low(coin: Coin) readonly -> Bool
}
