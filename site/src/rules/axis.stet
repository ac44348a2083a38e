// The axis that margins are drawn along. A margin beyond it is drawn at its end.

// It runs this many points each way from the threshold.
pub const reach = 20

// How far along the axis a margin is, in percent. The margin is in hundredths of a point.
pub fn position(margin: Int) -> F64 {
  F64(margin.clamp(-reach * 100, reach * 100) + reach * 100) / F64(2 * reach)
}

expect [-9000, -1000, 0, 2000].map(position) == [0.0, 25.0, 50.0, 100.0]
