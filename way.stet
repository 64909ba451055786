// Which way is forward. The control is written for a leader that goes out toward the span, and on
// the way back it's shown everything in a mirror.

pub type Way = out | back

pub fn Way.opposite(self) -> Way {
  if self == :out { :back } else { :out }
}

// Turns a place of the leader into one that grows going this way, or back again.
pub fn Way.along(self, place: i128) -> i128 {
  proved require place > i128.min_value()

  if self == :out { place } else { -place }
}
