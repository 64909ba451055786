// Tells a sensor's flicker from a real move.
//
// README.md lets a reading flicker by half of the tolerance. The two things that have to ignore
// that allow for different widths, because a mistake costs them different things.

// How far a reading may go back before a swinging motor is taken to have turned. It's no more than
// README.md allows, or a unit of rounding, since any swing that's narrower goes unnoticed.
pub fn width_for_swing(tolerance: F64) -> F64 { max(tolerance / 2.0, 1.0) }

// How far readings may range before a stuck mover is taken to have given. It's twice what README.md
// allows. A flicker that passes for a move drops the nudge, and can hold the mover up for minutes,
// while a move that passes for a flicker only keeps it until the mover reaches new ground.
pub fn width_for_nudge(tolerance: F64) -> F64 { tolerance }

// Where a mover's reading has lately been.
pub type Flicker {
  width: F64,

  // How far its recent readings have been above and below the present one. They span no more than
  // the width.
  above: F64 = 0.0,
  below: F64 = 0.0,

  // The last change of reading, or 0 if that wasn't a move.
  last_move: F64 = 0.0,
}

pub fn Flicker.new(width: F64) -> Flicker { Flicker { width } }

// Takes a change of reading, and returns whether it's a move. A reading that flickers only goes
// back to where it has lately been.
pub fn Flicker.observe(edit self, change: F64) -> Bool {
  is_move = not (-@below <= change <= @above)
  @above = max(@above - change, 0.0)
  @below = max(@below + change, 0.0)

  // Two moves the same way are no flicker. If that ground were remembered, a motor that had
  // overshot would keep its nudge on the way back, and overshoot again.
  if (is_move and change * @last_move > 0.0) or @above + @below > @width {
    @above = 0.0
    @below = 0.0
  }

  @last_move = if is_move { change } else { 0.0 }
  is_move
}
