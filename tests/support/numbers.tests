// Drawing the numbers that machines are made from. Some tests have fixed seeds, so changing what's
// drawn, or the order that it's drawn in, changes their machines.

import random

pub fn between(edit rng: random.Rng, low: F64, high: F64) -> F64 {
  low + (high - low) * rng.float()
}

// Like `between`, but each power of ten is as likely as any other.
pub fn scale_between(edit rng: random.Rng, low: F64, high: F64) -> F64 {
  low * (high / low).pow(rng.float())
}

// Returns so many steps of lateness and an inertia, with which a change of drive shows in no more
// than half of the default response, as README.md asks.
pub fn draw_delay(edit rng: random.Rng) -> (Int, Duration) {
  lateness = rng.below(5)
  (lateness, 1ms * (rng.below(2) * rng.below(41 - 10 * lateness)))
}

pub fn whole(number: F64) -> Int { number.to_int() else panic("it's a small number") }
