# Notes

## What must always hold
1. When the movers are further apart than I allowed, or a reading is too old to trust, all of them stop
   in that same step, however often I've sent, turned or paused the group.
2. Once they've stopped, nothing moves until I say so. A stop never ends by itself, or by sending or
   pausing.
3. The leader never moves away from where I sent it, or past it. Going either way, it never moves while a
   lagging mover is at full drive.
4. The targets at 0 and at the span are exactly the positions that I asked for. A place gives the same
   targets whichever way the leader came, and no target is ever outside a mover's travel.
5. Movers that can do the job, set up as README.md advises, stay together and come to rest at the
   destination. They don't stop needlessly, swing for good, or stand short of it for minutes. That holds
   with the advised ramp, whatever was learned going the other way, and when a job stalls and recovers,
   however small it is. The only exceptions are among the hazards in README.md.
6. The group says that it has arrived only when no motor is at full drive, and every reading has stayed
   within the tolerance for as long as I asked. The one exception is a job that has overrun its target for
   a destination short of the span, which counts as within the tolerance.
7. A column that would sink with no drive is still held up after it arrives.
8. A motor speeds up, slows down and turns no more sharply than I allowed. The one exception is a stop,
   which cuts every drive at once.
9. While a jammed motor strains at full forward drive, a motor that isn't straining is never named instead.
10. A job that makes no progress isn't given more and more drive, since no reading tells it from one that
    has stalled and is about to recover.

## Other rules
### The pace
- The pace takes ten response times to reach the top pace, at the start and after any stop, turn or rest at
  a destination. It's kept to about nine tenths of what the weakest mover can do.
- Sent further the same way, the leader keeps its pace. Sent the other way, or to a place that's too near to
  ease in to, it halts abruptly.
- If any motor has a travel, the group eases in to its destination, which adds a few seconds at the default
  response. Jobs alone don't slow down, and are paused where the leader is.
- A pause goes to the nearest place that the leader can ease in to. That's no further than the last step's
  pace covers in five response times, rounded up. A single late step doesn't lengthen it.
- The leader waits for a motor whose drive is being ramped up to full, as well as for one that has it.

### The drives
- A response counts as at least four steps, and for each mover, as at least the time that a unit takes at
  its full strength.
- A group's first step only gives each mover its `load`, since it can't know how long a correction would last.
- A mover's drive fades as its lead on the slowest goes from half of the limit to nine tenths. A motor's
  fades toward the `load` that it was given, and a job's toward 0. For this, a mover counts as being just
  short of its next unit, so one with coarse units waits for the others before it takes another.
- A mover that's stuck off its target gets more and more drive until it moves, up to a job's ceiling. A
  reading that goes back to where it has lately been, within a range no wider than the tolerance, isn't a
  move. A motor keeps that extra drive while it's held, and gains more whenever the group is out of place.
- A motor that lagged before a turn is ahead after it. It's corrected, but if it can't move, its drive isn't
  built up until the leader has caught up with it or is at the destination.
- The other rules say what drive a motor is to have, and the ramp says how soon it gets there. A drive with
  further to go changes by all that the ramp allows. Jobs aren't ramped.
- The ramp goes by the last step, even if that was a stop. So on resuming, a drive rises from 0, unless no
  step was taken during the stop. If no time has passed since, or it has gone back, the drive stays for a step.

### Jobs
- A job's ceiling, beyond its `load`, is the drive that would keep the pace and gain two fifths of the limit
  in a response time, or less if its reading is late. That's at the rate that it has lately shown, or at its
  guess until it has made progress. So a stalled job needn't have full drive, but it's waited for and named.
- While the group is in place, a job goes on to its exact target, and doesn't wait for a motor that's short
  of its own. The fading and the cut at nine tenths of the limit still apply to it.
- Short of the span, a job that has overrun its target doesn't draw the others past theirs. If it has overrun
  by more than the limit, the others wait near it, and the group is `:moving` until it's sent on.

### Holding
- While the group is in place, a motor is held with at most 0.99 either way, and may rest anywhere within the
  tolerance. Its drive is corrected when the group comes into place and when its own reading changes.
  `settle` changes no drive or target.
- A held motor that has stood off its exact target for two response times is eased toward its learned load,
  which can raise its drive. It's within 0.1 of that load in 50 response times, and stops at 0.09. The cut at
  nine tenths of the limit comes first.
- Any change of reading in the direction of the easing is a slip. For each unit, the motor gets back 0.1 of
  drive, or more if it's slow, up to what was taken. It isn't eased again while the group stays in place, and
  after that only as far as the drive that it got back. A stop or a change of destination forgets this.
- A held motor makes up for an added load only in proportion to how far it has sunk. If any mover leaves the
  tolerance, all of them are driven to their exact targets until it's back.
- A motor that's blocked within the tolerance is still a jam if it reaches full drive before the leader is at
  the destination, and can strain while another mover is outside the tolerance.

### Learning
- A learned strength stays between 1/32 and 8 times its guess. Neither it nor the load that `learned` returns
  is updated while a mover covers fewer than four units in a response time, unless it's swinging. The load of
  a blocked motor can include a little of what it pushed with.
- A motor is *swinging* if it goes back and forth by more than a unit and more than half of the tolerance,
  and each stroke takes from about a quarter of a response time to three. Two strokes are enough, or up to
  ten if they're short. If they show that it's stronger than it was taken to be, it's taken to be a tenth
  stronger than they show, and never again weaker, even after a stop or a turn.
- At a turn, each motor that has a travel goes back to its guessed strength, or to what a swing has shown if
  that's more. It keeps as much of its learned load as both its present drive and the last ten or so
  response times of moving bear out.

### Stops and refusals
- A reading that's dated more than `stale_after` ahead is stale too.
- The mismatch is judged on the readings as they're given, so readings that are taken at different times
  count toward it. It's always measured from the starts, and the leader isn't part of it.
- Of several reasons to stop, a step gives the first of these: the time, the count of readings, a stale
  reading, a mismatch, and a mover that should stand still. In a mismatch it names the mover that's behind.
- A bad setup is refused for its settings first, then for each mover in turn, and last for its beginning.
- A group with no movers, or with no travel, only has to be in place for `settle` to have arrived.
