# Notes

## What must always hold
1. When the movers are further apart than I allowed, or a reading is too old to trust, all of them stop
   in that same step, however often I've sent, turned or paused the group.
2. Once they've stopped, nothing moves until I say so. A stop never ends by itself, or by sending or
   pausing.
3. The leader never moves away from where I sent it, or past it. Going either way, it never moves while a
   lagging mover is at full drive.
4. The targets at 0 and at the span are exactly the positions that I asked for. A place gives the same
   targets whichever way the leader came, and no target is ever outside a mover's travel.
5. Movers that can do the job, set up as README.md advises, stay together and come to rest at the
   destination. They don't stop needlessly, swing for good, or stand short of it for minutes. That holds
   with the advised ramp, whatever was learned going the other way, and when a job stalls and recovers,
   however small it is. The only exceptions are the known limits below.
6. The group says that it has arrived only when no motor is at full drive, and every reading has stayed
   within the tolerance for as long as I asked. The one exception is a job that has overrun its target for
   a destination short of the span, which counts as within the tolerance.
7. A column that would sink with no drive is still held up after it arrives.
8. A motor speeds up, slows down and turns no more sharply than I allowed. The one exception is a stop,
   which cuts every drive at once.
9. While a jammed motor strains at full forward drive, a motor that isn't straining is never named instead.
10. A job that makes no progress isn't given more and more drive, since no reading tells it from one that
    has stalled and is about to recover.

## Other rules
- The user gives a top pace, since no speed is safe for both a lifting column and a copy job.
- *Forward* is the way to the destination, and stays as it was while the leader is there. At first it's
  toward the span. Every rule about forward drive, leading, lagging or being behind follows it.
- A beginning or a destination outside 0 to the span is refused, and so is a destination that's less
  than the leader's place if any mover is a job. A refused call changes nothing.
- Sent further the same way, the leader keeps its pace. Sent the other way, it stands for a step, and
  sets off as from rest.
- A pause moves the destination to the nearest place that the leader can ease in to, and never further
  than it was. That's the leader's own place if it's waiting, if it has been stopped or turned since the
  last step, or if no motor has a travel. A second pause, with no sending or stop in between, does
  nothing, and sending the group to the destination that it has doesn't count as a sending. A single late
  step doesn't lengthen the response that a pause goes by.
- From one step to the next, a motor's drive changes by no more than the time between them divided by
  `ramp`, and by all of that if it has further to go. A ramp of 0 is no limit, and a negative one is
  refused. Jobs aren't ramped, and nor is a new group's first step.
- The other rules here say what drive a motor is to have, and the ramp says how soon it gets there.
  That includes the fading, the cut, the 0.99 and a held motor's corrections.
- The ramp goes by the last step, even if that was a stop. So on resuming, a motor's drive rises from 0,
  unless no step was taken during the stop. If the time has gone back since, the drive stays for a step.
- The leader also waits for a motor whose drive is being ramped up to full.
- A mismatch is the difference in progress from the starts that were first given, counted in units of the
  longest travel. A shorter mover gets the benefit of its own rounding, or one of its units could pass
  the limit by itself.
- The leader isn't part of the mismatch. Movers that are all equally far from it aren't stopped, and are
  driven toward it together. That can be faster than the top pace.
- The leader never advances to more than half of the limit, rounded up, ahead of the slowest mover.
- Only a mover that's short of its target gets full forward drive. One with no travel counts as
  lagging whichever way it's off its place.
- A mover's drive fades as its lead on the slowest goes from half of the limit to nine tenths, where
  it gets no forward drive. On the way, a motor's fades toward the `load` that it was given, so that
  it isn't dropped, and a job's toward 0. For the fading, a mover counts as being just short of its
  next unit, so one with coarse units waits for the others before it takes another.
- A jam isn't a stop. The group waits for as long as it lasts, and a jammed motor stays at full
  drive. It's for the user to give up, by watching `pace` and `holding_back`. A pause doesn't end a jam.
- Beyond its `load`, a job gets no more drive than would keep the pace and gain two fifths of the limit in a
  response time, or less if its reading is late. That's at the rate that it has lately shown, or at
  its guess until it has made progress. So a stalled job needn't have full drive.
- A motor is *swinging* if it goes back and forth by more than a unit and more than half of the
  tolerance, and each stroke takes from about a quarter of a response time to three. Two strokes are
  enough, or up to ten if they're short. If they show that it's stronger than it was taken to be, it's
  taken to be a tenth stronger than they show, and never again weaker, even after a stop or a turn.
- At a turn, each motor that has a travel goes back to its guessed strength, or to what a swing has shown
  if that's more. It keeps as much of its learned load as both its present drive and the last ten or so
  response times of moving bear out.
- A motor that lagged before a turn is ahead after it. It's corrected, but if it can't move, its drive
  isn't built up until the leader has caught up with it or is at the destination.
- A group's first step only gives each mover its `load`, since it can't know how long a correction
  would last.
- The pace takes ten response times to reach the top pace, at the start and after any stop, turn or
  rest at a destination. It's kept to about nine tenths of what the weakest mover can do.
- If any motor has a travel, the group eases in to its destination, which adds a few seconds at the
  default response. Jobs alone don't slow down, and a job gets no drive once it has reached its target
  for the destination.
- The group is *in place* in a step that isn't a stop, if the leader is at the destination and every
  reading is within the tolerance of its target. A job then goes on to its exact target, and doesn't wait
  for a motor that's short of its own. The fading and the cut still apply to it.
- Short of the span, a job that has overrun its target for the destination counts as within the
  tolerance, and doesn't draw the others past theirs. If it has overrun by more than the limit, the others
  wait near it, and the group is `:moving` until it's sent on.
- The status is `:arrived` just when the group is in place, and has been in every step since one that's
  at least `settle` earlier. Until then it's `:moving`, and nobody is named. Any stop or change of
  destination starts the wait again, even if no step is taken in between. `settle` changes no drive or
  target. The exception is a step in which the ramp keeps a motor at full drive, as it does if no time has
  passed. That one is `:moving`, for the sake of rule 6.
- While the group is in place, a motor gets at most 0.99 either way, and may rest anywhere within the
  tolerance. Its drive is corrected when the group comes into place and when its own reading changes,
  and doesn't build up in between. The cut at nine tenths of the limit applies in every step.
- A mover that's stuck off its target gets more and more drive until it moves. A reading that goes back to
  where it has lately been, within a range no wider than the tolerance, doesn't count as moving. A motor keeps
  that extra drive while it's held, and gains more whenever the group is out of place. So one that flickers
  across the edge of the tolerance is still brought in.
- A held motor that has stood off its exact target for two response times is eased toward its learned
  load, until it's 0.09 from it. That raises its drive if it had less than that.
- Any change of reading in the direction of the easing is a slip. For each unit, the motor gets back 0.1
  of drive, or more if it's slow, up to what was taken. It isn't eased again while the group stays in
  place, and after that only as far as the drive that it got back. A stop or a change of destination
  forgets this.
- A motor that's blocked within the tolerance is still a jam if it reaches full drive before the leader
  is at the destination, since the leader then waits for it.
- If any mover leaves the tolerance, the status goes back to `:moving`, and all of them are driven to
  their exact targets until it's back. So a motor that's blocked within the tolerance can strain then.
- A reading that's dated more than `stale_after` ahead is stale too. A time that's earlier than the
  last step's is a stop.
- The mismatch is judged on the readings as they're given, so readings that are taken at different
  times count toward it.
- Resuming doesn't forgive a mismatch. To recover from one, make a new group that starts where the
  movers are.
- A learned strength stays between 1/32 and 8 times its guess. Neither it nor the load that
  `learned` returns is updated while a mover covers fewer than four units in a response time, unless
  it's swinging.
- A group with no movers, or with no travel, only has to be in place for `settle` to have arrived.

### Known limits
- A motor is accepted even if one of its units is more than a third of the limit, and nearly always
  arrives. But it can coast or creep through a unit before any reading shows it, and stop the group.
- A lifting motor loses its holding drive at nine tenths of the limit, so that a wrong `load` can't
  push it over. A very strong one can then fall far enough to stop the group.
- `load` is optional. Without it, a short, strong column can sink past the limit before any is learned.
- A turn, like a stop, keeps little of a load that was added while a motor stood still or went slowly.
  So a short, strong column that's been loaded can sink past the limit then.
- A load that comes and goes near full drive can make a motor seem 50 times as strong as it is. It
  still arrives, but can take ten times as long.
- A sticky motor can hunt across its target for minutes, and rarely for good, if the tolerance is less
  than it slips when it gives. That's likeliest with late readings and very fine units.
- A job that only crawls for a while, at less than a fifth of its rate, is taken to be that slow, and can
  leap past the limit when it recovers. So can one that stalls many times with next to no progress between.
- A job of a few units, whose guess is too low and whose readings are late, can very rarely overshoot and
  stop the group when its rate rises severalfold.
- A motor that's shaken several times in a few response times can pass for one that's swinging. It's then
  corrected more softly for as long as the group lasts.
- The cut at nine tenths of the limit comes before easing, so a held motor that leads by that much gets
  no forward drive, even if its learned load is more than 0.1.
- A held motor makes up for an added load only in proportion to how far it has sunk, until it leaves
  the tolerance. So a load that keeps growing takes the status to `:moving` now and then.
- Even with half of the advised ramp, movers that were moved far from the leader during a stop can very
  rarely be set swinging, so that they stop or never arrive.
- A sticky motor that's far too strong for its travel inches over each unit, and the group waits for
  it. That can turn a move of seconds into one of minutes.
