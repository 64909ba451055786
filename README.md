# lockstep

A Stet package that keeps several unequal movers, such as lifting columns, gantry motors or copy
jobs, at matching progress. It advances a virtual leader, corrects each mover against both the leader
and the others, slows the shared pace for a laggard, and learns how much drive each one needs.

Add it with `stet add PATH/TO/lockstep motion/lockstep`. Make one `Group` for the whole range, and call
`step` at a steady rate. Unless you send it elsewhere, it goes to the end of its travels. This program
uses two pretend motors:

```stet
import motion/lockstep { Group, Mover, Reading, Settings }

fn main() -> u8 {
  movers = [Mover { travel: 3000 }, Mover { start: 500, travel: -1500 }]
  settings = Settings { max_mismatch: 200, top_pace: 1000.0, settle: 100ms }
  var group = Group.new(movers, settings)

  speeds = [1500.0, 4000.0]
  var positions = [0.0, 500.0], now = Clock.monotonic()
  loop {
    now += 10ms  // A real program waits here, and then reads the clock and its sensors.
    readings = positions.map(at => Reading { position: at.round().to_int_clamped(), taken: now })
    step = group.step(readings, now)

    // Apply the commands whatever the status is, since that's how a stop reaches the movers.
    for index, command in step.commands { positions[index] += speeds[index] * command.drive * 0.01 }

    match step.status {
      :moving => {}
      :arrived => {
        // The last drives needn't be 0, so a real program brakes here, or goes on stepping.
        Console.print("arrived at {readings.map(reading => reading.position)}")  // [3000, -1000]
        return 0
      }
      :stopped(reason) => {
        Log.line("stopped, because {reason}")
        return 1
      }
    }
  }
}
```

demo/main.stet lifts a table through an added load and a jam. Run it with `stet run demo/main.stet`.

**The package touches no device, so it can stop nothing while `step` isn't being called.** Give real
drives a watchdog and end stops. A stop is a drive of 0, so brake anything that would fall without it.
`:arrived` says that the readings have been within the tolerance of their targets for `settle`. With no
`settle`, a motor may only be passing through. The last drives are seldom 0, so cut them and
brake before you stop calling `step`.

## A desk with presets and buttons
The leader's places go from 0 to `group.span`, which is the longest travel. `group.send(place)` gives it
another destination at any time, and `group.pause()` eases it to a halt. A button may call either in
every step. This desk is switched on partway up:

```stet
import motion/lockstep { Group, Mover, Reading, Settings }

type Panel = untouched | preset(Int) | up_held | down_held | let_go

fn obey(edit group: Group, panel: Panel) {
  match panel {
    :untouched => {}
    :preset(place) => group.send(place)
    :up_held => group.send(group.span)
    :down_held => group.send(0)
    :let_go => group.pause()
  }
}

fn main() {
  // The starts are where it's level at the bottom, and not where it happens to be now.
  column = Mover { start: 0, travel: 1000 }
  settings = Settings { max_mismatch: 50, top_pace: 380.0, tolerance: 1, beginning: 400 }
  var group = Group.new([column, column], settings)
  group.pause()  // Otherwise it would set off for the top.

  // What a pretend user does, and for how many steps.
  presses: List<(Panel, Int)> = [
    (:untouched, 100),
    (:preset(750), 500),
    (:down_held, 120),
    (:let_go, 400),
    (:preset(200), 500),
  ]

  speeds = [800.0, 900.0]
  var heights = [400.0, 400.0], now = Clock.monotonic()
  for (panel, step_count) in presses {
    for _ in 0..step_count {
      obey(edit group, panel)
      now += 10ms
      readings = heights.map(at => Reading { position: at.round().to_int_clamped(), taken: now })
      step = group.step(readings, now)
      for index, command in step.commands { heights[index] += speeds[index] * command.drive * 0.01 }
    }

    Console.print("at {heights[0].round()}")  // 400, 750, 487, 296 and 200
  }
}
```

- **Forward** is the way to `group.destination`, and stays as it was while the leader is there. Leading,
  lagging and forward drive all follow it. A place gives the same targets either way, and the mismatch
  is always measured from the starts that you first gave.
- **Sent further** the same way, the leader keeps its pace. Sent the other way, it halts at once and sets
  off as from rest. It never passes the destination, even if that takes an abrupt halt.
- **`send` fails** with `:bad_destination` outside 0 to the span. If any mover is a job, it fails with
  `:job_cannot_go_back` for a place that's less than the leader's. A refused call changes nothing.
- **A pause** makes the destination the nearest place that the leader can ease in to. That's no further
  than it was, nor than the last step's pace covers in five response times, rounded up. It's the leader's
  own place if that's waiting, if the group has stopped, or if no motor has a travel. Another pause does
  nothing until the group has been stopped or sent elsewhere.
- **A pause doesn't end a jam.** The blocked motor is still short of its target, and stays at full drive.
  To end that, call `stop`, which cuts every drive at once, or send the group back past the motor's
  position. The motor then goes on pressing, more lightly, until the leader has come back to it.
- **Neither sending nor pausing ends a stop.** On resuming, the group goes to its latest destination. If
  you stop calling `step` between moves, call `stop` then, and `resume` before the next.
- **A job** gets no drive once it has reached its target for the destination. Short of the span, one that
  has overrun that counts as within the tolerance.

## What you give
Positions are whole numbers in each mover's own units. Progress, pace and mismatch are in units of the
longest travel, so with equal travels the mismatch is just the difference in distance covered.

| `Mover` | Default | |
|-|-|-|
| `travel` | | How far to go. It may be negative, or 0 to stand still. |
| `start` | 0 | Where it starts. It ends at `start + travel`. |
| `kind` | `:motor` | A `:job` can neither go back nor overrun its end, like a file being copied. Its drive is the part of its full rate that it should use. |
| `strength` | 4 × `top_pace` | A guess at its units per second at full drive. Give one if the default is more than four times off. See below. |
| `load` | 0 | A guess at the drive that it takes before it moves. Give one if it sinks with no drive, or if it's a job that does nothing with a little. It has the same sign going back, as a weight does. With a short travel, it has to be near enough to hold the mover still. |

| `Settings` | Default | |
|-|-|-|
| `max_mismatch` | | The hard limit. To ride out a jam, allow at least the distance covered in five response times at the top pace, and more if a motor can go over six times that fast. With two or three, about 1 simulated machine in 20 stops when its jam is freed. For each motor, allow at least three of its own units too, each of which counts as the longest travel divided by its own. |
| `top_pace` | | The fastest that the leader may go, per second. To go as fast as the movers can, make it huge and give each a `strength`. |
| `stale_after` | 250ms | The oldest that a reading may be. Stamp each with the time that it was measured. |
| `response` | 100ms | About how long a correction takes. Make it at least twice the time that a change of drive takes to show in the readings. It counts as at least four steps, and for each mover, at least the time that a unit takes at its full strength. |
| `tolerance` | 0 | How near to its target a mover has to be to have arrived. Make it at least twice any flicker of a sensor, and raise it if a sticky motor hunts back and forth across its target. |
| `settle` | 0 | How long all of the movers have to stay within the tolerance to have arrived. Make it longer than a reading's age. A sticky motor may need a tolerance to settle, and so may a column that sinks freely. |
| `beginning` | 0 | The leader's first place, from 0 to the span. Any other fails with `:bad_beginning`. |
| `ramp` | 0 | The least time in which a motor's drive may change by 1, or 0 for no limit. A negative one fails with `:bad_ramp`. See below for how long it can be. |

### How far off things may be
Readings can't show everything in time, so keep within these limits.
- **A guessed strength may be four times too high or too low, and a strength may change fivefold** during a
  move, as when a motor binds and then runs free. A motor that's stronger than it's taken to be swings back
  and forth a few times, and is then taken to be as strong as the swing shows. It stops the group if the
  swing passes the limit first, which is very rare if that's as far as the motor goes in a response time at
  full drive. A little over half of that will do for a wrong guess, though about 1 simulated machine in 500
  then stops, with the latest readings that `response` allows.
- **A job may stall for any time, however small it is.** It never gets so much drive that it would leap past
  the limit on recovering, so the group waits, names it and goes on. This relies on its progress being in
  proportion to its drive, however small that is, so carry fractions of a unit over from step to step.
  Crawling counts as a change of strength, and so does a long run of stalls with next to no progress in
  between. A job of few units whose guess is far too high is slow to get going, as it could be stalled.
- **A reading may flicker by half of the tolerance,** from its lowest to its highest. One that only goes back to
  where it has lately been isn't taken for a move. With more flicker than the tolerance, a sticky motor can
  stand just outside it for minutes.

## What you get
| `Step` | |
|-|-|
| `status` | `:moving`, `:arrived` or `:stopped(reason)` |
| `commands` | For each mover, a `drive` from -1 to 1, and the whole-number `target` that it's aimed at. In a stop, the drive is 0 and there's no target. |
| `pace` | How fast the leader is going. It's 0 while it waits. |
| `holding_back` | The index of the mover that the group is slowed for, waiting for or stopped by, if there is one |
| `leader`, `mismatch` | The leader's place, from 0 to `group.span`, and the present mismatch |

`group.stop()` stops the group, and `group.resume()` carries on after any stop. `group.learned()`
returns each mover's strength and load going forward, which make good guesses for a new group that goes
the same way. They can be far off after a move in which a mover jammed or its load changed, or whose top
pace was far out of reach, so keep your earlier guesses then. For that reason, a turn puts each motor
that has a travel back to its guessed strength, or to what a swing has shown if that's more, and keeps only
the part of its load that has been steady.

A step takes about 0.2 µs for each of four movers, and 0.3 µs for each of a million. A ramp adds about a
twentieth.

## Changing a drive gently
With a `ramp`, a motor's drive changes from one step to the next by no more than the time between them
divided by the ramp. At 200 ms, with a step every 10 ms, that's 0.05. It applies through a turn, though
the leader still halts at once, and to every correction, including a held motor's and the cut near the
limit. Jobs aren't ramped, and nor is a new group's first step. If two steps are at the same time, a motor
that had full drive keeps it, and the group doesn't say that it has arrived until a later one.

**A stop isn't ramped.** Whatever its cause, it cuts every drive to 0 in that step, so use `pause` to halt
gently. On resuming, a drive rises from the one in the last step, which is 0 if that was a stop. Keep the
brake on a column that would sink until its drive is back up to its load.

### How long a ramp can be
**Make it no longer than `response`, nor than the time in which any motor covers the limit at full
drive.** That time is `max_mismatch` divided by the motor's real strength, and multiplied by its travel
over the longest. Halve the ramp if the movers may be moved far from the leader during a stop.

The desk above has a limit of 50 and a motor that does 900 a second, which allows 55 ms. For 200 ms, give
it a limit of 180 and a response of 200 ms.

A motor that can't shed its drive quickly goes too far, so a longer ramp does this harm to simulated
machines. The figures are for similar travels, and very short ones do worse.

| Ramp | Harm |
|-|-|
| Longer than a motor takes to cover the limit | That motor can overshoot when its jam is freed, and stop the group. A short, strong column can sink past the limit on resuming. |
| 2 response times | 1 to 5 machines in 100 stop when jams are freed. With very short travels, a few in 1,000 hunt for minutes at a tolerance of 0. |
| 5 response times | 20 to 40 in 100 stop when jams are freed. Motors with similar travels still move, turn, pause and back away from an obstacle, but about 1 machine in 250 stops if a load is added while it's held. |
| 10 response times | Moves take longer, the motors can swing, and even backing away can stop the group. |

The desk above rides out a freed jam at 100 ms. It stops after about 1 in 40 at 200 ms, and 2 in 3 at
500 ms. However long the ramp is, passing the limit still stops every mover in that step.

## Holding the motors
The group is *in place* in a step that isn't a stop, if the leader is at the destination and every
reading is within the tolerance of its target. Jobs still go on to their exact targets then, but motors
are held and no longer pushed, whether or not the group has settled:
- No motor gets full drive, and its drive doesn't build up while its reading stays the same. It may come
  to rest anywhere within the tolerance. With a ramp, a drive takes time to get to the one that the
  motor is held with, from above or below.
- A motor that stands still off its exact target, as it would at an end stop, is eased off. Within 50
  response times, its drive is within 0.1 of the load that `learned` gives for it.

**The readings can't tell a blocked motor from a heavy one,** so this has limits:
- If a motor slips as it's eased off, it gets back the drive that holds it, and keeps that. A springy
  end stop or a jittering sensor can look like a slip, and a reading that never stays the same is never
  eased off at all.
- A motor that's exactly on its target isn't eased off. One that's blocked there keeps the drive that it
  came with, which can be as much as 0.99.
- A slip, or a load that's added later, can take a motor out of the tolerance, and the status is
  `:moving` until it's back. A strong column with a short travel can fall far enough to stop the group.
- The learned load of a blocked motor can include a little of what it pushed with.

A group that isn't in place drives every mover to its exact target. So a motor that's blocked outside the
tolerance is a jam, and so is one that reaches full drive before the leader is at the destination.

## What's proved
These hold for any setup, any readings and any order of calls.
- *Full drive* is exactly 1 or -1. For a mover with no travel, either counts as full forward drive.
- A motor is *ramping down* if its drive has come toward 0 by all that the ramp allows in this step. With a
  ramp, that includes keeping its drive when no time has passed.
- A mover with a shorter travel may count as up to one of its own units further from its start than it
  reads. That can be far more than the limit: with travels of 1000 and 4 and a limit of 50, readings of
  299 and 0 aren't a stop. Movers that have the longest travel are compared exactly.

**The setup**
- A setup is accepted just when `max_mismatch` and `response` are positive, `stale_after`, `tolerance`,
  `settle` and `ramp` aren't negative, the top pace and any strength are from 1e-30 to 1e30, each load is
  from -1 to 1, each travel's length and end fit in an Int, and `beginning` is from 0 to the longest
  travel.
- The group has the settings, starts, travels and kinds that you gave, and no call changes them. Its
  leader begins at `beginning`, with the span as its destination.

**Sending and pausing**
- `send` is refused just in the two cases above, each with its error. Otherwise the destination is the
  place that you gave. If it's refused, or that was already the destination, nothing changes.
- A pause leaves the destination between the leader's place and the old destination. It's the leader's
  place if the last step's pace was 0, or if the group has been stopped or turned since. The exception is
  a second pause with no stop or change of destination in between, which changes nothing.
- No other call changes the destination. Forward is always the way to it, and changes only when the
  group is sent to a place on the other side of the leader.

**Stopping**
- A step stops if a reading is stale, missing or extra, or if one mover is more than the limit ahead of
  another. It also stops if a mover with no travel has moved more than the limit, if you've called
  `stop`, or if the time is earlier than in the last step. Resuming after a stop forgets that time.
- When a step stops the group, the reason that it gives is true, and `holding_back` is the mover that it
  blames. A stop keeps its reason until you resume.
- In a stop every mover's drive is 0, whatever the ramp, and every later step is a stop too until you
  resume.
- Any stop makes the leader forget its pace. That the movers then set off gently is only tested.

**The leader**
- Only a step moves it, and never away from the destination or past it.
- Going either way, it doesn't move in a step that gives a mover full forward drive, or that follows one
  that did.
- It doesn't move in the first step, or in the first after a stop or a turn.
- It never advances to more than half of the limit, rounded up, ahead of any mover that has a travel.

**The commands**
- Each target is inside its mover's travel, and is the leader's progress rounded toward the start.
  When the leader is at the span, the targets are exactly `start + travel`.
- With a ramp, in any step but the first or a stop, a motor's drive differs from the last step's by no
  more than the time between them divided by the ramp, but for a float's rounding. If no time has
  passed, it's the same. So after a wait as long as the ramp, such as between moves, a drive can jump from
  0 to full in one step.
- A mover gets full forward drive only if it's short of its target, or is ramping down.
- A mover that leads another by more than nine tenths of the limit gets no forward drive, unless it's
  ramping down.
- A job is never driven backward, and gets no drive once its reading has reached its target for the
  destination.

**Arriving**
- The status is `:arrived` just when no motor has full drive either way, and the group is in place and
  has been in every step since one that's at least `settle` earlier. Any stop or change of destination
  starts that wait again, even if no step is taken in between. Short of the span, a job that has overrun
  its target counts as within the tolerance.
- While it's in place, `holding_back` names nobody.
- While it's in place, no motor gets full drive either way, unless it's ramping down.
- While the group stays in place and a motor's reading stays the same, its drive only changes toward its
  learned load or toward 0. With a ramp, it may also still be on its way to the drive that it's held with.
  A stop or a change of destination ends this, even if no step is taken in between, so a motor that had
  been eased off can then be pushed harder again.

**The rest of a step,** unless it has stopped
- If any mover gets full forward drive, and the group isn't in place, `holding_back` is one that does, even
  if it's within the tolerance.
- Otherwise, if the leader is at the destination and the group isn't in place, it's the mover outside the
  tolerance that's furthest from its target, in units of the longest travel. One with no travel counts in
  its own units, and a tie may go to any.
- `mismatch` is the largest difference in progress in the readings, to within the rounding above and
  a unit of the longest travel. If all of the travels are the longest, it's exact.

No index or integer in a step can go out of range.

### Where the proofs stop
They're about the readings that you pass in, and not where the movers really are. They set limits on
the drives and the leader, and don't say that anything moves: a group that never drove a mover would
satisfy them, and so would one whose motors swung for ever. Nor do they say that a motor is at ease when
the group has arrived, since 0.99 isn't full drive, and a learned load can be wrong. That a drive is a
number from -1 to 1 is checked at run time, and would panic if it weren't.

## What's only tested
- **That the movers stay together and arrive, without a needless stop.** The tests draw simulated
  motors and jobs that go either way, with weight, friction, inertia, jams and added loads. Their
  travels go down to a thousandth of the longest, and their readings are up to 55 ms old. The limit is
  the distance of 5 to 10 response times at the top pace, and a motor with a short travel is given a
  load that holds it. Where one of a motor's units is more than a third of the limit, the test allows
  1 machine in 100 to stop. Machines with similar travels are also drawn with a top pace that's far
  too high, and moved far from the leader during a stop.
- **That motors don't swing for good.** Motors with equal travels are drawn from a quarter of their guess to
  four times it, and sent about, or one loses up to four fifths of its strength for a while. They have to
  stay `:arrived` for five seconds on end. Their tolerance is 2 to 10 thousandths of the travel.
- **That a stalled job doesn't stop the group.** Jobs are drawn down to a billionth of the largest, with guesses
  that are up to four times off, and stall up to four times for up to 30 s. In a larger trial, none
  of 400,000 groups stopped. With a job that slowed to as little as a fifth and then recovered, 5 did.
- **That a flicker doesn't hold up a sticky motor.** Over 300 drawn machines, it adds less than a twentieth to
  the time. With or without one, a few machines in 10,000 take over 30 s to inch into place.
- **That it can back away from a jam, and that turning causes no needless stop.** The same motors are
  sent up and down, with obstacles and with jams that are freed as they're sent on. Motors and jobs are
  also sent on and paused. What a motor keeps of its load at a turn is tested on a simple desk.
- **That they still do with the advised ramp.** The same machines are drawn with it, and are jammed,
  loaded, sent about, stopped and held. In larger trials, it made them stop or fail to arrive about as
  seldom as with no ramp. The exception was movers that were moved far during a stop, where about 1
  machine in 9,000 swung until it stopped or for good, and 1 in 60,000 with half of the ramp. Of the
  harms of longer ramps, the figures are from those trials, and aren't tests.
- That a drive with further to go changes by all that the ramp allows, that steps are the same as with no
  ramp until it first limits a drive, and that jobs and the first step aren't ramped.
- How far a pause lets a moving leader go, that it keeps its pace when it's sent further, and that a job
  that has overrun doesn't keep the others from their targets.
- **How much drive a mover gets,** within the limits above. That includes the corrections, the
  allowance for a reading's age and for an early step, and the fading before nine tenths of the limit.
- **That a held motor is eased off in time and stays held up,** what it gets back after a slip, that one
  exactly on its target isn't eased off, and that a jittering reading doesn't raise its drive. Machines
  with similar travels are drawn with an end stop, and with a load that's added after they arrive.
- That jobs reach their targets, and that `settle` changes no drive or target.
- The pace, that the leader keeps to it, and `holding_back` when the leader is slowed or waits for a
  mover that isn't at full drive.
- What's learned, that the control's floats stay finite, and which error a refused setup gets.

It hasn't been tried on hardware.
