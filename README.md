# lockstep

This Stet package keeps several unequal movers, such as lifting columns, gantry motors or copy jobs, at
matching progress. You pass in their measured positions, and it tells you how hard to drive each one. It
advances a virtual leader, corrects each mover against both the leader and the others, slows the shared
pace for a laggard, and learns how much drive each one needs. If they get too far apart, it stops them all.

It touches no device and hasn't been tried on hardware, so read [Hazards](#hazards) before you connect any.

## A first move
Add the package to your program with `stet add PATH/TO/lockstep motion/lockstep`. Make one `Group`, and
call `step` at a steady rate. Unless you send it elsewhere, it goes to the end of its travels. This program
moves two pretend motors. Save it as src/main.stet, and run it with `stet run src/main.stet`.

```stet
import motion/lockstep { Group, Mover, Reading, Settings }

fn main() -> u8 {
  movers = [Mover { travel: 3000 }, Mover { start: 500, travel: -1500 }]
  settings = Settings { max_mismatch: 200, top_pace: 1000.0, settle: 100ms }
  var group = Group.new(movers, settings)

  speeds = [1500.0, 4000.0]
  var positions = [0.0, 500.0], now = Clock.monotonic()
  loop {
    now += 10ms  // A real program waits here, and then reads the clock and its sensors.
    readings = positions.map(at => Reading { position: at.round().to_int_clamped(), taken: now })
    step = group.step(readings, now)

    // Apply the commands whatever the status is, since that's how a stop reaches the movers.
    for index, command in step.commands { positions[index] += speeds[index] * command.drive * 0.01 }

    match step.status {
      :moving => {}
      :arrived => {
        // The last drives needn't be 0, so a real program brakes here, or goes on stepping.
        Console.print("arrived at {readings.map(reading => reading.position)}")  // [3000, -1000]
        return 0
      }
      :stopped(reason) => {
        Log.line("stopped, because {reason}")
        return 1
      }
    }
  }
}
```

For a longer example, run `stet run demo/main.stet` in this folder. It lifts a table through an added load
and a jam.

## Setting up a group
Positions are whole numbers in each mover's own units. The leader's places go from 0 to `group.span`, which
is the longest travel, and the pace and the mismatch are in those units too.

| `Mover` | Default | Meaning |
|-|-|-|
| `travel` | | This is how far it goes. It may be negative, or 0 to stand still. |
| `start` | 0 | This is its position when the leader is at 0. |
| `kind` | `:motor` | A `:job` can neither go back nor overrun its end, like a file being copied. Its progress should be in proportion to its drive, so carry fractions of a unit over from step to step. |
| `strength` | 4 × `top_pace` | This is a guess at its units per second at full drive. Give one if the default is more than four times off. |
| `load` | 0 | This is a guess at the drive that it takes before it moves, with the same sign both ways. Give one if it sinks with no drive, or if it's a job that does nothing with a little. |

| `Settings` | Default | Meaning |
|-|-|-|
| `max_mismatch` | | This is the hard *limit*. Allow at least the distance of five response times at the top pace, and more if a motor can go over six times that fast. Allow at least three units of each motor too, scaled up by the span over its travel. |
| `top_pace` | | The leader goes no further than this in a second. To go as fast as the movers can, make it huge and give each a `strength`. |
| `stale_after` | 250ms | No reading may be older than this. Stamp each with the time that it was measured. |
| `response` | 100ms | A correction takes about this long. Make it at least twice the time that a change of drive takes to show in the readings. |
| `tolerance` | 0 | A mover has to be this near to its target to arrive. Make it at least twice any flicker of a sensor, and raise it if a sticky or sinking motor doesn't come to rest. |
| `settle` | 0 | All of the movers have to stay that near for this long. Make it longer than a reading's age, or a motor may only be passing through. |
| `beginning` | 0 | This is the leader's first place, for movers that are already partway. |
| `ramp` | 0 | A motor's drive takes at least this long to change by 1, and 0 is no limit. Make it no longer than `response`, nor than the time in which any motor covers its share of the limit at full drive. |

## What a step returns
| `Step` | Meaning |
|-|-|
| `status` | It's `:moving`, `:arrived` or `:stopped(reason)`. |
| `commands` | Each mover has a `drive` from -1 to 1, and a whole-number `target`. In a stop there's no target. |
| `pace` | This is how fast the leader is going. It's 0 while it waits. |
| `holding_back` | This is the index of the mover that the group is slowed for, waiting for or stopped by, if there is one. |
| `leader`, `mismatch` | These are the leader's place and the largest difference in progress. |

A step takes 0.2 to 0.3 µs for each mover. `group.learned()` returns the strength and load that each one is
now taken to have going forward.

## Sending, pausing and stopping
`group.send(place)` gives the leader another destination, and `group.pause()` eases it to a halt. A button
may call either in every step. `group.stop()` cuts every drive at once, and `group.resume()` carries on
after any stop. If you take no steps between moves, call `stop` after one and `resume` before the next.

This desk has presets and buttons, and is switched on partway up:

```stet
import motion/lockstep { Group, Mover, Reading, Settings }

type Panel = untouched | preset(Int) | up_held | down_held | let_go

fn obey(edit group: Group, panel: Panel) {
  match panel {
    :untouched => {}
    :preset(place) => group.send(place)
    :up_held => group.send(group.span)
    :down_held => group.send(0)
    :let_go => group.pause()
  }
}

fn main() {
  // The starts are where it's level at the bottom, and not where it happens to be now.
  column = Mover { start: 0, travel: 1000 }
  settings = Settings { max_mismatch: 50, top_pace: 380.0, tolerance: 1, beginning: 400 }
  var group = Group.new([column, column], settings)
  group.pause()  // Otherwise it would set off for the top.

  // What a pretend user does, and for how many steps.
  presses: List<(Panel, Int)> = [
    (:untouched, 100),
    (:preset(750), 500),
    (:down_held, 120),
    (:let_go, 400),
    (:preset(200), 500),
  ]

  speeds = [800.0, 900.0]
  var heights = [400.0, 400.0], now = Clock.monotonic()
  for (panel, step_count) in presses {
    for _ in 0..step_count {
      obey(edit group, panel)
      now += 10ms
      readings = heights.map(at => Reading { position: at.round().to_int_clamped(), taken: now })
      step = group.step(readings, now)
      for index, command in step.commands { heights[index] += speeds[index] * command.drive * 0.01 }
    }

    Console.print("at {heights[0].round()}")  // 400, 750, 487, 296 and 200
  }
}
```

## Hazards
"The desk" here has two motors with travels of 1000 and true strengths of 800 and 900, a limit of 50 and a
top pace of 380.

### What it doesn't stop for
- **Nothing is stopped while `step` isn't being called.** Give real drives a watchdog and end stops.
- **A jam isn't a stop, and a pause doesn't end one.** The blocked motor stays at full drive, even if it's
  crushing something. Watch `pace` and `holding_back`, and call `stop` or send the group back past that
  motor. It then presses more lightly until the leader has come back to it.
- **A sensor that sticks passes for a jam,** if its stamps stay fresh. Its motor runs away at full drive.
- **Movers that go wrong together aren't stopped.** With both motors wired backward, the desk runs the wrong
  way at full drive and stays `:moving`. So does a desk that sinks under too heavy a load.
- **A wrong `beginning` sends the movers to that place first,** and that can be faster than the top pace.
- **A short travel widens the limit** by one of its own units. With travels of 1000 and 4 and a limit of 50,
  readings of 299 and 0 aren't a stop.
- **Resuming doesn't forgive a mismatch.** A new group that starts where the movers are takes their tilt for
  level, and allows the whole limit on top of it. So level them first, and keep the true starts.

### What can drop a load
- **A stop is a drive of 0, and isn't ramped.** Brake anything that would fall, and with a ramp, keep the
  brake on until its drive is back up to its load.
- **A motor that leads by nine tenths of the limit loses its forward drive,** even if that's holding it up.
- **A column sinks until its load has been learned,** unless you give its `load`. With a short travel, that
  has to be near enough to hold it still.
- **A turn or a stop forgets most of a load that was added at rest** or at a low speed. With 0.7 added at 600,
  the desk fell to about 510 when it was sent to 590.
- **A held motor can slip** as it's eased off, or when a load is added.

In the last four cases, a strong column with a short travel can fall far enough to stop the group.

### What `:arrived` doesn't mean
- **The drives needn't be 0.** Cut them and brake before you stop calling `step`.
- **A motor may still be pushing hard,** since readings can't tell a blocked motor from a heavy one. One
  that's blocked exactly on its target keeps a drive of up to 0.99. One that's off it is eased off, unless a
  springy end stop or a jittering sensor looks like a slip, or its reading never stays the same.
- **A job may be unfinished,** because the tolerance covers jobs too. With a tolerance of 3, a job that has
  done 19 files of 20 has arrived. Check its reading, or use a tolerance of 0.

### Jobs
- **A job of few units may never get going if its guess is far too high,** since it can't be told from one
  that has stalled. Beside a job of a billion bytes, one of 20 files with no guess had done nothing after
  half an hour. With a guess of its true 4 files a second, both finished in 21 s.
- **A job that leaps past the limit stops the group for good,** as it can't go back. That can happen if it's
  written in blocks that are a large part of its travel, so count it in blocks, and give it a guess. It can
  also happen when it recovers from under a fifth of its rate, or from many stalls with almost no progress
  between. Very rarely, a smaller rise does it to a job of a few units with a low guess and late readings.

### Ramps
- **A ramp doesn't soften the first step after a long wait.** A drive can then jump from 0 to full.
- **A ramp that's longer than advised can stop the group when a jam is freed.** The advice gives the desk
  55 ms, or 200 ms if it has a limit of 180 and a response of 200 ms. With its stronger motor jammed for 3 s,
  the desk stopped at none of 20 heights at 150 ms, and at all 20 at 200 ms. At 500 ms it stopped whichever
  motor was jammed. Among other simulated machines, a ramp of two response times stops 1 to 5 in 100 when
  jams are freed, and one of five stops 20 to 40. At ten, even backing away from an obstacle can stop them.
- **A long ramp does more harm to a short travel,** which can hunt for minutes or sink on resuming.
- **Movers that are moved far from the leader during a stop** can swing until they stop, or for good. About
  1 simulated machine in 9,000 did with the advised ramp, and 1 in 60,000 with half of it, so halve it then.

### Guesses, sensors and friction
- **`learned` can be far off, even after a move with no trouble.** At a top pace of 50, strengths of 100 and
  120 came back as 519 and 592, with loads of 0.40 and 0.32 where there was none. A jam, a change of load or
  a top pace that's far out of reach spoils it too. Check its figures before you use them as guesses.
- **A guess may be four times off, and a strength may change fivefold, but no more.** A motor that's stronger
  than it's taken to be swings a few times, and stops the group if the swing passes the limit. That's very
  rare if the limit is as far as the motor goes in a response time at full drive. At a little over half of
  that, about 1 simulated machine in 500 stops.
- **A tight limit causes needless stops.** At two or three response times, about 1 simulated machine in 20
  stops when a jam is freed. A motor can also coast through a unit unseen, which matters if that's more than
  a third of the limit.
- **A sticky motor can take minutes to arrive.** It hunts, rarely for good, if the tolerance is less than it
  slips when it gives. It stands short if its sensor flickers by more than the tolerance, and it inches if
  it's far too strong for its travel.
- **A motor can be taken for stronger than it is,** if it's shaken or its load comes and goes near full
  drive. It's then corrected too softly, and can take ten times as long.

## What's proved
These rules hold for any setup, any readings and any order of calls. They use four terms:
- *Forward* is the way to the destination, and stays as it was while the leader is there.
- *Full drive* is exactly 1 or -1. For a mover with no travel, either counts as full forward drive.
- A motor is *ramping down* if its drive has come toward 0 by all that the ramp allows in this step.
- The group is *in place* in a step that isn't a stop, if the leader is at the destination and every reading
  is within the tolerance of its target. Short of the span, a job that has overrun counts as within it.

Movers that have the longest travel are compared exactly. A shorter one may count as up to one of its own
units further from its start than it reads.

**Setting up**
- A setup is accepted just when `max_mismatch` and `response` are positive, the other times and the tolerance
  aren't negative, the top pace and any strength are from 1e-30 to 1e30, each load is from -1 to 1, each
  travel's length and end fit in an Int, and `beginning` is from 0 to the span.
- No call changes the settings, starts, travels and kinds that you gave. The leader begins at `beginning`,
  with the span as its destination.

**Sending and pausing**
- `send` fails with `:bad_destination` outside 0 to the span. If any mover is a job, it fails with
  `:job_cannot_go_back` for a place that's less than the leader's. Otherwise the place becomes the
  destination. If it fails, or that was already the destination, nothing changes.
- A pause leaves the destination between the leader and the old destination. It's the leader's own place if
  the last step's pace was 0, or if the group has been stopped or turned since. But a second pause changes
  nothing, unless there's been a stop or a change of destination in between.
- No other call changes the destination.

**Stopping**
- A step stops if a reading is stale, missing or extra, if one mover is more than the limit ahead of another,
  or if one with no travel has moved more than the limit. It also stops if you've called `stop`, or if the
  time is earlier than in the last step. A stop forgets that time, so it doesn't count after resuming.
- The reason that it gives is true, and `holding_back` is the mover that the reason blames.
- In a stop every drive is 0. Every later step is a stop for the same reason until you resume, and the
  leader forgets its pace.

**The leader**
- Only a step moves it, and never away from the destination or past it.
- It doesn't move in a step that gives a mover full forward drive, or that follows one that did. Nor does
  it move in the first step, or in the first after a stop or a turn.
- It never advances to more than half of the limit, rounded up, ahead of any mover that has a travel.

**The commands**
- Each target is inside its mover's travel, and is the leader's progress rounded toward the start. At the
  span, the targets are exactly `start + travel`.
- With a ramp, a motor's drive changes by no more than the time since the last step divided by the ramp, but
  for a float's rounding. That leaves out a stop and a new group's first step.
- A mover gets full forward drive only if it's short of its target, and no forward drive if it leads another
  by more than nine tenths of the limit. A motor that's ramping down is an exception to both.
- A job is never driven backward, and gets no drive once it has reached its target for the destination.

**Arriving**
- The status is `:arrived` just when no motor has full drive, and the group has been in place in every step
  since one that's at least `settle` earlier. Any stop or change of destination starts that wait again.
- While the group is in place, nobody is named, and no motor gets full drive unless it's ramping down.
- While it stays in place and a motor's reading stays the same, the drive that it's held with only changes
  toward its learned load or toward 0. With a ramp, its real drive may still be on the way to that. A stop
  or a change of destination ends this, so a motor that had been eased off can then be pushed harder again.

**The rest of a step that isn't a stop**
- If the group isn't in place and any mover gets full forward drive, `holding_back` is one that does.
  Otherwise, if the leader is at the destination, it's the mover outside the tolerance that's furthest from
  its target in units of the span. One with no travel counts in its own units, and a tie may go to any.
- `mismatch` is the largest difference in progress in the readings, to within the rounding above and a
  unit of the span. If all of the travels are the longest, it's exact.
- No index or integer can go out of range.

The proofs are about the readings that you pass in, and not about where the movers really are. They set
limits, and don't say that anything moves, so a group that never drove a mover would satisfy them. That a
drive is a number from -1 to 1 is checked on every call, which would panic if it weren't.

## What's only tested
The tests run simulated motors and jobs that have weight, friction, inertia and late readings. They check
these things, for machines that are set up as this page advises:
- The movers stay together and arrive without a needless stop, through jams, added loads, turns, pauses and
  stops, with no ramp and with the advised one. Travels go down to a thousandth of the longest. Where a
  motor's unit is more than a third of the limit, the test lets 1 machine in 100 stop.
- Motors don't swing for good, a job that stalls doesn't stop the group, and a flicker of half the tolerance
  doesn't hold up a sticky motor.
- A held motor stays held up, a blocked one is eased off in time, and jobs reach their exact targets.
- The leader keeps to the pace, sets off gently and eases in. A pause lets it go no further than it needs to.

How much drive a mover gets within the proved limits is also only tested. So are what's learned, who is
named on the way when no mover has full drive, which error a refused setup gets, and that the control's
floats stay finite. The rates of failure under Hazards come from larger trials, which aren't tests.

Run the proofs with `stet prove`, and the tests with `stet test`. The tests are in tests/, by subject, and
their machines are in tests/support. NOTES.md has the finer rules of the control.
