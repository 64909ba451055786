# Reviews
Of the bugs below, two are still open: the third of the first review, and the fourth of the second.

## 2027-01-09, of ad136c9
I tried the package through callers that aren't committed: README.md's two programs and the demo, and some
100,000 drawn machines with early jams and loads, springs, changing strengths, jogging, repeated stops and
late steps, with no ramp and with the advised one. I also tried copy jobs on a link that recovers, 6 million
steps with extreme settings, and a million movers. Nothing panicked or was slow, and I saw no missed stop.

Unless it says otherwise, a case has two motors with a travel of 1000 and no guesses, a top pace of 380, the
default settings, and a step every 10 ms from time 0. After each step a motor moves by its strength × its
drive × 0.01. Readings are the positions rounded, and late ones are stamped with their true time.

### Bugs
**1. Motors that README.md says need no `strength` swing at full drive after a short move or a turn, and
never arrive.**
- Input: strengths of 4000 and 4500, readings 30 ms late, a limit of 500, a tolerance of 2 and a `settle` of
  100 ms. Either `send(20)` before the first step, or `send(0)` after the step at 0.5 s.
- Right answer: it arrives, by rule 6 in NOTES.md. The default guess of 1520 is under three times off, and
  README.md only asks for one beyond about four. A change of drive shows in 40 ms, which is less than half
  of `response`. The same desk arrives at 1000 in 4 s if it's left alone.
- What it did: ten minutes later it's still `:moving`. After `send(20)`, both drives go from -1 to 1 and
  back, and the motors swing against each other from about -115 to 155, well outside their travel. It never
  stops, since they stay within the limit.
- Turned at each tenth of a second up to 2.5 s, 8 runs of 25 swing for good, and none do if the true
  strengths are given. With a limit of 250, 6 swing and 7 stop for a mismatch. Add a ramp of 40 ms, which
  is within the advice, and 18 stop, against rule 12.

**2. A motor that's weak at first and then recovers swings at full drive, and never arrives.**
- Input: motor 0 has a strength of 700 for the first 2 s, as if it were binding, and 2000 after that. Motor
  1's is 1800. Readings are 40 ms late, the limit is 200, the tolerance is 1 and `settle` is 100 ms.
- Right answer: it arrives, by rule 6, and no known limit covers this. With 2000 throughout it takes 4 s.
- What it did: ten minutes later it's still `:moving`, and motor 0 swings from 925 to 1073 with its drive
  going from -1 to 1. `learned` gives it a strength of 901. Stopping, putting the motors near their targets
  and resuming doesn't end it.
- The advised ramp makes it likelier, against rule 12. Of 1,000 machines from the tests' `draw_rig`, with
  similar motors of which one has a fifth of its strength for 4 s, 16 don't arrive with that ramp, and all do
  with none. With late readings, 67 and 7 don't.

**3. With a ramp of 200 ms, the ticket's desk stops far more often than README.md says.**
- Input: strengths of 900 and 800, a limit of 50 and a ramp of 200 ms. The stronger motor can't pass 500
  until it's freed after the step at 5 s.
- Right answer: README.md says that this desk "stops after about 1 in 40" freed jams at 200 ms. That ramp is
  longer than it advises, but it's the ticket's, and an owner would choose it by that figure.
- What it did: it stops for a mismatch 140 ms later. It failed to arrive at every one of 140 heights when the
  stronger motor was jammed for 1 s or 3 s. It arrived at all of them if the jam was 0.3 s, or the weaker
  motor's, or the ramp was 150 ms.

### Known gaps that could hurt, for the owner to decide
The strengths here are 800 and 900, and the limit is 50 unless it's given.
- **Letting go of the button doesn't stop a motor from crushing an obstacle.** Blocked at 500 and paused, it
  still had a drive of 1 ten minutes later. README.md's desk uses `pause` for letting go.
- **A group can be `:arrived` while a motor strains.** One that was blocked at 999, and then gave way to an
  end stop at 1000, still had a drive of 0.99 ten minutes later.
- **The ramp doesn't soften the first step after a long wait,** and README.md suggests not stepping between
  moves. With a ramp and a `response` of 200 ms, a limit of 180 and a load of 0.3, I stopped at 600 and
  resumed a minute later. The drives went from 0 to 0.32 in one step, or to 0.86 if the desk had sunk by 150.
- **A stop isn't ramped,** and gives a heavy column no drive. That's the first question in NOTES.md. The cut
  near the limit does the same to the motor that leads: with no ramp, one with a load of 0.4 got 0.
- **A wrong `beginning` sends a desk the wrong way, faster than the top pace.** With the desk at 800, a
  `beginning` of 0 and a limit of 190, it dropped to 193 at up to 692 a second before it rose.
- **A load that's added at rest is forgotten at a turn.** With 0.7 added at 600, a desk that was sent to 590
  fell to 515 first. A column with a travel of 50 and a limit of 190 fell far enough to stop the group, with
  0.3 added. It did so at the start too, if its own weight of 0.3 wasn't given as `load`.
- **A coarse mover widens the limit.** With travels of 1000 and 4, readings of 299 and 0 aren't a stop.
- **Movers that are moved far during a stop** still failed to arrive in 4 of 30,000 drawn machines with late
  readings and the advised ramp.

## 2027-01-09, of 4fac831
This one looks where the last didn't, and doesn't repeat its bugs, since the code is the same. Through
callers that aren't committed, I tried files of very different sizes, faulty sensors, fine and coarse units,
who is named in a jam, and what `learned` returns. The cases are set up as in the last review, with fresh
readings.

These showed nothing: a day's move and a day's hold, the same machine mirrored, reordered and started at
4e18, and every three jobs of up to 12 units with limits of 1 to 4. Nor did 400 drawn machines each with a
huge top pace, a destination that moves in every step, 30 motors, a standing one, less strength going back,
an hour's stop, or a step every 1 ms. With one every 200 ms, 2 sticky ones hunted at a tolerance of 1, which
README.md warns of. Nothing panicked.

### Bugs
**1. When a small copy job stalls for a few seconds, it then leaps past the limit, and the group can never
go on.**
- Input: jobs of 1,000,000,000 and 10,000,000 bytes, each with a full rate of 100,000,000 a second. The top
  pace and the limit are both 50,000,000, so the limit is twice the five response times that README.md
  asks for. The small job makes no progress from 5 s to 8 s, as when a disk is busy.
- Right answer: the group waits and then finishes, by rule 6. It does if the large job stalls, even for a
  minute. README.md asks for a wider limit only for a fast motor, and no known limit covers this.
- What it did: the small job's drive rose to 0.7, where it needs 0.005. In the first step after the stall it
  copied 7% of its file, and the next step stopped with "mover 1 is too far ahead of mover 0". A job can't go
  back and the other gets no drive, so every `resume` stops again. Giving the true strengths doesn't help.
- It stopped at all 15 starting times that I tried. With a file of 1,000,000 bytes and a stall of 5 s, it
  stopped at 13 of them even with a limit of a quarter of the span. A file of 100,000,000 never did.

**2. In a jam, `holding_back` names the healthy motor once the group is paused, or if the jam is near the
destination.**
- Input: strengths of 800 and 900, a limit of 190 and a tolerance of 1. Motor 1 can't pass 500, and `pause`
  is called at 5 s. Or it can't pass 990, and nothing is called.
- Right answer: 1. SPEC.md promises "the mover that's holding things back", and NOTES.md tells the user to
  watch `holding_back` to give up on a jam.
- What it did: it's 1 until the pause, and 0 in the next step and ten minutes later. Motor 1 is at 500 with a
  drive of 1, and motor 0 is free, at 517 with a drive of 0.01. Blocked at 990, it's 0 too. So a desk blames
  the wrong column as soon as its button is let go. It's the same with a limit of 50, and it's right if
  motor 0 is the jammed one. The claim permits this, since it only asks for a mover outside the tolerance.

**3. With friction and a fine encoder that flickers by one unit, a move of seconds takes many minutes.**
- Input: travels of 1,000,000, as for a meter in microns, strengths of 800,000 and 900,000, a top pace of
  380,000, a limit of 190,000 and a tolerance of 10. Friction takes 0.1 off the size of each drive, down to
  0. In every tenth step, beginning with the first, both readings are 1 too high. Either `send(5000)` before
  the first step, or `send(990000)` on arriving at the end.
- Right answer: it arrives about as soon as with no flicker, which is 3 s and 4 s. README.md says to raise the
  tolerance for a sensor that jitters, and this one is ten times the jitter.
- What it did: the first took 6 minutes and the second 27, with the motors standing just outside the
  tolerance. The first took 4 minutes even with one flicker a second.
- Of 40 moves back by 500 to 20,000, 34 took over a minute, and the longest took 55 minutes. With no
  flicker, the longest took 22 s. A tolerance of 30 wasn't enough, and 100 was. With units ten times as large
  and a tolerance of 3, 14 of 40 took over a minute.

**4. After a slow move with no trouble at all, `learned` is far off.**
- Input: strengths of 100 and 120, a top pace of 50 and a limit of 25, as for a desk that reads millimeters.
  There's no load, friction or jitter. Call `learned` when it arrives, after 22 s.
- Right answer: about 100 and 120, with loads of about 0. README.md says that these make good guesses, except
  after a jam, a change of load or a top pace that's out of reach.
- What it did: it gave strengths of 519 and 592, and loads of 0.40 and 0.32. That's worse than the default
  guess of 200, and beyond the four times that README.md allows a guess. A new group with those guesses,
  paused before its first step, rose by 7 units that nobody asked for. It did still arrive when left to go.
- A longer move is worse: with a travel of 3000, the strengths were 1430 and 1569. At a top pace of 380, a
  motor of 800 was given 1286 after an hour.

### More known gaps that could hurt, for the owner to decide
The strengths here are 800 and 900 unless they're given.
- **An encoder that sticks sends its motor away at full drive, with no stop.** With a limit of 50, I froze
  one reading at 1.5 s and kept its stamp fresh, as a counter would if its cable came off. It passes for a
  jam. After 3 s that motor was at 2744 and the other at 391, and the status was `:moving`.
- **Motors that go the wrong way together are never stopped,** though the readings show it. Both wired
  backward, they were at -7806 after 10 s, at full drive. With a limit of 190 and a load of 1.2 added at the
  top, a desk sank from 1000 to about 100 in 5 s, and was `:moving`.
- **Recovering from a mismatch as NOTES.md says takes the tilt for level.** Stopped at 400 and 460 with a limit
  of 50, and started again from there, a desk with a jam went to 74 apart with no stop.
- **A tolerance that's meant for a motor lets a job arrive unfinished.** With a tolerance of 3, a job that was
  stuck at 19 files of 20 was `:arrived`. README.md's first program would exit with success there.
- **A small file that's written in blocks stops the group, if its travel is in bytes.** With bug 1's settings,
  no stall and blocks of 50,000, a file of 200,000 did so with its first block. One of 1,000,000 finished.
