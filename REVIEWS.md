# Reviews

## 2027-01-09, of ad136c9
I tried the package through callers that aren't committed: README.md's two programs and the demo, and some
100,000 drawn machines with early jams and loads, springs, changing strengths, jogging, repeated stops and
late steps, with no ramp and with the advised one. I also tried copy jobs on a link that recovers, 6 million
steps with extreme settings, and a million movers. Nothing panicked or was slow, and I saw no missed stop.

Unless it says otherwise, a case has two motors with a travel of 1000 and no guesses, a top pace of 380, the
default settings, and a step every 10 ms from time 0. After each step a motor moves by its strength × its
drive × 0.01. Readings are the positions rounded, and late ones are stamped with their true time.

### Bugs
**1. Motors that README.md says need no `strength` swing at full drive after a short move or a turn, and
never arrive.**
- Input: strengths of 4000 and 4500, readings 30 ms late, a limit of 500, a tolerance of 2 and a `settle` of
  100 ms. Either `send(20)` before the first step, or `send(0)` after the step at 0.5 s.
- Right answer: it arrives, by rule 6 in NOTES.md. The default guess of 1520 is under three times off, and
  README.md only asks for one beyond about four. A change of drive shows in 40 ms, which is less than half
  of `response`. The same desk arrives at 1000 in 4 s if it's left alone.
- What it did: ten minutes later it's still `:moving`. After `send(20)`, both drives go from -1 to 1 and
  back, and the motors swing against each other from about -115 to 155, well outside their travel. It never
  stops, since they stay within the limit.
- Turned at each tenth of a second up to 2.5 s, 8 runs of 25 swing for good, and none do if the true
  strengths are given. With a limit of 250, 6 swing and 7 stop for a mismatch. Add a ramp of 40 ms, which
  is within the advice, and 18 stop, against rule 12.

**2. A motor that's weak at first and then recovers swings at full drive, and never arrives.**
- Input: motor 0 has a strength of 700 for the first 2 s, as if it were binding, and 2000 after that. Motor
  1's is 1800. Readings are 40 ms late, the limit is 200, the tolerance is 1 and `settle` is 100 ms.
- Right answer: it arrives, by rule 6, and no known limit covers this. With 2000 throughout it takes 4 s.
- What it did: ten minutes later it's still `:moving`, and motor 0 swings from 925 to 1073 with its drive
  going from -1 to 1. `learned` gives it a strength of 901. Stopping, putting the motors near their targets
  and resuming doesn't end it.
- The advised ramp makes it likelier, against rule 12. Of 1,000 machines from the tests' `draw_rig`, with
  similar motors of which one has a fifth of its strength for 4 s, 16 don't arrive with that ramp, and all do
  with none. With late readings, 67 and 7 don't.

**3. With a ramp of 200 ms, the ticket's desk stops far more often than README.md says.**
- Input: strengths of 900 and 800, a limit of 50 and a ramp of 200 ms. The stronger motor can't pass 500
  until it's freed after the step at 5 s.
- Right answer: README.md says that this desk "stops after about 1 in 40" freed jams at 200 ms. That ramp is
  longer than it advises, but it's the ticket's, and an owner would choose it by that figure.
- What it did: it stops for a mismatch 140 ms later. It failed to arrive at every one of 140 heights when the
  stronger motor was jammed for 1 s or 3 s. It arrived at all of them if the jam was 0.3 s, or the weaker
  motor's, or the ramp was 150 ms.

### Known gaps that could hurt, for the owner to decide
The strengths here are 800 and 900, and the limit is 50 unless it's given.
- **Letting go of the button doesn't stop a motor from crushing an obstacle.** Blocked at 500 and paused, it
  still had a drive of 1 ten minutes later. README.md's desk uses `pause` for letting go.
- **A group can be `:arrived` while a motor strains.** One that was blocked at 999, and then gave way to an
  end stop at 1000, still had a drive of 0.99 ten minutes later.
- **The ramp doesn't soften the first step after a long wait,** and README.md suggests not stepping between
  moves. With a ramp and a `response` of 200 ms, a limit of 180 and a load of 0.3, I stopped at 600 and
  resumed a minute later. The drives went from 0 to 0.32 in one step, or to 0.86 if the desk had sunk by 150.
- **A stop isn't ramped,** and gives a heavy column no drive. That's the first question in NOTES.md. The cut
  near the limit does the same to the motor that leads: with no ramp, one with a load of 0.4 got 0.
- **A wrong `beginning` sends a desk the wrong way, faster than the top pace.** With the desk at 800, a
  `beginning` of 0 and a limit of 190, it dropped to 193 at up to 692 a second before it rose.
- **A load that's added at rest is forgotten at a turn.** With 0.7 added at 600, a desk that was sent to 590
  fell to 515 first. A column with a travel of 50 and a limit of 190 fell far enough to stop the group, with
  0.3 added. It did so at the start too, if its own weight of 0.3 wasn't given as `load`.
- **A coarse mover widens the limit.** With travels of 1000 and 4, readings of 299 and 0 aren't a stop.
- **Movers that are moved far during a stop** still failed to arrive in 4 of 30,000 drawn machines with late
  readings and the advised ramp.
