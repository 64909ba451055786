// Lifts a table on three simulated columns that have different motors and loads. On the way, a
// crate is put down over one column, and then another column jams for two seconds.

import lockstep { Group, Mover, Reading, Settings, Step }

const period = 10ms
const names = ["left", "middle", "right"]

// Positions are in tenths of a millimeter.
data Column { strength: F64, load: F64, position: F64 = 0.0, speed: F64 = 0.0 }

fn Column.run(edit self, drive: F64, is_jammed: Bool) {
  @speed += (@strength * (drive - @load) - @speed) / 3.0
  if is_jammed { @speed = 0.0 }
  @position += @speed * period.float_seconds()
}

fn Column.reading(self, now: MonotonicTime) -> Reading {
  Reading { position: @position.round().to_int() else panic("the column ran away"), taken: now }
}

fn print_row(time: Duration, readings: [Reading], step: Step) {
  var row = time.float_seconds().to_fixed(1).pad_start(4)
  for index, command in step.commands {
    row += "{readings[index].position}".pad_start(8)
    row += "{(100.0 * command.drive).to_fixed(0)}%".pad_start(5)
  }

  row += step.pace.to_fixed(0).pad_start(7)
  if step.holding_back is some(index) { row += "  {names[index]}" }
  Console.print(row)
}

fn main() -> u8 {
  var columns = [
    Column { strength: 900.0, load: 0.1 },
    Column { strength: 1200.0, load: 0.3 },
    Column { strength: 2000.0, load: 0.2 },
  ]

  // The table goes up 400 mm, at no more than 50 mm a second, and is never more than 10 mm off
  // level.
  movers = columns.map(_ => Mover { travel: 4000 })
  var group = Group.new(movers, Settings { max_mismatch: 100, top_pace: 500.0 })

  Console.print("time         left       middle        right   pace  held back by")
  started = Clock.monotonic()
  var time = 0s, worst = 0
  loop {
    // A real program would wait for its next period here, and read the clock and its sensors.
    now = started + time
    readings = columns.map(column => column.reading(now))
    step = group.step(readings, now)

    columns[1].load = if 2.5s <= time < 5.5s { 0.75 } else { 0.3 }
    for index, edit column in columns {
      column.run(step.commands[index].drive, is_jammed: index == 0 and 7.5s <= time < 9.5s)
    }

    if time.ms() % 1000 == 0 or step.status != :moving { print_row(time, readings, step) }
    worst = max(worst, step.mismatch else 0)
    match step.status {
      :moving => time += period
      :arrived => break
      :stopped(reason) => {
        Log.line("stopped, because {reason}")
        return 1
      }
    }
  }

  Console.print("\nArrived. The worst mismatch was {worst}, of the 100 allowed.")
  for index, learned in group.learned() {
    strength = learned.strength.to_fixed(0)
    Console.print("{names[index]}: strength {strength}, load {learned.load.to_fixed(2)}")
  }

  0
}
