// Draws a whole day, and checks it against what the package gave before it was tuned. Then it draws
// an hour in a flood, and a few samples at a tablet's pace, on real threads. A whole day of those
// could take minutes on a crowded machine.

import ../bench/day { App, Pace }
import ../bench/drawing

const day_checksum: u64 = 0xbfa4_6ae3_b75d_ae1d

data WrongDabs { app: App, pace: Pace }

fn main() {
  script = drawing.samples(day.day_of_samples)
  if day.run(script, :tasks, :flood).permanent != day_checksum {
    fail WrongDabs { app: :tasks, pace: :flood }
  }

  for pace in Pace.all {
    part = script[..if pace is :flood { 3_600_000 } else { 200 }]
    expected = day.run(part, :tasks, :flood).permanent
    for app in App.all {
      if day.run(part, app, pace).permanent != expected { fail WrongDabs { app, pace } }
    }
  }
}
