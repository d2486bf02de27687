// How the pen is moving, and where that would take it next.

import ../sample { Sample }

const lifted = Sample { x: 0, y: 0, pressure: 0 }

pub data Motion { older: Sample = lifted, newer: Sample = lifted }

pub fn Motion.then(self, sample: Sample) -> Motion { Motion { older: @newer, newer: sample } }

// Assumes that the position and the pressure keep changing at the same rate. It never guesses a
// landing or a lift.
pub inline fn Motion.extrapolate(self) -> Sample? {
  // There's a guess whenever the pen is down, unless it would be off the tablet.
  spec x = 2 * @newer.x - @older.x
  spec y = 2 * @newer.y - @older.y
  spec is_on_tablet = -(1 << 31) <= min(x, y) and max(x, y) < 1 << 31
  claim (result is not none) == (@older.pressure > 0 and @newer.pressure > 0 and is_on_tablet)
  claim if result is some(guess) {
    guess.x == x
      and guess.y == y
      and guess.pressure == min(max(2 * @newer.pressure - @older.pressure, 1), 65_535)
  }

  if not (@older.is_touching() and @newer.is_touching()) { return none }
  Sample {
    x: try i32.of(carry_on(@older.x, @newer.x)),
    y: try i32.of(carry_on(@older.y, @newer.y)),
    pressure: u16(carry_on(@older.pressure, @newer.pressure).clamp(1, u16.max_value())),
  }
}

fn carry_on(older: Int, newer: Int) -> Int { newer + (newer - older) }

// The motion once the pen has gone on through the first `count` samples of the run.
pub spec fn motion_after(motion: Motion, run: [Sample], count: Int) -> Motion {
  if count <= 0 or count > run.size { return motion }
  Motion { older: if count == 1 { motion.newer } else { run[count - 2] }, newer: run[count - 1] }
}

// Whether each sample of the run is the guess that the two before it lead to.
pub spec fn Motion.foresees(self, run: [Sample]) -> Bool {
  every index, sample in run { motion_after(self, run, index).extrapolate() == sample }
}
