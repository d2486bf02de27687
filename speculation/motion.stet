// How the pen is moving, and where that would take it next.

import ../sample { Sample }

const lifted = Sample { x: 0, y: 0, pressure: 0 }

pub data Motion { older: Sample = lifted, newer: Sample = lifted }

pub fn Motion.then(self, sample: Sample) -> Motion { Motion { older: @newer, newer: sample } }

// Assumes that the position and the pressure keep changing at the same rate. It never guesses a
// landing or a lift.
pub inline fn Motion.extrapolate(self) -> Sample? {
  if not (@older.is_touching() and @newer.is_touching()) { return none }
  Sample {
    x: try i32.of(carry_on(@older.x, @newer.x)),
    y: try i32.of(carry_on(@older.y, @newer.y)),
    pressure: u16(carry_on(@older.pressure, @newer.pressure).clamp(1, u16.max_value())),
  }
}

fn carry_on(older: Int, newer: Int) -> Int { newer + (newer - older) }

// The motion once the pen has gone on through the first `count` samples of the run.
pub spec fn motion_after(motion: Motion, run: [Sample], count: Int) -> Motion {
  if count <= 0 or count > run.size { return motion }
  Motion { older: if count == 1 { motion.newer } else { run[count - 2] }, newer: run[count - 1] }
}

// Whether each sample of the run is the guess that the two before it lead to.
pub spec fn Motion.foresees(self, run: [Sample]) -> Bool {
  every index, sample in run { motion_after(self, run, index).extrapolate() == sample }
}
