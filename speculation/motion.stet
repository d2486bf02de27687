// How the pen is moving, and where that would take it next.

import ../sample { Sample }

const lifted = Sample { x: 0, y: 0, pressure: 0 }

pub data Motion { older: Sample = lifted, newer: Sample = lifted }

pub fn Motion.then(self, sample: Sample) -> Motion { Motion { older: @newer, newer: sample } }

// Assumes that the position and the pressure keep changing at the same rate. It never guesses a
// landing or a lift.
pub inline fn Motion.extrapolate(self) -> Sample? {
  if not (@older.is_touching() and @newer.is_touching()) { return none }
  Sample {
    x: try i32.of(carry_on(@older.x, @newer.x)),
    y: try i32.of(carry_on(@older.y, @newer.y)),
    pressure: u16(carry_on(@older.pressure, @newer.pressure).clamp(1, u16.max_value())),
  }
}

fn carry_on(older: Int, newer: Int) -> Int { newer + (newer - older) }
