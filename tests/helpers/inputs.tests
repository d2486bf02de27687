// The samples and the sizes that tests give a pipeline.

import ink { Sample, Settings }

pub fn touch(x: Int, y: Int, pressure: Int = 4000) -> Sample {
  Sample { x: i32(x), y: i32(y), pressure: u16(pressure) }
}

pub const lift = Sample { x: 0, y: 0, pressure: 0 }

// A sample on the x axis, at the default brush's full pressure.
pub fn at(x: Int) -> Sample { touch(x, 0, 8191) }

// It goes 10 units along the x axis with each sample, so every guess at it is right.
pub fn straight_line(count: Size) -> List<Sample> { List.filled_by(count, n => touch(n * 10, 0)) }

pub const tiny = Settings { reserved_slots: 1, guess_slots: 1 }

pub type FewSlots = u8 where 1 <= it <= 4
pub type Milliseconds = u8 where 1 <= it <= 20

// Random samples would never match a guess, so generated tests steer a pen that has momentum.
pub type Gesture = coast(Steps) | steer(i8, i8) | press(i8) | hop
pub type Steps = u8 where it <= 8

// For a test whose time grows with the square of its drawing's length.
pub type Gestures = List<Gesture> where it.size <= 48

pub fn perform(gestures: [Gesture]) -> List<Sample> {
  var samples = List<Sample>(), x = 0, y = 0, pressure = 4000, velocity = (9, 4)
  for gesture in gestures {
    match gesture {
      :coast(_) => {}
      :steer(across, down) => velocity = (across, down)
      :press(more) => pressure = (pressure + Int(more) * 16).clamp(1, 8191)
      :hop => samples.push(lift)
    }

    for _ in 0..(if gesture is :coast(steps) { Int(steps) } else { 1 }) {
      (x, y) = (x + velocity.0, y + velocity.1)
      samples.push(touch(x, y, pressure))
    }
  }

  samples
}
