// Resizes the brush before each of many taps, on five real threads and with no pauses.

import ink { Frame, Ink, Mark, Sample, Settings }
import ./harness { check, on_five_threads }

const taps = 10_000

fn main() {
  for settings in [Settings {}, Settings { reserved_slots: 1, guess_slots: 1 }] {
    with Ink = ink.new(settings) { on_five_threads(check_marks, move_pen, ink.work) }
  }
}

fn move_pen() {
  for tap in 0..taps {
    ink.resize(1, u16(1 + tap % 500))
    ink.push(Sample { x: i32(tap), y: 0, pressure: 8191 }, forever)
    ink.push(Sample { x: 0, y: 0, pressure: 0 }, forever)
  }

  ink.close()
}

fn check_marks() {
  var frame = Frame {}, index = 0
  while ink.receive(edit frame, forever) {
    for mark in frame.permanent {
      check(is_right(mark, index), "mark {index} is wrong")
      index += 1
    }
  }

  check(index == 2 * taps, "there are {index} marks")
}

fn is_right(mark: Mark, index: Int) -> Bool {
  if index % 2 == 1 { return mark.dab_count == 0 }
  tap = index / 2
  mark.dab_count == 1
    and mark.dab(0) == ink.Dab { x: F64(tap), y: 0.0, radius: F64(1 + tap % 500) / 2.0 }
}
