// Draws a trembling line on five real threads, with all the settings for guessing and no pauses.

import ink { Frame, Ink, Mark, Sample, Settings, Stats }
import ./harness { check, on_five_threads, push_and_close, unguessed_marks }

const hand = Settings { max_guesses: 16, span: 4, tolerance: 2, reach: 100 }
const most_within_reach = 6

fn main() {
  line = List.filled_by(10_000, i => Sample {
    x: i32(10 * i + i * i % 3),
    y: i32(5 * i - i % 2),
    pressure: u16(4000 + i % 7),
  })

  unguessed = unguessed_marks(line)
  check(unguessed.size == line.size, "a mark is missing")
  for settings in [hand, Settings { ..hand, reserved_slots: 1, guess_slots: 1 }] {
    no_stats = draw(Settings { ..settings, max_guesses: 0 }, line, unguessed)
    check(no_stats == Stats { lookahead: 0 }, "with guessing off, the stats are {no_stats}")

    stats = draw(settings, line, unguessed)
    check(stats == Stats { near: 9996, misses: 2, lookahead: 16 }, "the stats are {stats}")
  }
}

fn draw(settings: Settings, line: [Sample], expected: [Mark]) -> Stats {
  with Ink = ink.new(settings) {
    on_five_threads(() => check_frames(expected), () => push_and_close(line), ink.work)
    ink.stats()
  }
}

fn check_frames(expected: [Mark]) {
  var frame = Frame {}, marks = List<Mark>()
  while ink.receive(edit frame, forever) {
    check(frame.temporary.size <= most_within_reach, "a frame went beyond the reach")
    marks.extend(frame.permanent)
  }

  check(marks == expected, "a permanent mark was lost or changed")
}
