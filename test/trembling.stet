// Draws a trembling line on five real threads, with all the settings for guessing and no pauses.

import cores
import ink { Frame, Ink, Mark, Sample, Settings, Stats }

const hand = Settings { max_guesses: 16, span: 4, tolerance: 2, reach: 100 }
const most_within_reach = 6

data WrongDrawing { problem: Text }

data Drawing { marks: List<Mark> = [], most_temporary: Int = 0 }

// This carries the drawing out of its thread.
locked port Paper = Drawing { add, finished }

fn Drawing.add(edit self, frame: Frame) {
  @marks.extend(frame.permanent)
  @most_temporary = max(@most_temporary, frame.temporary.size)
}

fn Drawing.finished(self) -> Drawing { self }

fn main() {
  line = List.filled_by(10_000, i => Sample {
    x: i32(10 * i + i * i % 3),
    y: i32(5 * i - i % 2),
    pressure: u16(4000 + i % 7),
  })

  for settings in [hand, Settings { ..hand, reserved_slots: 1, guess_slots: 1 }] {
    (unguessed, no_stats) = draw(Settings { ..settings, max_guesses: 0 }, line)
    check(no_stats == Stats { lookahead: 0 }, "with guessing off, the stats are {no_stats}")
    check(unguessed.marks.size == line.size, "a mark is missing")

    (drawing, stats) = draw(settings, line)
    check(stats == Stats { near: 9996, misses: 2, lookahead: 16 }, "the stats are {stats}")
    check(drawing.marks == unguessed.marks, "guessing changed a permanent mark")
    check(drawing.most_temporary <= most_within_reach, "a frame went beyond the reach")
  }
}

fn check(is_right: Bool, problem: Str) {
  if not is_right { fail WrongDrawing { problem } }
}

fn draw(settings: Settings, line: [Sample]) -> (Drawing, Stats) {
  with Ink = ink.new(settings), Paper = Drawing {} {
    cores.each(5, core => match core {
      0 => {
        var frame = Frame {}
        while ink.receive(edit frame, forever) { Paper.add(frame) }
      }
      1 => {
        for sample in line { ink.push(sample, forever) }
        ink.close()
      }
      else => ink.work(ink.Stage.all[core - 2])
    })

    (Paper.finished(), ink.stats())
  }
}
