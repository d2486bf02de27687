// What the scripts in this folder share. It has no `main`, so it isn't run as one.

import cores
import ink { Frame, Ink, Mark, Sample, Settings, Stage }
import tasks

pub data WrongDrawing { problem: Text }

pub fn check(is_right: Bool, problem: Str) {
  if not is_right { fail WrongDrawing { problem } }
}

// Gives the drawing, the pen and each stage a real thread. A failure on one cancels the others and
// is passed on, so `draw` can check its own marks.
pub fn on_five_threads<E: Copy>(
  draw: concurrent fn() fails E,
  move_pen: concurrent fn() fails E,
  work: concurrent fn(Stage) fails E,
) {
  cores.each(5, core => match core {
    0 => draw()
    1 => move_pen()
    else => work(Stage.all[core - 2])
  })
}

// Pushes the samples as fast as they're accepted.
pub fn push_and_close(samples: [Sample]) {
  for sample in samples { ink.push(sample, forever) }
  ink.close()
}

// The marks that a pipeline of its own makes on this thread, with guessing off.
pub fn unguessed_marks(samples: [Sample]) -> List<Mark> {
  var frame = Frame {}, marks = List<Mark>()

  // allow(per-core-state): No other thread is meant to see this pipeline.
  with Ink = ink.new(Settings { max_guesses: 0 }) {
    _ = tasks.all(
      () => while ink.receive(edit frame, forever) { marks.extend(frame.permanent) },
      () => push_and_close(samples),
      () => tasks.each_index(3, n => ink.work(Stage.all[n])),
    )
  }

  marks
}
