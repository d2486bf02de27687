// An app that both pushes and receives on one thread, with a thread for each stage.

import cores
import ink { Frame, Sample, Stage }

pub fn beside_stage_threads<E: Copy>(app: concurrent fn() fails E) {
  cores.each(4, core => if core == 0 { app() } else { ink.work(Stage.all[core - 1]) })
}

// Pushes the samples as fast as they're accepted, and draws a frame whenever one isn't. Then it
// closes the pipeline, and draws the rest.
pub inline fn flood(script: [Sample], draw: fn(Frame)) {
  var frame = Frame {}, pushed = 0
  while pushed < script.size {
    ink.push(script[pushed]) catch ink.Refusal.full {
      _ = ink.receive(edit frame, forever)
      draw(frame)
      continue
    }

    pushed += 1
  }

  close_and_draw(edit frame, draw)
}

pub fn close_and_draw(edit frame: Frame, draw: fn(Frame)) {
  ink.close()
  while ink.receive(edit frame, forever) { draw(frame) }
}
