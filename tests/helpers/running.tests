// How the tests run a pipeline, and read what it draws.

import cores
import ink { Dab, Frame, Mark, Sample, Stage }
import tasks

// Lets the stages do all that they can.
pub fn settle() { _ = tasks.sleep(1s) }

// Runs each stage in a task of its own.
pub fn run_stages() { tasks.each_index(3, n => ink.work(Stage.all[n])) }

// Returns the permanent marks, once there are no more.
pub fn receive_all() -> List<Mark> {
  var frame = Frame {}, marks = List<Mark>()
  while ink.receive(edit frame, forever) { marks.extend(frame.permanent) }
  expect frame == Frame {}
  marks
}

// Closes the pipeline, runs the stages one after another, and returns the permanent marks. They
// have to fit in one queue.
pub fn close_and_drain() -> List<Mark> {
  ink.close()
  for stage in Stage.all { ink.work(stage) }
  receive_all()
}

// Runs the stages beside the app, closes after it, and returns the permanent marks that are left.
pub fn marks_left_by<E: Copy>(app: fn() fails E) -> List<Mark> {
  (marks, _) = tasks.all(() => {
    app()
    ink.close()
    receive_all()
  }, run_stages)

  marks
}

pub fn beside_stages<E: Copy>(app: fn() fails E) { _ = marks_left_by(app) }

// The stages have to be running.
pub fn frame_after(pushed: [Sample]) -> Frame {
  for sample in pushed { ink.push(sample) }
  settle()
  var frame = Frame {}
  expect ink.receive(edit frame)
  frame
}

// Gives the drawing, the pen and each stage a thread, and tries them in many orders.
pub fn simulate_five_threads<E: Copy>(
  draw: concurrent fn() fails E,
  move_pen: concurrent fn() fails E,
) {
  simulate(only: [], () => cores.each(5, core => match core {
    0 => draw()
    1 => move_pen()
    else => ink.work(Stage.all[core - 2])
  }))
}

pub fn dabs_of(marks: [Mark]) -> List<Dab> {
  var dabs = List<Dab>()
  for mark in marks { mark.each_dab(dab => dabs.push(dab)) }
  dabs
}

// Where the last dab is, and how large, to two places.
pub fn last_x_and_radius(marks: [Mark]) -> (Text, Text) {
  last = dabs_of(marks).last() else panic("there are no dabs")
  (last.x.to_fixed(2), last.radius.to_fixed(2))
}
