// Checks on real threads that the app hears of a stage which a limit on its processor time stops.

import ink { Frame, Ink, Mark, Sample, Stage, StageStopped }
import tasks { Limits, StopReport }
import ./harness { check, on_five_threads, unguessed_marks }

const patience = 60s

fn main() {
  for victim in Stage.all {
    with Ink = ink.new() {
      // A call that's still waiting at this deadline fails, and so does the script.
      tasks.limit_waits(
        patience,
        () => on_five_threads(
          () => check_marks(draw_until_stopped(victim)),
          () => push_until_stopped(victim),
          stage => if stage == victim { work_until_stopped(victim) } else { ink.work(stage) },
        ),
      )
    }
  }
}

fn line(n: Int) -> Sample { Sample { x: i32(n * 10), y: 0, pressure: 4000 } }

fn work_until_stopped(stage: Stage) {
  tasks.isolated(limits: Limits { cpu: :total(50ms) }, () => ink.work(stage)) catch StopReport(_) {
    return
  }

  panic("the stage wasn't stopped")
}

fn push_until_stopped(victim: Stage) {
  var pushed = 0
  loop {
    ink.push(line(pushed), forever) catch StageStopped(failure) {
      check(failure.stage == victim, "push named the wrong stage")
      return
    }

    pushed += 1
  }
}

// Returns the permanent marks.
fn draw_until_stopped(victim: Stage) -> List<Mark> {
  var frame = Frame {}, marks = List<Mark>(), ahead = 0
  loop {
    is_open = ink.receive(edit frame, forever) catch StageStopped(failure) {
      check(failure.stage == victim, "receive named the wrong stage")
      check(ahead == 0, "the last frame had temporary marks")
      return marks
    }

    check(is_open, "receive said that every mark had come")
    marks.extend(frame.permanent)
    ahead = frame.temporary.size
  }
}

fn check_marks(marks: [Mark]) {
  check(not marks.is_empty(), "there are no marks")
  check(marks == unguessed_marks(List.filled_by(marks.size, line)), "the marks are wrong")
}
