// Checks on real threads that the app hears of a stage which a limit on its processor time stops.

import cores
import ink { Frame, Ink, Mark, Sample, Settings, Stage, StageStopped }
import tasks { Limits, StopReport }

const patience = 60s

fn main() {
  for victim in Stage.all {
    with Ink = ink.new(), Drawing = Marks {} {
      // A call that's still waiting at this deadline fails, and so does the script.
      tasks.limit_waits(patience, () => cores.each(5, core => match core {
        0 => draw_until_stopped(victim)
        1 => push_until_stopped(victim)
        else => if Stage.all[core - 2] == victim {
          work_until_stopped(victim)
        } else {
          ink.work(Stage.all[core - 2])
        }
      }))

      marks = Drawing.take_all()
      if marks.is_empty() or marks != unguessed_marks(marks.size) { panic("the marks are wrong") }
    }
  }
}

fn line(n: Int) -> Sample { Sample { x: i32(n * 10), y: 0, pressure: 4000 } }

fn work_until_stopped(stage: Stage) {
  tasks.isolated(limits: Limits { cpu: :total(50ms) }, () => ink.work(stage)) catch StopReport(_) {
    return
  }

  panic("the stage wasn't stopped")
}

fn push_until_stopped(victim: Stage) {
  var pushed = 0
  loop {
    ink.push(line(pushed), forever) catch StageStopped(failure) {
      if failure.stage != victim { panic("push named the wrong stage") }
      return
    }

    pushed += 1
  }
}

fn draw_until_stopped(victim: Stage) {
  var frame = Frame {}, ahead = 0
  loop {
    is_open = ink.receive(edit frame, forever) catch StageStopped(failure) {
      if failure.stage != victim { panic("receive named the wrong stage") }
      if ahead > 0 { panic("the last frame had temporary marks") }
      return
    }

    if not is_open { panic("receive said that every mark had come") }
    Drawing.add(frame.permanent)
    ahead = frame.temporary.size
  }
}

fn unguessed_marks(count: Size) -> List<Mark> {
  var frame = Frame {}, marks = List<Mark>()
  with Ink = ink.new(Settings { max_guesses: 0 }) {
    _ = tasks.all(
      () => while ink.receive(edit frame, forever) { marks.extend(frame.permanent) },
      () => {
        for n in 0..count { ink.push(line(n), forever) }
        ink.close()
      },
      () => tasks.each_index(3, n => ink.work(Stage.all[n])),
    )
  }

  marks
}

// This carries the permanent marks out of the app's thread.
locked port Drawing = Marks { add, take_all }
type Marks { all: List<Mark> = [] }

fn Marks.add(edit self, marks: [Mark]) { @all.extend(marks) }

fn Marks.take_all(edit self) -> List<Mark> { replace(edit @all, []) }
