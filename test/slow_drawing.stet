// Checks on real threads that a drawing loop which is slower than the pen, and so finds new marks
// at every `receive`, still shares its thread and hears of a cancel or a deadline.

import ink { Frame, Ink, Mark, Sample }
import tasks { CancelReason }
import ./harness { WrongDrawing, check, on_five_threads, unguessed_marks }

const line = List.filled_by(500, i => Sample { x: i32(10 * i), y: 0, pressure: 8191 })

type Interruption = deadline | cancel

data Drawing { marks: List<Mark> = [], frame_times: List<MonotonicTime> = [] }

fn main() {
  unguessed = unguessed_marks(line)
  for timeout in [forever, 0s] {
    for interruption in Interruption.all {
      with Ink = ink.new() {
        on_five_threads(
          () => check(draw(timeout, interruption) == unguessed, "a mark was lost or changed"),
          move_pen,
          ink.work,
        )
      }
    }
  }
}

fn move_pen() {
  for sample in line {
    ink.push(sample, forever)
    _ = tasks.sleep(4ms)
  }

  ink.close()
}

// One loop is interrupted, beside a task that's due before that, and then another takes over.
fn draw(timeout: Duration, interruption: Interruption) -> List<Mark> {
  var drawing = Drawing {}
  start = Clock.monotonic()
  (task_due, end_due) = (start + 100ms, start + 200ms)
  (ended, ran) = tasks.all(
    () => drawing.paint_until(timeout, interruption, end_due),
    () => sleep_until(task_due),
  )

  check(drawing.frames_between(task_due, ran) < 3, "another task ran {ran - task_due} late")
  check(drawing.frames_between(end_due, ended) < 3, "a {interruption} took {ended - end_due}")
  check(drawing.marks.size < line.size, "the pen had already stopped")
  drawing.keep_painting(timeout)
  drawing.marks
}

// Returns when the task woke.
fn sleep_until(due: MonotonicTime) -> MonotonicTime {
  _ = tasks.sleep(max(due - Clock.monotonic(), 0s))
  Clock.monotonic()
}

// Returns when the loop failed.
fn Drawing.paint_until(
  edit self,
  timeout: Duration,
  interruption: Interruption,
  due: MonotonicTime,
) -> MonotonicTime {
  match interruption {
    :deadline => tasks.limit_waits(due - Clock.monotonic(), () => @keep_painting(timeout))
    :cancel => tasks.cancel_when(() => @keep_painting(timeout), () => _ = sleep_until(due))
  } catch CancelReason(_) {
    return Clock.monotonic()
  }

  fail WrongDrawing { problem: "a {interruption} was never reported" }
}

// Computes for 16 ms after each frame, without waiting.
fn Drawing.keep_painting(edit self, timeout: Duration) {
  var frame = Frame {}
  while ink.receive(edit frame, timeout) {
    received = Clock.monotonic()
    @marks.extend(frame.permanent)
    @frame_times.push(received)
    while Clock.monotonic() - received < 16ms {}
  }
}

fn Drawing.frames_between(self, start: MonotonicTime, end: MonotonicTime) -> Int {
  @frame_times.count(time => start <= time <= end)
}
