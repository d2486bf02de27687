// What an app sees when a stage has stopped.

import ink { AlreadyStarted, Brush, Frame, Ink, Mark, Sample, Settings, Stage, StageStopped, Stats }
import sim
import tasks { CancelReason, Notify }
import ./plain { touch }

fn line(count: Size) -> List<Sample> { List.filled_by(count, n => touch(n * 10, 0)) }

fn line_marks(count: Size) -> List<Mark> { plain.marks(Brush {}, line(count)) }

fn settle() { _ = tasks.sleep(1s) }

fn push_line(count: Size) {
  for sample in line(count) {
    ink.push(sample)
    settle()
  }
}

fn work_until_canceled(stage: Stage, cancel: Notify) {
  expect tasks.cancel_on_wake(cancel, () => ink.work(stage)) fails CancelReason.by_sibling
}

// Runs the stages beside the app, which cancels the victim by waking the key that it's given. This
// returns once all have, and fails if another stage does.
fn beside_stages<E: Copy>(victim: Stage, app: fn(Notify) fails E) {
  cancel = Notify.new()
  _ = tasks.all(
    () => app(cancel),
    () => tasks.each_index(3, n => if Stage.all[n] == victim {
      work_until_canceled(victim, cancel)
    } else {
      ink.work(Stage.all[n])
    }),
  )
}

// Returns the permanent marks, once `receive` has reported the stop.
fn receive_until_stopped(stage: Stage) -> List<Mark> {
  var frame = Frame {}, marks = List<Mark>(), ahead = List<Mark>()
  loop {
    is_open = ink.receive(edit frame, forever) catch StageStopped(failure) {
      expect failure.stage == stage and ahead == [] and frame == Frame {}
      return marks
    }

    expect is_open
    marks.extend(frame.permanent)
    ahead = frame.temporary
  }
}

test "the failure names the stage, and says what to do" {
  expect "{StageStopped { stage: :width }}"
    == "the ink pipeline's width stage has stopped: make a new pipeline"
}

test "when a stage is canceled, its guesses are taken back and the other calls fail" {
  stage = each(Stage.all)
  sim.set_max_delay(0ms)
  var frame = Frame {}
  with Ink = ink.new() {
    beside_stages(stage, cancel => {
      push_line(3)
      expect ink.receive(edit frame)
      expect frame.permanent.size == 3 and frame.temporary.size == 4
      cancel.wake_all()
      settle()
      expect ink.push(touch(30, 0)) fails StageStopped { stage }
    })

    // The other stages have returned, with no close.
    expect ink.receive(edit frame)
    expect frame == Frame {}
    start = Clock.monotonic()
    for timeout in [0s, forever] {
      expect ink.receive(edit frame, timeout) fails StageStopped { stage }
    }

    ink.close()
    for timeout in [0s, forever] {
      expect ink.receive(edit frame, timeout) fails StageStopped { stage }
    }

    expect Clock.monotonic() == start
  }
}

test "a push that's waiting for room fails, and the samples past the stage get their marks" {
  with Ink = ink.new(Settings { reserved_slots: 2 }) {
    beside_stages(:width, cancel => {
      push_line(8)
      _ = tasks.all(
        () => {
          expect ink.push(touch(80, 0), forever) fails StageStopped { stage: :width }
        },
        () => {
          settle()
          cancel.wake_all()
        },
      )

      expect receive_until_stopped(:width) == line_marks(4)
      expect ink.stats() == Stats { hits: 6, misses: 0, lookahead: 4 }
    })
  }
}

test "a stage that stops after the close is reported by receive, while push says closed" {
  with Ink = ink.new(Settings { reserved_slots: 2 }) {
    beside_stages(:width, cancel => {
      push_line(8)
      ink.close()
      settle()
      cancel.wake_all()
      settle()
      expect ink.push(touch(80, 0)) fails ink.Refusal.closed
      expect receive_until_stopped(:width) == line_marks(4)
    })
  }
}

test "a stage that starts late, or is started twice, hasn't stopped" {
  with Ink = ink.new() {
    _ = tasks.all(
      () => {
        push_line(3)
        expect ink.work(:width) fails AlreadyStarted {}
        settle()
        _ = tasks.all(
          () => ink.work(:stamping),
          () => {
            settle()
            ink.push(touch(30, 0))
            ink.close()
          },
        )
      },
      () => ink.work(:smoothing),
      () => ink.work(:width),
    )

    var frame = Frame {}
    expect ink.receive(edit frame)
    expect frame == Frame { permanent: line_marks(4) }
    expect not ink.receive(edit frame)
  }
}
