// A caller that's stopped by a limit on its time or memory leaves the pipeline working. For a limit
// that stops a stage, see stopping.tests.

import sim
import tasks
import ../brush/smoothing { Point }
import ../ink { Brush, Frame, Ink, Pen, Points, Sample, Settings, SlotCount }
import ../speculation/batch { Batch }
import ../threads/inlet { Answer }
import ../threads/wake { Wake }
import ./helpers/inputs { straight_line, touch }
import ./helpers/running { beside_stages, frame_after, receive_all, settle }
import ./plain

test "a push from isolated work wakes the stages" {
  with Ink = ink.new() {
    beside_stages(() => {
      settle()
      tasks.isolated(() => ink.push(touch(1, 1)))
      expect frame_after([]).permanent.size == 1
    })
  }
}

// Makes the call under limits that have to stop it before it returns.
fn stop_reason<E: Copy>(limits: tasks.Limits, call: concurrent fn() fails E) -> tasks.StopReason {
  sim.allow_panics(1)
  tasks.isolated(limits: limits, () => {
    call()
    panic("the call returned before it was stopped")
  }) catch tasks.StopReport(report) {
    return report.reason
  }
}

// The frame is copied to the caller as the locked call returns, which takes it over its limit.
test "a receive that runs out of memory still wakes the stage that was waiting for room" {
  slots: SlotCount = 2000
  line = straight_line(slots + 1)
  with Ink = ink.new(Settings { reserved_slots: slots, max_guesses: 0 }) {
    beside_stages(() => {
      for sample in line { ink.push(sample, forever) }
      settle()
      reason = stop_reason(tasks.Limits { memory: 32 << 10 }, () => {
        var frame = Frame {}
        _ = ink.receive(edit frame)
      })

      expect reason == :memory
      expect frame_after([]).permanent == plain.marks(Brush {}, line)[slots..]
    })
  }
}

// Its push is slow inside a change to a shared value, where its caller can't be stopped.
shared type SlowPen { sum: u64 = 0 }

SlowPen is Pen {
  fn push(edit self, sample: Sample) -> Answer {
    for n in 0..200_000_000 { @sum = @sum *% 31 +% u64(n) }
    Pen.push(sample)
  }

  forward resize, close, stop, knows_of_stop, sender_copy, store_sender, attach, stats, receive
}

test "a push that runs out of time still wakes the first stage" {
  with Ink = ink.new(), Pen = SlowPen {} {
    beside_stages(() => {
      settle()
      reason = stop_reason(tasks.Limits { cpu: :total(50ms) }, () => ink.push(touch(1, 1)))
      expect reason == :cpu
      expect frame_after([]).permanent.size == 1
    })
  }
}

// Takes its caller over a memory limit as soon as the last batch has gone through.
type GreedyPoints { memory: Size }

GreedyPoints is Points {
  fn send(self, edit batch: Batch<Point>, is_last: Bool) -> Wake {
    whom = Points.send(edit batch, is_last)
    if is_last { expect List.filled(8 * @memory, u8(0)).is_empty() }
    whom
  }

  forward attach, room, end_early, has_last_batch, abandon, knows_of_stop, receive
}

test "a limit that comes just after a stage's last batch doesn't stop the pipeline" {
  memory = 1 << 20
  with Ink = ink.new() {
    ink.push(touch(1, 1))
    ink.close()
    with Points = GreedyPoints { memory } {
      expect stop_reason(tasks.Limits { memory }, () => ink.work(:smoothing)) == :memory
    }

    ink.work(:width)
    ink.work(:stamping)
    expect receive_all().size == 1
  }
}
