// A loop that never has to wait still shares its thread, and hears of a cancel or a deadline.
// test/polling.stet and test/slow_drawing.stet check that on real threads.

import ink { Brush, Frame, Ink, Mark, Settings }
import sim
import tasks
import ./helpers/inputs { Milliseconds, lift, straight_line, tiny }
import ./helpers/rig as rigs { Rig, round }
import ./helpers/running { beside_stages }
import ./plain

test "a caller that never waits still hears of a cancel" {
  var frame = Frame {}
  with Ink = ink.new(tiny) {
    ink.push(lift)
    tasks.limit_waits(1s, () => {
      _ = tasks.sleep(2s)
      expect ink.push(lift) fails :timed_out
      expect ink.receive(edit frame) fails :timed_out
    })
  }
}

// Far more than a caller can make in the millisecond for which a task may keep its thread.
const many_polls = 100_000

type Poll = push | receive

fn keep_polling(poll: Poll) {
  var frame = Frame {}
  for _ in 0..many_polls {
    match poll {
      :push => ink.push(lift) catch :full {}
      :receive => _ = ink.receive(edit frame)
    }
  }
}

fn let_others_run() {
  for _ in 0..5 { _ = tasks.sleep(0s) }
}

test "a loop that only polls ends when another task cancels it" {
  poll = each(Poll.all)
  with Ink = ink.new(tiny) {
    expect tasks.cancel_when(() => keep_polling(poll), let_others_run) fails :by_sibling
  }
}

test "a loop that only polls gets its marks from stages that share its thread" {
  line = straight_line(3)
  with Ink = ink.new(tiny) {
    beside_stages(() => {
      var frame = Frame {}, marks = List<Mark>(), pushed = 0
      for _ in 0..many_polls {
        expect ink.receive(edit frame)
        marks.extend(frame.permanent)
        if marks.size == line.size { break }
        ink.push(line.get(pushed) else continue) catch :full { continue }
        pushed += 1
      }

      expect marks == plain.marks(Brush {}, line)
    })
  }
}

type Interruption = deadline | cancel

// The loop takes every thread's turn itself, so each `receive` finds a new mark and has no need to
// wait. It returns only if nothing interrupts it.
fn Rig.paint_slowly(edit self, timeout: Duration, paint_time: Duration) {
  var frame = Frame {}
  while @marks.size < @script.size {
    for turn in round.filter(turn => turn != :app) { @play(turn) }
    is_open = ink.receive(edit frame, timeout)
    expect is_open and not frame.permanent.is_empty()
    @marks.extend(frame.permanent)
    sim.block_core(paint_time)
  }
}

test "a loop that always finds new marks shares its thread, can be interrupted and loses none" (
  paint_ms: Milliseconds,
  due_ms: Milliseconds,
  timeout_ms: u8?,
  interruption: Interruption,
) {
  sim.set_max_delay(0ms)
  (paint_time, due) = (1ms * paint_ms, 5ms * due_ms)
  timeout = timeout_ms.map(ms => 1ms * ms) else forever
  line = straight_line(120)
  var rig = Rig.new(Settings {}, line)
  with Ink = ink.new() {
    // The cancel comes from another task on the thread, so it also shows when that one ran.
    start = Clock.monotonic()
    expect match interruption {
      :deadline =>
        tasks.limit_waits(due, () => rig.paint_slowly(timeout, paint_time)) fails :timed_out
      :cancel => tasks.cancel_when(
        () => rig.paint_slowly(timeout, paint_time),
        () => _ = tasks.sleep(start + due - Clock.monotonic()),
      ) fails :by_sibling
    }

    expect due <= Clock.monotonic() - start <= due + 3 * paint_time
    rig.paint_slowly(timeout, 0s)
    expect rig.marks == plain.marks(Brush {}, line)
  }
}
